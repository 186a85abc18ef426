// The terms that the claims are written in. None of this runs. Each is kept apart from the code
// that it checks, however alike they look, so that one slip can't change both.
part of state

// ## What the rows mean

pub spec fn State.origin_of(self, cluster: Name, branch: Branch) -> Position? {
  @branches.row((cluster, branch))?.origin
}

// The branch point that was confirmed, even if the branch has been dropped since.
spec fn State.confirmed_origin(self, cluster: Name, branch: Branch) -> Position? {
  @origin_of(cluster, branch) else @dropped.row((cluster, branch))?.origin
}

pub spec fn State.has_reached(self, cluster: Name, reached: Position) -> Bool {
  @branches.row((cluster, reached.branch)) is some(record) and reached.offset <= record.end
}

spec fn State.written_on(self, cluster: Name, branch: Branch) -> Int {
  @branches.row((cluster, branch))?.written else 0
}

spec fn State.priority_of(self, key: (Name, Name)) -> Int { @nodes.row(key)?.priority else 50 }

spec fn State.has_lost(self, cluster: Name, branch: Branch) -> Bool {
  key = (cluster, branch)
  (@branches.row(key)?.has_lost else @dropped.row(key)?.has_lost) == true
}

pub spec fn State.is_marked_rewound(self, cluster: Name, branch: Branch) -> Bool {
  key = (cluster, branch)
  (@branches.row(key)?.is_marked_rewound else @dropped.row(key)?.is_marked_rewound) == true
}

// The history has each stored branch point of this cluster, and no others.
pub spec fn State.has_history(self, cluster: Name, history: History) -> Bool {
  every branch: Branch { history.origins.get(branch) == @origin_of(cluster, branch) }
}

spec fn State.is_needed(self, cluster: Name, branch: Branch) -> Bool {
  @branches.count_under(cluster) == 1
    or (any other: Branch { @origin_of(cluster, other)?.branch == branch })
    or any node: Name {
      @nodes.row((cluster, node))?.progress is some(latest)
        and (latest.written.branch == branch
          or latest.received.branch == branch
          or latest.applied.branch == branch)
    }
}

// Each branch reaches its own branch point, which is on an older one, and has dates for its bytes.
pub spec fn State.is_valid(self) -> Bool {
  every cluster: Name, branch: Branch {
    if @branches.row((cluster, branch)) is some(record) {
      (record.end == 0 or @dates.has_first_mark(cluster, branch))
        and if record.origin is some(origin) {
          origin.offset <= record.end and origin.branch.generation < branch.generation
        }
    }
  }
}

pub proof fn new_state_is_valid() { claim State().is_valid() }

// ## Which branch is current

spec fn State.is_newest(self, cluster: Name, branch: Branch) -> Bool {
  @branches.row((cluster, branch)) is not none and every other: Branch {
    if @branches.row((cluster, other)) is not none { other.generation <= branch.generation }
  }
}

spec fn State.is_rival(self, cluster: Name, branch: Branch) -> Bool {
  @is_newest(cluster, branch) and not @has_lost(cluster, branch)
}

pub spec fn State.has_primary(self, cluster: Name, branch: Branch) -> Bool {
  @nodes.row((cluster, branch.primary)) is some(node)
    and node.role is :primary
    and node.progress.written.branch == branch
    and not @is_marked_rewound(cluster, branch)
}

spec fn State.is_outdone(self, cluster: Name, branch: Branch) -> Bool {
  @is_rival(cluster, branch) and any other: Branch {
    other != branch and @is_rival(cluster, other) and @has_primary(cluster, other)
  }
}

// There's no doubt, and it's the only rival left, or the only one that has its primary.
pub spec fn State.is_current(self, cluster: Name, branch: Branch) -> Bool {
  @doubts.row(cluster) is none and @is_rival(cluster, branch) and every rival: Branch {
    if rival != branch and @is_rival(cluster, rival) {
      @has_primary(cluster, branch) and not @has_primary(cluster, rival)
    }
  }
}

// `head` is the end of the current branch, or none if no branch is current.
pub spec fn State.has_head(self, cluster: Name, head: Position?) -> Bool {
  found = head else return every branch: Branch { not @is_current(cluster, branch) }
  @is_current(cluster, found.branch) and @branches.row((cluster, found.branch))?.end == found.offset
}

// ## What a change leaves alone

// No branch, end, branch point or date differs, nor how far any primary has said that it wrote.
spec fn State.has_same_log(self, before: State) -> Bool {
  identical(@dates, before.dates) and every key: (Name, Branch) {
    @branches.row(key)?.end == before.branches.row(key)?.end
      and @branches.row(key)?.origin == before.branches.row(key)?.origin
      and @branches.row(key)?.written == before.branches.row(key)?.written
  }
}

// Each branch is still there, is no shorter, and has the branch point that it had.
spec fn State.keeps_log(self, before: State) -> Bool {
  every key: (Name, Branch) {
    if before.branches.row(key) is some(earlier) {
      @has_reached(key.0, Position { branch: key.1, offset: earlier.end })
        and (earlier.origin is none or @origin_of(key.0, key.1) == earlier.origin)
    }
  }
}

spec fn State.keeps_branch_points(self, before: State) -> Bool {
  every cluster: Name, branch: Branch {
    if before.confirmed_origin(cluster, branch) is some(origin) {
      @confirmed_origin(cluster, branch) == origin
    }
  }
}

spec fn State.keeps_lost_rivals(self, before: State) -> Bool {
  every cluster: Name, branch: Branch {
    if before.has_lost(cluster, branch) { @has_lost(cluster, branch) }
  }
}

spec fn State.has_same_rewound_branches(self, before: State) -> Bool {
  every cluster: Name, branch: Branch {
    @is_marked_rewound(cluster, branch) == before.is_marked_rewound(cluster, branch)
  }
}

// ## What's wrong with a report

spec fn State.is_overtaken(self, report: Report, now: Moment) -> Bool {
  key = (report.cluster, report.node)
  if @nodes.row(key) is some(latest) { return report.sent_at <= latest.sent_at }
  @forgotten.row(key) is some(last)
    and report.sent_at <= last.sent_at
    and (last.sent_at - now).abs() <= 10s
}

// It gives a branch another branch point than the confirmed one, or than it gives elsewhere.
spec fn State.is_in_conflict(self, report: Report) -> Bool {
  any promotion in report.promotions {
    (@confirmed_origin(report.cluster, promotion.branch) is some(origin)
        and origin != promotion.origin)
      or any other in report.promotions {
        other.branch == promotion.branch and other.origin != promotion.origin
      }
  }
}

// Its WRITTEN is on the node's own branch, and short of what the node has given there before.
spec fn State.is_short(self, report: Report) -> Bool {
  written = report.progress.written
  latest = @nodes.row((report.cluster, report.node))?.progress.written else written
  written.branch.primary == report.node
    and @branches.row((report.cluster, written.branch)) is some(record)
    and (written.offset < record.written
      or (latest.branch == written.branch and written.offset < latest.offset))
}

spec fn State.is_from_rewound_primary(self, report: Report) -> Bool {
  report.role is :primary
    and (@is_short(report) or @is_marked_rewound(report.cluster, report.progress.written.branch))
}

// It names a higher generation than any that its cluster has, or is in doubt over.
spec fn State.is_outranked_by(self, report: Report) -> Bool {
  (any newest: Branch {
    @is_newest(report.cluster, newest) and newest.generation < report.generation()
  }) and if @doubts.row(report.cluster) is some(doubt) { doubt.generation < report.generation() }
}

// ## What an accepted report changes

// The report is its node's latest, and no other node's has changed.
spec fn State.has_as_latest(self, before: State, report: Report, now: Moment) -> Bool {
  @nodes.differs_only_at(before.nodes, (report.cluster, report.node))
    and @nodes.row((report.cluster, report.node)) is some(node)
    and node.sent_at == report.sent_at
    and node.heard_at == now
    and node.role == report.role
    and node.progress == report.progress
    and node.priority == before.priority_of((report.cluster, report.node))
}

// The branches, their ends, their branch points and what their own nodes have said that they wrote
// are just those that were known or reported.
spec fn State.has_log_after(self, before: State, report: Report) -> Bool {
  has_ends = every name: Name, reached: Position {
    @has_reached(name, reached)
      == (before.has_reached(name, reached) or (name == report.cluster and report.reaches(reached)))
  }

  has_origins = every name: Name, branch: Branch, origin: Position {
    (@origin_of(name, branch) == origin)
      == (before.origin_of(name, branch) == origin
        or (name == report.cluster and report.has_origin(branch, origin)))
  }

  has_written = every name: Name, branch: Branch {
    is_its_own = name == report.cluster
      and branch.primary == report.node
      and branch == report.progress.written.branch
    said = before.written_on(name, branch)
    @written_on(name, branch)
      == if is_its_own { max(said, report.progress.written.offset) } else { said }
  }

  has_ends and has_origins and has_written
}

// A branch is newly marked just when its own node falls short, and no higher generation is known.
spec fn State.has_rewound_branches_after(self, before: State, report: Report) -> Bool {
  every name: Name, branch: Branch {
    shows_rewind = name == report.cluster
      and branch == report.progress.written.branch
      and before.is_short(report)
      and @is_newest(name, branch)
    @is_marked_rewound(name, branch) == (before.is_marked_rewound(name, branch) or shows_rewind)
  }
}

// A doubt has ended just if the report tells of its generation, or a higher one.
spec fn State.has_doubts_after(self, before: State, report: Report) -> Bool {
  every name: Name {
    doubt = before.doubts.row(name)
    ends = name == report.cluster and doubt is some(held) and held.generation <= report.generation()
    @doubts.row(name) == if ends { none } else { doubt }
  }
}
