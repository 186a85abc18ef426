// The terms that the claims are written in. None of this runs. Each is kept apart from the code
// that it checks, however alike they look, so that one slip can't change both.
part of state

// ## What the rows mean

pub spec fn State.origin_of(self, cluster: Name, branch: Branch) -> Position? {
  @branches.row((cluster, branch))?.origin
}

// The branch point that was confirmed, even if the branch has been dropped since.
spec fn State.confirmed_origin(self, cluster: Name, branch: Branch) -> Position? {
  @origin_of(cluster, branch) else @dropped.row((cluster, branch))?.origin
}

pub spec fn State.has_reached(self, cluster: Name, reached: Position) -> Bool {
  @branches.row((cluster, reached.branch)) is some(record) and reached.offset <= record.end
}

spec fn State.written_on(self, cluster: Name, branch: Branch) -> Int {
  @branches.row((cluster, branch))?.written else 0
}

spec fn State.priority_of(self, key: (Name, Name)) -> Int { @nodes.row(key)?.priority else 50 }

spec fn State.has_lost(self, cluster: Name, branch: Branch) -> Bool {
  key = (cluster, branch)
  (@branches.row(key)?.has_lost else @dropped.row(key)?.has_lost) == true
}

pub spec fn State.is_marked_rewound(self, cluster: Name, branch: Branch) -> Bool {
  key = (cluster, branch)
  (@branches.row(key)?.is_marked_rewound else @dropped.row(key)?.is_marked_rewound) == true
}

// The history has each stored branch point of this cluster, and no others.
pub spec fn State.has_history(self, cluster: Name, history: History) -> Bool {
  every branch: Branch { history.origins.get(branch) == @origin_of(cluster, branch) }
}

spec fn State.is_needed(self, cluster: Name, branch: Branch) -> Bool {
  @branches.count_under(cluster) == 1
    or (any other: Branch { @origin_of(cluster, other)?.branch == branch })
    or any node: Name {
      @nodes.row((cluster, node))?.progress is some(latest)
        and (latest.written.branch == branch
          or latest.received.branch == branch
          or latest.applied.branch == branch)
    }
}

// Each branch reaches its own branch point, which is on an older one, and has dates for its bytes.
pub spec fn State.is_valid(self) -> Bool {
  every cluster: Name, branch: Branch {
    if @branches.row((cluster, branch)) is some(record) {
      (record.end == 0 or @dates.has_first_mark(cluster, branch))
        and if record.origin is some(origin) {
          origin.offset <= record.end and origin.branch.generation < branch.generation
        }
    }
  }
}

pub proof fn new_state_is_valid() { claim State().is_valid() }

// ## Which branch is current

spec fn State.is_newest(self, cluster: Name, branch: Branch) -> Bool {
  @branches.row((cluster, branch)) is not none and every other: Branch {
    if @branches.row((cluster, other)) is not none { other.generation <= branch.generation }
  }
}

spec fn State.is_rival(self, cluster: Name, branch: Branch) -> Bool {
  @is_newest(cluster, branch) and not @has_lost(cluster, branch)
}

pub spec fn State.has_primary(self, cluster: Name, branch: Branch) -> Bool {
  @nodes.row((cluster, branch.primary)) is some(node)
    and node.role is :primary
    and node.progress.written.branch == branch
    and not @is_marked_rewound(cluster, branch)
}

spec fn State.is_outdone(self, cluster: Name, branch: Branch) -> Bool {
  @is_rival(cluster, branch) and any other: Branch {
    other != branch and @is_rival(cluster, other) and @has_primary(cluster, other)
  }
}

// There's no doubt, and it's the only rival left, or the only one that has its primary.
pub spec fn State.is_current(self, cluster: Name, branch: Branch) -> Bool {
  @doubts.row(cluster) is none and @is_rival(cluster, branch) and every rival: Branch {
    if rival != branch and @is_rival(cluster, rival) {
      @has_primary(cluster, branch) and not @has_primary(cluster, rival)
    }
  }
}

// `head` is the end of the current branch, or none if no branch is current.
pub spec fn State.has_head(self, cluster: Name, head: Position?) -> Bool {
  found = head else return every branch: Branch { not @is_current(cluster, branch) }
  @is_current(cluster, found.branch) and @branches.row((cluster, found.branch))?.end == found.offset
}

// ## What a change leaves alone

// No branch, end, branch point or date differs, nor how far any primary has said that it wrote.
spec fn State.has_same_log(self, before: State) -> Bool {
  identical(@dates, before.dates) and every key: (Name, Branch) {
    @branches.row(key)?.end == before.branches.row(key)?.end
      and @branches.row(key)?.origin == before.branches.row(key)?.origin
      and @branches.row(key)?.written == before.branches.row(key)?.written
  }
}

spec fn State.keeps_branch_points(self, before: State) -> Bool {
  every cluster: Name, branch: Branch {
    if before.confirmed_origin(cluster, branch) is some(origin) {
      @confirmed_origin(cluster, branch) == origin
    }
  }
}

spec fn State.keeps_lost_rivals(self, before: State) -> Bool {
  every cluster: Name, branch: Branch {
    if before.has_lost(cluster, branch) { @has_lost(cluster, branch) }
  }
}

spec fn State.has_same_rewound_branches(self, before: State) -> Bool {
  every cluster: Name, branch: Branch {
    @is_marked_rewound(cluster, branch) == before.is_marked_rewound(cluster, branch)
  }
}

// ## What's wrong with a report

spec fn State.is_overtaken(self, report: Report, now: Moment) -> Bool {
  key = (report.cluster, report.node)
  if @nodes.row(key) is some(latest) { return report.sent_at <= latest.sent_at }
  @forgotten.row(key) is some(last)
    and report.sent_at <= last.sent_at
    and (last.sent_at - now).abs() <= 10s
}

// It gives a branch another branch point than the confirmed one, or than it gives elsewhere.
spec fn State.is_in_conflict(self, report: Report) -> Bool {
  any promotion in report.promotions {
    (@confirmed_origin(report.cluster, promotion.branch) is some(origin)
        and origin != promotion.origin)
      or any other in report.promotions {
        other.branch == promotion.branch and other.origin != promotion.origin
      }
  }
}

// Its WRITTEN is on the node's own branch, and short of what the node has given there before.
spec fn State.is_short(self, report: Report) -> Bool {
  written = report.progress.written
  latest = @nodes.row((report.cluster, report.node))?.progress.written else written
  written.branch.primary == report.node
    and @branches.row((report.cluster, written.branch)) is some(record)
    and (written.offset < record.written
      or (latest.branch == written.branch and written.offset < latest.offset))
}

spec fn State.is_from_rewound_primary(self, report: Report) -> Bool {
  report.role is :primary
    and (@is_short(report) or @is_marked_rewound(report.cluster, report.progress.written.branch))
}

// It names a higher generation than any that its cluster has, or is in doubt over.
spec fn State.is_outranked_by(self, report: Report) -> Bool {
  (any newest: Branch {
    @is_newest(report.cluster, newest) and newest.generation < report.generation()
  }) and if @doubts.row(report.cluster) is some(doubt) { doubt.generation < report.generation() }
}
