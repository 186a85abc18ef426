// How a report changes the rows.
part of state

// Returns why the report was refused, or none if it was recorded. A refusal isn't a failure, since
// the store would then discard what it leaves behind.
pub fn State.receive(edit self, report: Report, now: Moment) -> Refusal? {
  claim if result is none { State.record returned _ }
  claim if result is not none { @has_same_log(old self) }
  claim if result is not none {
    every key: (Name, Name) {
      @nodes.row(key)?.progress == (old self).nodes.row(key)?.progress
        and @nodes.row(key)?.heard_at == (old self).nodes.row(key)?.heard_at
    }
  }

  claim if result == :stale { identical(self, old self) }

  // No report changes a priority, and a node that it lists starts at 50.
  claim every key: (Name, Name) { @priority_of(key) == (old self).priority_of(key) }

  // No branch stays current once a refused report has told of a newer one.
  claim if result is some(reason) and reason is not :stale {
    every named: Branch, branch: Branch {
      if report.names(named) and @is_current(report.cluster, branch) {
        named.generation <= branch.generation
      }
    }
  }

  claim if result == :rewound {
    @is_marked_rewound(report.cluster, report.progress.written.branch)
      and @nodes.row((report.cluster, report.node))?.was_refused_as_rewound != false
  }

  // Once a node has come back short, in either role, its branch is current only if marked.
  claim if result is none and (old self).is_short(report) {
    own = report.progress.written.branch
    @is_marked_rewound(report.cluster, own) or not @is_newest(report.cluster, own)
  }

  // No report lifts a mark.
  claim every cluster: Name, branch: Branch {
    if (old self).is_marked_rewound(cluster, branch) { @is_marked_rewound(cluster, branch) }
  }

  // Nor does one move a branch point or revive a lost rival, even of a branch that was dropped.
  claim @keeps_branch_points(old self)
  claim @keeps_lost_rivals(old self)

  @record(report, now) catch reason {
    if reason is not :stale { @raise_doubt(report, reason) }
    if reason is :rewound {
      @mark_branch_rewound((report.cluster, report.progress.written.branch))
      @set_refused_as_rewound((report.cluster, report.node))
    }

    return reason
  }

  none
}

fn State.record(edit self, report: Report, now: Moment) fails Refusal {
  // The report becomes its node's latest, and no other node's changes.
  claim if succeeds {
    @nodes.differs_only_at((old self).nodes, (report.cluster, report.node))
      and @nodes.row((report.cluster, report.node)) is some(node)
      and node.sent_at == report.sent_at
      and node.heard_at == now
      and node.role == report.role
      and node.progress == report.progress
      and node.priority == (old self).priority_of((report.cluster, report.node))
  }

  // The branches, their ends and their branch points are just those that were known or reported.
  claim if succeeds {
    every name: Name, reached: Position {
      @has_reached(name, reached)
        == ((old self).has_reached(name, reached)
          or (name == report.cluster and report.reaches(reached)))
    }
  }

  claim if succeeds {
    every name: Name, branch: Branch, origin: Position {
      (@origin_of(name, branch) == origin)
        == ((old self).origin_of(name, branch) == origin
          or (name == report.cluster and report.has_origin(branch, origin)))
    }
  }

  claim if succeeds {
    every name: Name, branch: Branch {
      is_its_own = name == report.cluster
        and branch.primary == report.node
        and branch == report.progress.written.branch
      said = (old self).written_on(name, branch)
      @written_on(name, branch)
        == if is_its_own { max(said, report.progress.written.offset) } else { said }
    }
  }

  // So nothing that was known is lost, which is what the store's rule asks.
  claim if succeeds {
    every key: (Name, Branch) {
      if (old self).branches.row(key) is some(earlier) {
        @has_reached(key.0, Position { branch: key.1, offset: earlier.end })
          and (earlier.origin is none or @origin_of(key.0, key.1) == earlier.origin)
      }
    }
  }

  // A branch is marked just when its own node falls short, and no higher generation is known.
  claim if succeeds {
    every name: Name, branch: Branch {
      shows_rewind = name == report.cluster
        and branch == report.progress.written.branch
        and (old self).is_short(report)
        and @is_newest(name, branch)
      @is_marked_rewound(name, branch)
        == ((old self).is_marked_rewound(name, branch) or shows_rewind)
    }
  }

  claim @keeps_lost_rivals(old self)
  claim @keeps_branch_points(old self)
  claim if succeeds and (old self).is_valid() { @is_valid() }

  // A doubt ends just when its generation, or a higher one, is told of.
  claim if succeeds {
    every name: Name {
      doubt = (old self).doubts.row(name)
      ends =
        name == report.cluster and doubt is some(held) and held.generation <= report.generation()
      @doubts.row(name) == if ends { none } else { doubt }
    }
  }

  // A late, repeated or contradictory report is refused, and no part of it is recorded.
  claim if (report.sent_at - now).abs() > 10s or (old self).is_overtaken(report, now) { fails }
  claim if (old self).is_in_conflict(report) or (old self).is_from_rewound_primary(report) { fails }
  claim if fails { identical(self, old self) }

  // No report is refused without a reason.
  claim if fails :clock { (report.sent_at - now).abs() > 10s }
  claim if fails :stale { (old self).is_overtaken(report, now) }
  claim if fails :conflict { (old self).is_in_conflict(report) }
  claim if fails :rewound { (old self).is_from_rewound_primary(report) }
  claim if fails :full {
    @branches.count_under(report.cluster) + @new_branches(report).size > 1_000
      or (@nodes.row((report.cluster, report.node)) is none
        and @nodes.count_under(report.cluster) >= 100)
  }

  cluster = report.cluster
  @check_report(report, now)
  is_back_short = report.role is :replica and @falls_short(report)
  branch_count = @branches.count_under(cluster)
  for done, promotion in report.promotions {
    invariant every name: Name, reached: Position {
      @has_reached(name, reached)
        == ((old self).has_reached(name, reached)
          or (name == cluster and any i in 0..done { report.promotions[i].reaches(reached) }))
    }

    invariant every name: Name, branch: Branch, origin: Position {
      (@origin_of(name, branch) == origin)
        == ((old self).origin_of(name, branch) == origin
          or (name == cluster and any i in 0..done {
            report.promotions[i].branch == branch and report.promotions[i].origin == origin
          }))
    }

    invariant every name: Name, branch: Branch {
      @written_on(name, branch) == (old self).written_on(name, branch)
    }

    @add_promotion(cluster, promotion, now)
  }

  branch_as_primary = report.branch_as_primary()
  @extend_branch(cluster, report.progress.written, now, branch_as_primary)
  @extend_branch(cluster, report.progress.received, now, branch_as_primary)
  @extend_branch(cluster, report.progress.applied, now, branch_as_primary)
  if report.is_on_own_branch() { @remember_own_written(cluster, report.progress.written) }

  // A branch that has stopped growing no longer thins itself, so each new branch prompts that.
  if @branches.count_under(cluster) > branch_count {
    for (_, branch) in @branches.all().under(cluster).keys() { @dates.thin(cluster, branch, now) }
  }

  if @doubts.get(cluster) is some(doubt) and doubt.is_settled_by(report) { @doubts.remove(cluster) }

  previous = @nodes.get((cluster, report.node))
  @nodes.put((cluster, report.node), Node {
    sent_at: report.sent_at,
    heard_at: now,
    role: report.role,
    progress: report.progress,
    pace: @pace_after(previous?.pace, report, now),
    was_refused_as_rewound: false,
    priority: previous?.priority else default_priority,
  })

  if report.role is :replica { @give_way(cluster, report.node) }
  prove @keeps_lost_rivals(old self)
    and @has_same_rewound_branches(old self)
    and @keeps_branch_points(old self)
  if is_back_short {
    @mark_branch_rewound_if_newest(cluster, report.progress.written.branch)
  }
}

fn State.add_promotion(edit self, cluster: Name, promotion: Promotion, now: Moment) {
  proved require if @origin_of(cluster, promotion.branch) is some(known) {
    known == promotion.origin
  }

  claim every name: Name, reached: Position {
    @has_reached(name, reached)
      == ((old self).has_reached(name, reached) or (name == cluster and promotion.reaches(reached)))
  }

  claim every name: Name, other: Branch, point: Position {
    (@origin_of(name, other) == point)
      == ((old self).origin_of(name, other) == point
        or (name == cluster and other == promotion.branch and point == promotion.origin))
  }

  claim every name: Name, other: Branch {
    @written_on(name, other) == (old self).written_on(name, other)
  }

  claim @keeps_lost_rivals(old self) and @has_same_rewound_branches(old self)
  claim if (old self).is_valid() { @is_valid() }

  Promotion { branch, origin } = promotion

  // A branch point shows that both branches got that far, even if no other report does.
  @extend_branch(cluster, origin, now)
  @extend_branch(cluster, Position { branch, offset: origin.offset }, now)

  record = @branches.get((cluster, branch)) else panic("the branch has just been added")
  if record.origin is none {
    @branches.put((cluster, branch), BranchRecord { ..record, origin })
  }
}

// Any node's report can do this, since a primary may die before it reports what it has sent.
// `branch_as_primary` is the one that the report's node says that it's writing.
fn State.extend_branch(
  edit self,
  cluster: Name,
  reached: Position,
  now: Moment,
  branch_as_primary: Branch? = none,
) {
  claim every name: Name, other: Position {
    @has_reached(name, other)
      == ((old self).has_reached(name, other) or (name == cluster and other.is_up_to(reached)))
  }

  claim every name: Name, branch: Branch {
    @origin_of(name, branch) == (old self).origin_of(name, branch)
  }

  claim every name: Name, other: Branch {
    @written_on(name, other) == (old self).written_on(name, other)
  }

  claim @keeps_lost_rivals(old self) and @has_same_rewound_branches(old self)
  claim if (old self).is_valid() { @is_valid() }

  key = (cluster, reached.branch)
  known = @branches.get(key)
  record = known else @record_for(key)
  if reached.offset > record.end {
    was_watched = @is_watched(cluster, reached.branch, record, now, branch_as_primary)
    @dates.add(cluster, reached.branch, record.end, Date { at: now, is_late: not was_watched })
    @branches.put(key, BranchRecord { ..record, end: reached.offset })
  } else if known is none {
    @branches.insert(key, record)
  }
}

// Whether bytes that appear on this branch now were written since its primary's latest report.
fn State.is_watched(
  self,
  cluster: Name,
  branch: Branch,
  record: BranchRecord,
  now: Moment,
  branch_as_primary: Branch?,
) -> Bool {
  if record.is_marked_rewound { return false }
  primary = @nodes.get((cluster, branch.primary)) else return false

  // A node on an older branch may have been rebuilt long after it wrote this one, so it takes the
  // node's own word. And until the branch point is known, the bytes may be inherited ones.
  was_just_promoted = branch_as_primary == branch
    and record.origin is not none
    and primary.progress.written.branch.generation < branch.generation
  primary.is_reporting(now) and (primary.is_writing(branch) or was_just_promoted)
}

fn State.pace_after(self, previous: Pace?, report: Report, now: Moment) -> Pace? {
  if report.role is :primary { return none }
  sample = Sample { at: now, applied: report.progress.applied, head: try @head(report.cluster) }
  pace = previous else return Pace(sample)
  pace.with_sample(sample)
}
