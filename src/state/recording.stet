// How a report changes the rows.
part of state

// Returns why the report was refused, or none if it was recorded. A refusal isn't a failure, since
// the store would then discard what it leaves behind.
pub fn State.receive(edit self, report: Report, now: Moment) -> Refusal? {
  claim if result is none { State.record returned _ }
  claim if result is not none { @has_same_log(old self) }
  claim if result is not none {
    every key: (Name, Name) {
      @nodes.row(key)?.progress == (old self).nodes.row(key)?.progress
        and @nodes.row(key)?.heard_at == (old self).nodes.row(key)?.heard_at
    }
  }

  claim if result == :stale { identical(self, old self) }

  // No report changes a priority, and a node that it lists starts at 50.
  claim every key: (Name, Name) { @priority_of(key) == (old self).priority_of(key) }

  // No branch stays current once a refused report has told of a newer one.
  claim if result is some(reason) and reason is not :stale {
    every named: Branch, branch: Branch {
      if report.names(named) and @is_current(report.cluster, branch) {
        named.generation <= branch.generation
      }
    }
  }

  claim if result == :rewound {
    @is_marked_rewound(report.cluster, report.progress.written.branch)
      and @nodes.row((report.cluster, report.node))?.was_refused_as_rewound != false
  }

  // Once a node has come back short, in either role, its branch is current only if marked.
  claim if result is none and (old self).is_short(report) {
    own = report.progress.written.branch
    @is_marked_rewound(report.cluster, own) or not @is_newest(report.cluster, own)
  }

  // No report lifts a mark.
  claim every cluster: Name, branch: Branch {
    if (old self).is_marked_rewound(cluster, branch) { @is_marked_rewound(cluster, branch) }
  }

  // Nor does one move a branch point or revive a lost rival, even of a branch that was dropped.
  claim @keeps_branch_points(old self)
  claim @keeps_lost_rivals(old self)

  @record(report, now) catch reason {
    if reason is not :stale { @save_doubt(report, reason) }
    if reason is :rewound {
      @mark_branch_rewound((report.cluster, report.progress.written.branch))
      @set_refused_as_rewound((report.cluster, report.node))
    }

    return reason
  }

  none
}

fn State.record(edit self, report: Report, now: Moment) fails Refusal {
  claim if succeeds { @has_as_latest(old self, report, now) }
  claim if succeeds { @has_log_after(old self, report) }
  claim if succeeds { @has_rewound_branches_after(old self, report) }
  claim if succeeds { @has_doubts_after(old self, report) }

  // So nothing that was known or settled is undone, which is what the store's rule asks.
  claim if succeeds { @keeps_log(old self) }
  claim @keeps_branch_points(old self) and @keeps_lost_rivals(old self)
  claim if succeeds and (old self).is_valid() { @is_valid() }

  // A late, repeated or contradictory report is refused, and no part of it is recorded.
  claim if (report.sent_at - now).abs() > 10s or (old self).is_overtaken(report, now) { fails }
  claim if (old self).is_in_conflict(report) or (old self).is_from_rewound_primary(report) { fails }
  claim if fails { identical(self, old self) }

  // No report is refused without a reason.
  claim if fails :clock { (report.sent_at - now).abs() > 10s }
  claim if fails :stale { (old self).is_overtaken(report, now) }
  claim if fails :conflict { (old self).is_in_conflict(report) }
  claim if fails :rewound { (old self).is_from_rewound_primary(report) }
  claim if fails :full {
    @branches.count_under(report.cluster) + @new_branches(report).size > 1_000
      or (@nodes.row((report.cluster, report.node)) is none
        and @nodes.count_under(report.cluster) >= 100)
  }

  @check_report(report, now)

  // This is judged against what the node said before, which the steps below replace.
  is_back_short = report.role is :replica and @falls_short(report)

  @extend_history(report, now)
  @settle_doubt(report)
  @update_node(report, now)
  if report.role is :replica { @give_way(report.cluster, report.node) }
  if is_back_short {
    @mark_branch_rewound_if_newest(report.cluster, report.progress.written.branch)
  }
}

fn State.update_node(edit self, report: Report, now: Moment) {
  key = (report.cluster, report.node)
  previous = @nodes.get(key)
  @nodes.put(key, Node {
    sent_at: report.sent_at,
    heard_at: now,
    role: report.role,
    progress: report.progress,
    pace: @pace_after(previous?.pace, report, now),
    was_refused_as_rewound: false,
    priority: previous?.priority else default_priority,
  })
}

fn State.pace_after(self, previous: Pace?, report: Report, now: Moment) -> Pace? {
  if report.role is :primary { return none }
  sample = Sample { at: now, applied: report.progress.applied, head: try @head(report.cluster) }
  pace = previous else return Pace(sample)
  pace.with_sample(sample)
}
