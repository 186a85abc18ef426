// The doubt that a refused promotion raises.
part of state

// The report is one that has been accepted.
pub fn Doubt.is_settled_by(self, report: Report) -> Bool { report.generation() >= @generation }

fn State.raise_doubt(edit self, report: Report, reason: Refusal) {
  claim @doubts.differs_only_at((old self).doubts, report.cluster)
  claim @doubts.row(report.cluster)
    == if (old self).is_outranked_by(report) {
      Doubt { node: report.node, reason, generation: report.generation() }
    } else {
      (old self).doubts.row(report.cluster)
    }

  if @new_doubt(report, reason) is some(doubt) { @doubts.put(report.cluster, doubt) }
}

// The report is one that has been accepted.
fn State.settle_doubt(edit self, report: Report) {
  if @doubts.get(report.cluster) is some(doubt) and doubt.is_settled_by(report) {
    @doubts.remove(report.cluster)
  }
}

fn State.new_doubt(self, report: Report, reason: Refusal) -> Doubt? {
  claim result
    == if @is_outranked_by(report) {
      Doubt { node: report.node, reason, generation: report.generation() }
    } else {
      none
    }

  generation = report.generation()
  if generation <= try @newest_generation(report.cluster) { return none }
  if @doubts.get(report.cluster) is some(earlier) and generation <= earlier.generation {
    return none
  }

  Doubt { node: report.node, reason, generation }
}

// Returns the doubt that a report raises if it can't be saved.
pub fn State.doubt_if_unsaved(self, report: Report, now: Moment) -> Doubt? {
  spec is_stale = (report.sent_at - now).abs() <= 10s and @is_overtaken(report, now)
  claim result
    == if @is_outranked_by(report) and not is_stale {
      Doubt { node: report.node, reason: :down, generation: report.generation() }
    } else {
      none
    }

  doubt = try @new_doubt(report, :down)
  @check_sender(report, now) catch reason {
    if reason is :stale { return none }
  }

  doubt
}

// This is for a copy of the state that's only read. The report may have been saved after all, and
// then there's no doubt. A stored one of the same generation came later, so this takes its place.
pub fn State.add_unsaved_doubt(edit self, cluster: Name, doubt: Doubt) {
  claim identical(self, State { ..old self, doubts: @doubts })
  claim @doubts.differs_only_at((old self).doubts, cluster)
  claim if (old self).doubts.row(cluster) is not none { @doubts.row(cluster) is not none }
  claim every branch: Branch {
    if @is_current(cluster, branch) { doubt.generation <= branch.generation }
  }

  newest = @newest_generation(cluster) else return
  if doubt.generation <= newest { return }
  if @doubts.get(cluster) is some(stored) and doubt.generation < stored.generation { return }
  @doubts.put(cluster, doubt)
}
