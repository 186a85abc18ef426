// The doubt that a refused promotion raises. This is the whole rule:
//
// - A refused report raises a doubt if it isn't stale, and names a higher generation than any that
//   its cluster has.
// - The doubt is saved, unless the refusal is `down`. Then ledger.stet holds it in memory, and
//   adds it to the rows that an operator reads. So a cluster can have one of each kind.
// - Of two doubts, the first with the highest generation wins. It takes the place of one of its own
//   kind, and only hides one of the other.
// - Each ends by itself, when an accepted report names its generation or a higher one, or when its
//   node or its cluster is forgotten. A held one also ends with the process.
part of state

pub fn Doubt.wins_over(self, earlier: Doubt?) -> Bool {
  claim result == (if earlier is some(other) { @generation > other.generation } else { true })

  @generation > (earlier?.generation else 0)
}

// The report is one that has been accepted.
pub fn Doubt.is_settled_by(self, report: Report) -> Bool { report.generation() >= @generation }

// A cluster that doesn't exist is in no doubt.
fn State.is_new_generation(self, cluster: Name, generation: Generation) -> Bool {
  @newest_generation(cluster) is some(newest) and generation > newest
}

fn State.save_doubt(edit self, report: Report, reason: Refusal) {
  claim @doubts.differs_only_at((old self).doubts, report.cluster)
  claim @doubts.row(report.cluster)
    == if (old self).is_outranked_by(report) {
      Doubt { node: report.node, reason, generation: report.generation() }
    } else {
      (old self).doubts.row(report.cluster)
    }

  if @new_doubt(report, reason) is some(doubt) { @doubts.put(report.cluster, doubt) }
}

// The report is one that has been accepted.
fn State.settle_doubt(edit self, report: Report) {
  if @doubts.get(report.cluster) is some(doubt) and doubt.is_settled_by(report) {
    @doubts.remove(report.cluster)
  }
}

// Returns the doubt that a refusal raises, unless the saved one already wins.
fn State.new_doubt(self, report: Report, reason: Refusal) -> Doubt? {
  claim result
    == if @is_outranked_by(report) {
      Doubt { node: report.node, reason, generation: report.generation() }
    } else {
      none
    }

  generation = report.generation()
  if not @is_new_generation(report.cluster, generation) { return none }
  doubt = Doubt { node: report.node, reason, generation }
  if doubt.wins_over(@doubts.get(report.cluster)) { doubt } else { none }
}

// Returns the doubt that a report raises if it can't be saved.
pub fn State.doubt_if_unsaved(self, report: Report, now: Moment) -> Doubt? {
  spec is_stale = (report.sent_at - now).abs() <= 10s and @is_overtaken(report, now)
  claim result
    == if @is_outranked_by(report) and not is_stale {
      Doubt { node: report.node, reason: :down, generation: report.generation() }
    } else {
      none
    }

  doubt = try @new_doubt(report, :down)
  @check_sender(report, now) catch reason {
    if reason is :stale { return none }
  }

  doubt
}

// This is for a copy of the state that's only read.
pub fn State.add_unsaved_doubt(edit self, cluster: Name, doubt: Doubt) {
  claim identical(self, State { ..old self, doubts: @doubts })
  claim @doubts.differs_only_at((old self).doubts, cluster)
  claim if (old self).doubts.row(cluster) is not none { @doubts.row(cluster) is not none }
  claim every branch: Branch {
    if @is_current(cluster, branch) { doubt.generation <= branch.generation }
  }

  // The report may have been saved after all.
  if not @is_new_generation(cluster, doubt.generation) { return }

  // A saved doubt that's as high came later, or this one wouldn't have been raised.
  if @doubts.get(cluster) is some(saved) and saved.wins_over(doubt) { return }
  @doubts.put(cluster, doubt)
}
