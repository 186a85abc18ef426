// Why a report is refused.
part of state

const max_nodes_per_cluster = 100
const max_branches_per_cluster = 1_000

// This bounds how long a captured report can be replayed, and how long one that's stamped in the
// future can make its node's later reports look stale.
const max_clock_difference = 10s

fn is_timely(stamp: Moment, now: Moment) -> Bool { (stamp - now).abs() <= max_clock_difference }

fn State.check_report(self, report: Report, now: Moment) fails Refusal {
  @check_sender(report, now)
  if @has_conflict(report) { fail :conflict }

  // Only `rewound` marks the branch, so one branch too many mustn't hide that a log is short.
  if report.role is :primary and @falls_short(report) { fail :rewound }

  branch_count = @branches.count_under(report.cluster) + @new_branches(report).size
  if branch_count > max_branches_per_cluster { fail :full }

  // A branch that's already marked refuses only a report that has nothing else wrong with it.
  if report.branch_as_primary() is some(branch)
      and @record_for((report.cluster, branch)).is_marked_rewound {
    fail :rewound
  }
}

fn State.check_sender(self, report: Report, now: Moment) fails Refusal {
  if not is_timely(report.sent_at, now) { fail :clock }
  key = (report.cluster, report.node)
  if @nodes.get(key) is some(previous) {
    if report.sent_at <= previous.sent_at { fail :stale }
    return
  }

  // A stamp far in the future doesn't count, so forgetting cures a node whose clock was set back.
  if @forgotten.get(key) is some(last) and is_timely(last.sent_at, now) {
    if report.sent_at <= last.sent_at { fail :stale }
  }

  if @nodes.count_under(report.cluster) >= max_nodes_per_cluster { fail :full }
}

fn State.has_conflict(self, report: Report) -> Bool {
  claim result == @is_in_conflict(report)

  told = History(report.promotions)  // This keeps just one origin for each branch.
  report.promotions.any(promotion => {
    stored = @rulings_on((report.cluster, promotion.branch)).origin
    (stored is some(origin) and origin != promotion.origin)
      or told.origins.get(promotion.branch) != promotion.origin
  })
}

fn State.new_branches(self, report: Report) -> Set<Branch> {
  claim every branch: Branch {
    result.has(branch) == (report.names(branch) and @branches.row((report.cluster, branch)) is none)
  }

  Set.of(report.branches().filter(branch => not @branches.has((report.cluster, branch))))
}
