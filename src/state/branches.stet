// How an accepted report adds branches, lengthens them and dates their new bytes.
part of state

fn State.extend_history(edit self, report: Report, now: Moment) {
  proved require not @is_in_conflict(report)
  claim @has_log_after(old self, report)
  claim @keeps_log(old self)
  claim @keeps_branch_points(old self)
  claim @keeps_lost_rivals(old self) and @has_same_rewound_branches(old self)
  claim if (old self).is_valid() { @is_valid() }

  cluster = report.cluster
  branch_count = @branches.count_under(cluster)
  for done, promotion in report.promotions {
    invariant every name: Name, reached: Position {
      @has_reached(name, reached)
        == ((old self).has_reached(name, reached)
          or (name == cluster and any i in 0..done { report.promotions[i].reaches(reached) }))
    }

    invariant every name: Name, branch: Branch, origin: Position {
      (@origin_of(name, branch) == origin)
        == ((old self).origin_of(name, branch) == origin
          or (name == cluster and any i in 0..done {
            report.promotions[i].branch == branch and report.promotions[i].origin == origin
          }))
    }

    invariant every name: Name, branch: Branch {
      @written_on(name, branch) == (old self).written_on(name, branch)
    }

    @add_promotion(cluster, promotion, now)
  }

  branch_as_primary = report.branch_as_primary()
  @extend_branch(cluster, report.progress.written, now, branch_as_primary)
  @extend_branch(cluster, report.progress.received, now, branch_as_primary)
  @extend_branch(cluster, report.progress.applied, now, branch_as_primary)
  if report.is_on_own_branch() { @remember_own_written(cluster, report.progress.written) }

  // A branch that has stopped growing no longer thins itself, so each new branch prompts that.
  if @branches.count_under(cluster) > branch_count {
    for (_, branch) in @branches.all().under(cluster).keys() { @dates.thin(cluster, branch, now) }
  }
}

fn State.add_promotion(edit self, cluster: Name, promotion: Promotion, now: Moment) {
  proved require if @origin_of(cluster, promotion.branch) is some(known) {
    known == promotion.origin
  }

  claim every name: Name, reached: Position {
    @has_reached(name, reached)
      == ((old self).has_reached(name, reached) or (name == cluster and promotion.reaches(reached)))
  }

  claim every name: Name, other: Branch, point: Position {
    (@origin_of(name, other) == point)
      == ((old self).origin_of(name, other) == point
        or (name == cluster and other == promotion.branch and point == promotion.origin))
  }

  claim every name: Name, other: Branch {
    @written_on(name, other) == (old self).written_on(name, other)
  }

  claim @keeps_lost_rivals(old self) and @has_same_rewound_branches(old self)
  claim if (old self).is_valid() { @is_valid() }

  Promotion { branch, origin } = promotion

  // A branch point shows that both branches got that far, even if no other report does.
  @extend_branch(cluster, origin, now)
  @extend_branch(cluster, Position { branch, offset: origin.offset }, now)

  record = @branches.get((cluster, branch)) else panic("the branch has just been added")
  if record.origin is none {
    @branches.put((cluster, branch), BranchRecord { ..record, origin })
  }
}

// Any node's report can do this, since a primary may die before it reports what it has sent.
// `branch_as_primary` is the one that the report's node says that it's writing.
fn State.extend_branch(
  edit self,
  cluster: Name,
  reached: Position,
  now: Moment,
  branch_as_primary: Branch? = none,
) {
  claim every name: Name, other: Position {
    @has_reached(name, other)
      == ((old self).has_reached(name, other) or (name == cluster and other.is_up_to(reached)))
  }

  claim every name: Name, branch: Branch {
    @origin_of(name, branch) == (old self).origin_of(name, branch)
  }

  claim every name: Name, other: Branch {
    @written_on(name, other) == (old self).written_on(name, other)
  }

  claim @keeps_lost_rivals(old self) and @has_same_rewound_branches(old self)
  claim if (old self).is_valid() { @is_valid() }

  key = (cluster, reached.branch)
  known = @branches.get(key)
  record = known else @record_for(key)
  if reached.offset > record.end {
    was_watched = @is_watched(cluster, reached.branch, record, now, branch_as_primary)
    @dates.add(cluster, reached.branch, record.end, Date { at: now, is_late: not was_watched })
    @branches.put(key, BranchRecord { ..record, end: reached.offset })
  } else if known is none {
    @branches.insert(key, record)
  }
}

// Whether bytes that appear on this branch now were written since its primary's latest report.
fn State.is_watched(
  self,
  cluster: Name,
  branch: Branch,
  record: BranchRecord,
  now: Moment,
  branch_as_primary: Branch?,
) -> Bool {
  if record.is_marked_rewound { return false }
  primary = @nodes.get((cluster, branch.primary)) else return false

  // A node on an older branch may have been rebuilt long after it wrote this one, so it takes the
  // node's own word. And until the branch point is known, the bytes may be inherited ones.
  was_just_promoted = branch_as_primary == branch
    and record.origin is not none
    and primary.progress.written.branch.generation < branch.generation
  primary.is_reporting(now) and (primary.is_writing(branch) or was_just_promoted)
}
