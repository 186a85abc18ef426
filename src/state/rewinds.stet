// A primary that comes back with less of its log than it said that it had written. It may go on to
// write other bytes at the same positions, so its branch is marked as rewound until an operator
// forgets the node. As the primary it's also refused, but as a copy it's still heard.
part of state

fn State.falls_short(self, report: Report) -> Bool {
  claim result == @is_short(report)

  if not report.is_on_own_branch() { return false }
  written = report.progress.written
  record = @branches.get((report.cluster, written.branch)) else return false
  if written.offset < record.written { return true }

  // A branch's row that an older build saved leaves out what its node said as a copy.
  latest = @nodes.get((report.cluster, report.node))?.progress.written else return false
  latest.branch == written.branch and written.offset < latest.offset
}

// This is for the node in the branch's name, in either role, so that a primary which has stopped
// can't start again from less.
fn State.remember_own_written(edit self, cluster: Name, written: Position) {
  key = (cluster, written.branch)
  record = @branches.get(key) else panic("the report's branches have been added")
  if written.offset > record.written {
    @branches.put(key, BranchRecord { ..record, written: written.offset })
  }
}

// A primary that goes on reporting is refused every second, so this and the next write only what's
// new.
fn State.set_refused_as_rewound(edit self, key: (Name, Name)) {
  if @nodes.get(key) is some(node) and not node.was_refused_as_rewound {
    @nodes.put(key, Node { ..node, was_refused_as_rewound: true })
  }
}

fn State.mark_branch_rewound(edit self, key: (Name, Branch)) {
  claim @branches.differs_only_at((old self).branches, key)
  claim @branches.row(key) == (old self).branches.row(key)
    .map(record => BranchRecord { ..record, is_marked_rewound: true })

  if @branches.get(key) is some(record) and not record.is_marked_rewound {
    @branches.put(key, BranchRecord { ..record, is_marked_rewound: true })
  }
}

// The branch's own node has reported less than before, as a copy. If there's a higher generation,
// that's just an old primary that's being rebuilt.
fn State.mark_branch_rewound_if_newest(edit self, cluster: Name, own: Branch) {
  claim every name: Name, branch: Branch {
    is_marked = name == cluster and branch == own and @is_newest(name, branch)
    @is_marked_rewound(name, branch) == ((old self).is_marked_rewound(name, branch) or is_marked)
      and @has_lost(name, branch) == (old self).has_lost(name, branch)
  }

  claim @has_same_log(old self) and @keeps_branch_points(old self)

  if @newest_generation(cluster) == own.generation { @mark_branch_rewound((cluster, own)) }
}

// Returns the key of each marked branch that's named for the node, including dropped ones.
fn State.branches_rewound_by(self, cluster: Name, node: Name) -> List<(Name, Branch)> {
  claim every name: Name, branch: Branch {
    result.has((name, branch))
      == (name == cluster and branch.primary == node and @is_marked_rewound(name, branch))
  }

  keys = @branches.all().under(cluster).keys() + @dropped.all().under(cluster).keys()
  keys.filter(key => key.1.primary == node and @record_for(key).is_marked_rewound)
}
