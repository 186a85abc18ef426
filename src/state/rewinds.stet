// A primary that comes back with less of its log than it said that it had written.
part of state

fn State.falls_short(self, report: Report) -> Bool {
  claim result == @is_short(report)

  if not report.is_on_own_branch() { return false }
  written = report.progress.written
  record = @branches.get((report.cluster, written.branch)) else return false
  if written.offset < record.written { return true }

  // A branch's row that an older build saved leaves out what its node said as a copy.
  latest = @nodes.get((report.cluster, report.node))?.progress.written else return false
  latest.branch == written.branch and written.offset < latest.offset
}

// A primary that goes on reporting is refused every second, so this writes only what's new.
fn State.mark_rewound(edit self, report: Report) {
  @mark_branch_rewound((report.cluster, report.progress.written.branch))
  node_key = (report.cluster, report.node)
  if @nodes.get(node_key) is some(node) and not node.is_rewound {
    @nodes.put(node_key, Node { ..node, is_rewound: true })
  }
}

fn State.mark_branch_rewound(edit self, key: (Name, Branch)) {
  claim @branches.differs_only_at((old self).branches, key)
  claim @branches.row(key)
    == (old self).branches.row(key).map(record => BranchRecord { ..record, is_rewound: true })

  if @branches.get(key) is some(record) and not record.is_rewound {
    @branches.put(key, BranchRecord { ..record, is_rewound: true })
  }
}

// The branch's own node has reported less than before, as a copy. If there's a higher generation,
// that's just an old primary that's being rebuilt.
fn State.note_loss(edit self, cluster: Name, own: Branch) {
  claim every name: Name, branch: Branch {
    is_marked = name == cluster and branch == own and @is_newest(name, branch)
    @was_rewound(name, branch) == ((old self).was_rewound(name, branch) or is_marked)
      and @has_lost(name, branch) == (old self).has_lost(name, branch)
  }

  claim @has_same_log(old self) and @keeps_branch_points(old self)

  if @newest_generation(cluster) == own.generation { @mark_branch_rewound((cluster, own)) }
}
