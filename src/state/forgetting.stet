// Forgetting a node, a branch or a cluster.
part of state

// ## A node

// A refused report can leave a doubt or a mark behind without its node being listed.
pub fn State.knows_node(self, cluster: Name, node: Name) -> Bool {
  claim result
    == (@nodes.row((cluster, node)) is not none
      or @doubts.row(cluster)?.node == node
      or any branch: Branch {
        branch.primary == node and @is_marked_rewound(cluster, branch)
      })

  @nodes.has((cluster, node))
    or @doubts.get(cluster)?.node == node
    or not @branches_rewound_by(cluster, node).is_empty()
}

// The history keeps what the node reported.
pub fn State.forget_node(edit self, cluster: Name, node: Name, now: Moment) {
  claim every key: (Name, Name) {
    @nodes.row(key) == if key == (cluster, node) { none } else { (old self).nodes.row(key) }
  }

  claim every name: Name {
    doubt = (old self).doubts.row(name)
    @doubts.row(name) == if name == cluster and doubt?.node == node { none } else { doubt }
  }

  claim every name: Name, branch: Branch {
    @is_marked_rewound(name, branch)
      == ((old self).is_marked_rewound(name, branch)
        and (name != cluster or branch.primary != node))
  }

  claim @keeps_lost_rivals(old self)
  claim @has_same_log(old self) and @keeps_branch_points(old self)
  claim if (old self).nodes.row((cluster, node)) is some(latest) {
    @forgotten.row((cluster, node))?.sent_at == latest.sent_at
  }

  rewound = @branches_rewound_by(cluster, node)
  if @nodes.get((cluster, node)) is some(latest) {
    @nodes.remove((cluster, node))
    @drop_old_stamps(now)
    @forgotten.put((cluster, node), Forgotten { sent_at: latest.sent_at })
  }

  if @doubts.get(cluster)?.node == node { @doubts.remove(cluster) }
  for done, key in rewound {
    invariant every name: Name, branch: Branch {
      @is_marked_rewound(name, branch)
        == ((old self).is_marked_rewound(name, branch) and not rewound[..done].has((name, branch)))
    }

    _ = @branches.update(key, record => { record.is_marked_rewound = false })
    _ = @dropped.update(key, rulings => { rulings.is_marked_rewound = false })
  }

  @give_way(cluster, node)
}

// ## A branch

// Returns false if there's no such branch, or it's needed.
pub fn State.forget_branch(edit self, cluster: Name, branch: Branch) -> Bool {
  claim result
    == ((old self).branches.row((cluster, branch)) is not none
      and not (old self).is_needed(cluster, branch))

  claim if not result { identical(self, old self) }

  // Just that branch and its dates go. No node, priority or doubt changes.
  claim identical(self, State { ..old self, branches: @branches, dates: @dates, dropped: @dropped })
  claim @branches.differs_only_at((old self).branches, (cluster, branch))
  claim if result { @branches.row((cluster, branch)) is none }
  claim if result { @dates.is_without((old self).dates, cluster, branch) }

  // What was settled stays so.
  claim @keeps_branch_points(old self) and @keeps_lost_rivals(old self)
  claim @has_same_rewound_branches(old self)
  claim if (old self).is_valid() { @is_valid() }

  key = (cluster, branch)
  if not @branches.has(key) or @needs_branch(cluster, branch) { return false }
  @dropped.put(key, @rulings_on(key))
  @branches.remove(key)
  @dates.forget_branch(cluster, branch)
  true
}

// A branch's inherited bytes are dated, and compared with others, through the one it starts from.
fn State.needs_branch(self, cluster: Name, branch: Branch) -> Bool {
  claim result == @is_needed(cluster, branch)

  nodes = @nodes.all().under(cluster).to_list()
  branches = @branches.all().under(cluster).to_list()
  prove every row in nodes {
    row.0.0 == cluster and @nodes.row((cluster, row.0.1)) == row.1
  }

  prove every row in branches {
    row.0.0 == cluster and @origin_of(cluster, row.0.1) == row.1.origin
  }

  branches.size == 1
    or nodes.any(((_, node)) => node.progress.is_on(branch))
    or branches.any(((_, other)) => other.origin?.branch == branch)
}

// ## A cluster

// Returns false if there's no such cluster.
pub fn State.forget_cluster(edit self, cluster: Name, now: Moment) -> Bool {
  claim every key: (Name, Name) {
    @nodes.row(key) == if result and key.0 == cluster { none } else { (old self).nodes.row(key) }
  }

  claim every key: (Name, Branch) {
    @branches.row(key) == if key.0 == cluster { none } else { (old self).branches.row(key) }
  }

  claim every node: Name {
    if result and (old self).nodes.row((cluster, node)) is some(latest) {
      @forgotten.row((cluster, node))?.sent_at == latest.sent_at
    }
  }

  claim if (old self).is_valid() { @is_valid() }

  if not @has_cluster(cluster) { return false }
  @drop_old_stamps(now)
  for (key, latest) in @nodes.all().under(cluster).to_list() {
    @forgotten.put(key, Forgotten { sent_at: latest.sent_at })
  }

  _ = @nodes.remove_range(:under(cluster))
  _ = @branches.remove_range(:under(cluster))
  _ = @dropped.remove_range(:under(cluster))
  @doubts.remove(cluster)
  @dates.forget_cluster(cluster)
  true
}

// ## The stamps of forgotten nodes

// Any report that these could make stale is now refused for its clock. With an index by time, a
// stamp could be larger than the node that it replaces, and a full store would refuse to forget.
fn State.drop_old_stamps(edit self, now: Moment) {
  claim every key: (Name, Name) {
    if (old self).forgotten.row(key) is some(last) and now - last.sent_at <= 10s {
      @forgotten.row(key) == last
    }
  }

  var expired = List<(Name, Name)>()
  for row in @forgotten.all() {
    if now - row.value().sent_at > max_clock_difference { expired.push(row.key()) }
  }

  for key in expired { @forgotten.remove(key) }
}
