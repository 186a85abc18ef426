// Forgetting a node, a branch or a cluster.
part of state

// ## A node

// The history keeps what the node reported. Returns false if there's nothing to forget.
pub fn State.forget_node(
  edit self,
  cluster: Name,
  node: Name,
  now: Moment,
  has_unsaved_doubt: Bool = false,
) -> Bool {
  claim result
    == ((old self).nodes.row((cluster, node)) is not none
      or has_unsaved_doubt
      or (old self).doubts.row(cluster)?.node == node
      or any branch: Branch {
        branch.primary == node and (old self).is_marked_rewound(cluster, branch)
      })

  claim every key: (Name, Name) {
    @nodes.row(key) == if key == (cluster, node) { none } else { (old self).nodes.row(key) }
  }

  claim every name: Name {
    doubt = (old self).doubts.row(name)
    @doubts.row(name) == if name == cluster and doubt?.node == node { none } else { doubt }
  }

  claim every name: Name, branch: Branch {
    @is_marked_rewound(name, branch)
      == ((old self).is_marked_rewound(name, branch)
        and (name != cluster or branch.primary != node))
  }

  claim @keeps_lost_rivals(old self)
  claim @has_same_log(old self) and @keeps_branch_points(old self)
  claim if (old self).nodes.row((cluster, node)) is some(latest) {
    @forgotten.row((cluster, node))?.sent_at == latest.sent_at
  }

  // A refused report can leave either of these behind without its node being listed.
  has_raised_doubt = @doubts.get(cluster)?.node == node
  keys = @branches.all().under(cluster).keys() + @dropped.all().under(cluster).keys()
  rewound = keys.filter(key => key.1.primary == node and @record_for(key).is_marked_rewound)
  prove every name: Name, branch: Branch {
    rewound.has((name, branch))
      == (name == cluster and branch.primary == node and @is_marked_rewound(name, branch))
  }

  was_refused = has_raised_doubt or has_unsaved_doubt or not rewound.is_empty()
  if not @nodes.has((cluster, node)) and not was_refused { return false }

  if @nodes.get((cluster, node)) is some(latest) {
    @nodes.remove((cluster, node))
    @drop_old_stamps(now)
    @forgotten.put((cluster, node), Forgotten { sent_at: latest.sent_at })
  }

  if has_raised_doubt { @doubts.remove(cluster) }
  for done, key in rewound {
    invariant every name: Name, branch: Branch {
      @is_marked_rewound(name, branch)
        == ((old self).is_marked_rewound(name, branch) and not rewound[..done].has((name, branch)))
    }

    _ = @branches.update(key, record => { record.is_marked_rewound = false })
    _ = @dropped.update(key, rulings => { rulings.is_marked_rewound = false })
  }

  @give_way(cluster, node)
  true
}

// ## A branch

// Returns false if there's no such branch, or it's needed.
pub fn State.forget_branch(edit self, cluster: Name, branch: Branch) -> Bool {
  claim result
    == ((old self).branches.row((cluster, branch)) is not none
      and not (old self).is_needed(cluster, branch))

  claim if not result { identical(self, old self) }

  // Just that branch and its dates go. No node, priority or doubt changes.
  claim identical(self, State { ..old self, branches: @branches, dates: @dates, dropped: @dropped })
  claim @branches.differs_only_at((old self).branches, (cluster, branch))
  claim if result { @branches.row((cluster, branch)) is none }
  claim if result { @dates.is_without((old self).dates, cluster, branch) }

  // What was settled stays so.
  claim @keeps_branch_points(old self) and @keeps_lost_rivals(old self)
  claim @has_same_rewound_branches(old self)
  claim if (old self).is_valid() { @is_valid() }

  key = (cluster, branch)
  if not @branches.has(key) or @needs_branch(cluster, branch) { return false }
  @dropped.put(key, @rulings_on(key))
  @branches.remove(key)
  @dates.forget_branch(cluster, branch)
  true
}

// A branch's inherited bytes are dated, and compared with others, through the one it starts from.
fn State.needs_branch(self, cluster: Name, branch: Branch) -> Bool {
  claim result == @is_needed(cluster, branch)

  nodes = @nodes.all().under(cluster).to_list()
  branches = @branches.all().under(cluster).to_list()
  prove every row in nodes {
    row.0.0 == cluster and @nodes.row((cluster, row.0.1)) == row.1
  }

  prove every row in branches {
    row.0.0 == cluster and @origin_of(cluster, row.0.1) == row.1.origin
  }

  branches.size == 1
    or nodes.any(((_, node)) => node.progress.is_on(branch))
    or branches.any(((_, other)) => other.origin?.branch == branch)
}

// ## A cluster

// Returns false if there's no such cluster.
pub fn State.forget_cluster(edit self, cluster: Name, now: Moment) -> Bool {
  claim every key: (Name, Name) {
    @nodes.row(key) == if result and key.0 == cluster { none } else { (old self).nodes.row(key) }
  }

  claim every key: (Name, Branch) {
    @branches.row(key) == if key.0 == cluster { none } else { (old self).branches.row(key) }
  }

  claim every node: Name {
    if result and (old self).nodes.row((cluster, node)) is some(latest) {
      @forgotten.row((cluster, node))?.sent_at == latest.sent_at
    }
  }

  claim if (old self).is_valid() { @is_valid() }

  if not @has_cluster(cluster) { return false }
  @drop_old_stamps(now)
  for (key, latest) in @nodes.all().under(cluster).to_list() {
    @forgotten.put(key, Forgotten { sent_at: latest.sent_at })
  }

  _ = @nodes.remove_range(:under(cluster))
  _ = @branches.remove_range(:under(cluster))
  _ = @dropped.remove_range(:under(cluster))
  @doubts.remove(cluster)
  @dates.forget_cluster(cluster)
  true
}

// ## The stamps of forgotten nodes

// Any report that these could make stale is now refused for its clock. With an index by time, a
// stamp could be larger than the node that it replaces, and a full store would refuse to forget.
fn State.drop_old_stamps(edit self, now: Moment) {
  claim every key: (Name, Name) {
    if (old self).forgotten.row(key) is some(last) and now - last.sent_at <= 10s {
      @forgotten.row(key) == last
    }
  }

  var expired = List<(Name, Name)>()
  for row in @forgotten.all() {
    if now - row.value().sent_at > max_clock_difference { expired.push(row.key()) }
  }

  for key in expired { @forgotten.remove(key) }
}
