// How much an operator would like each node promoted.
part of state

// Returns false if the node isn't listed.
pub fn State.set_priority(edit self, cluster: Name, node: Name, priority: Priority) -> Bool {
  claim result == ((old self).nodes.row((cluster, node)) is not none)
  claim identical(self, State { ..old self, nodes: @nodes })
  claim @nodes.differs_only_at((old self).nodes, (cluster, node))
  claim @nodes.row((cluster, node))
    == (old self).nodes.row((cluster, node)).map(listed => Node { ..listed, priority })

  @nodes.update((cluster, node), listed => { listed.priority = priority })
}
