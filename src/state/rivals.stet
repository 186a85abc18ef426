// Which branch is current, and how a contest between rival promotions is settled.
part of state

// Returns the end of the current history. There's none while the cluster is in doubt, nor among
// several rivals unless just one of them still has its primary.
pub fn State.head(self, cluster: Name) -> Position? {
  claim @has_head(cluster, result)

  if @doubts.has(cluster) { return none }
  var rivals = @rivals(cluster)
  if rivals.size > 1 {
    rivals.retain(rival => @primary_of(cluster, rival.branch) is not none)
  }

  if rivals.size == 1 { rivals[0] } else { none }
}

// Returns the end of each branch that has the highest generation and hasn't lost.
fn State.rivals(self, cluster: Name) -> List<Position> {
  claim every rival in result {
    @is_rival(cluster, rival.branch) and @branches.row((cluster, rival.branch))?.end == rival.offset
  }

  claim every branch: Branch {
    if @is_rival(cluster, branch) {
      any rival in result { rival.branch == branch }
    }
  }

  claim every j in 0..result.size {
    every i in 0..j { result[i].branch != result[j].branch }
  }

  var rivals = List<Position>(), highest = 0
  for row in @branches.all().under(cluster).reversed() {
    invariant every rival in rivals {
      @branches.row((cluster, rival.branch))?.end == rival.offset
        and not _rest.rows_left().has((cluster, rival.branch))
    }

    invariant every rival in rivals { @is_rival(cluster, rival.branch) }
    invariant every j in 0..rivals.size {
      every i in 0..j { rivals[i].branch != rivals[j].branch }
    }

    invariant every other: Branch {
      @branches.row((cluster, other)) is none
        or _rest.rows_left().has((cluster, other))
        or (other.generation == highest
          and (@has_lost(cluster, other) or any rival in rivals { rival.branch == other }))
    }

    invariant highest == 0
      or any newest: Branch { @is_newest(cluster, newest) and newest.generation == highest }

    (_, branch) = row.key()
    prove row.key().0 == cluster
    prove every other: Branch {
      if _rest.rows_left().has((cluster, other)) { other.generation <= branch.generation }
    }

    if branch.generation < highest { break }
    highest = branch.generation
    record = row.value()
    if not record.has_lost { rivals.push(Position { branch, offset: record.end }) }
  }

  rivals
}

// Returns the node that started this branch, if its latest report says that it's still writing it.
// A rewound branch has no primary.
pub fn State.primary_of(self, cluster: Name, branch: Branch) -> Node? {
  claim result
    == if @has_primary(cluster, branch) { @nodes.row((cluster, branch.primary)) } else { none }

  node = try @nodes.get((cluster, branch.primary))
  if not node.is_writing(branch) { return none }
  if @record_for((cluster, branch)).is_marked_rewound { none } else { node }
}

// The node has reported as a copy or been forgotten. If its branch is a rival, that loses for good,
// as long as another still has its primary.
fn State.give_way(edit self, cluster: Name, node: Name) {
  claim every name: Name, branch: Branch {
    @branches.row((name, branch)) == (old self).branches.row((name, branch)).map(record => {
      loses = name == cluster and branch.primary == node and (old self).is_outdone(cluster, branch)
      BranchRecord { ..record, has_lost: record.has_lost or loses }
    })
  }

  rivals = @rivals(cluster)
  own = rivals.first_where(rival => rival.branch.primary == node)?.branch else return
  if rivals.any(rival => rival.branch != own and @primary_of(cluster, rival.branch) is not none) {
    _ = @branches.update((cluster, own), record => { record.has_lost = true })
  }
}
