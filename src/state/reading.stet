// Looks up clusters, branches and dates.
part of state

pub fn State.has_cluster(self, cluster: Name) -> Bool { @branches.count_under(cluster) > 0 }

pub fn State.cluster_names(self) -> List<Name> {
  var names = List<Name>(), next = @branches.all().limit(1).keys()
  while next.first() is some((cluster, _)) {
    names.push(cluster)
    next = @branches.all().after(cluster).limit(1).keys()
  }

  names
}

pub inline fn State.history(self, cluster: Name) -> History {
  claim @has_history(cluster, result)

  var promotions = List<Promotion>()
  rows = @branches.all().under(cluster).to_list()
  prove every row in rows { row.0.0 == cluster and @branches.row(row.0) == row.1 }
  prove every branch: Branch {
    if @branches.row((cluster, branch)) is not none {
      any row in rows { row.0.1 == branch }
    }
  }

  for done, ((_, branch), record) in rows {
    invariant every found in promotions { @origin_of(cluster, found.branch) == found.origin }
    invariant every i in 0..done {
      rows[i].1.origin is none or any found in promotions { found.branch == rows[i].0.1 }
    }

    prove @branches.row((cluster, branch)) == record
    if record.origin is some(origin) { promotions.push(Promotion { branch, origin }) }
  }

  History(promotions)
}

// Returns none if there's no such cluster.
fn State.newest_generation(self, cluster: Name) -> Generation? {
  claim if result is some(generation) {
    any newest: Branch {
      @is_newest(cluster, newest) and newest.generation == generation
    }
  }

  claim every branch: Branch {
    if @branches.row((cluster, branch)) is not none {
      result is some(generation) and branch.generation <= generation
    }
  }

  var newest_first = @branches.all().under(cluster).reversed()
  (_, newest) = (try newest_first.next()).key()
  newest.generation
}

// Returns the branch's row, or else the empty one that a report would start it with.
pub fn State.record_for(self, key: (Name, Branch)) -> BranchRecord {
  if @branches.get(key) is some(record) { return record }
  rulings = @dropped.get(key) else Rulings {}
  BranchRecord { has_lost: rulings.has_lost, is_marked_rewound: rulings.is_marked_rewound }
}

// A branch that has come back may now end before its old branch point, so that stays out of its
// row until it's reported again.
fn State.rulings_on(self, key: (Name, Branch)) -> Rulings {
  record = @record_for(key)
  Rulings {
    origin: record.origin else @dropped.get(key)?.origin,
    has_lost: record.has_lost,
    is_marked_rewound: record.is_marked_rewound,
  }
}

// Returns when the log was first known to have reached a position, on whichever branch. There's no
// date for the empty log, or for a position that nobody has reached.
pub fn State.date_of(self, cluster: Name, history: History, reached: Position) -> Date? {
  claim if @is_valid() {
    (result is not none) == (reached.offset > 0 and @has_reached(cluster, reached))
  }

  record = try @branches.get((cluster, reached.branch))
  if reached.offset == 0 or reached.offset > record.end { return none }
  sightings = history.branches_holding(reached)
    .filter_map(branch => @dates.of_byte(cluster, branch, reached.offset - 1))
  first = try sightings.min_by(date => date.at)

  // Only the branch that wrote a byte can have been watched then, and it needn't be the first.
  Date { at: first.at, is_late: sightings.all(date => date.is_late) }
}
