// The stored data, and how a report changes it.
import server/saved_state
import server/store
import ./dates { Date, Dates }
import ./history { History, Promotion }
import ./pace { Pace, Sample }
import ./position { Branch, Generation, Name, Offset, Position }
import ./report { Progress, Report, Role }

const max_nodes_per_cluster = 100
const max_branches_per_cluster = 1_000

// This bounds how long a captured report can be replayed, and how long one that's stamped in the
// future can make its node's later reports look stale.
const max_clock_difference = 10s

fn is_timely(stamp: Moment, now: Moment) -> Bool { (stamp - now).abs() <= max_clock_difference }

// A node that hasn't been heard for longer than this is silent.
pub const max_silence = 10s

// Why a report wasn't recorded. README.md explains each.
pub type Refusal = clock | stale | conflict | rewound | full | down

// How much an operator would like a node promoted. At 0, it's never a candidate.
pub type Priority = Int where 0 <= it <= 100

const default_priority = 50

// A node's latest report, and its priority.
pub data Node {
  sent_at: Moment,
  heard_at: Moment,
  role: Role,
  progress: Progress,
  pace: Pace?,               // none for a primary, and while the cluster has no head
  is_rewound: Bool = false,  // a later report has been refused as rewound
  priority: Priority = default_priority,
}

// A report from the future means that the clock was set back, so its age isn't known.
pub fn Node.is_reporting(self, now: Moment) -> Bool { 0s <= now - @heard_at <= max_silence }

pub fn Node.is_writing(self, branch: Branch) -> Bool {
  @role is :primary and @progress.written.branch == branch
}

pub data BranchRecord {
  origin: Position? = none,
  end: Offset = 0,           // the furthest that any node has reported
  written: Offset = 0,       // the furthest WRITTEN from the node in its name, in either role
  has_lost: Bool = false,    // its primary gave way to a rival's
  is_rewound: Bool = false,  // its primary lost bytes, and may since have written others there
}

// What has been settled about a branch. It outlasts a drop, or the report that brings the branch
// back could move its branch point, revive a lost rival, or take back a rewound primary.
data Rulings { origin: Position? = none, has_lost: Bool = false, is_rewound: Bool = false }

// A refused report that named a higher generation than its cluster knows.
pub data Doubt { node: Name, reason: Refusal, generation: Generation }

// The report is one that has been accepted.
pub fn Doubt.is_settled_by(self, report: Report) -> Bool { report.generation() >= @generation }

// What's left of a forgotten node, so that a late or repeated report doesn't bring it back.
data Forgotten { sent_at: Moment }

// Every key begins with the cluster's name.
pub type State {
  pub readonly nodes: store.Table<(Name, Name), Node> = store.Table(),
  pub readonly branches: store.Table<(Name, Branch), BranchRecord> = store.Table(),
  pub readonly doubts: store.Table<Name, Doubt> = store.Table(),
  dates: Dates = Dates(),
  forgotten: store.Table<(Name, Name), Forgotten> = store.Table(),
  dropped: store.Table<(Name, Branch), Rulings> = store.Table(),
}

pub State is store.Tables

pub const database = saved_state.Database<State>.new()

pub fn State.new() -> State { State {} }

pub State is saved_state.Stored {
  fn rules(before: State, after: State, edit tx: saved_state.Tx) {
    history_only_grows = after.branches.all_changes(before.branches, (key, old_row, new_row) => {
      (cluster, branch) = key
      earlier = old_row else return after.keeps_rulings(before, key)
      later = new_row
        else return not after.has_cluster(cluster)
          or (not before.needs_branch(cluster, branch) and after.keeps_rulings(before, key))

      // Nearly every report just lengthens a branch, which takes no lookups here.
      is_alike = later.origin == earlier.origin and later.has_lost == earlier.has_lost
      later.end >= earlier.end
        and (later.origin is not none or earlier.origin is none)
        and (is_alike or after.keeps_rulings(before, key))
    })

    drops_keep_rulings = after.dropped.all_changes(before.dropped, (key, _, _) => {
      not after.has_cluster(key.0) or after.keeps_rulings(before, key)
    })

    is_kept = tx.keeps_rule(
      "no branch point moves, no branch gets shorter or goes while it's needed, and no lost rival returns",
      history_only_grows and drops_keep_rulings,
    )
    proved require is_kept

    if not tx.skips_proof {
      proved require if before.is_valid() { after.is_valid() }
    }
  }
}

fn State.keeps_rulings(self, before: State, key: (Name, Branch)) -> Bool {
  earlier = before.rulings_on(key)
  later = @rulings_on(key)
  (earlier.origin is none or later.origin == earlier.origin)
    and (later.has_lost or not earlier.has_lost)
}

// ## What the rows mean

pub spec fn State.origin_of(self, cluster: Name, branch: Branch) -> Position? {
  @branches.row((cluster, branch))?.origin
}

// The branch point that was confirmed, even if the branch has been dropped since.
spec fn State.confirmed_origin(self, cluster: Name, branch: Branch) -> Position? {
  @origin_of(cluster, branch) else @dropped.row((cluster, branch))?.origin
}

pub spec fn State.has_reached(self, cluster: Name, reached: Position) -> Bool {
  @branches.row((cluster, reached.branch)) is some(record) and reached.offset <= record.end
}

spec fn State.written_on(self, cluster: Name, branch: Branch) -> Int {
  @branches.row((cluster, branch))?.written else 0
}

spec fn State.priority_of(self, key: (Name, Name)) -> Int { @nodes.row(key)?.priority else 50 }

// No branch, end, branch point or date differs, nor how far any primary has said that it wrote.
spec fn State.has_same_log(self, before: State) -> Bool {
  identical(@dates, before.dates) and every key: (Name, Branch) {
    @branches.row(key)?.end == before.branches.row(key)?.end
      and @branches.row(key)?.origin == before.branches.row(key)?.origin
      and @branches.row(key)?.written == before.branches.row(key)?.written
  }
}

// Each branch reaches its own branch point, which is on an older one, and has dates for its bytes.
pub spec fn State.is_valid(self) -> Bool {
  every cluster: Name, branch: Branch {
    if @branches.row((cluster, branch)) is some(record) {
      (record.end == 0 or @dates.has_first_mark(cluster, branch))
        and if record.origin is some(origin) {
          origin.offset <= record.end and origin.branch.generation < branch.generation
        }
    }
  }
}

pub proof fn new_state_is_valid() { claim State().is_valid() }

// The history has each stored branch point of this cluster, and no others.
pub spec fn State.has_history(self, cluster: Name, history: History) -> Bool {
  every branch: Branch { history.origins.get(branch) == @origin_of(cluster, branch) }
}

spec fn State.is_newest(self, cluster: Name, branch: Branch) -> Bool {
  @branches.row((cluster, branch)) is not none and every other: Branch {
    if @branches.row((cluster, other)) is not none { other.generation <= branch.generation }
  }
}

spec fn State.has_lost(self, cluster: Name, branch: Branch) -> Bool {
  key = (cluster, branch)
  (@branches.row(key)?.has_lost else @dropped.row(key)?.has_lost) == true
}

spec fn State.is_rival(self, cluster: Name, branch: Branch) -> Bool {
  @is_newest(cluster, branch) and not @has_lost(cluster, branch)
}

pub spec fn State.was_rewound(self, cluster: Name, branch: Branch) -> Bool {
  key = (cluster, branch)
  (@branches.row(key)?.is_rewound else @dropped.row(key)?.is_rewound) == true
}

pub spec fn State.has_primary(self, cluster: Name, branch: Branch) -> Bool {
  @nodes.row((cluster, branch.primary)) is some(node)
    and node.role is :primary
    and node.progress.written.branch == branch
    and not @was_rewound(cluster, branch)
}

// Just the same branches are rewound, and each one that had lost still has.
spec fn State.keeps_verdicts(self, before: State) -> Bool {
  every cluster: Name, branch: Branch {
    @was_rewound(cluster, branch) == before.was_rewound(cluster, branch)
      and if before.has_lost(cluster, branch) { @has_lost(cluster, branch) }
  }
}

spec fn State.keeps_branch_points(self, before: State) -> Bool {
  every cluster: Name, branch: Branch {
    if before.confirmed_origin(cluster, branch) is some(origin) {
      @confirmed_origin(cluster, branch) == origin
    }
  }
}

// There's no doubt, and it's the only rival left, or the only one that has its primary.
pub spec fn State.is_current(self, cluster: Name, branch: Branch) -> Bool {
  @doubts.row(cluster) is none and @is_rival(cluster, branch) and every rival: Branch {
    if rival != branch and @is_rival(cluster, rival) {
      @has_primary(cluster, branch) and not @has_primary(cluster, rival)
    }
  }
}

// `head` is the end of the current branch, or none if no branch is current.
pub spec fn State.has_head(self, cluster: Name, head: Position?) -> Bool {
  found = head else return every branch: Branch { not @is_current(cluster, branch) }
  @is_current(cluster, found.branch) and @branches.row((cluster, found.branch))?.end == found.offset
}

// ## Reading

pub fn State.has_cluster(self, cluster: Name) -> Bool { @branches.count_under(cluster) > 0 }

pub fn State.cluster_names(self) -> List<Name> {
  var names = List<Name>(), next = @branches.all().limit(1).keys()
  while next.first() is some((cluster, _)) {
    names.push(cluster)
    next = @branches.all().after(cluster).limit(1).keys()
  }

  names
}

pub inline fn State.history(self, cluster: Name) -> History {
  claim @has_history(cluster, result)

  var promotions = List<Promotion>()
  rows = @branches.all().under(cluster).to_list()
  prove every row in rows { row.0.0 == cluster and @branches.row(row.0) == row.1 }
  prove every branch: Branch {
    if @branches.row((cluster, branch)) is not none {
      any row in rows { row.0.1 == branch }
    }
  }

  for done, ((_, branch), record) in rows {
    invariant every found in promotions { @origin_of(cluster, found.branch) == found.origin }
    invariant every i in 0..done {
      rows[i].1.origin is none or any found in promotions { found.branch == rows[i].0.1 }
    }

    prove @branches.row((cluster, branch)) == record
    if record.origin is some(origin) { promotions.push(Promotion { branch, origin }) }
  }

  History(promotions)
}

// Returns none if there's no such cluster.
fn State.newest_generation(self, cluster: Name) -> Generation? {
  claim if result is some(generation) {
    any newest: Branch {
      @is_newest(cluster, newest) and newest.generation == generation
    }
  }

  claim every branch: Branch {
    if @branches.row((cluster, branch)) is not none {
      result is some(generation) and branch.generation <= generation
    }
  }

  var newest_first = @branches.all().under(cluster).reversed()
  (_, newest) = (try newest_first.next()).key()
  newest.generation
}

// Returns the end of the current history. There's none while the cluster is in doubt, nor among
// several rivals unless just one of them still has its primary.
pub fn State.head(self, cluster: Name) -> Position? {
  claim @has_head(cluster, result)

  if @doubts.has(cluster) { return none }
  var rivals = @rivals(cluster)
  if rivals.size > 1 {
    rivals.retain(rival => @primary_of(cluster, rival.branch) is not none)
  }

  if rivals.size == 1 { rivals[0] } else { none }
}

// Returns the end of each branch that has the highest generation and hasn't lost.
fn State.rivals(self, cluster: Name) -> List<Position> {
  claim every rival in result {
    @is_rival(cluster, rival.branch) and @branches.row((cluster, rival.branch))?.end == rival.offset
  }

  claim every branch: Branch {
    if @is_rival(cluster, branch) {
      any rival in result { rival.branch == branch }
    }
  }

  claim every j in 0..result.size {
    every i in 0..j { result[i].branch != result[j].branch }
  }

  var rivals = List<Position>(), highest = 0
  for row in @branches.all().under(cluster).reversed() {
    invariant every rival in rivals {
      @branches.row((cluster, rival.branch))?.end == rival.offset
        and not _rest.rows_left().has((cluster, rival.branch))
    }

    invariant every rival in rivals { @is_rival(cluster, rival.branch) }
    invariant every j in 0..rivals.size {
      every i in 0..j { rivals[i].branch != rivals[j].branch }
    }

    invariant every other: Branch {
      @branches.row((cluster, other)) is none
        or _rest.rows_left().has((cluster, other))
        or (other.generation == highest
          and (@has_lost(cluster, other) or any rival in rivals { rival.branch == other }))
    }

    invariant highest == 0
      or any newest: Branch { @is_newest(cluster, newest) and newest.generation == highest }

    (_, branch) = row.key()
    prove row.key().0 == cluster
    prove every other: Branch {
      if _rest.rows_left().has((cluster, other)) { other.generation <= branch.generation }
    }

    if branch.generation < highest { break }
    highest = branch.generation
    record = row.value()
    if not record.has_lost { rivals.push(Position { branch, offset: record.end }) }
  }

  rivals
}

// Returns the node that started this branch, if its latest report says that it's still writing it.
// A rewound branch has no primary.
pub fn State.primary_of(self, cluster: Name, branch: Branch) -> Node? {
  claim result
    == if @has_primary(cluster, branch) { @nodes.row((cluster, branch.primary)) } else { none }

  node = try @nodes.get((cluster, branch.primary))
  if not node.is_writing(branch) { return none }
  if @is_marked_rewound(cluster, branch) { none } else { node }
}

pub fn State.is_marked_rewound(self, cluster: Name, branch: Branch) -> Bool {
  @record_for((cluster, branch)).is_rewound
}

// Returns the branch's row, or else the empty one that a report would start it with.
fn State.record_for(self, key: (Name, Branch)) -> BranchRecord {
  if @branches.get(key) is some(record) { return record }
  rulings = @dropped.get(key) else Rulings {}
  BranchRecord { has_lost: rulings.has_lost, is_rewound: rulings.is_rewound }
}

// A branch that has come back may now end before its old branch point, so that stays out of its
// row until it's reported again.
fn State.rulings_on(self, key: (Name, Branch)) -> Rulings {
  record = @record_for(key)
  Rulings {
    origin: record.origin else @dropped.get(key)?.origin,
    has_lost: record.has_lost,
    is_rewound: record.is_rewound,
  }
}

// Returns when the log was first known to have reached a position, on whichever branch. There's no
// date for the empty log, or for a position that nobody has reached.
pub fn State.date_of(self, cluster: Name, history: History, reached: Position) -> Date? {
  claim if @is_valid() {
    (result is not none) == (reached.offset > 0 and @has_reached(cluster, reached))
  }

  record = try @branches.get((cluster, reached.branch))
  if reached.offset == 0 or reached.offset > record.end { return none }
  sightings = history.branches_holding(reached)
    .filter_map(branch => @dates.of_byte(cluster, branch, reached.offset - 1))
  first = try sightings.min_by(date => date.at)

  // Only the branch that wrote a byte can have been watched then, and it needn't be the first.
  Date { at: first.at, is_late: sightings.all(date => date.is_late) }
}

// ## Settling a contest

spec fn State.is_outdone(self, cluster: Name, branch: Branch) -> Bool {
  @is_rival(cluster, branch) and any other: Branch {
    other != branch and @is_rival(cluster, other) and @has_primary(cluster, other)
  }
}

// The node has reported as a copy or been forgotten. If its branch is a rival, that loses for good,
// as long as another still has its primary.
fn State.give_way(edit self, cluster: Name, node: Name) {
  claim every name: Name, branch: Branch {
    @branches.row((name, branch)) == (old self).branches.row((name, branch)).map(record => {
      loses = name == cluster and branch.primary == node and (old self).is_outdone(cluster, branch)
      BranchRecord { ..record, has_lost: record.has_lost or loses }
    })
  }

  rivals = @rivals(cluster)
  own = rivals.first_where(rival => rival.branch.primary == node)?.branch else return
  if rivals.any(rival => rival.branch != own and @primary_of(cluster, rival.branch) is not none) {
    _ = @branches.update((cluster, own), record => { record.has_lost = true })
  }
}

// ## Setting a priority

// Returns false if the node isn't listed.
pub fn State.set_priority(edit self, cluster: Name, node: Name, priority: Priority) -> Bool {
  claim result == ((old self).nodes.row((cluster, node)) is not none)
  claim identical(self, State { ..old self, nodes: @nodes })
  claim @nodes.differs_only_at((old self).nodes, (cluster, node))
  claim @nodes.row((cluster, node))
    == (old self).nodes.row((cluster, node)).map(listed => Node { ..listed, priority })

  @nodes.update((cluster, node), listed => { listed.priority = priority })
}

// ## Forgetting

// The history keeps what the node reported. Returns false if there's nothing to forget.
pub fn State.forget_node(
  edit self,
  cluster: Name,
  node: Name,
  now: Moment,
  has_unsaved_doubt: Bool = false,
) -> Bool {
  claim result
    == ((old self).nodes.row((cluster, node)) is not none
      or has_unsaved_doubt
      or (old self).doubts.row(cluster)?.node == node
      or any branch: Branch {
        branch.primary == node and (old self).was_rewound(cluster, branch)
      })

  claim every key: (Name, Name) {
    @nodes.row(key) == if key == (cluster, node) { none } else { (old self).nodes.row(key) }
  }

  claim every name: Name {
    doubt = (old self).doubts.row(name)
    @doubts.row(name) == if name == cluster and doubt?.node == node { none } else { doubt }
  }

  claim every name: Name, branch: Branch {
    @was_rewound(name, branch)
      == ((old self).was_rewound(name, branch) and (name != cluster or branch.primary != node))
  }

  claim every name: Name, branch: Branch {
    if (old self).has_lost(name, branch) { @has_lost(name, branch) }
  }

  claim @has_same_log(old self) and @keeps_branch_points(old self)
  claim if (old self).nodes.row((cluster, node)) is some(latest) {
    @forgotten.row((cluster, node))?.sent_at == latest.sent_at
  }

  // A refused report can leave either of these behind without its node being listed.
  has_raised_doubt = @doubts.get(cluster)?.node == node
  keys = @branches.all().under(cluster).keys() + @dropped.all().under(cluster).keys()
  rewound = keys.filter(key => key.1.primary == node and @is_marked_rewound(cluster, key.1))
  prove every name: Name, branch: Branch {
    rewound.has((name, branch))
      == (name == cluster and branch.primary == node and @was_rewound(name, branch))
  }

  was_refused = has_raised_doubt or has_unsaved_doubt or not rewound.is_empty()
  if not @nodes.has((cluster, node)) and not was_refused { return false }

  if @nodes.get((cluster, node)) is some(latest) {
    @nodes.remove((cluster, node))
    @drop_old_stamps(now)
    @forgotten.put((cluster, node), Forgotten { sent_at: latest.sent_at })
  }

  if has_raised_doubt { @doubts.remove(cluster) }
  for done, key in rewound {
    invariant every name: Name, branch: Branch {
      @was_rewound(name, branch)
        == ((old self).was_rewound(name, branch) and not rewound[..done].has((name, branch)))
    }

    _ = @branches.update(key, record => { record.is_rewound = false })
    _ = @dropped.update(key, rulings => { rulings.is_rewound = false })
  }

  @give_way(cluster, node)
  true
}

spec fn State.is_needed(self, cluster: Name, branch: Branch) -> Bool {
  @branches.count_under(cluster) == 1
    or (any other: Branch { @origin_of(cluster, other)?.branch == branch })
    or any node: Name {
      @nodes.row((cluster, node))?.progress is some(latest)
        and (latest.written.branch == branch
          or latest.received.branch == branch
          or latest.applied.branch == branch)
    }
}

// Returns false if there's no such branch, or it's needed.
pub fn State.forget_branch(edit self, cluster: Name, branch: Branch) -> Bool {
  claim result
    == ((old self).branches.row((cluster, branch)) is not none
      and not (old self).is_needed(cluster, branch))

  claim if not result { identical(self, old self) }

  // Just that branch and its dates go. No node, priority or doubt changes.
  claim identical(self, State { ..old self, branches: @branches, dates: @dates, dropped: @dropped })
  claim @branches.differs_only_at((old self).branches, (cluster, branch))
  claim if result { @branches.row((cluster, branch)) is none }
  claim if result { @dates.is_without((old self).dates, cluster, branch) }

  // What was settled stays so.
  claim @keeps_verdicts(old self) and @keeps_branch_points(old self)
  claim if (old self).is_valid() { @is_valid() }

  key = (cluster, branch)
  if not @branches.has(key) or @needs_branch(cluster, branch) { return false }
  @dropped.put(key, @rulings_on(key))
  @branches.remove(key)
  @dates.forget_branch(cluster, branch)
  true
}

// A branch's inherited bytes are dated, and compared with others, through the one it starts from.
fn State.needs_branch(self, cluster: Name, branch: Branch) -> Bool {
  claim result == @is_needed(cluster, branch)

  nodes = @nodes.all().under(cluster).to_list()
  branches = @branches.all().under(cluster).to_list()
  prove every row in nodes {
    row.0.0 == cluster and @nodes.row((cluster, row.0.1)) == row.1
  }

  prove every row in branches {
    row.0.0 == cluster and @origin_of(cluster, row.0.1) == row.1.origin
  }

  branches.size == 1
    or nodes.any(((_, node)) => node.progress.is_on(branch))
    or branches.any(((_, other)) => other.origin?.branch == branch)
}

// Returns false if there's no such cluster.
pub fn State.forget_cluster(edit self, cluster: Name, now: Moment) -> Bool {
  claim every key: (Name, Name) {
    @nodes.row(key) == if result and key.0 == cluster { none } else { (old self).nodes.row(key) }
  }

  claim every key: (Name, Branch) {
    @branches.row(key) == if key.0 == cluster { none } else { (old self).branches.row(key) }
  }

  claim every node: Name {
    if result and (old self).nodes.row((cluster, node)) is some(latest) {
      @forgotten.row((cluster, node))?.sent_at == latest.sent_at
    }
  }

  claim if (old self).is_valid() { @is_valid() }

  if not @has_cluster(cluster) { return false }
  @drop_old_stamps(now)
  for (key, latest) in @nodes.all().under(cluster).to_list() {
    @forgotten.put(key, Forgotten { sent_at: latest.sent_at })
  }

  _ = @nodes.remove_range(:under(cluster))
  _ = @branches.remove_range(:under(cluster))
  _ = @dropped.remove_range(:under(cluster))
  @doubts.remove(cluster)
  @dates.forget_cluster(cluster)
  true
}

// Any report that these could make stale is now refused for its clock. With an index by time, a
// stamp could be larger than the node that it replaces, and a full store would refuse to forget.
fn State.drop_old_stamps(edit self, now: Moment) {
  claim every key: (Name, Name) {
    if (old self).forgotten.row(key) is some(last) and now - last.sent_at <= 10s {
      @forgotten.row(key) == last
    }
  }

  var expired = List<(Name, Name)>()
  for row in @forgotten.all() {
    if now - row.value().sent_at > max_clock_difference { expired.push(row.key()) }
  }

  for key in expired { @forgotten.remove(key) }
}

// ## Recording a report

spec fn State.is_overtaken(self, report: Report, now: Moment) -> Bool {
  key = (report.cluster, report.node)
  if @nodes.row(key) is some(latest) { return report.sent_at <= latest.sent_at }
  @forgotten.row(key) is some(last)
    and report.sent_at <= last.sent_at
    and (last.sent_at - now).abs() <= 10s
}

// Its WRITTEN is on the node's own branch, and short of what the node has given there before.
spec fn State.is_short(self, report: Report) -> Bool {
  written = report.progress.written
  latest = @nodes.row((report.cluster, report.node))?.progress.written else written
  written.branch.primary == report.node
    and @branches.row((report.cluster, written.branch)) is some(record)
    and (written.offset < record.written
      or (latest.branch == written.branch and written.offset < latest.offset))
}

spec fn State.is_rewound(self, report: Report) -> Bool {
  report.role is :primary
    and (@is_short(report) or @was_rewound(report.cluster, report.progress.written.branch))
}

// It gives a branch another branch point than the confirmed one, or than it gives elsewhere.
spec fn State.is_in_conflict(self, report: Report) -> Bool {
  any promotion in report.promotions {
    (@confirmed_origin(report.cluster, promotion.branch) is some(origin)
        and origin != promotion.origin)
      or any other in report.promotions {
        other.branch == promotion.branch and other.origin != promotion.origin
      }
  }
}

// It names a higher generation than any that its cluster has, or is in doubt over.
spec fn State.is_outranked_by(self, report: Report) -> Bool {
  (any newest: Branch {
    @is_newest(report.cluster, newest) and newest.generation < report.generation()
  }) and if @doubts.row(report.cluster) is some(doubt) { doubt.generation < report.generation() }
}

// Returns why the report was refused, or none if it was recorded. A refusal isn't a failure, since
// the store would then discard what it leaves behind.
pub fn State.receive(edit self, report: Report, now: Moment) -> Refusal? {
  claim if result is none { State.record returned _ }
  claim if result is not none { @has_same_log(old self) }
  claim if result is not none {
    every key: (Name, Name) {
      @nodes.row(key)?.progress == (old self).nodes.row(key)?.progress
        and @nodes.row(key)?.heard_at == (old self).nodes.row(key)?.heard_at
    }
  }

  claim if result == :stale { identical(self, old self) }

  // No report changes a priority, and a node that it lists starts at 50.
  claim every key: (Name, Name) { @priority_of(key) == (old self).priority_of(key) }

  // No branch stays current once a refused report has told of a newer one.
  claim if result is some(reason) and reason is not :stale {
    every named: Branch, branch: Branch {
      if report.names(named) and @is_current(report.cluster, branch) {
        named.generation <= branch.generation
      }
    }
  }

  claim if result == :rewound {
    @was_rewound(report.cluster, report.progress.written.branch)
      and @nodes.row((report.cluster, report.node))?.is_rewound != false
  }

  // Once a node has shown that it lost bytes, in either role, its branch is current only if marked.
  claim if result is none and (old self).is_short(report) {
    own = report.progress.written.branch
    @was_rewound(report.cluster, own) or not @is_newest(report.cluster, own)
  }

  // No report lifts a mark.
  claim every cluster: Name, branch: Branch {
    if (old self).was_rewound(cluster, branch) { @was_rewound(cluster, branch) }
  }

  // Nor does one move a branch point or revive a lost rival, even of a branch that was dropped.
  claim @keeps_branch_points(old self)
  claim every cluster: Name, branch: Branch {
    if (old self).has_lost(cluster, branch) { @has_lost(cluster, branch) }
  }

  @record(report, now) catch reason {
    if reason is not :stale { @raise_doubt(report, reason) }
    if reason is :rewound { @mark_rewound(report) }
    return reason
  }

  none
}

fn State.raise_doubt(edit self, report: Report, reason: Refusal) {
  claim @doubts.differs_only_at((old self).doubts, report.cluster)
  claim @doubts.row(report.cluster)
    == if (old self).is_outranked_by(report) {
      Doubt { node: report.node, reason, generation: report.generation() }
    } else {
      (old self).doubts.row(report.cluster)
    }

  if @new_doubt(report, reason) is some(doubt) { @doubts.put(report.cluster, doubt) }
}

fn State.new_doubt(self, report: Report, reason: Refusal) -> Doubt? {
  claim result
    == if @is_outranked_by(report) {
      Doubt { node: report.node, reason, generation: report.generation() }
    } else {
      none
    }

  generation = report.generation()
  if generation <= try @newest_generation(report.cluster) { return none }
  if @doubts.get(report.cluster) is some(earlier) and generation <= earlier.generation {
    return none
  }

  Doubt { node: report.node, reason, generation }
}

// Returns the doubt that a report raises if it can't be saved.
pub fn State.doubt_if_unsaved(self, report: Report, now: Moment) -> Doubt? {
  spec is_stale = (report.sent_at - now).abs() <= 10s and @is_overtaken(report, now)
  claim result
    == if @is_outranked_by(report) and not is_stale {
      Doubt { node: report.node, reason: :down, generation: report.generation() }
    } else {
      none
    }

  doubt = try @new_doubt(report, :down)
  @check_sender(report, now) catch reason {
    if reason is :stale { return none }
  }

  doubt
}

// This is for a copy of the state that's only read. The report may have been saved after all, and
// then there's no doubt. A stored one of the same generation came later, so this takes its place.
pub fn State.add_unsaved_doubt(edit self, cluster: Name, doubt: Doubt) {
  claim identical(self, State { ..old self, doubts: @doubts })
  claim @doubts.differs_only_at((old self).doubts, cluster)
  claim if (old self).doubts.row(cluster) is not none { @doubts.row(cluster) is not none }
  claim every branch: Branch {
    if @is_current(cluster, branch) { doubt.generation <= branch.generation }
  }

  newest = @newest_generation(cluster) else return
  if doubt.generation <= newest { return }
  if @doubts.get(cluster) is some(stored) and doubt.generation < stored.generation { return }
  @doubts.put(cluster, doubt)
}

// A primary that goes on reporting is refused every second, so this writes only what's new.
fn State.mark_rewound(edit self, report: Report) {
  @mark_branch_rewound((report.cluster, report.progress.written.branch))
  node_key = (report.cluster, report.node)
  if @nodes.get(node_key) is some(node) and not node.is_rewound {
    @nodes.put(node_key, Node { ..node, is_rewound: true })
  }
}

fn State.mark_branch_rewound(edit self, key: (Name, Branch)) {
  claim @branches.differs_only_at((old self).branches, key)
  claim @branches.row(key)
    == (old self).branches.row(key).map(record => BranchRecord { ..record, is_rewound: true })

  if @branches.get(key) is some(record) and not record.is_rewound {
    @branches.put(key, BranchRecord { ..record, is_rewound: true })
  }
}

fn State.record(edit self, report: Report, now: Moment) fails Refusal {
  // The report becomes its node's latest, and no other node's changes.
  claim if succeeds {
    @nodes.differs_only_at((old self).nodes, (report.cluster, report.node))
      and @nodes.row((report.cluster, report.node)) is some(node)
      and node.sent_at == report.sent_at
      and node.heard_at == now
      and node.role == report.role
      and node.progress == report.progress
      and node.priority == (old self).priority_of((report.cluster, report.node))
  }

  // The branches, their ends and their branch points are just those that were known or reported.
  claim if succeeds {
    every name: Name, reached: Position {
      @has_reached(name, reached)
        == ((old self).has_reached(name, reached)
          or (name == report.cluster and report.reaches(reached)))
    }
  }

  claim if succeeds {
    every name: Name, branch: Branch, origin: Position {
      (@origin_of(name, branch) == origin)
        == ((old self).origin_of(name, branch) == origin
          or (name == report.cluster and report.has_origin(branch, origin)))
    }
  }

  claim if succeeds {
    every name: Name, branch: Branch {
      is_its_own = name == report.cluster
        and branch.primary == report.node
        and branch == report.progress.written.branch
      said = (old self).written_on(name, branch)
      @written_on(name, branch)
        == if is_its_own { max(said, report.progress.written.offset) } else { said }
    }
  }

  // So nothing that was known is lost, which is what the store's rule asks.
  claim if succeeds {
    every key: (Name, Branch) {
      if (old self).branches.row(key) is some(earlier) {
        @has_reached(key.0, Position { branch: key.1, offset: earlier.end })
          and (earlier.origin is none or @origin_of(key.0, key.1) == earlier.origin)
      }
    }
  }

  // A branch is marked just when its own node falls short, and no higher generation is known.
  claim if succeeds {
    every name: Name, branch: Branch {
      shows_loss = name == report.cluster
        and branch == report.progress.written.branch
        and (old self).is_short(report)
        and @is_newest(name, branch)
      @was_rewound(name, branch) == ((old self).was_rewound(name, branch) or shows_loss)
    }
  }

  claim every name: Name, branch: Branch {
    if (old self).has_lost(name, branch) { @has_lost(name, branch) }
  }

  claim @keeps_branch_points(old self)
  claim if succeeds and (old self).is_valid() { @is_valid() }

  // A doubt ends just when its generation, or a higher one, is told of.
  claim if succeeds {
    every name: Name {
      doubt = (old self).doubts.row(name)
      ends =
        name == report.cluster and doubt is some(held) and held.generation <= report.generation()
      @doubts.row(name) == if ends { none } else { doubt }
    }
  }

  // A late, repeated or contradictory report is refused, and no part of it is recorded.
  claim if (report.sent_at - now).abs() > 10s or (old self).is_overtaken(report, now) { fails }
  claim if (old self).is_in_conflict(report) or (old self).is_rewound(report) { fails }
  claim if fails { identical(self, old self) }

  // No report is refused without a reason.
  claim if fails :clock { (report.sent_at - now).abs() > 10s }
  claim if fails :stale { (old self).is_overtaken(report, now) }
  claim if fails :conflict { (old self).is_in_conflict(report) }
  claim if fails :rewound { (old self).is_rewound(report) }
  claim if fails :full {
    @branches.count_under(report.cluster) + @new_branches(report).size > 1_000
      or (@nodes.row((report.cluster, report.node)) is none
        and @nodes.count_under(report.cluster) >= 100)
  }

  cluster = report.cluster
  @check_report(report, now)
  is_back_short = report.role is :replica and @falls_short(report)
  branch_count = @branches.count_under(cluster)
  for done, promotion in report.promotions {
    invariant every name: Name, reached: Position {
      @has_reached(name, reached)
        == ((old self).has_reached(name, reached)
          or (name == cluster and any i in 0..done { report.promotions[i].reaches(reached) }))
    }

    invariant every name: Name, branch: Branch, origin: Position {
      (@origin_of(name, branch) == origin)
        == ((old self).origin_of(name, branch) == origin
          or (name == cluster and any i in 0..done {
            report.promotions[i].branch == branch and report.promotions[i].origin == origin
          }))
    }

    invariant every name: Name, branch: Branch {
      @written_on(name, branch) == (old self).written_on(name, branch)
    }

    @add_promotion(cluster, promotion, now)
  }

  own_branch = report.own_branch()
  @extend_branch(cluster, report.progress.written, now, own_branch)
  @extend_branch(cluster, report.progress.received, now, own_branch)
  @extend_branch(cluster, report.progress.applied, now, own_branch)
  if report.is_on_own_branch() { @advance_primary(cluster, report.progress.written) }

  // A branch that has stopped growing no longer thins itself, so each new branch prompts that.
  if @branches.count_under(cluster) > branch_count {
    for (_, branch) in @branches.all().under(cluster).keys() { @dates.thin(cluster, branch, now) }
  }

  if @doubts.get(cluster) is some(doubt) and doubt.is_settled_by(report) { @doubts.remove(cluster) }

  previous = @nodes.get((cluster, report.node))
  @nodes.put((cluster, report.node), Node {
    sent_at: report.sent_at,
    heard_at: now,
    role: report.role,
    progress: report.progress,
    pace: @pace_after(previous?.pace, report, now),
    is_rewound: false,
    priority: previous?.priority else default_priority,
  })

  if report.role is :replica { @give_way(cluster, report.node) }
  prove @keeps_verdicts(old self) and @keeps_branch_points(old self)
  if is_back_short { @note_loss(cluster, report.progress.written.branch) }
}

// The branch's own node has reported less than before, as a copy. If there's a higher generation,
// that's just an old primary that's being rebuilt.
fn State.note_loss(edit self, cluster: Name, own: Branch) {
  claim every name: Name, branch: Branch {
    is_marked = name == cluster and branch == own and @is_newest(name, branch)
    @was_rewound(name, branch) == ((old self).was_rewound(name, branch) or is_marked)
      and @has_lost(name, branch) == (old self).has_lost(name, branch)
  }

  claim @has_same_log(old self) and @keeps_branch_points(old self)

  if @newest_generation(cluster) == own.generation { @mark_branch_rewound((cluster, own)) }
}

fn State.pace_after(self, previous: Pace?, report: Report, now: Moment) -> Pace? {
  if report.role is :primary { return none }
  sample = Sample { at: now, applied: report.progress.applied, head: try @head(report.cluster) }
  pace = previous else return Pace(sample)
  pace.with_sample(sample)
}

fn State.check_report(self, report: Report, now: Moment) fails Refusal {
  @check_sender(report, now)
  if @has_conflict(report) { fail :conflict }

  if report.role is :primary and @falls_short(report) { fail :rewound }

  branch_count = @branches.count_under(report.cluster) + @new_branches(report).size
  if branch_count > max_branches_per_cluster { fail :full }
  if report.own_branch() is some(branch) and @is_marked_rewound(report.cluster, branch) {
    fail :rewound
  }
}

fn State.falls_short(self, report: Report) -> Bool {
  claim result == @is_short(report)

  if not report.is_on_own_branch() { return false }
  written = report.progress.written
  record = @branches.get((report.cluster, written.branch)) else return false
  if written.offset < record.written { return true }

  // A branch's row that an older build saved leaves out what its node said as a copy.
  latest = @nodes.get((report.cluster, report.node))?.progress.written else return false
  latest.branch == written.branch and written.offset < latest.offset
}

fn State.has_conflict(self, report: Report) -> Bool {
  claim result == @is_in_conflict(report)

  told = History(report.promotions)  // This keeps just one origin for each branch.
  report.promotions.any(promotion => {
    stored = @rulings_on((report.cluster, promotion.branch)).origin
    (stored is some(origin) and origin != promotion.origin)
      or told.origins.get(promotion.branch) != promotion.origin
  })
}

fn State.new_branches(self, report: Report) -> Set<Branch> {
  claim every branch: Branch {
    result.has(branch) == (report.names(branch) and @branches.row((report.cluster, branch)) is none)
  }

  Set.of(report.branches().filter(branch => not @branches.has((report.cluster, branch))))
}

fn State.check_sender(self, report: Report, now: Moment) fails Refusal {
  if not is_timely(report.sent_at, now) { fail :clock }
  key = (report.cluster, report.node)
  if @nodes.get(key) is some(previous) {
    if report.sent_at <= previous.sent_at { fail :stale }
    return
  }

  // A stamp far in the future doesn't count, so forgetting cures a node whose clock was set back.
  if @forgotten.get(key) is some(last) and is_timely(last.sent_at, now) {
    if report.sent_at <= last.sent_at { fail :stale }
  }

  if @nodes.count_under(report.cluster) >= max_nodes_per_cluster { fail :full }
}

fn State.add_promotion(edit self, cluster: Name, promotion: Promotion, now: Moment) {
  proved require if @origin_of(cluster, promotion.branch) is some(known) {
    known == promotion.origin
  }

  claim every name: Name, reached: Position {
    @has_reached(name, reached)
      == ((old self).has_reached(name, reached) or (name == cluster and promotion.reaches(reached)))
  }

  claim every name: Name, other: Branch, point: Position {
    (@origin_of(name, other) == point)
      == ((old self).origin_of(name, other) == point
        or (name == cluster and other == promotion.branch and point == promotion.origin))
  }

  claim every name: Name, other: Branch {
    @written_on(name, other) == (old self).written_on(name, other)
  }

  claim @keeps_verdicts(old self)
  claim if (old self).is_valid() { @is_valid() }

  Promotion { branch, origin } = promotion

  // A branch point shows that both branches got that far, even if no other report does.
  @extend_branch(cluster, origin, now)
  @extend_branch(cluster, Position { branch, offset: origin.offset }, now)

  record = @branches.get((cluster, branch)) else panic("the branch has just been added")
  if record.origin is none {
    @branches.put((cluster, branch), BranchRecord { ..record, origin })
  }
}

// Any node's report can do this, since a primary may die before it reports what it has sent.
// `own_branch` is the branch that the report's node says that it's writing.
fn State.extend_branch(
  edit self,
  cluster: Name,
  reached: Position,
  now: Moment,
  own_branch: Branch? = none,
) {
  claim every name: Name, other: Position {
    @has_reached(name, other)
      == ((old self).has_reached(name, other) or (name == cluster and other.is_up_to(reached)))
  }

  claim every name: Name, branch: Branch {
    @origin_of(name, branch) == (old self).origin_of(name, branch)
  }

  claim every name: Name, other: Branch {
    @written_on(name, other) == (old self).written_on(name, other)
  }

  claim @keeps_verdicts(old self)
  claim if (old self).is_valid() { @is_valid() }

  key = (cluster, reached.branch)
  known = @branches.get(key)
  record = known else @record_for(key)
  if reached.offset > record.end {
    was_watched = @is_watched(cluster, reached.branch, record, now, own_branch)
    @dates.add(cluster, reached.branch, record.end, Date { at: now, is_late: not was_watched })
    @branches.put(key, BranchRecord { ..record, end: reached.offset })
  } else if known is none {
    @branches.insert(key, record)
  }
}

// Whether bytes that appear on this branch now were written since its primary's latest report.
fn State.is_watched(
  self,
  cluster: Name,
  branch: Branch,
  record: BranchRecord,
  now: Moment,
  own_branch: Branch?,
) -> Bool {
  if record.is_rewound { return false }
  primary = @nodes.get((cluster, branch.primary)) else return false

  // A node on an older branch may have been rebuilt long after it wrote this one, so it takes the
  // node's own word. And until the branch point is known, the bytes may be inherited ones.
  was_just_promoted = own_branch == branch
    and record.origin is not none
    and primary.progress.written.branch.generation < branch.generation
  primary.is_reporting(now) and (primary.is_writing(branch) or was_just_promoted)
}

fn State.advance_primary(edit self, cluster: Name, written: Position) {
  key = (cluster, written.branch)
  record = @branches.get(key) else panic("the report's branches have been added")
  if written.offset > record.written {
    @branches.put(key, BranchRecord { ..record, written: written.offset })
  }
}
