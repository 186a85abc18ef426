// The way in to all that the collector knows. That's the stored rows, and the doubts that the store
// couldn't take, which are held in memory. Each function here sees to both, so that no caller has
// to. state/doubts.stet gives the rule for doubts.
import tasks
import server/rules
import ./position { Branch, Name }
import ./report { Report }
import ./state { database, Doubt, max_silence, Priority, Refusal, State }

// A command names something that no node has reported.
pub data Missing {}

// The branch can't be dropped.
pub data Needed {}

// ## Reports

// Returns why the report was refused, or none once it's on disk.
pub fn receive(report: Report) -> Refusal? {
  arrived_at = Clock.now()  // A save can be slow to fail, and a stale report would then look late.

  // Near the memory limit a save can be stopped partway, and that has to count as failing too.
  refusal = tasks.isolated(() => {
    database.change(rules.no_caller(), (state, tx) => state.receive(report, tx.now))
  }) catch e {
    hold_doubt(report, arrived_at)
    Log.line("can't save a report: {e}")
    return :down
  }

  if refusal is none
      and Unsaved.get(report.cluster) is some(doubt)
      and doubt.is_settled_by(report) {
    Unsaved.remove(report.cluster)
  }

  refusal
}

// The report arrived at `now`, and couldn't be saved.
fn hold_doubt(report: Report, now: Moment) {
  doubt = database.state().doubt_if_unsaved(report, now) else return

  // The runtime stops this if memory is too full even for a doubt.
  tasks.isolated(() => Unsaved.add(report.cluster, doubt)) catch tasks.StopReport(_) {
    Unsaved.note_miss(Clock.monotonic())
  }
}

// ## Reading

// No doubt makes a difference to these.
pub fn cluster_names() -> List<Name> { database.state().cluster_names() }

// What's stored, with this cluster's unsaved doubt. Fails if that may have been missed.
pub fn state_of(cluster: Name) -> State {
  var state = copy database.state().value
  if Unsaved.get(cluster) is some(doubt) {
    state.add_unsaved_doubt(cluster, doubt)
  } else if Unsaved.has_missed_any(Clock.monotonic()) {
    fail NoAnswer {}
  }

  state
}

// What's stored, with every unsaved doubt. Fails if any may have been missed.
pub fn state_of_fleet() -> State {
  if Unsaved.has_missed_any(Clock.monotonic()) { fail NoAnswer {} }
  var state = copy database.state().value
  for cluster, doubt in Unsaved.all() { state.add_unsaved_doubt(cluster, doubt) }
  state
}

// ## Operators' changes

pub fn set_priority(operator: Str, cluster: Name, node: Name, priority: Priority) {
  database.change(rules.no_caller(), (state, tx) => {
    if not state.set_priority(cluster, node, priority) { fail Missing {} }
    tx.log_after_commit("{operator} set the priority of {node} in {cluster} to {priority}")
  })
}

pub fn forget_node(operator: Str, cluster: Name, node: Name) {
  had_unsaved_doubt = has_unsaved_doubt(cluster, node)
  database.change(rules.no_caller(), (state, tx) => {
    if not had_unsaved_doubt and not state.knows_node(cluster, node) { fail Missing {} }
    state.forget_node(cluster, node, tx.now)
    tx.log_after_commit("{operator} removed the node {node} from {cluster}")
  })

  // Another node's doubt may have taken its place during the save.
  if has_unsaved_doubt(cluster, node) { Unsaved.remove(cluster) }
}

fn has_unsaved_doubt(cluster: Name, node: Name) -> Bool { Unsaved.get(cluster)?.node == node }

pub fn forget_branch(operator: Str, cluster: Name, branch: Branch) {
  database.change(rules.no_caller(), (state, tx) => {
    if not state.branches.has((cluster, branch)) { fail Missing {} }
    if not state.forget_branch(cluster, branch) { fail Needed {} }
    tx.log_after_commit("{operator} removed the branch {branch} from {cluster}")
  })
}

pub fn forget_cluster(operator: Str, cluster: Name) {
  database.change(rules.no_caller(), (state, tx) => {
    if not state.forget_cluster(cluster, tx.now) { fail Missing {} }
    tx.log_after_commit("{operator} removed the cluster {cluster}")
  })

  Unsaved.remove(cluster)
}

// ## The doubts in memory

pub type UnsavedDoubts {
  by_cluster: Map<Name, Doubt> = Map(),
  missed_at: MonotonicTime? = none,  // when there was last no room for one
}

pub fn UnsavedDoubts.new() -> UnsavedDoubts { UnsavedDoubts {} }

pub shared port Unsaved = UnsavedDoubts { get, all, add, remove, note_miss, has_missed_any }

fn UnsavedDoubts.get(self, cluster: Name) -> Doubt? { @by_cluster.get(cluster) }

fn UnsavedDoubts.all(self) -> Map<Name, Doubt> { @by_cluster }

fn UnsavedDoubts.add(edit self, cluster: Name, doubt: Doubt) {
  if doubt.wins_over(@by_cluster.get(cluster)) { @by_cluster[cluster] = doubt }
}

fn UnsavedDoubts.remove(edit self, cluster: Name) { _ = @by_cluster.swap_remove(cluster) }

fn UnsavedDoubts.note_miss(edit self, now: MonotonicTime) { @missed_at = now }

// A node that isn't silent would have told of its promotion again by now.
fn UnsavedDoubts.has_missed_any(self, now: MonotonicTime) -> Bool {
  @missed_at is some(at) and now - at <= max_silence
}
