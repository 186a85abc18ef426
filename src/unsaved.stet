// The doubts over promotions that couldn't be saved. The store can't take these either, so they're
// kept in memory, and added to its rows whenever an operator reads them.
import tasks
import ./position { Name }
import ./report { Report }
import ./state { database, Doubt, max_silence, State }

pub type UnsavedDoubts {
  by_cluster: Map<Name, Doubt> = Map(),
  missed_at: MonotonicTime? = none,  // when there was last no room for one
}

pub fn UnsavedDoubts.new() -> UnsavedDoubts { UnsavedDoubts {} }

pub shared port Unsaved = UnsavedDoubts { get, all, raise, remove, note_miss, has_missed_any }

fn UnsavedDoubts.get(self, cluster: Name) -> Doubt? { @by_cluster.get(cluster) }

fn UnsavedDoubts.all(self) -> Map<Name, Doubt> { @by_cluster }

fn UnsavedDoubts.raise(edit self, cluster: Name, doubt: Doubt) {
  if doubt.wins_over(@by_cluster.get(cluster)) { @by_cluster[cluster] = doubt }
}

fn UnsavedDoubts.remove(edit self, cluster: Name) { _ = @by_cluster.swap_remove(cluster) }

fn UnsavedDoubts.note_miss(edit self, now: MonotonicTime) { @missed_at = now }

// A node that isn't silent would have told of its promotion again by now.
fn UnsavedDoubts.has_missed_any(self, now: MonotonicTime) -> Bool {
  @missed_at is some(at) and now - at <= max_silence
}

// What's stored, with this cluster's unsaved doubt. Fails if that may have been missed.
pub fn state_of(cluster: Name) -> State {
  var state = copy database.state().value
  if Unsaved.get(cluster) is some(doubt) {
    state.add_unsaved_doubt(cluster, doubt)
  } else if Unsaved.has_missed_any(Clock.monotonic()) {
    fail NoAnswer {}
  }

  state
}

// What's stored, with every unsaved doubt. Fails if any may have been missed.
pub fn state_of_fleet() -> State {
  if Unsaved.has_missed_any(Clock.monotonic()) { fail NoAnswer {} }
  var state = copy database.state().value
  for cluster, doubt in Unsaved.all() { state.add_unsaved_doubt(cluster, doubt) }
  state
}

// The report arrived at `now`, and couldn't be saved.
pub fn hold_doubt(report: Report, now: Moment) {
  doubt = database.state().doubt_if_unsaved(report, now) else return

  // The runtime stops this if memory is too full even for a doubt.
  tasks.isolated(() => Unsaved.raise(report.cluster, doubt)) catch tasks.StopReport(_) {
    Unsaved.note_miss(Clock.monotonic())
  }
}

// The report has been accepted.
pub fn settle_doubt(report: Report) {
  if Unsaved.get(report.cluster) is some(doubt) and doubt.is_settled_by(report) {
    Unsaved.remove(report.cluster)
  }
}

pub fn has_raised_doubt(cluster: Name, node: Name) -> Bool { Unsaved.get(cluster)?.node == node }

pub fn forget_node(cluster: Name, node: Name) {
  if has_raised_doubt(cluster, node) { Unsaved.remove(cluster) }
}

pub fn forget_cluster(cluster: Name) { Unsaved.remove(cluster) }
