// The doubts over promotions that couldn't be saved. The store can't take these either, so they're
// kept in memory, and added to its rows whenever an operator reads them.
import ./position { Name }
import ./report { Report }
import ./state { database, Doubt, State }

pub type UnsavedDoubts { by_cluster: Map<Name, Doubt> = Map() }

pub fn UnsavedDoubts.new() -> UnsavedDoubts { UnsavedDoubts {} }

pub shared port Unsaved = UnsavedDoubts { get, all, put, remove }

fn UnsavedDoubts.get(self, cluster: Name) -> Doubt? { @by_cluster.get(cluster) }

fn UnsavedDoubts.all(self) -> Map<Name, Doubt> { @by_cluster }

fn UnsavedDoubts.put(edit self, cluster: Name, doubt: Doubt) { @by_cluster[cluster] = doubt }

fn UnsavedDoubts.remove(edit self, cluster: Name) { _ = @by_cluster.swap_remove(cluster) }

// What's stored, with this cluster's unsaved doubt.
pub fn state_of(cluster: Name) -> State {
  var state = copy database.state().value
  if Unsaved.get(cluster) is some(doubt) { state.add_unsaved_doubt(cluster, doubt) }
  state
}

// What's stored, with every unsaved doubt.
pub fn state_of_fleet() -> State {
  var state = copy database.state().value
  for cluster, doubt in Unsaved.all() { state.add_unsaved_doubt(cluster, doubt) }
  state
}

// The report arrived at `now`, and couldn't be saved.
pub fn raise_doubt(report: Report, now: Moment) {
  if state_of(report.cluster).doubt_if_unsaved(report, now) is some(doubt) {
    Unsaved.put(report.cluster, doubt)
  }
}

// The report has been accepted.
pub fn settle_doubt(report: Report) {
  if Unsaved.get(report.cluster) is some(doubt) and doubt.is_settled_by(report) {
    Unsaved.remove(report.cluster)
  }
}

pub fn has_raised_doubt(cluster: Name, node: Name) -> Bool { Unsaved.get(cluster)?.node == node }

pub fn forget_node(cluster: Name, node: Name) {
  if has_raised_doubt(cluster, node) { Unsaved.remove(cluster) }
}

pub fn forget_cluster(cluster: Name) { Unsaved.remove(cluster) }
