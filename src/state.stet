// The stored data, and how a report changes it.
import server/saved_state
import server/store
import ./position { Name }
import ./report { Progress, Report, Role }

const max_nodes_per_cluster = 100

// This bounds how long a captured report can be replayed, and how long one that's stamped in the
// future can make its node's later reports look stale.
const max_clock_difference = 10s

// Why a report wasn't recorded. README.md explains each.
pub type Refusal = clock | stale | full

// A node's latest report.
pub data Node { sent_at: Moment, heard_at: Moment, role: Role, progress: Progress }

// Every key begins with the cluster's name.
pub type State { pub readonly nodes: store.Table<(Name, Name), Node> = store.Table() }

pub State is store.Tables

pub const database = saved_state.Database<State>.new()

pub fn State.new() -> State { State {} }

pub State is saved_state.Stored {
  fn rules(_before: State, _after: State, edit _tx: saved_state.Tx) {}
}

pub fn State.cluster_names(self) -> List<Name> {
  var names = List<Name>(), next = @nodes.all().limit(1).keys()
  while next.first() is some((cluster, _)) {
    names.push(cluster)
    next = @nodes.all().after(cluster).limit(1).keys()
  }

  names
}

// If this fails, the State has to be discarded, as it is in a change to the database.
pub fn State.record(edit self, report: Report, now: Moment) fails Refusal {
  @check_report(report, now)
  @nodes.put((report.cluster, report.node), Node {
    sent_at: report.sent_at,
    heard_at: now,
    role: report.role,
    progress: report.progress,
  })
}

fn State.check_report(self, report: Report, now: Moment) fails Refusal {
  if (report.sent_at - now).abs() > max_clock_difference { fail :clock }
  if @nodes.get((report.cluster, report.node)) is some(previous) {
    if report.sent_at <= previous.sent_at { fail :stale }
  } else if @nodes.count_under(report.cluster) >= max_nodes_per_cluster {
    fail :full
  }
}
