// The operators' commands, and the lines that answer them.
import ./position { Name, Position }
import ./state { database, State }

pub type Command = clusters | history(cluster: Name) | date(cluster: Name, reached: Position)

// The command names something that no node has reported.
pub data Missing {}

pub fn Command.parse(line: [u8]) -> Command? {
  match (try line.utf8()).words().list() {
    ["clusters"] => :clusters
    ["history", cluster] => :history(try Name.of(cluster))
    ["date", cluster, reached] => :date(try Name.of(cluster), try Position.parse(reached))
    else => none
  }
}

pub fn Command.run(self) -> List<Text> {
  state = database.state()
  match self {
    :clusters => state.cluster_names().map(name => "{name}")
    :history(cluster) => history_lines(state, cluster)
    :date(cluster, reached) => [date_line(state, cluster, reached)]
  }
}

fn history_lines(state: State, cluster: Name) -> List<Text> {
  if not state.has_cluster(cluster) { fail Missing {} }
  current = state.head(cluster)?.branch
  state.branches.all().under(cluster).map(row => {
    (_, branch) = row.key()
    record = row.value()
    origin = record.origin.map(at => "{at}") else "-"
    "{branch} origin={origin} end={record.end} current={current == branch}"
  })
}

fn date_line(state: State, cluster: Name, reached: Position) -> Text {
  date = state.date_of(cluster, state.history(cluster), reached) else fail Missing {}
  if date.is_late { "{date.at} or earlier" } else { "{date.at}" }
}
