// The operators' commands, and the lines that answer them.
import ./state { database, State }

pub type Command = clusters

pub fn Command.parse(line: [u8]) -> Command? {
  match (try line.utf8()).words().list() {
    ["clusters"] => :clusters
    else => none
  }
}

pub fn Command.run(self) -> List<Text> {
  match self {
    :clusters => cluster_lines(database.state())
  }
}

fn cluster_lines(state: State) -> List<Text> { state.cluster_names().map(name => "{name}") }
