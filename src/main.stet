// replica-lag --reports HOST:PORT [--data DIR]
//
// Collects the log positions of database nodes. README.md describes the protocol.
import cli
import net
import serving
import system
import tasks
import server/saved_state
import ./intake
import ./state { database }

data Options is cli.Cli {
  reports: net.Address,  // where nodes send their reports, over UDP
  data: cli.File?,       // the folder that holds the history (data by default)
}

fn serve(options: Options) {
  _serving = serving.begin()
  socket = net.listen_udp(options.reports.host, options.reports.port)
  tasks.cancel_when(() => intake.serve(socket), () => { _ = Signal.wait_for_term() })
}

fn main() {
  system.private_file_modes()
  options = cli.read<Options>("replica-lag")
  data: Path = options.data?.path() else "data"
  with saved_state.Store = database.open_in(data) { database.upkeep().run(() => serve(options)) }
}
