// replica-lag --reports HOST:PORT [--data DIR]
//
// Collects the log positions of database nodes. README.md describes the protocol.
import cli
import keys
import net
import serving
import system
import tasks
import server/config
import server/saved_state
import ./intake
import ./state { database }

data Options is cli.Cli {
  reports: net.Address,  // where nodes send their reports, over UDP
  data: cli.File?,       // the folder that holds the history (data by default)
}

fn report_key() -> keys.Key {
  key = config.key("REPORT_KEY")

  // A shorter key verifies nothing, so every report would be dropped without a word.
  if not keys.has_min_size(key, 16) { fail config.invalid("REPORT_KEY", "it's under 16 bytes") }
  key
}

fn serve(options: Options, key: keys.Key) {
  _serving = serving.begin()
  socket = net.listen_udp(options.reports.host, options.reports.port)
  tasks.cancel_when(() => intake.serve(socket, key), () => { _ = Signal.wait_for_term() })
}

fn main() {
  system.private_file_modes()
  options = cli.read<Options>("replica-lag")
  key = report_key()
  data: Path = options.data?.path() else "data"
  with saved_state.Store = database.open_in(data) {
    database.upkeep().run(() => serve(options, key))
  }
}
