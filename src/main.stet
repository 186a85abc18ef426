// replica-lag --reports HOST:PORT --listen HOST:PORT [--data DIR] [--max-lag TIME]
//
// Collects the log positions of database nodes. README.md describes the protocol.
import cli
import keys
import net
import system
import tasks
import server/config
import server/listener
import server/saved_state
import ./commands
import ./intake
import ./ledger { Unsaved, UnsavedDoubts }
import ./state { database }
import ./status { MaxLag }
import ./talk

// Who reaches the stored rows: no way to them skips the check of a signature or a token.
claim never uses saved_state.Database.change except [intake.respond, commands.Command.run]
claim never uses saved_state.Database.state except [commands.Command.run, ledger.hold_doubt]
claim never uses intake.respond except [intake.handle_datagram]
claim never uses commands.Command.run except [talk.handle_connection]
claim never uses ledger.hold_doubt except [intake.respond]

// How they're read: no command sees more than a cluster's name without its unsaved doubt. The list
// above lets off all that a command calls, so it can't say this. Nor could this list stand alone,
// since it doesn't say who may call these.
claim never uses saved_state.Database.state except [
  ledger.state_of,
  ledger.state_of_fleet,
  ledger.cluster_names,
  ledger.hold_doubt,
]

data Options is cli.Cli {
  reports: net.Address,   // where nodes send their reports, over UDP
  listen: net.Address,    // where operators connect, over TCP
  data: cli.File?,        // the folder that holds the history (data by default)
  max_lag: MaxLag = 30s,  // the most lag that a healthy copy may have
}

fn report_key() -> keys.Key {
  key = config.key("REPORT_KEY")

  // A shorter key verifies nothing, so every report would be dropped without a word.
  if not keys.has_min_size(key, 16) { fail config.invalid("REPORT_KEY", "it's under 16 bytes") }
  key
}

fn serve(options: Options, key: keys.Key, tokens: config.Tokens) {
  socket = net.listen_udp(options.reports.host, options.reports.port)
  has_listened = listener.serve(
    options.listen.host,
    options.listen.port,
    talk.options,
    port => Console.line("listening on {options.listen.line_with_port(port)}"),
    connection => talk.handle_connection(edit connection, tokens, options.max_lag),
    talk.send_goodbye,
    background: () => {
      intake.serve(socket, key)
      if not tasks.is_canceled() {
        Log.line("the socket for reports has failed")
        tasks.quit(1)
      }
    },
  )
  if not has_listened { tasks.quit(1) }
}

fn main() {
  system.private_file_modes()
  options = cli.read<Options>("replica-lag")
  key = report_key()
  tokens = config.tokens_from_env("TOKENS")
  data: Path = options.data?.path() else "data"
  with saved_state.Store = database.open_in(data), Unsaved = UnsavedDoubts() {
    database.upkeep().run(() => serve(options, key, tokens))
  }
}
