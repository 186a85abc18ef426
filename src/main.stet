// replica-lag --reports HOST:PORT --listen HOST:PORT [--data DIR] [--max-lag TIME]
//
// Collects the log positions of database nodes. README.md describes the protocol.
import cli
import keys
import net
import system
import tasks
import server/config
import server/listener
import server/saved_state
import ./commands
import ./intake
import ./state { database }
import ./status { MaxLag }
import ./talk
import ./unsaved { Unsaved, UnsavedDoubts }

// These are the only ways to the stored rows, so none skips the check of a signature or a token.
claim never uses saved_state.Database.change except [intake.respond, commands.Command.run]
claim never uses saved_state.Database.state except [commands.Command.run, unsaved.hold_doubt]
claim never uses intake.respond except [intake.handle_datagram]
claim never uses commands.Command.run except [talk.handle_connection]
claim never uses unsaved.hold_doubt except [intake.respond]

// No command reads more than a cluster's name without the doubt that couldn't be saved.
claim never uses saved_state.Database.state except [
  unsaved.state_of,
  unsaved.state_of_fleet,
  unsaved.hold_doubt,
  commands.cluster_lines,
]

data Options is cli.Cli {
  reports: net.Address,   // where nodes send their reports, over UDP
  listen: net.Address,    // where operators connect, over TCP
  data: cli.File?,        // the folder that holds the history (data by default)
  max_lag: MaxLag = 30s,  // the most lag that a healthy copy may have
}

fn report_key() -> keys.Key {
  key = config.key("REPORT_KEY")

  // A shorter key verifies nothing, so every report would be dropped without a word.
  if not keys.has_min_size(key, 16) { fail config.invalid("REPORT_KEY", "it's under 16 bytes") }
  key
}

fn serve(options: Options, key: keys.Key, tokens: config.Tokens) {
  socket = net.listen_udp(options.reports.host, options.reports.port)
  has_listened = listener.serve(
    options.listen.host,
    options.listen.port,
    talk.options,
    port => Console.line("listening on {options.listen.line_with_port(port)}"),
    connection => talk.handle_connection(edit connection, tokens, options.max_lag),
    talk.send_goodbye,
    background: () => {
      intake.serve(socket, key)
      if not tasks.is_canceled() {
        Log.line("the socket for reports has failed")
        tasks.quit(1)
      }
    },
  )
  if not has_listened { tasks.quit(1) }
}

fn main() {
  system.private_file_modes()
  options = cli.read<Options>("replica-lag")
  key = report_key()
  tokens = config.tokens_from_env("TOKENS")
  data: Path = options.data?.path() else "data"
  with saved_state.Store = database.open_in(data), Unsaved = UnsavedDoubts() {
    database.upkeep().run(() => serve(options, key, tokens))
  }
}
