// Handles one operator's connection: a token first, and then a command on each line.
import error
import net
import server/auth_throttle
import server/config
import server/listener
import ./commands { Command }
import ./ledger { Missing, Needed }
import ./status { MaxLag }

const max_line_size = 1_024

pub const options: listener.Options = listener.Options { idle_timeout: 10m, shutdown_timeout: 4s }

pub fn handle_connection(
  edit connection: listener.Connection,
  tokens: config.Tokens,
  max_lag: MaxLag,
) {
  claim before Command.run(_, _, _) {
    auth_throttle.verify_token_text(_, _, tokens) returned :valid(_)
  }

  connection.mark_idle()
  greeting = connection.read_line(max_line_size).utf8_lossy()
  token = greeting.strip_prefix("auth ") else return connection.send("error denied\n")
  operator = match auth_throttle.verify_token_text(connection.socket, token, tokens) {
    :valid(name) => name
    :invalid => return connection.send("error denied\n")
    :try_later => return connection.send("error busy\n")
  }

  connection.send(listing([]))
  loop {
    connection.mark_idle()  // A shutdown doesn't wait for a connection that is between requests.
    line = connection.read_line(max_line_size)
    command = Command.parse(line) else return connection.send("error malformed\n")
    connection.send(respond(command, operator, max_lag))
  }
}

fn respond(command: Command, operator: Str, max_lag: MaxLag) -> Text {
  listing(command.run(operator, max_lag)) catch e {
    match e {
      Missing(_) => "error missing\n"
      Needed(_) => "error needed\n"
      NoAnswer(_) => "error down\n"
      error.Error(failure) => {
        Log.line("can't save an operator's change: {failure}")
        "error down\n"
      }
    }
  }
}

fn listing(lines: [Text]) -> Text {
  var reply = "ok {lines.size}\n"
  for line in lines { reply.add("{line}\n") }
  reply
}

pub fn send_goodbye(socket: net.Conn, reason: listener.EndReason) {
  match reason {
    :full => _ = Net.write(socket, "error busy\n")
    :too_long => _ = Net.write(socket, "error malformed\n")
    :draining | :idle | :stopped(_) | :closed | :aborted => {}
  }
}
