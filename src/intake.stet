// Receives the nodes' reports over UDP. A report is confirmed only once it's on disk.
import error
import net
import tasks
import server/rules
import ./report { Report }
import ./state { database, Refusal }

const max_datagram_size = 8_192

data Datagram { sender: net.Peer, bytes: List<u8> }

// Gives each datagram a task, so that many reports share one write to the disk. Returns when it's
// canceled or the socket fails.
pub fn serve(socket: net.Socket) {
  tasks.workers<Datagram>(
    limits: tasks.request_limits,
    () => next_datagram(socket),
    datagram => handle_datagram(socket, datagram),
  )
}

fn next_datagram(socket: net.Socket) -> tasks.Next<Datagram> {
  var bytes = List<u8>()
  match Udp.receive(socket, edit bytes, max_datagram_size) {
    :ok(_, sender) => :ok(Datagram { sender, bytes })
    :refused | :timed_out => :not_yet
    :closed | :canceled | :malformed => :done
  }
}

fn handle_datagram(socket: net.Socket, datagram: Datagram) {
  // A lost reply does no harm, since the node's next report says everything again.
  _ = Udp.reply(socket, datagram.sender, "{respond(datagram.bytes)}\n")
}

fn respond(body: [u8]) -> Text {
  report = Report.parse(body) else return "error malformed"
  database.change(rules.no_caller(), (state, tx) => state.record(report, tx.now)) catch e {
    match e {
      Refusal(reason) => return "error {reason.name}"
      error.Error(failure) => {
        Log.line("can't save a report: {failure}")
        return "error down"
      }
    }
  }

  "ok"
}
