// Receives the nodes' reports over UDP. A report is confirmed only once it's on disk.
import codec
import keys
import net
import tasks
import server/saved_state
import ./ledger
import ./report { Report }
import ./state { Refusal, State }

const max_datagram_size = 8_192

data Datagram { sender: net.Peer, bytes: List<u8> }

// Gives each datagram a task, so that many reports share one write to the disk. Returns when it's
// canceled or the socket fails.
pub fn serve(socket: net.Socket, key: keys.Key) {
  tasks.workers<Datagram>(
    limits: tasks.request_limits,
    () => next_datagram(socket),
    datagram => handle_datagram(socket, key, datagram),
  )
}

fn next_datagram(socket: net.Socket) -> tasks.Next<Datagram> {
  var bytes = List<u8>()
  match Udp.receive(socket, edit bytes, max_datagram_size) {
    :ok(_, sender) => :ok(Datagram { sender, bytes })
    :refused | :timed_out => :not_yet
    :closed | :canceled | :malformed => :done
  }
}

// A sender's address can be forged, so a datagram that isn't signed gets no reply at all.
fn handle_datagram(socket: net.Socket, key: keys.Key, datagram: Datagram) {
  // Nothing is read as a report unless those very bytes were signed with the key.
  claim before respond(signed) { keys.verify(key, signed, _) returned some(_) }

  // So a stranger learns nothing of the key or of any cluster.
  claim before Udp.reply(_, _, _) { keys.verify(key, _, _) returned some(_) }

  (signature_hex, rest) = datagram.bytes.cut(' ')
  body = rest else return
  signature = codec.from_hex(signature_hex) else return
  verified = keys.verify(key, body, signature) catch e {
    return Log.line("can't check a report's signature: {e}")
  }

  if verified is none { return }

  // A lost reply does no harm, since the node's next report says everything again.
  _ = Udp.reply(socket, datagram.sender, "{respond(body)}\n")
}

fn respond(body: [u8]) -> Text {
  claim if result == "ok" { saved_state.Database<State>.change<Refusal?> returned none }

  // If the store gives no answer, for whatever reason, the report gets to raise its doubt.
  claim result == "error malformed"
    or saved_state.Database<State>.change<Refusal?> returned _
    or ledger.hold_doubt called

  report = Report.parse(body) else return "error malformed"
  if ledger.receive(report) is some(reason) { "error {reason.name}" } else { "ok" }
}
