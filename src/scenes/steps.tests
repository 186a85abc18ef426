// What the scenes in this folder share. A scene runs the real main on a simulated network, disk
// and clock.
import codec
import sha256
import server/scenarios { stored_rows, udp_connect_to, wait, write_bytes }
import ../helpers { replica }
import ../main

with scenarios

pub const test_key = "a key for the nodes to share"
pub const test_token = "0123456789abcdef0123456789abcdef"

// ## The server

pub fn with_server(max_lag: Str = "3s", scenario: fn()) {
  scenarios.run(
    main.main,
    settings: [
      "--reports",
      "127.0.0.1:8090",
      "--listen",
      "127.0.0.1:8090",
      "--max-lag",
      max_lag,
      "REPORT_KEY={test_key}",
      "TOKENS=ann:{test_token}",
    ],
    scenario,
  )
}

pub fn kill_and_restart() {
  scenarios.kill()
  scenarios.start([])
}

// This restarts it too, but without what hadn't been synced.
pub fn cut_power() {
  scenarios.power_loss()
  scenarios.start([])
}

pub fn mend_disk() {
  scenarios.set_disk_fault(:ok)
  wait(5s)  // The store tries the disk again in this time.
}

// ## Nodes

// Returns the reply, which is empty if there wasn't one.
pub fn send_datagram(sender: Str, datagram: Str) -> Text {
  udp_connect_to(sender, 8090)
  write_bytes(sender, datagram, 2s).bytes().utf8_lossy().trim_end()
}

pub fn stamped(node: Str, rest: Str, skew: Duration = 0s) -> Text {
  "shop {node} {(Clock.now() + skew).ms()} {rest}"
}

pub fn signed(body: Str, key: Str = test_key) -> Text {
  "{codec.hex(sha256.hmac(key, body).to_send())} {body}"
}

pub fn report(node: Str, rest: Str, skew: Duration = 0s) -> Text {
  send_datagram(node, signed(stamped(node, rest, skew)))
}

// Each of these nodes reports as a copy, at its position.
pub fn report_copies(copies: [(Str, Str)]) {
  for (node, at) in copies { expect report(node, replica(at)) == "ok" }
}

// ## Operators

// Signs in on a new connection, and returns the reply to one command.
pub fn ask(command: Str) -> Text {
  reply = write_bytes("operator", "auth {test_token}\r\n{command}\r\n", 2s).bytes().utf8_lossy()
  scenarios.close("operator")
  (reply.strip_prefix("ok 0\n") else panic("the token was refused")).trim_end()
}

// The lines that answer a command, without the figures that are in seconds.
fn lines_in_bytes(command: Str) -> List<Text> {
  ask(command).lines()[1..].map(line => {
    line.words().filter(word => word.cut('=').0 is not "lag" | "catch_up" | "loss").join(" ")
  })
}

pub fn status_in_bytes() -> List<Text> { lines_in_bytes("status shop") }

pub fn failover_in_bytes() -> List<Text> { lines_in_bytes("failover shop") }

pub fn history_lines() -> List<Text> { lines_in_bytes("history shop") }

// Drops a branch that c told of before it was put right.
pub fn drop_after(mistake: Str, branch: Str) {
  expect report("c", mistake) == "ok"
  report_copies([("c", "1-a/600")])
  expect ask("forget-branch shop {branch}") == "ok 0"
}

// ## What's stored

// Checks the reply, and that no stored row is removed, or changed by a restart. Returns the table
// of each row that the datagram added or changed.
pub fn tables_changed_by(datagram: Str, reply: Str) -> List<Text> {
  before = stored_rows()
  expect before.any(row => row.table.contains("marks"))
  expect send_datagram("refused", datagram) == reply
  after = stored_rows()
  kill_and_restart()
  expect stored_rows() == after

  var earlier = Map.of(before, row => ((row.table, row.key), row.value)), changed = List<Text>()
  for row in after {
    if earlier.swap_remove((row.table, row.key)) != row.value { changed.push(row.table) }
  }

  expect earlier.is_empty()
  changed
}

pub fn expect_no_change(datagram: Str, reply: Str) {
  expect tables_changed_by(datagram, reply) == []
}
