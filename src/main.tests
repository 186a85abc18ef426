// These tests run the real main on a simulated network, disk and clock.
import server/scenarios { udp_connect_to, write_bytes }

with scenarios

fn with_server(scenario: fn()) {
  scenarios.run(main, settings: ["--reports", "127.0.0.1:8090"], scenario)
}

// Returns the reply, which is empty if there wasn't one.
fn send_datagram(sender: Str, datagram: Str) -> Text {
  udp_connect_to(sender, 8090)
  write_bytes(sender, datagram, 2s).bytes().utf8_lossy().trim_end()
}

fn stamped(node: Str, rest: Str) -> Text { "shop {node} {Clock.now().ms()} {rest}" }

test "a report is confirmed once" {
  with_server(() => {
    datagram = stamped("a", "primary 1-a/5 1-a/5 1-a/5")
    expect send_datagram("a", datagram) == "ok"
    expect send_datagram("a", datagram) == "error stale"
    expect send_datagram("a", "shop a") == "error malformed"
  })
}
