// These tests run the real main on a simulated network, disk and clock.
import codec
import sha256
import server/scenarios { udp_connect_to, write_bytes }

with scenarios

const test_key = "a key for the nodes to share"

fn with_server(scenario: fn()) {
  scenarios.run(main, settings: ["--reports", "127.0.0.1:8090", "REPORT_KEY={test_key}"], scenario)
}

// Returns the reply, which is empty if there wasn't one.
fn send_datagram(sender: Str, datagram: Str) -> Text {
  udp_connect_to(sender, 8090)
  write_bytes(sender, datagram, 2s).bytes().utf8_lossy().trim_end()
}

fn stamped(node: Str, rest: Str) -> Text { "shop {node} {Clock.now().ms()} {rest}" }

fn signed(body: Str, key: Str = test_key) -> Text {
  "{codec.hex(sha256.hmac(key, body).to_send())} {body}"
}

test "a report is confirmed once" {
  with_server(() => {
    datagram = signed(stamped("a", "primary 1-a/5 1-a/5 1-a/5"))
    expect send_datagram("a", datagram) == "ok"
    expect send_datagram("a", datagram) == "error stale"
    expect send_datagram("a", signed("shop a")) == "error malformed"
  })
}

test "a forged report gets no reply, and isn't recorded" {
  with_server(() => {
    body = stamped("a", "primary 1-a/5 1-a/5 1-a/5")
    altered = signed(body).replace("/5", "/6")
    for forged in [body, " {body}", altered, signed(body, key: "somebody else's own key")] {
      expect send_datagram("stranger", forged) == ""
    }

    expect send_datagram("a", signed(body)) == "ok"
  })
}
