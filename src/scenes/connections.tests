// Who gets an answer, and when a connection closes.
import server/scenarios { checkpoint, send_sigterm, write_bytes }
import ../helpers { primary }
import ./steps { ask, report, send_datagram, signed, stamped, test_key, test_token, with_server }

with scenarios

test "a forged report gets no reply, and isn't recorded" {
  with_server(() => {
    body = stamped("a", primary("1-a/5"))
    altered = signed(body).replace("/5", "/6")
    for forged in [body, " {body}", altered, signed(body, key: "somebody else's own key")] {
      expect send_datagram("stranger", forged) == ""
    }

    expect send_datagram("a", signed(body)) == "ok"
  })
}

test "a stranger can't tell a near guess from a wild one, or whether a cluster exists" {
  with_server(() => {
    if each(false, true) { expect report("a", primary("1-a/5")) == "ok" }
    guess = each(test_token[..31], "{test_token}0", "f".repeat(32), test_key)
    reply = write_bytes("stranger", "auth {guess}\nstatus shop\n", 1s)
    expect reply.bytes() == "error denied\n" and reply.is_closed()

    body = stamped("a", primary("1-a/4"))
    (signature, _) = signed(body).cut(' ')
    for forged in [signature, "{signature[..62]} {body}", "{signature}00 {body}"] {
      expect send_datagram("forger", forged) == ""
    }
  })
}

test "without a token, no command is run" {
  with_server(() => {
    reply = write_bytes("stranger", "{each("clusters", "auth ", "auth guess")}\nclusters\n", 1s)
    expect reply.bytes() == "error denied\n" and reply.is_closed()
  })
}

test "a line that isn't a command closes the connection" {
  with_server(() => {
    expect ask("{each("hello", "x".repeat(2_000))}\nclusters") == "error malformed"
  })
}

test "a datagram may have 8,192 bytes, and a line 1,024" {
  with_server(() => {
    for (size, reply, listing) in [(8_193, "", "ok 0"), (8_192, "ok", "ok 1\nshop")] {
      datagram = signed(stamped("a", primary("1-a/600")).pad_end(size - signed("").size))
      expect datagram.size == size and send_datagram("a", datagram) == reply
      expect ask("clusters") == listing
    }

    expect write_bytes("operator", "auth {test_token}\n", 1s).bytes() == "ok 0\n"
    longest = write_bytes("operator", "{"clusters".pad_end(1_024)}\n", 1s)
    expect longest.bytes() == "ok 1\nshop\n" and not longest.is_closed()
    too_long = write_bytes("operator", "{"clusters".pad_end(1_025)}\n", 1s)
    expect too_long.bytes() == "error malformed\n" and too_long.is_closed()
  })
}

test "a shutdown doesn't wait for an idle operator" {
  with_server(() => {
    expect report("a", primary("1-a/5")) == "ok"
    expect write_bytes("idle", "auth {test_token}\n", 1s).bytes() == "ok 0\n"
    since = checkpoint()
    send_sigterm()
    expect since.exit_codes() == [0] and checkpoint().at - since.at < 1000
  })
}
