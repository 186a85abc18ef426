// Forgetting a node or a cluster.
import server/scenarios
import ../helpers { primary, replica }
import ./steps {
  ask, cut_power, expect_no_change, report, send_datagram, signed, stamped, status_in_bytes,
  with_server,
}

with scenarios

test "a forgotten node is no longer listed, but what it received still counts as a loss" {
  with_server(() => {
    expect report("b", replica("1-a/100")) == "ok"
    expect report("c", replica("1-a/70")) == "ok"
    expect ask("forget-node shop b") == "ok 0"
    expect ask("forget-node shop b") == "error missing"
    listing = ask("status shop")
    expect listing.starts_with("ok 1\nc orphaned ") and listing.ends_with(" loss_bytes=30")
  })
}

test "a forgotten cluster starts afresh, and others are left alone" {
  with_server(() => {
    expect report("a", primary("1-a/100")) == "ok"
    other = "shop2 a {Clock.now().ms()} {primary("1-a/5")}"
    expect send_datagram("other", signed(other)) == "ok"
    expect ask("forget-cluster shop") == "ok 0"
    expect ask("forget-cluster shop") == "error missing"
    expect ask("clusters") == "ok 1\nshop2"
    expect ask("status shop2") == "ok 1\na primary" and ask("date shop2 1-a/5").starts_with("ok 1")

    expect report("a", primary("1-a/7")) == "ok"
    expect ask("history shop") == "ok 1\n1-a origin=- end=7 current=true"
  })
}

test "a repeated datagram doesn't bring a forgotten cluster's generation into a new one" {
  with_server(() => {
    datagram = signed(stamped("z", primary("5-z/900")))
    expect send_datagram("z", datagram) == "ok"
    expect ask("forget-cluster shop") == "ok 0"
    expect report("a", primary("1-a/10")) == "ok"
    cut_power()
    expect_no_change(datagram, "error stale")
    expect ask("status shop") == "ok 1\na primary"
  })
}

test "a forgotten node comes back with a new report, but not with a repeated one" {
  with_server(() => {
    expect report("a", primary("1-a/600")) == "ok"
    datagram = signed(stamped("c", replica("1-a/600")))
    expect send_datagram("c", datagram) == "ok"
    expect ask("forget-node shop c") == "ok 0"
    expect_no_change(datagram, "error stale")
    expect ask("status shop") == "ok 1\na primary"
    expect report("c", replica("1-a/600")) == "ok"
    expect status_in_bytes() == ["a primary", "c healthy lag_bytes=0 loss_bytes=0"]
  })
}
