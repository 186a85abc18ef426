// What an operator reads of the clusters, their history and their copies.
import server/scenarios { wait }
import ../helpers { primary, replica }
import ./steps {
  ask, cut_power, history_lines, report, report_copies, send_datagram, signed, status_in_bytes,
  with_server,
}

with scenarios

test "an operator sees each cluster once" {
  with_server(() => {
    expect ask("clusters") == "ok 0"
    for node in ["shop a", "shop2 a", "mail a", "shop b"] {
      body = "{node} {Clock.now().ms()} {replica("1-p/5")}"
      expect send_datagram("node", signed(body)) == "ok"
    }

    expect ask("clusters") == "ok 3\nmail\nshop\nshop2"
  })
}

test "an operator reads the branching history" {
  with_server(() => {
    expect ask("history shop") == "error missing"
    expect report("a", "primary 1-a/600 1-a/0 1-a/0") == "ok"
    expect report("b", "primary 2-b/550 1-a/500 1-a/500 2-b=1-a/500") == "ok"
    expect ask("history shop").lines()
      == ["ok 2", "1-a origin=- end=600 current=false", "2-b origin=1-a/500 end=550 current=true"]
  })
}

test "an operator watches a copy fall behind the limit" {
  with_server(() => {
    expect ask("status shop") == "error missing"
    expect report("a", primary("1-a/100")) == "ok"
    expect report("b", replica("1-a/100")) == "ok"
    expect report("a", primary("1-a/200")) == "ok"
    expect ask("status shop").starts_with("ok 2\na primary\nb healthy lag=0.")
    wait(3s)
    expect ask("status shop").starts_with("ok 2\na primary\nb lagging lag=3.")
  })
}

test "with no lag allowed, a copy is healthy only while it's level" {
  with_server(max_lag: "0s", () => {
    expect report("a", primary("1-a/600")) == "ok"
    report_copies([("b", "1-a/600")])
    wait(1s)
    expect status_in_bytes() == ["a primary", "b healthy lag_bytes=0 loss_bytes=0"]
    expect report("a", primary("1-a/601")) == "ok"
    wait(1s)
    expect status_in_bytes() == ["a primary", "b lagging lag_bytes=1 loss_bytes=1"]
  })
}

test "leading zeros make no difference to a generation, an offset or a priority" {
  with_server(() => {
    expect report("a", primary("01-a/0600")) == "ok"
    report_copies([("b", "1-a/600")])
    expect ask("priority shop b 007") == "ok 0"
    expect history_lines() == ["1-a origin=- end=600 current=true"]
    expect ask("failover shop").lines()[2]
      == "b candidate loss=0.000 loss_bytes=0 replay_bytes=0 strands=- priority=7"
  })
}

test "the loser of two rival promotions doesn't take over when the winner steps down" {
  with_server(() => {
    expect report("b", primary("2-b/600", "2-b=1-a/500")) == "ok"
    expect report("c", primary("2-c/520", "2-c=1-a/500")) == "ok"
    expect report("d", replica("2-b/550", "2-b=1-a/500")) == "ok"
    expect status_in_bytes() == ["b unknown", "c unknown", "d unknown"]

    expect report("c", replica("2-c/520")) == "ok"
    cut_power()
    expect report("b", replica("2-b/600")) == "ok"
    b = "b orphaned lag_bytes=0 loss_bytes=0"
    d = "d orphaned lag_bytes=50 loss_bytes=50"
    expect status_in_bytes() == [b, "c stranded stranded_bytes=20 loss_bytes=100", d]

    expect report("c", primary("2-c/530")) == "ok"
    expect status_in_bytes() == [b, "c stranded stranded_bytes=30 loss_bytes=100", d]
  })
}
