// Choosing a copy to promote.
import server/scenarios { stored_rows, wait }
import ../helpers { primary, replica }
import ./steps {
  ask, failover_in_bytes, report, report_copies, send_datagram, signed, status_in_bytes,
  with_server,
}

with scenarios

test "a planned switchover is safe once the primary has stopped and a copy has it all" {
  with_server(() => {
    expect ask("failover shop") == "error missing"
    expect report("a", primary("1-a/600")) == "ok"
    report_copies([("b", "1-a/600"), ("c", "1-a/550")])
    before = stored_rows()
    expect ask("failover shop").lines() == [
      "ok 4",
      "hold best=b primary=a:writing",
      "b candidate loss=0.000 loss_bytes=0 replay_bytes=0 strands=- priority=50",
      "c candidate loss=0.000+ loss_bytes=50 replay_bytes=0 strands=a,b priority=50",
      "a excluded health=primary priority=50",
    ]
    expect stored_rows() == before

    report_copies([("a", "1-a/620")])
    expect failover_in_bytes() == [
      "wait best=b primary=a:stopped",
      "b candidate loss_bytes=20 replay_bytes=0 strands=a priority=50",
      "c candidate loss_bytes=70 replay_bytes=0 strands=a,b priority=50",
      "a excluded health=orphaned priority=50",
    ]

    report_copies([("b", "1-a/620")])
    expect failover_in_bytes()[0] == "safe best=b primary=a:stopped"
    wait(11s)
    report_copies([("b", "1-a/620"), ("c", "1-a/550")])
    expect failover_in_bytes()[0] == "risky best=b primary=a:lost"
  })
}

test "after a crash, promoting the best candidate strands just the nodes that it named" {
  with_server(() => {
    unapplied = "replica 1-a/900 1-a/900 1-a/400"
    expect report("a", primary("1-a/1000")) == "ok"
    report_copies([("b", "1-a/700")])
    expect report("c", unapplied) == "ok"
    report_copies([("d", "1-a/950")])
    wait(11s)
    report_copies([("b", "1-a/700")])
    expect report("c", unapplied) == "ok"
    expect failover_in_bytes() == [
      "risky best=c primary=a:lost",
      "c candidate loss_bytes=100 replay_bytes=500 strands=a,d priority=50",
      "b candidate loss_bytes=300 replay_bytes=0 strands=a,c,d priority=50",
      "a excluded health=silent priority=50",
      "d excluded health=silent priority=50",
    ]

    expect report("c", primary("2-c/900", "2-c=1-a/900")) == "ok"
    expect status_in_bytes().filter(line => line.contains(" stranded ")).map(line => "{line[..1]}")
      == ["a", "d"]
    expect failover_in_bytes() == [
      "hold best=b primary=c:writing",
      "b candidate loss_bytes=200 replay_bytes=0 strands=c priority=50",
      "a excluded health=stranded priority=50",
      "c excluded health=primary priority=50",
      "d excluded health=stranded priority=50",
    ]
  })
}

test "the operator waits for a candidate to fetch from a fuller copy that mustn't be promoted" {
  with_server(() => {
    expect report("a", primary("1-a/600")) == "ok"
    report_copies([("b", "1-a/500"), ("c", "1-a/600")])
    expect ask("priority shop c 0") == "ok 0"
    wait(11s)
    report_copies([("b", "1-a/500"), ("c", "1-a/600")])
    expect failover_in_bytes() == [
      "wait best=b primary=a:lost",
      "b candidate loss_bytes=100 replay_bytes=0 strands=a,c priority=50",
      "a excluded health=silent priority=50",
      "c excluded health=orphaned priority=0",
    ]

    expect ask("priority shop b 0") == "ok 0"
    expect failover_in_bytes()[0] == "none best=- primary=a:lost"
  })
}

test "candidates are compared across a branch point by the bytes that they share" {
  with_server(() => {
    expect report("a", primary("1-a/900")) == "ok"
    report_copies([("c", "1-a/800"), ("d", "1-a/400")])
    expect report("b", primary("2-b/600", "2-b=1-a/500")) == "ok"
    report_copies([("e", "2-b/550"), ("f", "1-z/999")])
    expect failover_in_bytes() == [
      "hold best=e primary=b:writing",
      "e candidate loss_bytes=50 replay_bytes=0 strands=b priority=50",
      "d candidate loss_bytes=200 replay_bytes=0 strands=b,e priority=50",
      "a excluded health=stranded priority=50",
      "b excluded health=primary priority=50",
      "c excluded health=stranded priority=50",
      "f excluded health=unknown priority=50",
    ]
  })
}

test "an operator reads the verdict on each cluster in the fleet" {
  with_server(() => {
    expect ask("failover") == "ok 0"
    reports = [
      ("x a", primary("1-a/600"), 0s, "ok"),
      ("x c", replica("1-a/600"), 0s, "ok"),
      ("x b", primary("2-b/510", "2-b=1-a/500"), 15s, "error clock"),
      ("y a", primary("1-a/200"), 0s, "ok"),
      ("y b", replica("1-a/200"), 0s, "ok"),
      ("y a", primary("1-a/150"), 0s, "error rewound"),
      ("y a", replica("1-a/250"), 0s, "ok"),
    ]
    for (sender, rest, skew, reply) in reports {
      expect send_datagram("node", signed("{sender} {(Clock.now() + skew).ms()} {rest}")) == reply
    }

    before = stored_rows()
    expect ask("failover").lines()
      == ["ok 2", "x none best=- primary=- refused=b:clock", "y risky best=b primary=a:rewound"]
    expect ask("failover x").lines() == [
      "ok 3",
      "none best=- primary=- refused=b:clock",
      "a excluded health=unknown priority=50",
      "c excluded health=unknown priority=50",
    ]
    expect stored_rows() == before
  })
}

// ## The primary's state

test "a primary that's only cut off is writing as long as its copies get more" {
  with_server(() => {
    expect report("a", primary("1-a/600")) == "ok"
    report_copies([("b", "1-a/600")])
    for verdict in ["hold best=b primary=a:writing", "risky best=b primary=a:lost"] {
      wait(11s)
      report_copies([("b", "1-a/700")])
      expect failover_in_bytes() == [
        verdict,
        "b candidate loss_bytes=0 replay_bytes=0 strands=- priority=50",
        "a excluded health=silent priority=50",
      ]
    }
  })
}

test "a new primary that hasn't been heard as one hasn't stopped" {
  with_server(() => {
    expect report("a", primary("1-a/500")) == "ok"
    for pause in [0s, 11s] {
      wait(pause)
      report_copies([("b", "1-a/500")])
      expect report("c", replica("2-b/500", "2-b=1-a/500")) == "ok"
    }

    expect failover_in_bytes() == [
      "risky best=c primary=b:lost",
      "c candidate loss_bytes=0 replay_bytes=0 strands=- priority=50",
      "a excluded health=silent priority=50",
      "b excluded health=orphaned priority=50",
    ]
  })
}

test "a primary with a position left from before its promotion is writing until it's silent" {
  with_server(() => {
    promoted = "primary 2-b/500 1-a/520 1-a/500 2-b=1-a/500"
    expect report("a", primary("1-a/500")) == "ok"
    for pause in [0s, 11s] {
      wait(pause)
      expect report("b", promoted) == "ok"
      report_copies([("c", "2-b/500")])
    }

    expect status_in_bytes()[1].starts_with("b stranded ")
    expect failover_in_bytes()[0] == "hold best=c primary=b:writing"
    wait(11s)
    report_copies([("c", "2-b/500")])
    expect failover_in_bytes()[0] == "risky best=c primary=b:lost"
  })
}

test "a primary that goes on reporting isn't lost when the collector's clock steps back" {
  with_server(() => {
    expect report("a", primary("1-a/600")) == "ok"
    report_copies([("b", "1-a/600")])
    wait(3s)
    expect report("a", primary("1-a/700")) == "ok"
    scenarios.move_clock(-2s)
    expect report("a", primary("1-a/800"), skew: 2s) == "ok"
    expect failover_in_bytes()[0] == "hold best=b primary=a:writing"
  })
}

test "a primary whose reports are refused isn't being heard" {
  with_server(() => {
    expect report("a", primary("1-a/600")) == "ok"
    report_copies([("b", "1-a/600")])
    wait(11s)
    expect report("a", primary("1-a/700"), skew: -20s) == "error clock"
    report_copies([("b", "1-a/600")])
    expect status_in_bytes()[0] == "a silent lag_bytes=0 loss_bytes=0"
    expect failover_in_bytes()[0] == "risky best=b primary=a:lost"
  })
}
