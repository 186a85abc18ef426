// A primary that comes back with less of its log than it said that it had written.
import tasks
import server/scenarios { stored_rows, wait }
import ../helpers { primary, replica }
import ./steps {
  ask, cut_power, drop_after, expect_no_change, failover_in_bytes, kill_and_restart, report,
  report_copies, send_datagram, signed, stamped, status_in_bytes, with_server,
}

with scenarios

fn rewind_primary() {
  expect report("a", primary("1-a/200")) == "ok"
  expect report("b", replica("1-a/200")) == "ok"
  expect report("a", primary("1-a/150")) == "error rewound"
}

// ## Refusing it as the primary

test "a primary that lost its log's end is refused until it starts a new branch" {
  with_server(() => {
    rewind_primary()
    cut_power()
    expect_no_change(signed(stamped("a", primary("1-a/250"))), "error rewound")
    expect status_in_bytes() == ["a rewound", "b orphaned lag_bytes=0 loss_bytes=0"]
    expect report("a", primary("2-a/250", "2-a=1-a/150")) == "ok"
    expect status_in_bytes() == ["a primary", "b stranded stranded_bytes=50 loss_bytes=100"]
  })
}

test "a primary that stops and comes back short is refused, even after a kill" {
  with_server(() => {
    expect report("a", primary("1-a/600")) == "ok"
    report_copies([("a", "1-a/620"), ("b", "1-a/620")])
    kill_and_restart()
    for end in [610, 620] { expect report("a", primary("1-a/{end}")) == "error rewound" }
    report_copies([("b", "1-a/620")])
    expect status_in_bytes() == ["a rewound", "b orphaned lag_bytes=0 loss_bytes=0"]
    report_copies([("a", "1-a/620")])
    expect failover_in_bytes()[0] == "risky best=b primary=a:rewound"
  })
}

test "a switchover can be called off, and what a copy says isn't held against the primary" {
  with_server(() => {
    expect report("a", primary("1-a/600")) == "ok"
    report_copies([("a", "1-a/620"), ("b", "1-a/620")])
    expect report("a", primary("1-a/620")) == "ok"
    expect status_in_bytes() == ["a primary", "b healthy lag_bytes=0 loss_bytes=0"]
    report_copies([("b", "1-a/700")])
    expect report("a", primary("1-a/650")) == "ok"
  })
}

test "whatever fails, a refusal's doubt and marks are saved together, and before any reply" {
  with_server(() => {
    expect report("a", primary("1-a/200")) == "ok"
    datagram = signed(stamped("a", primary("1-a/150", "2-b=1-a/100")))
    replies = simulate(() => tasks.map_index(2, i => send_datagram("sender{i}", datagram)))

    cut_power()  // This leaves just what was saved.
    wait(11s)    // Recovering from a fault takes a minute, so have the node go silent in every run.
    listing = ask("status shop")
    was_saved = listing == "ok 1\na rewound refused=a:rewound"
    was_dropped =
      listing == "ok 1\na silent lag=0.000 lag_bytes=0 catch_up=0.000 loss=0.000 loss_bytes=0"
    expect was_saved or (was_dropped and not replies.has("error rewound"))
  })
}

test "no report slips in between a primary's refusal and the record of it" {
  with_server(() => {
    expect report("a", primary("1-a/200")) == "ok"
    datagrams =
      [(150, 0s), (250, 1s)].map(((end, skew)) => signed(stamped("a", primary("1-a/{end}"), skew)))
    replies =
      simulate(only: [], () => tasks.map_index(2, i => send_datagram("sender{i}", datagrams[i])))
    expect replies == ["error rewound", "error rewound"] or replies == ["error stale", "ok"]
  })
}

test "only the primary's own branch is marked, though it also lacks bytes that it inherited" {
  with_server(() => {
    expect report("a", primary("1-a/600")) == "ok"
    report_copies([("b", "1-a/600")])
    expect report("c", primary("2-c/600", "2-c=1-a/600")) == "ok"
    expect report("c", primary("2-c/400")) == "error rewound"
    report_copies([("d", "2-c/600"), ("e", "2-c/600")])
    expect report("d", primary("3-d/600", "3-d=2-c/600")) == "ok"
    expect status_in_bytes().has("b healthy lag_bytes=0 loss_bytes=0")
    expect status_in_bytes().has("e unknown lag_bytes=0 loss_bytes=0")
  })
}

// ## Hearing it as a copy

test "a primary that comes back short as a copy has its branch marked, until it's forgotten" {
  with_server(() => {
    expect report("a", primary("1-a/600")) == "ok"
    report_copies([("b", "1-a/600"), ("a", "1-a/500")])
    cut_power()
    expect failover_in_bytes()[0] == "risky best=b primary=a:rewound"
    expect status_in_bytes()
      == ["a orphaned lag_bytes=100 loss_bytes=100", "b orphaned lag_bytes=0 loss_bytes=0"]
    expect report("a", primary("1-a/600")) == "error rewound"

    expect ask("forget-node shop a") == "ok 0"
    expect report("a", primary("1-a/600")) == "ok"
    expect status_in_bytes() == ["a primary", "b healthy lag_bytes=0 loss_bytes=0"]
  })
}

test "an old primary that's being rebuilt doesn't mark its branch" {
  with_server(() => {
    expect report("a", primary("1-a/600")) == "ok"
    report_copies([("c", "1-a/600")])
    expect report("a", replica("1-a/300", "2-b=1-a/600")) == "ok"
    expect report("b", primary("2-b/600", "2-b=1-a/600")) == "ok"
    report_copies([("a", "1-a/400")])
    expect status_in_bytes()[2] == "c healthy lag_bytes=0 loss_bytes=0"
    expect stored_rows().all(row => not row.value.contains(`rewound":true`))
  })
}

// ## How long the mark lasts

test "forgetting a rewound primary takes it back, and a stale report doesn't rewind it" {
  with_server(() => {
    rewind_primary()
    expect ask("forget-node shop a") == "ok 0"
    expect report("a", primary("1-a/250")) == "ok"
    expect report("b", replica("1-a/250")) == "ok"
    expect report("a", primary("1-a/150"), skew: -5s) == "error stale"
    expect status_in_bytes() == ["a primary", "b healthy lag_bytes=0 loss_bytes=0"]
  })
}

test "a dropped branch stays rewound until its primary is forgotten" {
  with_server(() => {
    expect report("c", primary("2-c/700", "2-c=1-a/600")) == "ok"
    expect report("c", primary("2-c/650")) == "error rewound"
    drop_after(replica("2-c/650"), "2-c")
    cut_power()
    expect report("c", primary("2-c/750")) == "error rewound"
    if each(false, true) {
      expect report("d", replica("2-c/700", "2-c=1-a/600")) == "ok"
      expect report("c", primary("2-c/750")) == "error rewound"
      expect failover_in_bytes()[0] == "risky best=d primary=c:rewound"
    }

    expect ask("forget-node shop c") == "ok 0"
    expect report("c", primary("2-c/750")) == "ok"
  })
}

test "after a promotion, a copy isn't vouched for until it has left the rewound branch" {
  with_server(() => {
    expect report("a", primary("1-a/600")) == "ok"
    report_copies([("b", "1-a/600"), ("c", "1-a/500")])
    expect report("a", primary("1-a/500")) == "error rewound"
    report_copies([("c", "1-a/600")])
    expect report("c", primary("2-c/600", "2-c=1-a/600")) == "ok"
    expect ask("status shop").lines()[2]
      == "b unknown lag=0.000 lag_bytes=0 catch_up=0.000 loss=0.000 loss_bytes=0"

    report_copies([("c", "2-c/600")])
    expect failover_in_bytes()[0] == "risky best=b primary=c:stopped"
    for held in ["2-c/600 2-c/600 1-a/600", "2-c/600 1-a/600 2-c/600", "1-a/600 2-c/600 2-c/600"] {
      expect report("b", "replica {held}") == "ok"
      expect failover_in_bytes()[0] == "risky best=b primary=c:stopped"
    }

    if each(false, true) {
      report_copies([("b", "2-c/600")])
    } else {
      expect ask("forget-node shop a") == "ok 0"
    }

    expect failover_in_bytes()[0] == "safe best=b primary=c:stopped"
  })
}
