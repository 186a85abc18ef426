// What a report stores, and what a refused one leaves alone.
import tasks
import server/scenarios { stored_rows }
import ../helpers { primary, replica }
import ./steps {
  ask, cut_power, expect_no_change, report, send_datagram, signed, stamped, status_in_bytes,
  tables_changed_by, with_server,
}

with scenarios

test "a report is confirmed once" {
  with_server(() => {
    datagram = signed(stamped("a", primary("1-a/5")))
    expect send_datagram("a", datagram) == "ok"
    expect send_datagram("a", datagram) == "error stale"
    expect send_datagram("a", signed("shop a")) == "error malformed"
  })
}

// Each of these tells of a new branch and new bytes.
test "a refused report stores at most a doubt, and that its primary was rewound" {
  with_server(() => {
    overtaken = stamped("c", replica("3-d/990", "3-d=2-b/950"))
    expect report("a", primary("1-a/500")) == "ok"
    expect report("b", primary("2-b/900", "2-b=1-a/500")) == "ok"
    repeated = signed(stamped("c", replica("2-b/600")))
    expect send_datagram("c", repeated) == "ok"

    news = replica("3-d/990", "3-d=2-b/950")
    (datagram, reply) = match each(0..9) {
      0 => (signed(stamped("c", news), key: "somebody else's own key"), "")
      1 => (signed(stamped("c", "{news} 4-e")), "error malformed")
      2 => (signed("shop c {(Clock.now() + each(-11s, 11s)).ms()} {news}"), "error clock")
      3 => (signed(overtaken), "error stale")
      4 => (repeated, "error stale")
      5 => (signed(stamped("c", "{news} 2-b=1-a/501")), "error conflict")
      6 => (signed(stamped("new", "{news} 3-d=2-b/951")), "error conflict")
      7 => (signed(stamped("b", "primary 2-b/899 3-d/990 2-b/899 3-d=2-b/950")), "error rewound")
      else => {
        for i in 3..100 { expect report("n{i}", replica("1-a/1")) == "ok" }
        (signed(stamped("extra", news)), "error full")
      }
    }

    match reply {
      "" | "error malformed" | "error stale" => expect_no_change(datagram, reply)
      "error rewound" => {
        before = stored_rows().map(row => row.value)
        expect tables_changed_by(datagram, reply).sorted() == ["branches", "doubts", "nodes"]
        marked = stored_rows().filter(row => row.table != "doubts")
        expect marked.map(row => row.value.replace(`rewound":true`, `rewound":false`)) == before
      }
      else => expect tables_changed_by(datagram, reply) == ["doubts"]
    }

    expect report("c", news) == "ok"
  })
}

test "a report with one branch too many stores nothing but a doubt" {
  with_server(() => {
    for first in 2..1_000 by 499 {
      promotions = List.filled_by(499, i => "{first + i}-a=1-a/5").join(" ")
      expect report("c", replica("1-a/5", "{promotions}")) == "ok"
    }

    last = replica("1-a/9", "1000-a=1-a/7")
    datagram = signed(stamped("c", "{last} 1001-a=1-a/8"))
    expect tables_changed_by(datagram, "error full") == ["doubts"]
    expect report("c", last) == "ok"
    expect status_in_bytes() == ["c unknown refused=c:full"]
  })
}

test "after a power cut, a confirmed report can't be repeated, nor its branch point moved" {
  with_server(() => {
    datagram = signed(stamped("b", "primary 2-b/550 1-a/500 1-a/500 2-b=1-a/500"))
    expect send_datagram("b", datagram) == "ok"
    cut_power()
    expect_no_change(datagram, "error stale")
    expect_no_change(signed(stamped("c", replica("2-b/9", "2-b=1-a/9"))), "error conflict")
  })
}

test "what the disk has no room for isn't confirmed, and leaves nothing but a doubt" {
  with_server(() => {
    expect report("a", primary("1-a/400")) == "ok"
    scenarios.set_disk_fault(:full)
    expect report("b", "primary 2-b/550 1-a/500 1-a/500 2-b=1-a/500") == "error down"
    expect report("b", primary("2-b/550"), skew: 15s) == "error down"
    expect report("b", replica("1-a/400"), skew: 15s) == "error clock"
    expect report("a", primary("1-a/400"), skew: -5s) == "error stale"
    expect ask("forget-cluster shop") == "error down"
    expect ask("priority shop a 80") == "error down"
    expect ask("history shop") == "ok 1\n1-a origin=- end=400 current=false"
    expect ask("status shop") == "ok 1\na unknown refused=b:down"
  })
}

test "whatever fails, a promotion is saved whole or not at all, and a confirmed one is kept" {
  with_server(() => {
    expect report("a", "primary 1-a/400 1-a/0 1-a/0") == "ok"
    reply = simulate(() => report("b", "primary 2-b/550 1-a/500 1-a/500 2-b=1-a/500"))

    cut_power()  // This leaves just what was saved.
    listing = ask("history shop")
    was_saved =
      listing == "ok 2\n1-a origin=- end=500 current=false\n2-b origin=1-a/500 end=550 current=true"
    was_dropped = listing == "ok 1\n1-a origin=- end=400 current=true"
    expect was_saved or (was_dropped and reply != "ok")
  })
}

test "when nodes give different branch points at once, just one is confirmed and kept" {
  with_server(() => {
    replies = simulate(only: [], () => {
      tasks.map_index(3, i => report("n{i}", replica("2-b/9", "2-b=1-a/{i}")))
    })

    expect replies.sorted() == ["error conflict", "error conflict", "ok"]
    expect replies.find("ok") is some(i) and ask("history shop").contains("2-b origin=1-a/{i} ")
  })
}
