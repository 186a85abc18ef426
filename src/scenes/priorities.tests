// An operator's preference among the copies.
import tasks
import server/scenarios { checkpoint, stored_rows, write_bytes }
import ../helpers { primary, replica }
import ./steps { ask, cut_power, failover_in_bytes, report, report_copies, test_token, with_server }

with scenarios

fn candidate_names() -> Text {
  lines = failover_in_bytes().filter(line => line.contains(" candidate "))
  lines.map(line => "{line.cut(' ').0}").join(" ")
}

test "a priority is on disk and logged with the operator's name once it's confirmed" {
  with_server(() => {
    expect report("b", replica("1-a/600")) == "ok"
    priority = each(0, 50, 100)
    since = checkpoint()
    expect ask("priority shop b {priority}") == "ok 0"
    expect since.log_lines().any(line => {
      line.replace(`"`, "").contains("ann set the priority of b in shop to {priority}")
    })

    cut_power()
    expect stored_rows().any(row => row.value.contains(`"priority":` + "{priority}"))
  })
}

test "a priority has to be a whole number up to 100, for a node that's listed" {
  with_server(() => {
    expect report("b", replica("1-a/600")) == "ok"
    expect report("z", primary("2-z/600"), skew: 15s) == "error clock"
    before = stored_rows()
    for unlisted in ["shop a", "shop z", "mail b"] {
      expect ask("priority {unlisted} 80") == "error missing"
    }

    for wrong in ["b 101", "b -1", "b +7", "b 1.5", "b", "b 7 7", "b {"9".repeat(30)}", "z 101"] {
      expect ask("priority shop {wrong}") == "error malformed"
    }

    expect stored_rows() == before
  })
}

test "a priority breaks ties, and lasts until its node is forgotten" {
  with_server(() => {
    unapplied = "replica 1-a/600 1-a/600 1-a/500"
    expect report("a", primary("1-a/600")) == "ok"
    expect report("b", unapplied) == "ok"
    report_copies([("c", "1-a/600"), ("d", "1-a/590"), ("e", "1-a/600")])
    expect candidate_names() == "c e b d"
    expect ask("priority shop b 80") == "ok 0" and ask("priority shop d 100") == "ok 0"
    expect candidate_names() == "b c e d"

    expect ask("priority shop c 0") == "ok 0"
    cut_power()
    expect report("b", unapplied) == "ok"
    report_copies([("c", "1-a/600")])
    expect candidate_names() == "b e d"
    expect failover_in_bytes().has("c excluded health=healthy priority=0")

    expect ask("forget-node shop c") == "ok 0"
    report_copies([("c", "1-a/600")])
    expect candidate_names() == "b c e d"
    expect failover_in_bytes()[2] == "c candidate loss_bytes=0 replay_bytes=0 strands=- priority=50"
    expect ask("priority shop z 80") == "error missing"
    expect ask("priority shop b 101") == "error malformed"
  })
}

test "a priority that's set while its node reports is kept, and one that races a forget isn't" {
  with_server(() => {
    report_copies([("b", "1-a/600"), ("c", "1-a/600")])
    commands = ["priority shop b 80", "priority shop c 90", "forget-node shop c"]
    simulate(only: [], () => {
      _ = tasks.all(
        () => report_copies([("b", "1-a/700")]),
        () => tasks.map_index(
          3,
          i => write_bytes("op{i}", "auth {test_token}\n{commands[i]}\n", 2s),
        ),
      )
    })

    report_copies([("c", "1-a/700")])
    expect failover_in_bytes()[1..] == [
      "b candidate loss_bytes=0 replay_bytes=0 strands=- priority=80",
      "c candidate loss_bytes=0 replay_bytes=0 strands=- priority=50",
    ]
  })
}
