// Dropping a branch that was reported by mistake.
import tasks
import server/scenarios { checkpoint, stored_rows, write_bytes }
import ../helpers { primary, replica }
import ./steps {
  ask, cut_power, drop_after, failover_in_bytes, history_lines, kill_and_restart, report,
  report_copies, status_in_bytes, test_token, with_server,
}

with scenarios

fn report_wrong_generation() {
  expect report("a", primary("1-a/600")) == "ok"
  report_copies([("b", "1-a/600"), ("c", "9-c/500"), ("c", "1-a/600")])
}

// Checks that nothing changes, and that the connection takes another command.
fn expect_needed(branch: Str) {
  before = stored_rows()
  listing = ask("history shop")
  expect ask("forget-branch shop {branch}\nhistory shop") == "error needed\n{listing}"
  expect stored_rows() == before
}

test "dropping a wrong generation restores the history at once, until it's reported again" {
  with_server(() => {
    report_wrong_generation()
    expect status_in_bytes() == ["a unknown", "b unknown", "c unknown"]
    since = checkpoint()
    expect ask("forget-branch shop 9-c") == "ok 0"
    expect since.log_lines().any(line => {
      line.replace(`"`, "").contains("ann removed the branch 9-c from shop")
    })

    expect history_lines() == ["1-a origin=- end=600 current=true"]
    expect failover_in_bytes()[0] == "hold best=b primary=a:writing"
    level = "healthy lag=0.000 lag_bytes=0 catch_up=0.000 loss=0.000 loss_bytes=0"
    expect ask("status shop") == "ok 3\na primary\nb {level}\nc {level}"

    report_copies([("c", "9-c/200")])
    expect history_lines().last() == "9-c origin=- end=200 current=true"
    expect status_in_bytes()[..2] == ["a unknown", "b unknown"]
  })
}

test "the other branches, their dates and the priorities outlast a drop and a kill" {
  with_server(() => {
    promoted = primary("2-b/600", "2-b=1-a/500")
    expect report("a", primary("1-a/500")) == "ok"
    expect report("b", promoted) == "ok"
    report_copies([("a", "2-b/600"), ("c", "2-b/600")])
    expect ask("priority shop c 80") == "ok 0"
    date = ask("date shop 2-b/600")
    report_copies([("d", "9-d/10")])
    expect ask("forget-node shop d") == "ok 0"
    expect ask("forget-branch shop 9-d") == "ok 0"

    kill_and_restart()
    expect report("b", promoted) == "ok"
    report_copies([("a", "2-b/600"), ("c", "2-b/600")])
    expect date.starts_with("ok 1\n") and ask("date shop 2-b/600") == date
    expect ask("date shop 9-d/10") == "error missing"
    expect failover_in_bytes()[0] == "hold best=c primary=b:writing"
    expect history_lines()
      == ["1-a origin=- end=500 current=false", "2-b origin=1-a/500 end=600 current=true"]
  })
}

test "a branch is needed while a listed node is on it, or it's the only one" {
  with_server(() => {
    expect report("a", primary("1-a/600")) == "ok"
    positions =
      each("9-c/500 1-a/600 1-a/600", "1-a/600 9-c/500 1-a/600", "1-a/600 1-a/600 9-c/500")
    expect report("c", "replica {positions}") == "ok"
    expect history_lines().size == 2
    expect_needed("9-c")
    expect ask("forget-node shop c") == "ok 0"
    expect ask("forget-branch shop 9-c") == "ok 0"
    expect ask("forget-node shop a") == "ok 0"
    expect_needed("1-a")
  })
}

test "a branch that another starts from is needed" {
  with_server(() => {
    expect report("a", primary("1-a/500")) == "ok"
    expect report("a", primary("3-a/700", "2-b=1-a/500 3-a=2-b/600")) == "ok"
    for branch in ["1-a", "2-b"] { expect_needed(branch) }
  })
}

test "a lower generation can be dropped, but only once" {
  with_server(() => {
    expect report("a", primary("3-a/600")) == "ok"
    report_copies([("c", "1-z/50"), ("c", "3-a/600")])
    expect ask("forget-branch shop 1-z") == "ok 0"
    expect history_lines() == ["3-a origin=- end=600 current=true"]
    expect ask("forget-branch shop 1-z") == "error missing"
  })
}

test "a drop has to name a branch that its cluster has" {
  with_server(() => {
    expect report("a", primary("1-a/600")) == "ok"
    before = stored_rows()
    for unknown in ["mail 1-a", "shop 2-a"] {
      expect ask("forget-branch {unknown}") == "error missing"
    }

    for wrong in ["shop", "shop 1", "shop 1-a/600", "shop 0-a", "shop 1-a 1-a", "mail 1"] {
      expect ask("forget-branch {wrong}") == "error malformed"
    }

    expect stored_rows() == before
  })
}

test "a doubt stays through a drop" {
  with_server(() => {
    report_wrong_generation()
    expect report("z", primary("10-z/5"), skew: 15s) == "error clock"
    expect ask("forget-branch shop 9-c") == "ok 0"
    expect status_in_bytes() == ["a", "b", "c"].map(node => "{node} unknown refused=z:clock")
  })
}

test "whatever fails, a branch goes with its dates or not at all, and a confirmed drop is kept" {
  with_server(() => {
    report_wrong_generation()
    reply = simulate(() => {
      write_bytes("dropper", "auth {test_token}\nforget-branch shop 9-c\n", 2s).bytes().utf8_lossy()
    })

    cut_power()
    has_dates = stored_rows().count(row => row.table.contains("marks")) == 2
    was_dropped = history_lines() == ["1-a origin=- end=600 current=true"] and not has_dates
    was_kept = history_lines().last() == "9-c origin=- end=500 current=true" and has_dates
    expect was_dropped or (was_kept and reply != "ok 0\nok 0\n")
  })
}

test "a drop that races a report on its branch comes wholly before it, or is refused" {
  with_server(() => {
    report_wrong_generation()
    (_, reply) = simulate(only: [], () => {
      tasks.all(() => report_copies([("c", "9-c/200")]), () => ask("forget-branch shop 9-c"))
    })

    expect [("ok 0", 200), ("error needed", 500)].any(((answer, end)) => {
      reply == answer and history_lines().last() == "9-c origin=- end={end} current=true"
    })
  })
}

test "a mistaken promotion can be dropped, but its branch point still can't be moved" {
  with_server(() => {
    expect report("a", primary("1-a/600")) == "ok"
    drop_after(replica("9-c/500", "9-c=1-a/400"), "9-c")
    expect status_in_bytes() == ["a primary", "c healthy lag_bytes=0 loss_bytes=0"]
    for _ in 0..each(0, 1, 2) { drop_after(replica("9-c/200"), "9-c") }
    cut_power()
    if each(false, true) {
      report_copies([("c", "9-c/200")])
      expect history_lines().last() == "9-c origin=- end=200 current=true"
    }

    expect report("c", replica("9-c/450", "9-c=1-a/300")) == "error conflict"
    expect report("c", replica("9-c/450", "9-c=1-a/400")) == "ok"
    expect history_lines().last() == "9-c origin=1-a/400 end=450 current=true"
  })
}

test "a drop leaves the end that its branch point gave to another branch" {
  with_server(() => {
    expect report("a", primary("1-a/600")) == "ok"
    report_copies([("b", "1-a/600")])
    drop_after(replica("9-c/900", "9-c=1-a/900"), "9-c")
    expect history_lines() == ["1-a origin=- end=900 current=true"]
    expect status_in_bytes()[1] == "b healthy lag_bytes=300 loss_bytes=300"
  })
}

test "a lost rival isn't current when the winner is dropped, nor when it's dropped and comes back" {
  with_server(() => {
    for node in ["b", "c"] {
      expect report(node, primary("2-{node}/600", "2-{node}=1-a/500")) == "ok"
    }

    report_copies([("c", "1-a/500"), ("b", "1-a/500")])
    expect ask("forget-branch shop 2-b") == "ok 0"
    root = "1-a origin=- end=500 current=false"
    expect history_lines() == [root, "2-c origin=1-a/500 end=600 current=false"]

    expect ask("forget-branch shop 2-c") == "ok 0"
    expect history_lines() == ["1-a origin=- end=500 current=true"]
    cut_power()
    expect report("c", primary("2-c/520", "2-c=1-a/500")) == "ok"
    expect history_lines() == [root, "2-c origin=1-a/500 end=520 current=false"]
  })
}

test "forgetting a cluster leaves nothing of its dropped branches" {
  with_server(() => {
    drop_after(replica("9-c/500", "9-c=1-a/400"), "9-c")
    expect ask("forget-cluster shop") == "ok 0"
    expect stored_rows().filter(row => row.key.contains("shop")).map(row => row.table)
      == ["forgotten"]
    expect report("c", replica("9-c/500", "9-c=1-a/300")) == "ok"
  })
}
