// The doubt that a refused promotion raises, whether or not that can be saved.
import tasks
import server/scenarios { checkpoint, wait }
import ../helpers { primary, replica }
import ./steps {
  ask, cut_power, drop_after, expect_no_change, mend_disk, report, report_copies, send_datagram,
  signed, stamped, status_in_bytes, with_server,
}

with scenarios

fn fail_disk() {
  scenarios.set_disk_fault(each(scenarios.DiskFault.full, :error))
}

fn fail_to_save_promotion() {
  expect report("a", primary("1-a/600")) == "ok"
  fail_disk()
  expect report("b", primary("2-b/900", "2-b=1-a/500")) == "error down"
  mend_disk()
}

// ## A doubt that's saved

test "a refused promotion leaves its cluster in doubt until it's accepted" {
  with_server(() => {
    expect report("a", primary("1-a/600")) == "ok"
    expect report("c", replica("1-a/600")) == "ok"
    promotion = primary("2-b/510", "2-b=1-a/500")
    expect report("b", promotion, skew: 15s) == "error clock"
    in_doubt = "ok 2\na unknown refused=b:clock\nc unknown refused=b:clock"
    expect ask("status shop") == in_doubt
    cut_power()
    expect ask("status shop") == in_doubt
    expect ask("history shop") == "ok 1\n1-a origin=- end=600 current=false"

    expect report("b", promotion) == "ok"
    stranded = "stranded stranded_bytes=100 loss_bytes=10"
    expect status_in_bytes() == ["a {stranded}", "b primary", "c {stranded}"]
  })
}

test "forgetting the refused node ends a doubt, and a known generation raises none" {
  with_server(() => {
    expect report("a", primary("1-a/600")) == "ok"
    expect report("c", replica("1-a/600")) == "ok"
    expect report("b", primary("2-b/510", "2-b=1-a/500"), skew: -15s) == "error clock"
    expect status_in_bytes() == ["a unknown refused=b:clock", "c unknown refused=b:clock"]

    expect ask("forget-node shop b") == "ok 0"
    settled: List<Text> = ["a primary", "c healthy lag_bytes=0 loss_bytes=0"]
    expect status_in_bytes() == settled
    expect_no_change(signed(stamped("b", replica("1-a/700"), skew: 15s)), "error clock")
    expect status_in_bytes() == settled
  })
}

test "a promotion that's refused for a conflict raises a doubt too" {
  with_server(() => {
    expect report("a", primary("2-a/600", "2-a=1-z/100")) == "ok"
    expect report("c", replica("2-a/600")) == "ok"
    expect report("b", primary("3-b/510", "2-a=1-z/101 3-b=2-a/500")) == "error conflict"
    expect status_in_bytes() == ["a unknown refused=b:conflict", "c unknown refused=b:conflict"]
  })
}

// ## A doubt that can't be saved

test "a promotion that can't be saved leaves its cluster in doubt until it's accepted" {
  with_server(() => {
    expect report("a", primary("1-a/600")) == "ok"
    report_copies([("d", "1-a/600")])
    fail_disk()
    expect report("a", primary("1-a/700")) == "error down"
    expect not ask("status shop").contains("refused=")

    promotion = primary("2-b/900", "2-b=1-a/500")
    expect report("b", promotion) == "error down"
    in_doubt = "ok 2\na unknown refused=b:down\nd unknown refused=b:down"
    expect ask("status shop") == in_doubt

    mend_disk()
    expect report("a", primary("1-a/700")) == "ok"
    report_copies([("d", "1-a/600")])
    expect ask("status shop") == in_doubt

    expect report("b", promotion) == "ok"
    expect status_in_bytes() == [
      "a stranded stranded_bytes=200 loss_bytes=400",
      "b primary",
      "d stranded stranded_bytes=100 loss_bytes=400",
    ]
  })
}

test "a stale report raises no doubt, even while the store takes no change at all" {
  with_server(() => {
    expect report("a", primary("1-a/600")) == "ok"
    overtaken = signed(stamped("b", primary("2-b/900", "2-b=1-a/500")))
    report_copies([("b", "1-a/600")])
    scenarios.set_disk_fault(:error)
    expect report("a", primary("1-a/700")) == "error down"
    expect send_datagram("b", overtaken) == "error down"
    expect status_in_bytes() == ["a primary", "b healthy lag_bytes=0 loss_bytes=0"]
  })
}

test "a promotion that can't be saved leaves no doubt for a cluster that doesn't exist yet" {
  with_server(() => {
    fail_disk()
    expect report("b", primary("2-b/900", "2-b=1-a/500")) == "error down"
    mend_disk()
    expect report("a", primary("1-a/600")) == "ok"
    expect status_in_bytes() == ["a primary"]
  })
}

test "a node that only an unsaved doubt names can be forgotten, once" {
  with_server(() => {
    fail_to_save_promotion()
    since = checkpoint()
    expect ask("forget-node shop b") == "ok 0"
    expect since.log_lines().any(line => line.replace(`"`, "").contains("ann removed the node b "))
    expect status_in_bytes() == ["a primary"]
    expect ask("forget-node shop b") == "error missing"
  })
}

test "an unsaved doubt that has ended doesn't return when its generation is dropped" {
  with_server(() => {
    fail_to_save_promotion()
    drop_after(replica("2-b/900"), "2-b")
    expect status_in_bytes() == ["a primary", "c healthy lag_bytes=0 loss_bytes=0"]
  })
}

test "a restart loses an unsaved doubt, and brings the saved one back to light" {
  with_server(() => {
    expect report("a", primary("1-a/600")) == "ok"
    expect report("b", primary("2-b/600"), skew: -20s) == "error clock"
    fail_disk()
    expect report("c", primary("3-c/600")) == "error down"
    expect status_in_bytes() == ["a unknown refused=c:down"]

    scenarios.kill()
    scenarios.set_disk_fault(:ok)
    scenarios.start([])
    expect report("a", primary("1-a/600")) == "ok"
    expect status_in_bytes() == ["a unknown refused=b:clock"]
  })
}

test "when nodes tell of a promotion at once and the disk fails, it's either saved or in doubt" {
  with_server(() => {
    expect report("a", primary("1-a/600")) == "ok"
    scenarios.set_disk_fault(:error_after(each(0, 1, 2)), optional: true)
    replies = simulate(only: [], () => {
      tasks.map_index(3, i => {
        wait(i * 1ms)
        report("n{i}", replica("2-b/900", "2-b=1-a/500"))
      })
    })

    line = status_in_bytes()[0]
    if replies.has("ok") {
      expect line == "a stranded stranded_bytes=100 loss_bytes=400"
    } else {
      expect replies.all(reply => reply == "error down")
      expect line.starts_with("a unknown refused=n") and line.ends_with(":down")
    }
  })
}
