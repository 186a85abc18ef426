import ./helpers { hear, primary, replica, report_from, second }

fn head_text(state: State) -> Text { state.head("shop").map(head => "{head}") else "contested" }

fn forget_node(edit state: State, at: Int, node: Name) {
  expect state.knows_node("shop", node)
  state.forget_node("shop", node, second(at))
}

test "a report that's repeated or overtaken is refused" {
  var state = State()
  hear(edit state, 5, "b", replica("1-a/9"))
  late = report_from("b", second(each(4, 5)), replica("1-a/1"))
  expect state.record(late, second(6)) fails :stale
  expect state.nodes.get(("shop", "b"))?.heard_at == second(5)
}

test "a report from a wrong clock is refused, and doesn't block the next one" {
  var state = State()
  wrong = report_from("b", second(each(89, 111, 99_999_999_999)), replica("1-a/1"))
  expect state.record(wrong, second(100)) fails :clock
  state.record(report_from("b", second(each(90, 110)), replica("1-a/1")), second(100))
}

fn forget_either_way(edit state: State, at: Int, node: Name) {
  if each(true, false) {
    forget_node(edit state, at, node)
  } else {
    expect state.forget_cluster("shop", second(at))
  }
}

test "a forgotten node's stamp counts only within ten seconds of the collector's clock" {
  var state = State()
  hear(edit state, 100, "b", replica("1-a/9"))
  forget_either_way(edit state, 100, "b")
  expect hear(edit state, each(90, 100), "b", replica("1-a/9")) fails :stale
  for at in [89, 90] { hear(edit state, at, "b", replica("1-a/9")) }
}

test "forgetting drops just the stamps that are too old to count" {
  var state = State()
  nodes: List<(Int, Name)> = [(0, "b"), (1, "c"), (11, "d")]
  for (at, node) in nodes {
    hear(edit state, at, node, replica("1-a/9"))
    forget_either_way(edit state, at, node)
  }

  expect state.forgotten.all().map(row => row.value().sent_at) == [second(1), second(11)]
}

test "a full cluster takes no new node, and still hears its own" {
  var state = State()
  for i in 0..100 { hear(edit state, 1, "n{i}", replica("1-a/1")) }
  expect hear(edit state, 2, "extra", replica("1-a/1")) fails :full
  hear(edit state, 2, "n0", replica("1-a/2"))
}

test "a promotion moves the head to its branch, however far the old primary goes on" {
  var state = State()
  hear(edit state, 1, "a", "primary 1-a/600 1-a/0 1-a/0")
  expect head_text(state) == "1-a/600"
  hear(edit state, 2, "b", "primary 2-b/510 1-a/500 1-a/500 2-b=1-a/500")
  hear(edit state, 3, "a", "primary 1-a/9000 1-a/0 1-a/0")
  expect head_text(state) == "2-b/510"
}

test "a copy can be the first to tell of a position or a promotion" {
  var state = State()
  hear(edit state, 1, "a", "primary 9-a/100 9-a/0 9-a/0")
  hear(edit state, 2, "c", "replica 9-a/110 9-a/120 9-a/90")
  expect head_text(state) == "9-a/120"
  hear(edit state, 3, "c", "replica 9-a/110 9-a/120 9-a/90 10-b=9-a/130")
  expect head_text(state) == "10-b/130"
}

test "two promotions to one generation leave no head until one primary steps down" {
  var state = State()
  hear(edit state, 1, "b", "primary 2-b/510 1-a/500 1-a/500 2-b=1-a/500")
  hear(edit state, 1, "c", "primary 2-c/520 1-a/500 1-a/500 2-c=1-a/500")
  expect head_text(state) == "contested"
  hear(edit state, 2, "c", "replica 2-c/520 1-a/500 1-a/500")
  expect head_text(state) == "2-b/510"
}

test "a rival loses only while another has its primary, and a new rival still contests the last" {
  var state = State()
  for node in ["b", "c"] { hear(edit state, 1, node, "primary 2-{node}/9 1-a/5 1-a/5") }
  hear(edit state, 2, "d", "replica 2-e/9 1-a/5 1-a/5")
  forget_node(edit state, 3, "c")
  expect head_text(state) == "2-b/9"

  hear(edit state, 4, "b", "replica 2-b/9 1-a/5 1-a/5")
  hear(edit state, 4, "c", "primary 2-c/9 1-a/5 1-a/5")
  expect head_text(state) == "contested"
  hear(edit state, 5, "b", "replica 2-b/9 1-a/5 1-a/5")
  hear(edit state, 6, "b", "primary 2-b/9 1-a/5 1-a/5")
  expect head_text(state) == "2-b/9"

  hear(edit state, 7, "e", "replica 2-b/9 1-a/5 1-a/5")
  forget_node(edit state, 8, "b")
  expect head_text(state) == "2-b/9"
  hear(edit state, 9, "f", "primary 2-f/9 1-a/5 1-a/5")
  expect head_text(state) == "2-f/9"
}

test "a refused report raises a doubt wherever it names the generation, but not in a new cluster" {
  var state = State()
  named = each(
    "3-b/9 1-a/1 1-a/1",
    "1-a/1 3-b/9 1-a/1",
    "1-a/1 1-a/1 3-b/9",
    "1-a/1 1-a/1 1-a/1 3-b=2-z/5 2-z=1-a/5",
  )
  refused = report_from("c", second(99), "replica {named}")
  expect state.receive(refused, second(1)) == :clock and state.cluster_names() == []
  hear(edit state, 2, "a", primary("1-a/9"))
  expect head_text(state) == "1-a/9"
  expect state.receive(refused, second(3)) == :clock
  expect state.doubts.get("shop") == Doubt { node: "c", reason: :clock, generation: 3 }

  hear(edit state, 4, "z", primary("2-z/9"))
  expect state.head("shop") is none
  hear(edit state, 5, "d", "replica {named}")
  expect head_text(state).starts_with("3-b/")
}

test "a branch point can come late or twice, but can't be changed" {
  var state = State()
  hear(edit state, 1, "c", replica("2-b/510"))
  for at in [2, 3] { hear(edit state, at, "c", replica("2-b/510", "2-b=1-a/500")) }

  moved = replica("2-b/510", each("2-b=1-a/501", "2-b=1-z/500"))
  expect hear(edit state, 4, "c", moved) fails :conflict
}

test "a primary can't go back on its branch, though it's still heard as a copy" {
  var state = State()
  hear(edit state, 1, "a", "primary 1-a/100 1-a/0 1-a/0")
  hear(edit state, 2, "a", replica("1-a/50"))
  if each(false, true) { forget_node(edit state, 2, "a") }
  expect hear(edit state, 3, "a", "primary 1-a/99 1-a/0 1-a/0") fails :rewound
}

test "only a node's WRITTEN on its own branch counts as what it has said there" {
  var state = State()
  hear(edit state, 1, "a", "replica 1-a/100 1-a/900 1-a/900")
  hear(edit state, 2, "a", "replica 1-z/900 1-a/900 1-a/900")
  hear(edit state, 3, "b", replica("1-a/900"))
  if each(false, true) {
    hear(edit state, 4, "a", "primary 1-a/100 1-a/0 1-a/0")
  } else {
    expect hear(edit state, 4, "a", "primary 1-a/99 1-a/0 1-a/0") fails :rewound
  }
}

test "a doubt or a rival doesn't excuse a short copy, and only an accepted report marks a branch" {
  var state = State()
  hear(edit state, 1, "a", "primary 1-a/600 1-a/0 1-a/0")
  branch = Branch { generation: 1, primary: "a" }
  if each(false, true) {
    hear(edit state, 1, "c", primary("1-c/9"))
  } else {
    doubted = report_from("c", second(99), primary("2-c/9"))
    expect state.receive(doubted, second(1)) == :clock
  }

  short = "replica 1-a/599 1-a/600 1-a/600"
  expect hear(edit state, 1, "a", short) fails :stale
  hear(edit state, 2, "b", short)
  expect not state.record_for(("shop", branch)).is_marked_rewound
  hear(edit state, 2, "a", short)
  expect state.record_for(("shop", branch)).is_marked_rewound
}

test "a primary that stopped under an older build can't come back short" {
  var state = State()
  hear(edit state, 1, "a", replica("1-a/620"))
  key: (Name, Branch) = ("shop", Branch { generation: 1, primary: "a" })
  expect state.branches.update(key, record => { record.written = 600 })
  expect hear(edit state, 2, "a", primary("1-a/610")) fails :rewound
}

test "a rewound branch outlasts its primary's other reports, and yields to other refusals" {
  var state = State()
  for n in 1..=1_000 { hear(edit state, n, "a", "primary {n}-a/9 1-a/0 1-a/0") }
  expect hear(edit state, 1_001, "a", "primary 1000-a/8 1-z/0 1-a/0") fails :rewound
  hear(edit state, 1_002, "a", "replica 1000-a/9 1-a/0 1-a/0")
  expect state.nodes.get(("shop", "a"))?.was_refused_as_rewound == false

  caught_up = "primary 1000-a/99 1-a/0 1-a/0"
  expect hear(edit state, 1_003, "a", "{caught_up} 2-a=1-a/1 2-a=1-a/2") fails :conflict
  expect hear(edit state, 1_003, "a", "{caught_up} 2-z=1-a/1") fails :full
  expect hear(edit state, 1_003, "a", caught_up) fails :rewound
  expect state.nodes.get(("shop", "a"))?.was_refused_as_rewound == true
}

test "a primary that's rewound while it isn't listed can still be forgotten" {
  var state = State()
  hear(edit state, 1, "a", "primary 1-a/200 1-a/0 1-a/0")
  forget_node(edit state, 2, "a")
  for end in [150, 250] {
    expect hear(edit state, 3, "a", "primary 1-a/{end} 1-a/0 1-a/0") fails :rewound
  }

  expect state.nodes.size() == 0
  forget_node(edit state, 4, "a")
  hear(edit state, 5, "a", "primary 1-a/250 1-a/0 1-a/0")
}

test "a cluster has room for a thousand branches" {
  var state = State()
  for n in 1..=1_000 { hear(edit state, n, "a", primary("{n}-a/1")) }
  expect hear(edit state, 1_001, "a", "primary 1001-a/1 1-a/1 1-a/1") fails :full
}

test "a dropped branch leaves room for another" {
  var state = State()
  for n in 1..=1_000 { hear(edit state, n, "a", primary("{n}-a/1")) }
  expect state.forget_branch("shop", Branch { generation: 7, primary: "a" })
  hear(edit state, 1_001, "a", "primary 1001-a/1 1-a/1 1-a/1")
  expect hear(edit state, 1_002, "a", "primary 1001-a/1 7-a/1 1-a/1") fails :full
}

test "the store's own rule refuses to move a branch point, or to shorten, revive or drop a branch" {
  var before = State()
  hear(edit before, 1, "c", "primary 2-c/520 1-a/500 1-a/500")
  hear(edit before, 1, "b", "replica 2-b/510 1-a/500 1-a/500 2-b=1-a/500")
  key: (Name, Branch) = ("shop", Branch { generation: 2, primary: "b" })

  var after = copy before, tx = saved_state.fake_tx("", Moment.epoch())
  match each("move", "shorten", "revive", "drop") {
    "move" => _ = after.branches.update(key, record => { record.origin = Position.parse("1-a/7") })
    "shorten" => _ = after.branches.update(key, record => { record.end = 509 })
    "revive" => _ = after.branches.update(key, record => { record.has_lost = false })
    else => after.branches.remove(key)
  }

  saved_state.run_rules(before, after, edit tx)
  expect tx.broken_rule is not none
}

test "nor does that rule let a drop, or a branch's return, undo what was settled" {
  var before = State()
  hear(edit before, 1, "c", "primary 2-c/520 1-a/500 1-a/500")
  hear(edit before, 1, "b", "replica 2-b/510 1-a/500 1-a/500 2-b=1-a/500")
  hear(edit before, 2, "b", replica("1-a/500"))
  key: (Name, Branch) = ("shop", Branch { generation: 2, primary: "b" })
  change = each("drop blank", "erase", "move", "revive", "drop the parent")
  if not change.starts_with("drop") { expect before.forget_branch("shop", key.1) }

  var after = copy before, tx = saved_state.fake_tx("", Moment.epoch())
  match change {
    "drop blank" => after.branches.remove(key)
    "erase" => after.dropped.remove(key)
    "move" => {
      after.branches.put(key, BranchRecord { origin: Position.parse("1-a/0"), has_lost: true })
    }
    "revive" => after.branches.put(key, BranchRecord {})
    else => after.branches.remove(("shop", Branch { generation: 1, primary: "a" }))
  }

  saved_state.run_rules(before, after, edit tx)
  expect tx.broken_rule is not none
}

test "a primary can start a dropped branch again with a shorter log, whose dates are new" {
  var state = State()
  hear(edit state, 1, "c", "primary 9-c/100 1-a/0 1-a/0")
  hear(edit state, 2, "c", "primary 9-c/500 1-a/0 1-a/0")
  hear(edit state, 3, "c", replica("1-a/0"))
  expect state.forget_branch("shop", Branch { generation: 9, primary: "c" })
  hear(edit state, 4, "c", "primary 9-c/200 1-a/0 1-a/0")
  expect head_text(state) == "9-c/200"
  expect date_at(state, each("9-c/1", "9-c/200")) == Date { at: second(4), is_late: true }
}

fn date_at(state: State, text: Str) -> Date? {
  state.date_of("shop", state.history("shop"), Position.parse(text) else panic("it's valid"))
}

test "a position keeps the date of the first report that reached it, through a promotion" {
  var state = State()
  for (at, end) in [(1, 100), (2, 200), (3, 200), (4, 300)] {
    hear(edit state, at, "a", "primary 1-a/{end} 1-a/0 1-a/0")
  }

  hear(edit state, 5, "b", replica("1-a/200"))
  hear(edit state, 6, "b", "primary 2-b/250 1-a/200 1-a/200 2-b=1-a/200")
  expect date_at(state, each("1-a/101", "1-a/200", "2-b/200"))?.at == second(2)
  expect date_at(state, "1-a/201") == Date { at: second(4), is_late: false }
  expect date_at(state, "2-b/201") == Date { at: second(6), is_late: false }
  expect date_at(state, each("1-a/0", "1-a/301", "2-b/251", "3-c/1")) is none
}

test "a date is late if nobody was watching when the bytes were written" {
  var state = State()
  for (at, end) in [(1, 100), (11, 200), (22, 300)] {
    hear(edit state, at, "a", "primary 1-a/{end} 1-a/0 1-a/0")
  }

  expect date_at(state, "1-a/100")?.is_late == true
  expect date_at(state, "1-a/200")?.is_late == false
  expect date_at(state, "1-a/300")?.is_late == true
}

test "dates stay in order when the clock is set back" {
  var state = State()
  hear(edit state, 20, "a", "primary 1-a/100 1-a/0 1-a/0")
  state.record(report_from("a", second(21), "primary 1-a/200 1-a/0 1-a/0"), second(15))
  expect date_at(state, "1-a/200") == Date { at: second(20), is_late: true }
}

test "a later promotion thins the dates of a branch that ended long ago" {
  var state = State()
  for at in 1..=50 { hear(edit state, at, "a", "primary 1-a/{at} 1-a/0 1-a/0") }
  hear(edit state, 9_000, "b", primary("2-b/50", "2-b=1-a/50"))
  expect state.dates.marks.size() == 3
  expect date_at(state, "2-b/49")?.at == second(1) and date_at(state, "2-b/50")?.at == second(50)
}
