import ./helpers { report_from, second }

fn State.hear(edit self, at: Int, node: Str, rest: Str) {
  @record(report_from(node, second(at), rest), second(at))
}

test "a report that's repeated or overtaken is refused" {
  var state = State()
  state.hear(5, "b", "replica 1-a/9 1-a/9 1-a/9")
  late = report_from("b", second(each(4, 5)), "replica 1-a/1 1-a/1 1-a/1")
  expect state.record(late, second(6)) fails :stale
  expect state.nodes.get(("shop", "b"))?.heard_at == second(5)
}

test "a report from a wrong clock is refused, and doesn't block the next one" {
  var state = State()
  wrong = report_from("b", second(each(89, 111, 99_999_999_999)), "replica 1-a/1 1-a/1 1-a/1")
  expect state.record(wrong, second(100)) fails :clock
  state.record(report_from("b", second(each(90, 110)), "replica 1-a/1 1-a/1 1-a/1"), second(100))
}

test "a full cluster takes no new node, and still hears its own" {
  var state = State()
  for i in 0..100 { state.hear(1, "n{i}", "replica 1-a/1 1-a/1 1-a/1") }
  expect state.hear(2, "extra", "replica 1-a/1 1-a/1 1-a/1") fails :full
  state.hear(2, "n0", "replica 1-a/2 1-a/2 1-a/2")
}
