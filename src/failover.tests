import ./helpers { hear, primary, replica, second }
import ./state { State }
import ./status { Health }

fn failover_at(state: State, at: Int) -> Failover {
  Failover(Survey(state, "shop", second(at), 30s))
}

fn ranking(state: State, at: Int) -> Text {
  failover_at(state, at).candidates.map(candidate => "{candidate.member.name}").join(" ")
}

test "candidates rank by loss, then priority, then what they have to replay, then name" {
  var state = State()
  hear(edit state, 0, "a", primary("1-a/600"))
  hear(edit state, 0, "b", replica("1-a/599"))
  hear(edit state, 0, "c", "replica 1-a/0 1-a/600 1-a/0")
  hear(edit state, 0, "e", "replica 1-a/0 1-a/0 1-a/600")
  hear(edit state, 0, "d", replica("1-a/600"))
  expect ranking(state, 0) == "d e c b"

  expect state.set_priority("shop", "b", 100) and state.set_priority("shop", "c", 51)
  expect state.set_priority("shop", "d", 0) and state.set_priority("shop", "e", 1)
  expect ranking(state, 10) == "c e b"
  expect ranking(state, 11) == ""
}

test "a deposed primary is no candidate, and is stranded by a copy that has less" {
  var state = State()
  hear(edit state, 0, "a", primary("1-a/500"))
  hear(edit state, 0, "c", replica("1-a/499", "2-b=1-a/500"))
  failover = failover_at(state, 0)
  expect ranking(state, 0) == "c"
  expect failover.stranded_by(failover.candidates[0]).map(member => member.status.health)
    == [:deposed]
}

fn primary_state_at(state: State, at: Int) -> Text {
  failover_at(state, at).primary.map(primary => "{primary.state.name}") else "-"
}

test "a primary is writing for ten seconds after its branch grows, listed or not" {
  var state = State()
  if each(true, false) { hear(edit state, 0, "a", primary("1-a/600")) }
  hear(edit state, 20, "b", replica("1-a/700"))
  expect [20, 30, 31].map(at => primary_state_at(state, at)) == ["writing", "writing", "lost"]
  expect primary_state_at(state, 19) == "lost"  // The clock has been set back.
}

test "an idle primary is writing as long as it's heard, and an empty log has no date" {
  var state = State()
  hear(edit state, 0, "b", replica("1-a/0"))
  expect primary_state_at(state, 0) == "lost"
  hear(edit state, 20, "a", primary("1-a/0"))
  expect [30, 31].map(at => primary_state_at(state, at)) == ["writing", "lost"]
}

test "a primary that's heard is writing, whatever its health" {
  var state = State()
  (health, received) =
    each((Health.stranded, "1-b/520"), (:unknown, "1-z/5"), (:rewound, "1-b/500"))
  hear(edit state, 0, "b", primary("1-b/500"))
  for at in [1, 20] {
    hear(edit state, at, "b", "primary 2-b/500 {received} 2-b/500 2-b=1-b/500")
  }

  if health == :rewound {
    expect hear(edit state, 21, "b", primary("1-b/400")) fails :rewound
  }

  expect failover_at(state, 30).members[0].status.health == health
  expect [30, 31].map(at => primary_state_at(state, at)) == ["writing", "lost"]
}

test "a primary has stopped only if it says that it wrote the head itself, on that branch" {
  var state = State()
  hear(edit state, 0, "b", "primary 2-b/499 2-b/500 2-b/500 2-b=1-a/500")
  hear(edit state, 20, "c", replica("2-b/500"))
  (written, expected) = each(
    ("2-b/500", "stopped"),
    ("2-b/499", "lost"),
    ("2-b/498", "rewound"),
    ("1-a/500", "lost"),
    ("1-a/501", "lost"),
  )
  hear(edit state, 20, "b", "replica {written} 2-b/500 2-b/500")
  expect primary_state_at(state, 20) == expected
  expect failover_at(state, 20).verdict() == if written == "2-b/500" { :safe } else { :risky }
}

test "a copy on a rewound branch keeps its place, and only the best one makes a failover risky" {
  var state = State()
  for (at, end) in [(0, 600), (1, 500)] { hear(edit state, at, "a", replica("1-a/{end}")) }

  hear(edit state, 2, "b", replica("1-a/600"))
  for node in ["c", "d"] { hear(edit state, 2, node, replica("2-c/600", "2-c=1-a/600")) }

  expect ranking(state, 2) == "b d a" and failover_at(state, 2).verdict() == :risky
  expect state.set_priority("shop", "d", 51)
  expect ranking(state, 2) == "d b a" and failover_at(state, 2).verdict() == :safe
}

test "it's no longer safe once a copy tells of more than the stopped primary wrote" {
  var state = State()
  for node in ["a", "b"] { hear(edit state, 0, node, replica("1-a/600")) }
  expect failover_at(state, 0).verdict() == :safe
  hear(edit state, 1, "b", replica("1-a/601"))
  expect failover_at(state, 1).verdict() == :hold
}
