import ./helpers { hear, second }
import ./state { State }

fn failover_at(state: State, at: Int) -> Failover {
  Failover(Survey(state, "shop", second(at), 30s))
}

fn ranking(state: State, at: Int) -> Text {
  failover_at(state, at).candidates.map(candidate => "{candidate.name}").join(" ")
}

test "candidates rank by loss, then priority, then what they have to replay, then name" {
  var state = State()
  hear(edit state, 0, "a", "primary 1-a/600 1-a/600 1-a/600")
  hear(edit state, 0, "b", "replica 1-a/599 1-a/599 1-a/599")
  hear(edit state, 0, "c", "replica 1-a/0 1-a/600 1-a/0")
  hear(edit state, 0, "e", "replica 1-a/0 1-a/0 1-a/600")
  hear(edit state, 0, "d", "replica 1-a/600 1-a/600 1-a/600")
  expect ranking(state, 0) == "d e c b"

  expect state.set_priority("shop", "b", 100) and state.set_priority("shop", "c", 51)
  expect state.set_priority("shop", "d", 0) and state.set_priority("shop", "e", 1)
  expect ranking(state, 10) == "c e b"
  expect ranking(state, 11) == ""
}

test "a deposed primary is no candidate, and is stranded by a copy that has less" {
  var state = State()
  hear(edit state, 0, "a", "primary 1-a/500 1-a/500 1-a/500")
  hear(edit state, 0, "c", "replica 1-a/499 1-a/499 1-a/499 2-b=1-a/500")
  failover = failover_at(state, 0)
  expect ranking(state, 0) == "c"
  expect failover.stranded_by(failover.candidates[0]).map(member => member.status.health)
    == [:deposed]
}
