import ./helpers { hear, primary, replica, second }

test "an operator asks when the log reached a position" {
  var state = State()
  hear(edit state, 1, "a", "primary 1-a/100 1-a/0 1-a/0")
  hear(edit state, 2, "a", "primary 1-a/200 1-a/0 1-a/0")
  expect ask_date(state, "1-a/100") == "1970-01-01T00:00:01.000Z or earlier"
  expect ask_date(state, "1-a/101") == "1970-01-01T00:00:02.000Z"
  expect ask_date(state, "1-a/201") fails Missing {}
}

fn ask_date(state: State, text: Str) -> Text {
  some(:date(cluster, reached)) = Command.parse("date shop {text}") else panic("it's valid")
  date_line(state, cluster, reached)
}

test "after a primary dies, each copy shows what promoting it would lose" {
  var state = State()
  for at in 1..=5 { hear(edit state, at, "a", primary("1-a/{at}00")) }

  hear(edit state, 6, "b", "replica 1-a/520 1-a/550 1-a/400")
  for at in [15, 20] { hear(edit state, at, "b", "replica 1-a/550 1-a/550 1-a/400") }
  hear(edit state, 20, "c", "replica 1-a/200 1-a/200 1-a/50")
  expect status_lines(state, "shop", second(20), 30s) == [
    "a silent lag=14.000 lag_bytes=50 catch_up=unknown loss=0.000 loss_bytes=50",
    "b orphaned lag=15.000 lag_bytes=150 catch_up=never loss=0.000 loss_bytes=0",
    "c orphaned lag=19.000+ lag_bytes=500 catch_up=unknown loss=3.000 loss_bytes=350",
  ]

  hear(edit state, 21, "c", primary("2-c/210", "2-c=1-a/200"))
  hear(edit state, 23, "c", primary("2-c/550"))
  expect status_lines(state, "shop", second(23), 30s) == [
    "a stranded stranded_bytes=300 loss=2.000 loss_bytes=350",
    "b stranded stranded_bytes=350 loss=2.000 loss_bytes=350",
    "c primary",
  ]
}

test "each figure is printed under its own name, and a node that can't be placed has none" {
  var state = State()
  for at in 0..=4 {
    hear(edit state, at, "a", "primary 1-a/{at + 1}00 1-a/0 1-a/0")
    hear(edit state, at, "b", "replica 1-a/0 1-a/{75 * at} 1-a/0")
  }

  hear(edit state, 5, "b", "replica 1-a/0 1-a/300 1-a/150")
  hear(edit state, 5, "c", "replica 1-a/500 1-a/500 1-z/1")
  expect status_lines(state, "shop", second(6), 30s) == [
    "a primary",
    "b healthy lag=5.000 lag_bytes=350 catch_up=never loss=1.000 loss_bytes=200",
    "c unknown",
  ]

  hear(edit state, 10, "a", "primary 1-a/500 1-a/0 1-a/0")
  hear(edit state, 10, "b", "replica 1-a/0 1-a/500 1-a/400")
  expect status_lines(state, "shop", second(10), 30s)[1]
    == "b healthy lag=6.000 lag_bytes=100 catch_up=2.000 loss=0.000 loss_bytes=0"

  // The clock has been set back to before the lag began.
  expect status_lines(state, "shop", second(3), 30s)[1]
    == "b silent lag=unknown lag_bytes=100 catch_up=unknown loss=0.000 loss_bytes=0"
}

test "a candidate's loss is printed as its status gives it" {
  var state = State()
  for at in 1..=3 { hear(edit state, at, "a", "primary 1-a/{at}00 1-a/0 1-a/0") }
  hear(edit state, 3, "b", "replica 1-a/0 1-a/150 1-a/20")
  hear(edit state, 3, "c", replica("1-a/50"))
  expect failover_lines(state, "shop", second(4), 30s) == [
    "hold best=b primary=a:writing",
    "b candidate loss=1.000 loss_bytes=150 replay_bytes=130 strands=a priority=50",
    "c candidate loss=2.000+ loss_bytes=250 replay_bytes=0 strands=a,b priority=50",
    "a excluded health=primary priority=50",
  ]
}

test "while rivals contest a generation, there's no primary and no candidate" {
  var state = State()
  hear(edit state, 1, "b", "primary 2-b/510 1-a/500 1-a/500 2-b=1-a/500")
  hear(edit state, 1, "c", "primary 2-c/520 1-a/500 1-a/500 2-c=1-a/500")
  hear(edit state, 1, "d", replica("1-a/500"))
  expect failover_lines(state, "shop", second(1), 30s)
    == ["none best=- primary=-"]
      + ["b", "c", "d"].map(node => "{node} excluded health=unknown priority=50")
}

test "a pace that was measured against a dropped branch isn't used" {
  var state = State()
  hear(edit state, 1, "a", "primary 1-a/900 1-a/0 1-a/0")
  hear(edit state, 1, "c", replica("9-c/500"))
  for at in 2..=3 {
    hear(edit state, at, "c", "replica 1-a/900 1-a/900 1-a/{at}00")
  }

  some(:forget_branch(cluster, branch)) =
    Command.parse("forget-branch shop 9-c") else panic("it's valid")
  expect state.forget_branch(cluster, branch)
  expect status_lines(state, "shop", second(3), 30s)[1].contains(" lag_bytes=600 catch_up=unknown ")

  for at in 4..=14 {
    hear(edit state, at, "c", "replica 1-a/900 1-a/900 1-a/{at * 10 + 300}")
  }

  expect status_lines(state, "shop", second(14), 30s)[1].contains(" lag_bytes=460 catch_up=46.000 ")
}
