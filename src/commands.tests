import ./helpers { hear, second }

test "an operator asks when the log reached a position" {
  var state = State()
  hear(edit state, 1, "a", "primary 1-a/100 1-a/0 1-a/0")
  hear(edit state, 2, "a", "primary 1-a/200 1-a/0 1-a/0")
  expect ask_date(state, "1-a/100") == "1970-01-01T00:00:01.000Z or earlier"
  expect ask_date(state, "1-a/101") == "1970-01-01T00:00:02.000Z"
  expect ask_date(state, "1-a/201") fails Missing {}
}

fn ask_date(state: State, text: Str) -> Text {
  some(:date(cluster, reached)) = Command.parse("date shop {text}") else panic("it's valid")
  date_line(state, cluster, reached)
}

test "after a primary dies, each copy shows what promoting it would lose" {
  var state = State()
  for at in 1..=5 {
    hear(edit state, at, "a", "primary 1-a/{at}00 1-a/{at}00 1-a/{at}00")
  }

  hear(edit state, 6, "b", "replica 1-a/520 1-a/550 1-a/400")
  hear(edit state, 20, "b", "replica 1-a/550 1-a/550 1-a/400")
  hear(edit state, 20, "c", "replica 1-a/200 1-a/200 1-a/50")
  expect status_lines(state, "shop", second(20), 30s) == [
    "a silent lag=14.000 lag_bytes=50 catch_up=unknown loss=0.000 loss_bytes=50",
    "b orphaned lag=15.000 lag_bytes=150 catch_up=never loss=0.000 loss_bytes=0",
    "c orphaned lag=19.000+ lag_bytes=500 catch_up=unknown loss=3.000 loss_bytes=350",
  ]

  hear(edit state, 21, "c", "primary 2-c/210 2-c/210 2-c/210 2-c=1-a/200")
  hear(edit state, 23, "c", "primary 2-c/550 2-c/550 2-c/550")
  expect status_lines(state, "shop", second(23), 30s) == [
    "a stranded stranded_bytes=300 loss=2.000 loss_bytes=350",
    "b stranded stranded_bytes=350 loss=2.000 loss_bytes=350",
    "c primary",
  ]
}
