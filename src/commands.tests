import ./helpers { hear }

test "an operator asks when the log reached a position" {
  var state = State()
  hear(edit state, 1, "a", "primary 1-a/100 1-a/0 1-a/0")
  hear(edit state, 2, "a", "primary 1-a/200 1-a/0 1-a/0")
  expect ask_date(state, "1-a/100") == "1970-01-01T00:00:01.000Z or earlier"
  expect ask_date(state, "1-a/101") == "1970-01-01T00:00:02.000Z"
  expect ask_date(state, "1-a/201") fails Missing {}
}

fn ask_date(state: State, text: Str) -> Text {
  some(:date(cluster, reached)) = Command.parse("date shop {text}") else panic("it's valid")
  date_line(state, cluster, reached)
}
