import ./helpers { second }

const first_branch = Branch { generation: 1, primary: "a" }

// Adds one byte at each of these seconds, checks every byte's date, and returns the number of
// marks.
fn marks_after(seconds: [Int]) -> Int {
  var dates = Dates()
  for byte, at in seconds {
    dates.add("shop", first_branch, byte, Date { at: second(at), is_late: false })
  }

  now = second(seconds[seconds.size - 1])
  for byte, at in seconds {
    date = dates.of_byte("shop", first_branch, byte) else panic("every byte has a date")
    expect 0s <= second(at) - date.at <= (now - second(at)) / 20
  }

  dates.marks.size()
}

test "hours of reports take a few hundred marks" {
  expect marks_after(List.filled_by(20_000, at => at)) < 350
}

test "whatever the pauses, a date is never later than it was, or earlier by over 5% of its age" (
  pauses: [u8; 7],
) {
  var seconds: List<Int> = [0]
  for i in 0..300 { seconds.push(seconds[i] + Int(pauses[i % 7]).pow(2)) }
  _ = marks_after(seconds)
}
