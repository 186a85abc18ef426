import ./helpers { second }

const first_branch = Branch { generation: 1, primary: "a" }

// Adds one byte for each of these dates, checks every byte's date, and returns the number of marks.
fn marks_after(added: [Date]) -> Int {
  var dates = Dates()
  for byte, date in added { dates.add("shop", first_branch, byte, date) }

  now = added[added.size - 1].at
  for byte, actual in added {
    date = dates.of_byte("shop", first_branch, byte) else panic("every byte has a date")
    age = now - actual.at
    expect 0s <= actual.at - date.at <= age / 20
    if actual.is_late or age <= 1h { expect date.is_late == actual.is_late }

    // An older byte may take the whole date of a late one before it.
    if date.is_late { expect added[..=byte].has(date) }
  }

  dates.marks.size()
}

fn date_at(at: Int, is_late: Bool) -> Date { Date { at: second(at), is_late } }

test "hours of reports take a few hundred marks" {
  expect marks_after(List.filled_by(20_000, at => date_at(at, false))) < 350
}

test "thinning neither drops nor spreads the lateness of a recent byte" {
  odd_one_is_late = each(true, false)
  _ = marks_after(List.filled_by(200, at => date_at(at, (at == 50) == odd_one_is_late)))
}

test "a primary that keeps going silent doesn't make marks pile up" {
  expect marks_after(List.filled_by(3_000, i => date_at(6 * i, i % 2 == 0))) < 800
}

test "whatever the pauses, a date moves back by at most 5% of its age, and a late one stays late" (
  pauses: [u8; 7],
  late: [Bool; 5],
) {
  var added: List<Date> = [date_at(0, late[0])]
  for i in 0..300 {
    added.push(Date { at: added[i].at + Int(pauses[i % 7]).pow(2) * 1s, is_late: late[i % 5] })
  }

  _ = marks_after(added)
}
