import ./helpers { report_from, second }
import ./history { Promotion }

// The head is 2-b/900, and that branch left 1-a at 500.
fn standing_of(positions: Str) -> Standing? {
  promotion = Promotion.parse("2-b=1-a/500") else panic("it's valid")
  progress = report_from("c", second(0), "replica {positions}").progress
  Standing.measure(History([promotion]), progress, Position {
    branch: promotion.branch,
    offset: 900,
  })
}

test "a copy may be receiving the new branch while it still applies the old one" {
  expect standing_of("2-b/600 2-b/700 1-a/400")
    == Standing { applied: 400, kept: 700, abandoned: 0 }
}

test "a copy that stopped exactly at the branch point has abandoned nothing" {
  expect standing_of("1-a/500 1-a/500 1-a/500")
    == Standing { applied: 500, kept: 500, abandoned: 0 }
}

test "one byte past the branch point counts, in any of the three positions" {
  positions = each("1-a/501 1-a/400 1-a/400", "1-a/400 1-a/501 1-a/400", "2-b/900 2-b/900 1-a/501")
  expect standing_of(positions)?.abandoned == 1
}

test "the head's own offset on the old branch isn't the head" {
  expect standing_of("1-a/900 1-a/900 1-a/900")
    == Standing { applied: 500, kept: 500, abandoned: 400 }
}

test "a copy with a position on an unconnected branch has no standing" {
  expect standing_of("2-b/900 2-z/900 2-b/900") is none
}
