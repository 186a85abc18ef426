// 1-a ──500── 2-b ──800── 3-c
//  └────600── 2-d
// 4-e was promoted from 2-b before it had reached any of that branch's own bytes.
const promotions: List<Text> = ["2-b=1-a/500", "3-c=2-b/800", "2-d=1-a/600", "4-e=2-b/300"]

fn shared_between(first: Str, second: Str) -> Offset? {
  history = History(promotions.map(text => Promotion.parse(text) else panic("it's valid")))
  a = Position.parse(first) else panic("it's valid")
  b = Position.parse(second) else panic("it's valid")
  expect history.shared_bytes(a, b) == history.shared_bytes(b, a)
  history.shared_bytes(a, b)
}

test "positions on one line of descent share all of the shorter one" {
  expect shared_between("1-a/70", "1-a/900") == 70
  expect shared_between("1-a/500", "3-c/900") == 500
  expect shared_between("2-b/700", "3-c/900") == 700
}

test "nothing past a branch point is shared, however the numbers compare" {
  expect shared_between(each("1-a/501", "1-a/900", "1-a/9000"), "3-c/900") == 500
  expect shared_between("2-b/900", "3-c/900") == 800
  expect shared_between("2-b/900", "2-d/900") == 500
  expect shared_between("1-a/400", "4-e/900") == 300
}

test "branches that no known promotion connects aren't compared" {
  expect shared_between(each("1-a/100", "4-e/100"), each("1-z/100", "5-z/100")) is none
}

test "a branch can only come from an earlier generation" {
  expect Promotion.parse(each("2-b=2-b/5", "2-b=2-a/5", "2-b=3-a/5", "2-b")) is none
}
