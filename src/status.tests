import ./helpers { hear, primary, replica, second }

fn status_at(state: State, at: Int, name: Name) -> Status {
  node = state.nodes.get(("shop", name)) else panic("the node has reported")
  Survey(state, "shop", second(at), 30s).status_of(node)
}

fn lag_at(state: State, at: Int, name: Name) -> Span? {
  (try status_at(state, at, name).figures).lag
}

// The primary a and its copy b both report, at these offsets on the first branch.
fn hear_both(edit state: State, at: Int, written: Int, applied: Int) {
  hear(edit state, at, "a", primary("1-a/{written}"))
  hear(edit state, at, "b", replica("1-a/{applied}"))
}

test "an idle primary causes no lag, and its next write is only as old as it is" {
  var state = State()
  for at in [0, 3_600] { hear_both(edit state, at, 100, 100) }
  expect status_at(state, 3_600, "b").health == :healthy and lag_at(state, 3_600, "b") == no_time

  hear_both(edit state, 3_601, 200, 100)
  expect lag_at(state, 3_603, "b") == Span { time: 2s, may_be_longer: false }
}

test "a stuck copy's lag grows past the limit, even if the primary goes idle" {
  var state = State()
  hear_both(edit state, 0, 100, 100)
  for at in [1, 30] { hear_both(edit state, at, 101, 100) }
  expect status_at(state, 31, "b").health == :healthy
  expect status_at(state, 32, "b").health == :lagging
}

test "a copy that lacks bytes of unknown age isn't called healthy" {
  var state = State()
  hear_both(edit state, 0, 9_000, 100)
  expect lag_at(state, 1, "b") == Span { time: 1s, may_be_longer: true }
  expect status_at(state, 1, "b").health == :unknown
  hear_both(edit state, 31, 9_000, 200)
  expect status_at(state, 31, "b").health == :lagging
}

test "what a primary wrote unheard has a +, even if it's back as a copy when that comes to light" {
  var state = State()
  hear_both(edit state, 0, 100, 100)
  hear(edit state, 3_600, "a", replica("1-a/100"))
  hear(edit state, 3_601, "b", primary("2-b/500", "2-b=1-a/500"))
  expect lag_at(state, 3_601, "a") == Span { time: 0s, may_be_longer: true }
  expect status_at(state, 3_601, "a").health == :unknown
}

test "hearing a new primary says nothing about the age of what it inherited" {
  var state = State()
  hear_both(edit state, 0, 100, 100)
  hear(edit state, 3_600, "b", replica("1-a/100"))
  hear(edit state, 3_601, "c", replica("2-b/200"))
  hear(edit state, 3_602, "b", primary("2-b/500", "2-b=1-a/500"))
  expect lag_at(state, 3_602, "c") == Span { time: 0s, may_be_longer: true }
  expect status_at(state, 3_602, "c").health == :unknown
}

test "what a primary wrote unheard has a +, even if it's since been rebuilt onto an older branch" {
  var state = State()
  hear_both(edit state, 0, 500, 500)
  promotion_was_heard = each(true, false)
  if promotion_was_heard { hear(edit state, 1, "b", primary("2-b/500", "2-b=1-a/500")) }

  hear(edit state, 3_600, "b", replica("1-a/500"))
  hear(edit state, 3_601, "c", primary("3-c/900", "2-b=1-a/500 3-c=2-b/900"))
  expect lag_at(state, 3_601, "b") == Span { time: 0s, may_be_longer: true }
  expect status_at(state, 3_601, "b").health == :unknown
}

test "a new primary's first writes have a + only if another node tells of them first" {
  var state = State()
  hear_both(edit state, 0, 500, 500)
  (node, rest) =
    each(("b", primary("2-b/600", "2-b=1-a/500")), ("c", replica("2-b/600", "2-b=1-a/500")))
  hear(edit state, 1, node, rest)
  expect lag_at(state, 2, "a") == Span { time: 1s, may_be_longer: node == "c" }
}

test "bytes that were written while the primary was heard have no +, whoever told of them first" {
  var state = State()
  hear_both(edit state, 0, 100, 100)
  hear(edit state, 1, "c", primary("2-c/200"))
  hear(edit state, 2, "c", primary("2-c/200", "2-c=1-a/200"))
  expect lag_at(state, 2, "b") == Span { time: 1s, may_be_longer: false }
}

test "after ten seconds a node is silent, and a silent primary's copies are orphaned" {
  var state = State()
  hear_both(edit state, 0, 100, 100)
  hear(edit state, 5, "b", replica("1-a/100"))
  expect [10, 11].map(at => status_at(state, at, "a").health.name) == ["primary", "silent"]
  expect [10, 11, 16].map(at => status_at(state, at, "b").health.name)
    == ["healthy", "orphaned", "silent"]
}

test "the old primary is deposed at the branch point, and stranded past it until it's rewound" {
  var state = State()
  hear_both(edit state, 0, 500, 500)
  hear(edit state, 1, "b", primary("2-b/600", "2-b=1-a/500"))
  expect status_at(state, 1, "a").health == :deposed
  hear(edit state, 2, "a", each(primary("1-a/600"), replica("1-a/600")))
  expect status_at(state, each(2, 9_000), "a").health == :stranded
  hear(edit state, 3, "a", replica("2-b/600"))
  expect status_at(state, 3, "a").health == :healthy
}

test "until a branch point is reported, the old branch's copies aren't judged" {
  var state = State()
  hear_both(edit state, 0, 500, 500)
  hear(edit state, 1, "c", primary("2-c/500"))
  expect status_at(state, 1, "b") == Status { health: :unknown, figures: none }
  hear(edit state, 2, "c", primary("2-c/500", "2-c=1-a/500"))
  expect status_at(state, 2, "b").health == :healthy and lag_at(state, 2, "b") == no_time
}

test "any position on a rewound branch makes a healthy copy unknown, and a lagging one stays so" {
  var state = State()
  hear_both(edit state, 0, 600, 600)
  hear(edit state, 1, "a", replica("1-a/500"))
  hear(edit state, 2, "c", primary("2-c/600", "2-c=1-a/600"))
  held = each("1-a/600 2-c/600 2-c/600", "2-c/600 1-a/600 2-c/600", "2-c/600 2-c/600 1-a/600")
  hear(edit state, 3, "b", "replica {held}")
  expect status_at(state, 3, "b").health == :unknown and lag_at(state, 3, "b") == no_time

  for at in [4, 40] { hear(edit state, at, "c", primary("2-c/700")) }
  hear(edit state, 40, "b", "replica {held}")
  expect status_at(state, 40, "b").health == :lagging
  hear(edit state, 41, "b", replica("2-c/700"))
  expect status_at(state, 41, "b").health == :healthy
}

test "a clock that's set back gives no lag rather than a negative one" {
  var state = State()
  hear_both(edit state, 0, 100, 100)
  hear(edit state, 5, "c", replica("1-a/200"))
  expect lag_at(state, 3, "b") is none and status_at(state, 3, "b").health == :unknown
  expect status_at(state, 3, "c").health == :silent
}

fn catch_up_at(state: State, at: Int) -> CatchUp? { status_at(state, at, "b").figures?.catch_up }

test "the time to catch up allows for what the primary goes on writing" {
  var state = State()
  for at in 0..=20 { hear_both(edit state, at, 5_000 + 100 * at, 150 * at) }
  expect catch_up_at(state, 20) == :after(80s)
  expect catch_up_at(state, 31) == :unknown  // It has gone silent.
}

test "a copy that's no faster than the primary never catches up" {
  var state = State()
  speed = each(0, 50, 100)
  for at in 0..=20 { hear_both(edit state, at, 5_000 + 100 * at, speed * at) }
  expect catch_up_at(state, 20) == :not_gaining
}

test "a stall stops counting within ten seconds of its end" {
  var state = State()
  end = each(30..36)
  for at in 0..=end + 10 { hear_both(edit state, at, 5_000, 100 * max(at - end, 0)) }
  expect catch_up_at(state, end + 10) == :after(40s)
}

test "a copy that keeps level only has to apply the latest writes" {
  var state = State()
  for at in 0..=9 { hear_both(edit state, at, 100 * at, 100 * at) }
  expect catch_up_at(state, 9) == :after(0s)
  hear(edit state, 10, "a", primary("1-a/950"))
  expect catch_up_at(state, 10) == :after(500ms)
}

test "a copy that's back from a silence isn't judged by how far it got meanwhile" {
  var state = State()
  hear_both(edit state, 0, 100_000, 0)
  hear_both(edit state, 35, 100_000, 90_000)
  expect catch_up_at(state, 35) == :unknown
  hear_both(edit state, 36, 100_000, 90_000)
  expect catch_up_at(state, 36) == :not_gaining
}

test "what a primary wrote during a silence doesn't count as its pace" {
  var state = State()
  hear_both(edit state, 0, 5_000, 0)
  for at in 1..60 { hear(edit state, at, "b", replica("1-a/{20 * at}")) }

  for at in 60..=70 {
    hear_both(edit state, at, 5_000 + 10 * at, 20 * at)
    if at == 60 { expect catch_up_at(state, at) == :unknown }
  }

  expect catch_up_at(state, 70) == :after(430s)
}

type Second = Int where 0 <= it <= 40
type Interval = Int where 1 <= it <= 12

// Bytes a second, for the first 30 seconds and for the last 10.
data Speeds { earlier: u8, recent: u8 }

fn Speeds.bytes_by(self, at: Int) -> Int {
  Int(@earlier) * min(at, 30) + Int(@recent) * max(at - 30, 0)
}

test "the time to catch up goes by the last ten seconds alone, whatever wasn't heard" (
  writes: Speeds,
  applies: Speeds,
  interval: Interval,
  copy_leaves: Second,
  copy_returns: Second,
  primary_returns: Second,
) {
  var state = State(), has_pace = false
  for at in 0..=40 {
    if not (primary_returns - 20 <= at < primary_returns) {
      hear(edit state, at, "a", "primary 1-a/{20_000 + writes.bytes_by(at)} 1-a/0 1-a/0")
    }

    if (40 - at) % interval == 0 and not (copy_leaves <= at < copy_returns) {
      hear(edit state, at, "b", "replica 1-a/0 1-a/0 1-a/{applies.bytes_by(at)}")
      if 30 <= at < 40 and primary_returns <= 30 { has_pace = true }
    }
  }

  backlog = 20_000 + writes.bytes_by(40) - applies.bytes_by(40)
  gain = Int(applies.recent) - Int(writes.recent)
  actual: CatchUp = if gain > 0 {
    :after((1_000 * backlog).ceil_div(gain) * 1ms)
  } else {
    :not_gaining
  }

  shown = catch_up_at(state, 40)
  if has_pace or shown != :unknown { expect shown == actual }
}

test "there's no estimate from one report, or across a rebuild" {
  var state = State()
  hear_both(edit state, 0, 5_000, 4_000)
  expect catch_up_at(state, 0) == :unknown
  hear_both(edit state, 1, 5_000, 10)
  expect catch_up_at(state, 1) == :unknown
}

test "a backlog that a promotion threw away doesn't count as progress" {
  var state = State()
  hear_both(edit state, 0, 5_000, 100)
  hear(edit state, 1, "c", primary("2-c/600", "2-c=1-a/500"))
  hear(edit state, 2, "b", replica("1-a/100"))
  expect catch_up_at(state, 2) == :unknown
}

test "the largest backlog doesn't overflow" {
  var state = State()
  for at in 0..2 { hear_both(edit state, at, Int.max_value(), at) }
  expect catch_up_at(state, 1) == :not_gaining
}

test "there's no estimate from a time when the copy was past the head" {
  var state = State()
  end = each(Int.max_value(), 5_000)
  hear_both(edit state, 0, end, 0)
  hear(edit state, 1, "c", primary("2-c/0", "2-c=1-a/0"))
  hear(edit state, 2, "b", replica("1-a/{end - 1}"))
  hear(edit state, 3, "a", primary("3-a/{end}", "3-a=1-a/{end}"))
  expect catch_up_at(state, 3) == :unknown
}
