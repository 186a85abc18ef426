// Runs a small cluster whose nodes hold real logs, in which every byte is different. The collector
// hears only their positions, and has to say what comparing the logs themselves says.
import random
import ./helpers { hear, second }
import ./position { Name }
import ./state { State }
import ./status { Survey }

type Who = a | b | c
type Amount = Int where 1 <= it <= 3

type Step =
  | write(Who, Amount)
  | stream(from: Who, to: Who, count: Amount)
  | apply(Who, Amount)
  | promote(Who)
  | rebuild(from: Who, to: Who)
  | report(Who)

type Machine {
  is_primary: Bool = false,
  log: List<Int> = [],
  applied: Int = 0,
  generation: Int = 1,
  branch: Text = "1-a",
  promotions: Text = "",
  inherited: List<List<Int>> = [],  // the log that each of those promotions started from
}

type World {
  machines: List<Machine> = [Machine { is_primary: true }, Machine {}, Machine {}],
  bytes_written: Int = 0,
  generations: Int = 1,

  // The rest is what has been reported.
  heard: Map<Who, Machine> = Map(),
  promotions: Set<Text> = Set(),
  first_heard: Map<Int, Int> = Map(),  // each byte's second
  newest: Machine = Machine {},        // the longest log of the latest generation
}

fn common_size(a: [Int], b: [Int]) -> Int {
  var size = 0
  while size < a.size and size < b.size and a[size] == b[size] { size += 1 }
  size
}

fn World.take_step(edit self, edit state: State, step: Step, now: Int) {
  match step {
    :write(who, count) => {
      edit machine = @machines[Int(who)]
      if not machine.is_primary { return }
      for i in 0..count { machine.log.push(@bytes_written + i) }
      machine.applied = machine.log.size
      @bytes_written += count
    }
    :stream(from, to, count) => {
      source = @machines[Int(from)]
      target = @machines[Int(to)]
      if target.is_primary or common_size(source.log, target.log) < target.log.size { return }
      log = copy source.log.first_items(target.log.size + count)
      @machines[Int(to)] = Machine { ..source, is_primary: false, log, applied: target.applied }
    }
    :apply(who, count) => {
      edit machine = @machines[Int(who)]
      machine.applied = min(machine.applied + count, machine.log.size)
    }
    :promote(who) => {
      @generations += 1
      edit machine = @machines[Int(who)]
      branch = "{@generations}-{who.name}"
      machine.promotions.add(" {branch}={machine.branch}/{machine.log.size}")
      machine.inherited.push(machine.log)
      machine.branch = branch
      machine.generation = @generations
      machine.is_primary = true
      machine.applied = machine.log.size
    }
    :rebuild(from, to) => @machines[Int(to)] = Machine { ..@machines[Int(from)], is_primary: false }
    :report(who) => @report(edit state, who, now)
  }
}

fn World.report(edit self, edit state: State, who: Who, now: Int) {
  machine = @machines[Int(who)]
  role = if machine.is_primary { "primary" } else { "replica" }
  end = "{machine.branch}/{machine.log.size}"
  applied = "{machine.branch}/{machine.applied}"
  text = "{role} {applied} {end} {applied}{machine.promotions}"

  // With the first branch, a thousandth promotion is one more than a cluster has room for.
  promotions = @promotions.union(Set.of(machine.promotions.words().map(word => "{word}")))
  if promotions.size >= 1_000 {
    var draft = copy state
    expect hear(edit draft, now, who.name, text) fails :full
    return
  }

  hear(edit state, now, who.name, text)
  @promotions = promotions
  @heard[who] = machine
  for log in machine.inherited + [machine.log] {
    for byte in log { _ = @first_heard.get_or_insert(byte, now) }
  }

  for log in machine.inherited.last_items(1) + [machine.log] {
    if (machine.generation, log.size) > (@newest.generation, @newest.log.size) {
      @newest = Machine { ..machine, log }
    }
  }
}

fn World.second_of(self, index: Int) -> Int {
  @first_heard.get(@newest.log[index]) else panic("the newest log has been reported")
}

fn World.compare_with(self, state: State, now: Int) {
  survey = Survey(state, "shop", second(now), 5s)
  end = @newest.log.size
  for who, machine in @heard {
    name = Name.of(who.name) else panic("it's valid")
    found = survey.status_of(state.nodes.get(("shop", name)) else panic("it has reported"))
    figures = found.figures else panic("every report has the whole history")

    kept = common_size(machine.log, @newest.log)
    applied = common_size(machine.log[..machine.applied], @newest.log)
    lag = if applied == end { 0 } else { now - @second_of(applied) }
    loss = if kept == end { 0 } else { @second_of(end - 1) - @second_of(kept) }
    expect figures.lag_bytes == end - applied and figures.loss_bytes == end - kept

    // Thinning may move a date back by 5% of its age, so times are exact only up to 20 seconds.
    drift = (lag / 20) * 1s
    expect figures.lag is some(shown) and 0s <= shown.time - lag * 1s <= drift
    expect (figures.loss.time - loss * 1s).abs() <= if kept == end { 0s } else { drift }

    expect figures.stranded_bytes == machine.log.size - kept
    expect (found.health is :stranded) == (kept < machine.log.size)
    if found.health is :healthy { expect lag <= 5 and not machine.is_primary }
  }
}

fn run_steps(steps: [Step]) {
  var world = World {}, state = State()
  for now, step in steps {
    world.take_step(edit state, step, now)
    world.compare_with(state, now)
  }

  for who in Who.all { world.report(edit state, who, steps.size) }
  world.compare_with(state, steps.size)
}

// The steps are repeated, so that even a short list builds a deep history.
test "every figure agrees with the logs themselves" (steps: List<Step>) {
  run_steps(steps + steps + steps)
}

test "the same holds through long runs in which promotions are rare" (seed: u64) {
  var rng = random.new(seed), steps = List<Step>()
  for _ in 0..40 {
    who = Who.all[rng.below(3)]
    other = Who.all[rng.below(3)]
    count: Amount = rng.below(3) + 1
    steps.push(match rng.below(16) {
      0 => :promote(who)
      1 => :rebuild(who, other)
      2..=5 => :write(who, count)
      6..=9 => :stream(who, other, count)
      10..=11 => :apply(who, count)
      else => :report(who)
    })
  }

  run_steps(steps)
}
