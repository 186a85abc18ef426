// Runs a cluster whose primary really loses the end of its log, and writes other bytes there. It
// knows none of the collector's rules, and only compares what's vouched for with the logs.
import random
import ./failover { Failover }
import ./helpers { report_from, second }
import ./position { Name }
import ./report { Role }
import ./state { State }
import ./status { Survey }

type Amount = Int where 1 <= it <= 3
type Index = Int where 0 <= it <= 2

type Step =
  | write(Amount)
  | write_and_stop(Amount)
  | stop
  | stream(to: Index)
  | lose(Amount, back_as: Role)
  | promote(Index)

type Machine { name: Name, branch: Text = "1-a", ancestors: List<Text> = [], log: List<Int> = [] }

type Cluster {
  state: State = State(),
  machines: List<Machine> = [Machine { name: "a" }, Machine { name: "b" }, Machine { name: "c" }],
  primary: Index = 0,
  inherited: Int = 0,  // how much of its log the primary had when it was promoted
  promotions: List<Text> = [],
  bytes_written: Int = 0,  // so that every byte is different
  sent: Int = 0,
  rewound: Set<Text> = Set(),  // the branches that have really lost bytes
}

fn is_start_of(part: [Int], whole: [Int]) -> Bool { whole.first_items(part.size) == part }

// No time passes, so nobody is silent.
fn Cluster.report(edit self, index: Index, role: Role) {
  machine = @machines[index]
  end = "{machine.branch}/{machine.log.size}"
  @sent += 1
  rest = "{role.name} {end} {end} {end} {@promotions.join(" ")}"
  report = report_from(machine.name, second(0) + @sent * 1ms, rest)
  refusal = @state.receive(report, second(0))
  expect refusal is none or (refusal == :rewound and @rewound.has(machine.branch))
}

fn Cluster.write(edit self, count: Amount) {
  for i in 0..count { @machines[@primary].log.push(@bytes_written + i) }
  @bytes_written += count
}

// The primary reports after each step, so whatever it loses, it had told of.
fn Cluster.take_step(edit self, step: Step) {
  source = copy @machines[@primary]
  match step {
    :write(count) => {
      @write(count)
      @report(@primary, :primary)
    }
    :write_and_stop(count) => {
      @write(count)
      @report(@primary, :replica)
    }
    :stop => @report(@primary, :replica)
    :stream(to) => {
      if to == @primary { return }

      // A copy is rebuilt to follow a new branch. Otherwise it asks for what comes after its own
      // end, and can't tell if the rest has changed.
      edit machine = @machines[to]
      if machine.branch != source.branch { machine.log.clear() }
      machine.branch = source.branch
      machine.ancestors = source.ancestors
      machine.log.extend(source.log[min(machine.log.size, source.log.size)..])
      @report(to, :replica)
    }
    :lose(count, back_as) => {
      // README.md's "Limits" says what a loss of inherited bytes can hide.
      if count > source.log.size - @inherited { return }
      @machines[@primary].log.truncate(source.log.size - count)
      @rewound.add(source.branch)
      @report(@primary, back_as)
    }
    :promote(index) => {
      edit machine = @machines[index]
      branch = "{@promotions.size + 2}-{machine.name}"
      @promotions.push("{branch}={machine.branch}/{machine.log.size}")
      machine.ancestors.push(replace(edit machine.branch, branch))
      @inherited = machine.log.size
      @primary = index
      @report(index, :primary)
    }
  }
}

// Returns how many copies were vouched for.
fn Cluster.check(self) -> Int {
  survey = Survey(@state, "shop", second(0), 30s)
  failover = Failover(survey)
  primary = @machines[@primary]
  real_log = primary.log
  var vouched_for = 0
  for machine in @machines {
    node = @state.nodes.get(("shop", machine.name)) else continue

    // A copy is believed once it reports only later branches. So one that a second promotion from
    // the rewound branch has passed by may still have the other bytes.
    is_passed_by = machine.branch != primary.branch and not primary.ancestors.has(machine.branch)
    is_believed = is_passed_by and not @rewound.has(machine.branch)
    if is_believed and machine.ancestors.any(branch => @rewound.has(branch)) { continue }

    if survey.status_of(node).health == :healthy {
      expect is_start_of(machine.log, real_log)
      vouched_for += 1
    }

    if failover.verdict() == :safe and failover.candidates[0].member.name == machine.name {
      expect machine.log == real_log
      vouched_for += 1
    }
  }

  vouched_for
}

fn run_steps(steps: [Step]) -> Int {
  var cluster = Cluster {}, vouched_for = 0
  for step in steps {
    cluster.take_step(step)
    vouched_for += cluster.check()
  }

  vouched_for
}

fn draw_steps(seed: u64) -> List<Step> {
  var rng = random.new(seed), steps = List<Step>()
  for _ in 0..30 {
    count: Amount = rng.below(3) + 1
    index: Index = rng.below(3)
    steps.push(match rng.below(12) {
      0..=1 => :write(count)
      2..=3 => :write_and_stop(count)
      4 => :lose(count, Role.all[rng.below(2)])
      5 => :promote(index)
      6 => :stop
      else => :stream(index)
    })
  }

  steps
}

test "no copy is healthy, or safe to promote, with a byte that the primary has lost" (
  steps: List<Step>,
) {
  _ = run_steps(steps)
}

test "the same holds through longer runs, which do vouch for copies" {
  var vouched_for = 0
  for seed in 0..300 { vouched_for += run_steps(draw_steps(u64(seed))) }
  expect vouched_for > 300
}
