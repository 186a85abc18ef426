// Runs a small cluster whose nodes hold real logs, in which every byte is different. The collector
// hears only their positions, and has to say what comparing the logs themselves says.
import random
import ./failover { Failover, PrimaryState, Verdict }
import ./helpers { primary, report_from, second }
import ./position { Branch, Name }
import ./report { Report }
import ./state { Doubt, Priority, Refusal, State }
import ./status { Figures, Health, Survey }

type Who = a | b | c
type Amount = Int where 1 <= it <= 3

// How many of its latest promotions a report tells of.
table Telling | count: Int {
  everything  | 1_000_000
  the_latest  | 1
  no_history  | 0
}

type Mistake = fast_clock | slow_clock | two_branch_points | short_log

type Step =
  | write(Who, Amount)
  | stream(from: Who, to: Who, count: Amount)
  | apply(Who, Amount)
  | promote(Who)
  | promote_rival(Who)
  | rebuild(from: Who, to: Who)
  | report(Who, Telling)
  | report_as_copy(Who)  // a primary steps down for just this report
  | misreport(Who, Telling, Mistake)
  | delay_report(Who, Telling)
  | deliver(nth_latest: Amount)  // a report that was delayed, or that has arrived before
  | pause(Amount)
  | set_priority(Who, Priority)
  | forget(Who)
  | forget_branch(nth_newest: Amount)  // of the lines that the collector knows
  | forget_cluster

data Line { generation: Int, primary: Who }

fn Line.text(self) -> Text { "{@generation}-{@primary.name}" }

fn Line.branch(self) -> Branch { Branch.parse(@text()) else panic("it's valid") }

const first_line = Line { generation: 1, primary: :a }

data Fork { line: Line, parent: Line, log: List<Int> }

type Machine {
  is_primary: Bool = false,
  log: List<Int> = [],
  applied: Int = 0,
  line: Line = first_line,
  forks: List<Frozen<Fork>> = [],
}

// `machine` has just the forks that the report tells of.
data Datagram { who: Who, sent_at: Int, machine: Machine, has_conflict: Bool = false }

data Heard { datagram: Datagram, at: Int, has_rewound_since: Bool = false }

// What the reports have said.
type Knowledge {
  heard: Map<Who, Heard> = Map(),
  stamps: Map<Who, Int> = Map(),  // each node's latest, which no forgetting removes
  priorities: Map<Who, Int> = Map(),
  parents: Map<Line, Line> = Map(),
  logs: Map<Line, List<Int>> = Map(),  // the longest on each line
  written: Map<Line, Int> = Map(),     // the most that each line's own node has said that it wrote
  lost: Set<Line> = Set(),
  rewound: Set<Line> = Set(),
  doubt: Doubt? = none,
  first_heard: Map<(Line, Int), Int> = Map(),  // the second at which a line first had a byte
  watched: Set<(Line, Int)> = Set(),  // the bytes that appeared on a line while it was watched
}

type World {
  machines: List<Machine> = [Machine { is_primary: true }, Machine {}, Machine {}],
  now: Int = 0,
  written_at: List<Int> = [],  // the second at which each byte was really written
  newest_lines: List<Line> = [first_line],
  sent: List<Datagram> = [],
  known: Knowledge = Knowledge {},
  // each health, refusal, verdict, primary's state and answer to a drop that has come up
  outcomes: Set<Text> = Set(),
}

fn common_size(a: [Int], b: [Int]) -> Int {
  var size = 0
  while size < a.size and size < b.size and a[size] == b[size] { size += 1 }
  size
}

fn Who.node_name(self) -> Name { Name.of(@name) else panic("it's valid") }

// ## The cluster

fn World.take_step(edit self, edit state: State, step: Step) {
  @now += 1
  match step {
    :write(who, count) => {
      edit machine = @machines[Int(who)]
      if not machine.is_primary { return }
      for i in 0..count { machine.log.push(@written_at.size + i) }
      machine.applied = machine.log.size
      @written_at.grow_by(count, @now)
    }
    :stream(from, to, count) => {
      source = @machines[Int(from)]
      target = @machines[Int(to)]
      if target.is_primary or common_size(source.log, target.log) < target.log.size { return }
      log = copy source.log.first_items(target.log.size + count)
      @machines[Int(to)] = Machine { ..source, is_primary: false, log, applied: target.applied }
    }
    :apply(who, count) => {
      edit machine = @machines[Int(who)]
      machine.applied = min(machine.applied + count, machine.log.size)
    }
    :promote(who) => {
      generation = @newest_lines[0].generation + 1
      @newest_lines.clear()
      @promote(Line { generation, primary: who })
    }
    :promote_rival(who) => {
      line = Line { ..@newest_lines[0], primary: who }
      is_behind = @machines[Int(who)].line.generation < line.generation
      if is_behind and not @newest_lines.has(line) { @promote(line) }
    }
    :rebuild(from, to) => @machines[Int(to)] = Machine { ..@machines[Int(from)], is_primary: false }
    :report(who, telling) => @deliver(edit state, @send(who, telling))
    :report_as_copy(who) => {
      was_primary = replace(edit @machines[Int(who)].is_primary, false)
      @deliver(edit state, @send(who, :everything))
      @machines[Int(who)].is_primary = was_primary
    }
    :misreport(who, telling, mistake) => @deliver(edit state, @mistaken(who, telling, mistake))
    :delay_report(who, telling) => _ = @send(who, telling)
    :deliver(nth_latest) => if @sent.get(@sent.size - nth_latest) is some(datagram) {
      @deliver(edit state, datagram)
    }
    :pause(count) => @now += count.pow(3)
    :set_priority(who, priority) => {
      is_listed = @known.heard.has(who)
      if is_listed { @known.priorities[who] = priority }
      expect state.set_priority("shop", who.node_name(), priority) == is_listed
    }
    :forget(who) => {
      was_known = @known.forget(who)
      expect state.knows_node("shop", who.node_name()) == was_known
      if was_known { state.forget_node("shop", who.node_name(), second(@now)) }
    }
    :forget_branch(nth_newest) => {
      lines = @known.logs.keys().sorted_by(line => -line.generation)
      line = lines.get(nth_newest - 1) else first_line
      was_dropped = @known.drop(line)
      expect state.forget_branch("shop", line.branch()) == was_dropped
      @outcomes.add(if was_dropped { "dropped" } else { "not dropped" })
    }
    :forget_cluster => {
      expect state.forget_cluster("shop", second(@now)) == not @known.logs.is_empty()
      @known = Knowledge { stamps: @known.stamps }
    }
  }
}

fn World.promote(edit self, line: Line) {
  @newest_lines.push(line)
  edit machine = @machines[Int(line.primary)]
  machine.forks.push(Frozen.of(Fork { line, parent: machine.line, log: machine.log }))
  machine.line = line
  machine.is_primary = true
  machine.applied = machine.log.size
}

fn World.datagram(self, who: Who, telling: Telling) -> Datagram {
  machine = @machines[Int(who)]
  forks = copy machine.forks.last_items(telling.count)
  Datagram { who, sent_at: @now, machine: Machine { ..machine, forks } }
}

fn World.send(edit self, who: Who, telling: Telling) -> Datagram {
  datagram = @datagram(who, telling)
  @sent.push(datagram)
  datagram
}

// Returns a true report if this node can't make that mistake now.
fn World.mistaken(self, who: Who, telling: Telling, mistake: Mistake) -> Datagram {
  var datagram = @datagram(who, telling)
  machine = @machines[Int(who)]
  match mistake {
    :fast_clock => datagram.sent_at += 11
    :slow_clock => datagram.sent_at -= 11
    :two_branch_points => datagram.has_conflict = machine.line != first_line
    :short_log => {
      if machine.line.primary == who
          and @known.written.get(machine.line) is some(size)
          and size > 0 {
        datagram.machine.log.truncate(size - 1)
        datagram.machine.applied = datagram.machine.log.size
      }
    }
  }

  datagram
}

fn Datagram.report(self) -> Report {
  role = if @machine.is_primary { "primary" } else { "replica" }
  end = "{@machine.line.text()}/{@machine.log.size}"
  applied = "{@machine.line.text()}/{@machine.applied}"
  var forks = @machine.forks.map(fork => "{fork.line.text()}={fork.parent.text()}/{fork.log.size}")
  if @has_conflict {
    forks += [0, 1].map(point => "{@machine.line.text()}=1-a/{point}")
  }

  report_from(@who.name, second(@sent_at), "{role} {applied} {end} {applied} {forks.join(" ")}")
}

fn World.deliver(edit self, edit state: State, datagram: Datagram) {
  refusal = @known.refusal(datagram, @now)
  expect state.receive(datagram.report(), second(@now)) == refusal
  if refusal is some(reason) {
    @known.learn_refusal(datagram, reason)
    @outcomes.add("error {reason.name}")
  } else {
    @known.learn(datagram, @now)
  }
}

// ## What the collector should know

fn Knowledge.refusal(self, datagram: Datagram, now: Int) -> Refusal? {
  Datagram { who, sent_at, machine, has_conflict } = datagram
  if (now - sent_at).abs() > 10 { return :clock }
  if @stamps.get(who) is some(stamp) and sent_at <= stamp { return :stale }
  if has_conflict { return :conflict }
  if machine.is_primary and machine.log.size < (@written.get(machine.line) else 0) {
    return :rewound
  }

  var lines = Set.of(@logs.keys() + [machine.line])
  for fork in machine.forks { lines.extend([fork.line, fork.parent]) }
  if lines.size > 1_000 { return :full }
  if machine.is_primary and @rewound.has(machine.line) { :rewound } else { none }
}

fn Knowledge.learn(edit self, datagram: Datagram, now: Int) {
  machine = datagram.machine
  for fork in machine.forks {
    for line in [fork.parent, fork.line] { @learn_log(line, fork.log, now, from_primary: false) }
    @parents[fork.line] = fork.parent
  }

  @learn_log(machine.line, machine.log, now, from_primary: machine.is_primary)
  if machine.line.primary == datagram.who {
    // A report's WRITTEN is what the machine has applied.
    said = @written.get(machine.line) else 0
    is_replaced = @logs.any((line, _) => line.generation > machine.line.generation)
    if machine.applied < said and not is_replaced { @rewound.add(machine.line) }
    @written[machine.line] = max(said, machine.applied)
  }

  @heard[datagram.who] = Heard { datagram, at: now }
  @stamps[datagram.who] = datagram.sent_at
  if not machine.is_primary { @give_way(datagram.who) }
  if @doubt is some(doubt) and machine.line.generation >= doubt.generation { @doubt = none }
}

fn Knowledge.learn_refusal(edit self, datagram: Datagram, reason: Refusal) {
  if reason is :stale { return }
  if reason is :rewound {
    @rewound.add(datagram.machine.line)
    if edit @heard.get(datagram.who) is some(last) { last.has_rewound_since = true }
  }

  generation = datagram.machine.line.generation
  if (@doubt?.generation else @generation()) is some(highest) and generation > highest {
    @doubt = Doubt { node: datagram.who.node_name(), reason, generation }
  }
}

// Returns whether there was anything to forget.
fn Knowledge.forget(edit self, who: Who) -> Bool {
  was_refused = @doubt?.node == who.node_name() or @rewound.any(line => line.primary == who)
  if not (@heard.has(who) or was_refused) { return false }
  _ = @heard.swap_remove(who)
  _ = @priorities.swap_remove(who)
  @rewound.retain(line => line.primary != who)
  if @doubt?.node == who.node_name() { @doubt = none }
  @give_way(who)
  true
}

// Returns whether the line could be dropped. If it has lost or is rewound, it stays so.
fn Knowledge.drop(edit self, line: Line) -> Bool {
  is_needed = @logs.size == 1
    or @heard.any((_, last) => last.datagram.machine.line == line)
    or @parents.any((_, parent) => parent == line)
  if not @logs.has(line) or is_needed { return false }
  _ = @logs.swap_remove(line)
  _ = @parents.swap_remove(line)
  _ = @written.swap_remove(line)
  @first_heard.retain((key, _) => key.0 != line)
  @watched.retain(key => key.0 != line)
  true
}

// The node has reported as a copy, or has been forgotten.
fn Knowledge.give_way(edit self, who: Who) {
  rivals = @rivals()
  if rivals.any(line => line.primary != who and @says_it_writes(line)) {
    @lost.extend(rivals.filter(line => line.primary == who))
  }
}

fn Knowledge.learn_log(edit self, line: Line, log: [Int], now: Int, from_primary: Bool) {
  is_watched = @is_watched(line, now, from_primary)
  edit longest = @logs.get_or_insert(line, [])
  for i in longest.size..log.size {
    longest.push(log[i])
    @first_heard[(line, log[i])] = now
    if is_watched { @watched.add((line, log[i])) }
  }
}

// The line itself, and then each ancestor that's known.
fn Knowledge.lineage(self, line: Line) -> List<Line> {
  var lines: List<Line> = [line]
  while @parents.get(lines[lines.size - 1]) is some(parent) { lines.push(parent) }
  lines
}

fn Knowledge.says_it_writes(self, line: Line) -> Bool {
  @heard.get(line.primary)?.datagram.machine is some(machine)
    and machine.is_primary
    and machine.line == line
    and not @rewound.has(line)
}

fn Knowledge.is_heard(self, who: Who, now: Int) -> Bool {
  @heard.get(who) is some(last) and now - last.at <= 10
}

// Its primary was heard just now, either writing it, or before a promotion that it now tells of.
fn Knowledge.is_watched(self, line: Line, now: Int, from_primary: Bool) -> Bool {
  last = @heard.get(line.primary) else return false
  is_before = @parents.has(line) and last.datagram.machine.line.generation < line.generation
  @is_heard(line.primary, now) and (@says_it_writes(line) or (from_primary and is_before))
}

fn Knowledge.generation(self) -> Int? { @logs.map((line, _) => line.generation).max() }

fn Knowledge.rivals(self) -> List<Line> {
  highest = @generation()
  @logs.keys().filter(line => line.generation == highest and not @lost.has(line))
}

fn Knowledge.current_line(self) -> Line? {
  if @doubt is not none { return none }
  var lines = @rivals()
  if lines.size > 1 { lines.retain(line => @says_it_writes(line)) }
  if lines.size == 1 { lines[0] } else { none }
}

fn Knowledge.priority_of(self, who: Who) -> Int { @priorities.get(who) else 50 }

fn Knowledge.log_of(self, line: Line) -> List<Int> { @logs.get(line) else panic("it's known") }

fn Knowledge.second_of(self, current: Line, index: Int) -> Int {
  byte = @log_of(current)[index]
  seconds = @lineage(current).filter_map(line => @first_heard.get((line, byte)))
  seconds.min() else panic("the current line has it")
}

fn Knowledge.was_watched(self, current: Line, index: Int) -> Bool {
  byte = @log_of(current)[index]
  @lineage(current).any(line => @watched.has((line, byte)))
}

// ## Comparing

const max_lag = 5

fn World.compare_with(edit self, state: State) {
  survey = Survey(state, "shop", second(@now), max_lag * 1s)
  expect state.nodes.count_under("shop") == @known.heard.size
  expect state.doubts.get("shop") == @known.doubt
  expect Map.of(state.branches.all().under("shop").to_list(), row => (row.0.1, Int(row.1.end)))
    == Map.of_pairs(@known.logs.map((line, log) => (line.branch(), log.size)))
  current = @known.current_line()
  expect state.head("shop").map(head => "{head.branch}") == current.map(line => line.text())
  for who, last in @known.heard {
    node = state.nodes.get(("shop", who.node_name())) else panic("it's known")
    expect node.priority == @known.priority_of(who)
    found = survey.status_of(node)
    machine = last.datagram.machine
    if last.has_rewound_since {
      expect found.health == :rewound and found.figures is none
    } else if current is some(line)
        and @known.lineage(line).last() == @known.lineage(machine.line).last() {
      figures = found.figures else panic("the known promotions connect it to the head")
      @check_figures(machine, line, figures)
      expect found.health == @health_of(who, machine, line)
    } else {
      expect found.figures is none
      expect found.health == if @known.is_heard(who, @now) { :unknown } else { :silent }
    }

    @outcomes.add(found.health.name)
  }

  @check_failover(state, Failover(survey))
}

fn World.check_figures(self, machine: Machine, current: Line, figures: Figures) {
  log = @known.log_of(current)
  end = log.size
  kept = common_size(machine.log, log)
  applied = common_size(machine.log[..machine.applied], log)
  lag = if applied == end { 0 } else { @now - @known.second_of(current, applied) }
  loss = if kept == end {
    0
  } else {
    @known.second_of(current, end - 1) - @known.second_of(current, kept)
  }

  expect figures.lag_bytes == end - applied and figures.loss_bytes == end - kept
  expect figures.stranded_bytes == machine.log.size - kept

  // Thinning may move a date back by 5% of its age, so times are exact only up to 20 seconds.
  drift = (lag / 20) * 1s
  expect figures.lag is some(shown) and 0s <= shown.time - lag * 1s <= drift
  expect (figures.loss.time - loss * 1s).abs() <= if kept == end { 0s } else { drift }
  expect figures.loss.time >= 0s

  @check_plus(current, applied, figures.lag?.may_be_longer == true)
  @check_plus(current, kept, figures.loss.may_be_longer)
}

// Checks whether a time that starts at this byte should have a `+`.
fn World.check_plus(self, current: Line, index: Int, has_plus: Bool) {
  byte = @known.log_of(current).get(index) else {
    expect not has_plus
    return
  }

  heard_at = @known.second_of(current, index)
  if not @known.was_watched(current, index) {
    expect has_plus
  } else if @now - heard_at <= 3_600 {
    expect not has_plus
  }

  // Without one, the date is off by at most a silence and a delay of 10 seconds each.
  if not has_plus { expect heard_at - @written_at[byte] <= 20 }
}

// README.md's table, for a node that can be compared with the current history.
fn World.health_of(self, who: Who, machine: Machine, current: Line) -> Health {
  log = @known.log_of(current)
  if common_size(machine.log, log) < machine.log.size { return :stranded }
  if not @known.is_heard(who, @now) { return :silent }
  if machine.is_primary {
    return if machine.line == current { :primary } else { :deposed }
  }

  if not (@known.says_it_writes(current) and @known.is_heard(current.primary, @now)) {
    return :orphaned
  }

  within_limit: Health = if @known.rewound.has(machine.line) { :unknown } else { :healthy }
  if machine.applied == log.size { return within_limit }
  if @now - @known.second_of(current, machine.applied) > max_lag { return :lagging }
  if @known.was_watched(current, machine.applied) { within_limit } else { :unknown }
}

// ## Choosing a copy to promote

fn Knowledge.machine_of(self, who: Who) -> Machine {
  @heard.get(who)?.datagram.machine else panic("it's listed")
}

// Returns none for a node that isn't listed, or that has no figures.
fn World.measured_health(self, who: Who, current: Line) -> Health? {
  last = try @known.heard.get(who)
  machine = last.datagram.machine
  if last.has_rewound_since { return none }
  if @known.lineage(current).last() != @known.lineage(machine.line).last() { return none }
  @health_of(who, machine, current)
}

fn World.candidates(self, current: Line) -> List<Who> {
  Who.all
    .filter(who => {
      @measured_health(who, current) is some(:healthy | :lagging | :orphaned | :unknown)
        and who != current.primary
        and @known.priority_of(who) != 0
    })
    .sorted_by(who => {
      machine = @known.machine_of(who)
      lacking = @known.log_of(current).count(byte => not machine.log.has(byte))
      (lacking, 100 - @known.priority_of(who), machine.log.size - machine.applied, Int(who))
    })
}

fn World.stranded_by(self, candidate: Who, current: Line) -> List<Who> {
  kept = @known.machine_of(candidate).log
  Who.all.filter(who => {
    @measured_health(who, current) is some(health)
      and health != :stranded
      and @known.machine_of(who).log.any(byte => not kept.has(byte))
  })
}

// Promotes the candidate in a copy of the state, and returns whom `status` newly calls stranded.
fn World.stranded_by_promoting(self, state: State, candidate: Who) -> List<Name> {
  machine = @known.machine_of(candidate)
  line = Line { generation: @newest_lines[0].generation + 1, primary: candidate }
  end = "{line.text()}/{machine.log.size}"
  rest = primary("{end}", "{line.text()}={machine.line.text()}/{machine.log.size}")
  var after = copy state
  expect after.receive(report_from(candidate.name, second(@now + 1), rest), second(@now)) is none
  Who.all
    .map(who => who.node_name())
    .filter(name => @is_called_stranded(after, name) and not @is_called_stranded(state, name))
}

fn World.is_called_stranded(self, state: State, name: Name) -> Bool {
  node = state.nodes.get(("shop", name)) else return false
  Survey(state, "shop", second(@now), max_lag * 1s).status_of(node).health == :stranded
}

fn World.primary_state(self, current: Line) -> PrimaryState {
  if @known.rewound.has(current) { return :rewound }
  health = @measured_health(current.primary, current)
  end = @known.log_of(current).size
  if health == :orphaned {
    machine = @known.machine_of(current.primary)

    // That's its WRITTEN.
    if machine.line == current and machine.applied == end { return :stopped }
  }

  has_grown = end > 0 and @now - @known.second_of(current, end - 1) <= 10
  is_heard_writing = @known.says_it_writes(current) and @known.is_heard(current.primary, @now)
  if is_heard_writing or has_grown { :writing } else { :lost }
}

fn World.verdict(self) -> Verdict {
  current = @known.current_line() else return :no_candidate
  best = @candidates(current).first() else return :no_candidate
  has_source = @stranded_by(best, current).any(who => @known.is_heard(who, @now))
  match (@primary_state(current), has_source) {
    (:writing, _) => :hold
    (:stopped | :lost, true) => :wait
    (:stopped, false) if @known.rewound.has(@known.machine_of(best).line) => :risky
    (:stopped, false) => :safe
    (:rewound, _) | (:lost, false) => :risky
  }
}

fn node_names(nodes: [Who]) -> List<Name> { nodes.map(who => who.node_name()) }

fn World.check_failover(edit self, state: State, failover: Failover) {
  current = @known.current_line()
  candidates = current.map(line => @candidates(line)) else []
  excluded = Who.all.filter(who => @known.heard.has(who) and not candidates.has(who))
  expect failover.candidates.map(candidate => candidate.member.name) == node_names(candidates)
  expect failover.excluded().map(member => member.name) == node_names(excluded)

  expect failover.primary?.name == current.map(line => line.primary.node_name())
  expect failover.primary?.state == current.map(line => @primary_state(line))
  expect failover.verdict() == @verdict()
  @outcomes.add("verdict {@verdict().name}")

  line = current else return
  @outcomes.add("primary {@primary_state(line).name}")
  for i, who in candidates {
    machine = @known.machine_of(who)
    @check_figures(machine, line, failover.candidates[i].figures)
    expect failover.candidates[i].replay_bytes() == machine.log.size - machine.applied
    stranded = failover.stranded_by(failover.candidates[i]).map(member => member.name)
    expect stranded == node_names(@stranded_by(who, line))
    expect stranded == @stranded_by_promoting(state, who)
  }
}

// ## Runs

// Returns the outcomes that came up.
fn run_steps(steps: [Step]) -> Set<Text> {
  var world = World {}, state = State()

  // The clusters on either side of this one have nothing to do with it.
  for cluster in ["sho", "shop2"] {
    text = "{cluster} a 0 primary 2-a/9 1-a/9 1-a/9 2-a=1-a/1"
    expect state.receive(Report.parse(text) else panic("it's valid"), second(0)) is none
  }

  for step in steps + Who.all.map(who => Step.report(who, :everything)) {
    world.take_step(edit state, step)
    world.compare_with(state)
  }

  world.outcomes
}

fn draw_priority(edit rng: random.Rng) -> Priority {
  choices: List<Priority> = [0, 1, 50, 100]
  choices[rng.below(choices.size)]
}

fn draw_steps(seed: u64, size: Int) -> List<Step> {
  var rng = random.new(seed), steps = List<Step>()
  for _ in 0..size {
    who = Who.all[rng.below(3)]
    other = Who.all[rng.below(3)]
    count: Amount = rng.below(3) + 1
    telling = Telling.all[rng.below(3)]
    steps.push(match rng.below(120) {
      0..=3 => :promote(who)
      4..=7 => :promote_rival(who)
      8..=11 => :rebuild(who, other)
      12..=26 => :write(who, count)
      27..=44 => :stream(who, other, count)
      45..=53 => :apply(who, count)
      54..=57 => :delay_report(who, telling)
      58..=63 => :deliver(count)
      64..=66 => :pause(count)
      67..=69 => :forget(who)
      70 => :forget_cluster
      100..=107 => :misreport(who, telling, Mistake.all[rng.below(Mistake.all.size)])
      108..=113 => :set_priority(who, draw_priority(edit rng))
      114..=119 => :forget_branch(count)
      else => :report(who, telling)
    })
  }

  steps
}

// The collector hears nothing while roles change, and then hears each node, in any order.
fn draw_outages(seed: u64, count: Int) -> List<Step> {
  var rng = random.new(seed), steps = List<Step>()
  for _ in 0..count {
    var nodes = copy Who.all[..]
    for _ in 0..rng.below(5) {
      rng.shuffle(edit nodes)
      if rng.below(2) == 0 { steps.push(:promote(nodes[0])) }
      steps.extend([:write(nodes[0], 1), :rebuild(nodes[0], nodes[1])])
    }

    steps.push(:pause(3))
    rng.shuffle(edit nodes)
    for who in nodes { steps.push(:report(who, Telling.all[rng.below(3)])) }
  }

  steps
}

// The nodes contest one generation, and no later promotion settles it.
fn draw_contest(seed: u64, size: Int) -> List<Step> {
  var rng = random.new(seed)
  var steps: List<Step> = [:promote(:a)]
  for _ in 0..size {
    who = Who.all[rng.below(3)]
    steps.push(match rng.below(22) {
      0..=4 => :promote_rival(who)
      5..=6 => :rebuild(Who.all[rng.below(3)], who)
      7..=9 => :report_as_copy(who)
      10 => :forget(who)
      11 => :write(who, 1)
      20..=21 => :misreport(who, :everything, Mistake.all[rng.below(Mistake.all.size)])
      else => :report(who, :everything)
    })
  }

  steps
}

// The copies follow one primary, which steps down and carries on, and now and then is replaced.
fn draw_switchovers(seed: u64, size: Int) -> List<Step> {
  var rng = random.new(seed), steps = List<Step>(), primary = Who.a
  for _ in 0..size {
    who = Who.all[rng.below(3)]
    count: Amount = rng.below(3) + 1
    step: Step = match rng.below(30) {
      0 => :promote(who)
      1..=3 => :write(primary, count)
      4..=11 => :stream(primary, who, count)
      12..=13 => :apply(who, count)
      14 => :pause(count)
      15..=16 => :set_priority(who, draw_priority(edit rng))
      17..=25 => :report_as_copy(who)
      else => :report(who, :everything)
    }

    if step is :promote(_) { primary = who }
    steps.push(step)
  }

  steps
}

// Now and then a line's nodes are forgotten, so that it can be dropped before they report it again.
fn with_drops(steps: [Step], seed: u64) -> List<Step> {
  var rng = random.new(seed), mixed = List<Step>()
  for step in steps {
    mixed.push(step)
    if rng.below(6) > 0 { continue }
    for who in Who.all {
      if rng.below(2) == 0 { mixed.push(:forget(who)) }
    }

    nth_newest: Amount = rng.below(3) + 1
    mixed.push(:forget_branch(nth_newest))
  }

  mixed
}

// The steps are repeated, so that even a short list builds a deep history.
test "every figure and health agrees with the logs themselves" (steps: List<Step>) {
  _ = run_steps(steps + steps + steps)
}

test "the same holds through long runs in which promotions are rare" (seed: u64) {
  _ = run_steps(draw_steps(seed, 80))
}

test "those runs reach every health, verdict and primary's state, and each way to refuse a late or mistaken report" {
  var outcomes = Set<Text>()
  for seed in 0..200 { outcomes.add_all(run_steps(draw_steps(u64(seed), 80))) }
  expect outcomes == Set.of(
    Health.all.map(health => "{health.name}")
      + Verdict.all.map(verdict => "verdict {verdict.name}")
      + PrimaryState.all.map(state => "primary {state.name}")
      + ["error clock", "error stale", "error conflict", "error rewound"]
      + ["dropped", "not dropped"]
  )
}

test "no byte looks younger than it is after nodes are promoted and rebuilt unheard" (seed: u64) {
  _ = run_steps(draw_outages(seed, 8))
}

test "a rival that has lost is never current, whatever the rivals do next" (seed: u64) {
  _ = run_steps(draw_contest(seed, 40))
}

test "each verdict agrees with the logs while primaries step down" (seed: u64) {
  _ = run_steps(draw_switchovers(seed, 60))
}

test "everything goes by the lines that remain, while some are dropped and come back" (seed: u64) {
  for steps in [draw_steps(seed, 50), draw_contest(seed, 40)] {
    _ = run_steps(with_drops(steps, seed +% 1))
  }
}

test "a forgotten primary's late report doesn't take its branch back" {
  steps: List<Step> = [
    :delay_report(:a, :everything),
    :write(:a, 1),
    :report(:a, :everything),
    :forget(:a),
    :deliver(2),
  ]
  expect run_steps(steps).has("error stale")
}
