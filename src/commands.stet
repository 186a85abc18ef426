// The operators' commands, and the lines that answer them.
import cores
import ./failover { Candidate, Failover }
import ./ledger { Missing, state_of }
import ./position { Branch, Name, Position }
import ./state { Priority, State }
import ./status { Figures, MaxLag, Span, Survey }

pub type Command =
  | clusters
  | status(cluster: Name)
  | history(cluster: Name)
  | date(cluster: Name, reached: Position)
  | failover(cluster: Name)
  | fleet_failover
  | priority(cluster: Name, node: Name, priority: Priority)
  | forget_node(cluster: Name, node: Name)
  | forget_branch(cluster: Name, branch: Branch)
  | forget_cluster(cluster: Name)

pub fn Command.parse(line: [u8]) -> Command? {
  match (try line.utf8()).words().list() {
    ["clusters"] => :clusters
    ["status", cluster] => :status(try Name.of(cluster))
    ["history", cluster] => :history(try Name.of(cluster))
    ["date", cluster, reached] => :date(try Name.of(cluster), try Position.parse(reached))
    ["failover", cluster] => :failover(try Name.of(cluster))
    ["failover"] => :fleet_failover
    ["priority", cluster, node, number] => {
      priority = try Priority.of(try number.parse_digits(10))
      :priority(try Name.of(cluster), try Name.of(node), priority)
    }
    ["forget-node", cluster, node] => :forget_node(try Name.of(cluster), try Name.of(node))
    ["forget-branch", cluster, branch] => {
      :forget_branch(try Name.of(cluster), try Branch.parse(branch))
    }
    ["forget-cluster", cluster] => :forget_cluster(try Name.of(cluster))
    else => none
  }
}

pub fn Command.run(self, operator: Str, max_lag: MaxLag) -> List<Text> {
  match self {
    :clusters => ledger.cluster_names().map(name => "{name}")
    :status(cluster) => status_lines(state_of(cluster), cluster, Clock.now(), max_lag)
    :history(cluster) => history_lines(state_of(cluster), cluster)
    :date(cluster, reached) => [date_line(state_of(cluster), cluster, reached)]
    :failover(cluster) => failover_lines(state_of(cluster), cluster, Clock.now(), max_lag)
    :fleet_failover => {
      // A large fleet takes a while, and reports that went unread meanwhile would look like
      // silence.
      state = ledger.state_of_fleet()
      now = Clock.now()
      cores.compute(() => fleet_lines(state, now, max_lag)) else fail NoAnswer {}
    }
    :priority(cluster, node, priority) => {
      ledger.set_priority(operator, cluster, node, priority)
      []
    }
    :forget_node(cluster, node) => {
      ledger.forget_node(operator, cluster, node)
      []
    }
    :forget_branch(cluster, branch) => {
      ledger.forget_branch(operator, cluster, branch)
      []
    }
    :forget_cluster(cluster) => {
      ledger.forget_cluster(operator, cluster)
      []
    }
  }
}

fn status_lines(state: State, cluster: Name, now: Moment, max_lag: MaxLag) -> List<Text> {
  if not state.has_cluster(cluster) { fail Missing {} }
  survey = Survey(state, cluster, now, max_lag)
  doubt = doubt_text(state, cluster)
  state.nodes.all().under(cluster).map(row => {
    (_, name) = row.key()
    found = survey.status_of(row.value())
    var line = "{name} {found.health.name}"
    if found.health is not :primary and found.figures is some(figures) {
      line.add(" {figures_text(figures)}")
    }

    line + doubt
  })
}

// What a line ends with while its cluster is in doubt.
fn doubt_text(state: State, cluster: Name) -> Text {
  doubt = state.doubts.get(cluster) else return ""
  " refused={doubt.node}:{doubt.reason.name}"
}

fn figures_text(figures: Figures) -> Text {
  loss = loss_text(figures)

  // A stranded copy isn't behind, but somewhere else, so a lag would only mislead.
  if figures.stranded_bytes > 0 { return "stranded_bytes={figures.stranded_bytes} {loss}" }

  lag = figures.lag.map(span_text) else "unknown"
  catch_up = match figures.catch_up {
    :after(time) => seconds_text(time)
    :not_gaining => "never"
    :unknown => "unknown"
  }

  "lag={lag} lag_bytes={figures.lag_bytes} catch_up={catch_up} {loss}"
}

fn loss_text(figures: Figures) -> Text {
  "loss={span_text(figures.loss)} loss_bytes={figures.loss_bytes}"
}

fn span_text(span: Span) -> Text {
  "{seconds_text(span.time)}{if span.may_be_longer { "+" } else { "" }}"
}

fn seconds_text(time: Duration) -> Text { time.float_seconds().to_fixed(3) }

fn history_lines(state: State, cluster: Name) -> List<Text> {
  if not state.has_cluster(cluster) { fail Missing {} }
  current = state.head(cluster)?.branch
  state.branches.all().under(cluster).map(row => {
    (_, branch) = row.key()
    record = row.value()
    origin = record.origin.map(at => "{at}") else "-"
    "{branch} origin={origin} end={record.end} current={current == branch}"
  })
}

fn date_line(state: State, cluster: Name, reached: Position) -> Text {
  date = state.date_of(cluster, state.history(cluster), reached) else fail Missing {}
  if date.is_late { "{date.at} or earlier" } else { "{date.at}" }
}

fn failover_lines(state: State, cluster: Name, now: Moment, max_lag: MaxLag) -> List<Text> {
  if not state.has_cluster(cluster) { fail Missing {} }
  failover = Failover(Survey(state, cluster, now, max_lag))
  var lines: List<Text> = [verdict_line(state, cluster, failover)]
  for candidate in failover.candidates { lines.push(candidate_line(failover, candidate)) }
  for member in failover.excluded() {
    health = member.status.health.name
    lines.push("{member.name} excluded health={health} priority={member.node.priority}")
  }

  lines
}

fn fleet_lines(state: State, now: Moment, max_lag: MaxLag) -> List<Text> {
  state.cluster_names().map(cluster => {
    "{cluster} {verdict_line(state, cluster, Failover(Survey(state, cluster, now, max_lag)))}"
  })
}

fn verdict_line(state: State, cluster: Name, failover: Failover) -> Text {
  best = failover.candidates.first().map(candidate => "{candidate.member.name}") else "-"
  primary = failover.primary.map(found => "{found.name}:{found.state.name}") else "-"
  "{failover.verdict().word} best={best} primary={primary}{doubt_text(state, cluster)}"
}

fn candidate_line(failover: Failover, candidate: Candidate) -> Text {
  stranded = failover.stranded_by(candidate).map(member => "{member.name}")
  strands = if stranded.is_empty() { "-" } else { stranded.join(",") }
  figures = "{loss_text(candidate.figures)} replay_bytes={candidate.replay_bytes()}"
  member = candidate.member
  "{member.name} candidate {figures} strands={strands} priority={member.node.priority}"
}
