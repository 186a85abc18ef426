// What operators are told about each node: its health, its lag, and what promoting it would lose.
import server/store
import ./dates { Date }
import ./history { History }
import ./pace { CatchUp }
import ./position { Branch, Name, Offset, Position }
import ./report { Progress }
import ./standing { both_have, can_be_placed, has_byte, is_on_course, is_part_of, Standing }
import ./state { Node, State }

// README.md explains each.
pub type Health =
  | rewound
  | stranded
  | silent
  | unknown
  | primary
  | deposed
  | orphaned
  | lagging
  | healthy

pub type MaxLag = Duration where it >= 0s

// `may_be_longer` means that the span starts at a late date.
pub data Span { time: Duration, may_be_longer: Bool }

const no_time = Span { time: 0s, may_be_longer: false }

pub data Figures {
  lag_bytes: Offset,
  lag: Span?,  // none if the clock has been set back to before the lag began
  catch_up: CatchUp,
  loss_bytes: Offset,
  loss: Span,
  stranded_bytes: Offset,
}

// A node that can't be compared with the current history has no figures.
pub data Status { health: Health, figures: Figures? }

// One cluster at one moment.
pub type Survey {
  pub readonly state: read State,
  pub readonly cluster: Name,
  pub readonly history: History,
  pub readonly head: Position?,
  primary: Node?,  // the node that says it's writing the head's branch
  pub readonly now: Moment,
  max_lag: MaxLag,
}
  // So what's claimed of these three below is claimed of the stored rows.
  claim @state.has_history(@cluster, @history)
  claim @state.has_head(@cluster, @head)
  claim @primary
    == if @head is some(head) and @state.has_primary(@cluster, head.branch) {
      @state.nodes.row((@cluster, head.branch.primary))
    } else {
      none
    }

pub inline fn Survey.new(state: State, cluster: Name, now: Moment, max_lag: MaxLag) -> Survey {
  claim identical(result.state, state) and result.cluster == cluster
  claim result.now == now and result.max_lag == max_lag

  head = state.head(cluster)
  primary = if head is some(end) { state.primary_of(cluster, end.branch) } else { none }
  Survey { state, cluster, history: state.history(cluster), head, primary, now, max_lag }
}

pub spec fn Survey.has_position_on_rewound_branch(self, node: Node) -> Bool {
  @state.is_marked_rewound(@cluster, node.progress.written.branch)
    or @state.is_marked_rewound(@cluster, node.progress.received.branch)
    or @state.is_marked_rewound(@cluster, node.progress.applied.branch)
}

pub inline fn Survey.status_of(self, node: Node) -> Status {
  // Every byte that a healthy copy has is in the current history, from the same writer.
  claim if result.health is :healthy {
    @head is some(head) and is_on_course(@history, node.progress, head)
  }

  claim (result.health is :rewound) == node.was_refused_as_rewound
  claim (result.health is :stranded)
    == (not node.was_refused_as_rewound
      and @head is some(head)
      and can_be_placed(@history, node.progress, head)
      and not is_on_course(@history, node.progress, head))

  claim (result.health is :silent)
    == (result.health is not :rewound | :stranded and not (0s <= @now - node.heard_at <= 10s))
  claim if result.health is :orphaned { node.role is :replica }

  // While the cluster is in doubt, nobody is healthy.
  claim if @state.doubts.row(@cluster) is not none {
    result.health is not :healthy and result.figures is none
  }

  // Nor is anyone while the current branch's primary is refused as rewound.
  claim if @head is some(head) and @state.is_marked_rewound(@cluster, head.branch) {
    result.health is not :healthy
  }

  // Nor is a copy with a position on a rewound branch, however many promotions ago.
  claim if @has_position_on_rewound_branch(node) { result.health is not :healthy }

  // Silence never looks like health.
  claim if result.health is :healthy {
    0s <= @now - node.heard_at <= 10s
      and @primary is some(primary)
      and 0s <= @now - primary.heard_at <= 10s
  }

  claim (result.figures is not none)
    == (not node.was_refused_as_rewound
      and @head is some(head)
      and can_be_placed(@history, node.progress, head))

  // A copy that has applied everything shows no lag, however long ago the last write was.
  claim if @head is some(head) and result.figures is some(figures) {
    if is_part_of(@history, head, node.progress.applied) {
      figures.lag_bytes == 0 and figures.lag?.time == 0s
    }
  }

  // It's healthy too, as long as it has nothing else, is on no rewound branch, and both it and the
  // primary are reporting.
  claim if @head is some(head) and @primary is some(primary) and node.role is :replica {
    if not node.was_refused_as_rewound
        and not @has_position_on_rewound_branch(node)
        and can_be_placed(@history, node.progress, head)
        and is_on_course(@history, node.progress, head)
        and is_part_of(@history, head, node.progress.applied)
        and 0s <= @now - node.heard_at <= 10s
        and 0s <= @now - primary.heard_at <= 10s {
      result.health is :healthy
    }
  }

  // The bytes that it's said to lag by are exactly those that it hasn't applied.
  claim if @head is some(head) and result.figures is some(figures) {
    figures.lag_bytes <= head.offset and every byte in 0..head.offset {
      (byte < head.offset - figures.lag_bytes)
        == both_have(@history, node.progress.applied, head, byte)
    }
  }

  // Its lag is the age of the first of those, and is unknown if that would be negative.
  claim if @head is some(head) and result.figures is some(figures) and figures.lag_bytes > 0 {
    first = Position { ..head, offset: head.offset - figures.lag_bytes + 1 }
    @state.date_of(@cluster, @history, first) is some(date)
      and (figures.lag is none) == (date.at > @now)
      and if figures.lag is some(lag) {
        lag.time == @now - date.at and lag.may_be_longer == date.is_late
      }
  }

  // A healthy node is a copy whose lag is known, has no `+` and is within the limit.
  claim if result.health is :healthy {
    node.role is :replica
      and result.figures?.lag is some(lag)
      and not lag.may_be_longer
      and 0s <= lag.time <= @max_lag
  }

  // The bytes that a promotion is said to lose are exactly those that the node doesn't have.
  claim if @head is some(head) and result.figures is some(figures) {
    figures.loss_bytes <= head.offset and every byte in 0..head.offset {
      (byte < head.offset - figures.loss_bytes) == has_byte(@history, node.progress, head, byte)
    }
  }

  if node.was_refused_as_rewound { return Status { health: :rewound, figures: none } }
  figures = @figures_of(node)
  Status { health: @health_of(node, figures), figures }
}

// A copy that went past a branch point on the old history is never called healthy. That's the
// spec's own rule, for each stored branch point on the way to the current branch.
pub proof fn past_a_branch_point_is_not_healthy(
  survey: Survey,
  node: Node,
  promoted: Branch,
  past: Position,
) {
  require past == node.progress.written
    or past == node.progress.received
    or past == node.progress.applied
  require survey.state.origin_of(survey.cluster, promoted) is some(origin)
    and past.branch == origin.branch
    and past.offset > origin.offset
  require survey.head is some(head) and survey.history.descends_from(head.branch, promoted)
  claim if survey.status_of(node) returns found { found.health is not :healthy }

  if survey.head is some(head) and survey.history.origins.get(promoted) is some(origin) {
    survey.history.parts_at_origin(head.branch, promoted)
  }
}

// A copy whose promotion is said to lose nothing has each byte of the current history that anyone
// has reported, on whichever branch.
pub proof fn no_loss_means_nothing_is_lacking(
  survey: Survey,
  node: Node,
  known: Position,
  byte: Offset,
) {
  require survey.state.is_valid()
  require survey.state.has_reached(survey.cluster, known) and byte < known.offset
  claim if survey.status_of(node).figures?.loss_bytes == 0 and survey.head is some(head) {
    if survey.history.writer(known.branch, byte) == survey.history.writer(head.branch, byte) {
      has_byte(survey.history, node.progress, head, byte)
    }
  }
}

// Nothing calls this. It's here for its claim, which covers every state that the store can hold.
pub fn status_never_panics(state: State, cluster: Name, now: Moment, max_lag: MaxLag, node: Node) {
  proved require state.is_valid()
  claim never panics except [
    "deep recursion",
    store.panic_too_many_rows,
    store.panic_key_has_wrong_type,
    store.panic_missing_row,
  ]

  _ = Survey(state, cluster, now, max_lag).status_of(node)
}

inline fn Survey.figures_of(self, node: Node) -> Figures? {
  head = try @head
  found = try Standing.measure(@history, node.progress, head)
  Figures {
    lag_bytes: head.offset - found.applied,
    lag: @lag_after(head, found.applied),
    catch_up: @catch_up(node, head, found),
    loss_bytes: head.offset - found.kept,
    loss: @writes_after(head, found.kept),
    stranded_bytes: found.abandoned,
  }
}

fn Survey.health_of(self, node: Node, measured: Figures?) -> Health {
  if measured is some(known) and known.stranded_bytes > 0 { return :stranded }
  if not node.is_reporting(@now) { return :silent }
  figures = measured else return :unknown
  if node.role is :primary {
    return if @head?.branch == node.progress.written.branch { :primary } else { :deposed }
  }

  if not (@primary is some(primary) and primary.is_reporting(@now)) { return :orphaned }
  lag = figures.lag else return :unknown
  if lag.time > @max_lag { return :lagging }
  if lag.may_be_longer or @is_on_rewound_branch(node) { :unknown } else { :healthy }
}

// Positions there can't show whether it has the original bytes, or ones written in their place.
pub fn Survey.is_on_rewound_branch(self, node: Node) -> Bool {
  claim result == @has_position_on_rewound_branch(node)

  Progress { written, received, applied } = node.progress
  @state.record_for((@cluster, written.branch)).is_marked_rewound
    or @state.record_for((@cluster, received.branch)).is_marked_rewound
    or @state.record_for((@cluster, applied.branch)).is_marked_rewound
}

// How long the oldest byte that hasn't been applied has waited. The age of the last one that has
// been applied would be wrong, since that grows while the primary is idle.
inline fn Survey.lag_after(self, head: Position, applied: Offset) -> Span? {
  if applied == head.offset { return no_time }
  oldest = @date_of(Position { ..head, offset: applied + 1 })
  if oldest.at > @now { return none }
  Span { time: @now - oldest.at, may_be_longer: oldest.is_late }
}

inline fn Survey.catch_up(self, node: Node, head: Position, found: Standing) -> CatchUp {
  if found.abandoned > 0 { return :not_gaining }
  if found.applied == head.offset { return :after(0s) }
  if not node.is_reporting(@now) { return :unknown }
  recent = node.pace else return :unknown

  // Bytes that came to light late may be from before the pace began, so the primary's isn't known.
  start = @history.shared_bytes(recent.baseline.head, head) else return :unknown
  if start < head.offset and @date_of(Position { ..head, offset: start + 1 }).is_late {
    return :unknown
  }

  recent.catch_up(@history, head, head.offset - found.applied)
}

// The time from the first write that isn't kept to the last. It stops growing once a primary dies.
inline fn Survey.writes_after(self, head: Position, kept: Offset) -> Span {
  if kept == head.offset { return no_time }
  first = @date_of(Position { ..head, offset: kept + 1 })
  Span { time: @date_of(head).at - first.at, may_be_longer: first.is_late }
}

inline fn Survey.date_of(self, reached: Position) -> Date {
  @state.date_of(@cluster, @history, reached) else panic("every byte up to the head has a date")
}
