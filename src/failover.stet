// Which copy to promote, whom that would strand, and whether it's safe now.
import ./history { Promotion }
import ./position { Name, Offset, Position }
import ./report { Progress }
import ./standing { can_be_placed, has_byte, is_on_course, promotion_cuts_the_history }
import ./state { max_silence, Node }
import ./status { Figures, Status, Survey }

// A primary counts as writing for this long after its branch last grew, whoever told of that.
const writing_period = 10s

// README.md explains each.
pub type PrimaryState = rewound | stopped | writing | lost

// The node in the current branch's name, which needn't be listed.
pub data Primary { name: Name, state: PrimaryState }

// README.md explains each.
pub table Verdict | word: Str {
  no_candidate    | "none"
  hold            | "hold"
  wait            | "wait"
  safe            | "safe"
  risky           | "risky"
}

// A listed node.
pub data Member { name: Name, node: Node, status: Status }

// A member that may be promoted, and so is known to have figures.
pub data Candidate { member: Member, figures: Figures, is_on_rewound_branch: Bool }

pub data Failover {
  primary: Primary?,            // none if no branch is current
  members: List<Member>,        // in `status` order
  candidates: List<Candidate>,  // best first
}

pub fn Failover.new(survey: Survey) -> Failover {
  // The members are just the listed nodes, each as `status` judges it.
  claim every member in result.members {
    listed_node(survey, member.name) == member.node
      and member.status == survey.status_of(member.node)
  }

  claim every member in result.members { member.is_measured(survey) }
  claim every name: Name {
    if listed_node(survey, name) is not none {
      any member in result.members { member.name == name }
    }
  }

  // The candidates are just the eligible members, in order of rank.
  claim every candidate in result.candidates {
    result.members.has(candidate.member)
      and candidate.member.is_eligible(survey)
      and candidate.member.status.figures == candidate.figures
  }

  claim every member in result.members {
    if member.is_eligible(survey) {
      any candidate in result.candidates { candidate.member == member }
    }
  }

  claim every j in 0..result.candidates.size {
    every i in 0..j { not result.candidates[j].outranks(result.candidates[i]) }
  }

  // So no priority puts a candidate above one that loses less.
  claim every j in 0..result.candidates.size {
    every i in 0..j {
      result.candidates[i].figures.loss_bytes <= result.candidates[j].figures.loss_bytes
    }
  }

  // A stranded, silent or rewound node is never a candidate.
  claim every candidate in result.candidates {
    survey.head is some(head)
      and is_on_course(survey.history, candidate.member.node.progress, head)
      and 0s <= survey.now - candidate.member.node.heard_at <= 10s
      and not candidate.member.node.was_refused_as_rewound
  }

  claim every candidate in result.candidates {
    candidate.is_on_rewound_branch == survey.has_position_on_rewound_branch(candidate.member.node)
  }

  claim result.primary?.name == survey.head?.branch.primary
  claim if survey.head is some(head) {
    (result.primary?.state == :stopped) == has_stopped(survey, head)
      and (result.primary?.state == :rewound)
        == survey.state.is_marked_rewound(survey.cluster, head.branch)
  }

  // A node that's being heard as the current branch's primary is never lost, whatever else its
  // report says, and even if the clock has been set back since.
  claim if survey.head is some(head) and listed_node(survey, head.branch.primary) is some(node) {
    if node.role is :primary
        and node.progress.written.branch == head.branch
        and survey.now - node.heard_at <= 10s {
      result.primary?.state != :lost
    }
  }

  members = survey.state.nodes.all().under(survey.cluster).to_list().map(row => {
    ((_, name), node) = row
    Member { name, node, status: survey.status_of(node) }
  })

  var candidates = members.filter_map(member => member.as_candidate(survey))
  candidates.sort_by(candidate => candidate.rank())  // Ties stay in `status` order.
  primary = survey.head.map(head => {
    Primary { name: head.branch.primary, state: primary_state(survey, head) }
  })

  Failover { primary, members, candidates }
}

fn primary_state(survey: Survey, head: Position) -> PrimaryState {
  if survey.state.record_for((survey.cluster, head.branch)).is_marked_rewound { return :rewound }
  if survey.state.nodes.get((survey.cluster, head.branch.primary)) is some(node) {
    // If the clock has been set back, a report from the future may have come just now.
    if node.is_writing(head.branch) and survey.now - node.heard_at <= max_silence {
      return :writing
    }

    if survey.status_of(node).health is :orphaned and node.progress.written == head {
      return :stopped
    }
  }

  date = survey.state.date_of(survey.cluster, survey.history, head) else return :lost
  if 0s <= survey.now - date.at <= writing_period { :writing } else { :lost }
}

pub fn Failover.verdict(self) -> Verdict {
  best = @candidates.first() else return :no_candidate
  state = @primary?.state
  if state == :writing { return :hold }

  can_fetch_more = @stranded_by(best).any(member => member.status.health is not :silent)
  if state != :rewound and can_fetch_more { return :wait }
  if state == :stopped and not best.is_on_rewound_branch { :safe } else { :risky }
}

fn Member.as_candidate(self, survey: Survey) -> Candidate? {
  if @node.priority == 0 or survey.head?.branch.primary == @name { return none }
  match @status.health {
    :healthy | :lagging | :orphaned | :unknown => {
      figures = try @status.figures
      is_on_rewound_branch = survey.is_on_rewound_branch(@node)
      Candidate { member: self, figures, is_on_rewound_branch }
    }
    :rewound | :stranded | :silent | :primary | :deposed => none
  }
}

// What it has but hasn't applied.
pub fn Candidate.replay_bytes(self) -> Int { @figures.lag_bytes - @figures.loss_bytes }

// The least is the best.
fn Candidate.rank(self) -> (Offset, Int, Int) {
  (@figures.loss_bytes, -@member.node.priority, @replay_bytes())
}

// The members that aren't candidates, in `status` order.
pub fn Failover.excluded(self) -> List<Member> {
  @members.filter(member => not @candidates.any(candidate => candidate.member.name == member.name))
}

// The members that promoting this candidate would leave past the branch point, in `status` order.
pub fn Failover.stranded_by(self, candidate: Candidate) -> List<Member> {
  @members.filter(member => candidate.would_strand(member.status))
}

// Each has the current history from its start and nothing else, so the one that loses less has
// more.
fn Candidate.would_strand(self, other: Status) -> Bool {
  other.health is not :stranded
    and other.figures is some(figures)
    and figures.loss_bytes < @figures.loss_bytes
}

// ## Terms for the claims

spec fn listed_node(survey: Survey, name: Name) -> Node? {
  survey.state.nodes.row((survey.cluster, name))
}

// The head's own primary is still reporting, as a copy that wrote up to the head and has no more.
spec fn has_stopped(survey: Survey, head: Position) -> Bool {
  listed_node(survey, head.branch.primary) is some(node)
    and node.role is :replica
    and 0s <= survey.now - node.heard_at <= 10s
    and node.progress.written == head
    and can_be_placed(survey.history, node.progress, head)
    and is_on_course(survey.history, node.progress, head)
    and not node.was_refused_as_rewound
    and not survey.state.is_marked_rewound(survey.cluster, head.branch)
}

// The node has all of the current history but this many bytes at its end.
spec fn is_loss_of(survey: Survey, node: Node, loss_bytes: Int) -> Bool {
  survey.head is some(head) and loss_bytes <= head.offset and every byte in 0..head.offset {
    (byte < head.offset - loss_bytes) == has_byte(survey.history, node.progress, head, byte)
  }
}

// The part of `status_of`'s claims that a failover goes by.
spec fn Member.is_measured(self, survey: Survey) -> Bool {
  head = survey.head else return @status.figures is none
  if @node.was_refused_as_rewound or not can_be_placed(survey.history, @node.progress, head) {
    return @status.figures is none
  }

  @status.figures is some(figures)
    and is_loss_of(survey, @node, figures.loss_bytes)
    and (@status.health is :stranded) == not is_on_course(survey.history, @node.progress, head)
    and if @status.health is :silent { not (0s <= survey.now - @node.heard_at <= 10s) }
}

spec fn Member.is_eligible(self, survey: Survey) -> Bool {
  @status.health is :healthy | :lagging | :orphaned | :unknown
    and @status.figures is not none
    and @node.priority > 0
    and survey.head?.branch.primary != @name
}

spec fn Candidate.outranks(self, other: Candidate) -> Bool {
  (own, theirs) = (@figures, other.figures)
  if own.loss_bytes != theirs.loss_bytes { return own.loss_bytes < theirs.loss_bytes }
  (own_priority, their_priority) = (@member.node.priority, other.member.node.priority)
  if own_priority != their_priority { return own_priority > their_priority }
  own.lag_bytes - own.loss_bytes < theirs.lag_bytes - theirs.loss_bytes
}

// ## When it's safe

// A failover is safe just when the primary is still reporting that it has stopped, and the best
// candidate has every byte up to the head and no position on a rewound branch.
pub proof fn safe_means_stopped_and_level(survey: Survey) {
  claim if Failover(survey) returns failover {
    (failover.verdict() is :safe)
      == (survey.head is some(head)
        and has_stopped(survey, head)
        and failover.candidates.first() is some(best)
        and not survey.has_position_on_rewound_branch(best.member.node)
        and every byte in 0..head.offset {
          has_byte(survey.history, best.member.node.progress, head, byte)
        })
  }

  // A stopped primary has the last byte, so a candidate that lacks any would strand it, and waits.
  if survey.head is some(head) and listed_node(survey, head.branch.primary) is some(node) {
    prove if has_stopped(survey, head) and head.offset > 0 {
      has_byte(survey.history, node.progress, head, head.offset - 1)
    }
  }
}

// When it's safe, the best candidate has each byte of the current history that anyone has reported,
// on whichever branch.
pub proof fn safe_means_nothing_is_lacking(survey: Survey, known: Position, byte: Offset) {
  require survey.state.is_valid()
  require survey.state.has_reached(survey.cluster, known) and byte < known.offset
  claim if Failover(survey) returns failover
      and failover.verdict() is :safe
      and survey.head is some(head) {
    if survey.history.writer(known.branch, byte) == survey.history.writer(head.branch, byte) {
      failover.candidates.first() is some(best)
        and has_byte(survey.history, best.member.node.progress, head, byte)
    }
  }
}

// ## Whom a promotion strands

spec fn furthest_offset(progress: Progress) -> Int {
  max(max(progress.written.offset, progress.received.offset), progress.applied.offset)
}

// A node that has nothing but the current history has all of it up to its furthest position.
proof fn loss_is_from_the_furthest(survey: Survey, node: Node, head: Position, loss_bytes: Offset) {
  require survey.head == head and is_on_course(survey.history, node.progress, head)
  require is_loss_of(survey, node, loss_bytes)
  claim head.offset - loss_bytes == furthest_offset(node.progress)
}

// A candidate strands exactly the nodes that `status` would newly call stranded, if it were
// promoted at the furthest of its positions. `after` is the cluster once that promotion is current,
// however much it has written since.
pub proof fn strands_is_what_status_would_say(
  before: Survey,
  after: Survey,
  candidate: Candidate,
  promotion: Promotion,
  member: Member,
) {
  spec own = candidate.member.node.progress
  spec theirs = member.node.progress

  require promotion.origin == own.written
    or promotion.origin == own.received
    or promotion.origin == own.applied
  require promotion.origin.offset == furthest_offset(own)
  require theirs.written.branch.generation < promotion.branch.generation
    and theirs.received.branch.generation < promotion.branch.generation
    and theirs.applied.branch.generation < promotion.branch.generation
  require after.history.is_after(before.history, promotion)
  require after.head is some(new_head)
    and new_head.branch == promotion.branch
    and new_head.offset >= promotion.origin.offset

  claim if Failover(before) returns failover and after.status_of(member.node) returns later {
    if failover.candidates.has(candidate) and failover.members.has(member) {
      failover.stranded_by(candidate).has(member)
        == (later.health is :stranded and member.status.health is not :stranded)
    }
  }

  if Failover(before) returns failover
      and failover.candidates.has(candidate)
      and failover.members.has(member) {
    prove member.is_measured(before)
    if before.head is some(head) and after.head is some(new_head) {
      loss_is_from_the_furthest(before, candidate.member.node, head, candidate.figures.loss_bytes)
      promotion_cuts_the_history(
        before.history, after.history, promotion, head, new_head, theirs.written,
      )
      promotion_cuts_the_history(
        before.history, after.history, promotion, head, new_head, theirs.received,
      )
      promotion_cuts_the_history(
        before.history, after.history, promotion, head, new_head, theirs.applied,
      )
      if member.status.health is not :stranded and member.status.figures is some(figures) {
        loss_is_from_the_furthest(before, member.node, head, figures.loss_bytes)
      }
    }
  }
}
