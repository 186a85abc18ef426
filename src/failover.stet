// Which copy to promote, whom that would strand, and whether it's safe now.
import ./position { Name, Offset, Position }
import ./state { Node }
import ./status { Figures, Status, Survey }

// A primary counts as writing for this long after its branch last grew, whoever told of that.
const writing_period = 10s

// README.md explains each.
pub type PrimaryState = rewound | stopped | writing | lost

// The node in the current branch's name, which needn't be listed.
pub data Primary { name: Name, state: PrimaryState }

// README.md explains each.
pub table Verdict | word: Str {
  no_candidate    | "none"
  hold            | "hold"
  wait            | "wait"
  safe            | "safe"
  risky           | "risky"
}

// A listed node.
pub data Member { name: Name, node: Node, status: Status }

// A copy that may be promoted.
pub data Candidate { name: Name, node: Node, figures: Figures }

pub data Failover {
  primary: Primary?,            // none if no branch is current
  members: List<Member>,        // in `status` order
  candidates: List<Candidate>,  // best first
}

pub fn Failover.new(survey: Survey) -> Failover {
  members = survey.state.nodes.all()
    .under(survey.cluster)
    .to_list()
    .map((((_, name), node)) => { Member { name, node, status: survey.status_of(node) } })

  var candidates = members.filter_map(member => member.as_candidate(survey))
  candidates.sort_by(candidate => candidate.rank())  // Ties stay in `status` order.
  primary = survey.head.map(head => {
    Primary { name: head.branch.primary, state: primary_state(survey, head) }
  })

  Failover { primary, members, candidates }
}

fn primary_state(survey: Survey, head: Position) -> PrimaryState {
  if survey.state.is_marked_rewound(survey.cluster, head.branch) { return :rewound }
  if survey.state.nodes.get((survey.cluster, head.branch.primary)) is some(node) {
    health = survey.status_of(node).health
    if health is :orphaned and node.progress.written == head { return :stopped }
    if health is :primary { return :writing }
  }

  date = survey.state.date_of(survey.cluster, survey.history, head) else return :lost
  if 0s <= survey.now - date.at <= writing_period { :writing } else { :lost }
}

pub fn Failover.verdict(self) -> Verdict {
  best = @candidates.first() else return :no_candidate
  state = @primary?.state
  if state == :writing { return :hold }

  can_fetch_more = @stranded_by(best).any(member => member.status.health is not :silent)
  if state != :rewound and can_fetch_more { return :wait }
  if state == :stopped { :safe } else { :risky }
}

fn Member.as_candidate(self, survey: Survey) -> Candidate? {
  if @node.priority == 0 or survey.head?.branch.primary == @name { return none }
  match @status.health {
    :healthy | :lagging | :orphaned | :unknown => {
      Candidate { name: @name, node: @node, figures: try @status.figures }
    }
    :rewound | :stranded | :silent | :primary | :deposed => none
  }
}

// What it has but hasn't applied.
pub fn Candidate.replay_bytes(self) -> Int { @figures.lag_bytes - @figures.loss_bytes }

// The least is the best.
fn Candidate.rank(self) -> (Offset, Int, Int) {
  (@figures.loss_bytes, -@node.priority, @replay_bytes())
}

// The members that aren't candidates, in `status` order.
pub fn Failover.excluded(self) -> List<Member> {
  @members.filter(member => not @candidates.any(candidate => candidate.name == member.name))
}

// The members that promoting this candidate would leave past the branch point, in `status` order.
pub fn Failover.stranded_by(self, candidate: Candidate) -> List<Member> {
  @members.filter(member => candidate.would_strand(member.status))
}

// Each has the current history from its start and nothing else, so the one that loses less has
// more.
fn Candidate.would_strand(self, other: Status) -> Bool {
  other.health is not :stranded
    and other.figures is some(figures)
    and figures.loss_bytes < @figures.loss_bytes
}
