// Which copy to promote, whom that would strand, and whether it's safe now.
import ./position { Name, Offset }
import ./state { Node }
import ./status { Figures, Status, Survey }

// A listed node.
pub data Member { name: Name, node: Node, status: Status }

// A copy that may be promoted.
pub data Candidate { name: Name, node: Node, figures: Figures }

pub data Failover {
  members: List<Member>,        // in `status` order
  candidates: List<Candidate>,  // best first
}

pub fn Failover.new(survey: Survey) -> Failover {
  members = survey.state.nodes.all()
    .under(survey.cluster)
    .to_list()
    .map((((_, name), node)) => { Member { name, node, status: survey.status_of(node) } })

  var candidates = members.filter_map(member => member.as_candidate(survey))
  candidates.sort_by(candidate => candidate.rank())  // Ties stay in `status` order.
  Failover { members, candidates }
}

fn Member.as_candidate(self, survey: Survey) -> Candidate? {
  if @node.priority == 0 or survey.head?.branch.primary == @name { return none }
  match @status.health {
    :healthy | :lagging | :orphaned | :unknown => {
      Candidate { name: @name, node: @node, figures: try @status.figures }
    }
    :rewound | :stranded | :silent | :primary | :deposed => none
  }
}

// What it has but hasn't applied.
pub fn Candidate.replay_bytes(self) -> Int { @figures.lag_bytes - @figures.loss_bytes }

// The least is the best.
fn Candidate.rank(self) -> (Offset, Int, Int) {
  (@figures.loss_bytes, -@node.priority, @replay_bytes())
}

// The members that aren't candidates, in `status` order.
pub fn Failover.excluded(self) -> List<Member> {
  @members.filter(member => not @candidates.any(candidate => candidate.name == member.name))
}

// The members that promoting this candidate would leave past the branch point, in `status` order.
pub fn Failover.stranded_by(self, candidate: Candidate) -> List<Member> {
  @members.filter(member => candidate.would_strand(member.status))
}

// Each has the current history from its start and nothing else, so the one that loses less has
// more.
fn Candidate.would_strand(self, other: Status) -> Bool {
  other.health is not :stranded
    and other.figures is some(figures)
    and figures.loss_bytes < @figures.loss_bytes
}
