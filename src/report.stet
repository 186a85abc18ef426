// What a node says about itself.
import ./history { Promotion }
import ./position { Branch, Generation, Name, Position }

pub type Role = primary | replica

// These needn't be in any order. A former primary has written more than it received, and a copy
// that's restored from an archive has applied more.
pub data Progress { written: Position, received: Position, applied: Position }

pub fn Progress.is_on(self, branch: Branch) -> Bool {
  @written.branch == branch or @received.branch == branch or @applied.branch == branch
}

pub data Report {
  cluster: Name,
  node: Name,
  sent_at: Moment,  // by the node's clock, which puts its reports in order and dates nothing
  role: Role,
  progress: Progress,
  promotions: List<Promotion>,
}

// The branch that the node says that it's writing, which is none for a copy.
pub fn Report.branch_as_primary(self) -> Branch? {
  if @role is :primary { @progress.written.branch } else { none }
}

// Whether its WRITTEN is on a branch that's named for the node. A primary's always is, and so is
// that of one which has stopped and reports as a copy.
pub fn Report.is_on_own_branch(self) -> Bool { @progress.written.branch.primary == @node }

// The report shows that this position's branch has got at least that far.
pub spec fn Report.reaches(self, reached: Position) -> Bool {
  reached.is_up_to(@progress.written)
    or reached.is_up_to(@progress.received)
    or reached.is_up_to(@progress.applied)
    or any promotion in @promotions { promotion.reaches(reached) }
}

pub spec fn Report.names(self, branch: Branch) -> Bool { @reaches(Position { branch, offset: 0 }) }

// The branch of each position and promotion, so one may come more than once.
pub fn Report.branches(self) -> List<Branch> {
  claim every branch: Branch { result.has(branch) == @names(branch) }

  Progress { written, received, applied } = @progress
  var branches: List<Branch> = [written.branch, received.branch, applied.branch]
  for promotion in @promotions { branches.extend([promotion.branch, promotion.origin.branch]) }
  branches
}

// The highest that the report names.
pub fn Report.generation(self) -> Generation {
  claim any branch: Branch { @names(branch) and branch.generation == result }
  claim every branch: Branch {
    if @names(branch) { branch.generation <= result }
  }

  @branches().map(branch => branch.generation).max() else panic("a report has three positions")
}

pub spec fn Report.has_origin(self, branch: Branch, origin: Position) -> Bool {
  any promotion in @promotions { promotion.branch == branch and promotion.origin == origin }
}

// Reads "CLUSTER NODE UNIX_MS ROLE WRITTEN RECEIVED APPLIED [PROMOTION...]".
pub fn Report.parse(bytes: [u8]) -> Report? {
  words = (try bytes.utf8()).words().list()
  [cluster, node, sent_ms, role, written, received, applied, ..] = words[..] else return none
  var promotions = List<Promotion>()
  for word in words[7..] { promotions.push(try Promotion.parse(word)) }

  report = Report {
    cluster: try Name.of(cluster),
    node: try Name.of(node),
    sent_at: try Moment.checked_from_ms(try sent_ms.to_int()),
    role: try Role.from_name(role),
    progress: Progress {
      written: try Position.parse(written),
      received: try Position.parse(received),
      applied: try Position.parse(applied),
    },
    promotions,
  }

  // If two primaries wrote on one branch, its offsets would stand for two different logs.
  if report.role is :primary and not report.is_on_own_branch() { return none }

  report
}
