// A cluster's branching history, which is the only way to compare positions on different branches.
import ./position { Branch, Offset, Position }

// `branch` has the log up to `origin`, and its own bytes from there on.
pub data Promotion { branch: Branch, origin: Position }
  where origin.branch.generation < branch.generation

pub spec fn Promotion.reaches(self, reached: Position) -> Bool {
  (reached.branch == @branch or reached.branch == @origin.branch)
    and reached.offset <= @origin.offset
}

// Reads text such as "2-bravo=1-alpha/500".
pub fn Promotion.parse(text: Str) -> Promotion? {
  (branch_text, origin_text) = text.cut('=')
  branch = try Branch.parse(branch_text)
  origin = try Position.parse(try origin_text)
  if origin.branch.generation >= branch.generation { return none }
  Promotion { branch, origin }
}

// A branch has no origin if it's the cluster's first, or if nobody has reported its promotion yet.
pub type History { pub readonly origins: Map<Branch, Position> }
  // So no branch is its own ancestor.
  claim every branch, origin in @origins { origin.branch.generation < branch.generation }

pub fn History.new(promotions: [Promotion]) -> History {
  claim every promotion in promotions { result.origins.has(promotion.branch) }
  claim every branch, origin in result.origins {
    any promotion in promotions { promotion.branch == branch and promotion.origin == origin }
  }

  var history = History { origins: Map() }
  for promotion in promotions { history.origins[promotion.branch] = promotion.origin }
  history
}

// The branch whose primary wrote the byte at this index, in the log as `branch` has it. Two logs
// have the same byte at an index only if it has the same writer.
pub spec fn History.writer(self, branch: Branch, byte: Int) -> Branch {
  decreases branch.generation
  claim result == branch or result.generation < branch.generation

  origin = @origins.get(branch) else return branch
  if byte >= origin.offset { branch } else { @writer(origin.branch, byte) }
}

// The oldest ancestor of `branch` that's known.
pub spec fn History.root(self, branch: Branch) -> Branch {
  decreases branch.generation
  claim result == branch or result.generation < branch.generation

  origin = @origins.get(branch) else return branch
  @root(origin.branch)
}

pub spec fn History.descends_from(self, branch: Branch, ancestor: Branch) -> Bool {
  decreases branch.generation
  claim if result { ancestor.generation <= branch.generation }

  if branch == ancestor { return true }
  origin = @origins.get(branch) else return false
  @descends_from(origin.branch, ancestor)
}

// From a branch point on, no descendant has a byte that the old branch has.
pub proof fn History.parts_at_origin(self, branch: Branch, ancestor: Branch) {
  decreases branch.generation
  claim if @descends_from(branch, ancestor) and @origins.get(ancestor) is some(origin) {
    @writer(branch, origin.offset).generation >= ancestor.generation
  }

  if @origins.get(branch) is some(origin) { @parts_at_origin(origin.branch, ancestor) }
}

// It has this branch point, and otherwise just those of `before`.
pub spec fn History.is_after(self, before: History, promotion: Promotion) -> Bool {
  every branch: Branch {
    @origins.get(branch)
      == if branch == promotion.branch { promotion.origin } else { before.origins.get(branch) }
  }
}

pub proof fn History.keeps_older_logs(self, before: History, promotion: Promotion, older: Branch) {
  decreases older.generation
  require @is_after(before, promotion) and older.generation < promotion.branch.generation
  claim @root(older) == before.root(older)
  claim every byte: Int { @writer(older, byte) == before.writer(older, byte) }

  if @origins.get(older) is some(origin) { @keeps_older_logs(before, promotion, origin.branch) }
}

// Returns how many bytes two positions have in common, or none if no known promotions connect them.
pub fn History.shared_bytes(self, a: Position, b: Position) -> Offset? {
  claim terminates
  decreases a.branch.generation + b.branch.generation
  claim (result is none) == (@root(a.branch) != @root(b.branch))
  claim if result is some(size) { size <= a.offset and size <= b.offset }

  // Of the bytes that both have, just those that one primary wrote count as shared.
  claim if result is some(size) {
    every byte in 0..min(a.offset, b.offset) {
      (byte < size) == (@writer(a.branch, byte) == @writer(b.branch, byte))
    }
  }

  if a.branch == b.branch { return min(a.offset, b.offset) }
  if a.branch.generation >= b.branch.generation {
    // allow(deep-input): each call moves to a parent, and a cluster has at most 1,000 branches.
    @shared_bytes(try @inherited_part(a), b)
  } else {
    @shared_bytes(a, try @inherited_part(b))
  }
}

// Returns the position's own branch, and each ancestor that has all of the position too.
pub fn History.branches_holding(self, held: Position) -> List<Branch> {
  claim result.first() == held.branch

  var branches: List<Branch> = [held.branch], branch = held.branch
  while @origins.get(branch) is some(origin) and held.offset <= origin.offset {
    branch = origin.branch
    branches.push(branch)
  }

  branches
}

// The part of a position that its branch took over from its parent.
fn History.inherited_part(self, whole: Position) -> Position? {
  origin = try @origins.get(whole.branch)
  Position { branch: origin.branch, offset: min(whole.offset, origin.offset) }
}
