// Where a node stands against the head of the current history, in bytes.
import ./history { History, Promotion }
import ./position { Offset, Position }
import ./report { Progress }

// `applied` and `kept` count bytes of the current history, so they can be compared with its head.
pub data Standing {
  applied: Offset,
  kept: Offset,       // what the node has in any form, which would survive its promotion
  abandoned: Offset,  // how far it has gone past a branch point, on another history
}

pub spec fn are_connected(history: History, a: Position, b: Position) -> Bool {
  history.root(a.branch) == history.root(b.branch)
}

// Both positions reach this byte, and the same primary wrote it.
pub spec fn both_have(history: History, a: Position, b: Position, byte: Int) -> Bool {
  byte < a.offset
    and byte < b.offset
    and history.writer(a.branch, byte) == history.writer(b.branch, byte)
}

pub spec fn is_part_of(history: History, part: Position, whole: Position) -> Bool {
  every byte in 0..part.offset { both_have(history, part, whole, byte) }
}

// Nothing that the node has written, received or applied lies outside the current history.
pub spec fn is_on_course(history: History, progress: Progress, head: Position) -> Bool {
  is_part_of(history, progress.written, head)
    and is_part_of(history, progress.received, head)
    and is_part_of(history, progress.applied, head)
}

pub spec fn can_be_placed(history: History, progress: Progress, head: Position) -> Bool {
  are_connected(history, progress.written, head)
    and are_connected(history, progress.received, head)
    and are_connected(history, progress.applied, head)
}

pub spec fn has_byte(history: History, progress: Progress, head: Position, byte: Int) -> Bool {
  both_have(history, progress.written, head, byte)
    or both_have(history, progress.received, head, byte)
    or both_have(history, progress.applied, head, byte)
}

// A promotion from somewhere in the current history keeps just the positions up to there.
pub proof fn promotion_cuts_the_history(
  before: History,
  after: History,
  promotion: Promotion,
  head: Position,
  new_head: Position,
  older: Position,
) {
  require after.is_after(before, promotion)
  require are_connected(before, promotion.origin, head)
    and is_part_of(before, promotion.origin, head)
  require new_head.branch == promotion.branch and new_head.offset >= promotion.origin.offset
  require older.branch.generation < promotion.branch.generation
  claim are_connected(after, older, new_head) == are_connected(before, older, head)
  claim is_part_of(after, older, new_head)
    == (is_part_of(before, older, head) and older.offset <= promotion.origin.offset)

  after.keeps_older_logs(before, promotion, older.branch)
  after.keeps_older_logs(before, promotion, promotion.origin.branch)
  prove not both_have(after, older, new_head, promotion.origin.offset)
}

// Returns none if the known history doesn't connect each of the node's positions to the head.
pub fn Standing.measure(history: History, progress: Progress, head: Position) -> Standing? {
  claim (result is not none) == can_be_placed(history, progress, head)
  claim if result is some(found) { found.applied <= found.kept <= head.offset }
  claim if result is some(found) {
    (found.abandoned == 0) == is_on_course(history, progress, head)
  }

  claim if result is some(found) {
    every byte in 0..head.offset {
      (byte < found.applied) == both_have(history, progress.applied, head, byte)
        and (byte < found.kept) == has_byte(history, progress, head, byte)
    }
  }

  written = try history.shared_bytes(progress.written, head)
  received = try history.shared_bytes(progress.received, head)
  applied = try history.shared_bytes(progress.applied, head)
  Standing {
    applied,
    kept: max(max(written, received), applied),
    abandoned: max(
      max(progress.written.offset - written, progress.received.offset - received),
      progress.applied.offset - applied,
    ),
  }
}
