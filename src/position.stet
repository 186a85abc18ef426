// The names of clusters, nodes and branches, and positions in a log.
import bytes { Bytes }

pub type Name = Text where is_name(it)

// A count of bytes from the very start of the log, which carries on across promotions.
pub type Offset = Int where it >= 0

pub type Generation = Int where it >= 1

// The part of a log that one primary wrote, as in "2-bravo". Two copies that are promoted at once
// may pick the same generation, so it takes the primary's name to tell their branches apart.
pub data Branch { generation: Generation, primary: Name }

// The first `offset` bytes of the log as `branch` has it, as in "2-bravo/900". Positions have no
// order, since equal offsets on different branches may stand for different bytes.
pub data Position { branch: Branch, offset: Offset }

pub Branch is Bytes, Ordered
pub Position is Bytes

pub Branch is Shown {
  fn text(self) -> Text { "{@generation}-{@primary}" }
}

pub Position is Shown {
  fn text(self) -> Text { "{@branch}/{@offset}" }
}

pub spec fn Position.is_up_to(self, end: Position) -> Bool {
  @branch == end.branch and @offset <= end.offset
}

fn is_name(text: Str) -> Bool {
  1 <= text.size <= 64
    and text.bytes.all(c => c is 'a'..='z' | 'A'..='Z' | '0'..='9' | '-' | '_' | '.')
}

pub fn Branch.parse(text: Str) -> Branch? {
  (generation, primary) = text.cut('-')
  Branch {
    generation: try Generation.of(try generation.parse_digits(10)),
    primary: try Name.of(try primary),
  }
}

pub fn Position.parse(text: Str) -> Position? {
  (branch, offset) = text.cut('/')
  Position {
    branch: try Branch.parse(branch),
    offset: try Offset.of(try (try offset).parse_digits(10)),
  }
}
