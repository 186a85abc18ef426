// When each byte of each branch was first reported. This is what turns bytes into seconds.
import server/store
import ./position { Branch, Name, Offset }

// `is_late` means that the primary wasn't reporting just before, so the bytes may be much older.
pub data Date { at: Moment, is_late: Bool }

// A mark dates a branch's bytes from its offset up to the next mark's. An idle branch adds none.
pub type Dates { marks: store.Table<(Name, Branch, Offset), Date> = store.Table() }

pub Dates is store.Tables

pub fn Dates.new() -> Dates { Dates {} }

// Dates the bytes that have just appeared on a branch, which used to end at `start`.
pub fn Dates.add(edit self, cluster: Name, branch: Branch, start: Offset, date: Date) {
  // Later bytes never get an earlier date, even if the clock has been set back.
  at = @of_byte(cluster, branch, start).map(previous => max(previous.at, date.at)) else date.at
  @marks.insert((cluster, branch, start), Date { ..date, at })
}

// The caller has to know that the branch has reached this byte, since the last mark has no end.
pub fn Dates.of_byte(self, cluster: Name, branch: Branch, byte: Offset) -> Date? {
  var earlier = @marks.all().under((cluster, branch)).through((cluster, branch, byte)).reversed()
  (try earlier.next()).value()
}
