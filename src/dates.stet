// When each byte of each branch was first reported. This is what turns bytes into seconds.
import server/store
import ./position { Branch, Name, Offset }

// Thinning moves a date by at most one part in this many of its age.
const precision = 20

// A branch is thinned each time that it has gained this many marks.
const thinning_interval = 64

// Thinning leaves `is_late` exact for this long. If it always did, a primary that keeps going
// silent would add marks without end.
const exact_lateness_period = 1h

// `is_late` means that the primary wasn't reporting just before, so the bytes may be much older.
pub data Date { at: Moment, is_late: Bool }

// A mark dates a branch's bytes from its offset up to the next mark's. An idle branch adds none.
pub data Mark {
  date: Date,
  serial: Int,  // counts the branch's marks, including those that have been dropped
}

pub type Dates { pub readonly marks: store.Table<(Name, Branch, Offset), Mark> = store.Table() }

pub Dates is store.Tables

pub fn Dates.new() -> Dates { Dates {} }

// The last mark has no end, so one at the very start dates all of a branch's bytes.
pub spec fn Dates.has_first_mark(self, cluster: Name, branch: Branch) -> Bool {
  @marks.row((cluster, branch, 0)) is not none
}

pub spec fn Dates.keeps_first_marks(self, before: Dates) -> Bool {
  every cluster: Name, branch: Branch {
    if before.has_first_mark(cluster, branch) { @has_first_mark(cluster, branch) }
  }
}

// Dates the bytes that have just appeared on a branch, which used to end at `start`.
pub fn Dates.add(edit self, cluster: Name, branch: Branch, start: Offset, date: Date) {
  claim @keeps_first_marks(old self)
  claim if start == 0 { @has_first_mark(cluster, branch) }

  var mark = Mark { date, serial: 1 }
  if @mark_of(cluster, branch, start) is some(previous) {
    mark.serial = previous.serial + 1

    // Later bytes never get an earlier date, even if the clock has been set back.
    mark.date.at = max(previous.date.at, date.at)
  }

  @marks.insert((cluster, branch, start), mark)
  if mark.serial % thinning_interval == 0 { @thin(cluster, branch, date.at) }
}

// The caller has to know that the branch has reached this byte, since the last mark has no end.
pub fn Dates.of_byte(self, cluster: Name, branch: Branch, byte: Offset) -> Date? {
  claim if @has_first_mark(cluster, branch) { result is not none }

  @mark_of(cluster, branch, byte)?.date
}

fn Dates.mark_of(self, cluster: Name, branch: Branch, byte: Offset) -> Mark? {
  claim if @has_first_mark(cluster, branch) { result is not none }

  var earlier = @marks.all().under((cluster, branch)).through((cluster, branch, byte)).reversed()
  proof first_mark_is_in_range(cluster, branch, byte)
  (try earlier.next()).value()
}

// This branch has no marks, and every other has just those that it had.
pub spec fn Dates.is_without(self, before: Dates, cluster: Name, branch: Branch) -> Bool {
  every key: MarkKey {
    @marks.row(key)
      == if key.0 == cluster and key.1 == branch { none } else { before.marks.row(key) }
  }
}

pub fn Dates.forget_branch(edit self, cluster: Name, branch: Branch) {
  claim @is_without(old self, cluster, branch)

  _ = @marks.remove_range(:under((cluster, branch)))
}

pub fn Dates.forget_cluster(edit self, cluster: Name) { _ = @marks.remove_range(:under(cluster)) }

// Keeps fewer marks the older they are, so their number grows with the logarithm of the branch's
// age. A dropped mark's bytes take the date of the mark before, so no copy's lag gets smaller.
pub fn Dates.thin(edit self, cluster: Name, branch: Branch, now: Moment) {
  claim @keeps_first_marks(old self)

  marks = @marks.all().under((cluster, branch)).to_list()
  (_, first) = marks.first() else return
  var kept = first.date
  for i in 1..marks.size - 1 {
    (key, mark) = marks[i]
    proof key_is_of_branch(marks[0].0, cluster, branch)
    proof key_is_of_branch(key, cluster, branch)

    // This mark may already stand for dropped ones, whose dates went up to the next mark's.
    if kept.can_replace(mark.date, marks[i + 1].1.date.at, now) {
      @marks.remove(key)
    } else {
      kept = mark.date
    }
  }
}

// Whether this date may be given to bytes that were first reported from `later` up to `until`.
fn Date.can_replace(self, later: Date, until: Moment, now: Moment) -> Bool {
  age = now - until
  (until - @at) * precision <= age
    and (@is_late == later.is_late or (@is_late and age > exact_lateness_period))
}

// ## Lemmas about the marks' keys

type MarkKey = (Name, Branch, Offset)

spec fn prefix(parts: store.Prefix<MarkKey>) -> store.Prefix<MarkKey> { parts }

proof fn first_mark_is_in_range(cluster: Name, branch: Branch, byte: Offset) {
  claim prefix((cluster, branch)).covers((cluster, branch, 0))
  claim if byte == 0 { prefix((cluster, branch, byte)).covers((cluster, branch, 0)) }
  claim if byte > 0 {
    prefix((cluster, branch, byte)).follows((cluster, branch, 0))
  }
}

proof fn key_is_of_branch(key: MarkKey, cluster: Name, branch: Branch) {
  claim if prefix((cluster, branch)).covers(key) { key.0 == cluster and key.1 == branch }
}
