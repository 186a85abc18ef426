// How fast a copy has been gaining on the head, and so when it should catch up.
import ./history { History }
import ./position { Offset, Position }

// The pace is measured over one to two of these, or over less if reports are missing.
const window = 5s

// What a copy had applied when one of its reports arrived, and where the head was then.
pub data Sample { at: Moment, applied: Position, head: Position }

pub data Pace { baseline: Sample, next_baseline: Sample, latest: Sample }

// `not_gaining` means that the copy never catches up if nothing changes.
pub type CatchUp = after(Duration) | not_gaining | unknown

// A sample as counts of bytes in the current history.
data Reading { applied: Offset, backlog: Offset }

pub fn Pace.new(first: Sample) -> Pace {
  Pace { baseline: first, next_baseline: first, latest: first }
}

pub fn Pace.with_sample(self, latest: Sample) -> Pace {
  var pace = Pace { ..self, latest }
  if latest.at - @next_baseline.at >= window {
    pace = Pace { baseline: @next_baseline, next_baseline: latest, latest }
  }

  // How far the copy got over a longer time says nothing about how fast it's going now.
  samples = [pace.baseline, @next_baseline, @latest]
  pace.baseline = samples.first_where(sample => latest.at - sample.at <= window * 2) else latest
  pace
}

// Estimates how long the copy needs to clear `backlog` bytes while the primary goes on writing.
pub fn Pace.catch_up(self, history: History, head: Position, backlog: Offset) -> CatchUp {
  first = @baseline.reading(history, head) else return :unknown
  last = @latest.reading(history, head) else return :unknown
  elapsed_ms = (@latest.at - @baseline.at).ms()
  if elapsed_ms <= 0 or last.applied < first.applied { return :unknown }

  // A copy that was level when it last reported has no gap to close but the writes since then.
  was_level = last.backlog == 0
  gain = if was_level { last.applied - first.applied } else { first.backlog - last.backlog }
  if gain <= 0 {
    return if was_level { :unknown } else { :not_gaining }
  }

  // This overflows only if it would take millions of years.
  ms = backlog.mul_div(elapsed_ms, gain, :ceiling) else return :not_gaining
  :after(Duration.from_ms(ms))
}

// Returns none if the sample is from a history that has since been abandoned, or if the copy was
// stranded then.
fn Sample.reading(self, history: History, current: Position) -> Reading? {
  if history.shared_bytes(@applied, current) != @applied.offset { return none }
  if history.shared_bytes(@head, current) != @head.offset { return none }
  Reading { applied: @applied.offset, backlog: try Offset.of(@head.offset - @applied.offset) }
}
