import ./report { Report }
import ./state { State }

pub fn second(n: Int) -> Moment { Moment.from_seconds(n) }

// A report's role and all that follows it, with one position for all three.
pub fn primary(at: Str, promotions: Str = "") -> Text { "primary {at} {at} {at} {promotions}" }

pub fn replica(at: Str, promotions: Str = "") -> Text { "replica {at} {at} {at} {promotions}" }

// A report from the cluster "shop". `rest` is the role and all that follows it.
pub fn report_from(node: Str, sent_at: Moment, rest: Str) -> Report {
  Report.parse("shop {node} {sent_at.ms()} {rest}") else panic("the test's report is malformed")
}

// Records a report that's sent, and arrives, at this second.
pub fn hear(edit state: State, at: Int, node: Str, rest: Str) {
  if state.receive(report_from(node, second(at), rest), second(at)) is some(reason) { fail reason }
}
