import ./report { Report }

pub fn second(n: Int) -> Moment { Moment.from_seconds(n) }

// A report from the cluster "shop". `rest` is the role and all that follows it.
pub fn report_from(node: Str, sent_at: Moment, rest: Str) -> Report {
  Report.parse("shop {node} {sent_at.ms()} {rest}") else panic("the test's report is malformed")
}
