test "a report's words are read in order" {
  report = Report.parse("shop b 1500 replica 2-c/20 2-c/30 1-a/10\n") else panic("it's valid")
  expect report.cluster == "shop" and report.node == "b" and report.role == :replica
  expect report.sent_at == Moment.from_ms(1500)
  Progress { written, received, applied } = report.progress
  expect "{written} {received} {applied}" == "2-c/20 2-c/30 1-a/10"
}

test "a report with a missing, extra or bad word isn't read" {
  text = each(
    "",
    "shop b 1500 replica 1-a/1 1-a/1",
    "shop b 1500 replica 1-a/1 1-a/1 1-a/1 1-a/1",
    "shop b 1500 leader 1-a/1 1-a/1 1-a/1",
    "shop b 9223372036854775807 replica 1-a/1 1-a/1 1-a/1",
    "shop b 1500 replica 1 1 1",
  )
  expect Report.parse(text) is none
}
