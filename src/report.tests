test "a report's words are read in order" {
  report = Report.parse("shop b 1500 replica 2-c/20 2-c/30 1-a/10\n") else panic("it's valid")
  expect report.cluster == "shop" and report.node == "b" and report.role == :replica
  expect report.sent_at == Moment.from_ms(1500)
  Progress { written, received, applied } = report.progress
  expect "{written} {received} {applied}" == "2-c/20 2-c/30 1-a/10"
}

test "a report with a missing, extra or bad word isn't read" {
  text = each(
    "",
    "shop b 1500 replica 1-a/1 1-a/1",
    "shop b 1500 replica 1-a/1 1-a/1 1-a/1 1-a/1",
    "shop b 1500 leader 1-a/1 1-a/1 1-a/1",
    "shop b 9223372036854775807 replica 1-a/1 1-a/1 1-a/1",
    "shop b 1500 replica 1 1 1",
  )
  expect Report.parse(text) is none
}

test "a report may end with promotions" {
  report =
    Report.parse("shop c 1 primary 3-c/9 2-b/8 2-b/8 2-b=1-a/5 3-c=2-b/8") else panic("it's valid")
  expect report.promotions.map(promotion => "{promotion.origin}") == ["1-a/5", "2-b/8"]
}

test "a primary can only write on a branch of its own" {
  expect Report.parse("shop b 1 primary 1-a/9 1-a/8 1-a/8") is none
}
