test "a position reads back as it was written" {
  text = each("1-a/0", "12-db-3.eu_West/900", "9223372036854775807-a/9223372036854775807")
  expect Position.parse(text) is some(position) and "{position}" == text
}

test "a position needs a generation, a primary and an offset, each in range" {
  expect Position.parse(each("", "900", "1/900", "1-/900", "-a/900", "1-a", "1-a/")) is none
  expect Position.parse(each("0-a/1", "1-a/-1", "1-a/+1", "1-a/9223372036854775808")) is none
}

test "a name is short, and has nothing that could break a line of a reply" {
  expect Name.of("n".repeat(64)) is not none
  expect Name.of("n".repeat(65)) is none
  expect Name.of(each("", "a b", "a\n", "a=b", "a/b", "é")) is none
}
