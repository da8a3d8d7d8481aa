fn values(text: Str) -> Text {
  range = Range.parse(text)
  var out = ""
  for index in 0..range.size() {
    if index > 0 { out.add(" ") }
    range.write(index, edit out)
  }

  out
}

test "a range goes up or down, and includes both ends" {
  expect values("8..11") == "8 9 10 11"
  expect values("3..1") == "3 2 1"
  expect values("5..5") == "5"
  expect values("-2..1") == "-2 -1 0 1"
  expect values("x..z") == "x y z"
  expect values("C..A") == "C B A"
}

test "a step never passes the end, and its sign is ignored" {
  expect values("1..10..3") == "1 4 7 10"
  expect values("1..9..3") == "1 4 7"
  expect values("10..1..4") == "10 6 2"
  expect values("10..1..-4") == "10 6 2"
  expect values("1..2..50") == "1"
  expect values("a..e..2") == "a c e"
}

test "a leading zero on either end pads every number to the longer end" {
  expect values("08..11") == "08 09 10 11"
  expect values("8..011") == "008 009 010 011"
  expect values("09..100..91") == "009 100"
  expect values("0..10..5") == "0 5 10"
  expect values("00..10..5") == "00 05 10"
  expect values("-01..1") == "-01 000 001"
  expect values("0000000000000000000001..2") == "0000000000000000000001 0000000000000000000002"
}

test "the widest range doesn't overflow" {
  widest = Range.parse("999999999999999999..-999999999999999999")
  expect widest.size() == 1_999_999_999_999_999_999
  expect widest.value(widest.size() - 1) == -999_999_999_999_999_999
}

test "anything else is refused" {
  text =
    each("", "1", "1..", "..1", "1...3", "1..2..3..4", "a..3", "A..z", "aa..zz", "1 ..2", "-..1")
  expect Range.parse(text) fails :not_a_range
}

expect Range.parse("1..5..0") fails :zero_step
expect Range.parse("1..1000000000000000000") fails :number_too_large
expect Range.parse("-99999999999999999999..1") fails :number_too_large

test "a range is written as it was read" {
  text = each("1..4", "01..16", "10..0..5", "-03..003", "a..f")
  expect Range.parse(text).written() == `{` + text + `}`
}

test "a pattern is three values in a row, or four numbers with a larger step" {
  expect ["1..3", "a..c", "10..40..10"].all(text => Range.parse(text).is_pattern())
  expect not ["1..2", "a..b", "10..30..10", "a..z..2"].any(text => Range.parse(text).is_pattern())
}
