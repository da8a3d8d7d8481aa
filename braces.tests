fn count_text(expression: Str) -> Text { count(expression).decimal() }

test "neighbors multiply and alternatives add" {
  expect count_text(`rack{1..4}-node{01..16}`) == "64"
  expect count_text(`{a,b{1..3}}-{x,y},z`) == "9"
  expect count_text(`{a,a,}`) == "3"
  expect count_text("plain") == "1"
  expect count_text(`{}`) == "1"
  expect count_text("") == "0"
}

test "a count is exact, however large" {
  expect count_text(`{0..9}`.repeat(50)) == "1" + "0".repeat(50)
  expect count_text(`{a,b}`.repeat(64) + ",c") == "18446744073709551617"
}

expect count(`{a,b`) fails SyntaxError { problem: :unclosed_brace, offset: 0 }
