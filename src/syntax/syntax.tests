test "the whole expression is one group" {
  expect tokenize("a,b") == [:open, :text("a"), :comma, :text("b"), :close]
  expect tokenize(`{a,}`) == [:open, :open, :text("a"), :comma, :close, :close]
  expect tokenize(`n{1..4}`) == [:open, :text("n"), :range(Range.parse("1..4")), :close]
}

test "no names and the empty name are told apart" {
  expect tokenize("").is_empty()
  expect tokenize(`{}`) == [:open, :close]
}

test "a backslash makes any character plain text" {
  character = each(`{`, `}`, ",", `\`, "n", "é")
  expect tokenize(`\` + character) == [:open, :text(character), :close]
}

test "a character's escaped size is the size of what's written for it" {
  for char in `{},\ a.é東`.chars {
    expect escaped_char_size(char) == escape_special("{char}").size
  }
}

test "two dots beside a comma are text, as in a shell" {
  expect tokenize("1..3,7") == [:open, :text("1..3"), :comma, :text("7"), :close]
}

test "a mistake is reported with its place" {
  expect tokenize(`a{b,{c,d}`) fails SyntaxError { problem: :unclosed_brace, offset: 1 }
  expect tokenize(`a{1..3`) fails SyntaxError { problem: :unclosed_brace, offset: 1 }
  expect tokenize(`{a,b\}`) fails SyntaxError { problem: :unclosed_brace, offset: 0 }
  expect tokenize(`{a,b}}`) fails SyntaxError { problem: :unopened_brace, offset: 5 }
  expect tokenize(`é\`) fails SyntaxError { problem: :trailing_backslash, offset: 2 }
  expect tokenize(`n{1..5..0}`) fails SyntaxError { problem: :zero_step, offset: 1 }
  expect tokenize(`{1..1000000000000000000}`) fails SyntaxError { problem: :number_too_large, .. }
}

test "braces that hold neither a list nor a range are refused" {
  braces = each(`{}`, `{a}`, `{1-4}`, `{1..x}`, `{{a,b}}`, `{a\,b}`, `{1\..3}`)
  expect tokenize("n{braces}") fails SyntaxError { problem: :not_a_list_or_range, offset: 1 }
}

test "an error reads as a sentence" {
  error = SyntaxError { problem: :unclosed_brace, offset: 4 }
  expect "{error}" == `this { is never closed (at byte 4)`
}
