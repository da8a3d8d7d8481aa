fn count_text(expression: Str) -> Text { count(expression).decimal() }

test "neighbors multiply and alternatives add" {
  expect count_text(`rack{1..4}-node{01..16}`) == "64"
  expect count_text(`{a,b{1..3}}-{x,y},z`) == "9"
  expect count_text(`{a,a,}`) == "3"
  expect count_text("plain") == "1"
  expect count_text(`{}`) == "1"
  expect count_text("") == "0"
}

test "a count is exact, however large" {
  expect count_text(`{0..9}`.repeat(50)) == "1" + "0".repeat(50)
  expect count_text(`{a,b}`.repeat(64) + ",c") == "18446744073709551617"
}

// Long enough for changes to be put off, and then combined.
test "a huge count is exact, whichever way it's built up" (layers: List<(u8, Bool)>) {
  var expression = `{0..9}`.repeat(400), total = big.Nat.from_u64(10).pow(400)
  for (digits, is_product) in layers {
    (other, size) = ("x" + `{0..9}`.repeat(digits), big.Nat.from_u64(10).pow(digits))
    expression = if is_product { expression + other } else { "\{{other},{expression}\}" }
    total = if is_product { total.mul(size) } else { total.add(size) }
  }

  expect count(expression) == total
}

expect count(`{a,b`) fails SyntaxError { problem: :unclosed_brace, offset: 0 }

fn listed(expression: Str) -> Text { expand(expression).list().join(" ") }

test "the last choice changes fastest" {
  expect listed(`r{1..2}-n{09..10}`) == "r1-n09 r1-n10 r2-n09 r2-n10"
  expect listed(`{a,b{1,{x..y}},}!`) == "a! b1! bx! by! !"
  expect listed(`web{3..1},db`) == "web3 web2 web1 db"
  expect listed(`{a,a}`) == "a a"
  expect listed(`\{é\,{ü,\\}\}`) == `{é,ü} {é,\}`
}

test "empty names are listed" {
  expect expand("").list().is_empty()
  expect expand(`{}`).list() == [""]
  expect expand(",a,").list() == ["", "a", ""]
}

test "names are built only as they're asked for" {
  var names = expand(`{1..999999999999999999}-{1..999999999999999999}`)
  expect names.next() == "1-1"
  expect names.next() == "1-2"
}

test "a finished iterator stays finished" {
  var names = expand("a")
  expect names.next() == "a"
  expect names.next() is none and names.next() is none
}

test "groups nest to any depth" {
  expression = `{a,`.repeat(20_000) + "b" + `}`.repeat(20_000)
  expect count_text(expression) == "20001"
  expect expand(expression).list() == List<Text>.filled(20_000, "a") + ["b"]
}

test "a mistake at the very end is found before any name is listed" {
  expect expand(`a,b,c}`) fails SyntaxError { problem: :unopened_brace, offset: 5 }
}

test "only the characters that mean something are escaped" {
  expect escape(`a{b},c\d`) == `a\{b\}\,c\\d`
  expect escape("1..3 é*") == "1..3 é*"
}

test "a blank is only escaped as a name's first or last byte" {
  blank = each(" ", "\t", "\r", "\n")
  expect escape("a{blank}b") == "a{blank}b"
  expect escape(blank) == "\\{blank}"
  expect escape("{blank} a {blank}") == "\\{blank} a \\{blank}"
  expect escape("\\{blank}") == "\\\\\\{blank}"
}

test "membership goes by the name's bytes" {
  expect has(`n{08..10}`, "n08") and not has(`n{08..10}`, "n8")
  expect has(`a\,b`, "a,b") and not has(`a\,b`, "a")
  expect has(`{}`, "") and not has("", "")
  expect has(`room{1..12}{01..16}`, "room1101") and not has(`room{1..12}{01..16}`, "room1117")
}

test "membership doesn't search through the names" {
  sevens = `{1..999999999999999999..7}`
  expect has(sevens, "999999999999999993") and not has(sevens, "999999999999999994")
  optional = `{,a}`.repeat(200) + "b"
  expect has(optional, "a".repeat(100) + "b") and not has(optional, "a".repeat(100) + "c")
}

expect has(`a,{b`, "a") fails SyntaxError { problem: :unclosed_brace, offset: 2 }
