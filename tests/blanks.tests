// How the blanks in an expression are read.

import braces { SyntaxError, count, expand, has, union }

fn expect_names(expression: Str, names: [Str]) {
  expect expand(expression).list().map(name => name[..]) == names
  expect count(expression).to_u64() == u64(names.size)
}

test "blanks around an item are ignored, at any depth" {
  expect_names("web1, web2 ,db", ["web1", "web2", "db"])
  expect_names(`{ web, db }-{1..2}`, ["web-1", "web-2", "db-1", "db-2"])
  expect_names(`n{ {1..3} , 7 }`, ["n1", "n2", "n3", "n7"])
}

test "only a comma separates items" {
  expect_names("a,\r\n\tb", ["a", "b"])
  expect has("a,\r\n\tb", "b")
  expect_names("a\nb", ["a\nb"])
}

test "a file can have an item on each line" {
  lines = [`login{1, 2},`, `{`, "  db,", "  web", `}.example.com`, ""]
  names: [Str] = ["login1", "login2", "db.example.com", "web.example.com"]
  expect_names(lines.join(each("\n", "\r\n")), names)
}

test "other kinds of space aren't blanks" {
  for code in [u32(0), 0x0b, 0x0c, 0x85, 0xa0, 0x2003] {
    space = "{Char.of(code) else panic("it's valid")}"
    expect_names("{space}a{space},{space}", ["{space}a{space}", space])
    expect braces.escape(space) == space
  }
}

test "a blank in the middle of an item is part of the name" {
  expect_names("New York, Paris", ["New York", "Paris"])
  expect_names(`rack {1..2} left`, ["rack 1 left", "rack 2 left"])
  expect_names(`{,a} {,b}`, [" ", " b", "a ", "a b"])
}

test "a blank with a backslash is part of the name" {
  expect_names(` \  a \  , \ `, ["  a  ", " "])
  expect_names(`a\\ , b \, `, [`a\`, "b ,"])
  expect_names("a\\\n", ["a\n"])
}

test "a name that's looked up keeps its blanks" {
  expect not has("a, b", " b") and has(`a,\ b`, " b")
}

test "an item of only blanks is empty" {
  expect_names("   ", [])
  expect_names(` {} `, [""])
  expect_names(`log{ , .old }`, ["log", "log.old"])
  expect_names("a, ", ["a", ""])
}

test "a refusal's offset counts the blanks" {
  expect expand(`a,  {b`) fails SyntaxError { problem: :unclosed_brace, offset: 4 }
  expect expand(`  a\`) fails SyntaxError { problem: :trailing_backslash, offset: 3 }
  unopened = SyntaxError { problem: :unopened_brace, offset: 5 }
  expect union("a", `b, c }`) fails error and error == :malformed(:second, unopened)
}

test "blanks don't make a range or a list of other braces" {
  expression = each(`n{ 1..3 }`, `n{1..3 }`, `n{1 .. 3}`, ` { }`, ` { a }`, ` {} ,a`)
  expect expand(expression) fails SyntaxError { problem: :not_a_list_or_range, offset: 1 }
}
