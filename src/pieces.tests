fn fields(name: Str) -> Text {
  var pieces = Pieces()
  term = pieces.term_of(name)
  term.map(piece => pieces.written(piece)).join(" ")
}

test "a name is cut into words, numbers and marks" {
  expect fields("rack12--node007.eu") == "rack 12 - - node 007 . eu"
  expect fields(`café{1,\`) == `café \{ 1 \, \\`
  expect fields("東京・köln––2") == "東京 ・ köln – – 2"
  expect fields("") == ""
}

test "a name's pieces spell the escaped name" (name: Text) {
  var pieces = Pieces()
  term = pieces.term_of(name)
  expect pieces.expression(term) == syntax.escape(name)
}

test "a group lists its numbers by value, and then its other fields" {
  var pieces = Pieces()
  terms = ["b", "10", "a10", "9", "a9", "", "09"].map(name => pieces.term_of(name))
  group = pieces.group(terms)
  expect pieces.expression(group) == ",09,9,10,a9,a10,b"
}
