import ./printing

fn spaced(name: Str) -> Text {
  var pieces = Pieces()
  term = term_of(edit pieces, name)
  term.map(piece => pieces.text(piece)).join(" ")
}

test "a name is cut into words, numbers and marks" {
  expect spaced("rack12--node007.eu") == "rack 12 - - node 007 . eu"
  expect spaced(`café{1,\`) == `café \{ 1 \, \\`
  expect spaced("東京・köln––2") == "東京 ・ köln – – 2"
  expect spaced("") == ""
}

test "a name's pieces spell the escaped name" (name: Text) {
  var pieces = Pieces()
  term = term_of(edit pieces, name)
  expect printing.expression(pieces, term) == syntax.escape(name)
}
