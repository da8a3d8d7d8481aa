fn fields(name: Str) -> Text {
  var pieces = Pieces()
  term = pieces.term_of(name)
  term.map(piece => pieces.written(piece)).join(" ")
}

test "a name is cut into words, numbers and marks" {
  expect fields("rack12--node007.eu") == "rack 12 - - node 007 . eu"
  expect fields(`café{1,\`) == `café \{ 1 \, \\`
  expect fields("東京・köln––2") == "東京 ・ köln – – 2"
  expect fields("") == ""
}

test "a name's pieces spell the escaped name" (name: Text) {
  var pieces = Pieces()
  term = pieces.term_of(name)
  expect pieces.expression(term) == syntax.escape(name)
}

test "a group lists its numbers by value, and then its other fields" {
  var pieces = Pieces()
  terms = ["b", "10", "a10", "9", "a9", "", "09"].map(name => pieces.term_of(name))
  group = pieces.group(terms)
  expect pieces.expression(group) == ",09,9,10,a9,a10,b"
}

// Each level is a group of its names and the level before, which has some text on either side.
data Level { names: List<Blanks>, before: Blanks, after: Blanks }
type Blanks = List<Bool> where it.size <= 3

fn spelled(blanks: Blanks) -> Text {
  blanks.map(is_blank => if is_blank { " " } else { "word".repeat(5) }).join("")
}

// Copies each group's text into the next.
fn plainly_written(pieces: Pieces, term: [Piece]) -> Text {
  parts = term.map(piece => match pieces.form(piece) {
    :group(terms) => `{` + terms.map(inner => plainly_written(pieces, inner)).join(",") + `}`
    else => copy pieces.written(piece)
  })

  var item = parts.join("")
  if item.size > 1 and item.ends_with(" ") { item = item[..item.size - 1] + `\ ` }
  if item.starts_with(" ") { `\` + item } else { item }
}

test "groups of any length have their full text and size, and are ordered by it" (
  levels: List<Level>,
) {
  var pieces = Pieces(), inner = Term(), groups = List<Piece>()
  for level in levels {
    around = pieces.term_of(spelled(level.before)) + inner + pieces.term_of(spelled(level.after))
    inner = pieces.group(level.names.map(name => pieces.term_of(spelled(name))) + [around])
    if pieces.lone_group(inner) is none { continue }

    text = plainly_written(pieces, inner)
    expect `{` + pieces.expression(inner) + `}` == text and pieces.size(inner) == text.size
    for other in groups {
      expect pieces.is_written_before(inner[0], other) == (text < plainly_written(pieces, [other]))
    }

    groups.push(inner[0])
  }
}
