import ./fields
import ./groups

test "a group lists its numbers by value, and then its other fields" {
  var pieces = Pieces()
  terms = ["b", "10", "a10", "9", "a9", "", "09"].map(name => fields.term_of(edit pieces, name))
  group = groups.of(edit pieces, terms)
  expect printing.expression(pieces, group) == ",09,9,10,a9,a10,b"
}

// Each level is a group of its names and the level before, which has some text on either side.
data Level { names: List<Blanks>, before: Blanks, after: Blanks }
type Blanks = List<Bool> where it.size <= 3

fn spelled(blanks: Blanks) -> Text {
  blanks.map(is_blank => if is_blank { " " } else { "word".repeat(5) }).join("")
}

// Copies each group's text into the next.
fn plainly_written(pieces: Pieces, term: [Piece]) -> Text {
  parts = term.map(piece => match pieces.form(piece) {
    :group(terms) => `{` + terms.map(inner => plainly_written(pieces, inner)).join(",") + `}`
    else => copy pieces.text(piece)
  })

  var item = parts.join("")
  if item.size > 1 and item.ends_with(" ") { item = item[..item.size - 1] + `\ ` }
  if item.starts_with(" ") { `\` + item } else { item }
}

test "groups of any length have their full text and size, and are ordered by it" (
  levels: List<Level>,
) {
  var pieces = Pieces(), inner = Term(), earlier = List<Piece>()
  for level in levels {
    around = fields.term_of(edit pieces, spelled(level.before))
      + inner
      + fields.term_of(edit pieces, spelled(level.after))
    inner = groups.of(
      edit pieces,
      level.names.map(name => fields.term_of(edit pieces, spelled(name))) + [around],
    )
    if pieces.lone_group(inner) is none { continue }

    text = plainly_written(pieces, inner)
    expect `{` + printing.expression(pieces, inner) + `}` == text
      and pieces.size(inner) == text.size
    for other in earlier {
      expect is_written_before(pieces, inner[0], other) == (text < plainly_written(pieces, [other]))
    }

    earlier.push(inner[0])
  }
}
