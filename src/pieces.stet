// The parts that a folded expression is built from. Each is stored once, under its written form, so
// two pieces are the same text exactly when their ids are equal.

import ./range { Number, Range, max_digits }
import ./syntax

pub type Piece = Size

// Pieces that follow one another, which stand for every name that they can spell together.
pub type Term = List<Piece>

pub type Form =
  // A run of letters. Everything outside ASCII counts as a letter.
  | word
  // A run of digits, and its value if that's small enough for a range.
  | number(Number?)
  // Any other character, with its backslash if it needs one.
  | mark
  | range(Range)
  | group(List<Term>)

// `first` is the word, number or mark that the piece's first name begins with.
type Entry { form: Form, first: Piece }

pub type Pieces { entries: Map<Text, Entry> }

pub fn Pieces.new() -> Pieces { Pieces { entries: Map() } }

const digits = ascii_set("0123456789")

fn is_word_byte(byte: u8) -> Bool { byte.is_letter() or byte >= 128 }

// Cuts a name into its words, numbers and marks.
pub fn Pieces.term_of(edit self, name: Str) -> Term {
  escaped = syntax.escape(name)
  var term = Term(), rest = escaped[..]
  while not rest.is_empty() {
    size = field_size(rest)
    term.push(@field(rest[..size]))
    rest = rest[size..]
  }

  term
}

fn field_size(escaped: Str) -> Size {
  first = escaped[0]
  if first.is_digit() { return escaped.skip(0, digits) }
  if first == '\\' { return 2 }
  if not is_word_byte(first) { return 1 }
  escaped.bytes.find_where(byte => not is_word_byte(byte)) else escaped.size
}

// Returns the piece for one word, number or mark.
pub fn Pieces.field(edit self, written: Str) -> Piece {
  if @entries.position(written) is some(piece) { return piece }
  form: Form = if written[0].is_digit() {
    :number(if written.size <= max_digits { number_value(written) } else { none })
  } else if is_word_byte(written[0]) {
    :word
  } else {
    :mark
  }

  @entries.position_or_insert(written, Entry { form, first: @entries.size })
}

fn number_value(written: Str) -> Number? { Number.of(try written.to_int()) }

pub fn Pieces.range(edit self, range: Range) -> Piece {
  first = @field(range.style.written(range.first))
  @entries.position_or_insert(range.written(), Entry { form: :range(range), first })
}

// Returns one term for the names of all the alternatives, which have no names in common.
pub fn Pieces.group(edit self, take alternatives: List<Term>) -> Term {
  require not alternatives.is_empty()

  if alternatives.size == 1 { return alternatives.remove(0) }
  var listed = List<Term>()
  for term in take alternatives {
    if take @spelled_out(term) is some(terms) { listed.append(terms) } else { listed.push(term) }
  }

  listed.sort_with((a, b) => @comes_before(a, b))
  written = `{` + listed.map(term => @written_term(term)).join(",") + `}`
  leader = listed.first_where(term => not term.is_empty()) else panic("names are distinct")
  first = @entries.value_at(leader[0]).first
  [@entries.position_or_insert(written, Entry { form: :group(listed), first })]
}

// Inside a list, two kinds of term are longer than what they stand for: `a{1,2}`, which shares one
// byte between two alternatives, and `{1..3}`, which has three values of one byte.
fn Pieces.spelled_out(edit self, term: [Piece]) -> List<Term>? {
  match term {
    [shared, rest] if @written(shared).size == 1 and @form(rest) is :group([a, b]) => [
      [shared] + a,
      [shared] + b,
    ]
    [rest, shared] if @written(shared).size == 1 and @form(rest) is :group([a, b]) => [
      a + [shared],
      b + [shared],
    ]
    [piece]
      if @form(piece) is :range(range) and range.size() == 3 and @size(term) == `{1..3}`.size =>
        List.filled_by(3, index => @term_of(range.style.written(range.value(index))))
    else => none
  }
}

// Orders terms as a person would, with 9 before 10.
fn Pieces.comes_before(self, a: [Piece], b: [Piece]) -> Bool {
  same = a.common_prefix(b).size
  if same == a.size or same == b.size { return a.size < b.size }
  @rank(a[same]) < @rank(b[same])
}

fn Pieces.rank(self, piece: Piece) -> (Int, Str, Str) {
  first = @entries.value_at(piece).first
  value = if @form(first) is :number(some(number)) { number } else { Int.max_value() }
  (value, @written(first), @written(piece))
}

pub fn Pieces.form(self, piece: Piece) -> read Form { @entries.value_at(piece).form }

pub fn Pieces.written(self, piece: Piece) -> Str { @entries.key_at(piece) }

fn Pieces.written_term(self, term: [Piece]) -> Text {
  var written = ""
  for piece in term { written.add(@written(piece)) }
  written
}

pub fn Pieces.size(self, term: [Piece]) -> Int { term.sum(piece => @written(piece).size) }

// Returns the size of the terms with a comma after each.
pub fn Pieces.list_size(self, terms: [Term]) -> Int { terms.sum(term => @size(term) + 1) }

// Returns a term's alternatives, if it's a group with nothing before or after it.
pub fn Pieces.lone_group(self, term: [Piece]) -> [Term]? {
  from self

  if term is [piece] and @form(piece) is :group(alternatives) { alternatives } else { none }
}

// Writes a term as a whole expression, where a list needs no braces around it.
pub fn Pieces.expression(self, term: [Piece]) -> Text {
  written = @written_term(term)
  if @lone_group(term) is none { written } else { written[1..written.size - 1] }
}
