// Stores the parts that a folded expression is built from. Each is stored once, so that two pieces
// can be compared by their ids.
//
// A piece's key is its text, except that a group's is an outline, in which any long group inside it
// is only an id, as `{#7}`. A copy of that one's text at each depth would multiply the memory by
// the depth.

import ../syntax/letters { Letters }
import ../syntax/range { Number, Range, max_digits }
import ../syntax/syntax

pub type Piece = Size

// Pieces that follow one another, which stand for every name that they can spell together.
pub type Term = List<Piece>

pub type Form =
  // A run of letters.
  | word
  // A run of digits, and its value if that's small enough for a range.
  | number(Number?)
  // Any other character, with its backslash if it always needs one. A blank doesn't.
  | mark
  | range(Range)
  | group(List<Term>)

// `first` is the word, number or mark that the piece's first name begins with, or the piece itself
// if it spells no text at all. `size` is its bytes when it's written in full.
type Entry { form: Form, first: Piece, size: Size }

// A group of more bytes than this is long.
const longest_copied = 100

pub type Pieces { pub readonly letters: Letters, entries: Map<Text, Entry> }
  claim every entry in @entries.entry_list() {
    entry.key.size > 0 and entry.value.first < @entries.size
  }
  claim every entry in @entries.entry_list() {
    if entry.value.form is :group(terms) { terms.size > 0 and all_below(terms, @entries.size) }
  }

// How many pieces there are. It never goes down, so a term that's been made can always be looked
// up.
pub fn Pieces.count(self) -> Int { @entries.size }

pub spec fn Pieces.has(self, term: [Piece]) -> Bool {
  every piece in term { piece < @count() }
}

pub spec fn Pieces.has_all(self, terms: [Term]) -> Bool { all_below(terms, @count()) }

spec fn all_below(terms: [Term], count: Int) -> Bool {
  every term in terms {
    every piece in term { piece < count }
  }
}

pub fn Pieces.new(letters: Letters = :usual) -> Pieces { Pieces { letters, entries: Map() } }

// Returns the piece for one word, number or mark.
pub fn Pieces.field(edit self, written: Str) -> Piece {
  proved require not written.is_empty()
  claim @count() >= (old self).count() and result < @count()
  claim never panics

  if @entries.position(written) is some(piece) { return piece }
  form: Form = if written[0].is_digit() {
    :number(if written.size <= max_digits { number_value(written) } else { none })
  } else if @letters.leading_word(written).is_empty() {
    :mark
  } else {
    :word
  }

  @add(written, Entry { form, first: @entries.size, size: written.size })
}

// Returns the piece that has this key, which gets this entry if it's new.
fn Pieces.add(edit self, key: Str, take entry: Entry) -> Piece {
  proved require not key.is_empty() and entry.first <= @count()
  proved require if entry.form is :group(terms) { terms.size > 0 and @has_all(terms) }
  claim @count() >= (old self).count() and result < @count()

  @entries.position_or_insert(key, entry)
}

fn number_value(written: Str) -> Number? { Number.of(try written.to_int()) }

pub fn Pieces.range(edit self, range: Range) -> Piece {
  claim @count() >= (old self).count() and result < @count()
  claim never panics

  first = @field(range.style.written(range.first))
  written = range.written()
  @add(written, Entry { form: :range(range), first, size: written.size })
}

// Returns the piece for a group of just these terms, in this order.
pub fn Pieces.group(edit self, take terms: List<Term>) -> Piece {
  proved require not terms.is_empty() and @has_all(terms)
  claim @count() >= (old self).count() and result < @count()
  claim never panics

  (key, size) = @outline(terms)
  leader = terms.find_where(term => not term.is_empty())
  first = if leader is some(at) { @entries.value_at(terms[at][0]).first } else { @entries.size }
  @add(key, Entry { form: :group(terms), first, size })
}

// Returns the key for a group of these terms, and its size when written in full.
fn Pieces.outline(self, terms: [Term]) -> (Text, Size) {
  proved require @has_all(terms)
  claim not result.0.is_empty()
  claim never panics

  var items = List<Text>(), size: Size = 1
  for term in terms {
    var item = ""
    for piece in term {
      if @is_long_group(piece) { item.add("\{#{piece}\}") } else { item.add(@text(piece)) }
    }

    unescaped_size = item.size
    item = syntax.escape_ends(item)
    size = Size(min(size + @size(term) + (item.size - unescaped_size) + 1, Size.largest()))
    items.push(item)
  }

  (`{` + items.join(",") + `}`, size)
}

pub fn Pieces.form(self, piece: Piece) -> read Form {
  proved require piece < @count()

  @entries.value_at(piece).form
}

// Says whether it's a group whose text isn't stored, which printing.stet has to write out.
pub fn Pieces.is_long_group(self, piece: Piece) -> Bool {
  proved require piece < @count()

  @entries.value_at(piece).size > longest_copied and @form(piece) is :group(_)
}

// Returns what's written for the piece.
pub fn Pieces.text(self, piece: Piece) -> Str {
  proved require piece < @count() and not @is_long_group(piece)
  claim not result.is_empty()

  @entries.key_at(piece)
}

// Returns the word, number or mark that the piece's first name begins with.
pub fn Pieces.first_field(self, piece: Piece) -> Str {
  proved require piece < @count()
  claim not result.is_empty()

  @entries.key_at(@entries.value_at(piece).first)
}

// Returns the size of the written term, in a type that no term can overflow.
pub fn Pieces.size(self, term: [Piece]) -> i128 {
  proved require @has(term)
  claim 0 <= result <= term.size << 56
  claim never panics

  term.sum(piece => i128(@entries.value_at(piece).size))
}

// Returns the size of the terms with a comma after each.
pub fn Pieces.list_size(self, terms: [Term]) -> i128 {
  proved require @has_all(terms)

  @size(terms.flatten()) + terms.size
}

// Returns a term's alternatives, if it's a group with nothing before or after it.
pub fn Pieces.lone_group(self, term: [Piece]) -> [Term]? {
  from self
  proved require @has(term)

  if term is [piece] and @form(piece) is :group(alternatives) { alternatives } else { none }
}
