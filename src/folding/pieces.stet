// The parts that a folded expression is built from. Each is stored once, under its written form, so
// that two pieces can be compared by their ids.

import ../syntax/letters { Letters }
import ../syntax/output { Output }
import ../syntax/range { Number, Range, max_digits }
import ../syntax/syntax
import ./fields

pub type Piece = Size

// Pieces that follow one another, which stand for every name that they can spell together.
pub type Term = List<Piece>

pub type Form =
  // A run of letters.
  | word
  // A run of digits, and its value if that's small enough for a range.
  | number(Number?)
  // Any other character, with its backslash if it always needs one. A blank doesn't.
  | mark
  | range(Range)
  | group(List<Term>)

// `first` is the word, number or mark that the piece's first name begins with, or the piece itself
// if it spells no text at all. `size` is its bytes when it's written in full.
type Entry { form: Form, first: Piece, size: Size }

// Inside the text that another is stored under, a longer group than this is only its id, as `{#7}`.
// A copy of its text at each depth would multiply the memory by the depth.
const longest_copied = 100

// No Text can be longer.
const longest_text = 1 << 56

pub type Pieces { pub readonly letters: Letters, entries: Map<Text, Entry> }
  claim every entry in @entries.entry_list() {
    entry.key.size > 0 and entry.value.first < @entries.size
  }
  claim every entry in @entries.entry_list() {
    if entry.value.form is :group(terms) { terms.size > 0 and all_below(terms, @entries.size) }
  }

// How many pieces there are. It never goes down, so a term that's been made can always be looked
// up.
pub spec fn Pieces.count(self) -> Int { @entries.size }

pub spec fn Pieces.has(self, term: [Piece]) -> Bool {
  every piece in term { piece < @count() }
}

pub spec fn Pieces.has_all(self, terms: [Term]) -> Bool { all_below(terms, @count()) }

spec fn all_below(terms: [Term], count: Int) -> Bool {
  every term in terms {
    every piece in term { piece < count }
  }
}

pub fn Pieces.new(letters: Letters = :usual) -> Pieces { Pieces { letters, entries: Map() } }

// Returns the piece for one word, number or mark.
pub fn Pieces.field(edit self, written: Str) -> Piece {
  proved require not written.is_empty()
  claim @count() >= (old self).count() and result < @count()
  claim never panics

  if @entries.position(written) is some(piece) { return piece }
  form: Form = if written[0].is_digit() {
    :number(if written.size <= max_digits { number_value(written) } else { none })
  } else if @letters.leading_word(written).is_empty() {
    :mark
  } else {
    :word
  }

  @add(written, Entry { form, first: @entries.size, size: written.size })
}

// Returns the piece that's written this way, which gets this entry if it's new.
fn Pieces.add(edit self, written: Str, take entry: Entry) -> Piece {
  proved require not written.is_empty() and entry.first <= @count()
  proved require if entry.form is :group(terms) { terms.size > 0 and @has_all(terms) }
  claim @count() >= (old self).count() and result < @count()

  @entries.position_or_insert(written, entry)
}

fn number_value(written: Str) -> Number? { Number.of(try written.to_int()) }

pub fn Pieces.range(edit self, range: Range) -> Piece {
  claim @count() >= (old self).count() and result < @count()
  claim never panics

  first = @field(range.style.written(range.first))
  written = range.written()
  @add(written, Entry { form: :range(range), first, size: written.size })
}

// Returns one term for the names of all the alternatives, which have no names in common.
pub fn Pieces.group(edit self, take alternatives: List<Term>) -> Term {
  proved require not alternatives.is_empty() and @has_all(alternatives)
  claim @count() >= (old self).count() and @has(result)
  claim never panics

  if alternatives.size == 1 { return alternatives.remove(0) }
  var listed = List<Term>()
  for at, term in take alternatives {
    invariant @count() >= (old self).count() and @has_all(listed) and listed.size >= at

    if take @spelled_out(term) is some(terms) { listed.append(terms) } else { listed.push(term) }
  }

  @sort(edit listed)
  (written, size) = @outline(listed)
  leader = listed.find_where(term => not term.is_empty())
  first = if leader is some(at) { @entries.value_at(listed[at][0]).first } else { @entries.size }
  [@add(written, Entry { form: :group(listed), first, size })]
}

// Inside a list, two kinds of term are longer than what they stand for: `a{1,2}`, which shares one
// byte between two alternatives, and `{1..3}`, which has three values of one byte.
fn Pieces.spelled_out(edit self, term: [Piece]) -> List<Term>? {
  proved require @has(term)
  claim @count() >= (old self).count()
  claim if result is some(terms) { terms.size > 0 and @has_all(terms) }
  claim never panics

  match term {
    [shared, rest] if @written(shared).size == 1 and @form(rest) is :group([a, b]) => [
      [shared] + a,
      [shared] + b,
    ]
    [rest, shared] if @written(shared).size == 1 and @form(rest) is :group([a, b]) => [
      a + [shared],
      b + [shared],
    ]
    [piece]
      if @form(piece) is :range(range) and range.size() == 3 and @size(term) == `{1..3}`.size =>
        List.filled_by(
          3,
          index => fields.term_of(edit self, range.style.written(range.value(index))),
        )
    else => none
  }
}

// Orders terms as a person would, with 9 before 10.
fn Pieces.sort(self, edit terms: List<Term>) {
  proved require @has_all(terms)
  claim terms.size == old terms.size and @has_all(terms)
  claim never panics

  terms.sort_with((a, b) => @comes_before(a, b))
}

fn Pieces.comes_before(self, a: [Piece], b: [Piece]) -> Bool {
  same = a.common_prefix(b).size
  if same == a.size or same == b.size { return a.size < b.size }

  // `sort` is only given known pieces, so this never applies. But without it, the proof has to
  // follow that fact through std's sort, which takes minutes.
  if max(a[same], b[same]) >= @entries.size { return false }
  (left, right) = (@rank(a[same]), @rank(b[same]))
  if left != right { left < right } else { @is_written_before(a[same], b[same]) }
}

// Only writes about as much of the two as it takes to tell them apart.
fn Pieces.is_written_before(self, a: Piece, b: Piece) -> Bool {
  proved require a < @count() and b < @count()
  claim never panics
  claim terminates

  if not @is_long_group(a) and not @is_long_group(b) { return @written(a) < @written(b) }
  var enough: Size = 16
  loop {
    decreases longest_text - enough

    (left, right) = (@written_list([[a]], enough), @written_list([[b]], enough))
    if left.common_prefix(right).size < enough or enough == longest_text { return left < right }
    enough = min(2 * enough, longest_text)
  }
}

// A number may be too long for an Int, so it's ranked by its digits, without the leading zeros.
fn Pieces.rank(self, piece: Piece) -> (Int, Str, Str) {
  proved require piece < @count()
  claim never panics

  first = @entries.value_at(piece).first
  field = @written(first)
  if @form(first) is not :number(_) { return (Int.max_value(), field, "") }
  significant = field[field.skip(0, "0")..]
  (significant.size, significant, field)
}

pub fn Pieces.form(self, piece: Piece) -> read Form {
  proved require piece < @count()

  @entries.value_at(piece).form
}

// For a group, this leaves out the text of any long ones inside it.
pub fn Pieces.written(self, piece: Piece) -> Str {
  proved require piece < @count()

  @entries.key_at(piece)
}

fn Pieces.is_long_group(self, piece: Piece) -> Bool {
  proved require piece < @count()

  @entries.value_at(piece).size > longest_copied and @form(piece) is :group(_)
}

// Returns the text that a group of these terms is stored under, and its size when written in full.
fn Pieces.outline(self, terms: [Term]) -> (Text, Size) {
  proved require @has_all(terms)
  claim not result.0.is_empty()
  claim never panics

  var items = List<Text>(), size: Size = 1
  for term in terms {
    var item = ""
    for piece in term {
      if @is_long_group(piece) { item.add("\{#{piece}\}") } else { item.add(@written(piece)) }
    }

    unescaped_size = item.size
    item = syntax.escape_ends(item)
    size = Size(min(size + @size(term) + (item.size - unescaped_size) + 1, longest_text))
    items.push(item)
  }

  (`{` + items.join(",") + `}`, size)
}

// A list that's being written: what's left of one item, and the items after it.
type OpenList { rest: [Piece], items: [Term] }

fn OpenList.new(items: [Term]) -> OpenList {
  proved require not items.is_empty()

  OpenList { rest: items[0], items: items[1..] }
}

// Writes the terms in full, with commas between them. It stops once it has `enough` bytes.
fn Pieces.written_list(self, terms: [Term], enough: Size) -> Text {
  proved require not terms.is_empty() and @has_all(terms)
  claim never panics
  claim terminates

  var output = Output(), list = OpenList(terms), outer = List<OpenList>()
  while output.text.size < enough {
    decreases enough - output.text.size
    invariant @has(list.rest) and @has_all(list.items)
    invariant every each in outer { @has(each.rest) and @has_all(each.items) }

    if list.rest is [piece, ..] {
      list.rest = list.rest[1..]
      if @is_long_group(piece) and @form(piece) is :group(inner) {
        output.add_mark('{')
        outer.push(replace(edit list, OpenList(inner)))
      } else {
        output.add_part(@written(piece), list.rest.is_empty())
      }
    } else if not list.items.is_empty() {
      output.add_mark(',')
      list = OpenList(list.items)
    } else {
      list = outer.pop() else break
      output.add_mark('}')
    }
  }

  output.into_text()
}

// Returns the size of the written term, in a type that no term can overflow.
pub fn Pieces.size(self, term: [Piece]) -> i128 {
  proved require @has(term)
  claim 0 <= result <= term.size << 56
  claim never panics

  term.sum(piece => i128(@entries.value_at(piece).size))
}

// Returns the size of the terms with a comma after each.
pub fn Pieces.list_size(self, terms: [Term]) -> i128 {
  proved require @has_all(terms)

  @size(terms.flatten()) + terms.size
}

// Returns a term's alternatives, if it's a group with nothing before or after it.
pub fn Pieces.lone_group(self, term: [Piece]) -> [Term]? {
  from self
  proved require @has(term)

  if term is [piece] and @form(piece) is :group(alternatives) { alternatives } else { none }
}

// Writes a term as a whole expression, where a list needs no braces around it.
pub fn Pieces.expression(self, term: [Piece]) -> Text {
  proved require @has(term)
  claim never panics

  @written_list(@lone_group(term) else [copy term], longest_text)
}
