// Finds runs of numbers or letters, such as 01, 02, 03 or sda, sdb, sdc, and writes them as ranges.
// For names that are too many to list, src/writing/spacing.stet finds them.

import ../syntax/range { Number, Range, Step, Style }
import ./fields
import ./pieces { Pieces, Term }

// Replaces each run among the terms that are a single number or word.
pub fn gather(edit pieces: Pieces, take terms: List<Term>) -> List<Term> {
  proved require pieces.has_all(terms)
  claim pieces.count() >= (old pieces).count() and pieces.has_all(result)
  claim terms.is_empty() or not result.is_empty()
  claim never panics
  claim terminates

  if terms.size < 3 { return terms }

  var numerals = List<Numeral>(), letters_by_stem = Map<Text, List<Number>>()
  var gathered = List<Term>(), total = terms.size
  for at, term in take terms {
    invariant pieces.has_all(gathered)
    invariant every _, letters in letters_by_stem {
      letters.size > 0 and every letter in letters { 0 <= letter < 128 }
    }

    invariant at == 0 or gathered.size + numerals.size + letters_by_stem.size > 0

    [piece] = term else {
      gathered.push(term)
      continue
    }

    match pieces.form(piece) {
      :number(some(value)) => {
        digits = pieces.text(piece)
        numerals.push(Numeral { value, width: digits.size, is_padded: range.is_padded(digits) })
      }
      :word => {
        word = pieces.text(piece)
        last = word[word.size - 1]
        if last.is_letter() {
          letters_by_stem.get_or_insert(word[..word.size - 1], []).push(last)
        } else {
          gathered.push(term)
        }
      }
      else => gathered.push(term)
    }
  }

  gathered.append(number_terms(edit pieces, numerals, total))
  spec has_some = gathered.size > 0
  for stem, letters in letters_by_stem {
    invariant gathered.size > 0
      or (not has_some and every other, _ in letters_by_stem { _rest.has(other) })

    series = Series { stem, style: :letter, values: letters.sorted() }
    gathered.append(series.terms(edit pieces, total))
  }

  gathered
}

type Numeral { value: Number, width: Size, is_padded: Bool }

// A number such as 10 can carry on from 9 or from 09, so both ways are tried.
fn number_terms(edit pieces: Pieces, numerals: [Numeral], total: Size) -> List<Term> {
  claim pieces.count() >= (old pieces).count() and pieces.has_all(result)
  claim numerals.is_empty() or not result.is_empty()
  claim never panics

  apart = terms_by_width(edit pieces, numerals, total, numeral => numeral.is_padded)
  widths = Set.of(numerals.filter(numeral => numeral.is_padded).map(numeral => numeral.width))
  if widths.is_empty() { return apart }

  together = terms_by_width(edit pieces, numerals, total, numeral => widths.has(numeral.width))
  if pieces.list_size(apart) < pieces.list_size(together) { apart } else { together }
}

// Makes a series for each width that's kept, and one of all the other numbers.
fn terms_by_width(
  edit pieces: Pieces,
  numerals: [Numeral],
  total: Size,
  keeps_width: fn(Numeral) -> Bool,
) -> List<Term> {
  claim pieces.count() >= (old pieces).count() and pieces.has_all(result)
  claim numerals.is_empty() or not result.is_empty()

  var terms = List<Term>()
  by_width = numerals.group_by(each => if keeps_width(each) { each.width } else { 0 })
  for width, members in by_width {
    values = members.map(numeral => numeral.value).sorted()
    terms.append(Series { stem: "", style: :digits(width), values }.terms(edit pieces, total))
  }

  terms
}

// Fields that have the same stem, followed by distinct values in rising order.
type Series { stem: Text, style: Style, values: List<Number> }
  claim every value in @values { @style.can_write(value) }

// `total` is how many alternatives there are, in this series and beside it.
fn Series.terms(self, edit pieces: Pieces, total: Size) -> List<Term> {
  claim pieces.count() >= (old pieces).count() and pieces.has_all(result)
  claim @values.is_empty() or not result.is_empty()
  claim never panics
  claim terminates

  var terms = List<Term>(), rest = @values[..]
  while not rest.is_empty() {
    decreases rest.size

    if leading_run(rest, @style) is some(run) and @is_worth_a_range(run, total) {
      stem = fields.term_of(edit pieces, @stem)
      terms.push(stem + [pieces.range(run)])
      rest = rest[run.size()..]
    } else {
      terms.push([pieces.field(@written(rest[0]))])
      rest = rest[1..]
    }
  }

  terms
}

fn Series.is_worth_a_range(self, run: Range, total: Size) -> Bool {
  proved require run.style == @style
  claim never panics

  // A run of all the alternatives also saves the braces that would go around them.
  var list_size: i128 = if run.size() == total { 1 } else { -1 }
  for index in 0..run.size() { list_size += @written(run.value(index)).size + 1 }

  @stem.size + run.written().size <= list_size
}

fn Series.written(self, value: Number) -> Text {
  proved require @style.can_write(value)

  @stem + @style.written(value)
}

// Returns the evenly spaced values at the front, if there are enough of them to be a pattern.
fn leading_run(values: [Number], style: Style) -> Range? {
  proved require every value in values { style.can_write(value) }
  claim if result is some(run) { run.style == style and run.size() <= values.size }
  claim never panics

  [first, second, ..] = values else return none
  step = try Step.of(second - first)
  var size = 2
  while size < values.size and values[size] - values[size - 1] == step {
    invariant 2 <= size <= values.size and values[size - 1] - first == (size - 1) * step

    size += 1
  }

  run = Range { first, last: values[size - 1], step, style }
  if run.is_pattern() { run } else { none }
}
