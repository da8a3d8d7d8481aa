// A range of numbers or letters, such as the `01..16` in `node{01..16}`.

import ../meaning { Name }
import ./syntax { Problem }

// Any number of up to 18 digits fits in an Int, and so does the distance between two of them.
pub const max_digits = 18
const max_number = 999_999_999_999_999_999

pub type Number = Int where -max_number <= it <= max_number
pub type Step = Int where 1 <= it <= max_number

// How a value is written: as digits, with zeros in front up to a width, or as an ASCII letter.
pub type Style = digits(Size) | letter

pub spec fn Style.can_write(self, value: Int) -> Bool { self is :digits(_) or 0 <= value < 128 }

pub spec fn Style.bytes(self, value: Int) -> Name {
  match self {
    :digits(width) => zero_padded(value, width)
    :letter => [u8.wrap(value)]
  }
}

// The values go from `first` toward `last`, which may be up or down, and don't pass it.
pub data Range { first: Number, last: Number, step: Step, style: Style }
  where style is :digits(_) or (0 <= first < 128 and 0 <= last < 128)

pub type RangeError = not_a_range | zero_step | number_too_large

pub table RangeError.problem(self) -> Problem {
  :not_a_range      => :not_a_list_or_range
  :zero_step        => :zero_step
  :number_too_large => :number_too_large
}

pub spec fn Range.values(self) -> List<Name> {
  match @style {
    :digits(width) => meaning.numerals(@first, @last, @step, width)
    :letter => meaning.letters(@first, @last, @step)
  }
}

// Reads what's between a range's braces: two numbers or two letters, and then perhaps a step.
pub fn Range.parse(text: Str) -> Range fails RangeError {
  claim if succeeds { result.values() == meaning.values_in(text) }
  claim if fails error {
    meaning.values_in(text) fails problem and problem == error.problem()
  }

  (first, last, step) = match text.split_text("..") {
    [from, to] => (from, to, 1)
    [from, to, by] => (from, to, parse_number(by).abs())
    else => fail :not_a_range
  }

  if step == 0 { fail :zero_step }
  if are_letters_of_one_case(first, last) {
    return Range { first: first[0], last: last[0], step, style: :letter }
  }

  width = if is_padded(first) or is_padded(last) { max(first.size, last.size) } else { 0 }
  Range { first: parse_number(first), last: parse_number(last), step, style: :digits(width) }
}

fn parse_number(text: Str) -> Number fails RangeError {
  claim if succeeds { result == meaning.number_in(text) }
  claim if fails error {
    meaning.number_in(text) fails problem and problem == error.problem()
  }

  digits = text.trim_prefix("-")
  if digits.is_empty() or not digits.bytes.all(byte => byte.is_digit()) { fail :not_a_range }
  number = text.to_int() else fail :number_too_large
  Number.of(number) else fail :number_too_large
}

// Between the two cases lies punctuation, which nobody who writes `A..z` is asking for.
fn are_letters_of_one_case(first: Str, last: Str) -> Bool {
  first.size == 1
    and last.size == 1
    and (first[0], last[0]) is ('a'..='z', 'a'..='z') | ('A'..='Z', 'A'..='Z')
}

// Says whether a number is written with a leading zero, as 07 is and 0 isn't.
pub fn is_padded(number: Str) -> Bool {
  digits = number.trim_prefix("-")
  digits.size > 1 and digits[0] == '0'
}

pub fn Range.size(self) -> Int {
  // The last value doesn't pass the end, and one more would.
  claim result >= 1
  claim result == @values().size
  claim (result - 1) * @step <= (@last - @first).abs() < result * @step

  (@last - @first).abs() / @step + 1
}

pub fn Range.value(self, index: Int) -> Number {
  require 0 <= index < @size()
  claim min(@first, @last) <= result <= max(@first, @last)
  claim (result - @first).abs() == index * @step

  if @first <= @last { @first + index * @step } else { @first - index * @step }
}

pub fn Range.has(self, value: Number) -> Bool {
  claim if result { @values().has(@style.bytes(value)) } by {
    prove if result {
      @values()[(value - @first).abs() / @step] == @style.bytes(value)
    }
  }

  min(@first, @last) <= value <= max(@first, @last) and (value - @first).abs() % @step == 0
}

pub proof fn Range.has_its_values(self, index: Int) {
  require 0 <= index < @size()
  claim @has(@value(index)) and @values()[index] == @style.bytes(@value(index))
}

// Adds the value at this index to the text.
pub fn Range.write(self, index: Int, edit out: Text) {
  require 0 <= index < @size()
  claim out == old out + @values()[index]

  @style.write(@value(index), edit out)
}

pub fn Style.write(self, value: Number, edit out: Text) {
  proved require @can_write(value)

  match self {
    :digits(width) => out.add_padded(value, width)
    :letter => out.push(Ascii.of(value) else panic("a range of letters is in ASCII"))
  }
}

pub fn Style.written(self, value: Number) -> Text {
  proved require @can_write(value)
  claim not result.is_empty() and every byte in result.bytes { byte < 128 }
  claim result == @bytes(value)
  claim never panics

  var written = ""
  @write(value, edit written)
  written
}

// Says whether an answer may write these values as a range. Fewer only happen to line up.
pub fn Range.is_pattern(self) -> Bool {
  if @step == 1 { @size() >= 3 } else { @size() >= 4 and @style is not :letter }
}

// Writes the range with its braces. It reads back with the same values, unless it's padded and one
// of its ends is wider than the padding.
pub fn Range.written(self) -> Text {
  claim not result.is_empty()
  claim never panics

  step = if @step == 1 { "" } else { "..{@step}" }
  "\{{@style.written(@first)}..{@style.written(@last)}{step}\}"
}
