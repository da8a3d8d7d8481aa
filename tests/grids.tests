// Draws complete grids, alone and with an extra name, and checks that they stay whole.

import braces { difference, fold, union }
import unicode
import ./model

// A grid has at least `fewest` fields, and each has at least that many values, which may repeat.
type Field<Value, fewest> = List<Value> where fewest <= it.size <= 5
type Grid<Value, fewest> = List<Field<Value, fewest>> where fewest <= it.size <= 4

fn product_of(fields: [List<Text>], separator: Str) -> Text {
  fields
    .map(values => if values is [only] { only } else { "\{{values.join(",")}\}" })
    .join(separator)
}

// Words contain these two, and the others mean something in an expression.
const not_separators = `_‿{},\`

fn all_separators() -> List<Text> {
  bounds = unicode.category_ranges("P") else panic("P is Unicode's punctuation")
  var marks = List<Text>()
  for at in 0..bounds.size by 2 {
    for code in bounds[at]..=bounds[at + 1] {
      marks.push("{Char.of(u32(code)) else panic("it's a character")}")
    }
  }

  marks.filter(mark => not not_separators.contains(mark))
}

const separators = all_separators()

table Syllable | written: Str {
  web          | "web"
  work         | "work"
  letter       | "s"
  umlaut       | "ü"
  accent       | "e\u{301}"
  kanji        | "東"
  one          | "1"
  two          | "2"
  padded       | "03"
  underscore   | "_"
  undertie     | "‿"
}

type Word = List<Syllable> where 1 <= it.size <= 3

fn spelled(word: Word) -> Text { word.map(syllable => syllable.written).join("") }

fn written(fields: [Field<Word, 2>], separator: Str) -> Text {
  product_of(fields.map(field => field.map(spelled)), separator)
}

fn has_choices(field: Field<Word, 2>) -> Bool { Set.of(field.map(spelled)).size > 1 }

fn outside_braces(expression: Str) -> Text {
  var outside = "", depth = 0
  for char in expression.chars {
    match char {
      '{' => depth += 1
      '}' => depth -= 1
      else => if depth == 0 { outside.push_char(char) }
    }
  }

  outside
}

test "a complete grid is one product, whatever is between its fields" (
  grid: Grid<Word, 2>,
  pick: u16,
) {
  if not grid.all(has_choices) { return }

  separator = separators[pick % separators.size]
  outside = outside_braces(fold(model.names_in(written(grid, separator))))
  expect not outside.has(',') and outside.count(separator) == grid.size - 1
}

test "a complete grid is folded field by field" (grid: Grid<u8, 1>) {
  fields = grid.map(field => field.map(number => "-node{number}"))
  expect fold(model.names_in(product_of(fields, ""))) == fields.map(field => fold(field)).join("")
}

table Label | written: Str {
  db        | "db"
  web       | "web"
  webmail   | "webmail"
  mail      | "mail"
  a         | "a"
  b         | "b"
  c         | "c"
  one       | "1"
  two       | "2"
  padded    | "02"
  web1      | "web1"
  web2      | "web2"
  us        | "us"
  us_east   | "us-east"
  eu_east   | "eu-east"
}

test "a complete grid of any labels is no longer than the product of its fields" (
  grid: Grid<Label, 1>,
) {
  fields = grid.map(field => Set.of(field.map(label => copy label.written)).keys())
  product = product_of(fields, ".")
  expect fold(model.names_in(product)).size <= product.size
}

test "a grid that's too large to fold is one product too, and with a hole it's a few" (
  grid: Grid<Word, 2>,
  pick: u16,
) {
  if not grid.all(has_choices) { return }

  separator = separators[pick % separators.size]
  fields = List.filled_by(7, at => grid[at % grid.size])
  large = written(fields, separator) + separator + `{1..100000}`
  whole = union(large, "")
  expect not outside_braces(whole).has(',') and whole.size <= 2 * large.size

  // There's a product for each field, and none is much longer than the grid.
  hole = fields.map(field => spelled(field[0])).join(separator) + separator + "7"
  expect difference(large, hole).size <= 8 * large.size
}

test "all of Unicode's punctuation separates fields" {
  for separator in separators {
    product = [`{db,work{,er}}`, `{dev,{,pre}prod}`, `{1..3}`].join(separator)
    expect fold(model.names_in(product)) == product
  }
}

test "a letter or an accent never does" {
  letter = each("ü", "é", "e\u{301}", "東", "ー", "々", "ß", "я")
  expect fold(["a{letter}", "b{letter}", "d{letter}"]) == "a{letter},b{letter},d{letter}"
}

// The extra name has the grid's first value in each field, until it's changed in one of these ways.
type Change = new_value(u8, Word) | more_fields(Word) | fewer_fields
type Changes = List<Change> where 1 <= it.size <= 2

fn extra_name(grid: Grid<Word, 2>, changes: Changes, separator: Str) -> Text {
  var values = grid.map(field => spelled(field[0]))
  for change in changes {
    match change {
      :new_value(at, word) => values[at % values.size] = spelled(word)
      :more_fields(word) => values.push(spelled(word))
      :fewer_fields => values.truncate(max(values.size - 1, 1))
    }
  }

  values.join(separator)
}

test "one extra name leaves a grid whole" (grid: Grid<Word, 2>, changes: Changes, pick: u16) {
  separator = separators[pick % separators.size]
  (names, extra) = (model.names_in(written(grid, separator)), extra_name(grid, changes, separator))
  if not grid.all(has_choices) or names.has(extra) { return }

  // The extra name can share the text before the grid's first brace, and after its last.
  product = fold(names)
  (first, last) = (
    product.find('{') else panic("it's a product"),
    product.find_last('}') else panic("it's a product"),
  )
  expect fold(names + [extra]).contains(product[first..=last])
}

// The extra name has a new value in one field, and the grid's first value in the others.
test "an extra name costs a complete grid no more than listing it" (
  grid: Grid<u8, 1>,
  are_words: [Bool; 4],
) {
  words = ["api", "cache", "db", "mail", "web"]
  fields = List.filled_by(grid.size, at => grid[at].map(value => {
    if are_words[at] { "{words[value % 5]}" } else { value.zero_pad(3) }
  }))

  // Among three names, either of two could be the extra one.
  names = model.names_in(product_of(fields, "-"))
  if Set.of(names).size <= 2 { return }

  var values = fields.map(field => field[0])
  odd = each(0..grid.size)
  values[odd] = if are_words[odd] { "old" } else { "900" }
  extra = values.join("-")
  expect fold(names + [extra]).size <= "{fold(names)},{extra}".size
}
