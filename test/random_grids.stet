// Combines random grids with each other and with listed names. None may be refused, though no
// promise covers those whose words contain their separator. They're too large for a model, so each
// answer is checked by its count and by looking names up in it.

import braces
import random { Rng }

data WrongAnswer { first: Text, second: Text, problem: Text }

const largest = 999_999_999_999_999_999

type Values = words(List<Text>) | numbers(Int, Int, Size)
data Field { before: Text, values: Values, after: Text }

fn one_of(edit rng: Rng, choices: [Str]) -> Text { choices[rng.below(choices.size)] }

fn drawn_word(edit rng: Rng) -> Text {
  parts = ["a", "b", "db", "web", "é", "1", "07", "-", "us"]
  List.filled_by(1 + rng.below(3), _ => one_of(edit rng, parts)).join("")
}

fn drawn_field(edit rng: Rng) -> Field {
  fixed = ["", "", "", "", "n", "0", "1", "121", "x.", "-", "node9"]
  values: Values = if rng.below(3) == 0 {
    :words(List.filled_by(2 + rng.below(99), _ => drawn_word(edit rng)))
  } else {
    scale = 10.pow(1 + rng.below(18))
    (a, b) = (rng.below(scale), rng.below(scale))
    low = [0, 1, min(a, b), -a][rng.below(4)]
    :numbers(low, max(max(a, b), 1), if rng.below(3) == 0 { "{scale}".size } else { 0 })
  }

  Field { before: one_of(edit rng, fixed), values, after: one_of(edit rng, fixed) }
}

// Returns a field that often has some of the same values.
fn Field.changed(self, edit rng: Rng) -> Field {
  if rng.below(12) == 0 { return drawn_field(edit rng) }
  if rng.below(12) == 0 { return Field { ..drawn_field(edit rng), values: @values } }
  values: Values = match @values {
    _ if rng.below(3) == 0 => @values
    :words(words) =>
      :words(words.map(word => if rng.below(4) == 0 { drawn_word(edit rng) } else { word }))
    :numbers(low, high, width) => {
      start = low + rng.below(high - low + 1)
      :numbers(start, min(start + rng.below(high + 1), largest), width)
    }
  }

  Field { ..self, values }
}

fn Field.written(self) -> Text {
  inside = match @values {
    :words(words) => words.join(",")
    :numbers(low, high, width) => "{low.zero_pad(width)}..{high.zero_pad(width)}"
  }

  "{@before}\{{inside}\}{@after}"
}

// Leans toward the ends of a range, and just beyond them.
fn Field.drawn_value(self, edit rng: Rng) -> Text {
  value = match @values {
    :words(words) => words[rng.below(words.size)]
    :numbers(low, high, width) => {
      near = [low - 1, low, low, high, high, high + 1]
      (near.get(rng.below(24)) else (low + rng.below(high - low + 1))).zero_pad(width)
    }
  }

  @before + value + @after
}

fn drawn_names(edit rng: Rng, fields: [Field], separator: Str, count: Size) -> List<Text> {
  List.filled_by(count, _ => fields.map(field => field.drawn_value(edit rng)).join(separator))
}

fn check_combinations(a: Str, b: Str, samples: [Text]) {
  either = braces.union(a, b)
  both = braces.intersection(a, b)
  (only_a, only_b) = (braces.difference(a, b), braces.difference(b, a))
  (in_both, in_a) = (braces.count(both), braces.count(braces.union(a, "")))
  var problem = ""
  if either != braces.union(b, a) or both != braces.intersection(b, a) { problem = "the order" }
  if in_both.add(braces.count(only_a)) != in_a { problem = "the first's count" }
  if in_a.add(braces.count(only_b)) != braces.count(either) { problem = "the union's count" }

  for name in samples {
    (x, y) = (braces.has(a, name), braces.has(b, name))
    found = [either, both, only_a, only_b].map(answer => braces.has(answer, name))
    if found != [x or y, x and y, x and not y, y and not x] { problem = name }
  }

  if not problem.is_empty() { fail WrongAnswer { first: a, second: b, problem } }
}

fn main() {
  for seed in 0..100 {
    var rng = random.new(u64(seed))
    first = List.filled_by(1 + rng.below(8), _ => drawn_field(edit rng))
    second = first.map(field => field.changed(edit rng))
    separator =
      one_of(edit rng, if seed < 80 { ["-", ".", ":", " "] } else { ["·", "–", "・", "、"] })
    (a, b) = (first.map(field => field.written()), second.map(field => field.written()))
    listed = drawn_names(edit rng, first, separator, 1 + rng.below(30))
    samples = listed
      + drawn_names(edit rng, second, separator, 20)
      + drawn_names(edit rng, first, separator, 10)
    check_combinations(a.join(separator), b.join(separator), samples)
    check_combinations(a.join(separator), listed.join(","), samples)
  }
}
