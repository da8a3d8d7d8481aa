// Says whether an expression has a name, without listing any others.
//
// It reads the name once, following every path through the tokens that spells it so far. Paths that
// meet go on as one, so the work is at most the number of tokens for each byte of the name.

import ./listing { Link }
import ./range { Number, Style }
import ./syntax { Token }

pub type Matcher { tokens: List<Token>, links: List<Link> }

pub fn Matcher.new(take tokens: List<Token>) -> Matcher {
  links = listing.link(tokens)
  Matcher { tokens, links }
}

// A path's next token, and how many more bytes of the name it has spelled by then.
type Move { to: Size, size: Size }

pub fn Matcher.has(self, name: [u8]) -> Bool {
  if @tokens.is_empty() { return false }

  // For each offset in the name, the tokens that paths have got to there.
  var waiting = List.filled(name.size + 1, List<Size>())
  var visited_at = List.filled(@tokens.size, -1), moves = List<Move>()
  waiting[0].push(0)
  for offset in 0..name.size + 1 {
    var rest = Rest { text: name[offset..], readings: Map() }
    while waiting[offset].pop() is some(at) {
      if at == @tokens.size {
        if offset == name.size { return true }
      } else if visited_at[at] != offset {
        visited_at[at] = offset
        @find_moves(at, edit rest, edit moves)
        for move in moves { waiting[offset + move.size].push(move.to) }
      }
    }

    waiting[offset] = []  // An emptied list would keep its memory.
  }

  false
}

// Replaces the moves with those that a path can make from this token.
fn Matcher.find_moves(self, at: Size, edit rest: Rest, edit moves: List<Move>) {
  moves.clear()
  match @tokens[at] {
    :text(text) => if rest.text.starts_with(text) {
      moves.push(Move { to: at + 1, size: text.size })
    }
    :range(range) => {
      text = rest.text
      values = rest.readings.get_or_insert_by(range.style, () => values_at(text, range.style))
      for value in values {
        if range.has(value.number) { moves.push(Move { to: at + 1, size: value.size }) }
      }
    }
    :open => {
      var start = at
      moves.push(Move { to: start + 1, size: 0 })
      while @links[start].next_comma is some(comma) {
        start = comma
        moves.push(Move { to: start + 1, size: 0 })
      }
    }
    :comma | :close => moves.push(Move { to: @links[at].exit, size: 0 })
  }
}

// What's left of the name. Its first digits are read once for each style, and not for each range,
// since an expression can try thousands of ranges at one offset.
type Rest { text: [u8], readings: Map<Style, List<Value>> }

type Value { number: Number, size: Size }

// Returns each value that the text begins with, as this style writes it.
fn values_at(text: [u8], style: Style) -> List<Value> {
  first = text.first() else return []
  :digits(width) = style else return [Value { number: first, size: 1 }]

  var values = List<Value>()
  for size in width..min(max(width, longest_numeral), text.size) + 1 {
    number = Number.of(text[..size].to_int() else continue) else continue
    if style.written(number).bytes == text[..size] { values.push(Value { number, size }) }
  }

  values
}

// The size of any Int without padding.
const longest_numeral = 20
