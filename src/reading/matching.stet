// Says whether an expression has a name, without listing any others.
//
// It reads the name once, following every path through the tokens that spells it so far. Paths that
// meet go on as one, so the work is at most the number of tokens for each byte of the name.

part proofs/matching

import ../meaning { Name, prefixed, product }
import ../syntax/range { Number, Range, Style }
import ../syntax/syntax { Token }
import ./listing { Link, endings_at, later_at }

pub type Matcher { tokens: List<Token>, links: List<Link> }
  claim listing.are_links(@tokens, @links)

pub spec fn Matcher.names(self) -> List<Name> { syntax.names_in(@tokens) }

pub fn Matcher.new(take tokens: List<Token>) -> Matcher {
  proved require tokens.size == 0 or syntax.is_one_group(tokens)
  claim result.names() == syntax.names_in(tokens)

  links = listing.link(tokens)
  Matcher { tokens, links }
}

// A path's next token, and how many more bytes of the name it has spelled by then.
type Move { to: Size, size: Size }

pub fn Matcher.has(self, name: [u8]) -> Bool {
  claim result == @names().has(name)
  claim never panics
  claim terminates

  if @tokens.is_empty() { return false }

  // For each offset in the name, the tokens that paths have got to there.
  var waiting = List.filled(name.size + 1, List<Size>())
  var visited_at = List.filled(@tokens.size, -1), moves = List<Move>()
  waiting[0].push(0)

  // If the name is there, then this waiting path can finish it, and is ahead of any other that has.
  spec is_there = @names().has(name)
  spec var lead = Place { at: 0, offset: 0 }
  for offset in 0..name.size + 1 {
    invariant waiting.size == name.size + 1 and visited_at.size == @tokens.size
    invariant every last in visited_at { last < offset }
    invariant are_on_paths(@tokens, name, waiting, is_there)
    invariant if is_there {
      offset <= lead.offset and is_winner(@tokens, name, waiting, lead)
    }

    var rest = Rest { text: name[offset..], readings: Map() }
    while waiting[offset].pop() is some(at) {
      decreases (visited_at.count(last => last != offset), waiting[offset].size)
      invariant waiting.size == name.size + 1 and visited_at.size == @tokens.size
      invariant rest.text == name[offset..] and every last in visited_at { last <= offset }
      invariant are_on_paths(@tokens, name, waiting, is_there)
      invariant if is_there {
        offset <= lead.offset and is_winner(@tokens, name, waiting, lead)
      }

      invariant every done, last in visited_at {
        if last == offset and finishes(@tokens, done, name[offset..]) { done < lead.at }
      }

      if at == @tokens.size {
        if offset == name.size { return true }
      } else if visited_at[at] != offset {
        visited_at[at] = offset
        @find_moves(at, edit rest, edit moves)
        spec before = waiting
        for done, move in moves {
          invariant waiting.size == before.size and are_on_paths(@tokens, name, waiting, is_there)
          invariant every later in 0..before.size {
            every token in before[later] { waiting[later].has(token) }
          }

          invariant every made in moves[..done] { waiting[offset + made.size].has(made.to) }

          waiting[offset + move.size].push(move.to)
        }

        spec lead = next_lead(@tokens, name, lead, Place { at, offset }, moves)
      }
    }

    waiting[offset] = []  // An emptied list would keep its memory.
  }

  false
}

// Replaces the moves with those that a path can make from this token.
fn Matcher.find_moves(self, at: Size, edit rest: Rest, edit moves: List<Move>) {
  proved require at < @tokens.size
  claim rest.text == old rest.text and are_moves(@tokens, at, rest.text, moves)
  claim finishes(@tokens, at, rest.text) == any_finishes(@tokens, rest.text, moves)
  claim never panics
  claim terminates

  moves.clear()
  text = rest.text
  match @tokens[at] {
    :text(fixed) => {
      if text.starts_with(fixed) { moves.push(Move { to: at + 1, size: fixed.size }) }
    }
    :range(range) => {
      values = rest.readings.get_or_insert_by(range.style, () => values_at(text, range.style))
      for done, value in values {
        invariant any_finishes(@tokens, text, moves)
          == any_fits(range, values[..done], endings_at(@tokens, at + 1), text)

        if range.has(value.number) { moves.push(Move { to: at + 1, size: value.size }) }
      }

      proof range_has(range, values, endings_at(@tokens, at + 1), text)
    }
    :open => {
      var start = at
      moves.push(Move { to: start + 1, size: 0 })
      while @links[start].next_comma is some(comma) {
        decreases @tokens.size - start
        invariant at <= start < @tokens.size and @tokens[start] is :open | :comma
        invariant finishes(@tokens, at, text)
          == (any_finishes(@tokens, text, moves) or later_at(@tokens, start + 1).has(text))

        start = comma
        moves.push(Move { to: start + 1, size: 0 })
      }
    }
    :comma | :close => moves.push(Move { to: @links[at].exit, size: 0 })
  }
}

// What's left of the name. Its first digits are read once for each style, and not for each range,
// since an expression can try thousands of ranges at one offset.
type Rest { text: [u8], readings: Map<Style, List<Value>> }
  claim every style, values in @readings { are_values_at(@text, style, values) }

type Value { number: Number, size: Size }

// Returns each value that the text begins with, as this style writes it.
fn values_at(text: [u8], style: Style) -> List<Value> {
  claim are_values_at(text, style, result)
  claim never panics

  first = text.first() else return []
  :digits(width) = style else return [Value { number: first, size: 1 }]

  var values = List<Value>(), written = ""
  for size in width..min(max(width, longest_numeral), text.size) + 1 {
    invariant every number: Number {
      if text.starts_with(style.bytes(number)) and style.bytes(number).size < size {
        any value in values { value.number == number }
      }
    }

    number = Number.of(text[..size].to_int() else continue) else continue
    written.clear()
    style.write(number, edit written)
    if written.bytes == text[..size] { values.push(Value { number, size }) }
  }

  values
}

// The size of any Int without padding.
const longest_numeral = 20
