part of matching

// A path that's at this token can go on to spell exactly this text.
spec fn finishes(tokens: [Token], at: Int, text: [u8]) -> Bool { endings_at(tokens, at).has(text) }

spec fn are_moves(tokens: [Token], at: Int, text: [u8], moves: [Move]) -> Bool {
  every move in moves { at < move.to <= tokens.size and move.size <= text.size }
}

spec fn Move.finishes(self, tokens: [Token], text: [u8]) -> Bool {
  @size <= text.size and finishes(tokens, @to, text[@size..])
}

spec fn any_finishes(tokens: [Token], text: [u8], moves: [Move]) -> Bool {
  moves.any(move => move.finishes(tokens, text))
}

// A token, and how much of the name a path has spelled when it gets there.
spec data Place { at: Int, offset: Int }

// A waiting path can only finish the name if it's there.
spec fn are_on_paths(tokens: [Token], name: [u8], waiting: [List<Size>], is_there: Bool) -> Bool {
  every offset in 0..min(waiting.size, name.size + 1) {
    every at in waiting[offset] {
      at <= tokens.size and (is_there or not finishes(tokens, at, name[offset..]))
    }
  }
}

spec fn is_winner(tokens: [Token], name: [u8], waiting: [List<Size>], place: Place) -> Bool {
  0 <= place.offset < min(waiting.size, name.size + 1)
    and (any at in waiting[place.offset] { at == place.at })
    and finishes(tokens, place.at, name[place.offset..])
}

// A path that's level with the lead or ahead of it takes it over, by a move that can finish.
spec fn next_lead(tokens: [Token], name: [u8], lead: Place, here: Place, moves: [Move]) -> Place {
  if here.at < lead.at or not 0 <= here.offset <= name.size { return lead }
  move = moves.first_where(move => move.finishes(tokens, name[here.offset..])) else return lead
  Place { at: move.to, offset: here.offset + move.size }
}

spec fn Value.is_at(self, text: [u8], style: Style) -> Bool {
  @size <= text.size and text[..@size] == style.bytes(@number)
}

spec fn are_values_at(text: [u8], style: Style, values: [Value]) -> Bool {
  (every value in values { value.is_at(text, style) }) and every number: Number {
    if style.can_write(number) and text.starts_with(style.bytes(number)) {
      any value in values { value.number == number }
    }
  }
}

spec fn any_fits(range: Range, values: [Value], endings: [Name], text: [u8]) -> Bool {
  values.any(
    value => range.has(value.number) and value.size <= text.size and endings.has(text[value.size..])
  )
}

spec fn follows(start: [u8], endings: [Name], text: [u8]) -> Bool {
  text.starts_with(start) and endings.has(text[start.size..])
}

proof fn product_has(starts: [Name], endings: [Name], text: [u8]) {
  claim product(starts, endings).has(text) == starts.any(start => follows(start, endings, text))

  if starts.size > 0 { product_has(starts[1..], endings, text) }
}

proof fn range_has(range: Range, values: [Value], endings: [Name], text: [u8]) {
  require are_values_at(text, range.style, values)
  claim product(range.values(), endings).has(text) == any_fits(range, values, endings, text)

  product_has(range.values(), endings, text)
  if range.values().find_where(start => follows(start, endings, text)) is some(index) {
    range.has_its_values(index)
  }
}
