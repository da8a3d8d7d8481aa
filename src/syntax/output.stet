// Writes an expression from left to right, for writers that never hold a whole item at once.

import ./syntax

pub type Output { pub readonly text: Text, item_start: Size }

pub fn Output.new() -> Output { Output { text: "", item_start: 0 } }

// Adds a brace or a comma of a list.
pub fn Output.add_mark(edit self, mark: Ascii) {
  claim @text.size > old @text.size

  @text.push(mark)
  if mark != '}' { @item_start = @text.size }
}

// Adds part of an item. A blank at either end of the part has no backslash yet, and gets one if it
// turns out to be at an end of the item.
pub fn Output.add_part(edit self, part: Str, ends_item: Bool) {
  claim @text.size >= old @text.size + part.size

  start = @text.size
  @text.add(part)
  syntax.escape_blanks(edit @text, start, start == @item_start, ends_item)
}

// Adds an expression that already has all its backslashes.
pub fn Output.add_finished(edit self, expression: Str) { @text.add(expression) }

pub fn Output.into_text(take self) -> Text { @text }
