// Says which characters words are made of, for both folded expressions and large answers.

import unicode

// Outside ASCII, the `usual` letters are everything but punctuation. That keeps an accent with its
// letter, and the parts of an emoji together. The `wide` ones include that punctuation too. They're
// only for the second try at a large answer, in src/writing/writing.stet.
pub type Letters = usual | wide

pub fn Letters.has(self, char: Char) -> Bool {
  if Int(char) < 128 { return char is 'a'..='z' | 'A'..='Z' }
  self is :wide or not is_punctuation(char)
}

// Returns the letters that the text begins with.
pub fn Letters.leading_word(self, text: Str) -> Str {
  from text

  unicode.split_prefix_where(text, char => @has(char)).0
}

// Says whether the text has punctuation outside ASCII, which is all that the wide letters add.
pub fn has_wide_punctuation(text: Str) -> Bool {
  text.chars.any(char => Int(char) >= 128 and is_punctuation(char))
}

fn is_punctuation(char: Char) -> Bool {
  unicode.category(char) is :connector_punctuation | :dash_punctuation | :open_punctuation
    | :close_punctuation | :initial_punctuation | :final_punctuation | :other_punctuation
}
