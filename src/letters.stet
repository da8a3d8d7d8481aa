// Says which characters words are made of, for both folded expressions and large answers.

import unicode

// Outside ASCII, everything but punctuation counts as a letter. That keeps an accent with its
// letter, and the parts of an emoji together.
pub fn is_letter(char: Char) -> Bool {
  if Int(char) < 128 { return char is 'a'..='z' | 'A'..='Z' }

  unicode.category(char) is not :connector_punctuation | :dash_punctuation | :open_punctuation
    | :close_punctuation | :initial_punctuation | :final_punctuation | :other_punctuation
}
