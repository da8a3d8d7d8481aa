// Parts of a large answer. They're joined without copying their text, which is only written once
// the answer is known to be affordable.

import ../automata/budget { Budget }
import ../automata/states { Amount, plenty }
import ../syntax/syntax

pub type Label = Frozen<Tree>

// A list has commas outside any braces, so it needs braces before anything is put beside it.
pub type Tree { pub readonly size: Amount, is_list: Bool, text: Text = "", parts: List<Label> = [] }

// The expression is well formed. Here an empty one stands for the empty name, and a lone blank for
// itself, since it's not yet known whether that needs a backslash.
pub fn of(take expression: Text) -> Label {
  Frozen.of(Tree {
    size: min(expression.size, plenty),
    is_list: is_list(expression),
    text: expression,
  })
}

pub fn is_lone_blank(text: Str) -> Bool { text.size == 1 and syntax.blanks.has(text[0]) }

fn is_list(expression: Str) -> Bool {
  var depth = 0, is_escaped = false
  for byte in expression.bytes {
    match byte {
      _ if is_escaped => {}
      '{' => depth += 1
      '}' => depth -= 1
      ',' if depth == 0 => return true
      else => {}
    }

    is_escaped = byte == '\\' and not is_escaped
  }

  false
}

// Returns a label for each of one's names followed by each of the other's.
pub fn product(a: Label, b: Label) -> Label {
  if a.size == 0 { return b }
  if b.size == 0 { return a }
  size = a.size + b.size + 2 * (Int(a.is_list) + Int(b.is_list))
  Frozen.of(Tree { size: min(size, plenty), is_list: false, parts: [a, b] })
}

// Returns a label for the names of all these, which have none in common.
pub fn any_of(take parts: List<Label>) -> Label {
  if parts is [only] { return only }
  size = parts.sum(part => i128(part.size)) + max(parts.size - 1, 0)
  Frozen.of(Tree { size: Amount(min(size, plenty)), is_list: true, parts })
}

type Pending = label(Label) | mark(Char)

// A list's labels can nest as deeply as it's long, so this doesn't recurse.
pub fn written(label: Label, edit budget: Budget) -> Text {
  budget.spend(label.size)
  var text = "", item_start = 0, stack: List<Pending> = [:label(label)]
  while stack.pop() is some(next) {
    budget.spend(1)
    match next {
      :mark(char) => {
        text.push_char(char)
        if char != '}' { item_start = text.size }
      }
      :label(tree) => {
        is_item_end = stack.last() is none | some(:mark(',' | '}'))
        if is_lone_blank(tree.text) and (text.size == item_start or is_item_end) { text.add(`\`) }
        text.add(tree.text)
        for at, part in reverse tree.parts {
          if part.is_list and not tree.is_list {
            stack.extend([:mark('}'), :label(part), :mark('{')])
          } else {
            stack.push(:label(part))
          }

          if tree.is_list and at > 0 { stack.push(:mark(',')) }
        }
      }
    }
  }

  text
}
