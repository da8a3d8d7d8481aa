// Parts of a large answer. They're joined without copying their text, which is only written once
// the answer is known to be affordable.

import ../automata/budget { Budget }
import ../automata/states { Amount, plenty }
import ../folding/checking
import ../syntax/letters { Letters }
import ../syntax/output { Output }
import ../syntax/syntax

pub type Label = Frozen<Tree>

pub type Tree {
  pub readonly size: Amount,
  // A list has commas outside any braces, so it needs braces before anything is put beside it.
  is_list: Bool = false,
  // The text is one name's, and its blanks only get their backslashes once its place is known.
  is_name: Bool = false,
  text: Text = "",
  parts: List<Label> = [],
}

pub fn of_name(name: Str) -> Label {
  text = syntax.escape_special(name)
  Frozen.of(Tree { size: min(text.size, plenty), is_name: true, text })
}

// The names are sorted and distinct, and there's at least one.
pub fn of_names(names: [Str], letters: Letters) -> Label {
  if names is [name] { of_name(name) } else { of_expression(checking.fold_set(names, letters)) }
}

// The expression is well formed.
pub fn of_expression(take text: Text) -> Label {
  Frozen.of(Tree { size: min(text.size, plenty), is_list: is_list(text), text })
}

fn is_list(expression: Str) -> Bool {
  var depth = 0, is_escaped = false
  for byte in expression.bytes {
    match byte {
      _ if is_escaped => {}
      '{' => depth += 1
      '}' => depth -= 1
      ',' if depth == 0 => return true
      else => {}
    }

    is_escaped = byte == '\\' and not is_escaped
  }

  false
}

// Returns a label for each of one's names followed by each of the other's.
pub fn product(a: Label, b: Label) -> Label {
  if a.size == 0 { return b }
  if b.size == 0 { return a }
  size = a.size + b.size + 2 * (Int(a.is_list) + Int(b.is_list))
  Frozen.of(Tree { size: min(size, plenty), parts: [a, b] })
}

// Returns a label for the names of all these, which have none in common.
pub fn any_of(take parts: List<Label>) -> Label {
  if parts is [only] { return only }
  size = parts.sum(part => i128(part.size)) + max(parts.size - 1, 0)
  Frozen.of(Tree { size: Amount(min(size, plenty)), is_list: true, parts })
}

type Pending = label(Label) | mark(Ascii)

// A list's labels can nest as deeply as it's long, so this doesn't recurse.
pub fn written(label: Label, edit budget: Budget) -> Text {
  budget.spend(label.size)
  var output = Output(), stack: List<Pending> = [:label(label)]
  while stack.pop() is some(next) {
    budget.spend(1)
    match next {
      :mark(mark) => output.add_mark(mark)
      :label(tree) if tree.is_name =>
        output.add_part(tree.text, stack.last() is none | some(:mark(',' | '}')))
      :label(tree) => {
        output.add_finished(tree.text)
        for at, part in reverse tree.parts {
          if part.is_list and not tree.is_list {
            stack.extend([:mark('}'), :label(part), :mark('{')])
          } else {
            stack.push(:label(part))
          }

          if tree.is_list and at > 0 { stack.push(:mark(',')) }
        }
      }
    }
  }

  output.into_text()
}
