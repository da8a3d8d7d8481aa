// Lists an expression's names one at a time, in a shell's order.
//
// Each name is a path through the tokens, with a choice at every group and range. For the next
// name, the latest choice that has another option takes it, and the path goes on from there.

import ./syntax { Token }

// The names that haven't been listed yet. Its memory is in proportion to the expression's size.
pub type Names { tokens: List<Token>, links: List<Link>, name: Text, choices: List<Choice> }

// Where a path can go from a token.
type Link {
  // For a comma or a close, the token that follows once the alternative before it has ended.
  exit: Size = 0,
  // For an open or a comma, the next comma in the same group.
  next_comma: Size? = none,
}

// An option that's still to be taken, and how much of the name comes before it.
type Choice { option: Option, name_size: Size }

// The alternative that follows an open or a comma, or one of a range's values.
type Option = alternative(Size) | value(Size, Int)

pub fn names_in(take tokens: List<Token>) -> Names {
  var choices = List<Choice>()
  if not tokens.is_empty() {
    choices.push(Choice { option: :alternative(0), name_size: 0 })
  }

  links = link(tokens)
  Names { tokens, links, name: "", choices }
}

// An exit leaves every group that ends there at once, so that a name doesn't cost a step for each
// group around it.
fn link(tokens: [Token]) -> List<Link> {
  var links = List.filled(tokens.size, Link {}), groups = List<Link>()
  for at, token in reverse tokens {
    match token {
      :text(_) | :range(_) => {}
      :close => {
        ends_another = tokens.get(at + 1) is some(:comma | :close)
        links[at].exit = if ends_another { links[at + 1].exit } else { at + 1 }
        groups.push(links[at])
      }
      :comma => {
        edit group = groups.last() else panic("each comma is in a group")
        links[at] = group
        group.next_comma = at
      }
      :open => links[at] = groups.pop() else panic("each open has its close")
    }
  }

  links
}

pub Names is Iterator {
  fn next(edit self) -> Text? {
    choice = try @choices.pop()
    @name.truncate(choice.name_size)
    var at = @choose(choice.option)
    while at < @tokens.size {
      at = match @tokens[at] {
        :text(text) => {
          @name.add(text)
          at + 1
        }
        :range(_) => @choose(:value(at, 0))
        :open => @choose(:alternative(at))
        :comma | :close => @links[at].exit
      }
    }

    @name
  }
}

// Takes an option, saves the one after it for later, and returns the next token on the path.
fn Names.choose(edit self, option: Option) -> Size {
  name_size = @name.size
  match option {
    :alternative(at) => {
      if @links[at].next_comma is some(comma) {
        @choices.push(Choice { option: :alternative(comma), name_size })
      }

      at + 1
    }
    :value(at, index) => {
      :range(range) = @tokens[at] else panic("only a range has values")
      if index + 1 < range.size() {
        @choices.push(Choice { option: :value(at, index + 1), name_size })
      }

      range.write(index, edit @name)
      at + 1
    }
  }
}
