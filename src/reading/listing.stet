// Lists an expression's names one at a time, in a shell's order.
//
// Each name is a path through the tokens, with a choice at every group and range. For the next
// name, the latest choice that has another option takes it, and the path goes on from there.

part proofs/listing

import ../meaning { Name, prefixed, product }
import ../syntax/syntax { Token, is_one_group, reading_at }

// The names that haven't been listed yet. Its memory is in proportion to the expression's size.
pub type Names { tokens: List<Token>, links: List<Link>, name: Text, choices: List<Choice> }
  claim are_links(@tokens, @links)
  claim every choice in @choices {
    choice.option.is_in(@tokens) and @name.bytes.is_boundary(choice.name_size)
  }
  claim every later in 0..@choices.size {
    every earlier in 0..later { @choices[earlier].name_size <= @choices[later].name_size }
  }
  // There are never more choices than tokens, however many names have been listed.
  claim every position, choice in @choices { position <= choice.option.token() }

// The names that are still to be listed, in order.
pub spec fn Names.remaining(self) -> List<Name> { pending(@tokens, @name, @choices) }

// Where a path can go from a token.
pub data Link {
  // For a comma or a close, the token that follows once the alternative before it has ended.
  exit: Size = 0,
  // For an open or a comma, the next comma in the same group.
  next_comma: Size? = none,
}

// An option that's still to be taken, and how much of the name comes before it.
type Choice { option: Option, name_size: Size }

// The alternative that follows an open or a comma, or one of a range's values.
type Option = alternative(Size) | value(Size, Int)

pub fn names_in(take tokens: List<Token>) -> Names {
  proved require tokens.size == 0 or is_one_group(tokens)
  claim result.remaining() == syntax.names_in(tokens)

  proof if tokens.size > 0 { syntax.groups_match_depth(tokens, 1) }
  var choices = List<Choice>()
  if not tokens.is_empty() {
    choices.push(Choice { option: :alternative(0), name_size: 0 })
  }

  links = link(tokens)
  Names { tokens, links, name: "", choices }
}

// An exit leaves every group that ends there at once, so that a name doesn't cost a step for each
// group around it.
pub fn link(tokens: [Token]) -> List<Link> {
  proved require tokens.size == 0 or is_one_group(tokens)
  claim are_links(tokens, result)

  var links = List.filled(tokens.size, Link {}), groups = List<Link>()
  for at, token in reverse tokens {
    invariant every done in at..tokens.size { is_link(tokens, done, links[done]) }
    invariant are_groups_at(tokens, at, groups)

    proof syntax.groups_match_depth(tokens, at + 1)
    proof syntax.groups_match_depth(tokens, at)
    match token {
      :text(_) | :range(_) => {}
      :close => {
        ends_another = tokens.get(at + 1) is some(:comma | :close)
        links[at].exit = if ends_another { links[at + 1].exit } else { at + 1 }
        groups.push(links[at])
      }
      :comma => {
        edit group = groups.last() else panic("each comma is in a group")
        links[at] = group
        group.next_comma = at
      }
      :open => links[at] = groups.pop() else panic("each open has its close")
    }
  }

  links
}

pub Names is Iterator {
  fn next(edit self) -> Text? {
    claim if result is some(name) { (old self).remaining() == [name.bytes] + @remaining() }
    claim if result is none { (old self).remaining().size == 0 and @remaining().size == 0 }
    claim never panics
    claim terminates

    choice = try @choices.pop()
    @name.truncate(choice.name_size)
    proof pending_ignores_end(@tokens, @name, (old @name).bytes[choice.name_size..], @choices)
    var at = @choose(choice.option)
    while at < @tokens.size {
      decreases @tokens.size - at
      invariant @choices.size <= at <= @tokens.size
      invariant (old self).remaining() == prefixed(@name, endings_at(@tokens, at)) + @remaining()

      at = match @tokens[at] {
        :text(text) => {
          proof pending_ignores_end(@tokens, @name, text, @choices)
          proof prefixed_twice(@name, text, endings_at(@tokens, at + 1))
          @name.add(text)
          at + 1
        }
        :range(_) => @choose(:value(at, 0))
        :open => @choose(:alternative(at))
        :comma | :close => @links[at].exit
      }
    }

    @name
  }
}

// Takes an option, saves the one after it for later, and returns the next token on the path.
fn Names.choose(edit self, option: Option) -> Size {
  proved require option.is_in(@tokens) and @choices.size <= option.token()
  claim result == option.token() + 1 and @choices.size <= result
  claim @tokens == old @tokens
  claim prefixed(old @name, option.endings(@tokens)) + (old self).remaining()
    == prefixed(@name, endings_at(@tokens, result)) + @remaining()

  name_size = @name.size
  match option {
    :alternative(at) => {
      proof prefixed_join(@name, endings_at(@tokens, at + 1), later_at(@tokens, at + 1))
      if @links[at].next_comma is some(comma) {
        @choices.push(Choice { option: :alternative(comma), name_size })
      }

      at + 1
    }
    :value(at, index) => {
      :range(range) = @tokens[at] else panic("only a range has values")
      if index + 1 < range.size() {
        @choices.push(Choice { option: :value(at, index + 1), name_size })
      }

      proof {
        (value, endings) = (range.values()[index], endings_at(@tokens, at + 1))
        pending_ignores_end(@tokens, @name, value, @choices)
        prefixed_twice(@name, value, endings)
        prefixed_join(
          @name,
          prefixed(value, endings),
          product(range.values()[index + 1..], endings),
        )
      }

      range.write(index, edit @name)
      at + 1
    }
  }
}
