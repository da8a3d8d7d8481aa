part of listing

pub spec fn endings_at(tokens: [Token], at: Int) -> List<Name> { reading_at(tokens, at).endings }

// The endings from the start of the later alternatives, in the innermost group at this token.
pub spec fn later_at(tokens: [Token], at: Int) -> List<Name> {
  group = reading_at(tokens, at).groups.last() else return []
  group.later
}

// The exit is past `at`, and these are the endings from there.
spec fn exits_to(tokens: [Token], at: Int, exit: Int, endings: [Name]) -> Bool {
  at < exit <= tokens.size and endings_at(tokens, exit) == endings
}

// The comma is at `from` or later, and these are the endings of the alternatives that follow it.
spec fn leads_to(tokens: [Token], from: Int, next_comma: Size?, later: [Name]) -> Bool {
  comma = next_comma else return later.size == 0
  from <= comma < tokens.size
    and tokens[comma] is :comma
    and later == endings_at(tokens, comma + 1) + later_at(tokens, comma + 1)
}

spec fn is_link(tokens: [Token], at: Int, link: Link) -> Bool {
  require 0 <= at < tokens.size

  (tokens[at] is not (:comma | :close) or exits_to(tokens, at, link.exit, endings_at(tokens, at)))
    and (tokens[at] is not (:open | :comma)
      or leads_to(tokens, at + 1, link.next_comma, later_at(tokens, at + 1)))
}

pub spec fn are_links(tokens: [Token], links: [Link]) -> Bool {
  links.size == tokens.size and every at in 0..tokens.size { is_link(tokens, at, links[at]) }
}

// Each link stands for one of the groups that this token is in.
spec fn are_groups_at(tokens: [Token], at: Int, links: [Link]) -> Bool {
  groups = reading_at(tokens, at).groups
  links.size == groups.size and every level in 0..links.size {
    exits_to(tokens, at, links[level].exit, groups[level].after)
      and leads_to(tokens, at, links[level].next_comma, groups[level].later)
  }
}

spec fn Option.token(self) -> Int {
  match self {
    :alternative(at) | :value(at, _) => at
  }
}

spec fn Option.is_in(self, tokens: [Token]) -> Bool {
  match self {
    :alternative(at) => at < tokens.size and tokens[at] is :open | :comma
    :value(at, index) =>
      at < tokens.size and tokens[at] is :range(range) and 0 <= index < range.values().size
  }
}

// Every way to finish a name by this option, and then by the options after it.
spec fn Option.endings(self, tokens: [Token]) -> List<Name> {
  match self {
    :alternative(at) => endings_at(tokens, at + 1) + later_at(tokens, at + 1)
    :value(at, index) if @is_in(tokens) and tokens[at] is :range(range) =>
      product(range.values()[index..], endings_at(tokens, at + 1))
    :value(_, _) => []
  }
}

// The names that these choices lead to, the latest first.
spec fn pending(tokens: [Token], name: [u8], choices: [Choice]) -> List<Name> {
  choice = choices.last() else return []
  prefixed(name[..min(choice.name_size, name.size)], choice.option.endings(tokens))
    + pending(tokens, name, choices[..choices.size - 1])
}

// Changing the end of the name makes no difference to the choices that come before it.
proof fn pending_ignores_end(tokens: [Token], start: [u8], end: [u8], choices: [Choice]) {
  require every choice in choices { choice.name_size <= start.size }
  claim pending(tokens, start + end, choices) == pending(tokens, start, choices)

  if choices.size > 0 {
    pending_ignores_end(tokens, start, end, choices[..choices.size - 1])
  }
}

proof fn prefixed_twice(a: [u8], b: [u8], endings: [Name]) {
  claim prefixed(a, prefixed(b, endings)) == prefixed(a + b, endings)
}

proof fn prefixed_join(start: [u8], a: [Name], b: [Name]) {
  claim prefixed(start, a + b) == prefixed(start, a) + prefixed(start, b)
}
