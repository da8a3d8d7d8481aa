# braces

A Stet package that folds lists of similar names into brace expressions such as
`rack{1..4}-node{01..16}`, and counts or lists the names in such an expression without building them
all at once.

Add it to your project with `stet add PATH/TO/THIS/FOLDER ops/braces`, and then:

```stet
import ops/braces

fn main() {
  Console.print(braces.fold(["web03", "db", "web01", "web02"]))  // db,web{01..03}

  // Backticks keep Stet from reading the braces as an interpolation.
  fleet = `rack{1..4}-node{01..16}`
  Console.print("{braces.count(fleet)}")  // 64
  for name in braces.expand(fleet) { Console.print(name) }  // rack1-node01, rack1-node02, ...
}
```

demo/main.stet is a longer example, which also handles a malformed expression.

| Call | What it does |
|-|-|
| `fold(names)` | Returns a compact expression for exactly these names. Their order and any repeats make no difference. |
| `expand(expression)` | Returns an iterator that builds each name as you ask for it. |
| `count(expression)` | Returns how many names there are, as a `big.Nat`, without listing them. Check it before you collect the names of an expression that someone else wrote. |
| `escape(name)` | Escapes a name, for use inside an expression of your own. |

`expand` and `count` fail with a `SyntaxError`, which has the `problem` and its byte `offset`.

## Expressions
| Expression | Names |
|-|-|
| `web,db` | web, db |
| `log{,.old}` | log, log.old |
| `{a,b{1,2}}x` | ax, b1x, b2x |
| `n{8..10}` | n8, n9, n10 |
| `n{08..10}` | n08, n09, n10 |
| `{30..10..10}` | 30, 20, 10 |
| `sd{a..c}` | sda, sdb, sdc |
| `n{{1..3},7}` | n1, n2, n3, n7 |
| `a\,b` | the one name `a,b` |
| `{}` | the empty name |
| (empty) | none |

Groups nest to any depth. A range's numbers can be negative, and have up to 18 digits. As in bash, a
range inside a list needs its own braces, so `{1..3,7}` is the two names `1..3` and `7`, and a name
that's spelled twice is counted and listed twice.

Unlike bash, a comma outside braces separates names, and stray braces such as `{a}` or `a{b` are
refused instead of being kept as text. Only braces, commas and backslashes are escaped, so an
expression isn't safe to paste into a shell.

## What folding finds
| Names | Expression |
|-|-|
| A grid | `{db,web}-{dev,prod}{1..3}.example.com` |
| A grid with a name missing | `rack{{1..3}-node16,{1..4}-node{01..15}}` |
| A grid with an extra name | `rack{{1..4}-node{01..16},2-node17}` |
| A grid inside a number | `room{1..12}{01..16}` |
| Numbers with and without zeros | `node{07,7}` |

The expression is short, but not always the shortest possible. A grid of a million names folds in
about 3 seconds and 600 MB, and a million random words in about 11. Listing ten million names takes
0.2 seconds, and under 1 MB.

## What's proved, checked and tested
**Proved,** for every call that returns:
- The same set of names gives the same expression, whatever their order and repeats.
- The expression has no more bytes than the escaped names with commas between them. The empty name
  alone takes two, as `{}`.
- Once a range has been read, it has as many values as fit between its ends, each one step further
  from the first.

**Checked on every call:** `fold` expands its own answer, and panics if that doesn't give exactly
the names that it was passed, each once and with its leading zeros. It's proved that no answer skips
this check.

**Only tested:**
- That `expand` and `count` read expressions correctly, and refuse malformed ones. They're compared
  with a separate plain expander, on every short expression and on generated ones.
- That `fold` finishes and passes its check, and finds the grids, runs and shared text.
- That large inputs take little time (test/large.stet). Memory was measured by hand.
