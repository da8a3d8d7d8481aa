# braces

An operator would rather read `rack{1..4}-node{01..16}` than sixty-four machine names. This Stet
package folds a list of names into a short brace expression like that one, and expands an expression
back into its names. It can also count an expression's names, look one up, and combine two
expressions, even when they have too many names to list.

Folding is proved never to add or lose a name. That its answers are short, and that large
combinations have the right names, is only tested. There's a
[full list](#whats-proved-and-whats-only-tested) further down.

## Getting started
In your own Stet project, add the package:

```sh
stet add PATH/TO/THIS/FOLDER ops/braces
```

Then save this as src/main.stet, and run it with `stet run`. The comments show what it prints.

```stet
import ops/braces

fn main() {
  Console.print(braces.fold(["web03", "db", "web01", "web02"]))  // db,web{01..03}

  // Backticks keep Stet from reading the braces as an interpolation.
  Console.print(braces.expand(`web{1..3}`).list().join(" "))  // web1 web2 web3

  fleet = `rack{1..4}-node{01..16}`
  Console.print("{braces.count(fleet)}")  // 64

  up = braces.difference(fleet, `rack{1..4}-node{15,16}`)
  Console.print(up)  // rack{1..4}-node{01..14}
  Console.print("{braces.has(up, "rack2-node15")}")  // false
}
```

demo/main.stet is a longer example, which also handles a malformed expression.

## The calls
| Call | What it does |
|-|-|
| `fold(names)` | Returns a compact expression for exactly these names. Their order and any repeats make no difference. |
| `expand(expression)` | Returns an iterator that builds each name as you ask for it. |
| `count(expression)` | Returns how many names there are, as a `big.Nat`, without listing them. Check it before you collect the names of an expression that someone else wrote. |
| `escape(name)` | Escapes a name, for use inside an expression of your own. |
| `has(expression, name)` | Says whether `expand` would list the name, which is plain text with no escapes, and keeps all its blanks. It's never refused for size. |
| `union(first, second)` | Returns an expression for the names in either. |
| `intersection(first, second)` | Returns an expression for the names in both. |
| `difference(first, second)` | Returns an expression for the names in the first but not the second. |

`expand`, `count` and `has` fail with a `SyntaxError`, which has the `problem` and its byte `offset`.
Combining fails with a `CombineError`. That's `:malformed(input, error)`, where the input is
`:first` or `:second` and the error is a `SyntaxError`, or else it's `:too_complex`.

A count doesn't say how long the names are. Each can be about as long as the expression, so limit
its size too before you collect them.

Don't put one escaped name alone between braces, since that isn't a list: `{1..3}` would be read as
a range. For a whole list, `fold` is safer, and it also handles the empty name.

## Expressions
Commas separate the items of a list, and braces hold a list or a range inside a name.

| Expression | Names |
|-|-|
| `web,db` | web, db |
| `{ web, db }-{1..2}` | web-1, web-2, db-1, db-2 |
| `New York, Paris` | New York, Paris |
| `log{,.old}` | log, log.old |
| `{a,b{1,2}}x` | ax, b1x, b2x |
| `n{8..10}` | n8, n9, n10 |
| `n{08..10}` | n08, n09, n10 |
| `{30..10..10}` | 30, 20, 10 |
| `sd{a..c}` | sda, sdb, sdc |
| `n{{1..3},7}` | n1, n2, n3, n7 |
| `a\,b` | the one name `a,b` |
| `\ a` | the one name that's a space and an a |
| `{}` | the empty name |
| (empty, or only blanks) | none |

Groups nest to any depth. A range's numbers can be negative, and have up to 18 digits. As in bash, a
range inside a list needs its own braces, so `{1..3,7}` is the two names `1..3` and `7`, and a name
that's spelled twice is counted and listed twice.

Unlike bash, a comma outside braces separates names, and stray braces such as `{a}` or `a{b` are
refused instead of being kept as text. Only braces, commas, backslashes and some blanks are escaped,
so an expression isn't safe to paste into a shell.

### Blanks
Spaces, tabs, carriage returns and line feeds are ignored at the start and end of each item, at any
depth. So a file can have an item on each line:

```
rack{1..4}-node{01..16},
login{1, 2},
{
  db,
  web
}.example.com
```

Only a comma separates items. A blank in the middle of one is part of the name, as in `rack {1..3}`,
and so is a line feed with no comma beside it. An item of only blanks is empty, so a comma after the
last line adds the empty name. A range has no blanks inside its braces, and `{ 1..3 }` is refused.
A refusal's offset counts the blanks.

To keep a blank as an item's first or last byte, put a backslash before it. `escape`, `fold` and
combining do that for you, as in `rack{1..4}{,\ spare}`.

### Text from files and web pages
A byte order mark (U+FEFF), which some editors put at the start of a file, isn't a blank. Neither is
a no-break space (U+00A0), which often comes with text that's pasted from a web page. Each becomes
part of a name, so a difference then misses that name, with no warning. A missing comma, or a
backslash at the end of a line, does the same. Each of these was meant to leave only web3:

| `web1,web2,web3` less | Answer |
|-|-|
| a byte order mark, and then `web1,web2` | `web{1,3}` |
| `web1,`, a no-break space and `web2` | `web{2,3}` |
| `web1`, a line feed and `web2` | `web{1..3}` |
| `web1,\`, a line feed and `web2` | `web{2,3}` |

So clean such text before you pass it in.

## What folding finds
`fold` looks for shared text, runs of numbers or letters, and grids. A grid has every combination of
the values of its fields, such as each node in each rack, and is written as one product of them.

| Names | Expression |
|-|-|
| A grid | `{db,web}-{dev,prod}{1..3}.example.com` |
| A grid with a name missing | `rack{{1..3}-node16,{1..4}-node{01..15}}` |
| A grid with an extra name | `rack{{1..4}-node{01..16},2-node17}` |
| A grid inside a number | `room{1..12}{01..16}` |
| Numbers with and without zeros | `node{07,7}` |
| A grid in another script | `{名古屋,大阪,東京}・{本番,検証,開発}・{1..8}` |

**Punctuation** separates fields. In ASCII, that's everything but letters and digits. Outside ASCII,
it's what Unicode classes as punctuation (general category P), such as `·`, `–`, `—`, `・`, `、`, `：`
and `／`. Every other character outside ASCII is part of a word, as ü, é, 東 and symbols such as → are.

A complete grid comes back as one product. If its words don't contain the punctuation between its
fields, one extra name doesn't break it up, even where that would be shorter:
`{db,s3,web}.{1..8},web.9`. A grid of two rows is no exception, so one with a name missing can come
back as a smaller grid and an extra name: `{db,web}-{1..8},web-9`.

The expression is short, but not always the shortest possible. It's never longer than the plain
escaped list, which is the escaped names with commas between them and no braces around them.

## Combining
Names are compared byte for byte, however an expression spells them, so case and Unicode spelling
both matter. The answer spells each name once. Up to 100,000 names, it's the text that `fold` gives
for them. A larger answer may be written another way, but is never longer than the plain list:

| First | Less | Answer |
|-|-|-|
| `job{1..1000000000000}` | `job{5..10}` | `job{{1..4},{11..1000000000000}}` |
| `10.{0..255}.0.1:{1..65535}` | `10.7.0.1:22` | `10.{{{0..6},{8..255}}.0.1:{1..65535},7.0.1:{{1..21},{23..65535}}}` |

A combination that's too much work is refused as too complex, and never gives part of an answer.
Where names have up to 100 bytes, these are never refused:
- Two expressions that each have a `count` of up to 100,000.
- An intersection where either has a count of up to 1,000, or a difference where the first has, and
  the other is any expression of up to 1,000 bytes.
- A grid of any count with another, or with up to 1,000 listed names, either way round. Here a grid
  is one product of up to eight fields with punctuation between them. Each is a list of up to 100
  words or a range of step 1, and may have fixed text around it. **The words mustn't contain the
  punctuation that's between the fields,** though they may contain any other.

Such a grid with a hole comes back as a few products. Where the words do contain their separator, as
in `{db,db-eu}-{eu,eu-web}`, the names don't show where a field ends. That grid, like any other
expression, may be refused or come back long, but never with wrong names.

Some combinations that look harmless are refused:
- A range with a large step can be too complex with only a million names. The union of
  `{0..1125899906842624..1073741824}` with the empty expression is, though that range can still be
  counted, searched and intersected with a few names.
- So can `job{1..1000000000000}` less a megabyte of scattered job numbers.

[Time, memory and limits](#time-memory-and-limits) says just where the line is drawn.

## What's proved, and what's only tested
**These are proved,** for every input:
- Expanding what `fold` returns gives exactly the names that it was passed, each once and byte for
  byte, so 7 and 07 stay apart.
- The same set of names gives the same expression, whatever their order and repeats.
- The expression has no more bytes than the escaped names with commas between them. The empty name
  alone takes two, as `{}`.
- The plain escaped list reads back as the same names. So does one escaped name by itself, unless
  it's empty.
- `count` is exactly how many names `expand` lists, and the two refuse the same expressions with the
  same error.
- `expand` lists the names that src/meaning.stet defines, in its order. An expression is refused
  just when that file finds a mistake in it, with that problem and offset, and before any name is
  listed.
- Putting blanks where an item starts or ends changes neither the names that `expand` lists nor
  their order. A refusal keeps its problem, and its offset still points at the same byte. This
  leaves out a blank that a backslash escapes: `a\` is refused, but with a line feed after it, it's
  a name.
- `has` says yes just when `expand` would list the name, and refuses what `expand` does, with the
  same error.
- Combining always refuses a malformed input as malformed, and never as too complex. It gives
  `expand`'s error, and says which input has it. If both are malformed, it reports the first.
- If a union or an intersection is answered, swapping its inputs gives the same text.
- Small combinations are always answered, with exactly the right names, each once. For any others,
  the names are only tested. Small means that names have up to 100 bytes, and it's one of these:
  - A union whose inputs' counts add up to 100,000 at most.
  - An intersection or a difference whose inputs each have a count of up to 100,000.
  - An intersection or a difference of an input whose count is up to 1,000, and any expression of up
    to 1,000 bytes. In a difference, the one with few names comes first.
- Every call, and each step of `expand`'s iterator, always ends and never panics.

**The proofs stop here:**
- They suppose that there's enough memory and stack, and that Stet's own libraries keep their
  claims. They don't limit time or memory. Only `fold`'s search, combining large inputs and the
  multiplying of huge counts recurse, and each has a bounded depth.
- The search for a short expression isn't proved to be right. Its proposal is **checked on every
  call**, by a check that's proved to let no wrong one through, and `fold` returns the plain list if
  it fails. So a slip in the search would give a longer answer, and never a wrong one.

**These are only tested:**
- src/meaning.stet defines the syntax that's described above. The package is compared with a
  separate plain expander, on every short expression and on generated ones, including the problem
  and offset of each refusal, and ranges of 18 digits.
- `fold` is compact: the search's proposals are right, are accepted, and have the grids, runs
  and shared text. That includes grids with any punctuation, and with one extra name
  (tests/grids.tests).
- Combinations that aren't small have the right names, each once. Unlike `fold`'s search,
  their work isn't checked on every call. The code for large inputs is compared with the plain
  expander on small sets. Large answers are checked by their counts and by looking names up
  (test/random_grids.stet).
- An answer of up to 100,000 names is the text that `fold` gives, and a larger one is readable and
  no longer than the plain list.
- Grids and the larger unions are never refused, and the calls keep to 10 seconds and 1 GB
  (test/large_combinations.stet and test/heavy_folds.stet).
- Folded and combined expressions have no backslash before a blank in the middle of an item.
- Escaped names can be put together with groups of your own.
- Large inputs take little time (test/large.stet), even where the count is huge
  (test/counting_time.stet). Counting and listing ten million names takes under 2 MB
  (test/memory.stet). The memory for folding was measured by hand.

## Time, memory and limits
A grid of a million names folds in about 2 seconds and 350 MB, and a million random words in about
11 seconds. Long names with many fields can take about 50 times their size in memory. Listing ten
million names takes 0.2 seconds, and under 1 MB.

Taking one name out of a grid takes a few milliseconds, or up to a second if the answer is small
enough to fold. Of the hostile inputs of up to a megabyte that were tried, the slowest combination
took about 7 seconds and the largest 750 MB. `has` took up to 5 seconds and 130 MB with a name of 250
bytes. Its time can grow with the expression's size times the name's, so limit both if they come
from someone else.

To combine inputs with few names, the package lists them. It turns others into automata, which are
graphs of characters whose size depends on an expression's shape and not on its count. A combination
of those is too complex if any of these holds:
- It takes over 250 million steps, which is up to about 5 seconds or 750 MB. Steps are counted, not
  timed, so the same inputs are always refused or always answered. Besides the two examples above,
  `{1..1000000000000}` less `{1..1000000000000..97}` reaches that, and so can two megabytes of
  unrelated names. If the names have punctuation outside ASCII, an answer that's too much work to
  write gets a second try, with the same steps and that punctuation inside its words.
- It has to follow a name for 1,000 characters or more.
- Its answer has up to 100,000 names, and they're too large to fold: over 10 million bytes in all,
  where each byte after a name's 100th counts as three.
