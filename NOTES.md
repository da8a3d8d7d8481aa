# Notes

## Open questions
- A grid of two rows with one name missing is also a smaller grid with one extra name. It's written
  as that, by rule 5: `{db,web}-{1..8},web-9`, and not the shorter `db-{1..8},web-{1..9}`. Should two
  rows be an exception?

## Rules that must always hold
1. Expanding what I folded gives me exactly my names, each once, with none added or lost.
2. Leading zeros matter: 7 and 07 are never merged.
3. The same names give the same expression, in whatever order and however often I pass them.
4. The expression is never longer than the plain escaped list.
5. A complete grid of separate fields comes back as one product, like `rack{1..4}-node{01..16}`,
   whether or not its punctuation is ASCII. One extra name doesn't break it up.
6. The count is exactly how many names would be listed, and neither counting nor listing builds
   them all at once.
7. A malformed expression is refused, with the place of the mistake, before any name is listed.
8. An escaped name, and the plain escaped list, read back as the same names.
9. No names and no expression, whoever wrote them, make a call panic or run forever.
10. A combined expression has exactly the names that I asked for, each once, or I get a refusal.
11. Membership says yes just when expanding would list the name.
12. Blanks that I put around the items of an expression never change its names or their order.
13. A refusal points at the mistake in the text as I wrote it, counting its blanks.
14. A combination that's promised an answer gets one, within 10 seconds and 1 GB for inputs of up to
    a megabyte.

## Other rules
- The plain escaped list is `a,b`, with no braces around it, and its length is in bytes.
- Compact means short and easy to read, and not shortest. Two grids with values in common, a small
  one with several extras, or one whose values contain its separator can come back in more pieces
  than a person would write.
- A grid and its extra name still share the text that both begin or end with, and are in the list's
  usual order, so the extra name can come first.
- If the search proposes the wrong names, `fold` quietly returns the plain list, sorted by bytes.
- `escape` leaves dots alone.
- A blank after a backslash is part of the name, even at an item's start or end. So a backslash at
  the end of a line escapes the line feed, and isn't refused.
- A name can begin or end with blanks. `escape` and the plain escaped list put a backslash before a
  blank that's a name's first or last byte, and before no other blank. A folded or combined
  expression does the same for each item's first and last byte, and has no blanks for looks.
- `{}` is only the empty name when it's the whole expression, apart from blanks around it. `{ }` and
  `a, {}` are refused.
- The name that `has` looks up, and those that `fold` is passed, keep all their blanks.
- A folded list is sorted with numbers first, by value, so 9 comes before 10. An item with braces of
  its own is placed by what it's written with first, so the expanded names may not be in order.
- A run becomes a range if it has three values in a row, or four numbers with a larger step, and the
  range is no longer than listing them. Folding writes no falling or negative ranges, since a minus
  sign in a name is just a dash.
- A word is only cut to share four bytes or more, or for a run of last letters, as in `sd{a..f}`.
- A number is only cut to share six digits or more, or where three or more runs end in the same two
  or more digits, as in `room{1..3}{01..16}`.
- Names are compared byte by byte, so case and Unicode spelling both matter.
- Sharing stops 64 levels down. Below that, names are listed in full.
- Of several mistakes, the one reported is the first that a reader going from left to right could be
  sure of. So an unclosed brace comes last, and it's the innermost one. In a range, the step is
  looked at before the ends.
- Leading zeros don't count toward a range's 18 digits, and a number can't have a plus sign.
- Membership and combining go by the names, byte for byte, however an expression spells them.
- A combined answer of up to 100,000 names is the text that `fold` gives. A larger one is never
  longer than the plain escaped list, and keeps runs as ranges.
- Swapping the inputs of a union or an intersection changes neither its answer nor whether it's too
  complex.
- A malformed input is refused even if the answer wouldn't depend on it. If both are malformed, the
  first is reported.
- A combination that's too much work is refused as too complex, always for the same inputs, and
  never with part of an answer. Membership is never refused for size.
- In the promises never to refuse, an expression's names are measured by its count, and its bytes
  include its blanks.
- With inputs of up to a megabyte, combining takes at most 10 seconds and 1 GB. So does membership,
  for a name of up to 250 bytes.
