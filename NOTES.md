# Notes

## Rules that must always hold
1. Expanding what I folded gives me exactly my names, each once, with none added or lost. Leading
   zeros matter, so 7 and 07 are never merged.
2. The same names give the same expression, in whatever order and however often I pass them.
3. The expression is never longer than the plain escaped list.
4. A complete grid of separate fields comes back as one product, like `rack{1..4}-node{01..16}`,
   whether or not its punctuation is ASCII. One extra name doesn't break it up, even if it has only
   two rows.
5. The count is exactly how many names would be listed, and neither counting nor listing builds
   them all at once.
6. A malformed expression is refused before any name is listed. The refusal points at the mistake in
   the text as I wrote it, counting its blanks.
7. An escaped name, and the plain escaped list, read back as the same names.
8. No names and no expression, whoever wrote them, make a call panic or run forever.
9. A combined expression has exactly the names that I asked for, each once, or I get a refusal.
10. Membership says yes just when expanding would list the name.
11. Blanks that I put around the items of an expression never change its names or their order.
12. A combination that's promised an answer gets one. With inputs of up to a megabyte, any
    combination takes at most 10 seconds and 1 GB. So does membership, for a name of up to 250 bytes.

## Other rules
### Reading
- `{}` is only the empty name when it's the whole expression, apart from blanks around it. `{ }` and
  `a, {}` are refused.
- Leading zeros don't count toward a range's 18 digits, and a number can't have a plus sign.
- Of several mistakes, the one reported is the first that a reader going from left to right could be
  sure of. So an unclosed brace comes last, and it's the innermost one. In a range, the step is
  looked at before the ends.
- In the promises never to refuse, an expression's bytes include its blanks.

### Writing
- A blank gets a backslash only as the first or last byte of an item, or of a name that's passed to
  `escape`. No blanks are added for looks.
- A folded list is sorted with numbers first, by value, so 9 comes before 10. An item with braces of
  its own is placed by what it's written with first, so the expanded names may not be in order. If
  the search for a short expression goes wrong, the plain list that replaces it is sorted by bytes.
- A run becomes a range if it has three values in a row, or four numbers with a larger step. That
  goes for answers that are too large to fold, too. In a fold, the range also has to be no longer
  than listing its values. No falling or negative ranges are written, since a minus sign in a name
  is just a dash.
- A word is only cut to share four bytes or more, or for a run of last letters, as in `sd{a..f}`.
- A number is only cut to share six digits or more, or where three or more runs end in the same two
  or more digits, as in `room{1..3}{01..16}`.
- A grid and its extra name still share the text that both begin or end with, and are in the list's
  usual order, so the extra name can come first.
- Two grids with values in common, a small one with several extra names, or one whose values contain
  its separator can come back in more pieces than a person would write.
- Sharing stops 64 levels down. Below that, names are listed in full.
