# Notes

## Open questions
- **What is "the plain escaped list"?** It could be `a,b` or `{a,b}`. The package takes the shorter,
  `a,b`, so that the promise holds on both readings. A comma outside braces therefore separates
  names, as in a host list, where a shell would keep it as text.
- **How are no names, and the empty name alone, written?** Both would be an empty list. The empty
  expression has no names, and `{}` is the escaped form of the empty name when it's alone.
- **Does "compact" mean shortest?** It's taken to mean short and easy to read, so words and numbers
  are mostly kept whole, even where cutting one would save a byte.
- **Must every grid be found?** A grid alone, or with one extra name, is. Two grids with values in
  common, or a small one with several extras, can come back in more pieces than a person would
  write. So can a grid whose values contain its separator. Finding more would take a slower search.
- **Should a slip in the search be loud?** If it proposes the wrong names, `fold` quietly returns the
  plain list, sorted by bytes. A panic would get the bug reported, but could stop the caller.
- **Should `escape` escape two dots?** It doesn't, so a list that a caller builds from the one name
  `1..3` is the range `{1..3}`. With the dots escaped, that would be refused, like any list of one.

## Rules that must always hold
1. Expanding what I folded gives me exactly my names, each once, with none added or lost.
2. Leading zeros matter: 7 and 07 are never merged.
3. The same names give the same expression, in whatever order and however often I pass them.
4. The expression is never longer than the plain escaped list.
5. A complete grid of separate fields comes back as one product, like `rack{1..4}-node{01..16}`.
6. The count is exactly how many names would be listed, and neither counting nor listing builds
   them all at once.
7. A malformed expression is refused, with the place of the mistake, before any name is listed.
8. An escaped name, and the plain escaped list, read back as the same names.
9. No names and no expression, whoever wrote them, make a call panic or run forever.

## Other rules
- A folded list is sorted with numbers first, by value, so 9 comes before 10. An item with braces of
  its own is placed by what it's written with first, so the expanded names may not be in order.
- A run becomes a range if it has three values in a row, or four numbers with a larger step, and the
  range is no longer than listing them. Folding writes no falling or negative ranges, since a minus
  sign in a name is just a dash.
- A word is only cut to share four bytes or more, or for a run of last letters, as in `sd{a..f}`.
- A number is only cut to share six digits or more, or where three or more runs end in the same two
  or more digits, as in `room{1..3}{01..16}`.
- Names are compared byte by byte, so case and Unicode spelling both matter.
- Sharing stops 64 levels down. Below that, names are listed in full.
- Of several mistakes, the one reported is the first that a reader going from left to right could be
  sure of. So an unclosed brace comes last, and it's the innermost one. In a range, the step is
  looked at before the ends.
- Leading zeros don't count toward a range's 18 digits, and a number can't have a plus sign.
