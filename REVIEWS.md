# Reviews

## 2027-01-07, at 5ee311c
No wrong name, wrong count or panic was found. The three bugs are broken promises about limits.

**Tried,** through a caller built with `stet build`:
- About 57,000 random combinations, most with answers of over 100,000 names, against a separate
  parser and automaton. They had steps, negative and padded ranges, escapes and blanks. Every answer
  that was compared had the right names, each once. About 100 were too long to compare.
- About 5,000 combinations of grids of up to eight fields, with each other and with 1,000 names.
  None was refused, where the words didn't contain the punctuation between the fields.
- 6,000 shuffled grids, which all folded to one product. Up to a million addresses, and large sets
  of UUIDs, paths and nested prefixes, folded in under 10 seconds each.
- Odd blanks and ranges, and hostile megabytes for `count`, `has` (6 seconds at most) and combining.

### Bugs
The inputs are made in Python 3.

**1. A grid whose words contain its separator is refused, even less one name.**
```python
import itertools, random; r = random.Random(1)
W = ["-".join(p) for n in (1, 2, 3) for p in itertools.product(["db", "eu", "us", "web"], repeat=n)]
F = [r.sample(W, 42) for _ in range(8)]
G = "-".join("{" + ",".join(f) + "}" for f in F)  # 2,991 bytes, with names of up to 91
name = "-".join(f[0] for f in F)
```
- Right: `difference(G, name)`, `union(G, name)` and `intersection(G, G)` are answered. G has eight
  fields of 42 words, and README.md says that such a grid is never refused. It doesn't rule out a
  dash in a word, and test/random_grids.stet draws such words.
- Seen: all three fail with `:too_complex`. With only the first seven fields, the difference is
  answered, but in 89 MB of text, and with five in 1.7 MB, where NOTES.md promises "a few products
  for a grid with a hole". With dots between the eight fields, it takes 4 KB.

**2. Combining under a megabyte can take over 1 GB, and over 10 seconds.**
```python
import random; r = random.Random(1)
def half():
    v = ["0-"] * 25
    for _ in range(2): v[r.randrange(25)] = r.choice("1234") + "-"
    return "".join(v)
def group(): return "{" + ",".join(half() for _ in range(12)) + "}"
A = ",".join(group() + group() for _ in range(694))  # 851,537 bytes: 99,936 names of 100 bytes
```
- Right: an answer within 10 seconds and 1 GB, as NOTES.md promises for inputs of up to a megabyte.
- Seen: `difference(A, "x")` and `union(A, "")` each peak at 1,237 MiB, and take 8 to 10 seconds.
  `A + ",z{1..999999999999999999..1999}"` less `z{1..999999999999999999}` takes 11.6 seconds and
  1,226 MiB. This machine isn't slow: the grid that test/large_combinations.stet allows half a
  second for folds in 0.22.

**3. Names of exactly 1,000 characters are too complex (minor).**
- Input: `"a" * 994 + "{000000..200000}"` less `"a" * 994 + "000005"`.
- Right: an answer, since README.md puts the limit at "over 1,000 characters".
- Seen: `:too_complex`. With 993 a's it's answered.

### For the owner to decide
These follow the rules as written, but each can leave a machine that's down in service, with no
warning. The first four are taken from `web1,web2,web3`.
- A file with a name on each line and no commas is one name. Less `web1`, a line feed and `web2`,
  the answer is `web{1..3}`. The same goes for `web1 web2`.
- A byte order mark, which some Windows editors put at a file's start, joins the first name. Less
  such a file of `web1,web2`, the answer is `web{1,3}`.
- A no-break space, as pasted from a web page, isn't a blank. Less `web1,` U+00A0 `web2`, the answer
  is `web{2,3}`.
- A backslash at a line's end, as in a shell, puts the line feed in the next name. Less `web1,\`, a
  line feed and `web2`, the answer is `web{2,3}`.
- `n{1..8}` less `n{1..3,7}` is `n{{1..6},8}`, since `1..3` is text there.

Also:
- A comma after a file's last line adds the empty name. The union of `web1,web2,` and `db` is
  `,db,web{1,2}`, so a caller would send a command to a machine with no name.
- `job{1..1000000000000}` less 60,000 scattered job numbers (950 KB) is too complex. No promise
  covers it, but README.md's example of that limit is two megabytes.
