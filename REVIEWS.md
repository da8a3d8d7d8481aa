# Reviews

## 2027-01-07, at 5ee311c
No wrong name, wrong count or panic was found. The three bugs are broken promises about limits.

**Tried,** through a caller built with `stet build`:
- About 57,000 random combinations, most with answers of over 100,000 names, against a separate
  parser and automaton. They had steps, negative and padded ranges, escapes and blanks. Every answer
  that was compared had the right names, each once. About 100 were too long to compare.
- About 5,000 combinations of grids of up to eight fields, with each other and with 1,000 names.
  None was refused, where the words didn't contain the punctuation between the fields.
- 6,000 shuffled grids, which all folded to one product. Up to a million addresses, and large sets
  of UUIDs, paths and nested prefixes, folded in under 10 seconds each.
- Odd blanks and ranges, and hostile megabytes for `count`, `has` (6 seconds at most) and combining.

### Bugs
The inputs are made in Python 3.

**1. A grid whose words contain its separator is refused, even less one name.**
```python
import itertools, random; r = random.Random(1)
W = ["-".join(p) for n in (1, 2, 3) for p in itertools.product(["db", "eu", "us", "web"], repeat=n)]
F = [r.sample(W, 42) for _ in range(8)]
G = "-".join("{" + ",".join(f) + "}" for f in F)  # 2,991 bytes, with names of up to 91
name = "-".join(f[0] for f in F)
```
- Right: `difference(G, name)`, `union(G, name)` and `intersection(G, G)` are answered. G has eight
  fields of 42 words, and README.md says that such a grid is never refused. It doesn't rule out a
  dash in a word, and test/random_grids.stet draws such words.
- Seen: all three fail with `:too_complex`. With only the first seven fields, the difference is
  answered, but in 89 MB of text, and with five in 1.7 MB, where NOTES.md promises "a few products
  for a grid with a hole". With dots between the eight fields, it takes 4 KB.

**2. Combining under a megabyte can take over 1 GB, and over 10 seconds.**
```python
import random; r = random.Random(1)
def half():
    v = ["0-"] * 25
    for _ in range(2): v[r.randrange(25)] = r.choice("1234") + "-"
    return "".join(v)
def group(): return "{" + ",".join(half() for _ in range(12)) + "}"
A = ",".join(group() + group() for _ in range(694))  # 851,537 bytes: 99,936 names of 100 bytes
```
- Right: an answer within 10 seconds and 1 GB, as NOTES.md promises for inputs of up to a megabyte.
- Seen: `difference(A, "x")` and `union(A, "")` each peak at 1,237 MiB, and take 8 to 10 seconds.
  `A + ",z{1..999999999999999999..1999}"` less `z{1..999999999999999999}` takes 11.6 seconds and
  1,226 MiB. This machine isn't slow: the grid that test/large_combinations.stet allows half a
  second for folds in 0.22.

**3. Names of exactly 1,000 characters are too complex (minor).**
- Input: `"a" * 994 + "{000000..200000}"` less `"a" * 994 + "000005"`.
- Right: an answer, since README.md puts the limit at "over 1,000 characters".
- Seen: `:too_complex`. With 993 a's it's answered.

### For the owner to decide
These follow the rules as written, but each can leave a machine that's down in service, with no
warning. The first four are taken from `web1,web2,web3`.
- A file with a name on each line and no commas is one name. Less `web1`, a line feed and `web2`,
  the answer is `web{1..3}`. The same goes for `web1 web2`.
- A byte order mark, which some Windows editors put at a file's start, joins the first name. Less
  such a file of `web1,web2`, the answer is `web{1,3}`.
- A no-break space, as pasted from a web page, isn't a blank. Less `web1,` U+00A0 `web2`, the answer
  is `web{2,3}`.
- A backslash at a line's end, as in a shell, puts the line feed in the next name. Less `web1,\`, a
  line feed and `web2`, the answer is `web{2,3}`.
- `n{1..8}` less `n{1..3,7}` is `n{{1..6},8}`, since `1..3` is text there.

Also:
- A comma after a file's last line adds the empty name. The union of `web1,web2,` and `db` is
  `,db,web{1,2}`, so a caller would send a command to a machine with no name.
- `job{1..1000000000000}` less 60,000 scattered job numbers (950 KB) is too complex. No promise
  covers it, but README.md's example of that limit is two megabytes.

## 2027-01-07, a second review, at 2d48d45
Again no wrong name, wrong count or panic was found. This one looked mostly at how compact and
readable the answers are. It didn't repeat the random check of large answers' names, and the bugs
above are still open.

**Tried,** through a caller built with `stet build`:
- 40,000 folds of odd names, with blanks, escapes, NULs, emoji and numbers of 18 and 19 digits. None
  fell back to the plain list. Folds of 7 to 20 MB of long names took 6 seconds at most.
- 7,500 grids, each folded alone and with one extra name.
- 1,156 ranges against bash. Each that was accepted has bash's names, in its order.
- Holes in MAC and IPv6 addresses, UUIDs, timestamps, stepped ranges and fields of 20,000 words.
- Answers of up to 4 MB combined again, and one fleet less 4,000 machines, twelve times over.
- Names of 990 characters and more inside `tasks.map`, for the stack. A JavaScript host wasn't tried.

### Bugs
**4. A grid whose punctuation isn't ASCII is refused, or answered in megabytes.** Unlike in bug 1,
no word contains the separator.
```python
import random; r = random.Random(1)
F = [["%06x" % v for v in r.sample(range(16**6), 100)] for _ in range(8)]
G = "·".join("{" + ",".join(f) + "}" for f in F)  # 5,622 bytes, with names of 62
N = ["·".join(r.choice(f) for f in F) for _ in range(1000)]
```
- Right: `difference(G, ",".join(N))` is answered. G is eight fields of 100 words with punctuation
  between them, and README.md says that such a grid less 1,000 listed names is never refused. It
  doesn't limit punctuation to ASCII. `difference(G, N[0])` is "a few products", as NOTES.md says,
  and `union(G, "")` is about as long as G.
- Seen: the first is `:too_complex`, the second takes 5.1 MB, and the third 5.3 MB. An en dash or
  the Japanese `・` does the same. With `-`, all are answered, the last two in 10.8 KB and 5.6 KB.

**5. `fold` doesn't find a complete grid whose punctuation isn't ASCII.**
- Input: the 48 names of `{web,webapp,worker,work}·{prod,preprod,dev,qa}·{east,west,north}`.
- Right: one product of the three fields, by rule 5 of NOTES.md. With `-`, it's
  `{web,webapp,work{,er}}-{dev,{,pre}prod,qa}-{east,north,west}`.
- Seen: `{{web,webapp,work{,er}}{·dev,·qa},{{web,webapp,work{,er}}·pre,webapp·,web·,work{er·,·}}prod}{·east,·north,·west}`.
  An en dash does the same. Three fields of ten hexadecimal ids took 1,856 characters, against 214
  with `-`.

**6. One extra name can break up a grid whose words have digits (minor).**
- Input: `fold` of the 72 names of `{web,db,s3}.{a100,t4,cpu}.{1..8}`, and web.cpu.9.
- Right: `{db,s3,web}.{a100,cpu,t4}.{1..8},web.cpu.9`, since NOTES.md says that a grid with one extra
  name is found. It is for `{web,db,api}.{gpu,tpu,cpu}.{1..8}` with the same extra name.
- Seen: `{{db,s3,web}.{a100,t4},{db,s3}.cpu}.{1..8},web.cpu.{1..9}`, which is 57 bytes and not 42.

**7. Taking one name out of a grid of up to 100,000 takes far longer than README.md says (minor).**
- Input: `"{0..9}-" * 5 + "1-" * 45` less `"0-" * 5 + "1-" * 45`.
- Right: "a few milliseconds", which README.md gives for "a grid of any count".
- Seen: 1.2 seconds and 220 MB. `dc{0..9}-rack{00..99}-node{00..99}.example.com` less one name takes
  0.2 seconds, but under 0.01 with `node{000..100}`. The sentence may be what needs to change.

### For the owner to decide
- A lone range with a large step can be too complex even to unite with the empty expression, as
  `{0..1125899906842624..1073741824}` is. That's each GiB of a PiB, or about a million names.
  README.md warns of long ranges with steps, but its example has a trillion names.
