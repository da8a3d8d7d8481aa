import braces { SyntaxError, count, difference, fold, has, intersection, union }
import random
import ./drawing { Drawn }
import ./model

// Inputs that are small enough to list.

test "a fleet less some machines, and two fleets together" {
  expect difference(`rack{1..4}-node{01..16}`, `rack{1..4}-node{15,16}`)
    == `rack{1..4}-node{01..14}`
  (low, high) = (`rack{1..2}-node{01..16}`, `rack{2..4}-node{01..16}`)
  expect union(low, high) == `rack{1..4}-node{01..16}`
  expect union(high, low) == `rack{1..4}-node{01..16}`
}

test "a grid of two rows with a hole is a smaller grid and the rest of a row" {
  expect difference(`rack{1,2}-node{01..16}`, "rack1-node07")
    == `rack{{1,2}-node{{01..06},{08..16}},2-node07}`
}

test "repeated names, the empty name and no names" {
  expect union(`n{1..5},n{3..8}`, "") == `n{1..8}`
  expect difference(`{,a}`, "a") == `{}`
  expect difference("a,a", "a") == ""
}

test "names are compared by their bytes, however they're spelled" {
  expect intersection(`n{1..10}`, `n{01..10}`) == "n10"
  expect intersection(`room{1..12}{01..16}`, `room{1100..1199}`) == `room{1101..1116}`
}

test "a machine that's down is taken out of service, however the list is spaced" {
  fleet = `rack{1..4}-node{01..16}`
  expect difference(fleet, `rack{1..4}-node15, rack{1..4}-node16` + "\n")
    == `rack{1..4}-node{01..14}`
  up = difference(fleet, "rack1-node03, rack2-node07")
  expect not has(up, "rack2-node07") and count(up).to_u64() == 62
}

test "a stray character or comma is part of what's combined" {
  fleet = "web1,web2,web3"
  expect difference(fleet, "\u{feff}web1,web2") == `web{1,3}`
  expect difference(fleet, "web1,\u{a0}web2") == `web{2,3}`
  expect difference(fleet, "web1\nweb2") == `web{1..3}`
  expect difference(fleet, "web1,\\\nweb2") == `web{2,3}`
  expect union("web1,web2,", "db") == `,db,web{1,2}`
}

test "a small answer is the model's names, folded" (first: Drawn, second: Drawn) {
  (a, b) = (first.written(), second.written())
  (in_a, in_b) = (Set.of(model.names_in(a)), Set.of(model.names_in(b)))
  expect union(a, b) == fold(in_a.union(in_b).keys())
  expect intersection(a, b) == fold(in_a.intersection(in_b).keys())
  expect difference(a, b) == fold(in_a.difference(in_b).keys())
}

// Refusals.

test "a malformed input is refused, even if the answer wouldn't depend on it" {
  unclosed = SyntaxError { problem: :unclosed_brace, offset: 3 }
  unopened = SyntaxError { problem: :unopened_brace, offset: 1 }
  expect intersection("", `web{1..3`) fails error and error == :malformed(:second, unclosed)
  expect difference(`a}`, `web{1..3`) fails error and error == :malformed(:first, unopened)
  expect union(`web{1..3`, `a}`) fails error and error == :malformed(:first, unclosed)
}

test "a refusal says what's wrong" {
  expect union("a", `a}`) fails error
    and "{error}" == `the second expression is malformed: this } closes nothing (at byte 1)`
  expect "{braces.CombineError.too_complex}" == "these expressions are too complex to combine"
}

test "names of 1,000 characters or more are only combined by listing them" {
  start = "x".repeat(1000)
  expect difference(start + `{1..9}`, start + "9") == start + `{1..8}`
  expect difference(start + `{1..999999}`, start + "9") fails :too_complex

  // With their six digits, these names have 999 characters and 1,000.
  (within, beyond) = ("a".repeat(993), "a".repeat(994))
  expect difference(within + `{000000..200000}`, within + "000005")
    == within + `{{000000..000004},{000006..200000}}`
  expect difference(beyond + `{000000..200000}`, beyond + "000005") fails :too_complex
}

// Large inputs with a small answer.

test "a few names can be combined with an expression of any count" {
  (few, sparse) = (`{1..3},999984`, `{1..999999999999999999..999983}`)
  expect intersection(few, sparse) == "1,999984"
  expect intersection(sparse, few) == "1,999984"
  expect difference(few, sparse) == "2,3"
}

test "a range with a large step can be counted, searched and intersected with a few names" {
  gibibytes = `{0..1125899906842624..1073741824}`
  expect count(gibibytes).to_u64() == 1_048_577 and has(gibibytes, "2147483648")
  expect intersection(gibibytes, `{2147483647..2147483649}`) == "2147483648"
}

test "huge inputs can have a small answer" {
  expect intersection(`job{1..1000000000000}`, `job{999999999998..2000000000000}`)
    == `job{999999999998..1000000000000}`
  expect difference(`{1..999999999999999999}`, `{3..999999999999999999..2},{4..999999999999999998}`)
    == "1,2"
  expect difference(`{,a}`.repeat(200), `{,a}`.repeat(199)) == "a".repeat(200)
}

// Large answers.

test "some jobs are taken out of a million million" {
  jobs = `job{1..1000000000000}`
  expect difference(jobs, `job{5..10}`) == `job{{1..4},{11..1000000000000}}`
  expect count(difference(jobs, `job{5..10}`)).decimal() == "999999999994"

  left = difference(jobs, `job{001..999}`)
  expect left.size <= 60 and count(left).decimal() == "999999999100"
  expect has(left, "job99") and not has(left, "job100")
}

test "a large answer is the same either way round, and spells each name once" {
  (a, b) = (`n{1..600000},n{400000..700000}`, `n{1..9}{00000..99999}`)
  expect union(a, b) == `n{1..999999}` and union(b, a) == `n{1..999999}`
  expect intersection(a, b) == `n{100000..700000}` and intersection(b, a) == `n{100000..700000}`
}

test "a large answer's ranges rise, and have no minus signs" {
  expect union(`n{200000..1}`, "") == `n{1..200000}`
  expect union(`n{-200000..-1}`, "") == `n-{1..200000}`
  expect difference(`n{1..400000}`, `n{2..400000..2}`) == `n{1..399999..2}`
}

test "a large answer escapes its braces, commas and backslashes" {
  expect difference(`id\{{1..200000}\}`, `id\{7\}`) == `id\{{{1..6},{8..200000}}\}`
  expect difference(`{a\,b,c\\}-{1..200000}`, `c\\-1`) == `a\,b-{1..200000},c\\-{2..200000}`
}

test "large inputs can have blanks, and their answers have none" {
  jobs = `job{1..1000000000000}`
  expect difference(jobs, `job{5..10} , job11`) == `job{{1..4},{12..1000000000000}}`
  expect intersection(" {jobs}\n", "\t{jobs} ") == jobs
  expect union(jobs, " \n") == jobs
}

test "a large answer keeps the blanks in its names" {
  expect difference(`rack {1..1000000} left`, "rack 1 left") == `rack {2..1000000} left`
  expect union(`\ {1..1000000}\ `, `\ 0\ `) == `\ {0..1000000}\ `
}

// Large grids.

test "a port is taken out of a million million addresses" {
  open = difference(`10.{0..255}.{0..255}.{1..254}:{1..65535}`, `10.7.{0..255}.{1..254}:22`)
  expect open.size <= 200 and count(open).decimal() == "1090904982016"
  expect has(open, "10.7.0.1:23") and has(open, "10.8.0.1:22") and not has(open, "10.7.0.1:22")
  expect intersection(open, `10.{6..8}.0.1:22`) == `10.{6,8}.0.1:22`
}

test "a grid of a million less one name is a few products" {
  expect difference(`dc{0..9}-rack{000..399}-node{000..249}`, "dc3-rack007-node100")
    == `dc{{0..2},{4..9}}-rack{000..399}-node{000..249},`
      + `dc3-rack{{{000..006},{008..399}}-node{000..249},007-node{{000..099},{101..249}}}`
}

test "a modest grid whose words contain its separator is answered" {
  grid = `{us-east,us-west,eu-west,eu,us}-{prod,pre-prod,dev}-{web,web-api,api,db,db-replica}-`
  rest = difference(grid + `{1..9999}`, "us-east-prod-web-api-7")
  expect count(rest).decimal() == "749924"
  expect has(rest, "us-east-prod-web-7") and not has(rest, "us-east-prod-web-api-7")
}

test "a large grid whose words contain other punctuation is a few products with a hole" {
  part = `{db,eu,us,web}`
  var words = model.names_in("{part}\{,-{part}\{,-{part}\}\}"), rng = random.new(1)
  fields = List.filled_by(8, _ => {
    rng.shuffle(edit words)
    copy words[..42]
  })

  hole = fields.map(field => field[0]).join(".")
  rest = difference(fields.map(field => "\{{field.join(",")}\}").join("."), hole)
  expect rest.size < 10_000 and not has(rest, hole)
  expect count(rest).to_u64() == u64(42.pow(8) - 1)
}
