// What folded expressions look like.

import braces

type TooManyToList {}

fn refolded(expression: Str) -> Text {
  // The fuzzer calls this helper too, with expressions that have billions of names.
  if braces.count(expression).bit_length() > 12 { fail TooManyToList {} }
  braces.fold(braces.expand(expression).list())
}

fn expect_folds_back(expression: Str) { expect refolded(expression) == expression }

// Lists and shared text.

test "shared text is written once" {
  expect_folds_back(`api.{eu,us}.example.com`)
  expect_folds_back(`notes{,.bak}`)
  expect_folds_back(`{,old-}gateway`)
  expect_folds_back(`src/{lib/{io,net},main}.c`)
  expect_folds_back(`list\{{a\,b,c\\}\}`)
}

test "the end that gives the shorter expression is shared first" {
  expect_folds_back(`{db,mail,web}.example.com,{dns,web}.example.org`)
  expect_folds_back(`production-{db,mail,web},staging-{dns,web}`)
}

test "the plain list is used where braces would cost more than they save" {
  expect refolded(`a{1,2}`) == "a1,a2"
}

test "inside a list, braces that cost more than they save are left out" {
  expect_folds_back(`{1,02,web1}.web2`)
  expect_folds_back(`host-{a1,a2,mail}`)
  expect_folds_back(`host-{1,2,3,mail}`)
}

test "numbers are listed by value, in a plain list and however long they are" {
  expect_folds_back(each("a9,a10", "79,89,99,109", "99999999999999999999,100000000000000000000,-x"))
}

test "a long part of a word or a number is shared" {
  expect_folds_back(`backup{daily,weekly}`)
  expect_folds_back(`{,pre}production`)
  expect_folds_back(`{auth,mail}{server,store}{1..3}`)
  expect_folds_back(`node{{a..f},x}`)
  expect_folds_back(`東京{北,南}`)
  expect_folds_back(`log-202401{05,17,22}`)
}

test "a short part isn't" {
  expect_folds_back(`app-{staging,testing}`)
  expect_folds_back(`node{10007,10042}`)
  expect_folds_back(`x-{è,é}`)
}

// Runs.

test "a run of numbers is a range" {
  expect_folds_back(`node{1..3}`)
  expect_folds_back(`node{8..1200}`)
  expect_folds_back(`node{{1..5},7,{20..29}}`)
  expect_folds_back(`port{8000..8090..10}`)
  expect_folds_back(`id{999999999999999990..999999999999999999}`)
}

test "a few numbers that only happen to line up are listed" {
  expect_folds_back(`node{1,2}`)
  expect_folds_back(`node{1,2,3,7}`)
  expect_folds_back(`node{10000,20000,30000}`)
}

test "leading zeros keep numbers apart" {
  expect_folds_back(`node{07,7}`)
  expect_folds_back(`node{01..16}`)
  expect_folds_back(`node{0..16}`)
  expect_folds_back(`node{{001..005},{01..05},{1..5}}`)
  expect_folds_back(`node{{01..05},{1..100}}`)
  expect_folds_back(`node{{01..16},9}`)
  expect_folds_back(`node{{01..09},{10..120}}`)
  expect refolded(`node{6,07,8,09}`) == `node{6,07,8,09}`
}

test "a run of letters is a range" {
  expect_folds_back(`/dev/sd{a..f}`)
  expect_folds_back(`us-east-1{a..c}`)
  expect_folds_back(`x{a..z}{a..z}`)
  expect_folds_back(`{W..Z},{a..d}`)
}

test "numbers that are too long for a range still form runs" {
  expect_folds_back(`sim-89012601234567890123{001..500}`)
}

// Grids.

test "a grid of words is one product" {
  expect_folds_back(`{db,web}-{dev,prod}.{eu,us-east}`)
  expect_folds_back(`a{,-b}-{x,y}`)
}

test "a grid of numbers is one product" {
  expect_folds_back(`rack{1..4}-node{01..16}`)
  expect_folds_back(`10.{0..3}.{1,5}.{10..20}`)
  expect_folds_back(`{db,web}{1..3}.{eu,us-east}{1,2}.example.com`)
  expect_folds_back(`rack{1..4}-node{01..16}{,-bmc}`)
}

test "a grid inside a number is found, if it has three rows or more" {
  expect_folds_back(`room{1..12}{01..16}`)
  expect_folds_back(`room{07..09}{01..09}-door`)
  expect_folds_back(`room{1,3,7}{00..90..10}`)
  expect_folds_back(`room{{101..116},{201..216}}`)
  expect_folds_back(`node{{11..15},{21..25},{31..35}}`)
}

test "grids that overlap in their fields stay apart" {
  expect_folds_back(`row{{1..4}-rack{1..3}-node{01..08},{3..6}-rack{7..9}-node{05..12}}`)
  expect_folds_back(`rack{{1..3}-pdu{1,2},{1..4}-node{01..16}}`)
}

test "a hole splits a grid" { expect_folds_back(`rack{{1..3}-node16,{1..4}-node{01..15}}`) }

test "punctuation outside ASCII separates a grid's fields" {
  mark = each("·", "–", "—", "・", "、", "：", "\u{ff0f}")
  grid = [`{web,webapp,worker,work}`, `{prod,preprod,dev,qa}`, `{east,west,north}`]
  product = [`{web,webapp,work{,er}}`, `{dev,{,pre}prod,qa}`, `{east,north,west}`]
  expect refolded(grid.join(mark)) == product.join(mark)
}

test "a symbol stays in its word, unlike punctuation" {
  expect refolded(`{web,db,api}·{prod,dev}`) == `{api,db,web}·{dev,prod}`
  expect refolded(`{web,db,api}→{prod,dev}`) == `{api,db,web}{→dev,→prod}`
}

test "letters outside ASCII stay in their words" {
  expect refolded(`{東京,大阪,名古屋}・{本番,検証,開発}・{1..8}`)
    == `{名古屋,大阪,東京}・{本番,検証,開発}・{1..8}`
  expect refolded(`{zürich,münchen,köln}-{büro,lager}-{1..8}`)
    == `{köln,münchen,zürich}-{büro,lager}-{1..8}`
  expect_folds_back("cafe,cafè,café")
}

// Names that stick out of a grid.

test "a name of another kind doesn't break a grid" {
  expect_folds_back(`login,rack{{1..4}-node{01..16},2-node03-bmc}`)
}

test "names that stick out of a grid are split off" {
  expect_folds_back(`rack{{1..4}-node{01..16},2-node17}`)
  expect_folds_back(`rack{{1..4}-node{01..16},2-node17,5-node01}`)
  expect_folds_back(`r{{1..4}-c{1..4}-n{01..16},2-c3-n40,3-c7-n02,9-c1-n05}`)
}

test "names that stick out of a grid with words in it are split off" {
  expect_folds_back(`{{db,web}-{01..20}.{east,west},web-21.east}.example.com`)
  expect_folds_back(`a2-c7-bmc,{a,b}{1..3}-{c,d}{4..6},old-a2-c5`)
  expect_folds_back(`{db,web}{01..12}.{eu-central-1,us-{east-1,west-2}}{a..c},web13.us-east-1a`)
}

test "a name that sticks out of a grid of two rows is split off" {
  expect_folds_back(`east-node200,{east,west}-node{003,017,022,048,051,076,090,104,131,150}`)
}

test "one extra name doesn't break up a grid whose words have digits" {
  expect refolded(`{web,db,s3}.{a100,t4,cpu}.{1..8},web.cpu.9`)
    == `{db,s3,web}.{a100,cpu,t4}.{1..8},web.cpu.9`
  expect refolded(`{k8s,ec2,vm}-{us1,eu2,ap}-{01..12},vm-ap-13`)
    == `{ec2,k8s,vm}-{ap,eu2,us1}-{01..12},vm-ap-13`
}

test "an extra name is kept apart, even where merging it would be shorter" {
  expect_folds_back(`{gpu,north,qa,web}-node{1..4},north-node5`)
  expect_folds_back(`{db,web}-{1..8},web-9`)
}

test "an extra name can be empty, or end in a blank" {
  expect_folds_back(`,{db,web}-{1..3}`)
  expect_folds_back(`{db,web}-{1..3},login\ `)
}

// Blanks.

test "a blank in the middle of an item has no backslash" {
  expect braces.fold(["rack 1", "rack 2", "rack 3"]) == `rack {1..3}`
  expect_folds_back(each("New York,Paris", `{db,web} {1..3} left`))
}

test "a blank at an item's start or end has one, and names still share it" {
  expect braces.fold([" a", "b "]) == `\ a,b\ `
  expect_folds_back(`\ rack {1..3}\ `)
  expect_folds_back(`rack{1..4}{,\ spare}`)
  expect_folds_back(`{,old\ }gateway`)
  expect_folds_back(`node{\ ,-}{1..9}`)
}
