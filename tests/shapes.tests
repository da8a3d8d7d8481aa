// What folded expressions look like.

import braces

fn refolded(expression: Str) -> Text { braces.fold(braces.expand(expression).list()) }

fn expect_folds_back(expression: Str) { expect refolded(expression) == expression }

test "shared text is written once" {
  expect_folds_back(`api.{eu,us}.example.com`)
  expect_folds_back(`notes{,.bak}`)
  expect_folds_back(`{,old-}gateway`)
  expect_folds_back(`src/{lib/{io,net},main}.c`)
  expect_folds_back(`list\{{a\,b,c\\}\}`)
}

test "a grid of words is one product" {
  expect_folds_back(`{db,web}-{dev,prod}.{eu,us-east}`)
  expect_folds_back(`a{,-b}-{x,y}`)
}

test "the end that gives the shorter expression is shared first" {
  expect_folds_back(`{db,mail,web}.example.com,{dns,web}.example.org`)
  expect_folds_back(`production-{db,mail,web},staging-{dns,web}`)
}

test "the plain list is used where braces would cost more than they save" {
  expect refolded(`a{1,2}`) == "a1,a2"
}
