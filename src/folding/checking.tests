test "the check on a folded expression refuses a name that's added, lost, changed or repeated" {
  expect expands_to(`b,a{1..2}`, ["a1", "a2", "b"])
  wrong = each(`b,a{1..3}`, `a{1..2}`, `b,a{01..02}`, `b,b,a{1..2}`, "b,a1,a1", `b,a{1,2`)
  expect not expands_to(wrong, ["a1", "a2", "b"])
  expect not expands_to(`{1..999999999999999999}`, ["1"])
}

test "a proposal is used only if it's right, and no longer than the plain list" {
  names: [Str] = ["node1", "node2", "node3"]
  expect accept_or_list(`node{1..3}`, names) == `node{1..3}`
  unusable = each(`node{1..2}`, `node{01..03}`, `node{1..3`, `{node1,node2,node3}`)
  expect accept_or_list(unusable, names) == "node1,node2,node3"
}
