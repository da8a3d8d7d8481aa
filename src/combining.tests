import braces

test "the last resort for a union still finds runs and shared text" {
  names = braces.expand(`web{8..12}.example.com,db,`).list().reversed()
  expect shared_in_batches(names) == `,db,web{8..12}.example.com`
}
