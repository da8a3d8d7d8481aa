test "a blank gets one backslash at an item's start or end, and none in its middle" {
  var output = Output()
  output.add_part(" ", false)
  output.add_part(" a ", false)
  output.add_mark('{')
  output.add_part(" ", true)
  output.add_mark(',')
  output.add_finished(`-,\ `)
  output.add_mark('}')
  output.add_part(" b ", true)
  expect output.into_text() == `\  a {\ ,-,\ } b\ `
}
