import system { FakeLog, FakeStdout }

test "the demo folds a health check, combines expressions and previews two" {
  var stdout = FakeStdout.new()
  code = with Console = edit stdout, Log = FakeLog.new() { main() }
  expect code == 0
  expect stdout.out.utf8_lossy().lines() == [
    `up:   login1,rack{{1..3}-node{01..16},4-node{01..14}}`,
    `down: login2,rack4-node{15,16}`,
    `in either window: rack{1..4}-node{01..16}`,
    `in both windows:  rack2-node{01..16}`,
    `allowed: 10.{{{0..6},{8..255}}.0.1:{1..65535},7.0.1:{{1..21},{23..65535}}}`,
    "10.7.0.1:22 is blocked",
    `mend the second rule: this { is never closed (at byte 9)`,
    `10.{0..255}.{0..255}.{1..254}:{1..65535} has 1090905047040 names, starting with:`,
    "  10.0.0.1:1",
    "  10.0.0.1:2",
    "  10.0.0.1:3",
    `web{1..3 is malformed: this { is never closed (at byte 3)`,
  ]
}
