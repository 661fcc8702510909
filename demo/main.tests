import system { FakeStdout }

test "the message reads back, with the help of a patch" {
  var stdout = FakeStdout.new()
  code = with Console = edit stdout { main() }
  expect code == 0
  expect stdout.out.contains("failed its parity")
  expect stdout.out.contains("Read:     {message}\n")
}
