import system { FakeLog, FakeStdout }

test "the demo's script carries the header's nonce, and the advert is refused" {
  var stdout = FakeStdout.new()
  code = with Console = edit stdout, Log = FakeLog.new() { main() }
  expect code == 0
  output = stdout.out.utf8_lossy()
  token = output.split_text("'nonce-")[1].cut('\'').0
  expect token.size == 24 and output.contains("<script nonce=\"{token}\">")
  expect output.ends_with("script-src https://ads.example (advert) is over the limit for scripts\n")
}
