import /tests/samples { empty_digest }

fn respelled(word: Str) -> Text { "{parse(word)}" }

test "a source in its usual spelling is written back as it was" {
  word = each(
    "'self'",
    "'none'",
    "'nonce'",
    "'wasm-unsafe-eval'",
    "*",
    "*/",
    "*:8080",
    "data:",
    "https://*",
    "localhost:3000",
    "example.com.",
    "*.example.com:*",
    "http://example.com:80",
    "wss://example.com/Chat/",
    "example.com/to/https://other.com",
    "sha256-cdn.example.com",
    "nonce-cdn.example.com",
    "nonce-server:8080",
    "localhost",
    "http://data",
  )

  expect respelled(word) == word
}

test "other spellings are turned into the usual one" {
  expect respelled("'SELF'") == "'self'"
  expect respelled("HTTPS://CDN.Example.com:443/") == "https://cdn.example.com"
  expect respelled("example.com:0080") == "example.com:80"
  expect respelled("'SHA256-47DEQpj8HBSa-_TImW-5JCeuQeRkm5NMpJWZG3hSuFU'")
    == "'sha256-{empty_digest}'"
}

test "each part of an address is kept, apart from a secure scheme's own port" {
  scheme = each("", "http://", "https://", "ws://", "wss://")
  number = each("", ":*", ":0", ":80", ":442", ":443", ":8443", ":65535")
  written = if number == ":443" and scheme is "https://" | "wss://" { "" } else { number }
  for host in ["a.com", "*.a.com"] {
    for path in ["", "/Js", "/js/"] {
      expect respelled("{scheme}{host}{number}{path}") == "{scheme}{host}{written}{path}"
    }
  }
}

// The characters that a source may have between `start` and `end`.
fn accepted_between(start: Str, end: Str) -> Text {
  var accepted = ""
  for code in 0..=255 {
    _ = parse("{start}{Char(u8(code))}{end}") catch _ { continue }
    accepted.push_char(Char(u8(code)))
  }

  accepted
}

test "each part of an address takes just the characters that the standard gives it" {
  (upper, lower) = ("ABCDEFGHIJKLMNOPQRSTUVWXYZ", "abcdefghijklmnopqrstuvwxyz")

  // A slash starts a path.
  expect accepted_between("a", "b:") == "+-./0123456789{upper}{lower}"
  expect parse("a/b:") is :site(_)
  expect accepted_between("https://a", "b") == "-./0123456789{upper}{lower}"
  expect accepted_between("a.com/a", "20") == "!$%&'()+-./0123456789:=@{upper}_{lower}~"
}

// What a browser would misread is refused. In one test, every combination of these would be run.
expect parse(
  each("self", "self/", "none", "unsafe-inline", "report-sample", "'self", "sha256-{empty_digest}")
) fails :missing_quotes

expect parse(each("'selfish'", "''", "'sha1-abcd'")) fails :unknown_keyword
expect parse(each("'nonce-abc123'", "nonce-abc123", "NONCE-ab/c+1==")) fails :fixed_nonce

expect parse(
  each("data", "blob", "filesystem", "mediastream", "http", "HTTPS", "https/", "ws", "wss")
) fails :missing_colon

expect parse(each("'sha256-abcd'", "'sha384-{empty_digest}'")) fails :bad_hash
expect parse(each(":", "1x:", "://a.com", "*://a.com")) fails :bad_scheme

expect parse(
  each("", "https://", "a..com", "*a.com", "a.*.com", "*.", "bücher.de", "u@a.com")
) fails :bad_host

expect parse(each("a.com:65536", "a.com:+1", "a.com:/", "data:image/png")) fails :bad_port

expect parse(
  each("a.com/x?v=1", "a.com/#x", "a.com/x/../y", "a.com/%2e/", "a.com//x")
) fails :bad_path

expect parse(each("http://127.1", "192.168.001.010", "*.0.0.1", "3000", "blob://*")) fails :bad_host
expect parse(each("a.com/50%/", "a.com/%VERSION%/app.js")) fails :bad_path

expect parse(each("a.com/*", "*/*", "https://*.a.com:*/v*/app.js")) fails :star_in_path
expect parse(each("data:*", "HTTPS:*", "blob:*/", "data:*/*")) fails :star_after_scheme

test "a hash has to be as long as its algorithm's digest" {
  (algorithm, bits) = each(("sha256", 256), ("sha384", 384), ("sha512", 512))
  for size in 0..=70 {
    word = "'{algorithm}-{codec.base64(List.filled(size, u8(0xfb)))}'"
    if size * 8 == bits {
      expect respelled(word) == word
      expect respelled(word.replace("+", "-").replace("/", "_").replace("=", "")) == word
    } else {
      expect parse(word) fails :bad_hash
    }
  }
}

test "no separator gets through, wherever it's put" {
  word = each("https://*.a.com:80/x/y", "data:", "'self'", "'sha256-{empty_digest}'")
  at = each(0..=word.size)
  expect parse("{word[..at]}{each(";", ",", " ", "\t", "\r", "\n", "\0")}{word[at..]}") fails _
}

table Piece | spelling: Str {
  https     | "https://"
  star      | "*"
  dot       | "."
  colon     | ":"
  slash     | "/"
  quote     | "'"
  name      | "Self"
  number    | "443"
  escape    | "%2e"
  real_star | "%2a"
}

test "whatever is read is written as one word that reads back the same" (
  pieces: List<Piece>,
  tail: Text,
) {
  start = pieces.first_items(6).map(piece => piece.spelling).join("")
  for word in [start, start + tail] {
    source = parse(word) catch _ { continue }
    expect "{source}".bytes.all(c => '!' <= c <= '~' and c != ';' and c != ',')
    expect parse("{source}") == source
  }
}
