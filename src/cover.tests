import ./source { parse }

test "a wider source covers a narrower one, and not the other way around" {
  (wide, narrow) = each(
    ("*.example.com", "cdn.example.com"),
    ("*.example.com", "a.b.example.com"),
    ("*.example.com", "*.cdn.example.com"),
    ("https://*", "https://*.example.com"),
    ("example.com", "https://example.com"),
    ("http://example.com", "example.com"),
    ("ws://example.com", "wss://example.com"),
    ("example.com:*", "https://example.com:8443"),
    ("example.com:*", "example.com"),
    ("wss:", "wss://example.com"),
    ("example.com", "example.com/js/"),
    ("example.com/js/", "example.com/js/lib/a.js"),
    ("https:", "https://*.example.com:*"),
    ("http:", "example.com"),
    ("http:", "https:"),
    ("*", "http:"),
    ("*", "example.com:8080"),
    ("'unsafe-eval'", "'wasm-unsafe-eval'"),
  )

  expect covers(parse(wide), parse(narrow)) and not covers(parse(narrow), parse(wide))
}

test "if each of two sources may allow what the other doesn't, neither covers the other" {
  (a, b) = each(
    ("*.example.com", "example.com"),
    ("*.example.com", "badexample.com"),
    ("*.example.com", "cdn.example.com:8080"),
    ("https://*.example.com", "cdn.example.com"),
    ("http://example.com:8080", "https://example.com:8080"),
    ("example.com/js", "example.com/js/a.js"),
    ("example.com/js/", "example.com/json"),
    ("example.com/js/", "example.com/JS/a.js"),
    ("https:", "example.com"),
    ("https:", "wss://example.com"),
    ("wss:", "https://example.com"),
    ("*", "data:"),
    ("*", "blob:"),
    ("*", "wss://example.com"),
    ("*", "'self'"),
    ("'unsafe-inline'", "'nonce'"),
  )

  expect not covers(parse(a), parse(b)) and not covers(parse(b), parse(a))
}

test "only the widest sources are kept, whichever came first" {
  words = "a.example.com data: *.example.com b.example.com data: example.com".words()
  expect widest(words.map(word => parse(word))).map(source => "{source}")
    == ["data:", "*.example.com", "example.com"]
}
