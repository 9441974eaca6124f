// The main job, from components to a header. The tests for each topic are in tests/.
import ./tests/browser { token }
import ./tests/helpers { header_of, page_of, parts }

expect header_of(page_of([])) == "default-src 'none'"

test "a page's needs become one header" {
  expect header_of(page_of([
    "default-src 'self'; script-src 'nonce'; object-src 'none'; base-uri 'none'",
    "script-src https://maps.example; img-src https://*.tiles.example data:",
    "img-src https://a.tiles.example; font-src 'self'",
  ]))
    == [
      "default-src 'self'",
      "script-src 'nonce-{token}' 'self' https://maps.example",
      "img-src 'self' data: https://*.tiles.example",
      "object-src 'none'",
      "base-uri 'none'",
    ].join("; ")
}

test "a page may name who embeds it" {
  expect header_of(page_of(["frame-ancestors https://partner.example"]))
    == "default-src 'none'; frame-ancestors https://partner.example"
}

test "each response gets its own token" {
  policy = merge(parts(["script-src 'nonce'"]))
  for bytes in ["0123456789abcdef", "fedcba9876543210"] {
    nonce = Nonce.from_bytes(bytes)
    expected = "default-src 'none'; script-src 'nonce-{nonce.token}'"
    expect policy.header(nonce) == expected
  }

  expect policy.header() fails :missing_nonce
}

test "a token that nobody needs is left out, so it can't cancel 'unsafe-inline'" {
  policy = merge(parts(["script-src 'unsafe-inline'"]))
  expect not policy.needs_nonce()
  expect policy.header() == "default-src 'none'; script-src 'unsafe-inline'"
  expect policy.header(Nonce.from_text(token)) == policy.header()
}

test "a conflict gives every problem and no policy" {
  expect merge(parts([
    "script-src 'nonce'; img-src 'nonce'",
    "script-src 'unsafe-inline'",
  ])) fails Rejected { problems: [:no_effect(_), :canceled(_)] }
}
