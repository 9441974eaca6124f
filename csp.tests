const token = "MDEyMzQ1Njc4OWFiY2RlZg=="

fn parts(declarations: [Str]) -> List<Component> { declarations.map(it => Component("part", it)) }

fn header_of(declarations: [Str]) -> Text {
  merge(parts(declarations)).header(Nonce.from_text(token))
}

expect header_of([]) == "default-src 'none'"

test "a page's needs become one header" {
  expect header_of([
    "default-src 'self'; script-src 'nonce'; object-src 'none'; base-uri 'none'",
    "script-src https://maps.example; img-src https://*.tiles.example data:",
    "img-src https://a.tiles.example; font-src 'self'",
  ])
    == [
      "default-src 'self'",
      "script-src 'nonce-{token}' 'self' https://maps.example",
      "img-src 'self' data: https://*.tiles.example",
      "object-src 'none'",
      "base-uri 'none'",
    ].join("; ")
}

test "each response gets its own token" {
  policy = merge(parts(["script-src 'nonce'"]))
  for bytes in ["0123456789abcdef", "fedcba9876543210"] {
    nonce = Nonce.from_bytes(bytes)
    expected = "default-src 'none'; script-src 'nonce-{nonce.token}'"
    expect policy.header(nonce) == expected
  }

  expect policy.header() fails :missing_nonce
}

test "a token that nobody needs is left out, so it can't cancel 'unsafe-inline'" {
  policy = merge(parts(["script-src 'unsafe-inline'"]))
  expect not policy.needs_nonce()
  expect policy.header() == "default-src 'none'; script-src 'unsafe-inline'"
  expect policy.header(Nonce.from_text(token)) == policy.header()
}

test "a conflict gives every problem and no policy" {
  expect merge(parts([
    "script-src 'nonce'; img-src 'nonce'",
    "script-src 'unsafe-inline'",
  ])) fails Rejected { problems: [:no_effect(_), :canceled(_)] }
}

test "each entry says why it's there" {
  policy = merge([
    Component("site", "default-src 'self'; script-src 'nonce'; object-src 'none'"),
    Component("map", "img-src *.tiles.example"),
    Component("preview", "img-src a.tiles.example *.tiles.example; font-src 'self'"),
  ])

  expect policy.entries().map(entry => "{entry}") == [
    "default-src 'self': declared by site; stands in for font-src 'self' (preview)",
    "script-src 'nonce': declared by site",
    "script-src 'self': kept from default-src 'self' (site)",
    "img-src 'self': kept from default-src 'self' (site)",
    "img-src *.tiles.example: declared by map; covers img-src a.tiles.example (preview); declared by preview",
    "object-src 'none': declared by site",
  ]
}

test "a default that nobody declared has a reason too" {
  expect merge([]).entries().map(entry => "{entry}")
    == ["default-src 'none': nothing is needed here"]
}
