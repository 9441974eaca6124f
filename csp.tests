import ./tests/browser { token }
import ./tests/helpers { header_of, lines_of, page_of, parts, report_of }
import ./tests/samples { hash }

expect header_of(page_of([])) == "default-src 'none'"

test "a page's needs become one header" {
  expect header_of(page_of([
    "default-src 'self'; script-src 'nonce'; object-src 'none'; base-uri 'none'",
    "script-src https://maps.example; img-src https://*.tiles.example data:",
    "img-src https://a.tiles.example; font-src 'self'",
  ]))
    == [
      "default-src 'self'",
      "script-src 'nonce-{token}' 'self' https://maps.example",
      "img-src 'self' data: https://*.tiles.example",
      "object-src 'none'",
      "base-uri 'none'",
    ].join("; ")
}

test "a page may name who embeds it" {
  expect header_of(page_of(["frame-ancestors https://partner.example"]))
    == "default-src 'none'; frame-ancestors https://partner.example"
}

test "paths that differ only in case are both kept, in a fixed order" {
  expect header_of(page_of([each("img-src a.com/x a.com/X", "img-src a.com/X a.com/x")]))
    == "default-src 'none'; img-src a.com/X a.com/x"
}

test "a false wildcard is refused in a declaration, in a ceiling and by add" {
  (name, word) = each(
    (Directive.script_src, "https://cdn.example/*"),
    (Directive.script_src, "https://cdn.example/js/*.js"),
    (Directive.img_src, "data:*"),
    (Directive.img_src, "HTTPS:*"),
    (Directive.connect_src, "wss:*"),
  )

  expect Component("part", "{name.word} {word}") fails :source(word, _)
  expect Limits("{name.word} {word}") fails :source(word, _)
  var part = Component("part", "font-src 'self'")
  expect part.add(name, word) fails :source(word, _)
  expect part.needs == Component("part", "font-src 'self'").needs
}

test "javascript: is refused in a declaration, in a ceiling and by add" {
  (name, word) = each(
    (Directive.script_src, "javascript:"),
    (Directive.frame_src, "JavaScript:"),
    (Directive.script_src, "javascript://a.example"),
    (Directive.script_src, "javascript:void(0)"),
  )

  message = "\"{word}\" allows nothing, since a javascript: link is inline code, which needs 'unsafe-inline', or its hash with 'unsafe-hashes'"
  expect Component("part", "{name.word} 'self' {word}") fails Invalid(error)
    and "{error}" == message
  expect Limits("{name.word} 'self' {word}") fails Invalid(error) and "{error}" == message
  var part = Component("part", "font-src 'self'")
  expect part.add(name, word) fails Invalid(error) and "{error}" == message
  expect part.needs == Component("part", "font-src 'self'").needs
}

test "a host may be named javascript, and any other scheme is accepted" {
  declaration = each(
    "script-src https://javascript.example",
    "script-src javascript:8080",
    "form-action com.example.app:",
    "img-src example.com:",
  )

  expect header_of(page_of([declaration])) == "default-src 'none'; {declaration}"
}

test "a wildcard for a port or a host is accepted" {
  expect header_of(page_of(["connect-src localhost:* http://data:* https://*.a.example:*"]))
    == "default-src 'none'; connect-src http://data:* https://*.a.example:* localhost:*"
}

test "a real * in a path stays escaped" {
  expect header_of(page_of(["img-src https://a.example/%2a.png"]))
    == "default-src 'none'; img-src https://a.example/%2A.png"
}

test "each response gets its own token" {
  policy = merge(parts(["script-src 'nonce'"]))
  for bytes in ["0123456789abcdef", "fedcba9876543210"] {
    nonce = Nonce.from_bytes(bytes)
    expected = "default-src 'none'; script-src 'nonce-{nonce.token}'"
    expect policy.header(nonce) == expected
  }

  expect policy.header() fails :missing_nonce
}

test "a token that nobody needs is left out, so it can't cancel 'unsafe-inline'" {
  policy = merge(parts(["script-src 'unsafe-inline'"]))
  expect not policy.needs_nonce()
  expect policy.header() == "default-src 'none'; script-src 'unsafe-inline'"
  expect policy.header(Nonce.from_text(token)) == policy.header()
}

test "a page with 'strict-dynamic' has to keep its default from scripts" {
  expect report_of(["default-src 'self'; script-src 'nonce' 'strict-dynamic'"])
    == "default-src 'self' (part) is canceled for scripts by script-src 'strict-dynamic' (part)"
  expect header_of(page_of([
    "default-src 'self'; script-src 'none'; script-src-elem 'nonce' 'strict-dynamic'; worker-src 'self'",
  ])) == "default-src 'self'; script-src-elem 'nonce-{token}' 'strict-dynamic'"
}

const dynamic_app = "script-src 'nonce' 'strict-dynamic'"

test "a map's workers get its places, and not the app's 'strict-dynamic'" {
  components = [Component("app", dynamic_app), Component("map", "worker-src blob:")]
  expect merge(components, Limits(each("", "worker-src blob:"))).header(Nonce.from_text(token))
    == "default-src 'none'; script-src 'nonce-{token}' 'strict-dynamic'; worker-src blob:"
}

test "workers can't fall back to 'strict-dynamic', so closing them is no conflict" {
  expected = "default-src 'none'; script-src 'nonce-{token}' 'strict-dynamic'; child-src 'none'"
  expect header_of(page_of([dynamic_app])) == expected
  expect header_of(page_of([dynamic_app, each("worker-src 'none'", "child-src 'none'")]))
    == expected
}

test "'strict-dynamic' has no effect if it's only for workers" {
  declaration = each(
    "worker-src 'strict-dynamic'",
    "child-src 'strict-dynamic'",
    "script-src 'strict-dynamic'; script-src-elem 'none'",
  )

  expect merge(parts([declaration])) fails Rejected { problems: [:no_effect(_)] }
}

const loader = Component("loader", "script-src 'strict-dynamic'")

test "'strict-dynamic' has no effect unless scripts get a nonce or a hash" {
  other =
    Component("other", each("", "style-src 'nonce'", "script-src-attr 'unsafe-hashes' {hash}"))
  expect merge([loader, other], fallbacks: each(false, true)) fails Rejected(rejected)
    and "{rejected}" == "script-src 'strict-dynamic' (loader) can't allow anything there"
}

test "any component may give scripts that nonce or hash" {
  expect merge([loader, Component("app", "script-src 'nonce'")]).header(Nonce.from_text(token))
    == "default-src 'none'; script-src 'nonce-{token}' 'strict-dynamic'; child-src 'none'"
  expect merge([loader, Component("app", "script-src-elem {hash}")]).header()
    == "default-src 'none'; script-src-elem {hash} 'strict-dynamic'"
}

test "a 'strict-dynamic' that has no effect is still told of its conflicts" {
  no_effect = "script-src 'strict-dynamic' (part) can't allow anything there"
  expect report_of(["script-src 'strict-dynamic' 'self'"])
    == "{no_effect}\nscript-src 'self' (part) is canceled for scripts by script-src 'strict-dynamic' (part)"
  expect report_of(["script-src 'strict-dynamic'", "script-src 'none'"])
    == "{no_effect}\nscript-src 'strict-dynamic' (part) is canceled for scripts by script-src 'none' (part)"
}

test "a ceiling may have 'strict-dynamic' alone" {
  limits = Limits("script-src 'strict-dynamic'")
  expect report_of(["img-src 'self'"], limits) == "accepted"
  expect report_of([dynamic_app], limits)
    == "script-src 'nonce' (part) is over the limit for scripts"
}

test "a conflict gives every problem and no policy" {
  expect merge(parts([
    "script-src 'nonce'; img-src 'nonce'",
    "script-src 'unsafe-inline'",
  ])) fails Rejected { problems: [:no_effect(_), :canceled(_)] }
}

test "each entry says why it's there" {
  policy = merge([
    Component("site", "default-src 'self'; script-src 'nonce'; object-src 'none'"),
    Component("map", "img-src *.tiles.example"),
    Component("preview", "img-src a.tiles.example *.tiles.example; font-src 'self'"),
  ])

  expect lines_of(policy) == [
    "default-src 'self' - declared by site; stands in for font-src 'self' (preview)",
    "script-src 'nonce' - declared by site",
    "script-src 'self' - kept from default-src 'self' (site)",
    "img-src 'self' - kept from default-src 'self' (site)",
    "img-src *.tiles.example - declared by map; covers img-src a.tiles.example (preview); declared by preview",
    "object-src 'none' - declared by site",
  ]
}

test "a need that's repeated, in any spelling, gives one reason" {
  card = Component("card", "img-src https://A.example https://a.example:443")
  policy = merge([card, Component("logo", "img-src https://a.example"), card])
  expect "{policy.entries()[1]}" == "img-src https://a.example - declared by card; declared by logo"
}

test "a conflict between many copies of two components is reported once" {
  cards = List.filled(1500, Component("card", "style-src 'unsafe-inline'"))
  charts = List.filled(1500, Component("chart", "style-src 'nonce'"))
  expect merge(cards + charts) fails Rejected(rejected)
    and "{rejected}"
      == "style-src 'unsafe-inline' (card) is canceled for style sheets by style-src 'nonce' (chart)"
}

test "a default that nobody declared has a reason too" {
  expect lines_of(merge([])) == ["default-src 'none' - nothing is needed here"]
}

test "components that share a name keep their own 'none' and 'unsafe-hashes'" {
  expect report_of(["default-src 'self'; object-src 'none'", "default-src 'self'"])
    == "default-src 'self' (part) is canceled for objects by object-src 'none' (part)"

  expect report_of(["style-src {hash} 'unsafe-hashes'", "style-src 'unsafe-hashes'"])
    == "style-src 'unsafe-hashes' (part) can't allow anything there"
}

test "a need is listed once, even if its namesakes narrow it differently" {
  own_styles = "style-src 'none'; style-src-elem data:; style-src-attr 'unsafe-inline'"
  declarations: List<Str> = [
    "default-src 'unsafe-inline'",
    "default-src 'unsafe-inline'; {own_styles}",
    "default-src 'nonce'",
    "default-src 'nonce'; {own_styles}",
  ]

  expect report_of(declarations, Limits("script-src 'unsafe-inline'")) == """
    default-src 'unsafe-inline' (part) is canceled for scripts by default-src 'nonce' (part)
    default-src 'nonce' (part) is over the limit for scripts
    """
}

test "a need has to be within the ceiling for every resource that it reaches" {
  limits = Limits("default-src 'self' https:; script-src 'self' https://*.a.com; object-src 'none'")
  expect report_of(
    ["script-src https://x.a.com; img-src https://b.com", "object-src 'none'"],
    limits,
  ) == "accepted"
  expect report_of(
    ["script-src https://b.com 'unsafe-eval'", "default-src 'self'; img-src b.com"],
    limits,
  ) == """
    script-src https://b.com (part) is over the limit for scripts
    script-src 'unsafe-eval' (part) is over the limit for eval
    default-src 'self' (part) is over the limit for objects
    img-src b.com (part) is over the limit for images
    """
}

test "a ceiling limits only what it names, and grants nothing" {
  policy = merge(parts(["img-src *"]), Limits("script-src 'self'; form-action 'self'"))
  expect policy.header() == "default-src 'none'; img-src *; form-action 'none'"
}

test "a ceiling that permits the nonce permits hashes" {
  need = "script-src {hash}"
  expect report_of([need], Limits("script-src 'nonce'")) == "accepted"
  expect report_of([need], Limits("script-src *")) == "{need} (part) is over the limit for scripts"
}

test "a ceiling of every host permits the page's own" {
  expect report_of(["img-src 'self'"], Limits(each("img-src *", "default-src http:"))) == "accepted"
}

test "a page's own connections need a ceiling that has its WebSockets too" {
  expect report_of(["default-src 'self'"], Limits("default-src * ws:")) == "accepted"
  expect report_of(["default-src 'self'"], Limits(each("default-src *", "default-src * wss:")))
    == "default-src 'self' (part) is over the limit for connections"
}

test "a ceiling's http: permits *" {
  limits = Limits(each("default-src 'self' http: https: data: blob:", "img-src http:"))
  expect merge(parts(["img-src *"]), limits).header() == "default-src 'none'; img-src *"
  expect report_of(["img-src *"], Limits("img-src https:"))
    == "img-src * (part) is over the limit for images"
  expect report_of(["script-src *"], Limits("script-src 'nonce' 'strict-dynamic' http:"))
    == "script-src * (part) is over the limit for scripts"
}

test "for connections it does so only along with ws:" {
  expect report_of(["connect-src *"], Limits("default-src http: ws:")) == "accepted"
  expect report_of(["connect-src *"], Limits(each("default-src http:", "default-src http: wss:")))
    == "connect-src * (part) is over the limit for connections"
}

test "a wildcard host neither permits nor covers a whole scheme" {
  expect report_of(["img-src https:"], Limits(each("img-src https://*:*", "img-src *:*")))
    == "img-src https: (part) is over the limit for images"
  expect header_of(page_of(["img-src https: *:*"])) == "default-src 'none'; img-src *:* https:"
}

test "http: doesn't stand in for * in compacting or comparing" {
  expect header_of(page_of(["default-src http:; child-src *"])) == "default-src http:; child-src *"
  losses = compare(merge(parts(["img-src *"])), merge(parts(["img-src http:"])))
  expect losses.map(it => "{it}") == ["img-src * (part) isn't covered for images"]
}

test "a ceiling of every inline style permits one that's known by its hash" {
  need = "style-src {hash} 'unsafe-hashes'"
  expect report_of([need], Limits("style-src 'unsafe-inline'")) == "accepted"
}

const strict_ceiling = Limits("script-src 'nonce' 'strict-dynamic' https: 'unsafe-inline'")

test "a strict header, as a ceiling, refuses what it would block" {
  ads = Component("ads", "script-src 'unsafe-inline' https://evil.example")
  expect merge([ads], strict_ceiling) fails Rejected(rejected) and "{rejected}" == """
    script-src 'unsafe-inline' (ads) is over the limit for scripts
    script-src https://evil.example (ads) is over the limit for scripts
    """
  expect report_of(["script-src-attr 'unsafe-inline'"], strict_ceiling)
    == "script-src-attr 'unsafe-inline' (part) is over the limit for event handler attributes"
  expect report_of(["script-src 'unsafe-hashes' {hash}"], strict_ceiling)
    == "script-src 'unsafe-hashes' (part) is over the limit for scripts"
  expect report_of([dynamic_app], strict_ceiling) == "accepted"
}

test "a ceiling's nonce or hash cancels its 'unsafe-inline' for styles" {
  limits = Limits("style-src {each("'nonce'", hash)} 'unsafe-inline'")
  expect report_of(["style-src 'unsafe-inline'"], limits)
    == "style-src 'unsafe-inline' (part) is over the limit for style sheets"
}

test "a ceiling's source that's canceled for scripts still counts for other resources" {
  declaration = "img-src https://a.example; worker-src https://w.example"
  limits = Limits("default-src 'nonce' 'strict-dynamic' https:")
  expect merge(parts([declaration]), limits).header() == "default-src 'none'; {declaration}"
  expect report_of(["worker-src https://w.example"], strict_ceiling) == "accepted"
}

test "a folder covers its files, however either is escaped" {
  (folder, file) = ("script-src cdn.example/@shop/", "script-src cdn.example/%40shop/cart.js")
  expect report_of([file], Limits(folder)) == "accepted"
  expect header_of(page_of([folder, file])) == "default-src 'none'; {folder}"
}

test "the size limit is on the compacted header, and is reported with the other problems" {
  expect report_of(["default-src *; img-src a.com"], Limits(max_bytes: 13)) == "accepted"
  expect report_of(["default-src *"], Limits("img-src 'self'", max_bytes: 12)) == """
    default-src * (part) is over the limit for images
    the header needs 13 bytes, and max_bytes is 12
    """
}

test "the nonce counts toward the size" {
  components = parts(["default-src 'nonce'"])
  expect merge(components, Limits(max_bytes: 41)) fails Rejected { problems: [:too_long(_)] }
  policy = merge(components, Limits(max_bytes: 42))
  expect policy.header(Nonce.from_text(token[..22])).size == 42
  expect policy.header(Nonce.from_text(token[..23])) fails :too_long(Oversize {
    bytes: 43,
    max_bytes: 42,
  })
}

test "thousands of needs compact to the few that cover them" {
  var components = List
    .filled_by(5000, n => "img-src https://host{n % 200}.example/{n}/")
    .map(it => Component("part", it))
  for n in 0..200 {
    components.push(Component("host", "default-src host{n}.example"))
  }

  entries = merge(components).entries()
  expect entries.size == 200
  expect entries.all(entry => entry.directive == :default_src and entry.reasons.size == 26)
}
