// What a ceiling permits, in examples. reports.tests and sources.tests try it against the model.
import csp { Component, Limits, Rejected }
import ./helpers { header_of, lines_of, page_of, parts, policy_of, report_of }
import ./samples { hash, strict_scripts }

test "a need has to be within the ceiling for every resource that it reaches" {
  limits = Limits("default-src 'self' https:; script-src 'self' https://*.a.com; object-src 'none'")
  expect report_of(
    ["script-src https://x.a.com; img-src https://b.com", "object-src 'none'"],
    limits,
  ) == "accepted"
  expect report_of(
    ["script-src https://b.com 'unsafe-eval'", "default-src 'self'; img-src b.com"],
    limits,
  ) == """
    script-src https://b.com (part) is over the limit for scripts
    script-src 'unsafe-eval' (part) is over the limit for eval
    default-src 'self' (part) is over the limit for objects
    img-src b.com (part) is over the limit for images
    """
}

test "a ceiling limits only what it names, and grants nothing" {
  policy = csp.merge(parts(["img-src *"]), Limits("script-src 'self'; form-action 'self'"))
  expect policy.header() == "default-src 'none'; img-src *; form-action 'none'"
}

test "a ceiling that names form-action, even with *, closes it unless a component names a target" {
  limits = Limits("form-action *")
  closed = policy_of("default-src 'self'", limits)
  expect closed.header() == "default-src 'self'; form-action 'none'"
  expect lines_of(closed).last() == "form-action 'none' - nothing is needed here"

  named = "default-src 'self'; form-action 'self'"
  expect policy_of(named, limits).header() == named
}

test "a ceiling that permits the nonce permits hashes" {
  need = "script-src {hash}"
  expect report_of([need], Limits("script-src 'nonce'")) == "accepted"
  expect report_of([need], Limits("script-src *")) == "{need} (part) is over the limit for scripts"
}

test "a ceiling of every inline style permits one that's known by its hash" {
  need = "style-src {hash} 'unsafe-hashes'"
  expect report_of([need], Limits("style-src 'unsafe-inline'")) == "accepted"
}

test "a ceiling may have 'strict-dynamic' alone" {
  limits = Limits("script-src 'strict-dynamic'")
  expect report_of(["img-src 'self'"], limits) == "accepted"
  expect report_of([strict_scripts], limits)
    == "script-src 'nonce' (part) is over the limit for scripts"
}

test "a ceiling of every host permits the page's own" {
  expect report_of(["img-src 'self'"], Limits(each("img-src *", "default-src http:"))) == "accepted"
}

test "a page's own connections need a ceiling that has its WebSockets too" {
  expect report_of(["default-src 'self'"], Limits("default-src * ws:")) == "accepted"
  expect report_of(["default-src 'self'"], Limits(each("default-src *", "default-src * wss:")))
    == "default-src 'self' (part) is over the limit for connections"
}

test "a ceiling's http: permits *" {
  limits = Limits(each("default-src 'self' http: https: data: blob:", "img-src http:"))
  expect csp.merge(parts(["img-src *"]), limits).header() == "default-src 'none'; img-src *"
  expect report_of(["img-src *"], Limits("img-src https:"))
    == "img-src * (part) is over the limit for images"
  expect report_of(["script-src *"], Limits("script-src 'nonce' 'strict-dynamic' http:"))
    == "script-src * (part) is over the limit for scripts"
}

test "a ceiling's http: permits * for connections only along with ws:" {
  expect report_of(["connect-src *"], Limits("default-src http: ws:")) == "accepted"
  expect report_of(["connect-src *"], Limits(each("default-src http:", "default-src http: wss:")))
    == "connect-src * (part) is over the limit for connections"
}

test "a wildcard host neither permits nor covers a whole scheme" {
  expect report_of(["img-src https:"], Limits(each("img-src https://*:*", "img-src *:*")))
    == "img-src https: (part) is over the limit for images"
  expect header_of(page_of(["img-src https: *:*"])) == "default-src 'none'; img-src *:* https:"
}

test "http: doesn't stand in for * in compacting or comparing" {
  expect header_of(page_of(["default-src http:; child-src *"])) == "default-src http:; child-src *"
  losses = csp.compare(csp.merge(parts(["img-src *"])), csp.merge(parts(["img-src http:"])))
  expect losses.map(it => "{it}") == ["img-src * (part) isn't covered for images"]
}

const strict_ceiling = Limits("script-src 'nonce' 'strict-dynamic' https: 'unsafe-inline'")

test "a strict header, as a ceiling, refuses what it would block" {
  ads = Component("ads", "script-src 'unsafe-inline' https://evil.example")
  expect csp.merge([ads], strict_ceiling) fails Rejected(rejected) and "{rejected}" == """
    script-src 'unsafe-inline' (ads) is over the limit for scripts
    script-src https://evil.example (ads) is over the limit for scripts
    """
  expect report_of(["script-src-attr 'unsafe-inline'"], strict_ceiling)
    == "script-src-attr 'unsafe-inline' (part) is over the limit for event handler attributes"
  expect report_of(["script-src 'unsafe-hashes' {hash}"], strict_ceiling)
    == "script-src 'unsafe-hashes' (part) is over the limit for scripts"
  expect report_of([strict_scripts], strict_ceiling) == "accepted"
}

test "a ceiling's nonce or hash cancels its 'unsafe-inline' for styles" {
  limits = Limits("style-src {each("'nonce'", hash)} 'unsafe-inline'")
  expect report_of(["style-src 'unsafe-inline'"], limits)
    == "style-src 'unsafe-inline' (part) is over the limit for style sheets"
}

test "a ceiling's source that's canceled for scripts still counts for other resources" {
  declaration = "img-src https://a.example; worker-src https://w.example"
  limits = Limits("default-src 'nonce' 'strict-dynamic' https:")
  expect csp.merge(parts([declaration]), limits).header() == "default-src 'none'; {declaration}"
  expect report_of(["worker-src https://w.example"], strict_ceiling) == "accepted"
}
