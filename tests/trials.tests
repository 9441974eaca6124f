// The headers of a response that has an enforced policy, one on trial or both.
import csp { Component, Header, Limits, Nonce, Policy, Reporting, ResponseError }
import ./browser { token }
import ./helpers { header_of, policy_of }
import ./picks as picking { Pick, compatible, try_merge }

fn live(reporting: Reporting?, max_bytes: Size? = none) -> Policy {
  policy_of("default-src 'self'; script-src 'nonce'", Limits(max_bytes: max_bytes), reporting)
}

fn next(reporting: Reporting?, max_bytes: Size? = none) -> Policy {
  policy_of("script-src 'nonce'", Limits(max_bytes: max_bytes), reporting)
}

const to_live = Reporting("/live")
const to_next = Reporting("/try", "next")

// The headers as they're sent, or else why there are none.
fn sent(enforced: Policy?, trial: Policy?, text: Str? = token) -> Text {
  nonce: Nonce? = if text is some(given) { Nonce.from_text(given) } else { none }
  headers = csp.headers(enforced, trial, nonce) catch ResponseError(error) { return "{error}" }
  headers.map(header => "{header.name}: {header.value}").join("\n")
}

test "an enforced policy comes with its endpoint" {
  reporting = Reporting("https://logs.example/v2?key=Ab1&tags=env:prod,app:web;x", "main")
  policy = csp.merge([Component("part", "img-src 'self'")], Limits("default-src 'self'"), reporting)
  address = "https://logs.example/v2?key=Ab1&tags=env:prod%2Capp:web%3Bx"
  expect csp.headers(policy) == [
    Header {
      name: "Content-Security-Policy",
      value: "default-src 'none'; img-src 'self'; report-uri {address}; report-to main",
    },
    Header { name: "Reporting-Endpoints", value: "main=\"{address}\"" },
  ]
}

test "one nonce serves the enforced policy and the trial" {
  expect sent(live(to_live), next(to_next)) == """
    Content-Security-Policy: default-src 'self'; script-src 'nonce-{token}' 'self'; report-uri /live; report-to csp
    Content-Security-Policy-Report-Only: default-src 'none'; script-src 'nonce-{token}'; report-uri /try; report-to next
    Reporting-Endpoints: csp="/live", next="/try"
    """
}

test "a header that doesn't apply is left out" {
  expect sent(none, next(to_next)) == """
    Content-Security-Policy-Report-Only: default-src 'none'; script-src 'nonce-{token}'; report-uri /try; report-to next
    Reporting-Endpoints: next="/try"
    """
  expect sent(live(none), none) == "{csp.header_name}: {header_of(live(none))}"
  expect csp.headers() == []
}

test "each distinct endpoint is listed once" {
  (first, second, expected) = each<(Reporting?, Reporting, Text)>(
    (to_live, to_live, `csp="/live"`),
    (to_live, Reporting("/live", samples: true), `csp="/live"`),
    (Reporting("/a,b"), Reporting("/a%2Cb"), `csp="/a%2Cb"`),
    (to_live, Reporting("/live", "a"), `csp="/live", a="/live"`),
    (none, to_next, `next="/try"`),
  )

  expect sent(live(first), next(second)).lines()[2..] == ["Reporting-Endpoints: {expected}"]
}

test "a trial needs an address of its own" {
  expected = "the trial has no report address, so nobody would hear from it"
  expect sent(live(to_live), next(none)) == expected
  expect sent(none, next(none)) == expected
}

test "a group can't have two addresses" {
  expect sent(live(to_live), next(Reporting("/try")))
    == "the group csp has the address /live in the enforced policy, and /try in the trial"
}

test "a nonce is required just if either policy needs it" {
  images = policy_of("img-src 'self'", reporting: to_live)
  expect sent(live(to_live), next(to_next), none)
    == "the enforced policy needs a nonce, and none was given"
  expect sent(live(to_live), images, none)
    == "the enforced policy needs a nonce, and none was given"
  expect sent(images, next(to_next), none) == "the trial needs a nonce, and none was given"
  expect sent(images, images, none) == sent(images, images)
  expect csp.headers(images, images).size == 3
}

test "a trial with no address, or a group with two, is named before a missing nonce" {
  enforced = policy_of("script-src 'nonce'", reporting: Reporting("/a"))
  expect sent(enforced, next(Reporting("/%61")), none)
    == "the group csp has the address /a in the enforced policy, and /%61 in the trial"
  expect sent(enforced, next(none), none)
    == "the trial has no report address, so nobody would hear from it"
}

test "each value has its own policy's size limit" {
  (short, long) = (token[..22], token[..23])
  fitting = sent(live(to_live), next(to_next), short)
  expect sent(live(to_live), next(to_next, 94), short) == fitting
  expect sent(live(to_live), next(to_next, 94), long)
    == "the trial needs 95 bytes, and its max_bytes is 94"
  expect sent(live(to_live, 101), next(to_next), short) == fitting
  expect sent(live(to_live, 101), next(to_next), long)
    == "the enforced policy needs 102 bytes, and its max_bytes is 101"
}

test "any two pages get just the values that each would have alone" (
  first: List<Pick>,
  second: List<Pick>,
  samples: Bool,
) {
  enforced = try_merge(compatible(first))
  trial = try_merge(compatible(second), reporting: Reporting("/try", samples: samples))
  expect csp.headers(enforced, trial, Nonce.from_text(token)).map(header => header.value)
    == [header_of(enforced), header_of(trial), `csp="/try"`]
}
