// What a report address adds to a header, and that a browser allows the same with it.
import csp { Component, Limits, Nonce, Oversize, Policy, Rejected, Reporting }
import ./browser { allows, parse_header }
import ./picks as picking { Pick, compatible, header_of, try_merge }
import ./samples { checks }

const no_limits = Limits()

fn policy_of(declaration: Str, reporting: Reporting, limits: Limits = no_limits) -> Policy {
  csp.merge([Component("part", declaration)], limits, reporting)
}

fn lines_of(policy: Policy) -> List<Text> { policy.entries().map(entry => "{entry}") }

test "an address and its group end the header, and each has an entry" {
  policy = policy_of("img-src 'self'", Reporting("/csp"))
  expect policy.header() == "default-src 'none'; img-src 'self'; report-uri /csp; report-to csp"
  expect lines_of(policy) == [
    "default-src 'none' - nothing is needed here",
    "img-src 'self' - declared by part",
    "report-uri /csp - set by the application",
    "report-to csp - set by the application",
  ]
}

test "they count toward the size limit" {
  expect policy_of("img-src 'self'", Reporting("/csp"), Limits(max_bytes: 66)).header().size == 66
  expect policy_of("img-src 'self'", Reporting("/csp"), Limits(max_bytes: 65)) fails Rejected {
    problems: [:too_long(Oversize { bytes: 66, max_bytes: 65 })],
  }
}

test "they count in each response too" {
  policy = policy_of("default-src 'nonce'", Reporting("/csp"), Limits(max_bytes: 74))
  expect policy.header(Nonce.from_text(browser.token[..22])).size == 74
  expect policy.header(Nonce.from_text(browser.token[..23])) fails :too_long(Oversize {
    bytes: 75,
    max_bytes: 74,
  })
}

test "the ceiling doesn't apply to the address" {
  reporting = Reporting("https://logs.example/v2?key=Ab1&tags=env:prod,app:web;x", "main")
  expect policy_of("img-src 'self'", reporting, Limits("default-src 'self'")).header()
    == "default-src 'none'; img-src 'self'; report-uri https://logs.example/v2?key=Ab1&tags=env:prod%2Capp:web%3Bx; report-to main"
}

test "a ceiling can't declare what's for reports" {
  expect Limits(each("report-uri /csp", "report-to csp")) fails :directive(_)
  expect Limits("script-src 'report-sample'") fails :source("'report-sample'", _)
}

test "an address adds its two directives to any page, and allows nothing" (drawn: List<Pick>) {
  picks = compatible(drawn)
  plain = try_merge(picks)
  reported = try_merge(picks, reporting: Reporting("https://c.com/;img-src,*", "script-src"))
  additions: List<Text> = ["report-uri https://c.com/%3Bimg-src%2C*", "report-to script-src"]
  expect header_of(reported) == ([header_of(plain)] + additions).join("; ")
  expect lines_of(reported)
    == lines_of(plain) + additions.map(it => "{it} - set by the application")

  (before, after) = (parse_header(header_of(plain)), parse_header(header_of(reported)))
  expect checks.filter(check => allows(before, check) != allows(after, check)) == []
}
