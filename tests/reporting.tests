// What a report address adds to a header, and that a browser allows the same with it.
import csp { Limits, Nonce, Oversize, Rejected, Reporting }
import ./browser { allows, chain_for, parse_header }
import ./helpers { header_of, lines_of, policy_of }
import ./picks as picking { Pick, compatible, try_merge }
import ./samples { checks, sent_nonce }

test "an address and its group end the header, and each has an entry" {
  policy = policy_of("img-src 'self'", reporting: Reporting("/csp"))
  expect policy.header() == "default-src 'none'; img-src 'self'; report-uri /csp; report-to csp"
  expect lines_of(policy) == [
    "default-src 'none' - nothing is needed here",
    "img-src 'self' - declared by part",
    "report-uri /csp - set by the application",
    "report-to csp - set by the application",
  ]
}

test "an address and its group count toward the size limit at merging" {
  expect policy_of("img-src 'self'", Limits(max_bytes: 66), Reporting("/csp")).header().size == 66
  expect policy_of("img-src 'self'", Limits(max_bytes: 65), Reporting("/csp")) fails Rejected {
    problems: [:too_long(Oversize { bytes: 66, max_bytes: 65 })],
  }
}

test "an address and its group count toward the size limit in each response" {
  policy = policy_of("default-src 'nonce'", Limits(max_bytes: 74), Reporting("/csp"))
  expect policy.header(Nonce.from_text(browser.token[..22])).size == 74
  expect policy.header(Nonce.from_text(browser.token[..23])) fails :too_long(Oversize {
    bytes: 75,
    max_bytes: 74,
  })
}

test "the ceiling doesn't apply to the address" {
  reporting = Reporting("https://logs.example/v2?key=Ab1&tags=env:prod,app:web;x", "main")
  expect policy_of("img-src 'self'", Limits("default-src 'self'"), reporting).header()
    == "default-src 'none'; img-src 'self'; report-uri https://logs.example/v2?key=Ab1&tags=env:prod%2Capp:web%3Bx; report-to main"
}

test "a ceiling can't declare what's for reports" {
  expect Limits(each("report-uri /csp", "report-to csp")) fails :directive(_)
  expect Limits("script-src 'report-sample'") fails :source("'report-sample'", _)
}

test "an address adds its two directives to any page, and allows nothing" (drawn: List<Pick>) {
  picks = compatible(drawn)
  plain = try_merge(picks)
  reported = try_merge(picks, reporting: Reporting("https://c.com/;img-src,*", "script-src"))
  additions: List<Text> = ["report-uri https://c.com/%3Bimg-src%2C*", "report-to script-src"]
  expect header_of(reported) == ([header_of(plain)] + additions).join("; ")
  expect lines_of(reported)
    == lines_of(plain) + additions.map(it => "{it} - set by the application")

  (before, after) = (parse_header(header_of(plain)), parse_header(header_of(reported)))
  expect checks.filter(check => allows(before, check) != allows(after, check)) == []
}

const sampled = Reporting("/csp", samples: true)

test "samples are asked for in the directives that code relies on, even after 'none'" {
  (declaration, start) = each(
    (
      "default-src 'self'; script-src 'nonce'",
      "default-src 'self' 'report-sample'; script-src {sent_nonce} 'self' 'report-sample'",
    ),
    (
      "script-src 'nonce'; style-src 'self'; img-src data:",
      "default-src 'none'; script-src {sent_nonce} 'report-sample'; style-src 'self' 'report-sample'; img-src data:",
    ),
    ("img-src 'self'", "default-src 'none' 'report-sample'; img-src 'self'"),
  )

  expect header_of(policy_of(declaration, reporting: sampled))
    == "{start}; report-uri /csp; report-to csp"
}

test "each 'report-sample' has an entry, after those of its directive" {
  expect lines_of(policy_of("default-src 'self'; script-src 'nonce'", reporting: sampled))[..5] == [
    "default-src 'self' - declared by part",
    "default-src 'report-sample' - set by the application",
    "script-src 'nonce' - declared by part",
    "script-src 'self' - kept from default-src 'self' (part)",
    "script-src 'report-sample' - set by the application",
  ]
}

test "samples count toward the size limit" {
  expect policy_of("img-src 'self'", Limits(max_bytes: 82), sampled).header().size == 82
  expect policy_of("img-src 'self'", Limits(max_bytes: 81), sampled) fails Rejected {
    problems: [:too_long(Oversize { bytes: 82, max_bytes: 81 })],
  }
}

test "samples add just their keyword to any page, and allow nothing" (drawn: List<Pick>) {
  picks = compatible(drawn)
  plain = try_merge(picks, reporting: Reporting("/csp"))
  policy = try_merge(picks, reporting: sampled)
  (before, after) = (parse_header(header_of(plain)), parse_header(header_of(policy)))
  for_code = [
    "script-src-elem", "script-src-attr", "script-src", "style-src-elem", "style-src-attr",
  ].filter_map(directive => chain_for(directive).filter(name => before.has(name)).first())

  var clauses = List<Text>(), lines = List<Text>()
  for name, words in before {
    clauses.push(
      "{name} {words.join(" ")}{if for_code.has(name) { " 'report-sample'" } else { "" }}"
    )
    lines.append(lines_of(plain).filter(line => line.starts_with("{name} ")))
    if for_code.has(name) {
      lines.push("{name} 'report-sample' - set by the application")
    }
  }

  expect header_of(policy) == clauses.join("; ")
  expect lines_of(policy) == lines
  expect checks.filter(check => allows(before, check) != allows(after, check)) == []
}
