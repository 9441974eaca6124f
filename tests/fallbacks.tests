// What fallbacks for old browsers add to a header, and that a browser of today ignores them.
import csp { Component, Limits, Nonce, Oversize, Policy, Rejected, Reporting }
import ./browser { allows, is_hash, parse_header, token }
import ./helpers { header_of, lines_of, no_limits, policy_of }
import ./picks as picking {
  CodePick, Pick, Place, code_page, compatible, missed_by_older, try_merge,
}
import ./samples { checks, hash, sent_nonce, strict_scripts }

test "a nonce gets 'unsafe-inline' after its directive's own sources, with an entry" {
  policy = policy_of("default-src 'self'; script-src 'nonce'", fallbacks: true)
  expect header_of(policy) == "default-src 'self'; script-src {sent_nonce} 'self' 'unsafe-inline'"
  expect lines_of(policy) == [
    "default-src 'self' - declared by part",
    "script-src 'nonce' - declared by part",
    "script-src 'self' - kept from default-src 'self' (part)",
    "script-src 'unsafe-inline' - fallback for old browsers",
  ]
}

test "a hash gets 'unsafe-inline', and only in its own directive" {
  expect header_of(policy_of("script-src 'self'; style-src {hash}", fallbacks: true))
    == "default-src 'none'; script-src 'self'; style-src {hash} 'unsafe-inline'"
}

test "a nonce and a hash share one 'unsafe-inline'" {
  expect header_of(policy_of("default-src 'nonce' {hash}", fallbacks: true))
    == "default-src {sent_nonce} {hash} 'unsafe-inline'"
}

test "a page with nothing for an old browser to miss is left as it is" {
  declaration = "script-src 'self' 'unsafe-inline'; img-src https:"
  expect policy_of(declaration, fallbacks: true).header() == "default-src 'none'; {declaration}"
  expect policy_of(declaration, fallbacks: true).entries()
    == policy_of(declaration, fallbacks: false).entries()
}

test "fallbacks count toward the size limit, at merging and in each response" {
  declaration = "script-src 'nonce'"
  expect header_of(policy_of(declaration, fallbacks: true))
    == "default-src 'none'; script-src {sent_nonce} 'unsafe-inline'"
  expect policy_of(declaration, Limits(max_bytes: 76), fallbacks: true) fails Rejected {
    problems: [:too_long(Oversize { bytes: 77, max_bytes: 76 })],
  }

  policy = policy_of(declaration, Limits(max_bytes: 77), fallbacks: true)
  expect policy.header(Nonce.from_text(token[..22])).size == 77
  expect policy.header(Nonce.from_text(token[..23])) fails :too_long(Oversize {
    bytes: 78,
    max_bytes: 77,
  })
}

test "a strict policy gets https: and then 'unsafe-inline', whatever the ceiling" {
  declaration = "{strict_scripts}; base-uri 'none'"
  policy = policy_of(declaration, Limits(each("", strict_scripts)), fallbacks: true)
  expect header_of(policy)
    == "default-src 'none'; script-src {sent_nonce} 'strict-dynamic' https: 'unsafe-inline'; child-src 'none'; base-uri 'none'"
  expect lines_of(policy)[3..5] == [
    "script-src https: - fallback for old browsers",
    "script-src 'unsafe-inline' - fallback for old browsers",
  ]
}

test "fallbacks are off unless they're asked for" {
  declaration = "{strict_scripts}; base-uri 'none'"
  expected = "default-src 'none'; script-src {sent_nonce} 'strict-dynamic'; child-src 'none'; base-uri 'none'"
  expect header_of(policy_of(declaration, fallbacks: false)) == expected
  expect header_of(csp.merge([Component("part", declaration)])) == expected
}

test "'strict-dynamic' gets https: in script-src-elem too" {
  expect policy_of("script-src-elem {hash} 'strict-dynamic'", fallbacks: true).header()
    == "default-src 'none'; script-src-elem {hash} 'strict-dynamic' https: 'unsafe-inline'"
}

test "default-src gets no https:, which would let in images and all else that relies on it" {
  expect header_of(policy_of("default-src 'nonce' 'strict-dynamic'", fallbacks: true))
    == "default-src {sent_nonce} 'strict-dynamic' 'unsafe-inline'; child-src 'none'"
}

test "a script-src that default-src stands in for goes without its https:" {
  site = Component("site", "default-src 'nonce' 'strict-dynamic'")
  policy = csp.merge([Component("app", strict_scripts), site], fallbacks: true)
  expect header_of(policy)
    == "default-src {sent_nonce} 'strict-dynamic' 'unsafe-inline'; child-src 'none'"
  expect lines_of(policy)[0]
    == "default-src 'nonce' - stands in for script-src 'nonce' (app); declared by site"
}

test "https: in script-src doesn't reach workers" {
  expect header_of(policy_of("{strict_scripts}; worker-src blob:", fallbacks: true))
    == "default-src 'none'; script-src {sent_nonce} 'strict-dynamic' https: 'unsafe-inline'; worker-src blob:"
}

test "a component that declares the fallbacks is in conflict, whether they're on or off" {
  // The refused header has 177 bytes, so a fallback that was counted twice would be a third
  // problem.
  limits = Limits(max_bytes: each<Size?>(none, 177))
  declaration = "{strict_scripts} https: 'unsafe-inline'"
  expect policy_of(declaration, limits, fallbacks: each(true, false)) fails Rejected(rejected)
    and "{rejected}" == """
      script-src https: (part) is canceled for scripts by script-src 'strict-dynamic' (part)
      script-src 'unsafe-inline' (part) is canceled for scripts by script-src 'nonce' (part) and script-src 'strict-dynamic' (part)
      """
}

// The fallbacks of the directive `name`, by the words of README.md.
fn fallbacks_after(name: Str, words: [Text]) -> List<Text> {
  var added = List<Text>()
  if words.has("'strict-dynamic'") and name != "default-src" { added.push("https:") }
  if words.any(word => word == sent_nonce or is_hash(word)) { added.push("'unsafe-inline'") }
  added
}

// Expects that the header and the entries gain just the fallbacks, and that nothing more is
// allowed. Only if an older browser misses something may the other entries change, and then
// older.tests and reasons.tests check them.
fn check_fallbacks(picks: [Pick], reporting: Reporting?) {
  plain = try_merge(picks, reporting: reporting)
  policy = try_merge(picks, reporting: reporting, fallbacks: true)
  (before, after) = (parse_header(header_of(plain)), parse_header(header_of(policy)))

  var base = copy before, base_lines = lines_of(plain)
  if missed_by_older(plain, picks).size > 0 {
    entries = policy.entries().filter(entry => entry.reasons != [csp.Reason.fallback])
    base_lines = entries.map(entry => "{entry}")
    base = browser.Parsed()
    for entry in entries {
      base.get_or_insert(entry.directive.word, []).push(samples.as_sent("{entry.source}"))
    }
  }

  var clauses = List<Text>(), lines = List<Text>()
  for name, words in base {
    added = fallbacks_after(name, words)
    at = words.find("'report-sample'") else words.size
    clauses.push("{name} {(words[..at] + added + words[at..]).join(" ")}")
    own = base_lines.filter(line => line.starts_with("{name} "))
    lines.append(own[..at] + added.map(it => "{name} {it} - fallback for old browsers") + own[at..])
  }

  expect header_of(policy) == clauses.join("; ")
  expect lines_of(policy) == lines
  expect checks.filter(check => allows(before, check) != allows(after, check)) == []
}

test "any page gains just its fallbacks, which allow nothing" (drawn: List<Pick>) {
  picks = compatible(drawn)
  check_fallbacks(picks, none)
  check_fallbacks(picks, Reporting("/csp", samples: true))
}

// Few random pages keep 'strict-dynamic', since it conflicts with any place for scripts.
test "any page with 'strict-dynamic' gains just its fallbacks, which allow nothing" (
  drawn: List<Pick>,
  place: Place,
) {
  word = samples.words.find("'strict-dynamic'") else panic("it's a word")
  check_fallbacks(compatible([Pick { part: :site, place, word }] + drawn), none)
}

test "any page of scripts and styles gains just its fallbacks, which allow nothing" (
  drawn: List<CodePick>,
  has_samples: Bool,
) {
  check_fallbacks(code_page(drawn), Reporting("/csp", samples: has_samples))
}

fn chart(declaration: Str, fallbacks: Bool, reporting: Reporting? = none) -> Policy {
  csp.merge([Component("chart", declaration)], no_limits, reporting, fallbacks)
}

const strict_trial = chart(strict_scripts, true, Reporting("/try", samples: true))

test "an enforced policy and a trial each have their own setting for fallbacks" {
  headers = csp.headers(chart("script-src 'nonce'", false), strict_trial, Nonce.from_text(token))
  expect headers.map(header => "{header.name}: {header.value}").join("\n") == """
    Content-Security-Policy: default-src 'none'; script-src {sent_nonce}
    Content-Security-Policy-Report-Only: default-src 'none' 'report-sample'; script-src {sent_nonce} 'strict-dynamic' https: 'unsafe-inline' 'report-sample'; child-src 'none'; report-uri /try; report-to csp
    Reporting-Endpoints: csp="/try"
    """
}

test "a response's headers aren't made if a fallback puts a value over its limit" {
  policy = policy_of("script-src 'nonce'", Limits(max_bytes: 77), fallbacks: true)
  expect csp.headers(policy, nonce: Nonce.from_text(token[..23])) fails :too_long(
    :enforced,
    Oversize { bytes: 78, max_bytes: 77 },
  )
}

test "a trial's fallbacks cover no need" {
  enforced = chart("script-src 'unsafe-inline' https://cdn.example", each(true, false))
  expect csp.compare(enforced, strict_trial).map(loss => "{loss}") == [
    "script-src 'unsafe-inline' (chart) isn't covered for scripts",
    "script-src https://cdn.example (chart) isn't covered for scripts",
  ]
}

test "an enforced policy's fallbacks are no loss" {
  expect csp.compare(strict_trial, chart(strict_scripts, false)) == []
}

fn check_comparison(before: [Pick], after: [Pick]) {
  expected = csp.compare(try_merge(before), try_merge(after))
  for (enforced, trial) in [(true, false), (false, true), (true, true)] {
    expect csp.compare(try_merge(before, fallbacks: enforced), try_merge(after, fallbacks: trial))
      == expected
  }
}

test "any two pages compare the same with fallbacks as without" (
  first: List<Pick>,
  second: List<Pick>,
) {
  check_comparison(compatible(first), compatible(second))
}

test "any two pages of scripts and styles compare the same with fallbacks as without" (
  first: List<CodePick>,
  second: List<CodePick>,
) {
  check_comparison(code_page(first), code_page(second))
}
