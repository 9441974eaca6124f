// What fallbacks preserve for a browser that doesn't know the -elem and -attr directives.
import csp { Component, Limits, Nonce, Oversize, Policy, Rejected, Reporting }
import ./browser { allows, parse_as_older, token }
import ./helpers { header_of, lines_of, policy_of }
import ./picks as picking { CodePick, code_page, missed_by_older, owed_to_older, try_merge }
import ./samples { checks, hash, sent_nonce }

const app = Component("app", "script-src 'nonce' 'strict-dynamic'")
const theme = Component("theme", "script-src-elem {hash}")
const cdn = Component("cdn", "script-src-elem https://cdn.example")
const fonts = Component("fonts", "style-src-elem https://fonts.example")

const themed_header = "default-src 'none'; script-src {sent_nonce} 'strict-dynamic' https: 'unsafe-inline'; script-src-elem {sent_nonce} {hash} 'strict-dynamic' https: 'unsafe-inline'; child-src 'none'"

fn page(declaration: Str, others: [Component]) -> Policy {
  csp.merge([Component("app", declaration)] + others, fallbacks: true)
}

test "script-src preserves its needs beside another component's script-src-elem" {
  policy = csp.merge([app, theme], fallbacks: true)
  expect header_of(policy) == themed_header
  expect lines_of(policy)[1..5] == [
    "script-src 'nonce' - declared by app",
    "script-src 'strict-dynamic' - declared by app",
    "script-src https: - fallback for old browsers",
    "script-src 'unsafe-inline' - fallback for old browsers",
  ]
}

test "a script-src that eval relies on preserves its needs for scripts too" {
  expect header_of(page("script-src 'unsafe-eval'", [app, theme])) == themed_header.replace(
    "{sent_nonce} 'strict-dynamic'",
    "{sent_nonce} 'strict-dynamic' 'unsafe-eval'",
  )
}

test "nothing is preserved with fallbacks off" {
  expect header_of(csp.merge([app, theme]))
    == "default-src 'none'; script-src-elem {sent_nonce} {hash} 'strict-dynamic'"
}

test "style-src preserves its needs beside another component's style-src-elem" {
  expect header_of(page("style-src 'nonce'", [fonts]))
    == "default-src 'none'; style-src {sent_nonce} 'unsafe-inline'; style-src-elem {sent_nonce} https://fonts.example 'unsafe-inline'"
  expect header_of(page("style-src 'self'", [fonts]))
    == "default-src 'none'; style-src 'self'; style-src-elem 'self' https://fonts.example"
}

test "default-src preserves what only scripts and style sheets need of it" {
  expect header_of(page("default-src 'self' 'nonce'", [cdn, fonts]))
    == "default-src {sent_nonce} 'self' 'unsafe-inline'; script-src-elem {sent_nonce} 'self' https://cdn.example 'unsafe-inline'; style-src-elem {sent_nonce} 'self' https://fonts.example 'unsafe-inline'"
}

test "a 'strict-dynamic' that's preserved in default-src gets no https:, and doesn't reach workers" {
  expect header_of(page("default-src 'nonce' 'strict-dynamic'", [theme]))
    == "default-src {sent_nonce} 'strict-dynamic' 'unsafe-inline'; script-src-elem {sent_nonce} {hash} 'strict-dynamic' https: 'unsafe-inline'; child-src 'none'"
}

test "a header that already serves an older browser stays as it is" {
  expect header_of(page("default-src 'self'", [cdn]))
    == "default-src 'self'; script-src-elem 'self' https://cdn.example"
  expect header_of(page("default-src *; style-src 'self'; style-src-elem data:", []))
    == "default-src *; style-src-elem 'self' * data:"
}

test "a need of an -elem directive is neither copied nor given as a reason" {
  expect header_of(page("", [cdn])) == "default-src 'none'; script-src-elem https://cdn.example"
  wider = Component("theme", "style-src-elem *.a.com x.a.com")
  expect lines_of(page("style-src x.a.com", [wider]))[1..] == [
    "style-src x.a.com - declared by app",
    "style-src-elem *.a.com - covers style-src x.a.com (app); declared by theme; covers style-src-elem x.a.com (theme)",
  ]
}

test "what's preserved opens nothing that 'none' closed" {
  expect header_of(
    page("script-src 'self' 'unsafe-inline'; script-src-attr 'none'; worker-src 'none'", [cdn])
  )
    == "default-src 'none'; script-src 'self' 'unsafe-inline'; script-src-elem 'self' 'unsafe-inline' https://cdn.example; script-src-attr 'none'; child-src 'none'"
}

test "a directive that only an older browser relies on gets no 'report-sample'" {
  policy = policy_of(
    "style-src 'self'; style-src-elem https://fonts.example; style-src-attr 'unsafe-inline'",
    reporting: Reporting("/csp", samples: true),
    fallbacks: true,
  )

  expect policy.header()
    == "default-src 'none' 'report-sample'; style-src 'self'; style-src-elem 'self' https://fonts.example 'report-sample'; style-src-attr 'unsafe-inline' 'report-sample'; report-uri /csp; report-to csp"
}

test "what's preserved counts toward the size limit, at merging and in each response" {
  bytes = themed_header.replace(token, token[..22]).size
  expect csp.merge([app, theme], Limits(max_bytes: bytes - 1), fallbacks: true) fails Rejected(
    rejected
  ) and rejected.problems == [:too_long(Oversize { bytes, max_bytes: bytes - 1 })]

  policy = csp.merge([app, theme], Limits(max_bytes: bytes), fallbacks: true)
  expect policy.header(Nonce.from_text(token[..22])).size == bytes
  expect policy.header(Nonce.from_text(token[..23])) fails :too_long(_)
}

test "an older browser gets all that any page declared for it" (drawn: List<CodePick>) {
  picks = code_page(drawn)
  expect missed_by_older(try_merge(picks, fallbacks: true), picks) == []
}

// Links are left out, since that browser can't tell an 'unsafe-hashes' for them from one for
// attributes.
test "what's preserved lets an older browser load no other script or style sheet" (
  drawn: List<CodePick>,
) {
  picks = code_page(drawn)
  seen = parse_as_older(header_of(try_merge(picks, fallbacks: true)))
  for directive in Set.of(missed_by_older(try_merge(picks), picks).map(it => it.directive)) {
    owed = owed_to_older(directive, picks)
    others =
      checks.filter(it => it.directive == directive and it.is_possible() and not owed.has(it))
    expect others.filter(check => check.request is not :link(_) and allows(seen, check)) == []
  }
}
