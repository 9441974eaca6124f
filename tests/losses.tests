// What a trial would take away, in examples and by the model browser.
import csp { Component, Limits, Loss, Policy, Reporting, Resource }
import ./browser { Parsed, allows, chain_for, is_hash, parse_header }
import ./helpers { header_of, page_of }
import ./picks as picking { Pick, Place, compatible, try_merge, wanted_by }
import ./samples { checks, hash, is_as_wide, words }

fn lost(enforced: Policy, trial: Policy) -> List<Text> {
  csp.compare(enforced, trial).map(loss => "{loss}")
}

test "the losses are the needs that the trial doesn't cover, and then what it newly restricts" {
  a = csp.merge([
    Component("layout", "default-src 'self'"),
    Component("chart", "script-src 'unsafe-inline'"),
    Component("map", "img-src https://eu.tiles.example"),
  ])
  b = csp.merge([
    Component("layout", "default-src 'self'; base-uri 'none'"),
    Component("chart", "script-src 'nonce'"),
    Component("map", "img-src https://*.tiles.example"),
  ])

  expect lost(a, b) == [
    "script-src 'unsafe-inline' (chart) isn't covered for scripts",
    "base URLs are no longer unrestricted",
  ]
  expect lost(b, a) == [
    "script-src 'nonce' (chart) isn't covered for scripts",
    "img-src https://*.tiles.example (map) isn't covered for images",
  ]
  expect lost(a, a) == [] and lost(b, b) == []
}

test "a need has to be covered for every resource that it reaches" {
  expect lost(
    page_of(["script-src https://cdn.example"]),
    page_of(["script-src-elem https://cdn.example"]),
  ) == ["script-src https://cdn.example (part) isn't covered for workers"]
}

test "what only a ceiling would permit is lost" {
  expect lost(page_of(["script-src-elem {hash}"]), page_of(["script-src-elem 'nonce'"]))
    == ["script-src-elem {hash} (part) isn't covered for scripts"]
  expect lost(page_of(["img-src 'self'"]), page_of(["img-src *"]))
    == ["img-src 'self' (part) isn't covered for images"]
}

test "a hash is lost for attributes along with its 'unsafe-hashes'" {
  expect lost(page_of(["style-src {hash} 'unsafe-hashes'"]), page_of(["style-src {hash}"])) == [
    "style-src {hash} (part) isn't covered for style attributes",
    "style-src 'unsafe-hashes' (part) isn't covered for style attributes",
  ]
}

test "a 'none' isn't lost, and nor is anything where the trial is unrestricted" {
  expect lost(
    page_of(["img-src 'none'; form-action 'self'; base-uri 'none'"]),
    page_of(["img-src *"]),
  ) == []
}

test "a ceiling restricts a resource as a need does" {
  limited = csp.merge([], Limits("frame-ancestors *; form-action *; base-uri *"))
  expect lost(page_of([]), limited) == [
    "base URLs are no longer unrestricted",
    "form targets are no longer unrestricted",
    "embedding pages are no longer unrestricted",
  ]
  expect lost(limited, page_of(["base-uri 'none'"])) == []
}

test "each distinct loss comes once, even if namesakes narrow a need differently" {
  attributes = "default-src 'unsafe-inline'; style-src 'none'; style-src-elem data:; style-src-attr 'unsafe-inline'"
  enforced =
    page_of(["img-src b.com B.com; default-src 'unsafe-inline'", attributes, "img-src b.com"])
  expect lost(enforced, page_of(["style-src data: 'unsafe-inline'"])) == [
    "img-src b.com (part) isn't covered for images",
    "default-src 'unsafe-inline' (part) isn't covered for scripts",
  ]
}

fn consulted(parsed: Parsed, resource: Resource) -> List<Text>? {
  names = chain_for(resource.directive.word)
  parsed[try names.first_where(name => parsed.has(name))]
}

fn is_covered_on_trial(word: Str, resource: Resource, trial: Parsed) -> Bool {
  list = consulted(trial, resource) else return true
  is_attribute = resource.directive.word.ends_with("-attr")
  if is_hash(word) and is_attribute and not list.has("'unsafe-hashes'") { return false }
  if word == "'unsafe-hashes'" and not list.any(it => is_hash(it)) { return false }
  list.any(wide => is_as_wide(wide.replace("-{browser.token}", ""), word))
}

fn expected(picks: [Pick], enforced: Parsed, trial: Parsed) -> List<Loss> {
  var losses = List<Loss>()
  for pick in picks.sorted_by(it => Int(it.part)) {
    wanted = wanted_by(pick, picks)
    reached = Resource.all.filter(it => wanted.any(check => check.directive == it.directive.word))
    resource =
      reached.first_where(it => not is_covered_on_trial(words[pick.word], it, trial)) else continue
    losses.push_unique(:need(pick.need(), resource))
  }

  for resource in [Resource.base, Resource.form, Resource.ancestor] {
    name = resource.directive.word
    if trial.has(name) and not enforced.has(name) { losses.push(:restricted(resource)) }
  }

  losses
}

// Expects just the model's losses, and at least one if the trial blocks what was allowed.
fn check_losses(before: [Pick], after: [Pick]) {
  enforced = try_merge(before)
  trial = try_merge(after, reporting: Reporting("/try", samples: true))
  (was, would_be) = (parse_header(header_of(enforced)), parse_header(header_of(trial)))
  losses = csp.compare(enforced, trial)
  expect losses == expected(before, was, would_be)
  if losses.is_empty() {
    expect checks.filter(check => allows(was, check) and not allows(would_be, check)) == []
  }
}

// On a larger page, one need seldom gives what no other does.
type Picks = List<Pick> where it.size <= 40

test "any two pages have just the model's losses" (first: Picks, second: Picks) {
  check_losses(compatible(first), compatible(second))
}

test "a page with one need left out or moved has just the model's losses" (
  drawn: Picks,
  place: Place,
) {
  picks = compatible(drawn)
  for at, pick in picks.first_items(4) {
    others = picks[..at] + picks[at + 1..]
    check_losses(picks, compatible(others))
    check_losses(picks, compatible(others + [Pick { ..pick, place }]))
  }
}
