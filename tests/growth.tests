// A test may only take so many steps, so these fail if the work grows with the square of the needs.
import csp { Component }
import ./samples { hash }

test "a page of ten thousand cards gets the header of one" {
  card = Component("card", "default-src 'self'; script-src 'nonce'; object-src 'none'")
  expect csp.merge(List.filled(10_000, card)).entries().size == 4
}

test "a conflict between any number of copies is one problem with one canceler" {
  inline_styles = List.filled(30_000, Component("card", "style-src 'unsafe-inline'"))
  charts = List.filled(30_000, Component("chart", "style-src 'nonce'"))
  expect csp.merge(inline_styles + charts) fails csp.Rejected {
    problems: [:canceled(csp.Cancellation { by: [_], .. })],
  }
}

test "any number of names each get their reason or their problem" {
  named =
    List.filled_by(30_000, number => "card {number}").map(name => Component(name, "img-src data:"))
  expect csp.merge(named + named).entries()[1].reasons.size == 30_000
  expect csp.merge(named + named, csp.Limits("img-src 'self'")) fails csp.Rejected(rejected)
    and rejected.problems.size == 30_000
}

// Every kind of source is here, and `layout` covers each that has a # for the card's number.
const layout = "img-src *.hosts.example paths.example ports.example:*; connect-src wss:"

const cards: List<Text> = [
  "default-src 'none'; style-src 'unsafe-inline'",
  "script-src 'nonce' 'strict-dynamic' 'unsafe-eval'",
  "style-src 'unsafe-hashes' {hash}",
  "font-src 'self' * data:",
  "img-src h#.hosts.example paths.example/#/",
  "img-src ports.example:#; connect-src wss://h#.example",
]

test "any number of cards merge to the header of one, however they're arranged" {
  card = each(cards)
  var declarations = List.filled_by(30_000, number => card.replace("#", "{number}"))
  declarations.insert(each(0, declarations.size), layout)
  is_one_component = each(false, true)
  if is_one_component { declarations = [declarations.join(";")] }
  expect sources_of(declarations) == sources_of([layout, card.replace("#", "1")])
}

fn sources_of(declarations: [Text]) -> List<Text> {
  policy = csp.merge(declarations.map(declaration => Component("part", declaration)))
  policy.entries().map(entry => "{entry.directive.word} {entry.source}")
}

test "any number of names each get their loss" {
  named =
    List.filled_by(30_000, number => "card {number}").map(name => Component(name, "img-src data:"))
  expect csp.compare(csp.merge(named + named), csp.merge([])).size == 30_000
}

test "a long ceiling isn't searched again for what cancels each need's limit" {
  hosts = List.filled_by(30_000, number => "https://h{number}.example").join(" ")
  limits = csp.Limits("script-src https: {hosts} 'strict-dynamic'")
  named = List
    .filled_by(30_000, number => "card {number}")
    .map(name => Component(name, "worker-src https:"))
  expect csp.merge(named, limits).header() == "default-src 'none'; worker-src https:"
}

test "any number of names each get their reason in what's preserved for an older browser" {
  named = List
    .filled_by(30_000, number => "card {number}")
    .map(name => Component(name, "style-src 'self'; style-src-elem data:"))
  entry = csp.merge(named, fallbacks: true).entries()[1]
  expect entry.directive == :style_src and entry.reasons.size == 30_000
}

test "thousands of needs compact to the few that cover them" {
  var components = List
    .filled_by(5000, n => "img-src https://host{n % 200}.example/{n}/")
    .map(it => Component("part", it))
  for n in 0..200 {
    components.push(Component("host", "default-src host{n}.example"))
  }

  entries = csp.merge(components).entries()
  expect entries.size == 200
  expect entries.all(entry => entry.directive == :default_src and entry.reasons.size == 26)
}
