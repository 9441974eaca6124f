// A test may only take so many steps, so these fail if the work grows with the square of the needs.
import csp { Component }

test "a page of ten thousand cards gets the header of one" {
  card = Component("card", "default-src 'self'; script-src 'nonce'; object-src 'none'")
  expect csp.merge(List.filled(10_000, card)).entries().size == 4
}

// Every kind of source is here, and `layout` covers each that has a # for the card's number.
const layout = "img-src *.hosts.example paths.example ports.example:*; connect-src wss:"
const hash = "'sha256-47DEQpj8HBSa+/TImW+5JCeuQeRkm5NMpJWZG3hSuFU='"

const cards: List<Text> = [
  "default-src 'none'; style-src 'unsafe-inline'",
  "script-src 'nonce' 'strict-dynamic' 'unsafe-eval'",
  "style-src 'unsafe-hashes' {hash}",
  "font-src 'self' * data:",
  "img-src h#.hosts.example paths.example/#/",
  "img-src ports.example:#; connect-src wss://h#.example",
]

test "any number of cards merge to the header of one, however they're arranged" {
  card = each(cards)
  var declarations = List.filled_by(30_000, number => card.replace("#", "{number}"))
  declarations.insert(each(0, declarations.size), layout)
  is_one_component = each(false, true)
  if is_one_component { declarations = [declarations.join(";")] }
  expect sources_of(declarations) == sources_of([layout, card.replace("#", "1")])
}

fn sources_of(declarations: [Text]) -> List<Text> {
  policy = csp.merge(declarations.map(declaration => Component("part", declaration)))
  policy.entries().map(entry => "{entry.directive.word} {entry.source}")
}
