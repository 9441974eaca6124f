// Needs with the same component name, directive and source are one need to the reader.
import csp { Component, Limits, Rejected }
import ./helpers { header_of, report_of }
import ./picks as picking { Part, Pick, compatible, component_of }
import ./samples { hash }

test "a need that's repeated, in any spelling, gives one reason" {
  card = Component("card", "img-src https://A.example https://a.example:443")
  policy = csp.merge([card, Component("logo", "img-src https://a.example"), card])
  expect "{policy.entries()[1]}" == "img-src https://a.example - declared by card; declared by logo"
}

test "a conflict between many copies of two components is reported once" {
  cards = List.filled(1500, Component("card", "style-src 'unsafe-inline'"))
  charts = List.filled(1500, Component("chart", "style-src 'nonce'"))
  expect csp.merge(cards + charts) fails Rejected(rejected)
    and "{rejected}"
      == "style-src 'unsafe-inline' (card) is canceled for style sheets by style-src 'nonce' (chart)"
}

test "components that share a name keep their own 'none' and 'unsafe-hashes'" {
  expect report_of(["default-src 'self'; object-src 'none'", "default-src 'self'"])
    == "default-src 'self' (part) is canceled for objects by object-src 'none' (part)"

  expect report_of(["style-src {hash} 'unsafe-hashes'", "style-src 'unsafe-hashes'"])
    == "style-src 'unsafe-hashes' (part) can't allow anything there"
}

test "a need is listed once, even if its namesakes narrow it differently" {
  own_styles = "style-src 'none'; style-src-elem data:; style-src-attr 'unsafe-inline'"
  declarations: List<Str> = [
    "default-src 'unsafe-inline'",
    "default-src 'unsafe-inline'; {own_styles}",
    "default-src 'nonce'",
    "default-src 'nonce'; {own_styles}",
  ]

  expect report_of(declarations, Limits("script-src 'unsafe-inline'")) == """
    default-src 'unsafe-inline' (part) is canceled for scripts by default-src 'nonce' (part)
    default-src 'nonce' (part) is over the limit for scripts
    """
}

// All that a caller can read of a merge. Each entry or problem has its reasons or cancelers.
data Outcome { header: Text?, items: List<Item> }
data Item { subject: Text, details: List<Text> }

fn outcome_of(components: [Component], limits: Limits) -> Outcome {
  policy = csp.merge(components, limits) catch csp.Rejected(rejected) {
    items = rejected.problems.map(problem => read_item("{problem}", " by ", " and "))
    return Outcome { header: none, items }
  }

  items = policy.entries().map(entry => read_item("{entry}", " - ", "; "))
  Outcome { header: header_of(policy), items }
}

fn read_item(line: Str, opener: Str, separator: Str) -> Item {
  (subject, rest) = line.cut_text(opener)
  details = rest else return Item { subject, details: [] }
  Item { subject, details: details.split_text(separator).map(detail => "{detail}") }
}

const strict_limits = Limits("default-src 'self' *.a.com", max_bytes: 100)

test "repeating a component changes neither the header, the reasons nor the report" (
  drawn: List<Pick>,
  repeats: List<Part>,
) {
  for picks in [drawn, compatible(drawn)] {
    once = Part.all.map(part => component_of(part, part.name, picks))
    repeated = once + repeats.map(part => once[Int(part)])
    for limits in [Limits(), strict_limits] {
      expect outcome_of(repeated, limits) == outcome_of(once, limits)
    }
  }
}

// What `outcome` says if every part is called card, and nothing is said twice.
fn as_cards(outcome: Outcome) -> Outcome {
  var items = List<Item>()
  for item in outcome.items {
    var details = List<Text>()
    for detail in item.details { details.push_unique(renamed(detail)) }

    items.push_unique(Item { subject: renamed(item.subject), details })
  }

  Outcome { header: outcome.header, items }
}

fn renamed(text: Str) -> Text {
  text.replace("site", "card").replace("widget", "card").replace("ads", "card")
}

test "components that share a name merge as they would with their own" (drawn: List<Pick>) {
  // The parts seldom draw the same need, so the widget is also given the site's, but for 'none'.
  shared = drawn.filter(pick => pick.part == :site and not pick.clause().ends_with("'none'"))
  overlapping = drawn + shared.map(pick => Pick { ..pick, part: :widget })
  for picks in [overlapping, compatible(overlapping)] {
    named = Part.all.map(part => component_of(part, part.name, picks))
    cards = Part.all.map(part => component_of(part, "card", picks))
    for limits in [Limits(), strict_limits] {
      expect outcome_of(cards, limits) == as_cards(outcome_of(named, limits))
    }
  }
}
