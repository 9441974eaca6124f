// Why each entry is in a header, in examples and by the model browser.
import csp { Component, Reason }
import ./browser { Parsed, chain_for, is_known_to_older }
import ./helpers { header_of, lines_of }
import ./picks as picking {
  CodePick, Pick, closes, code_page, compatible, missed_by_older, owed_to_older, try_merge,
  wanted_by,
}
import ./samples { checks, is_as_wide, words }

test "each entry says why it's there" {
  policy = csp.merge([
    Component("site", "default-src 'self'; script-src 'nonce'; object-src 'none'"),
    Component("map", "img-src *.tiles.example"),
    Component("preview", "img-src a.tiles.example *.tiles.example; font-src 'self'"),
  ])

  expect lines_of(policy) == [
    "default-src 'self' - declared by site; stands in for font-src 'self' (preview)",
    "script-src 'nonce' - declared by site",
    "script-src 'self' - kept from default-src 'self' (site)",
    "img-src 'self' - kept from default-src 'self' (site)",
    "img-src *.tiles.example - declared by map; covers img-src a.tiles.example (preview); declared by preview",
    "object-src 'none' - declared by site",
  ]
}

test "a default that nobody declared has a reason too" {
  expect lines_of(csp.merge([])) == ["default-src 'none' - nothing is needed here"]
}

const requested_under = Set.of(checks.map(check => check.directive)).keys()

// The directives of the requests that `pick` lets through, or for a 'none', that it stops.
fn concerns_of(pick: Pick, picks: [Pick]) -> List<Text> {
  wanted = wanted_by(pick, picks)
  requested_under.filter(
    it => closes(pick, it, picks) or wanted.any(check => check.directive == it)
  )
}

// The directives that a browser tries for each of those requests. For the -elem directives in
// `preserved`, those that an older browser tries count too.
fn chains_of(pick: Pick, picks: [Pick], preserved: [Text]) -> List<List<Text>> {
  concerns = concerns_of(pick, picks)
  older = preserved.filter(directive => {
    // That browser has one directive for attributes and links, so the keyword works for both.
    is_shared = words[pick.word] == "'unsafe-hashes'"
      and directive == "script-src-elem"
      and concerns.has("script-src-attr")
    is_known_to_older(pick.directive()) and (concerns.has(directive) or is_shared)
  })

  concerns.map(it => chain_for(it)) + older.map(it => chain_for(it.trim_suffix("-elem")))
}

// What `word`, in the directive `name`, does for `pick`.
fn reason_from(pick: Pick, chains: [List<Text>], name: Str, word: Str, parsed: Parsed) -> Reason? {
  if not is_as_wide(word, words[pick.word]) { return none }
  chain = try chains.first_where(names => names.first_where(it => parsed.has(it)) == name)
  if word != words[pick.word] { return :covers(pick.need()) }
  if name == pick.directive() { return :declared(pick.need()) }
  tried_first = chain.first_where(it => it == name or it == pick.directive())
  if tried_first == name { :inherited(pick.need()) } else { :relied_on(pick.need()) }
}

fn check_reasons(page: [Pick], fallbacks: Bool) {
  picks = page.sorted_by(pick => Int(pick.part))
  is_remade = fallbacks and missed_by_older(try_merge(picks), picks).size > 0
  elements: List<Text> = ["script-src-elem", "style-src-elem"]
  preserved = elements.filter(it => is_remade and owed_to_older(it, picks).size > 0)
  chains = picks.map(pick => (pick, chains_of(pick, picks, preserved)))
  policy = try_merge(picks, fallbacks: fallbacks)
  parsed = browser.parse_header(header_of(policy))
  for entry in policy.entries().filter(it => not fallbacks or it.reasons != [Reason.fallback]) {
    word = "{entry.source}"
    var reasons = List<Reason>()
    for (pick, own) in chains {
      reasons.push_unique(reason_from(pick, own, entry.directive.word, word, parsed) else continue)
    }

    if reasons.is_empty() {
      expect word == "'none'" and entry.reasons == [Reason.unneeded]
    } else {
      expect entry.reasons == reasons
    }
  }
}

test "an entry has every reason that's true of it, and no other" (drawn: List<Pick>) {
  check_reasons(compatible(drawn), false)
}

test "an entry that's preserved for an older browser has every true reason, and no other" (
  drawn: List<CodePick>,
) {
  check_reasons(code_page(drawn), true)
}
