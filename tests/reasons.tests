// Works out from the model browser why each entry is in a header, and expects just those reasons.
import csp { Reason }
import ./browser { Parsed, fallback_list }
import ./picks as picking { Pick, closes, compatible, header_of, try_merge, wanted_by }
import ./samples { checks, is_as_wide, words }

const requested_under = Set.of(checks.map(check => check.directive)).keys()

// The directives of the requests that `pick` lets through, or for a 'none', that it stops.
fn concerns_of(pick: Pick, picks: [Pick]) -> List<Text> {
  wanted = wanted_by(pick, picks)
  requested_under.filter(
    it => closes(pick, it, picks) or wanted.any(check => check.directive == it)
  )
}

// What `word`, in the directive `name`, does for `pick`.
fn reason_from(pick: Pick, concerns: [Text], name: Str, word: Str, parsed: Parsed) -> Reason? {
  if not is_as_wide(word, words[pick.word]) { return none }
  chains = concerns.map(directive => fallback_list(directive))
  chain = try chains.first_where(names => names.first_where(it => parsed.has(it)) == name)
  if word != words[pick.word] { return :covers(pick.need()) }
  if name == pick.directive() { return :declared(pick.need()) }
  tried_first = chain.first_where(it => it == name or it == pick.directive())
  if tried_first == name { :inherited(pick.need()) } else { :relied_on(pick.need()) }
}

test "an entry has every reason that's true of it, and no other" (drawn: List<Pick>) {
  picks = compatible(drawn).sorted_by(pick => Int(pick.part))
  concerns = picks.map(pick => (pick, concerns_of(pick, picks)))
  policy = try_merge(picks)
  parsed = browser.parse_header(header_of(policy))
  for entry in policy.entries() {
    word = "{entry.source}"
    var reasons = List<Reason>()
    for (pick, own) in concerns {
      reasons.push_unique(reason_from(pick, own, entry.directive.word, word, parsed) else continue)
    }

    if reasons.is_empty() {
      expect word == "'none'" and entry.reasons == [Reason.unneeded]
    } else {
      expect entry.reasons == reasons
    }
  }
}
