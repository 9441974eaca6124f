// Works out from the model browser which problems a page has, and expects a report of just those.
import csp { Cancellation, Excess, Limits, Oversize, Problem, Resource }
import ./browser { Check, is_hash, list_allows }
import ./helpers { header_of }
import ./picks as picking { Pick, Place, closes, compatible, place_of, try_merge, wanted_by }
import ./samples { as_sent, directive_count, index_of, word_count, words }

fn reported(picks: [Pick], limits: Limits) -> List<Problem> {
  _ = try_merge(picks, limits: limits) catch csp.Rejected(rejected) { return rejected.problems }
  []
}

// A need, with the requests that it's there for.
data Want { pick: Pick, checks: List<Check> }

fn Want.under(self, resource: Resource) -> List<Check> {
  @checks.filter(check => check.directive == resource.directive.word)
}

fn expected(picks: [Pick], ceiling: Str) -> List<Problem> {
  wants = picks
    .sorted_by(pick => Int(pick.part))
    .map(pick => Want { pick, checks: wanted_by(pick, picks) })
  can_start = wants.any(want => starts_a_script(want))
  var conflicts = List<Problem>(), excesses = List<Problem>()
  for want in wants {
    (word, need) = (words[want.pick.word], want.pick.need())
    resources = Resource.all.filter(resource => want.under(resource).size > 0)
    has_effect = want.checks.any(check => can_start or not is_loaded_by_script(check))
    if not has_effect and word != "'none'" { conflicts.push_unique(:no_effect(need)) }
    for resource in resources {
      var by = List<csp.Need>()
      for other in wants {
        if defeats(other, want, resource, picks) { by.push_unique(other.pick.need()) }
      }

      if by.size > 0 {
        conflicts.push_unique(:canceled(Cancellation { need, resource, by }))
        break
      }
    }

    if resources.first_where(it => is_over(want, it, ceiling)) is some(resource) {
      excesses.push_unique(:over_limit(Excess { need, resource }))
    }
  }

  conflicts + excesses
}

fn is_loaded_by_script(check: Check) -> Bool {
  check.request is :fetch(fetch) and fetch.is_from_script
}

// Whether the need lets a script in the page's own markup run, even beside 'strict-dynamic'.
fn starts_a_script(want: Want) -> Bool {
  list: List<Text> = [as_sent(words[want.pick.word]), "'strict-dynamic'"]
  want.under(:script).any(check => not is_loaded_by_script(check) and list_allows(list, check))
}

fn defeats(other: Want, victim: Want, resource: Resource, picks: [Pick]) -> Bool {
  if closes(other.pick, resource.directive.word, picks) { return true }
  if other.under(resource).is_empty() { return false }
  alone: List<Text> = [as_sent(words[victim.pick.word]), "'unsafe-hashes'"]
  together = alone + [as_sent(words[other.pick.word])]
  victim.under(resource)
    .any(check => list_allows(alone, check) and not list_allows(together, check))
}

// Whether the need is for a request that the ceiling would block, if it were a header.
fn is_over(want: Want, resource: Resource, ceiling: Str) -> Bool {
  parsed = browser.parse_header(ceiling)
  names = browser.chain_for(resource.directive.word)
  limits = parsed[names.first_where(name => parsed.has(name)) else return false]
  word = words[want.pick.word]
  if is_hash(word) and limits.has("'nonce'") { return false }

  // A hash and its 'unsafe-hashes' are two needs, so each is judged as if the other were permitted.
  partners: List<Text> = if word == "'unsafe-hashes'" {
    words.filter(it => is_hash(it))
  } else {
    ["'unsafe-hashes'"]
  }

  sent = limits.map(limit => as_sent(limit))
  lists = [sent, partners + sent]
  possible = want.under(resource).filter(check => check.is_possible())
  possible.any(check => not lists.any(list => list_allows(list, check)))
}

// A browser reads only the first of two directives with one name, so each is written once.
fn as_ceiling(picks: [Pick]) -> Text {
  lists = picks.group_by(pick => pick.directive())
  lists.map((name, own) => "{name} {own.map(pick => words[pick.word]).join(" ")}").join("; ")
}

test "a need by itself is refused only if it lets nothing through" {
  directive = each(0..directive_count)
  for word in 0..word_count {
    picks = [Pick { part: :site, place: :named(directive), word }]
    expect reported(picks, Limits()) == expected(picks, "")
  }
}

test "a need is over a ceiling only if it lets through what the ceiling doesn't" {
  place = Place.named(each(0..directive_count))
  ceiling = as_ceiling([Pick { part: :site, place, word: each(0..word_count) }])
  enabler = Pick { part: :site, place, word: index_of("'unsafe-hashes'") }
  for word in 0..word_count {
    picks = [Pick { part: :site, place, word }, enabler]
    expect reported(picks, Limits(ceiling)) == expected(picks, ceiling)
  }
}

test "a ceiling of any two sources, which may cancel each other, refuses just what it would block" {
  first = each(0..word_count)
  ceiling = "default-src {words[first]} {words[each(0..=first)]}"
  enabler = Pick { part: :site, place: :default, word: index_of("'unsafe-hashes'") }
  for word in 0..word_count {
    places = [Place.default, Place.style, Place.child, place_of("script-src-attr")]
    picks = places.map(place => Pick { part: :site, place, word }) + [enabler]
    expect reported(picks, Limits(ceiling)) == expected(picks, ceiling)
  }
}

test "a page is told all of its problems, and no others" (picks: List<Pick>, limits: List<Pick>) {
  set_time_limit(120s)
  ceiling = as_ceiling(limits)
  expect reported(picks, Limits(ceiling)) == expected(picks, ceiling)
}

test "a valid page that gets one more need is told all of its problems, and no others" (
  drawn: List<Pick>,
  last: Pick,
) {
  set_time_limit(120s)
  picks = compatible(drawn) + [last]
  expect reported(picks, Limits()) == expected(picks, "")
}

test "a ceiling that a page is within leaves its header as it was" (drawn: List<Pick>) {
  picks = compatible(drawn)
  all_words = "default-src {picks.map(pick => words[pick.word]).join(" ")}"

  // In one directive they may cancel each other, so scripts and styles get just their own.
  wants = picks.map(pick => Want { pick, checks: wanted_by(pick, picks) })
  resources: List<Resource> = [:script, :script_attribute, :style, :style_attribute]
  for_code = resources.map(resource => {
    own = wants.filter(want => want.under(resource).size > 0)
    "{resource.directive.word} {own.map(want => words[want.pick.word]).join(" ")}"
  })

  ceiling = "{all_words}; {for_code.join("; ")}"
  expect header_of(try_merge(picks, limits: Limits(ceiling))) == header_of(try_merge(picks))
}

test "a page is within its own header, even with fallbacks" (drawn: List<Pick>, fallbacks: Bool) {
  picks = compatible(drawn)
  header = header_of(try_merge(picks, fallbacks: fallbacks))
  expect reported(picks, Limits(header.replace("-{browser.token}", ""))) == []
}

test "a header may be exactly as long as max_bytes" (drawn: List<Pick>) {
  picks = compatible(drawn)
  token = browser.token[..22]
  header = try_merge(picks).header(csp.Nonce.from_text(token))
  fitted = try_merge(picks, limits: Limits(max_bytes: header.size))
  expect fitted.header(csp.Nonce.from_text(token)) == header
  expect reported(picks, Limits(max_bytes: header.size - 1))
    == [:too_long(Oversize { bytes: header.size, max_bytes: header.size - 1 })]
}
