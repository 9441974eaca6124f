// Builds pages out of generated needs, and asks the model browser what their headers allow.
import csp
import ./browser { Check, Parsed, allows, is_hash, list_allows }
import ./helpers { header_of }
import ./picks as picking { Part, Pick, Place, asked_by, compatible, try_merge }
import ./samples { checks, words }

// The words that would each let `check` through, if nothing that cancels them were there.
fn askers(check: Check, picks: [Pick]) -> List<Text> {
  // Links share a directive with script elements, so one part's 'unsafe-hashes' is every part's.
  is_shared = check.request is :link(_) and Part.all.any(part => {
    asked = asked_by(part, check.directive, picks)
    asked.has("'unsafe-hashes'") and asked.any(word => is_hash(word))
  })

  Part.all.flat_map(part => {
    asked = asked_by(part, check.directive, picks)
    enablers: List<Text> = if is_shared or asked.has("'unsafe-hashes'") {
      ["'unsafe-hashes'"]
    } else {
      []
    }

    asked.filter(word => list_allows(enablers + [word], check))
  })
}

fn is_unrestricted(check: Check, picks: [Pick]) -> Bool {
  not browser.chain_for(check.directive).has("default-src")
    and not picks.any(pick => pick.directive() == check.directive)
}

fn verdicts(parsed: Parsed) -> List<Bool> { checks.map(check => allows(parsed, check)) }

test "a header allows exactly what was asked for" (drawn: List<Pick>) {
  picks = compatible(drawn)
  parsed = browser.parse_header(header_of(try_merge(picks)))
  wrong = checks.filter(check => {
    allows(parsed, check) != (is_unrestricted(check, picks) or askers(check, picks).size > 0)
  })

  expect wrong == []
}

test "a new component takes nothing away from what defers to the default" (drawn: List<Pick>) {
  picks = compatible(drawn.sorted_by(pick => pick.part == :ads))
  before = browser.parse_header(header_of(try_merge(picks.filter(pick => pick.part != :ads))))
  after = browser.parse_header(header_of(try_merge(picks)))
  lost = checks.filter(check => allows(before, check) and not allows(after, check))
  expect lost.all(check => check.directive is "base-uri" | "form-action" | "frame-ancestors")
}

test "workers load from just their places, whatever a browser makes of 'strict-dynamic'" (
  drawn: List<Pick>,
  place: Place,
) {
  word = words.find("'strict-dynamic'") else panic("it's a word")
  picks = compatible([Pick { part: :site, place, word }] + drawn)
  header = header_of(try_merge(picks))
  places = Part.all
    .flat_map(part => asked_by(part, "worker-src", picks))
    .filter(it => it == "'self'" or not it.starts_with("'"))

  // The second is what's left for a browser that ignores the keyword for workers.
  for seen in [header, header.replace("'strict-dynamic'", "")] {
    parsed = browser.parse_header(seen)
    for check in checks.filter(it => it.directive == "worker-src") {
      expect (check, allows(parsed, check)) == (check, list_allows(places, check))
    }
  }
}

test "the order of needs and components doesn't matter" (drawn: List<Pick>) {
  picks = compatible(drawn)
  expect header_of(try_merge(picks.reversed(), Part.all.reversed())) == header_of(try_merge(picks))
}

// Whether the needs under `directive` can't all be met, by a 'none' or by the browser's own rules.
fn is_impossible(directive: Str, picks: [Pick]) -> Bool {
  wanted = checks.filter(check => check.directive == directive and askers(check, picks).size > 0)
  together = wanted.flat_map(check => askers(check, picks)) + ["'unsafe-hashes'"]
  is_closed = Part.all.any(part => {
    nearest = browser.chain_for(directive).filter_map(name => {
      own = picks.filter(pick => pick.part == part and pick.directive() == name)
      if own.is_empty() { none } else { own }
    })

    nearest.first() is some(own)
      and own.any(pick => words[pick.word] == "'none'")
      and (own[0].directive() != "default-src" or directive == "default-src")
  })

  (is_closed and wanted.size > 0) or wanted.any(check => not list_allows(together, check))
}

test "needs are reported as canceled only if they can't all be met" (
  drawn: List<Pick>,
  last: Pick,
) {
  set_time_limit(120s)
  picks = compatible(drawn) + [last]
  var is_reported = false
  _ = try_merge(picks) catch csp.Rejected(rejected) {
    is_reported = rejected.problems.any(problem => problem is :canceled(_))
    try_merge([])
  }

  expect is_reported == browser.directives.any(directive => is_impossible(directive, picks))
}

test "the entries are the header's, and each has a need behind it" (drawn: List<Pick>) {
  picks = compatible(drawn)
  policy = try_merge(picks)
  var written = List<Text>(), explained = List<Text>()
  for name, list in browser.parse_header(header_of(policy).replace("-{browser.token}", "")) {
    for word in list { written.push("{name} {word}") }
  }

  expect policy.entries().map(entry => "{entry.directive.word} {entry.source}") == written
  for entry in policy.entries() {
    expect entry.reasons.any(reason => reason is not :covers(_))
    for reason in entry.reasons {
      match reason {
        :declared(need) | :inherited(need) | :relied_on(need) | :covers(need) =>
          explained.push("{need}")
        :unneeded => { expect "{entry.source}" == "'none'" }
        :reporting => panic("the page has no report address")
        :fallback => panic("the page has fallbacks off")
      }
    }
  }

  declared = picks.map(pick => "{pick.directive()} {words[pick.word]} ({pick.part.name})")
  expect explained.all(need => declared.has(need))
  expect declared.all(need => need.contains("'none'") or explained.has(need))
}

test "no source or directive could be left out" (drawn: List<Pick>) {
  picks = compatible(drawn)
  parsed = browser.parse_header(header_of(try_merge(picks)))
  expected = verdicts(parsed)
  for name, list in parsed {
    var smaller = copy parsed
    for word in list.filter(it => it != "'none'") {
      smaller[name] = list.filter(it => it != word)
      expect verdicts(smaller) != expected
    }

    // This one is there for the server, as server.tests shows.
    is_named = picks.any(pick => pick.directive() == name)
    if name == "object-src" and is_named and list != ["'none'"] { continue }

    _ = smaller.swap_remove(name)
    expect verdicts(smaller) != expected
  }
}
