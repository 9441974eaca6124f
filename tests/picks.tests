// Generated needs, and what each of them asks for by the model browser.
import csp { Component, Limits, Policy, Reporting }
import ./browser { Check, list_allows }
import ./helpers { header_of, no_limits }
import ./samples { DirectiveIndex, WordIndex, as_sent, checks, index_of, words }

pub type Part = site | widget | ads

// Directives that others defer to are the interesting ones, so they get cases of their own.
pub type Place = default | script | style | child | named(DirectiveIndex)
pub data Pick { part: Part, place: Place, word: WordIndex }

pub fn place_of(name: Str) -> Place {
  :named(browser.directives.find(name) else panic("it's one of the directives"))
}

pub fn Pick.directive(self) -> Text {
  match @place {
    :default => "default-src"
    :script => "script-src"
    :style => "style-src"
    :child => "child-src"
    :named(index) => browser.directives[index]
  }
}

pub fn Pick.clause(self) -> Text { "{@directive()} {words[@word]}" }

pub fn Pick.need(self) -> csp.Need { Component(@part.name, @clause()).needs[0] }

// Few picks are for an -elem or -attr directive, so these are just for what bears on code.
pub type CodePlace =
  | default_src
  | script_src
  | script_src_elem
  | script_src_attr
  | style_src
  | style_src_elem
  | style_src_attr
  | worker_src

pub data CodePick { part: Part, place: CodePlace, word: WordIndex }

pub fn code_page(drawn: [CodePick]) -> List<Pick> {
  compatible(drawn.map(it => Pick {
    part: it.part,
    place: place_of(it.place.name.replace("_", "-")),
    word: it.word,
  }))
}

pub fn component_of(part: Part, name: Str, picks: [Pick]) -> Component {
  Component(name, picks.filter(pick => pick.part == part).map(pick => pick.clause()).join(";"))
}

pub fn try_merge(
  picks: [Pick],
  order: [Part] = Part.all,
  limits: Limits = no_limits,
  reporting: Reporting? = none,
  fallbacks: Bool = false,
) -> Policy {
  csp.merge(order.map(part => component_of(part, part.name, picks)), limits, reporting, fallbacks)
}

// Most random needs conflict with something, so those are left out to get a large valid page.
// reports.tests checks that each is refused for a good reason.
pub fn compatible(picks: [Pick]) -> List<Pick> {
  var chosen = List<Pick>()
  for pick in picks {
    if try_merge(chosen + [pick]) succeeds {
      chosen.push(pick)
    } else if words[pick.word] == "'strict-dynamic'" {
      // Few pages would have this keyword, if it couldn't bring a nonce with it.
      pair = [Pick { ..pick, word: index_of("'nonce'") }, pick]
      if try_merge(chosen + pair) succeeds { chosen.extend(pair) }
    }
  }

  chosen
}

fn declared_by(part: Part, directive: Str, picks: [Pick]) -> List<Text> {
  own = picks.filter(pick => pick.part == part and pick.directive() == directive)
  own.map(pick => as_sent(words[pick.word]))
}

// What `part` asked for under `directive`: all along its chain, as far as its own 'none'.
pub fn asked_by(part: Part, directive: Str, picks: [Pick]) -> List<Text> {
  var asked = List<Text>()
  for name in browser.chain_for(directive) {
    asked.append(declared_by(part, name, picks))
    if asked.has("'none'") { break }
  }

  asked.filter(word => is_need_under(word, directive))
}

// 'strict-dynamic' is a need for scripts alone, though the browser may honor it for workers.
fn is_need_under(word: Str, directive: Str) -> Bool {
  word != "'strict-dynamic'" or directive == "script-src-elem"
}

// Whether `pick` is along the chain for `directive`, with no 'none' of its own part before it.
fn reaches(pick: Pick, directive: Str, picks: [Pick]) -> Bool {
  for name in browser.chain_for(directive) {
    if name == pick.directive() { return true }
    if declared_by(pick.part, name, picks).has("'none'") { return false }
  }

  false
}

// Whether `pick` is a 'none' in the nearest of its part's directives that `directive` defers to.
pub fn closes(pick: Pick, directive: Str, picks: [Pick]) -> Bool {
  if words[pick.word] != "'none'" { return false }
  if pick.directive() == "default-src" { return directive == "default-src" }
  names = browser.chain_for(directive)
  names.first_where(name => declared_by(pick.part, name, picks).size > 0) == pick.directive()
}

// The requests that `pick` lets through, or for an 'unsafe-hashes', helps a hash to let through.
pub fn wanted_by(pick: Pick, picks: [Pick]) -> List<Check> {
  word = as_sent(words[pick.word])
  browser.directives.filter(directive => reaches(pick, directive, picks)).flat_map(directive => {
    own = asked_by(pick.part, directive, picks)
    enablers = own.filter(it => it == "'unsafe-hashes'")
    checks.filter(check => {
      if check.directive != directive or not is_need_under(word, directive) { return false }
      if word != "'unsafe-hashes'" { return list_allows(enablers + [word], check) }
      own.any(other => list_allows([other, word], check) and not list_allows([other], check))
    })
  })
}

// The requests under `directive` that are needed by the directives which an older browser knows.
pub fn owed_to_older(directive: Str, picks: [Pick]) -> List<Check> {
  list = picks
    .filter(pick => browser.is_known_to_older(pick.directive()) and reaches(pick, directive, picks))
    .filter(pick => wanted_by(pick, picks).any(check => check.directive == directive))
    .map(pick => as_sent(words[pick.word]))
  checks.filter(
    check => check.directive == directive and check.is_possible() and list_allows(list, check)
  )
}

// The scripts and style sheets that an older browser is owed, and doesn't get from `policy`.
pub fn missed_by_older(policy: Policy, picks: [Pick]) -> List<Check> {
  seen = browser.parse_as_older(header_of(policy))
  owed = owed_to_older("script-src-elem", picks) + owed_to_older("style-src-elem", picks)
  owed.filter(check => not browser.allows(seen, check))
}
