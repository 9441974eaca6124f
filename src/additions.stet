// Puts what the application asks for into a merged policy, without changing what it allows.
import ./directive { Directive, Resource }
import ./fallback { fallbacks_for }
import ./header { is_writable }
import ./lists { Lists, allows, governor }
import ./meaning { Request, list_allows }
import ./older { Element, older_list_for }
import ./reporting { Reporting, report_word_for }
import ./source { Source, spelling }
import ./syntax { is_word }

part proofs/additions

// Returns the policy as the header has it. Both the header's text and its entries are read from
// this, so it alone decides their order.
pub fn with_additions(lists: Lists, reporting: Reporting?, fallbacks: Bool) -> Lists {
  claim is_extended(result, lists, reporting, fallbacks)
  claim allow_the_same(result, lists)

  var written = lists
  for at, directive in Directive.all {
    invariant every it: Directive {
      if Int(it) < at {
        is_extended_at(it, written, lists, reporting, fallbacks)
      } else {
        written.get(it) == lists.get(it)
      }
    }

    additions = additions_to(directive, lists, reporting, fallbacks)
    if additions.is_empty() { continue }

    // An empty list stands for 'none', which stays in front of the additions.
    sources = lists.get(directive) else []
    is_closed = lists.has(directive) and sources.is_empty()
    written[directive] = if is_closed {
      [:keyword(:nothing)] + additions
    } else {
      sources + additions
    }
  }

  proof additions_allow_nothing(written, lists, reporting, fallbacks)
  written
}

// Returns the words that follow the directive's own sources: its fallbacks, then its report word.
pub fn additions_to(
  directive: Directive,
  lists: Lists,
  reporting: Reporting?,
  fallbacks: Bool,
) -> List<Source> {
  spec first = fallbacks_for(directive, lists, fallbacks)

  claim if report_word_for(directive, lists, reporting) is some(last) {
    result == first + [last]
  } else {
    result == first
  }

  var additions = fallbacks_for(directive, lists, fallbacks)
  if report_word_for(directive, lists, reporting) is some(last) { additions.push(last) }
  additions
}

// Whether `written` is `lists` with just the additions that `reporting` and `fallbacks` ask for.
pub spec fn is_extended(
  written: Lists,
  lists: Lists,
  reporting: Reporting?,
  fallbacks: Bool,
) -> Bool {
  every directive: Directive {
    is_extended_at(directive, written, lists, reporting, fallbacks)
  }
}

spec fn is_extended_at(
  directive: Directive,
  written: Lists,
  lists: Lists,
  reporting: Reporting?,
  fallbacks: Bool,
) -> Bool {
  additions = additions_to(directive, lists, reporting, fallbacks)
  if additions.size == 0 { return written.get(directive) == lists.get(directive) }
  written.has(directive) and written[directive] == words_in(lists, directive) + additions
}

spec fn words_in(lists: Lists, directive: Directive) -> [Source] {
  sources = lists.get(directive) else return []
  if sources.size == 0 { [:keyword(:nothing)] } else { sources }
}

pub spec fn allow_the_same(a: Lists, b: Lists) -> Bool {
  every resource: Resource {
    every request: Request { allows(a, resource, request) == allows(b, resource, request) }
  }
}
