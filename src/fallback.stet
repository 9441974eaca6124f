// The sources that keep a page working in a browser that's too old for its policy. A browser that
// follows CSP Level 3 ignores them.
import ./compact { is_trimmed }
import ./directive { Directive, Resource, applies, cancels }
import ./draft { Draft }
import ./lists { Lists, governed_by, governor, is_coherent_for, list_for }
import ./meaning { is_coherent }
import ./older { older_governor, older_list_for }
import ./source { Source }

// Returns what follows the directive's own sources for the sake of old browsers, if `is_on`.
pub fn fallbacks_for(directive: Directive, lists: Lists, is_on: Bool) -> List<Source> {
  claim result.is_empty() or (is_on and lists.has(directive))
  claim every fallback in result {
    fallback == :scheme("https") or fallback == :keyword(:unsafe_inline)
  }

  claim every fallback in result { is_ignored(fallback, directive, lists) }

  if not is_on { return [] }
  sources = lists.get(directive) else return []
  var fallbacks = List<Source>()
  if sources.has(:keyword(:strict_dynamic)) and is_https_ignored(directive, lists) {
    fallbacks.push(:scheme("https"))
  }

  if sources.any(source => source is :keyword(:nonce) | :hash(_)) {
    fallbacks.push(:keyword(:unsafe_inline))
  }

  // Needs that conflict may have declared one, and their header's size shouldn't count it twice.
  fallbacks.filter(fallback => not sources.has(fallback))
}

// Whether https: beside 'strict-dynamic' does nothing for any resource that relies on `directive`.
// That keyword only cancels it for scripts, so in default-src it would let in images and more.
fn is_https_ignored(directive: Directive, lists: Lists) -> Bool {
  https = Source.scheme("https")
  governed_by(lists, directive).all(
    resource => not applies(https, resource) or cancels(:keyword(:strict_dynamic), https, resource)
  )
}

// Whether `fallback` does nothing in `directive`, for any resource that relies on it.
spec fn is_ignored(fallback: Source, directive: Directive, lists: Lists) -> Bool {
  sources = lists.get(directive) else return false
  every resource: Resource {
    if governor(lists, resource) == directive and applies(fallback, resource) {
      any source in sources { cancels(source, fallback, resource) }
    }
  }
}

// Whether asking for fallbacks gives each directive just the usual ones, in order.
pub spec fn gets_the_usual_fallbacks(lists: Lists) -> Bool {
  every directive, sources in lists {
    fallbacks_for(directive, lists, true) == usual_fallbacks(directive, sources)
  }
}

spec fn usual_fallbacks(directive: Directive, sources: [Source]) -> [Source] {
  is_dynamic = sources.has(:keyword(:strict_dynamic)) and directive != :default_src
  names_its_code = any source in sources { source is :keyword(:nonce) | :hash(_) }
  match (is_dynamic, names_its_code) {
    (true, true) => [:scheme("https"), :keyword(:unsafe_inline)]
    (true, false) => [:scheme("https")]
    (false, true) => [:keyword(:unsafe_inline)]
    (false, false) => []
  }
}

// Only scripts can use a directive's 'strict-dynamic', and with no conflict, nobody has declared
// what it or a nonce would cancel.
pub proof fn fallbacks_are_usual(draft: Draft) {
  require every directive: Directive { is_trimmed(draft, directive) }
  require every resource: Resource { is_coherent_for(draft.lists, resource) }
  require every element in draft.preserved {
    is_coherent(older_list_for(draft.lists, element), element.resource)
  }

  require not list_for(draft.lists, :worker).has(:keyword(:strict_dynamic))

  claim gets_the_usual_fallbacks(draft.lists)

  prove every directive, sources in draft.lists {
    fallbacks_for(directive, draft.lists, true) == usual_fallbacks(directive, sources)
  } by {
    prove is_trimmed(draft, directive)
    if sources.has(:keyword(:strict_dynamic)) {
      prove governor(draft.lists, :script) == directive
        or (draft.preserved.has(:script) and older_governor(draft.lists, :script) == directive)
      prove governor(draft.lists, :worker) != directive
      prove is_coherent_for(draft.lists, :script)
      prove not sources.has(:scheme("https"))
      prove if directive == :default_src { governed_by(draft.lists, directive).has(:other) }
      prove is_https_ignored(directive, draft.lists) == (directive != :default_src)
    }

    prove if sources.has(:keyword(:unsafe_inline)) {
      every source in sources { source is not :keyword(:nonce) | :hash(_) }
    }
  }
}
