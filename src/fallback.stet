// The sources that keep a page working in a browser that's too old for its policy. A browser that
// follows CSP Level 3 ignores them.
import ./directive { Directive }
import ./lists { Lists }
import ./source { Source }

// Returns what follows the directive's own sources for the sake of old browsers, if `is_on`.
pub fn fallbacks_for(directive: Directive, lists: Lists, is_on: Bool) -> List<Source> {
  if not is_on { return [] }
  sources = lists.get(directive) else return []
  var fallbacks = List<Source>()
  if sources.any(source => source is :keyword(:nonce) | :hash(_)) {
    fallbacks.push(:keyword(:unsafe_inline))
  }

  // Needs that conflict may have declared one, and their header's size shouldn't count it twice.
  fallbacks.filter(fallback => not sources.has(fallback))
}
