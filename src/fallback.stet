// The sources that keep a page working in a browser that's too old for its policy. A browser that
// follows CSP Level 3 ignores them.
import ./directive { Directive, applies, cancels }
import ./lists { Lists, governed_by }
import ./source { Source }

// Returns what follows the directive's own sources for the sake of old browsers, if `is_on`.
pub fn fallbacks_for(directive: Directive, lists: Lists, is_on: Bool) -> List<Source> {
  if not is_on { return [] }
  sources = lists.get(directive) else return []
  var fallbacks = List<Source>()
  if sources.has(:keyword(:strict_dynamic)) and is_https_ignored(directive, lists) {
    fallbacks.push(:scheme("https"))
  }

  if sources.any(source => source is :keyword(:nonce) | :hash(_)) {
    fallbacks.push(:keyword(:unsafe_inline))
  }

  // Needs that conflict may have declared one, and their header's size shouldn't count it twice.
  fallbacks.filter(fallback => not sources.has(fallback))
}

// Whether https: beside 'strict-dynamic' does nothing for any resource that relies on `directive`.
// That keyword only cancels it for scripts, so in default-src it would let in images and more.
fn is_https_ignored(directive: Directive, lists: Lists) -> Bool {
  https = Source.scheme("https")
  governed_by(lists, directive).all(
    resource => not applies(https, resource) or cancels(:keyword(:strict_dynamic), https, resource)
  )
}
