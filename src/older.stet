// Decides what a header keeps for an older browser, which doesn't know the -elem and -attr
// directives.
import ./compact { usable }
import ./cover { is_within, uncanceled }
import ./directive { Element }
import ./lists { Lists, older_governor }
import ./repeats { without_repeats }
import ./scope { Scope }
import ./source { Source }

// Returns the elements whose needs compacting has to keep for an older browser. There are none if
// `lists`, which was compacted without regard to it, already serves it.
pub fn elements_to_keep(lists: Lists, scopes: [Scope]) -> List<Element> {
  if Element.all.all(element => is_served(element, lists, scopes)) { return [] }

  // Keeping just one could change the default-src that served the other.
  Element.all.filter(element => not sources_owed(element, scopes).is_empty())
}

fn is_served(element: Element, lists: Lists, scopes: [Scope]) -> Bool {
  resource = element.resource

  // With no -elem directive, it goes by the same one as any other browser.
  if not lists.has(resource.directive) { return true }
  sources = uncanceled(lists[older_governor(lists, element)], resource)
  sources_owed(element, scopes).all(source => is_within(source, sources, resource))
}

// Returns what `element` gets from needs in the directives that an older browser knows.
fn sources_owed(element: Element, scopes: [Scope]) -> List<Source> {
  declared = scopes.filter(scope => is_owed(scope, element)).map(scope => scope.need.source)
  owed = usable(without_repeats(declared), element.resource)

  // No directive could serve needs that cancel each other, so they add nothing to a refused size.
  if uncanceled(owed, element.resource) == owed { owed } else { [] }
}

fn is_owed(scope: Scope, element: Element) -> Bool {
  scope.grants(element.resource) and scope.need.directive != element.resource.directive
}
