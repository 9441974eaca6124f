// A policy before the application's additions, and the lookups that browsers make in it.
//
// Compacting and the reasons go by these lookups, so they treat every browser alike.
import ./directive { Directive, Resource, applies, defers_to }
import ./lists { Lists, belongs_in, governor }
import ./older { Element, older_governor }
import ./scope { Scope }
import ./source

// `preserved` are the elements that `lists` also has to work for in an older browser. older.stet
// explains those.
pub data Draft { lists: Lists, preserved: List<Element> = [] }

// A browser's search for the directive that governs one kind of resource.
pub type Lookup = level_3(Resource) | older(Element)

// Returns the lookups that the draft has to answer.
pub fn Draft.lookups(self) -> List<Lookup> {
  claim every resource: Resource { result.has(:level_3(resource)) }
  claim every element: Element { result.has(:older(element)) == @preserved.has(element) }

  var lookups = Resource.all.map(resource => Lookup.level_3(resource))
  for element in @preserved { lookups.push(:older(element)) }
  lookups
}

// Returns the lookups that end in `directive`. If there are none, nothing relies on it.
pub fn Draft.lookups_in(self, directive: Directive) -> List<Lookup> {
  claim every resource: Resource {
    result.has(:level_3(resource)) == (governor(@lists, resource) == directive)
  }

  claim every element: Element {
    result.has(:older(element))
      == (@preserved.has(element) and older_governor(@lists, element) == directive)
  }

  // Most never try it, which is quicker to see than where they end.
  var lookups = @lookups()
  lookups.retain(lookup => lookup.tries(directive) and lookup.end_in(@lists) == directive)
  lookups
}

pub fn Lookup.resource(self) -> Resource {
  match self {
    :level_3(resource) => resource
    :older(element) => element.resource
  }
}

// Whether the browser tries `directive`, if the nearer ones are missing.
pub fn Lookup.tries(self, directive: Directive) -> Bool {
  match self {
    :level_3(resource) => defers_to(resource.directive, directive)
    :older(element) => defers_to(element.broad, directive)
  }
}

// The directive that the browser goes by.
pub fn Lookup.end_in(self, lists: Lists) -> Directive? {
  match self {
    :level_3(resource) => governor(lists, resource)
    :older(element) => older_governor(lists, element)
  }
}

// Whether the browser should find this need where the lookup ends.
pub fn Lookup.seeks(self, scope: Scope) -> Bool {
  match self {
    :level_3(resource) => scope.resources.has(resource)
    :older(element) =>
      belongs_in(element.broad, scope) and applies(scope.need.source, element.resource)
  }
}
