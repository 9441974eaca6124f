// A policy as a list of sources for each directive, and the long form that the needs merge into.
import ./cover { widest }
import ./directive { Directive, Resource, falls_back_to }
import ./meaning { Request, is_coherent, list_allows }
import ./scope { Scope }
import ./source { Source }

// An empty list allows nothing. A missing one falls back, and if nothing is there, all is allowed.
pub type Lists = Map<Directive, List<Source>>

// The directive that a browser consults for `resource`.
pub fn governor(lists: Lists, resource: Resource) -> Directive? {
  claim if result is some(found) {
    falls_back_to(resource.directive, found) and lists.has(found)
  }

  claim every other: Directive {
    if falls_back_to(resource.directive, other) and lists.has(other) {
      result is some(found) and Int(found) >= Int(other)
    }
  }

  Directive.all.last_where(it => falls_back_to(resource.directive, it) and lists.has(it))
}

pub fn governed_by(lists: Lists, directive: Directive) -> List<Resource> {
  Resource.all.filter(resource => governor(lists, resource) == directive)
}

// Writes out every directive, so that no resource relies on a fallback. One that the default
// doesn't stand behind, such as form-action, is left out unless a need or the ceiling names it.
pub fn spell_out(scopes: [Scope], ceiling: Lists) -> Lists {
  var lists = Lists()
  for directive in Directive.all {
    is_named = ceiling.has(directive) or scopes.any(scope => scope.need.directive == directive)
    if is_named or falls_back_to(directive, :default_src) {
      lists[directive] = sources_for(directive, scopes)
    }
  }

  lists
}

// They're sorted, so that the header doesn't depend on the order of the components.
fn sources_for(directive: Directive, scopes: [Scope]) -> List<Source> {
  asked = scopes.filter(scope => belongs_in(directive, scope)).map(scope => scope.need.source)
  widest(asked).sorted_by(source => "{source}")
}

// A directive holds its own needs and those of its fallbacks, if they're for a resource under it.
fn belongs_in(directive: Directive, scope: Scope) -> Bool {
  not scope.is_ban()
    and falls_back_to(directive, scope.need.directive)
    and scope.resources.any(resource => falls_back_to(resource.directive, directive))
}

// Whether a browser that was given `lists` lets `request` through for `resource`.
pub spec fn allows(lists: Lists, resource: Resource, request: Request) -> Bool {
  directive = governor(lists, resource) else return true
  list_allows(lists[directive], resource, request)
}

// Whether the browser ignores none of the sources that `resource` relies on.
pub spec fn is_coherent_for(lists: Lists, resource: Resource) -> Bool {
  directive = governor(lists, resource) else return true
  is_coherent(lists[directive], resource)
}
