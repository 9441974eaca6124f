// A policy as a list of sources for each directive, and the long form that the needs merge into.
import ./cover { covers, has_none_covered, narrowness, widest }
import ./directive { Directive, Resource, applies, are_partners, defers_to, needs_partner }
import ./meaning { Request, admits, counts, is_coherent, is_tried_before, list_allows, turn_of }
import ./scope { Scope, are_compatible, is_sound }
import ./source { Source }

// An empty list allows nothing. A missing one defers to a broader one, or with none, allows all.
pub type Lists = Map<Directive, List<Source>>

// The directive that a browser consults for `resource`.
pub fn governor(lists: Lists, resource: Resource) -> Directive? {
  claim if result is some(found) { defers_to(resource.directive, found) and lists.has(found) }

  claim every other: Directive {
    if defers_to(resource.directive, other) and lists.has(other) {
      result is some(found) and Int(found) >= Int(other)
    }
  }

  // It's the first that a browser finds.
  claim if result is some(found) { turn_of(found, resource) is not none }
  claim every other: Directive {
    if lists.has(other) and turn_of(other, resource) is not none {
      result is some(found) and not is_tried_before(other, found, resource)
    }
  }

  Directive.all.last_where(it => defers_to(resource.directive, it) and lists.has(it))
}

pub fn governed_by(lists: Lists, directive: Directive) -> List<Resource> {
  claim every resource: Resource {
    result.has(resource) == (governor(lists, resource) == directive)
  }

  Resource.all.filter(resource => governor(lists, resource) == directive)
}

// Writes out every directive, so that no resource relies on a broader one. One that the default
// doesn't stand behind, such as form-action, is left out unless a need or the ceiling names it.
pub fn spell_out(scopes: [Scope], ceiling: Lists) -> Lists {
  claim if is_sound(scopes) and are_compatible(scopes) {
    every resource: Resource {
      is_coherent_for(result, resource) and every request: Request {
        allows(result, resource, request)
          == (is_open(resource.directive, scopes, ceiling) or is_granted(scopes, resource, request))
      }
    }
  }

  claim if is_sound(scopes) and are_compatible(scopes) {
    every resource: Resource { matches_grants(list_for(result, resource), resource, scopes) }
  }

  claim result.has(:default_src) and result.has(:script_src) and result.has(:style_src)
  claim every directive, _ in result { not is_open(directive, scopes, ceiling) }
  claim every directive, sources in result { is_merged(sources, directive, scopes) }
  claim every _, sources in result { has_none_covered(sources) }

  var lists = Lists()
  for at, directive in Directive.all {
    invariant every it: Directive {
      lists.has(it) == (Int(it) < at and not is_open(it, scopes, ceiling))
    }

    is_named = ceiling.has(directive) or scopes.any(scope => scope.need.directive == directive)
    if is_named or defers_to(directive, :default_src) {
      lists[directive] = sources_for(directive, scopes)
    }
  }

  prove every resource: Resource {
    if lists.has(resource.directive) and is_sound(scopes) and are_compatible(scopes) {
      governor(lists, resource) == resource.directive
        and is_exact(lists[resource.directive], resource, scopes)
    }
  } by {
    if lists.has(resource.directive) and is_sound(scopes) and are_compatible(scopes) {
      merged_is_exact(lists[resource.directive], resource, scopes)
    }
  }

  lists
}

// They're sorted, so that the header doesn't depend on the order of the components.
fn sources_for(directive: Directive, scopes: [Scope]) -> List<Source> {
  claim is_merged(result, directive, scopes)
  claim has_none_covered(result)

  asked = scopes.filter(scope => belongs_in(directive, scope)).map(scope => scope.need.source)

  // With the wide ones first, no source is compared with those that will be dropped anyway.
  widest(asked.sorted_by(source => narrowness(source))).sorted_by(source => "{source}")
}

// A directive holds its own needs and those of broader ones, if they're for a resource under it.
pub fn belongs_in(directive: Directive, scope: Scope) -> Bool {
  not scope.is_ban()
    and defers_to(directive, scope.need.directive)
    and scope.resources.any(resource => defers_to(resource.directive, directive))
}

// Returns the sources that a browser looks at for `resource`, leaving aside what might cancel them.
pub fn usable(sources: [Source], resource: Resource) -> List<Source> {
  claim every source: Source {
    result.has(source) == (sources.has(source) and counts(source, resource, sources))
  }

  sources.filter(source => is_usable(source, resource, sources))
}

pub fn is_usable(source: Source, resource: Resource, sources: [Source]) -> Bool {
  applies(source, resource)
    and (not needs_partner(source, resource) or sources.any(other => are_partners(source, other)))
}

// Whether a browser that was given `lists` lets `request` through for `resource`.
pub spec fn allows(lists: Lists, resource: Resource, request: Request) -> Bool {
  directive = governor(lists, resource) else return true
  list_allows(lists[directive], resource, request)
}

// The sources of the directive that a browser consults for `resource`.
pub spec fn list_for(lists: Lists, resource: Resource) -> [Source] {
  directive = governor(lists, resource) else return []
  lists[directive]
}

// Whether a browser looks at `source` for `resource`.
pub spec fn works(source: Source, lists: Lists, resource: Resource) -> Bool {
  sources = list_for(lists, resource)
  sources.has(source) and counts(source, resource, sources)
}

// Whether the same sources count for `resource`, and `short` cancels none unless `long` does.
pub spec fn works_alike(short: [Source], long: [Source], resource: Resource) -> Bool {
  (every source: Source {
    (short.has(source) and counts(source, resource, short))
      == (long.has(source) and counts(source, resource, long))
  }) and if is_coherent(long, resource) { is_coherent(short, resource) }
}

// Whether the sources that count for `resource` were all granted, and cover all that were.
pub spec fn matches_grants(sources: [Source], resource: Resource, scopes: [Scope]) -> Bool {
  (every source in sources {
    if counts(source, resource, sources) {
      any scope in scopes { scope.grants(resource) and scope.need.source == source }
    }
  })
    and every scope in scopes {
      if scope.grants(resource) {
        any source in sources {
          covers(source, scope.need.source) and counts(source, resource, sources)
        }
      }
    }
}

// Whether the browser ignores none of the sources that `resource` relies on.
pub spec fn is_coherent_for(lists: Lists, resource: Resource) -> Bool {
  directive = governor(lists, resource) else return true
  is_coherent(lists[directive], resource)
}

// Whether `directive` defers to no other and nobody named it, so the header doesn't restrict it.
pub spec fn is_open(directive: Directive, scopes: [Scope], ceiling: Lists) -> Bool {
  not defers_to(directive, :default_src)
    and not ceiling.has(directive)
    and every scope in scopes { scope.need.directive != directive }
}

pub spec fn is_granted(scopes: [Scope], resource: Resource, request: Request) -> Bool {
  any scope in scopes {
    scope.grants(resource) and admits(scope.need.source, request)
  }
}

pub spec fn is_merged(sources: [Source], directive: Directive, scopes: [Scope]) -> Bool {
  (every source in sources {
    any scope in scopes { belongs_in(directive, scope) and scope.need.source == source }
  })
    and every scope in scopes {
      if belongs_in(directive, scope) {
        any source in sources { covers(source, scope.need.source) }
      }
    }
}

spec fn is_exact(sources: [Source], resource: Resource, scopes: [Scope]) -> Bool {
  matches_grants(sources, resource, scopes)
    and is_coherent(sources, resource)
    and every request: Request {
      list_allows(sources, resource, request) == is_granted(scopes, resource, request)
    }
}

proof fn merged_is_exact(sources: [Source], resource: Resource, scopes: [Scope]) {
  require is_sound(scopes), are_compatible(scopes), is_merged(sources, resource.directive, scopes)
  claim is_exact(sources, resource, scopes)

  prove every scope in scopes {
    if scope.grants(resource) { belongs_in(resource.directive, scope) }
  }

  // default-src and script-src also hold sources that are only for the resources under them.
  prove every scope in scopes {
    if belongs_in(resource.directive, scope) {
      scope.grants(resource)
        or (resource is :eval | :other and not applies(scope.need.source, resource))
    }
  }

  prove every scope in scopes {
    if scope.grants(resource) {
      any source in sources {
        covers(source, scope.need.source) and counts(source, resource, sources)
      }
    }
  }
}
