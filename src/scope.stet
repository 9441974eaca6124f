// Works out which kinds of resource each need is about.
import ./component { Component, Need }
import ./directive {
  Resource, applies, are_partners, cancels, defers_to, is_meant_for, needs_partner,
}
import ./meaning { is_tried_before, turn_of }
import ./repeats { one_of_each, without_repeats }
import ./source { kind_of }

// A need with the resources that it asks for, or for a 'none', those that it closes.
pub data Scope { need: Need, resources: List<Resource> }

pub fn Scope.is_ban(self) -> Bool { @need.source == :keyword(:nothing) }

pub fn Scope.grants(self, resource: Resource) -> Bool { not @is_ban() and @resources.has(resource) }

// Returns each distinct scope, in the order that the needs were declared. One need can still have
// several, if components that share a name narrow it differently.
pub fn find_scopes(components: [Component]) -> List<Scope> {
  claim is_sound(result)
  claim are_scopes_of(result, components)

  scopes = without_repeats(components.flat_map(component => scopes_of(component.needs)))
  proof scopes_are_sound(scopes, components)
  scopes
}

fn scopes_of(needs: [Need]) -> List<Scope> {
  claim result.size == needs.size
  claim every at, scope in result { is_scope_of(scope, needs[at], needs) }

  // Looking through all the needs for each of them would take quadratic time.
  own = one_of_each(needs, are_alike)

  prove every need: Need {
    every resource: Resource {
      asks_for(need, resource, own) == asks_for(need, resource, needs)
        and bans(need, resource, own) == bans(need, resource, needs)
    }
  }

  needs.map(need => Scope {
    need,
    resources: Resource.all.filter(resource => match need.source {
      :keyword(:nothing) => closes(need, resource, own)
      else => wants(need, resource, own)
    }),
  })
}

fn are_alike(a: Need, b: Need) -> Bool {
  a.directive == b.directive and kind_of(a.source) == kind_of(b.source)
}

// Whether `need` asks for `resource`, given `own`, which its component also declared.
fn wants(need: Need, resource: Resource, own: [Need]) -> Bool {
  claim result == asks_for(need, resource, own)

  reaches(need, resource, own)
    and is_meant_for(need.source, resource)
    and (not needs_partner(need.source, resource)
      or own.any(
        other => are_partners(need.source, other.source) and reaches(other, resource, own)
      ))
}

// A need reaches all that defers to its directive, whatever other directives are declared. Only
// a more specific 'none' of its own component stops it.
fn reaches(need: Need, resource: Resource, own: [Need]) -> Bool {
  claim result == extends_to(need, resource, own)

  defers_to(resource.directive, need.directive)
    and not own.any(
      other => other.source == :keyword(:nothing) and is_nearer(other, need, resource)
    )
}

// default-src 'none' is where every policy starts, so it stands in no other directive's way.
fn closes(ban: Need, resource: Resource, own: [Need]) -> Bool {
  claim if ban.source == :keyword(:nothing) { result == bans(ban, resource, own) }

  defers_to(resource.directive, ban.directive)
    and (ban.directive != :default_src or resource == :other)
    and not own.any(other => is_nearer(other, ban, resource))
}

// Whether a browser would try the directive of `near` before that of `far`.
fn is_nearer(near: Need, far: Need, resource: Resource) -> Bool {
  defers_to(resource.directive, near.directive) and Int(near.directive) > Int(far.directive)
}

// Whether `need` asks for `resource`, where `own` is all that its component declared.
pub spec fn asks_for(need: Need, resource: Resource, own: [Need]) -> Bool {
  is_meant_for(need.source, resource)
    and extends_to(need, resource, own)
    and if needs_partner(need.source, resource) {
      any other in own {
        are_partners(need.source, other.source) and extends_to(other, resource, own)
      }
    }
}

spec fn extends_to(need: Need, resource: Resource, own: [Need]) -> Bool {
  defers_to(resource.directive, need.directive) and every ban in own {
    if ban.source == :keyword(:nothing) and defers_to(resource.directive, ban.directive) {
      defers_to(need.directive, ban.directive)
        or (need.directive == :child_src and ban.directive == :script_src)
    }
  }
}

// Whether `need` is a 'none' for `resource`, which its component has no nearer directive for.
pub spec fn bans(need: Need, resource: Resource, own: [Need]) -> Bool {
  need.source == :keyword(:nothing)
    and turn_of(need.directive, resource) is not none
    and (need.directive != :default_src or resource == :other)
    and every other in own {
      not is_tried_before(other.directive, need.directive, resource)
    }
}

spec fn is_scope_of(scope: Scope, need: Need, own: [Need]) -> Bool {
  scope.need == need and every resource: Resource {
    scope.grants(resource) == asks_for(need, resource, own)
      and (scope.is_ban() and scope.resources.has(resource)) == bans(need, resource, own)
  }
}

pub spec fn are_scopes_of(scopes: [Scope], components: [Component]) -> Bool {
  (every component in components {
    every need in component.needs {
      any scope in scopes { is_scope_of(scope, need, component.needs) }
    }
  })
    and every scope in scopes {
      any component in components {
        component.needs.has(scope.need) and is_scope_of(scope, scope.need, component.needs)
      }
    }
}

// What the later stages rely on, without having to know the components.
pub spec fn is_sound(scopes: [Scope]) -> Bool {
  every scope in scopes {
    (if scope.need.directive == :default_src and applies(scope.need.source, :other) {
      scope.grants(:other)
    })
      and every resource: Resource {
        if scope.grants(resource) {
          applies(scope.need.source, resource)
            and defers_to(resource.directive, scope.need.directive)
            and if needs_partner(scope.need.source, resource) {
              any other in scopes {
                other.grants(resource) and are_partners(scope.need.source, other.need.source)
              }
            }
        }
      }
  }
}

// Whether no source that is granted for a resource cancels another that is.
pub spec fn are_compatible(scopes: [Scope]) -> Bool {
  every a in scopes {
    every b in scopes {
      every resource: Resource {
        if a.grants(resource) and b.grants(resource) {
          not cancels(a.need.source, b.need.source, resource)
        }
      }
    }
  }
}

proof fn scopes_are_sound(scopes: [Scope], components: [Component]) {
  require are_scopes_of(scopes, components)
  claim is_sound(scopes)

  // Partners need each other, so if one asks for a resource then so does the other.
  prove every component in components {
    every need in component.needs {
      every resource: Resource {
        if asks_for(need, resource, component.needs) and needs_partner(need.source, resource) {
          any other in scopes {
            other.grants(resource) and are_partners(need.source, other.need.source)
          }
        }
      }
    }
  }
}
