// Works out which kinds of resource each need is about.
import ./component { Component, Need }
import ./directive { Resource, applies, falls_back_to, needs_unsafe_hashes }

// A need with the resources that it asks for, or for a 'none', those that it closes.
pub data Scope { need: Need, resources: List<Resource> }

pub fn Scope.is_ban(self) -> Bool { @need.source == :keyword(:nothing) }

pub fn Scope.grants(self, resource: Resource) -> Bool { not @is_ban() and @resources.has(resource) }

// Returns a scope for each need, in the order that they were declared.
pub fn find_scopes(components: [Component]) -> List<Scope> {
  components.flat_map(component => scopes_of(component.needs))
}

fn scopes_of(needs: [Need]) -> List<Scope> {
  // Only these bear on other needs, and looking through them all would take quadratic time.
  modifiers = needs.filter(need => need.source is :keyword(:nothing | :unsafe_hashes))
  needs.map(need => Scope {
    need,
    resources: Resource.all.filter(resource => if need.source == :keyword(:nothing) {
      closes(need, resource, needs)
    } else {
      serves(need, resource, modifiers)
    }),
  })
}

// Whether `need` asks for `resource`, given `own`, which its component also declared.
fn serves(need: Need, resource: Resource, own: [Need]) -> Bool {
  reaches(need, resource, own)
    and applies(need.source, resource)
    and (not needs_unsafe_hashes(need.source, resource)
      or own.any(
        other => other.source == :keyword(:unsafe_hashes) and reaches(other, resource, own)
      ))
}

// A need reaches all that falls back to its directive, whatever other directives are declared. Only
// a more specific 'none' of its own component stops it.
fn reaches(need: Need, resource: Resource, own: [Need]) -> Bool {
  falls_back_to(resource.directive, need.directive)
    and not own.any(
      other => other.source == :keyword(:nothing) and is_nearer(other, need, resource)
    )
}

// default-src 'none' is where every policy starts, so it stands in no other directive's way.
fn closes(ban: Need, resource: Resource, own: [Need]) -> Bool {
  falls_back_to(resource.directive, ban.directive)
    and (ban.directive != :default_src or resource == :other)
    and not own.any(other => is_nearer(other, ban, resource))
}

// Whether a browser would try the directive of `near` before that of `far`.
fn is_nearer(near: Need, far: Need, resource: Resource) -> Bool {
  falls_back_to(resource.directive, near.directive) and Int(near.directive) > Int(far.directive)
}
