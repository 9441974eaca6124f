// Why what's preserved for an older browser serves it.
part of older

// Only a 'none' for `element` could stop a need in its broad directive from being for it, and that
// would conflict with what it's owed. So those needs can't cancel each other.
pub proof fn preserved_is_coherent(
  lists: Lists,
  long_form: Lists,
  scopes: [Scope],
  components: [Component],
  preserved: [Element],
) {
  require are_scopes_of(scopes, components), every scope in scopes { is_met(scope, scopes) }
  require is_preserved_from(lists, long_form, scopes, preserved)

  claim every element in preserved {
    is_coherent(older_list_for(lists, element), element.resource)
  }

  prove every element in preserved { is_coherent(long_form[element.broad], element.resource) } by {
    broad_needs_are_granted(element, scopes, components)
  }
}

// 'unsafe-hashes' is left out, since its hash may be for attributes alone. It cancels nothing.
proof fn broad_needs_are_granted(element: Element, scopes: [Scope], components: [Component]) {
  require are_scopes_of(scopes, components)
  require every scope in scopes {
    not (scope.is_ban() and scope.resources.has(element.resource))
  }

  claim every scope in scopes {
    if belongs_in(element.broad, scope)
        and applies(scope.need.source, element.resource)
        and scope.need.source != :keyword(:unsafe_hashes) {
      scope.grants(element.resource)
    }
  }

  prove every component in components {
    every need in component.needs {
      need.directive != element.resource.directive or need.source != :keyword(:nothing)
    }
  }
}

pub proof fn older_gets_what_is_owed(
  lists: Lists,
  long_form: Lists,
  scopes: [Scope],
  preserved: [Element],
) {
  require is_sound(scopes),
    is_preserved_from(lists, long_form, scopes, preserved),
    lists.has(:default_src)
  require every element in preserved {
    is_coherent(older_list_for(lists, element), element.resource)
  }

  require serves_the_rest(lists, scopes, preserved)
  require every resource: Resource {
    every request: Request {
      if is_granted(scopes, resource, request) { allows(lists, resource, request) }
    }
  }

  claim every element: Element { allows_what_is_owed(lists, element, scopes) }

  prove every element in preserved { allows_what_is_owed(lists, element, scopes) } by {
    prove older_list_for(long_form, element) == long_form[element.broad]
    preserved_gets_its_due(lists, long_form[element.broad], element, scopes)
  }

  prove every element: Element {
    lists.has(element.resource.directive)
      or governor(lists, element.resource) == older_governor(lists, element)
  }
}

proof fn preserved_gets_its_due(lists: Lists, long: [Source], element: Element, scopes: [Scope]) {
  require is_sound(scopes), is_merged(long, element.broad, scopes)
  require works_alike(older_list_for(lists, element), long, element.resource)
  require is_coherent(older_list_for(lists, element), element.resource)

  claim allows_what_is_owed(lists, element, scopes)

  short = older_list_for(lists, element)
  prove every source in long {
    if counts(source, element.resource, long) {
      short.has(source) and counts(source, element.resource, short)
    }
  }

  prove every scope in scopes {
    if is_owed(scope, element) { belongs_in(element.broad, scope) }
  }
}
