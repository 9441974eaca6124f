// Why what's preserved for an older browser serves it.
part of older

// Only a 'none' for `element` could stop a need in its broad directive from being for it, and that
// would conflict with what it's owed. So those needs can't cancel each other.
pub proof fn preserved_is_coherent(
  draft: Draft,
  long_form: Lists,
  scopes: [Scope],
  components: [Component],
) {
  require are_scopes_of(scopes, components), every scope in scopes { is_met(scope, scopes) }
  require is_preserved_from(draft, long_form, scopes)

  claim every element in draft.preserved {
    is_coherent(older_list_for(draft.lists, element), element.resource)
  }

  prove every element in draft.preserved {
    is_coherent(long_form[element.broad], element.resource)
  } by {
    broad_needs_are_granted(element, scopes, components)
  }
}

// 'unsafe-hashes' is left out, since its hash may be for attributes alone. It cancels nothing.
proof fn broad_needs_are_granted(element: Element, scopes: [Scope], components: [Component]) {
  require are_scopes_of(scopes, components)
  require every scope in scopes {
    not (scope.is_ban() and scope.resources.has(element.resource))
  }

  claim every scope in scopes {
    if belongs_in(element.broad, scope)
        and applies(scope.need.source, element.resource)
        and scope.need.source != :keyword(:unsafe_hashes) {
      scope.grants(element.resource)
    }
  }

  prove every component in components {
    every need in component.needs {
      need.directive != element.resource.directive or need.source != :keyword(:nothing)
    }
  }
}

pub proof fn older_gets_what_is_owed(draft: Draft, long_form: Lists, scopes: [Scope]) {
  require is_sound(scopes),
    is_preserved_from(draft, long_form, scopes),
    draft.lists.has(:default_src)
  require every element in draft.preserved {
    is_coherent(older_list_for(draft.lists, element), element.resource)
  }

  require serves_the_rest(draft, scopes)
  require every resource: Resource {
    every request: Request {
      if is_granted(scopes, resource, request) { allows(draft.lists, resource, request) }
    }
  }

  claim every element: Element { allows_what_is_owed(draft.lists, element, scopes) }

  prove every element in draft.preserved { allows_what_is_owed(draft.lists, element, scopes) } by {
    prove older_list_for(long_form, element) == long_form[element.broad]
    preserved_gets_its_due(draft.lists, long_form[element.broad], element, scopes)
  }

  prove every element: Element {
    draft.lists.has(element.resource.directive)
      or governor(draft.lists, element.resource) == older_governor(draft.lists, element)
  }
}

proof fn preserved_gets_its_due(lists: Lists, long: [Source], element: Element, scopes: [Scope]) {
  require is_sound(scopes), is_merged(long, element.broad, scopes)
  require works_alike(older_list_for(lists, element), long, element.resource)
  require is_coherent(older_list_for(lists, element), element.resource)

  claim allows_what_is_owed(lists, element, scopes)

  short = older_list_for(lists, element)
  prove every source in long {
    if counts(source, element.resource, long) {
      short.has(source) and counts(source, element.resource, short)
    }
  }

  prove every scope in scopes {
    if is_owed(scope, element) { belongs_in(element.broad, scope) }
  }
}
