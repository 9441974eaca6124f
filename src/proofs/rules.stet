// Derives the rules from what each stage of `merge` claims.
part of rules

spec fn allows_just_grants(lists: Lists, scopes: [Scope], ceiling: Lists) -> Bool {
  every resource: Resource {
    every request: Request {
      allows(lists, resource, request)
        == (is_open(resource.directive, scopes, ceiling) or is_granted(scopes, resource, request))
    }
  }
}

// Something is allowed only if a need admits it, and each need is within the ceiling.
pub proof fn ceiling_holds(lists: Lists, scopes: [Scope], limits: Limits) {
  require every scope in scopes { is_permitted(scope, limits) }
  require allows_just_grants(lists, scopes, limits.ceiling)

  claim stays_under(lists, limits.ceiling)

  prove every resource: Resource {
    if is_open(resource.directive, scopes, limits.ceiling) {
      governor(limits.ceiling, resource) is none
    }
  }
}

pub proof fn needs_only_grow(fewer: [Component], more: [Component]) {
  require every part in fewer {
    any grown in more { extends(grown, part) }
  }

  claim every resource: Resource {
    every request: Request {
      if is_needed(fewer, resource, request) { is_needed(more, resource, request) }
    }
  }
}

// A need for a resource that's closed would be a conflict.
pub proof fn bans_hold(lists: Lists, scopes: [Scope], components: [Component], ceiling: Lists) {
  require are_scopes_of(scopes, components), allows_just_grants(lists, scopes, ceiling)
  require every scope in scopes { is_met(scope, scopes) }

  claim honors_every_ban(lists, components)

  prove every ban in scopes {
    every resource: Resource {
      if ban.is_ban() and ban.resources.has(resource) {
        not is_open(resource.directive, scopes, ceiling)
          and every scope in scopes { not scope.grants(resource) }
      }
    }
  }
}

pub proof fn sources_are_declared(
  lists: Lists,
  long_form: Lists,
  scopes: [Scope],
  components: [Component],
) {
  require are_scopes_of(scopes, components),
    is_part_of(lists, long_form),
    long_form.has(:default_src)
  require every directive, sources in long_form { is_merged(sources, directive, scopes) }

  claim holds_only_declared(lists, components)
  claim is_writable(lists)
  claim has_no_false_wildcard(lists)
}

pub proof fn grants_are_needs(
  lists: Lists,
  scopes: [Scope],
  components: [Component],
  limits: Limits,
) {
  require are_scopes_of(scopes, components), allows_just_grants(lists, scopes, limits.ceiling)

  claim allows_every_need(lists, components)
  claim allows_only_needs(lists, components, limits)
  claim leaves_the_unnamed_open(lists, components, limits)
  claim keeps_the_default(lists, components)
}

// A source that a browser may look at for workers was granted to them, and only places are.
pub proof fn workers_get_places(
  lists: Lists,
  long_form: Lists,
  scopes: [Scope],
  components: [Component],
  limits: Limits,
) {
  require are_scopes_of(scopes, components), is_faithful(lists, long_form)
  require matches_grants(list_for(long_form, :worker), :worker, scopes)
  require allows_every_need(lists, components), allows_only_needs(lists, components, limits)

  claim gives_workers_their_places(lists, components)

  prove not works(:keyword(:strict_dynamic), long_form, :worker)
  prove not works(:keyword(:strict_dynamic), lists, :worker)
  prove every request: Request {
    allows(lists, :worker, request) == is_needed(components, :worker, request)
  }
}

// Only 'strict-dynamic' cares what loads a script, and then a nonce or a hash admits another.
pub proof fn scripts_can_start(lists: Lists, scopes: [Scope]) {
  require every scope in scopes { is_met(scope, scopes) }
  require every request: Request {
    allows(lists, :script, request) == is_granted(scopes, :script, request)
  }

  claim lets_scripts_start(lists)

  prove every request: Request {
    every scope in scopes {
      if scope.grants(:script)
          and scope.need.source != :keyword(:strict_dynamic)
          and (admits(scope.need.source, request)
            or scope.need.source is :keyword(:nonce) | :hash(_)) {
        allows(lists, :script, in_markup(request, scope.need.source))
      }
    }
  }
}

// The same script in the page's own markup, with the nonce and any hash that `source` is.
spec fn in_markup(request: Request, source: Source) -> Request {
  hash: Text? = if source is :hash(digest) { digest } else { request.hash }
  Request { ..request, is_from_script: false, has_nonce: true, hash }
}

pub proof fn owed_is_declared(written: Lists, scopes: [Scope], components: [Component]) {
  require are_scopes_of(scopes, components)
  require allows_what_is_owed(written, :script, scopes),
    allows_what_is_owed(written, :style, scopes)

  claim serves_older_browsers(written, components)
}

pub proof fn stays_uncovered(lists: Lists, long_form: Lists) {
  require is_part_of(lists, long_form), every _, sources in long_form { has_none_covered(sources) }
  claim every _, sources in lists { has_none_covered(sources) }
}

pub proof fn sources_match_needs(
  draft: Draft,
  long_form: Lists,
  scopes: [Scope],
  components: [Component],
) {
  require are_scopes_of(scopes, components), is_faithful(draft.lists, long_form)
  require every directive: Directive { is_trimmed(draft, directive) }
  require is_preserved_from(draft, long_form, scopes)
  require every resource: Resource {
    matches_grants(list_for(long_form, resource), resource, scopes)
  }

  claim is_made_from(draft, scopes)

  prove every scope in scopes {
    every resource in scope.resources { defers_to(resource.directive, scope.need.directive) }
  }

  prove every resource: Resource {
    matches_grants(list_for(draft.lists, resource), resource, scopes)
  } by {
    prove every source in list_for(draft.lists, resource) {
      works(source, draft.lists, resource) == works(source, long_form, resource)
    }

    prove every source in list_for(long_form, resource) {
      works(source, draft.lists, resource) == works(source, long_form, resource)
    }
  }

  prove every element in draft.preserved {
    every source in older_list_for(draft.lists, element) {
      if counts(source, element.resource, older_list_for(draft.lists, element)) {
        long_form[element.broad].has(source) and any scope in scopes {
          scope.need.source == source
            and is_sought_by_older(
              older_governor(draft.lists, element),
              scope,
              element,
              draft.lists,
            )
        }
      }
    }
  }

  prove every directive, sources in draft.lists {
    every source in sources {
      (any resource: Resource {
        governor(draft.lists, resource) == directive
          and any scope in scopes { scope.grants(resource) and scope.need.source == source }
      })
        or any element in draft.preserved {
          any scope in scopes {
            scope.need.source == source
              and is_sought_by_older(directive, scope, element, draft.lists)
          }
        }
    }
  }
}

pub proof fn reports_are_undeclared(
  lists: Lists,
  long_form: Lists,
  scopes: [Scope],
  components: [Component],
  limits: Limits,
) {
  require are_scopes_of(scopes, components),
    is_part_of(lists, long_form),
    holds_only_declared(lists, components)
  require every directive, _ in long_form { not is_open(directive, scopes, limits.ceiling) }

  claim has_nothing_for_reports(lists)
}
