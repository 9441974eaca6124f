// Derives the rules from what each step of `merge` claims.
part of rules

// What one call of `merge` was given, and what each of its steps made. Only proofs use it.
pub data Steps {
  components: [Component],
  limits: Limits,
  reporting: Reporting?,
  fallbacks: Bool,
  scopes: [Scope],
  long_form: Lists,
  draft: Draft,
  written: Lists,
}

// Shows the rules, and the claims on Policy, for a merge that found no problem.
pub proof fn Steps.prove_the_rules(self) {
  require @scopes == find_scopes(@components)
  require identical(@long_form, spell_out(@scopes, @limits.ceiling))
  require identical(@draft, shorten(@long_form, @scopes, @fallbacks))
  require is_extended(@written, @draft.lists, @reporting, @fallbacks)
  require is_acceptable(@scopes, @limits), are_compatible(@scopes)

  claim obeys_the_rules(@draft, @components, @limits)
  claim if @fallbacks { serves_older_browsers(@written, @components) }
  claim are_equivalent(@draft.lists, @long_form)
  claim is_writable(@written)
    and is_made_from(@draft, @scopes)
    and is_comparable(@draft.lists, @scopes)

  @sources_are_declared()
  @reports_are_undeclared()
  @sources_match_needs()
  @stays_uncovered()
  @grants_are_needs()
  @workers_get_places()
  @scripts_can_start()
  @bans_hold()
  @ceiling_holds()
  stays_writable(@written, @draft.lists, @reporting, @fallbacks)
  faithful_is_equivalent(@draft.lists, @long_form)
  preserved_is_coherent(@draft, @long_form, @scopes, @components)
  fallbacks_are_usual(@draft)
  if @fallbacks {
    older_gets_what_is_owed(@draft, @long_form, @scopes)
    older_loses_nothing(@written, @draft.lists, @reporting, @fallbacks)
    @owed_is_declared()
  }
}

spec fn allows_just_grants(lists: Lists, scopes: [Scope], ceiling: Lists) -> Bool {
  every resource: Resource {
    every request: Request {
      allows(lists, resource, request)
        == (is_open(resource.directive, scopes, ceiling) or is_granted(scopes, resource, request))
    }
  }
}

// Something is allowed only if a need admits it, and each need is within the ceiling.
proof fn Steps.ceiling_holds(self) {
  require every scope in @scopes { is_permitted(scope, @limits) }
  require allows_just_grants(@draft.lists, @scopes, @limits.ceiling)

  claim stays_under(@draft.lists, @limits.ceiling)

  prove every resource: Resource {
    if is_open(resource.directive, @scopes, @limits.ceiling) {
      governor(@limits.ceiling, resource) is none
    }
  }
}

pub proof fn needs_only_grow(fewer: [Component], more: [Component]) {
  require every part in fewer {
    any grown in more { extends(grown, part) }
  }

  claim every resource: Resource {
    every request: Request {
      if is_needed(fewer, resource, request) { is_needed(more, resource, request) }
    }
  }
}

// A need for a resource that's closed would be a conflict.
proof fn Steps.bans_hold(self) {
  require are_scopes_of(@scopes, @components),
    allows_just_grants(@draft.lists, @scopes, @limits.ceiling)
  require every scope in @scopes { is_met(scope, @scopes) }

  claim honors_every_ban(@draft.lists, @components)

  prove every ban in @scopes {
    every resource: Resource {
      if ban.is_ban() and ban.resources.has(resource) {
        not is_open(resource.directive, @scopes, @limits.ceiling)
          and every scope in @scopes { not scope.grants(resource) }
      }
    }
  }
}

proof fn Steps.sources_are_declared(self) {
  require are_scopes_of(@scopes, @components),
    is_part_of(@draft.lists, @long_form),
    @long_form.has(:default_src)
  require every directive, sources in @long_form { is_merged(sources, directive, @scopes) }

  claim holds_only_declared(@draft.lists, @components)
  claim is_writable(@draft.lists)
  claim has_no_false_wildcard(@draft.lists)
}

proof fn Steps.grants_are_needs(self) {
  require are_scopes_of(@scopes, @components),
    allows_just_grants(@draft.lists, @scopes, @limits.ceiling)

  claim allows_every_need(@draft.lists, @components)
  claim allows_only_needs(@draft.lists, @components, @limits)
  claim leaves_the_unnamed_open(@draft.lists, @components, @limits)
  claim keeps_the_default(@draft.lists, @components)
}

// A source that a browser may look at for workers was granted to them, and only places are.
proof fn Steps.workers_get_places(self) {
  require are_scopes_of(@scopes, @components), is_faithful(@draft.lists, @long_form)
  require matches_grants(list_for(@long_form, :worker), :worker, @scopes)
  require allows_every_need(@draft.lists, @components),
    allows_only_needs(@draft.lists, @components, @limits)

  claim gives_workers_their_places(@draft.lists, @components)

  prove not works(:keyword(:strict_dynamic), @long_form, :worker)
  prove not works(:keyword(:strict_dynamic), @draft.lists, :worker)
  prove every request: Request {
    allows(@draft.lists, :worker, request) == is_needed(@components, :worker, request)
  }
}

// Only 'strict-dynamic' cares what loads a script, and then a nonce or a hash admits another.
proof fn Steps.scripts_can_start(self) {
  require every scope in @scopes { is_met(scope, @scopes) }
  require every request: Request {
    allows(@draft.lists, :script, request) == is_granted(@scopes, :script, request)
  }

  claim lets_scripts_start(@draft.lists)

  prove every request: Request {
    every scope in @scopes {
      if scope.grants(:script)
          and scope.need.source != :keyword(:strict_dynamic)
          and (admits(scope.need.source, request)
            or scope.need.source is :keyword(:nonce) | :hash(_)) {
        allows(@draft.lists, :script, in_markup(request, scope.need.source))
      }
    }
  }
}

// The same script in the page's own markup, with the nonce and any hash that `source` is.
spec fn in_markup(request: Request, source: Source) -> Request {
  hash: Text? = if source is :hash(digest) { digest } else { request.hash }
  Request { ..request, is_from_script: false, has_nonce: true, hash }
}

proof fn Steps.owed_is_declared(self) {
  require are_scopes_of(@scopes, @components)
  require allows_what_is_owed(@written, :script, @scopes),
    allows_what_is_owed(@written, :style, @scopes)

  claim serves_older_browsers(@written, @components)
}

proof fn Steps.stays_uncovered(self) {
  require is_part_of(@draft.lists, @long_form),
    every _, sources in @long_form { has_none_covered(sources) }
  claim every _, sources in @draft.lists { has_none_covered(sources) }
}

proof fn Steps.sources_match_needs(self) {
  require are_scopes_of(@scopes, @components), is_faithful(@draft.lists, @long_form)
  require every directive: Directive { is_trimmed(@draft, directive) }
  require is_preserved_from(@draft, @long_form, @scopes)
  require every resource: Resource {
    matches_grants(list_for(@long_form, resource), resource, @scopes)
  }

  claim is_made_from(@draft, @scopes)

  prove every scope in @scopes {
    every resource in scope.resources { defers_to(resource.directive, scope.need.directive) }
  }

  prove every resource: Resource {
    matches_grants(list_for(@draft.lists, resource), resource, @scopes)
  } by {
    prove every source in list_for(@draft.lists, resource) {
      works(source, @draft.lists, resource) == works(source, @long_form, resource)
    }

    prove every source in list_for(@long_form, resource) {
      works(source, @draft.lists, resource) == works(source, @long_form, resource)
    }
  }

  prove every element in @draft.preserved {
    every source in older_list_for(@draft.lists, element) {
      if counts(source, element.resource, older_list_for(@draft.lists, element)) {
        @long_form[element.broad].has(source) and any scope in @scopes {
          scope.need.source == source
            and is_sought_by_older(
              older_governor(@draft.lists, element),
              scope,
              element,
              @draft.lists,
            )
        }
      }
    }
  }

  prove every directive, sources in @draft.lists {
    every source in sources {
      (any resource: Resource {
        governor(@draft.lists, resource) == directive
          and any scope in @scopes { scope.grants(resource) and scope.need.source == source }
      })
        or any element in @draft.preserved {
          any scope in @scopes {
            scope.need.source == source
              and is_sought_by_older(directive, scope, element, @draft.lists)
          }
        }
    }
  }
}

proof fn Steps.reports_are_undeclared(self) {
  require are_scopes_of(@scopes, @components),
    is_part_of(@draft.lists, @long_form),
    holds_only_declared(@draft.lists, @components)
  require every directive, _ in @long_form { not is_open(directive, @scopes, @limits.ceiling) }

  claim has_nothing_for_reports(@draft.lists)
}
