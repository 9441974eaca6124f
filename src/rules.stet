// The rules that `merge` is proved to keep, in terms of what a browser would allow.
import ./additions { is_extended, older_loses_nothing, stays_writable }
import ./compact { is_faithful, is_part_of, is_trimmed, shorten }
import ./component { Component, Need }
import ./cover { has_none_covered }
import ./directive { Directive, Resource, are_partners, defers_to, is_meant_for, needs_partner }
import ./draft { Draft }
import ./fallback { fallbacks_are_usual, gets_the_usual_fallbacks }
import ./header { is_writable }
import ./limits { Limits }
import ./lists {
  Lists, allows, governor, is_granted, is_merged, is_open, list_for, matches_grants, spell_out,
  works,
}
import ./loss { are_equivalent, faithful_is_equivalent, is_comparable }
import ./meaning {
  Request, admits, counts, is_heeded, is_possible, is_tried_before, list_allows, turn_of,
}
import ./older {
  allows_what_is_owed, is_preserved_from, is_sought_by_older, older_gets_what_is_owed,
  older_governor, older_list_for, preserved_is_coherent,
}
import ./problem { is_acceptable, is_met, is_permitted }
import ./reason { is_made_from }
import ./reporting { Reporting }
import ./scope { Scope, are_compatible, are_scopes_of, asks_for, bans, find_scopes }
import ./source { Source, is_false_wildcard }

part proofs/rules

// Each comment names a rule in NOTES.md, and the lines under it keep that rule.
pub spec fn obeys_the_rules(draft: Draft, components: [Component], limits: Limits) -> Bool {
  lists = draft.lists

  // Needs are met.
  allows_every_need(lists, components)
    and leaves_the_unnamed_open(lists, components, limits)
    and lets_scripts_start(lists)
    // Nothing more is allowed.
    and allows_only_needs(lists, components, limits)
    and holds_only_declared(lists, components)
    and honors_every_ban(lists, components)
    // The default is kept.
    and keeps_the_default(lists, components)
    // Problems are reported, so nothing gets past the ceiling.
    and stays_under(lists, limits.ceiling)
    // Nothing is smuggled in. `Policy.header` claims the rest of this rule.
    and has_nothing_for_reports(lists)
    // No wildcard is false.
    and has_no_false_wildcard(lists)
    // Workers get their places.
    and gives_workers_their_places(lists, components)
    // These two aren't among those rules, but README.md promises them.
    and is_compact(draft)
    and gets_the_usual_fallbacks(lists)
}

spec fn allows_every_need(lists: Lists, components: [Component]) -> Bool {
  every resource: Resource {
    every request: Request {
      if is_needed(components, resource, request) { allows(lists, resource, request) }
    }
  }
}

spec fn allows_only_needs(lists: Lists, components: [Component], limits: Limits) -> Bool {
  every resource: Resource {
    every request: Request {
      if allows(lists, resource, request) {
        is_needed(components, resource, request) or is_unnamed(resource, components, limits)
      }
    }
  }
}

spec fn is_needed(components: [Component], resource: Resource, request: Request) -> Bool {
  any component in components {
    any need in component.needs {
      asks_for(need, resource, component.needs) and admits(need.source, request)
    }
  }
}

// Three directives defer to no other, and the header leaves one unrestricted if nobody names it.
spec fn is_unnamed(resource: Resource, components: [Component], limits: Limits) -> Bool {
  resource is :base | :form | :ancestor
    and not limits.ceiling.has(resource.directive)
    and every component in components {
      every need in component.needs { need.directive != resource.directive }
    }
}

spec fn leaves_the_unnamed_open(lists: Lists, components: [Component], limits: Limits) -> Bool {
  every resource: Resource {
    every request: Request {
      if is_unnamed(resource, components, limits) { allows(lists, resource, request) }
    }
  }
}

// Whatever else is declared, a resource keeps what a broader directive gave it, unless the giver
// says 'none' for that resource. This doesn't use `asks_for`, so a mistake there can't hide a loss.
spec fn keeps_the_default(lists: Lists, components: [Component]) -> Bool {
  every component in components {
    every need in component.needs {
      every resource: Resource {
        if is_given(need, resource, component.needs) {
          every request: Request {
            if admits(need.source, request) { allows(lists, resource, request) }
          }
        }
      }
    }
  }
}

spec fn is_given(need: Need, resource: Resource, own: [Need]) -> Bool {
  claim result == asks_for(need, resource, own)

  is_meant_for(need.source, resource)
    and is_handed_down(need, resource, own)
    and if needs_partner(need.source, resource) {
      any other in own {
        are_partners(need.source, other.source) and is_handed_down(other, resource, own)
      }
    }
}

spec fn is_handed_down(need: Need, resource: Resource, own: [Need]) -> Bool {
  turn_of(need.directive, resource) is not none and not any ban in own {
    ban.source == :keyword(:nothing) and is_tried_before(ban.directive, need.directive, resource)
  }
}

// A worker loads just if it's from a place that was declared for workers. Browsers differ on what
// 'strict-dynamic' does for them, so it mustn't be in the directive that they rely on.
spec fn gives_workers_their_places(lists: Lists, components: [Component]) -> Bool {
  not list_for(lists, :worker).has(:keyword(:strict_dynamic)) and every request: Request {
    allows(lists, :worker, request) == any component in components {
      any need in component.needs {
        is_place_for_workers(need, component.needs) and admits(need.source, request)
      }
    }
  }
}

spec fn is_place_for_workers(need: Need, own: [Need]) -> Bool {
  claim result == asks_for(need, :worker, own)

  need.source is :keyword(:same_origin) | :star | :scheme(_) | :site(_)
    and is_handed_down(need, :worker, own)
}

// If the policy allows any script, it allows one that doesn't have to be loaded by another.
spec fn lets_scripts_start(lists: Lists) -> Bool {
  every request: Request {
    if allows(lists, :script, request) {
      any first: Request { not first.is_from_script and allows(lists, :script, first) }
    }
  }
}

// A browser that doesn't know the -elem and -attr directives gets the scripts and style sheets that
// were declared in those that it does know.
pub spec fn serves_older_browsers(written: Lists, components: [Component]) -> Bool {
  serves_older_by(:script_src, :script, written, components)
    and serves_older_by(:style_src, :style, written, components)
}

spec fn serves_older_by(
  first: Directive,
  resource: Resource,
  written: Lists,
  components: [Component],
) -> Bool {
  sources = written.get(if written.has(first) { first } else { :default_src }) else return true
  every component in components {
    every need in component.needs {
      if (need.directive == first or need.directive == :default_src)
          and asks_for(need, resource, component.needs) {
        every request: Request {
          if is_possible(request, resource) and admits(need.source, request) {
            list_allows(sources, resource, request)
          }
        }
      }
    }
  }
}

// Whether `grown` has all of `part`'s needs, and no 'none' besides.
pub spec fn extends(grown: Component, part: Component) -> Bool {
  (every need in part.needs { grown.needs.has(need) })
    and every need in grown.needs { need.source != :keyword(:nothing) or part.needs.has(need) }
}

pub spec fn allows_as_much(after: Lists, before: Lists) -> Bool {
  every resource: Resource {
    every request: Request {
      if resource is not :base | :form | :ancestor and allows(before, resource, request) {
        allows(after, resource, request)
      }
    }
  }
}

// No other need opens what a component has closed with 'none'.
spec fn honors_every_ban(lists: Lists, components: [Component]) -> Bool {
  every component in components {
    every need in component.needs {
      every resource: Resource {
        if bans(need, resource, component.needs) {
          every request: Request { not allows(lists, resource, request) }
        }
      }
    }
  }
}

// Each source was declared, for its own directive or a broader one. Unlike `allows_only_needs`,
// this covers a source that the model gives no meaning to by itself, as with 'unsafe-hashes'.
spec fn holds_only_declared(lists: Lists, components: [Component]) -> Bool {
  every directive, sources in lists {
    every source in sources {
      any component in components {
        any need in component.needs {
          need.source == source and defers_to(directive, need.directive)
        }
      }
    }
  }
}

spec fn has_no_false_wildcard(lists: Lists) -> Bool {
  every _, sources in lists {
    every source in sources { not is_false_wildcard(source) }
  }
}

// Neither a component nor a ceiling can bring in what's for the application to set.
spec fn has_nothing_for_reports(lists: Lists) -> Bool {
  every directive, sources in lists {
    not directive.is_for_reports() and every source in sources { not source.is_for_reports() }
  }
}

// No directive has a source that does nothing there, or one that another of its sources covers.
spec fn is_compact(draft: Draft) -> Bool {
  every directive, sources in draft.lists {
    is_trimmed(draft, directive) and has_none_covered(sources)
  }
}

// Whatever the policy allows is admitted by a source of the ceiling that a browser wouldn't ignore,
// or else it's known by its hash and the ceiling has the nonce.
spec fn stays_under(lists: Lists, ceiling: Lists) -> Bool {
  every resource: Resource {
    every request: Request {
      if is_possible(request, resource)
          and allows(lists, resource, request)
          and governor(ceiling, resource) is some(directive) {
        any limit in ceiling[directive] {
          (admits(limit, request) or (limit == :keyword(:nonce) and request.hash is not none))
            and is_heeded(limit, resource, ceiling[directive])
        }
      }
    }
  }
}
