// Shortens a policy without changing what it allows.
//
// A source or a directive goes only if every resource is left with the same working sources.
import ./directive { Directive, Resource, cancels, defers_to }
import ./draft { Draft, Lookup }
import ./lists { Lists, allows, governor, is_coherent_for, is_usable, usable, works, works_alike }
import ./meaning { Request, counts, is_coherent }
import ./older {
  elements_to_preserve, is_faithful_to_older, older_governor, older_list_for,
  preserves_only_what_is_owed, serves_the_rest,
}
import ./scope { Scope, are_compatible, is_sound }
import ./source { Source }

part proofs/compact

// Returns the compacted policy. With `fallbacks` it serves an older browser too, which may take a
// second pass, as older.stet explains.
pub fn shorten(take long_form: Lists, scopes: [Scope], fallbacks: Bool) -> Draft {
  claim is_short_form(result, old long_form)
  claim every directive: Directive { is_trimmed(result, directive) }
  claim fallbacks or result.preserved.is_empty()
  claim preserves_only_what_is_owed(result, scopes)
  claim if fallbacks and is_sound(scopes) and are_compatible(scopes) {
    serves_the_rest(result, scopes)
  }

  pinned = pinned_directives(scopes)
  if not fallbacks { return compact(Draft { lists: long_form }, pinned) }
  first = compact(Draft { lists: long_form }, pinned)
  preserved = elements_to_preserve(first.lists, scopes)
  if preserved.is_empty() { return first }

  // Compacting only takes away, so what an older browser misses has to come from the long form.
  compact(Draft { lists: long_form, preserved }, pinned)
}

// Stet's HTTP server blocks all objects unless the header has an object-src, so a need that names
// that directive can't rely on the default.
fn pinned_directives(scopes: [Scope]) -> List<Directive> {
  needs_objects = scopes.any(scope => scope.need.directive == :object_src and not scope.is_ban())
  if needs_objects { [:object_src] } else { [] }
}

// The directives in `pinned` stay, even where broader ones would do.
fn compact(take long_form: Draft, pinned: [Directive] = []) -> Draft {
  claim is_short_form(result, old long_form.lists)
  claim every directive: Directive { is_trimmed(result, directive) }
  claim result.preserved == old long_form.preserved

  var draft = long_form

  // Directives go first, since trimming a broader one would take what they could have relied on.
  drop_directives(edit draft, pinned)
  loop {
    invariant is_short_form(draft, old long_form.lists)
    decreases draft.lists.size

    trim_all(edit draft)
    size = draft.lists.size
    drop_directives(edit draft, pinned)
    if draft.lists.size >= size { return draft }
  }
}

// One removal can make room for another: without child-src, workers may rely on script-src.
fn drop_directives(edit draft: Draft, pinned: [Directive]) {
  claim is_short_form(draft, old draft.lists)
  claim draft.lists.size < (old draft.lists).size or identical(draft, old draft)

  loop {
    invariant is_short_form(draft, old draft.lists)
    decreases draft.lists.size

    size = draft.lists.size
    for directive in reverse Directive.all {
      if not pinned.has(directive) { try_drop(edit draft, directive) }
    }

    if draft.lists.size >= size { return }
  }
}

fn trim_all(edit draft: Draft) {
  claim is_short_form(draft, old draft.lists)
  claim every directive: Directive { is_trimmed(draft, directive) }
  claim draft.lists.size == (old draft.lists).size

  for at, directive in Directive.all {
    invariant every done: Directive { Int(done) >= at or is_trimmed(draft, done) }

    trim(edit draft, directive)
  }
}

// Drops the sources that mean nothing to the resources which still rely on `directive`.
fn trim(edit draft: Draft, directive: Directive) {
  claim is_short_form(draft, old draft.lists)
  claim is_trimmed(draft, directive)
  claim every other: Directive {
    if is_trimmed(old draft, other) { is_trimmed(draft, other) }
  }

  sources = draft.lists.get(directive) else return
  resources = resources_consulting(draft, directive)
  draft.lists[directive] = useful(sources, resources)
  proof trimming_is_faithful(draft.lists, old draft.lists, directive, resources)
  prove every other: Directive {
    every resource: Resource {
      is_consulted_for(other, resource, draft) == is_consulted_for(other, resource, old draft)
    }
  }
}

fn resources_consulting(draft: Draft, directive: Directive) -> List<Resource> {
  claim every resource: Resource {
    result.has(resource) == is_consulted_for(directive, resource, draft)
  }

  draft.lookups_in(directive).map(lookup => lookup.resource())
}

fn useful(sources: [Source], resources: [Resource]) -> List<Source> {
  claim is_useful_part(result, sources, resources)

  sources.filter(source => resources.any(resource => is_usable(source, resource, sources)))
}

// Removes `directive`, unless a browser could tell.
fn try_drop(edit draft: Draft, directive: Directive) {
  claim is_short_form(draft, old draft.lists)
  claim draft.lists.size < (old draft.lists).size or identical(draft, old draft)

  if not draft.lists.has(directive) { return }
  var changed = draft.lists
  _ = changed.swap_remove(directive)
  lookups = draft.lookups()
  if lookups.any(it => it.tries(directive) and not can_replace(changed, draft.lists, it)) { return }

  prove every resource: Resource { is_faithful_for(changed, draft.lists, resource) } by {
    if defers_to(resource.directive, directive) {
      prove lookups.has(:level_3(resource))
    } else {
      prove governor(changed, resource) == governor(draft.lists, resource)
    }
  }

  prove is_part_of(changed, draft.lists) by { prove lookups.has(:level_3(:other)) }
  prove every element in draft.preserved {
    works_alike(
      older_list_for(changed, element),
      older_list_for(draft.lists, element),
      element.resource,
    )
  } by {
    prove lookups.has(:older(element))
  }

  draft.lists = changed
}

fn can_replace(new_lists: Lists, old_lists: Lists, lookup: Lookup) -> Bool {
  claim if result and lookup is :level_3(resource) {
    is_faithful_for(new_lists, old_lists, resource) and governor(new_lists, resource) is not none
  }

  claim if result and lookup is :older(element) {
    works_alike(
      older_list_for(new_lists, element),
      older_list_for(old_lists, element),
      element.resource,
    )
  }

  before = old_lists.get(lookup.end_in(old_lists) else return false) else return false
  after = new_lists.get(lookup.end_in(new_lists) else return false) else return false
  can_stand_in(after, before, lookup.resource())
}

fn can_stand_in(after: [Source], before: [Source], resource: Resource) -> Bool {
  claim if result { works_alike(after, before, resource) }

  working = usable(after, resource)
  working == usable(before, resource) and not cancels_any(after, working, resource)
}

// A source can cancel one for a resource that it does nothing for, as a nonce does for attributes.
fn cancels_any(sources: [Source], victims: [Source], resource: Resource) -> Bool {
  claim result == any source in sources {
    any victim in victims { cancels(source, victim, resource) }
  }

  sources.any(
    source => source is :keyword(_) | :hash(_) and victims.any(it => cancels(source, it, resource))
  )
}

// Whether `short` has nothing that `long` lacks, and none of its browsers can tell them apart.
pub spec fn is_short_form(short: Draft, long: Lists) -> Bool {
  is_part_of(short.lists, long)
    and is_faithful(short.lists, long)
    and is_faithful_to_older(short, long)
}

// Whether `short` has nothing that `long` lacks, and still has its default.
pub spec fn is_part_of(short: Lists, long: Lists) -> Bool {
  short.has(:default_src) == long.has(:default_src) and every directive, sources in short {
    long.has(directive) and every source in sources { long[directive].has(source) }
  }
}

// Whether each source of `directive` does something for a resource that relies on it.
pub spec fn is_trimmed(draft: Draft, directive: Directive) -> Bool {
  sources = draft.lists.get(directive) else return true
  every source in sources {
    any resource: Resource {
      is_consulted_for(directive, resource, draft) and counts(source, resource, sources)
    }
  }
}

// Whether `resource` relies on `directive`, or is preserved and does so in an older browser.
spec fn is_consulted_for(directive: Directive, resource: Resource, draft: Draft) -> Bool {
  governor(draft.lists, resource) == directive or any element in draft.preserved {
    element.resource == resource and older_governor(draft.lists, element) == directive
  }
}

pub spec fn is_faithful(short: Lists, long: Lists) -> Bool {
  every resource: Resource { is_faithful_for(short, long, resource) }
}

// Whether a browser treats `resource` alike under both. Needs that conflict give a long form that
// isn't coherent, and no header is made from one of those.
spec fn is_faithful_for(short: Lists, long: Lists, resource: Resource) -> Bool {
  (every source: Source {
    works(source, short, resource) == works(source, long, resource)
  })
    and if is_coherent_for(long, resource) {
      is_coherent_for(short, resource) and every request: Request {
        allows(short, resource, request) == allows(long, resource, request)
      }
    }
}

spec fn is_useful_part(short: [Source], long: [Source], resources: [Resource]) -> Bool {
  (every source in short {
    long.has(source) and any resource in resources { counts(source, resource, short) }
  })
    and every resource in resources {
      every source in long {
        counts(source, resource, long) == (short.has(source) and counts(source, resource, short))
      }
    }
}
