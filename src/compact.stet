// Shortens a policy without changing what it allows.
//
// A source or a directive goes only if every resource is left with the same working sources.
import ./directive { Directive, Resource, cancels, defers_to }
import ./lists {
  Lists, allows, governed_by, governor, is_coherent_for, is_usable, usable, works, works_alike,
}
import ./meaning { Request, counts, is_coherent }
import ./older {
  Element, elements_to_preserve, is_faithful_to_older, is_owed, older_governor, serves_the_rest,
}
import ./scope { Scope, are_compatible, is_sound }
import ./source { Source }

part proofs/compact

// Returns the compacted policy, and the elements that it had to preserve for an older browser.
pub fn shorten(take long_form: Lists, scopes: [Scope], fallbacks: Bool) -> (Lists, List<Element>) {
  claim is_faithful(result.0, old long_form) and is_part_of(result.0, old long_form)
  claim is_faithful_to_older(result.0, old long_form, result.1)
  claim fallbacks or result.1.is_empty()
  claim every name: Directive { is_trimmed(result.0, name, result.1) }
  claim every element in result.1 {
    any scope in scopes { is_owed(scope, element) }
  }

  claim if fallbacks and is_sound(scopes) and are_compatible(scopes) {
    serves_the_rest(result.0, scopes, result.1)
  }

  pinned = pinned_directives(scopes)
  if not fallbacks { return (compact(long_form, pinned), []) }
  lists = compact(long_form, pinned)
  preserved = elements_to_preserve(lists, scopes)

  // Compacting only takes away, so what an older browser misses has to come from the long form.
  if preserved.is_empty() {
    (lists, [])
  } else {
    (compact(long_form, pinned, preserved), preserved)
  }
}

// Stet's HTTP server blocks all objects unless the header has an object-src, so a need that names
// that directive can't rely on the default.
fn pinned_directives(scopes: [Scope]) -> List<Directive> {
  needs_objects = scopes.any(scope => scope.need.directive == :object_src and not scope.is_ban())
  if needs_objects { [:object_src] } else { [] }
}

// The directives in `pinned` stay, even where broader ones would do. The elements in `preserved`
// are left with the same working sources in an older browser too.
fn compact(take long_form: Lists, pinned: [Directive] = [], preserved: [Element] = []) -> Lists {
  claim is_faithful(result, old long_form)
  claim is_faithful_to_older(result, old long_form, preserved)
  claim is_part_of(result, old long_form)
  claim every directive: Directive { is_trimmed(result, directive, preserved) }

  var lists = long_form

  // Directives go first, since trimming a broader one would take what they could have relied on.
  drop_directives(edit lists, pinned, preserved)
  loop {
    invariant is_faithful(lists, old long_form) and is_part_of(lists, old long_form)
    decreases lists.size

    trim_all(edit lists, preserved)
    size = lists.size
    drop_directives(edit lists, pinned, preserved)
    if lists.size >= size { return lists }
  }
}

// One removal can make room for another: without child-src, workers may rely on script-src.
fn drop_directives(edit lists: Lists, pinned: [Directive], preserved: [Element]) {
  claim is_faithful(lists, old lists)
  claim is_faithful_to_older(lists, old lists, preserved)
  claim is_part_of(lists, old lists)
  claim lists.size < (old lists).size or identical(lists, old lists)

  loop {
    decreases lists.size

    size = lists.size
    for directive in reverse Directive.all {
      if not pinned.has(directive) { try_drop(edit lists, directive, preserved) }
    }

    if lists.size >= size { return }
  }
}

fn trim_all(edit lists: Lists, preserved: [Element]) {
  claim is_faithful(lists, old lists)
  claim is_faithful_to_older(lists, old lists, preserved)
  claim is_part_of(lists, old lists)
  claim every directive: Directive { is_trimmed(lists, directive, preserved) }
  claim lists.size == (old lists).size

  for at, directive in Directive.all {
    invariant every done: Directive { Int(done) >= at or is_trimmed(lists, done, preserved) }

    trim(edit lists, directive, preserved)
  }
}

// Drops the sources that mean nothing to the resources which still rely on `directive`.
fn trim(edit lists: Lists, directive: Directive, preserved: [Element]) {
  claim is_faithful(lists, old lists)
  claim is_faithful_to_older(lists, old lists, preserved)
  claim is_part_of(lists, old lists)
  claim is_trimmed(lists, directive, preserved)
  claim every other: Directive {
    if is_trimmed(old lists, other, preserved) { is_trimmed(lists, other, preserved) }
  }

  sources = lists.get(directive) else return
  resources = resources_consulting(lists, directive, preserved)
  lists[directive] = useful(sources, resources)
  proof trimming_is_faithful(lists, old lists, directive, resources)
  prove every other: Directive {
    every resource: Resource {
      is_consulted_for(other, resource, lists, preserved)
        == is_consulted_for(other, resource, old lists, preserved)
    }
  }
}

fn resources_consulting(
  lists: Lists,
  directive: Directive,
  preserved: [Element],
) -> List<Resource> {
  claim every resource: Resource {
    result.has(resource) == is_consulted_for(directive, resource, lists, preserved)
  }

  older = preserved.filter(element => older_governor(lists, element) == directive)
  governed_by(lists, directive) + older.map(element => element.resource)
}

fn useful(sources: [Source], resources: [Resource]) -> List<Source> {
  claim is_useful_part(result, sources, resources)

  sources.filter(source => resources.any(resource => is_usable(source, resource, sources)))
}

// Removes `directive`, unless a browser could tell.
fn try_drop(edit lists: Lists, directive: Directive, preserved: [Element]) {
  claim is_faithful(lists, old lists)
  claim is_faithful_to_older(lists, old lists, preserved)
  claim is_part_of(lists, old lists)
  claim lists.size < (old lists).size or identical(lists, old lists)

  if not lists.has(directive) { return }
  var changed = lists
  _ = changed.swap_remove(directive)
  affected = Resource.all.filter(resource => defers_to(resource.directive, directive))
  if not affected.all(resource => can_replace(changed, lists, resource)) { return }
  if preserved.any(
    it => it.broad == directive
      and not can_stand_in(lists[:default_src], lists[directive], it.resource)
  ) {
    return
  }

  prove every resource: Resource { is_faithful_for(changed, lists, resource) } by {
    if defers_to(resource.directive, directive) {
      prove affected.has(resource)
    } else {
      prove governor(changed, resource) == governor(lists, resource)
    }
  }

  lists = changed
}

fn can_replace(new_lists: Lists, old_lists: Lists, resource: Resource) -> Bool {
  claim if result { is_faithful_for(new_lists, old_lists, resource) }
  claim if result { governor(new_lists, resource) is not none }

  before = old_lists[governor(old_lists, resource) else return false]
  after = new_lists[governor(new_lists, resource) else return false]
  can_stand_in(after, before, resource)
}

fn can_stand_in(after: [Source], before: [Source], resource: Resource) -> Bool {
  claim if result { works_alike(after, before, resource) }

  working = usable(after, resource)
  working == usable(before, resource) and not cancels_any(after, working, resource)
}

// A source can cancel one for a resource that it does nothing for, as a nonce does for attributes.
fn cancels_any(sources: [Source], victims: [Source], resource: Resource) -> Bool {
  claim result == any source in sources {
    any victim in victims { cancels(source, victim, resource) }
  }

  sources.any(
    source => source is :keyword(_) | :hash(_) and victims.any(it => cancels(source, it, resource))
  )
}

// Whether `short` has nothing that `long` lacks, and still has its default.
pub spec fn is_part_of(short: Lists, long: Lists) -> Bool {
  short.has(:default_src) == long.has(:default_src) and every directive, sources in short {
    long.has(directive) and every source in sources { long[directive].has(source) }
  }
}

// Whether each source of `directive` does something for a resource that relies on it.
pub spec fn is_trimmed(lists: Lists, directive: Directive, preserved: [Element]) -> Bool {
  sources = lists.get(directive) else return true
  every source in sources {
    any resource: Resource {
      is_consulted_for(directive, resource, lists, preserved) and counts(source, resource, sources)
    }
  }
}

// Whether `resource` relies on `directive`, or is in `preserved` and does so in an older browser.
spec fn is_consulted_for(
  directive: Directive,
  resource: Resource,
  lists: Lists,
  preserved: [Element],
) -> Bool {
  governor(lists, resource) == directive or any element in preserved {
    element.resource == resource and older_governor(lists, element) == directive
  }
}

pub spec fn is_faithful(short: Lists, long: Lists) -> Bool {
  every resource: Resource { is_faithful_for(short, long, resource) }
}

// Whether a browser treats `resource` alike under both. Needs that conflict give a long form that
// isn't coherent, and no header is made from one of those.
spec fn is_faithful_for(short: Lists, long: Lists, resource: Resource) -> Bool {
  (every source: Source {
    works(source, short, resource) == works(source, long, resource)
  })
    and if is_coherent_for(long, resource) {
      is_coherent_for(short, resource) and every request: Request {
        allows(short, resource, request) == allows(long, resource, request)
      }
    }
}

spec fn is_useful_part(short: [Source], long: [Source], resources: [Resource]) -> Bool {
  (every source in short {
    long.has(source) and any resource in resources { counts(source, resource, short) }
  })
    and every resource in resources {
      every source in long {
        counts(source, resource, long) == (short.has(source) and counts(source, resource, short))
      }
    }
}
