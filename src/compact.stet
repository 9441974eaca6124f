// Shortens a policy without changing what it allows.
//
// Each change is tried, and is kept only if every resource is left with the same working sources.
import ./directive { Directive, Resource, applies, cancels, falls_back_to, needs_unsafe_hashes }
import ./lists { Lists, governed_by, governor }
import ./source { Source }

pub fn compact(take long_form: Lists) -> Lists {
  var lists = long_form

  // Directives go first, since trimming a fallback would take what they could have relied on.
  drop_directives(edit lists)
  loop {
    decreases lists.size

    size = lists.size
    for directive in Directive.all { trim(edit lists, directive) }
    drop_directives(edit lists)
    if lists.size >= size { return lists }
  }
}

// One removal can make room for another: without child-src, workers may rely on script-src.
fn drop_directives(edit lists: Lists) {
  loop {
    decreases lists.size

    size = lists.size
    for directive in reverse Directive.all { try_change(edit lists, directive, none) }
    if lists.size >= size { return }
  }
}

// Drops the sources that mean nothing to the resources which still rely on `directive`.
fn trim(edit lists: Lists, directive: Directive) {
  sources = lists.get(directive) else return
  governed = governed_by(lists, directive)
  useful = sources.filter(source => governed.any(resource => is_usable(source, resource, sources)))
  if useful.size < sources.size { try_change(edit lists, directive, useful) }
}

// Gives `directive` other sources, or with none removes it, unless a browser could tell.
fn try_change(edit lists: Lists, directive: Directive, sources: List<Source>?) {
  if not lists.has(directive) { return }
  var changed = lists
  if sources is some(list) { changed[directive] = list } else { _ = changed.swap_remove(directive) }
  affected = Resource.all.filter(resource => falls_back_to(resource.directive, directive))
  if affected.all(resource => can_replace(changed, lists, resource)) { lists = changed }
}

fn can_replace(new_lists: Lists, old_lists: Lists, resource: Resource) -> Bool {
  before = old_lists[governor(old_lists, resource) else return false]
  after = new_lists[governor(new_lists, resource) else return false]
  working = usable(after, resource)
  working == usable(before, resource) and not cancels_any(after, working, resource)
}

fn usable(sources: [Source], resource: Resource) -> List<Source> {
  sources.filter(source => is_usable(source, resource, sources))
}

fn is_usable(source: Source, resource: Resource, sources: [Source]) -> Bool {
  applies(source, resource)
    and (not needs_unsafe_hashes(source, resource) or sources.has(:keyword(:unsafe_hashes)))
}

// A source can cancel one for a resource that it does nothing for, as a nonce does for attributes.
fn cancels_any(sources: [Source], victims: [Source], resource: Resource) -> Bool {
  sources.any(
    source => source is :keyword(_) | :hash(_) and victims.any(it => cancels(source, it, resource))
  )
}
