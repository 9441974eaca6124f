// What a header preserves for an older browser, which doesn't know the -elem and -attr directives.
//
// Such a browser looks up scripts in script-src and style sheets in style-src, or else in
// default-src. Once a header has the -elem directive, a Level 3 browser no longer looks there for
// them, so compacting would drop sources that the older one still needs:
//
//     Declared:   style-src 'self'; style-src-elem fonts.example
//     Compacted:  default-src 'none'; style-src-elem 'self' fonts.example
//     Preserved:  default-src 'none'; style-src 'self'; style-src-elem 'self' fonts.example
//
// With fallbacks on, that browser is *owed* what scripts and style sheets get from needs in the
// directives that it knows, and a header that gives it those *serves* it. `shorten` first compacts
// without regard to it, so that a header which serves it anyway gains no source and no reason. If
// that header doesn't, `elements_to_preserve` says what's owed, and `shorten` compacts again. The
// Draft then has a `Lookup.older` for each of those elements, which is all that compacting and the
// reasons know of this browser.
//
// Browsers that are too old for nonces or 'strict-dynamic' are another matter, for fallback.stet.
import ./component { Component }
import ./directive { Directive, Resource, applies }
import ./draft { Draft }
import ./lists { Lists, allows, belongs_in, governor, is_granted, is_merged, usable, works_alike }
import ./meaning { Request, admits, counts, is_coherent, is_possible, list_allows }
import ./problem { is_met }
import ./repeats { without_repeats }
import ./scope { Scope, are_compatible, are_scopes_of, is_sound }
import ./source { Source }
import ./within { is_within, uncanceled }

part proofs/older

// The resources that have an -elem directive. An older browser doesn't know those, so it looks for
// `broad` first, and then for default-src.
pub table Element | resource: Resource | broad: Directive {
  script          | :script            | :script_src
  style           | :style             | :style_src
}

// The directive that an older browser consults for `element`.
pub fn older_governor(lists: Lists, element: Element) -> Directive {
  if lists.has(element.broad) { element.broad } else { :default_src }
}

// Returns the elements whose needs compacting has to preserve for an older browser. There are none
// if `lists`, which was compacted without regard to it, already serves it.
pub fn elements_to_preserve(lists: Lists, scopes: [Scope]) -> List<Element> {
  claim every element in result {
    any scope in scopes { is_owed(scope, element) }
  }

  claim if is_sound(scopes) and are_compatible(scopes) {
    if result.is_empty() {
      serves_the_rest(Draft { lists }, scopes)
    } else {
      every element: Element {
        result.has(element) or every scope in scopes { not has_to_be_listed(scope, element) }
      }
    }
  }

  if Element.all.all(element => gets_what_is_owed(element, lists, scopes)) { return [] }

  // Preserving just one could change the default-src that served the other.
  elements = Element.all.filter(element => not sources_owed(element, scopes).is_empty())
  prove every element: Element {
    elements.has(element) or sources_owed(element, scopes).is_empty()
  }

  prove not elements.is_empty()
  elements
}

fn gets_what_is_owed(element: Element, lists: Lists, scopes: [Scope]) -> Bool {
  claim if result
      and lists.has(element.resource.directive)
      and is_sound(scopes)
      and are_compatible(scopes) {
    allows_what_is_owed(lists, element, scopes)
  }

  resource = element.resource

  // With no -elem directive, it goes by the same one as any other browser.
  if not lists.has(resource.directive) { return true }
  sources = uncanceled(lists[older_governor(lists, element)], resource)
  sources_owed(element, scopes).all(source => is_within(source, sources, resource))
}

// Returns what `element` gets from needs in the directives that an older browser knows.
fn sources_owed(element: Element, scopes: [Scope]) -> List<Source> {
  claim result.is_empty() or any scope in scopes { is_owed(scope, element) }
  claim if is_sound(scopes) and are_compatible(scopes) {
    every scope in scopes {
      if has_to_be_listed(scope, element) { result.has(scope.need.source) }
    }
  }

  declared = scopes.filter(scope => is_owed(scope, element)).map(scope => scope.need.source)
  owed = usable(without_repeats(declared), element.resource)
  prove every source in owed {
    any scope in scopes {
      scope.grants(element.resource) and scope.need.source == source
    }
  }

  // No directive could serve needs that cancel each other, so they add nothing to a refused size.
  if uncanceled(owed, element.resource) == owed { owed } else { [] }
}

// Whether the need is for `element`, and was declared in a directive that an older browser knows.
pub fn is_owed(scope: Scope, element: Element) -> Bool {
  scope.grants(element.resource) and scope.need.directive != element.resource.directive
}

// Whether an older browser looks for this need in `directive`, when it asks about `element`.
pub spec fn is_sought_by_older(
  directive: Directive,
  scope: Scope,
  element: Element,
  lists: Lists,
) -> Bool {
  older_governor(lists, element) == directive
    and belongs_in(element.broad, scope)
    and applies(scope.need.source, element.resource)
}

pub spec fn older_list_for(lists: Lists, element: Element) -> [Source] {
  lists.get(older_governor(lists, element)) else []
}

// 'unsafe-hashes' can be owed without its hash, which may be only in the -elem directive. Then it
// does nothing for an older browser, and is left out. It admits no request by itself, so leaving it
// out of these claims takes nothing from `allows_what_is_owed`.
spec fn has_to_be_listed(scope: Scope, element: Element) -> Bool {
  is_owed(scope, element) and scope.need.source != :keyword(:unsafe_hashes)
}

pub spec fn allows_what_is_owed(lists: Lists, element: Element, scopes: [Scope]) -> Bool {
  every scope in scopes {
    every request: Request {
      if is_owed(scope, element)
          and is_possible(request, element.resource)
          and admits(scope.need.source, request) {
        list_allows(older_list_for(lists, element), element.resource, request)
      }
    }
  }
}

// Whether each element that has its -elem directive is served, apart from those that are preserved.
pub spec fn serves_the_rest(draft: Draft, scopes: [Scope]) -> Bool {
  every element: Element {
    if draft.lists.has(element.resource.directive) and not draft.preserved.has(element) {
      allows_what_is_owed(draft.lists, element, scopes)
    }
  }
}

// Whether an older browser treats each preserved element alike under both.
pub spec fn is_faithful_to_older(short: Draft, long: Lists) -> Bool {
  every element in short.preserved {
    works_alike(
      older_list_for(short.lists, element),
      older_list_for(long, element),
      element.resource,
    )
  }
}

pub spec fn preserves_only_what_is_owed(draft: Draft, scopes: [Scope]) -> Bool {
  every element in draft.preserved {
    any scope in scopes { is_owed(scope, element) }
  }
}

// Whether each preserved element is owed something, and has what the long form merged for it.
pub spec fn is_preserved_from(draft: Draft, long_form: Lists, scopes: [Scope]) -> Bool {
  is_faithful_to_older(draft, long_form) and every element in draft.preserved {
    long_form.has(element.broad)
      and is_merged(long_form[element.broad], element.broad, scopes)
      and any scope in scopes { is_owed(scope, element) }
  }
}
