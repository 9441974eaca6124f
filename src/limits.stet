// What an application lets its components ask for.
import ./component { Component, Invalid }
import ./cover { covers }
import ./directive { Resource }
import ./lists { Lists, governor, list_for }
import ./meaning { Request, admits, is_heeded, is_possible }
import ./source { Source }
import ./within { is_within_ceiling, uncanceled }

pub type Limits {
  // As it was declared. Merging needs this shape to see whether form-action and its like are named.
  pub readonly ceiling: Lists = Lists(),
  pub readonly max_bytes: Size? = none,

  // The same ceiling by resource, without the sources that are canceled for each. It's worked out
  // once, since `permits` would otherwise search a long ceiling again for every need.
  heeded: Map<Resource, List<Source>> = Map(),
}
  claim not @ceiling.has(:report_uri) and not @ceiling.has(:report_to)
  claim every resource: Resource { is_heeded_part(@heeded, @ceiling, resource) }

// `heeded` is private, so without this line an importer couldn't compare two Limits. Only a program
// outside the package would notice, which is why test/importer.sh checks it.
pub Limits is Equal

pub const unlimited = Limits {}

// `ceiling` lists the widest sources that a need may ask for, in the header's syntax. As in a
// browser, a specific directive replaces a broader one, a resource with neither has no limit, and a
// source permits nothing where it's canceled. `max_bytes` limits the header's value, with its
// nonce.
pub fn Limits.new(ceiling: Str = "", max_bytes: Size? = none) -> Limits fails Invalid {
  var lists = Lists()
  for need in Component("limits", ceiling).needs {
    lists.get_or_insert(need.directive, []).push(need.source)
  }

  Limits { ceiling: lists, max_bytes, heeded: heeded_sources(lists) }
}

fn heeded_sources(ceiling: Lists) -> Map<Resource, List<Source>> {
  claim every resource: Resource { is_heeded_part(result, ceiling, resource) }

  var heeded = Map<Resource, List<Source>>()
  for at, resource in Resource.all {
    invariant every it: Resource {
      if Int(it) < at { is_heeded_part(heeded, ceiling, it) } else { not heeded.has(it) }
    }

    directive = governor(ceiling, resource) else continue
    heeded[resource] = uncanceled(ceiling[directive], resource)
  }

  heeded
}

// Whether a need may ask for `source` for `resource`. The rules are in within.stet.
pub fn Limits.permits(self, source: Source, resource: Resource) -> Bool {
  spec has_limit = governor(@ceiling, resource) is not none
  spec limits = list_for(@ceiling, resource)

  claim if not has_limit { result }
  claim every limit in limits {
    if covers(limit, source) and is_heeded(limit, resource, limits) { result }
  }

  claim every request: Request {
    if has_limit and result and is_possible(request, resource) and admits(source, request) {
      any limit in limits {
        (admits(limit, request) or (limit == :keyword(:nonce) and request.hash is not none))
          and is_heeded(limit, resource, limits)
      }
    }
  }

  // This keyword admits no request by itself, so the claims about requests would let it past.
  claim if has_limit and result and source == :keyword(:unsafe_hashes) {
    is_heeded(source, resource, limits) or is_heeded(:keyword(:unsafe_inline), resource, limits)
  }

  heeded = @heeded.get(resource) else return true
  is_within_ceiling(source, heeded, resource)
}

spec fn is_heeded_part(
  heeded: Map<Resource, List<Source>>,
  ceiling: Lists,
  resource: Resource,
) -> Bool {
  directive = governor(ceiling, resource) else return not heeded.has(resource)
  heeded.has(resource) and every source: Source {
    heeded[resource].has(source) == is_heeded(source, resource, ceiling[directive])
  }
}
