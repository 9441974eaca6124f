// What an application lets its components ask for.
import ./component { Component, Invalid }
import ./cover { covers }
import ./directive { Resource }
import ./lists { Lists, governor, list_for }
import ./meaning { Request, admits, is_heeded, is_possible }
import ./source { Source }

pub type Limits { pub readonly ceiling: Lists = Lists(), pub readonly max_bytes: Size? = none }
  claim not @ceiling.has(:report_uri) and not @ceiling.has(:report_to)

pub const unlimited = Limits {}

// `ceiling` lists the widest sources that a need may ask for, in the header's syntax. As in a
// browser, a specific directive replaces its fallback, and a resource with neither has no limit.
// `max_bytes` limits the header's value, with its nonce.
pub fn Limits.new(ceiling: Str = "", max_bytes: Size? = none) -> Limits fails Invalid {
  var lists = Lists()
  for need in Component("limits", ceiling).needs {
    lists.get_or_insert(need.directive, []).push(need.source)
  }

  Limits { ceiling: lists, max_bytes }
}

pub fn Limits.permits(self, source: Source, resource: Resource) -> Bool {
  spec has_limit = governor(@ceiling, resource) is not none
  spec limits = list_for(@ceiling, resource)

  claim if not has_limit { result }
  claim every limit in limits {
    if covers(limit, source) and is_heeded(limit, resource, limits) { result }
  }

  // This keyword admits no request by itself, so the claims about requests would let it past.
  claim if has_limit and result and source == :keyword(:unsafe_hashes) {
    is_heeded(source, resource, limits) or is_heeded(:keyword(:unsafe_inline), resource, limits)
  }

  directive = governor(@ceiling, resource) else return true
  is_within(source, @ceiling[directive], resource)
}

// For one kind of resource, a source can be within limits that don't cover it for every kind.
fn is_within(source: Source, limits: [Source], resource: Resource) -> Bool {
  claim every request: Request {
    if result and is_possible(request, resource) and admits(source, request) {
      any limit in limits {
        admits(limit, request) or (limit == :keyword(:nonce) and request.hash is not none)
      }
    }
  }

  is_covered(source, limits) or match source {
    // The page is on http or https, and its connections may be WebSockets.
    :keyword(:same_origin) => is_covered(:scheme("http"), limits)
      and (resource != :connection or is_covered(:scheme("ws"), limits))
    :keyword(:unsafe_hashes) => limits.has(:keyword(:unsafe_inline))

    // A component that has the nonce can run any code that it likes, so a hash gives it nothing
    // more. Only a script's hash can be for a file as well as for inline code.
    :hash(_) =>
      limits.has(:keyword(:nonce)) or (resource != :script and limits.has(:keyword(:unsafe_inline)))
    else => false
  }
}

fn is_covered(source: Source, limits: [Source]) -> Bool {
  limits.any(limit => covers(limit, source))
}
