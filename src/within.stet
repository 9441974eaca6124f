// Says whether a list of sources already lets through what another source asks for. All the rules
// for what a ceiling permits are here.
import ./cover { covers }
import ./directive { Resource, applies, cancels }
import ./meaning { Request, admits, is_heeded, is_possible }
import ./repeats { one_of_each }
import ./source { Source, kind_of }

// Whether a ceiling permits `source`, where `heeded` is what `uncanceled` leaves of it.
pub fn is_within_ceiling(source: Source, heeded: [Source], resource: Resource) -> Bool {
  // A component that has the nonce can run any code that it likes, so a hash gives it nothing more.
  // That's only so of a ceiling: in a header, the nonce doesn't let code run by its hash.
  is_within(source, heeded, resource) or (source is :hash(_) and heeded.has(:keyword(:nonce)))
}

// Whether `others` let through all that `source` does for `resource`, if none of them is canceled.
// Ceilings share this with older.stet, which asks it whether an older browser already gets a need,
// so a rule that's added here changes both.
//
// Compacting and comparing mustn't use it, and go by `covers`. This answer is for one resource, and
// a source that's dropped is gone for all that share its directive. It also takes http: for *,
// which opens WebSockets in some browsers, and 'unsafe-inline' for a hash, which would cancel it.
pub fn is_within(source: Source, others: [Source], resource: Resource) -> Bool {
  claim every request: Request {
    if result and is_possible(request, resource) and admits(source, request) {
      any other in others {
        admits(other, request)
          and if resource is :script | :style and applies(source, resource) {
            applies(other, resource)
          }
      }
    }
  }

  is_covered_by_any(source, others) or match source {
    // Both are for http and https, but may also let a connection be a WebSocket.
    :keyword(:same_origin) | :star => is_covered_by_any(:scheme("http"), others)
      and (resource != :connection or is_covered_by_any(:scheme("ws"), others))
    :keyword(:unsafe_hashes) => others.has(:keyword(:unsafe_inline))

    // Only a script's hash can be for a file as well as for inline code.
    :hash(_) => resource != :script and others.has(:keyword(:unsafe_inline))
    else => false
  }
}

fn is_covered_by_any(source: Source, others: [Source]) -> Bool {
  others.any(other => covers(other, source))
}

// Returns the sources that no other one cancels for `resource`.
pub fn uncanceled(sources: [Source], resource: Resource) -> List<Source> {
  claim every source: Source { result.has(source) == is_heeded(source, resource, sources) }
  claim if every source in sources { is_heeded(source, resource, sources) } { result == sources }

  // Trying every pair would take quadratic time, and one source of each kind is enough.
  distinct = one_of_each(sources, (a, b) => kind_of(a) == kind_of(b))
  sources.filter(source => not distinct.any(other => cancels(other, source, resource)))
}
