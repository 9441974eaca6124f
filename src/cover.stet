// Says when one source makes another unnecessary.
//
// The page's own address isn't known, so a source covers another only if it does on both http and
// https pages. Where browsers match less than the standard says, the narrower reading is used.
import ./meaning { Request, admits }
import ./source { Host, Site, Source }

// Whether `wide` lets through everything that `narrow` does.
pub fn covers(wide: Source, narrow: Source) -> Bool {
  claim every request: Request {
    if result and admits(narrow, request) { admits(wide, request) }
  }

  claim if (wide, narrow) is (:site(a), :site(b)) and is_wildcard_for(a, b) { result }

  wide == narrow or match (wide, narrow) {
    (:keyword(:unsafe_eval), :keyword(:wasm_unsafe_eval)) => true
    (:star, :scheme(scheme)) => is_web_scheme(scheme)
    (:star, :site(site)) => is_web_scheme(site.scheme)
    (:scheme(scheme), :scheme(other)) => scheme_covers(scheme, other)
    (:scheme(scheme), :site(site)) => scheme_covers(scheme, site.scheme)
    (:site(site), :site(other)) => site_covers(site, other)
    else => false
  }
}

fn is_web_scheme(scheme: Str?) -> Bool { scheme_covers("http", scheme) }

// A scheme covers its secure form. None is the page's scheme, which lies between http and https.
table scheme_covers(wide: Str?, narrow: Str?) -> Bool {
  "http" | none or "https" => true
  none   | "https"         => true
  "ws"   | "wss"           => true
  _      | _               => wide == narrow
}

fn site_covers(wide: Site, narrow: Site) -> Bool {
  host_covers(wide.host, narrow.host)
    and scheme_covers(wide.scheme, narrow.scheme)
    and port_covers(wide, narrow)
    and path_covers(wide.path, narrow.path)
}

fn host_covers(wide: Host, narrow: Host) -> Bool {
  match (wide, narrow) {
    (:ending_in(suffix), :exactly(name) | :ending_in(name)) => name.ends_with(suffix)
    (:exactly(_), _) => wide == narrow
  }
}

// Not every browser lets http://host:8080 match https://host:8080, so a number needs equal schemes.
fn port_covers(wide: Site, narrow: Site) -> Bool {
  match wide.port_rule {
    :any_port => true
    :usual => narrow.port_rule == :usual
    :numbered(_) => narrow.port_rule == wide.port_rule and narrow.scheme == wide.scheme
  }
}

fn path_covers(wide: Str, narrow: Str) -> Bool {
  wide == "" or wide == narrow or (wide.ends_with("/") and narrow.starts_with(wide))
}

// Returns the sources that no other one covers, each once.
pub fn widest(sources: [Source]) -> List<Source> {
  claim every source in result { sources.has(source) }
  claim every source in sources {
    any wide in result { covers(wide, source) }
  }

  claim has_none_covered(result)

  var found = List<Source>()
  for source in sources {
    if found.any(other => covers(other, source)) { continue }
    found.retain(other => not covers(source, other))
    found.push(source)
  }

  found
}

// This is less for a source with a wider host, port or path.
pub fn narrowness(source: Source) -> Int {
  :site(site) = source else return 0
  :exactly(name) | :ending_in(name) = site.host
  name.size + site.path.size + if site.port_rule == :any_port { 1 } else { 2 }
}

pub spec fn has_none_covered(sources: [Source]) -> Bool {
  every a in sources {
    every b in sources { a == b or not covers(a, b) }
  }
}

// Whether the two differ only in that `wide` has a wildcard for the start of `narrow`'s host.
spec fn is_wildcard_for(wide: Site, narrow: Site) -> Bool {
  name = match narrow.host {
    :exactly(text) | :ending_in(text) => text
  }

  wide.host is :ending_in(suffix)
    and name.ends_with(suffix)
    and (wide.scheme, wide.port_rule, wide.path) == (narrow.scheme, narrow.port_rule, narrow.path)
}
