// What a browser does with a list of sources, by CSP Level 3. The claims are stated in these terms,
// and none of this is compiled.
import ./directive { Directive, Resource, applies, are_partners, cancels, needs_partner }
import ./source { Site, Source }

// `number` is the port, and is none if it's the scheme's default. The path is compared as written.
pub data Address { scheme: Text, host: Text, number: u16?, path: Text }
pub type Action = fetch(Address) | inline_code | eval | wasm

// Something that a page tries to do. `hash` is that of the code, if the browser knows it.
pub data Request {
  action: Action,
  is_page_secure: Bool,
  is_same_origin: Bool,
  is_from_script: Bool,
  has_nonce: Bool,
  hash: Text?,
}

// Whether a browser could make `request` for `resource`. The page is on http or https, only a
// connection can be a WebSocket, and the only file whose hash is compared is a script.
pub spec fn is_possible(request: Request, resource: Resource) -> Bool {
  :fetch(url) = request.action else return request.action is :inline_code or request.hash is none
  is_web = url.scheme == "http" or url.scheme == "https"
  is_socket = resource == :connection and (url.scheme == "ws" or url.scheme == "wss")
  (is_web or is_socket or not request.is_same_origin)
    and (request.hash is none or resource == :script)
}

// How many directives a browser tries for `resource` before this one, or none if it never does.
// This repeats `defers_to` and the order of the directives, so that a slip in either is
// refused.
pub spec fn turn_of(directive: Directive, resource: Resource) -> Int? {
  if directive == resource.directive { return 0 }
  match (resource, directive) {
    (:base | :form | :ancestor, _) => none
    (:script | :script_attribute, :script_src) => 1
    (:style | :style_attribute, :style_src) => 1
    (:frame | :worker, :child_src) => 1
    (:worker, :script_src) => 2
    (:worker, :default_src) => 3
    (:script | :script_attribute | :style | :style_attribute | :frame, :default_src) => 2
    (_, :default_src) => 1
    else => none
  }
}

pub spec fn is_tried_before(near: Directive, far: Directive, resource: Resource) -> Bool {
  turn_of(near, resource) is some(first)
    and turn_of(far, resource) is some(second)
    and first < second
}

// Whether a directive with these sources lets `request` through for `resource`.
pub spec fn list_allows(sources: [Source], resource: Resource, request: Request) -> Bool {
  any source in sources {
    counts(source, resource, sources)
      and admits(source, request)
      and every other in sources { not cancels(other, source, resource) }
  }
}

// Whether a browser looks at `source` for `resource`, leaving aside what might cancel it.
pub spec fn counts(source: Source, resource: Resource, sources: [Source]) -> Bool {
  applies(source, resource)
    and (not needs_partner(source, resource) or sources.any(other => are_partners(source, other)))
}

// Whether `source` is one of `sources`, and none of them cancels it for `resource`.
pub spec fn is_heeded(source: Source, resource: Resource, sources: [Source]) -> Bool {
  sources.has(source) and every other in sources { not cancels(other, source, resource) }
}

// Whether none of the sources that count for `resource` is canceled.
pub spec fn is_coherent(sources: [Source], resource: Resource) -> Bool {
  every source in sources {
    if counts(source, resource, sources) {
      every other in sources { not cancels(other, source, resource) }
    }
  }
}

// Whether `source` lets `request` through, if it applies and nothing cancels it.
pub spec fn admits(source: Source, request: Request) -> Bool {
  match source {
    :keyword(:nothing | :unsafe_hashes) | :destination(_) | :report_sample => false
    :keyword(:same_origin) => request.action is :fetch(_) and request.is_same_origin
    :keyword(:nonce) => request.has_nonce
    :keyword(:strict_dynamic) => request.action is :fetch(_) and request.is_from_script
    :keyword(:unsafe_inline) => request.action is :inline_code
    :keyword(:unsafe_eval) => request.action is :eval | :wasm
    :keyword(:wasm_unsafe_eval) => request.action is :wasm
    :hash(hash) => request.hash == hash
    :star => request.action is :fetch(url) and (url.scheme == "http" or url.scheme == "https")
    :scheme(scheme) => request.action is :fetch(url) and scheme_matches(scheme, url.scheme)
    :site(site) => request.action is :fetch(url) and site_matches(site, url, request.is_page_secure)
  }
}

spec fn scheme_matches(pattern: Str, scheme: Str) -> Bool {
  pattern == scheme
    or (pattern == "http" and scheme == "https")
    or (pattern == "ws" and (scheme == "wss" or scheme == "http" or scheme == "https"))
    or (pattern == "wss" and scheme == "https")
}

spec fn site_matches(site: Site, url: Address, is_page_secure: Bool) -> Bool {
  is_scheme_right = match site.scheme {
    some(scheme) => scheme_matches(scheme, url.scheme)
    none => url.scheme == "https" or (url.scheme == "http" and not is_page_secure)
  }

  is_host_right = match site.host {
    :exactly(name) => url.host == name
    :ending_in(suffix) => url.host.ends_with(suffix)
  }

  usual = if url.scheme == "https" or url.scheme == "wss" { 443 } else { 80 }
  is_port_right = match site.port_rule {
    :usual => url.number is none
    :numbered(number) => url.number == number or (url.number is none and number == usual)
    :any_port => true
  }

  is_path_right = site.path == ""
    or if site.path.ends_with("/") {
      url.path.starts_with(site.path)
    } else {
      url.path == site.path
    }

  is_scheme_right and is_host_right and is_port_right and is_path_right
}
