// A plain model of a browser, written from CSP Level 3. It reads a header's text, and shares no
// code with the package.

pub const page_host = "app.test"
pub const token = "MDEyMzQ1Njc4OWFiY2RlZg=="

// Each directive that lists sources. A browser ignores a name that it doesn't know.
pub const directives: List<Text> = [
  "base-uri",
  "child-src",
  "connect-src",
  "default-src",
  "font-src",
  "form-action",
  "frame-ancestors",
  "frame-src",
  "img-src",
  "manifest-src",
  "media-src",
  "object-src",
  "script-src",
  "script-src-attr",
  "script-src-elem",
  "style-src",
  "style-src-attr",
  "style-src-elem",
  "worker-src",
]

// These say where reports go, and no request comes under them.
pub const report_directives: List<Text> = ["report-to", "report-uri"]

// `number` is the port, and is none if it's the scheme's default.
pub data Address { scheme: Text, host: Text, number: Int? = none, path: Text = "/" }

// Whether a browser could ask for this address as it's spelled, by the URL Standard. A web host
// that ends in a number is read as IPv4, and then written as four plain decimals.
pub fn Address.is_real(self) -> Bool {
  if @scheme == "javascript" { return false }  // It's run as a `link`, and never fetched.
  if @scheme is "data" | "blob" | "filesystem" | "mediastream" { return @host == "" }
  if @scheme is not "http" | "https" | "ws" | "wss" { return true }
  last = @host.trim_suffix(".").split('.').last() else ""
  is_hex = last.strip_prefix("0x") is some(rest) and "0{rest}".parse_digits(16) is not none
  if not is_hex and last.to_u64() is none { return true }
  labels = @host.split('.').list()
  labels.size == 4 and labels.all(label => label.to_u64() is some(n) and n < 256 and "{n}" == label)
}

// `integrity` is the hash in an element's attribute of that name.
pub data Fetch {
  address: Address,
  has_nonce: Bool = false,
  is_from_script: Bool = false,
  integrity: Text? = none,
}

pub data Inline { hash: Text, has_nonce: Bool = false }

// A `link` is a javascript: link, and holds the hash of its code.
pub type Request = fetch(Fetch) | inline_code(Inline) | link(Text) | eval | wasm

// A page with this scheme makes a request that comes under this directive.
pub data Check { page_scheme: Text, directive: Text, request: Request }

// Only a connection can be a WebSocket.
pub fn Check.is_possible(self) -> Bool {
  @directive == "connect-src" or not (@request is :fetch(fetch) and fetch.address.scheme == "wss")
}

pub type Parsed = Map<Text, List<Text>>

pub fn parse_header(header: Str) -> Parsed {
  var parsed = Parsed()
  for clause in header.split(';') {
    words = clause.words().map(word => "{word}")
    if words.size > 0 and not parsed.has(words[0]) { parsed[words[0]] = words[1..] }
  }

  parsed
}

pub fn is_known_to_older(name: Str) -> Bool {
  not name.ends_with("-elem") and not name.ends_with("-attr")
}

// What's left of a header for a browser that doesn't know the -elem and -attr directives.
pub fn parse_as_older(header: Str) -> Parsed {
  var parsed = parse_header(header)
  parsed.retain((name, _) => is_known_to_older(name))
  parsed
}

// The directives that a browser tries for a request under `directive`, in order.
pub fn chain_for(directive: Str) -> List<Text> {
  match directive {
    "script-src-elem" | "script-src-attr" => [directive, "script-src", "default-src"]
    "style-src-elem" | "style-src-attr" => [directive, "style-src", "default-src"]
    "worker-src" => [directive, "child-src", "script-src", "default-src"]
    "frame-src" => [directive, "child-src", "default-src"]
    "base-uri" | "form-action" | "frame-ancestors" | "default-src" => [directive]
    "report-to" | "report-uri" => [directive]
    else => [directive, "default-src"]
  }
}

pub fn allows(parsed: Parsed, check: Check) -> Bool {
  for name in chain_for(check.directive) {
    if parsed.get(name) is some(words) { return list_allows(words, check) }
  }

  true
}

pub fn list_allows(words: [Text], check: Check) -> Bool {
  is_element = check.directive.ends_with("-elem")
  has_nonce = words.has("'nonce-{token}'")
  is_dynamic = words.has("'strict-dynamic'")
    and (check.directive.starts_with("script") or check.directive == "worker-src")

  match check.request {
    :eval => words.has("'unsafe-eval'")
    :wasm => words.has("'unsafe-eval'") or words.has("'wasm-unsafe-eval'")
    :link(hash) =>
      allows_all_inline(words, is_dynamic) or (words.has(hash) and words.has("'unsafe-hashes'"))
    :inline_code(code) => {
      allows_all_inline(words, is_dynamic)
        or (is_element and code.has_nonce and has_nonce)
        or (words.has(code.hash) and (is_element or words.has("'unsafe-hashes'")))
    }
    :fetch(fetch) => {
      if is_element and fetch.has_nonce and has_nonce { return true }
      if is_dynamic and fetch.is_from_script { return true }
      is_known = fetch.integrity is some(hash) and words.has(hash)
      if is_known and check.directive == "script-src-elem" { return true }

      // The parser never starts a worker, so hosts can't be ignored for one. A worker that isn't
      // marked as from a script stands for a browser that gives workers no 'strict-dynamic'.
      if is_dynamic and is_element { return false }

      // Only the origin of an embedding page is matched.
      path = if check.directive == "frame-ancestors" { "/" } else { fetch.address.path }
      words.any(word => url_matches(word, Address { ..fetch.address, path }, check.page_scheme))
    }
  }
}

fn allows_all_inline(words: [Text], is_dynamic: Bool) -> Bool {
  words.has("'unsafe-inline'")
    and not is_dynamic
    and not words.any(word => word.starts_with("'nonce-") or is_hash(word))
}

pub fn is_hash(word: Str) -> Bool { word.starts_with("'sha") }

pub fn url_matches(word: Str, url: Address, page_scheme: Str) -> Bool {
  if word == "*" { return url.scheme is "http" | "https" }
  if word == "'self'" {
    is_safe =
      url.scheme is "https" | "wss" or (page_scheme == "http" and url.scheme is "http" | "ws")
    return url.host == page_host and url.number is none and is_safe
  }

  if word.starts_with("'") { return false }
  if word.strip_suffix(":") is some(scheme) and not word.has('/') {
    return scheme_matches(scheme, url.scheme)
  }

  (start, after_scheme) = word.cut_text("://")
  (authority, path) = (after_scheme else word).cut('/')
  (host, port_text) = authority.cut(':')
  url.host != ""
    and scheme_matches(if after_scheme is none { page_scheme } else { start }, url.scheme)
    and (host == url.host or (host.strip_prefix("*") is some(rest) and url.host.ends_with(rest)))
    and port_matches(port_text, url)
    and (path is none or path_matches("/{path else ""}", url.path))
}

fn scheme_matches(pattern: Str, scheme: Str) -> Bool {
  pattern == scheme
    or (pattern == "http" and scheme == "https")
    or (pattern == "ws" and scheme is "wss" | "http" | "https")
    or (pattern == "wss" and scheme == "https")
}

fn port_matches(pattern: Str?, url: Address) -> Bool {
  text = pattern else return url.number is none
  usual = if url.scheme is "https" | "wss" { 443 } else { 80 }
  text == "*" or text.to_int() == (url.number else usual)
}

fn path_matches(pattern: Str, path: Str) -> Bool {
  // A percent sign that starts no escape is outside the grammar, so its source is dropped.
  escapes = pattern.split('%').list()[1..]
  if escapes.any(rest => rest.size < 2 or rest[..2].parse_digits(16) is none) { return false }

  var wanted = pattern.split('/').map(piece => piece.percent_decode_lenient())
  pieces = path.split('/').map(piece => piece.percent_decode_lenient())
  if wanted.size > pieces.size { return false }
  if not pattern.ends_with("/") { return wanted == pieces }
  _ = wanted.pop()
  wanted == pieces[..wanted.size]
}
