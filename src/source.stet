// One word of a directive, such as 'self' or https://*.example.com, and how it's read and written.
import addr
import codec
import ./syntax { is_unbroken, is_word }

pub table Keyword  | word: Str {
  nothing          | "'none'"
  same_origin      | "'self'"
  nonce            | "'nonce'"  // Stands for the token that each response is given.
  strict_dynamic   | "'strict-dynamic'"
  unsafe_inline    | "'unsafe-inline'"
  unsafe_hashes    | "'unsafe-hashes'"
  unsafe_eval      | "'unsafe-eval'"
  wasm_unsafe_eval | "'wasm-unsafe-eval'"
}

// A wildcard holds what follows its star, which is ".example.com", or "" for every host.
pub type Host = exactly(Text) | ending_in(Text)
pub type PortRule = usual | numbered(u16) | any_port

// With no scheme, a browser uses the page's. A path is empty, or a folder if it ends in a slash, or
// else one file.
pub data Site { scheme: Text?, host: Host, port_rule: PortRule, path: Text }

// A hash holds its algorithm and digest, as in "sha256-…". A destination is the address in
// report-uri or the group in report-to.
pub type Source =
  | keyword(Keyword)
  | hash(Text)
  | star
  | scheme(Text)
  | site(Site)
  | destination(Text)
  | report_sample

// Only the application can set these, and they allow nothing.
pub fn Source.is_for_reports(self) -> Bool { self is :destination(_) | :report_sample }

// What cancels a source, or is its partner, depends only on its kind.
pub type Kind = keyword(Keyword) | hash | place | reporting

pub fn kind_of(source: Source) -> Kind {
  match source {
    :keyword(keyword) => :keyword(keyword)
    :hash(_) => :hash
    :star | :scheme(_) | :site(_) => :place
    :destination(_) | :report_sample => :reporting
  }
}

pub table Mistake   | advice: Str {
  unknown_keyword   | "isn't a keyword that this package knows"
  missing_quotes    | "needs single quotes, or a browser takes it for a host"
  missing_colon     | "needs a colon after it, or a browser takes it for a host"
  missing_semicolon | "is a directive, so it needs a semicolon before it"
  fixed_nonce       | "would be the same in every response, so write 'nonce'"
  bad_hash          | "isn't a base64 digest of the right length"
  bad_scheme        | "has an invalid scheme"
  bad_host          | "has an invalid host"
  bad_port          | "has an invalid port"
  bad_path          | "has a query, a fragment, a dot segment or a character that needs percent-encoding"
  star_in_path      | "has a * in its path, which isn't a wildcard, so write the folder ending in /, or %2A for a real *"
  star_after_scheme | "is a host on any port to a browser, so write the scheme with just its colon"
  javascript_scheme | "allows nothing, since a javascript: link is inline code, which needs 'unsafe-inline', or its hash with 'unsafe-hashes'"
}

table Algorithm | digest_size: Int {
  sha256        | 32
  sha384        | 48
  sha512        | 64
}

const network_schemes: List<Text> = ["http", "https", "ws", "wss"]
const hostless_schemes: List<Text> = ["data", "blob", "filesystem", "mediastream"]

const scheme_chars = ascii_set_where(c => c is 'a'..='z' | '0'..='9' | '+' | '-' | '.')
const label_chars = ascii_set_where(c => c is 'a'..='z' | '0'..='9' | '-')

// A semicolon would start another directive, a comma would start another policy, and a * would look
// like a wildcard, so none of them is here.
const segment_chars =
  ascii_set_where(c => c.is_letter() or c.is_digit() or "-._~!$&'()+=:@".bytes.has(c))

Source is Shown {
  fn text(self) -> Text {
    claim result == spelling(self)

    match self {
      :keyword(keyword) => keyword.word
      :hash(hash) => "'{hash}'"
      :star => "*"
      :scheme(scheme) => "{scheme}:"
      :site(site) => site_text(site)
      :destination(word) => word
      :report_sample => "'report-sample'"
    }
  }
}

fn site_text(site: Site) -> Text {
  claim result == site_spelling(site)

  scheme = if site.scheme is some(name) { "{name}://" } else { "" }
  host = match site.host {
    :exactly(name) => "{name}"
    :ending_in(suffix) => "*{suffix}"
  }

  port_part = match site.port_rule {
    :usual => ""
    :numbered(number) => ":{number}"
    :any_port => ":*"
  }

  // Without its slash, "*/" would turn into "*", which allows every port.
  is_bare_star = scheme == "" and host == "*" and port_part == "" and site.path == ""
  if is_bare_star { "*/" } else { "{scheme}{host}{port_part}{site.path}" }
}

// Reads one source, and gives it its usual spelling so that equal sources compare as equal. What a
// browser would drop or never match is refused, since that need would silently go unmet.
pub fn parse(word: Str) -> Source fails Mistake {
  claim if succeeds { is_word(spelling(result)) }
  claim if succeeds { not is_false_wildcard(result) }
  claim if succeeds { not has_javascript_scheme(result) }
  claim if succeeds { not result.is_for_reports() }

  if word.strip_prefix("'") is some(rest) {
    return parse_quoted(rest.strip_suffix("'") else fail :missing_quotes)
  }

  refuse_lookalike(word)
  if word == "*" { return :star }
  if word.strip_suffix(":") is some(scheme) and not word.has('/') {
    return :scheme(parse_scheme(scheme))
  }

  site = parse_site(word) catch mistake {
    // A whole link, such as javascript:void(0), wasn't meant as a host and its port.
    if word.lower_ascii().starts_with("javascript:") { fail Mistake.javascript_scheme }
    fail mistake
  }

  refuse_lookalike(site_text(site))  // "self/" becomes one, once it's tidied.
  if not has_possible_host(site) { fail :bad_host }
  :site(site)
}

// A browser takes a host that ends in a number for an IPv4 address, and respells it before it's
// compared, so 127.1 would match nothing.
fn has_possible_host(site: Site) -> Bool {
  if site.scheme is some(scheme) and not network_schemes.has(scheme) {
    return not hostless_schemes.has(scheme)
  }

  match site.host {
    :exactly(name) => not ends_in_number(name) or addr.parse(name) is not none
    :ending_in(suffix) => not ends_in_number(suffix)
  }
}

pub fn ends_in_number(host: Str) -> Bool {
  name = host.trim_suffix(".")
  label = name.cut_last('.').1 else name
  if label.strip_prefix("0x") is some(hex) { return hex.bytes.all(c => c.to_digit(16) is not none) }
  not label.is_empty() and label.bytes.all(c => c.is_digit())
}

// Refuses what was surely meant as another kind of source, but a browser would take for a host.
fn refuse_lookalike(word: Str) fails Mistake {
  lower = word.lower_ascii()
  is_keyword = find_keyword(word) is not none or lower == "report-sample"
  if is_keyword or find_algorithm(word) is not none { fail :missing_quotes }
  if lower.starts_with("nonce-") and not word.has('.') and not word.has(':') { fail :fixed_nonce }
  if is_common_scheme(lower) { fail :missing_colon }
}

fn is_common_scheme(name: Str) -> Bool { network_schemes.has(name) or hostless_schemes.has(name) }

fn find_keyword(name: Str) -> Keyword? {
  quoted = "'{name.lower_ascii()}'"
  Keyword.all.first_where(keyword => keyword.word == quoted)
}

// Finds the algorithm of a word that is shaped like a hash, and not like a host's name.
fn find_algorithm(word: Str) -> Algorithm? {
  (name, digest) = word.cut('-')
  if (try digest).has('.') { none } else { Algorithm.from_name(name.lower_ascii()) }
}

fn parse_quoted(name: Str) -> Source fails Mistake {
  claim if succeeds { is_word(spelling(result)) }

  if find_keyword(name) is some(keyword) { return :keyword(keyword) }
  if name.lower_ascii().starts_with("nonce-") { fail :fixed_nonce }
  algorithm = find_algorithm(name) else fail :unknown_keyword

  // Browsers take the URL-safe alphabet too, and a digest without its padding.
  encoded = name.cut('-').1 else fail :bad_hash
  standard = encoded.replace("-", "+").replace("_", "/")
  options = codec.Base64Options { url: false, padded: standard.ends_with("=") }
  digest = codec.from_base64_exact(standard, options) else fail :bad_hash
  if digest.size != algorithm.digest_size { fail :bad_hash }
  :hash("{algorithm.name}-{codec.base64(digest)}")
}

fn parse_scheme(text: Str) -> Text fails Mistake {
  claim if succeeds { is_unbroken(result) }

  scheme = text.lower_ascii()
  starts_with_letter = scheme.get(0) is some(first) and first.is_letter()
  if not starts_with_letter or not scheme.bytes.all(c => scheme_chars.has(c)) { fail :bad_scheme }
  if scheme == "javascript" { fail :javascript_scheme }
  scheme
}

fn parse_site(word: Str) -> Site fails Mistake {
  claim if succeeds { is_word(site_spelling(result)) }
  claim if succeeds { not is_false_wildcard(:site(result)) }

  (start, after_scheme) = word.cut_text("://")
  has_scheme = after_scheme is not none and not start.has('/')
  scheme: Text? = if has_scheme { parse_scheme(start) } else { none }
  rest = if has_scheme and after_scheme is some(after) { after } else { word }
  (authority, path) = rest.cut('/')
  (host, port_text) = authority.cut(':')
  if not has_scheme and port_text == "*" and is_common_scheme(host.lower_ascii()) {
    fail :star_after_scheme
  }

  Site {
    scheme,
    host: parse_host(host),
    port_rule: if port_text is some(text) { parse_port(text, scheme) } else { :usual },
    path: if path is some(text) { parse_path(text) } else { "" },
  }
}

fn parse_host(text: Str) -> Host fails Mistake {
  claim if succeeds { is_word(host_spelling(result)) }
  claim if succeeds and result is :exactly(host) { host == text.lower_ascii() }

  if text == "*" { return :ending_in("") }
  name = text.trim_prefix("*.").lower_ascii()
  for label in name.trim_suffix(".").split('.') {
    if label.is_empty() or not label.bytes.all(c => label_chars.has(c)) { fail :bad_host }
  }

  proof unbroken_by_parts(name.trim_suffix("."))
  if text.starts_with("*.") { :ending_in(".{name}") } else { :exactly(name) }
}

fn parse_port(text: Str, scheme: Str?) -> PortRule fails Mistake {
  if text == "*" { return :any_port }
  number = u16.of(text.to_u64() else fail :bad_port) else fail :bad_port

  // Port 80 has to stay, because http://host:80 matches https://host:80 too.
  if number == 443 and (scheme == "https" or scheme == "wss") { :usual } else { :numbered(number) }
}

// Takes what follows the first slash.
fn parse_path(text: Str) -> Text fails Mistake {
  claim if succeeds { is_unbroken(result) and not result.has('*') }

  if text.is_empty() { return "" }
  if text.has('*') { fail :star_in_path }
  if text.starts_with("/") { fail :bad_path }
  var path = ""
  for segment in text.split('/') { path.add("/{parse_segment(segment)}") }

  path
}

// A browser decodes a segment before it compares it, so only what has to be escaped stays escaped.
fn parse_segment(text: Str) -> Text fails Mistake {
  claim if succeeds { is_unbroken(result) and not result.has('*') }

  if not text.bytes.all(c => c == '%' or segment_chars.has(c)) { fail :bad_path }
  decoded = text.bytes.percent_decode() else fail :bad_path
  if decoded is ['.'] | ['.', '.'] { fail :bad_path }
  decoded.percent_encode(segment_chars)
}

// Whether `source` has a * that seems to stand for any file, or for all of a scheme. To a browser
// it's part of a file's name, or the port of a host that's named like that scheme.
pub spec fn is_false_wildcard(source: Source) -> Bool {
  :site(site) = source else return false
  is_like_scheme = site.scheme is none
    and site.host is :exactly(name)
    and name is "http" | "https" | "ws" | "wss" | "data" | "blob" | "filesystem" | "mediastream"
  site.path.has('*') or (is_like_scheme and site.port_rule == :any_port)
}

// A browser checks a javascript: link as inline code, so such a source matches nothing.
pub spec fn has_javascript_scheme(source: Source) -> Bool {
  match source {
    :scheme(scheme) => scheme == "javascript"
    :site(site) => site.scheme == "javascript"
    else => false
  }
}

// How the standard's grammar writes `source`.
pub spec fn spelling(source: Source) -> [u8] {
  match source {
    :keyword(keyword) => keyword.word
    :hash(hash) => "'" + hash + "'"
    :star => "*"
    :scheme(scheme) => scheme + ":"
    :site(site) => site_spelling(site)
    :destination(word) => word
    :report_sample => "'report-sample'"
  }
}

spec fn site_spelling(site: Site) -> [u8] {
  start: [u8] = if site.scheme is some(scheme) { scheme + "://" } else { "" }
  host = host_spelling(site.host)
  if start == "" and host == "*" and site.port_rule == :usual and site.path == "" { return "*/" }
  start + host + port_spelling(site.port_rule) + site.path
}

spec fn host_spelling(host: Host) -> [u8] {
  match host {
    :exactly(name) => name
    :ending_in(suffix) => "*" + suffix
  }
}

spec fn port_spelling(rule: PortRule) -> [u8] {
  claim is_unbroken(result)

  match rule {
    :usual => ""
    :numbered(number) => ":" + decimal(number)
    :any_port => ":*"
  }
}

proof fn unbroken_by_parts(name: [u8]) {
  require every label in name.parts('.') { is_unbroken(label) }
  claim is_unbroken(name)
  decreases name.size

  end = name.find_or_end('.')
  if end < name.size { unbroken_by_parts(name[end + 1..]) }
}
