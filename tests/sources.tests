// Tries every pair from a small world of sources against the model browser.
import csp { Component, Limits }
import ./browser { Address, url_matches }

const hostless: List<Text> = ["*", "'self'", "http:", "https:", "ws:", "wss:", "data:"]

fn all_sources() -> List<Text> {
  var words = hostless
  for scheme in ["", "http://", "https://", "wss://"] {
    for host in ["*", "*.a.com", "a.com", "x.a.com"] {
      for ending in ["", "/", ":*", ":80", ":443", "/js/", "/js", "/%6As/a"] {
        words.push("{scheme}{host}{ending}")
      }
    }
  }

  words
}

fn all_addresses() -> List<Address> {
  var addresses: List<Address> = [Address { scheme: "data", host: "" }]
  for (scheme, other_port) in [("http", 443), ("https", 80), ("ws", 443), ("wss", 80)] {
    for host in ["a.com", "x.a.com", "xa.com", browser.page_host] {
      addresses.push(Address { scheme, host, number: other_port })
      for path in ["/", "/js", "/js/a", "/json"] { addresses.push(Address { scheme, host, path }) }
    }
  }

  addresses
}

// Whether `word` matches each address, from an http page and then from an https page.
fn matches_of(word: Str, addresses: [Address]) -> List<Bool> {
  ["http", "https"].flat_map(page => addresses.map(address => url_matches(word, address, page)))
}

test "two sources allow the same addresses after merging as before" {
  sources = all_sources()
  addresses = all_addresses()
  var matches = Map<Text, List<Bool>>()
  for word in sources { matches[word] = matches_of(word, addresses) }

  for at, a in sources {
    for b in sources[at..] {
      header = csp.merge([Component("pair", "img-src {a} {b}")]).header()
      written = browser.parse_header(header)["img-src"]
      for word in written {
        _ = matches.get_or_insert_by(word, () => matches_of(word, addresses))
      }

      expect union(written.map(word => matches[word])) == union([matches[a], matches[b]])
    }
  }
}

fn union(rows: [List<Bool>]) -> List<Bool> {
  List.filled_by(rows[0].size, at => rows.any(row => row[at]))
}

// What `word` matches by the standard, and then in a browser where * opens WebSockets and their
// schemes match nothing else. Only a connection gets those without naming their scheme.
fn reach_of(word: Str, directive: Str, addresses: [Address]) -> List<Bool> {
  names_sockets = word.starts_with("ws")
  ["http", "https"].flat_map(page => addresses.flat_map(address => {
    is_socket = address.scheme.starts_with("ws")
    is_match = url_matches(word, address, page)
    if not is_socket { return [is_match, is_match and not names_sockets] }
    if directive != "connect-src" and not names_sockets { return [false, false] }
    [is_match, is_match or word == "*"]
  }))
}

test "a ceiling with no hosts permits a place just if it matches all that the place does" {
  (directive, addresses) = (each("img-src", "connect-src"), all_addresses())
  reaches = Map.of(all_sources(), word => (word, reach_of(word, directive, addresses)))
  var ceilings: List<List<Text>> = [[]]
  for word in hostless { ceilings += ceilings.map(others => others + [word]) }

  for ceiling in ceilings[1..] {
    limits = Limits("{directive} {ceiling.join(" ")}")
    permitted = union(ceiling.map(word => reaches[word]))
    for word, reach in reaches {
      is_merged = csp.merge([Component("part", "{directive} {word}")], limits) succeeds
      expect (ceiling, word, is_merged) == (ceiling, word, union([permitted, reach]) == permitted)
    }
  }
}

// Expects the source to be accepted just if it matches the address that it was meant for.
fn check_source(scheme: Str, host: Str, path: Str) {
  word = if scheme == "" { "{host}{path}" } else { "{scheme}://{host}{path}" }
  meant = Address {
    scheme: if scheme == "" { "https" } else { scheme },
    host: host.replace("*", "x"),
    path: path.replace("*", "x"),
  }

  if meant.is_real() and url_matches(word, meant, "https") {
    expect url_matches("{Component("part", "img-src {word}").needs[0].source}", meant, "https")
  } else {
    expect Component("part", "img-src {word}") fails :source(_, _)
  }
}

test "a host is accepted just if a request can match it" {
  common = ["http", "https", "ws", "wss", "data", "blob", "filesystem", "mediastream"]
  scheme = each("", each(common), "app", "javascript")
  for start in [
    "", "a.", "10.", "10.0.", "10.0.0.", "010.0.0.", "1.2.3.4.", "*.", "*.0.0.", "*.10.0.0.",
  ] {
    for end in ["com", "1a", "0xg", "0", "1", "01", "255", "256", "0x", "0x7f", "1.", "com."] {
      check_source(scheme, start + end, "/")
    }
  }

  check_source(scheme, "*", "/")
}

test "a path is accepted just if a request can match it" {
  pieces = ["", "%", "4", "f", "F", "g", "x/"]
  for a in pieces {
    for b in pieces {
      for c in pieces { check_source("https", "a.com", "/{a}{b}{c}") }
    }
  }
}

// Whoever writes a * in a path means any name there.
test "a path with a * is accepted just if it matches other names" {
  (scheme, host) = (each("", "https", "app"), each("a.com", "*.a.com", "*"))
  pieces = ["", "*", "%2a", "js/", ".js"]
  for a in pieces {
    for b in pieces {
      for c in pieces { check_source(scheme, host, "/{a}{b}{c}") }
    }
  }
}

fn is_accepted(word: Str) -> Bool { Component("part", "img-src {word}") succeeds }

test "a scheme is accepted just if a request can have it" {
  scheme =
    each("https", "wss", "data", "blob", "app", "javascript", "javascripts", "web+javascript")
  is_real = ["", "a.com"].any(host => Address { scheme, host }.is_real())
  for word in ["{scheme}:", "{scheme.upper_ascii()}:"] { expect is_accepted(word) == is_real }
}

test "a name may have :* after it just if it's taken for a host without that" {
  schemes = ["http", "https", "ws", "wss", "data", "blob", "filesystem", "mediastream", "Data"]
  hosts = ["localhost", "ftp", "database", "data.", "data.example", "*.data", "http://data", "*"]
  name = each(each(schemes), each(hosts))
  expect is_accepted("{name}:*{each("", "/", "/js/")}") == is_accepted(name)
}

// Each way to write a byte in a path. The grammar lets only some stand for themselves, and a
// plain * is refused.
fn spellings_of(byte: u8) -> List<Text> {
  hex = Int(byte).hex(2)
  escapes = ["%{hex.lower_ascii()}", "%{hex.upper_ascii()}"]
  is_plain = byte.is_letter() or byte.is_digit() or "/-._~!$&'()+=:@".bytes.has(byte)
  if is_plain { escapes + ["{Char(byte)}"] } else { escapes }
}

test "two spellings of a path become one source just if a browser takes them for the same" {
  ending = each("", "41", "/")
  for code in 0..=255 {
    paths = spellings_of(u8(code)).map(spelling => "/x{spelling}{ending}")
    addresses = paths.map(path => Address { scheme: "https", host: "a.com", path })
    for path in paths {
      header = csp.merge([Component("pair", "img-src a.com{paths[0]} a.com{path}")]).header()
      written = browser.parse_header(header)["img-src"].map(word => matches_of(word, addresses))
      declared = [paths[0], path].map(it => matches_of("a.com{it}", addresses))
      expect (path, written.size) == (path, if declared[0] == declared[1] { 1 } else { 2 })
      expect union(written) == union(declared)
    }
  }
}
