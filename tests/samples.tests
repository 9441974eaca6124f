// A few sources of each kind, and the requests that tell them apart.
import ./browser { Address, Check, Fetch, Inline, Request }

pub const empty_digest = "47DEQpj8HBSa+/TImW+5JCeuQeRkm5NMpJWZG3hSuFU="
pub const hash = "'sha256-{empty_digest}'"
const handler_hash = "'sha256-ypeBEsobvcr6wjGzmiPcTaeG7/gUfE5yuYB3ha/uSLs='"

// The usual strict declaration.
pub const strict_scripts = "script-src 'nonce' 'strict-dynamic'"

pub const words: List<Text> = [
  "'none'",
  "'self'",
  "'nonce'",
  "'unsafe-inline'",
  "'strict-dynamic'",
  "'unsafe-eval'",
  "'wasm-unsafe-eval'",
  hash,
  "'unsafe-hashes'",
  handler_hash,
  "*",
  "https:",
  "data:",
  "*.a.com",
  "https://x.a.com",
  "https://x.a.com/js/",
  "b.com",
]

pub const word_count = words.size
pub const directive_count = browser.directives.size

pub type WordIndex = Int where 0 <= it < word_count
pub type DirectiveIndex = Int where 0 <= it < directive_count

pub fn index_of(word: Str) -> WordIndex { words.find(word) else panic("it's one of the words") }

// Whether `wide` is `narrow`, or another of `words` that may take its place.
pub table is_as_wide(wide: Str, narrow: Str) -> Bool {
  "'unsafe-eval'"              | "'wasm-unsafe-eval'"             => true
  "*"                          | "https:" or "*.a.com" or "b.com" => true
  "*" or "https:" or "*.a.com" | "https://x.a.com" or "https://x.a.com/js/" => true
  "https://x.a.com"            | "https://x.a.com/js/"            => true
  _                            | _                                => wide == narrow
}

pub const sent_nonce = "'nonce-{browser.token}'"

// What a browser is sent for a declared word.
pub fn as_sent(word: Str) -> Text { word.replace("'nonce'", sent_nonce) }

// Enough requests to tell any two of `words` apart, under each directive that a request can have.
fn all_checks() -> List<Check> {
  addresses = [
    Address { scheme: "https", host: browser.page_host },
    Address { scheme: "http", host: browser.page_host },
    Address { scheme: "wss", host: browser.page_host },
    Address { scheme: "https", host: "x.a.com", path: "/js/a" },
    Address { scheme: "https", host: "x.a.com" },
    Address { scheme: "http", host: "y.a.com" },
    Address { scheme: "http", host: "b.com" },
    Address { scheme: "https", host: "c.com" },
    Address { scheme: "http", host: "c.com" },
    Address { scheme: "data", host: "" },
  ]

  unlisted = Address { scheme: "ftp", host: "c.com" }
  fetches: List<Request> = addresses.map(address => Request.fetch(Fetch { address })) + [
    :fetch(Fetch { address: unlisted, has_nonce: true }),
    :fetch(Fetch { address: unlisted, is_from_script: true }),
  ]
  known = [hash, handler_hash].map(it => Request.fetch(Fetch { address: unlisted, integrity: it }))
  inlines: List<Request> = [hash, handler_hash, "unknown"].map(it => Request.inline_code(Inline {
    hash: it,
  })) + [:inline_code(Inline { hash: "unknown", has_nonce: true })]

  browser.directives.flat_map(directive => {
    requests: List<Request> = match directive {
      "style-src" | "child-src" => []
      "script-src" => [:eval, :wasm]
      "script-src-attr" | "style-src-attr" => inlines
      "script-src-elem" => inlines + fetches + known + [:link(hash), :link(handler_hash)]
      "style-src-elem" => inlines + fetches + known
      else => fetches
    }

    requests.map(request => Check { page_scheme: "http", directive, request })
  })
}

pub const checks = all_checks()
