// Sends headers through Stet's own HTTP server, which adds a second policy of the directives that
// it misses in the first.
import csp { Component }
import markup
import server/auth
import server/http
import server/page
import server/scenarios { anonymous }
import server/verbs { Verbs }
import ./browser { Address, Check, Fetch, allows }
import ./helpers { header_of }
import ./picks as picking { Pick, compatible, try_merge }
import ./samples { directive_count, word_count }

// Serves a page with whichever policy the request holds.
fn main() {
  http.serve("127.0.0.1", 8090, http.Config {}, auth.no_sign_in, http.json_errors, router => {
    router.read("GET /", (_: http.Anyone, request: http.Request) => {
      value = request.header("x-policy") else panic("each request has a policy")
      page.html(200, "<p>Hello</p>").script_policy(http.any_script_policy(value))
    })
  })
}

// Those of `checks` that a browser lets through, on a page that was served with `header`.
fn allowed_once_served(header: Str, checks: [Check]) -> List<Check> {
  reply = anonymous().with_header("x-policy", header).get("/")
  served = reply.header("content-security-policy")
  policies = served.split(',').map(policy => browser.parse_header(policy))
  checks.filter(check => policies.all(policy => allows(policy, check)))
}

test "a viewer gets its objects, though the default gives them too" with scenarios {
  policy =
    csp.merge([Component("layout", "default-src 'self'"), Component("viewer", "object-src 'self'")])

  address = Address { scheme: "https", host: browser.page_host, path: "/invoice.pdf" }
  invoice = Check {
    page_scheme: "https",
    directive: "object-src",
    request: :fetch(Fetch { address }),
  }

  scenarios.run(main, () => {
    expect allowed_once_served(policy.header(), [invoice]) == [invoice]
  })
}

// What the header for `picks` allows and the served page doesn't. The server may restrict objects,
// base URLs and embedding only where no component names their directive.
fn lost_in_serving(picks: [Pick]) -> List<Check> {
  header = header_of(try_merge(picks))
  parsed = browser.parse_header(header)
  wanted = samples.checks.filter(check => {
    is_named = picks.any(pick => pick.directive() == check.directive)
    allows(parsed, check)
      and (is_named or check.directive is not "object-src" | "base-uri" | "frame-ancestors")
  })

  served = allowed_once_served(header, wanted)
  wanted.filter(check => not served.has(check))
}

test "serving takes nothing from a need that repeats the default" with scenarios {
  scenarios.run(main, () => {
    for directive in 0..directive_count {
      for word in 0..word_count {
        picks = [
          Pick { part: :site, place: :default, word },
          Pick { part: :widget, place: :named(directive), word },
        ]

        expect lost_in_serving(compatible(picks)) == []
      }
    }
  })
}

test "serving takes nothing from any page's needs" (drawn: List<Pick>) with scenarios {
  scenarios.run(main, () => { expect lost_in_serving(compatible(drawn)) == [] })
}

test "serving keeps the fallbacks for old browsers, and takes nothing away" with scenarios {
  components = [Component("app", "script-src 'nonce' 'strict-dynamic'")]
  header = header_of(csp.merge(components, fallbacks: true))
  wanted = samples.checks.filter(check => {
    check.directive.starts_with("script") and allows(browser.parse_header(header), check)
  })

  scenarios.run(main, () => {
    reply = anonymous().with_header("x-policy", header).get("/")
    expect reply.header("content-security-policy").cut(',').0 == header
    expect allowed_once_served(header, wanted) == wanted
  })
}
