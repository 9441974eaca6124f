// Sends a trial through Stet's own HTTP server, in the way that README.md shows.
import csp { Header, Nonce, Reporting }
import markup
import server/auth
import server/http
import server/page
import server/scenarios { Reply, anonymous }
import server/verbs { Verbs }
import ./browser { token }
import ./helpers { policy_of }

fn with_policies(take response: http.Response, headers: [Header]) -> http.Response {
  var sent = response
  for header in headers {
    if header.name == csp.header_name {
      sent.set_script_policy(http.any_script_policy(header.value))
    } else {
      sent.set_header(http.HeaderToSet.of(header.name), header.value)
    }
  }

  sent
}

// Its groups are named like directives that the server looks for.
fn headers_for(enforced: Str?, trial: Str) -> List<Header> {
  on_trial = policy_of(trial, reporting: Reporting("/try;base-uri", "base-uri", samples: true))
  nonce = Nonce.from_text(token)
  declaration = enforced else return csp.headers(trial: on_trial, nonce: nonce)
  csp.headers(policy_of(declaration, reporting: Reporting("/live", "object-src")), on_trial, nonce)
}

fn headers_asked_by(request: http.Request) -> List<Header> {
  trial = request.header("x-trial") else panic("each request has a trial")
  headers_for(request.header("x-enforced"), trial) catch error { panic("{error}") }
}

// Serves a page with whichever declarations the request holds.
fn main() {
  http.serve("127.0.0.1", 8090, http.Config {}, auth.no_sign_in, http.json_errors, router => {
    router.read("GET /", (_: http.Anyone, request: http.Request) => {
      with_policies(page.html(200, "<p>Hello</p>"), headers_asked_by(request))
    })

    router.read("GET /own", (_: http.Anyone, request: http.Request) => {
      var own = page.html(200, "<p>Hello</p>")
      own.set_header("content-security-policy", "upgrade-insecure-requests")
      own.set_header("reporting-endpoints", `coop="/coop"`)
      with_policies(own, headers_asked_by(request))
    })
  })
}

// This names each directive that the server has a default for.
const wide_trial =
  "script-src 'nonce' https: 'unsafe-eval'; object-src *; base-uri *; frame-ancestors *"

const server_defaults = "object-src 'none'; base-uri 'none'; frame-ancestors 'self'"

fn is_sent_as_given(reply: Reply, headers: [Header]) -> Bool {
  headers.all(header => reply.header(header.name.lower_ascii()) == header.value)
}

test "with a trial alone, the server enforces its own policy, which has no address" with scenarios {
  scenarios.run(main, () => {
    reply = anonymous().with_header("x-trial", wide_trial).get("/")
    expect is_sent_as_given(reply, headers_for(none, wide_trial))
    expect reply.header("content-security-policy")
      == "script-src 'self' 'wasm-unsafe-eval'; {server_defaults}"
  })
}

test "what the server adds to an enforced policy has no address either" with scenarios {
  enforced = "default-src 'self'; script-src 'nonce'"
  headers = headers_for(enforced, wide_trial)
  scenarios.run(main, () => {
    reply =
      anonymous().with_header("x-enforced", enforced).with_header("x-trial", wide_trial).get("/")
    expect is_sent_as_given(reply, headers[1..])

    // The comma starts a second policy.
    expect reply.header("content-security-policy") == "{headers[0].value}, {server_defaults}"
  })
}

test "with_policies replaces a response's own policy and Reporting-Endpoints" with scenarios {
  headers = headers_for("img-src 'self'", wide_trial)
  scenarios.run(main, () => {
    reply = anonymous()
      .with_header("x-enforced", "img-src 'self'")
      .with_header("x-trial", wide_trial)
      .get("/own")
    expect is_sent_as_given(reply, headers[1..])
    expect reply.header("content-security-policy") == "{headers[0].value}, {server_defaults}"
  })
}
