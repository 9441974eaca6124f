// What 'strict-dynamic' needs beside it, and that it's for scripts alone.
import csp { Component, Limits, Nonce, Rejected }
import ./browser { token }
import ./helpers { header_of, page_of, parts, report_of }
import ./samples { hash, strict_scripts }

test "a page with 'strict-dynamic' has to keep its default from scripts" {
  expect report_of(["default-src 'self'; script-src 'nonce' 'strict-dynamic'"])
    == "default-src 'self' (part) is canceled for scripts by script-src 'strict-dynamic' (part)"
  expect header_of(page_of([
    "default-src 'self'; script-src 'none'; script-src-elem 'nonce' 'strict-dynamic'; worker-src 'self'",
  ])) == "default-src 'self'; script-src-elem 'nonce-{token}' 'strict-dynamic'"
}

const strict_page = Component(
  "app",
  "default-src 'self'; script-src 'none'; script-src-elem 'nonce' 'strict-dynamic'; worker-src 'self'",
)

test "a page that keeps its default from scripts gets fallbacks only in script-src-elem" {
  expect header_of(csp.merge([strict_page], fallbacks: true))
    == "default-src 'self'; script-src-elem 'nonce-{token}' 'strict-dynamic' https: 'unsafe-inline'"
}

test "a page that keeps its default from scripts can't have WebAssembly" {
  codec = Component("codec", "script-src 'wasm-unsafe-eval'")
  expect csp.merge([strict_page, codec]) fails Rejected(rejected)
    and "{rejected}"
      == "script-src 'wasm-unsafe-eval' (codec) is canceled for eval by script-src 'none' (app)"
}

test "a map's workers get its places, and not the app's 'strict-dynamic'" {
  components = [Component("app", strict_scripts), Component("map", "worker-src blob:")]
  expect csp.merge(components, Limits(each("", "worker-src blob:"))).header(Nonce.from_text(token))
    == "default-src 'none'; script-src 'nonce-{token}' 'strict-dynamic'; worker-src blob:"
}

test "workers can't defer to 'strict-dynamic', so closing them is no conflict" {
  expected = "default-src 'none'; script-src 'nonce-{token}' 'strict-dynamic'; child-src 'none'"
  expect header_of(page_of([strict_scripts])) == expected
  expect header_of(page_of([strict_scripts, each("worker-src 'none'", "child-src 'none'")]))
    == expected
}

test "'strict-dynamic' has no effect if it's only for workers" {
  declaration = each(
    "worker-src 'strict-dynamic'",
    "child-src 'strict-dynamic'",
    "script-src 'strict-dynamic'; script-src-elem 'none'",
  )

  expect csp.merge(parts([declaration])) fails Rejected { problems: [:no_effect(_)] }
}

const loader = Component("loader", "script-src 'strict-dynamic'")

test "'strict-dynamic' has no effect unless scripts get a nonce or a hash" {
  other =
    Component("other", each("", "style-src 'nonce'", "script-src-attr 'unsafe-hashes' {hash}"))
  expect csp.merge([loader, other], fallbacks: each(false, true)) fails Rejected(rejected)
    and "{rejected}" == "script-src 'strict-dynamic' (loader) can't allow anything there"
}

test "any component may give scripts the nonce or hash that 'strict-dynamic' needs" {
  expect csp.merge([loader, Component("app", "script-src 'nonce'")]).header(Nonce.from_text(token))
    == "default-src 'none'; script-src 'nonce-{token}' 'strict-dynamic'; child-src 'none'"
  expect csp.merge([loader, Component("app", "script-src-elem {hash}")]).header()
    == "default-src 'none'; script-src-elem {hash} 'strict-dynamic'"
}

test "a 'strict-dynamic' that has no effect is still told of its conflicts" {
  no_effect = "script-src 'strict-dynamic' (part) can't allow anything there"
  expect report_of(["script-src 'strict-dynamic' 'self'"])
    == "{no_effect}\nscript-src 'self' (part) is canceled for scripts by script-src 'strict-dynamic' (part)"
  expect report_of(["script-src 'strict-dynamic'", "script-src 'none'"])
    == "{no_effect}\nscript-src 'strict-dynamic' (part) is canceled for scripts by script-src 'none' (part)"
}
