import ./component { Component }
import ./scope { find_scopes }
import /tests/samples { hash }

fn report(a: Str, b: Str) -> Text {
  "{Rejected { problems: find_conflicts(find_scopes([Component("a", a), Component("b", b)])) }}"
}

test "a nonce or a hash cancels 'unsafe-inline', even one that came from the default" {
  expect report("style-src 'unsafe-inline'", "style-src 'nonce' {hash}")
    == "style-src 'unsafe-inline' (a) is canceled for style sheets by style-src 'nonce' (b) and style-src {hash} (b)"
  expect report("default-src 'unsafe-inline'", "script-src 'nonce'")
    == "default-src 'unsafe-inline' (a) is canceled for scripts by script-src 'nonce' (b)"
}

test "'strict-dynamic' cancels each place that scripts come from" {
  expect report("default-src 'self'; script-src a.com", "script-src 'nonce' 'strict-dynamic'")
    == """
      default-src 'self' (a) is canceled for scripts by script-src 'strict-dynamic' (b)
      script-src a.com (a) is canceled for scripts by script-src 'strict-dynamic' (b)
      """
}

test "'none' cancels what is needed of its resources" {
  expect report("default-src 'self'", "object-src 'none'")
    == "default-src 'self' (a) is canceled for objects by object-src 'none' (b)"
  expect report("img-src 'none' data:", "")
    == "img-src data: (a) is canceled for images by img-src 'none' (a)"
  expect report("default-src 'none'", "default-src 'self'")
    == "default-src 'self' (b) is canceled for other resources by default-src 'none' (a)"
}

test "a need that a browser would ignore is reported" {
  need = each(
    "img-src 'nonce'",
    "script-src-elem 'unsafe-eval'",
    "style-src-attr {hash}",
    "script-src 'unsafe-hashes'",
    "frame-ancestors a.com/app",
  )
  expect report(need, "") == "{need} (a) can't allow anything there"
}

test "needs that can be kept apart don't conflict" {
  expect report("style-src 'nonce' {hash}", "style-src-attr 'unsafe-inline'") == ""
  expect report("script-src 'nonce'", "style-src 'unsafe-inline'") == ""
  expect report("script-src 'nonce' 'strict-dynamic'", "worker-src blob:; img-src 'self'") == ""
  expect report("default-src 'none'", "img-src 'self'") == ""
  expect report("default-src 'self'; object-src 'none'", "object-src 'none'") == ""
}
