// Which sources a declaration, a ceiling and `add` accept, and how a header spells them.
import csp { Component, Directive, Invalid, Limits }
import ./helpers { header_of, page_of, report_of }

test "a false wildcard is refused in a declaration, in a ceiling and by add" {
  (name, word) = each(
    (Directive.script_src, "https://cdn.example/*"),
    (Directive.script_src, "https://cdn.example/js/*.js"),
    (Directive.img_src, "data:*"),
    (Directive.img_src, "HTTPS:*"),
    (Directive.connect_src, "wss:*"),
  )

  expect Component("part", "{name.word} {word}") fails :source(word, _)
  expect Limits("{name.word} {word}") fails :source(word, _)
  var part = Component("part", "font-src 'self'")
  expect part.add(name, word) fails :source(word, _)
  expect part.needs == Component("part", "font-src 'self'").needs
}

test "a wildcard for a port or a host is accepted" {
  expect header_of(page_of(["connect-src localhost:* http://data:* https://*.a.example:*"]))
    == "default-src 'none'; connect-src http://data:* https://*.a.example:* localhost:*"
}

test "a real * in a path stays escaped" {
  expect header_of(page_of(["img-src https://a.example/%2a.png"]))
    == "default-src 'none'; img-src https://a.example/%2A.png"
}

test "javascript: is refused in a declaration, in a ceiling and by add" {
  (name, word) = each(
    (Directive.script_src, "javascript:"),
    (Directive.frame_src, "JavaScript:"),
    (Directive.script_src, "javascript://a.example"),
    (Directive.script_src, "javascript:void(0)"),
  )

  message = "\"{word}\" allows nothing, since a javascript: link is inline code, which needs 'unsafe-inline', or its hash with 'unsafe-hashes'"
  expect Component("part", "{name.word} 'self' {word}") fails Invalid(error)
    and "{error}" == message
  expect Limits("{name.word} 'self' {word}") fails Invalid(error) and "{error}" == message
  var part = Component("part", "font-src 'self'")
  expect part.add(name, word) fails Invalid(error) and "{error}" == message
  expect part.needs == Component("part", "font-src 'self'").needs
}

test "a host may be named javascript, and any other scheme is accepted" {
  declaration = each(
    "script-src https://javascript.example",
    "script-src javascript:8080",
    "form-action com.example.app:",
    "img-src example.com:",
  )

  expect header_of(page_of([declaration])) == "default-src 'none'; {declaration}"
}

test "paths that differ only in case are both kept, in a fixed order" {
  expect header_of(page_of([each("img-src a.com/x a.com/X", "img-src a.com/X a.com/x")]))
    == "default-src 'none'; img-src a.com/X a.com/x"
}

test "a folder covers its files, however either is escaped" {
  (folder, file) = ("script-src cdn.example/@shop/", "script-src cdn.example/%40shop/cart.js")
  expect report_of([file], Limits(folder)) == "accepted"
  expect header_of(page_of([folder, file])) == "default-src 'none'; {folder}"
}
