// A test may only take so many steps, so these fail if the work grows with the square of the needs.
import csp { Component }

test "a page of ten thousand cards gets the header of one" {
  card = Component("card", "default-src 'self'; script-src 'nonce'; object-src 'none'")
  expect csp.merge(List.filled(10_000, card)).entries().size == 4
}
