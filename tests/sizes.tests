// What counts toward max_bytes, and when it's checked.
import csp { Component, HeaderError, Limits, Nonce, Oversize, Rejected }
import ./browser { token }
import ./helpers { parts, policy_of, report_of }

test "the size limit is on the compacted header, and is reported with the other problems" {
  expect report_of(["default-src *; img-src a.com"], Limits(max_bytes: 13)) == "accepted"
  expect report_of(["default-src *"], Limits("img-src 'self'", max_bytes: 12)) == """
    default-src * (part) is over the limit for images
    the header needs 13 bytes, and max_bytes is 12
    """
}

test "the nonce counts toward the size" {
  components = parts(["default-src 'nonce'"])
  expect csp.merge(components, Limits(max_bytes: 41)) fails Rejected { problems: [:too_long(_)] }
  policy = csp.merge(components, Limits(max_bytes: 42))
  expect policy.header(Nonce.from_text(token[..22])).size == 42
  expect policy.header(Nonce.from_text(token[..23])) fails :too_long(Oversize {
    bytes: 43,
    max_bytes: 42,
  })
}

test "a policy that only just fits fails with a nonce of 16 bytes, and says why" {
  policy = policy_of("script-src 'nonce'", Limits(max_bytes: 61))
  expect policy.header(Nonce.from_bytes("0123456789abcdef")) fails HeaderError(error)
    and "{error}" == "the header needs 63 bytes, and max_bytes is 61"
  expect policy.header() fails HeaderError(error)
    and "{error}" == "a component needs a nonce, and none was given"
}

test "needs that cancel each other give a rejected header the same size with fallbacks as without" {
  a = Component("a", "style-src 'nonce' 'unsafe-inline'; style-src-elem https://fonts.example")
  expect csp.merge([a], Limits(max_bytes: 20), fallbacks: each(false, true)) fails Rejected(
    rejected
  ) and "{rejected}" == """
    style-src 'unsafe-inline' (a) is canceled for style sheets by style-src 'nonce' (a)
    the header needs 153 bytes, and max_bytes is 20
    """
}
