// What counts toward max_bytes, and when it's checked.
import csp { Limits, Nonce, Oversize, Rejected }
import ./browser { token }
import ./helpers { parts, report_of }

test "the size limit is on the compacted header, and is reported with the other problems" {
  expect report_of(["default-src *; img-src a.com"], Limits(max_bytes: 13)) == "accepted"
  expect report_of(["default-src *"], Limits("img-src 'self'", max_bytes: 12)) == """
    default-src * (part) is over the limit for images
    the header needs 13 bytes, and max_bytes is 12
    """
}

test "the nonce counts toward the size" {
  components = parts(["default-src 'nonce'"])
  expect csp.merge(components, Limits(max_bytes: 41)) fails Rejected { problems: [:too_long(_)] }
  policy = csp.merge(components, Limits(max_bytes: 42))
  expect policy.header(Nonce.from_text(token[..22])).size == 42
  expect policy.header(Nonce.from_text(token[..23])) fails :too_long(Oversize {
    bytes: 43,
    max_bytes: 42,
  })
}
