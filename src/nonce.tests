test "sixteen bytes make a token, and fifteen don't" {
  expect Nonce.from_bytes("0123456789abcdef").token == "MDEyMzQ1Njc4OWFiY2RlZg=="
  expect Nonce.from_bytes("0123456789abcde") fails :too_short
}

test "a token from elsewhere is kept as it is" {
  token = each(
    "MDEyMzQ1Njc4OWFiY2RlZg==",
    "MDEyMzQ1Njc4OWFiY2R-_g",
    "0b5e1c1e-6f0c-4c53-9d6b-2f4a8e7d1c90",
  )
  expect Nonce.from_text(token).token == token
}

test "padding doesn't count toward a token's length" {
  expect Nonce.from_text(each("", "MDEyMzQ1Njc4OWFiY2RlZ==")) fails :too_short
}

test "a token can't close its quotes or end the header" {
  tail = each("' 'unsafe-eval", "; script-src *", ",", "\r\nSet-Cookie: a", "\"", "=a", "===", "é")
  expect Nonce.from_text("MDEyMzQ1Njc4OWFiY2RlZg{tail}") fails :not_base64
}

test "a token may use all of either base64 alphabet" (random: [u8; 18]) {
  token = codec.base64(random)
  for text in [token, "+/{token}", "-_{token}"] { expect Nonce.from_text(text).token == text }
}

test "a refused token is told what a nonce needs" {
  expect Nonce.from_text("short") fails BadNonce(error)
    and "{error}" == "a nonce needs at least 16 bytes, or 22 characters of base64"
  expect Nonce.from_text("short!short!short!short!short!") fails BadNonce(error)
    and "{error}" == "a nonce has to be base64"
}
