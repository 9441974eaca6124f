// The one-time token that lets a response's own scripts and styles run.
import codec

// CSP asks for at least 128 bits, since a token that can be guessed lets injected scripts run.
const min_bytes = 16

// How many characters `min_bytes` takes in base64.
pub const min_size = 22

const base64_chars =
  ascii_set_where(c => c is 'A'..='Z' | 'a'..='z' | '0'..='9' | '+' | '/' | '-' | '_')

// A Nonce can't be copied and a header uses it up, so one can't be used twice by accident.
pub unique type Nonce { pub readonly token: Text }
  claim is_token(@token)

pub type BadNonce = too_short | not_base64

BadNonce is Shown {
  fn text(self) -> Text {
    match self {
      :too_short => "a nonce needs at least {min_bytes} bytes, or {min_size} characters of base64"
      :not_base64 => "a nonce has to be base64"
    }
  }
}

// Makes a token from fresh random bytes, such as `Random.bytes(16)`.
pub fn Nonce.from_bytes(random: [u8]) -> Nonce fails BadNonce {
  claim fails == (random.size < 16)
  claim if succeeds { result.token == codec.base64(random) }

  if random.size < min_bytes { fail :too_short }
  Nonce { token: codec.base64(random) }
}

// Takes a token that was made elsewhere. Hex and UUIDs use base64's characters, so they will do.
pub fn Nonce.from_text(token: Str) -> Nonce fails BadNonce {
  claim if succeeds { result.token == token }

  digits = token.trim_suffix("=").trim_suffix("=")
  if not digits.bytes.all(c => base64_chars.has(c)) { fail :not_base64 }
  if digits.size < min_size { fail :too_short }
  Nonce { token }
}

// Whether `text` can hold 128 bits, and can't get out of its quotes in a header or in HTML.
pub spec fn is_token(text: [u8]) -> Bool {
  text.size >= 22 and every c in text {
    c.is_letter() or c.is_digit() or c is '+' | '/' | '-' | '_' | '='
  }
}
