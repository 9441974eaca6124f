// How a browser divides a header's text. The claims are stated in these terms, and none of this is
// compiled.

// Whether `text` has nothing that would end a source, a directive, a policy or the header itself.
pub spec fn is_unbroken(text: [u8]) -> Bool {
  every c in text { '!' <= c <= '~' and c != ';' and c != ',' }
}

pub spec fn is_word(text: [u8]) -> Bool { text.size > 0 and is_unbroken(text) }
