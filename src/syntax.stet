// How a browser divides a header's text. The claims are stated in these terms, and none of this is
// compiled.

part proofs/syntax

// Whether `text` has nothing that would end a source, a directive, a policy or the header itself.
pub spec fn is_unbroken(text: [u8]) -> Bool {
  every c in text { '!' <= c <= '~' and c != ';' and c != ',' }
}

pub spec fn is_word(text: [u8]) -> Bool { text.size > 0 and is_unbroken(text) }

// Whether `header` has no line break, and no comma, which would start a second policy.
pub spec fn is_one_policy(header: [u8]) -> Bool {
  every c in header { ' ' <= c <= '~' and c != ',' }
}

// The words of each directive, starting with its name.
pub spec fn read_clauses(header: [u8]) -> [[[u8]]] {
  header.parts(';').map(clause => clause.word_list())
}

// The text of a header with these words.
pub spec fn joined(clauses: [[[u8]]]) -> [u8] { clauses.map(words => words.join(" ")).join("; ") }

pub spec fn are_words(words: [[u8]]) -> Bool {
  every word in words { is_word(word) }
}
