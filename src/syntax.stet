// How a browser divides a header's text. The claims are stated in these terms, and none of this is
// compiled.

// Whether `text` has nothing that would end a source, a directive, a policy or the header itself.
pub spec fn is_unbroken(text: [u8]) -> Bool {
  every c in text { '!' <= c <= '~' and c != ';' and c != ',' }
}

pub spec fn is_word(text: [u8]) -> Bool { text.size > 0 and is_unbroken(text) }

// Whether `header` has no line break, and no comma, which would start a second policy.
pub spec fn is_one_policy(header: [u8]) -> Bool {
  every c in header { ' ' <= c <= '~' and c != ',' }
}

// The words of each directive, starting with its name.
pub spec fn read_clauses(header: [u8]) -> [[[u8]]] {
  header.parts(';').map(clause => clause.word_list())
}

pub spec fn joined(clauses: [[[u8]]]) -> [u8] { clauses.map(words => words.join(" ")).join("; ") }

pub spec fn are_words(words: [[u8]]) -> Bool {
  every word in words { is_word(word) }
}

pub proof fn clauses_read_back(clauses: [[[u8]]]) {
  require clauses.size > 0, every words in clauses { are_words(words) }
  claim read_clauses(joined(clauses)) == clauses
  claim is_one_policy(joined(clauses))
  decreases clauses.size

  (start, last) = (clauses[..clauses.size - 1], clauses[clauses.size - 1])
  text = last.join(" ")
  words_read_back(last)
  if clauses.size == 1 {
    parts_one(text, ';')
  } else {
    clauses_read_back(start)
    prove clauses.map(words => words.join(" "))[..clauses.size - 1]
      == start.map(words => words.join(" "))
    prove joined(clauses) == joined(start) + ";" + (" " + text)
    parts_join(joined(start), ';', " " + text)
    prove joined(clauses).parts(';') == joined(start).parts(';') + [" " + text]
    prove read_clauses(joined(clauses)) == read_clauses(joined(start)) + [last]
  }
}

proof fn words_read_back(words: [[u8]]) {
  require are_words(words)
  claim words.join(" ").word_list() == words
  claim is_one_policy(words.join(" ")) and not words.join(" ").has(';')
  decreases words.size

  if words.size > 0 {
    (start, last) = (words[..words.size - 1], words[words.size - 1])
    prove last.word_list() == [last]
    words_read_back(start)
  }
}
