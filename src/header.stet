// Writes a policy as a header's value.
import ./directive { Directive }
import ./lists { Lists }
import ./source { Source, spelling }
import ./syntax {
  are_words, clauses_read_back, is_one_policy, is_unbroken, is_word, joined, read_clauses,
}

pub fn uses_nonce(lists: Lists) -> Bool { lists.any((_, sources) => sources.has(:keyword(:nonce))) }

pub fn write(lists: Lists, token: Str) -> Text {
  claim result == joined(clauses_of(lists, token))

  present = Directive.all.filter(directive => lists.has(directive))
  clauses = present.map(directive => write_clause(directive, lists[directive], token))
  prove clauses == clauses_of(lists, token).map(words => words.join(" "))
  clauses.join("; ")
}

fn write_clause(directive: Directive, sources: [Source], token: Str) -> Text {
  claim result == words_of(directive, sources, token).join(" ")

  if sources.is_empty() { return "{directive.word} 'none'" }
  words = sources.map(source => write_source(source, token))
  "{directive.word} {words.join(" ")}"
}

fn write_source(source: Source, token: Str) -> Text {
  claim result == word_of(source, token)

  if source == :keyword(:nonce) { "'nonce-{token}'" } else { "{source}" }
}

// Whether a browser finds one policy in `header`, with just these directives and sources.
pub spec fn reads_as(header: [u8], lists: Lists, token: [u8]) -> Bool {
  is_one_policy(header) and read_clauses(header) == clauses_of(lists, token)
}

// The words that the header should have for each directive, starting with its name.
pub spec fn clauses_of(lists: Lists, token: [u8]) -> [[[u8]]] {
  present = Directive.all.filter(directive => lists.has(directive))
  present.map(directive => words_of(directive, lists.get(directive) else [], token))
}

spec fn words_of(directive: Directive, sources: [Source], token: [u8]) -> [[u8]] {
  if sources.size == 0 { return [directive.word, "'none'"] }
  [directive.word] + sources.map(source => word_of(source, token))
}

spec fn word_of(source: Source, token: [u8]) -> [u8] {
  if source == :keyword(:nonce) { "'nonce-" + token + "'" } else { spelling(source) }
}

pub spec fn is_writable(lists: Lists) -> Bool {
  lists.has(:default_src) and every _, sources in lists {
    every source in sources { is_word(spelling(source)) }
  }
}

pub proof fn header_reads_back(lists: Lists, token: [u8]) {
  require is_writable(lists), is_unbroken(token)
  claim reads_as(joined(clauses_of(lists, token)), lists, token)

  prove every directive, sources in lists { are_words(words_of(directive, sources, token)) }

  clauses_read_back(clauses_of(lists, token))
}
