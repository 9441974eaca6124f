// Why splitting a header gives back the words that were joined.
part of syntax

pub proof fn clauses_read_back(clauses: [[[u8]]]) {
  require clauses.size > 0, every words in clauses { are_words(words) }
  claim read_clauses(joined(clauses)) == clauses
  claim is_one_policy(joined(clauses))
  decreases clauses.size

  (start, last) = (clauses[..clauses.size - 1], clauses[clauses.size - 1])
  text = last.join(" ")
  words_read_back(last)
  if clauses.size == 1 {
    parts_one(text, ';')
  } else {
    clauses_read_back(start)
    prove clauses.map(words => words.join(" "))[..clauses.size - 1]
      == start.map(words => words.join(" "))
    prove joined(clauses) == joined(start) + ";" + (" " + text)
    parts_join(joined(start), ';', " " + text)
    prove joined(clauses).parts(';') == joined(start).parts(';') + [" " + text]
    prove read_clauses(joined(clauses)) == read_clauses(joined(start)) + [last]
  }
}

proof fn words_read_back(words: [[u8]]) {
  require are_words(words)
  claim words.join(" ").word_list() == words
  claim is_one_policy(words.join(" ")) and not words.join(" ").has(';')
  decreases words.size

  if words.size > 0 {
    (start, last) = (words[..words.size - 1], words[words.size - 1])
    prove last.word_list() == [last]
    words_read_back(start)
  }
}
