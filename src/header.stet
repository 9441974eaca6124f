// Writes a policy as a header's value.
import ./directive { Directive }
import ./lists { Lists }
import ./source { Source }

pub fn uses_nonce(lists: Lists) -> Bool { lists.any((_, sources) => sources.has(:keyword(:nonce))) }

pub fn write(lists: Lists, token: Str) -> Text {
  clauses = Directive.all.filter_map(directive => {
    sources = try lists.get(directive)
    "{directive.word} {write_sources(sources, token)}"
  })

  clauses.join("; ")
}

fn write_sources(sources: [Source], token: Str) -> Text {
  if sources.is_empty() { return "'none'" }
  sources.map(it => if it == :keyword(:nonce) { "'nonce-{token}'" } else { "{it}" }).join(" ")
}
