// What one part of a page says that it needs.
import ./directive { Directive }
import ./source { Mistake, Source }

pub data Need { component: Text, directive: Directive, source: Source }

Need is Shown {
  fn text(self) -> Text { "{@directive.word} {@source} ({@component})" }
}

pub type Invalid = directive(Text) | source(Text, Mistake)

Invalid is Shown {
  fn text(self) -> Text {
    match self {
      :directive(word) => "\"{word}\" isn't a directive that lists sources"
      :source(word, mistake) => "\"{word}\" {mistake.advice}"
    }
  }
}

pub type Component { pub readonly name: Text, pub readonly needs: List<Need> }

// Declares needs in the header's own syntax, as in "script-src 'self' 'nonce'; img-src data:". The
// name is for reasons and reports. Pass a source that comes from outside to `add` instead.
pub fn Component.new(name: Str, declaration: Str = "") -> Component fails Invalid {
  var needs = List<Need>()
  for clause in declaration.split(';') {
    words = clause.words().list()
    first = words.first() else continue
    directive = parse_directive(first)

    // A browser reads a directive with no sources as 'none'.
    if words.size == 1 {
      needs.push(Need { component: name, directive, source: :keyword(:nothing) })
    }

    for word in words[1..] {
      needs.push(Need { component: name, directive, source: parse_source(word) })
    }
  }

  Component { name, needs }
}

// Adds exactly one source, so text from a setting or a user can't bring others with it.
pub fn Component.add(edit self, directive: Directive, word: Str) fails Invalid {
  @needs.push(Need { component: @name, directive, source: parse_source(word) })
}

fn parse_directive(word: Str) -> Directive fails Invalid {
  lower = word.lower_ascii()
  Directive.all.first_where(directive => directive.word == lower) else fail :directive(word)
}

fn parse_source(word: Str) -> Source fails Invalid {
  source.parse(word) catch mistake { fail Invalid.source(word, mistake) }
}
