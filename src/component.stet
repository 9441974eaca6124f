// What one part of a page says that it needs.
import ./directive { Directive }
import ./source { Mistake, Source, has_javascript_scheme, is_false_wildcard, spelling }
import ./syntax { is_word }

pub data Need { component: Text, directive: Directive, source: Source }

Need is Shown {
  fn text(self) -> Text { "{@directive.word} {@source} ({@component})" }
}

pub type Invalid = directive(Text) | source(Text, Mistake) | address(Text) | group(Text)

Invalid is Shown {
  fn text(self) -> Text {
    match self {
      :directive(word) => "\"{word}\" isn't a directive that lists sources"
      :source(word, mistake) => "\"{word}\" {mistake.advice}"
      :address(address) =>
        "\"{address}\" isn't a report address, such as /csp or https://logs.example/csp"
      :group(group) =>
        "\"{group}\" isn't a group's name, which has a-z, 0-9, - and _, and starts with a letter"
    }
  }
}

// Directives of this or an earlier standard that a component can't declare.
const other_directives: List<Text> = [
  "block-all-mixed-content",
  "fenced-frame-src",
  "navigate-to",
  "plugin-types",
  "prefetch-src",
  "report-to",
  "report-uri",
  "require-trusted-types-for",
  "sandbox",
  "trusted-types",
  "upgrade-insecure-requests",
  "webrtc",
]

pub type Component { pub readonly name: Text, pub readonly needs: List<Need> }
  claim every need in @needs { need.component == @name and is_word(spelling(need.source)) }
  claim every need in @needs { not is_false_wildcard(need.source) }
  claim every need in @needs { not has_javascript_scheme(need.source) }
  claim every need in @needs {
    not need.directive.is_for_reports() and not need.source.is_for_reports()
  }

// Declares needs in the header's own syntax, as in "script-src 'self' 'nonce'; img-src data:". The
// name is for reasons and reports. Pass a source that comes from outside to `add` instead.
pub fn Component.new(name: Str, declaration: Str = "") -> Component fails Invalid {
  var needs = List<Need>()
  for clause in declaration.split(';') {
    words = clause.words().list()
    first = words.first() else continue
    directive = find_directive(first) else fail :directive(first)

    // A browser reads a directive with no sources as 'none'.
    if words.size == 1 {
      needs.push(Need { component: name, directive, source: :keyword(:nothing) })
    }

    for word in words[1..] {
      needs.push(Need { component: name, directive, source: parse_source(word) })
    }
  }

  Component { name, needs }
}

// Adds exactly one source, so text from a setting or a user can't bring others with it.
pub fn Component.add(edit self, directive: Directive, word: Str) fails Invalid {
  claim if fails { @needs == old @needs }
  claim if succeeds {
    @needs == old @needs + [Need { component: @name, directive, source: source.parse(word) }]
  }

  if directive.is_for_reports() { fail :directive(directive.word) }
  @needs.push(Need { component: @name, directive, source: parse_source(word) })
}

fn find_directive(word: Str) -> Directive? {
  lower = word.lower_ascii()
  Directive.all.first_where(directive => directive.word == lower and not directive.is_for_reports())
}

fn parse_source(word: Str) -> Source fails Invalid {
  // Taken for a host, a directive would hand its own sources to the one before it.
  name = word.trim_suffix(":").lower_ascii()
  if find_directive(name) is not none or other_directives.has(name) {
    fail Invalid.source(word, :missing_semicolon)
  }

  source.parse(word) catch mistake { fail Invalid.source(word, mistake) }
}
