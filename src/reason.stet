// Says why each entry of a policy is there.
import ./component { Need }
import ./cover { covers }
import ./directive { Directive, Resource }
import ./lists { Lists, governed_by }
import ./scope { Scope }
import ./source { Source }

// - `declared`: the need names this directive and this source.
// - `inherited`: it names a broader directive, and would have been lost if this one lacked it.
// - `relied_on`: it names a more specific directive, which could be left out in favor of this one.
// - `covers`: it names a narrower source, which this one takes the place of.
// - `unneeded`: the entry is 'none', because no component asked for anything here.
pub type Reason = declared(Need) | inherited(Need) | relied_on(Need) | covers(Need) | unneeded

// One source of one directive, with at least one reason. It never holds a nonce's token, so it's
// safe to log.
pub data Entry { directive: Directive, source: Source, reasons: List<Reason> }

Reason is Shown {
  fn text(self) -> Text {
    match self {
      :declared(need) => "declared by {need.component}"
      :inherited(need) => "kept from {need}"
      :relied_on(need) => "stands in for {need}"
      :covers(need) => "covers {need}"
      :unneeded => "nothing is needed here"
    }
  }
}

Entry is Shown {
  fn text(self) -> Text {
    "{@directive.word} {@source} - {@reasons.map(reason => "{reason}").join("; ")}"
  }
}

// Returns the entries in the header's order. `scopes` are those that `lists` was made from.
pub fn explain(lists: Lists, scopes: [Scope]) -> List<Entry> {
  var entries = List<Entry>()
  for directive in Directive.all {
    sources = lists.get(directive) else continue
    needs = needs_for(governed_by(lists, directive), scopes)
    if sources.is_empty() {
      entries.push(entry_for(directive, :keyword(:nothing), needs))
    }

    for source in sources { entries.push(entry_for(directive, source, needs)) }
  }

  entries
}

fn needs_for(resources: [Resource], scopes: [Scope]) -> List<Need> {
  scopes.filter(scope => scope.resources.any(it => resources.has(it))).map(scope => scope.need)
}

fn entry_for(directive: Directive, source: Source, needs: [Need]) -> Entry {
  served = needs.filter(need => covers(source, need.source))
  var reasons = served.map(need => reason_for(directive, source, need))
  if reasons.is_empty() and source == :keyword(:nothing) { reasons.push(:unneeded) }
  Entry { directive, source, reasons }
}

fn reason_for(directive: Directive, source: Source, need: Need) -> Reason {
  if need.source != source { return :covers(need) }
  if need.directive == directive { return :declared(need) }
  if Int(need.directive) < Int(directive) { :inherited(need) } else { :relied_on(need) }
}
