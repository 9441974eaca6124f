// Says why each entry of a policy is there.
import ./additions { additions_to, is_extended }
import ./component { Need }
import ./cover { covers }
import ./directive { Directive, Resource, defers_to }
import ./draft { Draft }
import ./fallback { fallbacks_for }
import ./lists { Lists, governor, list_for }
import ./meaning { Request, admits, is_tried_before }
import ./older { is_sought_by_older }
import ./repeats { without_repeats }
import ./reporting { Reporting, report_word_for }
import ./scope { Scope }
import ./source { Source }

part proofs/reason

// - `declared`: the need names this directive and this source.
// - `inherited`: it names a broader directive, and would have been lost if this one lacked it.
// - `relied_on`: it names a more specific directive, which could be left out in favor of this one.
// - `covers`: it names a narrower source, which this one takes the place of.
// - `unneeded`: the entry is 'none', because no component asked for anything here.
// - `reporting`: the application asked for reports, and the entry allows nothing.
// - `fallback`: the application asked for fallbacks, and only an old browser heeds the entry.
pub type Reason =
  | declared(Need)
  | inherited(Need)
  | relied_on(Need)
  | covers(Need)
  | unneeded
  | reporting
  | fallback

// One source of one directive, with at least one reason. It never holds a nonce's token, so it's
// safe to log.
pub data Entry { directive: Directive, source: Source, reasons: List<Reason> }

Reason is Shown {
  fn text(self) -> Text {
    match self {
      :declared(need) => "declared by {need.component}"
      :inherited(need) => "kept from {need}"
      :relied_on(need) => "stands in for {need}"
      :covers(need) => "covers {need}"
      :unneeded => "nothing is needed here"
      :reporting => "set by the application"
      :fallback => "fallback for old browsers"
    }
  }
}

Entry is Shown {
  fn text(self) -> Text {
    "{@directive.word} {@source} - {@reasons.map(reason => "{reason}").join("; ")}"
  }
}

// Returns an entry for each word of `written`, in its order. `draft` was made from `scopes`.
pub fn explain(
  written: Lists,
  draft: Draft,
  scopes: [Scope],
  reporting: Reporting?,
  fallbacks: Bool,
) -> List<Entry> {
  proved require is_made_from(draft, scopes)
  proved require is_extended(written, draft.lists, reporting, fallbacks)
  claim every entry in result {
    is_justified(entry, draft, scopes)
      or is_fallback(entry, draft.lists, fallbacks)
      or is_report_word(entry, draft.lists, reporting)
  }

  claim every entry in result { entry.reasons.all_distinct(it => it) }
  claim every directive: Directive { has_entries_for(result, directive, written) }

  var entries = List<Entry>()
  for at, directive in Directive.all {
    invariant every it: Directive { Int(it) >= at or has_entries_for(entries, it, written) }

    entries.append(entries_of(directive, written, draft, scopes, reporting, fallbacks))
  }

  entries
}

fn entries_of(
  directive: Directive,
  written: Lists,
  draft: Draft,
  scopes: [Scope],
  reporting: Reporting?,
  fallbacks: Bool,
) -> List<Entry> {
  proved require is_made_from(draft, scopes)
  proved require is_extended(written, draft.lists, reporting, fallbacks)
  claim every entry in result {
    is_justified(entry, draft, scopes)
      or is_fallback(entry, draft.lists, fallbacks)
      or is_report_word(entry, draft.lists, reporting)
  }

  claim every entry in result { entry.reasons.all_distinct(it => it) }
  claim has_entries_for(result, directive, written)

  words = written.get(directive) else return []
  additions = additions_to(directive, draft.lists, reporting, fallbacks)
  needs = needs_for(directive, draft, scopes)
  var entries = words.map(source => if additions.has(source) {
    entry_for_addition(directive, source)
  } else {
    entry_for(directive, source, needs)
  })

  if words.is_empty() {
    entries.push(entry_for(directive, :keyword(:nothing), needs))
  }

  prove every source in words {
    additions.has(source) or is_written(directive, source, draft.lists)
  }

  prove words.size > 0 or is_written(directive, :keyword(:nothing), draft.lists)
  prove every entry in entries {
    if not additions.has(entry.source) { is_justified(entry, draft, scopes) }
  } by {
    if not additions.has(entry.source) { reasons_are_true(entry, needs, draft, scopes) }
  }

  entries
}

fn entry_for_addition(directive: Directive, source: Source) -> Entry {
  reason: Reason = if source.is_for_reports() { :reporting } else { :fallback }
  Entry { directive, source, reasons: [reason] }
}

// Returns the needs that a browser looks for in `directive`.
fn needs_for(directive: Directive, draft: Draft, scopes: [Scope]) -> List<Need> {
  claim are_needs_for(result, directive, draft, scopes)

  lookups = draft.lookups_in(directive)
  if lookups.is_empty() { return [] }
  scopes.filter(scope => lookups.any(lookup => lookup.seeks(scope))).map(scope => scope.need)
}

fn entry_for(directive: Directive, source: Source, needs: [Need]) -> Entry {
  claim result.directive == directive and result.source == source
  claim accounts_for(result, needs)
  claim result.reasons.all_distinct(it => it)

  covered = needs.filter(need => covers(source, need.source))
  var reasons = without_repeats(covered.map(need => reason_for(directive, source, need)))
  if reasons.is_empty() and source == :keyword(:nothing) { reasons.push(:unneeded) }
  Entry { directive, source, reasons }
}

fn reason_for(directive: Directive, source: Source, need: Need) -> Reason {
  if need.source != source { return :covers(need) }
  if need.directive == directive { return :declared(need) }
  if Int(need.directive) < Int(directive) { :inherited(need) } else { :relied_on(need) }
}

// Whether `entry` is in the header and has a reason, and all of its reasons are true.
pub spec fn is_justified(entry: Entry, draft: Draft, scopes: [Scope]) -> Bool {
  is_written(entry.directive, entry.source, draft.lists)
    and entry.reasons.size > 0
    and every reason in entry.reasons { is_true_of(reason, entry, draft, scopes) }
}

// Whether `entry` is one of its directive's fallbacks for old browsers, and says just that.
pub spec fn is_fallback(entry: Entry, lists: Lists, fallbacks: Bool) -> Bool {
  fallbacks_for(entry.directive, lists, fallbacks).has(entry.source)
    and entry.reasons is [:fallback]
}

// Whether `entry` is what `reporting` adds to its directive, and says just that.
pub spec fn is_report_word(entry: Entry, lists: Lists, reporting: Reporting?) -> Bool {
  report_word_for(entry.directive, lists, reporting) == entry.source
    and entry.reasons is [:reporting]
}

pub spec fn has_entries_for(entries: [Entry], directive: Directive, lists: Lists) -> Bool {
  every source: Source {
    if is_written(directive, source, lists) {
      any entry in entries { entry.directive == directive and entry.source == source }
    }
  }
}

spec fn is_written(directive: Directive, source: Source, lists: Lists) -> Bool {
  sources = lists.get(directive) else return false
  if sources.size == 0 { source == :keyword(:nothing) } else { sources.has(source) }
}

spec fn is_true_of(reason: Reason, entry: Entry, draft: Draft, scopes: [Scope]) -> Bool {
  if reason == :unneeded {
    return entry.source == :keyword(:nothing)
      and every scope in scopes { not relies_on(scope, entry.directive, draft.lists) }
  }

  any scope in scopes {
    (any resource in scope.resources {
      governor(draft.lists, resource) == entry.directive
        and describes(reason, entry, scope.need, resource, draft.lists)
    })
      or any element in draft.preserved {
        is_sought_by_older(entry.directive, scope, element, draft.lists)
          and describes(reason, entry, scope.need, element.resource, draft.lists)
      }
  }
}

// Whether `reason` says what `entry` does for `need`, when a browser asks about `resource`.
spec fn describes(
  reason: Reason,
  entry: Entry,
  need: Need,
  resource: Resource,
  lists: Lists,
) -> Bool {
  if need.source != entry.source {
    return reason == :covers(need) and every request: Request {
      if admits(need.source, request) { admits(entry.source, request) }
    }
  }

  if need.directive == entry.directive { return reason == :declared(need) }
  if is_tried_before(entry.directive, need.directive, resource) {
    return reason == :inherited(need)
  }

  reason == :relied_on(need) and not lists.has(need.directive)
}

spec fn relies_on(scope: Scope, directive: Directive, lists: Lists) -> Bool {
  any resource in scope.resources { governor(lists, resource) == directive }
}

spec fn is_sought_in(scope: Scope, directive: Directive, draft: Draft) -> Bool {
  relies_on(scope, directive, draft.lists)
    or any element in draft.preserved { is_sought_by_older(directive, scope, element, draft.lists) }
}

// Whether each source of `draft` was declared by a need that relies on its directive, and each
// need has a source for each of its resources.
pub spec fn is_made_from(draft: Draft, scopes: [Scope]) -> Bool {
  (every directive, sources in draft.lists {
    every source in sources {
      any scope in scopes {
        scope.need.source == source and is_sought_in(scope, directive, draft)
      }
    }
  })
    and every scope in scopes {
      every resource in scope.resources {
        defers_to(resource.directive, scope.need.directive)
          and (scope.is_ban()
            or any source in list_for(draft.lists, resource) { covers(source, scope.need.source) })
      }
    }
}
