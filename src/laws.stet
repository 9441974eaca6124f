// The rules that compare two calls of `merge`. Those about one call are its own claims.
part of csp

// The default is kept: adding components or needs takes nothing away from a resource that has the
// default behind it.
pub proof fn adding_takes_nothing_away(fewer: [Component], more: [Component], limits: Limits) {
  require every part in fewer {
    any grown in more { extends(grown, part) }
  }

  claim if merge(fewer, limits) returns before and merge(more, limits) returns after {
    allows_as_much(after.draft.lists, before.draft.lists)
  }

  needs_only_grow(fewer, more)
}

// Nothing more is allowed: a browser allows the same with reporting as without.
pub proof fn reporting_allows_the_same(
  components: [Component],
  limits: Limits,
  reporting: Reporting,
  fallbacks: Bool,
) {
  claim if merge(components, limits, none, fallbacks) returns plain
      and merge(components, limits, reporting, fallbacks) returns reported {
    allow_the_same(reported.written, plain.written)
  }
}

// Nothing more is allowed: a Level 3 browser allows the same with fallbacks as without.
pub proof fn fallbacks_allow_the_same(
  components: [Component],
  limits: Limits,
  reporting: Reporting?,
) {
  claim if merge(components, limits, reporting) returns plain
      and merge(components, limits, reporting, fallbacks: true) returns lenient {
    allow_the_same(lenient.written, plain.written)
  }
}

// A comparison hides no loss: it's the same with fallbacks as without, on either side.
pub proof fn fallbacks_change_no_loss(
  components: [Component],
  limits: Limits,
  reporting: Reporting?,
  other: Policy,
) {
  claim if merge(components, limits, reporting) returns plain
      and merge(components, limits, reporting, fallbacks: true) returns lenient {
    compare(lenient, other) == compare(plain, other)
      and compare(other, lenient) == compare(other, plain)
  }

  if merge(components, limits, reporting) returns plain
      and merge(components, limits, reporting, fallbacks: true) returns lenient {
    loss.equivalents_lose_the_same(
      lenient.draft.lists, plain.draft.lists, plain.scopes, other.draft.lists, other.scopes,
    )
  }
}
