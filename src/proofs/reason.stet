// Why the reasons that an entry is given are true.
part of reason

spec fn are_needs_for(needs: [Need], directive: Directive, draft: Draft, scopes: [Scope]) -> Bool {
  (every need in needs {
    any scope in scopes { scope.need == need and is_sought_in(scope, directive, draft) }
  })
    and every scope in scopes {
      if is_sought_in(scope, directive, draft) { needs.has(scope.need) }
    }
}

// Whether `entry` has a reason for each of `needs` that it covers, and for no other.
spec fn accounts_for(entry: Entry, needs: [Need]) -> Bool {
  (every need in needs {
    if covers(entry.source, need.source) {
      entry.reasons.has(reason_for(entry.directive, entry.source, need))
    }
  })
    and (entry.source != :keyword(:nothing) or entry.reasons.size > 0)
    and every reason in entry.reasons {
      if reason == :unneeded {
        entry.source == :keyword(:nothing)
          and every need in needs { need.source != :keyword(:nothing) }
      } else {
        any need in needs {
          covers(entry.source, need.source)
            and reason == reason_for(entry.directive, entry.source, need)
        }
      }
    }
}

proof fn reasons_are_true(entry: Entry, needs: [Need], draft: Draft, scopes: [Scope]) {
  require is_made_from(draft, scopes), are_needs_for(needs, entry.directive, draft, scopes)
  require accounts_for(entry, needs), is_written(entry.directive, entry.source, draft.lists)
  claim is_justified(entry, draft, scopes)

  prove every scope in scopes {
    every resource in scope.resources {
      if governor(draft.lists, resource) == entry.directive
          and covers(entry.source, scope.need.source) {
        describes(
          reason_for(entry.directive, entry.source, scope.need),
          entry,
          scope.need,
          resource,
          draft.lists,
        )
      }
    }
  }
}
