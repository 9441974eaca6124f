// Why a comparison doesn't depend on how its policies were compacted.
part of loss

// A request that no source could admit is allowed just if its resource is unrestricted.
pub proof fn faithful_is_equivalent(short: Lists, long: Lists) {
  require is_faithful(short, long), every resource: Resource { is_coherent_for(long, resource) }
  claim are_equivalent(short, long)

  prove every resource: Resource {
    (governor(short, resource) is none) == (governor(long, resource) is none)
  } by {
    request = Request {
      action: if resource == :eval { :inline_code } else { :eval },
      is_page_secure: true,
      is_same_origin: false,
      is_from_script: false,
      has_nonce: false,
      hash: none,
    }

    prove allows(short, resource, request) == (governor(short, resource) is none)
  }
}

pub proof fn equivalents_lose_the_same(
  a: Lists,
  b: Lists,
  scopes: [Scope],
  other: Lists,
  other_scopes: [Scope],
) {
  require are_equivalent(a, b)
  claim find_losses(a, scopes, other) == find_losses(b, scopes, other)
  claim find_losses(other, other_scopes, a) == find_losses(other, other_scopes, b)

  prove every source: Source {
    every resource: Resource {
      is_covered_on_trial(source, resource, a) == is_covered_on_trial(source, resource, b)
    }
  }

  same_needs_are_lost(other_scopes, a, b)
  same_are_restricted(a, other, b, other)
  same_are_restricted(other, a, other, b)
}

proof fn same_needs_are_lost(scopes: [Scope], a: Lists, b: Lists) {
  require every scope in scopes { loss_of(scope, a) == loss_of(scope, b) }
  claim lost_needs(scopes, a) == lost_needs(scopes, b)
  decreases scopes.size

  if scopes.size > 0 { same_needs_are_lost(scopes[..scopes.size - 1], a, b) }
}

proof fn same_are_restricted(
  enforced: Lists,
  trial: Lists,
  other_enforced: Lists,
  other_trial: Lists,
) {
  require are_equivalent(enforced, other_enforced), are_equivalent(trial, other_trial)
  claim newly_restricted(enforced, trial) == newly_restricted(other_enforced, other_trial)

  filter_same(
    Resource.all,
    it => governor(enforced, it) is none and governor(trial, it) is not none,
    it => governor(other_enforced, it) is none and governor(other_trial, it) is not none,
  )
}
