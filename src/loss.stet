// Finds what a policy on trial would take away from the one that's enforced.
import ./compact { is_faithful }
import ./component { Need }
import ./cover { covers }
import ./directive { Resource }
import ./lists { Lists, allows, governor, is_coherent_for, is_granted, is_usable, list_for, works }
import ./meaning { Request }
import ./repeats { without_repeats }
import ./scope { Scope }
import ./source { Source }

part proofs/loss

// - `need`: the trial doesn't cover this need, and the resource is the first that it fails for.
// - `restricted`: the enforced policy leaves this resource unrestricted, and the trial doesn't.
pub type Loss = need(Need, Resource) | restricted(Resource)

Loss is Shown {
  fn text(self) -> Text {
    match self {
      :need(need, resource) => "{need} isn't covered for {resource.description}"
      :restricted(resource) => "{resource.description} are no longer unrestricted"
    }
  }
}

// `scopes` are those that `enforced` was made from.
pub fn find_losses(enforced: Lists, scopes: [Scope], trial: Lists) -> List<Loss> {
  claim every loss in result { is_real(loss, enforced, scopes, trial) }
  claim names_every_loss(result, enforced, scopes, trial)
  claim result.all_distinct(it => it)
  claim result == without_repeats(
    lost_needs(scopes, trial)
      + newly_restricted(enforced, trial).map(resource => Loss.restricted(resource))
  )

  needs = lost_needs(scopes, trial)
  restricted = newly_restricted(enforced, trial)
  losses = without_repeats(needs + restricted.map(resource => Loss.restricted(resource)))
  prove every resource: Resource {
    if governor(enforced, resource) is none and governor(trial, resource) is not none {
      restricted.has(resource)
    }
  }

  prove every resource in restricted { losses.has(:restricted(resource)) }
  prove every scope in scopes {
    if loss_of(scope, trial) is some(loss) { losses.has(loss) }
  }

  losses
}

fn lost_needs(scopes: [Scope], trial: Lists) -> List<Loss> {
  scopes.filter_map(scope => loss_of(scope, trial))
}

fn newly_restricted(enforced: Lists, trial: Lists) -> List<Resource> {
  Resource.all.filter(it => governor(enforced, it) is none and governor(trial, it) is not none)
}

fn loss_of(scope: Scope, trial: Lists) -> Loss? {
  claim if result is some(loss) {
    loss is :need(need, resource)
      and need == scope.need
      and scope.grants(resource)
      and not is_covered_on_trial(need.source, resource, trial)
  }

  claim if result is none {
    every resource: Resource {
      if scope.grants(resource) { is_covered_on_trial(scope.need.source, resource, trial) }
    }
  }

  if scope.is_ban() { return none }
  resource = try scope.resources.first_where(it => not trial_covers(scope.need.source, it, trial))
  :need(scope.need, resource)
}

// Being in the list isn't enough, since a hash does nothing for attributes without 'unsafe-hashes'.
fn trial_covers(source: Source, resource: Resource, trial: Lists) -> Bool {
  claim result == is_covered_on_trial(source, resource, trial)

  sources = trial[governor(trial, resource) else return true]
  sources.any(wide => covers(wide, source) and is_usable(wide, resource, sources))
}

pub spec fn allows_all_of(trial: Lists, enforced: Lists) -> Bool {
  every resource: Resource {
    every request: Request {
      if allows(enforced, resource, request) { allows(trial, resource, request) }
    }
  }
}

// Whether `trial` has no limit for `resource`, or a source that works for it and covers `source`.
spec fn is_covered_on_trial(source: Source, resource: Resource, trial: Lists) -> Bool {
  governor(trial, resource) is none or any wide in list_for(trial, resource) {
    works(wide, trial, resource) and covers(wide, source)
  }
}

pub spec fn is_real(loss: Loss, enforced: Lists, scopes: [Scope], trial: Lists) -> Bool {
  match loss {
    :need(need, resource) => not is_covered_on_trial(need.source, resource, trial)
      and any scope in scopes { scope.need == need and scope.grants(resource) }
    :restricted(resource) =>
      governor(enforced, resource) is none and governor(trial, resource) is not none
  }
}

pub spec fn names_every_loss(
  losses: [Loss],
  enforced: Lists,
  scopes: [Scope],
  trial: Lists,
) -> Bool {
  every resource: Resource {
    (if governor(enforced, resource) is none and governor(trial, resource) is not none {
      losses.has(:restricted(resource))
    })
      and every scope in scopes {
        if scope.grants(resource) and not is_covered_on_trial(scope.need.source, resource, trial) {
          any loss in losses { loss is :need(need, _) and need == scope.need }
        }
      }
  }
}

// Whether a browser ignores none of the sources, and they allow only what `scopes` ask for.
pub spec fn is_comparable(lists: Lists, scopes: [Scope]) -> Bool {
  every resource: Resource {
    is_coherent_for(lists, resource) and every request: Request {
      if governor(lists, resource) is not none and allows(lists, resource, request) {
        is_granted(scopes, resource, request)
      }
    }
  }
}

pub proof fn nothing_is_lost(
  losses: [Loss],
  enforced: Lists,
  scopes: [Scope],
  trial: Lists,
  trial_scopes: [Scope],
) {
  require is_comparable(enforced, scopes), is_comparable(trial, trial_scopes)
  require names_every_loss(losses, enforced, scopes, trial)
  claim if losses.size == 0 { allows_all_of(trial, enforced) }
}

// Whether the two restrict the same resources, with the same working sources for each.
pub spec fn are_equivalent(a: Lists, b: Lists) -> Bool {
  every resource: Resource {
    (governor(a, resource) is none) == (governor(b, resource) is none)
      and every source: Source { works(source, a, resource) == works(source, b, resource) }
  }
}
