// Finds what a policy on trial would take away from the one that's enforced.
import ./compact { is_usable }
import ./component { Need }
import ./cover { covers }
import ./directive { Resource }
import ./lists { Lists, governor }
import ./repeats { without_repeats }
import ./scope { Scope }
import ./source { Source }

// - `need`: the trial doesn't cover this need, and the resource is the first that it fails for.
// - `restricted`: the enforced policy leaves this resource unrestricted, and the trial doesn't.
pub type Loss = need(Need, Resource) | restricted(Resource)

Loss is Shown {
  fn text(self) -> Text {
    match self {
      :need(need, resource) => "{need} isn't covered for {resource.description}"
      :restricted(resource) => "{resource.description} are no longer unrestricted"
    }
  }
}

// `scopes` are those that `enforced` was made from.
pub fn find_losses(enforced: Lists, scopes: [Scope], trial: Lists) -> List<Loss> {
  needs = scopes.filter_map(scope => loss_of(scope, trial))
  restricted =
    Resource.all.filter(it => governor(enforced, it) is none and governor(trial, it) is not none)

  without_repeats(needs + restricted.map(resource => Loss.restricted(resource)))
}

fn loss_of(scope: Scope, trial: Lists) -> Loss? {
  if scope.is_ban() { return none }
  resource = try scope.resources.first_where(it => not is_kept(scope.need.source, it, trial))
  :need(scope.need, resource)
}

// Being in the list isn't enough, since a hash does nothing for attributes without 'unsafe-hashes'.
fn is_kept(source: Source, resource: Resource, trial: Lists) -> Bool {
  sources = trial[governor(trial, resource) else return true]
  sources.any(wide => covers(wide, source) and is_usable(wide, resource, sources))
}
