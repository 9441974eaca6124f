// Finds the needs that no header could honor, and those that break the application's limits.
import ./component { Need }
import ./directive { Resource, cancels }
import ./header
import ./limits { Limits }
import ./lists { Lists }
import ./nonce
import ./repeats { one_of_each, without_repeats }
import ./scope { Scope, are_compatible }
import ./source { kind_of }

// `resource` is the first that the need would go unmet for, and `by` is all that cancel it there.
pub data Cancellation { need: Need, resource: Resource, by: List<Need> }

// `resource` is the first for which the need asks more than the ceiling allows.
pub data Excess { need: Need, resource: Resource }

pub data Oversize { bytes: Size, max_bytes: Size }

pub type Problem =
  | no_effect(Need)
  | canceled(Cancellation)
  | over_limit(Excess)
  | too_long(Oversize)

// Holds each distinct problem that was found, and not only the first.
pub data Rejected { problems: List<Problem> }

Problem is Shown {
  fn text(self) -> Text {
    match self {
      :no_effect(need) => "{need} can't allow anything there"
      :canceled(Cancellation { need, resource, by }) => {
        "{need} is canceled for {resource.description} by {by.map(other => "{other}").join(" and ")}"
      }
      :over_limit(Excess { need, resource }) =>
        "{need} is over the limit for {resource.description}"
      :too_long(oversize) => "{oversize}"
    }
  }
}

Oversize is Shown {
  fn text(self) -> Text {
    "the header needs {@bytes} bytes, and max_bytes is {@max_bytes}"
  }
}

Rejected is Shown {
  fn text(self) -> Text { @problems.map(problem => "{problem}").join("\n") }
}

// Returns each distinct reason why `written`, which was made from `scopes`, can't be a header.
pub fn find_problems(scopes: [Scope], written: Lists, limits: Limits) -> List<Problem> {
  claim if result.is_empty() { is_acceptable(scopes, limits) and are_compatible(scopes) }
  claim if is_acceptable(scopes, limits) and limits.max_bytes is none { result.is_empty() }
  claim says_nothing_twice(result)

  var problems = find_conflicts(scopes) + find_excesses(scopes, limits)

  // If even the shortest token won't fit, that's better found now than in each response.
  if limits.max_bytes is some(limit) {
    shortest = header.write(written, "x".repeat(nonce.min_size))
    if find_oversize(shortest, limit) is some(oversize) { problems.push(:too_long(oversize)) }
  }

  spec found = problems
  distinct = without_repeats(problems)
  prove if found.size > 0 { distinct.has(found[0]) }
  prove if distinct.size > 0 { found.has(distinct[0]) }
  distinct
}

fn find_conflicts(scopes: [Scope]) -> List<Problem> {
  claim result.is_empty() == every scope in scopes { is_met(scope, scopes) }
  claim if result.is_empty() { are_compatible(scopes) }
  claim every problem in result { names_cancelers_once(problem) }

  // Only keywords and hashes cancel anything, so a long list of hosts needn't be searched.
  suspects = scopes.filter(scope => scope.need.source is :keyword(_) | :hash(_))
  distinct = one_of_each(suspects, are_alike)
  scopes.flat_map(scope => conflicts_of(scope, suspects, distinct))
}

fn are_alike(a: Scope, b: Scope) -> Bool {
  kind_of(a.need.source) == kind_of(b.need.source) and a.resources == b.resources
}

// The few `distinct` suspects show whether there's a conflict. The rest are only for the report.
fn conflicts_of(scope: Scope, suspects: [Scope], distinct: [Scope]) -> List<Problem> {
  claim result.is_empty() == is_met(scope, distinct)
  claim every problem in result { names_cancelers_once(problem) }

  if scope.is_ban() { return [] }
  var problems = List<Problem>()
  if not has_effect(scope, distinct) { problems.push(:no_effect(scope.need)) }
  blocked = scope.resources.first_where(it => distinct.any(other => blocks(other, scope, it)))
  if blocked is some(resource) {
    by = suspects.filter(other => blocks(other, scope, resource)).map(other => other.need)
    problems.push(:canceled(Cancellation { need: scope.need, resource, by: without_repeats(by) }))
  }

  problems
}

// 'strict-dynamic' only allows what a script loads, and beside it, only a nonce or a hash lets the
// first script run.
fn has_effect(scope: Scope, others: [Scope]) -> Bool {
  if scope.resources.is_empty() { return false }
  scope.need.source != :keyword(:strict_dynamic)
    or others.any(
      other => other.grants(:script) and other.need.source is :keyword(:nonce) | :hash(_)
    )
}

fn blocks(canceler: Scope, victim: Scope, resource: Resource) -> Bool {
  (canceler.is_ban() or cancels(canceler.need.source, victim.need.source, resource))
    and canceler.resources.has(resource)
}

fn find_excesses(scopes: [Scope], limits: Limits) -> List<Problem> {
  claim result.is_empty() == every scope in scopes { is_permitted(scope, limits) }
  claim every problem in result { names_cancelers_once(problem) }

  scopes.filter_map(scope => excess_of(scope, limits))
}

fn excess_of(scope: Scope, limits: Limits) -> Problem? {
  claim (result is none) == is_permitted(scope, limits)

  if scope.is_ban() { return none }
  resource = try scope.resources.first_where(it => not limits.permits(scope.need.source, it))
  :over_limit(Excess { need: scope.need, resource })
}

pub fn find_oversize(header: Str, max_bytes: Size?) -> Oversize? {
  limit = try max_bytes
  if header.size > limit { Oversize { bytes: header.size, max_bytes: limit } } else { none }
}

pub spec fn is_acceptable(scopes: [Scope], limits: Limits) -> Bool {
  every scope in scopes { is_met(scope, scopes) and is_permitted(scope, limits) }
}

// Whether a need asks for something, and nothing in `scopes` closes or cancels any of it. For
// 'strict-dynamic', scripts also have to get a nonce or a hash.
pub spec fn is_met(scope: Scope, scopes: [Scope]) -> Bool {
  can_start = scope.need.source != :keyword(:strict_dynamic) or any other in scopes {
    other.grants(:script) and other.need.source is :keyword(:nonce) | :hash(_)
  }

  scope.is_ban()
    or (scope.resources.size > 0 and can_start and every resource in scope.resources {
      every other in scopes {
        if other.resources.has(resource) {
          not other.is_ban() and not cancels(other.need.source, scope.need.source, resource)
        }
      }
    })
}

pub spec fn is_permitted(scope: Scope, limits: Limits) -> Bool {
  every resource: Resource {
    if scope.grants(resource) { limits.permits(scope.need.source, resource) }
  }
}

pub spec fn says_nothing_twice(problems: [Problem]) -> Bool {
  problems.all_distinct(it => it) and every problem in problems { names_cancelers_once(problem) }
}

spec fn names_cancelers_once(problem: Problem) -> Bool {
  :canceled(cancellation) = problem else return true
  cancellation.by.all_distinct(it => it)
}
