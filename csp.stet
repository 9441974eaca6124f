// Combines what each component of a page needs to load into one compact content security policy.
//
//     policy = csp.merge([
//       csp.Component("site", "default-src 'self'; script-src 'nonce'"),
//       csp.Component("map", "img-src https://*.tiles.example"),
//     ])
//
//     nonce = csp.Nonce.from_bytes(Random.bytes(16))  // A new one for each response.
//     script = "<script nonce=\"{nonce.token}\">start()</script>"
//     value = policy.header(nonce)

pub module

import ./src/additions { allow_the_same, is_extended, with_additions }
import ./src/compact { shorten }
import ./src/component
import ./src/directive
import ./src/draft { Draft }
import ./src/fallback { fallbacks_are_usual, gets_the_usual_fallbacks }
import ./src/header
import ./src/limits as limiting
import ./src/lists { Lists, spell_out }
import ./src/loss { find_losses }
import ./src/nonce as nonces
import ./src/older { older_gets_what_is_owed, preserved_is_coherent }
import ./src/problem { find_conflicts, find_excesses, find_oversize }
import ./src/reason
import ./src/repeats { without_repeats }
import ./src/reporting as reports
import ./src/response { endpoints }
import ./src/rules {
  allows_as_much, allows_every_need, allows_only_needs, bans_hold, ceiling_holds, extends,
  gives_workers_their_places, grants_are_needs, has_no_false_wildcard, has_nothing_for_reports,
  holds_only_declared, honors_every_ban, is_acceptable, is_compact, keeps_the_default,
  leaves_the_unnamed_open, lets_scripts_start, reports_are_undeclared, needs_only_grow,
  sources_are_declared, owed_is_declared, scripts_can_start, serves_older_browsers,
  sources_match_needs, stays_uncovered, stays_under, workers_get_places,
}
import ./src/scope { Scope, are_scopes_of, find_scopes }
import ./src/source
import ./src/syntax { is_unbroken, joined }

part src/laws

pub type Component = component.Component
pub type Need = component.Need
pub type Limits = limiting.Limits
pub type Reporting = reports.Reporting
pub type Invalid = component.Invalid

pub type Directive = directive.Directive
pub type Resource = directive.Resource

pub type Source = source.Source
pub type Keyword = source.Keyword
pub type Site = source.Site
pub type Host = source.Host
pub type PortRule = source.PortRule
pub type Mistake = source.Mistake

pub type Nonce = nonces.Nonce
pub type BadNonce = nonces.BadNonce

pub type Entry = reason.Entry
pub type Reason = reason.Reason

pub type Rejected = problem.Rejected
pub type Problem = problem.Problem
pub type Cancellation = problem.Cancellation
pub type Excess = problem.Excess
pub type Oversize = problem.Oversize

pub type Header = response.Header
pub type Role = response.Role
pub type ResponseError = response.ResponseError
pub type GroupClash = response.GroupClash

pub type Loss = loss.Loss

pub const header_name = "Content-Security-Policy"

// The merged needs of one page. It holds no token, so keep it and use it for every response.
pub type Policy {
  draft: Draft,    // What the needs merged into.
  written: Lists,  // The same, with what `reporting` and `fallbacks` add.
  scopes: List<Scope>,
  max_bytes: Size?,
  reporting: Reporting?,
  fallbacks: Bool,
}
  claim header.is_writable(@written)
  claim is_extended(@written, @draft.lists, @reporting, @fallbacks)
    and allow_the_same(@written, @draft.lists)
  claim reason.is_made_from(@draft, @scopes)
  claim loss.is_comparable(@draft.lists, @scopes)

pub type HeaderError = missing_nonce | too_long(Oversize)

HeaderError is Shown {
  fn text(self) -> Text {
    match self {
      :missing_nonce => "a component needs a nonce, and none was given"
      :too_long(oversize) => "{oversize}"
    }
  }
}

// Returns a policy that allows all that the components need, and nothing else. If the needs
// conflict or that policy breaks the limits, it fails with every reason why. With `fallbacks`, the
// header also gets the sources that keep the page working in browsers older than CSP Level 3.
pub fn merge(
  components: [Component],
  limits: Limits = limiting.unlimited,
  reporting: Reporting? = none,
  fallbacks: Bool = false,
) -> Policy fails Rejected {
  claim if succeeds { allows_every_need(result.draft.lists, components) }
  claim if succeeds { allows_only_needs(result.draft.lists, components, limits) }
  claim if succeeds {
    leaves_the_unnamed_open(result.draft.lists, components, limits)
  }

  claim if succeeds { holds_only_declared(result.draft.lists, components) }
  claim if succeeds { has_no_false_wildcard(result.draft.lists) }
  claim if succeeds { is_compact(result.draft) }
  claim if succeeds { keeps_the_default(result.draft.lists, components) }
  claim if succeeds { gives_workers_their_places(result.draft.lists, components) }
  claim if succeeds { lets_scripts_start(result.draft.lists) }
  claim if succeeds { honors_every_ban(result.draft.lists, components) }
  claim if succeeds { stays_under(result.draft.lists, limits.ceiling) }
  claim if succeeds { has_nothing_for_reports(result.draft.lists) }
  claim if succeeds { gets_the_usual_fallbacks(result.draft.lists) }
  claim if succeeds and fallbacks { serves_older_browsers(result.written, components) }

  // It refuses whatever conflicts or is over the ceiling, and otherwise only what's too long.
  claim if succeeds { is_acceptable(find_scopes(components), limits) }
  claim if is_acceptable(find_scopes(components), limits) and limits.max_bytes is none { succeeds }
  claim if fails Rejected(rejected) { problem.says_nothing_twice(rejected.problems) }
  claim if succeeds {
    result.max_bytes == limits.max_bytes
      and result.reporting == reporting
      and result.fallbacks == fallbacks
  }

  claim if succeeds { are_scopes_of(result.scopes, components) }

  // What the application adds has no say in what the needs merge into, apart from what fallbacks
  // preserve for an older browser, which leaves each resource with the same working sources.
  spec long_form = spell_out(find_scopes(components), limits.ceiling)
  claim if succeeds { result.scopes == find_scopes(components) }
  claim if succeeds {
    identical(result.draft, shorten(long_form, result.scopes, fallbacks))
  }

  claim if succeeds { loss.are_equivalent(result.draft.lists, long_form) }
  claim if succeeds and not fallbacks { result.draft.preserved.is_empty() }

  scopes = find_scopes(components)
  draft = shorten(spell_out(scopes, limits.ceiling), scopes, fallbacks)
  spec lists = draft.lists
  written = with_additions(draft.lists, reporting, fallbacks)
  var problems = find_conflicts(scopes) + find_excesses(scopes, limits)

  // If even the shortest token won't fit, that's better found now than in each response.
  shortest = header.write(written, "x".repeat(nonces.min_size))
  if find_oversize(shortest, limits.max_bytes) is some(oversize) {
    problems.push(:too_long(oversize))
  }

  if not problems.is_empty() { fail Rejected { problems: without_repeats(problems) } }

  proof sources_are_declared(lists, long_form, scopes, components)
  proof reports_are_undeclared(lists, long_form, scopes, components, limits)
  proof additions.stays_writable(written, lists, reporting, fallbacks)
  proof sources_match_needs(draft, long_form, scopes, components)
  proof loss.faithful_is_equivalent(lists, long_form)
  proof stays_uncovered(lists, long_form)
  proof grants_are_needs(lists, scopes, components, limits)
  proof workers_get_places(lists, long_form, scopes, components, limits)
  proof scripts_can_start(lists, scopes)
  proof preserved_is_coherent(draft, long_form, scopes, components)
  prove if fallbacks { serves_older_browsers(written, components) } by {
    older_gets_what_is_owed(draft, long_form, scopes)
    additions.older_loses_nothing(written, lists, reporting, fallbacks)
    owed_is_declared(written, scopes, components)
  }

  proof fallbacks_are_usual(draft)
  proof bans_hold(lists, scopes, components, limits.ceiling)
  proof ceiling_holds(lists, scopes, limits)
  Policy { draft, written, scopes, max_bytes: limits.max_bytes, reporting, fallbacks }
}

// Returns each entry of the header, in order, with the needs that it's there for.
pub fn Policy.entries(self) -> List<Entry> {
  claim every entry in result {
    reason.is_justified(entry, @draft, @scopes)
      or reason.is_fallback(entry, @draft.lists, @fallbacks)
      or reason.is_report_word(entry, @draft.lists, @reporting)
  }

  claim every entry in result { entry.reasons.all_distinct(it => it) }
  claim every name: Directive { reason.has_entries_for(result, name, @written) }

  reason.explain(@written, @draft, @scopes, @reporting, @fallbacks)
}

pub fn Policy.needs_nonce(self) -> Bool {
  claim result == any _, sources in @draft.lists { sources.has(:keyword(:nonce)) }

  header.uses_nonce(@draft.lists)
}

// Returns the header's value for one response. The nonce is written only where a need asked for it,
// and may be left out if none did.
pub fn Policy.header(self, take nonce: Nonce? = none) -> Text fails HeaderError {
  spec token = (old nonce)?.token else ""
  spec size = joined(header.clauses_of(@written, token)).size

  claim if succeeds { header.reads_as(result, @written, token) }
  claim if succeeds { result == @spelled(token) }
  claim if succeeds and @max_bytes is some(limit) { result.size <= limit }
  claim fails
    == ((old nonce is none and @needs_nonce()) or (@max_bytes is some(limit) and size > limit))

  @value(nonce?.token)
}

fn Policy.value(self, token: Str?) -> Text fails HeaderError {
  proved require is_unbroken(token else "")
  claim if succeeds { @is_sent_as(result, token else "") }
  claim fails == @cannot_be_sent(token)

  if token is none and @needs_nonce() { fail :missing_nonce }
  value = header.write(@written, token else "")
  if find_oversize(value, @max_bytes) is some(oversize) { fail :too_long(oversize) }
  proof header.header_reads_back(@written, token else "")
  value
}

// Returns the headers for one response that has an enforced policy, one on trial or both. A browser
// only reports what the trial would block. Both get the same token, since a script has just one.
pub fn headers(
  enforced: read Policy? = none,
  trial: read Policy? = none,
  take nonce: Nonce? = none,
) -> List<Header> fails ResponseError {
  spec token = (old nonce)?.token
  spec trial_at = if enforced is none { 0 } else { 1 }
  spec endpoints_at = trial_at + if trial is none { 0 } else { 1 }
  spec pairs = response.pairs_of(enforced?.reporting, trial?.reporting)

  claim if succeeds { result.size == endpoints_at + min(pairs.size, 1) }
  claim if succeeds and enforced is some(policy) {
    result[0].name == "Content-Security-Policy"
      and policy.is_sent_as(result[0].value, token else "")
  }

  claim if succeeds and trial is some(policy) {
    result[trial_at].name == "Content-Security-Policy-Report-Only"
      and policy.is_sent_as(result[trial_at].value, token else "")
  }

  claim if succeeds and pairs.size > 0 {
    result[endpoints_at].name == "Reporting-Endpoints"
      and result[endpoints_at].value == pairs.join(", ")
  }

  claim fails
    == (response.is_clash(enforced?.reporting, trial?.reporting)
      or (enforced is some(policy) and policy.cannot_be_sent(token))
      or (trial is some(policy) and (policy.reporting is none or policy.cannot_be_sent(token))))

  if trial is some(policy) and policy.reporting is none { fail :trial_without_address }
  groups = endpoints(enforced?.reporting, trial?.reporting)

  var found = List<Header>()
  if enforced is some(policy) { found.push(policy.header_as(:enforced, nonce?.token)) }
  if trial is some(policy) { found.push(policy.header_as(:trial, nonce?.token)) }
  if groups is some(value) { found.push(Header { name: "Reporting-Endpoints", value }) }
  found
}

fn Policy.header_as(self, role: Role, token: Str?) -> Header fails ResponseError {
  proved require is_unbroken(token else "")

  value = @value(token) catch error {
    match error {
      :missing_nonce => fail ResponseError.missing_nonce(role)
      :too_long(oversize) => fail ResponseError.too_long(role, oversize)
    }
  }

  Header { name: role.header_name, value }
}

// Returns what `trial` would take away if it replaced `enforced`. A need that it may or may not
// cover is listed, so if nothing is, the trial allows all that the enforced policy does.
pub fn compare(enforced: Policy, trial: Policy) -> List<Loss> {
  claim if result.is_empty() { loss.allows_all_of(trial.written, enforced.written) }
  claim every found in result {
    loss.is_real(found, enforced.draft.lists, enforced.scopes, trial.draft.lists)
  }

  claim loss.names_every_loss(result, enforced.draft.lists, enforced.scopes, trial.draft.lists)
  claim result.all_distinct(it => it)
  claim result == find_losses(enforced.draft.lists, enforced.scopes, trial.draft.lists)

  losses = find_losses(enforced.draft.lists, enforced.scopes, trial.draft.lists)
  proof loss.nothing_is_lost(
    losses, enforced.draft.lists, enforced.scopes, trial.draft.lists, trial.scopes,
  )
  losses
}

spec fn Policy.spelled(self, token: [u8]) -> [u8] { joined(header.clauses_of(@written, token)) }

// Whether `value` is this policy's text for `token`, and a browser reads just this policy in it.
spec fn Policy.is_sent_as(self, value: [u8], token: [u8]) -> Bool {
  value == @spelled(token) and header.reads_as(value, @written, token)
}

spec fn Policy.cannot_be_sent(self, token: Str?) -> Bool {
  (token is none and @needs_nonce())
    or (@max_bytes is some(limit) and @spelled(token else "").size > limit)
}
