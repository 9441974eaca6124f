// Combines what each component of a page needs to load into one compact content security policy.
//
//     policy = csp.merge([
//       csp.Component("site", "default-src 'self'; script-src 'nonce'"),
//       csp.Component("map", "img-src https://*.tiles.example"),
//     ])
//
//     nonce = csp.Nonce.from_bytes(Random.bytes(16))  // A new one for each response.
//     script = "<script nonce=\"{nonce.token}\">start()</script>"
//     value = policy.header(nonce)

pub module

import ./src/additions { allow_the_same, is_extended, with_additions }
import ./src/compact { shorten }
import ./src/component
import ./src/directive
import ./src/draft { Draft }
import ./src/header
import ./src/limits as limiting
import ./src/lists { Lists, spell_out }
import ./src/loss { find_losses }
import ./src/nonce as nonces
import ./src/problem { find_oversize, find_problems, is_acceptable, says_nothing_twice }
import ./src/reason
import ./src/reporting as reports
import ./src/response { endpoints }
import ./src/rules {
  Steps, allows_as_much, extends, needs_only_grow, obeys_the_rules, serves_older_browsers,
}
import ./src/scope { Scope, find_scopes }
import ./src/source
import ./src/syntax { is_unbroken, joined }

part src/laws

pub type Component = component.Component
pub type Need = component.Need
pub type Limits = limiting.Limits
pub type Reporting = reports.Reporting
pub type Invalid = component.Invalid

pub type Directive = directive.Directive
pub type Resource = directive.Resource

pub type Source = source.Source
pub type Keyword = source.Keyword
pub type Site = source.Site
pub type Host = source.Host
pub type PortRule = source.PortRule
pub type Mistake = source.Mistake

pub type Nonce = nonces.Nonce
pub type BadNonce = nonces.BadNonce

pub type Entry = reason.Entry
pub type Reason = reason.Reason

pub type Rejected = problem.Rejected
pub type Problem = problem.Problem
pub type Cancellation = problem.Cancellation
pub type Excess = problem.Excess
pub type Oversize = problem.Oversize

pub type Header = response.Header
pub type Role = response.Role
pub type ResponseError = response.ResponseError
pub type GroupClash = response.GroupClash

pub type Loss = loss.Loss

pub const header_name = "Content-Security-Policy"

// The merged needs of one page. It holds no token, so keep it and use it for every response.
pub type Policy {
  draft: Draft,    // What the needs merged into.
  written: Lists,  // The same, with what `reporting` and `fallbacks` add.
  scopes: List<Scope>,
  max_bytes: Size?,
  reporting: Reporting?,
  fallbacks: Bool,
}
  claim header.is_writable(@written)
  claim is_extended(@written, @draft.lists, @reporting, @fallbacks)
    and allow_the_same(@written, @draft.lists)
  claim reason.is_made_from(@draft, @scopes)
  claim loss.is_comparable(@draft.lists, @scopes)

pub type HeaderError = missing_nonce | too_long(Oversize)

HeaderError is Shown {
  fn text(self) -> Text {
    match self {
      :missing_nonce => "a component needs a nonce, and none was given"
      :too_long(oversize) => "{oversize}"
    }
  }
}

// Returns a policy that allows all that the components need, and nothing else. If the needs
// conflict or that policy breaks the limits, it fails with every reason why. With `fallbacks`, the
// header also gets the sources that keep the page working in browsers older than CSP Level 3.
pub fn merge(
  components: [Component],
  limits: Limits = limiting.unlimited,
  reporting: Reporting? = none,
  fallbacks: Bool = false,
) -> Policy fails Rejected {
  // The rules on what a policy allows. `obeys_the_rules` lists them by their names in NOTES.md.
  claim if succeeds { obeys_the_rules(result.draft, components, limits) }

  // Old browsers are opt-in. With fallbacks off, the next claim says that nothing is preserved.
  claim if succeeds and fallbacks { serves_older_browsers(result.written, components) }
  claim if succeeds {
    result.is_merged_from(components, limits, reporting, fallbacks)
  }

  // Problems are reported: each conflict and excess, and otherwise only a header that's too long.
  claim if succeeds { is_acceptable(find_scopes(components), limits) }
  claim if is_acceptable(find_scopes(components), limits) and limits.max_bytes is none { succeeds }
  claim if fails Rejected(rejected) { says_nothing_twice(rejected.problems) }

  scopes = find_scopes(components)
  draft = shorten(spell_out(scopes, limits.ceiling), scopes, fallbacks)
  written = with_additions(draft.lists, reporting, fallbacks)
  problems = find_problems(scopes, written, limits)
  if not problems.is_empty() { fail Rejected { problems } }

  spec long_form = spell_out(scopes, limits.ceiling)
  spec steps = Steps { components, limits, reporting, fallbacks, scopes, long_form, draft, written }
  proof steps.prove_the_rules()
  Policy { draft, written, scopes, max_bytes: limits.max_bytes, reporting, fallbacks }
}

// Returns each entry of the header, in order, with the needs that it's there for.
pub fn Policy.entries(self) -> List<Entry> {
  // Entries are explained.
  claim every entry in result {
    reason.is_justified(entry, @draft, @scopes)
      or reason.is_fallback(entry, @draft.lists, @fallbacks)
      or reason.is_report_word(entry, @draft.lists, @reporting)
  }

  claim every entry in result { entry.reasons.all_distinct(it => it) }
  claim every name: Directive { reason.has_entries_for(result, name, @written) }

  reason.explain(@written, @draft, @scopes, @reporting, @fallbacks)
}

pub fn Policy.needs_nonce(self) -> Bool {
  claim result == any _, sources in @draft.lists { sources.has(:keyword(:nonce)) }

  header.uses_nonce(@draft.lists)
}

// Returns the header's value for one response. The nonce is written only where a need asked for it,
// and may be left out if none did.
pub fn Policy.header(self, take nonce: Nonce? = none) -> Text fails HeaderError {
  spec token = (old nonce)?.token else ""
  spec size = joined(header.clauses_of(@written, token)).size

  // Nothing is smuggled in.
  claim if succeeds { header.reads_as(result, @written, token) }
  claim if succeeds { result == @spelled(token) }

  // Problems are reported, so no value is over its size limit.
  claim if succeeds and @max_bytes is some(limit) { result.size <= limit }
  claim fails
    == ((old nonce is none and @needs_nonce()) or (@max_bytes is some(limit) and size > limit))

  @value(nonce?.token)
}

fn Policy.value(self, token: Str?) -> Text fails HeaderError {
  proved require is_unbroken(token else "")
  claim if succeeds { @is_sent_as(result, token else "") }
  claim fails == @cannot_be_sent(token)

  if token is none and @needs_nonce() { fail :missing_nonce }
  value = header.write(@written, token else "")
  if find_oversize(value, @max_bytes) is some(oversize) { fail :too_long(oversize) }
  proof header.header_reads_back(@written, token else "")
  value
}

// Returns the headers for one response that has an enforced policy, one on trial or both. A browser
// only reports what the trial would block. Both get the same token, since a script has just one.
pub fn headers(
  enforced: read Policy? = none,
  trial: read Policy? = none,
  take nonce: Nonce? = none,
) -> List<Header> fails ResponseError {
  spec token = (old nonce)?.token
  spec trial_at = if enforced is none { 0 } else { 1 }
  spec endpoints_at = trial_at + if trial is none { 0 } else { 1 }
  spec pairs = response.pairs_of(enforced?.reporting, trial?.reporting)

  // A trial is harmless: each policy is sent as it would be alone, with the one token.
  claim if succeeds { result.size == endpoints_at + min(pairs.size, 1) }
  claim if succeeds and enforced is some(policy) {
    result[0].name == "Content-Security-Policy"
      and policy.is_sent_as(result[0].value, token else "")
  }

  claim if succeeds and trial is some(policy) {
    result[trial_at].name == "Content-Security-Policy-Report-Only"
      and policy.is_sent_as(result[trial_at].value, token else "")
  }

  claim if succeeds and pairs.size > 0 {
    result[endpoints_at].name == "Reporting-Endpoints"
      and result[endpoints_at].value == pairs.join(", ")
  }

  claim fails
    == (response.is_clash(enforced?.reporting, trial?.reporting)
      or (enforced is some(policy) and policy.cannot_be_sent(token))
      or (trial is some(policy) and (policy.reporting is none or policy.cannot_be_sent(token))))

  if trial is some(policy) and policy.reporting is none { fail :trial_without_address }
  groups = endpoints(enforced?.reporting, trial?.reporting)

  var found = List<Header>()
  if enforced is some(policy) { found.push(policy.header_as(:enforced, nonce?.token)) }
  if trial is some(policy) { found.push(policy.header_as(:trial, nonce?.token)) }
  if groups is some(value) { found.push(Header { name: "Reporting-Endpoints", value }) }
  found
}

fn Policy.header_as(self, role: Role, token: Str?) -> Header fails ResponseError {
  proved require is_unbroken(token else "")

  value = @value(token) catch error {
    match error {
      :missing_nonce => fail ResponseError.missing_nonce(role)
      :too_long(oversize) => fail ResponseError.too_long(role, oversize)
    }
  }

  Header { name: role.header_name, value }
}

// Returns what `trial` would take away if it replaced `enforced`. A need that it may or may not
// cover is listed, so if nothing is, the trial allows all that the enforced policy does.
pub fn compare(enforced: Policy, trial: Policy) -> List<Loss> {
  // A comparison hides no loss.
  claim if result.is_empty() { loss.allows_all_of(trial.written, enforced.written) }
  claim every found in result {
    loss.is_real(found, enforced.draft.lists, enforced.scopes, trial.draft.lists)
  }

  claim loss.names_every_loss(result, enforced.draft.lists, enforced.scopes, trial.draft.lists)
  claim result.all_distinct(it => it)
  claim result == find_losses(enforced.draft.lists, enforced.scopes, trial.draft.lists)

  losses = find_losses(enforced.draft.lists, enforced.scopes, trial.draft.lists)
  proof loss.nothing_is_lost(
    losses, enforced.draft.lists, enforced.scopes, trial.draft.lists, trial.scopes,
  )
  losses
}

// Whether the policy has these settings, and they had no say in what the needs merged into. Only
// what fallbacks preserve differs, which leaves each resource with the same working sources.
spec fn Policy.is_merged_from(
  self,
  components: [Component],
  limits: Limits,
  reporting: Reporting?,
  fallbacks: Bool,
) -> Bool {
  long_form = spell_out(@scopes, limits.ceiling)
  (@max_bytes, @reporting, @fallbacks) == (limits.max_bytes, reporting, fallbacks)
    and @scopes == find_scopes(components)
    and identical(@draft, shorten(long_form, @scopes, fallbacks))
    and loss.are_equivalent(@draft.lists, long_form)
    and (fallbacks or @draft.preserved.is_empty())
}

spec fn Policy.spelled(self, token: [u8]) -> [u8] { joined(header.clauses_of(@written, token)) }

// Whether `value` is this policy's text for `token`, and a browser reads just this policy in it.
spec fn Policy.is_sent_as(self, value: [u8], token: [u8]) -> Bool {
  value == @spelled(token) and header.reads_as(value, @written, token)
}

spec fn Policy.cannot_be_sent(self, token: Str?) -> Bool {
  (token is none and @needs_nonce())
    or (@max_bytes is some(limit) and @spelled(token else "").size > limit)
}
