// Short ways to call the package, which the tests share.
import csp { Component, Limits, Nonce, Policy, Rejected, Reporting }
import ./browser { token }

pub const no_limits = Limits()

// One component for each declaration. They're all named part.
pub fn parts(declarations: [Str]) -> List<Component> {
  declarations.map(it => Component("part", it))
}

pub fn page_of(declarations: [Str]) -> Policy { csp.merge(parts(declarations)) }

pub fn policy_of(
  declaration: Str,
  limits: Limits = no_limits,
  reporting: Reporting? = none,
  fallbacks: Bool = false,
) -> Policy {
  csp.merge(parts([declaration]), limits, reporting, fallbacks)
}

// The header's value, with the token that the model browser knows.
pub fn header_of(policy: Policy) -> Text { policy.header(Nonce.from_text(token)) }

pub fn lines_of(policy: Policy) -> List<Text> { policy.entries().map(entry => "{entry}") }

// Why the declarations are rejected, or else "accepted".
pub fn report_of(declarations: [Str], limits: Limits = no_limits) -> Text {
  _ = csp.merge(parts(declarations), limits) catch Rejected(rejected) { return "{rejected}" }
  "accepted"
}
