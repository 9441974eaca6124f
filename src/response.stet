// What goes with an enforced policy and one on trial, when a response has both.
import ./problem { Oversize }
import ./reporting { Reporting }

pub data Header { name: Text, value: Text }

pub table Role | header_name: Str                      | description: Str {
  enforced     | "Content-Security-Policy"             | "the enforced policy"
  trial        | "Content-Security-Policy-Report-Only" | "the trial"
}

// `enforced` and `trial` are the addresses that each policy has for the group.
pub data GroupClash { group: Text, enforced: Text, trial: Text }

pub type ResponseError =
  | trial_without_address
  | group_clash(GroupClash)
  | missing_nonce(Role)
  | too_long(Role, Oversize)

ResponseError is Shown {
  fn text(self) -> Text {
    match self {
      :trial_without_address => "the trial has no report address, so nobody would hear from it"
      :group_clash(GroupClash { group, enforced, trial }) => "the group {group} has the address {enforced} in the enforced policy, and {trial} in the trial"
      :missing_nonce(role) => "{role.description} needs a nonce, and none was given"
      :too_long(role, Oversize { bytes, max_bytes }) =>
        "{role.description} needs {bytes} bytes, and its max_bytes is {max_bytes}"
    }
  }
}

// Returns the value of Reporting-Endpoints, or none if neither policy has an address.
pub fn endpoints(enforced: Reporting?, trial: Reporting?) -> Text? fails ResponseError {
  first = enforced else return trial.map(it => endpoint(it))
  second = trial else return endpoint(first)
  if first.group != second.group { return "{endpoint(first)}, {endpoint(second)}" }

  // A browser would send both policies' reports to the last of the two.
  if first.address != second.address {
    fail :group_clash(GroupClash {
      group: first.group,
      enforced: first.address,
      trial: second.address,
    })
  }

  endpoint(first)
}

fn endpoint(reporting: Reporting) -> Text { "{reporting.group}=\"{reporting.address}\"" }
