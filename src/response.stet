// What goes with an enforced policy and one on trial, when a response has both.
import ./problem { Oversize }
import ./reporting { Reporting }

pub data Header { name: Text, value: Text }

pub table Role | header_name: Str                      | description: Str {
  enforced     | "Content-Security-Policy"             | "the enforced policy"
  trial        | "Content-Security-Policy-Report-Only" | "the trial"
}

// `enforced` and `trial` are the addresses that each policy has for the group.
pub data GroupClash { group: Text, enforced: Text, trial: Text }

pub type ResponseError =
  | trial_without_address
  | group_clash(GroupClash)
  | missing_nonce(Role)
  | too_long(Role, Oversize)

ResponseError is Shown {
  fn text(self) -> Text {
    match self {
      :trial_without_address => "the trial has no report address, so nobody would hear from it"
      :group_clash(GroupClash { group, enforced, trial }) => "the group {group} has the address {enforced} in the enforced policy, and {trial} in the trial"
      :missing_nonce(role) => "{role.description} needs a nonce, and none was given"
      :too_long(role, Oversize { bytes, max_bytes }) =>
        "{role.description} needs {bytes} bytes, and its max_bytes is {max_bytes}"
    }
  }
}

// Returns the value of Reporting-Endpoints, or none if neither policy has an address.
pub fn endpoints(enforced: Reporting?, trial: Reporting?) -> Text? fails ResponseError {
  claim fails == is_clash(enforced, trial)
  claim if succeeds { (result is none) == (pairs_of(enforced, trial).size == 0) }
  claim if succeeds and result is some(value) { value == pairs_of(enforced, trial).join(", ") }

  first = enforced else return trial.map(it => endpoint(it))
  second = trial else return endpoint(first)
  if first.group != second.group { return "{endpoint(first)}, {endpoint(second)}" }

  // A browser would send both policies' reports to the last of the two.
  if first.address != second.address {
    fail :group_clash(GroupClash {
      group: first.group,
      enforced: first.address,
      trial: second.address,
    })
  }

  endpoint(first)
}

fn endpoint(reporting: Reporting) -> Text { "{reporting.group}=\"{reporting.address}\"" }

pub spec fn is_clash(enforced: Reporting?, trial: Reporting?) -> Bool {
  enforced is some(a) and trial is some(b) and a.group == b.group and a.address != b.address
}

// The distinct members of Reporting-Endpoints, in order.
pub spec fn pairs_of(enforced: Reporting?, trial: Reporting?) -> [[u8]] {
  match (enforced, trial) {
    (none, none) => []
    (some(only), none) | (none, some(only)) => [pair_of(only)]
    (some(a), some(b)) => if a.group == b.group and a.address == b.address {
      [pair_of(a)]
    } else {
      [pair_of(a), pair_of(b)]
    }
  }
}

spec fn pair_of(reporting: Reporting) -> [u8] { reporting.group + "=\"" + reporting.address + "\"" }
