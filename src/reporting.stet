// Where an application has browsers report what its policy blocks.
import addr
import ./component { Invalid }
import ./directive { Directive, Resource }
import ./lists { Lists, governor }
import ./source { Source, ends_in_number, spelling }
import ./syntax { is_word }

// A space would end the address, and " or \ would get it out of its quotes in Reporting-Endpoints.
const address_chars = ascii_set_where(c => c is '!'..='~' and c is not '"' | '\\' | '#')

// An address may have ; and , but in a header they would start another directive or policy.
const unescaped_chars = ascii_set_where(c => address_chars.has(c) and c is not ';' | ',')

const name_chars = ascii_set_where(c => c is 'a'..='z' | '0'..='9' | '-' | '_')

// What a browser can take a sample of, when it blocks it.
const code_resources: List<Resource> = [:script, :script_attribute, :eval, :style, :style_attribute]

// `address` is as the headers have it.
pub type Reporting {
  pub readonly address: Text,
  pub readonly group: Text,
  pub readonly samples: Bool,
}
  claim is_quotable(@address) and is_group(@group)

// `address` is an https URL or a path on the page's own site, and `group` is its name in report-to
// and Reporting-Endpoints. With `samples`, a report quotes the start of the code that was blocked.
pub fn Reporting.new(address: Str, group: Str = "csp", samples: Bool = false) -> Reporting
    fails Invalid {
  claim if succeeds { result.group == group and result.samples == samples }

  if not is_address(address) { fail :address(address) }
  if group.get(0) is not some('a'..='z') or not is_name(group) { fail :group(group) }
  Reporting { address: address.bytes.percent_encode(unescaped_chars), group, samples }
}

fn is_address(text: Str) -> Bool {
  if not text.bytes.all(c => address_chars.has(c)) { return false }

  // After two slashes, a browser would read another site's name.
  rest =
    text.strip_prefix("https://") else return text.starts_with("/") and not text.starts_with("//")
  is_host_and_port(rest.cut('?').0.cut('/').0)
}

fn is_host_and_port(text: Str) -> Bool {
  (host, port_text) = text.cut_last(':')
  is_host(text) or (is_host(host) and port_text is some(digits) and is_port(digits))
}

fn is_host(text: Str) -> Bool {
  if text.strip_prefix("[") is some(rest) {
    return rest.strip_suffix("]") is some(ipv6) and ipv6.has(':') and addr.parse(ipv6) is not none
  }

  name = text.lower_ascii()
  name.trim_suffix(".").split('.').all(label => is_name(label))
    and (not ends_in_number(name) or addr.parse(name) is not none)
}

fn is_port(digits: Str) -> Bool { digits.to_u64() is some(number) and number <= 65_535 }

fn is_name(text: Str) -> Bool {
  not text.is_empty() and text.bytes.all(c => name_chars.has(c))
}

// Returns the word that goes last in `directive` for the sake of reports, if there is one.
pub fn report_word_for(directive: Directive, lists: Lists, reporting: Reporting?) -> Source? {
  claim if result is some(word) {
    word.is_for_reports()
      and is_word(spelling(word))
      and (directive.is_for_reports() or lists.has(directive))
  }

  settings = try reporting
  match directive {
    :report_uri => :destination(settings.address)
    :report_to => :destination(settings.group)
    _ if settings.samples and code_resources.any(it => governor(lists, it) == directive) =>
      :report_sample
    else => none
  }
}

// Whether `text` is one word of a policy, and can't get out of double quotes.
pub spec fn is_quotable(text: [u8]) -> Bool {
  is_word(text) and every c in text { c != '"' and c != '\\' }
}

pub spec fn is_group(text: [u8]) -> Bool {
  text.size > 0
    and text[0] is 'a'..='z'
    and every c in text { c is 'a'..='z' | '0'..='9' | '-' | '_' }
}
