test "an address is kept as it was given" {
  address = each(
    "/",
    "/csp",
    "/?to=https://me@logs.example//r",
    "/a/../*/%zz/'self'",
    "https://logs.example",
    "https://logs.example?at=a:b@c/d",
    "https://Logs.Example.:443/V2//r?Key=%2c",
    "https://csp_logs.example:65535/@me",
    "https://192.0.2.1:8443/r",
    "https://[2001:db8::1]",
    "https://[::1]:8443/r",
  )

  expect Reporting(address).address == address
}

expect Reporting("/a;b,c?d=,;").address == "/a%3Bb%2Cc?d=%2C%3B"

test "what isn't an https URL or a path on the site is refused" {
  address = each(
    "",
    "csp",
    "?r",
    "//logs.example/r",
    `/\logs.example`,
    "http://logs.example/r",
    "HTTPS://logs.example/r",
    "https:/r",
    "/r#top",
    `/r"`,
    "/r; script-src *",
    "/r\n",
    "/caf\u{e9}",
  )

  expect Reporting(address) fails :address(address)
}

test "a URL needs one real host, and no more than a port beside it" {
  authority = each(
    "",
    ":443",
    "*",
    "*.example",
    "logs*.example",
    "me@logs.example",
    "logs.example:1@evil.example",
    "logs..example",
    "logs.example;x",
    "logs.example:",
    "logs.example:*",
    "logs.example:+1",
    "logs.example:65536",
    "logs.example:1:2",
    "192.0.2.256",
    "::1",
    "[::1",
    "[::1]8443",
    "[192.0.2.1]",
    "[logs:example]",
  )

  address = "https://{authority}{each("", "/r", "?r")}"
  expect Reporting(address) fails :address(address)
}

test "a path or a query takes all of printable ASCII but a space, a quote, a backslash and #" {
  start = each("/r", "/r?", "https://logs.example/", "https://logs.example?")
  for code in 0..=255 {
    address = "{start}{Char(u8(code))}"
    if 32 < code < 127 and not `"\#`.bytes.has(u8(code)) {
      expect Reporting(address).address == address.replace(";", "%3B").replace(",", "%2C")
    } else {
      expect Reporting(address) fails :address(address)
    }
  }
}

expect Reporting("/csp").group == "csp"

test "a group is a lower-case letter, and then those, digits, - and _" {
  group = each("", "CSP", "1st", "a;b")
  expect Reporting("/csp", group) fails :group(group)

  letters = "abcdefghijklmnopqrstuvwxyz"
  for code in 0..=255 {
    c = "{Char(u8(code))}"
    expect (c, Reporting("/csp", c) succeeds) == (c, letters.contains(c))
    expect (c, Reporting("/csp", "a{c}") succeeds) == (c, "{letters}0123456789-_".contains(c))
  }
}

test "a refusal says what was expected" {
  expect "{Invalid.address("csp")}"
    == `"csp" isn't a report address, such as /csp or https://logs.example/csp`
  expect "{Invalid.group("1st")}"
    == `"1st" isn't a group's name, which has a-z, 0-9, - and _, and starts with a letter`
}
