fn shown(component: Component) -> List<Text> { component.needs.map(need => "{need}") }

test "a declaration gives one need for each source" {
  expect shown(Component("map", " Script-Src 'self'\n a.com;; img-src data: ; script-src b.com;"))
    == [
      "script-src 'self' (map)",
      "script-src a.com (map)",
      "img-src data: (map)",
      "script-src b.com (map)",
    ]
}

expect shown(Component("text")) == []
expect shown(Component("app", "object-src")) == ["object-src 'none' (app)"]

test "a mistake names its word" {
  expect Component("map", "image-src data:") fails :directive("image-src")
  expect Component("map", "img-src data: self") fails :source("self", :missing_quotes)
  expect Component("map", "img-src a.com, b.com") fails :source("a.com,", :bad_host)
}

test "a directive that lacks its semicolon isn't taken for a host" {
  others: List<Text> = ["Script-Src", "script-src:", "upgrade-insecure-requests", "report-uri"]
  for name in Directive.all.map(directive => "{directive.word}") + others {
    expect Component("map", "img-src a.com {name} b.com") fails :source(name, :missing_semicolon)
  }
}

test "a host may still have a directive's name in it" {
  host = each("script-src.example", "a.com/script-src", "http://sandbox", "sandbox:8080")
  expect shown(Component("map", "img-src {host}")) == ["img-src {host} (map)"]
}

test "a mistake says how to mend it" {
  expect "{Invalid.directive("sandbox")}" == `"sandbox" isn't a directive that lists sources`
  expect "{Invalid.source("img-src", :missing_semicolon)}"
    == `"img-src" is a directive, so it needs a semicolon before it`
  expect "{Invalid.source("a.com/*", :star_in_path)}"
    == `"a.com/*" has a * in its path, which isn't a wildcard, so write the folder ending in /, or %2A for a real *`
  expect "{Invalid.source("data:*", :star_after_scheme)}"
    == `"data:*" is a host on any port to a browser, so write the scheme with just its colon`
}

test "add takes one source and no more" {
  var avatars = Component("avatars")
  avatars.add(:img_src, "https://a.com")
  expect avatars.add(:img_src, each("a.com *", "a.com; script-src *", "")) fails :source(_, _)
  expect shown(avatars) == ["img-src https://a.com (avatars)"]
}

test "a component can't declare what's for reports" {
  expect Component("map", "report-uri /csp") fails :directive("report-uri")
  expect Component("map", "report-to csp") fails :directive("report-to")
  expect Component("map", "script-src 'report-sample'") fails :source("'report-sample'", _)

  var map = Component("map")
  directive = each(Directive.report_uri, Directive.report_to)
  expect map.add(directive, "https://logs.example/r") fails :directive(directive.word)
  expect map.add(:script_src, "'report-sample'") fails :source("'report-sample'", _)
  expect map.needs == []
}
