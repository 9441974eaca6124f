import ./component { Component }
import ./scope { find_scopes }

fn long_form(declarations: [Str]) -> Lists {
  spell_out(find_scopes(declarations.map(text => Component("part", text))), Lists())
}

fn shown(lists: Lists, directive: Directive) -> Text? {
  (try lists.get(directive)).map(source => "{source}").join(" ")
}

test "each directive keeps what broader ones give" {
  lists =
    long_form(["default-src 'self'", "script-src s.com", "child-src c.com", "worker-src blob:"])
  expect shown(lists, :default_src) == "'self'"
  expect shown(lists, :script_src_elem) == "'self' s.com"
  expect shown(lists, :frame_src) == "'self' c.com"
  expect shown(lists, :worker_src) == "'self' blob: c.com s.com"
  expect shown(lists, :script_src_attr) == ""
}

test "a wildcard takes the place of the hosts that it covers" {
  expect shown(long_form(["default-src x.a.com a.com", "img-src *.a.com"]), :img_src)
    == "*.a.com a.com"
}

test "a directive that defers to no other is written only if it's named" {
  lists = long_form(["default-src 'self'; base-uri 'none'"])
  expect shown(lists, :base_uri) == "" and governor(lists, :base) == :base_uri
  expect shown(lists, :form_action) is none and governor(lists, :form) is none
}
