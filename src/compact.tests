import ./component { Component }
import ./lists { spell_out }
import ./scope { find_scopes }
import /tests/samples { hash }

fn short_form(declaration: Str, other: Str = "") -> Text {
  scopes = find_scopes([Component("part", declaration), Component("other", other)])
  lists = compact(Draft { lists: spell_out(scopes, Lists()) }).lists
  clauses = Directive.all
    .filter(it => lists.has(it))
    .map(it => { "{it.word} {lists[it].map(source => "{source}").join(" ")}" })

  clauses.map(clause => clause.trim()).join("; ")
}

test "a directive that adds nothing relies on a broader one" {
  expect short_form("") == "default-src"
  expect short_form("default-src *.a.com; img-src x.a.com; font-src *.a.com")
    == "default-src *.a.com"
  expect short_form("script-src a.com; script-src-elem a.com") == "default-src; script-src a.com"
  expect short_form("default-src 'self' 'nonce'") == "default-src 'nonce' 'self'"
}

test "a directive stays if a broader one would allow more" {
  expect short_form("default-src 'self'; object-src 'none'") == "default-src 'self'; object-src"
  expect short_form("script-src a.com; worker-src 'none'")
    // Frames get nothing either, so this does for both.
    == "default-src; script-src a.com; child-src"
  expect short_form("default-src 'self'; form-action 'self'")
    == "default-src 'self'; form-action 'self'"
}

test "workers rely on script-src once child-src is gone" {
  expect short_form("script-src a.com; frame-src b.com")
    == "default-src; script-src a.com; frame-src b.com"
}

test "what no resource looks at any more is dropped" {
  expect short_form("style-src a.com; style-src-elem b.com")
    == "default-src; style-src-elem a.com b.com"
  expect short_form("default-src 'self' 'unsafe-eval'; script-src a.com")
    == "default-src 'self'; script-src 'self' 'unsafe-eval' a.com"
}

test "attributes keep their own directive if the broader one would cancel them" {
  expect short_form("style-src 'nonce'; style-src-attr 'unsafe-inline'")
    == "default-src; style-src 'nonce'; style-src-attr 'unsafe-inline'"

  // 'strict-dynamic' is here for scripts alone, but in script-src it would stop event handlers.
  expect short_form(
    "script-src 'strict-dynamic'",
    "script-src 'unsafe-inline'; script-src-elem 'none'",
  ) == "default-src; script-src-elem 'strict-dynamic'; script-src-attr 'unsafe-inline'"
}

test "workers keep a directive just if the broader one has 'strict-dynamic'" {
  expect short_form("default-src 'strict-dynamic'") == "default-src 'strict-dynamic'; child-src"
  expect short_form("script-src 'strict-dynamic'; frame-src a.com")
    == "default-src; script-src 'strict-dynamic'; child-src; frame-src a.com"
  expect short_form("script-src 'strict-dynamic'", "script-src a.com; script-src-elem 'none'")
    == "default-src; script-src-elem 'strict-dynamic'; worker-src a.com"
  expect short_form("script-src-elem 'strict-dynamic'")
    == "default-src; script-src-elem 'strict-dynamic'"
}

test "a directive goes once the broader one has been trimmed to match it" {
  expect short_form("default-src 'nonce'; script-src a.com; style-src 'none'")
    == "default-src; script-src 'nonce' a.com"
}

test "'unsafe-hashes' is written only beside a hash" {
  expect short_form("default-src 'unsafe-hashes'; style-src {hash}")
    == "default-src; style-src {hash} 'unsafe-hashes'"
}
