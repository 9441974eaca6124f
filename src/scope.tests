import /tests/samples { hash }

// The resources of the first need of the first component.
fn first_scope(declarations: [Str]) -> List<Resource> {
  find_scopes(declarations.map(text => Component("part", text)))[0].resources
}

test "a need reaches what defers to its directive, if its source means anything there" {
  expect first_scope(["script-src a.com"]) == [:script, :worker]
  expect first_scope(["script-src a.com; worker-src b.com"]) == [:script, :worker]
  expect first_scope(["default-src 'nonce'"]) == [:script, :style]
  expect first_scope(["default-src 'unsafe-eval'"]) == [:eval]
  expect first_scope(["img-src 'nonce'"]) == []
  expect not first_scope(["default-src *"]).has(:form)
}

test "'none' narrows its own component's broader needs, and nobody else's" {
  expect first_scope(["script-src a.com; worker-src 'none'"]) == [:script]
  expect first_scope(["script-src a.com", "worker-src 'none'"]) == [:script, :worker]
}

test "'none' closes what its component has no nearer directive for" {
  expect first_scope(["child-src 'none'"]) == [:frame, :worker]
  expect first_scope(["child-src 'none'; worker-src blob:"]) == [:frame]
  expect first_scope(["default-src 'none'"]) == [:other]
}

test "a hash is for attributes only if its own component says 'unsafe-hashes'" {
  expect first_scope(["style-src {hash} 'unsafe-hashes'"]) == [:style, :style_attribute]
  expect first_scope(["style-src {hash}", "style-src 'unsafe-hashes'"]) == [:style]
}

test "'unsafe-hashes' is only for resources that its own component has a hash for" {
  expect first_scope(["default-src 'unsafe-hashes'; style-src {hash}"]) == [:style_attribute]
  expect first_scope(["script-src 'unsafe-hashes' {hash}"]) == [:script, :script_attribute]
  expect first_scope(["script-src 'unsafe-hashes'", "script-src {hash}"]) == []
}
