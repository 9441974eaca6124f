import ./source { parse }
import /tests/browser { list_allows }
import /tests/samples { as_sent, checks, words }

test "the directives are those that a browser knows, and each case has its own name" {
  expect Directive.all.map(directive => "{directive.word}").sorted()
    == (browser.directives + browser.report_directives).sorted()
  for directive in Directive.all { expect directive.word == directive.name.replace("_", "-") }
}

// A directive and those that it defers to, in the order that a browser tries them.
fn chain_text(directive: Directive) -> Text {
  Directive.all.filter(broad => defers_to(directive, broad)).reversed().map(it => it.word).join(" ")
}

test "a directive defers to those that the standard gives it" {
  expect chain_text(:worker_src) == "worker-src child-src script-src default-src"
  expect chain_text(:frame_src) == "frame-src child-src default-src"
  expect chain_text(:script_src_attr) == "script-src-attr script-src default-src"
  expect chain_text(:style_src_elem) == "style-src-elem style-src default-src"
  expect chain_text(:img_src) == "img-src default-src"
  expect chain_text(:form_action) == "form-action"
}

test "'strict-dynamic' cancels hosts for scripts alone" {
  resource = each(Resource.all)
  expect cancels(:keyword(:strict_dynamic), :star, resource) == (resource == :script)
}

test "every directive defers as it does in the model browser" {
  directive = each(Directive.all)
  expect chain_text(directive) == browser.chain_for(directive.word).join(" ")
}

test "there's one resource for each directive that a request can come under" {
  expect Resource.all.map(resource => "{resource.directive.word}").sorted()
    == Set.of(checks.map(check => check.directive)).keys()
}

test "a report names the resource that its directive is for" {
  expect Resource.all.map(it => "{it.directive.word}: {it.name}, {it.description}").join("\n")
    == """
      script-src-elem: script, scripts
      script-src-attr: script_attribute, event handler attributes
      script-src: eval, eval
      style-src-elem: style, style sheets
      style-src-attr: style_attribute, style attributes
      img-src: image, images
      font-src: font, fonts
      media-src: media, audio and video
      connect-src: connection, connections
      manifest-src: manifest, manifests
      object-src: object, objects
      frame-src: frame, frames
      worker-src: worker, workers
      base-uri: base, base URLs
      form-action: form, form targets
      frame-ancestors: ancestor, embedding pages
      default-src: other, other resources
      """
}

// The requests for `resource` that the model browser lets through, given a list of sources.
fn let_through(list: [Text], resource: Resource) -> List<browser.Check> {
  sent = list.map(word => as_sent(word))
  checks.filter(check => check.directive == resource.directive.word and list_allows(sent, check))
}

test "a source works by itself just where it does in the model browser" {
  resource = each(Resource.all)
  for word in words {
    works = applies(parse(word), resource) and not needs_partner(parse(word), resource)
    expect (word, works) == (word, let_through([word], resource).size > 0)
  }
}

test "'unsafe-hashes' adds to another source just where it does in the model browser" {
  resource = each(Resource.all)
  keyword = Source.keyword(:unsafe_hashes)
  for word in words {
    adds = let_through([word, "'unsafe-hashes'"], resource) != let_through([word], resource)
    expect (word, adds) == (word, applies(keyword, resource) and are_partners(keyword, parse(word)))
  }
}

test "one source cancels another just where it does in the model browser" {
  resource = each(Resource.all)
  for victim in words {
    alone = let_through([victim], resource)
    if alone.is_empty() { continue }
    for other in words {
      together = let_through([victim, other], resource)
      is_lost = alone.any(check => not together.has(check))
      is_canceled = cancels(parse(other), parse(victim), resource)
      expect (other, victim, is_canceled) == (other, victim, is_lost)
    }
  }
}
