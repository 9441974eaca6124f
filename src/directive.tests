// A directive's fallbacks, in the order that a browser tries them.
fn fallbacks(directive: Directive) -> Text {
  Directive.all
    .filter(broad => falls_back_to(directive, broad))
    .reversed()
    .map(it => it.word)
    .join(" ")
}

test "the fallbacks are the standard's" {
  expect fallbacks(:worker_src) == "worker-src child-src script-src default-src"
  expect fallbacks(:frame_src) == "frame-src child-src default-src"
  expect fallbacks(:script_src_attr) == "script-src-attr script-src default-src"
  expect fallbacks(:style_src_elem) == "style-src-elem style-src default-src"
  expect fallbacks(:img_src) == "img-src default-src"
  expect fallbacks(:form_action) == "form-action"
}

test "'strict-dynamic' cancels hosts for scripts alone" {
  resource = each(Resource.all)
  expect cancels(:keyword(:strict_dynamic), :star, resource) == (resource == :script)
}
