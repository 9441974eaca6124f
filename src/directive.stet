// The directives, the kinds of resource that they govern, and what a source means for each kind.
import ./source { Source }

// A directive comes after those that it defers to. The header lists them in this order.
pub table Directive | word: Str {
  default_src       | "default-src"
  script_src        | "script-src"
  script_src_elem   | "script-src-elem"
  script_src_attr   | "script-src-attr"
  style_src         | "style-src"
  style_src_elem    | "style-src-elem"
  style_src_attr    | "style-src-attr"
  img_src           | "img-src"
  font_src          | "font-src"
  media_src         | "media-src"
  connect_src       | "connect-src"
  manifest_src      | "manifest-src"
  object_src        | "object-src"
  child_src         | "child-src"
  frame_src         | "frame-src"
  worker_src        | "worker-src"
  base_uri          | "base-uri"
  form_action       | "form-action"
  frame_ancestors   | "frame-ancestors"
  report_uri        | "report-uri"
  report_to         | "report-to"
}

// Only the application can set these, and no resource relies on them.
pub fn Directive.is_for_reports(self) -> Bool { self is :report_uri | :report_to }

// What a browser asks the policy about, and the directive that it looks for first. `other` is
// whatever has no directive of its own, now or in a later standard.
pub table Resource | directive: Directive | description: Str {
  script           | :script_src_elem     | "scripts"
  script_attribute | :script_src_attr     | "event handler attributes"
  eval             | :script_src          | "eval"
  style            | :style_src_elem      | "style sheets"
  style_attribute  | :style_src_attr      | "style attributes"
  image            | :img_src             | "images"
  font             | :font_src            | "fonts"
  media            | :media_src           | "audio and video"
  connection       | :connect_src         | "connections"
  manifest         | :manifest_src        | "manifests"
  object           | :object_src          | "objects"
  frame            | :frame_src           | "frames"
  worker           | :worker_src          | "workers"
  base             | :base_uri            | "base URLs"
  form             | :form_action         | "form targets"
  ancestor         | :frame_ancestors     | "embedding pages"
  other            | :default_src         | "other resources"
}

// Whether `broad` is `specific` itself, or one that a browser tries when `specific` is missing.
pub table defers_to(specific: Directive, broad: Directive) -> Bool {
  :base_uri or :form_action or :frame_ancestors | _                 => specific == broad
  :report_uri or :report_to          | _                            => specific == broad
  _                                  | :default_src                 => true
  :script_src_elem or :script_src_attr or :worker_src | :script_src => true
  :style_src_elem or :style_src_attr | :style_src                   => true
  :frame_src or :worker_src          | :child_src                   => true
  _                                  | _                            => specific == broad
}

// Whether `source` can let anything through for `resource`, in some browser.
pub fn applies(source: Source, resource: Resource) -> Bool {
  is_attribute = resource is :script_attribute | :style_attribute
  is_element = resource is :script | :style
  is_fetched = not is_attribute and resource != :eval
  match source {
    :keyword(:nothing) | :destination(_) | :report_sample => false
    :keyword(:nonce) => is_element
    :keyword(:strict_dynamic) => resource is :script | :worker
    :keyword(:unsafe_inline) | :hash(_) => is_element or is_attribute
    // A javascript: link is checked as a script, and its hash needs this keyword.
    :keyword(:unsafe_hashes) => is_attribute or resource == :script
    :keyword(:unsafe_eval | :wasm_unsafe_eval) => resource == :eval
    :keyword(:same_origin) | :star | :scheme(_) => is_fetched
    // An embedding page is matched by its origin, which has no path.
    :site(site) => is_fetched and (resource != :ancestor or site.path == "")
  }
}

// Whether a need for `source` can be about `resource`. A browser may ignore 'strict-dynamic' for
// workers, so they're never given it. Another may honor it, so it still `applies` to them, which
// stops compacting from leaving them to a broader directive that has it.
pub fn is_meant_for(source: Source, resource: Resource) -> Bool {
  applies(source, resource) and (source != :keyword(:strict_dynamic) or resource == :script)
}

// Whether `source` only works for `resource` if a partner is beside it.
pub fn needs_partner(source: Source, resource: Resource) -> Bool {
  source == :keyword(:unsafe_hashes)
    or (source is :hash(_) and resource is :script_attribute | :style_attribute)
}

pub fn are_partners(a: Source, b: Source) -> Bool {
  (a, b) is (:hash(_), :keyword(:unsafe_hashes)) | (:keyword(:unsafe_hashes), :hash(_))
}

// Whether a browser ignores `victim` for `resource` when `canceler` is in the same directive.
pub fn cancels(canceler: Source, victim: Source, resource: Resource) -> Bool {
  match (canceler, victim) {
    (:keyword(:nonce) | :hash(_), :keyword(:unsafe_inline)) => true
    (:keyword(:strict_dynamic), :keyword(:unsafe_inline)) => resource is :script | :script_attribute
    (:keyword(:strict_dynamic), :keyword(:same_origin) | :star | :scheme(_) | :site(_)) =>
      resource == :script
    else => false
  }
}
