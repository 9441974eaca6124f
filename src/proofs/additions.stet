// Why what the application adds changes neither what a header allows nor how it's read.
part of additions

// Each resource relies on the same directive as before, where an addition cancels nothing, and
// either does nothing for that resource or is canceled.
proof fn additions_allow_nothing(
  written: Lists,
  lists: Lists,
  reporting: Reporting?,
  fallbacks: Bool,
) {
  require is_extended(written, lists, reporting, fallbacks)
  claim allow_the_same(written, lists)

  prove every directive: Directive {
    directive.is_for_reports() or written.has(directive) == lists.has(directive)
  }

  prove every resource: Resource { governor(written, resource) == governor(lists, resource) }
  prove every resource: Resource {
    every request: Request {
      allows(written, resource, request) == allows(lists, resource, request)
    }
  } by {
    if governor(lists, resource) is some(directive) {
      prove every source in lists[directive] { written[directive].has(source) }
      prove every source in written[directive] {
        lists[directive].has(source)
          or source.is_for_reports()
          or source == :keyword(:nothing)
          or fallbacks_for(directive, lists, fallbacks).has(source)
      }
    }
  }
}

pub proof fn stays_writable(written: Lists, lists: Lists, reporting: Reporting?, fallbacks: Bool) {
  require is_extended(written, lists, reporting, fallbacks), is_writable(lists)
  claim is_writable(written)

  prove every directive, sources in written {
    every source in sources { is_word(spelling(source)) }
  } by {
    prove is_extended_at(directive, written, lists, reporting, fallbacks)
  }
}

// An older browser consults the same directives as before, and no addition cancels anything.
pub proof fn older_loses_nothing(
  written: Lists,
  lists: Lists,
  reporting: Reporting?,
  fallbacks: Bool,
) {
  require is_extended(written, lists, reporting, fallbacks)
  claim every element: Element {
    every request: Request {
      if list_allows(older_list_for(lists, element), element.resource, request) {
        list_allows(older_list_for(written, element), element.resource, request)
      }
    }
  }
}
