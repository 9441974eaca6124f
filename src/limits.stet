// What an application lets its components ask for.
import ./component { Component, Invalid }
import ./cover { covers }
import ./directive { Resource }
import ./lists { Lists, governor }
import ./source { Source }

pub type Limits { pub readonly ceiling: Lists = Lists(), pub readonly max_bytes: Size? = none }

pub const unlimited = Limits {}

// `ceiling` lists the widest sources that a need may ask for, in the header's syntax. As in a
// browser, a specific directive replaces its fallback, and a resource with neither has no limit.
// `max_bytes` limits the header's value, with its nonce.
pub fn Limits.new(ceiling: Str = "", max_bytes: Size? = none) -> Limits fails Invalid {
  var lists = Lists()
  for need in Component("limits", ceiling).needs {
    lists.get_or_insert(need.directive, []).push(need.source)
  }

  Limits { ceiling: lists, max_bytes }
}

pub fn Limits.permits(self, source: Source, resource: Resource) -> Bool {
  directive = governor(@ceiling, resource) else return true
  @ceiling[directive].any(limit => is_within(source, limit))
}

// A component that has the nonce can run any code that it likes, so a hash gives it nothing more.
fn is_within(source: Source, limit: Source) -> Bool {
  covers(limit, source) or (source is :hash(_) and limit == :keyword(:nonce))
}
