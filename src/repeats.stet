// Leaves out what a list has already said.

// Returns each distinct item once, in order of first appearance.
pub fn without_repeats<T: Key + Copy>(take items: List<T>) -> List<T> {
  claim every item in result { (old items).has(item) }
  claim every item in old items { result.has(item) }
  claim result.all_distinct(it => it)

  // `Set.of` would copy each item, and a report's can be large.
  var seen = Set<T>()
  seen.reserve(items.size)
  for item in take items { seen.put(item) }

  seen.into_list()
}

// Returns the first of each group of items that are alike. It's quick only if the groups are few.
pub fn one_of_each<T: Equal + Copy>(items: [T], are_alike: fn(T, T) -> Bool) -> List<T> {
  claim every first in result { items.has(first) }
  claim every item in items {
    any first in result { are_alike(first, item) }
  }

  var firsts = List<T>()
  for item in items {
    if not firsts.any(first => are_alike(first, item)) { firsts.push(item) }
  }

  firsts
}
