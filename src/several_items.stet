// A list has several items if there are two or more, once its outer lists are taken off. Such a
// list is never cut to its first item where the type allows a list, or where it's an import's row.

import ./types { Type, has_type }
import ./values { Value }

// allow(deep-input): it only goes as deep as the value that the caller has built.
pub fn has_several_items(value: Value) -> Bool {
  claim result == (item_count(value) > 1)

  :list(items) = value else return false
  if items is [only] { has_several_items(only) } else { items.size > 1 }
}

// How many items a value has, once any lists of one are taken off.
pub spec fn item_count(value: Value) -> Int {
  match value {
    :list([only]) => item_count(only)
    :list(items) => items.size
    else => 1
  }
}

// Whether the value has several items, and could only have this type by being cut.
pub spec fn is_cut(value: Value, target: Type) -> Bool {
  item_count(value) > 1 and not has_type(:list([]), target)
}
