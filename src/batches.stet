// A batch is a list of two or more items, with any lists of one that are around it. Where the type
// allows a list, a batch is never cut to its first item.

import ./types { Type, has_type }
import ./values { Value }
import ./specs/reach { innermost }
import ./specs/rows { outer_lists }

// allow(deep-input): it only goes as deep as the value that the caller has built.
pub fn is_batch(items: [Value]) -> Bool {
  claim result == (item_count(:list(items)) > 1)

  if items is [:list(inner)] { is_batch(inner) } else { items.size > 1 }
}

// Takes off every outer list that only holds a list. Returns how many there were, and the items
// that are left.
// allow(deep-input): it only goes as deep as the value that the caller has built.
pub fn without_outer_lists(items: [Value]) -> (Size, [Value]) {
  claim result.0 == outer_lists(items), identical(result.1, innermost(items))

  [:list(inner)] = items else return (0, items)
  (outer_count, core) = without_outer_lists(inner)
  (outer_count + 1, core)
}

// How many items a value has, once any lists of one are taken off.
pub spec fn item_count(value: Value) -> Int {
  match value {
    :list([only]) => item_count(only)
    :list(items) => items.size
    else => 1
  }
}

// Whether the value is a batch that could only have this type by being cut.
pub spec fn is_cut(value: Value, target: Type) -> Bool {
  item_count(value) > 1 and not has_type(:list([]), target)
}

// Whether every batch still has as many items, wherever the type allows a list. It follows items
// and fields, through a choice that the result has and any lists that were taken off or put on.
pub spec fn keeps_batches(before: Value, target: Type, after: Value) -> Bool {
  is_kept = item_count(after) == item_count(before)
  if item_count(before) > 1 and has_type(:list([]), target) and not is_kept { return false }
  match (before, target) {
    (_, :tolerating(_, inner) | :defaulting(_, inner)) => keeps_batches(before, inner, after)
    (_, :one_of(choices)) => any choice in choices {
      has_type(after, choice) and keeps_batches(before, choice, after)
    }
    (:list(items), :list(item_type)) => (items.size == 1 and keeps_batches(items[0], target, after))
      or (after is :list(made)
        and made.size == items.size
        and every at in 0..items.size { keeps_batches(items[at], item_type, made[at]) })
    (_, :list(item_type)) => after is :list([only]) and keeps_batches(before, item_type, only)
    (:list(items), :record(_)) => items.size > 0 and keeps_batches(items[0], target, after)
    (:record(fields), :record(field_types)) => after is :record(made)
      and every name, field_type in field_types {
        if fields.get(name) is some(field) {
          made.get(name) is some(converted) and keeps_batches(field, field_type, converted)
        }
      }
    else => true
  }
}
