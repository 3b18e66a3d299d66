// Where the type allows a list, none of the items that were sent there is dropped. This says how
// many items a result has to have.

import ../several_items { item_count }
import ../types { Type, has_type }
import ../values { Value }

// Whether every list of several items still has as many, wherever the type allows a list. It
// follows items and fields, through a choice that the result has and any lists that were taken off
// or put on.
pub spec fn keeps_items(before: Value, target: Type, after: Value) -> Bool {
  is_kept = item_count(after) == item_count(before)
  if item_count(before) > 1 and has_type(:list([]), target) and not is_kept { return false }
  match (before, target) {
    (_, :tolerating(_, inner) | :defaulting(_, inner)) => keeps_items(before, inner, after)
    (_, :one_of(choices)) => any choice in choices {
      has_type(after, choice) and keeps_items(before, choice, after)
    }
    (:list(items), :list(item_type)) => (items.size == 1 and keeps_items(items[0], target, after))
      or (after is :list(made)
        and made.size == items.size
        and every at in 0..items.size { keeps_items(items[at], item_type, made[at]) })
    (_, :list(item_type)) => after is :list([only]) and keeps_items(before, item_type, only)
    (:list(items), :record(_)) => items.size > 0 and keeps_items(items[0], target, after)
    (:record(fields), :record(field_types)) => after is :record(made)
      and every name, field_type in field_types {
        if fields.get(name) is some(field) {
          made.get(name) is some(converted) and keeps_items(field, field_type, converted)
        }
      }
    else => true
  }
}
