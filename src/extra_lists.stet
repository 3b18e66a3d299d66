// Rule 16 in a proof's terms: which values differ only by outer lists that only hold a list.

import ./values { Value }

// Whether `sent` is `plain` with any number of extra lists around any of its lists, at any depth.
pub spec fn has_extra_lists(sent: Value, plain: Value) -> Bool {
  match (sent, plain) {
    (:list(items), :list(own)) => (items.size == 1 and has_extra_lists(items[0], plain))
      or (items.size == own.size
        and every at in 0..own.size { has_extra_lists(items[at], own[at]) })
    (:record(fields), :record(own)) => (every name, _ in own { fields.has(name) })
      and every name, field in fields {
        own.get(name) is some(part) and has_extra_lists(field, part)
      }
    else => identical(sent, plain)
  }
}
