// An outer list is a list that only holds a list, as the first two in [[[1, 2]]] do. The items that
// are left once they're all taken off are the core, which there is 1 and 2.

import ./values { Value }

// Returns how many outer lists there were, and the core.
// allow(deep-input): it only goes as deep as the value that the caller has built.
pub fn take_off(items: [Value]) -> (Size, [Value]) {
  claim result.0 == count_of(items), identical(result.1, core_of(items))

  [:list(inner)] = items else return (0, items)
  (count, core) = take_off(inner)
  (count + 1, core)
}

// Whether there's another outer list, anywhere inside the core.
pub fn has_more_in_core(items: [Value]) -> Bool { take_off(items).1.any(holds_outer_list) }

fn holds_outer_list(value: Value) -> Bool {
  match value {
    :list(items) => items is [:list(_)] or items.any(holds_outer_list)
    :record(fields) => fields.any((_, field) => holds_outer_list(field))
    else => false
  }
}

pub spec fn count_of(items: [Value]) -> Int {
  if items is [:list(inner)] { count_of(inner) + 1 } else { 0 }
}

pub spec fn core_of(items: [Value]) -> [Value] {
  if items is [:list(inner)] { core_of(inner) } else { items }
}
