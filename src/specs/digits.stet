// Digits never pass through a float on the way to an int. This says where the ints in a result come
// from.

import ../numbers
import ../steps { Step }
import ../values { Value }

// Whether each int that came from text or a decimal was read straight from its digits. It follows
// items and fields, through any lists that were taken off or put on.
pub spec fn keeps_digits(before: Value, after: Value) -> Bool {
  match (before, after) {
    (:list(items), _) => (items.size > 0 and keeps_digits(items[0], after))
      or (after is :list(made)
        and made.size == items.size
        and every at in 0..items.size { keeps_digits(items[at], made[at]) })
    (_, :list(made)) => made.size == 1 and keeps_digits(before, made[0])
    (:record(fields), :record(made)) => every name, field in fields {
      made.get(name) is some(converted) and keeps_digits(field, converted)
    }
    (_, :int(int)) => is_read_from(int, before)
    else => true
  }
}

pub spec fn is_read_from(int: Int, value: Value) -> Bool {
  match value {
    :text(text) => parsed_int(text.trim()) == int
      or (numbers.read_decimal(text.trim()) is some(number) and numbers.whole_part(number) == int)
    :decimal(number) => numbers.whole_part(number) == int
    else => true
  }
}

pub spec fn holds_float(value: Value) -> Bool {
  match value {
    :float(_) => true
    :list(items) => any item in items { holds_float(item) }
    :record(fields) => any _, field in fields { holds_float(field) }
    else => false
  }
}

pub spec fn converts_a_float(steps: [Step]) -> Bool {
  any step in steps { step.conversion.source == :float }
}

pub proof fn unchanged_keeps_digits(value: Value) {
  claim keeps_digits(value, value)

  if value is :list(items) {
    prove every item in items { keeps_digits(item, item) } by { unchanged_keeps_digits(item) }
  } else if value is :record(fields) {
    prove every _, field in fields { keeps_digits(field, field) } by {
      unchanged_keeps_digits(field)
    }
  }
}
