// A slow model of the best grade that a value can have. It wraps and unwraps at every chance, and
// only asks the package about single values, which numbers.tests covers.

import coerce { Grade, Type, Value }
import ./terms { fault_if_missing }

// Whether any route at all stays within a tolerance that's better than lossy.
pub fn can_convert(value: Value, target: Type, tolerance: Grade) -> Bool {
  if value is :list([only]) and can_convert(only, target, tolerance) { return true }
  match target {
    :anything => true
    :tolerating(_, inner) | :defaulting(_, inner) => can_convert(value, inner, tolerance)
    :one_of(choices) => choices.any(choice => can_convert(value, choice, tolerance))
    :list(item_type) => can_convert(value, item_type, tolerance)
      or (value is :list(items) and items.all(item => can_convert(item, item_type, tolerance)))
    :record(types) => value is :record(fields) and types.all((name, wanted) => {
      field = fields.get(name) else return fault_if_missing(wanted) is none
      can_convert(field, wanted, tolerance)
    })
    else => {
      if value is :list(_) | :record(_) { return false }
      _ = coerce.convert(value, target, tolerance) catch _ { return false }
      true
    }
  }
}
