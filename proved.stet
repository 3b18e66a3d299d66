// Rules about several calls, which are proved for every value and type.

import ./coerce { Grade, Type, Value }
import ./src/steps

// Converts a value and reverses the outcome. Only `convert` makes an Outcome, so this covers every
// call of `reverse`.
pub fn round_trip(value: Value, target: Type, tolerance: Grade) -> (Grade, Value?) {
  claim if succeeds {
    identical(result.1, if result.0 is :exact { some(value) } else { none })
  }

  // A `never panics` can't say this, since it may not rest on Stet's model of Maps.
  claim before steps.cannot_undo() { false }

  outcome = coerce.convert(value, target, tolerance)
  (outcome.grade(), outcome.reverse())
}
