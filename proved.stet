// Rules about several calls, which are proved for every value and type.

import ./coerce { Grade, Type, Value }
import ./src/steps
import ./src/specs/extra_lists { has_extra_lists }

// Converts a value and reverses the outcome. Only `convert` makes an Outcome, so this covers every
// call of `reverse`.
pub fn round_trip(value: Value, target: Type, tolerance: Grade) -> (Grade, Value?) {
  claim if succeeds {
    identical(result.1, if result.0 is :exact { some(value) } else { none })
  }

  // A `never panics` can't say this, since it may not rest on Stet's model of Maps.
  claim before steps.cannot_undo() { false }

  outcome = coerce.convert(value, target, tolerance)
  (outcome.grade(), outcome.reverse())
}

// Extra lists around a list, in any field or item, neither give a value a route nor take one away.
pub proof fn extra_lists_change_no_route(sent: Value, plain: Value, target: Type) {
  require has_extra_lists(sent, plain)
  claim if has_route(sent, target) returns with_lists and has_route(plain, target) returns without {
    with_lists == without
  }

  extra_lists.reaches_the_same_types(sent, plain, target)
}

// Whether it's accepted, or only a tolerance in the type stands in the way.
fn has_route(value: Value, target: Type) -> Bool {
  _ = coerce.convert(value, target, :lossy) catch refusal {
    return refusal.reason is :over_tolerance(_, _)
  }

  true
}
