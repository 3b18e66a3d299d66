// Compares answers that may hold a drawn default. That may be NaN, and then `==` would find a right
// answer unequal to itself. These take NaN to be NaN, and also go by the order of a record's
// fields.

import coerce { Refusal, Step, Type, Value }

pub fn is_same_value(a: Value?, b: Value?) -> Bool {
  match (a, b) {
    (some(:float(x)), some(:float(y))) => x.bits() == y.bits() or (x.is_nan() and y.is_nan())
    (some(:list(xs)), some(:list(ys))) => are_pairs(xs, ys, (x, y) => is_same_value(x, y))
    (some(:record(xs)), some(:record(ys))) =>
      xs.keys() == ys.keys() and is_same_value(Value.list(xs.values()), Value.list(ys.values()))
    else => a == b
  }
}

pub fn are_same_steps(steps: [Step], others: [Step]) -> Bool {
  are_pairs(steps, others, (a, b) => {
    Step { ..a, default: none } == Step { ..b, default: none }
      and is_same_value(a.default?.value, b.default?.value)
  })
}

pub fn are_same_refusals(refusals: [Refusal], others: [Refusal]) -> Bool {
  are_pairs(refusals, others, (a, b) => match (a.reason, b.reason) {
    (:no_route(kind, wanted), :no_route(other_kind, other)) =>
      a.place == b.place and kind == other_kind and is_same_type(wanted.value, other.value)
    else => a == b
  })
}

fn is_same_type(a: Type, b: Type) -> Bool {
  match (a, b) {
    (:list(x), :list(y)) => is_same_type(x, y)
    (:record(xs), :record(ys)) =>
      xs.keys() == ys.keys() and are_pairs(xs.values(), ys.values(), is_same_type)
    (:one_of(xs), :one_of(ys)) => are_pairs(xs, ys, is_same_type)
    (:tolerating(own, x), :tolerating(other, y)) => own == other and is_same_type(x, y)
    (:defaulting(own, x), :defaulting(other, y)) =>
      is_same_value(own.value, other.value) and is_same_type(x, y)
    else => a == b
  }
}

fn are_pairs<T>(xs: [T], ys: [T], is_pair: fn(T, T) -> Bool) -> Bool {
  xs.size == ys.size and every at in 0..xs.size { is_pair(xs[at], ys[at]) }
}

test "NaN is the same as itself, and doesn't hide a difference beside it" {
  nan = Value.float(F64.nan())
  record = Value.with_fields([("a", nan), ("b", :int(1))])
  expect is_same_value(record, record)
  expect not is_same_value(record, Value.with_fields([("a", nan), ("b", :int(2))]))
  expect not is_same_value(record, Value.with_fields([("b", :int(1)), ("a", nan)]))
}
