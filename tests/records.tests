// Converting a record's fields, and what a refusal says of a nested place.

import coerce { Refusal, Type, Value, convert, from_json, to_json }
import ./support/helpers { result_of, steps_of }

fn order_type() -> Type {
  line = Type.with_fields([("quantity", :int)])
  Type.with_fields([("paid", :bool), ("note", Type.text.or_null()), ("lines", :list(line))])
}

fn line_of(take quantity: Value) -> Value { Value.with_fields([("quantity", quantity)]) }

test "a record's fields are converted, and those that aren't named are kept" {
  original =
    Value.with_fields([("lines", line_of(:text("2"))), ("x", :text("1")), ("paid", :int(0))])
  outcome = convert(original, order_type(), :exact)
  expect outcome.value == Value.with_fields([
    ("lines", :list([line_of(:int(2))])),
    ("x", :text("1")),
    ("paid", :bool(false)),
  ])
  expect outcome.reverse() == original
  expect steps_of(original, order_type())
    == "lines.quantity: text_to_int (exact), lines: item_to_list (exact), paid: int_to_bool (exact)"
}

test "a record in a list of one is unwrapped" {
  expect steps_of(:list([line_of(:int(1))]), Type.with_fields([("quantity", :float)]))
    == "list_to_item (exact), quantity: int_to_float (exact)"
}

test "the last of a repeated name wins" {
  expect to_json(Value.with_fields([("a", :int(1)), ("a", :int(2))])) == `{"a":2}`
  expect result_of(`{"a":1}`, Type.with_fields([("a", :bool), ("a", :text)])) == `{"a":"1"} (exact)`
}

test "a refusal says which field is wrong or missing" {
  lines = Value.list([line_of(:int(1)), line_of(:null)])
  expect steps_of(Value.with_fields([("paid", :bool(true)), ("lines", lines)]), order_type())
    == "refused: lines[1].quantity: this null can't be converted to int"
  expect steps_of(Value.with_fields([("paid", :bool(true))]), order_type())
    == "refused: lines: this field is missing"
  expect steps_of(:int(1), order_type()) == "refused: this int can't be converted to record"
}

test "a refusal names the type that belongs at its place" {
  target = Type.one_of([:null, :list(Type.with_fields([("a", :list(Type.float.or_null()))]))])
  expect steps_of(from_json(`{"a":"x"}`), target)
    == "refused: a: this text can't be converted to one of (float, null)"
  expect steps_of(from_json(`[[2,{"a":1}]]`), target)
    == "refused: [0][0]: this int can't be converted to record"
}

test "a refusal's place counts the lists that would have been taken off" {
  grid = Type.list(:list(:int))
  expect steps_of(from_json(`[[1,"x"]]`), grid)
    == "refused: [0][1]: this text can't be converted to int"
  expect steps_of(from_json(`[[[1,"x"],[2]]]`), :list(grid))
    == "refused: [0][0][1]: this text can't be converted to int"
  expect steps_of(from_json(`[{"paid":true}]`), order_type())
    == "refused: [0].lines: this field is missing"
  expect convert(from_json(`[[1,"02"]]`), :list(:int), :exact) fails Refusal {
    place: [:item(0), :item(1)],
    ..,
  }
}
