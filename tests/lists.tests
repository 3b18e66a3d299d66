// Wrapping an item, cutting a list, and converting each item.

import coerce { Refusal, Type, Value, convert, from_json }
import ./support/helpers { ints, result_of, steps_of }

test "a single item is wrapped where a list belongs" {
  outcome = convert(:text("5"), :list(:int), :exact)
  expect outcome.value == ints([5])
  expect outcome.reverse() == Value.text("5")
  expect steps_of(:text("5"), :list(:int)) == "text_to_int (exact), item_to_list (exact)"
}

test "a list of one is unwrapped exactly, and a longer one loses the rest" {
  expect steps_of(:list([:text("5")]), :int) == "list_to_item (exact), text_to_int (exact)"
  expect steps_of(ints([5, 6]), :int) == "list_to_item (lossy)"
  expect convert(ints([5, 6]), :int, :lossy).value == Value.int(5)
  expect steps_of(ints([]), :int) == "refused: this list can't be converted to int"
}

test "each item is graded by itself, and the list has the worst grade" {
  mixed = Value.list([:int(1), :text("02"), :float(3.5), :float(4.0)])
  expect steps_of(mixed, :list(:int))
    == "[1]: text_to_int (respelled), [2]: float_to_int (lossy), [3]: float_to_int (exact)"
  expect convert(mixed, :list(:int), :lossy).grade() == :lossy
  expect convert(mixed, :list(:int), :respelled) fails Refusal { place: [:item(2)], .. }
}

test "an item that has no route is never skipped" {
  expect steps_of(:list([ints([1]), :list([:int(2), :text("x")])]), :list(:list(:int)))
    == "refused: [1][1]: this text can't be converted to int"
}

test "any other list is cut to its first item, where a single item belongs" {
  expect result_of(`[[1,"x"],[2,"y"]]`, :list(:int)) == "[1,2] (lossy)"
  expect result_of("[null,1,2]", Type.int.or_null()) == "null (lossy)"
  expect result_of(`[[{"id":1},{"id":[2,3]}]]`, :list(:list(Type.with_fields([("id", :int)]))))
    == `[[{"id":1},{"id":2}]] (lossy)`
}

test "a list is never wrapped whole, but each of its items is" {
  point = "[51.5,-0.12]"
  points = Type.list(:list(:float))
  expect result_of(point, points, :exact) == "[[51.5],[-0.12]] (exact)"
  expect convert(from_json(point), points, :exact).reverse() == from_json(point)
}

test "null or a blank becomes a list of one, if its item type can hold it" {
  expect result_of("null", :list(Type.text.or_null())) == "[null] (exact)"
  expect result_of(`""`, Type.list(:text).or_null()) == `[""] (exact)`
  expect result_of(`""`, Type.list(:int).or_null()) == "null (respelled)"
}
