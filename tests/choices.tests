// Which choice of type is taken, and which one a refusal blames.

import coerce { Refusal, Type, Value, convert, from_json }
import ./support/generators { mixed_values }
import ./support/helpers { ints, problems_of, result_of, rows_with, steps_of }
import ./support/import_checks { check_as_fields, check_import }

fn card_type() -> Type { Type.with_fields([("number", :int), ("cvc", :int)]) }

fn transfer_type() -> Type { Type.with_fields([("iban", :text), ("fee", :int)]) }

fn payment_type() -> Type { :one_of([card_type(), transfer_type()]) }

test "of several types, one that loses nothing is chosen, whatever the tolerance allows" {
  number = Type.one_of([:int, :float])
  expect convert(:text("3.5"), number, :lossy).value == Value.float(3.5)
  expect convert(:text("3"), number, :lossy).value == Value.int(3)

  float_first = Type.one_of([:float, :int])
  expect convert(:text("3"), float_first, :lossy).value == Value.float(3.0)
  expect convert(:text("9007199254740993"), float_first, :lossy).value
    == Value.int(9007199254740993)
  expect convert(ints([1, 2]), :one_of([:int, :list(:text)]), :lossy).grade() == :exact
}

test "if every type loses something, the smallest loss is chosen" {
  pi = Value.text("3.14159265358979323846")
  expect convert(pi, :one_of([:int, :float]), :lossy).value == Value.float(3.141592653589793)
  expect steps_of(:int((1 << 53) + 1), :one_of([:bool, :float])) == "int_to_float (lossy)"

  halves = Value.list([:float(1.5), :float(2.5)])
  expect convert(halves, :one_of([:float, :list(:int)]), :lossy).value == ints([1, 2])
}

test "a value that already has one of the types is left alone" {
  expect steps_of(:text("3"), :one_of([:int, :text])) == ""
  expect steps_of(each(Value.null, Value.text("")), Type.text.or_null()) == ""
}

test "blank text is null only where null is allowed" {
  expect steps_of(:text(""), Type.int.or_null()) == "text_to_null (respelled)"
  expect steps_of(:text(""), :int) == "refused: this text can't be converted to int"
}

test "no choice cuts a list, if any choice allows one" {
  optional = Type.list(:int).or_null()
  expect result_of("[null,1,2]", optional) == "refused: [0]: this null can't be converted to int"
  expect result_of("[1,null,2]", optional) == "refused: [1]: this null can't be converted to int"
  expect result_of("[null]", optional) == "null (exact)"

  either = each(Type.one_of([:int, :list(:int)]), :one_of([Type.int.or_null(), optional]))
  expect result_of(`[1,"x",2]`, either) == "refused: [1]: this text can't be converted to int"
  expect result_of(`[1,"2",[3,4]]`, either) == "[1,2,3] (lossy)"
}

test "a bad cell doesn't turn a list of rows into one row" {
  row = Type.with_fields([("kg", :int)])
  target = Type.one_of(each([row, :list(row)], [Type.list(row), row]))
  expect result_of(rows_with(`"n/a"`), target)
    == "refused: [500].kg: this text can't be converted to int"
  expect result_of(rows_with("[2,3]"), target) == "{rows_with("2")} (lossy)"
}

test "an item or a field goes by its type in each choice" {
  target = Type.one_of([Type.with_fields([("a", :list(:int))]), Type.with_fields([("a", :int)])])
  expect result_of(`{"a":[1,"x"]}`, target) == `{"a":1} (lossy)`
}

test "a record takes a choice that it has a route to, even one that names none of its fields" {
  cash = Type.with_fields([("change", Type.int.with_default(:int(0)))])
  expect result_of(`{"iban":"DE1","fee":"x"}`, :one_of([transfer_type(), cash]), :exact)
    == `{"iban":"DE1","fee":"x","change":0} (exact)`
}

test "when no choice works, the refusal is from the one that got furthest" {
  expect steps_of(:text("x"), Type.int.or_null())
    == "refused: this text can't be converted to one of (int, null)"
  expect steps_of(:list([:int(1), :text("x")]), Type.list(:int).or_null())
    == "refused: [1]: this text can't be converted to int"
  expect convert(:null, :one_of([]), :lossy) fails Refusal { reason: :no_route(:null, _), .. }
}

test "a record with no route is refused by the choice that names most of its fields" {
  payment = each(payment_type(), payment_type().or_null())
  expect result_of(`{"iban":"DE1","fee":"x"}`, payment)
    == "refused: fee: this text can't be converted to int"

  sent = `[{"iban":"DE1"},{"number":"x","fee":"y"},{"number":1,"iban":null,"fee":"y"}]`
  expect problems_of(sent, payment, :lossy) == [
    ["[0].fee: this field is missing"],
    ["[1].cvc: this field is missing", "[1].number: this text can't be converted to int"],
    [
      "[2].iban: this null can't be converted to text",
      "[2].fee: this text can't be converted to int",
    ],
  ]
}

test "a record that's taken out of a list is refused by that choice too" {
  sent = each(`[{"iban":"DE1","fee":"x"}]`, `[{"iban":"DE1","fee":"x"},{"number":1,"cvc":2}]`)
  expect result_of(sent, payment_type()) == "refused: [0].fee: this text can't be converted to int"
}

test "only a record choice is passed over, and nested choices count as one list" {
  deep = Type.with_fields([("iban", Type.with_fields([("a", card_type())]))])
  transfers = Type.list(Type.with_fields([("iban", card_type())]))
  sent = `{"iban":{"a":{}},"fee":"x"}`
  expect result_of(sent, :one_of([deep, transfers]))
    == "refused: iban.a.number: this field is missing"
  expect result_of(sent, :one_of([:one_of([deep, transfers]), transfer_type()]))
    == "refused: iban.number: this field is missing"
}

test "of two choices that both have problems, only one's are given" {
  set_time_limit(120s)
  values = mixed_values()
  leaves: List<Type> = [:int, Type.bool.with_tolerance(:lossy), :list(:int)]
  choices = leaves.flat_map(leaf => [
    Type.list(leaf),
    Type.with_fields([("a", leaf)]),
    Type.with_fields([("c", :int), ("b", leaf), ("a", leaf)]),
    Type.list(Type.with_fields([("a", leaf), ("b", :int)])).or_null().with_tolerance(:respelled),
  ])
  for first in choices {
    for second in choices { check_as_fields(values, :one_of([first, second]), :exact) }
  }
}

test "of three choices, however they're nested, a record's problems are the model's" {
  set_time_limit(120s)
  sources = [
    `{}`,
    `{"a":"x"}`,
    `{"b":"x","c":"01"}`,
    `{"a":{"a":"x"},"b":1}`,
    `{"c":"x","a":{},"b":1}`,
  ]
  values = sources.flat_map(source => {
    ["_", "[[_]]", `[_,{"c":1}]`].map(around => from_json(around.replace("_", source)))
  })

  a = Type.with_fields([("a", :int)])
  choices: List<Type> = [
    a,
    Type.with_fields([("a", a)]).with_tolerance(:lossy),
    Type.with_fields([("b", :int), ("a", :int)]),
    Type.with_fields([("c", :int), ("b", :int), ("d", :int)]).with_default(:null),
    Type.list(Type.with_fields([("a", a)])),
    :null,
  ]
  (first, second, third) = (each(choices), each(choices), each(choices))
  for target in [
    Type.one_of([first, second, third]),
    Type.one_of([Type.one_of([first, second]).with_tolerance(:respelled), third]),
    Type.one_of([first, :one_of([second.or_null(), third])]),
  ] {
    check_as_fields(values, target, :exact)
    check_import(:list(values), target, :exact)
  }
}
