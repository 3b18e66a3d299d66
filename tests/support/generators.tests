// Values and types to try against the slow models: drawn ones, and every small one of some sort.

import coerce { Grade, Type, Value }

// A Value can't be generated, so these stand in. There are few leaves, so that they often fit.
pub type Sample =
  | null
  | yes
  | one
  | half
  | huge
  | digit
  | padded
  | word
  | list(List<Sample>)
  | boxed(Sample)  // A list of one item.
  | record(Fields)

pub data Fields { a: List<Sample>, b: List<Sample> }

pub fn Sample.value(self) -> Value {
  match self {
    :null => :null
    :yes => :bool(true)
    :one => :int(1)
    :half => :float(0.5)
    :huge => :int((1 << 53) + 1)
    :digit => :text("1")
    :padded => :text("01")
    :word => :text("x")
    :list(items) => :list(items.map(item => item.value()))
    :boxed(item) => :list([item.value()])
    :record(Fields { a, b }) => {
      var fields = Map<Text, Value>()
      if a.first() is some(field) { fields["a"] = field.value() }
      if b.first() is some(field) { fields["b"] = field.value() }
      :record(fields)
    }
  }
}

// A generated Type seldom names a Sample's fields, so this stands in for one that does.
pub type Shape =
  | bool
  | int
  | float
  | list(Shape)
  | either(Shape, Shape)
  | record(Shape, Shape)
  | tolerating(Grade, Shape)
  | defaulting(Shape)             // Its default has the type.
  | defaulting_to(Sample, Shape)  // Its default seldom does.

pub fn Shape.target(self) -> Type {
  match self {
    :bool => :bool
    :int => :int
    :float => :float
    :list(item) => :list(item.target())
    :either(first, second) => :one_of([first.target(), second.target()])
    :record(a, b) => Type.with_fields([("a", a.target()), ("b", b.target().or_null())])
    :tolerating(tolerance, inner) => inner.target().with_tolerance(tolerance)
    :defaulting(inner) => inner.target().with_default(inner.example())
    :defaulting_to(default, inner) => inner.target().with_default(default.value())
  }
}

fn Shape.example(self) -> Value {
  match self {
    :bool => :bool(false)
    :int => :int(9)
    :float => :float(9.5)
    :list(item) => :list([item.example()])
    :record(a, b) => Value.with_fields([("a", a.example()), ("b", b.example())])
    :either(_, inner) | :tolerating(_, inner) | :defaulting(inner) | :defaulting_to(_, inner) =>
      inner.example()
  }
}

fn record_of(take field: Value) -> Value { Value.with_fields([("a", field)]) }

// Values up to four lists deep, with one or two items at each level.
pub fn small_values() -> List<Value> {
  leaves = [Sample.null, :one, :half, :huge, :digit, :padded, :word].map(leaf => leaf.value())
  var level = leaves + [Value.list([]), record_of(:text("1")), record_of(:list([:int(1), :int(0)]))]
  var values = copy level
  for _ in 0..4 {
    level = level.flat_map(item => [Value.list([item]), Value.list([:int(1), item])])
    values.extend(level)
  }

  values
}

pub fn small_types() -> List<Type> {
  var level: List<Type> = [:anything, :bool, :int, :text, Type.with_fields([("a", :int)])]
  var types = copy level
  for _ in 0..2 {
    level = level.flat_map(inner => [
      Type.list(inner),
      inner.or_null(),
      Type.one_of([:float, :list(inner)]),
    ])
    types.extend(level)
  }

  types
}

// Each way to hold a type, with and without a tolerance around the whole.
fn holders_of(inner: Type, tolerance: Grade) -> List<Type> {
  holders: List<Type> = [
    inner,
    :list(inner),
    inner.or_null(),
    :one_of([:bool, :list(inner)]),
    Type.with_fields([("a", inner), ("b", :int)]),
  ]
  holders + holders.map(holder => holder.with_tolerance(tolerance))
}

// Types of up to three levels, with or without a tolerance at each.
pub fn tolerant_types(inner: Grade, outer: Grade) -> List<Type> {
  held = [Type.int, Type.int.with_tolerance(outer)].flat_map(leaf => holders_of(leaf, inner))
  held.flat_map(middle => holders_of(middle, outer))
}

// Values that need steps of each grade, or have no route, at several places.
pub fn mixed_values() -> List<Value> {
  around = ["_", "[_]", `[_,"02"]`, `[["2.50",_]]`, `{"b":"02","a":_}`, `{"a":_}`]
  var sources: List<Text> = [`"1"`, `"01"`, `"2.50"`, `"x"`, `""`]
  for _ in 0..2 {
    sources = sources.flat_map(source => around.map(level => level.replace("_", source)))
  }

  sources.map(source => coerce.from_json(source))
}

// Records whose fields have defaults of each sort, inside each thing that can hold a type.
pub fn defaulting_types() -> List<Type> {
  nine = Type.int.with_default(:int(9))
  inner = Type.with_fields([("b", nine), ("a", nine)])
  fields: List<Type> = [
    :int,
    nine,
    nine.or_null(),
    nine.with_tolerance(:exact).with_default(:int(8)),
    Type.int.with_default(:text("9")),
    Type.list(inner).with_default(:list([])),
    inner.with_default(coerce.from_json(`{"a":1,"b":2}`)),
    inner.with_default(coerce.from_json(`{"a":1}`)),
  ]
  records = fields.flat_map(a => fields.map(b => Type.with_fields([("a", a), ("b", b)])))
  records.flat_map(record => [
    copy record,
    Type.list(record),
    Type.list(:one_of([record, :list(record)])),
    Type.one_of([record, Type.with_fields([("a", :text)])]).with_tolerance(:lossy),
  ])
}

// Records that lack some fields. The last way to hold one makes the package go by a forecast.
pub fn sparse_values() -> List<Value> {
  fields = [`1`, `"01"`, `0.5`, `null`, `{}`, `{"b":"1"}`, `[[{"a":"x"},{}]]`]
  records =
    [`{"a":_}`, `{"c":1,"b":_}`].flat_map(record => fields.map(field => record.replace("_", field)))
  (records + [`{}`]).flat_map(record => {
    ["_", `[_,{}]`, "[[_]]", "[[_,[[_]]]]"].map(
      around => coerce.from_json(around.replace("_", record))
    )
  })
}
