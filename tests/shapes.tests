// Tries nested values and types against a slow model, which wraps and unwraps at every chance.
// The model only asks the package about single values, which numbers.tests covers.

import coerce { Grade, Kind, Segment, Type, Value }

// A Value can't be generated, so these stand in. There are few leaves, so that they often fit.
type Sample = null | yes | one | half | digit | padded | word | list(List<Sample>) | record(Fields)
type Fields { a: List<Sample>, b: List<Sample> }

fn Sample.value(self) -> Value {
  match self {
    :null => :null
    :yes => :bool(true)
    :one => :int(1)
    :half => :float(0.5)
    :digit => :text("1")
    :padded => :text("01")
    :word => :text("x")
    :list(items) => :list(items.map(item => item.value()))
    :record(Fields { a, b }) => {
      var fields = Map<Text, Value>()
      if a.first() is some(field) { fields["a"] = field.value() }
      if b.first() is some(field) { fields["b"] = field.value() }
      :record(fields)
    }
  }
}

fn has_type(value: Value, target: Type) -> Bool {
  match target {
    :anything => true
    :one_of(choices) => choices.any(choice => has_type(value, choice))
    :list(item_type) => value is :list(items) and items.all(item => has_type(item, item_type))
    :record(types) => value is :record(fields) and types.all((name, wanted) => {
      if fields.get(name) is some(field) {
        has_type(field, wanted)
      } else {
        has_type(:null, wanted)
      }
    })
    else => value.kind().name == "{target}"
  }
}

// Whether any route at all stays within a tolerance that's better than lossy.
fn can_convert(value: Value, target: Type, tolerance: Grade) -> Bool {
  if value is :list([only]) and can_convert(only, target, tolerance) { return true }
  match target {
    :anything => true
    :one_of(choices) => choices.any(choice => can_convert(value, choice, tolerance))
    :list(item_type) => can_convert(value, item_type, tolerance)
      or (value is :list(items) and items.all(item => can_convert(item, item_type, tolerance)))
    :record(types) => value is :record(fields) and types.all((name, wanted) => {
      field = fields.get(name) else return has_type(:null, wanted)
      can_convert(field, wanted, tolerance)
    })
    else => {
      if value is :list(_) | :record(_) { return false }
      _ = coerce.convert(value, target, tolerance) catch _ { return false }
      true
    }
  }
}

// Makes one listed step again, and checks that it has the grade that it has when it's made alone.
fn replay(step: coerce.Step, place: [Segment], edit value: Value) {
  match place.first() {
    some(:item(index)) => {
      :list(items) = edit value else panic("no list here")
      replay(step, place[1..], edit items[index])
    }
    some(:field(name)) => {
      :record(fields) = edit value else panic("no record here")
      edit field = fields.get(name) else panic("no field here")
      replay(step, place[1..], edit field)
    }
    none => {
      after = step.conversion.apply(value) else panic("the step doesn't apply")
      back = step.conversion.inverse.map(inverse => inverse.apply(after) == value)
      expect (step.grade == :exact) == (back == true)
      value = after
    }
  }
}

fn check_rules(value: Value, target: Type) {
  for tolerance in Grade.all {
    is_lossless =
      can_convert(value, target, if tolerance is :lossy { :respelled } else { tolerance })
    outcome = coerce.convert(value, target, tolerance) catch _ {
      expect not is_lossless
      continue
    }

    expect (outcome.grade() != :lossy) == is_lossless
    expect Int(outcome.grade()) <= Int(tolerance)
    expect has_type(outcome.value, target)
    expect outcome.steps.is_empty() == has_type(value, target)
    expect outcome.reverse() == if outcome.grade() is :exact { some(value) } else { none }

    var replayed = copy value
    for step in outcome.steps { replay(step, step.place, edit replayed) }
    expect replayed == outcome.value
  }
}

test "any value and any type follow the rules" (sample: Sample, target: Type) {
  check_rules(sample.value(), target)
}

fn record_of(take field: Value) -> Value { Value.with_fields([("a", field)]) }

// Values up to four lists deep, with one or two items at each level.
fn small_values() -> List<Value> {
  leaves = [Sample.null, :one, :half, :digit, :padded, :word].map(leaf => leaf.value())
  var level = leaves + [Value.list([]), record_of(:text("1")), record_of(:list([:int(1), :int(0)]))]
  var values = copy level
  for _ in 0..4 {
    level = level.flat_map(item => [Value.list([item]), Value.list([:int(1), item])])
    values.extend(level)
  }

  values
}

fn small_types() -> List<Type> {
  var level: List<Type> = [:anything, :bool, :int, :text, Type.with_fields([("a", :int)])]
  var types = copy level
  for _ in 0..2 {
    level = level.flat_map(inner => [
      Type.list(inner),
      inner.or_null(),
      Type.one_of([:float, :list(inner)]),
    ])
    types.extend(level)
  }

  types
}

test "every small value and small type follow the rules" {
  set_time_limit(120s)
  types = small_types()
  for value in small_values() {
    for target in types { check_rules(value, target) }
  }
}
