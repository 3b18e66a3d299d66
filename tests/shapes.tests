// Tries nested values and types against two slow models. One wraps and unwraps at every chance, and
// says what the best grade is. The other follows NOTES.md, and says which value comes out, even if
// something is lost. They only ask the package about single values, which numbers.tests covers.

import coerce { Grade, Kind, Reason, Refusal, Segment, Step, Type, Value }

// A Value can't be generated, so these stand in. There are few leaves, so that they often fit.
pub type Sample =
  | null
  | yes
  | one
  | half
  | huge
  | digit
  | padded
  | word
  | list(List<Sample>)
  | boxed(Sample)  // A list of one item.
  | record(Fields)

pub type Fields { a: List<Sample>, b: List<Sample> }

pub fn Sample.value(self) -> Value {
  match self {
    :null => :null
    :yes => :bool(true)
    :one => :int(1)
    :half => :float(0.5)
    :huge => :int((1 << 53) + 1)
    :digit => :text("1")
    :padded => :text("01")
    :word => :text("x")
    :list(items) => :list(items.map(item => item.value()))
    :boxed(item) => :list([item.value()])
    :record(Fields { a, b }) => {
      var fields = Map<Text, Value>()
      if a.first() is some(field) { fields["a"] = field.value() }
      if b.first() is some(field) { fields["b"] = field.value() }
      :record(fields)
    }
  }
}

// A generated Type seldom names a Sample's fields, so this stands in for one that does.
pub type Shape =
  | bool
  | int
  | float
  | list(Shape)
  | either(Shape, Shape)
  | record(Shape, Shape)
  | tolerating(Grade, Shape)
  | defaulting(Shape)             // Its default has the type.
  | defaulting_to(Sample, Shape)  // Its default seldom does.

pub fn Shape.target(self) -> Type {
  match self {
    :bool => :bool
    :int => :int
    :float => :float
    :list(item) => :list(item.target())
    :either(first, second) => :one_of([first.target(), second.target()])
    :record(a, b) => Type.with_fields([("a", a.target()), ("b", b.target().or_null())])
    :tolerating(tolerance, inner) => inner.target().with_tolerance(tolerance)
    :defaulting(inner) => inner.target().with_default(inner.example())
    :defaulting_to(default, inner) => inner.target().with_default(default.value())
  }
}

fn Shape.example(self) -> Value {
  match self {
    :bool => :bool(false)
    :int => :int(9)
    :float => :float(9.5)
    :list(item) => :list([item.example()])
    :record(a, b) => Value.with_fields([("a", a.example()), ("b", b.example())])
    :either(_, inner) | :tolerating(_, inner) | :defaulting(inner) | :defaulting_to(_, inner) =>
      inner.example()
  }
}

// Every default that a field of this type is given, from the outside in. The first one counts.
pub fn defaults_of(target: Type) -> List<Value> {
  match target {
    :defaulting(default, inner) => [copy default.value] + defaults_of(inner)
    :tolerating(_, inner) => defaults_of(inner)
    :one_of(choices) => choices.flat_map(defaults_of)
    else => []
  }
}

// Why a record that lacks a field of this type is refused, if it is.
pub fn fault_if_missing(wanted: Type) -> Reason? {
  match defaults_of(wanted) {
    [] if not has_type(:null, wanted) => :missing_field
    [default, ..] if not has_type(default, wanted) => :wrong_default
    else => none
  }
}

pub fn has_type(value: Value, target: Type) -> Bool {
  match target {
    :anything => true
    :tolerating(_, inner) | :defaulting(_, inner) => has_type(value, inner)
    :one_of(choices) => choices.any(choice => has_type(value, choice))
    :list(item_type) => value is :list(items) and items.all(item => has_type(item, item_type))
    :record(types) => value is :record(fields) and types.all((name, wanted) => {
      if fields.get(name) is some(field) {
        has_type(field, wanted)
      } else {
        has_type(:null, wanted) and defaults_of(wanted).is_empty()
      }
    })
    else => value.kind().name == "{target}"
  }
}

// Whether any route at all stays within a tolerance that's better than lossy.
fn can_convert(value: Value, target: Type, tolerance: Grade) -> Bool {
  if value is :list([only]) and can_convert(only, target, tolerance) { return true }
  match target {
    :anything => true
    :tolerating(_, inner) | :defaulting(_, inner) => can_convert(value, inner, tolerance)
    :one_of(choices) => choices.any(choice => can_convert(value, choice, tolerance))
    :list(item_type) => can_convert(value, item_type, tolerance)
      or (value is :list(items) and items.all(item => can_convert(item, item_type, tolerance)))
    :record(types) => value is :record(fields) and types.all((name, wanted) => {
      field = fields.get(name) else return fault_if_missing(wanted) is none
      can_convert(field, wanted, tolerance)
    })
    else => {
      if value is :list(_) | :record(_) { return false }
      _ = coerce.convert(value, target, tolerance) catch _ { return false }
      true
    }
  }
}

pub type Lost = nothing | spelling | precision | fraction | quantity | items

// Its steps are those that aren't exact, and their places are in the value as it was given.
pub data Expected { value: Value, lost: Lost = :nothing, steps: List<Step> = [] }

fn Expected.losing(take self, lost: Lost) -> Expected {
  if Int(lost) > Int(@lost) { @lost = lost }
  self
}

// The same, for a part that's at this place in a larger value.
fn Expected.at(take self, place: [Segment]) -> Expected {
  for edit step in @steps { step.place = place + step.place }
  self
}

// A refusal for each step that's over its tolerance.
pub fn Expected.refusals(self, tolerance: Grade) -> List<Refusal> {
  over = @steps.filter(step => Int(step.grade) > Int(step.tolerance else tolerance))
  over.map(step => Refusal {
    place: step.place,
    reason: :over_tolerance(step.conversion, step.grade),
  })
}

// The first of those that lose least.
fn least(options: [Expected?]) -> Expected? {
  options.filter_map(option => option).min_by(option => Int(option.lost))
}

pub fn allows_list(target: Type) -> Bool {
  if target is :tolerating(_, inner) | :defaulting(_, inner) { return allows_list(inner) }
  target is :list(_) | :anything or (target is :one_of(choices) and choices.any(allows_list))
}

// What a conversion should give when any loss is allowed, or none if it should be refused.
// `is_list_wanted` says that a list was allowed here, or where the lists of one around this began.
// `own` is the last tolerance that was passed on the way into the type.
pub fn expected(
  value: Value,
  target: Type,
  own: Grade? = none,
  is_list_wanted: Bool = false,
) -> Expected? {
  if has_type(value, target) { return Expected { value } }
  match (value, target) {
    (_, :tolerating(tolerance, inner)) => expected(value, inner, tolerance, is_list_wanted)
    (_, :defaulting(_, inner)) => expected(value, inner, own, is_list_wanted)
    (_, :one_of(choices)) => least(
      choices.map(choice => expected(value, choice, own, is_list_wanted or allows_list(target)))
    )
    (:list(items), :list(item_type)) => {
      (place, core) = core_of(items)
      flat = (try expected_items(core, item_type, own)).at(place)
      least([expected_items(items, item_type, own), flat])
    }
    (_, :list(item_type)) => {
      item = try expected(value, item_type, own)
      Expected { ..item, value: :list([item.value]) }
    }
    (:list(items), _) => {
      if is_list_wanted and items.size > 1 { return none }
      first = (try expected(try items.first(), target, own, is_list_wanted)).at([:item(0)])
      if items.size == 1 { return first }
      cut = Step { conversion: :list_to_item, grade: :lossy, tolerance: own }
      Expected { value: first.value, lost: :items, steps: [cut] + first.steps }
    }
    (:record(fields), :record(types)) => expected_fields(fields, types, own)
    (:record(_), _) | (_, :record(_)) => none
    else => expected_single(value, target, own)
  }
}

// The list that's left once every outer list that only holds a list is taken off, and its place.
pub fn core_of(items: [Value]) -> (List<Segment>, List<Value>) {
  var place = List<Segment>(), core = copy items
  while core is [:list(inner)] {
    place.push(:item(0))
    core = copy inner
  }

  (place, core)
}

fn expected_items(items: [Value], item_type: Type, own: Grade?) -> Expected? {
  var parts = List<Expected>()
  for index, item in items {
    part = try expected(item, item_type, own, is_list_wanted: items.size == 1)
    parts.push(part.at([:item(index)]))
  }

  Expected {
    value: :list(parts.map(part => part.value)),
    lost: parts.max_by(part => Int(part.lost))?.lost else :nothing,
    steps: parts.flat_map(part => part.steps),
  }
}

fn expected_fields(fields: Map<Text, Value>, types: Map<Text, Type>, own: Grade?) -> Expected? {
  if types.any((name, wanted) => not fields.has(name) and fault_if_missing(wanted) is not none) {
    return none
  }

  var results = copy fields, lost = Lost.nothing, steps = List<Step>()
  for name, field in fields {
    wanted = types.get(name) else continue
    part = (try expected(field, wanted, own)).losing(lost).at([:field(name)])
    steps.extend(part.steps)
    results[name] = part.value
    lost = part.lost
  }

  for name, wanted in types {
    if not fields.has(name) and defaults_of(wanted) is [default, ..] { results[name] = default }
  }

  Expected { value: :record(results), lost, steps }
}

fn expected_single(value: Value, target: Type, own: Grade?) -> Expected? {
  outcome = coerce.convert(value, target, :lossy) catch _ { return none }
  lost: Lost = match (outcome.grade(), target) {
    (:exact, _) => :nothing
    (:respelled, _) => :spelling
    (:lossy, :int) => :fraction
    (:lossy, :bool) => :quantity
    (:lossy, _) => :precision
  }

  inexact = outcome.steps.filter(step => step.grade is not :exact)
  Expected {
    value: outcome.value,
    lost,
    steps: inexact.map(step => Step { ..step, tolerance: own }),
  }
}

// Makes one listed step again, and checks that it has the grade that it has when it's made alone.
fn replay(step: Step, place: [Segment], edit value: Value) {
  match place.first() {
    some(:item(index)) => {
      :list(items) = edit value else panic("no list here")
      replay(step, place[1..], edit items[index])
    }
    some(:field(name)) => {
      :record(fields) = edit value else panic("no record here")
      if step.conversion is :missing_to_default and place.size == 1 {
        expect step.grade is :exact and not fields.has(name)
        fields[name] = (step.default else panic("the step has no default")).value
        return
      }

      edit field = fields.get(name) else panic("no field here")
      replay(step, place[1..], edit field)
    }
    none => {
      after = step.conversion.apply(value) else panic("the step doesn't apply")
      back = step.conversion.inverse.map(inverse => inverse.apply(after) == value)
      expect (step.grade == :exact) == (back == true)
      value = after
    }
  }
}

fn part_at(value: Value, place: [Segment]) -> Value? {
  match (value, place.first()) {
    (_, none) => value
    (:list(items), some(:item(index))) => part_at(try items.get(index), place[1..])
    (:record(fields), some(:field(name))) => part_at(try fields.get(name), place[1..])
    else => none
  }
}

// Whether this is a list of two or more items, inside any number of lists of one.
pub fn has_many_items(value: Value) -> Bool {
  value is :list(items) and (items.size > 1 or items.any(has_many_items))
}

// Whether the value, as it was given, has the fault that the refusal names at the place it names.
fn is_at_fault(value: Value, refusal: Refusal, tolerance: Grade) -> Bool {
  part = part_at(value, refusal.place)
    else return refusal.reason is :missing_field | :wrong_default
      and refusal.place.last() is some(:field(_))
      and part_at(value, refusal.place[..refusal.place.size - 1]) is some(:record(_))

  match refusal.reason {
    :missing_field | :wrong_default => false
    :no_route(kind, wanted) => part.kind() == kind
      and expected(part, wanted.value) is none
      and not (allows_list(wanted.value) and has_many_items(part))  // The fault is in one of those.
    :over_tolerance(:list_to_item, _) => part is :list(items) and items.size > 1
    :over_tolerance(_, _) => part is not :list(_)
      and [Type.null, :bool, :int, :float, :decimal, :text].any(single => {
        _ = coerce.convert(part, single, tolerance) catch alone {
          return alone.reason == refusal.reason
        }

        false
      })
  }
}

fn without_tolerances(target: Type) -> Type {
  match target {
    :tolerating(_, inner) => without_tolerances(inner)
    :defaulting(default, inner) => :defaulting(default, without_tolerances(inner))
    :list(item_type) => :list(without_tolerances(item_type))
    :one_of(choices) => :one_of(choices.map(without_tolerances))
    :record(types) =>
      Type.with_fields(types.map((name, wanted) => (name, without_tolerances(wanted))))
    else => target
  }
}

// A default may be NaN, and then what holds it isn't equal to itself. Two of those must print
// alike.
pub fn is_same<T: Equal + Shown>(a: T, b: T) -> Bool {
  a == b or (a != a and b != b and "{a}" == "{b}")
}

// Takes off every list that only holds a list, at any depth.
fn without_extra_lists(value: Value) -> Value {
  match value {
    :list(items) => :list(core_of(items).1.map(without_extra_lists))
    :record(fields) =>
      Value.with_fields(fields.map((name, field) => (name, without_extra_lists(field))))
    else => value
  }
}

// Where a place in the value is, once those lists are taken off.
fn place_without_extra_lists(value: Value, place: [Segment]) -> List<Segment> {
  [first, ..] = place else return []
  rest = place_without_extra_lists(part_at(value, [first]) else Value.null, place[1..])
  if value is :list([:list(_)]) { rest } else { [first] + rest }
}

// The value's refusal, if it has one.
fn faults_in(value: Value, target: Type) -> List<Refusal> {
  _ = coerce.convert(value, target, :lossy) catch refusal { return [refusal] }
  []
}

// This compares two of the package's own answers, so it shares no mistake with the models.
fn check_extra_lists(value: Value, target: Type) {
  plain = without_extra_lists(value)
  if plain == value { return }

  moved = faults_in(value, target)
    .map(fault => Refusal { ..fault, place: place_without_extra_lists(value, fault.place) })

  expect is_same(moved, faults_in(plain, target))
}

fn check_rules(value: Value, target: Type) {
  plain = without_tolerances(target)
  check_extra_lists(value, plain)
  check_route(value, plain)
  if plain != target { check_tolerances(value, target, plain) }
}

// The route is the one that's taken to the plain type, and the model says how each step is judged.
fn check_tolerances(value: Value, target: Type, plain: Type) {
  route = coerce.convert(value, plain, :lossy) catch as_plain {
    _ = coerce.convert(value, target, :lossy) catch refusal {
      expect "{refusal}" == "{as_plain}"
      return
    }

    panic("a tolerance made a route")
  }

  wanted = expected(value, target) else panic("the model has no route")
  for tolerance in Grade.all {
    over = wanted.refusals(tolerance)
    outcome = coerce.convert(value, target, tolerance) catch refusal {
      expect over.first() == refusal
      continue
    }

    expect over.is_empty()
    expect outcome.value == route.value and outcome.reverse() == route.reverse()
    expect outcome.steps.map(step => Step { ..step, tolerance: none }) == route.steps
  }
}

// This is for a type that has no tolerance in it.
fn check_route(value: Value, target: Type) {
  wanted = expected(value, target)
  for tolerance in Grade.all {
    is_lossless =
      can_convert(value, target, if tolerance is :lossy { :respelled } else { tolerance })
    outcome = coerce.convert(value, target, tolerance) catch refusal {
      expect not is_lossless
      expect (refusal.reason is :over_tolerance(_, _)) == (wanted is not none)
      expect tolerance is not :lossy or wanted is none
      expect is_at_fault(value, refusal, tolerance)
      if wanted is some(route) { expect route.refusals(tolerance).first() == refusal }
      continue
    }

    // Unlike `==`, the JSON also shows the order of the fields.
    expect outcome.value == wanted?.value
    expect coerce.to_json(outcome.value) == coerce.to_json(wanted?.value else Value.null)
    expect (outcome.grade() != :lossy) == is_lossless
    expect Int(outcome.grade()) <= Int(tolerance)
    expect has_type(outcome.value, target)
    expect outcome.steps.is_empty() == has_type(value, target)
    expect outcome.reverse() == if outcome.grade() is :exact { some(value) } else { none }

    var replayed = copy value
    for step in outcome.steps { replay(step, step.place, edit replayed) }
    expect replayed == outcome.value
  }
}

test "any value and any type follow the rules" (sample: Sample, target: Type) {
  check_rules(sample.value(), target)
}

test "any value and any type with its fields follow the rules" (sample: Sample, shape: Shape) {
  check_rules(sample.value(), shape.target())
}

fn record_of(take field: Value) -> Value { Value.with_fields([("a", field)]) }

// Values up to four lists deep, with one or two items at each level.
pub fn small_values() -> List<Value> {
  leaves = [Sample.null, :one, :half, :huge, :digit, :padded, :word].map(leaf => leaf.value())
  var level = leaves + [Value.list([]), record_of(:text("1")), record_of(:list([:int(1), :int(0)]))]
  var values = copy level
  for _ in 0..4 {
    level = level.flat_map(item => [Value.list([item]), Value.list([:int(1), item])])
    values.extend(level)
  }

  values
}

pub fn small_types() -> List<Type> {
  var level: List<Type> = [:anything, :bool, :int, :text, Type.with_fields([("a", :int)])]
  var types = copy level
  for _ in 0..2 {
    level = level.flat_map(inner => [
      Type.list(inner),
      inner.or_null(),
      Type.one_of([:float, :list(inner)]),
    ])
    types.extend(level)
  }

  types
}

test "every small value and small type follow the rules" {
  set_time_limit(120s)
  types = small_types()
  for value in small_values() {
    for target in types { check_rules(value, target) }
  }
}

test "a list in a list follows the rules, whichever of its items have routes" {
  set_time_limit(120s)
  items = [`1`, `"01"`, `0.5`, `"x"`, `[]`, `[1,2]`, `[1,"x"]`, `[[1,"x"]]`, `[[0.5,1]]`]
  types = small_types()
  for first in items {
    for second in items {
      for source in ["[[{first},{second}]]", "[[[{first},{second}]]]"] {
        for item_type in types { check_rules(coerce.from_json(source), :list(item_type)) }
      }
    }
  }
}

// These are the values for which the package goes by a forecast, and doesn't try both ways.
test "a list in a list follows the rules, if it holds another" (
  first: Sample,
  rest: List<Sample>,
  shape: Shape,
) {
  inner = Sample.boxed(:list([first] + rest))
  for held in [inner, :record(Fields { a: [inner], b: rest })] {
    for items in [copy [held][..], [held] + rest, rest + [held]] {
      check_rules(Sample.boxed(:list(items)).value(), :list(shape.target()))
    }
  }
}

test "a list follows the rules at any depth, whichever choices and lists of one are around it" {
  set_time_limit(120s)
  sent = each(`[1,"x"]`, `[null,1]`, `[1,[2,3]]`, `[0.5,"01"]`, `[[1,"x"],[[2,3]]]`, `[[[1]],[]]`)
  for around in ["_", "[_]", "[[_]]", "[_,1]", "[[[_],1]]", `[[{"a":_},{"a":[[1]]}]]`] {
    value = coerce.from_json(around.replace("_", sent))
    for inner in small_types() {
      for target in [inner, Type.with_fields([("a", inner)])] {
        check_rules(value, :one_of([:one_of([:int, :null]), target]))
        check_rules(value, :list(target))
        check_rules(value, :list(:one_of([:list(target), :int])))
      }
    }
  }
}

test "a record in a list in a list follows the rules" {
  fields = [`{}`, `{"a":[[1,2]]}`, `{"a":[["01","x"]],"b":0.5}`, `{"a":[[0.5]],"b":[[1]]}`, `1`]
  record = Shape.record(each(Shape.int, :list(:int), :list(:list(:bool))), each(Shape.int, :float))
  target = each(record, :list(record), :either(record, :list(record)), :either(:int, record))
  for first in fields {
    for second in fields {
      check_rules(coerce.from_json("[[{first},{second}]]"), :list(target.target()))
    }
  }
}

// Each way to hold a type, with and without a tolerance around the whole.
fn holders_of(inner: Type, tolerance: Grade) -> List<Type> {
  holders: List<Type> = [
    inner,
    :list(inner),
    inner.or_null(),
    :one_of([:bool, :list(inner)]),
    Type.with_fields([("a", inner), ("b", :int)]),
  ]
  holders + holders.map(holder => holder.with_tolerance(tolerance))
}

// Types of up to three levels, with or without a tolerance at each.
pub fn tolerant_types(inner: Grade, outer: Grade) -> List<Type> {
  held = [Type.int, Type.int.with_tolerance(outer)].flat_map(leaf => holders_of(leaf, inner))
  held.flat_map(middle => holders_of(middle, outer))
}

// Values that need steps of each grade, or have no route, at several places.
pub fn mixed_values() -> List<Value> {
  around = ["_", "[_]", `[_,"02"]`, `[["2.50",_]]`, `{"b":"02","a":_}`, `{"a":_}`]
  var sources: List<Text> = [`"1"`, `"01"`, `"2.50"`, `"x"`, `""`]
  for _ in 0..2 {
    sources = sources.flat_map(source => around.map(level => level.replace("_", source)))
  }

  sources.map(source => coerce.from_json(source))
}

test "a tolerance at any level judges its own steps, and doesn't change the route" {
  set_time_limit(120s)
  types = each(tolerant_types(:exact, :lossy), tolerant_types(:lossy, :respelled))
  for value in mixed_values() {
    for target in types { check_tolerances(value, target, without_tolerances(target)) }
  }
}

// Records whose fields have defaults of each sort, inside each thing that can hold a type.
pub fn defaulting_types() -> List<Type> {
  nine = Type.int.with_default(:int(9))
  inner = Type.with_fields([("b", nine), ("a", nine)])
  fields: List<Type> = [
    :int,
    nine,
    nine.or_null(),
    nine.with_tolerance(:exact).with_default(:int(8)),
    Type.int.with_default(:text("9")),
    Type.list(inner).with_default(:list([])),
    inner.with_default(coerce.from_json(`{"a":1,"b":2}`)),
    inner.with_default(coerce.from_json(`{"a":1}`)),
  ]
  records = fields.flat_map(a => fields.map(b => Type.with_fields([("a", a), ("b", b)])))
  records.flat_map(record => [
    copy record,
    Type.list(record),
    Type.list(:one_of([record, :list(record)])),
    Type.one_of([record, Type.with_fields([("a", :text)])]).with_tolerance(:lossy),
  ])
}

// Records that lack some fields. The last way to hold one makes the package go by a forecast.
pub fn sparse_values() -> List<Value> {
  fields = [`1`, `"01"`, `0.5`, `null`, `{}`, `{"b":"1"}`, `[[{"a":"x"},{}]]`]
  records =
    [`{"a":_}`, `{"c":1,"b":_}`].flat_map(record => fields.map(field => record.replace("_", field)))
  (records + [`{}`]).flat_map(record => {
    ["_", `[_,{}]`, "[[_]]", "[[_,[[_]]]]"].map(
      around => coerce.from_json(around.replace("_", record))
    )
  })
}

test "a default at any level fills just the fields that are missing" {
  set_time_limit(120s)
  values = sparse_values()
  for target in defaulting_types() {
    for value in values { check_rules(value, target) }
  }
}
