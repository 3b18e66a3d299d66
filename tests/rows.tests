// Tries imports against a slow model of a row's problems, which follows NOTES.md. It asks the model
// in shapes.tests for the best route of each part, and knows nothing of the search's dead ends.

import coerce { AcceptedRow, Grade, Imported, Reason, Refusal, RejectedRow, Segment, Type, Value }
import ./shapes { Sample, Shape, allows_list, core_of, expected, is_same }

// `depth` counts the items and fields that lead to it, but not the lists that were taken off.
type Problem { place: List<Segment> = [], reason: Reason, depth: Int = 0 }

fn inside(place: [Segment], depth: Int, problems: [Problem]) -> List<Problem> {
  problems.map(found => Problem { ..found, place: place + found.place, depth: depth + found.depth })
}

// The problem that a value is refused for, if it has no route.
fn first_fault(problems: [Problem]) -> Problem? {
  problems.first_where(problem => problem.reason is not :over_tolerance(_, _))
}

fn bare(target: Type) -> Type {
  if target is :tolerating(_, inner) | :defaulting(_, inner) { bare(inner) } else { target }
}

// Nested choices as one list, each with the tolerance that applies to it.
fn flat_choices(target: Type, tolerance: Grade) -> List<Type> {
  match target {
    :tolerating(own, inner) => flat_choices(inner, own)
    :defaulting(_, inner) => flat_choices(inner, tolerance)
    :one_of(choices) => choices.flat_map(choice => flat_choices(choice, tolerance))
    else => [target.with_tolerance(tolerance)]
  }
}

// Whether both are record choices, and the first names fewer of the fields that were sent.
fn names_fewer(choice: Type, other: Type, value: Value) -> Bool {
  match (bare(choice), bare(other), value) {
    (_, _, :list([first, ..])) => names_fewer(choice, other, first)
    (:record(types), :record(others), :record(fields)) =>
      types.keys().count(name => fields.has(name)) < others.keys().count(name => fields.has(name))
    else => false
  }
}

fn problems_of(value: Value, target: Type, tolerance: Grade) -> List<Problem> {
  if expected(value, target) is some(route) {
    over = route.refusals(tolerance)
    return over.group_by(refusal => refusal.place).map((place, there) => {
      worst =
        there.first_where(refusal => refusal.reason is :over_tolerance(_, :lossy)) else there[0]
      Problem { place, reason: worst.reason }
    })
  }

  match (value, target) {
    (_, :tolerating(own, inner)) => problems_of(value, inner, own)
    (_, :defaulting(_, inner)) => problems_of(value, inner, tolerance)
    (_, :one_of(_)) => {
      choices = flat_choices(target, tolerance)
      may_cut = not (allows_list(target) and shapes.has_many_items(value))
      allowed = choices.filter(
        choice => (may_cut or allows_list(choice))
          and not choices.any(other => names_fewer(choice, other, value))
      )
      no_way: List<Problem> = [Problem { reason: :no_route(value.kind(), Frozen.of(target)) }]
      ways = [no_way] + allowed.map(choice => problems_of(value, choice, tolerance))
      ways.sorted_by(way => -(first_fault(way) else panic("this choice has a route")).depth)[0]
    }
    (:list(items), :list(item_type)) => {
      (place, core) = core_of(items)
      var found = List<Problem>()
      for index, item in core {
        found += inside(place + [:item(index)], 1, problems_of(item, item_type, tolerance))
      }

      found
    }
    (_, :list(item_type)) => problems_of(value, item_type, tolerance)
    (:list([first, ..]), _) => inside([:item(0)], 0, problems_of(first, target, tolerance))
    (:record(fields), :record(types)) => {
      var found = List<Problem>()
      for name, wanted in types {
        if fields.has(name) { continue }
        reason = shapes.fault_if_missing(wanted) else continue
        found.push(Problem { place: [:field(name)], reason, depth: 1 })
      }

      for name, field in fields {
        wanted = types.get(name) else continue
        found += inside([:field(name)], 1, problems_of(field, wanted, tolerance))
      }

      found
    }
    else => [Problem { reason: :no_route(value.kind(), Frozen.of(target)) }]
  }
}

fn rows_of(value: Value) -> List<(List<Segment>, Value)> {
  :list(items) = value else return [([], value)]
  (place, core) = core_of(items)
  List.filled_by(core.size, index => (place + [Segment.item(index)], core[index]))
}

fn check_import(value: Value, row_type: Type, tolerance: Grade) {
  if allows_list(row_type) {
    expect coerce.import_rows(value, row_type, tolerance) fails coerce.RowTypeAllowsList {}
    return
  }

  var wanted = Imported {}
  for (place, row) in rows_of(value) {
    if shapes.has_many_items(row) {
      problem = Refusal { place, reason: :no_route(:list, Frozen.of(bare(row_type))) }
      wanted.rejected.push(RejectedRow { place, problems: [problem] })
      continue
    }

    problems = inside(place, 0, problems_of(row, row_type, tolerance))
    outcome = coerce.convert(row, row_type, tolerance) catch alone {
      // The model's way is the one that the row's own refusal points into.
      named = first_fault(problems) else problems[0]
      expect named.place == place + alone.place
      expect is_same(Refusal { reason: named.reason }, Refusal { reason: alone.reason })
        or first_fault(problems) is none

      refusals = problems.map(problem => Refusal { place: problem.place, reason: problem.reason })
      wanted.rejected.push(RejectedRow { place, problems: refusals })
      continue
    }

    expect problems.is_empty()
    wanted.accepted.push(AcceptedRow { place, outcome })
  }

  check_same_rows(coerce.import_rows(value, row_type, tolerance), wanted)
}

fn check_same_rows(imported: Imported, wanted: Imported) {
  expect imported.accepted.map(row => row.place) == wanted.accepted.map(row => row.place)
  for at, row in wanted.accepted {
    expect is_same(imported.accepted[at].outcome.value, row.outcome.value)
    expect is_same(imported.accepted[at].outcome.steps, row.outcome.steps)
  }

  expect imported.rejected.map(row => row.place) == wanted.rejected.map(row => row.place)
  for at, row in wanted.rejected { expect is_same(imported.rejected[at].problems, row.problems) }
}

// A field may have any type, even one that allows a list.
fn check_as_fields(values: [Value], target: Type, tolerance: Grade) {
  rows = values.map(value => Value.with_fields([("a", value)]))
  check_import(:list(rows), Type.with_fields([("a", target)]), tolerance)
}

test "any value is imported as any type by the rules" (
  sample: Sample,
  target: Type,
  tolerance: Grade,
) {
  check_import(sample.value(), target, tolerance)
  check_as_fields([sample.value()], target, tolerance)
}

test "any rows are imported as any type with their fields by the rules" (
  rows: List<Sample>,
  shape: Shape,
  tolerance: Grade,
) {
  check_import(Sample.list(rows).value(), shape.target(), tolerance)
  check_import(Sample.boxed(:list(rows)).value(), shape.target(), tolerance)
  check_as_fields(rows.map(row => row.value()), shape.target(), tolerance)
}

test "every small value has the model's problems, for every small type" {
  set_time_limit(120s)
  values = shapes.small_values()
  for target in shapes.small_types() {
    for tolerance in Grade.all { check_as_fields(values, target, tolerance) }
  }
}

test "every small value is imported as a row by the rules" {
  rows = Value.list(shapes.small_values())
  for row_type in shapes.small_types() + shapes.tolerant_types(:exact, :lossy) {
    for tolerance in Grade.all { check_import(rows, row_type, tolerance) }
  }
}

test "a row with several problems has the model's, with a tolerance at any level" {
  set_time_limit(120s)
  values = shapes.mixed_values()
  (inner, outer, call) =
    each((Grade.exact, Grade.lossy, Grade.respelled), (Grade.lossy, Grade.respelled, Grade.exact))
  for target in shapes.tolerant_types(inner, outer) { check_as_fields(values, target, call) }
}

test "of two choices that both have problems, only one's are given" {
  set_time_limit(120s)
  values = shapes.mixed_values()
  leaves: List<Type> = [:int, Type.bool.with_tolerance(:lossy), :list(:int)]
  choices = leaves.flat_map(leaf => [
    Type.list(leaf),
    Type.with_fields([("a", leaf)]),
    Type.with_fields([("c", :int), ("b", leaf), ("a", leaf)]),
    Type.list(Type.with_fields([("a", leaf), ("b", :int)])).or_null().with_tolerance(:respelled),
  ])
  for first in choices {
    for second in choices { check_as_fields(values, :one_of([first, second]), :exact) }
  }
}

test "of three choices, however they're nested, a record's problems are the model's" {
  set_time_limit(120s)
  sources = [
    `{}`,
    `{"a":"x"}`,
    `{"b":"x","c":"01"}`,
    `{"a":{"a":"x"},"b":1}`,
    `{"c":"x","a":{},"b":1}`,
  ]
  values = sources.flat_map(source => {
    ["_", "[[_]]", `[_,{"c":1}]`].map(around => coerce.from_json(around.replace("_", source)))
  })

  a = Type.with_fields([("a", :int)])
  choices: List<Type> = [
    a,
    Type.with_fields([("a", a)]).with_tolerance(:lossy),
    Type.with_fields([("b", :int), ("a", :int)]),
    Type.with_fields([("c", :int), ("b", :int), ("d", :int)]).with_default(:null),
    Type.list(Type.with_fields([("a", a)])),
    :null,
  ]
  (first, second, third) = (each(choices), each(choices), each(choices))
  for target in [
    Type.one_of([first, second, third]),
    Type.one_of([Type.one_of([first, second]).with_tolerance(:respelled), third]),
    Type.one_of([first, :one_of([second.or_null(), third])]),
  ] {
    check_as_fields(values, target, :exact)
    check_import(:list(values), target, :exact)
  }
}

test "a row that lacks fields has the model's problems, with a default at any level" {
  set_time_limit(120s)
  values = shapes.sparse_values()
  for target in shapes.defaulting_types() { check_as_fields(values, target, :respelled) }
}

test "a type whose default is NaN is imported by the rules" {
  field = Type.one_of([Type.float.with_default(:float(F64.nan()))])
  values = [`1`, `{}`, `{"a":null}`].map(source => coerce.from_json(source))
  check_as_fields(values, each(field, Type.with_fields([("a", field)])), :exact)
}
