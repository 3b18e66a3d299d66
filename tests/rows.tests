// Tries imports against the slow models.

import coerce { AcceptedRow, Grade, Imported, Refusal, RejectedRow, Type, Value }
import ./models/row_problems { expected_problems, first_fault, inside, rows_of }
import ./models/terms { allows_list, bare, has_many_items }
import ./shapes { is_same }
import ./support/generators { Sample, Shape }

fn check_import(value: Value, row_type: Type, tolerance: Grade) {
  if allows_list(row_type) {
    expect coerce.import_rows(value, row_type, tolerance) fails coerce.RowTypeAllowsList {}
    return
  }

  var wanted = Imported {}
  for (place, row) in rows_of(value) {
    if has_many_items(row) {
      problem = Refusal { place, reason: :no_route(:list, Frozen.of(bare(row_type))) }
      wanted.rejected.push(RejectedRow { place, problems: [problem] })
      continue
    }

    problems = inside(place, 0, expected_problems(row, row_type, tolerance))
    outcome = coerce.convert(row, row_type, tolerance) catch alone {
      // The model's way is the one that the row's own refusal points into.
      named = first_fault(problems) else problems[0]
      expect named.place == place + alone.place
      expect is_same(Refusal { reason: named.reason }, Refusal { reason: alone.reason })
        or first_fault(problems) is none

      refusals = problems.map(problem => Refusal { place: problem.place, reason: problem.reason })
      wanted.rejected.push(RejectedRow { place, problems: refusals })
      continue
    }

    expect problems.is_empty()
    wanted.accepted.push(AcceptedRow { place, outcome })
  }

  check_same_rows(coerce.import_rows(value, row_type, tolerance), wanted)
}

fn check_same_rows(imported: Imported, wanted: Imported) {
  expect imported.accepted.map(row => row.place) == wanted.accepted.map(row => row.place)
  for at, row in wanted.accepted {
    expect is_same(imported.accepted[at].outcome.value, row.outcome.value)
    expect is_same(imported.accepted[at].outcome.steps, row.outcome.steps)
  }

  expect imported.rejected.map(row => row.place) == wanted.rejected.map(row => row.place)
  for at, row in wanted.rejected { expect is_same(imported.rejected[at].problems, row.problems) }
}

// A field may have any type, even one that allows a list.
fn check_as_fields(values: [Value], target: Type, tolerance: Grade) {
  rows = values.map(value => Value.with_fields([("a", value)]))
  check_import(:list(rows), Type.with_fields([("a", target)]), tolerance)
}

test "any value is imported as any type by the rules" (
  sample: Sample,
  target: Type,
  tolerance: Grade,
) {
  check_import(sample.value(), target, tolerance)
  check_as_fields([sample.value()], target, tolerance)
}

test "any rows are imported as any type with their fields by the rules" (
  rows: List<Sample>,
  shape: Shape,
  tolerance: Grade,
) {
  check_import(Sample.list(rows).value(), shape.target(), tolerance)
  check_import(Sample.boxed(:list(rows)).value(), shape.target(), tolerance)
  check_as_fields(rows.map(row => row.value()), shape.target(), tolerance)
}

test "every small value has the model's problems, for every small type" {
  set_time_limit(120s)
  values = generators.small_values()
  for target in generators.small_types() {
    for tolerance in Grade.all { check_as_fields(values, target, tolerance) }
  }
}

test "every small value is imported as a row by the rules" {
  rows = Value.list(generators.small_values())
  for row_type in generators.small_types() + generators.tolerant_types(:exact, :lossy) {
    for tolerance in Grade.all { check_import(rows, row_type, tolerance) }
  }
}

test "a row with several problems has the model's, with a tolerance at any level" {
  set_time_limit(120s)
  values = generators.mixed_values()
  (inner, outer, call) =
    each((Grade.exact, Grade.lossy, Grade.respelled), (Grade.lossy, Grade.respelled, Grade.exact))
  for target in generators.tolerant_types(inner, outer) { check_as_fields(values, target, call) }
}

test "of two choices that both have problems, only one's are given" {
  set_time_limit(120s)
  values = generators.mixed_values()
  leaves: List<Type> = [:int, Type.bool.with_tolerance(:lossy), :list(:int)]
  choices = leaves.flat_map(leaf => [
    Type.list(leaf),
    Type.with_fields([("a", leaf)]),
    Type.with_fields([("c", :int), ("b", leaf), ("a", leaf)]),
    Type.list(Type.with_fields([("a", leaf), ("b", :int)])).or_null().with_tolerance(:respelled),
  ])
  for first in choices {
    for second in choices { check_as_fields(values, :one_of([first, second]), :exact) }
  }
}

test "of three choices, however they're nested, a record's problems are the model's" {
  set_time_limit(120s)
  sources = [
    `{}`,
    `{"a":"x"}`,
    `{"b":"x","c":"01"}`,
    `{"a":{"a":"x"},"b":1}`,
    `{"c":"x","a":{},"b":1}`,
  ]
  values = sources.flat_map(source => {
    ["_", "[[_]]", `[_,{"c":1}]`].map(around => coerce.from_json(around.replace("_", source)))
  })

  a = Type.with_fields([("a", :int)])
  choices: List<Type> = [
    a,
    Type.with_fields([("a", a)]).with_tolerance(:lossy),
    Type.with_fields([("b", :int), ("a", :int)]),
    Type.with_fields([("c", :int), ("b", :int), ("d", :int)]).with_default(:null),
    Type.list(Type.with_fields([("a", a)])),
    :null,
  ]
  (first, second, third) = (each(choices), each(choices), each(choices))
  for target in [
    Type.one_of([first, second, third]),
    Type.one_of([Type.one_of([first, second]).with_tolerance(:respelled), third]),
    Type.one_of([first, :one_of([second.or_null(), third])]),
  ] {
    check_as_fields(values, target, :exact)
    check_import(:list(values), target, :exact)
  }
}

test "a row that lacks fields has the model's problems, with a default at any level" {
  set_time_limit(120s)
  values = generators.sparse_values()
  for target in generators.defaulting_types() { check_as_fields(values, target, :respelled) }
}

test "a type whose default is NaN is imported by the rules" {
  field = Type.one_of([Type.float.with_default(:float(F64.nan()))])
  values = [`1`, `{}`, `{"a":null}`].map(source => coerce.from_json(source))
  check_as_fields(values, each(field, Type.with_fields([("a", field)])), :exact)
}
