// Converts large, long and deep inputs, which would never finish if the work on them were
// quadratic in their size or exponential in their depth.

import coerce { Grade, Type, Value }
import json
import /tests/support/builders { Holder, wide_record }

fn check<E>(what: Str, is_right: fn() -> Bool fails E) fails E {
  started = Clock.monotonic()
  if not is_right() { panic("{what} went wrong") }
  Console.print("{what}: {(Clock.monotonic() - started).ms()} ms")
}

fn reverses(value: Value, target: Type, step_count: Int) -> Bool {
  outcome = coerce.convert(value, target, :exact)
  outcome.steps.size == step_count and outcome.reverse() == value
}

// Repeats a level around a text and an int that may be null. Each has an outer list where a list
// belongs, so there are two ways to convert it. `level` is JSON, with `_` for what it goes around.
fn levels_of(level: Str, core: Str, around: fn(Type) -> Type) -> (Value, Type) {
  var source = "\"{core}\"", target = Type.int.or_null()
  for _ in 0..100 {
    source = level.replace("_", source)
    target = around(target)
  }

  (coerce.from_json(source, json.Options { max_depth: 1_000 }), target)
}

fn grade_of(request: (Value, Type)) -> Grade? {
  (value, target) = request
  outcome = coerce.convert(value, target, :lossy) catch _ { return none }
  outcome.grade()
}

fn list_in_field(item: Type) -> Type { Type.with_fields([("a", :list(item))]) }

fn check_outer_lists() {
  plain = levels_of(`{"a":[[_]]}`, "01", list_in_field)
  check("100 outer lists", () => grade_of(plain) == :respelled)

  taken_off = levels_of(`{"a":[[_,null]]}`, "01", item => list_in_field(item).or_null())
  check("100 outer lists that are taken off", () => grade_of(taken_off) == :respelled)

  kept =
    levels_of(`{"a":[[[_,[null,1]],null]]}`, "01", item => list_in_field(:list(item)).or_null())
  check("100 outer lists that are kept", () => grade_of(kept) == :lossy)

  unkept = levels_of(`{"a":[[[_,"x"],null]]}`, "01", item => list_in_field(:list(item)).or_null())
  check("100 outer lists that only have a route if they're kept", () => grade_of(unkept) is none)

  uncut = levels_of(`{"a":[[_,"x"]]}`, "01", item => list_in_field(item).or_null())
  check("100 outer lists that may not be cut", () => grade_of(uncut) is none)

  optional =
    levels_of(`[[_,[null,0.5]]]`, "01", item => Type.list(:one_of([item, :list(:int)])).or_null())
  check("100 outer lists under choices that may not cut them", () => grade_of(optional) is none)

  refused = levels_of(`{"a":[[_,null]]}`, "x", item => list_in_field(item).or_null())
  check("100 outer lists with no route", () => grade_of(refused) is none)

  lists = levels_of(`[[_,1]]`, "01", item => :list(:list(item)))
  check("100 outer lists with no records", () => grade_of(lists) == :respelled)
}

// How long it takes to convert many copies of some JSON.
fn time_rows(row: Str, target: Type) -> Duration {
  rows = Value.list(List.filled(10_000, coerce.from_json(row)))
  row_list = Type.list(target)
  started = Clock.monotonic()
  _ = coerce.convert(rows, row_list, :lossy)
  Clock.monotonic() - started
}

// Whether rows take about as long however large a record's type is, when none of them is that
// record. The margin is wide, for a busy machine.
fn ignores_unused_type(row: Str, around: fn(Type) -> Type) -> Bool {
  small = time_rows(row, around(wide_record(1)))
  large = time_rows(row, around(wide_record(10_000)))
  large < small * 10 + 1s
}

fn check_unused_types() {
  check("null for a large record", () => ignores_unused_type("null", unused => unused.or_null()))

  // Each row is tried against the record, wherever the type has it, before it's let through.
  rows = [`1`, `"x"`, `[]`, `[[1,2]]`, `[[[[1]],2]]`, `{}`, `{"a":1}`, `{"a":[[null,[[1]]]]}`]
  holders = [Holder.nothing, :wrapped, :field, :choice]
  check("a large record that's tried and passed over", () => rows.all(row => {
    holders.all(outer => holders.all(inner => ignores_unused_type(row, unused => {
      Type.one_of([outer.around_type(inner.around_type(unused)), :anything])
    })))
  }))
}

// Whether lists take about as long under choices that are nested as under the same ones in a row.
fn ignores_nesting_of_choices(around: fn(Type) -> Type) -> Bool {
  var nested = Type.list(:int)
  for _ in 0..400 { nested = around(nested) }
  flat = Type.one_of([Type.list(:int)] + List.filled(400, Type.null))
  time_rows(`["1",2]`, nested) < time_rows(`["1",2]`, flat) * 10 + 5s
}

fn imports_half_of_the_orders() -> Bool {
  order = Type.with_fields([
    ("zip", Type.int.with_tolerance(:exact)),
    ("qty", :int),
    ("kg", Type.int.with_tolerance(:lossy)),
  ])
  good = coerce.from_json(`{"zip":"10001","qty":"02","kg":"3.5"}`)
  bad = coerce.from_json(`{"zip":"10001","qty":"n/a","kg":"n/a"}`)
  rows = Value.list(List.filled_by(200_000, at => if at % 2 == 0 { good } else { bad }))
  imported = coerce.import_rows(rows, order, :respelled)
  imported.accepted.size == 100_000
    and imported.rejected.size == 100_000
    and imported.rejected.all(row => row.problems.size == 2)
}

// How many problems a row has, if its one field has this value and type and must be exact.
fn problem_count(value: Value, target: Type) -> Int {
  row = Value.with_fields([("a", value)])
  imported = coerce.import_rows(row, Type.with_fields([("a", target)]), :exact)
  imported.rejected.sum(rejected => rejected.problems.size)
}

fn check_imports() {
  nulls = Value.list(List.filled(200_000, Value.null))
  check("200,000 nulls for a record of 10,000 fields", () => {
    coerce.import_rows(nulls, wide_record(10_000), :lossy).rejected.size == 200_000
  })

  check("200,000 orders", imports_half_of_the_orders)

  for item in [`"x"`, `"2.50"`, `[1,2]`, `[["01"]]`] {
    items = Value.list(List.filled(200_000, coerce.from_json(item)))
    check("a row with 200,000 of {item}", () => {
      problem_count(items, Type.list(:int).or_null()) == 200_000
    })
  }

  // Each level has a problem of its own, after the deeper ones or before them.
  for level in [`{"a":[[_,"x"]]}`, `{"a":[["x",_]]}`] {
    (value, target) = levels_of(level, "01", item => list_in_field(item).or_null())
    check("100 levels of {level}", () => problem_count(value, target) == 101)
  }

  // Each level's null and 0.5 fit the next level's type, with a loss. The innermost pair is tried
  // as a list of int, and has two problems beside the "01".
  (value, target) =
    levels_of(`[[_,[null,0.5]]]`, "01", item => Type.list(:one_of([item, :list(:int)])).or_null())
  check(
    "100 outer lists under choices, with all their problems",
    () => problem_count(value, target) == 102,
  )

  core = List.filled(200, `"01"`).join(",")
  deep = coerce.from_json("[".repeat(10_000) + core + "]".repeat(10_000), json.Options {
    max_depth: 10_000,
  })

  check("problems 10,000 levels down", () => problem_count(deep, :list(:int)) == 200)
  check("no route 10,000 levels down", () => problem_count(deep, :null) == 1)
}

fn check_record_choices() {
  choices = List.filled_by(10_000, at => Type.with_fields([("id", :int), ("field {at}", :int)]))
  wide = Value.with_fields(List.filled_by(200_000, at => ("field {at + 9_999}", Value.null)))
  check("a record of 200,000 fields with no route to 10,000 choices", () => {
    problem_count(wide, :one_of(choices)) == 2
  })

  // Searching again, once it's known which choices to pass over, would double the work at each
  // level.
  (value, target) = levels_of(`{"a":[[_,null]],"b":1}`, "x", item => {
    Type.one_of([wide_record(1), Type.with_fields([("a", :list(item)), ("b", :int)]), :null])
  })

  check("100 outer lists that each pass over a choice", () => problem_count(value, target) == 1)
}

fn check_defaults() {
  one = Type.int.with_default(:int(1))
  good = coerce.from_json(`{"id":"7"}`)
  bad = coerce.from_json(`{"unit":"kg"}`)
  lines = Value.list(List.filled_by(200_000, at => if at % 2 == 0 { good } else { bad }))
  check("200,000 lines with no quantity", () => {
    imported = coerce.import_rows(lines, Type.with_fields([("id", :int), ("qty", one)]), :exact)
    imported.accepted.count(row => row.outcome.steps.size == 2) == 100_000
      and imported.rejected.count(row => row.problems.size == 1) == 100_000
  })

  wide = wide_record(200_000, one)
  check("200,000 defaults in one record", () => reverses(good, wide, 200_000))

  filled = levels_of(`{"a":[[_,null]]}`, "1", item => {
    Type.with_fields([("a", :list(item)), ("b", one)]).or_null()
  })

  check("100 outer lists that each need a default", () => grade_of(filled) == :exact)
}

fn main() {
  rows = Value.list(List.filled_by(200_000, at => Value.with_fields([
    ("id", :text("{at}")),
    ("is_paid", :int(at % 2)),
    ("tags", :text("gift")),
  ])))
  row = Type.with_fields([("id", :int), ("is_paid", :bool), ("tags", :list(:text))])
  check("200,000 records", () => reverses(rows, :list(row), 600_000))

  digits = Value.text("123456789".repeat(1_000_000))
  check("nine million digits", () => reverses(digits, :one_of([:int, :float, :decimal]), 1))

  core = List.filled(100_000, "1").join(",")
  deep = coerce.from_json("[".repeat(10_000) + core + "]".repeat(10_000), json.Options {
    max_depth: 10_000,
  })

  check("10,000 levels", () => reverses(deep, :list(:list(:list(:bool))), 109_997))
  check_outer_lists()
  check_unused_types()
  check("400 nested choices", () => ignores_nesting_of_choices(inner => inner.or_null()))
  check("400 nested choices with tolerances", () => {
    ignores_nesting_of_choices(inner => inner.or_null().with_tolerance(:lossy))
  })

  check_imports()
  check_record_choices()
  check_defaults()
}
