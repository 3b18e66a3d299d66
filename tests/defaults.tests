// Defaults for missing fields.

import coerce { Refusal, Step, Type, convert, from_json, import_rows, to_json }
import ./support/convert_checks { check_rules }
import ./support/generators { defaulting_types, sparse_values }
import ./support/helpers { accepted_lines, problem_lines, result_of, steps_of }
import ./support/import_checks { check_as_fields }

fn line_type() -> Type {
  Type.with_fields([
    ("id", :int),
    ("qty", Type.int.with_default(:int(1))),
    ("unit", Type.text.with_default(:text("each"))),
  ])
}

test "a missing field gets its default, by an exact step" {
  expect result_of(`{"id":7}`, line_type(), :exact) == `{"id":7,"qty":1,"unit":"each"} (exact)`
  expect steps_of(from_json(`{"id":7}`), line_type())
    == "qty: missing_to_default (exact), unit: missing_to_default (exact)"
}

test "added fields and their steps follow those that were sent" {
  sent = `{"unit":5,"note":"x","id":"07"}`
  expect result_of(sent, line_type(), :respelled)
    == `{"unit":"5","note":"x","id":7,"qty":1} (respelled)`
  expect steps_of(from_json(sent), line_type())
    == "unit: int_to_text (exact), id: text_to_int (respelled), qty: missing_to_default (exact)"
}

test "a field that was sent isn't missing, even if it's null, blank or has no route" {
  sent = `{"id":7,"qty":"3","unit":""}`
  expect result_of(sent, line_type(), :respelled) == `{"id":7,"qty":3,"unit":""} (exact)`
  expect steps_of(from_json(sent), line_type()) == "qty: text_to_int (exact)"

  bad = from_json(sent.replace(`"3"`, each("null", `""`, `"x"`)))
  expect convert(bad, line_type(), :respelled) fails Refusal {
    place: [:field("qty")],
    reason: :no_route(_, :int),
  }
}

test "defaults are added at any depth" {
  target = Type.with_fields([
    ("lines", :list(line_type())),
    ("tags", Type.list(:text).with_default(:list([]))),
  ])
  sent = `{"lines":[{"id":1,"qty":2,"unit":"kg"},{"id":2,"unit":"kg"}]}`
  expect result_of(sent, target, :respelled)
    == `{"lines":[{"id":1,"qty":2,"unit":"kg"},{"id":2,"unit":"kg","qty":1}],"tags":[]} (exact)`
  expect steps_of(from_json(sent), target)
    == "lines[1].qty: missing_to_default (exact), tags: missing_to_default (exact)"
}

test "a field may have a default and a tolerance, in either order" {
  kg = each(
    Type.int.with_tolerance(:lossy).with_default(:int(0)),
    Type.int.with_default(:int(0)).with_tolerance(:lossy),
  )
  target = Type.with_fields([("kg", kg)])
  expect result_of(`{}`, target, :respelled) == `{"kg":0} (exact)`
  expect result_of(`{"kg":2.5}`, target, :respelled) == `{"kg":2} (lossy)`
  expect convert(from_json(`{}`), target.with_tolerance(:exact), :respelled).steps
    is [Step { tolerance: some(:lossy), default: some(:int(0)), .. }]
}

test "reversing takes out the added fields, and keeps one that was sent with its default's value" {
  sent = each(`{"id":"7"}`, `{"qty":1,"note":"x","id":7}`, `[[{"id":1},[{"unit":5,"id":2}]]]`)
  outcome = convert(from_json(sent), :list(line_type()), :exact)
  expect to_json(outcome.reverse() else panic("it's exact")) == sent
}

test "a default that doesn't have its field's type is never added" {
  wrong = each(
    Type.int.with_default(:text("1")),
    Type.int.or_null().with_default(:float(1.0)),
    Type.one_of([:int, :list(:int)]).with_default(from_json(`[1,"2"]`)),
    Type.one_of([:int, line_type()]).with_default(from_json(`{"id":1}`)),
  )
  target = Type.with_fields([("a", wrong)])
  expect result_of(`{}`, target)
    == "refused: a: this field is missing, and its default doesn't have its type"
  expect result_of(`{"a":"2"}`, target) == `{"a":2} (exact)`
}

test "a field that allows null gets its default if it's missing, and not if it's null" {
  qty = each(Type.int.or_null().with_default(:int(1)), Type.int.with_default(:int(1)).or_null())
  target = Type.with_fields([("qty", qty)])
  expect result_of(`{}`, target) == `{"qty":1} (exact)`
  expect result_of(`{"qty":null}`, target) == `{"qty":null} (exact)`
  expect result_of(`{"qty":""}`, target) == `{"qty":null} (respelled)`
}

test "a field's default is the outermost, or else its first choice's" {
  one = Type.int.with_default(:int(1))
  two = Type.int.with_default(:int(2))
  qty = each(two.with_default(:int(1)), Type.one_of([:text, one, two]))
  expect result_of(`{}`, Type.with_fields([("qty", qty)])) == `{"qty":1} (exact)`
}

test "a default does nothing on a type that isn't a field's, and makes no record" {
  one = Type.int.with_default(:int(1))
  expect result_of("[]", :list(one)) == "[] (exact)"
  expect result_of("null", one) == "refused: this null can't be converted to int"
  expect result_of(`{}`, Type.with_fields([("a", Type.with_fields([("b", one)]))]))
    == "refused: a: this field is missing"
}

test "among choices, adding a default counts as any other exact step does" {
  target = Type.one_of([Type.with_fields([("unit", :int)]), line_type()])
  expect result_of(`{"id":1,"unit":5}`, target) == `{"id":1,"unit":5} (exact)`
  expect result_of(`{"id":1,"unit":"5"}`, target) == `{"id":1,"unit":5} (exact)`
  expect result_of(`{"id":1,"unit":"05"}`, target) == `{"id":1,"unit":"05","qty":1} (exact)`
  expect result_of(`{"id":1}`, :one_of([line_type(), :anything])) == `{"id":1} (exact)`
}

test "an import fills its rows, and leaves the fields that it would fill out of the problems" {
  sent = from_json(`[{"id":1},{"unit":"kg"},{"id":"x","qty":2.5}]`)
  imported = import_rows(sent, line_type(), :respelled)
  expect accepted_lines(imported) == [`[0]: {"id":1,"qty":1,"unit":"each"} (exact)`]
  expect problem_lines(imported) == [
    ["[1].id: this field is missing"],
    ["[2].id: this text can't be converted to int", "[2].qty: decimal_to_int would be lossy"],
  ]
}

test "any record is a good row, if every field is optional or has a default" {
  row_type = Type.with_fields([("id", Type.int.or_null()), ("qty", Type.int.with_default(:int(1)))])
  timeout = import_rows(from_json(`{"error":"timeout"}`), row_type, :exact)
  expect accepted_lines(timeout) == [`{"error":"timeout","qty":1} (exact)`]
  expect timeout.rejected.is_empty()

  misspelled = import_rows(from_json(`[{"id":1,"Qty":12}]`), row_type, :exact)
  expect accepted_lines(misspelled) == [`[0]: {"id":1,"Qty":12,"qty":1} (exact)`]
}

test "a default at any level fills just the fields that are missing" {
  set_time_limit(120s)
  values = sparse_values()
  for target in defaulting_types() {
    for value in values { check_rules(value, target) }
  }
}

test "a row that lacks fields has the model's problems, with a default at any level" {
  set_time_limit(120s)
  values = sparse_values()
  for target in defaulting_types() { check_as_fields(values, target, :respelled) }
}

// NaN isn't equal to itself, and JSON can hold neither of these.
test "a default that's NaN or an infinity follows the rules, in a row too" {
  field = Type.one_of([Type.float.with_default(:float(each(F64.nan(), F64.infinity())))])
  record = Type.with_fields([("a", field)])
  target = each(field, record, Type.list(record), record.or_null().with_tolerance(:exact))
  values = [`1`, `{}`, `{"a":null}`].map(source => from_json(source))
  for value in values { check_rules(value, target) }
  check_as_fields(values, target, :exact)
}
