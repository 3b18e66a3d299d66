// Tolerances that are part of a type.

import coerce { Grade, Refusal, Type, convert, from_json }
import ./support/convert_checks { check_tolerances, without_tolerances }
import ./support/generators { mixed_values, tolerant_types }
import ./support/helpers { parcel_type, result_of, steps_of }
import ./support/import_checks { check_as_fields }

test "a field's own tolerance may be stricter or looser than the call's" {
  expect result_of(`{"zip":"10001","qty":"02","kg":"3.5"}`, parcel_type(), :respelled)
    == `{"zip":10001,"qty":2,"kg":3} (lossy)`
  expect result_of(`{"zip":"02134","qty":"02","kg":"3.5"}`, parcel_type(), each(Grade.all))
    == "refused: zip: text_to_int would be respelled"
  expect result_of(`{"zip":"10001","qty":2.5,"kg":"3.5"}`, parcel_type(), :respelled)
    == "refused: qty: decimal_to_int would be lossy"
}

test "a cut is judged by the type that needs the item, inside the choice that was taken" {
  fields = Type.with_fields([("a", :int), ("b", Type.int.with_tolerance(:lossy).or_null())])
  target = fields.with_tolerance(:exact)
  expect result_of(`{"a":"1","b":[2,3]}`, target) == `{"a":1,"b":2} (lossy)`
  expect steps_of(from_json(`{"a":1}`), target) == ""
  expect result_of(`{"a":[2,3],"b":1}`, target) == "refused: a: list_to_item would be lossy"
  expect result_of(`{"a":1,"b":[null,3]}`, target) == "refused: b: list_to_item would be lossy"
  expect result_of(`[{"a":1},{"a":2}]`, target) == "refused: list_to_item would be lossy"
}

test "if the best route is over a tolerance, no other is tried" {
  strict = Type.int.with_tolerance(:exact)
  other = each(Type.bool.with_tolerance(:lossy), Type.decimal)
  expect result_of(`"07"`, :one_of([strict, other]), :respelled)
    == "refused: text_to_int would be respelled"
  expect steps_of(:text("07"), :one_of([:decimal, strict])) == "text_to_decimal (respelled)"
  expect result_of(`"07"`, :one_of([:decimal, strict]), :respelled) == "7 (respelled)"
}

test "a step has the innermost tolerance around the type that it serves" {
  item = Type.int.with_tolerance(:lossy).with_tolerance(:respelled)
  outcome = convert(:float(2.5), :list(Type.list(item).with_tolerance(:exact)), :exact)
  expect outcome.steps.map(step => step.tolerance?.name else "none") == ["lossy", "exact", "none"]
}

test "a tolerance can't be tightened from outside" {
  target = Type.int.with_tolerance(:lossy).with_tolerance(:exact)
  expect result_of("3.5", target, each(Grade.all)) == "3 (lossy)"
}

test "a tolerance that's given before or_null doesn't cover the null" {
  before = Type.int.with_tolerance(:exact).or_null()
  expect result_of("[null,5]", before) == "null (lossy)"
  expect result_of("[4,5]", before) == "refused: list_to_item would be lossy"
  expect result_of("[null,5]", Type.int.or_null().with_tolerance(:exact))
    == "refused: list_to_item would be lossy"
}

test "a tolerance doesn't hide that its type allows a list or null" {
  grade = each(Grade.all)
  either = Type.one_of([:int, Type.list(:int).with_tolerance(grade)]).with_tolerance(grade)
  expect result_of("[null,1]", either.or_null())
    == "refused: [0]: this null can't be converted to int"
  expect result_of(`{}`, Type.with_fields([("a", Type.int.or_null().with_tolerance(grade))]))
    == `{} (exact)`
}

test "a refusal for no route names the type without its tolerance" {
  loose = Type.int.with_tolerance(:lossy)
  expect convert(:text("x"), loose, :exact) fails Refusal { reason: :no_route(:text, :int), .. }
  expect result_of(`"x"`, loose.or_null())
    == "refused: this text can't be converted to one of (int, null)"
}

test "a tolerance at any level judges its own steps, and doesn't change the route" {
  set_time_limit(120s)
  types = each(tolerant_types(:exact, :lossy), tolerant_types(:lossy, :respelled))
  for value in mixed_values() {
    for target in types { check_tolerances(value, target, without_tolerances(target)) }
  }
}

test "a row with several problems has the model's, with a tolerance at any level" {
  set_time_limit(120s)
  values = mixed_values()
  (inner, outer, call) =
    each((Grade.exact, Grade.lossy, Grade.respelled), (Grade.lossy, Grade.respelled, Grade.exact))
  for target in tolerant_types(inner, outer) { check_as_fields(values, target, call) }
}
