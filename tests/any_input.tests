// Tries drawn values and types, and every small one, against the slow models.

import coerce { Grade, Type, Value }
import ./support/convert_checks { check_rules }
import ./support/generators { Sample, Shape, small_types, small_values, tolerant_types }
import ./support/import_checks { check_as_fields, check_import }

test "any value and any type follow the rules" (sample: Sample, target: Type) {
  check_rules(sample.value(), target)
}

test "any value and any type with its fields follow the rules" (sample: Sample, shape: Shape) {
  check_rules(sample.value(), shape.target())
}

test "every small value and small type follow the rules" {
  set_time_limit(120s)
  types = small_types()
  for value in small_values() {
    for target in types { check_rules(value, target) }
  }
}

test "any value is imported as any type by the rules" (
  sample: Sample,
  target: Type,
  tolerance: Grade,
) {
  check_import(sample.value(), target, tolerance)
  check_as_fields([sample.value()], target, tolerance)
}

test "any rows are imported as any type with their fields by the rules" (
  rows: List<Sample>,
  shape: Shape,
  tolerance: Grade,
) {
  check_import(Sample.list(rows).value(), shape.target(), tolerance)
  check_import(Sample.boxed(:list(rows)).value(), shape.target(), tolerance)
  check_as_fields(rows.map(row => row.value()), shape.target(), tolerance)
}

test "every small value has the model's problems, for every small type" {
  set_time_limit(120s)
  values = small_values()
  for target in small_types() {
    for tolerance in Grade.all { check_as_fields(values, target, tolerance) }
  }
}

test "every small value is imported as a row by the rules" {
  rows = Value.list(small_values())
  for row_type in small_types() + tolerant_types(:exact, :lossy) {
    for tolerance in Grade.all { check_import(rows, row_type, tolerance) }
  }
}
