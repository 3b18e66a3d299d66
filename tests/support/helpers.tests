// Helpers that tests on several subjects share.

import coerce { Grade, Imported, Type, Value, convert, from_json, import_rows, to_json }
import decimal { Unbounded }

// What converting gives, as a line such as "text_to_int (exact)".
pub fn steps_of(value: Value, target: Type) -> Text {
  outcome = convert(value, target, :lossy) catch refusal { return "refused: {refusal}" }
  outcome.steps.map(step => "{step}").join(", ")
}

// What some JSON is converted to, as a line such as "[1,3] (lossy)".
pub fn result_of(source: Str, target: Type, tolerance: Grade = :lossy) -> Text {
  outcome = convert(from_json(source), target, tolerance) catch refusal {
    return "refused: {refusal}"
  }

  "{to_json(outcome.value)} ({outcome.grade().name})"
}

pub fn ints(numbers: [Int]) -> Value { :list(numbers.map(number => Value.int(number))) }

pub fn exactly(text: Str) -> Value { :decimal(Unbounded.read(text) else panic("not a number")) }

// JSON for 1,000 rows, of which row 500 has this weight.
pub fn rows_with(weight: Str) -> Text {
  rows = List.filled_by(1_000, at => `{"kg":_}`.replace("_", if at == 500 { weight } else { "7" }))
  "[{rows.join(",")}]"
}

// Each accepted row, as a line such as "[0]: 7 (exact)".
pub fn accepted_lines(imported: Imported) -> List<Text> {
  imported.accepted.map(row => {
    line = "{to_json(row.outcome.value)} ({row.outcome.grade().name})"
    if row.place.is_empty() { line } else { "{coerce.place_text(row.place)}: {line}" }
  })
}

// Each rejected row's problems, as lines.
pub fn problem_lines(imported: Imported) -> List<List<Text>> {
  imported.rejected.map(row => row.problems.map(problem => "{problem}"))
}

pub fn problems_of(source: Str, row_type: Type, tolerance: Grade) -> List<List<Text>> {
  problem_lines(import_rows(from_json(source), row_type, tolerance))
}

pub fn parcel_type() -> Type {
  Type.with_fields([
    ("zip", Type.int.with_tolerance(:exact)),
    ("qty", :int),
    ("kg", Type.int.with_tolerance(:lossy)),
  ])
}

pub fn entry_type() -> Type { Type.with_fields([("id", :int)]) }
