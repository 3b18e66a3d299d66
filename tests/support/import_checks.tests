// Checks what `import_rows` gives for any value and type, against the slow models.

import coerce { AcceptedRow, Grade, Imported, Refusal, RejectedRow, Type, Value }
import ../models/row_problems { expected_problems, first_fault, inside, rows_of }
import ../models/terms { allows_list, bare, has_several_items }
import ./sameness { are_same_refusals, are_same_steps, is_same_value }

pub fn check_import(value: Value, row_type: Type, tolerance: Grade) {
  if allows_list(row_type) {
    expect coerce.import_rows(value, row_type, tolerance) fails coerce.RowTypeAllowsList {}
    return
  }

  var wanted = Imported {}
  for (place, row) in rows_of(value) {
    if has_several_items(row) {
      problem = Refusal { place, reason: :no_route(:list, Frozen.of(bare(row_type))) }
      wanted.rejected.push(RejectedRow { place, problems: [problem] })
      continue
    }

    problems = inside(place, 0, expected_problems(row, row_type, tolerance))
    outcome = coerce.convert(row, row_type, tolerance) catch alone {
      // The model's way is the one that the row's own refusal points into.
      named = first_fault(problems) else problems[0]
      expect named.place == place + alone.place
      expect are_same_refusals([Refusal { ..alone, reason: named.reason }], [alone])
        or first_fault(problems) is none

      refusals = problems.map(problem => Refusal { place: problem.place, reason: problem.reason })
      wanted.rejected.push(RejectedRow { place, problems: refusals })
      continue
    }

    expect problems.is_empty()
    wanted.accepted.push(AcceptedRow { place, outcome })
  }

  check_same_rows(coerce.import_rows(value, row_type, tolerance), wanted)
}

// A field may have any type, even one that allows a list.
pub fn check_as_fields(values: [Value], target: Type, tolerance: Grade) {
  rows = values.map(value => Value.with_fields([("a", value)]))
  check_import(:list(rows), Type.with_fields([("a", target)]), tolerance)
}

fn check_same_rows(imported: Imported, wanted: Imported) {
  expect imported.accepted.map(row => row.place) == wanted.accepted.map(row => row.place)
  for at, row in wanted.accepted {
    expect is_same_value(imported.accepted[at].outcome.value, row.outcome.value)
    expect are_same_steps(imported.accepted[at].outcome.steps, row.outcome.steps)
  }

  expect imported.rejected.map(row => row.place) == wanted.rejected.map(row => row.place)
  for at, row in wanted.rejected {
    expect are_same_refusals(imported.rejected[at].problems, row.problems)
  }
}
