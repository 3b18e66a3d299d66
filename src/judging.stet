// Judges the best route of a value, or of each row of an import, by its tolerances. It's a part of
// coerce.stet, since only that module can make an Outcome.

part of coerce

// Fails at the first step that's over its tolerance.
fn judged(take found: Converted, tolerance: Grade) -> Outcome fails Refusal {
  if found.steps.find_where(step => not step.is_tolerated(tolerance)) is some(at) {
    step = found.steps[at]
    fail Refusal {
      place: step_list.place_before(found.steps[..at], step.place),
      reason: :over_tolerance(step.conversion, step.grade),
    }
  }

  Outcome { value: found.value, steps: found.steps }
}

fn import_each_row(value: Value, row_type: Type, tolerance: Grade) -> Imported {
  var imported = Imported {}, survey = Survey.new()
  :list(items) = value else {
    imported.add([], value, row_type, tolerance, edit survey)
    return imported
  }

  (outer_count, core) = outer_lists.take_off(items)
  outer = List.filled(outer_count, Segment.item(0))
  for index, row in core {
    invariant imported.accepted.size + imported.rejected.size == index
    invariant every done in imported.accepted { row_index(done.place) < index }
    invariant every done in imported.rejected { row_index(done.place) < index }

    imported.add(outer + [:item(index)], row, row_type, tolerance, edit survey)
  }

  imported
}

fn Imported.add(
  edit self,
  take place: List<Segment>,
  row: Value,
  row_type: Type,
  tolerance: Grade,
  edit survey: Survey,
) {
  // It may be a page of rows, and converting it would keep only the first.
  if has_several_items(row) {
    problem = survey.refuse_list(row_type, place)
    @rejected.push(RejectedRow { place, problems: [problem] })
    return
  }

  // This doesn't call `convert`, whose refusal would copy a type for each row.
  outcome = judged(search.best(row, row_type), tolerance) catch _ {
    found = survey.find_all(row, row_type, tolerance, place)
    @rejected.push(RejectedRow { place, problems: found })
    return
  }

  @accepted.push(AcceptedRow { place, outcome })
}
