// Rule 7 in a proof's terms: what a list of steps says was done to a value.

import ./conversions { made_of }
import ./grades { deserved }
import ./places { Segment }
import ./steps { Step }
import ./values { Value }

// Whether making the listed steps in order, on the original, gives just the converted value.
pub spec fn leads(original: Value, steps: [Step], converted: Value) -> Bool {
  identical(replayed(original, steps), some(converted))
}

// Returns none if a step can't be made at its place, or doesn't have the grade that it deserves.
pub spec fn replayed(value: Value, steps: [Step]) -> Value? {
  last = steps.last() else return value
  made_at(last, last.place, try replayed(value, steps[..steps.size - 1]))
}

pub spec fn made_at(step: Step, place: [Segment], value: Value) -> Value? {
  if place.size > 0 {
    return with_part(value, place[0], try made_at(step, place[1..], try part_of(value, place[0])))
  }

  after = try made_of(step.conversion, value)
  if step.grade == deserved(step.conversion, value, after) { after } else { none }
}

pub spec fn part_of(whole: Value, segment: Segment) -> Value? {
  match (whole, segment) {
    (:list(items), :item(index)) if index < items.size => items[index]
    (:record(fields), :field(name)) => fields.get(name)
    else => none
  }
}

// Replaces a part that's there, and leaves the others as they are.
pub spec fn with_part(whole: Value, segment: Segment, part: Value) -> Value {
  match (whole, segment) {
    (:list(items), :item(index)) if index < items.size => :list(items.with_item_at(index, part))
    (:record(fields), :field(name)) => :record(with_field(fields, name, part))
    else => whole
  }
}

// Only proofs call this, but a spec function can't edit a Map.
fn with_field(fields: Map<Text, Value>, name: Text, part: Value) -> Map<Text, Value> {
  var changed = copy fields
  if edit changed.get(name) is some(field) { field = part }
  changed
}

pub proof fn part_is_replaced(whole: Value, segment: Segment, part: Value) {
  require part_of(whole, segment) is not none
  claim identical(part_of(with_part(whole, segment, part), segment), some(part))
}

pub proof fn same_part_changes_nothing(whole: Value, segment: Segment, part: Value) {
  require identical(part_of(whole, segment), some(part))
  claim identical(with_part(whole, segment, part), whole)
}

pub proof fn last_part_stays(whole: Value, segment: Segment, first: Value, last: Value) {
  claim identical(
    with_part(with_part(whole, segment, first), segment, last),
    with_part(whole, segment, last),
  )
}

pub proof fn one_after_another(value: Value, first: [Step], between: Value, second: [Step]) {
  require leads(value, first, between)
  claim identical(replayed(value, first + second), replayed(between, second))

  if second.size > 0 {
    one_after_another(value, first, between, second[..second.size - 1])
  }
}

// Whether these are the steps that were made on a part, with their places as the whole sees them.
pub spec fn are_moved(moved: [Step], steps: [Step], segment: Segment) -> Bool {
  moved.size == steps.size and every at in 0..steps.size {
    moved[at].conversion == steps[at].conversion
      and moved[at].grade == steps[at].grade
      and moved[at].place == [segment] + steps[at].place
  }
}

proof fn only_place_is_moved(a: Step, b: Step, place: [Segment], value: Value) {
  require a.conversion == b.conversion, a.grade == b.grade
  claim identical(made_at(a, place, value), made_at(b, place, value))
}

pub proof fn moved_steps_change_the_part(
  whole: Value,
  segment: Segment,
  part: Value,
  steps: [Step],
  moved: [Step],
  converted: Value,
) {
  require identical(part_of(whole, segment), some(part)), are_moved(moved, steps, segment)
  require leads(part, steps, converted)
  claim leads(whole, moved, with_part(whole, segment, converted))

  last = steps.size - 1
  if last < 0 {
    same_part_changes_nothing(whole, segment, part)
  } else if replayed(part, steps[..last]) is some(before) {
    moved_steps_change_the_part(whole, segment, part, steps[..last], moved[..last], before)
    part_is_replaced(whole, segment, before)
    last_part_stays(whole, segment, before, converted)
    prove moved[last].place[1..] == steps[last].place
    only_place_is_moved(moved[last], steps[last], steps[last].place, before)
  }
}
