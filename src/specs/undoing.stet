// Reversing an exact conversion gives back the original. This says what undoing some steps gives.

import ../conversions { Conversion, made_of }
import ../places { Segment }
import ../steps { Step }
import ../values { Value }
import ./replay { leads, made_at, part_of, replayed, with_part }

// Returns none if a step has no inverse, or its inverse can't be made at its place.
pub spec fn undone(value: Value, steps: [Step]) -> Value? {
  last = steps.last() else return value
  before = try applied_at(try last.conversion.inverse, last.place, value)
  undone(before, steps[..steps.size - 1])
}

pub spec fn applied_at(conversion: Conversion, place: [Segment], value: Value) -> Value? {
  if place.size == 0 { return made_of(conversion, value) }
  if conversion is :default_to_missing and place is [:field(name)] {
    return without_field(value, name)
  }

  with_part(value, place[0], try applied_at(conversion, place[1..], try part_of(value, place[0])))
}

// Returns none unless this is a record that has the field. Only proofs call it.
fn without_field(whole: Value, name: Text) -> Value? {
  :record(fields) = whole else return none
  var changed = copy fields
  _ = try changed.swap_remove(name)
  :record(changed)
}

pub proof fn exact_steps_are_undone(original: Value, steps: [Step], converted: Value) {
  require leads(original, steps, converted), every step in steps { step.grade is :exact }
  claim identical(undone(converted, steps), some(original))

  if steps.last() is some(last) and replayed(original, steps[..steps.size - 1]) is some(before) {
    exact_step_is_undone(last, last.place, before, converted)
    exact_steps_are_undone(original, steps[..steps.size - 1], before)
  }
}

proof fn exact_step_is_undone(step: Step, place: [Segment], before: Value, after: Value) {
  require step.grade is :exact, identical(made_at(step, place, before), some(after))
  claim step.conversion.inverse is some(inverse)
    and identical(applied_at(inverse, place, after), some(before))

  if step.conversion is :missing_to_default and place is [:field(name)] {
    if step.default is some(default) { new_field_is_taken_out(before, name, default.value, after) }
  } else if place.size > 0
      and part_of(before, place[0]) is some(part)
      and made_at(step, place[1..], part) is some(changed) {
    exact_step_is_undone(step, place[1..], part, changed)
    replay.part_is_replaced(before, place[0], changed)
  }
}

proof fn new_field_is_taken_out(before: Value, name: Text, part: Value, after: Value) {
  require identical(replay.with_new_field(before, name, part), some(after))
  claim identical(without_field(after, name), some(before))

  maps_go_by_entries()
}
