// Every conversion that was made is listed, with its place and its grade. This says what a list of
// steps claims was done to a value.

import ../conversions { made_of }
import ../grades { deserved }
import ../places { Segment }
import ../steps { Step }
import ../values { Value }

// Whether making the listed steps in order, on the original, gives just the converted value.
pub spec fn leads(original: Value, steps: [Step], converted: Value) -> Bool {
  identical(replayed(original, steps), some(converted))
}

// The same as `leads`, but it doesn't need a record to have the same hash table. The search claims
// this, since its claim that it ends may not rest on Stet's model of Maps.
pub spec fn rebuilds(original: Value, steps: [Step], converted: Value) -> Bool {
  replayed(original, steps) is some(value) and is_rebuilt(value, converted)
}

pub spec fn is_rebuilt(a: Value, b: Value) -> Bool {
  identical(a, b) or match (a, b) {
    (:list(xs), :list(ys)) => xs.size == ys.size
      and every at in 0..xs.size { is_rebuilt(xs[at], ys[at]) }
    (:record(xs), :record(ys)) => xs.size == ys.size and every at in 0..xs.size {
      xs.key_at(at) == ys.key_at(at) and is_rebuilt(xs.value_at(at), ys.value_at(at))
    }
    else => false
  }
}

pub proof fn rebuilt_is_identical(a: Value, b: Value) {
  require is_rebuilt(a, b)
  claim identical(a, b)

  maps_go_by_entries()
  if a is :list(xs) and b is :list(ys) and not identical(a, b) {
    prove every at in 0..xs.size { identical(xs[at], ys[at]) } by {
      rebuilt_is_identical(xs[at], ys[at])
    }
  } else if a is :record(xs) and b is :record(ys) and not identical(a, b) {
    prove every at in 0..xs.size { identical(xs.value_at(at), ys.value_at(at)) } by {
      rebuilt_is_identical(xs.value_at(at), ys.value_at(at))
    }
  }
}

// Returns none if a step can't be made at its place, or doesn't have the grade that it deserves.
pub spec fn replayed(value: Value, steps: [Step]) -> Value? {
  last = steps.last() else return value
  made_at(last, last.place, try replayed(value, steps[..steps.size - 1]))
}

pub spec fn made_at(step: Step, place: [Segment], value: Value) -> Value? {
  if step.conversion is :missing_to_default and place is [:field(name)] {
    default = try step.default
    return if step.grade is :exact { with_new_field(value, name, default.value) } else { none }
  }

  if place.size > 0 {
    return with_part(value, place[0], try made_at(step, place[1..], try part_of(value, place[0])))
  }

  after = try made_of(step.conversion, value)
  if step.grade == deserved(step.conversion, value, after) { after } else { none }
}

pub spec fn part_of(whole: Value, segment: Segment) -> Value? {
  match (whole, segment) {
    (:list(items), :item(index)) if index < items.size => items[index]
    (:record(fields), :field(name)) => fields.get(name)
    else => none
  }
}

// Replaces a part that's there, and leaves the others as they are.
pub spec fn with_part(whole: Value, segment: Segment, part: Value) -> Value {
  match (whole, segment) {
    (:list(items), :item(index)) if index < items.size => :list(items.with_item_at(index, part))
    (:record(fields), :field(name)) => :record(with_field(fields, name, part))
    else => whole
  }
}

// Only proofs call this, but a spec function can't edit a Map.
fn with_field(fields: Map<Text, Value>, name: Text, part: Value) -> Map<Text, Value> {
  var changed = copy fields
  if edit changed.get(name) is some(field) { field = part }
  changed
}

// Returns none unless this is a record that lacks the field. Only proofs call it.
pub fn with_new_field(whole: Value, name: Text, part: Value) -> Value? {
  :record(fields) = whole else return none
  if fields.has(name) { return none }

  var changed = copy fields
  changed[name] = part
  :record(changed)
}

pub proof fn part_is_replaced(whole: Value, segment: Segment, part: Value) {
  require part_of(whole, segment) is not none
  claim identical(part_of(with_part(whole, segment, part), segment), some(part))
}

pub proof fn same_part_changes_nothing(whole: Value, segment: Segment, part: Value) {
  require identical(part_of(whole, segment), some(part))
  claim identical(with_part(whole, segment, part), whole)
}

pub proof fn last_part_stays(whole: Value, segment: Segment, first: Value, last: Value) {
  claim identical(
    with_part(with_part(whole, segment, first), segment, last),
    with_part(whole, segment, last),
  )
}

pub proof fn one_after_another(first: [Step], second: [Step]) {
  claim every value: Value {
    if replayed(value, first) is some(between) {
      identical(replayed(value, first + second), replayed(between, second))
    }
  }

  if second.size > 0 { one_after_another(first, second[..second.size - 1]) }
}

// Whether these are the same steps, apart from their tolerances.
pub spec fn are_alike(steps: [Step], others: [Step]) -> Bool {
  steps.size == others.size and every at in 0..steps.size {
    steps[at].conversion == others[at].conversion
      and steps[at].grade == others[at].grade
      and steps[at].place == others[at].place
      and identical(steps[at].default, others[at].default)
  }
}

// Whether these are the steps that were made on a part, with their places as the whole sees them.
pub spec fn are_moved(moved: [Step], steps: [Step], segment: Segment) -> Bool {
  moved.size == steps.size and every at in 0..steps.size {
    moved[at].conversion == steps[at].conversion
      and moved[at].grade == steps[at].grade
      and moved[at].place == [segment] + steps[at].place
      and identical(moved[at].default, steps[at].default)
  }
}

pub proof fn moved_steps_change_the_part(
  segment: Segment,
  part: Value,
  steps: [Step],
  moved: [Step],
  converted: Value,
) {
  claim every whole: Value {
    if are_moved(moved, steps, segment)
        and leads(part, steps, converted)
        and identical(part_of(whole, segment), some(part)) {
      leads(whole, moved, with_part(whole, segment, converted))
    }
  }

  last = steps.size - 1
  if last >= 0 and moved.size == steps.size and replayed(part, steps[..last]) is some(before) {
    moved_steps_change_the_part(segment, part, steps[..last], moved[..last], before)
    prove every whole: Value {
      identical(
        with_part(with_part(whole, segment, before), segment, converted),
        with_part(whole, segment, converted),
      )
    } by {
      last_part_stays(whole, segment, before, converted)
    }
  }
}
