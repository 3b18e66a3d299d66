// An exact or respelled result still means what was sent. This says what a whole value means, and
// proves that a step without loss keeps that.

import decimal
import ../grades { Meaning, deserved, meaning }
import ../numbers
import ../places { Segment }
import ../steps { Step, adds_a_field }
import ../values { Value }
import ./replay { leads, made_at, part_of, replayed }

// Whether two values say the same at every place. So they have the same items and the same fields.
pub spec fn means_the_same(a: Value, b: Value) -> Bool {
  every place: List<Segment> { identical(said_at(a, place), said_at(b, place)) }
}

// Whether `b` says the same as `a` wherever that says anything. So it can only have more fields.
pub spec fn still_says(a: Value, b: Value) -> Bool {
  every place: List<Segment> {
    said_at(a, place) is :nothing_there or identical(said_at(a, place), said_at(b, place))
  }
}

spec type Said = nothing_there | list_of(Int) | record | means(Meaning) | just(Value)

spec fn said_at(whole: Value, place: [Segment]) -> Said {
  if found_at(whole, place) is some(value) { said_by(value) } else { :nothing_there }
}

spec fn said_by(value: Value) -> Said {
  match value {
    :list(items) => :list_of(items.size)
    :record(_) => :record
    :bool(flag) => meant_by(:int(Int(flag)))
    :float(float) if numbers.equal_int(float) is some(int) => meant_by(:int(int))
    :text(text) if numbers.short_int(text.trim()) is some(int) => meant_by(:int(int))
    else => meant_by(value)
  }
}

spec fn meant_by(value: Value) -> Said {
  if meaning(value) is some(meant) { :means(meant) } else { :just(value) }
}

// A list of one item stands for that item, and has no level in the place.
spec fn found_at(value: Value, place: [Segment]) -> Value? {
  if value is :list([only]) { return found_at(only, place) }
  if place.size == 0 { value } else { found_at(try part_of(value, place[0]), place[1..]) }
}

// The proof leaves out an exact step between text and a float, since that rests on how std prints
// floats. `spell_float` and `decimal_of` are tested against each other instead.
pub spec fn is_proved_harmless(step: Step) -> Bool {
  step.grade is :respelled
    or (step.grade is :exact and step.conversion is not :text_to_float | :float_to_text)
}

pub proof fn harmless_steps_keep_meaning(original: Value, steps: [Step], converted: Value) {
  require leads(original, steps, converted), every step in steps { is_proved_harmless(step) }
  claim still_says(original, converted)
  claim adds_a_field(steps) or means_the_same(original, converted)

  if steps.last() is some(last) and replayed(original, steps[..steps.size - 1]) is some(before) {
    harmless_steps_keep_meaning(original, steps[..steps.size - 1], before)
    prove every place: List<Segment> {
      identical(said_at(before, place), said_at(converted, place))
        or (last.conversion is :missing_to_default and said_at(before, place) is :nothing_there)
    } by {
      harmless_step_keeps_meaning(last, last.place, before, converted, place)
    }
  }
}

proof fn harmless_step_keeps_meaning(
  step: Step,
  at: [Segment],
  before: Value,
  after: Value,
  place: [Segment],
) {
  require is_proved_harmless(step), identical(made_at(step, at, before), some(after))
  claim identical(said_at(before, place), said_at(after, place))
    or (step.conversion is :missing_to_default and said_at(before, place) is :nothing_there)

  if at.size == 0 {
    if step.conversion is :item_to_list {
      prove after is :list([only]) and identical(only, before)
    } else if step.conversion is :list_to_item {
      prove before is :list([only]) and identical(only, after)
    } else {
      prove before is not :list(_) | :record(_) and after is not :list(_) | :record(_)
      single_value_keeps_meaning(step, before, after)
    }
  } else if part_of(before, at[0]) is some(part) and made_at(step, at[1..], part) is some(changed) {
    replay.part_is_replaced(before, at[0], changed)
    harmless_step_keeps_meaning(step, at[1..], part, changed, place)
    if place.size > 0 {
      harmless_step_keeps_meaning(step, at[1..], part, changed, place[1..])
    }
  }
}

// Being reversible isn't enough for this: a conversion could add 1, and its inverse take 1 away.
proof fn single_value_keeps_meaning(step: Step, before: Value, after: Value) {
  require is_proved_harmless(step), step.conversion is not :item_to_list | :list_to_item
  require identical(step.conversion.apply(before), some(after))
  require step.grade == deserved(step.conversion, before, after)
  claim identical(said_by(before), said_by(after))

  flags_are_not_numbers()
  prove if step.conversion is :bool_to_text {
    after is :text(text) and (text.trim() == "true" or text.trim() == "false")
  }

  prove if step.conversion is :text_to_bool and step.grade is :exact {
    before is :text(text) and (text.trim() == "true" or text.trim() == "false")
  }

  cases step.conversion, step.grade
}

proof fn flags_are_not_numbers() {
  claim numbers.read_decimal("true") is none and numbers.read_decimal("false") is none

  prove decimal.split("true") is none and decimal.split("false") is none
  prove "true".to_int() is none and "false".to_int() is none
}
