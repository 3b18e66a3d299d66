// The record of what was done to a value.

import ./conversions { Conversion }
import ./grades { Grade }
import ./losses { Loss }
import ./places { Segment }
import ./values { Value }
import ./specs/digits { converts_a_float }
import ./specs/replay { are_alike, replayed }
import ./specs/tolerances { all_tolerated }
import ./specs/undoing { applied_at, undone }

// One conversion that was made. Its place is in the value as the steps before it left it.
pub data Step {
  place: List<Segment> = [],
  conversion: Conversion,
  grade: Grade,
  tolerance: Grade? = none,        // The innermost one around the part of the type that it serves.
  default: Frozen<Value>? = none,  // What it added, if it's a `missing_to_default`.
}

// Whether it's within its type's tolerance or, if there is none, the one that applies outside.
pub fn Step.is_tolerated(self, outside: Grade) -> Bool { @grade.is_within(@tolerance else outside) }

pub Step is Shown {
  fn text(self) -> Text { places.locate(@place, "{@conversion.name} ({@grade.name})") }
}

// Undoes each step, from the last to the first. Returns none if one can't be undone, which is never
// so for the exact steps that gave this value.
pub fn undo_all(steps: [Step], take value: Value) -> Value? {
  claim identical(result, undone(old value, steps))

  for step in reverse steps {
    if not apply_at(try step.conversion.inverse, step.place, edit value) { return none }
  }

  value
}

// proved.stet shows that this is never reached.
pub fn cannot_undo() -> never { panic("exact steps can be undone") }

// Returns false if the place isn't in the value, or the conversion makes nothing of what's there.
fn apply_at(conversion: Conversion, place: [Segment], edit value: Value) -> Bool {
  claim result == (applied_at(conversion, place, old value) is not none)
  claim if result {
    identical(some(value), applied_at(conversion, place, old value))
  }

  [segment, ..] = place else {
    value = conversion.apply(replace(edit value, :null)) else return false
    return true
  }

  match segment {
    :item(index) => {
      :list(items) = edit value else return false
      index < items.size and apply_at(conversion, place[1..], edit items[index])
    }
    :field(name) => {
      :record(fields) = edit value else return false
      if conversion is :default_to_missing and place.size == 1 {
        // Fields are added at the end and undone last first, so the others keep their order.
        return fields.swap_remove(name) is not none
      }

      edit field = fields.get(name) else return false
      apply_at(conversion, place[1..], edit field)
    }
  }
}

// Returns where a place was before these steps took off the lists around it. Lists that were put on
// don't matter, since the search never goes on to convert what's inside one.
pub fn place_before(steps: [Step], place: [Segment]) -> List<Segment> {
  var before = List<Segment>(), copied = 0
  for step in steps {
    if step.conversion is :list_to_item and step.encloses(place) {
      // An outer list is taken off before an inner one, so these places never get shorter.
      before.extend(place[copied..step.place.size])
      before.push(:item(0))
      copied = step.place.size
    }
  }

  before.extend(place[copied..])
  before
}

// Whether a place is this step's, or is inside it.
internal fn Step.encloses(self, place: [Segment]) -> Bool {
  place.first_items(@place.size) == @place
}

pub fn worst_grade(steps: [Step]) -> Grade {
  claim every step in steps { step.grade.is_within(result) }
  claim result is :exact or any step in steps { step.grade == result }

  if steps.any(step => step.grade is :lossy) { return :lossy }
  if steps.any(step => step.grade is :respelled) { :respelled } else { :exact }
}

// A converted value, and the steps that led to it, in order.
pub data Converted { value: Value, steps: List<Step> = [] }

pub fn Converted.grade(self) -> Grade { worst_grade(@steps) }

pub fn Converted.loss(self) -> Loss { worst_loss(@steps) }

// Gives a tolerance to each step that doesn't have one from further in.
pub fn Converted.tolerating(take self, tolerance: Grade) -> Converted {
  claim identical(result.value, old @value)
  claim are_alike(result.steps, old @steps)
  claim every at, step in old @steps {
    result.steps[at].tolerance == (step.tolerance else tolerance)
  }

  claim every limit: Loss {
    loses_at_most(result.steps, limit) == loses_at_most(old @steps, limit)
  }

  claim every outside: Grade {
    all_tolerated(result.steps, outside) == all_tolerated(old @steps, tolerance)
  }

  claim adds_a_field(result.steps) == adds_a_field(old @steps)
  claim converts_a_float(result.steps) == converts_a_float(old @steps)
  claim every value: Value {
    identical(replayed(value, result.steps), replayed(value, old @steps))
  }

  for edit step in @steps { step.tolerance = step.tolerance else tolerance }
  self
}

// The same result, as the one item of a list.
pub fn Converted.wrapped(take self) -> Converted {
  @steps.push(Step { conversion: :item_to_list, grade: :exact })
  Converted { value: :list([take @value]), steps: take @steps }
}

// The same result, with the steps that were `made` before its own.
pub fn Converted.preceded_by(take self, take made: List<Step>) -> Converted {
  claim identical(result.steps, old made + old @steps), identical(result.value, old @value)
  claim every original: Value {
    if replayed(original, old made) is some(between) {
      identical(replayed(original, result.steps), replayed(between, old @steps))
    }
  }

  proof replay.one_after_another(made, @steps)
  made.append(take @steps)
  Converted { value: take @value, steps: made }
}

// The grade decides, and between two that are lossy, the smaller loss.
pub fn Converted.is_better_than(self, other: Converted) -> Bool {
  @loss().is_less_than(other.loss())
}

pub spec fn adds_a_field(steps: [Step]) -> Bool {
  any step in steps { step.conversion is :missing_to_default }
}

pub spec fn loses_at_most(steps: [Step], limit: Loss) -> Bool {
  every step in steps { step.loss().is_within(limit) }
}

pub fn worst_loss(steps: [Step]) -> Loss {
  claim result is not :everything
  claim every limit: Loss { result.is_within(limit) == loses_at_most(steps, limit) }

  var worst = Loss.nothing
  for step in steps { worst = losses.larger(worst, step.loss()) }
  worst
}

pub table loss_of(grade: Grade, conversion: Conversion) -> Loss {
  :exact     | _                                => :nothing
  :respelled | _                                => :spelling
  :lossy     | :list_to_item                    => :items
  :lossy     | :int_to_bool                     => :quantity
  :lossy     | :float_to_int or :decimal_to_int => :fraction
  :lossy     | _                                => :precision
}

internal fn Step.loss(self) -> Loss { loss_of(@grade, @conversion) }
