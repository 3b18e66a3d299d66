// The record of what was done to a value.

import ./conversions { Conversion }
import ./grades { Grade }
import ./places { Segment }
import ./values { Value }

// One conversion that was made. Its place is in the value as the steps before it left it.
pub data Step { place: List<Segment> = [], conversion: Conversion, grade: Grade }

pub Step is Shown {
  fn text(self) -> Text { places.locate(@place, "{@conversion.name} ({@grade.name})") }
}

// Undoes an exact step, on the value as that step left it.
pub fn Step.undo(self, edit value: Value) {
  inverse = @conversion.inverse else panic("an exact conversion has an inverse")
  apply_at(inverse, @place, edit value)
}

fn apply_at(conversion: Conversion, place: [Segment], edit value: Value) {
  [segment, ..] = place else {
    value = conversion.apply(replace(edit value, :null)) else panic("an exact step can be undone")
    return
  }

  match segment {
    :item(index) => {
      :list(items) = edit value else panic("a step's place is in the value")
      apply_at(conversion, place[1..], edit items[index])
    }
    :field(name) => {
      :record(fields) = edit value else panic("a step's place is in the value")
      edit field = fields.get(name) else panic("a step's place is in the value")
      apply_at(conversion, place[1..], edit field)
    }
  }
}

pub fn worst_grade(steps: [Step]) -> Grade {
  if steps.any(step => step.grade is :lossy) { return :lossy }
  if steps.any(step => step.grade is :respelled) { :respelled } else { :exact }
}

// A converted value, and the steps that led to it, in order.
pub data Converted { value: Value, steps: List<Step> = [] }

pub fn Converted.grade(self) -> Grade { worst_grade(@steps) }

// The grade decides. Between two that are lossy, it's better to keep every item of a list.
pub fn Converted.is_better_than(self, other: Converted) -> Bool {
  if @grade() != other.grade() { return @grade().is_within(other.grade()) }
  other.drops_items() and not @drops_items()
}

fn Converted.drops_items(self) -> Bool {
  @steps.any(step => step.conversion is :list_to_item and step.grade is :lossy)
}
