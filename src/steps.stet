// The record of what was done to a value.

import ./conversions { Conversion }
import ./grades { Grade }
import ./losses { Loss }
import ./places { Segment }
import ./values { Value }

// One conversion that was made. Its place is in the value as the steps before it left it.
pub data Step { place: List<Segment> = [], conversion: Conversion, grade: Grade }

pub Step is Shown {
  fn text(self) -> Text { places.locate(@place, "{@conversion.name} ({@grade.name})") }
}

// Undoes an exact step, on the value as that step left it.
pub fn Step.undo(self, edit value: Value) {
  inverse = @conversion.inverse else panic("an exact conversion has an inverse")
  apply_at(inverse, @place, edit value)
}

fn apply_at(conversion: Conversion, place: [Segment], edit value: Value) {
  [segment, ..] = place else {
    value = conversion.apply(replace(edit value, :null)) else panic("an exact step can be undone")
    return
  }

  match segment {
    :item(index) => {
      :list(items) = edit value else panic("a step's place is in the value")
      apply_at(conversion, place[1..], edit items[index])
    }
    :field(name) => {
      :record(fields) = edit value else panic("a step's place is in the value")
      edit field = fields.get(name) else panic("a step's place is in the value")
      apply_at(conversion, place[1..], edit field)
    }
  }
}

pub fn worst_grade(steps: [Step]) -> Grade {
  claim every step in steps { step.grade.is_within(result) }
  claim result is :exact or any step in steps { step.grade == result }

  if steps.any(step => step.grade is :lossy) { return :lossy }
  if steps.any(step => step.grade is :respelled) { :respelled } else { :exact }
}

// A converted value, and the steps that led to it, in order.
pub data Converted { value: Value, steps: List<Step> = [] }

pub fn Converted.grade(self) -> Grade { worst_grade(@steps) }

pub fn Converted.loss(self) -> Loss { worst_loss(@steps) }

// The grade decides, and between two that are lossy, the smaller loss.
pub fn Converted.is_better_than(self, other: Converted) -> Bool {
  @loss().is_less_than(other.loss())
}

pub spec fn loses_at_most(steps: [Step], limit: Loss) -> Bool {
  every step in steps { step.loss().is_within(limit) }
}

pub fn worst_loss(steps: [Step]) -> Loss {
  claim result is not :everything
  claim every limit: Loss { result.is_within(limit) == loses_at_most(steps, limit) }

  var worst = Loss.nothing
  for step in steps { worst = losses.larger(worst, step.loss()) }
  worst
}

pub table loss_of(grade: Grade, conversion: Conversion) -> Loss {
  :exact     | _                                => :nothing
  :respelled | _                                => :spelling
  :lossy     | :list_to_item                    => :items
  :lossy     | :int_to_bool                     => :quantity
  :lossy     | :float_to_int or :decimal_to_int => :fraction
  :lossy     | _                                => :precision
}

internal fn Step.loss(self) -> Loss { loss_of(@grade, @conversion) }
