// The record of what was done to a value.

import ./conversions { Conversion }
import ./grades { Grade }
import ./values { Value }

// One conversion that was made.
pub data Step { conversion: Conversion, grade: Grade }

// A converted value, and the steps that led to it, in order.
pub data Converted { value: Value, steps: List<Step> = [] }

pub fn worst_grade(steps: [Step]) -> Grade {
  if steps.any(step => step.grade is :lossy) { return :lossy }
  if steps.any(step => step.grade is :respelled) { :respelled } else { :exact }
}

pub fn Converted.grade(self) -> Grade { worst_grade(@steps) }

pub Step is Shown {
  fn text(self) -> Text { "{@conversion.name} ({@grade.name})" }
}

// Undoes an exact step, on the value as that step left it.
pub fn Step.undo(self, edit value: Value) {
  inverse = @conversion.inverse else panic("an exact conversion has an inverse")
  value = inverse.apply(replace(edit value, :null)) else panic("an exact step can be undone")
}
