// Converts loosely typed values to the types that you ask for, and grades each conversion as exact,
// respelled or lossy.
//
//     outcome = coerce.convert(:text("007"), :int, tolerance: :respelled)
//     outcome.value  // :int(7)
//     outcome.steps  // text_to_int (respelled)

pub module

import decimal
import json
import ./src/conversions
import ./src/grades
import ./src/json_text
import ./src/numbers
import ./src/outer_lists
import ./src/places
import ./src/problems { Survey }
import ./src/refusals
import ./src/search
import ./src/several_items { has_several_items, item_count }
import ./src/steps as step_list { Converted, adds_a_field }
import ./src/types { has_type }
import ./src/values
import ./src/specs/defaults { fills_only_gaps, names_default }
import ./src/specs/digits { converts_a_float, holds_float, keeps_digits }
import ./src/specs/lists { keeps_items }
import ./src/specs/meanings { is_proved_harmless, means_the_same, still_says }
import ./src/specs/reach { most_lost, reaches }
import ./src/specs/replay { leads }
import ./src/specs/results
import ./src/specs/rows { row_at, row_count, row_index }
import ./src/specs/tolerances { has_tolerance, is_within, keeps_tolerances, names_tolerance }
import ./src/specs/undoing { undone }

part src/judging

pub type Value = values.Value
pub type Kind = values.Kind
pub type Type = types.Type
pub type Grade = grades.Grade
pub type Conversion = conversions.Conversion
pub type Step = step_list.Step
pub type Segment = places.Segment
pub type Refusal = refusals.Refusal
pub type Reason = refusals.Reason
pub type NotFinite = json_text.NotFinite

// A converted value, and every conversion that was made, in order.
pub type Outcome { pub readonly value: Value, pub readonly steps: List<Step> }

// Converts a value by the route that has the best grade for it, and fails if there's no route, or
// if a step is graded worse than its tolerance. That's the innermost one around the part of the
// type that the step serves, or else `tolerance`. No tolerance changes which route is taken.
pub fn convert(value: Value, target: Type, tolerance: Grade) -> Outcome fails Refusal {
  // Type. The result has it, and a value that already had it is left alone.
  claim if succeeds { has_type(result.value, target) }
  claim if has_type(value, target) { succeeds and result.steps.is_empty() }
  claim if succeeds and result.steps.is_empty() { identical(result.value, value) }

  // Steps. Making them in order, each at its place, turns the value into the result. Each has the
  // grade that it deserves there.
  claim if succeeds { leads(value, result.steps, result.value) }

  // Reversing. Undoing the steps of an exact result gives back the value.
  claim if succeeds and result.grade() is :exact {
    identical(undone(result.value, result.steps), some(value))
  }

  // Meaning. A result without loss says what the value did, and only a default adds to that.
  claim if succeeds and every step in result.steps { is_proved_harmless(step) } {
    still_says(value, result.value)
      and (adds_a_field(result.steps) or means_the_same(value, result.value))
  }

  // Tolerance. Each step is within the one that it shows, and each part of the value was converted
  // within the one around its type.
  claim if succeeds {
    every step in result.steps { is_within(step.grade, step.tolerance else tolerance) }
  }

  claim if succeeds { keeps_tolerances(value, target, tolerance, result.value) }

  // The best route. Whatever the tolerances, no way has a better grade than the one that's taken.
  claim if succeeds {
    every grade: Grade {
      if reaches(value, target, most_lost(grade)) { is_within(result.grade(), grade) }
    }
  }

  // Accepting. It's accepted or over a tolerance just when there's some way to convert it.
  claim reaches(value, target, :items)
    == (succeeds or fails Refusal { reason: :over_tolerance(_, _), .. })

  // With only the call's tolerance, it's accepted just when some way is within that.
  claim if not has_tolerance(target) { succeeds == reaches(value, target, most_lost(tolerance)) }

  // With others, it's accepted at least when some way is within them all.
  claim every grade: Grade {
    if reaches(value, target, most_lost(grade)) and is_within(grade, tolerance) {
      succeeds or any own: Grade { names_tolerance(target, own) and not is_within(grade, own) }
    }
  }

  // Lists. Where the type allows a list, one that was sent there loses none of its items.
  claim if succeeds { keeps_items(value, target, result.value) }

  // Defaults. A missing field gets its default, and no default replaces anything that was sent.
  claim if succeeds { fills_only_gaps(value, target, result.value) }
  claim if succeeds and adds_a_field(result.steps) { names_default(target) }

  // Digits. An int is read straight from them, and a float is only converted if one was sent.
  claim if succeeds { keeps_digits(value, result.value) }
  claim if succeeds and converts_a_float(result.steps) { holds_float(value) }

  found = search.best(value, target) catch dead_end { fail dead_end.refusal(target) }
  proof results.follows_from_the_steps(value, found.steps, found.value)
  judged(found, tolerance)
}

// The worst grade of any step. It's exact if there were no steps.
pub fn Outcome.grade(self) -> Grade { step_list.worst_grade(@steps) }

// Works out the original value, by undoing each step. Returns none unless the grade is exact.
pub fn Outcome.reverse(self) -> Value? {
  claim (result is not none) == (@grade() is :exact)
  claim if result is not none { identical(result, undone(@value, @steps)) }

  // proved.stet rules out `cannot_undo`. The two after it only panic if a decimal can't be printed.
  claim never panics except [
    step_list.cannot_undo,
    decimal.Unbounded.text,
    numbers.whole_part,
    "deep recursion",
  ]

  if @grade() is not :exact { return none }
  step_list.undo_all(@steps, @value) else step_list.cannot_undo()
}

// A row's place is in the value as it was given. Its outcome is the one that it has alone, so its
// steps' places are in the row.
pub data AcceptedRow { place: List<Segment>, outcome: Outcome }

// It has all of the row's problems, in the order sent, and their places are in the whole value. It
// holds none of the row's values, so it's safe to log.
pub data RejectedRow { place: List<Segment>, problems: List<Refusal> }

pub RejectedRow is Shown {
  fn text(self) -> Text { @problems.map(problem => "{problem}").join("; ") }
}

// Both lists are in the order that the rows were sent.
pub data Imported { accepted: List<AcceptedRow> = [], rejected: List<RejectedRow> = [] }

pub data RowTypeAllowsList {}

pub RowTypeAllowsList is Shown {
  fn text(self) -> Text {
    "the row type allows a list, so the rows couldn't be told apart"
  }
}

// Converts each row by itself, so that a bad one doesn't hold up the others. The rows are the
// list's items, once every outer list that only holds a list is taken off. Any other value is one
// row. A row that's a list of two or more items is rejected, so pages of rows aren't joined or cut.
pub fn import_rows(value: Value, row_type: Type, tolerance: Grade) -> Imported
    fails RowTypeAllowsList {
  claim fails == has_type(:list([]), row_type)

  // Every row is reported once: there are as many reports as rows, and neither list repeats one.
  claim if succeeds {
    result.accepted.size + result.rejected.size == row_count(value)
  }

  claim if succeeds {
    every at in 1..result.accepted.size {
      row_index(result.accepted[at - 1].place) < row_index(result.accepted[at].place)
    }
  }

  claim if succeeds {
    every at in 1..result.rejected.size {
      row_index(result.rejected[at - 1].place) < row_index(result.rejected[at].place)
    }
  }

  // A row is accepted if it isn't a list of several items and `convert` accepts it, and then it has
  // that very outcome.
  claim if succeeds {
    every row in result.accepted {
      row_at(value, row.place) is some(sent)
        and item_count(sent) <= 1
        and convert(sent, row_type, tolerance) returns alone
        and identical(row.outcome, alone)
    }
  }

  // Only the other rows are rejected, so none is in both lists. A list of several items has one
  // problem, at its place, and any other row has at least one.
  claim if succeeds {
    every row in result.rejected {
      row_at(value, row.place) is some(sent)
        and if item_count(sent) > 1 {
          row.problems is [Refusal { place, reason: :no_route(:list, _) }] and place == row.place
        } else {
          row.problems.size > 0 and not convert(sent, row_type, tolerance) returns _
        }
    }
  }

  if row_type.allows_list() { fail RowTypeAllowsList {} }
  import_each_row(value, row_type, tolerance)
}

// The place of a row, a step or a refusal, spelled as in a problem, such as "[0][1]" or
// "lines[2].qty". The whole value's place is empty text.
pub fn place_text(place: [Segment]) -> Text { places.spell(place) }

// Reads JSON. A number becomes an int if it's written as one and fits, and otherwise a decimal, so
// none is rounded. `options` has the limits on size and depth.
pub fn from_json(source: [u8], options: json.Options = json.Options {}) -> Value fails json.Error {
  claim if succeeds { not holds_float(result) }

  json_text.read(json.parse_with(source, options).root())
}

// Writes JSON on one line, which `json.decode` can then read into a type of your own.
pub fn to_json(value: Value) -> Text fails NotFinite {
  var out = ""
  json_text.write(value, edit out)
  out
}
