// What a good result of the search is. The search's functions claim these as wholes, so a new rule
// only has to be added here.

import ../dead_ends { Move, can_retrace }
import ../grades { Grade }
import ../losses { Loss }
import ../steps { Step, adds_a_field, loses_at_most }
import ../types { Type, has_type }
import ../values { Value }
import ./defaults { fills_only_gaps, names_default }
import ./digits { converts_a_float, holds_float, keeps_digits }
import ./lists { keeps_items }
import ./meanings { is_proved_harmless, means_the_same, still_says }
import ./reach { reaches }
import ./replay { leads, rebuilds, replayed }
import ./tolerances { all_tolerated, carries, keeps_tolerances, names_tolerance }
import ./undoing { undone }

// Whether these steps, which gave `after`, are a good way to convert `before`, and none is better.
pub spec fn is_best(before: Value, target: Type, steps: [Step], after: Value) -> Bool {
  is_good(before, target, steps, after) and is_unbeaten(before, target, steps)
}

// Whether they keep every rule, though another way may lose less.
pub spec fn is_good(before: Value, target: Type, steps: [Step], after: Value) -> Bool {
  is_faithful(before, target, steps, after)
    and are_called_for(before, target, steps)
    and rebuilds(before, steps, after)
}

// The rules about the value that comes out. They stay true if `steps` has other parts' steps too.
pub spec fn is_faithful(before: Value, target: Type, steps: [Step], after: Value) -> Bool {
  has_type(after, target)
    and keeps_items(before, target, after)
    and keeps_digits(before, after)
    and fills_only_gaps(before, target, after)
    and every outside: Grade {
      if all_tolerated(steps, outside) { keeps_tolerances(before, target, outside, after) }
    }
}

// The rules about each step. It only converts a float, adds a default or has a tolerance if the
// value or the type has one.
pub spec fn are_called_for(before: Value, target: Type, steps: [Step]) -> Bool {
  (not converts_a_float(steps) or holds_float(before))
    and (not adds_a_field(steps) or names_default(target))
    and every own: Grade {
      if carries(steps, own) { names_tolerance(target, own) }
    }
}

// Whether no way loses less than these steps, and there are none if the value already has the type.
pub spec fn is_unbeaten(before: Value, target: Type, steps: [Step]) -> Bool {
  (steps.is_empty() or not has_type(before, target)) and every limit: Loss {
    loses_at_most(steps, limit) == reaches(before, target, limit)
  }
}

pub spec fn has_no_route(value: Value, target: Type) -> Bool {
  not has_type(value, target) and every limit: Loss { not reaches(value, target, limit) }
}

// Whether the search was right to stop at the dead end that these moves lead to.
pub spec fn is_dead_end(moves: [Move], value: Value, target: Type) -> Bool {
  has_no_route(value, target) and can_retrace(moves, value, target)
}

// The rules on reversing and meaning aren't among those above, since they hold for any steps that
// rebuild the result.
pub proof fn follows_from_the_steps(before: Value, steps: [Step], after: Value) {
  require rebuilds(before, steps, after)
  claim leads(before, steps, after)
  claim if every step in steps { step.grade is :exact } {
    identical(undone(after, steps), some(before))
  }

  claim if every step in steps { is_proved_harmless(step) } {
    still_says(before, after) and (adds_a_field(steps) or means_the_same(before, after))
  }

  if replayed(before, steps) is some(made) { replay.rebuilt_is_identical(made, after) }
  if every step in steps { step.grade is :exact } {
    undoing.exact_steps_are_undone(before, steps, after)
  }

  if every step in steps { is_proved_harmless(step) } {
    meanings.harmless_steps_keep_meaning(before, steps, after)
  }
}
