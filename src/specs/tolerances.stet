// No step is graded worse than its tolerance. This says which one applies to each part of a value.

import ../grades { Grade }
import ../routes
import ../steps { Step }
import ../types { Type, has_type }
import ../values { Kind, Value }

// Whether a tolerance allows a grade. The code has its own test, which is `Grade.is_within`.
pub spec fn is_within(grade: Grade, tolerance: Grade) -> Bool { Int(grade) <= Int(tolerance) }

// Whether each single value was converted, and each list was cut, within the innermost tolerance
// around its type. It goes by the two values and the type, so it doesn't trust what the steps say.
// It follows items and fields, through a choice that the result has and any lists that were taken
// off or put on.
pub spec fn keeps_tolerances(before: Value, target: Type, tolerance: Grade, after: Value) -> Bool {
  match (before, target) {
    (_, :anything) => identical(before, after)
    (_, :tolerating(own, inner)) => keeps_tolerances(before, inner, own, after)
    (_, :defaulting(_, inner)) => keeps_tolerances(before, inner, tolerance, after)
    (_, :one_of(choices)) => any choice in choices {
      has_type(after, choice) and keeps_tolerances(before, choice, tolerance, after)
    }
    (:list(items), :list(item_type)) => (items.size == 1
        and keeps_tolerances(items[0], target, tolerance, after))
      or (after is :list(made) and made.size == items.size and every at in 0..items.size {
        keeps_tolerances(items[at], item_type, tolerance, made[at])
      })
    (_, :list(item_type)) =>
      after is :list([only]) and keeps_tolerances(before, item_type, tolerance, only)
    (:list(items), _) => items.size > 0
      and (items.size == 1 or tolerance is :lossy)
      and keeps_tolerances(items[0], target, tolerance, after)
    (:record(fields), :record(field_types)) => after is :record(made)
      and every name, field_type in field_types {
        if fields.get(name) is some(field) {
          made.get(name) is some(converted)
            and keeps_tolerances(field, field_type, tolerance, converted)
        }
      }
    else => target.single_kind() is some(kind) and is_routed_within(before, kind, tolerance, after)
  }
}

// `best_route` claims that each of its steps has the grade that it deserves.
spec fn is_routed_within(before: Value, kind: Kind, tolerance: Grade, after: Value) -> Bool {
  opaque
  routes.best_route(before, kind) is some(found)
    and identical(found.value, after)
    and every step in found.steps { is_within(step.grade, tolerance) }
}

pub spec fn all_tolerated(steps: [Step], outside: Grade) -> Bool {
  every step in steps { is_within(step.grade, step.tolerance else outside) }
}

// Whether the type has this tolerance anywhere in it.
pub spec fn names_tolerance(target: Type, own: Grade) -> Bool {
  match target {
    :tolerating(tolerance, inner) => tolerance == own or names_tolerance(inner, own)
    :defaulting(_, inner) => names_tolerance(inner, own)
    :list(item_type) => names_tolerance(item_type, own)
    :record(field_types) => any _, field_type in field_types { names_tolerance(field_type, own) }
    :one_of(choices) => any choice in choices { names_tolerance(choice, own) }
    else => false
  }
}

pub spec fn has_tolerance(target: Type) -> Bool {
  any own: Grade { names_tolerance(target, own) }
}

pub spec fn carries(steps: [Step], own: Grade) -> Bool {
  any step in steps { step.tolerance == own }
}
