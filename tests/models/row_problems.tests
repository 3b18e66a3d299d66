// A slow model of an import's rows and their problems, which follows README.md and NOTES.md. It
// asks best_value.tests for the best route of each part, and knows nothing of the search's dead
// ends.

import coerce { Grade, Reason, Segment, Type, Value }
import ./best_value { expected }
import ./terms { allows_list, bare, core_of, fault_if_missing, has_several_items }

// `depth` counts the items and fields that lead to it, but not the lists that were taken off.
pub data Problem { place: List<Segment> = [], reason: Reason, depth: Int = 0 }

pub fn inside(place: [Segment], depth: Int, problems: [Problem]) -> List<Problem> {
  problems.map(found => Problem { ..found, place: place + found.place, depth: depth + found.depth })
}

// The problem that a value is refused for, if it has no route.
pub fn first_fault(problems: [Problem]) -> Problem? {
  problems.first_where(problem => problem.reason is not :over_tolerance(_, _))
}

// Nested choices as one list, each with the tolerance that applies to it.
fn flat_choices(target: Type, tolerance: Grade) -> List<Type> {
  match target {
    :tolerating(own, inner) => flat_choices(inner, own)
    :defaulting(_, inner) => flat_choices(inner, tolerance)
    :one_of(choices) => choices.flat_map(choice => flat_choices(choice, tolerance))
    else => [target.with_tolerance(tolerance)]
  }
}

// Whether both are record choices, and the first names fewer of the fields that were sent.
fn names_fewer(choice: Type, other: Type, value: Value) -> Bool {
  match (bare(choice), bare(other), value) {
    (_, _, :list([first, ..])) => names_fewer(choice, other, first)
    (:record(types), :record(others), :record(fields)) =>
      types.keys().count(name => fields.has(name)) < others.keys().count(name => fields.has(name))
    else => false
  }
}

pub fn expected_problems(value: Value, target: Type, tolerance: Grade) -> List<Problem> {
  if expected(value, target) is some(route) {
    over = route.refusals(tolerance)
    return over.group_by(refusal => refusal.place).map((place, there) => {
      worst =
        there.first_where(refusal => refusal.reason is :over_tolerance(_, :lossy)) else there[0]
      Problem { place, reason: worst.reason }
    })
  }

  match (value, target) {
    (_, :tolerating(own, inner)) => expected_problems(value, inner, own)
    (_, :defaulting(_, inner)) => expected_problems(value, inner, tolerance)
    (_, :one_of(_)) => {
      choices = flat_choices(target, tolerance)
      may_cut = not (allows_list(target) and has_several_items(value))
      allowed = choices.filter(
        choice => (may_cut or allows_list(choice))
          and not choices.any(other => names_fewer(choice, other, value))
      )
      no_way: List<Problem> = [Problem { reason: :no_route(value.kind(), Frozen.of(target)) }]
      ways = [no_way] + allowed.map(choice => expected_problems(value, choice, tolerance))
      ways.sorted_by(way => -(first_fault(way) else panic("this choice has a route")).depth)[0]
    }
    (:list(items), :list(item_type)) => {
      (place, core) = core_of(items)
      var found = List<Problem>()
      for index, item in core {
        found += inside(place + [:item(index)], 1, expected_problems(item, item_type, tolerance))
      }

      found
    }
    (_, :list(item_type)) => expected_problems(value, item_type, tolerance)
    (:list([first, ..]), _) => inside([:item(0)], 0, expected_problems(first, target, tolerance))
    (:record(fields), :record(types)) => {
      var found = List<Problem>()
      for name, wanted in types {
        if fields.has(name) { continue }
        reason = fault_if_missing(wanted) else continue
        found.push(Problem { place: [:field(name)], reason, depth: 1 })
      }

      for name, field in fields {
        wanted = types.get(name) else continue
        found += inside([:field(name)], 1, expected_problems(field, wanted, tolerance))
      }

      found
    }
    else => [Problem { reason: :no_route(value.kind(), Frozen.of(target)) }]
  }
}

pub fn rows_of(value: Value) -> List<(List<Segment>, Value)> {
  :list(items) = value else return [([], value)]
  (place, core) = core_of(items)
  List.filled_by(core.size, index => (place + [Segment.item(index)], core[index]))
}
