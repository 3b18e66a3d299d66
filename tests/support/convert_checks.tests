// Checks what `convert` gives for any value and type, against the slow models and against itself.

import coerce { Grade, Refusal, Segment, Step, Type, Value }
import ../models/best_grade { can_convert }
import ../models/best_value { expected }
import ../models/terms { allows_list, core_of, has_several_items, has_type }
import ./sameness { are_same_refusals, are_same_steps, is_same_value }

pub fn check_rules(value: Value, target: Type) {
  plain = without_tolerances(target)
  check_extra_lists(value, plain)
  check_route(value, plain)
  if plain != target { check_tolerances(value, target, plain) }
}

// This is for a type that has no tolerance in it.
fn check_route(value: Value, target: Type) {
  wanted = expected(value, target)
  for tolerance in Grade.all {
    is_lossless =
      can_convert(value, target, if tolerance is :lossy { :respelled } else { tolerance })
    outcome = coerce.convert(value, target, tolerance) catch refusal {
      expect not is_lossless
      expect (refusal.reason is :over_tolerance(_, _)) == (wanted is not none)
      expect tolerance is not :lossy or wanted is none
      expect is_at_fault(value, refusal, tolerance)
      if wanted is some(route) { expect route.refusals(tolerance).first() == refusal }
      continue
    }

    expect is_same_value(outcome.value, wanted?.value)
    expect (outcome.grade() != :lossy) == is_lossless
    expect Int(outcome.grade()) <= Int(tolerance)
    expect has_type(outcome.value, target)
    expect outcome.steps.is_empty() == has_type(value, target)
    expect outcome.reverse() == if outcome.grade() is :exact { some(value) } else { none }

    var replayed = copy value
    for step in outcome.steps { replay(step, step.place, edit replayed) }
    expect is_same_value(replayed, outcome.value)
  }
}

// The route is the one that's taken to the plain type, and the model says how each step is judged.
pub fn check_tolerances(value: Value, target: Type, plain: Type) {
  route = coerce.convert(value, plain, :lossy) catch as_plain {
    _ = coerce.convert(value, target, :lossy) catch refusal {
      expect "{refusal}" == "{as_plain}"
      return
    }

    panic("a tolerance made a route")
  }

  wanted = expected(value, target) else panic("the model has no route")
  for tolerance in Grade.all {
    over = wanted.refusals(tolerance)
    outcome = coerce.convert(value, target, tolerance) catch refusal {
      expect over.first() == refusal
      continue
    }

    expect over.is_empty()
    expect is_same_value(outcome.value, route.value) and outcome.reverse() == route.reverse()
    expect are_same_steps(outcome.steps.map(step => Step { ..step, tolerance: none }), route.steps)
  }
}

// This compares two of the package's own answers, so it shares no mistake with the models.
fn check_extra_lists(value: Value, target: Type) {
  plain = without_extra_lists(value)
  if plain == value { return }

  moved = faults_in(value, target)
    .map(fault => Refusal { ..fault, place: place_without_extra_lists(value, fault.place) })

  expect are_same_refusals(moved, faults_in(plain, target))
}

// Makes one listed step again, and checks that it has the grade that it has when it's made alone.
fn replay(step: Step, place: [Segment], edit value: Value) {
  match place.first() {
    some(:item(index)) => {
      :list(items) = edit value else panic("no list here")
      replay(step, place[1..], edit items[index])
    }
    some(:field(name)) => {
      :record(fields) = edit value else panic("no record here")
      if step.conversion is :missing_to_default and place.size == 1 {
        expect step.grade is :exact and not fields.has(name)
        fields[name] = (step.default else panic("the step has no default")).value
        return
      }

      edit field = fields.get(name) else panic("no field here")
      replay(step, place[1..], edit field)
    }
    none => {
      after = step.conversion.apply(value) else panic("the step doesn't apply")
      back = step.conversion.inverse.map(inverse => is_same_value(inverse.apply(after), value))
      expect (step.grade == :exact) == (back == true)
      value = after
    }
  }
}

fn part_at(value: Value, place: [Segment]) -> Value? {
  match (value, place.first()) {
    (_, none) => value
    (:list(items), some(:item(index))) => part_at(try items.get(index), place[1..])
    (:record(fields), some(:field(name))) => part_at(try fields.get(name), place[1..])
    else => none
  }
}

// Whether the value, as it was given, has the fault that the refusal names at the place it names.
fn is_at_fault(value: Value, refusal: Refusal, tolerance: Grade) -> Bool {
  part = part_at(value, refusal.place)
    else return refusal.reason is :missing_field | :wrong_default
      and refusal.place.last() is some(:field(_))
      and part_at(value, refusal.place[..refusal.place.size - 1]) is some(:record(_))

  match refusal.reason {
    :missing_field | :wrong_default => false
    :no_route(kind, wanted) => part.kind() == kind
      and expected(part, wanted.value) is none
      // The fault is in one of those.
      and not (allows_list(wanted.value) and has_several_items(part))
    :over_tolerance(:list_to_item, _) => part is :list(items) and items.size > 1
    :over_tolerance(_, _) => part is not :list(_)
      and [Type.null, :bool, :int, :float, :decimal, :text].any(single => {
        _ = coerce.convert(part, single, tolerance) catch alone {
          return alone.reason == refusal.reason
        }

        false
      })
  }
}

pub fn without_tolerances(target: Type) -> Type {
  match target {
    :tolerating(_, inner) => without_tolerances(inner)
    :defaulting(default, inner) => :defaulting(default, without_tolerances(inner))
    :list(item_type) => :list(without_tolerances(item_type))
    :one_of(choices) => :one_of(choices.map(without_tolerances))
    :record(types) =>
      Type.with_fields(types.map((name, wanted) => (name, without_tolerances(wanted))))
    else => target
  }
}

// Takes off every list that only holds a list, at any depth.
fn without_extra_lists(value: Value) -> Value {
  match value {
    :list(items) => :list(core_of(items).1.map(without_extra_lists))
    :record(fields) =>
      Value.with_fields(fields.map((name, field) => (name, without_extra_lists(field))))
    else => value
  }
}

// Where a place in the value is, once those lists are taken off.
fn place_without_extra_lists(value: Value, place: [Segment]) -> List<Segment> {
  [first, ..] = place else return []
  rest = place_without_extra_lists(part_at(value, [first]) else Value.null, place[1..])
  if value is :list([:list(_)]) { rest } else { [first] + rest }
}

// The value's refusal, if it has one.
fn faults_in(value: Value, target: Type) -> List<Refusal> {
  _ = coerce.convert(value, target, :lossy) catch refusal { return [refusal] }
  []
}
