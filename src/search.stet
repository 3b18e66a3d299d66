// Finds the best conversion of a whole value to a type, whatever its grade. A tolerance in the type
// is only noted on the steps, for the caller to judge. specs/results.stet says what a good result
// is.
//
// A list is unwrapped before its item is converted, and an item is wrapped after. So a step's place
// is never longer than the type is deep, however deeply the input is nested.

import ./dead_ends { DeadEnd, Move, can_retrace }
import ./forecasts
import ./losses { Loss }
import ./misses { Miss }
import ./missing_fields
import ./outer_lists { core_of }
import ./places { Segment }
import ./routes
import ./several_items { has_several_items, is_cut }
import ./steps { Converted, Step, loses_at_most }
import ./types { Type, has_type }
import ./values { Kind, Value }
import ./specs/digits
import ./specs/progress {
  can_retrace_from_outside, has_best_fields, has_best_items, is_best_at, is_good_after,
  knows_need_of_list,
}
import ./specs/reach { all_reach, reaches }
import ./specs/replay { replayed }
import ./specs/results { has_no_route, is_best, is_dead_end, is_good, is_unbeaten }

// allow(deep-input): it only goes as deep as the value and the type that the caller has built.
pub fn best(value: Value, target: Type) -> Converted fails DeadEnd {
  claim terminates
  claim if succeeds { is_best(value, target, result.steps, result.value) }
  claim if fails DeadEnd(stuck) { is_dead_end(stuck.moves, value, target) }

  proof digits.unchanged_keeps_digits(value)
  match target {
    :anything => Converted { value: copy value }
    :tolerating(tolerance, inner) => best(value, inner).tolerating(tolerance)
    :defaulting(_, inner) => best(value, inner)
    :list(item_type) => to_list(value, item_type)
    :one_of(choices) => {
      needs_list = has_several_items(value) and target.allows_list()
      best_choice(value, choices, needs_list) catch miss {
        fail (miss.closest(value, target) else no_route(value))
      }
    }
    _ if value is :list(items) and not items.is_empty() => from_first_item(items, target, [])
    :record(field_types) => {
      :record(fields) = value else fail no_route(value)
      to_record(fields, field_types)
    }
    :null => to_single(value, :null)
    :bool => to_single(value, :bool)
    :int => to_single(value, :int)
    :float => to_single(value, :float)
    :decimal => to_single(value, :decimal)
    :text => to_single(value, :text)
  }
}

fn to_single(value: Value, kind: Kind) -> Converted fails DeadEnd {
  routes.best_route(value, kind) else fail no_route(value)
}

fn no_route(value: Value) -> DeadEnd { DeadEnd { kind: value.kind() } }

// `needs_list` says that the value has several items, and that one of these choices, or of those
// that they're nested in, allows a list. Any choice that allows none would cut it, and is passed
// over.
fn best_choice(value: Value, choices: [Type], needs_list: Bool) -> Converted fails Miss {
  spec target = Type.one_of(choices)
  spec is_passed_over = needs_list and is_cut(value, target)
  proved require knows_need_of_list(value, target, needs_list)
  claim if succeeds {
    is_best(value, target, result.steps, result.value) and not is_passed_over
  }

  claim if fails { has_no_route(value, target) or is_passed_over }
  claim if fails Miss(miss) { miss.can_retrace(value, target) }

  var chosen: Converted? = none, misses = List<(Size, Miss)>()
  for index, choice in choices {
    invariant if chosen is some(so_far) { is_good(value, target, so_far.steps, so_far.value) }
    invariant every tried in choices[..index] { not has_type(value, tried) }
    invariant every limit: Loss {
      (chosen is some(so_far) and loses_at_most(so_far.steps, limit))
        == (any tried in choices[..index] {
          reaches(value, tried, limit) and not (needs_list and is_cut(value, tried))
        })
    }

    proof reach.own_type_is_not_cut(value, choice)
    found = as_choice(value, choice, needs_list) catch miss {
      if miss.got_inside() { misses.push((index, miss)) }
      continue
    }

    if found.steps.is_empty() { return found }
    if chosen is some(earlier) and not found.is_better_than(earlier) { continue }
    chosen = found
  }

  chosen else fail Miss.among(misses)
}

// Hands `needs_list` down to nested choices, since asking again at each level would be quadratic.
fn as_choice(value: Value, choice: Type, needs_list: Bool) -> Converted fails Miss {
  spec is_passed_over = needs_list and is_cut(value, choice)
  proved require knows_need_of_list(value, choice, needs_list)
  claim if succeeds {
    is_best(value, choice, result.steps, result.value) and not is_passed_over
  }

  claim if fails { has_no_route(value, choice) or is_passed_over }
  claim if fails Miss(miss) { miss.can_retrace(value, choice) }

  match choice {
    :one_of(nested) => best_choice(value, nested, needs_list)
    :tolerating(tolerance, inner) => as_choice(value, inner, needs_list).tolerating(tolerance)
    :defaulting(_, inner) => as_choice(value, inner, needs_list)
    _ if needs_list and not choice.allows_list() => fail Miss.stuck(no_route(value))
    else => best(value, choice) catch dead_end { fail Miss.stuck(dead_end) }
  }
}

// `made` has the steps that took off the lists around this one.
fn from_first_item(items: [Value], target: Type, take made: List<Step>) -> Converted fails DeadEnd {
  spec value = Value.list(items)
  proved require not items.is_empty()
  proved require target is :record(_) or target.single_kind() is not none
  claim if succeeds {
    is_good_after(made, value, target, result.steps, result.value)
      and is_unbeaten(value, target, result.steps[made.size..])
  }

  claim if fails DeadEnd(stuck) {
    has_no_route(value, target) and can_retrace_from_outside(stuck.moves, made.size, value, target)
  }

  made.push(Step {
    conversion: :list_to_item,
    grade: if items.size == 1 { :exact } else { :lossy },
  })

  if items[0] is :list(inner) and not inner.is_empty() {
    return from_first_item(inner, target, made)
  }

  found = best(items[0], target) catch dead_end { fail dead_end.by_way_of(:unwrap(made.size)) }
  found.preceded_by(made)
}

// A list is never wrapped whole, since wrapping each of its items has as good a grade.
fn to_list(value: Value, item_type: Type) -> Converted fails DeadEnd {
  claim if succeeds { is_best(value, :list(item_type), result.steps, result.value) }
  claim if fails DeadEnd(stuck) { is_dead_end(stuck.moves, value, :list(item_type)) }

  :list(items) = value else {
    item = best(value, item_type) catch dead_end { fail dead_end.by_way_of(:wrap) }
    return item.wrapped()
  }

  [:list(_)] = items else return each_item(items, item_type)
  proof reach.two_ways_are_enough(items, item_type)

  // [[1, 2]] would lose its 2 on the way to a list of int, unless the outer list is taken off.
  if has_several_items(value) and not item_type.allows_list() {
    return from_core(items, item_type, [])
  }

  // Otherwise the outer lists may stay on, but only if there's a route without them too, as there
  // always is when nothing is lost. Trying both ways is quickest, unless the same question would
  // come up again inside each.
  if outer_lists.has_more_in_core(items) {
    if forecasts.favors_core(value, item_type) { return from_core(items, item_type, []) }
    return each_item(items, item_type)
  }

  left_on = each_item(items, item_type) catch _ { return from_core(items, item_type, []) }
  if left_on.grade() is :exact { return left_on }
  taken_off = from_core(items, item_type, [])
  if taken_off.is_better_than(left_on) { taken_off } else { left_on }
}

// Takes off the outer lists, and converts each item of the core. `made` has the steps that took off
// those around this one. It goes down a list at a time, which shows the prover that the search
// ends.
fn from_core(items: [Value], item_type: Type, take made: List<Step>) -> Converted fails DeadEnd {
  spec value = Value.list(items)
  spec target = Type.list(item_type)
  claim if succeeds {
    is_good_after(made, value, target, result.steps, result.value)
  }

  claim if fails DeadEnd(stuck) {
    can_retrace_from_outside(stuck.moves, made.size, value, target)
  }

  claim every limit: Loss {
    (succeeds and loses_at_most(result.steps[made.size..], limit))
      == all_reach(core_of(items), item_type, limit)
  }

  if items is [:list(inner)] {
    made.push(Step { conversion: :list_to_item, grade: :exact })
    return from_core(inner, item_type, made)
  }

  found = each_item(items, item_type) catch dead_end { fail dead_end.by_way_of(:unwrap(made.size)) }
  found.preceded_by(made)
}

fn each_item(items: [Value], item_type: Type) -> Converted fails DeadEnd {
  spec value = Value.list(items)
  spec target = Type.list(item_type)
  proved require not reach.cuts_only_item(items, item_type)
  claim if succeeds { is_good(value, target, result.steps, result.value) }
  claim if fails DeadEnd(stuck) { can_retrace(stuck.moves, value, target) }
  claim if has_type(value, target) { succeeds and result.steps.is_empty() }
  claim every limit: Loss {
    (succeeds and loses_at_most(result.steps, limit)) == all_reach(items, item_type, limit)
  }

  var results = List<Value>(), made = List<Step>()
  for index, item in items {
    invariant results.size == index and has_best_items(items, item_type, made, results)

    converted = best_at(:item(index), item, item_type)
    proof replay.one_after_another(made, converted.steps)
    results.push(take converted.value)
    made.append(take converted.steps)
  }

  Converted { value: :list(results), steps: made }
}

fn to_record(fields: Map<Text, Value>, field_types: Map<Text, Type>) -> Converted fails DeadEnd {
  claim if succeeds {
    is_best(:record(fields), :record(field_types), result.steps, result.value)
  }

  claim if fails DeadEnd(stuck) {
    is_dead_end(stuck.moves, :record(fields), :record(field_types))
  }

  needs_defaults = missing_fields.check(fields, field_types)
  var (results, made) = each_field(fields, field_types)
  if needs_defaults {
    missing_fields.add_defaults(field_types, edit results, edit made)
  }

  prove every name, field in fields {
    results.get(name) is some(converted) and digits.keeps_digits(field, converted)
  } by {
    digits.unchanged_keeps_digits(field)
  }

  Converted { value: :record(results), steps: made }
}

// Converts the fields that the type names, and keeps the others as they are.
fn each_field(
  fields: Map<Text, Value>,
  field_types: Map<Text, Type>,
) -> (Map<Text, Value>, List<Step>) fails DeadEnd {
  claim if succeeds {
    result.0.size == fields.size and has_best_fields(fields, field_types, result.1, result.0)
  }

  claim if fails DeadEnd(stuck) {
    is_dead_end(stuck.moves, :record(fields), :record(field_types))
  }

  var results = Map<Text, Value>(), made = List<Step>()
  for name, field in fields {
    invariant results.size + _rest.size() == fields.size
    invariant every done, _ in fields { results.has(done) == not _rest.has(done) }
    invariant has_best_fields(fields, field_types, made, results)

    field_type = field_types.get(name) else {
      results[name] = field
      continue
    }

    converted = best_at(:field(name), field, field_type)
    proof replay.one_after_another(made, converted.steps)
    results[name] = take converted.value
    made.append(take converted.steps)
  }

  (results, made)
}

// Converts a part of a value, and gives places as they're seen from the whole.
fn best_at(segment: Segment, part: Value, target: Type) -> Converted fails DeadEnd {
  claim if succeeds {
    is_best_at(segment, part, target, result.steps, result.value)
  }

  claim if fails DeadEnd(stuck) {
    stuck.moves.last() == Move.enter(segment)
      and is_dead_end(stuck.moves[..stuck.moves.size - 1], part, target)
  }

  var converted = best(part, target) catch dead_end { fail dead_end.by_way_of(:enter(segment)) }

  spec inner = converted.steps
  for edit step in converted.steps { step.place.insert(0, segment) }
  proof if replayed(part, inner) is some(made) {
    replay.moved_steps_change_the_part(segment, part, inner, converted.steps, made)
  }

  converted
}
