// Finds the best conversion of a whole value to a type, whatever its grade. A tolerance in the type
// is only noted on the steps, for the caller to judge.
//
// A list is unwrapped before its item is converted, and an item is wrapped after. So a step's place
// is never longer than the type is deep, however deeply the input is nested.

import ./dead_ends { DeadEnd, Move, can_retrace, unwrapped }
import ./forecasts
import ./grades { Grade }
import ./losses { Loss }
import ./misses { Miss }
import ./outer_lists { core_of }
import ./places { Segment }
import ./routes
import ./several_items { has_several_items, is_cut, item_count }
import ./steps { Converted, Step, adds_a_field, loses_at_most }
import ./types { Type, default_of, has_type, may_be_missing }
import ./values { Kind, Value }
import ./specs/defaults { fills_only_gaps, names_default }
import ./specs/digits { converts_a_float, holds_float, keeps_digits }
import ./specs/lists { keeps_items }
import ./specs/reach { all_reach, reaches }
import ./specs/replay { is_rebuilt, leads, part_of, rebuilds, replayed, with_part }
import ./specs/tolerances { all_tolerated, carries, keeps_tolerances, names_tolerance }

// allow(deep-input): it only goes as deep as the value and the type that the caller has built.
pub fn best(value: Value, target: Type) -> Converted fails DeadEnd {
  claim terminates
  claim if succeeds { has_type(result.value, target) }
  claim if has_type(value, target) { succeeds and result.steps.is_empty() }
  claim if succeeds { keeps_items(value, target, result.value) }
  claim if succeeds { rebuilds(value, result.steps, result.value) }
  claim if succeeds { keeps_digits(value, result.value) }
  claim if succeeds and converts_a_float(result.steps) { holds_float(value) }

  claim if succeeds { fills_only_gaps(value, target, result.value) }
  claim if succeeds and adds_a_field(result.steps) { names_default(target) }

  claim every own: Grade {
    if succeeds and carries(result.steps, own) { names_tolerance(target, own) }
  }

  claim every outside: Grade {
    if succeeds and all_tolerated(result.steps, outside) {
      keeps_tolerances(value, target, outside, result.value)
    }
  }

  claim if fails DeadEnd(stuck) { can_retrace(stuck.moves, value, target) }

  claim every limit: Loss {
    (succeeds and loses_at_most(result.steps, limit)) == reaches(value, target, limit)
  }

  proof digits.unchanged_keeps_digits(value)
  match target {
    :anything => Converted { value: copy value }
    :tolerating(tolerance, inner) => best(value, inner).tolerating(tolerance)
    :defaulting(_, inner) => best(value, inner)
    :list(item_type) => to_list(value, item_type)
    :one_of(choices) => {
      needs_list = has_several_items(value) and target.allows_list()
      best_choice(value, choices, needs_list) catch miss {
        fail (miss.closest(value, target) else no_route(value))
      }
    }
    _ if value is :list(items) and not items.is_empty() => from_first_item(items, target, [])
    :record(field_types) => {
      :record(fields) = value else fail no_route(value)
      to_record(fields, field_types)
    }
    :null => to_single(value, :null)
    :bool => to_single(value, :bool)
    :int => to_single(value, :int)
    :float => to_single(value, :float)
    :decimal => to_single(value, :decimal)
    :text => to_single(value, :text)
  }
}

fn to_single(value: Value, kind: Kind) -> Converted fails DeadEnd {
  routes.best_route(value, kind) else fail no_route(value)
}

fn no_route(value: Value) -> DeadEnd { DeadEnd { kind: value.kind() } }

// `needs_list` says that the value has several items, and that one of these choices, or of those
// that they're nested in, allows a list. Any choice that allows none would cut it, and is passed
// over.
fn best_choice(value: Value, choices: [Type], needs_list: Bool) -> Converted fails Miss {
  proved require if needs_list { item_count(value) > 1 }
  proved require every choice in choices {
    if item_count(value) > 1 and not is_cut(value, choice) { needs_list }
  }

  claim if succeeds {
    any choice in choices {
      has_type(result.value, choice) and keeps_items(value, choice, result.value)
    }
  }

  claim if succeeds and needs_list { item_count(result.value) == item_count(value) }

  claim if any choice in choices { has_type(value, choice) } {
    succeeds and result.steps.is_empty()
  }

  claim if succeeds { rebuilds(value, result.steps, result.value) }
  claim if succeeds { keeps_digits(value, result.value) }
  claim if succeeds and converts_a_float(result.steps) { holds_float(value) }

  claim if succeeds {
    any choice in choices {
      has_type(result.value, choice) and fills_only_gaps(value, choice, result.value)
    }
  }

  claim if succeeds and adds_a_field(result.steps) { names_default(:one_of(choices)) }

  claim every own: Grade {
    if succeeds and carries(result.steps, own) {
      any choice in choices { names_tolerance(choice, own) }
    }
  }

  claim every outside: Grade {
    if succeeds and all_tolerated(result.steps, outside) {
      any choice in choices {
        has_type(result.value, choice) and keeps_tolerances(value, choice, outside, result.value)
      }
    }
  }

  claim if fails Miss(miss) { miss.can_retrace(value, :one_of(choices)) }

  claim every limit: Loss {
    (succeeds and loses_at_most(result.steps, limit)) == (any choice in choices {
      reaches(value, choice, limit) and not (needs_list and is_cut(value, choice))
    })
  }

  var chosen: Converted? = none, misses = List<(Size, Miss)>()
  for index, choice in choices {
    invariant every limit: Loss {
      (chosen is some(so_far) and loses_at_most(so_far.steps, limit))
        == (any tried in choices[..index] {
          reaches(value, tried, limit) and not (needs_list and is_cut(value, tried))
        })
    }

    found = as_choice(value, choice, needs_list) catch miss {
      if miss.got_inside() { misses.push((index, miss)) }
      continue
    }

    if found.steps.is_empty() { return found }
    if chosen is some(earlier) and not found.is_better_than(earlier) { continue }
    chosen = found
  }

  chosen else fail Miss.among(misses)
}

// Hands `needs_list` down to nested choices, since asking again at each level would be quadratic.
fn as_choice(value: Value, choice: Type, needs_list: Bool) -> Converted fails Miss {
  proved require if needs_list { item_count(value) > 1 }
  proved require if item_count(value) > 1 and not is_cut(value, choice) { needs_list }
  claim if succeeds { has_type(result.value, choice) }
  claim if has_type(value, choice) { succeeds and result.steps.is_empty() }
  claim if succeeds { keeps_items(value, choice, result.value) }
  claim if succeeds and needs_list { item_count(result.value) == item_count(value) }
  claim if succeeds { rebuilds(value, result.steps, result.value) }
  claim if succeeds { keeps_digits(value, result.value) }
  claim if succeeds and converts_a_float(result.steps) { holds_float(value) }

  claim if succeeds { fills_only_gaps(value, choice, result.value) }
  claim if succeeds and adds_a_field(result.steps) { names_default(choice) }

  claim every own: Grade {
    if succeeds and carries(result.steps, own) { names_tolerance(choice, own) }
  }

  claim every outside: Grade {
    if succeeds and all_tolerated(result.steps, outside) {
      keeps_tolerances(value, choice, outside, result.value)
    }
  }

  claim if fails Miss(miss) { miss.can_retrace(value, choice) }

  claim every limit: Loss {
    (succeeds and loses_at_most(result.steps, limit))
      == (reaches(value, choice, limit) and not (needs_list and is_cut(value, choice)))
  }

  match choice {
    :one_of(nested) => best_choice(value, nested, needs_list)
    :tolerating(tolerance, inner) => as_choice(value, inner, needs_list).tolerating(tolerance)
    :defaulting(_, inner) => as_choice(value, inner, needs_list)
    _ if needs_list and not choice.allows_list() => fail Miss.stuck(no_route(value))
    else => best(value, choice) catch dead_end { fail Miss.stuck(dead_end) }
  }
}

// `made` has the steps that took off the lists around this one.
fn from_first_item(items: [Value], target: Type, take made: List<Step>) -> Converted fails DeadEnd {
  proved require not items.is_empty()
  proved require target is not :anything
    | :list(_)
    | :one_of(_)
    | :tolerating(_, _)
    | :defaulting(_, _)
  claim if succeeds { has_type(result.value, target) }
  claim if succeeds { keeps_items(:list(items), target, result.value) }
  claim if succeeds { keeps_digits(:list(items), result.value) }
  claim if succeeds and converts_a_float(result.steps) {
    converts_a_float(old made) or holds_float(:list(items))
  }

  claim every original: Value {
    if succeeds and leads(original, old made, :list(items)) {
      rebuilds(original, result.steps, result.value)
    }
  }

  claim if succeeds { fills_only_gaps(:list(items), target, result.value) }
  claim if succeeds and adds_a_field(result.steps) {
    adds_a_field(old made) or names_default(target)
  }

  claim every own: Grade {
    if succeeds and carries(result.steps, own) {
      carries(old made, own) or names_tolerance(target, own)
    }
  }

  claim every outside: Grade {
    if succeeds and all_tolerated(result.steps, outside) {
      all_tolerated(old made, outside)
        and keeps_tolerances(:list(items), target, outside, result.value)
    }
  }

  claim every original: Value {
    if fails DeadEnd(stuck)
        and identical(unwrapped(original, (old made).size), some(Value.list(items))) {
      can_retrace(stuck.moves, original, target)
    }
  }

  claim every limit: Loss {
    (succeeds and loses_at_most(result.steps, limit))
      == (loses_at_most(old made, limit)
        and (items.size == 1 or Loss.items.is_within(limit))
        and reaches(items[0], target, limit))
  }

  made.push(Step {
    conversion: :list_to_item,
    grade: if items.size == 1 { :exact } else { :lossy },
  })

  if items[0] is :list(inner) and not inner.is_empty() {
    return from_first_item(inner, target, made)
  }

  found = best(items[0], target) catch dead_end { fail dead_end.by_way_of(:unwrap(made.size)) }
  preceded_by(made, found)
}

fn preceded_by(take made: List<Step>, take converted: Converted) -> Converted {
  claim identical(result.steps, old made + (old converted).steps),
    identical(result.value, (old converted).value)
  claim every original: Value {
    if replayed(original, old made) is some(between) {
      identical(replayed(original, result.steps), replayed(between, (old converted).steps))
    }
  }

  proof replay.one_after_another(made, converted.steps)
  made.append(take converted.steps)
  Converted { value: take converted.value, steps: made }
}

// A list is never wrapped whole, since wrapping each of its items has as good a grade.
fn to_list(value: Value, item_type: Type) -> Converted fails DeadEnd {
  claim if succeeds { has_type(result.value, :list(item_type)) }
  claim if has_type(value, :list(item_type)) { succeeds and result.steps.is_empty() }
  claim if succeeds { keeps_items(value, :list(item_type), result.value) }
  claim if succeeds { rebuilds(value, result.steps, result.value) }
  claim if succeeds { keeps_digits(value, result.value) }
  claim if succeeds and converts_a_float(result.steps) { holds_float(value) }

  claim if succeeds { fills_only_gaps(value, :list(item_type), result.value) }
  claim if succeeds and adds_a_field(result.steps) { names_default(item_type) }

  claim every own: Grade {
    if succeeds and carries(result.steps, own) { names_tolerance(item_type, own) }
  }

  claim every outside: Grade {
    if succeeds and all_tolerated(result.steps, outside) {
      keeps_tolerances(value, :list(item_type), outside, result.value)
    }
  }

  claim if fails DeadEnd(stuck) { can_retrace(stuck.moves, value, :list(item_type)) }

  claim every limit: Loss {
    (succeeds and loses_at_most(result.steps, limit)) == reaches(value, :list(item_type), limit)
  }

  :list(items) = value
    else return wrapped(best(value, item_type) catch dead_end { fail dead_end.by_way_of(:wrap) })

  [:list(_)] = items else return each_item(items, item_type)

  prove every limit: Loss {
    reaches(value, :list(item_type), limit)
      == (all_reach(core_of(items), item_type, limit)
        or (all_reach(items, item_type, limit) and all_reach(core_of(items), item_type, :items)))
  } by {
    reach.none_or_all(items, item_type, limit)
  }

  proof if has_type(items[0], item_type) {
    reach.own_type_is_reached(items[0], item_type)
    reach.a_cut_loses_items(items[0], item_type, :nothing)
  }

  proof if all_reach(items, item_type, :nothing) {
    reach.only_a_loss_needs_outer_lists(items, item_type, :nothing)
    prove every item in core_of(items) { reaches(item, item_type, :items) } by {
      reach.wider_limit_reaches(item, item_type, :nothing, :items)
    }
  }

  // [[1, 2]] would lose its 2 on the way to a list of int, unless the outer list is taken off.
  if has_several_items(value) and not item_type.allows_list() {
    return from_core(items, item_type, [])
  }

  // Otherwise the outer lists may stay on, but only if there's a route without them too, as there
  // always is when nothing is lost. Trying both ways is quickest, unless the same question would
  // come up again inside each.
  if outer_lists.has_more_in_core(items) {
    if forecasts.favors_core(value, item_type) { return from_core(items, item_type, []) }
    return each_item(items, item_type)
  }

  nested = each_item(items, item_type) catch _ { return from_core(items, item_type, []) }
  if nested.grade() is :exact { return nested }
  flat = from_core(items, item_type, [])
  if flat.is_better_than(nested) { flat } else { nested }
}

fn wrapped(take item: Converted) -> Converted {
  item.steps.push(Step { conversion: :item_to_list, grade: :exact })
  Converted { value: :list([take item.value]), steps: take item.steps }
}

// Takes off every outer list that only holds another list. Taking off fewer never has a better
// grade, since the items can be wrapped again.
fn from_core(items: [Value], item_type: Type, take made: List<Step>) -> Converted fails DeadEnd {
  claim if succeeds { has_type(result.value, :list(item_type)) }
  claim if succeeds { keeps_items(:list(items), :list(item_type), result.value) }
  claim if succeeds { keeps_digits(:list(items), result.value) }
  claim if succeeds and converts_a_float(result.steps) {
    converts_a_float(old made) or holds_float(:list(items))
  }

  claim every original: Value {
    if succeeds and leads(original, old made, :list(items)) {
      rebuilds(original, result.steps, result.value)
    }
  }

  claim if succeeds {
    fills_only_gaps(:list(items), :list(item_type), result.value)
  }

  claim if succeeds and adds_a_field(result.steps) {
    adds_a_field(old made) or names_default(item_type)
  }

  claim every own: Grade {
    if succeeds and carries(result.steps, own) {
      carries(old made, own) or names_tolerance(item_type, own)
    }
  }

  claim every outside: Grade {
    if succeeds and all_tolerated(result.steps, outside) {
      keeps_tolerances(:list(items), :list(item_type), outside, result.value)
    }
  }

  claim every original: Value {
    if fails DeadEnd(stuck)
        and identical(unwrapped(original, (old made).size), some(Value.list(items))) {
      can_retrace(stuck.moves, original, :list(item_type))
    }
  }

  claim every limit: Loss {
    (succeeds and loses_at_most(result.steps, limit))
      == (loses_at_most(old made, limit) and all_reach(core_of(items), item_type, limit))
  }

  if items is [:list(inner)] {
    made.push(Step { conversion: :list_to_item, grade: :exact })
    return from_core(inner, item_type, made)
  }

  found = each_item(items, item_type) catch dead_end { fail dead_end.by_way_of(:unwrap(made.size)) }
  preceded_by(made, found)
}

fn each_item(items: [Value], item_type: Type) -> Converted fails DeadEnd {
  proved require not reach.cuts_only_item(items, item_type)
  claim if succeeds { has_type(result.value, :list(item_type)) }
  claim if every item in items { has_type(item, item_type) } {
    succeeds and result.steps.is_empty()
  }

  claim if succeeds { keeps_items(:list(items), :list(item_type), result.value) }
  claim if succeeds { rebuilds(:list(items), result.steps, result.value) }
  claim if succeeds { keeps_digits(:list(items), result.value) }
  claim if succeeds and converts_a_float(result.steps) { holds_float(:list(items)) }

  claim if succeeds {
    fills_only_gaps(:list(items), :list(item_type), result.value)
  }

  claim if succeeds and adds_a_field(result.steps) { names_default(item_type) }

  claim every own: Grade {
    if succeeds and carries(result.steps, own) { names_tolerance(item_type, own) }
  }

  claim every outside: Grade {
    if succeeds and all_tolerated(result.steps, outside) {
      keeps_tolerances(:list(items), :list(item_type), outside, result.value)
    }
  }

  claim if fails DeadEnd(stuck) { can_retrace(stuck.moves, :list(items), :list(item_type)) }

  claim every limit: Loss {
    (succeeds and loses_at_most(result.steps, limit)) == all_reach(items, item_type, limit)
  }

  var results = List<Value>(), made = List<Step>()
  for index, item in items {
    invariant results.size == index
    invariant every limit: Loss {
      loses_at_most(made, limit) == every at in 0..index { reaches(items[at], item_type, limit) }
    }

    invariant every outside: Grade {
      if all_tolerated(made, outside) {
        every at in 0..index { keeps_tolerances(items[at], item_type, outside, results[at]) }
      }
    }

    invariant replayed(:list(items), made) is some(:list(now))
      and now.size == items.size
      and every at in 0..now.size {
        if at < index { is_rebuilt(now[at], results[at]) } else { identical(now[at], items[at]) }
      }

    converted = best_at(:item(index), item, item_type)
    proof replay.one_after_another(made, converted.steps)
    results.push(take converted.value)
    made.append(take converted.steps)
  }

  Converted { value: :list(results), steps: made }
}

fn to_record(fields: Map<Text, Value>, field_types: Map<Text, Type>) -> Converted fails DeadEnd {
  claim if succeeds { has_type(result.value, :record(field_types)) }
  claim if has_type(:record(fields), :record(field_types)) { succeeds and result.steps.is_empty() }

  claim if succeeds {
    keeps_items(:record(fields), :record(field_types), result.value)
  }

  claim if succeeds { rebuilds(:record(fields), result.steps, result.value) }

  claim if succeeds { keeps_digits(:record(fields), result.value) }
  claim if succeeds and converts_a_float(result.steps) { holds_float(:record(fields)) }

  claim if succeeds {
    fills_only_gaps(:record(fields), :record(field_types), result.value)
  }

  claim if succeeds and adds_a_field(result.steps) { names_default(:record(field_types)) }

  claim every own: Grade {
    if succeeds and carries(result.steps, own) { names_tolerance(:record(field_types), own) }
  }

  claim every outside: Grade {
    if succeeds and all_tolerated(result.steps, outside) {
      keeps_tolerances(:record(fields), :record(field_types), outside, result.value)
    }
  }

  claim if fails DeadEnd(stuck) {
    can_retrace(stuck.moves, :record(fields), :record(field_types))
  }

  claim every limit: Loss {
    (succeeds and loses_at_most(result.steps, limit))
      == reaches(:record(fields), :record(field_types), limit)
  }

  needs_defaults = check_missing_fields(fields, field_types)
  var (results, made) = each_field(fields, field_types)
  if needs_defaults { add_defaults(field_types, edit results, edit made) }
  Converted { value: :record(results), steps: made }
}

// Fails at the first field that's missing and may not be. Returns whether any needs its default.
fn check_missing_fields(fields: Map<Text, Value>, field_types: Map<Text, Type>) -> Bool
    fails DeadEnd {
  var needs_defaults = false
  for name, field_type in field_types {
    invariant needs_defaults == any done, wanted in field_types {
      not _rest.has(done) and not fields.has(done) and default_of(wanted) is not none
    }

    invariant every done, wanted in field_types {
      _rest.has(done) or fields.has(done) or may_be_missing(wanted)
    }

    if fields.has(name) { continue }
    if not field_type.allows_missing() {
      fail DeadEnd { moves: [:enter(:field(name))], kind: none }
    }

    if field_type.default() is not none { needs_defaults = true }
  }

  needs_defaults
}

// Converts the fields that the type names, and keeps the others as they are.
fn each_field(
  fields: Map<Text, Value>,
  field_types: Map<Text, Type>,
) -> (Map<Text, Value>, List<Step>) fails DeadEnd {
  var results = Map<Text, Value>(), made = List<Step>()
  for name, field in fields {
    invariant results.size + _rest.size() == fields.size
    invariant every at in 0..results.size { results.key_at(at) == fields.key_at(at) }
    invariant replayed(:record(fields), made) is some(:record(now))
      and now.size == fields.size
      and every at in 0..now.size {
        now.key_at(at) == fields.key_at(at)
          and if at < results.size {
            is_rebuilt(now.value_at(at), results.value_at(at))
          } else {
            identical(now.value_at(at), fields.value_at(at))
          }
      }

    invariant every done, converted in results {
      fields.get(done) is some(part) and keeps_digits(part, converted)
    }

    invariant every done, converted in results {
      fields.get(done) is some(part)
        and if field_types.get(done) is some(wanted) { keeps_items(part, wanted, converted) }
    }

    invariant every outside: Grade {
      if all_tolerated(made, outside) {
        every done, converted in results {
          fields.get(done) is some(part)
            and if field_types.get(done) is some(wanted) {
              keeps_tolerances(part, wanted, outside, converted)
            }
        }
      }
    }

    invariant every done, converted in results {
      fields.get(done) is some(part)
        and if field_types.get(done) is some(wanted) {
          fills_only_gaps(part, wanted, converted)
        } else {
          identical(part, converted)
        }
    }

    invariant every done, _ in fields { results.has(done) == not _rest.has(done) }
    invariant every done, converted in results {
      fields.has(done) and if field_types.get(done) is some(wanted) { has_type(converted, wanted) }
    }

    invariant every limit: Loss {
      loses_at_most(made, limit) == every done, wanted in field_types {
        _rest.has(done) or if fields.get(done) is some(part) { reaches(part, wanted, limit) }
      }
    }

    field_type = field_types.get(name) else {
      proof digits.unchanged_keeps_digits(field)
      results[name] = field
      continue
    }

    converted = best_at(:field(name), field, field_type)
    proof replay.one_after_another(made, converted.steps)
    results[name] = take converted.value
    made.append(take converted.steps)
  }

  (results, made)
}

// Adds each missing field that has a default, and its step, in the type's order.
fn add_defaults(
  field_types: Map<Text, Type>,
  edit fields: Map<Text, Value>,
  edit made: List<Step>,
) {
  claim every name, sent in old fields { identical(fields.get(name), some(sent)) }
  claim every name, _ in fields { (old fields).has(name) or field_types.has(name) }
  claim every name, field_type in field_types {
    (old fields).has(name) or identical(fields.get(name), default_of(field_type)?.value)
  }

  claim every original: Value {
    if rebuilds(original, old made, :record(old fields)) {
      rebuilds(original, made, :record(fields))
    }
  }

  claim converts_a_float(made) == converts_a_float(old made)
  claim every own: Grade {
    if carries(made, own) {
      carries(old made, own) or names_tolerance(:record(field_types), own)
    }
  }

  claim every outside: Grade {
    all_tolerated(made, outside) == all_tolerated(old made, outside)
  }

  claim every limit: Loss { loses_at_most(made, limit) == loses_at_most(old made, limit) }

  for name, field_type in field_types {
    invariant every done, wanted in field_types {
      (old fields).has(done)
        or if _rest.has(done) {
          not fields.has(done)
        } else {
          identical(fields.get(done), default_of(wanted)?.value)
        }
    }

    invariant every original: Value {
      if rebuilds(original, old made, :record(old fields)) {
        rebuilds(original, made, :record(fields))
      }
    }

    default = field_type.default() else continue
    if fields.has(name) { continue }

    fields[name] = default.value
    made.push(Step {
      place: [:field(name)],
      conversion: :missing_to_default,
      grade: :exact,
      tolerance: field_type.own_tolerance(),
      default,
    })
  }
}

// Converts a part of a value, and gives places as they're seen from the whole.
fn best_at(segment: Segment, part: Value, target: Type) -> Converted fails DeadEnd {
  claim if succeeds { has_type(result.value, target) }
  claim if has_type(part, target) { succeeds and result.steps.is_empty() }
  claim if succeeds { keeps_items(part, target, result.value) }
  claim if succeeds { keeps_digits(part, result.value) }
  claim if succeeds and converts_a_float(result.steps) { holds_float(part) }
  claim if succeeds {
    every whole: Value {
      if identical(part_of(whole, segment), some(part)) {
        replayed(whole, result.steps) is some(changed)
          and part_of(changed, segment) is some(made)
          and is_rebuilt(made, result.value)
          and identical(changed, with_part(whole, segment, made))
      }
    }
  }

  claim if succeeds { fills_only_gaps(part, target, result.value) }
  claim if succeeds and adds_a_field(result.steps) { names_default(target) }

  claim every own: Grade {
    if succeeds and carries(result.steps, own) { names_tolerance(target, own) }
  }

  claim every outside: Grade {
    if succeeds and all_tolerated(result.steps, outside) {
      keeps_tolerances(part, target, outside, result.value)
    }
  }

  claim if fails DeadEnd(stuck) {
    stuck.moves.last() == Move.enter(segment)
      and can_retrace(stuck.moves[..stuck.moves.size - 1], part, target)
  }

  claim every limit: Loss {
    (succeeds and loses_at_most(result.steps, limit)) == reaches(part, target, limit)
  }

  var converted = best(part, target) catch dead_end { fail dead_end.by_way_of(:enter(segment)) }

  spec inner = converted.steps
  for edit step in converted.steps { step.place.insert(0, segment) }
  proof if replayed(part, inner) is some(made) {
    replay.moved_steps_change_the_part(segment, part, inner, converted.steps, made)
  }

  converted
}
