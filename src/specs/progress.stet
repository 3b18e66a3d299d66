// What holds partway through the search: inside a choice, once some lists have been taken off, or
// once some of the items or fields have been converted.

import ../dead_ends { Move, can_retrace, unwrapped }
import ../losses { Loss }
import ../places { Segment }
import ../several_items { is_cut, item_count }
import ../steps { Step, loses_at_most }
import ../types { Type, has_type }
import ../values { Value }
import ./reach { reaches }
import ./replay { is_rebuilt, leads, part_of, rebuilds, replayed, with_part }
import ./results { are_called_for, is_faithful, is_unbeaten }

// Whether `needs_list` is true if the value has several items and this choice allows a list. It may
// also be true because another choice allows one.
pub spec fn knows_need_of_list(value: Value, choice: Type, needs_list: Bool) -> Bool {
  if item_count(value) > 1 { needs_list or is_cut(value, choice) } else { not needs_list }
}

// The same as `is_good`, for steps that begin with those that were `made` to take lists off.
pub spec fn is_good_after(
  made: [Step],
  value: Value,
  target: Type,
  steps: [Step],
  after: Value,
) -> Bool {
  made.size <= steps.size
    and identical(steps[..made.size], made)
    and is_faithful(value, target, steps[made.size..], after)
    and are_called_for(value, target, steps[made.size..])
    and every whole: Value {
      if leads(whole, made, value) { rebuilds(whole, steps, after) }
    }
}

// Whether the moves can be made on any value that leaves this one, once `lists` are taken off it.
pub spec fn can_retrace_from_outside(
  moves: [Move],
  lists: Int,
  value: Value,
  target: Type,
) -> Bool {
  every whole: Value {
    if identical(unwrapped(whole, lists), some(value)) { can_retrace(moves, whole, target) }
  }
}

// The same as `is_best`, for a part of a value, if the steps' places are as the whole sees them.
pub spec fn is_best_at(
  segment: Segment,
  part: Value,
  target: Type,
  steps: [Step],
  after: Value,
) -> Bool {
  is_faithful(part, target, steps, after)
    and are_called_for(part, target, steps)
    and is_unbeaten(part, target, steps)
    and every whole: Value {
      if identical(part_of(whole, segment), some(part)) {
        replayed(whole, steps) is some(changed)
          and part_of(changed, segment) is some(made)
          and is_rebuilt(made, after)
          and identical(changed, with_part(whole, segment, made))
      }
    }
}

// Whether `done` has the best result for each of the first items, and `steps` are what gave them.
pub spec fn has_best_items(items: [Value], item_type: Type, steps: [Step], done: [Value]) -> Bool {
  done.size <= items.size
    and (every at in 0..done.size { is_faithful(items[at], item_type, steps, done[at]) })
    and are_called_for(:list(items), :list(item_type), steps)
    and (steps.is_empty() or any at in 0..done.size { not has_type(items[at], item_type) })
    and (every limit: Loss {
      loses_at_most(steps, limit)
        == every at in 0..done.size { reaches(items[at], item_type, limit) }
    })
    and replayed(:list(items), steps) is some(:list(now))
    and now.size == items.size
    and every at in 0..now.size {
      if at < done.size { is_rebuilt(now[at], done[at]) } else { identical(now[at], items[at]) }
    }
}

// The same for a record's first fields. One that the type doesn't name is kept as it is.
pub spec fn has_best_fields(
  fields: Map<Text, Value>,
  field_types: Map<Text, Type>,
  steps: [Step],
  done: Map<Text, Value>,
) -> Bool {
  done.size <= fields.size
    and (every name, after in done {
      fields.get(name) is some(field)
        and if field_types.get(name) is some(wanted) {
          is_faithful(field, wanted, steps, after)
        } else {
          identical(field, after)
        }
    })
    and are_called_for(:record(fields), :record(field_types), steps)
    and (steps.is_empty() or not has_type(:record(fields), :record(field_types)))
    and (every limit: Loss {
      loses_at_most(steps, limit) == every name, wanted in field_types {
        if done.has(name) and fields.get(name) is some(field) { reaches(field, wanted, limit) }
      }
    })
    and (every at in 0..done.size { done.key_at(at) == fields.key_at(at) })
    and replayed(:record(fields), steps) is some(:record(now))
    and now.size == fields.size
    and every at in 0..now.size {
      now.key_at(at) == fields.key_at(at)
        and if at < done.size {
          is_rebuilt(now.value_at(at), done.value_at(at))
        } else {
          identical(now.value_at(at), fields.value_at(at))
        }
    }
}
