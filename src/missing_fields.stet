// What the search does about the fields that a record's type names, and that weren't sent.

import ./dead_ends { DeadEnd }
import ./grades { Grade }
import ./losses { Loss }
import ./steps { Step, loses_at_most }
import ./types { Type, default_of, may_be_missing }
import ./values { Value }
import ./specs/replay { rebuilds }
import ./specs/results { are_called_for, is_dead_end }
import ./specs/tolerances { all_tolerated }

// Fails at the first field that's missing and may not be. Returns whether any needs its default.
pub fn check(fields: Map<Text, Value>, field_types: Map<Text, Type>) -> Bool fails DeadEnd {
  claim if fails DeadEnd(stuck) {
    is_dead_end(stuck.moves, :record(fields), :record(field_types))
  }

  claim if succeeds {
    every name, wanted in field_types { fields.has(name) or may_be_missing(wanted) }
  }

  claim if succeeds {
    result
      == any name, wanted in field_types { not fields.has(name) and default_of(wanted) is not none }
  }

  var needs_defaults = false
  for name, field_type in field_types {
    invariant needs_defaults == any done, wanted in field_types {
      not _rest.has(done) and not fields.has(done) and default_of(wanted) is not none
    }

    invariant every done, wanted in field_types {
      _rest.has(done) or fields.has(done) or may_be_missing(wanted)
    }

    if fields.has(name) { continue }
    if not field_type.allows_missing() {
      fail DeadEnd { moves: [:enter(:field(name))], kind: none }
    }

    if field_type.default() is not none { needs_defaults = true }
  }

  needs_defaults
}

// Adds each missing field that has a default, and its step, in the type's order.
pub fn add_defaults(
  field_types: Map<Text, Type>,
  edit fields: Map<Text, Value>,
  edit made: List<Step>,
) {
  claim every name, sent in old fields { identical(fields.get(name), some(sent)) }
  claim every name, _ in fields { (old fields).has(name) or field_types.has(name) }
  claim every name, field_type in field_types {
    (old fields).has(name) or identical(fields.get(name), default_of(field_type)?.value)
  }

  claim every original: Value {
    if rebuilds(original, old made, :record(old fields)) {
      rebuilds(original, made, :record(fields))
    }
  }

  claim every sent: Value {
    if are_called_for(sent, :record(field_types), old made) {
      are_called_for(sent, :record(field_types), made)
    }
  }

  claim every outside: Grade {
    all_tolerated(made, outside) == all_tolerated(old made, outside)
  }

  claim every limit: Loss { loses_at_most(made, limit) == loses_at_most(old made, limit) }

  for name, field_type in field_types {
    invariant every done, wanted in field_types {
      (old fields).has(done)
        or if _rest.has(done) {
          not fields.has(done)
        } else {
          identical(fields.get(done), default_of(wanted)?.value)
        }
    }

    invariant every original: Value {
      if rebuilds(original, old made, :record(old fields)) {
        rebuilds(original, made, :record(fields))
      }
    }

    default = field_type.default() else continue
    if fields.has(name) { continue }

    fields[name] = default.value
    made.push(Step {
      place: [:field(name)],
      conversion: :missing_to_default,
      grade: :exact,
      tolerance: field_type.own_tolerance(),
      default,
    })
  }
}
