// If some route loses nothing, one that does is never taken. This says which types a value can
// reach, and at what loss.

import ../grades { Grade }
import ../losses { Loss }
import ../outer_lists { core_of }
import ../routes
import ../several_items { is_cut }
import ../steps { loses_at_most }
import ../types { Type, has_type, may_be_missing }
import ../values { Kind, Value }

// Whether there's some way to convert the value that loses no more than `limit`. It tries every
// choice of type, and takes off any number of outer lists, but cuts no list of several items where
// the type allows a list, and only leaves an outer list on if there's a way without it. It pays no
// heed to the type's tolerances.
pub spec fn reaches(value: Value, target: Type, limit: Loss) -> Bool {
  match target {
    :anything => true
    :tolerating(_, inner) | :defaulting(_, inner) => reaches(value, inner, limit)
    :one_of(choices) => any choice in choices {
      reaches(value, choice, limit) and (is_cut(value, target) or not is_cut(value, choice))
    }
    :list(item_type) => if value is :list(items) {
      (not cuts_only_item(items, item_type)
          and (items is not [:list(_)] or reaches(items[0], target, :items))
          and every item in items { reaches(item, item_type, limit) })
        or (items is [:list(_)] and reaches(items[0], target, limit))
    } else {
      reaches(value, item_type, limit)
    }
    _ if value is :list(items) => items.size > 0
      and (items.size == 1 or Loss.items.is_within(limit))
      and reaches(items[0], target, limit)
    :record(field_types) => value is :record(fields) and every name, field_type in field_types {
      if fields.get(name) is some(field) {
        reaches(field, field_type, limit)
      } else {
        may_be_missing(field_type)
      }
    }
    else => target.single_kind() is some(kind) and has_route(value, kind, limit)
  }
}

// Whether this is an outer list around several items, which would be cut if they stood for one.
pub spec fn cuts_only_item(items: [Value], item_type: Type) -> Bool {
  items.size == 1 and is_cut(items[0], item_type)
}

// For a single value, this goes by `best_route`, which claims to be as good as any in the table.
pub spec fn has_route(value: Value, kind: Kind, limit: Loss) -> Bool {
  opaque
  value.kind() == kind
    or (routes.best_route(value, kind) is some(found) and loses_at_most(found.steps, limit))
}

// The largest loss that a tolerance allows.
pub spec fn most_lost(tolerance: Grade) -> Loss {
  match tolerance {
    :exact => :nothing
    :respelled => :spelling
    :lossy => :items
  }
}

// Whether this is just what the best way loses, or else `everything` and there's no way.
pub spec fn is_least(loss: Loss, value: Value, target: Type) -> Bool {
  every limit: Loss {
    limit is :everything or loss.is_within(limit) == reaches(value, target, limit)
  }
}

// Whether a list can be converted item by item.
pub spec fn all_reach(items: [Value], target: Type, limit: Loss) -> Bool {
  not cuts_only_item(items, target) and every item in items { reaches(item, target, limit) }
}

pub proof fn wider_limit_reaches(value: Value, target: Type, limit: Loss, wider: Loss) {
  require limit.is_within(wider) or wider is :items, reaches(value, target, limit)
  claim reaches(value, target, wider)

  if target is :tolerating(_, inner) | :defaulting(_, inner) {
    wider_limit_reaches(value, inner, limit, wider)
  }

  if value is :record(fields) and target is :record(field_types) {
    prove every name, field_type in field_types {
      if fields.get(name) is some(field) { reaches(field, field_type, wider) }
    } by {
      if fields.get(name) is some(field) { wider_limit_reaches(field, field_type, limit, wider) }
    }
  }

  if target is :one_of(choices) {
    prove every choice in choices {
      if reaches(value, choice, limit) { reaches(value, choice, wider) }
    } by {
      wider_limit_reaches(value, choice, limit, wider)
    }
  } else if value is :list(items) {
    if items.size > 0 and reaches(items[0], target, limit) {
      wider_limit_reaches(items[0], target, limit, wider)
    }

    if target is :list(item_type) and all_reach(items, item_type, limit) {
      prove every item in items { reaches(item, item_type, wider) } by {
        wider_limit_reaches(item, item_type, limit, wider)
      }
    }
  } else if target is :list(item_type) {
    wider_limit_reaches(value, item_type, limit, wider)
  }
}

// A cut is always lossy. So ruling it out where the type allows a list never rules out a route that
// loses nothing.
pub proof fn a_cut_loses_items(value: Value, target: Type, limit: Loss) {
  claim if is_cut(value, target) and reaches(value, target, limit) { Loss.items.is_within(limit) }

  if target is :one_of(choices) {
    prove every choice in choices {
      if is_cut(value, choice) and reaches(value, choice, limit) { Loss.items.is_within(limit) }
    } by {
      a_cut_loses_items(value, choice, limit)
    }
  } else if target is :tolerating(_, inner) | :defaulting(_, inner) {
    a_cut_loses_items(value, inner, limit)
  } else if value is :list([only]) {
    a_cut_loses_items(only, target, limit)
  }
}

pub proof fn own_type_is_reached(value: Value, target: Type) {
  require has_type(value, target)
  claim reaches(value, target, :nothing)

  if value is :record(fields) and target is :record(field_types) {
    prove every name, field_type in field_types {
      if fields.get(name) is some(field) { reaches(field, field_type, :nothing) }
    } by {
      if fields.get(name) is some(field) { own_type_is_reached(field, field_type) }
    }
  } else if value is :list(items) and target is :list(item_type) {
    prove every item in items { reaches(item, item_type, :nothing) } by {
      own_type_is_reached(item, item_type)
    }

    if items is [only] { wrapping_whole_adds_nothing(only, item_type, :nothing) }
  } else if target is :tolerating(_, inner) | :defaulting(_, inner) {
    own_type_is_reached(value, inner)
  } else if target is :one_of(choices) {
    prove every choice in choices {
      if has_type(value, choice) {
        reaches(value, choice, :nothing) and not is_cut(value, choice)
      }
    } by {
      own_type_is_reached(value, choice)
      a_cut_loses_items(value, choice, :nothing)
    }
  }
}

// A list of one item reaches whatever that item does, so unwrapping it sooner never helps.
pub proof fn list_of_one_reaches(list: Value, item: Value, target: Type, limit: Loss) {
  require list is :list([only]) and identical(only, item), reaches(item, target, limit)
  claim reaches(list, target, limit)
}

// Taking off some of the outer lists is never better than taking off none or all of them.
pub proof fn none_or_all(items: List<Value>, item_type: Type, limit: Loss) {
  claim reaches(:list(items), :list(item_type), limit)
    == (all_reach(core_of(items), item_type, limit)
      or (all_reach(items, item_type, limit) and all_reach(core_of(items), item_type, :items)))

  if items is [:list(inner)] {
    none_or_all(inner, item_type, limit)
    none_or_all(inner, item_type, :items)
    if inner is [only] and reaches(only, item_type, limit) {
      list_of_one_reaches(items[0], only, item_type, limit)
    }
  }
}

// Without loss, a list can also be wrapped whole. That reaches nothing new, since each of its items
// can be wrapped instead.
pub proof fn wrapping_whole_adds_nothing(value: Value, item_type: Type, limit: Loss) {
  require limit.is_within(:spelling), reaches(value, item_type, limit)
  claim if value is :list(items) {
    every item in items { reaches(item, item_type, limit) }
  }

  claim reaches(value, :list(item_type), limit)

  if value is :list(items) {
    if item_type is :one_of(choices) {
      prove every choice in choices {
        if reaches(value, choice, limit) {
          every item in items { reaches(item, item_type, limit) }
        }
      } by {
        wrapping_whole_adds_nothing(value, choice, limit)
        prove every item in items { reaches(item, item_type, limit) } by {
          a_cut_loses_items(item, choice, limit)
        }
      }
    } else if item_type is :tolerating(_, inner_type) | :defaulting(_, inner_type) {
      wrapping_whole_adds_nothing(value, inner_type, limit)
    } else if item_type is :list(inner_type) {
      if all_reach(items, inner_type, limit) {
        prove every item in items { reaches(item, item_type, limit) } by {
          wrapping_whole_adds_nothing(item, inner_type, limit)
        }
      }
    }

    if items is [only] { wrapping_whole_adds_nothing(only, item_type, limit) }
  }
}

// A way that only outer lists give is always lossy. So ruling it out never rules out a route that
// loses nothing.
pub proof fn only_a_loss_needs_outer_lists(items: List<Value>, item_type: Type, limit: Loss) {
  require limit.is_within(:spelling), all_reach(items, item_type, limit)
  claim all_reach(core_of(items), item_type, limit)

  if items is [:list(inner)] {
    wrapping_whole_adds_nothing(items[0], item_type, limit)
    if all_reach(inner, item_type, limit) { only_a_loss_needs_outer_lists(inner, item_type, limit) }
  }
}

pub proof fn own_type_is_not_cut(value: Value, target: Type) {
  claim if has_type(value, target) {
    reaches(value, target, :nothing) and not is_cut(value, target)
  }

  if has_type(value, target) { own_type_is_reached(value, target) }
}

// The search only has to try a list with all of its outer lists on, and with all of them off. If
// the first way loses nothing, the second is sure to have a route.
pub proof fn two_ways_are_enough(items: List<Value>, item_type: Type) {
  require items is [:list(_)]
  claim every limit: Loss {
    reaches(:list(items), :list(item_type), limit)
      == (all_reach(core_of(items), item_type, limit)
        or (all_reach(items, item_type, limit) and all_reach(core_of(items), item_type, :items)))
  } by {
    none_or_all(items, item_type, limit)
  }

  claim if has_type(items[0], item_type) { all_reach(items, item_type, :nothing) }
  claim if all_reach(items, item_type, :nothing) {
    all_reach(core_of(items), item_type, :nothing) and all_reach(core_of(items), item_type, :items)
  }

  own_type_is_not_cut(items[0], item_type)
  if all_reach(items, item_type, :nothing) {
    only_a_loss_needs_outer_lists(items, item_type, :nothing)
    prove every item in core_of(items) { reaches(item, item_type, :items) } by {
      wider_limit_reaches(item, item_type, :nothing, :items)
    }
  }
}
