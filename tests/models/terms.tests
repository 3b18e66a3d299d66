// The terms that the slow models share. They're written from the rules, and call none of the
// package's own versions.

import coerce { Reason, Segment, Type, Value }

pub fn has_type(value: Value, target: Type) -> Bool {
  match target {
    :anything => true
    :tolerating(_, inner) | :defaulting(_, inner) => has_type(value, inner)
    :one_of(choices) => choices.any(choice => has_type(value, choice))
    :list(item_type) => value is :list(items) and items.all(item => has_type(item, item_type))
    :record(types) => value is :record(fields) and types.all((name, wanted) => {
      if fields.get(name) is some(field) {
        has_type(field, wanted)
      } else {
        has_type(:null, wanted) and defaults_of(wanted).is_empty()
      }
    })
    else => value.kind().name == "{target}"
  }
}

pub fn allows_list(target: Type) -> Bool {
  if target is :tolerating(_, inner) | :defaulting(_, inner) { return allows_list(inner) }
  target is :list(_) | :anything or (target is :one_of(choices) and choices.any(allows_list))
}

// Every default that a field of this type is given, from the outside in. The first one counts.
pub fn defaults_of(target: Type) -> List<Value> {
  match target {
    :defaulting(default, inner) => [copy default.value] + defaults_of(inner)
    :tolerating(_, inner) => defaults_of(inner)
    :one_of(choices) => choices.flat_map(defaults_of)
    else => []
  }
}

// Why a record that lacks a field of this type is refused, if it is.
pub fn fault_if_missing(wanted: Type) -> Reason? {
  match defaults_of(wanted) {
    [] if not has_type(:null, wanted) => :missing_field
    [default, ..] if not has_type(default, wanted) => :wrong_default
    else => none
  }
}

pub fn bare(target: Type) -> Type {
  if target is :tolerating(_, inner) | :defaulting(_, inner) { bare(inner) } else { target }
}

// The list that's left once every outer list that only holds a list is taken off, and its place.
pub fn core_of(items: [Value]) -> (List<Segment>, List<Value>) {
  var place = List<Segment>(), core = copy items
  while core is [:list(inner)] {
    place.push(:item(0))
    core = copy inner
  }

  (place, core)
}

// Whether this is a list of two or more items, inside any number of lists of one.
pub fn has_several_items(value: Value) -> Bool {
  value is :list(items) and (items.size > 1 or items.any(has_several_items))
}
