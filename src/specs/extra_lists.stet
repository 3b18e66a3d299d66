// Extra outer lists never give a list a route that it lacks without them. This says which values
// differ only by those.

import ../several_items { item_count }
import ../types { Type }
import ../values { Value }
import ./reach { reaches }

// Whether `sent` is `plain` with any number of extra lists around any of its lists, at any depth.
pub spec fn has_extra_lists(sent: Value, plain: Value) -> Bool {
  match (sent, plain) {
    (:list(items), :list(own)) => (items.size == 1 and has_extra_lists(items[0], plain))
      or (items.size == own.size
        and every at in 0..own.size { has_extra_lists(items[at], own[at]) })
    (:record(fields), :record(own)) => (every name, _ in own { fields.has(name) })
      and every name, field in fields {
        own.get(name) is some(part) and has_extra_lists(field, part)
      }
    else => identical(sent, plain)
  }
}

proof fn has_as_many_items(sent: Value, plain: Value) {
  require has_extra_lists(sent, plain)
  claim item_count(sent) == item_count(plain), sent.kind() == plain.kind()

  if sent is :list([only]) {
    if has_extra_lists(only, plain) { has_as_many_items(only, plain) }
    if plain is :list([own]) and has_extra_lists(only, own) { has_as_many_items(only, own) }
  }
}

pub proof fn reaches_the_same_types(sent: Value, plain: Value, target: Type) {
  require has_extra_lists(sent, plain)
  claim reaches(sent, target, :items) == reaches(plain, target, :items)

  has_as_many_items(sent, plain)
  match (sent, plain, target) {
    (_, _, :tolerating(_, inner) | :defaulting(_, inner)) =>
      reaches_the_same_types(sent, plain, inner)
    (_, _, :one_of(choices)) => {
      prove every choice in choices {
        reaches(sent, choice, :items) == reaches(plain, choice, :items)
      } by {
        reaches_the_same_types(sent, plain, choice)
      }
    }
    (:list([only]), _, _) if has_extra_lists(only, plain) =>
      reaches_the_same_types(only, plain, target)
    (:list(items), :list(own), _) => {
      if items.size > 0 { reaches_the_same_types(items[0], own[0], target) }

      if target is :list(item_type) {
        prove every at in 0..own.size {
          reaches(items[at], item_type, :items) == reaches(own[at], item_type, :items)
        } by {
          reaches_the_same_types(items[at], own[at], item_type)
        }
      }
    }
    (_, _, :list(item_type)) => reaches_the_same_types(sent, plain, item_type)
    (:record(fields), :record(own), :record(field_types)) => {
      prove every name, field_type in field_types {
        if fields.get(name) is some(field) and own.get(name) is some(part) {
          reaches(field, field_type, :items) == reaches(part, field_type, :items)
        }
      } by {
        if fields.get(name) is some(field) and own.get(name) is some(part) {
          reaches_the_same_types(field, part, field_type)
        }
      }
    }
    else => {}
  }
}
