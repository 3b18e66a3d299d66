// A default replaces nothing that was sent, and only a default adds a field. This says where the
// fields of a result come from.

import ../types { Type, default_of, has_type }
import ../values { Value }
import ./tolerances { keeps_tolerances }

// Whether everything that was sent is converted from what was sent, and each record gained just its
// missing fields' defaults. It goes by the two values and the type, so it doesn't trust what the
// steps say. It follows items and fields, through a choice that the result has and any lists that
// were taken off or put on.
pub spec fn fills_only_gaps(before: Value, target: Type, after: Value) -> Bool {
  match (before, target) {
    (_, :anything) => identical(before, after)
    (_, :tolerating(_, inner) | :defaulting(_, inner)) => fills_only_gaps(before, inner, after)
    (_, :one_of(choices)) => any choice in choices {
      has_type(after, choice) and fills_only_gaps(before, choice, after)
    }
    (:list(items), :list(item_type)) => (items.size == 1
        and fills_only_gaps(items[0], target, after))
      or (after is :list(made)
        and made.size == items.size
        and every at in 0..items.size { fills_only_gaps(items[at], item_type, made[at]) })
    (_, :list(item_type)) => after is :list([only]) and fills_only_gaps(before, item_type, only)
    (:list(items), _) => items.size > 0 and fills_only_gaps(items[0], target, after)
    (:record(fields), :record(field_types)) => after is :record(made)
      and (every name, field in fields {
        made.get(name) is some(converted)
          and if field_types.get(name) is some(wanted) {
            fills_only_gaps(field, wanted, converted)
          } else {
            identical(field, converted)
          }
      })
      and (every name, field_type in field_types {
        fields.has(name) or identical(made.get(name), default_of(field_type)?.value)
      })
      and every name, _ in made { fields.has(name) or field_types.has(name) }

    // A single value is what its best route gives.
    else => keeps_tolerances(before, target, :lossy, after)
  }
}

// Whether the type has a default anywhere in it.
pub spec fn names_default(target: Type) -> Bool {
  match target {
    :defaulting(_, _) => true
    :tolerating(_, inner) | :list(inner) => names_default(inner)
    :record(field_types) => any _, field_type in field_types { names_default(field_type) }
    :one_of(choices) => any choice in choices { names_default(choice) }
    else => false
  }
}
