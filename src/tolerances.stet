// Rule 3 in a proof's terms: which tolerance applies to each part of a value.

import ./types { Type }

// Whether there's a tolerance anywhere in the type.
pub spec fn has_tolerance(target: Type) -> Bool {
  match target {
    :tolerating(_, _) => true
    :list(item_type) => has_tolerance(item_type)
    :record(field_types) => any _, field_type in field_types { has_tolerance(field_type) }
    :one_of(choices) => any choice in choices { has_tolerance(choice) }
    else => false
  }
}
