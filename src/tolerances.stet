// Rule 3 in a proof's terms: which tolerance applies to each part of a value.

import ./grades { Grade }
import ./steps { Step }
import ./types { Type }

// Whether the type has this tolerance anywhere in it.
pub spec fn names_tolerance(target: Type, own: Grade) -> Bool {
  match target {
    :tolerating(tolerance, inner) => tolerance == own or names_tolerance(inner, own)
    :list(item_type) => names_tolerance(item_type, own)
    :record(field_types) => any _, field_type in field_types { names_tolerance(field_type, own) }
    :one_of(choices) => any choice in choices { names_tolerance(choice, own) }
    else => false
  }
}

pub spec fn has_tolerance(target: Type) -> Bool {
  any own: Grade { names_tolerance(target, own) }
}

pub spec fn carries(steps: [Step], own: Grade) -> Bool {
  any step in steps { step.tolerance == own }
}
