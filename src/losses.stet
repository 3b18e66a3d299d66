// How much a conversion loses, which is finer than its grade. It decides between routes.

// From the smallest to the largest.
pub type Loss =
  | nothing   // It's exact.
  | spelling  // It's respelled.
  | precision
  | fraction
  | quantity  // A number was made a flag.
  | items
  | everything  // There's no route.

pub fn Loss.is_less_than(self, other: Loss) -> Bool { Int(self) < Int(other) }

pub spec fn Loss.is_within(self, limit: Loss) -> Bool { Int(self) <= Int(limit) }

pub fn larger(a: Loss, b: Loss) -> Loss {
  if a.is_less_than(b) { b } else { a }
}

pub fn smaller(a: Loss, b: Loss) -> Loss {
  if a.is_less_than(b) { a } else { b }
}
