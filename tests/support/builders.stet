// Builds the large and nested types that both the tests and test/large.stet use. It isn't a .tests
// file, since a script can't import one.

import coerce { Type, Value }

// A record whose fields are named "field 0", "field 1" and so on.
pub fn wide_record(field_count: Size, field_type: Type = :int) -> Type {
  Type.with_fields(List.filled_by(field_count, at => ("field {at}", copy field_type)))
}

// The ways in which a type can be inside another.
pub type Holder = nothing | field | items | wrapped | unwrapped | choice | tolerance | default

pub fn Holder.around_type(self, take held: Type) -> Type {
  match self {
    :nothing | :unwrapped => held
    :field => Type.with_fields([("a", held)])
    :items | :wrapped => :list(held)
    :choice => :one_of([:one_of([]), held])
    :tolerance => held.with_tolerance(:exact)
    :default => held.with_default(:null)
  }
}

// Holds a value so that it still meets the type that's held in the same way.
pub fn Holder.around_value(self, take held: Value) -> Value {
  match self {
    :nothing | :wrapped | :choice | :tolerance | :default => held
    :field => Value.with_fields([("a", held)])
    :items => :list([held, held, held])
    :unwrapped => :list([held])
  }
}
