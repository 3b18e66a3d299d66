// Checks that what an import's problems cost doesn't depend on the size of the types that they
// name.

import coerce { Type, Value }
import sim

// The ways in which a type can be large.
type Bulk = fields | nested_fields | choices | levels | long_name

fn Bulk.of_size(self, size: Size) -> Type {
  match self {
    :fields => Type.with_fields(List.filled_by(size, at => ("field {at}", Type.int)))
    :nested_fields => Type.with_fields([("inner", Bulk.fields.of_size(size))])
    // These are empty, since trying any other choice may take a few bytes that are then freed.
    :choices => :one_of(List.filled(size, Type.one_of([])))
    :levels => {
      var deep = Type.int
      for _ in 0..size { deep = :list(deep) }
      Type.with_fields([("inner", deep)])
    }
    :long_name => Type.with_fields([("x".repeat(size), :int)])
  }
}

// The ways in which a type can be inside another.
type Holder = nothing | field | items | wrapped | unwrapped | choice | tolerance | default

// A larger type and value, which hold these so that the value still meets the type.
fn Holder.around(self, take held: Type, take value: Value) -> (Type, Value) {
  match self {
    :nothing => (held, value)
    :field => (Type.with_fields([("a", held)]), Value.with_fields([("a", value)]))
    :items => Holder.field.around(:list(held), :list([value, value, value]))
    :wrapped => Holder.field.around(:list(held), value)
    :unwrapped => (held, :list([value]))
    :choice => (:one_of([:one_of([]), held]), value)
    :tolerance => (held.with_tolerance(:exact), value)
    :default => (held.with_default(:null), value)
  }
}

fn bytes_to_reject(row_count: Size, row: Value, row_type: Type) -> Int {
  rows = Value.list(List.filled(row_count, row))
  sim.bytes_allocated(() => {
    expect coerce.import_rows(rows, row_type, :lossy).rejected.size == row_count
  })
}

test "more problems cost no more if the type that belongs there is large" {
  set_time_limit(120s)
  (bulk, source) = (each(Bulk.all), each("null", "[[],[]]", "[1,2]"))
  _ = bytes_to_reject(1, :null, :int)  // A test's first measurement is 16 bytes over any later one.
  for outer in Holder.all {
    for inner in Holder.all {
      costs = [1, 200].map(size => {
        (held, value) = inner.around(bulk.of_size(size), coerce.from_json(source))
        (row_type, row) = outer.around(held, value)
        bytes_to_reject(4, row, row_type) - bytes_to_reject(2, row, row_type)
      })

      expect costs[1] == costs[0]
    }
  }
}
