// Checks that what an import's problems cost doesn't depend on the size of the types that they
// name.

import coerce { Type, Value }
import sim
import ./support/builders { Holder, wide_record }

// The ways in which a type can be large.
type Bulk = fields | nested_fields | choices | levels | long_name

fn Bulk.of_size(self, size: Size) -> Type {
  match self {
    :fields => wide_record(size)
    :nested_fields => Type.with_fields([("inner", wide_record(size))])
    // These are empty, since trying any other choice may take a few bytes that are then freed.
    :choices => :one_of(List.filled(size, Type.one_of([])))
    :levels => {
      var deep = Type.int
      for _ in 0..size { deep = :list(deep) }
      Type.with_fields([("inner", deep)])
    }
    :long_name => Type.with_fields([("x".repeat(size), :int)])
  }
}

// A larger type and value that hold these. A list goes in a field, since a row type can't be one.
fn held_by(holder: Holder, take held: Type, take value: Value) -> (Type, Value) {
  (target, sent) = (holder.around_type(held), holder.around_value(value))
  if target is :list(_) { held_by(:field, target, sent) } else { (target, sent) }
}

// How many bytes an import asks for, if it rejects each of this many copies of a row.
fn bytes_to_reject(row_count: Size, row: Value, row_type: Type) -> Int {
  rows = Value.list(List.filled(row_count, row))
  sim.bytes_allocated(() => {
    expect coerce.import_rows(rows, row_type, :lossy).rejected.size == row_count
  })
}

test "a null costs little more where a record of 200 fields belongs than where one of one does" {
  holder = each(Holder.nothing, Holder.field)
  costs = [1, 200].map(size => {
    (row_type, row) = held_by(holder, wide_record(size), :null)
    rejected = coerce.import_rows(:list(List.filled(1_000, row)), row_type, :lossy).rejected
    expect rejected.all(one => one.problems.size == 1)
    bytes_to_reject(1_000, row, row_type)
  })

  expect costs[1] <= 2 * costs[0]
}

test "more problems cost no more if the type that belongs there is large" {
  set_time_limit(120s)
  (bulk, source) = (each(Bulk.all), each("null", "[[],[]]", "[1,2]"))
  _ = bytes_to_reject(1, :null, :int)  // A test's first measurement is 16 bytes over any later one.
  for outer in Holder.all {
    for inner in Holder.all {
      costs = [1, 200].map(size => {
        (held, value) = held_by(inner, bulk.of_size(size), coerce.from_json(source))
        (row_type, row) = held_by(outer, held, value)
        bytes_to_reject(4, row, row_type) - bytes_to_reject(2, row, row_type)
      })

      expect costs[1] == costs[0]
    }
  }
}
