// Loosely typed values, as they arrive from other systems.

import decimal { Unbounded }

pub type Value =
  | null
  | bool(Bool)
  | int(Int)
  | float(F64)
  | decimal(Unbounded)  // An exact number of any size.
  | text(Text)
  | list(List<Value>)
  | record(Map<Text, Value>)

pub type Kind = null | bool | int | float | decimal | text | list | record

pub fn Value.with_fields(take fields: List<(Text, Value)>) -> Value {
  :record(Map.of_pairs(fields))
}

pub fn Value.kind(self) -> Kind {
  match self {
    :null => :null
    :bool(_) => :bool
    :int(_) => :int
    :float(_) => :float
    :decimal(_) => :decimal
    :text(_) => :text
    :list(_) => :list
    :record(_) => :record
  }
}
