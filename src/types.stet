// The types that a caller can ask for.

import ./grades { Grade }
import ./values { Kind, Value }

pub type Type =
  | anything
  | null
  | bool
  | int
  | float
  | decimal
  | text
  | list(Type)
  | record(Map<Text, Type>)  // Fields that aren't named here are kept as they are.
  | one_of(List<Type>)       // The one that loses least is chosen, and of those the first.
  | tolerating(Grade, Type)  // The same type, with a tolerance of its own.

pub fn Type.with_fields(take fields: List<(Text, Type)>) -> Type { :record(Map.of_pairs(fields)) }

// As a field's type, this also lets the field be missing.
pub fn Type.or_null(take self) -> Type { :one_of([self, :null]) }

// The steps that serve this type are judged by this tolerance, and not by the call's or by one
// further out. It changes neither the route that's taken, nor which values have the type.
pub fn Type.with_tolerance(take self, tolerance: Grade) -> Type { :tolerating(tolerance, self) }

// The kind of value that this asks for, if it's a single value's type with nothing around it.
internal fn Type.single_kind(self) -> Kind? {
  match self {
    :null => :null
    :bool => :bool
    :int => :int
    :float => :float
    :decimal => :decimal
    :text => :text
    :anything | :list(_) | :record(_) | :one_of(_) | :tolerating(_, _) => none
  }
}

pub fn Type.allows_null(self) -> Bool {
  claim result == has_type(:null, self)

  match self {
    :anything | :null => true
    :one_of(choices) => choices.any(choice => choice.allows_null())
    :tolerating(_, inner) => inner.allows_null()
    :bool | :int | :float | :decimal | :text | :list(_) | :record(_) => false
  }
}

pub fn Type.allows_list(self) -> Bool {
  claim result == has_type(:list([]), self)

  match self {
    :anything | :list(_) => true
    :one_of(choices) => choices.any(choice => choice.allows_list())
    :tolerating(_, inner) => inner.allows_list()
    :null | :bool | :int | :float | :decimal | :text | :record(_) => false
  }
}

pub spec fn has_type(value: Value, target: Type) -> Bool {
  match target {
    :anything => true
    :null => value is :null
    :bool => value is :bool(_)
    :int => value is :int(_)
    :float => value is :float(_)
    :decimal => value is :decimal(_)
    :text => value is :text(_)
    :list(item_type) => value is :list(items) and every item in items { has_type(item, item_type) }
    :record(field_types) => value is :record(fields) and every name, field_type in field_types {
      has_type(fields.get(name) else Value.null, field_type)
    }
    :one_of(choices) => any choice in choices { has_type(value, choice) }
    :tolerating(_, inner) => has_type(value, inner)
  }
}

pub Type is Shown {
  fn text(self) -> Text { @describe() }
}

fn Type.describe(self) -> Text {
  match self {
    :anything => "anything"
    :null => "null"
    :bool => "bool"
    :int => "int"
    :float => "float"
    :decimal => "decimal"
    :text => "text"
    :list(item) => "list of {item.describe()}"
    :record(_) => "record"
    :one_of(choices) => "one of ({choices.map(choice => choice.describe()).join(", ")})"
    :tolerating(_, inner) => inner.describe()
  }
}
