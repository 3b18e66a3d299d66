// The types that a caller can ask for.

import ./grades { Grade }
import ./values { Kind, Value }
import ./specs/defaults { names_default }
import ./specs/tolerances { names_tolerance }

pub type Type =
  | anything
  | null
  | bool
  | int
  | float
  | decimal
  | text
  | list(Type)
  | record(Map<Text, Type>)          // Fields that aren't named here are kept as they are.
  | one_of(List<Type>)               // The one that loses least is chosen, and of those the first.
  | tolerating(Grade, Type)          // The same type, with a tolerance of its own.
  | defaulting(Frozen<Value>, Type)  // The same type, with a value for a field that's missing.

pub fn Type.with_fields(take fields: List<(Text, Type)>) -> Type { :record(Map.of_pairs(fields)) }

// As a field's type, this also lets the field be missing.
pub fn Type.or_null(take self) -> Type { :one_of([self, :null]) }

// The steps that serve this type are judged by this tolerance, and not by the call's or by one
// further out. It changes neither the route that's taken, nor which values have the type.
pub fn Type.with_tolerance(take self, tolerance: Grade) -> Type { :tolerating(tolerance, self) }

// As a field's type, this adds the field to a record that lacks it, holding this value. The value
// isn't converted, so if it doesn't have the field's type, such a record is refused.
pub fn Type.with_default(take self, take value: Value) -> Type {
  :defaulting(Frozen.of(value), self)
}

// The default of a field that has this type. It's the outermost, or else the first choice's.
internal fn Type.default(self) -> Frozen<Value>? {
  claim identical(result, default_of(self))
  claim if result is not none { names_default(self) }

  match self {
    :defaulting(value, _) => value
    :tolerating(_, inner) => inner.default()
    :one_of(choices) => {
      for choice in choices {
        if choice.default() is some(value) { return value }
      }

      none
    }
    :anything | :null | :bool | :int | :float | :decimal | :text | :list(_) | :record(_) => none
  }
}

pub spec fn default_of(field_type: Type) -> Frozen<Value>? {
  match field_type {
    :defaulting(value, _) => value
    :tolerating(_, inner) => default_of(inner)
    :one_of(choices) =>
      default_of(choices[try choices.find_where(choice => default_of(choice) is not none)])
    else => none
  }
}

// The innermost tolerance that's around all of this type.
internal fn Type.own_tolerance(self) -> Grade? {
  claim if result is some(own) { names_tolerance(self, own) }

  match self {
    :tolerating(tolerance, inner) => inner.own_tolerance() else tolerance
    :defaulting(_, inner) => inner.own_tolerance()
    else => none
  }
}

// The same type, without the tolerances and defaults around it.
internal fn Type.bare(self) -> read Type {
  claim identical(result, bare_of(self))

  if self is :tolerating(_, inner) | :defaulting(_, inner) { inner.bare() } else { self }
}

pub spec fn bare_of(target: Type) -> Type {
  claim result is not :tolerating(_, _) | :defaulting(_, _)

  if target is :tolerating(_, inner) | :defaulting(_, inner) { bare_of(inner) } else { target }
}

// The kind of value that this asks for, if it's a single value's type with nothing around it.
internal fn Type.single_kind(self) -> Kind? {
  match self {
    :null => :null
    :bool => :bool
    :int => :int
    :float => :float
    :decimal => :decimal
    :text => :text
    :anything | :list(_) | :record(_) | :one_of(_) | :tolerating(_, _) | :defaulting(_, _) => none
  }
}

pub fn Type.allows_null(self) -> Bool {
  claim result == has_type(:null, self)

  match self {
    :anything | :null => true
    :one_of(choices) => choices.any(choice => choice.allows_null())
    :tolerating(_, inner) | :defaulting(_, inner) => inner.allows_null()
    :bool | :int | :float | :decimal | :text | :list(_) | :record(_) => false
  }
}

pub fn Type.allows_list(self) -> Bool {
  claim result == has_type(:list([]), self)

  match self {
    :anything | :list(_) => true
    :one_of(choices) => choices.any(choice => choice.allows_list())
    :tolerating(_, inner) | :defaulting(_, inner) => inner.allows_list()
    :null | :bool | :int | :float | :decimal | :text | :record(_) => false
  }
}

// Whether a record may be sent without a field of this type.
internal fn Type.allows_missing(self) -> Bool {
  claim result == may_be_missing(self)

  if @default() is some(default) { @includes(default.value) } else { @allows_null() }
}

pub spec fn may_be_missing(field_type: Type) -> Bool {
  has_type(default_of(field_type)?.value else Value.null, field_type)
}

fn Type.includes(self, value: Value) -> Bool {
  claim result == has_type(value, self)

  match self {
    :anything => true
    :null | :bool | :int | :float | :decimal | :text => @single_kind() == value.kind()
    :list(item_type) => value is :list(items) and items.all(item => item_type.includes(item))
    :record(field_types) => value is :record(fields) and field_types.all((name, field_type) => {
      if fields.get(name) is some(field) { return field_type.includes(field) }
      field_type.allows_null() and field_type.default() is none
    })
    :one_of(choices) => choices.any(choice => choice.includes(value))
    :tolerating(_, inner) | :defaulting(_, inner) => inner.includes(value)
  }
}

// A record that lacks a field with a default doesn't have the type until that's added.
pub spec fn has_type(value: Value, target: Type) -> Bool {
  match target {
    :anything => true
    :null => value is :null
    :bool => value is :bool(_)
    :int => value is :int(_)
    :float => value is :float(_)
    :decimal => value is :decimal(_)
    :text => value is :text(_)
    :list(item_type) => value is :list(items) and every item in items { has_type(item, item_type) }
    :record(field_types) => value is :record(fields) and every name, field_type in field_types {
      has_type(fields.get(name) else Value.null, field_type)
        and (fields.has(name) or default_of(field_type) is none)
    }
    :one_of(choices) => any choice in choices { has_type(value, choice) }
    :tolerating(_, inner) | :defaulting(_, inner) => has_type(value, inner)
  }
}

pub Type is Shown {
  fn text(self) -> Text { @describe() }
}

fn Type.describe(self) -> Text {
  match self {
    :anything => "anything"
    :null => "null"
    :bool => "bool"
    :int => "int"
    :float => "float"
    :decimal => "decimal"
    :text => "text"
    :list(item) => "list of {item.describe()}"
    :record(_) => "record"
    :one_of(choices) => "one of ({choices.map(choice => choice.describe()).join(", ")})"
    :tolerating(_, inner) | :defaulting(_, inner) => inner.describe()
  }
}
