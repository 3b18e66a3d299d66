// The types that a caller can ask for.

pub type Type =
  | anything
  | null
  | bool
  | int
  | float
  | decimal
  | text
  | list(Type)
  | one_of(List<Type>)  // The one with the best grade is chosen, and of those the first.

pub fn Type.or_null(take self) -> Type { :one_of([self, :null]) }

pub Type is Shown {
  fn text(self) -> Text { @describe() }
}

fn Type.describe(self) -> Text {
  match self {
    :anything => "anything"
    :null => "null"
    :bool => "bool"
    :int => "int"
    :float => "float"
    :decimal => "decimal"
    :text => "text"
    :list(item) => "list of {item.describe()}"
    :one_of(choices) => "one of ({choices.map(choice => choice.describe()).join(", ")})"
  }
}
