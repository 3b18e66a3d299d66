// The types that a caller can ask for.

pub type Type = anything | null | bool | int | float | decimal | text | list(Type)

pub Type is Shown {
  fn text(self) -> Text { @describe() }
}

fn Type.describe(self) -> Text {
  match self {
    :anything => "anything"
    :null => "null"
    :bool => "bool"
    :int => "int"
    :float => "float"
    :decimal => "decimal"
    :text => "text"
    :list(item) => "list of {item.describe()}"
  }
}
