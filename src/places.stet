// Places inside a value.

// A place is a list of these, from the outside in. The whole value's place is empty.
pub type Segment = item(Size) | field(Text)

// Such as "lines[2].price".
pub fn spell(place: [Segment]) -> Text {
  var text = ""
  for segment in place {
    match segment {
      :item(index) => text.add("[{index}]")
      :field(name) => text.add(if text.is_empty() { name } else { ".{name}" })
    }
  }

  text
}

// Puts a place such as "lines[2].price: " in front of a message, unless it's the whole value.
pub fn locate(place: [Segment], message: Str) -> Text {
  if place.is_empty() { message } else { "{spell(place)}: {message}" }
}
