// A problem names the type that belongs at its place, and may outlive the caller's. So an import
// copies each part of its row type once at most, and all the problems that name it share that copy.

import ./types { Type }

// Stands for the row type or a type inside it, without the tolerances and defaults around that.
pub type TypeId = Size

pub const row_type_id: TypeId = 0

// How a type is directly inside another. A field or a choice goes by its position.
pub type Part = items | field(Size) | choice(Size)

// The copies that have been made of one row type and its parts. It mustn't be used for another row
// type. A part is listed by the type that it's in and its position there, and its id is one more
// than its own position in `parts`.
pub type TypeCopies { whole: Frozen<Type>?, parts: Map<(TypeId, Size), Frozen<Type>?> }

pub fn TypeCopies.new() -> TypeCopies { TypeCopies { whole: none, parts: Map() } }

pub fn TypeCopies.id_of(edit self, outer: TypeId, part: Part) -> TypeId {
  // A type only has parts of one sort, so their positions tell them apart.
  key = (outer, if part is :field(at) | :choice(at) { at } else { 0 })
  if @parts.position(key) is some(known) { return known + 1 }

  @parts[key] = none
  @parts.size
}

// The shared copy of the type that has this id, without the tolerances and defaults around it.
pub fn TypeCopies.share(edit self, id: TypeId, target: Type) -> Frozen<Type> {
  edit made = if id == row_type_id { @whole } else { @parts.value_at(id - 1) }
  if made is some(earlier) { return earlier }

  shared = Frozen.of(copy target.bare())
  made = shared
  shared
}
