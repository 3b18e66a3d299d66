// A problem names the type that belongs at its place, and may outlive the caller's. So an import
// copies each part of its row type once at most, and all the problems that name it share that copy.

import ./types { Type }

// The copies that have been made of one type and of its parts. It mustn't be used for another type.
pub type TypeCopies { whole: Frozen<Type>?, parts: Map<Int, TypeCopies> }

pub fn TypeCopies.new() -> TypeCopies { TypeCopies { whole: none, parts: Map() } }

// The shared copy of the type itself, without the tolerances and defaults around it.
pub fn TypeCopies.share(edit self, target: Type) -> Frozen<Type> {
  shared = @whole else Frozen.of(copy target.bare())
  @whole = shared
  shared
}

// The copies for the field or the choice at this position, or at 0 for a list's item type.
pub fn TypeCopies.part(edit self, position: Int) -> edit TypeCopies {
  @parts.get_or_insert(position, TypeCopies.new())
}
