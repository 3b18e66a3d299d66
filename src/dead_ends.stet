// Where the search found no way on. It may try another way, so this isn't yet a refusal.
//
// A dead end may be met for every item of a list, as when null is tried against an optional
// record. So it holds no copy of a type, only the moves by which to find it.

import ./places { Segment }
import ./refusals { Reason, Refusal }
import ./types { Type, bare_of, may_be_missing }
import ./values { Kind, Value }

// One move of the search. Passing a tolerance or a default isn't one.
pub type Move =
  | enter(Segment)  // Into a part of the value, and that part's type.
  | unwrap(Size)    // Into the first item of this many lists, with the same type.
  | wrap            // Into a list's item type, with the same value.
  | choose(Size)    // Into the choice of type at this index, with the same value.

// The moves that led here are listed from the last to the first. `kind` is that of the value that's
// there, or none if the last move was into a field that's missing.
pub data DeadEnd { moves: List<Move> = [], kind: Kind? }

// The same dead end, as it's seen from before `move` was made.
pub fn DeadEnd.by_way_of(take self, take move: Move) -> DeadEnd {
  @moves.push(move)
  self
}

// How far the search got. Taking lists off doesn't count, since that works for any type.
pub fn DeadEnd.depth(self) -> Int { @moves.count(move => move is :enter(_)) }

// `target` is the type that the search began with.
pub fn DeadEnd.refusal(take self, target: Type) -> Refusal {
  wanted = type_after(@moves, target)
  reason: Reason = match @kind {
    some(kind) => :no_route(kind, Frozen.of(copy wanted.bare()))
    none => refusals.for_missing(wanted)
  }

  var place = List<Segment>()
  while @moves.pop() is some(move) {
    match take move {
      :enter(segment) => place.push(segment)
      :unwrap(lists) => place.grow_by(lists, :item(0))
      :wrap | :choose(_) => {}
    }
  }

  Refusal { place, reason }
}

// allow(deep-input): it only goes as deep as the search did.
fn type_after(moves: [Move], target: Type) -> read Type {
  from target
  decreases moves.size
  claim terminates

  move = moves.last() else return target
  later = moves[..moves.size - 1]
  match (move, target.bare()) {
    (:unwrap(_), _) => type_after(later, target)
    (:enter(:item(_)) | :wrap, :list(item_type)) => type_after(later, item_type)
    (:enter(:field(name)), :record(field_types)) if field_types.get(name) is some(field_type) =>
      type_after(later, field_type)
    (:choose(index), :one_of(choices)) => type_after(later, choices[index])
    else => panic("the search only moves into types that are there")
  }
}

// Whether these moves can be made on this value and type. They only enter a field that isn't there
// if it may not be missing.
pub spec fn can_retrace(moves: [Move], value: Value, target: Type) -> Bool {
  move = moves.last() else return true
  later = moves[..moves.size - 1]
  match (move, value, bare_of(target)) {
    (:choose(index), _, :one_of(choices)) =>
      index < choices.size and can_retrace(later, value, choices[index])
    (:wrap, _, :list(item_type)) => can_retrace(later, value, item_type)
    (:unwrap(lists), _, wanted) =>
      unwrapped(value, lists) is some(item) and can_retrace(later, item, wanted)
    (:enter(:item(index)), :list(items), :list(item_type)) =>
      index < items.size and can_retrace(later, items[index], item_type)
    (:enter(:field(name)), :record(fields), :record(field_types)) => {
      wanted = field_types.get(name) else return false
      field = fields.get(name) else return not may_be_missing(wanted)
      can_retrace(later, field, wanted)
    }
    else => false
  }
}

// What's left once this many lists are each cut to their first item, if there are that many.
pub spec fn unwrapped(value: Value, lists: Int) -> Value? {
  if lists <= 0 { return value }
  if unwrapped(value, lists - 1) is some(:list(items)) { items.first() } else { none }
}

proof fn moves_go_by_the_bare_type(moves: [Move], value: Value, target: Type) {
  about can_retrace(moves, value, target)
  claim can_retrace(moves, value, target) == can_retrace(moves, value, bare_of(target))
}
