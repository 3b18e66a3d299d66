// Where the search found no way on. It may try another way, so this isn't yet a refusal.

import ./places { Segment }
import ./refusals { Reason, Refusal }

// One move of the search into a value.
pub type Move =
  | enter(Segment)
  | unwrap(Size)  // It took off this many lists, and went on with the first item.

// The moves that led here are listed from the last to the first.
pub data DeadEnd { moves: List<Move> = [], reason: Reason }

// The same dead end, as it's seen from before `move` was made.
pub fn DeadEnd.by_way_of(take self, take move: Move) -> DeadEnd {
  @moves.push(move)
  self
}

// How far the search got. Taking lists off doesn't count, since that works for any type.
pub fn DeadEnd.depth(self) -> Int { @moves.count(move => move is :enter(_)) }

pub fn DeadEnd.refusal(self) -> Refusal {
  var place = List<Segment>()
  for move in reverse @moves {
    match move {
      :enter(segment) => place.push(segment)
      :unwrap(lists) => place.grow_by(lists, :item(0))
    }
  }

  Refusal { place, reason: @reason }
}
