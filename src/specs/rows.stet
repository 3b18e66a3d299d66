// Every row of an import is reported once. This says which rows a value has, and where they are.

import ../outer_lists { core_of }
import ../places { Segment }
import ../values { Value }

pub spec fn row_count(value: Value) -> Int {
  if value is :list(items) { core_of(items).size } else { 1 }
}

// Returns none unless this is the place of a row.
pub spec fn row_at(value: Value, place: [Segment]) -> Value? {
  :list(items) = value else return if place.size == 0 { some(value) } else { none }
  is_among_rows = place.size == outer_lists.count_of(items) + 1
    and every at in 0..place.size - 1 { place[at] is :item(0) }
  if is_among_rows and place.last() is some(:item(index)) {
    core_of(items).get(index)
  } else {
    none
  }
}

// How many rows were sent before the one at this place.
pub spec fn row_index(place: [Segment]) -> Int {
  if place.last() is some(:item(index)) { index } else { 0 }
}
