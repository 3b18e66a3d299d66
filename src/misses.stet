// Picks the choice that a value is refused by, when it has a route to none.
//
// That depends on all of the choices, however they're nested. So the search only keeps what each
// one met, and no fields are counted for a value that turns out to have a route.

import ./dead_ends { DeadEnd, can_retrace }
import ./types { Type }
import ./values { Value }

// Why a value has no route to a choice.
pub type Miss =
  | stuck(DeadEnd)
  // It has choices of its own. These got into the value, at each index.
  | among(List<(Size, Miss)>)

pub spec fn Miss.can_retrace(self, value: Value, choice: Type) -> Bool {
  match (self, choice) {
    (_, :tolerating(_, inner) | :defaulting(_, inner)) => @can_retrace(value, inner)
    (:stuck(dead_end), _) => can_retrace(dead_end.moves, value, choice)
    (:among(misses), :one_of(choices)) => every (index, miss) in misses {
      index < choices.size and miss.can_retrace(value, choices[index])
    }
    else => false
  }
}

// Whether it got into the value. If not, it says nothing of what's wrong there.
pub fn Miss.got_inside(self) -> Bool {
  match self {
    :stuck(dead_end) => dead_end.depth() > 0
    :among(misses) => not misses.is_empty()
  }
}

// The dead end that says the most about what's wrong with the value. A record choice is passed over
// if another names more of the fields that were sent. Of the rest, it's the first that got
// furthest.
pub fn Miss.closest(take self, value: Value, target: Type) -> DeadEnd? {
  proved require @can_retrace(value, target)
  claim if result is some(stuck) { can_retrace(stuck.moves, value, target) }

  @furthest(value, target, most_named(value, target))
}

// `needed` is how many of the fields a record choice has to name.
// allow(deep-input): it only goes as deep as the search did.
fn Miss.furthest(take self, value: Value, choice: Type, needed: Int) -> DeadEnd? {
  proved require @can_retrace(value, choice)
  claim if result is some(stuck) { can_retrace(stuck.moves, value, choice) }

  if choice is :tolerating(_, inner) | :defaulting(_, inner) {
    return @furthest(value, inner, needed)
  }

  match take self {
    :stuck(dead_end) => {
      if choice is :record(_) and most_named(value, choice) < needed { return none }
      dead_end
    }
    :among(misses) => {
      :one_of(choices) = choice else panic("the search only tries choices that are there")
      var furthest: DeadEnd? = none
      for (index, miss) in take misses {
        dead_end = miss.furthest(value, choices[index], needed) else continue
        if dead_end.depth() > (furthest?.depth() else 0) {
          furthest = dead_end.by_way_of(:choose(index))
        }
      }

      furthest
    }
  }
}

// The most fields of a record that any one record choice names. A list gives it its first item.
// allow(deep-input): it only goes as deep as the search did.
fn most_named(value: Value, target: Type) -> Int {
  match (value, target) {
    (:list([first, ..]), _) => most_named(first, target)
    (_, :tolerating(_, inner) | :defaulting(_, inner)) => most_named(value, inner)
    (_, :one_of(choices)) => {
      var most = 0
      for choice in choices { most = max(most, most_named(value, choice)) }
      most
    }

    // Either may be far larger than the other, so this goes through the smaller.
    (:record(fields), :record(field_types)) => if fields.size < field_types.size {
      fields.count((name, _) => field_types.has(name))
    } else {
      field_types.count((name, _) => fields.has(name))
    }
    else => 0
  }
}
