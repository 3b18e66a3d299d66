// Finds all of the problems in a value that was refused.
//
// The search stops at its first dead end. This retraces the moves that led there, which settle the
// way through each choice and each nest of lists, and searches the other items and fields that it
// passes. So the part that holds the dead end isn't searched again at each level.

import ./dead_ends { Move, can_retrace, unwrapped }
import ./grades { Grade }
import ./places { Segment }
import ./refusals { Reason, Refusal }
import ./search
import ./steps { Step, place_before }
import ./type_copies { TypeCopies }
import ./types { Type }
import ./values { Value }
import ./specs/tolerances { all_tolerated }

// `place` is where the value is in a larger one, and every problem's place begins with it.
pub fn find_all(
  value: Value,
  target: Type,
  tolerance: Grade,
  take place: List<Segment>,
  edit copies: TypeCopies,
) -> List<Refusal> {
  claim if result.is_empty() {
    search.best(value, target) returns found and all_tolerated(found.steps, tolerance)
  }

  var survey = Survey { place }
  survey.check(value, target, tolerance, edit copies)
  survey.problems
}

// The one problem of a list that may not be cut, whatever is in it.
pub fn of_whole_list(target: Type, take place: List<Segment>, edit copies: TypeCopies) -> Refusal {
  claim result.place == old place, result.reason is :no_route(:list, _)

  Refusal { place, reason: :no_route(:list, copies.share(target)) }
}

// The place that's being looked at, and the problems so far.
type Survey { place: List<Segment>, problems: List<Refusal> = [] }

fn Survey.report(edit self, inside: [Segment], take reason: Reason) {
  @problems.push(Refusal { place: @place + inside, reason })
}

// allow(may-not-terminate): each move goes into a part of the value or of the type.
fn Survey.check(edit self, value: Value, target: Type, tolerance: Grade, edit copies: TypeCopies) {
  claim @problems.size >= (old @problems).size
  claim if @problems.size == (old @problems).size {
    search.best(value, target) returns route and all_tolerated(route.steps, tolerance)
  }

  found = search.best(value, target) catch dead_end {
    @retrace(dead_end.moves, value, target, tolerance, edit copies)
    return
  }

  for step in worst_over(take found.steps, tolerance) {
    @report(step.place, :over_tolerance(step.conversion, step.grade))
  }
}

// For a value that has no route. `moves` lead from it to the dead end, and the first is listed
// last.
fn Survey.retrace(
  edit self,
  moves: [Move],
  value: Value,
  target: Type,
  tolerance: Grade,
  edit copies: TypeCopies,
) {
  proved require can_retrace(moves, value, target)
  claim @problems.size > (old @problems).size

  if target is :tolerating(own, inner) { return @retrace(moves, value, inner, own, edit copies) }
  if target is :defaulting(_, inner) {
    return @retrace(moves, value, inner, tolerance, edit copies)
  }

  move = moves.last() else return @report([], :no_route(value.kind(), copies.share(target)))
  later = moves[..moves.size - 1]
  match (move, value, target) {
    (:choose(index), _, :one_of(choices)) =>
      @retrace(later, value, choices[index], tolerance, edit copies.part(index))
    (:wrap, _, :list(item_type)) =>
      @retrace(later, value, item_type, tolerance, edit copies.part(0))
    (:unwrap(lists), _, _) => {
      // A cut isn't judged here, since the item that it leaves has no route.
      @place.grow_by(lists, :item(0))
      @retrace(later, first_item(value, lists), target, tolerance, edit copies)
      @place.truncate(@place.size - lists)
    }
    (:enter(:item(stuck)), :list(items), :list(item_type)) => for index, item in items {
      @place.push(:item(index))
      if index == stuck {
        @retrace(later, item, item_type, tolerance, edit copies.part(0))
      } else {
        @check(item, item_type, tolerance, edit copies.part(0))
      }

      _ = @place.pop()
    }
    (:enter(:field(stuck)), :record(fields), :record(field_types)) => {
      for name, field_type in field_types {
        invariant fields.has(stuck) or _rest.has(stuck) or @problems.size > (old @problems).size

        if not fields.has(name) and not field_type.allows_missing() {
          @report([:field(name)], refusals.for_missing(field_type))
        }
      }

      for name, field in fields {
        invariant _rest.has(stuck) or @problems.size > (old @problems).size

        position = field_types.position(name) else continue
        field_type = field_types.value_at(position)
        @place.push(:field(name))
        if name == stuck {
          @retrace(later, field, field_type, tolerance, edit copies.part(position))
        } else {
          @check(field, field_type, tolerance, edit copies.part(position))
        }

        _ = @place.pop()
      }
    }
    else => panic("the search only moves into parts that are there")
  }
}

// What's left once this many lists are each cut to their first item.
// allow(may-not-terminate): it takes off no more lists than the search did.
fn first_item(value: Value, lists: Size) -> read Value {
  claim identical(unwrapped(value, lists), some(result))

  if lists == 0 { return value }
  :list(items) = first_item(value, lists - 1) else panic("the search only takes off lists")
  items[0]
}

// For each place, the first of its worst steps that are over their tolerance. Their places are in
// the value as it was given. The search lists a place's steps together, and before those inside it.
fn worst_over(take steps: List<Step>, tolerance: Grade) -> List<Step> {
  claim result.is_empty() == all_tolerated(old steps, tolerance)

  // `around` has the steps that took off the lists around the current place. Looking through all
  // of the earlier steps for them would be quadratic.
  var worst = List<Step>(), around = List<Step>()
  for step in take steps {
    while around.last() is some(outer) and not outer.encloses(step.place) { _ = around.pop() }

    if not step.is_tolerated(tolerance) {
      over = Step { ..step, place: place_before(around, step.place) }
      if edit worst.last() is some(earlier) and earlier.place == over.place {
        if not over.grade.is_within(earlier.grade) { earlier = over }
      } else {
        worst.push(over)
      }
    }

    if step.conversion is :list_to_item { around.push(step) }
  }

  worst
}
