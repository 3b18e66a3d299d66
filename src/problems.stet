// Finds all of the problems in a value that was refused.
//
// The search stops at its first dead end. This retraces the moves that led there, which settle the
// way through each choice and each nest of lists, and searches the other items and fields that it
// passes. So the part that holds the dead end isn't searched again at each level.

import ./dead_ends { Move, can_retrace, unwrapped }
import ./grades { Grade }
import ./places { Segment }
import ./refusals { Reason, Refusal }
import ./search
import ./steps { Step, place_before }
import ./type_copies { Part, TypeCopies, TypeId, row_type_id }
import ./types { Type, may_be_missing }
import ./values { Value }
import ./specs/tolerances { all_tolerated }

// Finds the problems of one import's rows, which all have the same type. It holds the place that's
// being looked at, and that row's problems so far.
pub type Survey { copies: TypeCopies, place: List<Segment> = [], problems: List<Refusal> = [] }

pub fn Survey.new() -> Survey { Survey { copies: TypeCopies.new() } }

// `place` is where the row is in the whole value, and every problem's place begins with it.
pub fn Survey.find_all(
  edit self,
  row: Value,
  row_type: Type,
  tolerance: Grade,
  place: [Segment],
) -> List<Refusal> {
  claim if result.is_empty() {
    search.best(row, row_type) returns found and all_tolerated(found.steps, tolerance)
  }

  @place.clear()
  @place.extend(place)
  @check(row, Wanted { target: row_type, id: row_type_id, tolerance })
  replace(edit @problems, [])
}

// The one problem of a row that's a list and may not be cut, whatever is in it.
pub fn Survey.refuse_list(edit self, row_type: Type, take place: List<Segment>) -> Refusal {
  claim result.place == old place, result.reason is :no_route(:list, _)

  Refusal { place, reason: :no_route(:list, @copies.share(row_type_id, row_type)) }
}

// The part of the row type that belongs at some place, and the tolerance that applies outside it.
type Wanted { target: read Type, id: TypeId, tolerance: Grade }

// What's wanted of a part of `outer`, given that part's type.
fn Survey.inside(edit self, outer: Wanted, part: Part, target: Type) -> Wanted {
  from target
  claim identical(result.target, target), @problems.size == (old @problems).size

  Wanted {
    target,
    id: @copies.id_of(outer.id, part),
    tolerance: outer.target.own_tolerance() else outer.tolerance,
  }
}

fn Survey.report(edit self, inside: [Segment], take reason: Reason) {
  @problems.push(Refusal { place: @place + inside, reason })
}

// allow(may-not-terminate): each move goes into a part of the value or of the type.
fn Survey.check(edit self, value: Value, wanted: Wanted) {
  claim @problems.size >= (old @problems).size
  claim if @problems.size == (old @problems).size {
    search.best(value, wanted.target) returns route and all_tolerated(route.steps, wanted.tolerance)
  }

  found = search.best(value, wanted.target) catch dead_end {
    @retrace(dead_end.moves, value, wanted)
    return
  }

  for step in worst_over(take found.steps, wanted.tolerance) {
    @report(step.place, :over_tolerance(step.conversion, step.grade))
  }
}

// For a value that has no route. `moves` lead from it to the dead end, and the first is listed
// last.
fn Survey.retrace(edit self, moves: [Move], value: Value, wanted: Wanted) {
  proved require can_retrace(moves, value, wanted.target)
  claim @problems.size > (old @problems).size

  move = moves.last() else {
    shared = @copies.share(wanted.id, wanted.target)
    return @report([], :no_route(value.kind(), shared))
  }

  later = moves[..moves.size - 1]
  match (move, value, wanted.target.bare()) {
    (:choose(index), _, :one_of(choices)) =>
      @retrace(later, value, @inside(wanted, :choice(index), choices[index]))
    (:wrap, _, :list(item_type)) => @retrace(later, value, @inside(wanted, :items, item_type))
    (:unwrap(lists), _, _) => {
      // A cut isn't judged here, since the item that it leaves has no route.
      @place.grow_by(lists, :item(0))
      @retrace(later, first_item(value, lists), wanted)
      @place.truncate(@place.size - lists)
    }
    (:enter(stuck), :list(items), :list(item_type)) => {
      each_item = @inside(wanted, :items, item_type)
      for index, item in items {
        invariant stuck is :item(at) and (index <= at or @problems.size > (old @problems).size)

        @visit(:item(index), item, each_item, stuck, later)
      }
    }
    (:enter(stuck), :record(fields), :record(field_types)) => {
      @report_missing(fields, field_types)
      for name, field in fields {
        invariant stuck is :field(at) and (_rest.has(at) or @problems.size > (old @problems).size)

        position = field_types.position(name) else continue
        its_own = @inside(wanted, :field(position), field_types.value_at(position))
        @visit(:field(name), field, its_own, stuck, later)
      }
    }
    else => panic("the search only moves into parts that are there")
  }
}

// Looks at an item or a field. If it's the one where the search got `stuck`, then `moves` lead on
// from it to the dead end.
fn Survey.visit(
  edit self,
  take segment: Segment,
  part: Value,
  wanted: Wanted,
  stuck: Segment,
  moves: [Move],
) {
  proved require if segment == stuck { can_retrace(moves, part, wanted.target) }
  claim @problems.size >= (old @problems).size
  claim if segment == stuck { @problems.size > (old @problems).size }

  is_stuck = segment == stuck
  @place.push(segment)
  if is_stuck { @retrace(moves, part, wanted) } else { @check(part, wanted) }
  _ = @place.pop()
}

fn Survey.report_missing(edit self, fields: Map<Text, Value>, field_types: Map<Text, Type>) {
  claim @problems.size >= (old @problems).size
  claim every name, field_type in field_types {
    fields.has(name) or may_be_missing(field_type) or @problems.size > (old @problems).size
  }

  for name, field_type in field_types {
    if not fields.has(name) and not field_type.allows_missing() {
      @report([:field(name)], refusals.for_missing(field_type))
    }
  }
}

// What's left once this many lists are each cut to their first item.
// allow(may-not-terminate): it takes off no more lists than the search did.
fn first_item(value: Value, lists: Size) -> read Value {
  claim identical(unwrapped(value, lists), some(result))

  if lists == 0 { return value }
  :list(items) = first_item(value, lists - 1) else panic("the search only takes off lists")
  items[0]
}

// For each place, the first of its worst steps that are over their tolerance. Their places are in
// the value as it was given. The search lists a place's steps together, and before those inside it.
fn worst_over(take steps: List<Step>, tolerance: Grade) -> List<Step> {
  claim result.is_empty() == all_tolerated(old steps, tolerance)

  // `around` has the steps that took off the lists around the current place. Looking through all
  // of the earlier steps for them would be quadratic.
  var worst = List<Step>(), around = List<Step>()
  for step in take steps {
    while around.last() is some(outer) and not outer.encloses(step.place) { _ = around.pop() }

    if not step.is_tolerated(tolerance) {
      over = Step { ..step, place: place_before(around, step.place) }
      if edit worst.last() is some(earlier) and earlier.place == over.place {
        if not over.grade.is_within(earlier.grade) { earlier = over }
      } else {
        worst.push(over)
      }
    }

    if step.conversion is :list_to_item { around.push(step) }
  }

  worst
}
