// Works out what a conversion would lose, without making it.
//
// An outer list can be left on or taken off. Trying both ways doubles the work at each level that
// has one, since both visit the same items. A forecast covers a list and all the lists inside it at
// once, so it visits each part of the value once for each part of the type.

import ./losses { Loss }
import ./outer_lists { core_of }
import ./routes
import ./several_items { is_cut }
import ./types { Type }
import ./values { Value }
import ./specs/reach { all_reach, is_least, reaches }

// What a value would lose on its way to some type, and what each of its items would lose on its way
// to that same type. `is_cut` says that the value has several items, and that the type allows no
// list.
type Forecast { loss: Loss, is_cut: Bool = false, items: List<Forecast> = [] }

spec fn Forecast.is_right(self, value: Value, target: Type) -> Bool {
  is_least(@loss, value, target)
    and @is_cut == is_cut(value, target)
    and if value is :list(items) {
      @items.size == items.size
        and every at in 0..items.size { @items[at].is_right(items[at], target) }
    } else {
      @items.is_empty()
    }
}

// Whether a list should have its outer lists taken off, on its way to a list of `item_type`. It
// should if that loses less, or if either way has no route.
pub fn favors_core(list: Value, item_type: Type) -> Bool {
  proved require not is_cut(list, item_type)

  // The way that it favors is as good as any.
  claim if list is :list(items) {
    every limit: Loss {
      if reaches(list, :list(item_type), limit) {
        all_reach(if result { core_of(items) } else { items }, item_type, limit)
      }
    }
  }

  claim if list is :list(items) and all_reach(items, item_type, :nothing) { not result }

  as_items = forecast(list, item_type)
  nested = worst(as_items.items)
  least = as_lists(list, item_type, as_items).loss
  proof if list is :list(items) {
    if all_reach(items, item_type, :nothing) {
      reach.only_a_loss_needs_outer_lists(items, item_type, :nothing)
      reach.none_or_all(items, item_type, :nothing)
    }

    if reaches(list, :list(item_type), :everything) {
      reach.wider_limit_reaches(list, :list(item_type), :everything, :items)
    }

    prove every limit: Loss {
      if least.is_within(limit) and least.is_less_than(nested) {
        all_reach(core_of(items), item_type, limit)
      }
    } by {
      reach.none_or_all(items, item_type, least)
    }
  }

  least is :everything or least.is_less_than(nested)
}

// allow(deep-input): it only goes as deep as the value and the type that the caller has built.
fn forecast(value: Value, target: Type) -> Forecast {
  claim result.is_right(value, target)

  match target {
    :anything => uniform(value, :nothing)
    :tolerating(_, inner) | :defaulting(_, inner) => {
      found = forecast(value, inner)
      proof goes_by_inner_type(found, value, target)
      found
    }
    :list(item_type) => as_lists(value, item_type, forecast(value, item_type))
    :one_of(choices) => {
      var least = uniform(value, :everything)
      for at, choice in choices {
        next = forecast(value, choice)
        both = better_of(least, next)
        proof one_more_choice(both, least, next, value, choices, at)
        least = both
      }

      least
    }
    else => by_first_items(value, target)
  }
}

proof fn goes_by_inner_type(found: Forecast, value: Value, target: Type) {
  require target is :tolerating(_, inner) | :defaulting(_, inner) and found.is_right(value, inner)
  claim found.is_right(value, target)

  if value is :list(items) {
    prove every at in 0..items.size { found.items[at].is_right(items[at], target) } by {
      goes_by_inner_type(found.items[at], items[at], target)
    }
  }
}

fn uniform(value: Value, loss: Loss) -> Forecast {
  claim if loss is :nothing { result.is_right(value, :anything) }
  claim if loss is :everything { result.is_right(value, :one_of([])) }

  :list(items) = value else return Forecast { loss }
  var parts = List<Forecast>()
  for item in items { parts.push(uniform(item, loss)) }
  Forecast { loss, is_cut: loss is :everything and has_several_items(parts), items: parts }
}

// Whether a list has several items, given its items' forecasts for a type that allows no list.
// Asking the list itself would go through its outer lists again at each level.
fn has_several_items(parts: [Forecast]) -> Bool {
  if parts is [only] { only.is_cut } else { parts.size > 1 }
}

fn better_of(a: Forecast, b: Forecast) -> Forecast {
  claim result.is_better_of(a, b)

  var items = List<Forecast>()
  for index, item in a.items { items.push(better_of(item, b.items[index])) }
  Forecast { loss: chosen_loss(a, b), is_cut: a.is_cut and b.is_cut, items }
}

// A choice that cuts a list of several items doesn't count beside one that allows a list.
fn chosen_loss(a: Forecast, b: Forecast) -> Loss {
  if a.is_cut == b.is_cut { return losses.smaller(a.loss, b.loss) }
  if a.is_cut { b.loss } else { a.loss }
}

spec fn Forecast.is_better_of(self, a: Forecast, b: Forecast) -> Bool {
  @loss == chosen_loss(a, b)
    and @is_cut == (a.is_cut and b.is_cut)
    and @items.size == a.items.size <= b.items.size
    and every at in 0..@items.size { @items[at].is_better_of(a.items[at], b.items[at]) }
}

proof fn one_more_choice(
  both: Forecast,
  earlier: Forecast,
  next: Forecast,
  value: Value,
  choices: List<Type>,
  at: Int,
) {
  require 0 <= at < choices.size, both.is_better_of(earlier, next)
  require earlier.is_right(value, :one_of(choices[..at])), next.is_right(value, choices[at])
  claim both.is_right(value, :one_of(choices[..at + 1]))

  if value is :list(items) {
    prove every i in 0..items.size {
      both.items[i].is_right(items[i], :one_of(choices[..at + 1]))
    } by {
      one_more_choice(both.items[i], earlier.items[i], next.items[i], items[i], choices, at)
    }
  }
}

// Turns the forecast for `item_type` into the one for a list of that type.
fn as_lists(value: Value, item_type: Type, as_items: Forecast) -> Forecast {
  proved require as_items.is_right(value, item_type)
  claim result.is_right(value, :list(item_type))

  :list(items) = value else return Forecast { loss: as_items.loss }
  var parts = List<Forecast>()
  for index, item in items { parts.push(as_lists(item, item_type, as_items.items[index])) }

  nested = worst(as_items.items)
  loss = match items {
    [:list(_)] if as_items.is_cut or parts[0].loss is :everything => parts[0].loss
    [:list(_)] => losses.smaller(nested, parts[0].loss)
    else => nested
  }

  Forecast { loss, items: parts }
}

fn worst(forecasts: [Forecast]) -> Loss {
  claim every part in forecasts { part.loss.is_within(result) }
  claim result is :nothing or any part in forecasts { part.loss == result }

  var loss = Loss.nothing
  for part in forecasts { loss = losses.larger(loss, part.loss) }
  loss
}

// The forecast for a record's type or a single value's, which a list reaches by its first item.
fn by_first_items(value: Value, target: Type) -> Forecast {
  proved require target is not :anything
    | :list(_)
    | :one_of(_)
    | :tolerating(_, _)
    | :defaulting(_, _)
  claim result.is_right(value, target)

  :list(items) = value else return Forecast { loss: direct_loss(value, target) }
  var parts = List<Forecast>()
  for item in items { parts.push(by_first_items(item, target)) }

  first = parts.first()?.loss else Loss.everything
  loss = if items.size > 1 { losses.larger(first, :items) } else { first }
  Forecast { loss, is_cut: has_several_items(parts), items: parts }
}

fn direct_loss(value: Value, target: Type) -> Loss {
  proved require value is not :list(_)
  proved require target is not :anything
    | :list(_)
    | :one_of(_)
    | :tolerating(_, _)
    | :defaulting(_, _)
  claim is_least(result, value, target)

  if target.single_kind() is some(kind) {
    return routes.best_route(value, kind)?.loss() else Loss.everything
  }

  (:record(fields), :record(field_types)) = (value, target) else return :everything
  var loss = Loss.nothing
  for name, field_type in field_types {
    invariant every limit: Loss {
      limit is :everything
        or loss.is_within(limit) == every done, wanted in field_types {
          _rest.has(done)
            or if fields.get(done) is some(field) {
              reaches(field, wanted, limit)
            } else {
              types.may_be_missing(wanted)
            }
        }
    }

    if fields.get(name) is some(field) {
      loss = losses.larger(loss, forecast(field, field_type).loss)
    } else if not field_type.allows_missing() {
      return :everything
    }
  }

  loss
}
