// Works out what a conversion would lose, without making it.
//
// A list that only holds another list can be converted in two ways. Trying both doubles the work at
// each level where that happens, since both visit the same items. A forecast covers a list and all
// the lists inside it at once, so it visits each part of the value once for each part of the type.

import ./losses { Loss }
import ./routes
import ./types { Type }
import ./values { Value }

// What a value would lose on its way to some type, and what each of its items would lose on its way
// to that same type.
type Forecast { loss: Loss, items: List<Forecast> = [] }

// Whether a list of `item_type` is better reached by taking off the outer lists of this one.
pub fn favors_unnesting(list: Value, item_type: Type) -> Bool {
  as_items = forecast(list, item_type)
  (_, unnested) = as_lists(list, as_items)
  nested = worst(as_items.items)
  nested is :everything or unnested.is_less_than(nested)
}

// allow(deep-input): it only goes as deep as the value and the type that the caller has built.
fn forecast(value: Value, target: Type) -> Forecast {
  match target {
    :anything => uniform(value, :nothing)
    :list(item_type) => as_lists(value, forecast(value, item_type)).0
    :one_of(choices) => {
      var least = uniform(value, :everything)
      for choice in choices { least = better_of(least, forecast(value, choice)) }
      least
    }
    else => by_first_items(value, target)
  }
}

fn uniform(value: Value, loss: Loss) -> Forecast {
  :list(items) = value else return Forecast { loss }
  Forecast { loss, items: items.map(item => uniform(item, loss)) }
}

fn better_of(a: Forecast, b: Forecast) -> Forecast {
  var items = List<Forecast>()
  for index, item in a.items { items.push(better_of(item, b.items[index])) }
  Forecast { loss: losses.smaller(a.loss, b.loss), items }
}

// Turns the forecast for a type into the one for a list of that type. The second result is what
// would be lost if the value's outer lists were taken off.
fn as_lists(value: Value, as_items: Forecast) -> (Forecast, Loss) {
  :list(items) = value else return (Forecast { loss: as_items.loss }, as_items.loss)
  nested = worst(as_items.items)
  if items is [:list(_)] {
    (inner, unnested) = as_lists(items[0], as_items.items[0])
    return (Forecast { loss: losses.smaller(nested, unnested), items: [inner] }, unnested)
  }

  var parts = List<Forecast>()
  for index, item in items { parts.push(as_lists(item, as_items.items[index]).0) }
  (Forecast { loss: nested, items: parts }, nested)
}

fn worst(forecasts: [Forecast]) -> Loss {
  var loss = Loss.nothing
  for part in forecasts { loss = losses.larger(loss, part.loss) }
  loss
}

// The forecast for a record's type or a single value's, which a list reaches by its first item.
fn by_first_items(value: Value, target: Type) -> Forecast {
  :list(items) = value else return Forecast { loss: direct_loss(value, target) }
  var parts = List<Forecast>()
  for item in items { parts.push(by_first_items(item, target)) }

  first = parts.first()?.loss else Loss.everything
  Forecast { loss: if items.size > 1 { losses.larger(first, :items) } else { first }, items: parts }
}

fn direct_loss(value: Value, target: Type) -> Loss {
  if target.single_kind() is some(kind) {
    return routes.best_route(value, kind)?.loss() else Loss.everything
  }

  (:record(fields), :record(field_types)) = (value, target) else return :everything
  var loss = Loss.nothing
  for name, field_type in field_types {
    if fields.get(name) is some(field) {
      loss = losses.larger(loss, forecast(field, field_type).loss)
    } else if not field_type.allows_null() {
      return :everything
    }
  }

  loss
}
