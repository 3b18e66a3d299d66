// Finds the best route through the table for a single value.

import ./conversions { Conversion }
import ./grades
import ./steps { Converted, Step }
import ./values { Kind, Value }
import ./specs/digits { converts_a_float, is_read_from }
import ./specs/replay { leads }

type Route { source: Kind, target: Kind, conversions: List<Conversion> }

// A route only passes through the exact numbers. A float would round digits on their way to an
// integer, a bool would turn the word "no" into 0, and text would add nothing.
fn is_stopover(kind: Kind) -> Bool { kind is :int | :decimal }

const all_routes: List<Route> = find_routes()

// The build works these out, so that proofs can rely on them.
const routes_arrive: Bool =
  all_routes.all(route => route.conversions.last()?.target == route.target)

const routes_are_single: Bool = all_routes.all(route => {
  route.source is not :list | :record and route.conversions.all(is_single)
})

const routes_read_digits: Bool = all_routes.all(route => {
  route.target is not :int or route.source is not :text | :decimal or route.reads_digits()
})

const routes_only_start_from_floats: Bool = all_routes.all(route => {
  route.source is :float or route.conversions.all(conversion => conversion.source != :float)
})

const routes_avoid_floats: Bool = all_routes.all(route => {
  route.source is :float or route.target is :float or not route.conversions.any(involves_float)
})

fn Route.reads_digits(self) -> Bool {
  @conversions is [:text_to_int] | [:decimal_to_int] | [:text_to_decimal, :decimal_to_int]
}

fn is_single(conversion: Conversion) -> Bool { conversion is not :item_to_list | :list_to_item }

pub fn involves_float(conversion: Conversion) -> Bool {
  conversion.source == :float or conversion.target == :float
}

// Lists every route that visits no kind twice, shortest first.
fn find_routes() -> List<Route> {
  var routes = List<Route>()
  for conversion in Conversion.all {
    if conversion.source is some(source) and conversion.target is some(target) {
      routes.push(Route { source, target, conversions: [conversion] })
    }
  }

  var next = 0
  while next < routes.size {
    routes.append(routes[next].extensions())
    next += 1
  }

  routes
}

fn Route.extensions(self) -> List<Route> {
  if not is_stopover(@target) { return [] }
  Conversion.all.filter_map(next => {
    target = try next.target
    if next.source != @target or @conversions.any(made => made.source == target) { return none }
    Route { source: @source, target, conversions: @conversions + [next] }
  })
}

// Returns none if the value can't take this route.
fn Route.follow(self, value: Value) -> Converted? {
  claim if result is some(found) {
    found.steps.size == @conversions.size
      and every at, step in found.steps { step.conversion == @conversions[at] }
  }

  claim if result is some(found) {
    every step in found.steps {
      step.tolerance is none and step.conversion is not :missing_to_default
    }
  }

  claim if result is some(found) and @conversions.last()?.target is some(kind) {
    found.value.kind() == kind
  }

  claim if result is some(found) and @conversions.all(is_single) {
    leads(value, found.steps, found.value)
  }

  claim if result is some(found) and @reads_digits() {
    found.value is :int(int) and is_read_from(int, value)
  }

  var converted = Converted { value }
  for done, conversion in @conversions {
    invariant if done == 0 { identical(converted.value, value) }
    invariant if done == 1 {
      identical(@conversions[0].apply(value), some(converted.value))
    }

    invariant if done == 2 {
      @conversions[0].apply(value) is some(first)
        and identical(@conversions[1].apply(first), some(converted.value))
    }

    // Only the last step may lose something. Otherwise 0.5 would become 0, and from there false.
    if converted.grade() is :lossy { return none }

    after = try conversion.apply(copy converted.value)
    converted.steps.push(Step {
      conversion,
      grade: grades.judge(conversion, converted.value, after),
    })

    converted.value = after
  }

  converted
}

// Takes the route that has the best grade for this value, and of those the shortest.
pub fn best_route(value: Value, target: Kind) -> Converted? {
  claim if result is some(found) { found.value.kind() == target }
  claim if result is some(found) { leads(value, found.steps, found.value) }
  claim if result is some(found) {
    every step in found.steps {
      step.tolerance is none and step.conversion is not :missing_to_default
    }
  }

  claim if value.kind() == target { identical(result, some(Converted { value })) }

  claim if value is :list(_) | :record(_) and value.kind() != target { result is none }

  // No route in the table has a better grade for this value.
  claim every route in all_routes {
    if route.source == value.kind()
        and route.target == target
        and route.follow(value) returns some(other) {
      result is some(found) and found.grade().is_within(other.grade())
    }
  }

  claim if result?.value is some(:int(int)) { is_read_from(int, value) }
  claim if result is some(found) and converts_a_float(found.steps) { value is :float(_) }

  // A float only has a part in a route that starts or ends with one.
  claim if result is some(found) and value is not :float(_) and target is not :float {
    every step in found.steps { not involves_float(step.conversion) }
  }

  prove routes_arrive and routes_are_single and routes_avoid_floats
  prove routes_read_digits and routes_only_start_from_floats
  source = value.kind()
  if source == target { return Converted { value } }

  var best: Converted? = none
  for route in all_routes {
    // These keep the proof quick.
    invariant if best?.value is some(:int(int)) { is_read_from(int, value) }

    if route.source != source or route.target != target { continue }
    found = route.follow(value) else continue

    // These keep the proof quick.
    prove if found.value is :int(int) { is_read_from(int, value) }
    prove if converts_a_float(found.steps) { value is :float(_) }

    if found.grade() is :exact { return found }
    if best is some(earlier) and earlier.grade().is_within(found.grade()) { continue }
    best = found
  }

  best
}
