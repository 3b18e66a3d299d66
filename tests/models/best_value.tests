// A slow model of which value comes out, even if something is lost. It follows README.md and
// NOTES.md, and only asks the package about single values, which numbers.tests covers.

import coerce { Grade, Refusal, Segment, Step, Type, Value }
import ./terms { allows_list, core_of, defaults_of, fault_if_missing, has_type }

pub type Lost = nothing | spelling | precision | fraction | quantity | items

// Its steps are those that aren't exact, and their places are in the value as it was given.
pub data Expected { value: Value, lost: Lost = :nothing, steps: List<Step> = [] }

fn Expected.losing(take self, lost: Lost) -> Expected {
  if Int(lost) > Int(@lost) { @lost = lost }
  self
}

// The same, for a part that's at this place in a larger value.
fn Expected.at(take self, place: [Segment]) -> Expected {
  for edit step in @steps { step.place = place + step.place }
  self
}

// A refusal for each step that's over its tolerance.
pub fn Expected.refusals(self, tolerance: Grade) -> List<Refusal> {
  over = @steps.filter(step => Int(step.grade) > Int(step.tolerance else tolerance))
  over.map(step => Refusal {
    place: step.place,
    reason: :over_tolerance(step.conversion, step.grade),
  })
}

// The first of those that lose least.
fn least(options: [Expected?]) -> Expected? {
  options.filter_map(option => option).min_by(option => Int(option.lost))
}

// What a conversion should give when any loss is allowed, or none if it should be refused.
// `is_list_wanted` says that a list was allowed here, or where the lists of one around this began.
// `own` is the last tolerance that was passed on the way into the type.
pub fn expected(
  value: Value,
  target: Type,
  own: Grade? = none,
  is_list_wanted: Bool = false,
) -> Expected? {
  if has_type(value, target) { return Expected { value } }
  match (value, target) {
    (_, :tolerating(tolerance, inner)) => expected(value, inner, tolerance, is_list_wanted)
    (_, :defaulting(_, inner)) => expected(value, inner, own, is_list_wanted)
    (_, :one_of(choices)) => least(
      choices.map(choice => expected(value, choice, own, is_list_wanted or allows_list(target)))
    )
    (:list(items), :list(item_type)) => {
      (place, core) = core_of(items)
      flat = (try expected_items(core, item_type, own)).at(place)
      least([expected_items(items, item_type, own), flat])
    }
    (_, :list(item_type)) => {
      item = try expected(value, item_type, own)
      Expected { ..item, value: :list([item.value]) }
    }
    (:list(items), _) => {
      if is_list_wanted and items.size > 1 { return none }
      first = (try expected(try items.first(), target, own, is_list_wanted)).at([:item(0)])
      if items.size == 1 { return first }
      cut = Step { conversion: :list_to_item, grade: :lossy, tolerance: own }
      Expected { value: first.value, lost: :items, steps: [cut] + first.steps }
    }
    (:record(fields), :record(types)) => expected_fields(fields, types, own)
    (:record(_), _) | (_, :record(_)) => none
    else => expected_single(value, target, own)
  }
}

fn expected_items(items: [Value], item_type: Type, own: Grade?) -> Expected? {
  var parts = List<Expected>()
  for index, item in items {
    part = try expected(item, item_type, own, is_list_wanted: items.size == 1)
    parts.push(part.at([:item(index)]))
  }

  Expected {
    value: :list(parts.map(part => part.value)),
    lost: parts.max_by(part => Int(part.lost))?.lost else :nothing,
    steps: parts.flat_map(part => part.steps),
  }
}

fn expected_fields(fields: Map<Text, Value>, types: Map<Text, Type>, own: Grade?) -> Expected? {
  if types.any((name, wanted) => not fields.has(name) and fault_if_missing(wanted) is not none) {
    return none
  }

  var results = copy fields, lost = Lost.nothing, steps = List<Step>()
  for name, field in fields {
    wanted = types.get(name) else continue
    part = (try expected(field, wanted, own)).losing(lost).at([:field(name)])
    steps.extend(part.steps)
    results[name] = part.value
    lost = part.lost
  }

  for name, wanted in types {
    if not fields.has(name) and defaults_of(wanted) is [default, ..] { results[name] = default }
  }

  Expected { value: :record(results), lost, steps }
}

fn expected_single(value: Value, target: Type, own: Grade?) -> Expected? {
  outcome = coerce.convert(value, target, :lossy) catch _ { return none }
  lost: Lost = match (outcome.grade(), target) {
    (:exact, _) => :nothing
    (:respelled, _) => :spelling
    (:lossy, :int) => :fraction
    (:lossy, :bool) => :quantity
    (:lossy, _) => :precision
  }

  inexact = outcome.steps.filter(step => step.grade is not :exact)
  Expected {
    value: outcome.value,
    lost,
    steps: inexact.map(step => Step { ..step, tolerance: own }),
  }
}
