// Lists that only hold a list: when they're taken off, and that they cost no items.

import coerce { Grade, Type, Value, convert, from_json }
import ./support/convert_checks { check_rules }
import ./support/generators { Fields, Sample, Shape, small_types }
import ./support/helpers { ints, result_of, rows_with }

fn table_type() -> Type { :list(:list(:int)) }

test "an extra list around a list is taken off, if that saves its items" {
  original = Value.list([:list([ints([1, 2])])])
  outcome = convert(original, :list(:text), :exact)
  expect outcome.value == Value.list([:text("1"), :text("2")])
  expect outcome.reverse() == original
  expect convert(original, :list(:list(:int)), :exact).value == Value.list([ints([1, 2])])
}

test "taking off an outer list may give an exact result of another shape" {
  sent = "[[1,null,3]]"
  target = Type.list(Type.list(:int).or_null())
  expect result_of(sent, target, :exact) == "[[1],null,[3]] (exact)"
  expect convert(from_json(sent), target, :exact).reverse() == from_json(sent)
  expect result_of("[[1,null,3],[4,5,6]]", target, each(Grade.all))
    == "refused: [0][1]: this null can't be converted to int"
}

test "if something has to be lost, items are kept where they can be" {
  expect convert(:list([:list([:float(1.5), :float(2.5)])]), :list(:int), :lossy).value
    == ints([1, 2])
}

test "an extra list around my rows doesn't cost me any of them" {
  rows = Type.list(Type.with_fields([("kg", :int)]))
  fault = "[500].kg: this text can't be converted to int"
  expect result_of(rows_with(`"n/a"`), rows) == "refused: {fault}"
  expect result_of("[{rows_with(`"n/a"`)}]", rows) == "refused: [0]{fault}"
  expect result_of("[[{rows_with(`"n/a"`)}]]", rows) == "refused: [0][0]{fault}"

  sent = rows_with("[2,3]")
  expect result_of(each(sent, "[{sent}]", "[[{sent}]]"), rows) == "{rows_with("2")} (lossy)"
}

test "a list inside lists of one has each item converted, or is refused at its fault" {
  expect result_of(`[[{"id":1},{"id":"x"},{"id":3}]]`, :list(Type.with_fields([("id", :int)])))
    == "refused: [0][1].id: this text can't be converted to int"
  expect result_of("[[1,2,3,[4,5]]]", :list(:int)) == "[1,2,3,4] (lossy)"
  expect result_of("[[[1,2],[3,4]]]", :list(:int)) == "[1,3] (lossy)"
  expect result_of(`{"tags":[[1,"x"]]}`, Type.with_fields([("tags", :list(:int))]))
    == "refused: tags[0][1]: this text can't be converted to int"
}

test "only the worst kind of loss counts, and not how often it occurs" {
  expect result_of("[[[1,2],[3,[4,5]]]]", :list(:list(:int))) == "[[1,3]] (lossy)"
}

test "a bad cell doesn't turn a table inside an extra list into its first column" {
  rows = List.filled_by(1_000, at => if at == 500 { `[7,"n/a",9]` } else { "[7,8,9]" })
  sent = "[{rows.join(",")}]"
  fault = "[500][1]: this text can't be converted to int"
  expect result_of(sent, table_type()) == "refused: {fault}"
  expect result_of("[{sent}]", table_type()) == "refused: [0]{fault}"
}

test "a table with no route is refused at its fault, whatever lists are around it" {
  expect result_of(`[[[1,2],[3,"x"]]]`, table_type())
    == "refused: [0][1][1]: this text can't be converted to int"
  expect result_of(`[[1,2,[3,"x"]]]`, table_type())
    == "refused: [0][2][1]: this text can't be converted to int"
  expect result_of(`{"t":[[[[1,2],[3,"x"]]]]}`, Type.with_fields([("t", table_type().or_null())]))
    == "refused: t[0][0][1][1]: this text can't be converted to int"
}

test "a list that has a route without its outer lists takes the best, with or without them" {
  expect result_of("[[[1,2],[3,4.5]]]", table_type()) == "[[1,2],[3,4]] (lossy)"
  expect result_of("[[[1,2],[3,[4,5]]]]", table_type()) == "[[1,3]] (lossy)"
  expect result_of(`[[[1,"x"],[2,"y"]]]`, :list(:int)) == "[1,2] (lossy)"
}

test "a choice that only had a route by the outer lists gives way to one that has its own" {
  sent = each(`[[1,2],[3,"x"]]`, `[[[1,2],[3,"x"]]]`)
  expect result_of(sent, :one_of([table_type(), :list(:int)])) == "[1,3] (lossy)"
}

test "a list in a list follows the rules, whichever of its items have routes" {
  set_time_limit(120s)
  items = [`1`, `"01"`, `0.5`, `"x"`, `[]`, `[1,2]`, `[1,"x"]`, `[[1,"x"]]`, `[[0.5,1]]`]
  types = small_types()
  for first in items {
    for second in items {
      for source in ["[[{first},{second}]]", "[[[{first},{second}]]]"] {
        for item_type in types { check_rules(from_json(source), :list(item_type)) }
      }
    }
  }
}

// These are the values for which the package goes by a forecast, and doesn't try both ways.
test "a list in a list follows the rules, if it holds another" (
  first: Sample,
  rest: List<Sample>,
  shape: Shape,
) {
  inner = Sample.boxed(:list([first] + rest))
  for held in [inner, :record(Fields { a: [inner], b: rest })] {
    for items in [copy [held][..], [held] + rest, rest + [held]] {
      check_rules(Sample.boxed(:list(items)).value(), :list(shape.target()))
    }
  }
}

test "a list follows the rules at any depth, whichever choices and lists of one are around it" {
  set_time_limit(120s)
  sent = each(`[1,"x"]`, `[null,1]`, `[1,[2,3]]`, `[0.5,"01"]`, `[[1,"x"],[[2,3]]]`, `[[[1]],[]]`)
  for around in ["_", "[_]", "[[_]]", "[_,1]", "[[[_],1]]", `[[{"a":_},{"a":[[1]]}]]`] {
    value = from_json(around.replace("_", sent))
    for inner in small_types() {
      for target in [inner, Type.with_fields([("a", inner)])] {
        check_rules(value, :one_of([:one_of([:int, :null]), target]))
        check_rules(value, :list(target))
        check_rules(value, :list(:one_of([:list(target), :int])))
      }
    }
  }
}

test "a record in a list in a list follows the rules" {
  fields = [`{}`, `{"a":[[1,2]]}`, `{"a":[["01","x"]],"b":0.5}`, `{"a":[[0.5]],"b":[[1]]}`, `1`]
  record = Shape.record(each(Shape.int, :list(:int), :list(:list(:bool))), each(Shape.int, :float))
  target = each(record, :list(record), :either(record, :list(record)), :either(:int, record))
  for first in fields {
    for second in fields {
      check_rules(from_json("[[{first},{second}]]"), :list(target.target()))
    }
  }
}
