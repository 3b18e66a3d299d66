// Lists that only hold a list: when they're taken off, and that they cost no items.

import coerce { Type, Value, convert }
import ./support/helpers { ints, result_of, rows_with }

fn table_type() -> Type { :list(:list(:int)) }

test "an extra list around a list is taken off, if that saves its items" {
  original = Value.list([:list([ints([1, 2])])])
  outcome = convert(original, :list(:text), :exact)
  expect outcome.value == Value.list([:text("1"), :text("2")])
  expect outcome.reverse() == original
  expect convert(original, :list(:list(:int)), :exact).value == Value.list([ints([1, 2])])
}

test "if something has to be lost, items are kept where they can be" {
  expect convert(:list([:list([:float(1.5), :float(2.5)])]), :list(:int), :lossy).value
    == ints([1, 2])
}

test "an extra list around my rows doesn't cost me any of them" {
  rows = Type.list(Type.with_fields([("kg", :int)]))
  fault = "[500].kg: this text can't be converted to int"
  expect result_of(rows_with(`"n/a"`), rows) == "refused: {fault}"
  expect result_of("[{rows_with(`"n/a"`)}]", rows) == "refused: [0]{fault}"
  expect result_of("[[{rows_with(`"n/a"`)}]]", rows) == "refused: [0][0]{fault}"

  sent = rows_with("[2,3]")
  expect result_of(each(sent, "[{sent}]", "[[{sent}]]"), rows) == "{rows_with("2")} (lossy)"
}

test "a list inside lists of one has each item converted, or is refused at its fault" {
  expect result_of(`[[{"id":1},{"id":"x"},{"id":3}]]`, :list(Type.with_fields([("id", :int)])))
    == "refused: [0][1].id: this text can't be converted to int"
  expect result_of("[[1,2,3,[4,5]]]", :list(:int)) == "[1,2,3,4] (lossy)"
  expect result_of("[[[1,2],[3,4]]]", :list(:int)) == "[1,3] (lossy)"
  expect result_of(`{"tags":[[1,"x"]]}`, Type.with_fields([("tags", :list(:int))]))
    == "refused: tags[0][1]: this text can't be converted to int"
}

test "only the worst kind of loss counts, and not how often it occurs" {
  expect result_of("[[[1,2],[3,[4,5]]]]", :list(:list(:int))) == "[[1,3]] (lossy)"
}

test "a bad cell doesn't turn a table inside an extra list into its first column" {
  rows = List.filled_by(1_000, at => if at == 500 { `[7,"n/a",9]` } else { "[7,8,9]" })
  sent = "[{rows.join(",")}]"
  fault = "[500][1]: this text can't be converted to int"
  expect result_of(sent, table_type()) == "refused: {fault}"
  expect result_of("[{sent}]", table_type()) == "refused: [0]{fault}"
}

test "a table with no route is refused at its fault, whatever lists are around it" {
  expect result_of(`[[[1,2],[3,"x"]]]`, table_type())
    == "refused: [0][1][1]: this text can't be converted to int"
  expect result_of(`[[1,2,[3,"x"]]]`, table_type())
    == "refused: [0][2][1]: this text can't be converted to int"
  expect result_of(`{"t":[[[[1,2],[3,"x"]]]]}`, Type.with_fields([("t", table_type().or_null())]))
    == "refused: t[0][0][1][1]: this text can't be converted to int"
}

test "a list that has a route without its outer lists takes the best, with or without them" {
  expect result_of("[[[1,2],[3,4.5]]]", table_type()) == "[[1,2],[3,4]] (lossy)"
  expect result_of("[[[1,2],[3,[4,5]]]]", table_type()) == "[[1,3]] (lossy)"
  expect result_of(`[[[1,"x"],[2,"y"]]]`, :list(:int)) == "[1,2] (lossy)"
}

test "a choice that only had a route by the outer lists gives way to one that has its own" {
  sent = each(`[[1,2],[3,"x"]]`, `[[[1,2],[3,"x"]]]`)
  expect result_of(sent, :one_of([table_type(), :list(:int)])) == "[1,3] (lossy)"
}
