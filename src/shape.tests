fn party() -> Shape<Text> {
  of<Text>([
    :field("title", "Untitled"),
    :group("venue", [:field("city", "")]),
    :children("guests", [:field("name", "?"), :children("gifts", [:field("note", "")])]),
  ])
}

test "a path leads through groups by name, and through children by any key" {
  shape = party()
  expect shape.at([]) is :group(_)
  expect shape.at(["venue", "city"]) is :field(_)
  expect shape.at(["guests"]) is :children(_)
  expect shape.at(["guests", each("g1", "", "a/b", "name")]) is :child(_)
  expect shape.at(["guests", "g1", "gifts", "x", "note"]) is :field(_)
}

test "a path that wasn't described is refused" {
  shape = party()
  expect shape.at(["city"]) fails :not_described(["city"])
  expect shape.at(["title", "more"]) fails :not_described(["title", "more"])
  expect shape.at(["guests", "g1", "age"]) fails :not_described(_)
}

test "defaults reach into groups, but not into children" {
  shape = party()
  expect shape.defaults([]) == [(["title"], "Untitled"), (["venue", "city"], "")]
  guest: FieldPath = ["guests", "g1"]
  expect shape.at(guest).defaults(guest) == [(["guests", "g1", "name"], "?")]
}

test "the children along a path are listed outermost first" {
  shape = party()
  expect shape.children_along(["venue", "city"]).is_empty()
  expect shape.children_along(["guests", "g1", "gifts", "x"])
    == [["guests", "g1"], ["guests", "g1", "gifts", "x"]]
}

test "two parts of one group can't share a name" {
  expect of<Int>([:group("a", [:field("b", 0), :children("b", [])])]) fails :duplicate(["a", "b"])
}

test "a default can't be NaN" {
  expect of<F64>([:field("a", 0.0 / 0.0)]) fails :not_comparable(["a"])
}
