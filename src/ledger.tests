fn ledger_of(paths: [FieldPath]) -> Ledger<Text> {
  Ledger<Text>.new(paths.map(path => Write<Text> { path, content: :value("saved") }))
}

test "a path is dirty while it differs, and leaves no trace once it's changed back" {
  var ledger = ledger_of([["a"]])
  expect not ledger.write(["a"], :value("saved"))
  expect ledger.write(["a"], :value("new")) and ledger.is_dirty(["a"])
  expect ledger.current(["a"]) == :value("new") and ledger.saved(["a"]) == :value("saved")
  expect ledger.write(["a"], :value("saved")) and not ledger.is_dirty(["a"])
  expect ledger.edits.is_empty()
}

test "what's present takes in additions and leaves out removals" {
  var ledger = ledger_of([["a", "1"], ["a", "3"], ["a", "4"], ["b"]])
  _ = ledger.write(["a", "1"], :absent)
  _ = ledger.write(["a", "2"], :child)
  _ = ledger.write(["a", "3"], :value("new"))
  expect ledger.present_within(["a"]) == [["a", "2"], ["a", "3"], ["a", "4"]]
  expect ledger.dirty_within(["a"]) == [["a", "1"], ["a", "2"], ["a", "3"]]
  expect ledger.has_dirty_within([]) and not ledger.has_dirty_within(["b"])
}

test "a part holds just the paths that start with it, however alike their names are" {
  names: List<Text> = ["", "\0", "a", "a\0", "a\0\0", "a/", "ab", "é"]
  var paths = List<FieldPath>()
  for first in names {
    paths.push([first])
    for second in names { paths.push([first, second]) }
  }

  ledger = ledger_of(paths)
  for part in paths {
    expect ledger.present_within(part) == paths.filter(path => path.starts_with(part))
  }
}

test "what unknown saves may have left is remembered until the path is confirmed" {
  var ledger = ledger_of([["a"], ["b"]])
  for _ in 0..3 { ledger.doubt(["a"], [:value("first")]) }
  ledger.doubt(["a"], [:absent])
  expect ledger.may_have_stored(["a"], :value("first")) and ledger.may_have_stored(["a"], :absent)
  expect not ledger.may_have_stored(["a"], :value("other"))
  expect not ledger.may_have_stored(["b"], :value("first"))

  ledger.confirm(["a"], :value("stored"))
  ledger.doubt(["a"], [:value("later")])
  expect not ledger.may_have_stored(["a"], :value("first"))
}
