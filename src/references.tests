fn references_after(changes: [Change<Text>]) -> References<Text> {
  var references = References<Text>.new()
  edits = references.apply(changes)
  _ = references.forget_isolated(edits.removed)
  references
}

test "an edge has a direction, and doesn't make a root" {
  references = references_after([:add_root("a"), :add_edge("a", "b")])
  expect references.has_edge("a", "b") and not references.has_edge("b", "a")
  expect references.is_root("a") and not references.is_root("b") and not references.is_root("c")
}

test "one removal undoes any number of additions" {
  references =
    references_after([:add_edge("a", "b"), :add_edge("a", "b"), :remove(:edge("a", "b"))])
  expect not references.has_edge("a", "b")
}

test "removing a node takes its root and all of its edges, and no others" {
  references = references_after([
    :add_root("b"),
    :add_edge("a", "b"),
    :add_edge("b", "b"),
    :add_edge("b", "c"),
    :add_edge("a", "c"),
    :remove(:node("b")),
  ])

  expect not references.is_root("b") and references.has_edge("a", "c")
  expect not references.has_edge(each("a", "b"), "b") and not references.has_edge("b", "c")
}

test "an undeclared key is remembered only while it's a root or an edge names it" {
  references = references_after([
    :add_root("root"),
    :add_edge("root", "gone"),
    :add_edge("source", "target"),
    :remove(:edge("root", "gone")),
    :remove(:edge("never", "seen")),
  ])

  expect references.numbering.id(each("root", "source", "target")) is not none
  expect references.numbering.id(each("gone", "never", "seen")) is none
}
