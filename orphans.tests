import ./tests/building { graph_of, nodes, tracker_with }

test "a loop is stranded as a whole, and revived as a whole" {
  var tracker = tracker_with(graph_of(["home"], [("home", "a"), ("a", "b"), ("b", "a")]))
  expect tracker.apply([:remove(:edge("home", "a"))]) == Report { stranded: nodes(["a", "b"]) }
  expect tracker.is_live("home") and not tracker.is_live(each("a", "b", "unknown"))
  expect tracker.apply([:add_edge("home", "b")]) == Report { revived: nodes(["a", "b"]) }
}

test "a node is stranded only when its last root lets go" {
  var tracker = tracker_with(graph_of(["ann", "bo"], [("ann", "logo"), ("bo", "logo")]))
  expect tracker.apply([:remove(:root("ann"))]) == Report { stranded: nodes(["ann"]) }
  expect tracker.apply([:remove(:root("bo"))]) == Report { stranded: nodes(["bo", "logo"]) }
}

test "losing and regaining support within a batch isn't reported" {
  var tracker = tracker_with(graph_of(["home", "trash"], [("home", "a"), ("a", "b")]))
  expect tracker.apply([:remove(:edge("home", "a")), :add_edge("home", "a")]) == Report {}
  expect tracker.apply([:remove(:edge("home", "a")), :add_edge("trash", "a")]) == Report {}
  expect tracker.apply([:remove(:node("b")), :add_root("b")]) == Report {}
}

test "gaining and losing support within a batch isn't reported" {
  var tracker = tracker_with(graph_of(["home"], [("home", "a"), ("b", "c")]))
  expect tracker.apply([:add_root("b"), :remove(:root("b"))]) == Report {}
  report = tracker.apply([:add_edge("a", "b"), :remove(:edge("home", "a"))])
  expect report == Report { stranded: nodes(["a"]) }
}

test "a new node is reported when it first becomes live" {
  var tracker = Tracker<Text>.new()
  expect tracker.apply([:add_edge("a", "b")]) == Report {}
  expect tracker.apply([:add_root("a")]) == Report { revived: nodes(["a", "b"]) }
}

test "a live node that's removed is reported with those that needed it" {
  var tracker = tracker_with(graph_of(["home"], [("home", "a"), ("a", "b")]))
  report = tracker.apply([:remove(:node("a"))])
  expect report == Report { stranded: nodes(["a", "b"]), forgotten: nodes(["a", "b"]) }
  expect tracker.apply([:add_root("a")]) == Report { revived: nodes(["a"]) }
}

test "a change that asks for what's already so does nothing" {
  var tracker = tracker_with(graph_of(["home"], [("home", "a")]))
  before = copy tracker
  expect tracker.apply([]) == Report {}
  expect tracker.apply([:add_root("home"), :add_edge("home", "a")]) == Report {}
  expect tracker.apply([:remove(:root("a")), :remove(:edge("a", "home"))]) == Report {}
  expect tracker.apply([:remove(:node("x")), :remove(:edge("x", "y"))]) == Report {}
  expect tracker == before
}

test "an explanation follows the edges as they change" {
  var tracker = tracker_with(graph_of(["home"], [("home", "a"), ("a", "b"), ("b", "a")]))
  expect tracker.explain("b") == ["home", "a", "b"]
  _ = tracker.apply([:add_edge("home", "b"), :remove(:edge("home", "a"))])
  expect tracker.explain("a") == ["home", "b", "a"]
  _ = tracker.apply([:remove(:root("home"))])
  expect tracker.explain(each("home", "a", "unknown")) is none
}

test "a root explains itself, even if it was live before it became one" {
  var tracker = tracker_with(graph_of(["home"], [("home", "a"), ("a", "b")]))
  _ = tracker.apply([:add_root("a")])
  expect tracker.explain("a") == ["a"] and tracker.explain("b") == ["a", "b"]
}

test "a preview names what a removal would strand, and leaves it live" {
  var tracker =
    tracker_with(graph_of(["home"], [("home", "a"), ("a", "b"), ("b", "a"), ("home", "c")]))
  before = copy tracker
  expect tracker.preview([:edge("home", "a")]) == nodes(["a", "b"])
  expect tracker.preview([:node("b")]) == nodes(["b"])
  expect tracker.preview([:root("home")]) == nodes(["home", "a", "b", "c"])
  expect tracker.preview([:edge("b", "a"), :root("c"), :node("unknown")]).is_empty()
  expect tracker == before
}

test "removals that are harmless alone can strand a node together" {
  tracker = tracker_with(graph_of(["ann", "bo"], [("ann", "logo"), ("bo", "logo")]))
  expect tracker.preview([:edge(each("ann", "bo"), "logo")]).is_empty()
  expect tracker.preview([:edge("ann", "logo"), :edge("bo", "logo")]) == nodes(["logo"])
}

test "an undeclared dead node is listed until its last edge is removed" {
  var tracker = tracker_with(graph_of(["home"], [("home", "a"), ("a", "b"), ("draft", "home")]))
  expect tracker.dead_nodes() == nodes(["draft"])
  _ = tracker.apply([:remove(:edge("home", "a"))])
  expect tracker.dead_nodes() == nodes(["draft", "a", "b"])
  report = tracker.apply(tracker.dead_nodes().map(node => :remove(:node(node))))
  expect report == Report { forgotten: nodes(["draft", "a", "b"]) }
  expect tracker.dead_nodes().is_empty()
}

test "undeclared nodes that were never live are forgotten with their last edge" {
  var tracker = tracker_with(graph_of(["home"], [("draft", "photo")]))
  expect tracker.apply([:remove(:node("draft"))]) == Report { forgotten: nodes(["draft", "photo"]) }
  expect tracker.apply([:add_edge("note", "scan")]) == Report {}
  report = tracker.apply([:remove(:node("note")), :add_edge("memo", "clip")])
  expect report == Report { forgotten: nodes(["note", "scan"]) }
}

test "an undeclared node that comes and goes within a batch is forgotten" {
  var tracker = tracker_with(graph_of(["home"], []))
  unlinked = tracker.apply([:add_edge("home", "upload"), :remove(:edge("home", "upload"))])
  expect unlinked == Report { forgotten: nodes(["upload"]) }
  unpinned = tracker.apply([:add_root("pin"), :remove(:root("pin"))])
  expect unpinned == Report { forgotten: nodes(["pin"]) }
}

test "an undeclared stranded node is forgotten once, in the batch that takes its last edge" {
  var tracker =
    tracker_with(graph_of(["home"], [("home", "a"), ("a", "b"), ("b", "a"), ("home", "c")]))
  unlinked = tracker.apply([:remove(:edge("home", "a")), :remove(:edge("home", "c"))])
  expect unlinked == Report { stranded: nodes(["a", "b", "c"]), forgotten: nodes(["c"]) }
  removed = tracker.apply([:remove(:node("a")), :remove(:node("b")), :remove(:node("c"))])
  expect removed == Report { forgotten: nodes(["a", "b"]) }
}

test "a node isn't forgotten if it's put back, or was never known" {
  var tracker = tracker_with(graph_of(["home"], [("home", "a")]))
  expect tracker.apply([:remove(:node("a")), :add_edge("home", "a")]) == Report {}
  report =
    tracker.apply([:remove(:node("ghost")), :remove(:root("ghost")), :remove(:edge("ghost", "a"))])
  expect report == Report {}
}

test "an edge from a dead node stops a node from being forgotten" {
  var tracker = tracker_with(graph_of([], [("d1", "photo"), ("d2", "photo")]))
  expect tracker.apply([:remove(:node("d1"))]) == Report { forgotten: nodes(["d1"]) }
  expect tracker.apply([:remove(:node("d2"))]) == Report { forgotten: nodes(["d2", "photo"]) }
}

test "an edge to itself stops a node from being forgotten" {
  var tracker = tracker_with(graph_of(["x"], [("x", "x")]))
  expect tracker.apply([:remove(:root("x"))]) == Report { stranded: nodes(["x"]) }
  expect tracker.apply([:remove(:edge("x", "x"))]) == Report { forgotten: nodes(["x"]) }
  expect tracker.apply([:remove(:edge("x", "x"))]) == Report {}
}

test "a declared node is dead until it's linked, and known until it's removed by name" {
  var tracker = tracker_with(graph_of(["home"], []))
  expect tracker.apply([:declare("pic"), :declare("pic")]) == Report {}
  expect tracker.is_declared("pic") and not tracker.is_declared(each("home", "unknown"))
  expect tracker.dead_nodes() == nodes(["pic"]) and tracker.explain("pic") is none
  expect tracker.apply([:add_edge("home", "pic")]) == Report { revived: nodes(["pic"]) }
  expect tracker.apply([:remove(:edge("home", "pic"))]) == Report { stranded: nodes(["pic"]) }
  expect tracker.apply([:remove(:root("pic"))]) == Report {}
  expect tracker.apply([:remove(:node("pic"))]) == Report { forgotten: nodes(["pic"]) }
  expect not tracker.is_declared("pic") and tracker.dead_nodes().is_empty()
}

test "a declared root isn't forgotten when it stops being one" {
  var tracker = tracker_with(graph_of(["home"], []))
  expect tracker.apply([:declare("home")]) == Report {}
  expect tracker.preview([:root("home")]) == nodes(["home"])
  expect tracker.apply([:remove(:root("home"))]) == Report { stranded: nodes(["home"]) }
}
