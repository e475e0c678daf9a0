fn tracker_with(roots: [Str], edges: [(Str, Str)]) -> Tracker<Text> {
  var changes = List<Change<Text>>(), tracker = Tracker<Text>.new()
  for root in roots { changes.push(:add_root(root)) }
  for (source, target) in edges { changes.push(:add_edge(source, target)) }
  _ = tracker.apply(changes)
  tracker
}

fn nodes(names: [Text]) -> Set<Text> { Set.of(names) }

test "a loop is stranded as a whole, and revived as a whole" {
  var tracker = tracker_with(["home"], [("home", "a"), ("a", "b"), ("b", "a")])
  expect tracker.apply([:remove(:edge("home", "a"))]) == Report { stranded: nodes(["a", "b"]) }
  expect tracker.is_live("home") and not tracker.is_live(each("a", "b", "unknown"))
  expect tracker.apply([:add_edge("home", "b")]) == Report { revived: nodes(["a", "b"]) }
}

test "a node is stranded only when its last root lets go" {
  var tracker = tracker_with(["ann", "bo"], [("ann", "logo"), ("bo", "logo")])
  expect tracker.apply([:remove(:root("ann"))]) == Report { stranded: nodes(["ann"]) }
  expect tracker.apply([:remove(:root("bo"))]) == Report { stranded: nodes(["bo", "logo"]) }
}

test "losing and regaining support within a batch isn't reported" {
  var tracker = tracker_with(["home", "trash"], [("home", "a"), ("a", "b")])
  expect tracker.apply([:remove(:edge("home", "a")), :add_edge("home", "a")]) == Report {}
  expect tracker.apply([:remove(:edge("home", "a")), :add_edge("trash", "a")]) == Report {}
  expect tracker.apply([:remove(:node("b")), :add_root("b")]) == Report {}
}

test "gaining and losing support within a batch isn't reported" {
  var tracker = tracker_with(["home"], [("home", "a"), ("b", "c")])
  expect tracker.apply([:add_root("b"), :remove(:root("b"))]) == Report {}
  report = tracker.apply([:add_edge("a", "b"), :remove(:edge("home", "a"))])
  expect report == Report { stranded: nodes(["a"]) }
}

test "a new node is reported when it first becomes live" {
  var tracker = Tracker<Text>.new()
  expect tracker.apply([:add_edge("a", "b")]) == Report {}
  expect tracker.apply([:add_root("a")]) == Report { revived: nodes(["a", "b"]) }
}

test "a live node that's removed is reported with those that needed it" {
  var tracker = tracker_with(["home"], [("home", "a"), ("a", "b")])
  expect tracker.apply([:remove(:node("a"))]) == Report { stranded: nodes(["a", "b"]) }
  expect tracker.apply([:add_root("a")]) == Report { revived: nodes(["a"]) }
}

test "a change that asks for what's already so does nothing" {
  var tracker = tracker_with(["home"], [("home", "a")])
  before = copy tracker
  expect tracker.apply([]) == Report {}
  expect tracker.apply([:add_root("home"), :add_edge("home", "a")]) == Report {}
  expect tracker.apply([:remove(:root("a")), :remove(:edge("a", "home"))]) == Report {}
  expect tracker.apply([:remove(:node("x")), :remove(:edge("x", "y"))]) == Report {}
  expect tracker == before
}

test "an explanation follows the edges as they change" {
  var tracker = tracker_with(["home"], [("home", "a"), ("a", "b"), ("b", "a")])
  expect tracker.explain("b") == ["home", "a", "b"]
  _ = tracker.apply([:add_edge("home", "b"), :remove(:edge("home", "a"))])
  expect tracker.explain("a") == ["home", "b", "a"]
  _ = tracker.apply([:remove(:root("home"))])
  expect tracker.explain(each("home", "a", "unknown")) is none
}

test "a root explains itself, even if it was live before it became one" {
  var tracker = tracker_with(["home"], [("home", "a"), ("a", "b")])
  _ = tracker.apply([:add_root("a")])
  expect tracker.explain("a") == ["a"] and tracker.explain("b") == ["a", "b"]
}

test "a preview names what a removal would strand, and leaves it live" {
  var tracker = tracker_with(["home"], [("home", "a"), ("a", "b"), ("b", "a"), ("home", "c")])
  before = copy tracker
  expect tracker.preview([:edge("home", "a")]) == nodes(["a", "b"])
  expect tracker.preview([:node("b")]) == nodes(["b"])
  expect tracker.preview([:root("home")]) == nodes(["home", "a", "b", "c"])
  expect tracker.preview([:edge("b", "a"), :root("c"), :node("unknown")]).is_empty()
  expect tracker == before
}

test "removals that are harmless alone can strand a node together" {
  tracker = tracker_with(["ann", "bo"], [("ann", "logo"), ("bo", "logo")])
  expect tracker.preview([:edge(each("ann", "bo"), "logo")]).is_empty()
  expect tracker.preview([:edge("ann", "logo"), :edge("bo", "logo")]) == nodes(["logo"])
}

test "a dead node is listed until its last edge is removed" {
  var tracker = tracker_with(["home"], [("home", "a"), ("a", "b"), ("draft", "home")])
  expect tracker.dead_nodes() == nodes(["draft"])
  _ = tracker.apply([:remove(:edge("home", "a"))])
  expect tracker.dead_nodes() == nodes(["draft", "a", "b"])
  expect tracker.apply(tracker.dead_nodes().map(node => :remove(:node(node)))) == Report {}
  expect tracker.dead_nodes().is_empty()
}
