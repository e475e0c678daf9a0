// The clock, and how long dead nodes wait.
import orphans { Change, Report, Tracker }

fn tracker_with(changes: [Change<Text>]) -> Tracker<Text> {
  var tracker = Tracker<Text>.new()
  _ = tracker.apply(changes)
  tracker
}

fn apply_at(edit tracker: Tracker<Text>, time: Int, changes: [Change<Text>]) -> Report<Text> {
  tracker.set_clock(time)
  tracker.apply(changes)
}

fn nodes(names: [Text]) -> Set<Text> { Set.of(names) }

test "the clock starts at 0, and never goes back" {
  var tracker = Tracker<Text>.new()
  tracker.set_clock(each(Int.min_value(), -1, 0))
  expect tracker.clock() == 0
  tracker.set_clock(50)
  tracker.set_clock(10)
  expect tracker.clock() == 50
}

test "only a dead node has a wait, which begins when it's first known or is stranded" {
  var tracker = tracker_with([:add_root("home"), :add_edge("home", "a"), :add_edge("a", "b")])
  expect tracker.wait_start(each("home", "a", "unknown")) is none
  _ = apply_at(edit tracker, 3, [:add_edge("draft", "b")])
  _ = apply_at(edit tracker, 7, [:remove(:edge("home", "a"))])
  expect tracker.wait_start("draft") == 3 and tracker.wait_start(each("a", "b")) == 7
  _ = apply_at(edit tracker, 9, [:add_root("b"), :remove(:node("draft"))])
  expect tracker.wait_start("a") == 7 and tracker.wait_start(each("b", "draft")) is none
}

test "a wait goes on through a batch that leaves every edge into its node" {
  var tracker = tracker_with([:add_edge("a", "x"), :add_edge("x", "b")])
  changes: List<Change<Text>> = match each(0..6) {
    0 => [:add_edge("new", "x"), :add_edge("x", "other")]
    1 => [:remove(:edge("x", "b"))]
    2 => [:add_edge("new", "x"), :remove(:edge("new", "x"))]
    3 => [:add_root("x"), :remove(:root("x"))]
    4 => [:remove(:node("x")), :add_edge("a", "x")]
    else => [:remove(:edge("unknown", "x")), :declare("a")]
  }

  _ = apply_at(edit tracker, 10, changes)
  expect tracker.wait_start("x") == 0
}

test "a wait begins again when its node is declared, or loses an edge into it" {
  var tracker = tracker_with([:add_edge("a", "x"), :add_edge("x", "x"), :declare("x")])
  changes: List<Change<Text>> = match each(0..5) {
    0 => [:declare("x")]
    1 => [:remove(:edge("x", "x"))]
    2 => [:remove(:edge("a", "x")), :add_edge("a", "x"), :remove(:edge("a", "x"))]
    3 => [:add_edge("a", "x"), :remove(:node("a")), :add_edge("b", "x")]
    else => [:declare("x"), :remove(:node("x")), :add_edge("a", "x"), :add_edge("x", "x")]
  }

  _ = apply_at(edit tracker, 10, changes)
  expect tracker.wait_start("x") == 10
}

test "removing a node by name gives it no grace, and restarts the waits of those it used" {
  var tracker = tracker_with([:add_edge("draft", "photo"), :declare("draft"), :declare("photo")])
  removed = apply_at(edit tracker, 5, [:remove(:node("draft"))])
  expect removed == Report { forgotten: nodes(["draft"]) } and tracker.wait_start("photo") == 5
  passing = tracker.apply([:declare("tmp"), :remove(:node("tmp"))])
  expect passing == Report { forgotten: nodes(["tmp"]) }
  expect apply_at(edit tracker, 8, [:remove(:node("photo")), :declare("photo")]) == Report {}
  expect tracker.wait_start("photo") == 8
}
