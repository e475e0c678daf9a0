// The clock, how long dead nodes wait, and the sweeps that take them.
import orphans { Change, Report, Tracker }
import ./building { nodes, tracker_with }
import ./timeline { apply_at, sweep_at }

test "the clock starts at 0, and never goes back" {
  var tracker = Tracker<Text>.new()
  tracker.set_clock(each(Int.min_value(), -1, 0))
  expect tracker.clock() == 0
  tracker.set_clock(50)
  tracker.set_clock(10)
  expect tracker.clock() == 50
}

test "only a dead node has a wait, which begins when it's first known or is stranded" {
  var tracker = tracker_with([:add_root("home"), :add_edge("home", "a"), :add_edge("a", "b")])
  expect tracker.wait_start(each("home", "a", "unknown")) is none
  _ = apply_at(edit tracker, 3, [:add_edge("draft", "b")])
  _ = apply_at(edit tracker, 7, [:remove(:edge("home", "a"))])
  expect tracker.wait_start("draft") == 3 and tracker.wait_start(each("a", "b")) == 7
  _ = apply_at(edit tracker, 9, [:add_root("b"), :remove(:node("draft"))])
  expect tracker.wait_start("a") == 7 and tracker.wait_start(each("b", "draft")) is none
}

test "a wait goes on through a batch that leaves every edge into its node" {
  var tracker = tracker_with([:add_edge("a", "x"), :add_edge("x", "b")])
  changes: List<Change<Text>> = match each(0..6) {
    0 => [:add_edge("new", "x"), :add_edge("x", "other")]
    1 => [:remove(:edge("x", "b"))]
    2 => [:add_edge("new", "x"), :remove(:edge("new", "x"))]
    3 => [:add_root("x"), :remove(:root("x"))]
    4 => [:remove(:node("x")), :add_edge("a", "x")]
    else => [:remove(:edge("unknown", "x")), :declare("a")]
  }

  _ = apply_at(edit tracker, 10, changes)
  expect tracker.wait_start("x") == 0
}

test "a wait begins again when its node is declared, or loses an edge into it" {
  var tracker = tracker_with([:add_edge("a", "x"), :add_edge("x", "x"), :declare("x")])
  changes: List<Change<Text>> = match each(0..5) {
    0 => [:declare("x")]
    1 => [:remove(:edge("x", "x"))]
    2 => [:remove(:edge("a", "x")), :add_edge("a", "x"), :remove(:edge("a", "x"))]
    3 => [:add_edge("a", "x"), :remove(:node("a")), :add_edge("b", "x")]
    else => [:declare("x"), :remove(:node("x")), :add_edge("a", "x"), :add_edge("x", "x")]
  }

  _ = apply_at(edit tracker, 10, changes)
  expect tracker.wait_start("x") == 10
}

test "removing a node by name gives it no grace, and restarts the waits of those it used" {
  var tracker = tracker_with([:add_edge("draft", "photo"), :declare("draft"), :declare("photo")])
  removed = apply_at(edit tracker, 5, [:remove(:node("draft"))])
  expect removed == Report { forgotten: nodes(["draft"]) } and tracker.wait_start("photo") == 5
  passing = tracker.apply([:declare("tmp"), :remove(:node("tmp"))])
  expect passing == Report { forgotten: nodes(["tmp"]) }
  expect apply_at(edit tracker, 8, [:remove(:node("photo")), :declare("photo")]) == Report {}
  expect tracker.wait_start("photo") == 8
}

test "an upload that's never linked is swept when its grace period is over" {
  var tracker = tracker_with([])
  expect apply_at(edit tracker, 100, [:declare("upload")]) == Report {}
  expect tracker.dead_nodes() == nodes(["upload"]) and tracker.wait_start("upload") == 100
  expect sweep_at(edit tracker, 129).is_empty()
  expect sweep_at(edit tracker, 130) == nodes(["upload"])
  expect not tracker.is_declared("upload") and tracker.dead_nodes().is_empty()
  expect tracker.wait_start("upload") is none
  expect tracker.sweep(30).is_empty()
}

test "a photo that's cut and pasted back waits afresh when it's cut again" {
  var tracker = tracker_with([:add_root("home"), :add_edge("home", "photo"), :declare("photo")])
  cut = Change<Text>.remove(:edge("home", "photo"))
  expect apply_at(edit tracker, 10, [cut]) == Report { stranded: nodes(["photo"]) }
  pasted = apply_at(edit tracker, 20, [:add_edge("home", "photo")])
  expect pasted == Report { revived: nodes(["photo"]) } and tracker.wait_start("photo") is none
  expect apply_at(edit tracker, 25, [cut]) == Report { stranded: nodes(["photo"]) }
  expect sweep_at(edit tracker, 54).is_empty()
  expect sweep_at(edit tracker, 55) == nodes(["photo"])
}

test "a recent draft keeps all that it uses, and an old loop goes as a whole" {
  var tracker = tracker_with([:add_edge("a", "b"), :add_edge("b", "a"), :add_edge("b", "img")])
  expect apply_at(edit tracker, 20, [:declare("draft"), :add_edge("draft", "a")]) == Report {}
  expect tracker.wait_start("a") == 0
  expect sweep_at(edit tracker, 40).is_empty()
  expect apply_at(edit tracker, 45, [:declare("draft")]) == Report {}
  expect sweep_at(edit tracker, 74).is_empty()
  expect sweep_at(edit tracker, 75) == nodes(["draft", "a", "b", "img"])
}

test "a photo that a draft lets go of gets a grace period of its own" {
  var tracker = tracker_with([:add_edge("draft", "photo"), :add_edge("photo", "thumb")])
  _ = tracker.apply([:declare("draft"), :declare("photo"), :declare("thumb")])
  cut = Change<Text>.remove(:edge("draft", "photo"))
  expect apply_at(edit tracker, 10, [cut, :add_edge("draft", "photo")]) == Report {}
  expect tracker.wait_start("photo") == 0
  expect apply_at(edit tracker, 25, [cut]) == Report {}
  expect sweep_at(edit tracker, 30) == nodes(["draft"])
  expect sweep_at(edit tracker, 54).is_empty()
  expect sweep_at(edit tracker, 55) == nodes(["photo", "thumb"])
}

test "only a declared node is sure of its grace, and a sweep restarts no wait" {
  var tracker = tracker_with([:add_root("home"), :declare("pic")])
  for image in ["logo", "pic", "icon"] {
    _ = tracker.apply([:add_edge("home", image), :add_edge("old", image)])
  }

  cut = apply_at(edit tracker, 20, [:remove(:edge("home", "pic")), :remove(:edge("home", "icon"))])
  expect cut == Report { stranded: nodes(["pic", "icon"]) }
  expect sweep_at(edit tracker, 30) == nodes(["old", "icon"])
  expect tracker.is_live("logo") and tracker.wait_start("pic") == 20
  expect sweep_at(edit tracker, 50) == nodes(["pic"])
}

test "a node that has just begun to wait is swept only with no grace period" {
  var tracker = tracker_with([])
  tracker.set_clock(each(50, Int.max_value()))
  start = tracker.clock()
  _ = apply_at(edit tracker, 10, [:declare("n")])
  expect tracker.wait_start("n") == start
  expect sweep_at(edit tracker, 10, Int.max_value()).is_empty()
  expect sweep_at(edit tracker, 10, 1).is_empty()
  expect sweep_at(edit tracker, 10, each(0, -1, Int.min_value())) == nodes(["n"])
}

test "the largest grace period is over only at the end of time" {
  var tracker = tracker_with([:declare("n")])
  longest = Int.max_value()
  expect sweep_at(edit tracker, longest - 1, longest).is_empty()
  expect sweep_at(edit tracker, longest, longest) == nodes(["n"])
}

test "a node that's swept and then linked again starts afresh" {
  var tracker = tracker_with([:declare("a"), :add_edge("a", "b")])
  expect sweep_at(edit tracker, 30) == nodes(["a", "b"])
  expect apply_at(edit tracker, 40, [:add_edge("b", "a")]) == Report {}
  expect not tracker.is_declared("a") and tracker.wait_start("a") == 40
  expect not tracker.has_edge("a", "b")
  expect sweep_at(edit tracker, 69).is_empty()
  expect sweep_at(edit tracker, 70) == nodes(["a", "b"])
}
