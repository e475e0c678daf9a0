// Sweeps that are given a limit. Every grace period is 30.
import orphans { Change, Report, Tracker }
import ./building { nodes, tracker_with }
import ./timeline { apply_at, sweep_at }

// Declares the first at time 1, the second at 2 and so on.
fn declare_one_by_one(edit tracker: Tracker<Text>, names: [Text]) {
  for at, name in names { _ = apply_at(edit tracker, at + 1, [:declare(name)]) }
}

// Declared nodes that each have an edge to the next, and the last to the first.
fn ring(names: [Text]) -> List<Change<Text>> {
  var changes = List<Change<Text>>()
  for at, name in names {
    changes += [:declare(name), :add_edge(name, names[(at + 1) % names.size])]
  }

  changes
}

test "a limit takes the oldest nodes, and leaves the rest as they were" {
  var tracker = tracker_with([])
  declare_one_by_one(edit tracker, ["a", "b", "c", "d", "e"])
  expect sweep_at(edit tracker, 40, limit: 2) == nodes(["a", "b"])
  expect tracker.is_declared("c") and tracker.wait_start("c") == 3
  expect sweep_at(edit tracker, 40, limit: 2) == nodes(["c", "d"])
  expect sweep_at(edit tracker, 40, limit: 2) == nodes(["e"])
  expect sweep_at(edit tracker, 40, limit: 2).is_empty()
}

test "a node that's declared again goes to the back, and spare room takes no young node" {
  var tracker = tracker_with([:declare("a")])
  _ = apply_at(edit tracker, 5, [:declare("b")])
  _ = apply_at(edit tracker, 10, [:declare("a")])
  _ = apply_at(edit tracker, 20, [:declare("c")])
  expect sweep_at(edit tracker, 40, limit: 1) == nodes(["b"])
  expect sweep_at(edit tracker, 40, limit: 5) == nodes(["a"])
}

test "a due node that's left over can still be revived" {
  var tracker = tracker_with([:add_root("home"), :add_edge("home", "x"), :add_edge("home", "y")])
  _ = tracker.apply([:declare("x"), :declare("y")])
  _ = apply_at(edit tracker, 1, [:remove(:edge("home", "y"))])
  _ = apply_at(edit tracker, 3, [:declare("upload")])
  _ = apply_at(edit tracker, 7, [:remove(:edge("home", "x"))])
  expect sweep_at(edit tracker, 50, limit: 2) == nodes(["y", "upload"])
  expect tracker.apply([:add_edge("home", "x")]) == Report { revived: nodes(["x"]) }
  expect sweep_at(edit tracker, 50, limit: 2).is_empty()
}

test "an undeclared node that's left with no edge doesn't count toward the limit" {
  var tracker = tracker_with([:add_root("home"), :declare("old")])
  for image in ["logo", "icon"] {
    _ = tracker.apply([:add_edge("home", image), :add_edge("old", image)])
  }

  _ = apply_at(edit tracker, 5, [:declare("upload")])
  _ = apply_at(edit tracker, 20, [:remove(:edge("home", "icon"))])
  expect sweep_at(edit tracker, 40, limit: 1) == nodes(["old", "icon"])
  expect tracker.is_live("logo")
  expect sweep_at(edit tracker, 40, limit: 1) == nodes(["upload"])
}

test "a limit of 0 or less removes nothing, and the largest removes all that's due" {
  var tracker = tracker_with([:declare("p"), :declare("q"), :declare("r")])
  all = nodes(["p", "q", "r"])
  expect sweep_at(edit tracker, 30, limit: each(0, -1, Int.min_value())).is_empty()
  first = sweep_at(edit tracker, 30, limit: 2)
  expect first.size == 2 and all.has_all(first)
  expect sweep_at(edit tracker, 30, limit: Int.max_value()) == all.difference(first)
}

test "an old node that a young one uses isn't due, and takes none of the limit" {
  var tracker = tracker_with([:declare("photo")])
  _ = apply_at(edit tracker, 2, [:declare("upload")])
  _ = apply_at(edit tracker, 25, [:declare("draft"), :add_edge("draft", "photo")])
  expect sweep_at(edit tracker, 40, limit: 1) == nodes(["upload"])
  expect sweep_at(edit tracker, 40, limit: 1).is_empty()
}

test "an old photo waits for the newer draft that uses it, even if both are due" {
  var tracker = tracker_with([:add_edge("draft", "photo")])
  declare_one_by_one(edit tracker, ["photo", "upload", "draft", "latest"])
  for name in ["upload", "draft", "photo", "latest"] {
    expect sweep_at(edit tracker, 40, limit: 1) == nodes([name])
  }
}

test "a sweep goes by turns if the oldest nodes can't go together" {
  var tracker = tracker_with([:declare("photo")])
  _ = apply_at(edit tracker, 3, [:declare("upload")])
  _ = apply_at(edit tracker, 5, [:declare("draft"), :add_edge("draft", "photo")])
  expect sweep_at(edit tracker, 40, limit: 2) == nodes(["upload", "draft"])
  expect sweep_at(edit tracker, 40, limit: 2) == nodes(["photo"])
}

test "an old photo doesn't wait for an undeclared draft that's forgotten along with it" {
  var tracker = tracker_with([])
  declare_one_by_one(edit tracker, ["photo", "upload"])
  _ = apply_at(edit tracker, 3, [:add_edge("draft", "photo")])
  expect sweep_at(edit tracker, 40, limit: 1) == nodes(["photo", "draft"])
  expect sweep_at(edit tracker, 40, limit: 1) == nodes(["upload"])
}

test "an old photo waits for an undeclared draft that another edge would keep known" {
  var tracker = tracker_with([:add_root("home")])
  declare_one_by_one(edit tracker, ["photo", "upload"])
  other = each(("draft", "home"), ("draft", "draft"), ("folder", "draft"))
  _ = apply_at(edit tracker, 3, [:add_edge("draft", "photo"), :add_edge(other.0, other.1)])
  expect sweep_at(edit tracker, 40, limit: 1) == nodes(["upload"])
  expect tracker.has_edge("draft", "photo")
}

test "a loop that doesn't fit in what's left of the limit goes first in the next sweep" {
  var tracker = tracker_with([:declare("first")])
  _ = apply_at(edit tracker, 1, ring(["a", "b", "c"]))
  _ = apply_at(edit tracker, 2, [:declare("last")])
  for names in [nodes(["first"]), nodes(["a", "b", "c"]), nodes(["last"])] {
    expect sweep_at(edit tracker, 40, limit: 3) == names
  }
}

test "a loop that's larger than the limit goes whole and alone, when nothing as old can go" {
  site = ring(["a", "b", "c"]) + [:add_edge("b", "photo"), :declare("photo")]
  upload: List<Change<Text>> = [:declare("upload")]
  var tracker = tracker_with(each(site + upload, upload + site))
  _ = apply_at(edit tracker, 1, [:declare("latest")])
  expect sweep_at(edit tracker, 40, limit: 0).is_empty()
  for names in [nodes(["upload"]), nodes(["a", "b", "c"]), nodes(["photo", "latest"])] {
    expect sweep_at(edit tracker, 40, limit: 2) == names
  }
}

test "an old loop waits for a newer loop that refers to it" {
  limit = each(3, 1)
  var tracker = tracker_with(ring(["a", "b"]))
  expect apply_at(edit tracker, 5, ring(["c", "d"]) + [:add_edge("d", "a")]) == Report {}
  expect sweep_at(edit tracker, 40, limit: limit) == nodes(["c", "d"])
  expect tracker.wait_start("a") == 0
  expect sweep_at(edit tracker, 40, limit: limit) == nodes(["a", "b"])
  expect sweep_at(edit tracker, 40, limit: limit).is_empty()
}

test "a loop that's left over can be revived, and then gets a new grace period" {
  var tracker = tracker_with([:declare("first")])
  all = nodes(["x", "y", "z"])
  expect apply_at(edit tracker, 1, ring(["x", "y", "z"])) == Report {}
  expect sweep_at(edit tracker, 40, limit: 3) == nodes(["first"])
  expect tracker.apply([:add_root("y")]) == Report { revived: all }
  expect tracker.explain("x") == ["y", "z", "x"]
  expect apply_at(edit tracker, 50, [:remove(:root("y"))]) == Report { stranded: all }
  expect sweep_at(edit tracker, 79, limit: 3).is_empty()
  expect sweep_at(edit tracker, 80, limit: 3) == all
}

test "among equal waits, a page goes before what it uses" {
  links: List<Change<Text>> = [:add_edge("page", "photo"), :add_edge("photo", "thumb")]
  var tracker = tracker_with(each(links, links.reversed()))
  _ = tracker.apply([:declare("thumb"), :declare("photo"), :declare("page")])
  for name in ["page", "photo", "thumb"] {
    expect sweep_at(edit tracker, 30, limit: 1) == nodes([name])
  }
}

test "among equal waits, a sweep chooses the draft that lets the older photo go" {
  (upload, draft) = (Change<Text>.declare("upload"), Change<Text>.declare("draft"))
  var tracker = tracker_with([:declare("photo")])
  (first, second) = each((upload, draft), (draft, upload))
  _ = apply_at(edit tracker, 5, [first, second, :add_edge("draft", "photo")])
  expect sweep_at(edit tracker, 40, limit: 2) == nodes(["photo", "draft"])
  expect sweep_at(edit tracker, 40, limit: 2) == nodes(["upload"])
}

test "among equal waits, a sweep chooses all that have paths to the older nodes" {
  var tracker = tracker_with([:declare("photo"), :declare("icon")])
  names: List<Text> = ["u1", "u2", "draft", "u3", "page", "note"]
  links: List<Change<Text>> = [
    :add_edge("draft", "photo"),
    :add_edge("note", "page"),
    :add_edge("page", "icon"),
  ]
  _ = apply_at(edit tracker, 5, names.map(name => Change<Text>.declare(name)) + links)
  expect sweep_at(edit tracker, 40, limit: 5) == nodes(["photo", "icon", "draft", "page", "note"])
  expect sweep_at(edit tracker, 40, limit: 5) == nodes(["u1", "u2", "u3"])
}
