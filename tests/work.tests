// Checks how much work the calls do. It counts steps, so it doesn't depend on the machine's speed.
// Moves are in moves.tests, and queues and shared assets are in sharing.tests.
import orphans { Change, Removal, Tracker }
import ./building { chain, tracker_rooted_at }
import ./steps { expect_no_growth, expect_no_growth_from, steps_of }

// Batches and questions.

test "a small change or question doesn't visit the rest of the graph" {
  expect_no_growth(size => {
    var tracker = tracker_rooted_at(0, chain(0, size) + [:add_edge(size, 1)])
    steps_of(() => {
      for _ in 0..20 {
        expect tracker.is_live(size) and tracker.explain(2) == [0, 1, 2]
        expect tracker.preview([:node(size)]).size == 1
        expect tracker.apply([:remove(:edge(size, 1))]).stranded.is_empty()
        expect tracker.apply([:remove(:node(size))]).stranded.size == 1
        expect tracker.apply([:add_edge(size - 1, size), :add_edge(size, 1)]).revived.size == 1
      }
    })
  })
}

test "a small batch costs no more when more nodes are waiting" {
  expect_no_growth(size => {
    var tracker =
      tracker_rooted_at(-1, chain(0, size) + List.filled_by(size, node => :declare(node)))
    steps_of(() => {
      for time in 1..20 {
        tracker.set_clock(time)
        _ = tracker.apply([:declare(0), :remove(:edge(1, 2)), :add_edge(-1, size)])
        _ = tracker.apply([:add_edge(1, 2), :remove(:edge(-1, size))])
        expect [0, 2, size].all(node => tracker.wait_start(node) == time)
      }
    })
  })
}

test "a hub that loses its edges one by one isn't rebuilt for each" {
  hub = -1
  expect_no_growth(size => {
    var tracker = tracker_rooted_at(hub, List.filled_by(size, node => :add_edge(hub, node)))
    total = steps_of(() => {
      for node in 0..size { _ = tracker.apply([:remove(:edge(hub, node))]) }
    })

    total / size
  })
}

// Each node's other sources are far below it. A climb from one is long, and always fails.
test "stranding a tangle of loops costs about as much as building it" {
  size = 2000
  var edges = chain(0, size), tracker = Tracker<Int>.new()
  for node in 0..size - 60 {
    for gap in [40, 50, 60] { edges.push(:add_edge(node + gap, node)) }
  }

  building = steps_of(() => { tracker = tracker_rooted_at(0, edges) })
  previewing = steps_of(() => { expect tracker.preview([:root(0)]).size == size + 1 })
  stranding = steps_of(() => {
    expect tracker.apply([:remove(:root(0))]).stranded.size == size + 1
  })

  expect max(previewing, stranding) < 2 * building
}

// Previews of removals.

test "a preview that names a shared asset once for each document lists its edges only once" {
  asset = -1
  expect_no_growth_from(50, size => {
    var tracker = tracker_rooted_at(0, List.filled_by(size, document => :add_edge(document, asset)))
    removals = List.filled(size, Removal<Int>.node(asset))
    steps_of(() => { expect tracker.preview(removals) == Set.of([asset]) }) / size
  })
}

type Hub = Int where 0 <= it < 4
type Copies = Int where 1 <= it <= 100

fn widened(removal: Removal<Hub>) -> Removal<Int> {
  match removal {
    :root(node) => :root(node)
    :edge(source, target) => :edge(source, target)
    :node(node) => :node(node)
  }
}

// Besides the edges among them, the hubs each have one from and one to a hundred other nodes.
test "previewing any removals costs about as much as applying them" (
  edges: List<(Hub, Hub)>,
  drawn: List<Removal<Hub>>,
  copies: Copies,
) {
  var changes: List<Change<Int>> = edges.map(((source, target)) => :add_edge(source, target))
  for hub in 0..4 {
    for other in 100..200 {
      changes += [:add_edge(other, hub), :add_edge(hub, other + 100)]
    }
  }

  var tracker = tracker_rooted_at(0, changes)
  removals = List.filled(copies, drawn.map(widened)).flat_map(list => list)
  batch = removals.map(removal => Change<Int>.remove(removal))
  previewing = steps_of(() => { _ = tracker.preview(removals) })
  applying = steps_of(() => { _ = tracker.apply(batch) })
  expect previewing < 3 * applying
}

// Sweeps and their previews.

// Each draft uses the root, which has an edge to and from every live node, and a photo of its own.
test "a sweep and its preview cost no more when there are more live nodes" {
  // The live nodes may have been dead once.
  is_root_first = each(true, false)
  expect_no_growth(size => {
    var changes = List<Change<Int>>(), tracker = Tracker<Int>.new()
    for node in 1..size {
      changes += [:add_edge(0, node), :add_edge(node, 0), :declare(node)]
    }

    if is_root_first { _ = tracker.apply([:add_root(0)]) }
    _ = tracker.apply(changes)
    _ = tracker.apply([:add_root(0)])
    steps_of(() => {
      for time in 1..20 {
        (draft, photo) = (-time, -100 - time)
        tracker.set_clock(time)
        _ = tracker.apply([:declare(draft), :add_edge(draft, 0), :add_edge(draft, photo)])
        expected = if time > 5 { Set.of([draft + 5, photo + 5]) } else { Set() }
        expect tracker.preview_sweep(5) == expected and tracker.sweep(5) == expected
      }
    })
  })
}

// A chain of drafts shares a photo. The middle one is young, and protects the second half.
test "a sweep and its preview cost in proportion to the dead nodes and their edges" {
  photo = -2
  expect_no_growth(size => {
    var tracker = tracker_rooted_at(-1, chain(0, size))
    _ = tracker.apply(List.filled_by(size, draft => :add_edge(draft, photo)))
    tracker.set_clock(10)
    _ = tracker.apply([:declare(size / 2)])
    total = steps_of(() => {
      expect tracker.preview_sweep(5).size == size / 2 and tracker.sweep(5).size == size / 2
    })

    total / size
  })
}

// Each pair of drafts is a loop that uses the root, which has an edge to and from every live node.
test "a limited sweep and its preview cost no more when there are more live nodes" {
  (limit, expected) = each((1, 2), (3, 2), (4, 4))
  expect_no_growth(size => {
    var tracker = tracker_rooted_at(0, [])
    for node in 1..size {
      _ = tracker.apply([:add_edge(0, node), :add_edge(node, 0), :declare(node)])
    }

    for time in 1..20 {
      (a, b) = (-time, -100 - time)
      tracker.set_clock(time)
      _ = tracker.apply([:declare(a), :declare(b), :add_edge(a, b), :add_edge(b, a)])
      _ = tracker.apply([:add_edge(a, 0)])
    }

    steps_of(() => {
      expect tracker.preview_sweep(0, limit).size == expected
      expect tracker.sweep(0, limit).size == expected
    })
  })
}

test "a limited sweep costs in proportion to the dead nodes and their edges" {
  (shape, hub) = (each(0..3), -2)
  expect_no_growth(size => {
    var tracker = tracker_rooted_at(-1, List.filled_by(size, node => :declare(node)))
    if shape < 2 { tracker.set_clock(1) }
    (edges, limit, expected) = match shape {
      // A newer hub is forgotten along with all that it refers to, or else holds it all back.
      0 => (List.filled_by(size, node => Change<Int>.add_edge(hub, node)), size, size + 1)
      1 => (List.filled_by(size, node => Change<Int>.add_edge(hub, node)), size - 1, size - 1)
      // A long chain hangs from a loop that's too large, so each of its nodes is passed over.
      else => (chain(0, size - 1) + [:add_edge(size / 2, 0)], size / 4, size / 2 + 1)
    }

    _ = tracker.apply(edges)
    steps_of(() => { expect tracker.sweep(0, limit).size == expected }) / size
  })
}
