// Runs the tracker on large graphs of awkward shapes, and checks its answers and its times. It
// takes the number of nodes as an argument, but the uploads and the backlog always have at least a
// million.
import orphans { Change, Tracker }
import random
import runtime

// A job fails if it takes this many times as long as usual. That leaves room for a slow machine,
// but not for work that grows with the square of the size. tests/work.tests has closer limits.
const max_slowdown = 10

fn main() {
  size = match Env.args() {
    [] => 100_000
    [count] => count.to_int() else panic("the size is a number")
    else => panic("the size is the only argument")
  }

  ring(size)
  history(size)
  shared_asset(size)
  queue(size)
  moving_gallery(size)
  moving_folder(size)
  uploads(max(size, 1_000_000))
  backlog(max(size, 1_000_000))
  random_graph(size)
}

// `usual_ns` is about what each of the `count` items takes, with a million nodes.
fn timed(label: Str, count: Int, usual_ns: Int, work: fn()) {
  start = cpu_micros()
  work()
  micros = cpu_micros() - start
  each_ns = micros * 1000 / count
  Console.print("{label.pad_end(48)} {micros / 1000} ms, {each_ns} ns each")

  // A job that takes under 50 ms is too short to judge.
  if micros > 50_000 and each_ns > max_slowdown * usual_ns { panic("too slow: {label}") }
}

// Unlike the clock, this leaves out the time that other programs take.
fn cpu_micros() -> Int {
  runtime.read(:cpu_micros) else panic("a native program knows its CPU time")
}

fn check(holds: Bool, what: Str) {
  if not holds { panic("wrong answer: {what}") }
}

fn ring(size: Int) {
  var tracker = Tracker<Int>.new()
  _ = tracker.apply(List.filled_by(size, node => :add_edge(node, (node + 1) % size)))
  timed("ring: revive every node", size, 200, () => {
    check(tracker.apply([:add_root(0)]).revived.size == size, "a root revives the ring")
  })

  timed("ring: explain the farthest node", size, 10, () => {
    check(tracker.explain(size - 1)?.size == size, "the path goes all the way around")
  })

  timed("ring: preview stranding every node", size, 250, () => {
    check(tracker.preview([:root(0)]).size == size, "the ring needs its root")
  })

  timed("ring: strand every node", size, 250, () => {
    check(tracker.apply([:remove(:root(0))]).stranded.size == size, "the ring is stranded")
  })

  timed("ring: list the dead nodes", size, 100, () => {
    check(tracker.dead_nodes().size == size, "the ring keeps its edges")
  })

  tracker.set_clock(10)
  _ = tracker.apply([:declare(0)])
  timed("ring: protect every node from a sweep", size, 150, () => {
    check(tracker.sweep(10).is_empty(), "one young node protects the ring")
  })

  timed("ring: preview sweeping every node", size, 200, () => {
    check(tracker.preview_sweep(0).size == size, "the ring is due")
  })

  timed("ring: preview a sweep with a limit", size, 800, () => {
    check(tracker.preview_sweep(0, limit: 1).size == size, "a limit can't split the ring")
  })

  timed("ring: sweep every node", size, 500, () => {
    check(tracker.sweep(0).size == size, "the ring goes as a whole")
  })
}

// Each version refers to the one before it, and only the latest is a root.
fn history(size: Int) {
  var tracker = Tracker<Int>.new()
  _ = tracker.apply([:add_root(0)])
  timed("history: move the root to a new version", size, 600, () => {
    for version in 1..size {
      before = version - 1
      report =
        tracker.apply([:remove(:root(before)), :add_root(version), :add_edge(version, before)])
      check(report.stranded.is_empty() and report.revived.size == 1, "only the new version changes")
    }
  })

  check(tracker.explain(0)?.size == size, "the first version is reached through all the others")
}

// Every document refers to one asset. Stranded documents keep their edges, so the asset's search
// for support has more and more dead sources to pass.
fn shared_asset(size: Int) {
  asset = -1
  var tracker = Tracker<Int>.new()
  for document in 0..size {
    _ = tracker.apply([:add_root(document), :add_edge(document, asset)])
  }

  timed("shared asset: strand its documents in turn", size, 400, () => {
    for document in 0..size {
      stranded = tracker.apply([:remove(:root(document))]).stranded
      check(stranded.has(asset) == (document == size - 1), "the asset goes with the last document")
    }
  })
}

// Each item refers to the next, and to an asset that has as many parts as there are items.
fn queue(size: Int) {
  asset = -1
  links = List.filled_by(size, item => Change<Int>.add_edge(item, item + 1))
  uses = List.filled_by(size, item => Change<Int>.add_edge(item, asset))
    + List.filled_by(size, part => Change<Int>.add_edge(asset, -2 - part))
  for (order, edges) in [("first", links + uses), ("last", uses + links)] {
    var tracker = Tracker<Int>.new()
    _ = tracker.apply([Change<Int>.add_root(0)] + edges)
    timed("queue: drain it, with its links loaded {order}", size, 1000, () => {
      for item in 0..size {
        stranded = tracker.apply([:remove(:root(item)), :add_root(item + 1)]).stranded
        expected = if item == size - 1 { size + 2 } else { 1 }
        check(stranded.size == expected, "the asset and its parts go with the last item")
      }
    })
  }
}

// Each day's post gets a link from the last, then a root or a link from one, and then the gallery.
fn moving_gallery(size: Int) {
  (gallery, home, days) = (0, Int.min_value(), 10_000)
  for (label, are_posts_roots) in [("root", true), ("post", false)] {
    var tracker = Tracker<Int>.new()
    _ = tracker.apply([:add_root(home), :add_edge(home, -1), :add_edge(-1, gallery)])
    _ = tracker.apply(List.filled_by(size, photo => :add_edge(gallery, photo + 1)))
    timed("gallery: move it to a new {label}", days, 3000, () => {
      for last in reverse -days..0 {
        post = last - 1
        hold: Change<Int> = if are_posts_roots { :add_root(post) } else { :add_edge(home, post) }
        _ = tracker.apply([:add_edge(last, post), hold])
        report = tracker.apply([:add_edge(post, gallery), :remove(:edge(last, gallery))])
        check(report.stranded.is_empty(), "the gallery has moved")
      }
    })
  }
}

// The folder goes to and fro between two roots, and its files link back to it.
fn moving_folder(size: Int) {
  (folder, rounds) = (0, size / 10)
  var tracker = Tracker<Int>.new(), root = -1
  _ = tracker.apply([:add_root(-1), :add_root(-2), :add_edge(root, folder)])
  for file in 1..=size {
    _ = tracker.apply([:add_edge(folder, file), :add_edge(file, folder)])
  }

  timed("folder: link, delete a file, preview and unlink", rounds, 3500, () => {
    for round in 1..=rounds {
      _ = tracker.apply([:add_edge(-3 - root, folder)])
      _ = tracker.apply([:remove(:node(5 * round))])
      check(tracker.preview([:edge(root, folder)]).is_empty(), "the old link can go")
      check(tracker.apply([:remove(:edge(root, folder))]).stranded.is_empty(), "the folder stays")
      root = -3 - root
    }
  })
}

// A root has edges to many declared nodes. An upload that's never linked comes at each tick.
fn uploads(size: Int) {
  (root, rounds, grace) = (0, 10_000, 30)
  var tracker = Tracker<Int>.new()
  _ = tracker.apply([:add_root(root)])
  timed("uploads: link and declare the live nodes", size, 600, () => {
    _ = tracker.apply(List.filled_by(size, node => :add_edge(root, node + 1)))
    _ = tracker.apply(List.filled_by(size, node => :declare(node + 1)))
  })

  timed("uploads: declare one, and sweep", rounds, 1500, () => {
    for time in 1..=rounds {
      tracker.set_clock(time)
      _ = tracker.apply([:declare(-time)])
      expected = if time > grace { Set.of([grace - time]) } else { Set() }
      check(tracker.sweep(grace) == expected, "an upload goes when its grace period is over")
    }
  })
}

// A root has edges to many declared nodes, and a tenth as many uploads have fallen due.
fn backlog(size: Int) {
  (root, due_count, limit) = (0, size / 10, 1000)
  var tracker = Tracker<Int>.new()
  _ = tracker.apply([:add_root(root)])
  _ = tracker.apply(List.filled_by(size, node => :add_edge(root, node + 1)))
  _ = tracker.apply(List.filled_by(size, node => :declare(node + 1)))
  for time in 1..=due_count {
    tracker.set_clock(time)
    _ = tracker.apply([:declare(-time)])
  }

  tracker.set_clock(2 * due_count)
  for first in [1, 1 + limit] {
    timed("backlog: sweep {limit} uploads, from number {first}", due_count, 300, () => {
      expected = Set.of(List.filled_by(limit, at => -(first + at)))
      check(tracker.sweep(30, limit) == expected, "the oldest uploads go first")
    })
  }
}

// Three edges for each node, and ten roots.
fn random_graph(size: Int) {
  var rng = random.new(1), tracker = Tracker<Int>.new(), live_count = 0
  var edges = Set<(Int, Int)>()
  while edges.size < 3 * size { edges.add((rng.below(size), rng.below(size))) }
  roots = List.filled_by(10, node => node)
  timed("random: load the edges", edges.size, 900, () => {
    _ = tracker.apply(edges.map(((source, target)) => :add_edge(source, target)))
    live_count = tracker.apply(roots.map(root => :add_root(root))).revived.size
  })

  timed("random: replace one edge in each batch", size, 3000, () => {
    for _ in 0..size {
      gone = edges.key_at(rng.below(edges.size))
      fresh = (rng.below(size), rng.below(size))
      edges.swap_remove(gone)
      edges.add(fresh)
      report = tracker.apply([:remove(:edge(gone.0, gone.1)), :add_edge(fresh.0, fresh.1)])
      live_count += report.revived.size - report.stranded.size
    }
  })

  var reached = List<Bool>()
  timed("random: one plain search, for comparison", size, 550, () => {
    reached = plain_search(size, roots, edges)
  })

  check(live_count == reached.count(is_reached => is_reached), "the reports add up")
  for node, is_reached in reached { check(tracker.is_live(node) == is_reached, "node {node}") }

  timed("random: strand every node", size, 2000, () => {
    report = tracker.apply(roots.map(root => :remove(:root(root))))
    check(report.stranded.size == live_count, "nothing is live without a root")
  })
}

fn plain_search(size: Int, roots: [Int], edges: Set<(Int, Int)>) -> List<Bool> {
  var targets = List.filled(size, List<Int>()), reached = List.filled(size, false)
  for (source, target) in edges { targets[source].push(target) }
  var waiting = copy roots
  while waiting.pop() is some(node) {
    if not reached[node] { waiting.extend(targets[node]) }
    reached[node] = true
  }

  reached
}
