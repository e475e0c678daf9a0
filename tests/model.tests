// Compares the tracker with a plain model, which searches from the roots whenever it's asked.
import orphans { Change, Removal, Report, Tracker }
import random

type Model {
  roots: Set<Int> = Set(),
  edges: Set<(Int, Int)> = Set(),
  declared: Set<Int> = Set(),
  clock: Int = 0,
  // The latest time at which each node's wait began, even if it has since ended.
  starts: Map<Int, Int> = Map(),
}

fn Model.change(edit self, change: Change<Int>) {
  match change {
    :add_root(node) => @roots.add(node)
    :add_edge(source, target) => @edges.add((source, target))
    :declare(node) => @declared.add(node)
    :remove(:root(node)) => @roots.swap_remove(node)
    :remove(:edge(source, target)) => @edges.swap_remove((source, target))
    :remove(:node(node)) => {
      @roots.swap_remove(node)
      @declared.swap_remove(node)
      @edges.retain(((source, target)) => source != node and target != node)
    }
  }
}

fn Model.reached_from(self, starts: Set<Int>) -> Set<Int> {
  var reached = copy starts
  loop {
    size_before = reached.size
    for (source, target) in @edges {
      if reached.has(source) { reached.add(target) }
    }

    if reached.size == size_before { return reached }
  }
}

fn Model.live(self) -> Set<Int> { @reached_from(@roots) }

fn Model.edge_ends(self) -> Set<Int> {
  Set.of(@edges.keys().flat_map(((source, target)) => [source, target]))
}

fn Model.known(self) -> Set<Int> { @roots.union(@edge_ends()).union(@declared) }

fn Model.dead(self) -> Set<Int> { @known().difference(@live()) }

fn Model.waits(self) -> Map<Int, Int> { Map.of(@dead().keys(), node => (node, @starts[node])) }

fn Model.apply(edit self, batch: [Change<Int>]) {
  before = copy self
  for change in batch {
    @change(change)
    if change is :declare(node) { @starts[node] = @clock }
  }

  for node in @known().difference(before.known()) { @starts[node] = @clock }
  for node in before.live().difference(@live()) { @starts[node] = @clock }
  for (_, target) in before.edges.difference(@edges) { @starts[target] = @clock }
}

fn Model.sweep(edit self, grace: Int) -> Set<Int> {
  (known, dead) = (@known(), @dead())
  young = dead.filter(node => @clock - @starts[node] < max(grace, 0))
  for node in dead.difference(@reached_from(young)) { @change(:remove(:node(node))) }
  known.difference(@known())
}

fn added_by(change: Change<Int>) -> List<Int> {
  match change {
    :add_root(node) | :declare(node) => [node]
    :add_edge(source, target) => [source, target]
    :remove(_) => []
  }
}

fn Model.is_path(self, path: [Int]) -> Bool {
  for at in 1..path.size {
    if not @edges.has((path[at - 1], path[at])) { return false }
  }

  path.first() is some(start) and @roots.has(start)
}

// A tracker and a model that get the same batches, about the nodes in 0..node_count.
type Pair { node_count: Size, tracker: Tracker<Int> = Tracker.new(), model: Model = Model {} }

fn Pair.set_clock(edit self, time: Int) {
  @tracker.set_clock(time)
  if time > @model.clock { @model.clock = time }
  expect @tracker.clock() == @model.clock
}

fn Pair.preview(self, removals: [Removal<Int>]) {
  var after = copy @model
  for removal in removals { after.change(:remove(removal)) }
  expect @tracker.preview(removals) == @model.live().difference(after.live())
}

fn Pair.apply(edit self, batch: [Change<Int>]) {
  @preview(batch.filter_map(change => if change is :remove(removal) { removal } else { none }))

  before = @model.live()
  known_or_added = @model.known().union(Set.of(batch.flat_map(added_by)))
  @model.apply(batch)
  after = @model.live()
  expected = Report {
    stranded: before.difference(after),
    revived: after.difference(before),
    forgotten: known_or_added.difference(@model.known()),
  }

  expect @tracker.apply(batch) == expected
  @expect_same_nodes()
}

fn Pair.sweep(edit self, grace: Int) {
  expected = @model.sweep(grace)
  expect @tracker.preview_sweep(grace) == expected
  expect @tracker.sweep(grace) == expected
  @expect_same_nodes()
}

fn Pair.expect_same_nodes(self) {
  (live, waits) = (@model.live(), @model.waits())
  expect @tracker.dead_nodes() == @model.dead()

  for node in 0..@node_count {
    expect @tracker.is_live(node) == live.has(node)
    expect @tracker.wait_start(node) == waits.get(node)
    expect @tracker.is_root(node) == @model.roots.has(node)
    expect @tracker.is_declared(node) == @model.declared.has(node)
    match @tracker.explain(node) {
      some(path) => {
        expect @model.is_path(path) and path.last() == node
        expect not path[1..].any(step => @model.roots.has(step))
        expect Set.of(path).size == path.size
      }
      none => expect not live.has(node)
    }
  }
}

fn Pair.expect_same_edges(self) {
  for source in 0..@node_count {
    for target in 0..@node_count {
      expect @tracker.has_edge(source, target) == @model.edges.has((source, target))
    }
  }
}

// With so few nodes, random changes often meet.
type Few = Int where 0 <= it < 5

fn widened(change: Change<Few>) -> Change<Int> {
  match change {
    :add_root(node) => :add_root(node)
    :add_edge(source, target) => :add_edge(source, target)
    :declare(node) => :declare(node)
    :remove(:root(node)) => :remove(:root(node))
    :remove(:edge(source, target)) => :remove(:edge(source, target))
    :remove(:node(node)) => :remove(:node(node))
  }
}

// With no pause, the clock is set back.
data Round { pause: Few, batch: List<Change<Few>>, grace: Few? }

test "any batches and sweeps give the model's answers" (rounds: List<Round>) {
  var pair = Pair { node_count: 5 }
  for round in rounds {
    pair.set_clock(pair.model.clock + round.pause - 1)
    pair.apply(round.batch.map(widened))
    if round.grace is some(grace) { pair.sweep(grace) }
    pair.expect_same_edges()
  }
}

// Keeps about `edge_count` edges and one or two roots. An edge spans at most `span` nodes, so a
// short span makes long paths.
fn Pair.random_change(self, edit rng: random.Rng, edge_count: Int, span: Int) -> Change<Int> {
  node = rng.below(@node_count)
  roots = @model.roots
  edges = @model.edges
  match rng.below(21) {
    0 => :remove(:node(node))
    1 if roots.size >= 2 => :remove(:root(roots.key_at(rng.below(roots.size))))
    1 => :add_root(node)
    2 => :declare(node)
    _ if rng.below(2 * edge_count) < edges.size => {
      (source, target) = edges.key_at(rng.below(edges.size))
      :remove(:edge(source, target))
    }
    else => :add_edge(node, (node + rng.below(2 * span + 1) - span).floor_mod(@node_count))
  }
}

test "a long run on a larger graph gives the model's answers" {
  (edge_count, span) = each((60, 15), (120, 15), (150, 2), (400, 15))
  var rng = random.new(each(1, 2)), pair = Pair { node_count: 30 }
  for time in 0..600 {
    pair.set_clock(time)
    pair.apply(
      List.filled_by(1 + rng.below(6), _ => pair.random_change(edit rng, edge_count, span))
    )
  }

  pair.expect_same_edges()
}

// It has few edges, so that many nodes are dead.
test "a long run with sweeps gives the model's answers" {
  (edge_count, span) = each((25, 15), (40, 2), (60, 4))
  var rng = random.new(each(1, 2)), pair = Pair { node_count: 30 }
  for time in 0..600 {
    pair.set_clock(time)
    pair.apply(
      List.filled_by(1 + rng.below(6), _ => pair.random_change(edit rng, edge_count, span))
    )

    if rng.below(5) == 0 { pair.sweep(rng.below(40)) }
  }

  pair.expect_same_edges()
}
