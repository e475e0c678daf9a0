// Compares the tracker with a plain model, which searches from the roots whenever it's asked.
import orphans { Change, Removal, Report, Tracker }
import random

type Model {
  roots: Set<Int> = Set(),
  edges: Set<(Int, Int)> = Set(),
  declared: Set<Int> = Set(),
  clock: Int = 0,
  // The latest time at which each node's wait began, even if it has since ended.
  starts: Map<Int, Int> = Map(),
}

fn Model.change(edit self, change: Change<Int>) {
  match change {
    :add_root(node) => @roots.add(node)
    :add_edge(source, target) => @edges.add((source, target))
    :declare(node) => @declared.add(node)
    :remove(:root(node)) => @roots.swap_remove(node)
    :remove(:edge(source, target)) => @edges.swap_remove((source, target))
    :remove(:node(node)) => {
      @roots.swap_remove(node)
      @declared.swap_remove(node)
      @edges.retain(((source, target)) => source != node and target != node)
    }
  }
}

fn Model.reached_from(self, starts: Set<Int>) -> Set<Int> {
  var reached = copy starts
  loop {
    size_before = reached.size
    for (source, target) in @edges {
      if reached.has(source) { reached.add(target) }
    }

    if reached.size == size_before { return reached }
  }
}

fn Model.live(self) -> Set<Int> { @reached_from(@roots) }

fn Model.edge_ends(self) -> Set<Int> {
  Set.of(@edges.keys().flat_map(((source, target)) => [source, target]))
}

fn Model.known(self) -> Set<Int> { @roots.union(@edge_ends()).union(@declared) }

fn Model.dead(self) -> Set<Int> { @known().difference(@live()) }

fn Model.waits(self) -> Map<Int, Int> { Map.of(@dead().keys(), node => (node, @starts[node])) }

fn Model.apply(edit self, batch: [Change<Int>]) {
  before = copy self
  for change in batch {
    @change(change)
    if change is :declare(node) { @starts[node] = @clock }
  }

  for node in @known().difference(before.known()) { @starts[node] = @clock }
  for node in before.live().difference(@live()) { @starts[node] = @clock }
  for (_, target) in before.edges.difference(@edges) { @starts[target] = @clock }
}

fn Model.due(self, grace: Int) -> Set<Int> {
  dead = @dead()
  young = dead.filter(node => @clock - @starts[node] < max(grace, 0))
  dead.difference(@reached_from(young))
}

// Removes the nodes with their edges, and returns those that this forgets.
fn Model.remove_all(edit self, nodes: [Int]) -> Set<Int> {
  known = @known()
  for node in nodes { @change(:remove(:node(node))) }
  known.difference(@known())
}

fn Model.sweep(edit self, grace: Int) -> Set<Int> { @remove_all(@due(grace).keys()) }

fn Model.forgotten_with(self, nodes: [Int]) -> Set<Int> {
  var after = copy self
  after.remove_all(nodes)
}

fn Model.breaks_a_link(self, forgotten: Set<Int>) -> Bool {
  @edges.any(((source, target)) => forgotten.has(target) and not forgotten.has(source))
}

// The node, and those that have a path to it.
fn Model.leading_to(self, node: Int) -> Set<Int> {
  backward = Model { edges: Set.of(@edges.map(((source, target)) => (target, source))) }
  backward.reached_from(Set.of([node]))
}

fn Model.is_in_loop(self, node: Int) -> Bool {
  @leading_to(node).any(other => @edges.has((node, other)))
}

// Every way to choose that many of the nodes, leaving none behind that's older than one of them.
fn Model.choices_of_oldest(self, nodes: Set<Int>, count: Int) -> Set<List<Int>> {
  var choices = Set.of([List<Int>()])
  for _ in 0..min(count, nodes.size) {
    choices = Set.of(choices.keys().flat_map(chosen => {
      left = nodes.difference(Set.of(chosen)).keys()
      earliest = left.map(node => @starts[node]).min()
      left.filter(node => @starts[node] == earliest).map(node => (chosen + [node]).sorted())
    }))
  }

  choices
}

// A limit leaves a choice among equal waits, so the model judges the tracker's answer.
fn Model.expect_allowed(self, forgotten: Set<Int>, grace: Int, limit: Int) {
  due = @due(grace).keys().sorted_by(node => @starts[node])
  expect not @breaks_a_link(forgotten)
  expect forgotten.is_empty() == (due.is_empty() or limit <= 0)
  if forgotten.is_empty() { return }

  // Unless it breaks a link, or a tie leaves a choice, taking the oldest is the only right answer.
  oldest = @forgotten_with(due.first_items(limit))
  is_tied = limit < due.size and @starts[due[limit - 1]] == @starts[due[limit]]
  if not is_tied and not @breaks_a_link(oldest) { expect forgotten == oldest }

  // If they're all declared and none is in a loop, it has to find any choice that breaks no link.
  if due.all(node => @declared.has(node) and not @is_in_loop(node)) {
    safe = @choices_of_oldest(Set.of(due), limit).filter(nodes => not @breaks_a_link(Set.of(nodes)))
    expect safe.is_empty() or safe.has(due.filter(node => forgotten.has(node)).sorted())
  }

  // A declared node always counts toward the limit, and only one loop may go over it.
  counted = forgotten.intersection(@declared)
  if counted.size > limit {
    expect counted.all(node => @leading_to(node).has_all(counted))
  }

  // A node is only passed over for a newer one if one that's at least as new leads to it.
  newest = counted.map(node => @starts[node]).max() else return
  for left in due.filter(node => not forgotten.has(node)) {
    expect @leading_to(left).any(node => @starts[node] >= newest)
  }
}

fn added_by(change: Change<Int>) -> List<Int> {
  match change {
    :add_root(node) | :declare(node) => [node]
    :add_edge(source, target) => [source, target]
    :remove(_) => []
  }
}

fn Model.is_path(self, path: [Int]) -> Bool {
  for at in 1..path.size {
    if not @edges.has((path[at - 1], path[at])) { return false }
  }

  path.first() is some(start) and @roots.has(start)
}

// A tracker and a model that get the same batches, about the nodes in 0..node_count.
type Pair { node_count: Size, tracker: Tracker<Int> = Tracker.new(), model: Model = Model {} }

fn Pair.set_clock(edit self, time: Int) {
  @tracker.set_clock(time)
  if time > @model.clock { @model.clock = time }
  expect @tracker.clock() == @model.clock
}

fn Pair.preview(self, removals: [Removal<Int>]) {
  var after = copy @model
  for removal in removals { after.change(:remove(removal)) }
  expect @tracker.preview(removals) == @model.live().difference(after.live())
}

fn Pair.apply(edit self, batch: [Change<Int>]) {
  @preview(batch.filter_map(change => if change is :remove(removal) { removal } else { none }))

  before = @model.live()
  known_or_added = @model.known().union(Set.of(batch.flat_map(added_by)))
  @model.apply(batch)
  after = @model.live()
  expected = Report {
    stranded: before.difference(after),
    revived: after.difference(before),
    forgotten: known_or_added.difference(@model.known()),
  }

  expect @tracker.apply(batch) == expected
  @expect_same_nodes()
}

fn Pair.sweep(edit self, grace: Int) {
  expected = @model.sweep(grace)
  expect @tracker.preview_sweep(grace) == expected
  expect @tracker.sweep(grace) == expected
  @expect_same_nodes()
}

fn Pair.sweep_some(edit self, grace: Int, limit: Int) -> Set<Int> {
  preview = @tracker.preview_sweep(grace, limit)
  forgotten = @tracker.sweep(grace, limit)
  expect forgotten == preview
  @model.expect_allowed(forgotten, grace, limit)
  expect forgotten == @model.remove_all(@model.due(grace).intersection(forgotten).keys())
  @expect_same_nodes()
  forgotten
}

fn Pair.expect_same_nodes(self) {
  (live, waits) = (@model.live(), @model.waits())
  expect @tracker.dead_nodes() == @model.dead()

  for node in 0..@node_count {
    expect @tracker.is_live(node) == live.has(node)
    expect @tracker.wait_start(node) == waits.get(node)
    expect @tracker.is_root(node) == @model.roots.has(node)
    expect @tracker.is_declared(node) == @model.declared.has(node)
    match @tracker.explain(node) {
      some(path) => {
        expect @model.is_path(path) and path.last() == node
        expect not path[1..].any(step => @model.roots.has(step))
        expect Set.of(path).size == path.size
      }
      none => expect not live.has(node)
    }
  }
}

fn Pair.expect_same_edges(self) {
  for source in 0..@node_count {
    for target in 0..@node_count {
      expect @tracker.has_edge(source, target) == @model.edges.has((source, target))
    }
  }
}

// With so few nodes and times, random changes often meet, and waits are often equal.
type Node = Int where 0 <= it < 5
type Ticks = Int where 0 <= it < 5
type Limit = Int where 0 <= it < 5

fn widened(change: Change<Node>) -> Change<Int> {
  match change {
    :add_root(node) => :add_root(node)
    :add_edge(source, target) => :add_edge(source, target)
    :declare(node) => :declare(node)
    :remove(:root(node)) => :remove(:root(node))
    :remove(:edge(source, target)) => :remove(:edge(source, target))
    :remove(:node(node)) => :remove(:node(node))
  }
}

// With no pause, the clock is set back.
data Round { pause: Ticks, batch: List<Change<Node>>, grace: Ticks?, limit: Limit? }

test "any batches and sweeps give the model's answers" (rounds: List<Round>) {
  var pair = Pair { node_count: 5 }
  for round in rounds {
    pair.set_clock(pair.model.clock + round.pause - 1)
    pair.apply(round.batch.map(widened))
    match (round.grace, round.limit) {
      (some(grace), none) => pair.sweep(grace)
      (some(grace), some(limit)) => { _ = pair.sweep_some(grace, limit) }
      (none, _) => {}
    }

    pair.expect_same_edges()
  }
}

// A page that's saved at some time, with its links.
data Page { time: Ticks, is_declared: Bool, links: [Node?; 2] }

test "repeating a limited sweep gives the nodes of one whole sweep, each once" (
  pages: [Page; 5],
  grace: Ticks,
  extra_room: Limit,
) {
  var pair = Pair { node_count: 5 }
  for node in [0, 1, 2, 3, 4].sorted_by(node => pages[node].time) {
    page = pages[node]
    pair.set_clock(page.time)
    pair.apply(page.links.filter_map(link => Change<Int>.add_edge(node, try link)))
    if page.is_declared { pair.apply([:declare(node)]) }
  }

  pair.set_clock(5)
  whole = pair.tracker.preview_sweep(grace)
  var parts = List<Int>()
  loop {
    part = pair.sweep_some(grace, 1 + extra_room)
    if part.is_empty() { break }
    parts += part.keys()
  }

  expect parts.sorted() == whole.keys().sorted()
}

type Day = Int where 0 <= it < 3
type Place = Int where 0 <= it < 5
type Gap = Int where 1 <= it < 7

// A declared node that's saved on some day, at some place in that day's order. Each link leads that
// far ahead among the nodes, so there are no loops.
data Draft { day: Day, place: Place, links: [Gap?; 2] }

test "a limited sweep of declared nodes takes the oldest whenever some choice of them can go" (
  drafts: [Draft; 7],
) {
  var pair = Pair { node_count: 7 }
  for node in List.filled_by(7, at => at).sorted_by(at => (drafts[at].day, drafts[at].place)) {
    pair.set_clock(drafts[node].day)
    targets = drafts[node].links.filter_map(gap => node + try gap).filter(target => target < 7)
    pair.apply(
      [Change<Int>.declare(node)] + targets.map(target => Change<Int>.add_edge(node, target))
    )
  }

  for limit in 1..7 {
    var twin = copy pair
    _ = twin.sweep_some(0, limit)
  }
}

// Keeps about `edge_count` edges and one or two roots. An edge spans at most `span` nodes, so a
// short span makes long paths.
fn Pair.random_change(self, edit rng: random.Rng, edge_count: Int, span: Int) -> Change<Int> {
  node = rng.below(@node_count)
  roots = @model.roots
  edges = @model.edges
  match rng.below(21) {
    0 => :remove(:node(node))
    1 if roots.size >= 2 => :remove(:root(roots.key_at(rng.below(roots.size))))
    1 => :add_root(node)
    2 => :declare(node)
    _ if rng.below(2 * edge_count) < edges.size => {
      (source, target) = edges.key_at(rng.below(edges.size))
      :remove(:edge(source, target))
    }
    else => :add_edge(node, (node + rng.below(2 * span + 1) - span).floor_mod(@node_count))
  }
}

test "a long run on a larger graph gives the model's answers" {
  (edge_count, span) = each((60, 15), (120, 15), (150, 2), (400, 15))
  var rng = random.new(each(1, 2)), pair = Pair { node_count: 30 }
  for time in 0..600 {
    pair.set_clock(time)
    pair.apply(
      List.filled_by(1 + rng.below(6), _ => pair.random_change(edit rng, edge_count, span))
    )
  }

  pair.expect_same_edges()
}

// It has few edges, so that many nodes are dead.
test "a long run with sweeps gives the model's answers" {
  (edge_count, span) = each((25, 15), (40, 2), (60, 4))
  var rng = random.new(each(1, 2)), pair = Pair { node_count: 30 }
  for time in 0..600 {
    pair.set_clock(time)
    pair.apply(
      List.filled_by(1 + rng.below(6), _ => pair.random_change(edit rng, edge_count, span))
    )

    if rng.below(5) == 0 { pair.sweep(rng.below(40)) }
  }

  pair.expect_same_edges()
}

// The clock moves only now and then, so that some waits are equal.
test "a long run with limited sweeps gives answers that the model allows" {
  (edge_count, span) = each((25, 15), (40, 2), (60, 4))
  var rng = random.new(each(1, 2)), pair = Pair { node_count: 30 }
  for round in 0..600 {
    pair.set_clock(round / 2)
    pair.apply(
      List.filled_by(1 + rng.below(6), _ => pair.random_change(edit rng, edge_count, span))
    )

    if rng.below(2) == 0 { pair.apply([:declare(rng.below(30))]) }
    if rng.below(5) == 0 { _ = pair.sweep_some(rng.below(10), rng.below(5)) }
  }

  pair.expect_same_edges()
}
