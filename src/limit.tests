type Orphan = Int where 0 <= it < 6
type Start = Int where 0 <= it < 6

// Nodes that are all due. Each one's wait began at its entry in `starts`.
type Orphans { due: Set<Id>, waits: Waits, graph: Graph }

fn orphans_of(starts: [Start], edges: [(Orphan, Orphan)]) -> Orphans {
  var due = Set<Id>(), waits = Waits.new(), graph = Graph.new()
  for node in 0..starts.size { due.add(node) }
  for node in due.keys().sorted_by(node => starts[node]) {
    waits.set_clock(starts[node])
    waits.begin(node)
  }

  for (source, target) in edges { _ = graph.add(Edge { source, target }) }
  Orphans { due, waits, graph }
}

// The node, and those that have a path to it.
fn Orphans.leading_to(self, node: Id) -> Set<Id> {
  var found = Set.of([node])
  for _ in @due {
    for known in found.keys() { found.add_all(@graph.sources(known)) }
  }

  found
}

// The node, and those that are in a loop with it.
fn Orphans.group_of(self, node: Id) -> Set<Id> {
  @leading_to(node).filter(other => @leading_to(other).has(node))
}

fn Orphans.order(self) -> List<Id> { in_turn_order(@due, @waits, @graph) }

test "an old node's turn comes just after a newer one that refers to it" {
  (photo, upload, draft, latest) = (0, 1, 2, 3)
  expect orphans_of([0, 1, 2, 3], [(2, 0)]).order() == [upload, draft, photo, latest]
}

test "the nodes are listed by their turns, and no group begins before one that leads to it" (
  starts: [Start; 6],
  edges: List<(Orphan, Orphan)>,
) {
  orphans = orphans_of(starts, edges)
  order = orphans.order()
  expect order.sorted() == [0, 1, 2, 3, 4, 5]
  var latest = 0
  for at, node in order {
    leading = orphans.leading_to(node)
    latest = max(latest, starts[node])
    expect leading.map(other => starts[other]).max() == latest

    so_far = Set.of(order[..at + 1])
    for other in leading { expect so_far.has_any(orphans.group_of(other)) }
  }
}
