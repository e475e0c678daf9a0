import ./suspects { max_climb }
import /tests/building { chain_pairs }

// A graph, and a forest that follows it. Node 0 is the anchor.
type Tracked { graph: Graph = Graph.new(), forest: Forest = Forest.new() }

fn edges_of(pairs: [(Int, Int)]) -> List<Edge> {
  pairs.map(((source, target)) => Edge { source, target })
}

fn Tracked.add(edit self, pairs: [(Int, Int)]) {
  added = edges_of(pairs)
  for edge in added { _ = @graph.add(edge) }
  @forest.commit(@forest.plan(@graph, added, []))
}

fn Tracked.remove(edit self, pairs: [(Int, Int)]) {
  removed = edges_of(pairs)
  for edge in removed { _ = @graph.remove(edge) }
  @forest.commit(@forest.plan(@graph, [], removed))
}

fn Tracked.live_nodes(self) -> List<Id> {
  var live = List<Id>()
  for node in 1..@forest.supports.size {
    if @forest.is_live(node) { live.push(node) }
  }

  live
}

test "one edge revives all that it leads to" {
  var tracked = Tracked {}
  tracked.add([(1, 2), (2, 3), (3, 1), (4, 1)])
  expect tracked.live_nodes() == []
  tracked.add([(anchor, 2)])
  expect tracked.live_nodes() == [1, 2, 3]
}

test "the edges of a path can come in any order" {
  var tracked = Tracked {}
  tracked.add([(2, 3), (1, 2), (anchor, 1), (3, 4)])
  expect tracked.live_nodes() == [1, 2, 3, 4]
}

test "a loop can't hold itself up" {
  var tracked = Tracked {}
  tracked.add([(anchor, 1), (1, 2), (2, 3), (3, 2), (3, 3)])
  tracked.remove([(1, 2)])
  expect tracked.live_nodes() == [1]
}

test "a node that loses its parent moves to another" {
  var tracked = Tracked {}
  tracked.add([(anchor, 1), (anchor, 2), (1, 3), (2, 3), (3, 4)])
  tracked.remove([(anchor, 1)])
  expect tracked.live_nodes() == [2, 3, 4]
  expect tracked.forest.support(3)?.parent == 2
}

test "a loop is saved by an edge into its far side" {
  var tracked = Tracked {}
  tracked.add([(anchor, 1), (1, 2), (2, 3), (3, 1)])
  tracked.add([(anchor, 4), (4, 5), (5, 6), (6, 7), (7, 3)])
  tracked.remove([(anchor, 1)])
  expect tracked.live_nodes() == [1, 2, 3, 4, 5, 6, 7]
}

test "a subtree moves deeper without a visit to its nodes" {
  var tracked = Tracked {}
  tracked.add(chain_pairs(anchor, 10) + [(anchor, 100)] + chain_pairs(100, 1000) + [(10, 100)])
  plan = tracked.forest.plan_without(tracked.graph, edges_of([(anchor, 100)]))
  expect plan.supports.all((node, support) => node <= 100 and support is not none)
}

test "a subtree survives a move to a parent that's too deep to climb from" {
  depth = max_climb + each(-2..=2)
  var tracked = Tracked {}
  tracked.add(chain_pairs(anchor, depth) + [(anchor, 100)] + chain_pairs(100, 110) + [(depth, 100)])
  before = tracked.live_nodes()
  tracked.remove([(anchor, 100)])
  expect tracked.live_nodes() == before
  expect tracked.forest.path_to(tracked.graph, 110).size == depth + 11
}

// No run would get this far, so it starts at the limit.
test "a node still finds its new parent when ranks can't fall any further" {
  var tracked = Tracked { forest: Forest { supports: [Support { parent: anchor, rank: 0 }] } }
  tracked.add([(anchor, 1), (anchor, 2), (1, 2), (2, 3)])
  tracked.remove([(anchor, 2)])
  expect tracked.forest.path_to(tracked.graph, 3) == [1, 2, 3]
}

test "ranks that have risen too far are renumbered, and every node keeps its path" {
  start = Support { parent: anchor, rank: max_rank - each(0..5) }
  var tracked = Tracked { forest: Forest { supports: [start] } }
  tracked.add([(anchor, 7), (7, 2), (7, 3), (3, 5), (5, 1), (1, 6), (6, 3), (4, 1)])
  expect tracked.forest.support(anchor)?.rank == first_rank
  expect tracked.live_nodes() == [1, 2, 3, 5, 6, 7]
  expect tracked.forest.path_to(tracked.graph, 6) == [7, 3, 5, 1, 6]
  tracked.remove([(7, 3)])
  expect tracked.live_nodes() == [2, 7]
}

test "a search for a parent resumes where the last one ended, and wraps around" {
  var tracked = Tracked {}
  tracked.add([(anchor, 1), (anchor, 2), (anchor, 3), (1, 9), (2, 9), (3, 9)])
  tracked.remove([(anchor, 1)])
  tracked.add([(anchor, 1)])
  tracked.remove([(anchor, 2)])
  expect tracked.forest.support(9)?.parent == 3
  tracked.remove([(anchor, 3)])
  expect tracked.forest.support(9)?.parent == 1
}

// Node 100 is at the end of a long path, and has since become a root. Node 200 has many below it.
fn with_a_shortcut(take tracked: Tracked, family: Size) -> Tracked {
  tracked.add(chain_pairs(anchor, 110) + [(anchor, 200)] + chain_pairs(200, 200 + family))
  tracked.add([(anchor, 100), (102, 200)])
  tracked
}

test "a subtree takes a detour to a parent that's too deep to climb from" {
  var tracked = with_a_shortcut(Tracked {}, 1000)
  plan = tracked.forest.plan_without(tracked.graph, edges_of([(anchor, 200)]))
  expect plan.supports.keys().sorted() == [anchor, 100, 101, 102, 200]
  tracked.remove([(anchor, 200)])
  expect tracked.forest.parent(100) == anchor and tracked.forest.parent(200) == 102

  // The nodes on the detour can go back to their old parents.
  before = tracked.live_nodes()
  tracked.remove([(anchor, 100)])
  expect tracked.live_nodes() == before
  expect tracked.forest.path_to(tracked.graph, 200).size == 103
}

test "a small subtree takes no detour" {
  var tracked = with_a_shortcut(Tracked {}, 4)
  tracked.remove([(anchor, 200)])
  expect tracked.forest.parent(100) == 99 and tracked.forest.parent(200) == 102
}

test "a subtree survives a detour for which ranks can't fall far enough" {
  start = Support { parent: anchor, rank: each(0..5) }
  var tracked = with_a_shortcut(Tracked { forest: Forest { supports: [start] } }, 1000)
  tracked.remove([(anchor, 200)])
  expect tracked.forest.path_to(tracked.graph, 201) == [100, 101, 102, 200, 201]
}

test "a node keeps only a few spares, and none once it's dead" {
  var tracked = Tracked {}
  for source in 2..200 { tracked.add([(anchor, source), (source, 1)]) }
  expect tracked.forest.spares.keys() == [1] and tracked.forest.spares_of(1).first() == 199
  expect spares_kept <= tracked.forest.spares_of(1).size <= 2 * spares_kept
  tracked.remove(List.filled_by(198, at => (anchor, 2 + at)))
  expect tracked.forest.spares.is_empty()
}
