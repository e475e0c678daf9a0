// Helps tests to build trackers, batches and the sets that they expect.
import orphans { Change, Tracker }
import random

// A new tracker that has had this one batch.
pub fn tracker_with(changes: [Change<Text>]) -> Tracker<Text> {
  var tracker = Tracker<Text>.new()
  _ = tracker.apply(changes)
  tracker
}

// The root comes in a second batch, so each node's first parent is on a shortest path from it.
pub fn tracker_rooted_at(root: Int, edges: [Change<Int>]) -> Tracker<Int> {
  var tracker = Tracker<Int>.new()
  _ = tracker.apply(edges)
  _ = tracker.apply([:add_root(root)])
  tracker
}

// A batch that adds these roots, and then these edges.
pub fn graph_of(roots: [Str], edges: [(Str, Str)]) -> List<Change<Text>> {
  var changes = List<Change<Text>>()
  for root in roots { changes.push(:add_root(root)) }
  for (source, target) in edges { changes.push(:add_edge(source, target)) }
  changes
}

pub fn nodes(names: [Text]) -> Set<Text> { Set.of(names) }

// The edges of a path from first to last, through each number in between. It may count down.
pub fn chain(first: Int, last: Int) -> List<Change<Int>> {
  chain_pairs(first, last).map(((source, target)) => :add_edge(source, target))
}

// The same edges, each as its source and its target.
pub fn chain_pairs(first: Int, last: Int) -> List<(Int, Int)> {
  step = (last - first).sign()
  List.filled_by((last - first).abs(), at => (first + at * step, first + (at + 1) * step))
}

expect chain(1, 3) == [Change<Int>.add_edge(1, 2), :add_edge(2, 3)]
expect chain_pairs(-1, -3) == [(-1, -2), (-2, -3)] and chain_pairs(5, 5).is_empty()

// The order in which a batch lists its changes.
pub type Order = as_given | backward | shuffled(u8)

pub fn Order.arrange(self, take changes: List<Change<Int>>) -> List<Change<Int>> {
  match self {
    :as_given => {}
    :backward => changes.reverse()
    :shuffled(seed) => {
      var rng = random.new(seed)
      rng.shuffle(edit changes)
    }
  }

  changes
}
