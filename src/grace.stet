// The rules for when a dead node's wait begins and ends, and for when the node is due to be swept.

import ./forest { Forest, Plan }
import ./graph { Edge, Graph, Id }
import ./references { Edits }
import ./waits { Waits }

// Brings the waits up to date after a batch. The graph and the forest are as it left them.
pub fn update_waits(edit waits: Waits, graph: Graph, forest: Forest, plan: Plan, edits: Edits) {
  for edge in edits.added {
    if not forest.is_live(edge.source) { waits.begin(edge.source) }
    if not forest.is_live(edge.target) { waits.begin(edge.target) }
  }

  for node, support in plan.supports {
    if support is none { waits.begin(node) } else { waits.end(node) }
  }

  end_isolated_waits(edit waits, graph, edits.removed)
  for node in edits.declared { waits.restart(node) }
  for edge, losses in net_losses(waits, edits) {
    if losses > 0 { waits.restart(edge.target) }
  }
}

// Ends the waits of the nodes that these removals left with no edges, which are no longer known.
pub fn end_isolated_waits(edit waits: Waits, graph: Graph, removed: [Edge]) {
  for edge in removed {
    if graph.is_isolated(edge.source) { waits.end(edge.source) }
    if graph.is_isolated(edge.target) { waits.end(edge.target) }
  }
}

// How many more times each edge was removed than added, which is 1 if the batch took it away. It
// only counts the removed edges that lead to a wait which a restart would change.
fn net_losses(waits: Waits, edits: Edits) -> Map<Edge, Int> {
  var losses = Map<Edge, Int>()
  for edge in edits.removed {
    if waits.start(edge.target) is some(start) and start < waits.clock { losses.increment(edge) }
  }

  for edge in edits.added {
    if edit losses.get(edge) is some(count) { count -= 1 }
  }

  losses
}

// The waiting nodes that aren't young, and that no path leads to from one that is. A path that
// leaves the dead nodes can't come back to them, so this never follows a live node's edges.
pub fn due_nodes(waits: Waits, graph: Graph, grace: Int) -> Set<Id> {
  var due = Set<Id>(), spared = List<Id>()
  for wait in waits.all {
    if waits.clock - wait.start < grace { spared.push(wait.node) } else { due.add(wait.node) }
  }

  while spared.pop() is some(node) {
    decreases due.size + spared.size

    for target in graph.targets(node) {
      if due.swap_remove(target) { spared.push(target) }
    }
  }

  due
}

// Whether removing the due nodes would leave this dead one with no edges. Nothing that isn't due
// has an edge to a node that is.
pub fn is_left_isolated(graph: Graph, due: Set<Id>, node: Id) -> Bool {
  due.has(node) or (graph.targets(node).is_empty() and due.has_all(graph.sources(node)))
}
