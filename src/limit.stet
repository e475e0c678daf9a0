// Chooses which of the due nodes a sweep takes, when its limit doesn't allow them all.
//
// A node can't go while one that stays refers to it, or that link would break. So a loop can only
// go as a whole. A *group* is the nodes that have paths to each other, or one that's in no loop.

import ./graph { Edge, Graph, Id }
import ./waits { Time, Waits }

type Step = enter(Id) | leave(Id)

// Lists the due nodes by their turns. A node's turn is the latest start among its own wait and
// those of the nodes that have a path to it, and each turn opens with a node whose own wait began
// then. No group's first node comes before that of a group that refers to it.
//
// That's the reverse of the order in which depth-first searches leave the nodes, if each search
// begins at the newest node that's left.
fn in_turn_order(due: Set<Id>, waits: Waits, graph: Graph) -> List<Id> {
  var unseen = copy due, order = List<Id>()
  var steps = oldest_first(due.keys(), waits).map(node => Step.enter(node))
  while steps.pop() is some(step) {
    decreases (unseen.size, steps.size)

    match step {
      :enter(node) => {
        if not unseen.swap_remove(node) { continue }
        steps.push(:leave(node))
        for target in graph.targets(node) {
          if unseen.has(target) { steps.push(:enter(target)) }
        }
      }
      :leave(node) => order.push(node)
    }
  }

  order.reverse()
  order
}

// Nodes whose waits are equal stay in their order.
fn oldest_first(take nodes: List<Id>, waits: Waits) -> List<Id> {
  nodes.sort_by_int(node => start_of(node, waits))
  nodes
}

fn start_of(node: Id, waits: Waits) -> Time {
  waits.start(node) else panic("a due node has a wait")
}
