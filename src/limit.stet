// Chooses which of the due nodes a sweep takes, when its limit doesn't allow them all.
//
// A node can't go while one that stays refers to it, or that link would break. So a loop can only
// go as a whole. A *group* is the nodes that have paths to each other, or one that's in no loop.

import ./grace { is_left_isolated }
import ./graph { Edge, Graph, Id }
import ./waits { Time, Waits }

type Step = enter(Id) | leave(Id)

// The due nodes to remove, which are the oldest unless that would break a link.
pub fn within_limit(take due: Set<Id>, waits: Waits, graph: Graph, limit: Int) -> Set<Id> {
  if due.size <= limit { return due }
  if limit <= 0 { return Set() }
  order = in_turn_order(due, waits, graph)
  oldest = Set.of(oldest_first(order, waits)[..limit])
  if can_go_alone(oldest, graph) { oldest } else { take_in_turns(order, due, waits, graph, limit) }
}

// Whether removing these nodes breaks no link. Any other that refers to one of them has to be left
// with no edge, so that it's forgotten too. A declared node still has its edge to the anchor.
fn can_go_alone(nodes: Set<Id>, graph: Graph) -> Bool {
  // Each source is only looked at once, since it may refer to all of the nodes.
  var sources = Set<Id>()
  for node in nodes { sources.add_all(graph.sources(node)) }
  sources.all(source => is_left_isolated(graph, nodes, source))
}

// Takes whole groups, turn by turn, while they fit. If that takes nothing, the first group is a
// loop that will never fit, so it goes alone.
fn take_in_turns(order: [Id], due: Set<Id>, waits: Waits, graph: Graph, limit: Int) -> Set<Id> {
  var untried = copy due, taken = Set<Id>()
  var turn = 0, is_turn_unfinished = false
  for node in order {
    start = start_of(node, waits)
    if taken.size == limit or (start > turn and is_turn_unfinished) { break }
    turn = max(turn, start)

    group = split_off_group(edit untried, graph, node)
    is_free = group.all(member => {
      graph.sources(member).all(source => taken.has(source) or group.has(source))
    })

    if is_free and group.size <= limit - taken.size {
      taken.add_all(group)
    } else {
      is_turn_unfinished = true
    }
  }

  if not taken.is_empty() { return taken }
  untried = due
  split_off_group(edit untried, graph, order[0])
}

// Removes and returns the node and those that have a path to it, as far as they're among `nodes`.
// That's just its group, if those that refer to the group have already been removed.
fn split_off_group(edit nodes: Set<Id>, graph: Graph, node: Id) -> Set<Id> {
  var group = Set<Id>(), found = List<Id>()
  if nodes.swap_remove(node) { found.push(node) }
  while found.pop() is some(target) {
    decreases nodes.size + found.size

    group.add(target)
    for source in graph.sources(target) {
      if nodes.swap_remove(source) { found.push(source) }
    }
  }

  group
}

// Lists the due nodes by their turns. A node's turn is the latest start among its own wait and
// those of the nodes that have a path to it, and each turn opens with a node whose own wait began
// then. No group's first node comes before that of a group that refers to it.
//
// That's the reverse of the order in which depth-first searches leave the nodes, if each search
// begins at the newest node that's left.
fn in_turn_order(due: Set<Id>, waits: Waits, graph: Graph) -> List<Id> {
  var unseen = copy due, order = List<Id>()
  for node in reverse oldest_first(due.keys(), waits) {
    order += split_off_reached(edit unseen, graph, node)
  }

  order.reversed()
}

// Removes and returns the nodes that a depth-first search among them reaches from the first, in the
// order in which it leaves them.
fn split_off_reached(edit nodes: Set<Id>, graph: Graph, first: Id) -> List<Id> {
  var reached = List<Id>(), steps: List<Step> = [:enter(first)]
  while steps.pop() is some(step) {
    decreases (nodes.size, steps.size)

    match step {
      :enter(node) => {
        if not nodes.swap_remove(node) { continue }
        steps.push(:leave(node))
        for target in graph.targets(node) { steps.push(:enter(target)) }
      }
      :leave(node) => reached.push(node)
    }
  }

  reached
}

// Nodes whose waits are equal stay in their order.
fn oldest_first(take nodes: List<Id>, waits: Waits) -> List<Id> {
  nodes.sort_by_int(node => start_of(node, waits))
  nodes
}

fn start_of(node: Id, waits: Waits) -> Time {
  waits.start(node) else panic("a due node has a wait")
}
