// Chooses which of the due nodes a sweep takes, when its limit doesn't allow them all.
//
// A node can't go while one that stays refers to it, or that link would break. So a loop can only
// go as a whole, and an old node may have to wait for a newer one.
//
// - A *group* is the nodes that have paths to each other, or one that's in no loop.
// - A node's *turn* is the latest start among its own wait and those of the nodes that have a path
//   to it. So no node's turn is earlier than that of one that refers to it.
// - If the limit falls among equal waits, a *blocker* is a node that has a path to one that's older
//   than those. The older node may be unable to go without it.
//
// `within_limit` makes the first of these three choices that breaks no link:
//
// 1. The oldest nodes, with equal waits in turn order.
// 2. The oldest nodes, with the blockers first among equal waits. This comes second, since it may
//    spend the limit on undeclared blockers that needn't count.
// 3. Whole groups, turn by turn. This never breaks a link, but may pass over the oldest nodes, stop
//    short of the limit, or take one loop that's larger than it.

import ./grace { has_only_edges_at, is_left_isolated }
import ./graph { Edge, Graph, Id }
import ./waits { Time, Waits }

// The due nodes to remove, which are the oldest unless that would break a link.
pub fn within_limit(take due: Set<Id>, waits: Waits, graph: Graph, limit: Int) -> Set<Id> {
  // Every importer would have to prove this again if it were a `proved require`.
  require due.all(node => waits.start(node) is not none)
  claim every node in result { (old due).has(node) }
  claim if (old due).size <= limit {
    every node in old due { result.has(node) }
  }

  claim result.is_empty() == ((old due).is_empty() or limit <= 0)
  claim if has_its_sources((old due).keys(), graph) { breaks_no_link(result, graph) }
  claim if has_its_sources((old due).keys(), graph) {
    result.size <= max(limit, 0) or is_one_group(result, graph)
  }

  if due.size <= limit { return due }
  if limit <= 0 { return Set() }
  order = in_turn_order(due, waits, graph)
  proof pigeonhole(due.keys(), node => node, order)
  by_age = oldest_first(order, waits)

  oldest = Set.of(by_age[..limit])
  if leaves_no_broken_link(oldest, graph) { return oldest }

  if oldest_with_blockers_first(by_age, due, waits, graph, limit) is some(unblocked)
      and leaves_no_broken_link(unblocked, graph) {
    return unblocked
  }

  take_in_turns(order, due, waits, graph, limit)
}

// Lists the due nodes by their turns. Each turn opens with a node whose own wait began then. No
// group's first node comes before that of a group that refers to it.
//
// That's the reverse of the order in which depth-first searches leave the nodes, if each search
// begins at the newest node that's left.
fn in_turn_order(due: Set<Id>, waits: Waits, graph: Graph) -> List<Id> {
  proved require every node in due { waits.has(node) }
  claim every node: Id { result.has(node) == due.has(node) }

  // Nothing outside the first node's group leads to it.
  claim if has_its_sources(due.keys(), graph) and result.size > 0 {
    every node: Id {
      if leads_to(graph, node, result[0]) { leads_to(graph, result[0], node) }
    }
  }

  var unseen = copy due, order = List<Id>()
  by_age = oldest_first(due.keys(), waits)
  for at, node in reverse by_age {
    invariant every other: Id { due.has(other) == (unseen.has(other) or order.has(other)) }
    invariant every done in by_age[at..] { not unseen.has(done) }
    invariant if has_its_sources(due.keys(), graph) { has_its_sources(unseen.keys(), graph) }
    invariant if has_its_sources(due.keys(), graph) and order.last() is some(last) {
      every other: Id {
        if leads_to(graph, other, last) { unseen.has(other) or leads_to(graph, last, other) }
      }
    }

    if unseen.has(node) { order += split_off_reached_from(edit unseen, graph, node) }
  }

  order.reversed()
}

// The second choice, or none if it couldn't help, as when the limit doesn't fall among equal waits.
// The blockers stay in turn order, as do the rest, so each node comes after those that refer to it.
// If all the nodes are declared and none is in a loop, it therefore breaks a link only if every
// choice does.
fn oldest_with_blockers_first(
  by_age: [Id],
  due: Set<Id>,
  waits: Waits,
  graph: Graph,
  limit: Int,
) -> Set<Id>? {
  proved require limit > 0 and every node in by_age { waits.has(node) }
  claim if result is some(nodes) {
    0 < nodes.size <= limit and every node in nodes { by_age.has(node) }
  }

  tie = start_of(try by_age.get(limit), waits)
  older = by_age.filter(node => start_of(node, waits) < tie)
  if older.is_empty() or older.size == limit { return none }

  var non_blockers = copy due
  for node in older { _ = split_off_leading_to(edit non_blockers, graph, node) }
  Set.of(by_age.sorted_by(node => (start_of(node, waits), non_blockers.has(node)))[..limit])
}

// Whether removing these nodes breaks no link. Any other that refers to one of them has to be left
// with no edge, so that it's forgotten too. A declared node still has its edge to the anchor.
fn leaves_no_broken_link(nodes: Set<Id>, graph: Graph) -> Bool {
  claim result == breaks_no_link(nodes, graph)

  // Each source is only looked at once, since it may refer to all of the nodes.
  var sources = Set<Id>()
  for node in nodes {
    invariant every edge: Edge {
      if graph.has(edge) and nodes.has(edge.target) and not _rest.has(edge.target) {
        sources.has(edge.source)
      }
    }

    invariant every source in sources {
      any edge: Edge {
        graph.has(edge) and edge.source == source and nodes.has(edge.target)
      }
    }

    sources.add_all(graph.sources(node))
  }

  sources.all(source => is_left_isolated(graph, nodes, source))
}

// The third choice takes whole groups, turn by turn, while they fit. If that takes nothing, the
// first group is a loop that will never fit, so it goes alone.
fn take_in_turns(order: [Id], due: Set<Id>, waits: Waits, graph: Graph, limit: Int) -> Set<Id> {
  proved require limit > 0 and order.size > 0
  proved require every node in order { due.has(node) and waits.has(node) }
  claim every node in result { due.has(node) }
  claim not result.is_empty()
  claim if has_its_sources(due.keys(), graph) { has_its_sources(result.keys(), graph) }
  claim result.size <= limit or every node in result { leads_to(graph, node, order[0]) }

  var untried = copy due, taken = Set<Id>()
  var turn = 0, is_turn_unfinished = false
  for node in order {
    invariant every other: Id {
      if untried.has(other) or taken.has(other) { due.has(other) }
    }

    invariant has_its_sources(taken.keys(), graph)
    invariant taken.size <= limit

    start = start_of(node, waits)
    if taken.size == limit or (start > turn and is_turn_unfinished) { break }
    turn = max(turn, start)

    // The other groups that lead to the node have been tried, so this is just its own. It's empty
    // if that has been tried too.
    group = split_off_leading_to(edit untried, graph, node)
    if group.size <= limit - taken.size and outside_sources_are_taken(group, taken, graph) {
      taken.add_all(group)
    } else {
      is_turn_unfinished = true
    }
  }

  if not taken.is_empty() { return taken }
  untried = due
  split_off_leading_to(edit untried, graph, order[0])
}

// Whether every node that refers to the group is in it, or has been taken.
fn outside_sources_are_taken(group: Set<Id>, taken: Set<Id>, graph: Graph) -> Bool {
  claim result == every edge: Edge {
    if graph.has(edge) and group.has(edge.target) {
      group.has(edge.source) or taken.has(edge.source)
    }
  }

  group.all(member => graph.sources(member).all(source => group.has(source) or taken.has(source)))
}

// Removes and returns the node and those that have a path to it, as far as they're among `nodes`.
fn split_off_leading_to(edit nodes: Set<Id>, graph: Graph, node: Id) -> Set<Id> {
  claim every other: Id {
    (old nodes).has(other) == (nodes.has(other) or result.has(other))
  }

  claim not nodes.has(node)
  claim every member in result { leads_to(graph, member, node) }
  claim every edge: Edge {
    if graph.has(edge) and result.has(edge.target) { not nodes.has(edge.source) }
  }

  var leading = Set<Id>(), found = List<Id>()
  if nodes.swap_remove(node) { found.push(node) }
  while found.pop() is some(target) {
    invariant every other: Id {
      (old nodes).has(other) == (nodes.has(other) or leading.has(other) or found.has(other))
    }

    invariant every other: Id {
      if leading.has(other) or found.has(other) { leads_to(graph, other, node) }
    }

    invariant every edge: Edge {
      if graph.has(edge) and leading.has(edge.target) { not nodes.has(edge.source) }
    }

    decreases nodes.size + found.size

    leading.add(target)
    sources = graph.sources(target)
    for source in sources {
      invariant every other: Id {
        (old nodes).has(other) == (nodes.has(other) or leading.has(other) or found.has(other))
      }

      invariant not nodes.has(node) and leading.has(target)
      invariant every other: Id {
        if leading.has(other) or found.has(other) { leads_to(graph, other, node) }
      }

      invariant every edge: Edge {
        if graph.has(edge) and leading.has(edge.target) and nodes.has(edge.source) {
          edge.target == target and _rest.has(edge.source)
        }
      }

      if nodes.swap_remove(source) { found.push(source) }
    }
  }

  leading
}

type Step = enter(Id) | leave(Id)

// Removes and returns the nodes that a depth-first search among them reaches from the first, in the
// order in which it leaves them.
fn split_off_reached_from(edit nodes: Set<Id>, graph: Graph, first: Id) -> List<Id> {
  proved require nodes.has(first)
  claim every node: Id {
    (old nodes).has(node) == (nodes.has(node) or result.has(node))
  }

  claim not nodes.has(first) and result.last() == first
  claim every node in result { leads_to(graph, first, node) }
  claim every edge: Edge {
    if graph.has(edge) and result.has(edge.source) { not nodes.has(edge.target) }
  }

  var reached = List<Id>(), steps: List<Step> = [:enter(first)]
  while steps.pop() is some(step) {
    invariant every node: Id {
      (old nodes).has(node) == (nodes.has(node) or reached.has(node) or steps.has(:leave(node)))
    }

    invariant if nodes.has(first) {
      steps == [Step.enter(first)]
    } else if steps.size > 0 {
      steps[0] == :leave(first)
    } else {
      reached.last() == first
    }

    invariant every node: Id {
      if reached.has(node) or steps.has(:enter(node)) or steps.has(:leave(node)) {
        leads_to(graph, first, node)
      }
    }

    invariant every edge: Edge {
      if graph.has(edge) and (reached.has(edge.source) or steps.has(:leave(edge.source))) {
        not nodes.has(edge.target) or steps.has(:enter(edge.target))
      }
    }

    decreases (nodes.size, steps.size)

    match step {
      :enter(node) => {
        if not nodes.swap_remove(node) { continue }
        prove every target in graph.targets(node) { leads_to(graph, first, target) } by {
          prove graph.has(Edge { source: node, target })
        }

        steps.push(:leave(node))
        steps += graph.targets(node).map(target => Step.enter(target))
      }
      :leave(node) => reached.push(node)
    }
  }

  reached
}

// Nodes whose waits are equal stay in their order.
fn oldest_first(take nodes: List<Id>, waits: Waits) -> List<Id> {
  proved require every node in nodes { waits.has(node) }
  claim never panics
  claim result.size == (old nodes).size
  claim every node: Id { result.has(node) == (old nodes).has(node) }

  nodes.sort_by_int(node => start_of(node, waits))
  nodes
}

fn start_of(node: Id, waits: Waits) -> Time {
  waits.start(node) else panic("a due node has a wait")
}

// The claims above are written in these terms.

// Whether every node that refers to one of these is among them.
pub spec fn has_its_sources(nodes: [Id], graph: Graph) -> Bool {
  every edge: Edge {
    if graph.has(edge) and nodes.has(edge.target) { nodes.has(edge.source) }
  }
}

// Whether removing these nodes leaves every node that refers to one of them with no edge.
pub spec fn breaks_no_link(nodes: Set<Id>, graph: Graph) -> Bool {
  every edge: Edge {
    if graph.has(edge) and nodes.has(edge.target) { has_only_edges_at(graph, edge.source, nodes) }
  }
}

// Whether there's a path from one node to the other. It's said without paths, which is easier to
// prove of a search: following edges backward from the second is sure to find the first.
pub spec fn leads_to(graph: Graph, source: Id, target: Id) -> Bool {
  every nodes: List<Id> {
    if has_its_sources(nodes, graph) and nodes.has(target) { nodes.has(source) }
  }
}

pub spec fn is_one_group(nodes: Set<Id>, graph: Graph) -> Bool {
  every a in nodes {
    every b in nodes { leads_to(graph, a, b) }
  }
}
