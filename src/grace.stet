// The rules for when a dead node's wait begins and ends, and for when the node is due to be swept.

import ./forest { Forest, Plan }
import ./graph { Edge, Graph, Id }
import ./references { Edits }
import ./waits { Waits }

// Brings the waits up to date after a batch. The graph and the forest are as it left them.
pub fn update_waits(edit waits: Waits, graph: Graph, forest: Forest, plan: Plan, edits: Edits) {
  claim every before: Graph, earlier: Forest {
    if just_dead_nodes_wait(old waits, before, earlier)
        and edits.lead(before, graph)
        and edits.add_up(Edits {}, before, graph)
        and every node: Id {
          forest.is_live(node) == (plan.support(earlier, node) is not none)
        } {
      just_dead_nodes_wait(waits, graph, forest)
    }
  }

  claim carries_on(waits, old waits, edits)

  begin_linked_waits(edit waits, forest, edits.added)
  follow_plan(edit waits, graph, plan)
  end_isolated_waits(edit waits, graph, edits.removed)
  restart_waits(edit waits, edits)
}

// Gives a wait to each dead node that these new edges name.
fn begin_linked_waits(edit waits: Waits, forest: Forest, added: [Edge]) {
  claim waits.clock == old waits.clock
  claim every node: Id {
    waits.start(node)
      == if not forest.is_live(node) and added.any(edge => edge.touches(node)) {
        (old waits).start(node) else waits.clock
      } else {
        (old waits).start(node)
      }
  }

  for edge in added {
    if not forest.is_live(edge.source) { waits.begin(edge.source) }
    if not forest.is_live(edge.target) { waits.begin(edge.target) }
  }
}

// Gives a wait to each node that was stranded and is still known, and none to one that was revived.
fn follow_plan(edit waits: Waits, graph: Graph, plan: Plan) {
  claim waits.clock == old waits.clock
  claim every node: Id {
    waits.start(node) == planned_start(old waits, graph, plan, node)
  }

  for node, support in plan.supports {
    invariant every other: Id {
      waits.start(other)
        == if _rest.has(other) {
          (old waits).start(other)
        } else {
          planned_start(old waits, graph, plan, other)
        }
    }

    if support is none and not graph.is_isolated(node) {
      waits.begin(node)
    } else {
      waits.end(node)
    }
  }
}

// Ends the waits of the nodes that these removals left with no edges, which are no longer known.
pub fn end_isolated_waits(edit waits: Waits, graph: Graph, removed: [Edge]) {
  claim waits.clock == old waits.clock
  claim every node: Id {
    waits.start(node)
      == if graph.is_isolated(node) and removed.any(edge => edge.touches(node)) {
        none
      } else {
        (old waits).start(node)
      }
  }

  for edge in removed {
    if graph.is_isolated(edge.source) { waits.end(edge.source) }
    if graph.is_isolated(edge.target) { waits.end(edge.target) }
  }
}

// Restarts the wait of each node that was declared, or that lost an edge into it.
fn restart_waits(edit waits: Waits, edits: Edits) {
  claim waits.clock == old waits.clock
  claim every node: Id {
    waits.start(node)
      == if (old waits).has(node) and is_restarted(edits, node) {
        waits.clock
      } else {
        (old waits).start(node)
      }
  }

  losses = net_losses(waits, edits)
  for edge, count in losses {
    invariant waits.clock == old waits.clock
    invariant every node: Id {
      waits.start(node)
        == if (old waits).has(node) and any done: Edge {
          done.target == node
            and not _rest.has(done)
            and losses.has(done)
            and edits.net_loss(done) > 0
        } {
          waits.clock
        } else {
          (old waits).start(node)
        }
    }

    if count > 0 { waits.restart(edge.target) }
  }

  prove every edge: Edge {
    if edits.net_loss(edge) > 0 { edits.removed.has(edge) }
  }

  spec unlinked = waits
  for at, node in edits.declared {
    invariant waits.clock == old waits.clock
    invariant every other: Id {
      waits.start(other)
        == if unlinked.has(other) and edits.declared[..at].has(other) {
          waits.clock
        } else {
          unlinked.start(other)
        }
    }

    waits.restart(node)
  }
}

// How many more times each edge was removed than added, which is 1 if the batch took it away. It
// only counts the removed edges that lead to a wait which a restart would change.
fn net_losses(waits: Waits, edits: Edits) -> Map<Edge, Int> {
  claim every edge: Edge {
    result.get(edge)
      == if edits.removed.has(edge) and has_waited(waits, edge.target) {
        edits.net_loss(edge)
      } else {
        none
      }
  }

  var losses = Map<Edge, Int>()
  for at, edge in edits.removed {
    invariant every other: Edge {
      losses.get(other)
        == if edits.removed[..at].has(other) and has_waited(waits, other.target) {
          edits.removed[..at].count(done => done == other)
        } else {
          none
        }
    }

    if has_waited(waits, edge.target) { losses.increment(edge) }
  }

  spec removals = losses
  for at, edge in edits.added {
    invariant every other: Edge {
      losses.get(other)
        == if removals.get(other) is some(count) {
          count - edits.added[..at].count(done => done == other)
        } else {
          none
        }
    }

    if edit losses.get(edge) is some(count) { count -= 1 }
  }

  losses
}

fn has_waited(waits: Waits, node: Id) -> Bool {
  waits.start(node) is some(start) and start < waits.clock
}

// The waiting nodes that aren't *protected*, by being young or by a path from one that is. A path
// that leaves the dead nodes can't come back to them, so this never follows a live node's edges.
pub fn due_nodes(waits: Waits, graph: Graph, grace: Int) -> Set<Id> {
  claim are_old_with_no_outside_source(result.keys(), waits, graph, grace)
  claim every other: List<Id> {
    if are_old_with_no_outside_source(other, waits, graph, grace) {
      every node in other { result.has(node) }
    }
  }

  var due = Set<Id>(), protected = List<Id>()
  for at, wait in waits.all {
    invariant every node: Id {
      due.has(node)
        == (waits.all[..at].any(done => done.node == node) and is_old(waits, node, grace))
    }

    invariant every node: Id {
      protected.has(node)
        == (waits.all[..at].any(done => done.node == node) and not is_old(waits, node, grace))
    }

    if waits.clock - wait.start < grace { protected.push(wait.node) } else { due.add(wait.node) }
  }

  while protected.pop() is some(source) {
    invariant every node in due { is_old(waits, node, grace) }
    invariant every node in protected { waits.has(node) and not due.has(node) }
    invariant every edge: Edge {
      if graph.has(edge) and due.has(edge.target) and waits.has(edge.source) {
        due.has(edge.source) or protected.has(edge.source)
      }
    }

    // No node is protected without need.
    invariant every other: List<Id> {
      if are_old_with_no_outside_source(other, waits, graph, grace) {
        every node in other { due.has(node) }
      }
    }

    decreases due.size + protected.size

    targets = graph.targets(source)
    for target in targets {
      invariant every node in due { is_old(waits, node, grace) }
      invariant every node in protected { waits.has(node) and not due.has(node) }
      invariant waits.has(source) and not due.has(source)
      invariant every edge: Edge {
        if graph.has(edge) and due.has(edge.target) and waits.has(edge.source) {
          due.has(edge.source)
            or protected.has(edge.source)
            or (edge.source == source and _rest.has(edge.target))
        }
      }

      invariant every other: List<Id> {
        if are_old_with_no_outside_source(other, waits, graph, grace) {
          every node in other { due.has(node) }
        }
      }

      prove graph.has(Edge { source, target })
      if due.swap_remove(target) { protected.push(target) }
    }
  }

  due
}

// Whether removing these nodes would leave this one with no edges.
pub fn is_left_isolated(graph: Graph, removed: Set<Id>, node: Id) -> Bool {
  claim result == has_only_edges_at(graph, node, removed)

  prove every target in graph.targets(node) { graph.has(Edge { source: node, target }) }
  removed.has(node)
    or (removed.has_all(graph.targets(node)) and removed.has_all(graph.sources(node)))
}

// The claims above are written in these terms.

pub spec fn just_dead_nodes_wait(waits: Waits, graph: Graph, forest: Forest) -> Bool {
  every node: Id {
    waits.has(node) == (not forest.is_live(node) and not graph.is_isolated(node))
  }
}

// Whether each wait is the one from before, unless it's new or the edits restart it.
pub spec fn carries_on(waits: Waits, before: Waits, edits: Edits) -> Bool {
  waits.clock == before.clock and every node: Id {
    if waits.start(node) is some(start) {
      start
        == if is_restarted(edits, node) { waits.clock } else { before.start(node) else waits.clock }
    }
  }
}

spec fn planned_start(waits: Waits, graph: Graph, plan: Plan, node: Id) -> Int? {
  match plan.supports.get(node) {
    some(none) if not graph.is_isolated(node) => waits.start(node) else waits.clock
    some(_) => none
    none => waits.start(node)
  }
}

pub spec fn is_restarted(edits: Edits, node: Id) -> Bool {
  edits.declared.has(node) or any edge: Edge { edge.target == node and edits.net_loss(edge) > 0 }
}

pub spec fn is_old(waits: Waits, node: Id, grace: Int) -> Bool {
  waits.start(node) is some(start) and waits.clock - start >= grace
}

// Whether these nodes are all old, and no other waiting node has an edge to one of them. The due
// nodes are the largest such set.
pub spec fn are_old_with_no_outside_source(
  nodes: [Id],
  waits: Waits,
  graph: Graph,
  grace: Int,
) -> Bool {
  (every node in nodes { is_old(waits, node, grace) }) and every edge: Edge {
    if graph.has(edge) and nodes.has(edge.target) and waits.has(edge.source) {
      nodes.has(edge.source)
    }
  }
}

// Whether each of the node's edges has an end among these nodes.
pub spec fn has_only_edges_at(graph: Graph, node: Id, nodes: Set<Id>) -> Bool {
  every edge: Edge {
    if graph.has(edge) and edge.touches(node) { nodes.has(edge.source) or nodes.has(edge.target) }
  }
}
