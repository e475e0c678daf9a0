// Shows that a sweep's search among the numbered nodes finds just those that are due.

part of orphans

// The due nodes are old and have no outside source, and a path from a young node never enters such
// a set.
proof fn largest_set_is_due<K: Key + Copy + Owned>(tracker: Tracker<K>, due: Set<Id>, grace: Int) {
  require are_old_with_no_outside_source(due.keys(), tracker.waits, tracker.references.graph, grace)
  require every other: List<Id> {
    if are_old_with_no_outside_source(other, tracker.waits, tracker.references.graph, grace) {
      every id in other { due.has(id) }
    }
  }

  claim tracker.are_due(due, grace)

  numbering = tracker.references.numbering
  prove every node: K {
    if numbering.id(node) is some(id) and due.has(id) { tracker.is_due(node, grace) }
  } by {
    only_needed_keys_are_kept(tracker, node)
    prove every path: Path<K> { not tracker.is_path_from_young(node, path.nodes, grace) } by {
      if tracker.is_path_from_young(node, path.nodes, grace) {
        a_path_is_protected(tracker, due, grace, path.nodes, path.nodes.size - 1)
      }
    }
  }

  stated = tracker.waits.all.map(wait => wait.node).filter(id => tracker.is_id_due(id, grace))
  prove every id: Id {
    stated.has(id) == (tracker.waits.has(id) and tracker.is_id_due(id, grace))
  }

  prove every id in stated { is_old(tracker.waits, id, grace) } by {
    if numbering.key(id) is some(node) { a_young_node_is_not_due(tracker, node, grace) }
  }

  prove every edge: Edge {
    if tracker.references.graph.has(edge)
        and stated.has(edge.target)
        and tracker.waits.has(edge.source) {
      stated.has(edge.source)
    }
  } by {
    if numbering.key(edge.source) is some(source) and numbering.key(edge.target) is some(target) {
      only_needed_keys_are_kept(tracker, source)
      sources_are_due_too(tracker, source, target, grace)
    }
  }

  prove are_old_with_no_outside_source(stated, tracker.waits, tracker.references.graph, grace)
  prove every node: K {
    if tracker.is_due(node, grace) { numbering.id(node) is some(id) and stated.has(id) }
  } by {
    only_needed_keys_are_kept(tracker, node)
  }
}

proof fn a_path_is_protected<K: Key + Copy + Owned>(
  tracker: Tracker<K>,
  due: Set<Id>,
  grace: Int,
  path: [K],
  at: Int,
) {
  require are_old_with_no_outside_source(due.keys(), tracker.waits, tracker.references.graph, grace)
  require 0 <= at < path.size and tracker.is_path_from_young(path[path.size - 1], path, grace)
  claim tracker.references.numbering.id(path[at]) is some(id) and not due.has(id)
  decreases at

  if at > 0 {
    a_path_is_protected(tracker, due, grace, path, at - 1)
    numbering = tracker.references.numbering
    if numbering.id(path[at - 1]) is some(source) and numbering.id(path[at]) is some(target) {
      prove tracker.references.graph.has(Edge { source, target })
      prove tracker.waits.has(source) or not tracker.waits.has(target)
      prove not due.keys().has(target)
    }
  }
}

proof fn a_young_node_is_not_due<K: Key + Copy + Owned>(tracker: Tracker<K>, node: K, grace: Int) {
  claim not (tracker.is_young(node, grace) and tracker.is_due(node, grace))

  path = Path<K> { nodes: [node] }
  prove tracker.is_young(node, grace) == tracker.is_path_from_young(node, path.nodes, grace)
}

// A path that protected the source would go on to the target.
proof fn sources_are_due_too<K: Key + Copy + Owned>(
  tracker: Tracker<K>,
  source: K,
  target: K,
  grace: Int,
) {
  require tracker.has_edge(source, target) and tracker.is_due(target, grace)
  claim tracker.is_due(source, grace)

  prove every path: Path<K> { not tracker.is_path_from_young(source, path.nodes, grace) } by {
    longer = Path<K> { nodes: path.nodes + [target] }
    prove if tracker.is_path_from_young(source, path.nodes, grace) {
      tracker.is_path_from_young(target, longer.nodes, grace)
    }
  }
}

// A root or a declared node has an edge whose other end is the anchor, which is never due.
proof fn swept_nodes_lose_every_edge<K: Key + Copy + Owned>(
  tracker: Tracker<K>,
  due: Set<Id>,
  grace: Int,
  node: K,
) {
  require tracker.are_due(due, grace) and every id in due { tracker.waits.has(id) }
  claim tracker.is_swept(node, grace) == tracker.loses_every_edge(node, due)

  only_needed_keys_are_kept(tracker, node)
  known = tracker.references
  if known.numbering.id(node) is some(id) {
    if tracker.is_swept(node, grace) {
      prove every edge: Edge {
        if known.graph.has(edge) and edge.touches(id) {
          due.has(edge.source) or due.has(edge.target)
        }
      } by {
        if known.numbering.key(edge.source) is some(source)
            and known.numbering.key(edge.target) is some(target) {
          prove tracker.has_edge(source, target)
        }
      }

      prove tracker.waits.has(id)
    }
  }
}

// What a sweep does to the numbered graph is what's stated of the keys.
proof fn sweep_is_as_stated<K: Key + Copy + Owned>(
  before: Tracker<K>,
  after: Tracker<K>,
  removed: Set<Id>,
  forgotten: Set<K>,
  grace: Int,
) {
  require every id in removed { before.waits.has(id) and before.is_id_due(id, grace) }
  require breaks_no_link(removed, before.references.graph)
  require every node: K {
    forgotten.has(node) == before.loses_every_edge(node, removed)
  }

  require every node: K {
    after.references.numbering.id(node)
      == if forgotten.has(node) { none } else { before.references.numbering.id(node) }
  }

  require every edge: Edge {
    after.references.graph.has(edge)
      == (before.references.graph.has(edge)
        and not removed.has(edge.source)
        and not removed.has(edge.target))
  }

  require identical(after.forest, before.forest) and after.clock() == before.clock()
  require every id: Id {
    if after.waits.has(id) { after.waits.start(id) == before.waits.start(id) }
  }

  claim removed.is_empty() == forgotten.is_empty()
  claim every source: K, target: K {
    if before.has_edge(source, target) and not forgotten.has(source) {
      after.has_edge(source, target)
    }
  }

  claim after.is_left_by_sweep(before, forgotten, grace)

  prove every id in removed {
    before.references.numbering.key(id) is some(node) and forgotten.has(node)
  }

  prove every node: K {
    if forgotten.has(node) { not removed.is_empty() }
  }

  prove every node: K {
    after.is_known(node) == (before.is_known(node) and not forgotten.has(node))
  } by {
    only_needed_keys_are_kept(before, node)
    only_needed_keys_are_kept(after, node)
  }

  prove every node: K { after.is_live(node) == before.is_live(node) }
  prove every node: K { after.is_root(node) == before.is_root(node) }
  prove every node: K {
    after.is_declared(node)
      == (before.is_declared(node) and not (forgotten.has(node) and before.is_due(node, grace)))
  }

  prove every node: K {
    forgotten.has(node) or after.wait_start(node) == before.wait_start(node)
  }
}

// A node that's left has lost only its edges to and from due nodes, and those count for nothing.
proof fn the_rest_are_still_swept<K: Key + Copy + Owned>(
  before: Tracker<K>,
  after: Tracker<K>,
  forgotten: Set<K>,
  grace: Int,
  node: K,
) {
  require after.is_left_by_sweep(before, forgotten, grace)
  claim after.is_swept(node, grace) == (before.is_swept(node, grace) and not forgotten.has(node))

  prove every other: K {
    after.is_due(other, grace) == (before.is_due(other, grace) and not forgotten.has(other))
  } by {
    the_rest_are_still_due(before, after, forgotten, grace, other)
  }
}

// A path from a young node has no due node on it, so a sweep leaves it whole.
proof fn the_rest_are_still_due<K: Key + Copy + Owned>(
  before: Tracker<K>,
  after: Tracker<K>,
  forgotten: Set<K>,
  grace: Int,
  node: K,
) {
  require after.is_left_by_sweep(before, forgotten, grace)
  claim after.is_due(node, grace) == (before.is_due(node, grace) and not forgotten.has(node))

  if not forgotten.has(node) {
    prove every path: Path<K> {
      if before.is_path_from_young(node, path.nodes, grace) {
        after.is_path_from_young(node, path.nodes, grace)
      }
    } by {
      prove every at in 0..path.nodes.size { not before.is_due(path.nodes[at], grace) } by {
        part = Path<K> { nodes: path.nodes[..at + 1] }
        prove before.is_path_from_young(path.nodes[at], part.nodes, grace)
      }
    }
  }
}

// Each due Id has a key of its own, so there are no more of them than there are due nodes.
proof fn due_nodes_fit<K: Key + Copy + Owned>(
  tracker: Tracker<K>,
  due: Set<Id>,
  grace: Int,
  limit: Int,
) {
  require tracker.are_due(due, grace) and every id in due { tracker.waits.has(id) }
  claim if tracker.has_room_for_all(grace, limit) { due.size <= limit }

  prove every listed: Nodes<K> {
    if every node: K {
      if tracker.is_due(node, grace) { listed.nodes.has(node) }
    } {
      due.size <= listed.nodes.size
    }
  } by {
    ids = listed.nodes.map(node => tracker.references.numbering.id(node) else 0)
    prove every id in due { ids.has(id) } by {
      if tracker.references.numbering.key(id) is some(node) { prove listed.nodes.has(node) }
    }

    pigeonhole(due.keys(), id => id, ids)
  }
}

// What a sweep claims of the tracker that it leaves, whatever its limit.
spec fn Tracker.is_left_by_sweep(self, before: Tracker<K>, forgotten: Set<K>, grace: Int) -> Bool {
  @clock() == before.clock()
    and (every node: K {
      @is_known(node) == (before.is_known(node) and not forgotten.has(node))
        and @is_live(node) == before.is_live(node)
        and @is_root(node) == before.is_root(node)
        and @is_declared(node)
          == (before.is_declared(node) and not (forgotten.has(node) and before.is_due(node, grace)))
        and (forgotten.has(node) or @wait_start(node) == before.wait_start(node))
    })
    and every source: K, target: K {
      @has_edge(source, target)
        == (before.has_edge(source, target)
          and not (forgotten.has(source) and before.is_due(source, grace))
          and not (forgotten.has(target) and before.is_due(target, grace)))
    }
}

// Whether the node is dead, and removing these Ids would leave it with no edge or declaration.
spec fn Tracker.loses_every_edge(self, node: K, ids: Set<Id>) -> Bool {
  @references.numbering.id(node) is some(id)
    and @waits.has(id)
    and has_only_edges_at(@references.graph, id, ids)
}

// Whether these are just the due nodes' Ids.
spec fn Tracker.are_due(self, ids: Set<Id>, grace: Int) -> Bool {
  every node: K {
    @is_due(node, grace) == (@references.numbering.id(node) is some(id) and ids.has(id))
  }
}

spec fn Tracker.is_id_due(self, id: Id, grace: Int) -> Bool {
  @references.numbering.key(id) is some(node) and @is_due(node, grace)
}
