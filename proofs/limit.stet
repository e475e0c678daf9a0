// Shows that a sweep keeps to its limit, unless it takes a single loop.

part of orphans

// The removed Ids' keys are the nodes that count toward the limit.
proof fn limit_is_kept<K: Key + Copy + Owned>(
  tracker: Tracker<K>,
  ids: Set<Id>,
  forgotten: Set<K>,
  limit: Int?,
) {
  require every id in ids { tracker.waits.has(id) }
  require every node in forgotten { tracker.loses_every_edge(node, ids) }
  require if limit is some(most) {
    ids.size <= max(most, 0) or is_one_group(ids, tracker.references.graph)
  }

  claim if limit is some(most) { tracker.is_within_limit(forgotten, most) }

  numbering = tracker.references.numbering
  removed = Nodes<K> { nodes: ids.keys().filter_map(id => numbering.key(id)) }
  prove every node: K {
    removed.nodes.has(node) == (numbering.id(node) is some(id) and ids.has(id))
  }

  prove every node in forgotten { tracker.goes_with(node, removed.nodes) }
  if is_one_group(ids, tracker.references.graph) {
    prove every source: K, target: K {
      if removed.nodes.has(source) and removed.nodes.has(target) {
        tracker.has_path(source, target)
      }
    } by {
      a_search_finds_a_path(tracker, source, target)
    }
  }
}

// The dead nodes that have a path to the target include all that refer to them, so the source too.
proof fn a_search_finds_a_path<K: Key + Copy + Owned>(tracker: Tracker<K>, source: K, target: K) {
  require tracker.references.numbering.id(source) is some(from)
    and tracker.references.numbering.id(target) is some(to)
    and tracker.waits.has(to)
    and leads_to(tracker.references.graph, from, to)
  claim tracker.has_path(source, target)

  numbering = tracker.references.numbering
  leading = tracker.waits.all.map(wait => wait.node).filter(id => tracker.has_path_from(id, target))
  prove every id: Id {
    leading.has(id) == (tracker.waits.has(id) and tracker.has_path_from(id, target))
  }

  alone = Path<K> { nodes: [target] }
  prove tracker.is_path_between(target, target, alone.nodes)
  prove every edge: Edge {
    if tracker.references.graph.has(edge) and leading.has(edge.target) { leading.has(edge.source) }
  } by {
    prove tracker.waits.has(edge.source)
    if numbering.key(edge.source) is some(first) and numbering.key(edge.target) is some(second) {
      an_edge_extends_a_path(tracker, first, second, target)
    }
  }

  prove has_its_sources(leading, tracker.references.graph)
}

proof fn an_edge_extends_a_path<K: Key + Copy + Owned>(
  tracker: Tracker<K>,
  first: K,
  second: K,
  last: K,
) {
  require tracker.has_edge(first, second) and tracker.has_path(second, last)
  claim tracker.has_path(first, last)

  prove every path: Path<K> {
    if tracker.is_path_between(second, last, path.nodes) { tracker.has_path(first, last) }
  } by {
    longer = Path<K> { nodes: [first] + path.nodes }
    prove tracker.is_path_between(first, last, longer.nodes)
  }
}

spec fn Tracker.has_path_from(self, id: Id, target: K) -> Bool {
  @references.numbering.key(id) is some(source) and @has_path(source, target)
}
