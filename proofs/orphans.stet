// Shows that a forest that fits its graph gives the same answers as a search along every path.

part of orphans

// A node has support under a plan exactly when a path reaches it that avoids the removals.
proof fn support_is_reachability<K: Key + Copy + Owned>(
  tracker: Tracker<K>,
  plan: Plan,
  removals: [Removal<K>],
  hidden: [Edge],
  node: K,
) {
  require tracker.is_settled_by(plan, removals, hidden)
  claim tracker.is_supported(plan, node) == tracker.is_reachable(node, removals)

  if tracker.is_supported(plan, node) {
    parents_are_a_path(tracker, plan, removals, hidden, node)
  } else {
    prove every path: Path<K> { not tracker.is_path_to(node, path.nodes, removals) } by {
      if tracker.is_path_to(node, path.nodes, removals) {
        a_path_is_supported(tracker, plan, removals, hidden, path.nodes, path.nodes.size - 1)
      }
    }
  }
}

// No edge leads from a live node to a dead one, so a path from a root stays among the live ones.
proof fn a_path_is_supported<K: Key + Copy + Owned>(
  tracker: Tracker<K>,
  plan: Plan,
  removals: [Removal<K>],
  hidden: [Edge],
  path: [K],
  at: Int,
) {
  require tracker.is_settled_by(plan, removals, hidden)
  require 0 <= at < path.size and tracker.is_path_to(path[path.size - 1], path, removals)
  claim tracker.is_supported(plan, path[at])
  decreases at

  if at > 0 {
    a_path_is_supported(tracker, plan, removals, hidden, path, at - 1)
  }
}

// Ranks fall from child to parent, so following parents ends at a root.
proof fn parents_are_a_path<K: Key + Copy + Owned>(
  tracker: Tracker<K>,
  plan: Plan,
  removals: [Removal<K>],
  hidden: [Edge],
  node: K,
) {
  require tracker.is_settled_by(plan, removals, hidden) and tracker.is_supported(plan, node)
  claim tracker.is_path_to(node, tracker.parents_to(plan, node), removals)
  decreases tracker.rank(plan, node)

  if tracker.parent(plan, node) is some(parent) {
    parents_are_a_path(tracker, plan, removals, hidden, parent)
  }
}

// Giving an Id to a new key doesn't make it live, even if that Id has been used before.
proof fn new_keys_are_dead<K: Key + Copy + Owned>(
  before: References<K>,
  after: References<K>,
  forest: Forest,
) {
  require forest.fits(before.graph, [], []) and after.keeps_keys_of(before)
  claim every node: K {
    is_key_live(after, forest, node) == is_key_live(before, forest, node)
  }
}

// A live node has an edge from its parent, so its key is never forgotten.
proof fn forgotten_keys_were_dead<K: Key + Copy + Owned>(
  before: References<K>,
  after: References<K>,
  forest: Forest,
) {
  require forest.fits(after.graph, [], []) and after.forgot_only_isolated(before)
  claim every node: K {
    is_key_live(after, forest, node) == is_key_live(before, forest, node)
  }
}

// The waits of the numbered nodes follow the rule that's stated of their keys. `named` is what the
// batch made of the references, before it forgot any keys.
proof fn waits_are_as_stated<K: Key + Copy + Owned>(
  before: Tracker<K>,
  named: References<K>,
  after: Tracker<K>,
  edits: Edits,
  changes: [Change<K>],
) {
  require named.keeps_keys_of(before.references) and named.are_declared_by(edits.declared, changes)
  require edits.add_up(Edits {}, before.references.graph, named.graph)
  require after.references.follows(named, []) and after.references.forgot_only_isolated(named)
  require carries_on(after.waits, before.waits, edits)
  claim every node: K {
    if after.is_dead(node) {
      is_new = after.begins_wait(node, before, changes)
      after.wait_start(node) == if is_new { after.clock() } else { before.wait_start(node) }
    }
  } by {
    only_needed_keys_are_kept(before, node)
    only_needed_keys_are_kept(after, node)
    restarts_are_as_stated(before.references, named, edits, changes)
    prove if before.is_root(node) { before.is_live(node) }
    prove lost_edge_into(node, before.references, named)
      == lost_edge_into(node, before.references, after.references)
    if after.references.numbering.id(node) is some(id) {
      prove named.numbering.id(node) == id
      prove after.waits.has(id)
      prove before.wait_start(node) == before.waits.start(id)
      prove before.waits.has(id) == before.is_dead(node)
      prove if before.is_dead(node) {
        is_restarted(edits, id) == after.begins_wait(node, before, changes)
      }
    }
  }
}

// The numbered edits restart a dead node's wait just if the batch declared it, or took away an edge
// into it. Losing the edge from the anchor doesn't matter, since then the node was live.
proof fn restarts_are_as_stated<K: Key + Copy + Owned>(
  before: References<K>,
  after: References<K>,
  edits: Edits,
  changes: [Change<K>],
) {
  require after.keeps_keys_of(before) and after.are_declared_by(edits.declared, changes)
  require edits.add_up(Edits {}, before.graph, after.graph)
  claim every node: K {
    if before.numbering.id(node) is some(id) and not before.is_root(node) {
      is_restarted(edits, id)
        == (changes.has(:declare(node)) or lost_edge_into(node, before, after))
    }
  } by {
    if before.numbering.id(node) is some(id) {
      prove after.numbering.id(node) == id
      prove every edge: Edge {
        if edge.target == id and edits.net_loss(edge) > 0 { lost_edge_into(node, before, after) }
      } by {
        if before.numbering.key(edge.source) is some(source) {
          prove before.has_edge(source, node) and not after.has_edge(source, node)
        }
      }

      prove every source: K {
        if before.has_edge(source, node) and not after.has_edge(source, node) {
          is_restarted(edits, id)
        }
      } by {
        if before.numbering.id(source) is some(from) {
          prove edits.net_loss(Edge { source: from, target: id }) > 0
        }
      }
    }
  }
}

spec fn lost_edge_into<K: Key + Copy + Owned>(
  node: K,
  before: References<K>,
  after: References<K>,
) -> Bool {
  any source: K {
    before.has_edge(source, node) and not after.has_edge(source, node)
  }
}

// A key that's kept has a numbered edge, whose other end is the anchor or another key.
proof fn only_needed_keys_are_kept<K: Key + Copy + Owned>(tracker: Tracker<K>, node: K) {
  claim (tracker.references.numbering.id(node) is not none) == tracker.is_known(node)

  known = tracker.references
  if known.numbering.id(node) is some(id) {
    prove every edge: Edge {
      if known.graph.has(edge) and edge.touches(id) { tracker.is_known(node) }
    } by {
      if known.numbering.key(edge.source) is some(source)
          and known.numbering.key(edge.target) is some(target) {
        prove tracker.has_edge(source, target) == known.graph.has(edge)
      }
    }
  }
}

spec fn is_key_live<K: Key + Copy + Owned>(known: References<K>, forest: Forest, node: K) -> Bool {
  known.numbering.id(node) is some(id) and forest.is_live(id)
}

spec fn Tracker.is_settled_by(self, plan: Plan, removals: [Removal<K>], hidden: [Edge]) -> Bool {
  plan.settles(@forest, @references.graph, hidden) and @references.is_same_removal(removals, hidden)
}

spec fn Tracker.support(self, plan: Plan, node: K) -> Support? {
  id = @references.numbering.id(node) else return none
  plan.support(@forest, id)
}

spec fn Tracker.is_supported(self, plan: Plan, node: K) -> Bool { @support(plan, node) is not none }

spec fn Tracker.rank(self, plan: Plan, node: K) -> Int { @support(plan, node)?.rank else 0 }

// This is none if the parent is the anchor, which has no key.
spec fn Tracker.parent(self, plan: Plan, node: K) -> K? {
  support = @support(plan, node) else return none
  @references.numbering.key(support.parent)
}

spec fn Tracker.parents_to(self, plan: Plan, node: K) -> [K] {
  decreases @rank(plan, node)

  if @parent(plan, node) is some(parent) and @rank(plan, parent) < @rank(plan, node) {
    @parents_to(plan, parent) + [node]
  } else {
    [node]
  }
}
