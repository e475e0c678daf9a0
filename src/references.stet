// The roots, edges and declarations that the user has reported, kept as a graph of numbered nodes.

import ./graph { Edge, Graph, Id }
import ./numbering { Numbering, anchor }

// An edge leads from its first node to its second. Removing a node removes every edge into or out
// of it, and stops it from being a root or declared.
pub type Removal<K> = root(K) | edge(K, K) | node(K)
pub type Change<K> = add_root(K) | add_edge(K, K) | declare(K) | remove(Removal<K>)

// The edges that a batch added and removed. One that came and went is in both lists, as many times
// as it did so. `declared` has each node that it declared, even one that already was.
pub data Edits { added: List<Edge> = [], removed: List<Edge> = [], declared: List<Id> = [] }

// Whether these edits include every difference between two graphs.
pub spec fn Edits.lead(self, before: Graph, after: Graph) -> Bool {
  every edge: Edge {
    if after.has(edge) {
      before.has(edge) or @added.has(edge)
    } else {
      not before.has(edge) or @removed.has(edge)
    }
  }
}

// How many more times the edge was removed than added.
pub spec fn Edits.net_loss(self, edge: Edge) -> Int {
  @removed.count(other => other == edge) - @added.count(other => other == edge)
}

// Whether the edits since the earlier ones add up to the difference between two graphs.
pub spec fn Edits.add_up(self, earlier: Edits, before: Graph, after: Graph) -> Bool {
  every edge: Edge {
    @net_loss(edge) - earlier.net_loss(edge) == Int(before.has(edge)) - Int(after.has(edge))
  }
}

pub type References<K: Key + Copy + Owned> {
  pub readonly numbering: Numbering<K>,
  pub readonly graph: Graph,
}
  // Each end of an edge has a key, but one of the two may be the anchor instead.
  claim every edge: Edge {
    if @graph.has(edge) {
      (edge.source == anchor or @numbering.key(edge.source) is not none)
        and (edge.target == anchor or @numbering.key(edge.target) is not none)
        and (edge.source != anchor or edge.target != anchor)
    }
  }

pub fn References.new() -> References<K> {
  claim every edge: Edge { not result.graph.has(edge) }

  References { numbering: Numbering.new(), graph: Graph.new() }
}

pub fn References.is_root(self, node: read K) -> Bool {
  target = @numbering.id(node) else return false
  @graph.has(Edge { source: anchor, target })
}

pub fn References.is_declared(self, node: read K) -> Bool {
  source = @numbering.id(node) else return false
  @graph.has(Edge { source, target: anchor })
}

pub fn References.has_edge(self, source: read K, target: read K) -> Bool {
  @numbered_edge(source, target) is some(edge) and @graph.has(edge)
}

// The key of a node that has an edge, or had one until the latest batch.
pub fn References.key(self, node: Id) -> K {
  @numbering.key(node) else panic("a node has a key until it's forgotten")
}

fn References.numbered_edge(self, source: read K, target: read K) -> Edge? {
  Edge { source: try @numbering.id(source), target: try @numbering.id(target) }
}

// Makes the changes in order.
pub fn References.apply(edit self, changes: [Change<K>]) -> Edits {
  claim @follows(old self, changes)
  claim result.lead(old @graph, @graph) and @keeps_keys_of(old self)
  claim if (old self).is_isolated_only_at([]) { @is_isolated_only_at(result.removed) }
  claim @gained_keys_by(old self, changes)
  claim result.add_up(Edits {}, old @graph, @graph) and @are_declared_by(result.declared, changes)
  claim never panics

  var edits = Edits {}
  for at, change in changes {
    invariant @follows(old self, changes[..at])
    invariant @gained_keys_by(old self, changes[..at])

    // The waits' restarts are worked out from this fact and the next.
    invariant edits.add_up(Edits {}, old @graph, @graph)

    // `one_more_change` carries this one from each change to the next.
    invariant @are_declared_by(edits.declared, changes[..at])

    spec before = self
    spec declared = edits.declared
    match change {
      :add_root(node) => @add_root(node, edit edits)
      :add_edge(source, target) => @add_edge(source, target, edit edits)
      :declare(node) => @declare(node, edit edits)
      :remove(removal) => @remove(removal, edit edits)
    }

    proof one_more_change(before, self, declared, edits.declared, changes[..at + 1])
  }

  edits
}

// The list of declared nodes stays right, if it grows just when the last change is a declaration.
proof fn one_more_change<K: Key + Copy + Owned>(
  before: References<K>,
  after: References<K>,
  earlier: [Id],
  declared: [Id],
  changes: [Change<K>],
) {
  require changes.size > 0 and after.keeps_keys_of(before)
  require before.are_declared_by(earlier, changes[..changes.size - 1])
  require if changes[changes.size - 1] is :declare(node) {
    after.numbering.id(node) is some(id) and declared == earlier + [id]
  } else {
    declared == earlier
  }

  claim after.are_declared_by(declared, changes)

  prove after.are_declared_by(earlier, changes[..changes.size - 1])
}

fn References.add_root(edit self, node: read K, edit edits: Edits) {
  claim every other: K {
    @is_root(other) == (other == node or (old self).is_root(other))
  }

  claim every a: K, b: K { @has_edge(a, b) == (old self).has_edge(a, b) }
  claim every other: K { @is_declared(other) == (old self).is_declared(other) }

  claim @is_recorded_in(edits, old self, old edits)

  edge = Edge { source: anchor, target: @numbering.assign(node) }
  if @graph.add(edge) { edits.added.push(edge) }
}

fn References.add_edge(edit self, source: read K, target: read K, edit edits: Edits) {
  claim every node: K { @is_root(node) == (old self).is_root(node) }
  claim every a: K, b: K {
    @has_edge(a, b) == ((a == source and b == target) or (old self).has_edge(a, b))
  }

  claim every other: K { @is_declared(other) == (old self).is_declared(other) }

  claim @is_recorded_in(edits, old self, old edits)

  edge = Edge { source: @numbering.assign(source), target: @numbering.assign(target) }
  if @graph.add(edge) { edits.added.push(edge) }
}

fn References.declare(edit self, node: read K, edit edits: Edits) {
  claim every other: K { @is_root(other) == (old self).is_root(other) }
  claim every a: K, b: K { @has_edge(a, b) == (old self).has_edge(a, b) }
  claim every other: K {
    @is_declared(other) == (other == node or (old self).is_declared(other))
  }

  claim @is_recorded_in(edits, old self, old edits)
  claim @numbering.id(node) is some(id) and edits.declared == old edits.declared + [id]

  edge = Edge { source: @numbering.assign(node), target: anchor }
  if @graph.add(edge) { edits.added.push(edge) }
  edits.declared.push(edge.source)
}

fn References.remove(edit self, removal: Removal<K>, edit edits: Edits) {
  claim every node: K {
    @is_root(node) == ((old self).is_root(node) and not takes_root(removal, node))
  }

  claim every a: K, b: K {
    @has_edge(a, b) == ((old self).has_edge(a, b) and not takes_edge(removal, a, b))
  }

  claim every node: K {
    @is_declared(node) == ((old self).is_declared(node) and not takes_declaration(removal, node))
  }

  claim @is_recorded_in(edits, old self, old edits)

  edges = @edges_removed_by(removal)
  for at, edge in edges {
    invariant every other: Edge {
      @graph.has(other) == ((old @graph).has(other) and not edges[..at].has(other))
    }

    invariant every other: Edge {
      edits.removed.has(other)
        == ((old edits).removed.has(other) or ((old @graph).has(other) and not @graph.has(other)))
    }

    invariant edits.add_up(old edits, old @graph, @graph)

    if @graph.remove(edge) { edits.removed.push(edge) }
  }
}

// Removes every edge into or out of these nodes, and returns those edges.
pub fn References.isolate(edit self, nodes: Set<Id>) -> List<Edge> {
  claim every edge: Edge {
    @graph.has(edge)
      == ((old @graph).has(edge) and not nodes.has(edge.source) and not nodes.has(edge.target))
  }

  claim every edge: Edge {
    result.has(edge) == ((old @graph).has(edge) and not @graph.has(edge))
  }

  claim identical(@numbering, old @numbering)
  claim if (old self).is_isolated_only_at([]) { @is_isolated_only_at(result) }

  var removed = List<Edge>()
  for node in nodes {
    invariant every edge: Edge {
      @graph.has(edge)
        == ((old @graph).has(edge)
          and (not nodes.has(edge.source) or _rest.has(edge.source))
          and (not nodes.has(edge.target) or _rest.has(edge.target)))
    }

    invariant every edge: Edge {
      removed.has(edge) == ((old @graph).has(edge) and not @graph.has(edge))
    }

    spec before = @graph
    edges = @graph.edges_at(node)
    for at, edge in edges {
      invariant every other: Edge {
        @graph.has(other) == (before.has(other) and not edges[..at].has(other))
      }

      if @graph.remove(edge) { removed.push(edge) }
    }
  }

  removed
}

// The edges that mustn't be in the graph after a removal. They may not be there now.
fn References.edges_removed_by(self, removal: Removal<K>) -> List<Edge> {
  claim @is_same_removal([removal], result)

  match removal {
    :root(node) => [Edge { source: anchor, target: @numbering.id(node) else return [] }]
    :edge(source, target) => [@numbered_edge(source, target) else return []]
    :node(node) => @graph.edges_at(@numbering.id(node) else return [])
  }
}

// The same for several removals. It skips repeats, or a hub's edges would be listed for each one.
pub fn References.edges_removed_by_all(self, removals: [Removal<K>]) -> List<Edge> {
  claim @is_same_removal(removals, result)

  different = Set.of(removals).keys()
  prove every removal: Removal<K> { different.has(removal) == removals.has(removal) }
  edges = different.flat_map(removal => @edges_removed_by(removal))
  prove @is_same_removal(different, edges)
  edges
}

// Forgets and returns the keys that these removals left with no edges, so that memory follows the
// graph's size and not its history. It's apart from `apply` because a batch's report needs those
// keys first.
pub fn References.forget_isolated(edit self, removed: [Edge]) -> Set<K> {
  claim @follows(old self, []) and @forgot_only_isolated(old self)
  claim if (old self).is_isolated_only_at(removed) { @is_isolated_only_at([]) }
  claim every node: K {
    result.has(node) == ((old self).has_key(node) and not @has_key(node))
  }

  var forgotten = Set<K>()
  for at, edge in removed {
    invariant if (old self).is_isolated_only_at(removed) { @is_isolated_only_at(removed[at..]) }

    @forget_if_isolated(edge.source, edit forgotten)
    @forget_if_isolated(edge.target, edit forgotten)
  }

  forgotten
}

fn References.forget_if_isolated(edit self, node: Id, edit forgotten: Set<K>) {
  claim @follows(old self, []) and @forgot_only_isolated(old self)
  claim every key: K {
    forgotten.has(key)
      == ((old forgotten).has(key) or ((old self).has_key(key) and not @has_key(key)))
  }

  if @graph.is_isolated(node) and @numbering.release(node) is some(key) { forgotten.add(key) }
}

// The claims above are written in these terms.

// Whether the change is an addition that names the node.
pub spec fn adds<K: Key + Copy + Owned>(change: Change<K>, node: K) -> Bool {
  match change {
    :add_root(added) | :declare(added) => added == node
    :add_edge(source, target) => source == node or target == node
    :remove(_) => false
  }
}

pub spec fn takes_root<K: Key + Copy + Owned>(removal: Removal<K>, node: K) -> Bool {
  match removal {
    :root(gone) | :node(gone) => gone == node
    :edge(_, _) => false
  }
}

pub spec fn takes_edge<K: Key + Copy + Owned>(removal: Removal<K>, source: K, target: K) -> Bool {
  match removal {
    :root(_) => false
    :edge(a, b) => a == source and b == target
    :node(gone) => gone == source or gone == target
  }
}

pub spec fn takes_declaration<K: Key + Copy + Owned>(removal: Removal<K>, node: K) -> Bool {
  removal is :node(gone) and gone == node
}

// The last change that adds or removes a root decides. If there's none, it stays as it was.
pub spec fn is_root_after<K: Key + Copy + Owned>(
  was_root: Bool,
  changes: [Change<K>],
  node: K,
) -> Bool {
  last = changes.last() else return was_root
  match last {
    :add_root(added) if added == node => true
    :remove(removal) if takes_root(removal, node) => false
    else => is_root_after(was_root, changes[..changes.size - 1], node)
  }
}

// The same goes for an edge.
pub spec fn is_edge_after<K: Key + Copy + Owned>(
  was_edge: Bool,
  changes: [Change<K>],
  source: K,
  target: K,
) -> Bool {
  last = changes.last() else return was_edge
  match last {
    :add_edge(a, b) if a == source and b == target => true
    :remove(removal) if takes_edge(removal, source, target) => false
    else => is_edge_after(was_edge, changes[..changes.size - 1], source, target)
  }
}

// And for a declaration.
pub spec fn is_declared_after<K: Key + Copy + Owned>(
  was_declared: Bool,
  changes: [Change<K>],
  node: K,
) -> Bool {
  last = changes.last() else return was_declared
  match last {
    :declare(added) if added == node => true
    :remove(removal) if takes_declaration(removal, node) => false
    else => is_declared_after(was_declared, changes[..changes.size - 1], node)
  }
}

// Whether the roots, edges and declarations are just what the changes make of those before.
pub spec fn References.follows(self, before: References<K>, changes: [Change<K>]) -> Bool {
  (every node: K {
    @is_root(node) == is_root_after(before.is_root(node), changes, node)
  })
    and (every node: K {
      @is_declared(node) == is_declared_after(before.is_declared(node), changes, node)
    })
    and every a: K, b: K {
      @has_edge(a, b) == is_edge_after(before.has_edge(a, b), changes, a, b)
    }
}

// What each change keeps true of a batch's edits so far.
spec fn References.is_recorded_in(
  self,
  edits: Edits,
  before: References<K>,
  earlier: Edits,
) -> Bool {
  edits.lead(before.graph, @graph)
    and edits.add_up(earlier, before.graph, @graph)
    and (every edge in earlier.added { edits.added.has(edge) })
    and (every edge in earlier.removed { edits.removed.has(edge) })
    and @keeps_keys_of(before)
    and (not before.is_isolated_only_at(earlier.removed) or @is_isolated_only_at(edits.removed))
}

pub spec fn References.keeps_keys_of(self, before: References<K>) -> Bool {
  every id: Id {
    if before.numbering.key(id) is some(key) { @numbering.key(id) == key }
  }
}

pub spec fn References.has_key(self, node: K) -> Bool { @numbering.id(node) is not none }

// Whether the keys are just those from before, and those that the changes add.
pub spec fn References.gained_keys_by(self, before: References<K>, changes: [Change<K>]) -> Bool {
  every node: K {
    @has_key(node) == (before.has_key(node) or changes.any(change => adds(change, node)))
  }
}

// Whether these are just the nodes that the changes declare.
pub spec fn References.are_declared_by(self, nodes: [Id], changes: [Change<K>]) -> Bool {
  (every id in nodes { @numbering.key(id) is not none }) and every node: K {
    changes.has(:declare(node)) == (@numbering.id(node) is some(id) and nodes.has(id))
  }
}

// Whether each key that has no edge in the graph is at an end of one of these.
pub spec fn References.is_isolated_only_at(self, removed: [Edge]) -> Bool {
  every id: Id {
    if @numbering.key(id) is not none and @graph.is_isolated(id) {
      removed.any(edge => edge.touches(id))
    }
  }
}

pub spec fn References.forgot_only_isolated(self, before: References<K>) -> Bool {
  every node: K {
    @numbering.id(node) == before.numbering.id(node)
      or (@numbering.id(node) is none
        and before.numbering.id(node) is some(id)
        and @graph.is_isolated(id))
  }
}

// Whether the removals take just those roots, edges and declarations that are among the numbered
// edges.
pub spec fn References.is_same_removal(self, removals: [Removal<K>], edges: [Edge]) -> Bool {
  every edge: Edge {
    if @graph.has(edge) {
      edges.has(edge) == removals.any(removal => @takes(removal, edge))
    }
  }
}

spec fn References.takes(self, removal: Removal<K>, edge: Edge) -> Bool {
  match (@numbering.key(edge.source), @numbering.key(edge.target)) {
    (some(source), some(target)) => takes_edge(removal, source, target)
    (none, some(target)) => takes_root(removal, target)
    (some(source), none) => takes_declaration(removal, source)
    (none, none) => false
  }
}
