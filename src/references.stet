// The roots and edges that the user has reported, kept as a graph of numbered nodes.

import ./graph { Edge, Graph, Id }
import ./numbering { Numbering, anchor }

// An edge leads from its first node to its second. Removing a node removes every edge into or out
// of it, and stops it from being a root.
pub type Removal<K> = root(K) | edge(K, K) | node(K)
pub type Change<K> = add_root(K) | add_edge(K, K) | remove(Removal<K>)

// The edges that a batch added and removed. One that came and went is in both lists.
pub data Edits { added: List<Edge> = [], removed: List<Edge> = [] }

// Whether these edits include every difference between two graphs.
pub spec fn Edits.lead(self, before: Graph, after: Graph) -> Bool {
  every edge: Edge {
    if after.has(edge) {
      before.has(edge) or @added.has(edge)
    } else {
      not before.has(edge) or @removed.has(edge)
    }
  }
}

pub type References<K: Key + Copy + Owned> {
  pub readonly numbering: Numbering<K>,
  pub readonly graph: Graph,
}

pub fn References.new() -> References<K> {
  claim every edge: Edge { not result.graph.has(edge) }

  References { numbering: Numbering.new(), graph: Graph.new() }
}

pub fn References.is_root(self, node: read K) -> Bool {
  target = @numbering.id(node) else return false
  @graph.has(Edge { source: anchor, target })
}

pub fn References.has_edge(self, source: read K, target: read K) -> Bool {
  @numbered_edge(source, target) is some(edge) and @graph.has(edge)
}

// The key of a node that has an edge, or had one until the latest batch.
pub fn References.key(self, node: Id) -> K {
  @numbering.key(node) else panic("a node has a key until it's forgotten")
}

fn References.numbered_edge(self, source: read K, target: read K) -> Edge? {
  Edge { source: try @numbering.id(source), target: try @numbering.id(target) }
}

// Makes the changes in order.
pub fn References.apply(edit self, changes: [Change<K>]) -> Edits {
  claim result.lead(old @graph, @graph)

  var edits = Edits {}
  for change in changes {
    invariant edits.lead(old @graph, @graph)

    match change {
      :add_root(node) => @add(Edge { source: anchor, target: @numbering.assign(node) }, edit edits)
      :add_edge(source, target) => {
        edge = Edge { source: @numbering.assign(source), target: @numbering.assign(target) }
        @add(edge, edit edits)
      }
      :remove(removal) => for edge in @edges_removed_by(removal) {
        if @graph.remove(edge) { edits.removed.push(edge) }
      }
    }
  }

  edits
}

fn References.add(edit self, edge: Edge, edit edits: Edits) {
  if @graph.add(edge) { edits.added.push(edge) }
}

// The edges that mustn't be in the graph after a removal. They may not be there now.
pub fn References.edges_removed_by(self, removal: Removal<K>) -> List<Edge> {
  match removal {
    :root(node) => [Edge { source: anchor, target: @numbering.id(node) else return [] }]
    :edge(source, target) => [@numbered_edge(source, target) else return []]
    :node(node) => @graph.edges_at(@numbering.id(node) else return [])
  }
}

// Forgets the keys that these removals left with no edges, so that memory follows the graph's size
// and not its history. It's apart from `apply` because a batch's report needs those keys first.
pub fn References.forget_isolated(edit self, removed: [Edge]) {
  for edge in removed {
    @forget_if_isolated(edge.source)
    @forget_if_isolated(edge.target)
  }
}

fn References.forget_if_isolated(edit self, node: Id) {
  if @graph.is_isolated(node) { @numbering.release(node) }
}
