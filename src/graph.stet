// A directed graph of numbered nodes, whose edges can be followed in either direction.

pub type Id = Size
pub data Edge { source: Id, target: Id }

type Neighbors { sources: Set<Id> = Set(), targets: Set<Id> = Set() }

const no_nodes: Set<Id> = Set()

// Every Id is a node. Those past the end of the list just have no edges yet.
pub type Graph { nodes: List<Neighbors> = [] }

pub fn Graph.new() -> Graph { Graph {} }

// The nodes that have an edge to this one.
pub fn Graph.sources(self, node: Id) -> read Set<Id> {
  if node < @nodes.size { @nodes[node].sources } else { no_nodes }
}

// The nodes that this one has an edge to.
pub fn Graph.targets(self, node: Id) -> read Set<Id> {
  if node < @nodes.size { @nodes[node].targets } else { no_nodes }
}

pub fn Graph.has(self, edge: Edge) -> Bool { @targets(edge.source).has(edge.target) }

pub fn Graph.is_isolated(self, node: Id) -> Bool {
  @sources(node).is_empty() and @targets(node).is_empty()
}

// The edges into and out of a node. One from the node to itself is listed twice.
pub fn Graph.edges_at(self, node: Id) -> List<Edge> {
  var edges = List<Edge>()
  for source in @sources(node) { edges.push(Edge { source, target: node }) }
  for target in @targets(node) { edges.push(Edge { source: node, target }) }
  edges
}

// Returns false if the edge was already there.
pub fn Graph.add(edit self, edge: Edge) -> Bool {
  @nodes.grow_to(max(edge.source, edge.target) + 1, Neighbors {})
  @nodes[edge.target].sources.add(edge.source)
  @nodes[edge.source].targets.add(edge.target)
}

// Returns false if the edge wasn't there.
pub fn Graph.remove(edit self, edge: Edge) -> Bool {
  if not @has(edge) { return false }
  @nodes[edge.target].sources.swap_remove(edge.source)
  @nodes[edge.source].targets.swap_remove(edge.target)
}
