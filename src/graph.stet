// A directed graph of numbered nodes, whose edges can be followed in either direction.

pub type Id = Size
pub data Edge { source: Id, target: Id }

pub spec fn Edge.touches(self, node: Id) -> Bool { @source == node or @target == node }

// `peak` is the most that a removal has left in the two sets, since they last gave up their unused
// room.
type Neighbors { sources: Set<Id> = Set(), targets: Set<Id> = Set(), peak: Int = 0 }

const no_nodes: Set<Id> = Set()

// Every Id is a node. Those past the end of the list just have no edges yet.
pub type Graph { nodes: List<Neighbors> = [] }
  // An edge is known at both of its ends, or at neither.
  claim every source: Id, target: Id {
    (source < @nodes.size and @nodes[source].targets.has(target))
      == (target < @nodes.size and @nodes[target].sources.has(source))
  }

pub fn Graph.new() -> Graph {
  claim every edge: Edge { not result.has(edge) }

  Graph {}
}

// No edge touches a node from this one on.
pub spec fn Graph.id_limit(self) -> Int {
  claim every edge: Edge {
    if @has(edge) { edge.source < result and edge.target < result }
  }

  @nodes.size
}

// The nodes that have an edge to this one.
pub fn Graph.sources(self, node: Id) -> read Set<Id> {
  claim every source: Id { result.has(source) == @has(Edge { source, target: node }) }

  if node < @nodes.size { @nodes[node].sources } else { no_nodes }
}

// The nodes that this one has an edge to.
pub fn Graph.targets(self, node: Id) -> read Set<Id> {
  if node < @nodes.size { @nodes[node].targets } else { no_nodes }
}

pub fn Graph.has(self, edge: Edge) -> Bool { @targets(edge.source).has(edge.target) }

pub fn Graph.is_isolated(self, node: Id) -> Bool {
  claim result == every edge: Edge { not (@has(edge) and edge.touches(node)) }

  prove every target in @targets(node) { @has(Edge { source: node, target }) }
  @sources(node).is_empty() and @targets(node).is_empty()
}

// The edges into and out of a node. One from the node to itself is listed twice.
pub fn Graph.edges_at(self, node: Id) -> List<Edge> {
  claim every edge: Edge { result.has(edge) == (@has(edge) and edge.touches(node)) }

  @sources(node).map(source => Edge { source, target: node })
    + @targets(node).map(target => Edge { source: node, target })
}

// Returns false if the edge was already there.
pub fn Graph.add(edit self, edge: Edge) -> Bool {
  claim result == not (old self).has(edge)
  claim every other: Edge { @has(other) == (other == edge or (old self).has(other)) }

  @nodes.grow_to(max(edge.source, edge.target) + 1, Neighbors {})
  @nodes[edge.target].sources.add(edge.source)
  @nodes[edge.source].targets.add(edge.target)
}

// Returns false if the edge wasn't there.
pub fn Graph.remove(edit self, edge: Edge) -> Bool {
  claim result == (old self).has(edge)
  claim every other: Edge { @has(other) == (other != edge and (old self).has(other)) }

  if max(edge.source, edge.target) >= @nodes.size { return false }
  if not @nodes[edge.source].targets.swap_remove(edge.target) { return false }
  @nodes[edge.target].sources.swap_remove(edge.source)
  @nodes[edge.source].free_unused_room()
  @nodes[edge.target].free_unused_room()
  true
}

// A Set keeps its memory as it empties, so in time every node could otherwise be holding the memory
// of the largest hub. This waits until most of the edges have gone, so their removals pay for it.
fn Neighbors.free_unused_room(edit self) {
  claim every node: Id { @sources.has(node) == (old @sources).has(node) }
  claim every node: Id { @targets.has(node) == (old @targets).has(node) }

  size = @sources.size + @targets.size
  @peak = max(@peak, size)
  if size > @peak / 4 { return }
  @sources.shrink_to_fit()
  @targets.shrink_to_fit()
  @peak = size
}
