// Knows which nodes are live, by keeping a supporting parent for each one.
//
// A parent always has a lower rank than its child. So following parents can't go around a loop, and
// has to end at the anchor.

import ./graph { Edge, Graph, Id }
import ./numbering { anchor }

type Rank = Int where it >= 0
type Support { parent: Id, rank: Rank }

// A node is live if it has a Support. The anchor always does, and is its own parent.
pub type Forest { supports: List<Support?> }

pub fn Forest.new() -> Forest { Forest { supports: [Support { parent: anchor, rank: 0 }] } }

fn Forest.support(self, node: Id) -> Support? { try @supports.get(node) }

pub fn Forest.is_live(self, node: Id) -> Bool { @support(node) is not none }

// The supports that have to change for a forest to fit its graph again.
pub type Plan { supports: Map<Id, Support?> }

// Works out the effect of edges that were just added to the graph.
pub fn Forest.plan(self, graph: Graph, added: [Edge]) -> Plan {
  var repair = Repair { forest: self, graph }
  repair.spread(added)
  Plan { supports: take repair.changed }
}

pub fn Forest.commit(edit self, plan: Plan) {
  for node, support in plan.supports {
    @supports.grow_to(node + 1, none)
    @supports[node] = support
  }
}

// A plan in the making. It reads the forest through the changes that it has made so far.
type Repair { forest: read Forest, graph: read Graph, changed: Map<Id, Support?> = Map() }

fn Repair.support(self, node: Id) -> Support? {
  if @changed.get(node) is some(support) { support } else { @forest.support(node) }
}

// Revives the targets of those edges that lead from a live node to a dead one, and then all that
// they reach. It goes breadth first, which keeps paths short.
fn Repair.spread(edit self, edges: [Edge]) {
  var revived = List<Id>(), next = 0
  for edge in edges {
    if @graph.has(edge) and @revive_along(edge) { revived.push(edge.target) }
  }

  while next < revived.size {
    source = revived[next]
    next += 1
    for target in @graph.targets(source) {
      if @revive_along(Edge { source, target }) { revived.push(target) }
    }
  }
}

// Returns false, and does nothing, unless the edge leads from a live node to a dead one.
fn Repair.revive_along(edit self, edge: Edge) -> Bool {
  if @support(edge.target) is not none { return false }
  above = @support(edge.source) else return false
  @changed[edge.target] = Support { parent: edge.source, rank: above.rank + 1 }
  true
}
