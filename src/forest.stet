// Knows which nodes are live, by keeping a supporting parent for each one.
//
// A parent always has a lower rank than its child. So following parents can't go around a loop, and
// has to end at the anchor. Removing an edge that supports nothing changes nothing here.
//
// - repair.stet works out which supports have to change, in three passes.
// - suspects.stet decides which node looks for a new parent next, and how hard.
// - adoption.stet is one node's search among its sources.
// - detour.stet finds a short path from a root, when that search is going nowhere.
// - spares.stet remembers where a detour should look first.

part repair, adoption, detour, spares

import ./graph { Edge, Graph, Id }
import ./numbering { anchor }
import ./suspects { Climb, Search, Suspects, max_climb }

// Ranks start in the middle of their range, so that they have room to fall as well as rise.
pub type Rank = Int where it >= 0
const first_rank = 1 << 62

// Ranks can rise forever, as in a queue whose items each refer to the next. Once one passes this,
// they're all renumbered. The room above it is more than any one batch or preview can use.
const max_rank = first_rank + (1 << 61)

// The next search of the node's sources starts at `cursor`, where the last one ended. Otherwise a
// node whose many sources die in turn would pass over all the dead ones each time.
//
// A node `is_lowered` if a detour lowered its rank, or a later climb did on its way to such a node.
// That rank may now be far below those of its children and its old parent.
pub type Support {
  pub readonly parent: Id,
  pub readonly rank: Rank,
  cursor: Size = 0,
  is_lowered: Bool = false,
}

// A node is live if it has a Support. The anchor always does, and is its own parent.
pub type Forest { supports: List<Support?>, spares: Spares = Map() }
  claim every slot in @supports {
    if slot is some(support) { support.rank <= max_rank }
  }

pub fn Forest.new() -> Forest {
  claim every node: Id { result.is_live(node) == (node == anchor) }

  Forest { supports: [Support { parent: anchor, rank: first_rank }] }
}

fn Forest.support(self, node: Id) -> Support? { try @supports.get(node) }

pub fn Forest.is_live(self, node: Id) -> Bool { @support(node) is not none }

// Returns none if the node is dead, or is the anchor.
fn Forest.parent(self, node: Id) -> Id? {
  support = try @support(node)
  if (try @support(support.parent)).rank < support.rank { support.parent } else { none }
}

// Whether the forest is right for the graph, apart from some edges that were just added or removed.
// Each live node hangs from a live parent of a lower rank, and no edge leads from a live node to a
// dead one.
pub spec fn Forest.fits(self, graph: Graph, added: [Edge], removed: [Edge]) -> Bool {
  @is_live(anchor)
    and (every node: Id {
      if node != anchor and @support(node) is some(support) {
        edge = Edge { source: support.parent, target: node }
        (graph.has(edge) or removed.has(edge))
          and @support(support.parent) is some(above)
          and above.rank < support.rank
      }
    })
    and every edge: Edge {
      if graph.has(edge) and @is_live(edge.source) { @is_live(edge.target) or added.has(edge) }
    }
}

// The nodes on a path from the anchor to a live node, without the anchor. Only the first of them
// has an edge from the anchor, since a path that passes a root may as well start there.
pub fn Forest.path_to(self, graph: Graph, node: Id) -> List<Id> {
  claim result.last() == node and graph.has(Edge { source: anchor, target: result[0] })
  claim every at in 1..result.size { not graph.has(Edge { source: anchor, target: result[at] }) }
  claim if @fits(graph, [], []) and node != anchor {
    every at in 1..result.size {
      graph.has(Edge { source: result[at - 1], target: result[at] })
    }
  }

  var path: List<Id> = [node], at = node
  while not graph.has(Edge { source: anchor, target: at }) {
    invariant path.first() == node and path.last() == at
    invariant every i in 0..path.size - 1 {
      not graph.has(Edge { source: anchor, target: path[i] })
    }

    invariant if @fits(graph, [], []) and node != anchor {
      at != anchor
        and every i in 1..path.size { graph.has(Edge { source: path[i], target: path[i - 1] }) }
    }

    decreases @support(at)?.rank else 0

    at = @parent(at) else panic("a live node has a parent")
    path.push(at)
  }

  path.reverse()
  path
}

// The supports that have to change for a forest to fit its graph again, and the spares that do.
pub type Plan { pub readonly supports: Map<Id, Support?>, spares: Spares = Map() }

pub spec fn Plan.empty() -> Plan { Plan { supports: Map() } }

// The support that a node will have once the plan is carried out.
pub spec fn Plan.support(self, forest: Forest, node: Id) -> Support? {
  if @supports.get(node) is some(support) { support } else { forest.support(node) }
}

pub spec fn Plan.strands(self, forest: Forest, node: Id) -> Bool {
  forest.is_live(node) and @support(forest, node) is none
}

pub spec fn Plan.revives(self, forest: Forest, node: Id) -> Bool {
  not forest.is_live(node) and @support(forest, node) is not none
}

// Whether the plan makes the forest right for the graph, if that didn't have the hidden edges.
pub spec fn Plan.settles(self, forest: Forest, graph: Graph, hidden: [Edge]) -> Bool {
  @support(forest, anchor) is not none
    and (every node: Id {
      if node != anchor and @support(forest, node) is some(support) {
        edge = Edge { source: support.parent, target: node }
        graph.has(edge)
          and not hidden.has(edge)
          and @support(forest, support.parent) is some(above)
          and above.rank < support.rank
      }
    })
    and every edge: Edge {
      if graph.has(edge) and not hidden.has(edge) and @support(forest, edge.source) is not none {
        @support(forest, edge.target) is not none
      }
    }
}

// Works out the effect of edges that were just added to the graph, or removed from it.
pub fn Forest.plan(self, graph: Graph, added: [Edge], removed: [Edge]) -> Plan {
  claim if @fits(graph, added, removed) { result.settles(self, graph, []) }
  claim never panics except ["deep recursion"]

  var repair = Repair { forest: self, graph, hidden: Set() }
  repair.run(added, removed)
  Plan { supports: take repair.changed, spares: take repair.spares }
}

// Works out the effect of removing edges that are still in the graph.
pub fn Forest.plan_without(self, graph: Graph, edges: [Edge]) -> Plan {
  claim if @fits(graph, [], []) { result.settles(self, graph, edges) }

  var repair = Repair { forest: self, graph, hidden: Set.of(edges) }
  repair.run([], edges)
  Plan { supports: take repair.changed }
}

pub fn Forest.commit(edit self, plan: Plan) {
  claim every node: Id { @is_live(node) == (plan.support(old self, node) is not none) }
  claim every graph: Graph {
    if plan.settles(old self, graph, []) { @fits(graph, [], []) }
  }

  claim never panics

  for node, spares in plan.spares { @spares[node] = spares }

  var is_too_high = false
  for node, support in plan.supports {
    invariant every other: Id {
      support_in(@supports, other)
        == if _rest.has(other) { (old self).support(other) } else { plan.support(old self, other) }
    }

    invariant every slot in @supports {
      if slot is some(kept) { is_too_high or kept.rank <= max_rank }
    }

    @supports.grow_to(node + 1, none)
    @supports[node] = support
    if support is none { @spares.swap_remove(node) }
    if support is some(new) and new.rank > max_rank { is_too_high = true }
  }

  if is_too_high { @supports = renumbered(@supports) }
}

// Brings the ranks back to the middle of their range, in the same order.
fn renumbered(supports: [Support?]) -> List<Support?> {
  claim every node: Id {
    support_in(result, node)?.parent == support_in(supports, node)?.parent
  }

  claim every slot in result {
    if slot is some(support) { support.rank <= max_rank }
  }

  claim every a: Id, b: Id {
    if is_ranked_below(supports, a, b) { is_ranked_below(result, a, b) }
  }

  ranks = supports.filter_map(slot => slot?.rank).sorted()
  supports.map(slot => {
    support = try slot
    Support { ..support, rank: first_rank + ranks.partition_point(rank => rank < support.rank) }
  })
}

spec fn support_in(supports: [Support?], node: Id) -> Support? { try supports.get(node) }

spec fn is_ranked_below(supports: [Support?], a: Id, b: Id) -> Bool {
  support_in(supports, a) is some(low)
    and support_in(supports, b) is some(high)
    and low.rank < high.rank
}
