// Keeps track of which nodes a set of roots still reaches, as references come and go.
//
// A node is any key of yours, such as an Int, a Text or a variant. It's live exactly when it's a
// root or a path of edges leads to it from one, so a loop can't keep itself alive. Nodes don't have
// to be declared, and one that the tracker has never heard of isn't live. A node that's known but
// not live is dead, and waits for a sweep to take it.

pub module

part proofs/orphans, proofs/sweep, proofs/limit

import ./src/forest { Forest, Plan, Support }
import ./src/grace {
  are_old_with_no_outside_source, carries_on, due_nodes, end_isolated_waits, has_only_edges_at,
  is_left_isolated, is_old, is_restarted, just_dead_nodes_wait, update_waits,
}
import ./src/graph { Edge, Id }
import ./src/limit { breaks_no_link, has_its_sources, is_one_group, leads_to, within_limit }
import ./src/references {
  Edits, References, adds, is_declared_after, is_edge_after, is_root_after, takes_edge, takes_root,
}
import ./src/waits { Waits }

// One of `:add_root(node)`, `:add_edge(source, target)`, `:declare(node)` and `:remove(removal)`.
// Declaring a node keeps it known even if it has no edges, but never makes it live.
pub type Change<K> = references.Change<K>

// One of `:root(node)`, `:edge(source, target)` and `:node(node)`. The last removes every edge into
// or out of the node, and stops it from being a root or declared.
pub type Removal<K> = references.Removal<K>

// What a batch did. A node can be both stranded and forgotten.
pub data Report<K: Key + Copy + Owned> {
  // The nodes that were live before it and aren't now.
  stranded: Set<K> = Set(),
  // Those that are live now and weren't before, including any that are new.
  revived: Set<K> = Set(),
  // Those that aren't known now, but were before it or are named by one of its additions. A node is
  // known while it's a root, an edge names it or it's declared.
  forgotten: Set<K> = Set(),
}

pub type Tracker<K: Key + Copy + Owned> { references: References<K>, forest: Forest, waits: Waits }
  claim @forest.fits(@references.graph, [], [])
  // A key is kept only while it's known.
  claim @references.is_isolated_only_at([])
  claim just_dead_nodes_wait(@waits, @references.graph, @forest)

pub fn Tracker.new() -> Tracker<K> {
  claim every node: K { not result.is_root(node) and not result.is_declared(node) }
  claim every source: K, target: K { not result.has_edge(source, target) }
  claim result.clock() == 0
  claim never panics

  Tracker { references: References.new(), forest: Forest.new(), waits: Waits.new() }
}

pub fn Tracker.is_root(self, node: read K) -> Bool {
  claim never panics

  @references.is_root(node)
}

pub fn Tracker.is_declared(self, node: read K) -> Bool {
  claim never panics

  @references.is_declared(node)
}

pub fn Tracker.has_edge(self, source: read K, target: read K) -> Bool {
  claim never panics

  @references.has_edge(source, target)
}

// Whether some root reaches the node. It takes constant time.
pub fn Tracker.is_live(self, node: read K) -> Bool {
  claim result == @is_reachable(node, []) by {
    support_is_reachability(self, Plan.empty(), [], [], node)
  }

  claim never panics

  @references.numbering.id(node) is some(id) and @forest.is_live(id)
}

// The nodes that are declared or that some edge names, but that aren't live. That includes any that
// never were, which no report mentions until they're forgotten. It looks at every node.
pub fn Tracker.dead_nodes(self) -> Set<K> {
  claim every node: K { result.has(node) == @is_dead(node) } by {
    only_needed_keys_are_kept(self, node)
    prove if @is_root(node) { @is_live(node) }
    prove result.has(node) == (@references.numbering.id(node) is not none and not @is_live(node))
  }

  claim terminates
  claim never panics

  var dead = Set<K>()
  for node, id in @references.numbering.ids {
    if not @forest.is_live(id) { dead.add(node) }
  }

  dead
}

// Says why a node is live, with a path of current edges that starts at a root and ends at the node.
// It passes no other root, but may not be the shortest path. Returns none if the node isn't live.
pub fn Tracker.explain(self, node: read K) -> List<K>? {
  claim if result is some(path) { @is_path_to(node, path, []) } else { not @is_live(node) }
  claim if result is some(path) {
    every at in 1..path.size { not @is_root(path[at]) }
  }

  claim terminates
  claim never panics

  id = try @references.numbering.id(node)
  if not @forest.is_live(id) { return none }
  @forest.path_to(@references.graph, id).map(step => @references.key(step))
}

// Makes the changes in order, and reports how the end differs from the start. Roots, edges and
// declarations are sets, so adding one that's there, or removing one that isn't, does nothing.
pub fn Tracker.apply(edit self, changes: [Change<K>]) -> Report<K> {
  claim every node: K {
    result.stranded.has(node) == ((old self).is_live(node) and not @is_live(node))
  }

  claim every node: K {
    result.revived.has(node) == (@is_live(node) and not (old self).is_live(node))
  }

  claim every node: K {
    result.forgotten.has(node)
      == (not @is_known(node)
        and ((old self).is_known(node) or changes.any(change => adds(change, node))))
  } by {
    only_needed_keys_are_kept(old self, node)
  }

  // The one recursion, here and in a preview, is Repair.rank_below. Its type limits it to 65 calls.
  claim never panics except ["deep recursion"]
  claim terminates

  // The roots, edges and declarations are just what the changes say.
  claim every node: K {
    @is_root(node) == is_root_after((old self).is_root(node), changes, node)
  }

  claim every source: K, target: K {
    @has_edge(source, target)
      == is_edge_after((old self).has_edge(source, target), changes, source, target)
  }

  claim every node: K {
    @is_declared(node) == is_declared_after((old self).is_declared(node), changes, node)
  }

  claim @clock() == (old self).clock()
  claim every node: K {
    if @is_dead(node) {
      is_new = @begins_wait(node, old self, changes)
      @wait_start(node) == if is_new { @clock() } else { (old self).wait_start(node) }
    }
  }

  spec before = @references
  edits = @references.apply(changes)
  proof new_keys_are_dead(before, @references, @forest)
  plan = @forest.plan(@references.graph, edits.added, edits.removed)
  var report = report_of(plan, @forest, @references)
  @forest.commit(plan)
  update_waits(edit @waits, @references.graph, @forest, plan, edits)
  spec named = @references
  report.forgotten = @references.forget_isolated(edits.removed)
  proof forgotten_keys_were_dead(named, @references, @forest)
  proof waits_are_as_stated(old self, named, self, edits, changes)
  report
}

// Returns the nodes that these removals would strand if they were applied as one batch.
pub fn Tracker.preview(self, removals: [Removal<K>]) -> Set<K> {
  claim every node: K {
    result.has(node) == (@is_live(node) and not @is_reachable(node, removals))
  }

  claim terminates
  claim never panics except ["deep recursion"]

  edges = @references.edges_removed_by_all(removals)
  plan = @forest.plan_without(@references.graph, edges)
  prove every node: K { @is_supported(plan, node) == @is_reachable(node, removals) } by {
    support_is_reachability(self, plan, removals, edges, node)
  }

  report_of(plan, @forest, @references).stranded
}

// The time, in units of your choice. It starts at 0, and only `set_clock` moves it.
pub fn Tracker.clock(self) -> Int {
  claim never panics

  @waits.clock
}

// Does nothing if the time is earlier than the clock's.
pub fn Tracker.set_clock(edit self, time: Int) {
  claim @clock() == max((old self).clock(), time)
  claim every node: K {
    @is_root(node) == (old self).is_root(node)
      and @is_declared(node) == (old self).is_declared(node)
      and @is_live(node) == (old self).is_live(node)
      and @wait_start(node) == (old self).wait_start(node)
  }

  claim every source: K, target: K {
    @has_edge(source, target) == (old self).has_edge(source, target)
  }

  claim never panics

  @waits.set_clock(time)
}

// When a dead node's wait began, which is the clock's time in the latest batch that made it known,
// stranded it, declared it or took away an edge into it. Returns none for any other node.
pub fn Tracker.wait_start(self, node: read K) -> Int? {
  claim (result is not none) == @is_dead(node) by { only_needed_keys_are_kept(self, node) }
  claim if result is some(start) { 0 <= start <= @clock() }
  claim never panics

  try @waits.start(try @references.numbering.id(node))
}

// Removes every due node with its edges, and returns the nodes that this forgets. A dead node is
// young if it has waited for less than the grace period, and is due unless it's young or a path
// leads to it from a young node. A negative grace period counts as 0.
//
// A young node is forgotten too if it's left with no edge, unless it's declared.
//
// With a limit, it removes at most that many due nodes, oldest first, and a negative limit counts
// as 0. But it never breaks a link. So a node may have to wait for a newer one that refers to it,
// and a loop that's larger than the limit goes whole, in a sweep of its own.
pub fn Tracker.sweep(edit self, grace: Int, limit: Int? = none) -> Set<K> {
  claim terminates
  claim never panics

  // --- What it returns ---

  // It returns just the nodes that it forgets.
  claim every node: K {
    result.has(node) == ((old self).is_known(node) and not @is_known(node))
  }

  // Those are just what its preview names.
  claim every node: K {
    result.has(node) == (old self).preview_sweep(grace, limit).has(node)
  }

  // Each is due, or is known only by its edges to and from due nodes.
  claim every node in result { (old self).is_swept(node, grace) }

  // A declared node is sure of its grace.
  claim every node: K {
    if (old self).is_declared(node) and (old self).is_young(node, grace) { not result.has(node) }
  } by {
    a_young_node_is_not_due(old self, node, grace)
  }

  // --- Its limit ---

  // It keeps to the limit, unless it takes a single loop.
  claim if limit is some(most) { (old self).is_within_limit(result, most) }

  // With no limit, or one that has room for every due node, it takes them all.
  claim if (old self).has_room_for_all(grace, limit) {
    every node: K { result.has(node) == (old self).is_swept(node, grace) }
  }

  // It takes something, unless the limit is 0 or less, or there's nothing to take.
  claim result.is_empty()
    == ((limit is some(most) and most <= 0)
      or every node: K { not (old self).is_swept(node, grace) })

  // A limit only puts deletion off, since a later sweep can take just what this one left over.
  claim every node: K {
    @is_swept(node, grace) == ((old self).is_swept(node, grace) and not result.has(node))
  } by {
    the_rest_are_still_swept(old self, self, result, grace, node)
  }

  // --- What it leaves ---

  // It leaves no broken link.
  claim every source: K, target: K {
    if (old self).has_edge(source, target) and @is_known(source) { @has_edge(source, target) }
  }

  // It takes just the edges of the due nodes that it returns.
  claim every source: K, target: K {
    @has_edge(source, target)
      == ((old self).has_edge(source, target)
        and not (result.has(source) and (old self).is_due(source, grace))
        and not (result.has(target) and (old self).is_due(target, grace)))
  }

  // It takes just their declarations.
  claim every node: K {
    @is_declared(node)
      == ((old self).is_declared(node)
        and not (result.has(node) and (old self).is_due(node, grace)))
  }

  // No node stops or starts being a root, or live.
  claim every node: K { @is_root(node) == (old self).is_root(node) }
  claim every node: K { @is_live(node) == (old self).is_live(node) }

  // It restarts no wait, and doesn't move the clock.
  claim every node: K {
    result.has(node) or @wait_start(node) == (old self).wait_start(node)
  }

  claim @clock() == (old self).clock()

  ids = @ids_to_sweep(grace, limit)

  // No live node hangs from a due one, so the forest needs no repair.
  removed = @references.isolate(ids)
  end_isolated_waits(edit @waits, @references.graph, removed)
  spec named = @references
  forgotten = @references.forget_isolated(removed)
  proof forgotten_keys_were_dead(named, @references, @forest)
  prove every node: K {
    forgotten.has(node) == (old self).loses_every_edge(node, ids)
  }

  proof sweep_is_as_stated(old self, self, ids, forgotten, grace)
  proof limit_is_kept(old self, ids, forgotten, limit)
  forgotten
}

// Returns just what `sweep` would, and changes nothing.
pub fn Tracker.preview_sweep(self, grace: Int, limit: Int? = none) -> Set<K> {
  // This claim alone is in private terms. A limit may leave a choice among equal waits, which the
  // public ones don't settle. So it says that the preview makes its choice by `ids_to_sweep`, as
  // the sweep does, and that's how the sweep proves that it returns what its preview named.
  claim every node: K {
    result.has(node) == @loses_every_edge(node, @ids_to_sweep(grace, limit))
  }

  claim if @has_room_for_all(grace, limit) {
    every node: K { result.has(node) == @is_swept(node, grace) }
  }

  claim terminates
  claim never panics

  ids = @ids_to_sweep(grace, limit)
  var forgotten = Set<K>()
  for at, wait in @waits.all {
    invariant every node: K {
      forgotten.has(node)
        == (@references.numbering.id(node) is some(id)
          and @waits.all[..at].any(done => done.node == id)
          and has_only_edges_at(@references.graph, id, ids))
    }

    if is_left_isolated(@references.graph, ids, wait.node) {
      forgotten.add(@references.key(wait.node))
    }
  }

  forgotten
}

// The due nodes that a sweep with this limit removes.
fn Tracker.ids_to_sweep(self, grace: Int, limit: Int?) -> Set<Id> {
  claim every id in result { @waits.has(id) and @is_id_due(id, grace) }
  claim breaks_no_link(result, @references.graph)
  claim if limit is some(most) {
    result.size <= max(most, 0) or is_one_group(result, @references.graph)
  }

  claim every node: K {
    if @loses_every_edge(node, result) { @is_swept(node, grace) }
  }

  claim if @has_room_for_all(grace, limit) {
    every node: K { @loses_every_edge(node, result) == @is_swept(node, grace) }
  }

  claim result.is_empty()
    == ((limit is some(most) and most <= 0) or every node: K { not @is_swept(node, grace) })

  due = @due_ids(grace)
  most = limit else return due
  proof due_nodes_fit(self, due, grace, most)
  within_limit(due, @waits, @references.graph, most)
}

// The due nodes, with what the sweep and its preview need to know of them.
fn Tracker.due_ids(self, grace: Int) -> Set<Id> {
  claim every id in result { @waits.has(id) }
  claim every edge: Edge {
    if @references.graph.has(edge) and result.has(edge.target) { result.has(edge.source) }
  }

  claim @are_due(result, grace) by { largest_set_is_due(self, result, grace) }
  claim every node: K { @is_swept(node, grace) == @loses_every_edge(node, result) } by {
    swept_nodes_lose_every_edge(self, result, grace, node)
  }

  due_nodes(@waits, @references.graph, grace)
}

fn report_of<K: Key + Copy + Owned>(plan: Plan, before: Forest, known: References<K>) -> Report<K> {
  // Importers don't have to prove this again, as they would if the function were `pub`.
  proved require every id: Id {
    if plan.strands(before, id) or plan.revives(before, id) { known.numbering.key(id) is not none }
  }

  claim never panics
  claim every node: K {
    result.stranded.has(node) == (known.numbering.id(node) is some(id) and plan.strands(before, id))
  }

  claim every node: K {
    result.revived.has(node) == (known.numbering.id(node) is some(id) and plan.revives(before, id))
  }

  var report = Report<K> {}
  for id, support in plan.supports {
    invariant every node: K {
      report.stranded.has(node)
        == (known.numbering.id(node) is some(done)
          and not _rest.has(done)
          and plan.strands(before, done))
    }

    invariant every node: K {
      report.revived.has(node)
        == (known.numbering.id(node) is some(done)
          and not _rest.has(done)
          and plan.revives(before, done))
    }

    is_live = support is not none
    if is_live == before.is_live(id) { continue }
    node = known.key(id)
    if is_live { report.revived.add(node) } else { report.stranded.add(node) }
  }

  report
}

// The claims of the public calls are written in these terms, which say nothing of how the tracker
// works. The one exception is the first claim of `preview_sweep`, whose comment says why. The
// private terms, which the private functions' claims use too, are in proofs/ and src/.

pub spec data Path<K> { nodes: List<K> }
pub spec data Nodes<K> { nodes: List<K> }

// Whether some edge leads into or out of the node.
pub spec fn Tracker.is_named(self, node: K) -> Bool {
  any other: K { @has_edge(node, other) or @has_edge(other, node) }
}

pub spec fn Tracker.is_known(self, node: K) -> Bool {
  @is_root(node) or @is_named(node) or @is_declared(node)
}

pub spec fn Tracker.is_dead(self, node: K) -> Bool { @is_known(node) and not @is_live(node) }

// Whether a batch made the node known, stranded it, declared it or took away an edge into it.
pub spec fn Tracker.begins_wait(self, node: K, before: Tracker<K>, changes: [Change<K>]) -> Bool {
  not before.is_known(node)
    or before.is_live(node)
    or changes.has(:declare(node))
    or any source: K {
      before.has_edge(source, node) and not @has_edge(source, node)
    }
}

pub spec fn Tracker.is_young(self, node: K, grace: Int) -> Bool {
  @wait_start(node) is some(start) and @clock() - start < grace
}

pub spec fn Tracker.is_due(self, node: K, grace: Int) -> Bool {
  @is_dead(node) and not any path: Path<K> { @is_path_from_young(node, path.nodes, grace) }
}

// Whether the path leads from a young node to this one. A young node is such a path by itself.
pub spec fn Tracker.is_path_from_young(self, node: K, path: [K], grace: Int) -> Bool {
  path.size > 0
    and path[path.size - 1] == node
    and @is_young(path[0], grace)
    and every at in 1..path.size { @has_edge(path[at - 1], path[at]) }
}

// Whether the node is due, or is known only by its edges to and from nodes that are.
pub spec fn Tracker.is_swept(self, node: K, grace: Int) -> Bool {
  @is_due(node, grace)
    or (@is_named(node) and not @is_root(node) and not @is_declared(node) and every other: K {
      if @has_edge(node, other) or @has_edge(other, node) { @is_due(other, grace) }
    })
}

// Whether there's no limit, or the due nodes number no more than it.
pub spec fn Tracker.has_room_for_all(self, grace: Int, limit: Int?) -> Bool {
  most = limit else return true
  any listed: Nodes<K> {
    listed.nodes.size <= most and every node: K {
      if @is_due(node, grace) { listed.nodes.has(node) }
    }
  }
}

// Whether these nodes all go with no more than `limit` removals, or with those of a single loop.
pub spec fn Tracker.is_within_limit(self, forgotten: Set<K>, limit: Int) -> Bool {
  any removed: Nodes<K> {
    (removed.nodes.size <= max(limit, 0) or @is_one_loop(removed.nodes))
      and every node in forgotten { @goes_with(node, removed.nodes) }
  }
}

// Whether the node is one of these, or is undeclared and has only edges to and from them.
pub spec fn Tracker.goes_with(self, node: K, removed: [K]) -> Bool {
  removed.has(node)
    or (not @is_declared(node) and every other: K {
      if @has_edge(node, other) or @has_edge(other, node) { removed.has(other) }
    })
}

// Whether a path leads from each of these nodes to each of the others.
pub spec fn Tracker.is_one_loop(self, nodes: [K]) -> Bool {
  every source in nodes {
    every target in nodes { @has_path(source, target) }
  }
}

pub spec fn Tracker.has_path(self, source: K, target: K) -> Bool {
  any path: Path<K> { @is_path_between(source, target, path.nodes) }
}

pub spec fn Tracker.is_path_between(self, source: K, target: K, path: [K]) -> Bool {
  path.size > 0
    and path[0] == source
    and path[path.size - 1] == target
    and every at in 1..path.size { @has_edge(path[at - 1], path[at]) }
}

// Whether some root would still reach the node after the removals.
pub spec fn Tracker.is_reachable(self, node: K, removals: [Removal<K>]) -> Bool {
  any path: Path<K> { @is_path_to(node, path.nodes, removals) }
}

// Whether the path leads from a root to the node, by current edges that the removals leave alone.
pub spec fn Tracker.is_path_to(self, node: K, path: [K], removals: [Removal<K>]) -> Bool {
  path.size > 0
    and path[path.size - 1] == node
    and @is_root(path[0])
    and not removals.any(removal => takes_root(removal, path[0]))
    and every at in 1..path.size {
      @has_edge(path[at - 1], path[at])
        and not removals.any(removal => takes_edge(removal, path[at - 1], path[at]))
    }
}
