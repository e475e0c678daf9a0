// Laws about several calls. They use Text keys, so that the package's claims are proved for those
// as well as for Ints. Users can't import this file.
import ./orphans { Change, Path, Removal, Tracker }
import ./src/references { adds, is_edge_after, is_root_after, takes_edge, takes_root }

// Applying a removal strands just the nodes that its preview named, and revives none.
pub fn preview_then_apply(
  edit tracker: Tracker<Text>,
  removals: [Removal<Text>],
) -> ProofOnly<Bool> {
  claim result

  spec before = tracker
  preview = tracker.preview(removals)
  changes: List<Change<Text>> = removals.map(removal => :remove(removal))
  report = tracker.apply(changes)
  prove every node: Text {
    tracker.is_root(node)
      == (before.is_root(node) and not removals.any(removal => takes_root(removal, node)))
  } by {
    root_after_removals(before.is_root(node), removals, changes, node)
  }

  prove every a: Text, b: Text {
    tracker.has_edge(a, b)
      == (before.has_edge(a, b) and not removals.any(removal => takes_edge(removal, a, b)))
  } by {
    edge_after_removals(before.has_edge(a, b), removals, changes, a, b)
  }

  prove every node: Text, path: Path<Text> {
    tracker.is_path_to(node, path.nodes, []) == before.is_path_to(node, path.nodes, removals)
  }

  prove every node: Text {
    if before.is_reachable(node, removals) { before.is_reachable(node, []) }
  }

  proof_only(
    every node: Text {
      report.stranded.has(node) == preview.has(node) and not report.revived.has(node)
    }
  )
}

spec fn are_removals(changes: [Change<Text>], removals: [Removal<Text>]) -> Bool {
  changes.size == removals.size
    and every at, removal in removals { changes[at] == :remove(removal) }
}

proof fn root_after_removals(
  was_root: Bool,
  removals: [Removal<Text>],
  changes: [Change<Text>],
  node: Text,
) {
  require are_removals(changes, removals)
  claim is_root_after(was_root, changes, node)
    == (was_root and not removals.any(removal => takes_root(removal, node)))

  last = changes.size - 1
  if last >= 0 {
    root_after_removals(was_root, removals[..last], changes[..last], node)
  }
}

proof fn edge_after_removals(
  was_edge: Bool,
  removals: [Removal<Text>],
  changes: [Change<Text>],
  a: Text,
  b: Text,
) {
  require are_removals(changes, removals)
  claim is_edge_after(was_edge, changes, a, b)
    == (was_edge and not removals.any(removal => takes_edge(removal, a, b)))

  last = changes.size - 1
  if last >= 0 {
    edge_after_removals(was_edge, removals[..last], changes[..last], a, b)
  }
}

// The harm that a cleanup must never do: once the stranded nodes are deleted, no root has gone, and
// no node that's left alive refers to one that has.
pub fn stranded_nodes_are_safe_to_delete(
  edit tracker: Tracker<Text>,
  changes: [Change<Text>],
) -> ProofOnly<Bool> {
  claim result

  stranded = tracker.apply(changes).stranded
  proof_only(every node in stranded { is_safe_to_delete(tracker, node) })
}

// The tracker never lets go of a node without saying so. After any run of batches, a node that was
// added is still known, unless it has been reported as forgotten since it was last added.
pub fn no_node_vanishes(batches: [List<Change<Text>>], node: Text) -> ProofOnly<Bool> {
  claim result

  var tracker = Tracker<Text>.new()

  // Whether the node has been added, and not reported as forgotten since.
  spec var is_owed = false
  for batch in batches {
    report = tracker.apply(batch)
    spec is_owed =
      (is_owed or batch.any(change => adds(change, node))) and not report.forgotten.has(node)
  }

  proof_only(not is_owed or tracker.is_known(node))
}

// Deleting the forgotten nodes takes no root and no live or declared node, and leaves no edge
// dangling, even one from a dead node.
pub fn forgotten_nodes_are_safe_to_delete(
  edit tracker: Tracker<Text>,
  changes: [Change<Text>],
) -> Set<Text> {
  claim every node in result { not tracker.is_root(node) and not tracker.is_live(node) }
  claim every node in result { not tracker.is_declared(node) }
  claim every source: Text, target: Text {
    if tracker.has_edge(source, target) { not result.has(source) and not result.has(target) }
  }

  tracker.apply(changes).forgotten
}

// A node has an explanation exactly when it's live, and a root's is just itself.
pub fn explain_any(tracker: Tracker<Text>, node: Text) -> List<Text>? {
  claim (result is not none) == tracker.is_live(node)
  claim if tracker.is_root(node) { result is some(path) and path == [node] }

  tracker.explain(node)
}

// A new tracker has no nodes, whether live or dead.
pub fn new_tracker_is_empty(node: Text) -> Bool {
  claim result

  tracker = Tracker<Text>.new()
  not tracker.is_live(node) and tracker.dead_nodes().is_empty()
}

// A listed node is as safe to delete as a stranded one, and has an edge or a declaration for its
// removal to take.
pub fn dead_nodes_are_safe_to_delete(tracker: Tracker<Text>) -> Set<Text> {
  claim every node in result {
    is_safe_to_delete(tracker, node) and (tracker.is_named(node) or tracker.is_declared(node))
  }

  // Deleting them all leaves no edge that a root doesn't reach.
  claim every source: Text, target: Text {
    if tracker.has_edge(source, target) { result.has(source) or tracker.is_live(source) }
  }

  tracker.dead_nodes()
}

spec fn is_safe_to_delete(tracker: Tracker<Text>, node: Text) -> Bool {
  not tracker.is_root(node) and every source: Text {
    not (tracker.is_live(source) and tracker.has_edge(source, node))
  }
}
