// Laws about several calls. They use Text keys, so that the package's claims are proved for those
// as well as for Ints. Users can't import this file.
import ./orphans { Change, Path, Removal, Tracker }
import ./src/references {
  adds, is_declared_after, is_edge_after, is_root_after, takes_edge, takes_root,
}

// Applying a removal strands just the nodes that its preview named, and revives none.
pub fn preview_then_apply(
  edit tracker: Tracker<Text>,
  removals: [Removal<Text>],
) -> ProofOnly<Bool> {
  claim result

  spec before = tracker
  preview = tracker.preview(removals)
  changes: List<Change<Text>> = removals.map(removal => :remove(removal))
  report = tracker.apply(changes)
  prove every node: Text {
    tracker.is_root(node)
      == (before.is_root(node) and not removals.any(removal => takes_root(removal, node)))
  } by {
    root_after_removals(before.is_root(node), removals, changes, node)
  }

  prove every a: Text, b: Text {
    tracker.has_edge(a, b)
      == (before.has_edge(a, b) and not removals.any(removal => takes_edge(removal, a, b)))
  } by {
    edge_after_removals(before.has_edge(a, b), removals, changes, a, b)
  }

  prove every node: Text, path: Path<Text> {
    tracker.is_path_to(node, path.nodes, []) == before.is_path_to(node, path.nodes, removals)
  }

  prove every node: Text {
    if before.is_reachable(node, removals) { before.is_reachable(node, []) }
  }

  proof_only(
    every node: Text {
      report.stranded.has(node) == preview.has(node) and not report.revived.has(node)
    }
  )
}

spec fn are_removals(changes: [Change<Text>], removals: [Removal<Text>]) -> Bool {
  changes.size == removals.size
    and every at, removal in removals { changes[at] == :remove(removal) }
}

proof fn root_after_removals(
  was_root: Bool,
  removals: [Removal<Text>],
  changes: [Change<Text>],
  node: Text,
) {
  require are_removals(changes, removals)
  claim is_root_after(was_root, changes, node)
    == (was_root and not removals.any(removal => takes_root(removal, node)))

  last = changes.size - 1
  if last >= 0 {
    root_after_removals(was_root, removals[..last], changes[..last], node)
  }
}

proof fn edge_after_removals(
  was_edge: Bool,
  removals: [Removal<Text>],
  changes: [Change<Text>],
  a: Text,
  b: Text,
) {
  require are_removals(changes, removals)
  claim is_edge_after(was_edge, changes, a, b)
    == (was_edge and not removals.any(removal => takes_edge(removal, a, b)))

  last = changes.size - 1
  if last >= 0 {
    edge_after_removals(was_edge, removals[..last], changes[..last], a, b)
  }
}

// A node that's reported as stranded isn't a root, and no live node refers to it. It may yet be
// revived, so it's not to be deleted until it's forgotten.
pub fn stranded_nodes_are_out_of_use(
  edit tracker: Tracker<Text>,
  changes: [Change<Text>],
) -> ProofOnly<Bool> {
  claim result

  stranded = tracker.apply(changes).stranded
  proof_only(every node in stranded { is_out_of_use(tracker, node) })
}

// The calls that change a tracker.
pub type Call = apply(List<Change<Text>>) | set_clock(Int) | sweep(Int, Int?)

// The tracker never lets go of a node without saying so. After any run of calls, a node that was
// added is still known, unless it has been reported as forgotten since it was last added.
pub fn no_node_vanishes(calls: [Call], node: Text) -> ProofOnly<Bool> {
  claim result

  var tracker = Tracker<Text>.new()

  // Whether the node has been added, and not reported as forgotten since.
  spec var is_owed = false
  for call in calls {
    match call {
      :apply(batch) => {
        report = tracker.apply(batch)
        spec is_owed =
          (is_owed or batch.any(change => adds(change, node))) and not report.forgotten.has(node)
      }
      :set_clock(time) => tracker.set_clock(time)
      :sweep(grace, limit) => {
        forgotten = tracker.sweep(grace, limit)
        spec is_owed = is_owed and not forgotten.has(node)
      }
    }
  }

  proof_only(not is_owed or tracker.is_known(node))
}

// In any run of calls, a declared node that isn't removed by name is forgotten only by a sweep, and
// only once it has been dead for all of that sweep's grace period. This says nothing of waits.
pub fn declared_nodes_get_their_grace(calls: [Call], node: Text) -> ProofOnly<Bool> {
  claim result

  var tracker = Tracker<Text>.new()
  spec var is_harmed = false

  // Whether the node has been declared, and not removed by name or forgotten since.
  spec var is_stored = false

  // The clock's time at the latest call that found the node live or unknown.
  spec var died_at = 0
  for call in calls {
    invariant not is_harmed and is_stored == tracker.is_declared(node)
    invariant died_at <= tracker.clock()
    invariant if tracker.wait_start(node) is some(start) { died_at <= start }

    spec died_at = if tracker.is_dead(node) { died_at } else { tracker.clock() }
    match call {
      :apply(batch) => {
        report = tracker.apply(batch)
        spec is_stored = is_declared_after(is_stored, batch, node)
        spec is_harmed = is_harmed or (is_stored and report.forgotten.has(node))
      }
      :set_clock(time) => tracker.set_clock(time)
      :sweep(grace, limit) => {
        spec has_had_grace = tracker.is_dead(node) and tracker.clock() - died_at >= grace
        forgotten = tracker.sweep(grace, limit)
        spec is_harmed = is_harmed or (is_stored and forgotten.has(node) and not has_had_grace)
        spec is_stored = is_stored and not forgotten.has(node)
      }
    }
  }

  proof_only(not is_harmed)
}

// A sweep returns just what its preview did.
pub fn preview_then_sweep(edit tracker: Tracker<Text>, grace: Int, limit: Int?) -> ProofOnly<Bool> {
  claim result

  preview = tracker.preview_sweep(grace, limit)
  forgotten = tracker.sweep(grace, limit)
  proof_only(every node: Text { forgotten.has(node) == preview.has(node) })
}

// Repeating a sweep with a limit of 1 or more comes to an end, with one that returns nothing. By
// then it has returned the same nodes as one sweep with no limit, each once.
pub fn a_limit_only_puts_deletion_off(edit tracker: Tracker<Text>, grace: Int, limit: Int) -> Bool {
  require limit >= 1
  claim result
  claim terminates

  var twin = copy tracker
  var owed = twin.sweep(grace)
  loop {
    invariant every node: Text { owed.has(node) == tracker.is_swept(node, grace) }
    decreases owed.size

    forgotten = tracker.sweep(grace, limit)
    if forgotten.is_empty() { return owed.is_empty() }
    if not owed.has_all(forgotten) { return false }
    check_off(edit owed, forgotten)
  }
}

fn check_off(edit owed: Set<Text>, nodes: Set<Text>) {
  proved require every node in nodes { owed.has(node) }
  claim every node: Text {
    owed.has(node) == ((old owed).has(node) and not nodes.has(node))
  }

  claim owed.size == (old owed).size - nodes.size

  listed = nodes.keys()
  for at, node in listed {
    invariant every other: Text {
      owed.has(other) == ((old owed).has(other) and not listed[..at].has(other))
    }

    invariant owed.size == (old owed).size - at

    owed.swap_remove(node)
  }
}

// Deleting what a sweep returns breaks no link, and takes nothing that's live, a root or declared.
pub fn swept_nodes_are_safe_to_delete(
  edit tracker: Tracker<Text>,
  grace: Int,
  limit: Int?,
) -> Set<Text> {
  claim every source: Text, target: Text {
    if (old tracker).has_edge(source, target) and tracker.is_known(source) {
      tracker.has_edge(source, target) and not result.has(target)
    }
  }

  claim every node: Text { tracker.is_live(node) == (old tracker).is_live(node) }
  claim every node in result {
    not (old tracker).is_live(node) and not tracker.is_known(node)
  }

  tracker.sweep(grace, limit)
}

// Deleting the forgotten nodes takes no root and no live or declared node, and leaves no edge
// dangling, even one from a dead node.
pub fn forgotten_nodes_are_safe_to_delete(
  edit tracker: Tracker<Text>,
  changes: [Change<Text>],
) -> Set<Text> {
  claim every node in result { not tracker.is_root(node) and not tracker.is_live(node) }
  claim every node in result { not tracker.is_declared(node) }
  claim every source: Text, target: Text {
    if tracker.has_edge(source, target) { not result.has(source) and not result.has(target) }
  }

  tracker.apply(changes).forgotten
}

// A node has an explanation exactly when it's live, and a root's is just itself.
pub fn explain_any(tracker: Tracker<Text>, node: Text) -> List<Text>? {
  claim (result is not none) == tracker.is_live(node)
  claim if tracker.is_root(node) { result is some(path) and path == [node] }

  tracker.explain(node)
}

// A new tracker has no nodes, whether live or dead.
pub fn new_tracker_is_empty(node: Text) -> Bool {
  claim result

  tracker = Tracker<Text>.new()
  not tracker.is_live(node) and tracker.dead_nodes().is_empty()
}

// The same goes for a node that's listed as dead as for a stranded one: it isn't a root, and no
// live node refers to it. It still has an edge or a declaration, so it hasn't been forgotten.
pub fn dead_nodes_are_out_of_use(tracker: Tracker<Text>) -> Set<Text> {
  claim every node in result {
    is_out_of_use(tracker, node) and (tracker.is_named(node) or tracker.is_declared(node))
  }

  // None is missed: each edge leads from a live node or a listed one.
  claim every source: Text, target: Text {
    if tracker.has_edge(source, target) { result.has(source) or tracker.is_live(source) }
  }

  tracker.dead_nodes()
}

spec fn is_out_of_use(tracker: Tracker<Text>, node: Text) -> Bool {
  not tracker.is_root(node) and every source: Text {
    not (tracker.is_live(source) and tracker.has_edge(source, node))
  }
}
