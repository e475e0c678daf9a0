// Works out a Plan, in three passes, each of which may revive nodes.
//
// 1. `spread` revives what the added edges lead to.
// 2. `drop_unsupported` finds new parents for the nodes that lost theirs, by the search in
//    adoption.stet. It drops any that finds none, whose children then have to look too. If a detour
//    had lowered a dropped node's rank, it revives that node at once.
// 3. `spread` revives the dropped nodes that a root still reaches. There may be some, since the
//    search passes over a parent that might be the node's own descendant.
//
// Don't write a `proved require` here, or in the parts that these passes call. An importer's
// `must terminate` can't use the claims of a function that has one, so it could no longer prove
// that the passes end. Make it the condition of a claim, or a claim of the type Repair.

part of forest

// A plan in the making. It reads the forest through the changes that it has made so far, and
// treats the hidden edges as if they weren't in the graph.
type Repair {
  forest: read Forest,
  graph: read Graph,
  hidden: Set<Edge>,
  changed: Map<Id, Support?> = Map(),
  spares: Spares = Map(),
  // The nodes that it has revived, in order. Some may have been dropped since.
  revived: List<Id> = [],
}
  // So a rank can't overflow, since no list is long enough. As a claim of the type, this is known
  // wherever a rank is raised, and an importer's proof doesn't have to follow it through the
  // passes.
  claim every _, slot in @changed {
    if slot is some(support) { support.rank <= max_rank + @revived.size }
  }

fn Repair.run(edit self, added: [Edge], removed: [Edge]) {
  claim if (old self).leaks_only_at(added) and (old self).is_unsound_only_at(removed) {
    @is_settled()
  }

  // Additions go first, so that a node that loses its parent can move to one that has just arrived.
  @spread(added)
  @spares = @new_spares(added)
  dropped = @drop_unsupported(removed)
  @spread(@ways_back(dropped))
}

fn Repair.support(self, node: Id) -> Support? {
  if @changed.get(node) is some(support) { support } else { @forest.support(node) }
}

// The support of an edge's source, or none if that's dead or the edge is hidden.
fn Repair.support_along(self, edge: Edge) -> Support? {
  if @hidden.has(edge) { none } else { @support(edge.source) }
}

// Revives the targets of those edges that lead from a live node to a dead one, and then all that
// they reach. It goes breadth first, which keeps paths short.
fn Repair.spread(edit self, edges: [Edge]) {
  claim if (old self).leaks_only_at(edges) { @has_no_leaks() }
  claim @is_no_worse_than(old self)

  var next = @revived.size
  for at, edge in edges {
    invariant @is_no_worse_than(old self) and next <= @revived.size
    invariant every node: Id {
      if @is_live(node) { (old self).is_live(node) or @revived[next..].has(node) }
    }

    invariant every done in edges[..at] {
      if (old self).leaks(done) { @is_live(done.target) }
    }

    @revive_along(edge)
  }

  while next < @revived.size {
    invariant every edge: Edge {
      if (old self).leaks_only_at(edges) and @leaks(edge) { @revived[next..].has(edge.source) }
    }

    decreases @graph.id_limit() - @live_count() + @revived.size - next

    source = @revived[next]
    next += 1
    targets = @graph.targets(source)

    // Each revival makes one more node live, which is why the search ends.
    spec surplus = @revived.size - @live_count()
    for target in targets {
      // So the measure above stays as it is.
      invariant @revived.size - @live_count() == surplus
      invariant @is_no_worse_than(old self) and @is_live(source) and next <= @revived.size
      invariant every node in @revived[next..] { @is_live(node) }
      invariant every edge: Edge {
        if (old self).leaks_only_at(edges) and @leaks(edge) {
          @revived[next..].has(edge.source) or (edge.source == source and _rest.has(edge.target))
        }
      }

      @revive_along(Edge { source, target })
    }
  }
}

// Does nothing unless the edge leads from a live node to a dead one.
fn Repair.revive_along(edit self, edge: Edge) {
  spec revives = (old self).leaks(edge)

  claim @is_no_worse_than(old self)
  claim @revived == if revives { old @revived + [edge.target] } else { old @revived }
  claim @live_count() == (old self).live_count() + Int(revives) by {
    if revives {
      count_differs_at(
        range_list(0, @graph.id_limit()),
        edge.target,
        node => @is_live(node),
        node => (old self).is_live(node),
      )
    }
  }

  claim every node: Id {
    @is_live(node) == ((old self).is_live(node) or (revives and node == edge.target))
  }

  if @support(edge.target) is not none { return }
  above = @support_along(edge) else return
  cursor = @graph.sources(edge.target).position(edge.source) else return
  @revived.push(edge.target)
  @changed[edge.target] = Support { parent: edge.source, rank: above.rank + 1, cursor }
}

// Finds a new parent for each node that has lost its own. A node that finds none is marked as dead,
// and its children then have to look too. If it's a lowered one, it may be revived at once. Returns
// the nodes that it dropped, some of which may be live again or still reachable.
fn Repair.drop_unsupported(edit self, removed: [Edge]) -> List<Id> {
  claim if (old self).is_unsound_only_at(removed) { @is_unsound_only_at([]) }
  claim every edge: Edge {
    if (old self).has_no_leaks() and @leaks(edge) { result.has(edge.target) }
  }

  var suspects = Suspects.new(removed.map(edge => edge.target))
  var rescued = List<Id>(), dropped = List<Id>(), raised = Set<Id>()
  loop {
    invariant if (old self).is_unsound_only_at(removed) {
      @is_live(anchor) and every node: Id { @is_sound(node) or suspects.has(node) }
    }

    invariant every edge: Edge {
      if (old self).has_no_leaks() and @leaks(edge) { dropped.has(edge.target) }
    }

    decreases (Int.max_value() - raised.size, @live_count(), suspects.searches_left())

    (node, search) = suspects.next_search() else break
    support = @support(node) else continue
    if @is_sound(node) { continue }

    spec live_before = @live_count()
    outcome = @adopt(node, search, rescued)

    // An importer that says `must terminate` needs this step.
    prove @live_count() == live_before
    match outcome {
      :adopted => rescued.push(node)
      :in_doubt if search.may_wait() => suspects.put_off(node)
      :in_doubt | :no_live_source => {
        dropped.push(node)
        @drop(node, edit suspects)
        if support.is_lowered { @revive_lowered(node, edit raised) }
      }
    }
  }

  dropped
}

// Marks a live node as dead, and adds its children to the suspects.
fn Repair.drop(edit self, node: Id, edit suspects: Suspects) {
  claim @raised_no_rank_of(old self)
  claim every other: Id {
    @is_live(other) == (other != node and (old self).is_live(other))
  }

  claim @is_sound(node)
  claim every other: Id {
    if (old suspects).has(other) { suspects.has(other) }
  }

  claim every other: Id {
    if (old self).is_sound(other) { @is_sound(other) or suspects.has(other) }
  }

  claim if (old self).is_live(node) {
    @live_count() < (old self).live_count()
      or (@live_count() == (old self).live_count()
        and suspects.searches_left() == (old suspects).searches_left())
  } by {
    if node < @graph.id_limit() {
      count_differs_at(
        range_list(0, @graph.id_limit()),
        node,
        other => @is_live(other),
        other => (old self).is_live(other),
      )
    }
  }

  @changed[node] = none
  targets = @graph.targets(node)
  for target in targets {
    invariant every other: Id {
      if (old self).is_sound(other) and not @is_sound(other) {
        suspects.has(other) or _rest.has(other)
      }
    }

    if @support(target)?.parent == node { suspects.add(target) }
  }
}

// Revives a lowered node that has just been dropped, if it has a live source. That gives it back a
// high rank before its children look for parents, so those whose ranks are higher still keep it.
//
// If the source turns out to hang from it, it's dropped again. `raised` has the nodes that have
// been revived in this way, and each gets only one chance, or the second pass might never end. An
// importer's `must terminate` can only see that if this is `inline`.
inline fn Repair.revive_lowered(edit self, node: Id, edit raised: Set<Id>) {
  source = @live_source(node) else return
  if raised.add(node) { @revive_along(Edge { source, target: node }) }
}

// Whether the node needs no parent, or else has an edge from one that's live and has a lower rank.
fn Repair.is_sound(self, node: Id) -> Bool {
  if node == anchor { return true }
  support = @support(node) else return true
  edge = Edge { source: support.parent, target: node }
  @support_along(edge) is some(above) and above.rank < support.rank and @graph.has(edge)
}

// An edge from a live node, for each of these nodes that has one.
fn Repair.ways_back(self, dropped: [Id]) -> List<Edge> {
  claim if every edge: Edge {
    if @leaks(edge) { dropped.has(edge.target) }
  } {
    @leaks_only_at(result)
  }

  dropped.filter_map(node => Edge { source: try @live_source(node), target: node })
}

// Like a Scan, it starts at the node's cursor, and then wraps around.
fn Repair.live_source(self, node: Id) -> Id? {
  claim match result {
    some(source) => @has_edge(Edge { source, target: node }) and @is_live(source)
    none => every edge: Edge {
      if edge.target == node { not @leaks(edge) }
    }
  }

  sources = @graph.sources(node)
  start = min(@forest.support(node)?.cursor else 0, sources.size)
  for at in start..sources.size {
    source = sources.key_at(at)
    if @support_along(Edge { source, target: node }) is not none { return source }
  }

  for at in 0..start {
    source = sources.key_at(at)
    if @support_along(Edge { source, target: node }) is not none { return source }
  }

  none
}

// The claims above are written in these terms.

spec fn Repair.has_edge(self, edge: Edge) -> Bool { @graph.has(edge) and not @hidden.has(edge) }
spec fn Repair.is_live(self, node: Id) -> Bool { @support(node) is not none }
spec fn Repair.rank(self, node: Id) -> Int { @support(node)?.rank else -1 }

spec fn Repair.raised_no_rank_of(self, before: Repair) -> Bool {
  every node: Id { @rank(node) <= before.rank(node) }
}

spec fn Repair.live_count(self) -> Int {
  claim 0 <= result <= @graph.id_limit()

  range_list(0, @graph.id_limit()).count(node => @is_live(node))
}

// Whether the edge leads from a live node to a dead one.
spec fn Repair.leaks(self, edge: Edge) -> Bool {
  @has_edge(edge) and @is_live(edge.source) and not @is_live(edge.target)
}

// Whether reviving along these edges would stop every leak that there is now.
spec fn Repair.leaks_only_at(self, edges: [Edge]) -> Bool {
  every leak: Edge {
    if @leaks(leak) {
      any edge in edges { edge.target == leak.target and @leaks(edge) }
    }
  }
}

spec fn Repair.is_no_worse_than(self, before: Repair) -> Bool {
  (every node: Id {
    if before.is_live(node) { @is_live(node) }
  })
    and every node: Id {
      if before.is_sound(node) { @is_sound(node) }
    }
}

spec fn Repair.has_same_lives_as(self, before: Repair) -> Bool {
  every node: Id { @is_live(node) == before.is_live(node) }
}

spec fn Repair.has_no_leaks(self) -> Bool {
  every edge: Edge { not @leaks(edge) }
}

// Whether the anchor is live, and only the targets of these edges may have lost their parents.
spec fn Repair.is_unsound_only_at(self, edges: [Edge]) -> Bool {
  @is_live(anchor) and every node: Id { @is_sound(node) or edges.any(edge => edge.target == node) }
}

spec fn Repair.is_settled(self) -> Bool { @has_no_leaks() and @is_unsound_only_at([]) }
