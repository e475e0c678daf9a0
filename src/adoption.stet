// Searches for a new parent for one node that has lost its own, as the second pass of repair.stet
// asks. That pass makes a search for each suspect, so the larger steps are `inline`.

part of forest

// A node tries at least this many live sources before it gives up. That only affects speed.
const min_tries = 4

// How a search for a parent ended. A node that's in doubt found none, but may have a live source.
type Outcome = adopted | in_doubt | no_live_source

// How far a node has got through its sources. It starts at the node's cursor, and wraps around. A
// move leaves the cursor where the scan has got to, even if it's to a rescued node or the newest
// source. If the cursor jumped to those, the next scan would have to wrap around past all the dead
// sources.
type Scan {
  node: Id,
  start: Size,
  // The sources that it has passed, and how many of those were live.
  steps: Size = 0,
  tries: Size = 0,
  has_given_up: Bool = false,
} where tries <= steps

// Moves a node to a live parent of a lower rank, which can't be one of its own descendants. It
// scans the sources for as long as the search's patience lasts, uses its fallback, and then scans
// the rest. `rescued` has the nodes that have already been moved.
inline fn Repair.adopt(edit self, node: Id, search: Search, rescued: [Id]) -> Outcome {
  claim @raised_no_rank_of(old self)
  claim if not (old self).is_sound(node) {
    (result is :adopted) == @is_sound(node)
      and @is_no_worse_than(old self)
      and @has_same_lives_as(old self)
  }

  lost = @support(node) else return :no_live_source
  source_count = @graph.sources(node).size
  var scan = Scan { node, start: lost.cursor }
  if @scan_until(min(search.patience, source_count), edit scan, search, rescued) { return :adopted }

  if scan.needs_fallback(search, source_count) {
    if search.fallback is :newest_source {
      return if @move_to_newest(scan, search.climb) { :adopted } else { :in_doubt }
    }

    if @find_detour(node, lost.rank, search.climb) is some(hops) { return @take_detour(node, hops) }
    if @scan_until(source_count, edit scan, search, rescued) { return :adopted }
  }

  if scan.tries == 0 { :no_live_source } else { :in_doubt }
}

// Whether a scan that has found no parent goes on to the search's fallback.
fn Scan.needs_fallback(self, search: Search, source_count: Size) -> Bool {
  if source_count > search.patience { return not @has_given_up }
  search.fallback is :eager_detour and @tries > 0
}

// Carries on with the scan until it has taken that many steps or has given up. Returns true if it
// has moved the node.
inline fn Repair.scan_until(
  edit self,
  end: Size,
  edit scan: Scan,
  search: Search,
  rescued: [Id],
) -> Bool {
  spec node = old scan.node

  claim scan.node == node and @raised_no_rank_of(old self)
  claim if not result { identical(@changed, old @changed) }
  claim if result and not (old self).is_sound(node) {
    @is_sound(node) and @is_no_worse_than(old self) and @has_same_lives_as(old self)
  }

  sources = @graph.sources(scan.node)
  while scan.steps < min(end, sources.size) and not scan.has_given_up {
    invariant identical(@changed, old @changed)

    cursor = (scan.start + scan.steps) % sources.size

    // A rescued node is near the loss, so it's a likely parent. It could be anywhere among the
    // sources, so each step tries one.
    if search.tries_rescued
        and rescued.get(scan.steps) is some(parent)
        and sources.has(parent)
        and @move_to(scan.node, parent, cursor + 1, search.climb) {
      return true
    }

    scan.steps += 1
    source = sources.key_at(cursor)
    if @support_along(Edge { source, target: scan.node }) is none { continue }
    if @move_to(scan.node, source, cursor, search.climb) { return true }
    scan.tries += 1
    scan.has_given_up = @should_give_up(scan.node, scan.tries)
  }

  false
}

// Whether the search has cost more than dropping the node would. It's only there to save a visit to
// the node's descendants, since the third pass can revive the node from any live source. Asking
// only as the tries double keeps the asking cheap.
fn Repair.should_give_up(self, node: Id, tries: Size) -> Bool {
  tries >= min_tries and tries.is_power_of_two() and @has_few_edges_below(node, tries)
}

// It's for a scan that has stopped short of the last source.
inline fn Repair.move_to_newest(edit self, scan: Scan, climb: Climb) -> Bool {
  sources = @graph.sources(scan.node)
  cursor = (scan.start + scan.steps) % sources.size
  @move_to(scan.node, sources.key_at(sources.size - 1), cursor, climb)
}

// Moves the node to this parent, if that's live and can be given a lower rank.
inline fn Repair.move_to(edit self, node: Id, parent: Id, cursor: Size, climb: Climb) -> Bool {
  if @hidden.has(Edge { source: parent, target: node }) { return false }
  lost = @support(node) else return false
  if not @rank_below(parent, lost.rank, climb) { return false }
  @changed[node] = Support { ..lost, parent, cursor }
  true
}

// Whether at most this many edges lead out of the node and its descendants. It visits no more.
fn Repair.has_few_edges_below(self, node: Id, limit: Size) -> Bool {
  var family: List<Id> = [node], left = limit
  for at in 0..=limit {
    parent = family.get(at) else break
    targets = @graph.targets(parent)
    if targets.size > left { return false }
    left -= targets.size
    for target in targets {
      if @support(target)?.parent == parent { family.push(target) }
    }
  }

  true
}

// Returns true if the node is live and its rank is now below the limit. It may lower the ranks of
// the node and its ancestors, `climb` of them at most, but gives up if one of those has lost its
// own parent. That lets an orphan move further from the roots without disturbing its descendants.
fn Repair.rank_below(edit self, node: Id, limit: Rank, climb: Climb) -> Bool {
  claim if result {
    @support(node) is some(now) and now.rank < limit
  } else {
    identical(@changed, old @changed)
  }

  claim @raised_no_rank_of(old self)
  claim @is_no_worse_than(old self) and @has_same_lives_as(old self)
  claim every other: Id {
    if not (old self).is_sound(other) or (old self).rank(other) > (old self).rank(node) {
      @support(other) == (old self).support(other)
    }
  }

  decreases climb

  support = @support(node) else return false
  if support.rank < limit { return true }
  if climb == 0 or limit == 0 or not @is_sound(node) { return false }
  rank = limit - 1

  if node != anchor and not @rank_below(support.parent, rank, climb - 1) { return false }
  is_lowered = support.is_lowered or @support(support.parent)?.is_lowered == true
  @changed[node] = Support { ..support, rank, is_lowered }
  true
}
