// Searches for a new parent for one node that has lost its own, as the second pass of repair.stet
// asks.

part of forest

// A node tries at least this many live sources before it gives up. That only affects speed.
const min_tries = 4

// How a search for a parent ended. A node that's in doubt found none, but may have a live source.
type Outcome = adopted | in_doubt | no_live_source

// Moves a node to a live parent of a lower rank, which can't be one of its own descendants. It
// gives up if it has no such source, or if the search has cost more than dropping the node would.
// `rescued` has the nodes that have already been moved.
fn Repair.adopt(edit self, node: Id, search: Search, rescued: [Id]) -> Outcome {
  claim @raised_no_rank_of(old self)
  claim if not (old self).is_sound(node) {
    (result is :adopted) == @is_sound(node)
      and @is_no_worse_than(old self)
      and @has_same_lives_as(old self)
  }

  lost = @support(node) else return :no_live_source

  sources = @graph.sources(node)
  var tries = 0
  for step in 0..sources.size {
    invariant identical(@changed, old @changed)

    cursor = (lost.cursor + step) % sources.size

    if step == search.patience and search.fallback is :newest_source {
      newest = sources.key_at(sources.size - 1)
      return if @move_to(node, newest, cursor, search.climb) { :adopted } else { :in_doubt }
    }

    if step == search.patience and @find_detour(node, lost.rank, search.climb) is some(hops) {
      return @take_detour(node, hops)
    }

    // A rescued node is near the loss, so it's a likely parent too. It could be anywhere among the
    // sources, so each step tries one. The cursor doesn't jump to it, or to the newest source,
    // since it would then have to wrap around, past all the dead ones.
    if search.tries_rescued
        and rescued.get(step) is some(parent)
        and sources.has(parent)
        and @move_to(node, parent, cursor + 1, search.climb) {
      return :adopted
    }

    source = sources.key_at(cursor)
    if @support_along(Edge { source, target: node }) is none { continue }
    if @move_to(node, source, cursor, search.climb) { return :adopted }

    // The search is only there to save a visit to the node's descendants, since the third pass can
    // revive it from any live source. Asking only as the tries double keeps the asking cheap.
    tries += 1
    if tries >= min_tries and tries.is_power_of_two() and @has_few_edges_below(node, tries) {
      break
    }
  }

  if tries == 0 { return :no_live_source }
  if search.fallback is not :eager_detour or sources.size > search.patience { return :in_doubt }
  hops = @find_detour(node, lost.rank, search.climb) else return :in_doubt
  @take_detour(node, hops)
}

// Moves the node to this parent, if that's live and can be given a lower rank.
inline fn Repair.move_to(edit self, node: Id, parent: Id, cursor: Size, climb: Climb) -> Bool {
  if @hidden.has(Edge { source: parent, target: node }) { return false }
  lost = @support(node) else return false
  if not @rank_below(parent, lost.rank, climb) { return false }
  @changed[node] = Support { ..lost, parent, cursor }
  true
}

// Whether at most this many edges lead out of the node and its descendants. It visits no more.
fn Repair.has_few_edges_below(self, node: Id, limit: Size) -> Bool {
  var family: List<Id> = [node], left = limit
  for at in 0..=limit {
    parent = family.get(at) else break
    targets = @graph.targets(parent)
    if targets.size > left { return false }
    left -= targets.size
    for target in targets {
      if @support(target)?.parent == parent { family.push(target) }
    }
  }

  true
}

// Returns true if the node is live and its rank is now below the limit. It may lower the ranks of
// the node and its ancestors, `climb` of them at most, but gives up if one of those has lost its
// own parent. That lets an orphan move further from the roots without disturbing its descendants.
fn Repair.rank_below(edit self, node: Id, limit: Rank, climb: Climb) -> Bool {
  claim if result {
    @support(node) is some(now) and now.rank < limit
  } else {
    identical(@changed, old @changed)
  }

  claim @raised_no_rank_of(old self)
  claim @is_no_worse_than(old self) and @has_same_lives_as(old self)
  claim every other: Id {
    if not (old self).is_sound(other) or (old self).rank(other) > (old self).rank(node) {
      @support(other) == (old self).support(other)
    }
  }

  decreases climb

  support = @support(node) else return false
  if support.rank < limit { return true }
  if climb == 0 or limit == 0 or not @is_sound(node) { return false }
  rank = limit - 1

  if node != anchor and not @rank_below(support.parent, rank, climb - 1) { return false }
  is_lowered = support.is_lowered or @support(support.parent)?.is_lowered == true
  @changed[node] = Support { ..support, rank, is_lowered }
  true
}
