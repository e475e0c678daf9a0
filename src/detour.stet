// Finds a short path to a node that has lost its parent, when its own search is going nowhere.
//
// A climb only follows parents, and a node keeps its parent when it gains a shorter path. So the
// climb from a post may pass all the posts before it, although the post is itself a root. A detour
// may follow any edge, and the nodes on it take new parents. All this only affects speed.

part of forest

// The most edges that one search for a detour tries.
const max_detour_tries = 512
type Tries = Int where 0 <= it <= max_detour_tries

// Dropping a node and reviving it costs about one try for this many edges.
const edges_per_try = 4

// An edge of a detour, and the rank that its target is to have.
data Hop { edge: Edge, rank: Rank }

// A path to the node from the anchor, or from a node whose rank is low enough to leave room for
// those in between, of which there are `climb` at most. It climbs from each source that it tries,
// and then tries the other sources of the nodes that it has passed.
fn Repair.find_detour(self, node: Id, rank: Rank, climb: Climb) -> List<Hop>? {
  var untried = Deque<Hop>(), onward = Map<Id, Hop>()
  @add_side_hops(edit untried, node, rank, node)
  for tries in 1..=max_detour_tries {
    hop = try untried.pop_front()
    if tries.is_power_of_two() and @is_cheap_to_drop(node, tries) { break }

    source = hop.edge.source
    above = @support_along(hop.edge) else continue
    if source == node or not @graph.has(hop.edge) { continue }
    if onward.get(source) is some(earlier) and earlier.rank >= hop.rank { continue }
    onward[source] = hop
    if source == anchor or above.rank < hop.rank { return hops_from(source, onward) }
    if hop.rank <= max(rank - climb, 0) { continue }

    // A rank that's this much higher usually means that the climb would be too long.
    up = Hop { edge: Edge { source: above.parent, target: source }, rank: hop.rank - 1 }
    if above.rank - hop.rank > max_climb { untried.push_back(up) } else { untried.push_front(up) }
    if untried.size < max_detour_tries { @add_side_hops(edit untried, source, up.rank, node) }
  }

  none
}

// Adds a hop to the target from each of the few sources that are worth a try. That leaves out its
// parent, the dead ones, and the children of the node that the detour is for.
fn Repair.add_side_hops(self, edit hops: Deque<Hop>, target: Id, rank: Rank, orphan: Id) {
  (parent, spares, sources) = (@support(target)?.parent, @spares_of(target), @graph.sources(target))
  for at in 0..spares.size + min(sources.size, crowd_size) {
    source = spares.get(at) else sources.key_at(at - spares.size)
    if source != parent and @support(source) is some(above) and above.parent != orphan {
      hops.push_back(Hop { edge: Edge { source, target }, rank })
    }
  }
}

// Whether dropping the node and reviving it would cost no more than this many tries. It may have to
// pass all its sources then, but probably won't, so those only earn it time for a climb or two.
fn Repair.is_cheap_to_drop(self, node: Id, tries: Tries) -> Bool {
  edges = edges_per_try * tries
  (tries >= 2 * max_climb or @graph.sources(node).size <= edges)
    and @has_few_edges_below(node, edges)
}

// Each hop leads to a higher rank, so this ends at the node that the search began with.
fn hops_from(first: Id, onward: Map<Id, Hop>) -> List<Hop> {
  var hops = List<Hop>(), source = first
  for _ in 0..=max_climb {
    hop = onward.get(source) else break
    hops.push(hop)
    source = hop.edge.target
  }

  hops
}

// Moves each node on the detour to the one before it.
fn Repair.take_detour(edit self, node: Id, hops: [Hop]) -> Outcome {
  claim (result is :adopted) == @is_sound(node)
  claim @raised_no_rank_of(old self)
  claim @is_no_worse_than(old self) and @has_same_lives_as(old self)

  for hop in hops {
    // The anchor may have to make room.
    if hop.edge.source == anchor { _ = @rank_below(anchor, hop.rank, 1) }
    @take_hop(hop)
  }

  if @is_sound(node) { :adopted } else { :in_doubt }
}

// Does nothing unless the move is safe, so the search that proposed it needs no proof.
fn Repair.take_hop(edit self, hop: Hop) {
  claim @raised_no_rank_of(old self)
  claim @is_no_worse_than(old self) and @has_same_lives_as(old self)

  Hop { edge, rank } = hop
  above = @support_along(edge) else return
  support = @support(edge.target) else return
  if not (@graph.has(edge) and above.rank < rank <= support.rank) { return }
  is_lowered = support.is_lowered or rank < support.rank
  @changed[edge.target] = Support { ..support, parent: edge.source, rank, is_lowered }
}
