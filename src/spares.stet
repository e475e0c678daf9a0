// Remembers where to look first for the next parent of a node that has a crowd of sources.
//
// Most of a crowd may be of no use, like the files that link back to a folder, or dead drafts. The
// order of the sources doesn't tell the useful ones apart, since each removal changes it. So a
// node's *spares* are its latest links from live nodes that aren't below it. They only affect
// speed, and one that has since died or been removed stays listed for a while.

part of forest

// A node with more sources than this has a crowd, and only such a node gets spares. It's also how
// many of a node's sources a detour tries, besides the spares. The two have to agree, or a detour
// could miss a link that was never listed.
const crowd_size = 32

// A list is cut back to this many each time that it gets more than twice as long.
const spares_kept = 8

// A source that's more than this many edges below a node is taken for a spare.
const max_nesting = 4

// Each list has its likeliest spare first. A link that a node gained before it had a crowd isn't
// listed, but stays among its first `crowd_size` sources, since a removal only moves the last one.
type Spares = Map<Id, List<Id>>

fn Forest.spares_of(self, node: Id) -> [Id] { @spares.get(node) else [] }

fn Repair.spares_of(self, node: Id) -> [Id] { @spares.get(node) else @forest.spares_of(node) }

// The lists that change because of the added edges, or the edges of the nodes that those revived.
// It's for use after the first pass.
fn Repair.new_spares(self, added: [Edge]) -> Spares {
  var lists = Spares()
  for edge in added {
    if @forest.is_live(edge.source) { @note_spare(edit lists, edge) }
  }

  for source in @revived {
    for target in @graph.targets(source) { @note_spare(edit lists, Edge { source, target }) }
  }

  for target, edit spares in lists {
    spares.reserve(@forest.spares_of(target).size)
    for earlier in @forest.spares_of(target) { spares.push_unique(earlier) }
    if spares.size > 2 * spares_kept {
      spares.retain(source => @graph.sources(target).has(source) and @support(source) is not none)

      // Those that rank no higher than the node can't be below it, so they're the last to go.
      spares.sort_by(source => (@support(source)?.rank else 0) > (@support(target)?.rank else 0))
      spares.truncate(spares_kept)
    }
  }

  lists
}

// A batch gives a node only its first few spares, so that a large one pays little for the rest.
fn Repair.note_spare(self, edit lists: Spares, edge: Edge) {
  if edge.target == anchor or @graph.sources(edge.target).size <= crowd_size { return }
  if lists.get(edge.target)?.size == spares_kept or not @leads_from_outside(edge) { return }
  lists.get_or_insert(edge.target, []).push_unique(edge.source)
}

// Whether both ends of the edge are live, and its source isn't found to hang from its target.
fn Repair.leads_from_outside(self, edge: Edge) -> Bool {
  target = @support(edge.target) else return false
  var node = edge.source
  for _ in 0..=max_nesting {
    if node == edge.target { return false }
    support = @support(node) else return false
    if support.rank <= target.rank { break }
    node = support.parent
  }

  true
}
