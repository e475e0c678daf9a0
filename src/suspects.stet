// The nodes that may have lost their parents. This decides which of them looks for a new one next,
// and how hard, which only affects speed.
//
// A node can't move to a source whose own support is still in doubt. If it gave up then, all its
// descendants would be dropped, only to be revived. So each suspect first has a glance at its
// sources, and if that settles nothing, it waits until the others have had theirs.

import ./graph { Id }

// How many ancestors may be given a lower rank to make room for one node.
pub const max_climb = 64
pub type Climb = Int where 0 <= it <= max_climb

const climbers_per_removal = 8

// How hard a node looks for a parent. The first nodes that wait after a glance get a deep search.
// The rest get a shallow one, which is enough to move to a node that has just taken the lost
// parent's place. A flat one is for a loss that has spread far. Many nodes may get those last two,
// so they put off looking for a detour.
//
// A search uses its `fallback` once it has passed `patience` sources, live or dead. If it
// `tries_rescued`, it also tries the nodes that have just found new parents.
pub table Search | climb: Climb | patience: Size | fallback: Fallback | tries_rescued: Bool {
  glance         | 0            | 8              | :newest_source     | false
  deep           | max_climb    | 32             | :eager_detour      | true
  shallow        | 1            | 256            | :detour            | true
  flat           | 0            | 256            | :detour            | false
}

// Whether a node that this leaves in doubt gets another search. Otherwise it's dropped.
pub fn Search.may_wait(self) -> Bool { self is :glance }

pub type Fallback =
  // Tries the newest source, the likely parent of a node that's being moved, and then stops.
  | newest_source
  // Looks for a detour, and goes on through the sources if there's none.
  | detour
  // The same, but it also looks if the node has too few sources to use up its patience.
  | eager_detour

// Both lists are queues, whose first items have had their searches.
pub type Suspects {
  fresh: List<Id>,
  next_fresh: Size = 0,
  waiting: List<Id> = [],
  next_waiting: Size = 0,
  max_climbers: Int,
} where next_fresh <= fresh.size and next_waiting <= waiting.size

// Starts with the target of each removed edge.
pub fn Suspects.new(take nodes: List<Id>) -> Suspects {
  Suspects { max_climbers: climbers_per_removal * nodes.size, fresh: nodes }
}

pub fn Suspects.add(edit self, node: Id) { @fresh.push(node) }

pub fn Suspects.put_off(edit self, node: Id) { @waiting.push(node) }

pub fn Suspects.next_search(edit self) -> (Id, Search)? {
  if @fresh.get(@next_fresh) is some(node) {
    @next_fresh += 1

    // Once a loss has spread far, the nodes above are likely to be lost too.
    if @next_waiting >= @max_climbers { return (node, :flat) }

    // A node that's alone has nothing to wait for.
    is_alone = @next_fresh == @fresh.size and @next_waiting == @waiting.size
    return (node, if is_alone and @next_fresh <= @max_climbers { :deep } else { :glance })
  }

  node = try @waiting.get(@next_waiting)
  @next_waiting += 1
  (node, if @next_waiting <= @max_climbers { :deep } else { :shallow })
}

// Whether the node has a search still to come.
pub spec fn Suspects.has(self, node: Id) -> Bool {
  @fresh[@next_fresh..].has(node) or @waiting[@next_waiting..].has(node)
}

// The most searches that are left, if no more nodes are added.
pub spec fn Suspects.searches_left(self) -> Int {
  2 * (@fresh.size - @next_fresh) + @waiting.size - @next_waiting
}
