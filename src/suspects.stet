// The nodes that may have lost their parents. This decides which of them looks for a new one next,
// and how hard, which only affects speed.
//
// A node can't move to a source whose own support is still in doubt. If it gave up then, all its
// descendants would be dropped, only to be revived. So each suspect first has a glance at its
// sources, and if that settles nothing, it waits until the others have had theirs.

import ./graph { Id }

// How many ancestors may be given a lower rank to make room for one node.
pub const max_climb = 64
pub type Climb = Int where 0 <= it <= max_climb

const climbers_per_removal = 8

// A glance tries only a few sources, and is the one search after which a node may wait. The first
// nodes that wait then get a deep search. The rest get a shallow one, which is enough to move to a
// node that has just taken the lost parent's place.
pub table Search | climb: Climb {
  glance         | 0
  deep           | max_climb
  shallow        | 1
  flat           | 0
}

// Both lists are queues, whose first items have had their turns.
pub type Suspects {
  fresh: List<Id>,
  next_fresh: Size = 0,
  waiting: List<Id> = [],
  next_waiting: Size = 0,
  max_climbers: Int,
} where next_fresh <= fresh.size and next_waiting <= waiting.size

// Starts with the target of each removed edge.
pub fn Suspects.new(take nodes: List<Id>) -> Suspects {
  Suspects { max_climbers: climbers_per_removal * nodes.size, fresh: nodes }
}

pub fn Suspects.add(edit self, node: Id) { @fresh.push(node) }

pub fn Suspects.put_off(edit self, node: Id) { @waiting.push(node) }

pub fn Suspects.next_turn(edit self) -> (Id, Search)? {
  if @fresh.get(@next_fresh) is some(node) {
    @next_fresh += 1

    // Once a loss has spread far, the nodes above are likely to be lost too.
    if @next_waiting >= @max_climbers { return (node, :flat) }

    // A node that's alone has nothing to wait for.
    is_alone = @next_fresh == @fresh.size and @next_waiting == @waiting.size
    return (node, if is_alone and @next_fresh <= @max_climbers { :deep } else { :glance })
  }

  node = try @waiting.get(@next_waiting)
  @next_waiting += 1
  (node, if @next_waiting <= @max_climbers { :deep } else { :shallow })
}

// Whether the node has a turn still to come.
pub spec fn Suspects.has(self, node: Id) -> Bool {
  @fresh[@next_fresh..].has(node) or @waiting[@next_waiting..].has(node)
}

// The most turns that are left, if no more nodes are added.
pub spec fn Suspects.turns_left(self) -> Int {
  2 * (@fresh.size - @next_fresh) + @waiting.size - @next_waiting
}
