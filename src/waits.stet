// The user's clock, and the time at which each waiting node began to wait.

import ./graph { Id }

pub type Time = Int where it >= 0

pub data Wait { node: Id, start: Time }

// The waits are kept together, so listing them costs nothing for the nodes that have none. A Map
// would do that too, but would slow down each batch that strands or revives many nodes.
pub type Waits {
  pub readonly clock: Time,
  pub readonly all: List<Wait>,
  // Where each node's wait is in `all`.
  places: List<Size?>,
}
  // The two directions agree.
  claim every at, wait in @all { wait.node < @places.size and @places[wait.node] == at }
  claim every node, place in @places {
    if place is some(at) { at < @all.size and @all[at].node == node }
  }
  claim every wait in @all { wait.start <= @clock }

pub fn Waits.new() -> Waits {
  claim result.clock == 0 and every node: Id { result.start(node) is none }

  Waits { clock: 0, all: [], places: [] }
}

pub fn Waits.start(self, node: Id) -> Time? { @all[try try @places.get(node)].start }

pub fn Waits.set_clock(edit self, time: Int) { @clock = max(@clock, time) }

// Begins the node's wait now, unless it has one.
pub fn Waits.begin(edit self, node: Id) {
  claim @start(node) == ((old self).start(node) else @clock)
  claim @differs_only_at(node, old self)

  if @start(node) is not none { return }
  @places.grow_to(node + 1, none)
  @places[node] = @all.size
  @all.push(Wait { node, start: @clock })
}

// Begins the node's wait again, if it has one.
pub fn Waits.restart(edit self, node: Id) {
  claim @start(node) == if (old self).has(node) { @clock } else { none }
  claim @differs_only_at(node, old self)

  if @places.get(node) is some(some(at)) { @all[at].start = @clock }
}

pub fn Waits.end(edit self, node: Id) {
  claim @start(node) is none
  claim @differs_only_at(node, old self)

  // A new node gets its place even if it doesn't wait. Otherwise the first to wait in a large graph
  // would pay for the places of all those before it.
  @places.grow_to(node + 1, none)
  at = @places[node] else return
  @places[@all[@all.size - 1].node] = at
  @places[node] = none
  _ = @all.swap_remove(at)
}

// The claims above are written in these terms.

pub spec fn Waits.has(self, node: Id) -> Bool { @start(node) is not none }

pub spec fn Waits.differs_only_at(self, node: Id, before: Waits) -> Bool {
  @clock == before.clock
    and every other: Id { other == node or @start(other) == before.start(other) }
}
