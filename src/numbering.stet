// Gives each of the user's keys a small number, so that a search never hashes or copies a key.

import ./graph { Id }

// The one Id that no key gets. It stands for a hidden node that has an edge to each root, so roots
// come and go just as edges do.
pub const anchor: Id = 0

pub type Numbering<K: Key + Copy + Owned> {
  pub readonly ids: Map<K, Id>,
  keys: List<K?>,
  vacant: List<Id>,
}

pub fn Numbering.new() -> Numbering<K> { Numbering { ids: Map(), keys: [none], vacant: [] } }

pub fn Numbering.id(self, key: read K) -> Id? { try @ids.get(key) }

pub fn Numbering.key(self, id: Id) -> read K? { try try @keys.get(id) }

// Returns the key's Id, and first gives it one if it has none.
pub fn Numbering.assign(edit self, key: read K) -> Id {
  if @id(key) is some(id) { return id }
  id = @vacant.pop() else @keys.size
  @keys.grow_to(id + 1, none)
  @keys[id] = key
  @ids[key] = id
  id
}

// Forgets the key that has this Id, if there is one, so that another key can have it.
pub fn Numbering.release(edit self, id: Id) {
  if @key(id) is none { return }
  if @keys[id].take() is some(key) { @ids.swap_remove(key) }
  @vacant.push(id)
}
