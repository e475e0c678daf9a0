// Gives each of the user's keys a small number, so that a search never hashes or copies a key.

import ./graph { Id }

// The one Id that no key gets. It stands for a hidden node that has an edge to each root, and one
// from each declared node, so both come and go just as edges do. The anchor is always live, so an
// edge into it gives no support.
pub const anchor: Id = 0

pub type Numbering<K: Key + Copy + Owned> {
  pub readonly ids: Map<K, Id>,
  keys: List<K?>,
  vacant: List<Id>,
}
  // The two directions agree.
  claim every key, id in @ids { id < @keys.size and @keys[id] == key }
  claim every id, slot in @keys {
    if slot is some(key) { @ids.get(key) == id }
  }
  claim @keys.size > anchor and @keys[anchor] is none
  // An Id is only reused if it's free, and only once.
  claim every id in @vacant { anchor < id < @keys.size and @keys[id] is none }
  claim every j in 0..@vacant.size {
    every i in 0..j { @vacant[i] != @vacant[j] }
  }

pub fn Numbering.new() -> Numbering<K> {
  claim every key: K { result.id(key) is none }

  Numbering { ids: Map(), keys: [none], vacant: [] }
}

pub fn Numbering.id(self, key: read K) -> Id? { try @ids.get(key) }

pub fn Numbering.key(self, id: Id) -> read K? { try try @keys.get(id) }

// Returns the key's Id, and first gives it one if it has none.
pub fn Numbering.assign(edit self, key: read K) -> Id {
  claim @id(key) == result
  claim (old self).id(key) == result or (old self).key(result) is none
  claim every other: K { other == key or @id(other) == (old self).id(other) }
  claim every other: Id { other == result or @key(other) == (old self).key(other) }

  if @id(key) is some(id) { return id }
  id = @vacant.pop() else @keys.size
  @keys.grow_to(id + 1, none)
  @keys[id] = key
  @ids[key] = id
  id
}

// Forgets and returns the key that has this Id, if there is one, so that another key can have it.
pub fn Numbering.release(edit self, id: Id) -> K? {
  claim result == (old self).key(id)
  claim every other: Id {
    @key(other) == if other == id { none } else { (old self).key(other) }
  }

  claim every key: K {
    @id(key) == if (old self).id(key) == id { none } else { (old self).id(key) }
  }

  if id >= @keys.size { return none }
  key = try @keys[id].take()
  @ids.swap_remove(key)
  @vacant.push(id)
  key
}
