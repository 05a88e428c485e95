// Hash tables of small numbers. A lookup in one usually touches a single cache line, where a Map's
// touches two. A slot that's 0 is empty.

pub type Id = u32 where it != 0

// Spreads the ids evenly over a table of any size.
inline fn home(id: Id, size: Size) -> Int { Int((u64(id *% 0x9e37_79b1) * u64(size)) >> 32) }

inline fn following(at: Int, size: Size) -> Int {
  if at + 1 == size { 0 } else { at + 1 }
}

fn is_crowded(count: Int, size: Size) -> Bool { count * 4 >= size * 3 }

pub type IdSet { slots: List<u32> = [0, 0, 0, 0], count: Size = 0 }

pub fn IdSet.new() -> IdSet { IdSet {} }

pub inline fn IdSet.prefetch(self, id: Id) { @slots.prefetch(home(id, @slots.size)) }

pub fn IdSet.has(self, id: Id) -> Bool { @slots[@slot(id)] == id }

// Returns whether the id is new.
pub inline fn IdSet.add(edit self, id: Id) -> Bool {
  is_new = replace(edit @slots[@slot(id)], id) == 0
  @count += Int(is_new)
  if is_crowded(@count, @slots.size) { @grow() }
  is_new
}

inline fn IdSet.slot(self, id: Id) -> Int {
  var at = home(id, @slots.size)
  while (@slots[at] != id) & (@slots[at] != 0) { at = following(at, @slots.size) }
  at
}

fn IdSet.grow(edit self) {
  for id in replace(edit @slots, List.filled(@slots.size * 2, 0)) {
    if id != 0 { @slots[@slot(id)] = id }
  }
}

type Slot { id: u32 = 0, value: u32 = 0 }

pub type IdMap { slots: List<Slot> = List.filled(4, Slot {}), count: Size = 0 }

pub fn IdMap.new() -> IdMap {
  claim every id: Id {
    every value: u32 { not result.has(id, value) }
  }

  IdMap {}
}

pub spec fn IdMap.has(self, id: Id, value: u32) -> Bool {
  opaque

  @slots.has(Slot { id, value })
}

pub inline fn IdMap.prefetch(self, id: Id) { @slots.prefetch(home(id, @slots.size)) }

pub inline fn IdMap.get(self, id: Id) -> u32? {
  claim if result is some(value) { @has(id, value) }

  @find(id, _ => true)
}

// An id may have been added several times, as a hash is. This finds the value that's wanted.
pub inline fn IdMap.find(self, id: Id, is_wanted: fn(u32) -> Bool) -> u32? {
  claim if result is some(value) { @has(id, value) and is_wanted(value) }

  var at = home(id, @slots.size)
  loop {
    slot = @slots[at]
    if slot.id == id and is_wanted(slot.value) { return slot.value }
    if slot.id == 0 { return none }
    at = following(at, @slots.size)
  }
}

pub fn IdMap.add(edit self, id: Id, value: u32) {
  claim every other: Id {
    every stored: u32 {
      @has(other, stored) == ((old self).has(other, stored) or (other == id and stored == value))
    }
  }

  @place(id, value)
  @count += 1
  if not is_crowded(@count, @slots.size) { return }
  crowded = replace(edit @slots, List.filled(@slots.size * 2, Slot {}))
  for at, slot in crowded {
    invariant every each: Slot {
      if each.id != 0 { @slots.has(each) == crowded[..at].has(each) }
    }

    if slot.id != 0 { @place(slot.id, slot.value) }
  }
}

inline fn IdMap.place(edit self, id: Id, value: u32) {
  claim every slot: Slot {
    if slot.id != 0 {
      @slots.has(slot) == ((old @slots).has(slot) or slot == Slot { id, value })
    }
  }

  var at = home(id, @slots.size)
  while @slots[at].id != 0 { at = following(at, @slots.size) }
  @slots[at] = Slot { id, value }
}
