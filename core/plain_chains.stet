// Keeps the code of the chains that are too large to pack, as far as there's room.
//
// Compiling one again takes far longer than running it. So the latest few are kept whatever their
// size, and so is any that a call waits in. The older ones share the room that they're given, where
// the newest replaces the oldest.

import ./bytecode { Chain }

pub const spare_chains = 16

// A chain is set `aside` if it loses its place while a call waits in it.
type Standing = dropped | latest | older | aside

type Entry {
  code: Box<Chain>? = none,
  bytes: Size = 0,
  standing: Standing = :dropped,
  waits: Size = 0,
}

spec fn Entry.is_sound(self) -> Bool {
  match @code {
    none => @standing is :dropped and @waits == 0
    some(chain) => {
      @bytes == chain.bytes()
        and @standing is not :dropped
        and (@standing is not :aside or @waits > 0)
    }
  }
}

// A chain's number is its position in `entries`. The two queues have numbers, oldest first.
pub type PlainChains {
  entries: List<Entry> = [],
  latest: Deque<Size> = Deque(),
  older: Deque<Size> = Deque(),
  pub readonly older_bytes: Size = 0,
}
  // All the code that's kept is counted in `older_bytes`, is one of the spares, or is waited in.
  claim every entry in @entries { entry.is_sound() }
  claim @older_bytes
    == @entries.sum(entry => if entry.standing is :older { entry.bytes } else { 0 })
  claim @entries.count(entry => entry.standing is :latest) == @latest.size <= spare_chains

pub fn PlainChains.new() -> PlainChains { PlainChains {} }

// Returns the number of a new chain, which has no code yet.
pub fn PlainChains.add(edit self) -> Size {
  @entries.push(Entry {})
  @entries.size - 1
}

pub inline fn PlainChains.has(self, number: Size) -> Bool { @entries[number].code is not none }

pub inline fn PlainChains.get(self, number: Size) -> read Chain {
  (@entries[number].code else panic("a chain is linked before it runs")).value
}

pub fn PlainChains.keep(edit self, number: Size, take chain: Chain, room: Size) {
  claim @older_bytes <= max(room, old @older_bytes)

  @free_a_spare(room)
  if @has(number) { panic("only a chain that was dropped is linked") }
  @entries[number] = Entry { bytes: chain.bytes(), code: Box.of(chain), standing: :latest }
  @latest.push_back(number)
}

// The chain isn't dropped until each of its waits has ended.
pub inline fn PlainChains.begin_wait(edit self, number: Size) {
  require @has(number)

  @entries[number].waits += 1
}

pub inline fn PlainChains.end_wait(edit self, number: Size, room: Size) {
  claim @older_bytes <= max(room, old @older_bytes)

  if @entries[number] is Entry { standing: :aside, waits: 1, .. } {
    @free_a_spare(room)
    @entries[number].move(from: :aside, to: :latest)
    @latest.push_back(number)
  }

  @entries[number].waits -= 1
}

// Drops the oldest chains until the rest fit.
pub fn PlainChains.fit(edit self, room: Size) {
  claim @older_bytes <= min(room, old @older_bytes) and @latest.size == old @latest.size

  while @older_bytes > room {
    number = @older.pop_front() else panic("each older chain is in the queue")
    @older_bytes -= @entries[number].bytes
    @entries[number].evict(from: :older)
  }
}

// If all the spares are taken, the earliest of them joins the older chains.
fn PlainChains.free_a_spare(edit self, room: Size) {
  claim @latest.size < spare_chains and @older_bytes <= max(room, old @older_bytes)

  if @latest.size < spare_chains { return }
  number = @latest.pop_front() else panic("the queue is full")
  bytes = @entries[number].bytes

  // One that could never fit mustn't push the others out.
  if bytes > room { return @entries[number].evict(from: :latest) }
  @entries[number].move(from: :latest, to: :older)
  @older.push_back(number)
  @older_bytes += bytes
  @fit(room)
}

fn Entry.move(edit self, from: Standing, to: Standing) {
  require @standing == from

  @standing = to
}

fn Entry.evict(edit self, from: Standing) {
  @move(from, to: :aside)
  if @waits == 0 { self = Entry {} }
}
