// Keeps chains' code, and shares `code_bytes` between its two forms.
//
// Most chains seldom run, and joining one takes little longer than fetching it from memory. So the
// packed code is kept in a small ring, and is joined again if it's needed again. Chains that are
// too large to pack get the part of `code_bytes` that the ring isn't using.

import ./bytecode { Chain }
import ./encoding { Address }
import ./joiner { Joiner }
import ./plain_chains { PlainChains }
import ./ring { Position, Ring }
import ./templates { Templates }

pub const default_code_bytes = 40_000_000

// A larger ring would take more memory, and wouldn't make short chains any faster.
pub const usual_ring_bytes = 256 << 10
const short_chain_bytes = 2048

// Where a chain's code was put. It may have been dropped since.
pub type Place =
  // It has never been linked.
  | nowhere
  // Its position in the ring, and its size.
  | packed(Position, u16)
  // Its number among the plain chains, which it keeps even without its code.
  | plain(Size)

pub type CodeStore {
  pub readonly code_bytes: Size,
  pub readonly ring: Ring,
  plain_chains: PlainChains = PlainChains.new(),
  // Joining a long chain again adds its bytes beyond a short one's, and a short one takes some off.
  rejoined_bytes: Size = 0,
}
  // Packed and plain code fit in `code_bytes` together, apart from the spares and those waited in.
  claim @ring.size <= max(@code_bytes, 1)
  claim min(@ring.bytes.size, @code_bytes) + @plain_chains.older_bytes <= @code_bytes

pub fn CodeStore.new(code_bytes: Size) -> CodeStore {
  CodeStore { code_bytes, ring: Ring(first_ring_size(code_bytes)) }
}

// The usual size, or the largest power of two within a smaller `code_bytes`.
fn first_ring_size(code_bytes: Size) -> Size {
  1 << (code_bytes.clamp(1, usual_ring_bytes).bit_width() - 1)
}

type Event = lap_of_long_chains_rejoined | plain_chain_recompiled | cleared

// Nothing else changes the ring's size from its first.
fn CodeStore.ring_size_after(self, event: Event) -> Size {
  claim result.is_power_of_two() and result <= max(@code_bytes, 1)

  size = @ring.size
  match event {
    // Long chains are slow to join, so it doubles if plain chains leave it room.
    :lap_of_long_chains_rejoined => {
      if 2 * size <= @code_bytes - @plain_chains.older_bytes { 2 * size } else { size }
    }
    // Plain chains are slower still, so it halves until it has given up what it grew by, and leaves
    // them half of `code_bytes`. It stays large enough for any packed chain, since one that waits
    // for a send has to come out the same.
    :plain_chain_recompiled => {
      is_small = size <= min(usual_ring_bytes, @code_bytes / 2)
      if is_small or size / 2 < Address.max_value() { size } else { size / 2 }
    }
    // The plain chains that it may have shrunk for are gone. It keeps any growth, since the same
    // long chains are likely to come back.
    :cleared => max(size, first_ring_size(@code_bytes))
  }
}

// If that's a new size, all the packed code is dropped, and it returns true.
fn CodeStore.resize_ring(edit self, event: Event) -> Bool {
  size = @ring_size_after(event)
  if size == @ring.size { return false }
  @ring.resize(size)
  @rejoined_bytes = 0
  true
}

// Drops all the code, but keeps the ring's memory. No earlier place may be used after this.
pub fn CodeStore.clear(edit self) {
  size = @ring_size_after(:cleared)
  @ring.restart(size)
  @plain_chains = PlainChains.new()
}

pub inline fn CodeStore.has(self, place: Place) -> Bool {
  match place {
    :nowhere => false
    :packed(position, _) => @ring.has(position)
    :plain(number) => @plain_chains.has(number)
  }
}

pub inline fn CodeStore.packed(self, place: Place) -> [u8] {
  :packed(position, size) = place else panic("the chain is packed")
  @ring.code(position, size)
}

pub inline fn CodeStore.plain(self, place: Place) -> read Chain {
  :plain(number) = place else panic("the chain is plain")
  @plain_chains.get(number)
}

// Keeps the chain that the joiner planned last.
pub inline fn CodeStore.add_packed(
  edit self,
  joiner: Joiner,
  templates: Templates,
  size: u16,
  is_rejoined: Bool,
) -> Place {
  proved require size <= @ring.size

  if is_rejoined {
    @rejoined_bytes = max(@rejoined_bytes + size - short_chain_bytes, 0)
    if @rejoined_bytes > @ring.size and @resize_ring(:lap_of_long_chains_rejoined) {
      @ring.reserve()
    }
  }

  needed = @ring.bytes_needed(size)
  if @ring.bytes.size < needed { @plain_chains.fit(@room_beside(needed)) }
  :packed(@ring.write(joiner, templates, size), size)
}

pub fn CodeStore.add_plain(edit self, take chain: Chain) -> Place {
  number = @plain_chains.add()
  @keep_plain(number, chain)
  :plain(number)
}

// Gives a plain chain that was dropped its code again.
pub fn CodeStore.restore_plain(edit self, number: Size, take chain: Chain) {
  _ = @resize_ring(:plain_chain_recompiled)
  @keep_plain(number, chain)
}

fn CodeStore.keep_plain(edit self, number: Size, take chain: Chain) {
  chain.shrink_to_fit()
  @plain_chains.keep(number, chain, @room_beside(@ring.bytes.size))
}

// A plain chain keeps its code while it waits for a send, and a packed one is quick to join again.
pub inline fn CodeStore.begin_wait(edit self, place: Place) {
  if place is :plain(number) { @plain_chains.begin_wait(number) }
}

pub inline fn CodeStore.end_wait(edit self, place: Place) {
  if place is :plain(number) {
    @plain_chains.end_wait(number, @room_beside(@ring.bytes.size))
  }
}

inline fn CodeStore.room_beside(self, ring_bytes: Size) -> Size {
  @code_bytes - min(ring_bytes, @code_bytes)
}
