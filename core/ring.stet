// Keeps packed code in a ring, where the newest replaces the oldest.

import ./encoding { chunk_bytes }
import ./joiner { Joiner }
import ./templates { Templates }

// A chain's position counts all the bytes that the ring has ever had room for before the chain's,
// so it says both where the code is and whether it has been replaced.
pub type Position = Int where it > 0

pub type Ring {
  // It grows until it has `size` bytes, and a chunk to spare.
  pub readonly bytes: List<u8> = [],
  pub readonly size: Size,
  // The position of the next chain.
  pub readonly end: Position,
}
  claim @size.is_power_of_two() and @end >= @size
  claim @bytes.size <= @size + chunk_bytes

pub fn Ring.new(size: Size) -> Ring {
  proved require size.is_power_of_two()

  Ring { size, end: size }
}

// Drops all the code, and frees its memory.
pub fn Ring.resize(edit self, size: Size) {
  proved require size.is_power_of_two()

  self = Ring { size, end: @end + size }
}

// Begins again in the same memory. No earlier position may be used after this.
pub fn Ring.restart(edit self, size: Size) {
  proved require size.is_power_of_two() and size >= @size

  (@size, @end) = (size, size)
}

// Takes all of its memory at once. Growing by copying would briefly take half as much again.
pub fn Ring.reserve(edit self) { @bytes.reserve(@size + chunk_bytes) }

pub inline fn Ring.has(self, position: Position) -> Bool { @end - position <= @size - chunk_bytes }

pub inline fn Ring.code(self, position: Position, size: u16) -> [u8] {
  start = @offset(position)
  @bytes[start..start + size]
}

inline fn Ring.offset(self, position: Position) -> Size { position & (@size - 1) }

// A chain has to be in one piece, so it may have to begin a new lap.
inline fn Ring.next_position(self, size: u16) -> Position {
  if @offset(@end) + size > @size { @end.round_up(@size) } else { @end }
}

// How many bytes the ring has to have, to write a chain of this size.
pub inline fn Ring.bytes_needed(self, size: u16) -> Size {
  @offset(@next_position(size)) + size + chunk_bytes
}

// Writes the chain that the joiner planned last, and returns its position.
pub inline fn Ring.write(edit self, joiner: Joiner, templates: Templates, size: u16) -> Position {
  proved require size <= @size
  claim old @end <= result and result + size == @end
  claim @size == old @size and @bytes.size == max(old @bytes.size, (old self).bytes_needed(size))

  // It overwrites no byte of the code that `has` goes on vouching for.
  claim every kept: Position {
    every position in kept..old @end {
      at = position & (@size - 1)
      if @has(kept) and at < old @bytes.size { @bytes[at] == (old @bytes)[at] } else { true }
    }
  }

  position = @next_position(size)
  (start, room) = (@offset(position), Int(size) + chunk_bytes)

  // Code that's less than a lap behind lies elsewhere in the ring.
  prove every earlier in position + room - @size..position {
    not start <= earlier & (@size - 1) < start + room
  } by {
    laps_are_apart(earlier, position, room, @size)
  }

  if @bytes.size < start + room { @bytes.grow_to(start + room, 0) }
  joiner.write(templates, edit @bytes[start..start + room])
  @end = position + size
  position
}

proof fn laps_are_apart(earlier: Int, position: Int, room: Int, ring_size: Size) {
  require ring_size.is_power_of_two(),
    0 <= room,
    0 <= earlier < position <= Int.max_value(),
    position + room - ring_size <= earlier
  claim not 0 <= (earlier & (ring_size - 1)) - (position & (ring_size - 1)) < room
}
