// Packed instructions as bytes, which vector instructions can copy and fit into a chain.

import ./packed { Instruction, Kind }

pub const instruction_bytes = 16

// The offset of an instruction in its chain.
pub type Address = u16

// The four registers come first.
const next_at = 4
const factor_at = 6
const addend_at = 8
const kind_at = 10
const extra_at = 11
const operand_at = 12

pub inline fn encode(instruction: Instruction, edit code: [u8]) {
  require code.size >= instruction_bytes

  (code[0], code[1], code[2], code[3]) =
    (instruction.into, instruction.a, instruction.b, instruction.read)
  code.store_le16(next_at, instruction.next)
  code.store_le16(factor_at, u16.wrap(instruction.factor))
  code.store_le16(addend_at, u16.wrap(instruction.addend))
  code[kind_at] = u8(Int(instruction.kind))
  code[extra_at] = instruction.extra
  code.store_le32(operand_at, instruction.operand)
}

// Reads an Instruction's fields where they lie.
pub type Encoded { bytes: [u8] } where bytes.size == instruction_bytes

pub inline fn Encoded.at(code: [u8], address: Size) -> Encoded {
  require address <= code.size - instruction_bytes

  Encoded { bytes: code[address..address + instruction_bytes] }
}

pub inline fn Encoded.into(self) -> u8 { @bytes[0] }

pub inline fn Encoded.a(self) -> u8 { @bytes[1] }

pub inline fn Encoded.b(self) -> u8 { @bytes[2] }

pub inline fn Encoded.read(self) -> u8 { @bytes[3] }

pub inline fn Encoded.next(self) -> Address { @bytes.load_le16(next_at) }

pub inline fn Encoded.factor(self) -> i16 { i16.wrap(@bytes.load_le16(factor_at)) }

pub inline fn Encoded.addend(self) -> i16 { i16.wrap(@bytes.load_le16(addend_at)) }

pub inline fn Encoded.kind(self) -> Kind { Kind.all[@bytes[kind_at]] }

pub inline fn Encoded.extra(self) -> u8 { @bytes[extra_at] }

pub inline fn Encoded.operand(self) -> u32 { @bytes.load_le32(operand_at) }

pub inline fn Encoded.is_formula(self) -> Bool { @bytes[kind_at] <= Int(Kind.while_equal) }

const steps_by_kind: List<u8> = List.filled_by(256, kind => match Kind.all.get(kind) {
  some(:while_less | :while_equal | :while_true) => 1
  else => 0
})

// How many steps it takes by skipping its jump. A table saves a branch that's hard to predict.
pub inline fn Encoded.steps(self) -> Size { steps_by_kind[@bytes[kind_at]] }

const thresholds: List<u64> = List.filled_by(256, kind => match Kind.all.get(kind) {
  some(:if_less | :while_less) => (1 << 63) - 2
  some(:if_equal | :while_equal) => u64.max_value() - 1
  else => u64.max_value()
})

// Whether a formula with this value skips its jump. One comparison serves for every kind, since
// taking 1 away leaves 0 the largest unsigned number, and the negative ones just below it.
pub inline fn Encoded.skips_jump(self, value: Int) -> Bool {
  u64.wrap(value) -% 1 > thresholds[@bytes[kind_at]]
}

// Where a template goes in a chain.
pub data Placement {
  start: Address,
  // The registers of its first argument and its first local.
  arguments: u8,
  locals: u8,
  way_back: Address,
  next_method: Address = 0,
}

// Turns one of the template's registers into the chain's.
pub inline fn Placement.register(self, register: u8) -> u8 {
  (register & 0x3f) + ((register >> 6) & 1) * @arguments + (register >> 7) * @locals
}

// Turns the target of one of the template's jumps into an address.
pub inline fn Placement.address(self, target: u16) -> Address {
  claim result == @destination(target)

  [@start, @next_method, @way_back, 0][(target >> 6) & 3] + (target >> 8) * instruction_bytes
}

pub spec fn Placement.destination(self, target: u16) -> Int {
  claim if target == packed.next_method { result == @next_method }
  claim if target == packed.way_back { result == @way_back }
  claim every number: u8 {
    if target == packed.target(number) { result == @start + number * instruction_bytes }
  }

  offset = Int(target) / 256 * instruction_bytes
  match Int(target) / 64 % 4 {
    0 => @start + offset
    1 => @next_method + offset
    2 => @way_back + offset
    else => offset
  }
}

// A copy takes this many bytes at a time, so it reads and writes up to this far past the end.
pub const chunk_bytes = 128

const lanes = 16

type Lanes = [u16; lanes]

// For each pair of bytes in two instructions, the first value if they're registers, the second if
// they're a jump's target, and otherwise the third.
fn by_field(registers: u16, next: u16, others: u16) -> [u16; lanes] {
  var words = [others; lanes]
  for first in 0..lanes by instruction_bytes / 2 {
    (words[first], words[first + 1], words[first + next_at / 2]) = (registers, registers, next)
  }

  words
}

const kept_bits = by_field(0x3f3f, 0, 0xffff)
const offset_bits = by_field(0, 0x0ff0, 0)
const flag_bits = by_field(0x0101, 1, 0)
const next_bits = by_field(0, 0xffff, 0)

// Copies a template, and does what `register` and `address` do to all of its instructions at once.
// Both kinds of field have their flags in the same two bits, each of which adds its own amount.
pub inline fn Placement.copy_template(self, template: [u8], size: Size, edit placed: [u8]) {
  claim every word in 0..size / 2 { @is_copied(template, placed, word) }

  var first_amounts = [u16(0); lanes], second_amounts = [u16(0); lanes], starts = [u16(0); lanes]
  (to_next, to_way_back) = (@next_method -% @start, @way_back -% @start)
  for k in 0..lanes {
    first_amounts[k] = (to_next & next_bits[k]) | (u16(@arguments) & ~next_bits[k])
    second_amounts[k] = (to_way_back & next_bits[k]) | (u16(@locals) & ~next_bits[k])
    starts[k] = @start & next_bits[k]
  }

  var chunk = 0
  while chunk < size {
    invariant chunk >= 0 and chunk % chunk_bytes == 0

    from = template[chunk..][..chunk_bytes]
    @copy_chunk(from, first_amounts, second_amounts, starts, edit placed[chunk..][..chunk_bytes])
    chunk += chunk_bytes
  }
}

inline fn Placement.copy_chunk(
  self,
  from: [u8],
  first_amounts: Lanes,
  second_amounts: Lanes,
  starts: Lanes,
  edit to: [u8],
) {
  require from.size == chunk_bytes, to.size == chunk_bytes
  proved require every k in 0..lanes {
    @has_amounts(k, first_amounts[k], second_amounts[k], starts[k])
  }

  claim every word in 0..chunk_bytes / 2 { @is_copied(from, to, word) }

  for row in 0..chunk_bytes / (lanes * 2) {
    invariant every word in 0..row * lanes { @is_copied(from, to, word) }

    var words = [u16(0); lanes]
    for k in 0..lanes { words[k] = from.load_le16((row * lanes + k) * 2) }
    spec original = words
    for k in 0..lanes {
      invariant every lane in 0..k { @is_placed(original[lane], words[lane], lane) }
      invariant every lane in k..lanes { words[lane] == original[lane] }

      words[k] = (words[k] & kept_bits[k])
        +% ((words[k] >> 4) & offset_bits[k])
        +% ((words[k] >> 6) & flag_bits[k]) *% first_amounts[k]
        +% ((words[k] >> 7) & flag_bits[k]) *% second_amounts[k]
        +% starts[k]
      prove @is_placed(original[k], words[k], k)
    }

    for k in 0..lanes { to.store_le16((row * lanes + k) * 2, words[k]) }
  }
}

// This pair of bytes is in both, and was placed as it should be.
pub spec fn Placement.is_copied(self, template: [u8], placed: [u8], word: Int) -> Bool {
  0 <= word
    and word * 2 + 2 <= min(template.size, placed.size)
    and @is_placed(template.load_le16(word * 2), placed.load_le16(word * 2), word % lanes)
}

// A jump goes to its target's destination, and the fields that follow it, such as the kind, are as
// they were. It says nothing of the registers.
spec fn Placement.is_placed(self, before: u16, after: u16, lane: Int) -> Bool {
  opaque

  offset = lane * 2 % instruction_bytes
  has_both_flags = Int(before) / 64 % 4 == 3
  if offset == next_at {
    has_both_flags or after == @destination(before) % 0x1_0000
  } else {
    offset < next_at or after == before
  }
}

spec fn Placement.has_amounts(self, lane: Int, first: u16, second: u16, start: u16) -> Bool {
  if lane * 2 % instruction_bytes != next_at { return start == 0 }
  first == @next_method -% @start and second == @way_back -% @start and start == @start
}
