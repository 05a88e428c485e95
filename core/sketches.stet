// A set of classes that may seem to have others too, since distant classes share a bit. It never
// loses one of its own.

import ./classes { Class }

pub type Sketch<words> { bits: [u64; words] = [0; words] }

pub fn Sketch.new() -> Sketch<words> { Sketch {} }

pub inline fn Sketch.add(edit self, class: Class) {
  claim @has(class) and @covers(old self)

  @bits[class.number / 64 % words] |= u64(1) << (class.number % 64)
}

pub inline fn Sketch.add_all(edit self, other: Sketch<words>) {
  claim @covers(other) and @covers(old self)

  for i in 0..words { @bits[i] |= other.bits[i] }
}

pub inline fn Sketch.may_have(self, class: Class) -> Bool {
  claim result == @has(class)

  (@bits[class.number / 64 % words] >> (class.number % 64)) & 1 == 1
}

pub inline fn Sketch.may_overlap(self, other: Sketch<words>) -> Bool {
  claim every class: Class {
    if @has(class) and other.has(class) { result }
  }

  var common: u64 = 0
  for i in 0..words { common |= @bits[i] & other.bits[i] }

  common != 0
}

pub spec fn Sketch.has(self, class: Class) -> Bool {
  opaque

  (@bits[class.number / 64 % words] >> (class.number % 64)) & 1 == 1
}

pub spec fn Sketch.covers(self, other: Sketch<words>) -> Bool {
  every class: Class {
    if other.has(class) { @has(class) }
  }
}
