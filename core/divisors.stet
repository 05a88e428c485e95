// Divides by a constant with a multiplication, which is cheap enough to do in every formula.
// The method is Granlund and Montgomery's, from "Division by Invariant Integers", section 5.

pub type Divisor { multiplier: Int, shift: Int where 0 <= it < 64 }

pub fn Divisor.new(divisor: Int) -> Divisor {
  require divisor > 0

  width = max((divisor - 1).bit_width(), 1)
  multiplier = (i128(1) << (63 + width)) / divisor + 1 - (i128(1) << 64)
  Divisor { multiplier: Int(multiplier), shift: width - 1 }
}

// Rounds toward zero. The sums only wrap for the lowest integer divided by 1, where they cancel.
pub inline fn Divisor.divide(self, number: Int) -> Int {
  high = Int.wrap((i128(number) * i128(@multiplier)) >> 64)
  ((number +% high) >> @shift) -% (number >> 63)
}

type Numbered {
  numbers: Map<Int, u8> = Map.of_pairs([(1, 0)]),
  divisors: [Divisor; 256] = [Divisor(1); 256],
}

// The divisors that instructions can name with a byte. Number 0 is 1.
pub type Divisors {
  // It's shared so that the packer can work on a copy, which it seldom changes.
  numbered: Frozen<Numbered> = Frozen.of(Numbered {}),
}

pub fn Divisors.new() -> Divisors { Divisors {} }

pub inline fn Divisors.get(self, number: u8) -> Divisor { @numbered.divisors[number] }

// Returns none if the divisor isn't positive, or there's no number left for it.
pub fn Divisors.number(edit self, divisor: Int) -> u8? {
  if divisor <= 0 { return none }
  if @numbered.numbers.get(divisor) is some(number) { return number }
  number = try u8.of(@numbered.numbers.size)
  @numbered.edit_value(numbered => {
    numbered.numbers[divisor] = number
    numbered.divisors[number] = Divisor(divisor)
  })

  number
}
