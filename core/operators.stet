// What each operator gives for two values.

import ./bytecode { Operator }
import ./errors { Problem }
import ./values { Value }

pub inline fn apply(operator: Operator, left: Value, right: Value) -> Value fails Problem {
  match operator {
    :add => :int(integer(left).checked_add(integer(right)) else fail :overflow)
    :subtract => :int(integer(left).checked_sub(integer(right)) else fail :overflow)
    :multiply => :int(integer(left).checked_mul(integer(right)) else fail :overflow)
    :divide => :int(quotient(integer(left), integer(right)))
    :less => :bool(integer(left) < integer(right))
    :equal => :bool(left == right)
  }
}

inline fn quotient(dividend: Int, divisor: Int) -> Int fails Problem {
  if divisor == 0 { fail :division_by_zero }
  dividend.checked_div(divisor) else fail :overflow
}

inline fn integer(value: Value) -> Int fails Problem {
  if value is :int(number) { number } else { fail :not_an_integer(value) }
}
