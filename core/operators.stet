// Integer arithmetic that fails where it would otherwise wrap.

import ./bytecode { Operator }
import ./errors { Problem }

pub inline fn apply(operator: Operator, left: Int, right: Int) -> Int fails Problem {
  match operator {
    :add => left.checked_add(right) else fail :overflow
    :subtract => left.checked_sub(right) else fail :overflow
    :multiply => left.checked_mul(right) else fail :overflow
    :divide => {
      if right == 0 { fail :division_by_zero }
      left.checked_div(right) else fail :overflow
    }
  }
}
