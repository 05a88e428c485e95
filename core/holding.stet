// Decides what a method holds in registers while it waits for a send.
//
// Those registers count against `max_registers`, and whether a chain is packed depends on the
// cache. So the linker and the packer have to hold the very same values, which docs/limits.md
// lists. Both take a register only once they have a value for it, and they follow this module
// wherever there's a choice.

import ./archive { Tree }
import ./bodies { Expr, NextCalls }

// What a method holds for as long as it runs, in order to call the next one.
pub type NextRegisters<Register: Plain> =
  // It calls the next method at most once, and lends it the registers that are free at that place.
  | nothing
  // It does so from one place in a loop, so it needs a flag to tell the first call from the rest.
  | flag(Register)
  | several(SharedRegisters<Register>)

// A method that calls the next one from several places passes everything in these. The link has
// the way back, which is positive, so it serves as the flag too.
pub data SharedRegisters<Register: Plain> { link: Register, result: Register, arguments: Register }

// This register is 0 until the first call, which isn't a step, and then positive.
pub fn NextRegisters.called_flag(self) -> Register? {
  match self {
    :nothing => none
    :flag(register) => register
    :several(all) => all.link
  }
}

// A compiler's `reserve` takes some registers, and returns the first.
pub inline fn reserve_for_next<Register: Plain, E>(
  calls: NextCalls,
  has_next: Bool,
  arity: u32,
  reserve: fn(u32) -> Register fails E,
) -> NextRegisters<Register> fails E {
  if not has_next { return :nothing }
  match calls {
    :at_most_once => :nothing
    :from_a_loop => :flag(reserve(1))
    :from_several_places => {
      :several(SharedRegisters { link: reserve(1), result: reserve(1), arguments: reserve(arity) })
    }
  }
}

// Works out the operands of arithmetic or a comparison, by a compiler's `operand`, and returns
// their registers. A constant is loaded last, so that it isn't held during the other's sends.
pub inline fn operands<Register: Plain, E>(
  left: Tree,
  right: Tree,
  operand: fn(Tree) -> Register fails E,
) -> (Register, Register) fails E {
  if left is not :constant(_) | :int(_) | :text(_) { return (operand(left), operand(right)) }
  right_register = operand(right)
  (operand(left), right_register)
}

// allow(may-not-terminate): It walks a body, which is at most `max_nesting` deep.
// Both compilers read a variable where it lies, so it isn't held a second time as a left operand.
// But if the right operand might set it first, this puts it in a block, whose value gets a register
// of its own. It's done once, when a method is added, since a chain may be compiled many times.
pub fn copy_variables_at_risk<Action: Owned>(edit expr: Expr<Action>) {
  match edit expr {
    :constant(_) | :int(_) | :text(_) | :receiver | :argument(_) | :get(_) | :next | :has_next => {}
    :add(a, b) | :subtract(a, b) | :multiply(a, b) | :divide(a, b) | :less(a, b) | :equal(a, b) => {
      if a is :get(name) and may_set(b, name) { a = :block([:get(name)]) }
      copy_variables_at_risk(edit a)
      copy_variables_at_risk(edit b)
    }
    :set(_, a) | :raise(a) => copy_variables_at_risk(edit a)
    :let(_, a, b) | :repeat(a, b) => {
      copy_variables_at_risk(edit a)
      copy_variables_at_risk(edit b)
    }
    :when(a, b, c) => {
      copy_variables_at_risk(edit a)
      copy_variables_at_risk(edit b)
      copy_variables_at_risk(edit c)
    }
    :join(parts) | :block(parts) | :next_with(parts) | :host(_, parts) => {
      for edit part in parts { copy_variables_at_risk(edit part) }
    }
    :send(object, _, parts) => {
      copy_variables_at_risk(edit object)
      for edit part in parts { copy_variables_at_risk(edit part) }
    }
  }
}

// allow(may-not-terminate): It walks a body, which is at most `max_nesting` deep.
fn may_set<Action: Owned>(expr: Expr<Action>, variable: Str) -> Bool {
  match expr {
    :constant(_) | :int(_) | :text(_) | :receiver | :argument(_) | :get(_) | :next | :has_next =>
      false
    :set(name, value) => name == variable or may_set(value, variable)
    :let(_, a, b)
      | :add(a, b)
      | :subtract(a, b)
      | :multiply(a, b)
      | :divide(a, b)
      | :less(a, b)
      | :equal(a, b)
      | :repeat(a, b) => may_set(a, variable) or may_set(b, variable)
    :when(a, b, c) => may_set(a, variable) or may_set(b, variable) or may_set(c, variable)
    :join(parts) | :block(parts) | :next_with(parts) | :host(_, parts) => {
      parts.any(part => may_set(part, variable))
    }
    :send(object, _, parts) =>
      may_set(object, variable) or parts.any(part => may_set(part, variable))
    :raise(value) => may_set(value, variable)
  }
}
