// A chain: all of a call's methods, joined into one flat run of register instructions.
//
// This is the plain form, which the host is shown. It only runs if the chain is too large to pack.

import ./archive { ActionId }
import ./methods { Method }
import ./selectors { Selector }
import ./values { Value }

// All of a chain's methods share one frame. Register 0 is the receiver, and the arguments follow
// it.
pub type Register = u32

// A position in the chain's own instructions.
pub type Address = u32

pub table Operator | symbol: Str {
  add              | "+"
  subtract         | "-"
  multiply         | "*"
  divide           | "/"
}

// An instruction that has a result names that register first.
pub type Op =
  | move(Register, Register)
  // A position in the chain's constants.
  | load(Register, u32)
  | load_int(Register, i32)
  | arithmetic(Operator, Register, Register, Register)
  // The right operand is a small integer.
  | arithmetic_int(Operator, Register, Register, i32)
  | less(Register, Register, Register)
  | equal(Register, Register, Register)
  // The first part, and how many there are.
  | join(Register, Register, u32)
  | jump(Address)
  // These end with how many steps they take if they don't jump, which is 1 for a loop's condition.
  | jump_unless(Register, Address, u8)
  | jump_unless_less(Register, Register, Address, u8)
  | jump_unless_less_int(Register, i32, Address, u8)
  // Comes before a call of the next method that may not be the method's first. It sets the register
  // to 1, and is a step unless that was 0.
  | count_next(Register)
  // A method that calls the next one from several places leaves the way back in a register.
  | jump_and_link(Register, Address)
  | jump_back(Register)
  // The receiver, which the arguments follow. The new call's frame begins just before it.
  | send(Register, Register, Selector)
  // The first argument, and a position in the chain's host calls.
  | host(Register, Register, u32)
  | finish(Register)
  | raise(Register)
  | no_next_method

pub data HostCall { action: ActionId, arity: u32 }

// Says where a method's instructions begin.
pub data Label { address: Address, method: Method }

pub data Chain {
  ops: List<Op> = [],
  constants: List<Value> = [],
  host_calls: List<HostCall> = [],
  labels: List<Label> = [],
  frame_size: u32 = 0,
}

// The method that an instruction came from.
pub fn Chain.method_at(self, address: Address) -> Method {
  @labels[@labels.partition_point(label => label.address <= address) - 1].method
}

// The memory that it takes, if its lists have no room to spare. It has its own copy of each text.
pub fn Chain.bytes(self) -> Size {
  texts = @constants.sum(value => if value is :text(text) { 48 + text.value.size } else { 0 })
  192 + 16 * @ops.size + 32 * @constants.size + texts + 8 * @host_calls.size + 24 * @labels.size
}

pub fn Chain.shrink_to_fit(edit self) {
  @ops.shrink_to_fit()
  @constants.shrink_to_fit()
  @host_calls.shrink_to_fit()
  @labels.shrink_to_fit()
}
