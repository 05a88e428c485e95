// The packed form of the bytecode, which is what usually runs.
//
// A large product has far more code than a processor can learn the branches of, so choosing an
// instruction costs more than carrying it out. A packed instruction therefore does several things
// without a choice. It may ask the host about the receiver, then it usually works out
//
//     (a + b * factor + addend) / divisor
//
// and then it jumps. So no jump takes any time of its own, even one to the next method.

// A frame starts with a register that's always 0, the receiver and the arguments.
pub const zero_register = 0
pub const receiver_register = 1
pub const first_argument = 2
pub const frame_limit = 256

pub type Kind =
  // The first eight all work out the formula, and `extra` is the number of the divisor. They differ
  // where that goes wrong: a `move` may copy any value, `scale` checks b before a, and `subtract`
  // may take away the lowest integer.
  | move
  | add
  | subtract
  | scale
  // These skip their jump if the formula isn't positive, if it's zero, or if a is true. The first
  // four compare a with b, or one of them with a constant. A `while` is a loop's condition, so its
  // skip begins the loop's body, and is a step.
  | if_less
  | if_equal
  | while_less
  | while_equal
  | if_true
  | while_true
  | multiply
  | divide
  | less
  | equal
  // The parts are the `extra` registers from a on.
  | join
  // Comes before a call of the next method that may not be the method's first. It sets its register
  // to the addend, and is a step unless that register was 0.
  | count_next
  // Copies a, and goes as many instructions ahead as b says.
  | jump_back
  | finish
  | raise
  | no_next_method
  // The rest need the operand, for an integer, a constant, an action and a selector.
  | load_int
  | load
  // The arguments are the `extra` registers from a on.
  | host
  // The receiver is b, and the new frame begins at a.
  | send

pub data Instruction {
  kind: Kind,
  into: u8 = zero_register,
  a: u8 = zero_register,
  b: u8 = zero_register,
  // Unless it's 0, this register first gets the host's answer to the operand's action on the
  // receiver.
  read: u8 = 0,
  next: u16 = 0,
  factor: i16 = 0,
  addend: i16 = 0,
  extra: u8 = 0,
  operand: u32 = 0,
}

pub fn Instruction.needs_operand(self) -> Bool { @read != 0 or Int(@kind) >= Int(Kind.load_int) }

// A method is packed once, as a template that fits into any chain. There, its registers count from
// its first argument or its first local, and its result is left in that local.
pub const argument_flag = 0x40
pub const local_flag = 0x80
pub const template_register_limit = 0x40

// A jump's target is one of these, or an instruction of the template.
pub const next_method = 0x40
pub const way_back = 0x80
pub const template_size_limit = 0x100

pub fn target(instruction_number: u8) -> u16 { u16(instruction_number) << 8 }

pub data Template {
  // Its other actions are near this one, so the joiner can fetch them before they're needed.
  first_action: u32 = 0,
  // In bytes.
  size: u16 = 0,
  entry: u16 = 0,
  local_count: u8 = 0,
  // The chain's register that follows the arguments.
  first_local: u8,
  // The rest say how it calls the next method, if it does.
  calls_next: Bool = false,
  next_arguments: u8 = argument_flag,
  next_locals: u8 = local_flag,
  resume: u16 = way_back,
}

// The method or the chain doesn't fit in packed instructions, so the plain ones have to run.
pub data TooLarge {}
