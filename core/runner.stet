// Runs one chain's instructions, packed or plain.

part of machine

// Runs a chain, whose frame begins at `base`, until it sends a message or returns. If it fails,
// `address` is left at the instruction that did.
inline fn Machine.run_packed<Action: Owned, E>(
  edit self,
  code: [u8],
  pool: Pool,
  actions: [Action],
  known: Classes,
  base: Size,
  edit address: Address,
  edit budget: Budget,
  host: fn(Action, [Value]) -> Value fails E,
) -> Exit fails Problem | WrongKind | E {
  // Only a send instruction leads to a lookup and a new frame.
  claim @callers == old @callers and budget.follows(old budget)
  claim if succeeds and result is :send(_, _, _, _) { Encoded.at(code, address).kind() is :send }

  edit registers = @registers
  loop {
    op = run_common(
      code,
      pool.divisors,
      actions,
      known,
      edit registers.slots[base..][..packed.frame_limit],
      edit registers.texts,
      base,
      edit address,
      edit budget,
      host,
    )
    (into, a, b) = (base + op.into(), base + op.a(), base + op.b())
    var next = Address(op.next())
    match op.kind() {
      :move => registers.move(into, a)
      :add | :subtract | :scale => {
        registers.set_int(into, pool.divisors.get(op.extra()).divide(formula(op, registers, a, b)))
      }
      :if_less | :if_equal | :if_true | :while_less | :while_equal | :while_true => {
        if holds(op, registers, a, b) {
          budget.take_steps(op.steps())
          next = address + instruction_bytes
        }
      }
      :multiply => registers.set_int(into, apply(:multiply, registers.int(a), registers.int(b)))
      :divide => registers.set_int(into, apply(:divide, registers.int(a), registers.int(b)))
      :less => registers.set_bool(into, registers.int(a) < registers.int(b))
      :equal => registers.set_bool(into, registers.are_equal(a, b))
      :join => registers.set(into, registers.joined(a, op.extra(), known, edit budget), known)
      :count_next => {
        budget.take_steps(Int(registers.int(into) != 0))
        registers.set_int(into, op.addend())
      }
      :jump_back => {
        next = address + Address(registers.int(b)) * instruction_bytes
        registers.move(into, a)
      }
      :finish => return :finish(op.a())
      :raise => fail Problem.raised(registers.get(a, known))
      :no_next_method => fail Problem.no_next_method
      :load_int => registers.set_int(into, i32.wrap(op.operand()))
      :load => registers.set(into, pool.constants[op.operand()], known)
      :host => {
        @host_arguments.clear()
        for i in 0..op.extra() { @host_arguments.push(registers.get(a + i, known)) }
        registers.set(into, host(actions[op.operand()], @host_arguments), known)
      }
      :send => {
        registers.move(a + packed.receiver_register, b)
        return :send(op.into(), op.a(), names.numbered(op.operand()), next)
      }
    }

    address = next
  }
}

// Runs the common instructions while they have integers that fit, and returns the first other one,
// once it has done its read.
inline fn run_common<Action: Owned, E>(
  code: [u8],
  divisors: Divisors,
  actions: [Action],
  known: Classes,
  edit slots: [Slot],
  edit texts: List<Frozen<Text>?>,
  base: Size,
  edit address: Address,
  edit budget: Budget,
  host: fn(Action, [Value]) -> Value fails E,
) -> Encoded fails Problem | E {
  require slots.size == packed.frame_limit

  receiver = [Value.object(slots[packed.receiver_register].object(known))]
  loop {
    op = Encoded.at(code, address)
    if op.read() != 0 {
      answer = host(actions[op.operand()], receiver)
      slots[op.read()].set(answer, known, edit texts, base + op.read())
    }

    (a, b) = (slots[op.a()], slots[op.b()])
    if not op.is_formula() or not Slot.are_ints(a, b) { return op }
    product = b.word.checked_mul(op.factor()) else return op
    sum = a.word.checked_add(product) else return op
    total = sum.checked_add(op.addend()) else return op
    if op.skips_jump(total) {
      budget.take_steps(op.steps())
      address += instruction_bytes
    } else {
      slots[op.into()] = Slot.of_int(divisors.get(op.extra()).divide(total))
      address = op.next()
    }
  }
}

inline fn holds(condition: Encoded, registers: Registers, a: Int, b: Int) -> Bool fails WrongKind {
  match condition.kind() {
    :if_less | :while_less => i128(registers.int(a)) - registers.int(b) + condition.addend() <= 0
    // A constant can be ignored here, since its own register is the zero, and the other isn't 0.
    :if_equal | :while_equal => registers.are_equal(a, b)
    else => registers.bool(a)
  }
}

// Works out the dividend a step at a time, as the method was written, to find which step fails.
fn formula(op: Encoded, registers: Registers, a: Int, b: Int) -> Int fails Problem | WrongKind {
  sum = match op.kind() {
    :scale => {
      product = apply(:multiply, registers.int(b), op.factor())
      apply(:add, registers.int(a), product)
    }
    :subtract => apply(:subtract, registers.int(a), registers.int(b))
    else => apply(:add, registers.int(a), registers.int(b))
  }

  apply(:add, sum, op.addend())
}

// Does what `run_packed` does, for a chain that was too large to pack.
fn Machine.run_plain<Action: Owned, E>(
  edit self,
  chain: Chain,
  definitions: Definitions<Action>,
  frame: Size,
  edit address: Address,
  edit budget: Budget,
  host: fn(Action, [Value]) -> Value fails E,
) -> Exit fails Problem | WrongKind | E {
  // Only a send instruction leads to a lookup and a new frame.
  claim @callers == old @callers and budget.follows(old budget)
  claim if succeeds and result is :send(_, _, _, _) { chain.ops[address] is :send(_, _, _) }

  ops = chain.ops[..]
  known = definitions.classes
  edit registers = @registers
  base = frame + in_frame(0)
  var next_op = address
  loop {
    address = next_op
    op = ops[next_op]
    next_op += 1
    match op {
      :move(into, from) => registers.move(base + into, base + from)
      :load(into, constant) => registers.set(base + into, chain.constants[constant], known)
      :load_int(into, number) => registers.set_int(base + into, number)
      :arithmetic(operator, into, a, b) => {
        result = apply(operator, registers.int(base + a), registers.int(base + b))
        registers.set_int(base + into, result)
      }
      :arithmetic_int(operator, into, a, b) => {
        registers.set_int(base + into, apply(operator, registers.int(base + a), b))
      }
      :less(into, a, b) => {
        registers.set_bool(base + into, registers.int(base + a) < registers.int(base + b))
      }
      :equal(into, a, b) => registers.set_bool(base + into, registers.are_equal(base + a, base + b))
      :join(into, first, count) => {
        registers.set(base + into, registers.joined(base + first, count, known, edit budget), known)
      }
      :jump(target) => next_op = target
      :jump_unless(condition, target, steps) => {
        if registers.bool(base + condition) { budget.take_steps(steps) } else { next_op = target }
      }
      :jump_unless_less(a, b, target, steps) => {
        is_less = registers.int(base + a) < registers.int(base + b)
        if is_less { budget.take_steps(steps) } else { next_op = target }
      }
      :jump_unless_less_int(a, b, target, steps) => {
        if registers.int(base + a) < b { budget.take_steps(steps) } else { next_op = target }
      }
      :count_next(called) => {
        budget.take_steps(Int(registers.int(base + called) != 0))
        registers.set_int(base + called, 1)
      }
      :jump_and_link(link, target) => {
        registers.set_int(base + link, next_op)
        next_op = target
      }
      :jump_back(link) => next_op = Address(registers.int(base + link))
      :host(into, first, number) => {
        call = chain.host_calls[number]
        @host_arguments.clear()
        for i in 0..call.arity { @host_arguments.push(registers.get(base + first + i, known)) }
        answer = host(definitions.archive.actions[call.action], @host_arguments)
        registers.set(base + into, answer, known)
      }
      :send(into, object, selector) => {
        new_frame = in_frame(object) - packed.receiver_register
        return :send(in_frame(into), new_frame, selector, next_op)
      }
      :finish(result) => return :finish(in_frame(result))
      :raise(value) => fail Problem.raised(registers.get(base + value, known))
      :no_next_method => fail Problem.no_next_method
    }
  }
}

// Both forms have the same frames, so that either can send to the other. Plain code has no use for
// the zero that a frame begins with, and numbers its registers from the receiver's.
inline fn in_frame(register: Register) -> Register { register + packed.receiver_register }
