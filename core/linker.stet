// Compiles a call's methods into one chain of plain bytecode.
//
// Each method's registers lie above those that are in use where it's called, so they can all be
// fixed here, and calling the next method needs only a jump. Before and after methods don't need
// even that, since they're placed on either side of the first primary method.
//
// At each send it has to hold just as many registers as the packer does. See holding.stet.

import ./archive { Tree }
import ./bytecode { Address, Chain, HostCall, Label, Op, Operator, Register }
import ./definitions { Definitions }
import ./holding { NextRegisters, SharedRegisters }
import ./methods { Method, Role }
import ./names
import ./selectors
import ./values { Value }

// What a method and the next one agree on.
type Handoff {
  arguments: Register,
  result: Register,
  // The next method may use the registers from this one up.
  free: Register,
  way_back: Op,
  // The jumps to the next method, which get their target once its address is known.
  jumps: List<Address> = [],
}

type Variable { name: Text, register: Register }

type Linker {
  chain: Chain = Chain {},
  arity: u32,
  free: Register = 0,
  // The rest describe the method that's being compiled.
  arguments: Register = 0,
  variables: List<Variable> = [],
  has_next: Bool = false,
  for_next: NextRegisters<Register> = :nothing,
  // It's none until the method's call of the next one is reached, unless it has several.
  next: Handoff? = none,
}

// `applicable` is in the order that `Methods.chain` gives, and has a primary method.
pub fn link<Action: Owned>(applicable: [Method], definitions: Definitions<Action>) -> Chain {
  arity = definitions.selectors.arity(applicable[0].selector)
  nested = applicable.filter(method => method.role is :around | :primary)
  first_primary =
    nested.find_where(method => method.role is :primary) else panic("a chain has a primary method")

  result = arity + 1
  var caller = Handoff { arguments: 1, result, free: result, way_back: :finish(result) }
  var linker = Linker { arity }
  for at, method in nested {
    for jump in caller.jumps { linker.land(jump) }
    if at == first_primary { linker.add_all(:before, applicable, definitions, caller) }

    // The caller may want the result in an argument's register, which after methods can still read.
    runs_afters = at == first_primary and applicable.any(each => each.role is :after)
    kept = if runs_afters { caller.free } else { caller.result }
    next = linker.add(method, definitions, caller, kept, has_next: at + 1 < nested.size)
    if runs_afters {
      caller.free += 1
      linker.add_all(:after, applicable, definitions, caller)
      linker.move(caller.result, kept)
    }

    linker.emit(caller.way_back)

    // If this method never calls the next, the rest can't run.
    caller = next else break
  }

  linker.chain
}

fn Linker.add_all<Action: Owned>(
  edit self,
  role: Role,
  applicable: [Method],
  definitions: Definitions<Action>,
  caller: Handoff,
) {
  for method in applicable {
    if method.role == role { _ = @add(method, definitions, caller, none, has_next: false) }
  }
}

// Returns how the method calls the next one, if it does.
fn Linker.add<Action: Owned>(
  edit self,
  method: Method,
  definitions: Definitions<Action>,
  caller: Handoff,
  target: Register?,
  has_next: Bool,
) -> Handoff? {
  body = definitions.methods.body(method)
  @chain.labels.push(Label { address: @here(), method })
  (@arguments, @free, @has_next) = (caller.arguments, caller.free, has_next)
  @for_next = holding.reserve_for_next(body.next_calls, has_next, @arity, count => @reserve(count))
  if @for_next.called_flag() is some(called) { @load(called, :int(0)) }
  if @for_next is :several(SharedRegisters { link, result, arguments }) {
    @next = Handoff { arguments, result, free: @free, way_back: :jump_back(link) }
  }

  @compile(definitions.archive.tree(body.start), target)
  @next.take()
}

// allow(may-not-terminate): It walks a body, which is at most `max_nesting` deep.
// Leaves the expression's value in `target`, or drops it if that's none. The target may be a free
// register, or a variable that the expression reads, so writing it is always the last step.
fn Linker.compile(edit self, expr: Tree, target: Register?) {
  free_before = @free
  into = target else @free
  @make_room(1)
  match expr {
    :constant(value) => @load(into, value)
    :int(number) => @load(into, :int(number))
    :text(text) => @load(into, Value.of_text(text))
    :has_next => @load(into, :bool(@has_next))
    :receiver | :argument(_) | :get(_) => @move(into, @operand(expr))
    :let(name, value, scope) => {
      register = @temporary(value)
      @variables.push(Variable { name, register })
      @compile(scope, target)
      @variables.pop()
    }
    :set(name, value) => {
      @compile(value, @variable(name))
      @load_nil(target)
    }
    :add(a, b) => @arithmetic(:add, into, a, b)
    :subtract(a, b) => @arithmetic(:subtract, into, a, b)
    :multiply(a, b) => @arithmetic(:multiply, into, a, b)
    :divide(a, b) => @arithmetic(:divide, into, a, b)
    :less(a, b) | :equal(a, b) => {
      (left, right) = @operands(a, b)
      @emit(if expr is :less(_, _) { :less(into, left, right) } else { :equal(into, left, right) })
    }
    :join(parts) => @emit(:join(into, @row(parts), u32(parts.size)))
    :block(parts) => {
      if parts.is_empty() { @load_nil(target) }
      for at, part in parts {
        @compile(part, if at == parts.size - 1 { target } else { none })
      }
    }
    :when(:has_next, if_true, if_false) => {
      if @has_next { @compile(if_true, target) } else { @compile(if_false, target) }
    }
    :when(condition, if_true, if_false) => {
      to_false = @jump_unless(condition, steps: 0)
      @compile(if_true, target)
      to_end = @emit_jump(:jump(0))
      @land(to_false)
      @compile(if_false, target)
      @land(to_end)
    }
    :repeat(condition, body) => {
      start = @here()
      to_end = @jump_unless(condition, steps: 1)
      @compile(body, none)
      @emit(:jump(start))
      @land(to_end)
      @load_nil(target)
    }
    :next => @call_next(into, @arguments)
    :next_with(arguments) => @call_next(into, @row(arguments))
    :send(object, selector, arguments) => {
      _ = @reserve(1)  // The new frame begins with a packed chain's zero.
      first = @temporary(object)
      _ = @row(arguments)
      @emit(:send(into, first, names.numbered(selector.number)))
    }
    :host(action, arguments) => {
      first = @row(arguments)
      @emit(:host(into, first, u32(@chain.host_calls.size)))
      @chain.host_calls.push(HostCall { action, arity: u32(arguments.size) })
    }
    :raise(value) => @emit(:raise(@operand(value)))
  }

  @free = free_before
}

fn Linker.call_next(edit self, into: Register, arguments: Register) {
  if not @has_next { return @emit(:no_next_method) }
  if @for_next.called_flag() is some(called) { @emit(:count_next(called)) }

  // A method's only call lends its own registers to the next method, which jumps straight back.
  var next = @next.take()
    else Handoff { arguments, result: into, free: @free, way_back: :jump(@here() + 1) }
  next.free = max(next.free, @free)
  if next.way_back is :jump_back(link) {
    for i in 0..@arity { @move(next.arguments + i, arguments + i) }
    next.jumps.push(@emit_jump(:jump_and_link(link, 0)))
    @move(into, next.result)
  } else {
    next.jumps.push(@emit_jump(:jump(0)))
  }

  @next = next
}

fn Linker.arithmetic(edit self, operator: Operator, into: Register, a: Tree, b: Tree) {
  if listed_int(b) is some(number) {
    return @emit(:arithmetic_int(operator, into, @operand(a), number))
  }

  (left, right) = @operands(a, b)
  @emit(:arithmetic(operator, into, left, right))
}

fn Linker.jump_unless(edit self, condition: Tree, steps: u8) -> Address {
  free_before = @free
  jump = @emit_jump(match condition {
    :less(a, b) if listed_int(b) is some(number) =>
      :jump_unless_less_int(@operand(a), number, 0, steps)
    :less(a, b) => {
      (left, right) = @operands(a, b)
      :jump_unless_less(left, right, 0, steps)
    }
    else => :jump_unless(@operand(condition), 0, steps)
  })

  @free = free_before
  jump
}

fn Linker.operands(edit self, a: Tree, b: Tree) -> (Register, Register) {
  holding.operands(a, b, expr => @operand(expr))
}

// The expression's value, if it's an `:int` that fits in an instruction. Unlike in the packer, a
// `:constant(:int(…))` is loaded by an instruction of its own, and the host sees that in listings.
// It's loaded after the other operand, so it makes no difference to what's held at a send.
fn listed_int(expr: Tree) -> i32? {
  if expr is :int(number) { i32.of(number) } else { none }
}

// Returns a register that holds the expression's value, and copies nothing that's already in one.
fn Linker.operand(edit self, expr: Tree) -> Register {
  match expr {
    :receiver => 0
    :argument(number) => @arguments + number
    :get(name) => @variable(name)
    else => @temporary(expr)
  }
}

fn Linker.temporary(edit self, expr: Tree) -> Register {
  @compile(expr, @free)
  @reserve(1)
}

// Evaluates the expressions into consecutive registers, and returns the first.
fn Linker.row(edit self, exprs: [Tree]) -> Register {
  first = @free
  for expr in exprs { _ = @temporary(expr) }
  first
}

fn Linker.variable(self, name: Text) -> Register {
  @variables.last_where(variable => variable.name == name)?.register
    else panic("a body's variables are in scope")
}

fn Linker.reserve(edit self, count: u32) -> Register {
  @make_room(count)
  replace(edit @free, @free + count)
}

fn Linker.make_room(edit self, count: u32) {
  @chain.frame_size = max(@chain.frame_size, @free + count)
}

fn Linker.move(edit self, into: Register, from: Register) {
  if into != from { @emit(:move(into, from)) }
}

fn Linker.load(edit self, into: Register, take value: Value) {
  if value is :int(number) and i32.of(number) is some(small) {
    return @emit(:load_int(into, small))
  }

  @emit(:load(into, u32(@chain.constants.size)))
  @chain.constants.push(value)
}

fn Linker.load_nil(edit self, target: Register?) {
  if target is some(into) { @load(into, :nil) }
}

fn Linker.here(self) -> Address { u32(@chain.ops.size) }

fn Linker.emit(edit self, op: Op) { @chain.ops.push(op) }

// Emits a forward jump, whose target `land` fills in later.
fn Linker.emit_jump(edit self, op: Op) -> Address {
  @emit(op)
  @here() - 1
}

// Makes an earlier jump go to the next instruction that's emitted.
fn Linker.land(edit self, jump: Address) {
  @chain.ops[jump] = match @chain.ops[jump] {
    :jump(_) => :jump(@here())
    :jump_unless(condition, _, steps) => :jump_unless(condition, @here(), steps)
    :jump_unless_less(a, b, _, steps) => :jump_unless_less(a, b, @here(), steps)
    :jump_unless_less_int(a, b, _, steps) => :jump_unless_less_int(a, b, @here(), steps)
    :jump_and_link(link, _) => :jump_and_link(link, @here())
    else => panic("only a jump is landed")
  }
}
