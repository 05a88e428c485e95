// Compiles one method into a template of packed instructions.
//
// At each send it has to hold just as many registers as the linker does. See holding.stet.

import ./archive { Tree }
import ./bodies { NextCalls }
import ./divisors { Divisors }
import ./encoding
import ./holding { NextRegisters, SharedRegisters }
import ./methods { Role }
import ./packed { Instruction, Kind, Template, TooLarge }
import ./values { Value }

// What the templates' instructions refer to.
pub data Pool { constants: List<Value> = [], divisors: Divisors = Divisors.new() }

// A jump whose target isn't known yet. A condition that skips its jump goes on to what follows it.
type LooseEnd = entry | resume | next(Int) | skip

type Variable { name: Text, register: u8 }

// The steps of an instruction, in their order. It can take on a step that's later than its last.
type Stage = read | product | sum | addend | finished

type Packer {
  template: Template,
  instructions: List<Instruction> = [],
  constants: List<Value> = [],
  first_constant: Int,
  divisors: Divisors,
  has_next: Bool,
  arity: u32,
  for_next: NextRegisters<u8> = :nothing,
  variables: List<Variable> = [],
  free: u8 = packed.local_flag,
  // These lead to whatever comes next.
  loose_ends: List<LooseEnd> = [:entry],
  // How far the latest instruction has got.
  stage: Stage = :finished,
}

// What a template depends on, apart from the method's body.
pub data Setting { role: Role, arity: u32, next_calls: NextCalls, has_next: Bool }

pub fn Pool.pack(edit self, body: Tree, setting: Setting) -> (Template, List<Instruction>)
    fails TooLarge {
  if setting.arity > packed.template_register_limit { fail TooLarge {} }
  var packer = Packer {
    template: Template { first_local: u8(packed.first_argument + setting.arity) },
    first_constant: @constants.size,
    divisors: @divisors,
    has_next: setting.has_next,
    arity: setting.arity,
  }

  template = packer.pack(body, setting)
  @constants.append(take packer.constants)
  @divisors = take packer.divisors
  (template, take packer.instructions)
}

fn Packer.pack(edit self, body: Tree, setting: Setting) -> Template fails TooLarge {
  @for_next =
    holding.reserve_for_next(setting.next_calls, @has_next, @arity, count => @reserve(count))
  if @for_next is :several(_) {
    // The next method comes back to the first instruction.
    @loose_ends = [:resume]
    @emit(Instruction { kind: :jump_back })
    @loose_ends = [:entry]
  }

  if @for_next.called_flag() is some(called) { @load(called, :int(0)) }

  match setting.role {
    :around | :primary => @compile(body, packed.local_flag)
    :before => {
      @compile(body, none)
      @compile(:next, packed.local_flag)
    }
    :after => {
      _ = @temporary(:next)
      @compile(body, none)
    }
  }

  @tie_off(packed.way_back)
  if @for_next is :several(SharedRegisters { link, result, .. }) {
    @instructions[0] = Instruction {
      kind: :jump_back,
      into: result,
      a: @template.next_locals,
      b: link,
    }
  }

  first_action =
    @instructions.first_where(each => each.read != 0 or each.kind is :host)?.operand else 0
  Template { ..@template, first_action, size: u16(@here() * encoding.instruction_bytes) }
}

// allow(may-not-terminate): It walks a body, which is at most `max_nesting` deep.
// Leaves the expression's value in `target`, or drops it if that's none. The target may be a free
// register, or a variable that the expression reads, so writing it is always the last step.
fn Packer.compile(edit self, expr: Tree, target: u8?) fails TooLarge {
  free_before = @free
  into = target else @free
  @make_room(1)
  match expr {
    :constant(value) => @load(target, value)
    :int(number) => @load(target, :int(number))
    :text(text) => @load(target, Value.of_text(text))
    :has_next => @load(target, :bool(@has_next))
    :receiver | :argument(_) | :get(_) => @move(target, @operand(expr))
    :let(name, value, scope) => {
      register = @temporary(value)
      @variables.push(Variable { name, register })
      @compile(scope, target)
      @variables.pop()
    }
    :set(name, value) => {
      @compile(value, @variable(name))
      @load(target, :nil)
    }
    :add(a, b) => @add(into, a, b)
    :subtract(a, b) => @subtract(into, a, b)
    :multiply(a, b) => @multiply(into, a, b)
    :divide(a, b) => @divide(into, a, b)
    :less(a, b) => @emit(@binary(:less, into, a, b))
    :equal(a, b) => @emit(@binary(:equal, into, a, b))
    :join(parts) => @emit(@with_row(:join, into, parts))
    :block(parts) => {
      if parts.is_empty() { @load(target, :nil) }
      for at, part in parts {
        @compile(part, if at == parts.size - 1 { target } else { none })
      }
    }
    :when(:has_next, if_true, if_false) => {
      if @has_next { @compile(if_true, target) } else { @compile(if_false, target) }
    }
    :when(condition, if_true, if_false) => {
      otherwise = @jump_unless(condition, is_loop: false)
      @compile(if_true, target)
      @end_skip()
      ends = replace(edit @loose_ends, [otherwise])
      @compile(if_false, target)
      @loose_ends.append(ends)
    }
    :repeat(condition, body) => {
      start = @here()
      @stage = :finished
      otherwise = @jump_unless(condition, is_loop: true)
      @compile(body, none)
      @tie_off(packed.target(u8(start)))
      @loose_ends = [otherwise]
      @load(target, :nil)
    }
    :next => @call_next(target, packed.argument_flag)
    :next_with(arguments) => @call_next(target, @row(arguments))
    :send(object, selector, arguments) => {
      frame = @reserve(1)
      receiver = if object is :receiver | :argument(_) {
        @operand(object)
      } else {
        @temporary(object)
      }

      @free = frame
      _ = @reserve(packed.first_argument)
      _ = @row(arguments)
      @emit(Instruction { kind: :send, into, a: frame, b: receiver, operand: selector.number })
    }
    :host(action, [:receiver]) => {
      @emit(Instruction { kind: :add, read: into, operand: action }, :read)
    }
    :host(action, arguments) => {
      @emit(Instruction { ..@with_row(:host, into, arguments), operand: action })
    }
    :raise(value) => @emit(Instruction { kind: :raise, a: @operand(value) })
  }

  @free = free_before
}

fn Packer.call_next(edit self, target: u8?, arguments: u8) fails TooLarge {
  if not @has_next { return @emit(Instruction { kind: :no_next_method }) }
  @make_room(1)
  @template.calls_next = true
  @template.next_locals = max(@template.next_locals, @free)
  if @for_next is :several(common) {
    @template.next_arguments = common.arguments
    for i in 0..@arity { @move(u8(common.arguments + i), u8(arguments + i)) }
    @emit(Instruction { kind: :count_next, into: common.link })
    @latest().addend = i16(@here())
    @tie_off(packed.next_method)
    return @emit(Instruction { kind: :move, into: target else @free, a: common.result })
  }

  if @for_next is :flag(into) { @emit(Instruction { kind: :count_next, into, addend: 1 }) }
  @template.next_arguments = arguments
  @tie_off(packed.next_method)
  @loose_ends = [:resume]
  @move(target, @free)
}

// Returns the jump that's taken if the condition is false.
fn Packer.jump_unless(edit self, condition: Tree, is_loop: Bool) -> LooseEnd fails TooLarge {
  free_before = @free
  @emit(match condition {
    :less(a, b) => @comparison(if is_loop { :while_less } else { :if_less }, a, b)
    :equal(a, b) => @comparison(if is_loop { :while_equal } else { :if_equal }, a, b)
    else => Instruction {
      kind: if is_loop { :while_true } else { :if_true },
      a: @operand(condition),
    }
  })

  @free = free_before
  @loose_ends = [:skip]
  :next(@here() - 1)
}

// The formula is the left operand less the right one, plus 1 if it asks whether that's less.
fn Packer.comparison(edit self, kind: Kind, a: Tree, b: Tree) -> Instruction fails TooLarge {
  margin = Int(kind is :if_less | :while_less)
  if small_int(b) is some(right) and i16.of(margin - right) is some(addend) {
    Instruction { kind, into: @free, a: @operand(a), factor: -1, addend }
  } else if small_int(a) is some(left) and i16.of(margin + left) is some(addend) {
    Instruction { kind, into: @free, b: @operand(b), factor: -1, addend }
  } else {
    Instruction { ..@binary(kind, @free, a, b), factor: -1, addend: i16(margin) }
  }
}

// The steps of a formula are the method's own, in their own order, so the same one fails first.
fn Packer.add(edit self, into: u8, a: Tree, b: Tree) fails TooLarge {
  if small_int(b) is some(addend) { return @add_constant(into, a, addend) }
  if small_int(a) is some(addend) { return @add_constant(into, b, addend) }
  sum = @binary(:add, into, a, b)
  if @can_extend(b, sum.b, :sum) { return @extend_product(into, sum.a) }
  if @can_extend(a, sum.a, :sum) { return @extend_product(into, sum.b) }
  @emit(Instruction { ..sum, factor: 1 }, :sum)
}

fn Packer.subtract(edit self, into: u8, a: Tree, b: Tree) fails TooLarge {
  if small_int(b) is some(number) and i16.of(-Int(number)) is some(addend) {
    return @add_constant(into, a, addend)
  }

  // Unless the constant is negative, this overflows just when 0 - b + constant does.
  if small_int(a) is some(addend) and addend >= 0 {
    return @emit(Instruction { kind: :subtract, into, b: @operand(b), factor: -1, addend }, :addend)
  }

  // A product and its negation fit alike unless they're 2^63, which needs a power of two.
  difference = @binary(:subtract, into, a, b)
  if @can_extend(b, difference.b, :sum) and not Int(@latest().factor).abs().is_power_of_two() {
    @latest().factor *= -1
    return @extend_product(into, difference.a)
  }

  @emit(Instruction { ..difference, factor: -1 }, :sum)
}

fn Packer.multiply(edit self, into: u8, a: Tree, b: Tree) fails TooLarge {
  if small_int(b) is some(factor) {
    @emit(Instruction { kind: :scale, into, b: @operand(a), factor }, :product)
  } else if small_int(a) is some(factor) {
    @emit(Instruction { kind: :scale, into, b: @operand(b), factor }, :product)
  } else {
    @emit(@binary(:multiply, into, a, b))
  }
}

fn Packer.divide(edit self, into: u8, a: Tree, b: Tree) fails TooLarge {
  if b is :int(divisor) | :constant(:int(divisor)) and @divisors.number(divisor) is some(number) {
    @start_or_extend(into, a, :finished)
    @latest().extra = number
  } else {
    @emit(@binary(:divide, into, a, b))
  }
}

fn Packer.extend_product(edit self, into: u8, other: u8) {
  @latest().a = other
  @extend(into, :sum)
}

fn Packer.add_constant(edit self, into: u8, expr: Tree, addend: i16) fails TooLarge {
  @start_or_extend(into, expr, :addend)
  @latest().addend = addend
}

// Makes the latest instruction a formula that has the expression's value so far.
fn Packer.start_or_extend(edit self, into: u8, expr: Tree, stage: Stage) fails TooLarge {
  register = @operand(expr)
  if @can_extend(expr, register, stage) {
    @extend(into, stage)
  } else {
    @emit(Instruction { kind: :add, into, a: register }, stage)
  }
}

// Whether the latest instruction is a formula that has just left the expression's value in the
// register, where nothing else needs it, and can go on to this stage.
fn Packer.can_extend(self, expr: Tree, register: u8, stage: Stage) -> Bool {
  Int(Stage.read) < Int(@stage) < Int(stage)
    and @is_straight()
    and expr is not :get(_)
    and @latest().into == register
}

fn Packer.extend(edit self, into: u8, stage: Stage) {
  @latest().into = into
  @stage = stage
}

// Whether what comes next always follows the latest instruction, and no other.
fn Packer.is_straight(self) -> Bool { @loose_ends == [:next(@here() - 1)] }

fn Packer.latest(self) -> edit Instruction { @instructions[@here() - 1] }

// The expression's value, if it's an integer that fits in an instruction, however it's written.
// Packed code is never listed, so this can take more than the linker's `listed_int` does.
fn small_int(expr: Tree) -> i16? {
  if expr is :int(number) | :constant(:int(number)) { i16.of(number) } else { none }
}

// Evaluates the operands, and returns the instruction that's to follow.
fn Packer.binary(edit self, kind: Kind, into: u8, a: Tree, b: Tree) -> Instruction fails TooLarge {
  (left, right) = holding.operands(a, b, expr => @operand(expr))
  Instruction { kind, into, a: left, b: right }
}

fn Packer.with_row(edit self, kind: Kind, into: u8, parts: [Tree]) -> Instruction fails TooLarge {
  Instruction { kind, into, a: @row(parts), extra: u8(parts.size) }
}

// Returns a register that holds the expression's value, and copies nothing that's already in one.
fn Packer.operand(edit self, expr: Tree) -> u8 fails TooLarge {
  match expr {
    :receiver => packed.receiver_register
    :argument(number) => u8(packed.argument_flag + number)
    :get(name) => @variable(name)
    else => @temporary(expr)
  }
}

fn Packer.temporary(edit self, expr: Tree) -> u8 fails TooLarge {
  @compile(expr, @free)
  @reserve(1)
}

// Evaluates the expressions into consecutive registers, and returns the first.
fn Packer.row(edit self, exprs: [Tree]) -> u8 fails TooLarge {
  first = @free
  for expr in exprs { _ = @temporary(expr) }
  first
}

fn Packer.variable(self, name: Text) -> u8 {
  @variables.last_where(variable => variable.name == name)?.register
    else panic("a body's variables are in scope")
}

fn Packer.reserve(edit self, count: Int) -> u8 fails TooLarge {
  @make_room(count)
  replace(edit @free, u8(@free + count))
}

// Checks that this many more registers can be used.
fn Packer.make_room(edit self, count: Int) fails TooLarge {
  needed = Int(@free) - packed.local_flag + count
  if needed >= packed.template_register_limit { fail TooLarge {} }
  @template.local_count = max(@template.local_count, u8(needed))
}

fn Packer.move(edit self, target: u8?, from: u8) fails TooLarge {
  if target is some(into) and into != from { @emit(Instruction { kind: :move, into, a: from }) }
}

fn Packer.load(edit self, target: u8?, take value: Value) fails TooLarge {
  into = target else return
  if value is :int(number) and i16.of(number) is some(addend) {
    @emit(Instruction { kind: :add, into, addend })
  } else if value is :int(number) and i32.of(number) is some(medium) {
    @emit(Instruction { kind: :load_int, into, operand: u32.wrap(medium) })
  } else {
    @emit(Instruction { kind: :load, into, operand: u32(@first_constant + @constants.size) })
    @constants.push(value)
  }
}

fn Packer.here(self) -> Int { @instructions.size }

fn Packer.emit(edit self, instruction: Instruction, stage: Stage = :finished) fails TooLarge {
  follows_read = replace(edit @stage, stage) is :read and @is_straight()
  if follows_read and not instruction.needs_operand() {
    @latest() = Instruction { ..instruction, read: @latest().read, operand: @latest().operand }
    return
  }

  address = @here()
  if address >= packed.template_size_limit { fail TooLarge {} }
  @instructions.push(instruction)
  @land(packed.target(u8(address)))
  @loose_ends.push(:next(address))
}

// A skip can't go anywhere but ahead, so it may need an instruction that does nothing but jump.
fn Packer.end_skip(edit self) fails TooLarge {
  if @loose_ends.has(:skip) { @emit(Instruction { kind: :add }) }
}

// Sends the loose ends somewhere other than ahead.
fn Packer.tie_off(edit self, target: u16) fails TooLarge {
  @end_skip()
  @land(target)
}

fn Packer.land(edit self, target: u16) {
  while @loose_ends.pop() is some(end) {
    match end {
      :entry => @template.entry = target
      :resume => @template.resume = target
      :next(address) => @instructions[address].next = target
      :skip => {}
    }
  }
}
