// Runs chains.

import ./bytecode { Address, Chain, Register }
import ./cache { Cache }
import ./chains { ChainId }
import ./definitions { Definitions, Step }
import ./errors { Problem }
import ./layers { Request }
import ./operators { apply }
import ./registers { Registers }
import ./selectors { Selector }
import ./values { Object, Value }

// Why a call failed, and in which method. There's none if the call was refused before it began.
pub data CallError { problem: Problem, method: Step? = none }

CallError is Shown {
  fn text(self) -> Text {
    if @method is some(method) { "{method}: {@problem}" } else { "{@problem}" }
  }
}

// A call that's waiting for a send to return, and the register that it wants the result in.
type Caller { chain: ChainId, next_op: Address, base: Size, into: Register }

// Why a chain stopped.
type Exit = send(Register, Register, Selector) | finish(Register)

// The lists are kept between calls only to save allocating them. Bytecode writes each register
// before it reads it, so what an earlier call left there is never seen.
pub type Machine {
  max_depth: Size,
  registers: Registers = Registers.new(),
  callers: List<Caller> = [],
  host_arguments: List<Value> = [],
}

pub fn Machine.new(max_depth: Size) -> Machine { Machine { max_depth } }

pub fn Machine.send<Action: Owned + Copy, E>(
  edit self,
  definitions: Definitions<Action>,
  edit cache: Cache,
  request: Request,
  receiver: Object,
  selector: Selector,
  arguments: [Value],
  host: fn(Action, [Value]) -> Value fails E,
) -> Value fails CallError | E {
  arity = definitions.selectors.arity(selector)
  if arguments.size != arity {
    fail CallError { problem: :wrong_argument_count(arity, arguments.size) }
  }

  layers = cache.layer_set(request)
  first = cache.resolve(definitions, layers, receiver.class, selector) catch problem {
    fail CallError { problem }
  }

  // A call that failed has left its callers here.
  @callers.clear()
  @registers.make_room(cache.chains.linked(first).frame_size)
  @registers.set_object(0, receiver)
  for i, argument in arguments { @registers.set(i + 1, argument) }

  var chain = first, next_op: Address = 0, base: Size = 0
  {
    loop {
      match @run(
        cache.chains.linked(chain),
        definitions.archive.actions,
        base,
        edit next_op,
        host,
      ) {
        :send(into, object, sent) => {
          class = @registers.class(base + object)
          if @callers.size >= @max_depth { fail Problem.too_deep(@max_depth) }
          callee = cache.resolve(definitions, layers, class, sent)
          @callers.push(Caller { chain, next_op, base, into })
          (chain, next_op, base) = (callee, 0, base + object)
          @registers.make_room(base + cache.chains.linked(chain).frame_size)
        }
        :finish(result) => {
          caller = @callers.pop() else return @registers.get(result)
          @registers.move(caller.base + caller.into, base + result)
          (chain, next_op, base) = (caller.chain, caller.next_op, caller.base)
        }
      }
    }
  } catch Problem(problem) {
    fail CallError {
      problem,
      method: definitions.step(cache.chains.linked(chain).method_at(next_op - 1)),
    }
  }
}

// Runs a chain, whose registers begin at `base`, until it sends a message or returns.
inline fn Machine.run<Action: Owned, E>(
  edit self,
  chain: Chain,
  actions: [Action],
  base: Size,
  edit next_op: Address,
  host: fn(Action, [Value]) -> Value fails E,
) -> Exit fails Problem | E {
  ops = chain.ops[..]
  edit registers = @registers
  loop {
    op = ops[next_op]
    next_op += 1
    match op {
      :move(into, from) => registers.move(base + into, base + from)
      :load(into, constant) => registers.set(base + into, chain.constants[constant])
      :load_int(into, number) => registers.set_int(base + into, number)
      :arithmetic(operator, into, a, b) => {
        result = apply(operator, registers.int(base + a), registers.int(base + b))
        registers.set_int(base + into, result)
      }
      :arithmetic_int(operator, into, a, b) => {
        registers.set_int(base + into, apply(operator, registers.int(base + a), b))
      }
      :less(into, a, b) => {
        registers.set_bool(base + into, registers.int(base + a) < registers.int(base + b))
      }
      :equal(into, a, b) => registers.set_bool(base + into, registers.are_equal(base + a, base + b))
      :join(into, first, count) =>
        registers.set(base + into, joined(registers, base + first, count))
      :jump(target) => next_op = target
      :jump_unless(condition, target) => if not registers.bool(base + condition) {
        next_op = target
      }
      :jump_unless_less(a, b, target) => {
        if registers.int(base + a) >= registers.int(base + b) { next_op = target }
      }
      :jump_unless_less_int(a, b, target) => if registers.int(base + a) >= b { next_op = target }
      :jump_and_link(link, target) => {
        registers.set_int(base + link, next_op)
        next_op = target
      }
      :jump_back(link) => next_op = Address(registers.int(base + link))
      :host(into, first, number) => {
        call = chain.host_calls[number]
        @host_arguments.clear()
        for i in 0..call.arity { @host_arguments.push(registers.get(base + first + i)) }
        registers.set(base + into, host(actions[call.action], @host_arguments))
      }
      :send(into, object, selector) => return :send(into, object, selector)
      :finish(result) => return :finish(result)
      :raise(value) => fail Problem.raised(registers.get(base + value))
      :no_next_method => fail Problem.no_next_method
    }
  }
}

fn joined(registers: Registers, first: Int, count: Int) -> Value {
  var text = ""
  for at in first..first + count { text.add("{registers.get(at)}") }
  Value.of_text(text)
}
