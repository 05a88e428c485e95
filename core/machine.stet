// Runs chains.

import ./bytecode { Address, Chain, Register }
import ./cache { Cache, ChainId }
import ./definitions { Definitions, Step }
import ./errors { Problem }
import ./layers { Request }
import ./operators
import ./selectors { Selector }
import ./values { Object, Value }

// Why a call failed, and in which method. There's none if the call was refused before it began.
pub data CallError { problem: Problem, method: Step? = none }

CallError is Shown {
  fn text(self) -> Text {
    if @method is some(method) { "{method}: {@problem}" } else { "{@problem}" }
  }
}

// A call that's under way. Its registers begin at `base`.
type Frame { chain: ChainId, next_op: Address, base: Size }

// A call that's waiting for a send to return, and where it wants the result.
type Caller { frame: Frame, into: Register }

// Why a chain stopped.
type Exit = send(Register, Register, Selector) | finish(Register)

// The lists are kept between calls only to save allocating them. Bytecode writes each register
// before it reads it, so what an earlier call left there is never seen.
pub type Machine { max_depth: Size, registers: List<Value> = [], callers: List<Caller> = [] }

pub fn Machine.new(max_depth: Size) -> Machine { Machine { max_depth } }

pub fn Machine.send<Action: Owned + Copy, E>(
  edit self,
  definitions: Definitions<Action>,
  edit cache: Cache<Action>,
  request: Request,
  receiver: Object,
  selector: Selector,
  arguments: [Value],
  host: fn(Action, [Value]) -> Value fails E,
) -> Value fails CallError | E {
  arity = definitions.selectors.arity(selector)
  if arguments.size != arity {
    fail CallError { problem: :wrong_argument_count(arity, arguments.size) }
  }

  layers = cache.layer_set(request)
  first = cache.resolve(definitions, layers, receiver.class, selector) catch problem {
    fail CallError { problem }
  }

  // A call that failed has left its callers here.
  @callers.clear()
  @make_room(cache.chain(first).frame_size)
  @registers[0] = :object(receiver)
  for i, argument in arguments { @registers[i + 1] = argument }

  var frame = Frame { chain: first, next_op: 0, base: 0 }
  {
    loop {
      match run(cache.chain(frame.chain), edit @registers[frame.base..], edit frame.next_op, host) {
        :send(into, object, sent) => {
          base = frame.base + object
          :object(target) = @registers[base] else fail Problem.not_an_object(@registers[base])
          if @callers.size >= @max_depth { fail Problem.too_deep(@max_depth) }
          chain = cache.resolve(definitions, layers, target.class, sent)
          @make_room(base + cache.chain(chain).frame_size)
          @callers.push(Caller { frame, into })
          frame = Frame { chain, next_op: 0, base }
        }
        :finish(register) => {
          result = replace(edit @registers[frame.base + register], :nil)
          caller = @callers.pop() else return result
          frame = caller.frame
          @registers[frame.base + caller.into] = result
        }
      }
    }
  } catch Problem(problem) {
    method = cache.chain(frame.chain).method_at(frame.next_op - 1)
    fail CallError { problem, method: definitions.step(method) }
  }
}

inline fn Machine.make_room(edit self, size: Int) {
  if @registers.size < size { @registers.grow_to(size, :nil) }
}

// Runs a chain until it sends a message or returns.
inline fn run<Action: Owned, E>(
  chain: Chain<Action>,
  edit registers: [Value],
  edit next_op: Address,
  host: fn(Action, [Value]) -> Value fails E,
) -> Exit fails Problem | E {
  ops = chain.ops[..]
  loop {
    op = ops[next_op]
    next_op += 1
    match op {
      :move(into, from) => registers[into] = registers[from]
      :load(into, constant) => registers[into] = chain.constants[constant]
      :binary(operator, into, a, b) =>
        registers[into] = operators.apply(operator, registers[a], registers[b])
      :join(into, first, count) => registers[into] = joined(registers[first..first + count])
      :jump(target) => next_op = target
      :jump_unless(condition, target) => {
        :bool(holds) = registers[condition] else fail Problem.not_a_bool(registers[condition])
        if not holds { next_op = target }
      }
      :jump_and_link(link, target) => {
        registers[link] = :int(next_op)
        next_op = target
      }
      :jump_back(link) => {
        :int(address) = registers[link] else panic("only jump_and_link writes a link register")
        next_op = Address(address)
      }
      :host(into, first, number) => {
        call = chain.host_calls[number]
        registers[into] = host(call.action, registers[first..first + call.arity])
      }
      :send(into, object, selector) => return :send(into, object, selector)
      :finish(result) => return :finish(result)
      :raise(value) => fail Problem.raised(registers[value])
      :no_next_method => fail Problem.no_next_method
    }
  }
}

fn joined(parts: [Value]) -> Value {
  var text = ""
  for part in parts { text.add("{part}") }
  Value.of_text(text)
}
