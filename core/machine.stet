// Runs chains.

part runner

import ./bytecode { Address, Chain, Register }
import ./cache { Cache }
import ./chains { ChainId, Chains, Linked }
import ./classes { Class, Classes }
import ./definitions { Definitions, Step }
import ./divisors { Divisors }
import ./encoding { Encoded, instruction_bytes }
import ./errors { Problem }
import ./layers { ActiveLayers, Request }
import ./limits { Budget, Limits }
import ./names
import ./operators { apply }
import ./packed
import ./packer { Pool }
import ./registers { Registers, Slot, WrongKind }
import ./selectors { Selector, SelectorHandle }
import ./values { Object, Value }

// Why a call failed, and in which method. There's none if the call was refused before it began.
pub data CallError { problem: Problem, method: Step? = none }

CallError is Shown {
  fn text(self) -> Text {
    if @method is some(method) { "{method}: {@problem}" } else { "{@problem}" }
  }
}

// A call that's waiting for a send to return, and the register that it wants the result in.
type Caller { chain: Linked, base: Size, resume: Address, into: Register }

// Why a chain stopped. A send has its result's register, its frame's, and where to resume.
type Exit = send(Register, Register, Selector, Address) | finish(Register)

// The lists are kept between calls only to save allocating them. Bytecode writes each register
// before it reads it, so a number or an object that an earlier call left there is never seen.
pub type Machine {
  limits: Limits,
  registers: Registers = Registers.new(),
  callers: List<Caller> = [],
  host_arguments: List<Value> = [],
}

// This many take about 2 MB. A call that needs more has to allocate them again.
const kept_registers = 1 << 16

pub fn Machine.new(limits: Limits) -> Machine { Machine { limits } }

// It has no call's texts or callers, and little room to spare.
pub spec fn Machine.is_idle(self) -> Bool {
  @registers.slots.size <= kept_registers
    and (every text in @registers.texts { text is none })
    and @callers.is_empty()
    and @host_arguments.is_empty()
}

pub fn Machine.send<Action: Owned + Copy, E>(
  edit self,
  definitions: Definitions<Action>,
  edit cache: Cache,
  request: Request,
  receiver: Object,
  handle: SelectorHandle,
  arguments: [Value],
  host: fn(Action, [Value]) -> Value fails E,
) -> Value fails CallError | E {
  proved require cache.is_current(definitions) and @is_idle()
  claim cache.is_current(definitions)
  claim if succeeds { definitions.has_handles(request, receiver.class, handle) }
  claim @is_idle()

  // The call takes the lists, so they're freed unless it gives them back.
  var busy = replace(edit self, Machine.new(@limits))
  answer = busy.run(
    definitions,
    edit cache,
    request,
    receiver,
    handle,
    arguments,
    host,
  ) catch error {
    for caller in reverse busy.callers { cache.chains.end_wait(caller.chain) }
    fail error
  }

  if busy.registers.slots.size <= kept_registers {
    busy.registers.texts.clear()
    busy.host_arguments.clear()
    self = busy
  }

  answer
}

fn Machine.run<Action: Owned + Copy, E>(
  edit self,
  definitions: Definitions<Action>,
  edit cache: Cache,
  request: Request,
  receiver: Object,
  handle: SelectorHandle,
  arguments: [Value],
  host: fn(Action, [Value]) -> Value fails E,
) -> Value fails CallError | E {
  proved require cache.is_current(definitions) and @callers.is_empty()
  claim cache.is_current(definitions)
  claim if succeeds { definitions.has_handles(request, receiver.class, handle) }
  claim if succeeds { @callers.is_empty() }

  // Each call but the host's own is a step.
  claim Machine.enter.calls.size <= @limits.max_steps + 1

  // No chain ever starts or resumes if it has another client's method, whatever earlier calls left.
  claim before Chains.packed(chains, linked) { is_allowed(chains, linked.id, definitions, request) }
  claim before Chains.plain(chains, linked) { is_allowed(chains, linked.id, definitions, request) }

  known = definitions.classes
  class = known.names.own(receiver.class) else fail CallError { problem: :foreign(:class) }
  selector = definitions.selectors.names.own(handle)
    else fail CallError { problem: :foreign(:selector) }
  arity = definitions.selectors.arity(selector)
  if arguments.size != arity {
    fail CallError { problem: :wrong_argument_count(arity, arguments.size) }
  }

  layers = cache.layer_set(definitions, request) else fail CallError { problem: :foreign(:layer) }
  first = cache.resolve(definitions, layers, class, selector) catch problem {
    fail CallError { problem }
  }

  @registers.make_room(packed.first_argument + arguments.size)
  @registers.set_object(packed.receiver_register, class, receiver.id)
  for i, argument in arguments { @registers.set(packed.first_argument + i, argument, known) }

  var chain = @enter(definitions, edit cache, first, 0, proof_only((request, class, selector)))
  var base: Size = 0, address: Address = chain.entry, budget = Budget(@limits)
  actions = definitions.archive.actions[..]
  Limits { max_depth, max_registers, .. } = @limits
  {
    loop {
      invariant budget.limits == old @limits and Machine.enter.calls.size <= budget.steps + 1
      invariant cache.is_current(definitions)
      invariant cache.has_set(layers) and cache.active(layers).are_those_of(request)
      invariant is_allowed(cache.chains, chain.id, definitions, request)
      invariant every caller in @callers {
        is_allowed(cache.chains, caller.chain.id, definitions, request)
      }

      exit = {
        if chain.is_packed() {
          code = cache.chains.packed(chain)
          @run_packed(
            code,
            cache.chains.templates.pool,
            actions,
            known,
            base,
            edit address,
            edit budget,
            host,
          )
        } else {
          @run_plain(cache.chains.plain(chain), definitions, base, edit address, edit budget, host)
        }
      } catch WrongKind(wrong) {
        fail @registers.problem(wrong, known)
      }

      match exit {
        :send(into, frame, sent, resume) => {
          budget.take_steps(1)
          target = @registers.class(base + frame + packed.receiver_register, known)
          if @callers.size >= max_depth { fail Problem.too_deep(max_depth) }
          if base + frame > max_registers { fail Problem.too_many_registers(max_registers) }
          callee = cache.resolve(definitions, layers, target, sent)
          @callers.push(Caller { chain, resume, base, into })
          cache.chains.begin_wait(chain)
          base += frame
          chain = @enter(definitions, edit cache, callee, base, proof_only((request, target, sent)))
          address = chain.entry
        }
        :finish(result) => {
          caller = @callers.pop() else return @registers.get(result, known)
          @registers.move(caller.base + caller.into, base + result)
          (chain, address, base) = (caller.chain, caller.resume, caller.base)
          cache.chains.end_wait(chain)
          if chain.is_packed() and not cache.chains.still_has(chain) {
            chain = cache.chains.linked(definitions, chain.id)
          }
        }
      }
    }
  } catch Problem(problem) {
    method = cache.chains.method_at(definitions, chain, address)
    fail CallError { problem, method: definitions.step(method) }
  }
}

// Each of the chain's methods is in the base product or in one of the request's layers.
spec fn is_allowed<Action: Owned>(
  chains: Chains,
  chain: ChainId,
  definitions: Definitions<Action>,
  request: Request,
) -> Bool {
  chains.members.get(chain) is some(ids) and every id in ids {
    definitions.index.methods.get(id) is some(method)
      and if method.layer is some(layer) {
        any handle in request.layers { handle.number == layer.number }
      } else {
        true
      }
  }
}

// Sets up a chain's frame, which has its receiver and arguments.
inline fn Machine.enter<Action: Owned>(
  edit self,
  definitions: Definitions<Action>,
  edit cache: Cache,
  chain: ChainId,
  base: Size,
  call: ProofOnly<(Request, Class, Selector)>,
) -> Linked {
  // Each call, the host's or a method's, enters the chain that it has under the request's layers.
  proved require any active: ActiveLayers {
    active.are_those_of(call.0) and cache.is_chain_for(chain, definitions, active, call.1, call.2)
  }

  // The calls that wait for it are within both limits.
  proved require @callers.size <= @limits.max_depth and base <= @limits.max_registers

  claim is_allowed(cache.chains, result.id, definitions, call.0)

  linked = cache.chains.linked(definitions, chain)
  if linked.is_packed() {
    @registers.make_room(base + packed.frame_limit)
    @registers.set_int(base + packed.zero_register, 0)
  } else {
    @registers.make_room(base + in_frame(cache.chains.plain(linked).frame_size))
  }

  linked
}
