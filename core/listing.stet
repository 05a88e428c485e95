// Prints a chain's bytecode for people to read.

import json
import ./bytecode { Chain, Op, Register }
import ./definitions { Definitions }
import ./values { Value }

pub fn text<Action: Owned + Shown>(chain: Chain, definitions: Definitions<Action>) -> Text {
  var out = "", label = 0
  for address, op in chain.ops {
    // A before or an after method may have no instructions, so several can begin here.
    while chain.labels.get(label) is some(next) and next.address == address {
      out.add("{definitions.step(next.method)}\n")
      label += 1
    }

    out.add("{"{address}".pad_start(4)}  {instruction(op, chain, definitions)}\n")
  }

  out
}

fn instruction<Action: Owned + Shown>(
  op: Op,
  chain: Chain,
  definitions: Definitions<Action>,
) -> Text {
  match op {
    :move(into, from) => "r{into} = r{from}"
    :load(into, constant) => "r{into} = {literal(chain.constants[constant])}"
    :arithmetic(operator, into, a, b) => "r{into} = r{a} {operator.symbol} r{b}"
    :load_int(into, number) => "r{into} = {number}"
    :arithmetic_int(operator, into, a, b) => "r{into} = r{a} {operator.symbol} {b}"
    :less(into, a, b) => "r{into} = r{a} < r{b}"
    :equal(into, a, b) => "r{into} = r{a} == r{b}"
    :join(into, first, count) => "r{into} = join({row(first, count)})"
    :jump(target) => "jump {target}"
    :jump_unless(condition, target, _) => "jump {target} unless r{condition}"
    :jump_unless_less(a, b, target, _) => "jump {target} unless r{a} < r{b}"
    :jump_unless_less_int(a, b, target, _) => "jump {target} unless r{a} < {b}"
    :count_next(called) => "r{called} = 1, which is a step unless it was 0"
    :jump_and_link(link, target) => "jump {target}, with the way back in r{link}"
    :jump_back(link) => "jump back by r{link}"
    :send(into, first, selector) => {
      arguments = row(first + 1, definitions.selectors.arity(selector))
      "r{into} = r{first}.{definitions.selectors.names.of(selector)}({arguments})"
    }
    :host(into, first, number) => {
      call = chain.host_calls[number]
      "r{into} = host {definitions.archive.actions[call.action]}({row(first, call.arity)})"
    }
    :finish(result) => "return r{result}"
    :raise(value) => "raise r{value}"
    :no_next_method => "fail, with no next method"
  }
}

fn literal(value: Value) -> Text {
  if value is :text(text) { json.quote(text.value) } else { "{value}" }
}

fn row(first: Register, count: u32) -> Text {
  List.filled_by(count, i => "r{first + i}").join(", ")
}
