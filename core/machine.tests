// What a call leaves in the machine.

import ../tests/forms { plain_and_packed }
import ./bodies { Expr }
import ./methods { Method }

type Ending = returns | raises | host_fails

data HostFailed {}

const roomy = Limits {
  max_depth: 1_000_000,
  max_registers: 1_000_000,
  max_steps: 1_000_000,
  max_text_bytes: 0,
}

// Makes a call that passes a text down through this many sends, and then to the host.
fn machine_after(depth: Int, ending: Ending, code_bytes: Size) -> Machine {
  var definitions = Definitions<Text>.new(), cache = Cache.new(code_bytes)
  class = definitions.add_class("Order", [], is_mixin: false)
  selector = definitions.add_selector("descend", 2)
  handle = definitions.selectors.names.handle(selector)

  answer = Expr<Text>.host("print", [:argument(1)])
  body = Expr<Text>.when(
    :less(:int(0), :argument(0)),
    :send(:receiver, handle, [:subtract(:argument(0), :int(1)), :argument(1)]),
    if ending is :raises { :raise(answer) } else { answer },
  )
  definitions.add_method(Method { class, selector, role: :primary, layer: none }, body)

  var machine = Machine.new(roomy), printed = ""
  object = Object { class: definitions.classes.names.handle(class), id: 1 }
  arguments = [Value.int(depth), Value.of_text("a long invoice")]
  _ = machine.send(definitions, edit cache, Request(), object, handle, arguments, (_, given) => {
    printed = "{given[0]}"
    if ending is :host_fails { fail HostFailed {} }
    given[0]
  }) catch _ {
    expect ending is not :returns
  }

  expect printed == "a long invoice"
  machine
}

test "a call's texts are freed however it ends" {
  machine = machine_after(each(0, 3), each(Ending.all), code_bytes: plain_and_packed())
  expect machine.registers.texts.all(text => text is none) and machine.host_arguments.is_empty()
}

test "a deep call's registers are freed however it ends" {
  machine = machine_after(100_000, each(Ending.all), code_bytes: plain_and_packed())
  expect machine.registers.slots.size < 100_000
}
