// Joins the templates of a call's methods into one flat chain of packed instructions.
//
// Each template is copied with its registers moved above those that are in use where it's called,
// and with its jumps aimed at the methods around it. Before and after methods are packed as if they
// called the next method, so every method simply wraps the ones that follow it.

import ./encoding { Address, Placement, instruction_bytes }
import ./packed { Instruction, TooLarge }
import ./templates { TemplateId, Templates }

type Part { template: TemplateId, size: u16, entry: u16, placement: Placement }

// It has the plan of the latest chain, which ends with the last method that can run.
pub type Joiner { parts: List<Part> = [] }

pub data Plan { entry: Address, size: u16 }

pub fn Joiner.new() -> Joiner { Joiner {} }

// Decides where each method's instructions and registers go.
pub fn Joiner.plan<Action: Owned>(
  edit self,
  templates: Templates,
  chain: [TemplateId],
  actions: [Action],
  max_size: Int,
) -> Plan fails TooLarge {
  for id in chain { templates.prefetch(id) }

  // The chain's first instruction is the one that finishes it.
  var size = instruction_bytes, way_back: Address = 0, arguments: u8 = packed.first_argument
  var locals = templates.get(chain[0])?.first_local else fail TooLarge {}
  @parts.clear()
  for id in chain {
    template = templates.get(id) else fail TooLarge {}
    actions.prefetch(template.first_action)
    if Int(locals) + template.local_count >= packed.frame_limit
        or size + template.size > min(max_size, Address.max_value()) {
      fail TooLarge {}
    }

    placement = Placement { start: Address(size), arguments, locals, way_back }
    @parts.push(Part { template: id, size: template.size, entry: template.entry, placement })
    size += template.size
    if not template.calls_next { break }
    arguments = placement.register(template.next_arguments)
    locals = placement.register(template.next_locals)
    way_back = placement.address(template.resume)
  }

  var entry: Address = 0
  for edit part in reverse @parts {
    part.placement.next_method = entry
    entry = part.placement.address(part.entry)
  }

  Plan { entry, size: u16(size) }
}

// Writes the chain that was planned last, and up to a chunk of rubbish after it.
pub simd fn Joiner.write(self, templates: Templates, edit code: [u8]) {
  encoding.encode(Instruction { kind: :finish, a: @parts[0].placement.locals }, edit code)
  for part in @parts {
    edit placed = code[part.placement.start..]
    part.placement.copy_template(templates.code(part.template), part.size, edit placed)
  }
}

// Which of the methods an instruction came from, in the chain that was planned last.
pub fn Joiner.method_at(self, address: Int) -> Int {
  @parts.partition_point(part => part.placement.start <= address) - 1
}
