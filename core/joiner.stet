// Joins the templates of a call's methods into one flat chain of packed instructions.
//
// Each template is copied with its registers moved above those that are in use where it's called,
// and with its jumps aimed at the methods around it. Before and after methods are packed as if they
// called the next method, so every method simply wraps the ones that follow it.

import ./encoding { Address, Placement, instruction_bytes }
import ./packed { Instruction, TooLarge }
import ./templates { TemplateId, Templates }

type Part { template: TemplateId, size: u16, entry: u16, placement: Placement }

// It has the plan of the latest chain, which ends with the last method that can run.
pub type Joiner { parts: List<Part> = [] }
  claim are_apart(@parts)

pub data Plan { entry: Address, size: u16 }

pub fn Joiner.new() -> Joiner { Joiner {} }

// Decides where each method's instructions and registers go.
pub fn Joiner.plan<Action: Owned>(
  edit self,
  templates: Templates,
  chain: [TemplateId],
  actions: [Action],
  max_size: Int,
) -> Plan fails TooLarge {
  // The chain begins at its first method, and has the others in their order.
  claim if succeeds {
    0 < @parts.size <= chain.size
      and result.entry == @parts[0].entry_address()
      and every at, part in @parts { part.template == chain[at] and part.is_from(templates) }
  }

  claim if succeeds { result.size <= max_size }

  // Each method jumps straight to the one after it, which jumps straight back.
  claim if succeeds {
    @parts[0].placement.way_back == 0 and every at in 1..@parts.size {
      @parts[at - 1].placement.next_method == @parts[at].entry_address()
        and @parts[at].follows(@parts[at - 1], templates)
    }
  }

  // A method is only left out if an earlier one never calls the next.
  claim if succeeds and @parts.size < chain.size {
    templates.get(chain[@parts.size - 1]) is some(last) and not last.calls_next
  }

  for id in chain { templates.prefetch(id) }

  // The chain's first instruction is the one that finishes it.
  var size = instruction_bytes, way_back: Address = 0, arguments: u8 = packed.first_argument
  var locals = templates.get(chain[0])?.first_local else fail TooLarge {}
  @parts.clear()
  for done, id in chain {
    invariant @parts.size == done and are_apart(@parts)
    invariant every at, part in @parts { part.template == chain[at] and part.is_from(templates) }
    invariant every at in 1..done { @parts[at].follows(@parts[at - 1], templates) }
    invariant if done == 0 {
      way_back == 0
    } else {
      @parts[0].placement.way_back == 0 and @parts[done - 1].leads_to(size, way_back, templates)
    }

    template = templates.get(id) else fail TooLarge {}
    actions.prefetch(template.first_action)
    if Int(locals) + template.local_count >= packed.frame_limit
        or size + template.size > min(max_size, Address.max_value()) {
      fail TooLarge {}
    }

    placement = Placement { start: Address(size), arguments, locals, way_back }
    @parts.push(Part { template: id, size: template.size, entry: template.entry, placement })
    size += template.size
    if not template.calls_next { break }
    arguments = placement.register(template.next_arguments)
    locals = placement.register(template.next_locals)
    way_back = placement.address(template.resume)
  }

  spec placed = @parts
  var entry: Address = 0
  for left, edit part in reverse @parts {
    invariant every at, each in @parts {
      each == Part {
        ..placed[at],
        placement: Placement { ..placed[at].placement, next_method: each.placement.next_method },
      }
    }

    invariant left == @parts.size or entry == @parts[left].entry_address()
    invariant every at in left + 1..@parts.size {
      @parts[at - 1].placement.next_method == @parts[at].entry_address()
    }

    part.placement.next_method = entry
    entry = part.placement.address(part.entry)
  }

  Plan { entry, size: u16(size) }
}

// Writes the chain that was planned last, and up to a chunk of rubbish after it.
pub simd fn Joiner.write(self, templates: Templates, edit code: [u8]) {
  // Every instruction keeps its kind and its operands, and jumps to where the plan says.
  claim every part in @parts { part.is_written(templates, code) }

  encoding.encode(Instruction { kind: :finish, a: @parts[0].placement.locals }, edit code)
  for part in @parts {
    edit placed = code[part.placement.start..]
    part.placement.copy_template(templates.code(part.template), part.size, edit placed)
  }
}

// Which of the methods an instruction came from, in the chain that was planned last.
pub fn Joiner.method_at(self, address: Int) -> Int {
  @parts.partition_point(part => part.placement.start <= address) - 1
}

spec fn Part.is_from(self, templates: Templates) -> Bool {
  templates.has(@template)
    and templates.get(@template) is some(own)
    and @size == own.size
    and @entry == own.entry
}

spec fn Part.entry_address(self) -> Int { @placement.destination(@entry) }

// It's placed just after its caller, and comes back to where that resumes.
spec fn Part.follows(self, caller: Part, templates: Templates) -> Bool {
  caller.leads_to(@placement.start, @placement.way_back, templates)
}

// It leaves out a template that would resume at the next method, which the packer never makes: that
// takes two calls, and then the method resumes at its first instruction.
spec fn Part.leads_to(self, start: Int, way_back: Int, templates: Templates) -> Bool {
  start == @placement.start + @size
    and templates.has(@template)
    and templates.get(@template) is some(own)
    and (own.resume & packed.next_method != 0 or way_back == @placement.destination(own.resume))
}

spec fn Part.is_written(self, templates: Templates, code: [u8]) -> Bool {
  templates.has(@template) and @placement.start <= code.size and every word in 0..@size / 2 {
    @placement.is_copied(templates.code(@template), code[@placement.start..], word)
  }
}

spec fn are_apart(parts: [Part]) -> Bool {
  every later in 0..parts.size {
    every at in 0..later {
      parts[at].placement.start + parts[at].size <= parts[later].placement.start
    }
  }
}
