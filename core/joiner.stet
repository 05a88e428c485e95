// Joins the templates of a call's methods into one flat chain of packed instructions.
//
// Each template is copied with its registers moved above those that are in use where it's called,
// and with its jumps aimed at the methods around it. Before and after methods are packed as if they
// called the next method, so every method simply wraps the ones that follow it.

import hint
import ./definitions { Definitions }
import ./methods { MethodId }
import ./packed { Instruction, Template, TooLarge }
import ./packer { Pool, Setting }

// A position in the chain's own instructions.
type Address = u16

type Packing = not_yet | too_large | done(Template)

type Placement {
  template: Template,
  start: Address,
  // The registers of its first argument and its first local.
  arguments: u8,
  locals: u8,
  way_back: Address,
  next_method: Address = 0,
}

pub type Joiner {
  pub readonly pool: Pool = Pool {},
  // A method has one template for when it's the last of a chain, and one for when it isn't. Each is
  // made when it's first needed.
  packings: List<[Packing; 2]> = [],
  // The plan of the latest chain, which ends with the last method that can run.
  placements: List<Placement> = [],
}

pub data Plan { entry: Address, size: u16 }

pub fn Joiner.new() -> Joiner { Joiner {} }

// Decides where each method's instructions and registers go.
pub fn Joiner.plan<Action: Owned>(
  edit self,
  definitions: Definitions<Action>,
  methods: [MethodId],
  max_size: Int,
) -> Plan fails TooLarge {
  @packings.grow_to(definitions.methods.count(), [:not_yet, :not_yet])
  for method in methods { @packings.prefetch(method) }

  // The chain's first instruction is the one that finishes it.
  var size = 1, way_back: Address = 0, arguments: u8 = packed.first_argument
  var locals = @template(definitions, methods[0], methods.size > 1).first_local
  @placements.clear()
  for at, method in methods {
    template = @template(definitions, method, has_next: at + 1 < methods.size)
    for line in 0..4 { @pool.instructions.prefetch(template.start + line * 4) }
    if Int(locals) + template.local_count >= packed.frame_limit
        or size + template.size > min(max_size, Address.max_value()) {
      fail TooLarge {}
    }

    placement = Placement { template, start: Address(size), arguments, locals, way_back }
    @placements.push(placement)
    size += template.size
    if not template.calls_next { break }
    arguments = u8(placement.registers(template.next_arguments))
    locals = u8(placement.registers(template.next_locals))
    way_back = address(placement.targets(), template.resume)
  }

  var entry: Address = 0
  for edit placement in reverse @placements {
    placement.next_method = entry
    entry = address(placement.targets(), placement.template.entry)
  }

  Plan { entry, size: u16(size) }
}

// Writes the chain that was planned last.
pub fn Joiner.write(self, edit code: [Instruction]) {
  code[0] = Instruction(:finish, packed.zero_register, @placements[0].locals)
  for placement in @placements {
    template = @pool.instructions[placement.template.start..][..placement.template.size]
    placement.write(template, edit code[placement.start..][..template.size])
  }
}

// Which of the methods an instruction came from, in the chain that was planned last.
pub fn Joiner.method_at(self, address: Int) -> Int {
  @placements.partition_point(placement => placement.start <= address) - 1
}

inline fn Joiner.template<Action: Owned>(
  edit self,
  definitions: Definitions<Action>,
  method: MethodId,
  has_next: Bool,
) -> Template fails TooLarge {
  if @packings[method][Int(has_next)] is :not_yet { @pack(definitions, method, has_next) }
  if @packings[method][Int(has_next)] is :done(template) { template } else { fail TooLarge {} }
}

fn Joiner.pack<Action: Owned>(
  edit self,
  definitions: Definitions<Action>,
  id: MethodId,
  has_next: Bool,
) {
  hint.no_inline()
  method = definitions.methods.method(id)
  body = definitions.methods.body(method)
  arity = definitions.selectors.arity(method.selector)
  setting = Setting { role: method.role, arity, next_sites: body.next_sites, has_next }
  tree = definitions.archive.tree(body.start)
  @packings[id][Int(has_next)] = Packing.done(@pool.pack(tree, setting)) catch _ { :too_large }
}

inline fn Placement.write(self, template: [Instruction], edit placed: [Instruction]) {
  require placed.size == template.size

  targets = @targets()
  for i, instruction in template {
    edit copied = placed[i]
    copied = instruction
    copied.registers = @registers(instruction.registers.load_le32(0)).le_bytes()
    copied.next = address(targets, instruction.next)
  }
}

// Turns up to four of the template's registers, a byte each, into the chain's.
inline fn Placement.registers(self, registers: u32) -> u32 {
  arguments = (registers / packed.argument_flag) & 0x0101_0101
  locals = (registers / packed.local_flag) & 0x0101_0101
  (registers & 0x3f3f_3f3f) + arguments * @arguments + locals * @locals
}

// Where the template's own jumps count from, and where `next_method` and `way_back` lead.
inline fn Placement.targets(self) -> [Address; 3] { [@start, @next_method, @way_back] }

inline fn address(targets: [Address; 3], target: u16) -> Address {
  targets[target >> 8] + (target & 0xff)
}
