// Joins the templates of a call's methods into one flat chain of packed instructions.
//
// Each template is copied with its registers moved above those that are in use where it's called,
// and with its jumps aimed at the methods around it.

import hint
import ./definitions { Definitions }
import ./methods { MethodId, Role }
import ./packed { Instruction, Template, TooLarge }
import ./packer { Pool, Setting }

// A position in the chain's own instructions.
type Address = u16

// Longer chains are planned by the plain linker, which doesn't recurse.
const method_limit = 250

// The first local follows the arguments, and is none if they're too many to pack.
type Signature { role: Role, first_local: u8? }

type Packing = not_yet | too_large | done(Template)

// The registers of a method's first argument and first local, and where it goes when it's done.
type Caller { arguments: u8, locals: u8, way_back: Address }

type Placement {
  method: MethodId,
  template: Template,
  caller: Caller,
  start: Address,
  next_method: Address = 0,
}

// The methods that can run, in the order that a call reaches them, and where each role's end.
type Outline { methods: [MethodId], arounds_end: Int, befores_end: Int, primaries_end: Int }

pub type Joiner {
  pub readonly pool: Pool = Pool {},
  // These two are listed by method. A method has one template for when it has no next method, and
  // one for when it has. Each is made when it's first needed.
  signatures: List<Signature> = [],
  packings: List<[Packing; 2]> = [],
  // The plan of the latest chain.
  placements: List<Placement> = [],
  size: Int = 0,
  result: u8 = 0,
}

pub data Plan { entry: Address, size: u16 }

pub fn Joiner.new() -> Joiner { Joiner {} }

// Writes the chain that was planned last. Its first instruction is the one that finishes it.
pub fn Joiner.write(self, edit code: [Instruction]) {
  code[0] = Instruction(:finish, packed.zero_register, @result)
  for placement in @placements {
    template = @pool.instructions[placement.template.start..][..placement.template.size]
    placement.write(template, edit code[placement.start..][..template.size])
  }
}

// The method that an instruction came from, in the chain that was planned last.
pub fn Joiner.method_at(self, address: Int) -> MethodId {
  @placements[@placements.partition_point(placement => placement.start <= address) - 1].method
}

// Decides where each method's instructions and registers go.
pub fn Joiner.plan<Action: Owned>(
  edit self,
  definitions: Definitions<Action>,
  methods: [MethodId],
  max_size: Int,
) -> Plan fails TooLarge {
  if methods.size > method_limit { fail TooLarge {} }
  for id in @signatures.size..definitions.methods.count() {
    method = definitions.methods.method(MethodId(id))
    arity = Int(definitions.selectors.arity(method.selector))
    first_local = if arity <= packed.template_register_limit {
      some(u8(packed.first_argument + arity))
    } else {
      none
    }

    @signatures.push(Signature { role: method.role, first_local })
    @packings.push([:not_yet, :not_yet])
  }

  var outline = Outline { methods, arounds_end: 0, befores_end: 0, primaries_end: 0 }
  for id in methods {
    @packings.prefetch(id)
    role = Int(@signatures[id].role)
    outline.arounds_end += Int(role <= Int(Role.around))
    outline.befores_end += Int(role <= Int(Role.before))
    outline.primaries_end += Int(role <= Int(Role.primary))
  }

  @placements.clear()
  @size = 1
  locals = @signatures[methods[0]].first_local else fail TooLarge {}
  entry =
    @nest(definitions, outline, 0, Caller { arguments: packed.first_argument, locals, way_back: 0 })
  if @size > max_size { fail TooLarge {} }
  @result = locals
  Plan { entry, size: u16(@size) }
}

// allow(may-not-terminate): Each level places another method.
// Places the methods from `at` on, and returns the address that they're entered at.
fn Joiner.nest<Action: Owned>(
  edit self,
  definitions: Definitions<Action>,
  outline: Outline,
  at: Int,
  caller: Caller,
) -> Address fails TooLarge {
  if at != outline.arounds_end { return @place(definitions, outline, at, caller) }

  // Each of these leads to the one after it, so they're placed from the last to the first.
  var entry = caller.way_back
  for after in reverse outline.primaries_end..outline.methods.size {
    above_result = Caller { ..caller, locals: caller.locals + 1, way_back: entry }
    entry = @place(definitions, outline, after, above_result)
  }

  for earlier in reverse at..outline.befores_end + 1 {
    entry = @place(definitions, outline, earlier, Caller { ..caller, way_back: entry })
  }

  entry
}

// Places one method, and the ones that it calls.
fn Joiner.place<Action: Owned>(
  edit self,
  definitions: Definitions<Action>,
  outline: Outline,
  at: Int,
  caller: Caller,
) -> Address fails TooLarge {
  method = outline.methods[at]
  has_next =
    (at < outline.arounds_end) | ((outline.befores_end <= at) & (at + 1 < outline.primaries_end))
  template = @template(definitions, method, has_next)
  for line in 0..4 { @pool.instructions.prefetch(template.start + line * 4) }
  if Int(caller.locals) + template.local_count >= packed.frame_limit - 1 { fail TooLarge {} }

  number = @placements.size
  placement = Placement { method, template, caller, start: Address(@size) }
  @placements.push(placement)
  @size += template.size
  if template.calls_next {
    @placements[number].next_method = @nest(definitions, outline, at + 1, Caller {
      arguments: u8(placement.registers(template.next_arguments)),
      locals: u8(placement.registers(template.next_locals)),
      way_back: address(placement.targets(), template.resume),
    })
  }

  address(@placements[number].targets(), template.entry)
}

inline fn Joiner.template<Action: Owned>(
  edit self,
  definitions: Definitions<Action>,
  method: MethodId,
  has_next: Bool,
) -> Template fails TooLarge {
  if @packings[method][Int(has_next)] is :not_yet { @pack(definitions, method, has_next) }
  if @packings[method][Int(has_next)] is :done(template) { template } else { fail TooLarge {} }
}

fn Joiner.pack<Action: Owned>(
  edit self,
  definitions: Definitions<Action>,
  id: MethodId,
  has_next: Bool,
) {
  hint.no_inline()
  method = definitions.methods.method(id)
  body = definitions.methods.body(method)
  setting = Setting {
    arity: definitions.selectors.arity(method.selector),
    next_sites: body.next_sites,
    has_next,
    has_result: method.role is :around | :primary,
  }

  @packings[id][Int(has_next)] = (Packing.done(
    @pool.pack(definitions.archive.tree(body.start), setting)
  )) catch _ {
    :too_large
  }
}

inline fn Placement.write(self, template: [Instruction], edit placed: [Instruction]) {
  require placed.size == template.size

  targets = @targets()
  for i, instruction in template {
    edit copied = placed[i]
    copied = instruction
    copied.registers = @registers(instruction.registers.load_le32(0)).le_bytes()
    copied.next = address(targets, instruction.next)
  }
}

// Turns up to four of the template's registers, a byte each, into the chain's.
inline fn Placement.registers(self, registers: u32) -> u32 {
  arguments = (registers / packed.argument_flag) & 0x0101_0101
  locals = (registers / packed.local_flag) & 0x0101_0101
  (registers & 0x3f3f_3f3f) + arguments * @caller.arguments + locals * @caller.locals
}

// Where the template's own jumps count from, and where `next_method` and `way_back` lead.
inline fn Placement.targets(self) -> [Address; 3] { [@start, @next_method, @caller.way_back] }

inline fn address(targets: [Address; 3], target: u16) -> Address {
  targets[target >> 8] + (target & 0xff)
}
