// Joins the templates of a call's methods into one flat chain of packed instructions.
//
// Each template is copied with its registers moved above those that are in use where it's called,
// and with its jumps aimed at the methods around it.

import hint
import ./definitions { Definitions }
import ./methods { MethodId, Role }
import ./packed { Instruction, Template, TooLarge }
import ./packer { Pool, Setting }

// A position in the chain's own instructions.
type Address = u16

// Longer chains are planned by the plain linker, which doesn't recurse.
const method_limit = 250

type Packing = not_yet | too_large | done(Template)

// The registers of a method's first argument and first local, and where it goes when it's done.
type Caller { arguments: u8, locals: Int, way_back: Address }

type Placement {
  method: MethodId,
  template: Template,
  caller: Caller,
  start: Address,
  next_method: Address = 0,
}

// The methods that can run, in the order that a call reaches them, and where each role's end.
type Outline { methods: [MethodId], arounds_end: Int, befores_end: Int, primaries_end: Int }

pub type Joiner {
  pub readonly pool: Pool = Pool {},
  // These two are listed by method. A method has one template for when it has no next method, and
  // one for when it has. Each is made when it's first needed.
  roles: List<Role> = [],
  packings: List<[Packing; 2]> = [],
  // The plan of the latest chain.
  placements: List<Placement> = [],
  size: Int = 0,
}

pub fn Joiner.new() -> Joiner { Joiner {} }

// Appends the chain to `code`, and returns the address that it's entered at.
pub fn Joiner.join<Action: Owned>(
  edit self,
  definitions: Definitions<Action>,
  methods: [MethodId],
  edit code: List<Instruction>,
) -> Address fails TooLarge {
  entry = @plan(definitions, methods)
  code.push(Instruction(:finish, packed.zero_register, u8(first_local(definitions, methods))))
  for placement in @placements {
    template = placement.template
    for instruction in @pool.instructions[template.start..][..template.size] {
      code.push(Instruction {
        ..instruction,
        registers: placement.registers(instruction.registers.load_le32(0)).le_bytes(),
        next: placement.address(instruction.next),
      })
    }
  }

  entry
}

// The method that an instruction of a packed chain came from.
pub fn Joiner.method_at<Action: Owned>(
  edit self,
  definitions: Definitions<Action>,
  methods: [MethodId],
  address: Int,
) -> MethodId {
  _ = @plan(definitions, methods) catch _ { panic("the chain was packed before") }
  @placements[@placements.partition_point(placement => placement.start <= address) - 1].method
}

// The chain's first instruction is the one that finishes it.
fn Joiner.plan<Action: Owned>(
  edit self,
  definitions: Definitions<Action>,
  methods: [MethodId],
) -> Address fails TooLarge {
  if methods.size > method_limit { fail TooLarge {} }
  for id in @roles.size..definitions.methods.count() {
    @roles.push(definitions.methods.method(MethodId(id)).role)
    @packings.push([:not_yet, :not_yet])
  }

  var outline = Outline { methods, arounds_end: 0, befores_end: 0, primaries_end: 0 }
  for id in methods {
    outline.arounds_end += Int(Int(@roles[id]) <= Int(Role.around))
    outline.befores_end += Int(Int(@roles[id]) <= Int(Role.before))
    outline.primaries_end += Int(Int(@roles[id]) <= Int(Role.primary))
  }

  @placements.clear()
  @size = 1
  locals = first_local(definitions, methods)
  @nest(definitions, outline, 0, Caller { arguments: packed.first_argument, locals, way_back: 0 })
}

fn first_local<Action: Owned>(definitions: Definitions<Action>, methods: [MethodId]) -> Int {
  packed.first_argument + Int(definitions.arity(methods[0]))
}

// allow(may-not-terminate): Each level places another method.
// Places the methods from `at` on, and returns the address that they're entered at.
fn Joiner.nest<Action: Owned>(
  edit self,
  definitions: Definitions<Action>,
  outline: Outline,
  at: Int,
  caller: Caller,
) -> Address fails TooLarge {
  if at != outline.arounds_end { return @place(definitions, outline, at, caller) }

  // Each of these leads to the one after it, so they're placed from the last to the first.
  var entry = caller.way_back
  for after in reverse outline.primaries_end..outline.methods.size {
    above_result = Caller { ..caller, locals: caller.locals + 1, way_back: entry }
    entry = @place(definitions, outline, after, above_result)
  }

  for earlier in reverse at..outline.befores_end + 1 {
    entry = @place(definitions, outline, earlier, Caller { ..caller, way_back: entry })
  }

  entry
}

// Places one method, and the ones that it calls.
fn Joiner.place<Action: Owned>(
  edit self,
  definitions: Definitions<Action>,
  outline: Outline,
  at: Int,
  caller: Caller,
) -> Address fails TooLarge {
  method = outline.methods[at]
  has_next =
    (at < outline.arounds_end) | ((outline.befores_end <= at) & (at + 1 < outline.primaries_end))
  template = @template(definitions, method, has_next)
  if caller.locals + template.local_count > packed.frame_limit { fail TooLarge {} }

  number = @placements.size
  placement = Placement { method, template, caller, start: Address(@size) }
  @placements.push(placement)
  @size += template.size
  if template.calls_next {
    @placements[number].next_method = @nest(definitions, outline, at + 1, Caller {
      arguments: u8(placement.registers(template.next_arguments)),
      locals: placement.registers(template.next_locals),
      way_back: placement.address(template.resume),
    })
  }

  @placements[number].address(template.entry)
}

inline fn Joiner.template<Action: Owned>(
  edit self,
  definitions: Definitions<Action>,
  method: MethodId,
  has_next: Bool,
) -> Template fails TooLarge {
  if @packings[method][Int(has_next)] is :not_yet { @pack(definitions, method, has_next) }
  if @packings[method][Int(has_next)] is :done(template) { template } else { fail TooLarge {} }
}

fn Joiner.pack<Action: Owned>(
  edit self,
  definitions: Definitions<Action>,
  id: MethodId,
  has_next: Bool,
) {
  hint.no_inline()
  body = definitions.methods.body(definitions.methods.method(id))
  setting = Setting {
    arity: definitions.arity(id),
    next_sites: body.next_sites,
    has_next,
    has_result: @roles[id] is :around | :primary,
  }

  @packings[id][Int(has_next)] = (Packing.done(
    @pool.pack(definitions.archive.tree(body.start), setting)
  )) catch _ {
    :too_large
  }
}

// Turns up to four of the template's registers, a byte each, into the chain's.
inline fn Placement.registers(self, registers: u32) -> u32 {
  arguments = (registers / packed.argument_flag) & 0x0101_0101
  locals = (registers / packed.local_flag) & 0x0101_0101
  (registers & 0x3f3f_3f3f) + arguments * @caller.arguments + locals * u8(@caller.locals)
}

// Turns the target of one of the template's jumps into an address.
inline fn Placement.address(self, target: u16) -> Address {
  [@start, @next_method, @caller.way_back][target >> 8] + (target & 0xff)
}
