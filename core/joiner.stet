// Joins the templates of a call's methods into one flat chain of packed instructions.
//
// Each template is copied with its registers moved above those that are in use where it's called,
// and with its jumps aimed at the methods around it. Before and after methods are packed as if they
// called the next method, so every method simply wraps the ones that follow it.

import hint
import ./definitions { Definitions }
import ./encoding { Address, Placement, instruction_bytes }
import ./methods { MethodId }
import ./packed { Instruction, Template, TooLarge }
import ./packer { Pool, Setting }

type Packing = not_yet | too_large | done(Template)

type Part { template: Template, placement: Placement }

pub type Joiner {
  pub readonly pool: Pool = Pool {},
  // A method has one template for when it's the last of a chain, and one for when it isn't. Each is
  // made when it's first needed.
  packings: List<[Packing; 2]> = [],
  // The plan of the latest chain, which ends with the last method that can run.
  parts: List<Part> = [],
}

pub data Plan { entry: Address, size: u16 }

pub fn Joiner.new() -> Joiner { Joiner {} }

// Decides where each method's instructions and registers go.
pub fn Joiner.plan<Action: Owned>(
  edit self,
  definitions: Definitions<Action>,
  methods: [MethodId],
  max_size: Int,
) -> Plan fails TooLarge {
  @packings.grow_to(definitions.methods.count(), [:not_yet, :not_yet])
  for method in methods { @packings.prefetch(method) }

  // The chain's first instruction is the one that finishes it.
  var size = instruction_bytes, way_back: Address = 0, arguments: u8 = packed.first_argument
  var locals = @template(definitions, methods[0], methods.size > 1).first_local
  @parts.clear()
  for at, method in methods {
    template = @template(definitions, method, has_next: at + 1 < methods.size)
    for line in 0..4 { @pool.code.prefetch(template.start + line * 64) }
    if Int(locals) + template.local_count >= packed.frame_limit
        or size + template.size > min(max_size, Address.max_value()) {
      fail TooLarge {}
    }

    placement = Placement { start: Address(size), arguments, locals, way_back }
    @parts.push(Part { template, placement })
    size += template.size
    if not template.calls_next { break }
    arguments = placement.register(template.next_arguments)
    locals = placement.register(template.next_locals)
    way_back = placement.address(template.resume)
  }

  var entry: Address = 0
  for edit part in reverse @parts {
    part.placement.next_method = entry
    entry = part.placement.address(part.template.entry)
  }

  Plan { entry, size: u16(size) }
}

// Writes the chain that was planned last, and up to a chunk of rubbish after it.
pub simd fn Joiner.write(self, edit code: [u8]) {
  encoding.encode(Instruction { kind: :finish, a: @parts[0].placement.locals }, edit code)
  for part in @parts {
    Part { template, placement } = part
    placement.copy_template(
      @pool.code[template.start..],
      template.size,
      edit code[placement.start..],
    )
  }
}

// Which of the methods an instruction came from, in the chain that was planned last.
pub fn Joiner.method_at(self, address: Int) -> Int {
  @parts.partition_point(part => part.placement.start <= address) - 1
}

inline fn Joiner.template<Action: Owned>(
  edit self,
  definitions: Definitions<Action>,
  method: MethodId,
  has_next: Bool,
) -> Template fails TooLarge {
  if @packings[method][Int(has_next)] is :not_yet { @pack(definitions, method, has_next) }
  if @packings[method][Int(has_next)] is :done(template) { template } else { fail TooLarge {} }
}

fn Joiner.pack<Action: Owned>(
  edit self,
  definitions: Definitions<Action>,
  id: MethodId,
  has_next: Bool,
) {
  hint.no_inline()
  method = definitions.methods.method(id)
  body = definitions.methods.body(method)
  arity = definitions.selectors.arity(method.selector)
  setting = Setting { role: method.role, arity, next_sites: body.next_sites, has_next }
  tree = definitions.archive.tree(body.start)
  @packings[id][Int(has_next)] = Packing.done(@pool.pack(tree, setting)) catch _ { :too_large }
}
