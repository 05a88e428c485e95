// Keeps the methods' templates. Each is made when it's first needed, and never changes.

import ./definitions { Definitions }
import ./encoding { chunk_bytes, instruction_bytes }
import ./methods { MethodId }
import ./packed { Template }
import ./packer { Pool, Setting }

// Where a template's bytes begin. It's a header and then the instructions, so that one fetch from
// memory gets both.
pub type TemplateId = u32

const method_at = 0
const first_action_at = 4
const size_at = 8
const entry_at = 10
const resume_at = 12
const local_count_at = 14
const first_local_at = 15
const next_arguments_at = 16
const next_locals_at = 17
const calls_next_at = 18
const is_too_large_at = 19
const header_bytes = 20

pub type Templates {
  // A method has one template for when it's the last of a chain, and one for when it isn't. These
  // are listed by method, and are 0 until they're made, so the first byte isn't used.
  ids: List<[TemplateId; 2]> = [],
  // It ends with a chunk to spare, so that the last template can be copied in whole chunks.
  bytes: List<u8> = List.filled(1 + chunk_bytes, 0),
  pub readonly pool: Pool = Pool {},
}
  // A template's header names its own method, so no two methods share a template.
  claim @bytes.size > chunk_bytes
  claim every method, pair in @ids {
    every id in pair {
      id == 0
        or (id + header_bytes + chunk_bytes <= @bytes.size
          and @bytes.load_le32(id + method_at) == method)
    }
  }

pub fn Templates.new() -> Templates { Templates {} }

// Replaces each of a chain's methods with its template.
pub fn Templates.look_up<Action: Owned>(
  edit self,
  definitions: Definitions<Action>,
  edit chain: [u32],
) {
  claim @are_for(chain, old chain) and @extends(old self)

  @ids.grow_to(definitions.methods.count(), [0, 0])
  last = chain.size - 1
  for at, edit item in chain {
    invariant every i in 0..at { @is_for(chain[i], (old chain)[i], i < last) }

    has_next = at < last
    if @ids[item][Int(has_next)] == 0 { @add(definitions, item, has_next) }
    item = @ids[item][Int(has_next)]
  }
}

fn Templates.add<Action: Owned>(
  edit self,
  definitions: Definitions<Action>,
  id: MethodId,
  has_next: Bool,
) {
  proved require id < @ids.size and @ids[id][Int(has_next)] == 0
  claim @extends(old self) and @ids.size == old @ids.size and @ids[id][Int(has_next)] != 0

  start = @bytes.size - chunk_bytes
  @ids[id][Int(has_next)] = TemplateId(start)
  @bytes.grow_by(header_bytes, 0)
  @bytes.store_le32(start + method_at, id)

  method = definitions.methods.method(id)
  body = definitions.methods.body(method)
  arity = definitions.selectors.arity(method.selector)
  setting = Setting { role: method.role, arity, next_calls: body.next_calls, has_next }
  (template, instructions) = @pool.pack(definitions.archive.tree(body.start), setting) catch _ {
    @bytes[start + is_too_large_at] = 1
    return
  }

  @bytes.grow_by(template.size, 0)
  edit bytes = @bytes[start..]
  bytes.store_le32(first_action_at, template.first_action)
  bytes.store_le16(size_at, template.size)
  bytes.store_le16(entry_at, template.entry)
  bytes.store_le16(resume_at, template.resume)
  bytes[local_count_at] = template.local_count
  bytes[first_local_at] = template.first_local
  bytes[next_arguments_at] = template.next_arguments
  bytes[next_locals_at] = template.next_locals
  bytes[calls_next_at] = u8(Int(template.calls_next))
  for i, instruction in instructions {
    encoding.encode(instruction, edit bytes[header_bytes + i * instruction_bytes..])
  }
}

pub fn Templates.method(self, id: TemplateId) -> MethodId {
  claim every method: MethodId {
    if @is_for(id, method, true) or @is_for(id, method, false) { result == method }
  }

  @bytes.load_le32(id + method_at)
}

// It's none if the method is too large to pack.
pub inline fn Templates.get(self, id: TemplateId) -> Template? {
  header = @bytes[id..][..header_bytes]
  if header[is_too_large_at] != 0 { return none }
  Template {
    first_action: header.load_le32(first_action_at),
    size: header.load_le16(size_at),
    entry: header.load_le16(entry_at),
    resume: header.load_le16(resume_at),
    local_count: header[local_count_at],
    first_local: header[first_local_at],
    next_arguments: header[next_arguments_at],
    next_locals: header[next_locals_at],
    calls_next: header[calls_next_at] != 0,
  }
}

// The template's instructions, and whatever follows them.
pub inline fn Templates.code(self, id: TemplateId) -> [u8] { @bytes[id + header_bytes..] }

// Most templates fit in this many cache lines.
pub inline fn Templates.prefetch(self, id: TemplateId) {
  for line in 0..4 { @bytes.prefetch(Int(id) + line * 64) }
}

pub spec fn Templates.has(self, id: TemplateId) -> Bool { id + header_bytes <= @bytes.size }

// It's the template that was made from this method.
pub spec fn Templates.is_for(self, id: TemplateId, method: MethodId, has_next: Bool) -> Bool {
  id != 0 and method < @ids.size and @ids[method][Int(has_next)] == id
}

// Every method of a chain but the last has a next one.
pub spec fn Templates.are_for(self, ids: [TemplateId], methods: [MethodId]) -> Bool {
  ids.size == methods.size and every at, id in ids { @is_for(id, methods[at], at < ids.size - 1) }
}

pub spec fn Templates.extends(self, earlier: Templates) -> Bool {
  @ids.size >= earlier.ids.size and every method, pair in earlier.ids {
    every at, id in pair { id == 0 or @ids[method][at] == id }
  }
}
