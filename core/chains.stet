// The distinct chains that calls have needed. Most layers leave most calls alone, and many classes
// inherit the same methods, so calls with the same methods share their bytecode.

import hint
import ./bytecode { Chain }
import ./definitions { Definitions }
import ./joiner { Joiner }
import ./linker
import ./methods { Method, MethodId }
import ./packed { Instruction }
import ./tables { Id, IdMap }

// Chains are numbered in the order that they were added.
pub type ChainId = u32

// A packed chain starts somewhere in `Chains.code`, and a plain one is an item of `Chains.plain`.
pub type Linked = not_yet | packed(u32, u16) | plain(u32)

pub type Chains {
  by_hash: IdMap = IdMap.new(),
  // The chains' methods, end to end. Each chain's begin at its start, and end at the next one's.
  methods: List<MethodId> = [],
  starts: List<u32> = [0],
  linked: List<Linked> = [],
  pub readonly code: List<Instruction> = [],
  pub readonly plain: List<Chain> = [],
  pub readonly joiner: Joiner = Joiner.new(),
}

pub fn Chains.new() -> Chains { Chains {} }

pub fn Chains.count(self) -> Int { @starts.size - 1 }

pub fn Chains.methods_of(self, id: ChainId) -> [MethodId] { @methods[@starts[id]..@starts[id + 1]] }

pub fn Chains.clear(edit self) {
  self = Chains { joiner: replace(edit @joiner, Joiner.new()) }
}

pub fn Chains.find_or_add(edit self, methods: [MethodId]) -> ChainId {
  key = hash(methods)
  if @by_hash.find(key, id => @methods_of(id) == methods) is some(id) { return id }

  id = ChainId(@count())
  @by_hash.add(key, id)
  @methods.extend(methods)
  @starts.push(u32(@methods.size))
  @linked.push(:not_yet)
  id
}

// Says where the chain's instructions are, and links them if this is the first time that it runs.
pub inline fn Chains.linked<Action: Owned>(
  edit self,
  definitions: Definitions<Action>,
  id: ChainId,
) -> Linked {
  if @linked[id] is :not_yet { @link(definitions, id) }
  @linked[id]
}

fn Chains.link<Action: Owned>(edit self, definitions: Definitions<Action>, id: ChainId) {
  hint.no_inline()
  start = u32(@code.size)
  entry = @joiner.join(definitions, @methods[@starts[id]..@starts[id + 1]], edit @code) catch _ {
    @linked[id] = :plain(u32(@plain.size))
    return @plain.push(@link_plainly(definitions, id))
  }

  @linked[id] = :packed(start, entry)
}

pub fn Chains.link_plainly<Action: Owned>(
  self,
  definitions: Definitions<Action>,
  id: ChainId,
) -> Chain {
  linker.link(@methods_of(id).map(method => definitions.methods.method(method)), definitions)
}

// The method that an instruction of a linked chain came from.
pub fn Chains.method_at<Action: Owned>(
  edit self,
  definitions: Definitions<Action>,
  id: ChainId,
  address: u32,
) -> Method {
  if @linked[id] is :plain(number) { return @plain[number].method_at(address) }
  methods = @methods[@starts[id]..@starts[id + 1]]
  definitions.methods.method(@joiner.method_at(definitions, methods, address))
}

fn hash(methods: [MethodId]) -> Id {
  var mixed: u64 = 1
  for id in methods {
    mixed = (mixed.rotate_left(23) ^ id) *% 0x9e37_79b9_7f4a_7c15
  }

  max(u32(mixed >> 32), 1)
}
