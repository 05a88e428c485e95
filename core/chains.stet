// The distinct chains that calls have needed. Most layers leave most calls alone, and many classes
// inherit the same methods, so calls with the same methods share their bytecode.

import ./bytecode { Chain }
import ./definitions { Definitions }
import ./linker
import ./methods { MethodId }
import ./tables { Id, IdMap }

// Chains are numbered in the order that they were added.
pub type ChainId = u32

pub type Chains {
  by_hash: IdMap = IdMap.new(),
  // The chains' methods, end to end. Each chain's begin at its start, and end at the next one's.
  methods: List<MethodId> = [],
  starts: List<u32> = [0],
  linked: List<Chain> = [],
}

pub fn Chains.new() -> Chains { Chains {} }

pub fn Chains.count(self) -> Int { @starts.size - 1 }

pub fn Chains.methods_of(self, id: ChainId) -> [MethodId] { @methods[@starts[id]..@starts[id + 1]] }

pub fn Chains.linked(self, id: ChainId) -> read Chain { @linked[id] }

// Finds the chain of these methods, and links it if it's new.
pub fn Chains.find_or_add<Action: Owned>(
  edit self,
  definitions: Definitions<Action>,
  methods: [MethodId],
) -> ChainId {
  key = hash(methods)
  if @by_hash.find(key, id => @methods_of(id) == methods) is some(id) { return id }

  id = ChainId(@count())
  @by_hash.add(key, id)
  @methods.extend(methods)
  @starts.push(u32(@methods.size))
  @linked.push(linker.link(methods.map(method => definitions.methods.method(method)), definitions))
  id
}

fn hash(methods: [MethodId]) -> Id {
  var mixed: u64 = 1
  for id in methods {
    mixed = (mixed.rotate_left(23) ^ id) *% 0x9e37_79b9_7f4a_7c15
  }

  max(u32(mixed >> 32), 1)
}
