// Keeps one linked chain for each class, selector and set of active layers.

import ./bytecode { Chain }
import ./classes { Class }
import ./definitions { Definitions }
import ./errors { Problem }
import ./index { Search }
import ./layers { Request }
import ./linker
import ./methods { MethodId }
import ./selectors { Selector }

// These are positions in the cache's tables, and last until it's cleared.
pub type LayerSetId { position: u32 }
pub type ChainId { position: u32 }

type Call { layers: LayerSetId, class: Class, selector: Selector }

pub type Cache {
  // Numbering the sets lets a method's own calls find their chains without hashing the layers.
  layer_sets: Map<Request, LayerSetId> = Map(),
  calls: Map<Call, ChainId> = Map(),
  // Most layers leave most calls alone, so calls with the same methods share their bytecode.
  chains: Map<List<MethodId>, Chain> = Map(),
  search: Search = Search.new(),
}

// How many calls have a cached chain, and how many distinct chains those are.
pub data CacheSize { calls: Int, chains: Int }

pub fn Cache.new() -> Cache { Cache {} }

pub fn Cache.size(self) -> CacheSize { CacheSize { calls: @calls.size, chains: @chains.size } }

pub fn Cache.layer_set(edit self, request: Request) -> LayerSetId {
  @layer_sets.get_or_insert(request, LayerSetId { position: u32(@layer_sets.size) })
}

pub fn Cache.chain(self, id: ChainId) -> read Chain { @chains.value_at(id.position) }

// Finds a call's chain, and links it if this is the first such call.
pub inline fn Cache.resolve<Action: Owned>(
  edit self,
  definitions: Definitions<Action>,
  layers: LayerSetId,
  class: Class,
  selector: Selector,
) -> ChainId fails Problem {
  call = Call { layers, class, selector }
  @calls.get(call) else @add(definitions, call)
}

fn Cache.add<Action: Owned>(edit self, definitions: Definitions<Action>, call: Call) -> ChainId
    fails Problem {
  request = @layer_sets.key_at(call.layers.position)
  definitions.find_callable(edit @search, request, call.class, call.selector)
  methods = @search.methods
  id = ChainId { position: u32(@chains.position(methods) else @chains.size) }
  if id.position == @chains.size {
    arity = definitions.selectors.arity(call.selector)
    @chains[methods] =
      linker.link(methods.map(method => definitions.methods.method(method)), definitions, arity)
  }

  @calls[call] = id
  id
}
