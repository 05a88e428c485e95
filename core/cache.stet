// Finds the one chain of each class, selector and set of active layers.
//
// Few of a request's layers have anything to add to any one call. So a chain is filed under just
// those that may, where every request that differs only in the others finds it too.

import ./call_ids { CallId, CallIds }
import ./chains { ChainId, Chains }
import ./classes { Class }
import ./definitions { Definitions }
import ./errors { Problem }
import ./index { Search }
import ./layers { ActiveLayers, LayerHandle, Layers, Request }
import ./selectors { Selector }
import ./tables { Id, IdMap, IdSet }

// A position in the cache's layer sets, which lasts until it's cleared.
pub type LayerSetId = u32

// This many of a set's layers, the most specific, are left out where they make no difference.
const optional_layers = 4

type LayerSet {
  active: ActiveLayers,
  // For each choice of the optional layers, as a bit mask, the set that has just those of them.
  subsets: [LayerSetId?; 1 << optional_layers] = [none; 1 << optional_layers],
  chains: IdMap = IdMap.new(),
  // The calls that were made with exactly these layers. Only `size` needs them.
  calls: IdSet = IdSet.new(),
}

const recent_count = 256

type Call { layers: LayerSetId, class: Class, selector: Selector }
type Recent { call: Call, chain: ChainId }

pub type Cache {
  // The latest calls, each in a place that its hash picks. A small product needs nothing else.
  recent: [Recent?; recent_count] = [none; recent_count],
  layer_sets: Map<Request, LayerSet> = Map(),
  last_layer_set: LayerSetId = 0,
  call_ids: CallIds = CallIds.new(),
  call_count: Int = 0,
  // The latest call is only counted at the next one, once its slot has been fetched from memory.
  uncounted: (LayerSetId, CallId)? = none,
  search: Search = Search.new(),
  pub chains: Chains,
}

// How many calls have a cached chain, and how many distinct chains those are.
pub data CacheSize { calls: Int, chains: Int }

pub fn Cache.new(code_bytes: Size) -> Cache { Cache { chains: Chains(code_bytes) } }

pub fn Cache.clear(edit self) {
  if @is_empty() { return }
  @chains.clear()
  self = Cache { chains: replace(edit @chains, Chains(0)) }
}

fn Cache.is_empty(self) -> Bool { @layer_sets.is_empty() }

pub fn Cache.size(self) -> CacheSize {
  is_new = @uncounted is some((layers, call)) and not @layer_sets.value_at(layers).calls.has(call)
  CacheSize { calls: @call_count + Int(is_new), chains: @chains.count }
}

// A request usually makes several calls in a row, so the last set is tried first. It's none if one
// of the layers is another runtime's, which only has to be checked when a set is new.
pub inline fn Cache.layer_set(edit self, known: Layers, request: Request) -> LayerSetId? {
  if @is_empty() or @layer_sets.key_at(@last_layer_set) != request {
    @last_layer_set = try @find_or_add(known, request)
  }

  @last_layer_set
}

fn Cache.find_or_add(edit self, known: Layers, request: Request) -> LayerSetId? {
  if @layer_sets.position(request) is some(position) { return LayerSetId(position) }
  active = try known.active(request)
  LayerSetId(@layer_sets.position_or_insert(request, LayerSet { active }))
}

pub inline fn Cache.resolve<Action: Owned>(
  edit self,
  definitions: Definitions<Action>,
  layers: LayerSetId,
  class: Class,
  selector: Selector,
) -> ChainId fails Problem {
  call = Call { layers, class, selector }
  place = (class.number *% 37 +% selector.number *% 11 +% layers *% 101) % recent_count
  if @recent[place] is some(recent) and recent.call == call { return recent.chain }
  chain = @look_up(definitions, layers, class, selector)
  @recent[place] = Recent { call, chain }
  chain
}

fn Cache.look_up<Action: Owned>(
  edit self,
  definitions: Definitions<Action>,
  layers: LayerSetId,
  class: Class,
  selector: Selector,
) -> ChainId fails Problem {
  var choice = 0
  for i, layer in @layer_sets.value_at(layers).active.layers.first_items(optional_layers) {
    choice |= Int(definitions.index.may_affect(layer, class, selector)) << i
  }

  call = @call_ids.get_or_add(class, selector)
  subset = @layer_sets.value_at(layers).subsets[choice]
    else @add_subset(definitions.layers, layers, choice)
  chain = @layer_sets.value_at(subset).chains.get(call)
    else @add_chain(definitions, subset, class, selector)
  @count(layers, call)
  chain
}

fn Cache.add_subset(edit self, known: Layers, layers: LayerSetId, choice: Int) -> LayerSetId {
  var chosen = List<LayerHandle>()
  for i, layer in @layer_sets.value_at(layers).active.layers {
    if i >= optional_layers or (choice >> i) & 1 == 1 { chosen.push(known.handle(layer)) }
  }

  subset = @find_or_add(known, Request(chosen)) else panic("these are its own layers")
  @layer_sets.value_at(layers).subsets[choice] = subset
  subset
}

fn Cache.add_chain<Action: Owned>(
  edit self,
  definitions: Definitions<Action>,
  layers: LayerSetId,
  class: Class,
  selector: Selector,
) -> ChainId fails Problem {
  definitions.find_callable(edit @search, @layer_sets.value_at(layers).active, class, selector)
  chain = @chains.find_or_add(definitions, @search.methods)
  call = @call_ids.get_or_add(class, selector)
  @layer_sets.value_at(layers).chains.add(call, chain)
  chain
}

inline fn Cache.count(edit self, layers: LayerSetId, call: CallId) {
  @layer_sets.value_at(layers).calls.prefetch(call)
  if replace(edit @uncounted, (layers, call)) is some((earlier_layers, earlier)) {
    @call_count += Int(@layer_sets.value_at(earlier_layers).calls.add(earlier))
  }
}
