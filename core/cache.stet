// Finds the one chain of each class, selector and set of active layers.
//
// Few of a request's layers have anything to add to any one call. So a chain is filed under just
// those that may, where every request that differs only in the others finds it too.

part proofs/cache

import ./call_ids { CallId, CallIds }
import ./chains { ChainId, Chains }
import ./classes { Class }
import ./definitions { Definitions }
import ./errors { Problem }
import ./hierarchy
import ./index { MethodIndex, Search }
import ./layers { ActiveLayers, Layer, LayerHandle, Layers, Request }
import ./methods { MethodId, is_chain, is_for }
import ./mixins { Reach }
import ./orders { OrderCache }
import ./selectors { Selector }
import ./tables { Id, IdMap, IdSet }

// A position in the cache's layer sets, which lasts until it's cleared.
pub type LayerSetId = u32

// This many of a set's layers, the most specific, are left out where they make no difference.
const optional_layers = 4

type LayerSet {
  active: ActiveLayers,
  reach: Reach,
  // For each choice of the optional layers, as a bit mask, the set that has just those of them.
  subsets: [LayerSetId?; 1 << optional_layers] = [none; 1 << optional_layers],
  chains: IdMap = IdMap.new(),
  // The calls that were made with exactly these layers. Only `size` needs them.
  calls: IdSet = IdSet.new(),
}

const recent_count = 256

type Call { layers: LayerSetId, class: Class, selector: Selector }
type Recent { call: Call, chain: ChainId }

pub type Cache {
  // The latest calls, each in a place that its hash picks. A small product needs nothing else.
  recent: [Recent?; recent_count] = [none; recent_count],
  layer_sets: Map<Request, LayerSet> = Map(),
  last_layer_set: LayerSetId = 0,
  call_ids: CallIds = CallIds.new(),
  call_count: Int = 0,
  // The latest call is only counted at the next one, once its slot has been fetched from memory.
  uncounted: (LayerSetId, CallId)? = none,
  search: Search = Search.new(),
  orders: OrderCache = OrderCache.new(),
  pub chains: Chains,
}
  claim every place in @recent {
    if place is some(recent) { recent.call.layers < @layer_sets.size }
  }
  // So clearing it leaves no order behind.
  claim if @layer_sets.is_empty() { @orders.is_empty() }

// How many calls have a cached chain, how many distinct chains those are, and how many sets of
// layers the cache holds. Those are the requests' own, even if their calls failed, and the smaller
// ones that chains are filed under.
pub data CacheSize { calls: Int, chains: Int, layer_sets: Int }

pub fn Cache.new(code_bytes: Size) -> Cache { Cache { chains: Chains(code_bytes) } }

// It keeps some memory for the next chains' code.
pub fn Cache.clear(edit self) {
  claim @is_empty()

  if @is_empty() { return }
  @chains.clear()
  self = Cache { chains: replace(edit @chains, Chains(0)) }
}

// Clears it, and frees that memory too.
pub fn Cache.free(edit self) {
  claim @is_empty()

  @clear()
  @chains.free()
}

pub fn Cache.is_empty(self) -> Bool { @layer_sets.is_empty() }

pub fn Cache.size(self) -> CacheSize {
  is_new = @uncounted is some((layers, call)) and not @layer_sets.value_at(layers).calls.has(call)
  CacheSize {
    calls: @call_count + Int(is_new),
    chains: @chains.count,
    layer_sets: @layer_sets.size,
  }
}

// A request usually makes several calls in a row, so the last set is tried first. It's none if one
// of the layers is another runtime's, which only has to be checked when a set is new.
pub inline fn Cache.layer_set<Action: Owned>(
  edit self,
  definitions: Definitions<Action>,
  request: Request,
) -> LayerSetId? {
  proved require @is_current(definitions)

  claim @is_current(definitions) and @extends(old self)
  claim (result is not none) == definitions.layers.has_all(request)
  claim if result is some(id) { @has_set(id) and @active(id).are_those_of(request) }

  if @is_empty() or @layer_sets.key_at(@last_layer_set) != request {
    @last_layer_set = try @find_or_add(definitions, request)
  }

  @last_layer_set
}

fn Cache.find_or_add<Action: Owned>(
  edit self,
  definitions: Definitions<Action>,
  request: Request,
) -> LayerSetId? {
  proved require @is_current(definitions)

  claim @is_current(definitions) and @extends(old self)
  claim (result is not none) == definitions.layers.has_all(request)
  claim if result is some(id) { @has_set(id) and @active(id).are_those_of(request) }

  if @layer_sets.position(request) is some(position) { return LayerSetId(position) }
  active = try definitions.layers.active(request)
  reach = definitions.mixins.reach(active.layers)
  LayerSetId(@layer_sets.position_or_insert(request, LayerSet { active, reach }))
}

pub inline fn Cache.resolve<Action: Owned>(
  edit self,
  definitions: Definitions<Action>,
  layers: LayerSetId,
  class: Class,
  selector: Selector,
) -> ChainId fails Problem {
  proved require @is_current(definitions) and @has_set(layers)

  claim @is_current(definitions) and @extends(old self)
  claim succeeds == definitions.is_callable(@active(layers), class, selector)
  claim if succeeds {
    @is_chain_for(result, definitions, @active(layers), class, selector)
  }

  call = Call { layers, class, selector }
  place = (class.number *% 37 +% selector.number *% 11 +% layers *% 101) % recent_count
  if @recent[place] is some(recent) and recent.call == call { return recent.chain }
  chain = @look_up(definitions, layers, class, selector)
  @recent[place] = Recent { call, chain }
  chain
}

fn Cache.look_up<Action: Owned>(
  edit self,
  definitions: Definitions<Action>,
  layers: LayerSetId,
  class: Class,
  selector: Selector,
) -> ChainId fails Problem {
  proved require @is_current(definitions) and @has_set(layers)

  claim @is_current(definitions) and @extends(old self)
  claim succeeds == definitions.is_callable(@active(layers), class, selector)
  claim if succeeds {
    @is_chain_for(result, definitions, @active(layers), class, selector)
  }

  choice = @layer_sets.value_at(layers).choose(definitions, class, selector)
  call = @call_ids.get_or_add(class, selector)

  // A new id changes nothing that's filed.
  prove @is_current(definitions)
  subset =
    @layer_sets.value_at(layers).subsets[choice] else @add_subset(definitions, layers, choice)
  proof fewer_layers_do(definitions, @active(subset), @active(layers), choice, class, selector)
  chain = @layer_sets.value_at(subset).chains.get(call)
    else @add_chain(definitions, subset, class, selector)

  // Nor does counting the call.
  prove @is_current(definitions)
  @count(layers, call)
  prove @sets_are_right(definitions) and @subsets_are_right()  // The sets are as they were.
  prove @chains_are_right(definitions)                         // So are their chains.
  chain
}

// A bit for each of the optional layers that may affect the call.
inline fn LayerSet.choose<Action: Owned>(
  self,
  definitions: Definitions<Action>,
  class: Class,
  selector: Selector,
) -> Int {
  proved require definitions.mixins.are_within(@reach, @active.layers)
  claim is_enough(result, definitions, @active, class, selector)

  choice = choose_for_base(definitions.index, @active, class, selector)
  if not definitions.index.may_inherit(class, from: @reach.targets) {
    prove not definitions.under(@active.layers).is_mixed(class)
    return choice
  }

  choice | @choose_for_mixins(definitions, selector)
}

// Those that have mixins, or may have a method on a class that the set's mixins bring.
fn LayerSet.choose_for_mixins<Action: Owned>(
  self,
  definitions: Definitions<Action>,
  selector: Selector,
) -> Int {
  proved require definitions.mixins.are_within(@reach, @active.layers)
  claim misses_no_mixin(result, definitions, @active.layers, selector)

  var choice = 0
  for i, layer in @active.layers.first_items(optional_layers) {
    has_method = definitions.index.may_define(layer, selector, on: @reach.brought)
    choice |= Int(has_method or definitions.mixins.has_any_in(layer)) << i
  }

  choice
}

// Those that may have a method on a class of the base order.
inline fn choose_for_base(
  index: MethodIndex,
  active: ActiveLayers,
  class: Class,
  selector: Selector,
) -> Int {
  claim misses_nothing(result, index, active.layers, class, selector)

  var choice = 0
  for i, layer in active.layers.first_items(optional_layers) {
    choice |= Int(index.may_affect(layer, class, selector)) << i
  }

  choice
}

fn Cache.add_subset<Action: Owned>(
  edit self,
  definitions: Definitions<Action>,
  layers: LayerSetId,
  choice: Int,
) -> LayerSetId {
  proved require @is_current(definitions) and @has_set(layers)

  claim @is_current(definitions) and @extends(old self)
  claim @has_set(result) and is_choice(@active(result), @active(layers), choice)

  request = narrowed(definitions.layers, @layer_sets.value_at(layers).active, choice)
  subset = @find_or_add(definitions, request) else panic("these are its own layers")
  prove is_choice(@active(subset), @active(layers), choice)
  @layer_sets.value_at(layers).subsets[choice] = subset
  subset
}

// A request for the chosen layers, and those that aren't optional.
fn narrowed(known: Layers, active: ActiveLayers, choice: Int) -> Request {
  claim every subset: ActiveLayers {
    if subset.are_those_of(result) { is_choice(subset, active, choice) }
  }

  var chosen = List<LayerHandle>()
  for i, layer in active.layers {
    invariant every each: Layer {
      (any handle in chosen { handle.number == each.number })
        == is_chosen(each, active.layers[..i], choice)
    }

    if i >= optional_layers or (choice >> i) & 1 == 1 { chosen.push(known.names.handle(layer)) }
  }

  Request(chosen)
}

fn Cache.add_chain<Action: Owned>(
  edit self,
  definitions: Definitions<Action>,
  layers: LayerSetId,
  class: Class,
  selector: Selector,
) -> ChainId fails Problem {
  proved require @is_current(definitions) and @has_set(layers)

  claim @is_current(definitions) and @extends(old self)
  claim succeeds == definitions.is_callable(@active(layers), class, selector)
  claim if succeeds {
    @is_chain_for(result, definitions, @active(layers), class, selector)
  }

  definitions.find_callable(
    edit @search,
    edit @orders,
    @layer_sets.value_at(layers).active,
    class,
    selector,
  )
  chain = @chains.find_or_add(definitions, @search.methods)
  call = @call_ids.get_or_add(class, selector)
  @layer_sets.value_at(layers).chains.add(call, chain)
  chain
}

inline fn Cache.count(edit self, layers: LayerSetId, call: CallId) {
  @layer_sets.value_at(layers).calls.prefetch(call)
  if replace(edit @uncounted, (layers, call)) is some((earlier_layers, earlier)) {
    @call_count += Int(@layer_sets.value_at(earlier_layers).calls.add(earlier))
  }
}

pub spec fn Cache.has_set(self, id: LayerSetId) -> Bool { id < @layer_sets.size }

pub spec fn Cache.active(self, id: LayerSetId) -> ActiveLayers {
  require @has_set(id)

  @layer_sets.value_at(id).active
}

// The chain has the methods that the definitions give this call now.
pub spec fn Cache.is_chain_for<Action: Owned>(
  self,
  chain: ChainId,
  definitions: Definitions<Action>,
  active: ActiveLayers,
  class: Class,
  selector: Selector,
) -> Bool {
  @chains.members.get(chain) is some(ids) and definitions.resolves_to(ids, active, class, selector)
}

// Nothing that the cache remembers is stale, or is filed under the wrong call.
pub spec fn Cache.is_current<Action: Owned>(self, definitions: Definitions<Action>) -> Bool {
  @sets_are_right(definitions)
    and @subsets_are_right()
    and @chains_are_right(definitions)
    and @recent_are_right(definitions)
    and @orders.is_current(definitions.classes, definitions.mixins)
}

// Every layer set and chain that there was still means what it did.
pub spec fn Cache.extends(self, earlier: Cache) -> Bool {
  @chains.extends(earlier.chains)
    and @layer_sets.size >= earlier.layer_sets.size
    and every id in 0..earlier.layer_sets.size {
      @layer_sets.value_at(id).active == earlier.layer_sets.value_at(id).active
    }
}
