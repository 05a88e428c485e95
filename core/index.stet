// Finds a call's methods quickly. `Methods.chain` is the plain way to do that, and is what the host
// is shown. `Definitions.chain` claims that the two agree.

part proofs/index

import ./c3 { has_no_repeats, keeps, rank }
import ./classes { Class }
import ./layers { ActiveLayers, Layer }
import ./methods {
  Method, MethodId, Role, as_listed, depth, is_chain, is_for, is_more_specific, is_nested,
  layer_rank, wraps,
}
import ./selectors { Selector }
import ./sketches { Sketch }

// Layers that are this far apart share a sketch, which keeps a selector's list of them short.
const layer_spread = 1024

// The classes that have methods for one selector.
type Owners {
  base: Sketch<32> = Sketch.new(),
  // For each layer, a position in `MethodIndex.layer_owners`.
  layers: List<u32> = [],
}

// The layer is 0 for the base product, and otherwise one more than its number.
type Site { selector: Selector, class: Class, layer: u32 }

// For each role, one more than its method's id, or 0 if it has none.
type Roles = [u32; 4]

pub type MethodIndex {
  sites: Map<Site, Roles> = Map(),
  // These two are listed by class number and by selector number.
  ancestors: List<Sketch<4>> = [],
  owners: List<Owners> = [],
  // The first stays empty.
  layer_owners: List<Sketch<4>> = [Sketch.new()],
  // What it's an index of, by method id and by class number.
  pub readonly methods: ProofOnly<List<Method>> = proof_only([]),
  pub readonly orders: ProofOnly<List<List<Class>>> = proof_only([]),
}
  // The sites have all of the methods, and nothing else.
  claim every id, method in @methods { is_filed(@sites, method, id) }
  claim every site, roles in @sites { are_at(roles, site, @methods) }
  // No sketch leaves out a class that belongs in it.
  claim @layer_owners.size > 0
  claim every owners in @owners {
    every at in owners.layers { at < @layer_owners.size }
  }
  claim every method in @methods { is_sketched(@owners, @layer_owners, method) }
  claim @ancestors.size == @orders.size
  claim every number, order in @orders {
    every class in order { @ancestors[number].has(class) }
  }

pub fn MethodIndex.new() -> MethodIndex { MethodIndex {} }

// Classes and selectors have to be added in the order of their numbers.
pub fn MethodIndex.add_class(edit self, order: [Class]) {
  claim @orders == old @orders + [order] and @methods == old @methods

  var ancestors = Sketch<4>.new()
  for class in order { ancestors.add(class) }
  @ancestors.push(ancestors)
  @orders = proof_only(@orders + [order])
}

pub fn MethodIndex.add_selector(edit self) { @owners.push(Owners {}) }

pub fn MethodIndex.add_method(edit self, method: Method, id: MethodId) {
  proved require id == @methods.size and not @methods.has(method)
  claim @methods == old @methods + [method] and @orders == old @orders

  @methods = proof_only(@methods + [method])
  Method { class, selector, role, layer } = method
  site = Site { selector, class, layer: layer.map(own => own.number + 1) else 0 }
  @sites.get_or_insert(site, [0; 4])[Int(role)] = id + 1

  edit owners = @owners[selector.number]
  own = layer else return owners.base.add(class)
  at = own.number % layer_spread
  owners.layers.grow_to(at + 1, 0)
  if owners.layers[at] == 0 {
    owners.layers[at] = u32(@layer_owners.size)
    @layer_owners.push(Sketch.new())
  }

  @layer_owners[owners.layers[at]].add(class)
}

// If this is false, the layer has no method for the call on any class of its base order.
pub inline fn MethodIndex.may_affect(self, layer: Layer, class: Class, selector: Selector) -> Bool {
  claim if @affects(layer, class, selector) { result }

  @owners_in(layer, selector).may_overlap(@ancestors[class.number])
}

// The layer has a method for the selector, on the class or one of its ancestors.
pub spec fn MethodIndex.affects(self, layer: Layer, class: Class, selector: Selector) -> Bool {
  @orders.get(class.number) is some(order) and any method in @methods {
    method.layer == layer and method.selector == selector and order.has(method.class)
  }
}

// If this is false, none of the classes is in the class's base order.
pub inline fn MethodIndex.may_inherit(self, class: Class, from: Sketch<4>) -> Bool {
  claim @orders.get(class.number) is some(order)
    and every ancestor in order { result or not from.has(ancestor) }

  from.may_overlap(@ancestors[class.number])
}

// If this is false, the layer has no method for the selector on any of the classes.
pub inline fn MethodIndex.may_define(
  self,
  layer: Layer,
  selector: Selector,
  on: Sketch<4>,
) -> Bool {
  claim every method in @methods {
    if method.layer == layer and method.selector == selector and on.has(method.class) { result }
  }

  @owners_in(layer, selector).may_overlap(on)
}

inline fn MethodIndex.owners_in(self, layer: Layer, selector: Selector) -> read Sketch<4> {
  @layer_owners[@owners[selector.number].layers.get(layer.number % layer_spread) else 0]
}

// The lists are kept from one search to the next only to save allocating them.
pub type Search {
  candidates: List<Class> = [],
  sites: List<Roles> = [],
  pub readonly methods: List<MethodId> = [],
  pub readonly has_primary: Bool = false,
}

pub fn Search.new() -> Search { Search {} }

const outermost_first = [Role.around, :after, :before, :primary]

// Puts methods that a search found in the order of `Methods.chain`.
pub fn listed(found: [Method]) -> List<Method> {
  claim result == as_listed(found)

  found.filter(method => method.role is not :after)
    + found.filter(method => method.role is :after).reversed()
}

// Finds the methods that `Methods.chain` would, each ahead of those that it wraps. Which ancestors
// have a method is hard to predict, so the loops store every item, and count the ones to keep.
pub fn Search.run(
  edit self,
  index: MethodIndex,
  order: [Class],
  selector: Selector,
  active: ActiveLayers,
) {
  proved require has_no_repeats(order)

  claim is_chain(@methods, index.methods, order, selector, active)
  claim @has_primary == any id in @methods { index.methods[id].role is :primary }

  layered = index.owners_in_any(active.layers, selector)
  count = narrow(order, index.owners[selector.number].base, layered, edit @candidates)
  index.find_sites(@candidates[..count], layered, selector, active, edit @sites)
  proof sites_hold_in_full_order(
    @sites,
    index.methods,
    @candidates[..count],
    order,
    selector,
    active,
  )
  list_methods(@sites, edit @methods)
  proof columns_make_a_chain(@sites, index.methods, order, selector, active)
  @has_primary = @sites.count(roles => roles[Int(Role.primary)] != 0) > 0
}

inline fn MethodIndex.owners_in_any(self, layers: [Layer], selector: Selector) -> Sketch<4> {
  claim has_owners(result, @methods, selector, layers)

  var layered = Sketch<4>.new()
  for layer in layers { layered.add_all(@owners_in(layer, selector)) }

  layered
}

// Begins `candidates` with the classes that either sketch may have, and says how many those are.
inline fn narrow(
  order: [Class],
  base: Sketch<32>,
  layered: Sketch<4>,
  edit candidates: List<Class>,
) -> Int {
  claim 0 <= result <= candidates.size
  claim candidates[..result] == order.filter(class => base.has(class) or layered.has(class))

  candidates.grow_to(order.size, order[0])
  var count = 0
  for class in order {
    candidates[count] = class
    count += Int(base.may_have(class) | layered.may_have(class))
  }

  count
}

inline fn MethodIndex.find_sites(
  self,
  order: [Class],
  layered: Sketch<4>,
  selector: Selector,
  active: ActiveLayers,
  edit found: List<Roles>,
) {
  proved require has_no_repeats(order) and has_owners(layered, @methods, selector, active.layers)
  claim are_sites_of(found, @methods, order, selector, active)

  found.clear()
  for at, class in order {
    // It has found the sites of the classes before this one.
    invariant are_sites_until(found, @methods, order, selector, active, at, above_layers)

    spec var passed = above_layers
    if layered.may_have(class) {
      for k, layer in active.layers {
        // The layers come newest first, so no site that's on lies between the last one and this.
        invariant passed == if k == 0 { above_layers } else { Int(active.layers[k - 1].number) + 1 }

        // It has also found this class's sites in the layers that it has passed.
        invariant are_sites_until(found, @methods, order, selector, active, at, passed)

        site = Site { selector, class, layer: layer.number + 1 }
        proof next_site(self, found, order, active, at, passed, site)
        if @sites.get(site) is some(roles) { found.push(roles) }
        spec passed = Int(site.layer)
      }
    }

    base = Site { selector, class, layer: 0 }
    proof next_site(self, found, order, active, at, passed, base)
    if @sites.get(base) is some(roles) { found.push(roles) }
    proof next_class(found, @methods, order, selector, active, at)
  }
}

inline fn list_methods(sites: [Roles], edit ids: List<MethodId>) {
  claim ids == columns(sites, 4)

  ids.grow_to(sites.size * 4, 0)
  var found = 0
  for done, role in outermost_first {
    for at, roles in sites {
      invariant 0 <= found <= ids.size
        and ids[..found] == columns(sites, done) + column(sites[..at], role)

      ids[found] = roles[Int(role)] -% 1
      found += Int(roles[Int(role)] != 0)
    }
  }

  ids.truncate(found)
}
