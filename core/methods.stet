// Decides which methods apply to a call, and in which order.

part proofs/methods

import ./c3 { has_no_repeats, keeps, rank }
import ./classes { Class }
import ./layers { Layer, ActiveLayers }
import ./selectors { Selector }

pub type Role = around | before | primary | after

// Identifies a method. One with no layer is part of the base product, and is always on.
pub data Method { class: Class, selector: Selector, role: Role, layer: Layer? }

// Methods are numbered in the order that they were added.
pub type MethodId = u32

pub type Methods<Body: Owned> {
  bodies: Map<Method, Body> = Map(),
  // Most ancestors have no method for a selector, and this lets a search skip them.
  owners: Set<(Class, Selector)> = Set(),
}
  claim every method, _ in @bodies { @owners.has((method.class, method.selector)) }

pub fn Methods.new() -> Methods<Body> { Methods {} }

pub fn Methods.has(self, method: Method) -> Bool { @bodies.has(method) }

pub fn Methods.count(self) -> Int { @bodies.size }

pub fn Methods.method(self, id: MethodId) -> Method { @bodies.key_at(id) }

// They're listed by id.
pub spec fn Methods.all(self) -> [Method] { @bodies.entry_list().map(entry => entry.key) }

pub fn Methods.body(self, method: Method) -> read Body { @bodies[method] }

pub fn Methods.add(edit self, method: Method, take body: Body) {
  @bodies[method] = body
  @owners.add((method.class, method.selector))
}

// The methods that apply to an object with this class order, in the order that a call reaches them.
// The time that it takes doesn't depend on how many other clients have layers.
pub fn Methods.chain(
  self,
  order: [Class],
  selector: Selector,
  active: ActiveLayers,
) -> List<Method> {
  claim every method: Method {
    result.has(method) == @applies(method, order, selector, active)
  }

  claim if has_no_repeats(order) { is_in_order(result, order) }

  // No other client's code is ever in the chain.
  claim every method in result {
    if method.layer is some(layer) { active.layers.has(layer) }
  }

  owners = order.filter(class => @owners.has((class, selector)))
  arounds = @most_specific_first(:around, owners, selector, active)
  befores = @most_specific_first(:before, owners, selector, active)
  primaries = @most_specific_first(:primary, owners, selector, active)
  afters = @most_specific_first(:after, owners, selector, active)

  // Each role's methods are in order, and so are the roles.
  prove if has_no_repeats(order) {
    is_in_order(arounds + befores + primaries + afters.reversed(), order)
  } by {
    // Each role's methods are in order by themselves.
    holds_in_full_order(arounds, owners, order)
    holds_in_full_order(befores, owners, order)  // These go the same way as the arounds.
    holds_in_full_order(primaries, owners, order)
    holds_in_full_order(afters, owners, order)

    // So the four are in order when they're joined.
    roles_join_in_order(arounds, befores, primaries, afters, order)
  }

  arounds + befores + primaries + afters.reversed()
}

fn Methods.most_specific_first(
  self,
  role: Role,
  order: [Class],
  selector: Selector,
  active: ActiveLayers,
) -> List<Method> {
  claim every method: Method {
    result.has(method) == (method.role == role and @applies(method, order, selector, active))
  }

  claim if has_no_repeats(order) { is_most_specific_first(result, order) }

  var found = List<Method>()
  for at, class in order {
    // It has just the methods of the classes so far.
    invariant every method: Method {
      found.has(method) == (method.role == role and @applies(method, order[..at], selector, active))
    }

    // They're in those classes' order.
    invariant if has_no_repeats(order) { is_most_specific_first(found, order) }

    for k, layer in active.layers {
      invariant every method: Method {
        found.has(method)
          == (method.role == role
            and (@applies(method, order[..at], selector, active)
              or (@bodies.has(method)
                and method.class == class
                and method.selector == selector
                and method.layer is some(own)
                and active.layers[..k].has(own))))
      }

      invariant if has_no_repeats(order) { is_most_specific_first(found, order) }

      layered = Method { class, selector, role, layer }
      if @has(layered) { found.push(layered) }
    }

    base = Method { class, selector, role, layer: none }
    if @has(base) { found.push(base) }
  }

  found
}

pub spec fn Methods.applies(
  self,
  method: Method,
  order: [Class],
  selector: Selector,
  active: ActiveLayers,
) -> Bool {
  @bodies.has(method) and is_for(method, order, selector, active)
}

// The class decides first. Within one class, newer layers win, and the base product comes last.
pub spec fn is_more_specific(a: Method, b: Method, order: [Class]) -> Bool {
  if a.class == b.class {
    layer_rank(a) > layer_rank(b)
  } else {
    rank(order, a.class) < rank(order, b.class)
  }
}

pub spec fn layer_rank(method: Method) -> Int {
  if method.layer is some(layer) { layer.number } else { -1 }
}

spec fn is_most_specific_first(methods: [Method], order: [Class]) -> Bool {
  every j in 0..methods.size {
    every i in 0..j { is_more_specific(methods[i], methods[j], order) }
  }
}

// Roles go in the order that they're declared in, and only after methods are reversed.
spec fn comes_before(a: Method, b: Method, order: [Class]) -> Bool {
  if a.role != b.role { return Int(a.role) < Int(b.role) }
  if a.role is :after { is_more_specific(b, a, order) } else { is_more_specific(a, b, order) }
}

pub spec fn is_in_order(chain: [Method], order: [Class]) -> Bool {
  every j in 0..chain.size {
    every i in 0..j { comes_before(chain[i], chain[j], order) }
  }
}

// The method is one of the call's, if it exists.
pub spec fn is_for(
  method: Method,
  order: [Class],
  selector: Selector,
  active: ActiveLayers,
) -> Bool {
  method.selector == selector and order.has(method.class) and is_on(method, active)
}

pub spec fn is_on(method: Method, active: ActiveLayers) -> Bool {
  if method.layer is some(layer) { active.layers.has(layer) } else { true }
}

// An after method runs once all that it wraps has, so the most specific is the outermost.
pub spec fn depth(role: Role) -> Int {
  match role {
    :around => 0
    :after => 1
    :before => 2
    :primary => 3
  }
}

pub spec fn wraps(a: Method, b: Method, order: [Class]) -> Bool {
  if a.role == b.role { is_more_specific(a, b, order) } else { depth(a.role) < depth(b.role) }
}

// The ids are those of the call's methods and no others, each ahead of those that it wraps.
pub spec fn is_chain(
  ids: [MethodId],
  all: [Method],
  order: [Class],
  selector: Selector,
  active: ActiveLayers,
) -> Bool {
  opaque

  (every id in ids { id < all.size and is_for(all[id], order, selector, active) })
    and (every id: MethodId {
      if id < all.size and is_for(all[id], order, selector, active) { ids.has(id) }
    })
    and is_nested(ids, all, order)
}

pub spec fn is_nested(ids: [MethodId], all: [Method], order: [Class]) -> Bool {
  (every id in ids { id < all.size }) and every j in 0..ids.size {
    every i in 0..j { wraps(all[ids[i]], all[ids[j]], order) }
  }
}

// Moves the after methods to the end, and reverses them.
pub spec fn as_listed(nested: [Method]) -> [Method] {
  nested.filter(method => method.role is not :after)
    + nested.filter(method => method.role is :after).reversed()
}

pub spec fn with_ids(all: [Method], ids: [MethodId]) -> [Method] {
  claim if every id in ids { id < all.size } {
    result.size == ids.size and every at, id in ids { result[at] == all[id] }
  }

  last = ids.last() else return []
  with_ids(all, ids[..ids.size - 1]) + if last < all.size { [all[last]] } else { [] }
}
