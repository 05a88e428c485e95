// The classes as one request sees them, with the mixins that its layers put on them.

part proofs/hierarchy

import ./c3 { has_no_repeats, keeps, keeps_all, rank }
import ./classes { Class, Classes }
import ./layers { Layer }
import ./mixins { Mixins, Proposal, idle_layers_add_none, same_under }

pub data Hierarchy {
  classes: read Classes,
  mixins: read Mixins,
  // They're listed newest first.
  layers: [Layer],
  // It stands in for its class's mixins, so that it can be tried before anything is changed.
  proposed: Proposal? = none,
}

// The class's declared parents, and then the mixins that are put on it, oldest first. That includes
// those that are skipped, which are its ancestors anyway.
pub fn Hierarchy.links(self, class: Class) -> List<Class> {
  claim result == @links_of(class)

  var links = copy @classes.parents(class)
  if @proposed is some(proposal) and proposal.class == class {
    links.extend(proposal.mixins)
  } else if @mixins.has_any_on(class) {
    for at, layer in reverse @layers {
      invariant links + @mixins.under(class, @layers[..at])
        == @classes.parents(class) + @mixins.under(class, @layers)

      links.extend(@mixins.on(class, layer))
    }
  }

  links
}

// If this is false, the class has its order in the base product.
pub fn Hierarchy.is_mixed(self, class: Class) -> Bool {
  @classes.order(class).any(ancestor => @puts_mixin_on(ancestor))
}

inline fn Hierarchy.puts_mixin_on(self, class: Class) -> Bool {
  if @proposed is some(proposal) and proposal.class == class {
    return not proposal.mixins.is_empty()
  }

  @mixins.has_any_on(class) and @layers.any(layer => not @mixins.on(class, layer).is_empty())
}

// The layers that put a mixin on the class or on an ancestor, even if it has no order.
pub fn Hierarchy.layers_that_mix(self, class: Class) -> List<Layer> {
  var ancestors = Set.of([class]), waiting: List<Class> = [class]
  while waiting.pop() is some(lower) {
    for link in @links(lower) {
      if ancestors.add(link) { waiting.push(link) }
    }
  }

  @layers.filter(layer => ancestors.any(ancestor => not @mixins.on(ancestor, layer).is_empty()))
}

// A class's order, from those of its links, or none if they contradict each other. The first
// `declared` of them are its declared parents'.
pub fn order_from(class: Class, orders: [List<Class>], declared: Size) -> List<Class>? {
  require declared <= orders.size

  claim if result is some(order) and are_orders(orders) {
    order.size > 0 and order[0] == class and is_merged(order[1..], orders, declared)
  }

  claim if result is none and are_orders(orders) and declared == orders.size {
    every ancestors: List<Class> { not fits(ancestors, orders) }
  }

  // Most classes have one parent, and then there's nothing to merge.
  if orders is [only] { return [class].list() + only }
  [class].list() + try ancestors_from(parents_orders(orders, declared))
}

// Puts each mixin's order in front of those so far, unless one of them has the mixin already.
fn parents_orders(orders: [List<Class>], declared: Size) -> List<List<Class>> {
  claim every order in result { orders.has(order) }
  claim if declared == orders.size { result == orders }
  claim declared <= result.size and result[result.size - declared..] == orders[..declared]
  claim every order in orders {
    order.size == 0 or any kept in result { kept.has(order[0]) }
  }

  var kept = copy orders[..declared]
  for at in declared..orders.size {
    order = orders[at]
    if not kept.any(earlier => earlier.has(order[0])) { kept.insert(0, order) }
  }

  kept
}

// The ancestors that parents with these orders give a class.
fn ancestors_from(orders: [List<Class>]) -> List<Class>? {
  claim if are_orders(orders) and result is some(ancestors) {
    has_no_repeats(ancestors) and fits(ancestors, orders) and every class in ancestors {
      any order in orders { order.has(class) }
    }
  }

  // It only gives up if no order would do.
  claim if are_orders(orders) and result is none {
    every ancestors: List<Class> { not fits(ancestors, orders) }
  }

  var lists = copy orders
  lists.push(orders.map(order => order[0]))
  c3.merge(lists) catch _ { return none }
}

// The class's order under these layers, or none if they contradict each other or make a cycle on it
// or above it. Only a cycle can reach this depth, as `order_follows_links` shows.
pub spec fn Hierarchy.order(self, class: Class) -> List<Class>? {
  opaque

  claim if not @classes.includes(class) { result is none }
  claim if @classes.includes(class) and not @is_mixed(class) { result == @classes.order(class) }

  @order_within(class, 1 << 60)
}

pub spec fn Hierarchy.links_of(self, class: Class) -> [Class] {
  if not @classes.includes(class) { return [] }
  if @proposed is some(proposal) and proposal.class == class {
    @classes.parents(class) + proposal.mixins
  } else {
    @classes.parents(class) + @mixins.under(class, @layers)
  }
}

// The ancestors keep the parents' order, and each parent's own order under these layers.
pub spec fn Hierarchy.allows(self, ancestors: [Class], parents: [Class]) -> Bool {
  keeps(ancestors, parents)
    and every parent in parents { @order(parent) is some(own) and keeps(ancestors, own) }
}

pub spec fn Hierarchy.can_order(self, parents: [Class]) -> Bool {
  opaque

  any ancestors: List<Class> { @allows(ancestors, parents) }
}

pub spec fn Hierarchy.keeps_orders_of(self, earlier: Hierarchy) -> Bool {
  every class: Class {
    earlier.order(class) is none or @order(class) == earlier.order(class)
  }
}

pub spec fn are_orders(orders: [List<Class>]) -> Bool {
  every order in orders { order.size > 0 and has_no_repeats(order) }
}

// The ancestors keep each parent's own order, and the order of the parents.
pub spec fn fits(ancestors: [Class], orders: [List<Class>]) -> Bool {
  require are_orders(orders)

  keeps_all(ancestors, orders) and every j in 0..orders.size {
    every i in 0..j {
      rank(ancestors, orders[i][0]) < rank(ancestors, orders[j][0])
    }
  }
}

// Under any request, a class comes first in its order, each ancestor appears once, its declared
// parents keep their order, and each ancestor's own order is kept. Its ancestors are its parents,
// the mixins that are put on it, and theirs.
pub proof fn order_is_consistent(view: Hierarchy, class: Class) {
  claim if view.order(class) is some(order) {
    0 < order.size <= Size.max_items()
      and order[0] == class
      and has_no_repeats(order)
      and keeps(order[1..], view.classes.parents(class))
      and (every ancestor in order { view.order(ancestor) is some(own) and keeps(order, own) })
      and (every link in view.links_of(class) { order[1..].has(link) })
      and every ancestor in order[1..] {
        any link in view.links_of(class) { view.order(link) is some(own) and own.has(ancestor) }
      }
  }

  if view.order(class) is not none { is_consistent_within(view, class, 1 << 60) }
}
