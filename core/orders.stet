// Works out classes' orders under a request.

import ./classes { Class, Classes }
import ./hierarchy {
  Hierarchy, links_have_shorter_orders, order_follows_links, order_from,
  idle_layers_change_no_order,
}
import ./layers { Layer }
import ./mixins { Mixins }

// The class is the one at fault, which may be an ancestor of the one that was asked for.
pub type NoOrder = own_ancestor(Class) | contradictory(Class)

// The orders that have been worked out so far, all in one hierarchy.
pub type Orders { mixed: Map<Class, List<Class>> = Map() }

pub fn Orders.new() -> Orders { Orders {} }

// The class and all of its ancestors, most specific first.
pub fn Orders.find(edit self, hierarchy: Hierarchy, class: Class) -> List<Class> fails NoOrder {
  proved require @are_of(hierarchy)

  claim @are_of(hierarchy)
  claim if succeeds { hierarchy.order(class) == result } else { hierarchy.order(class) is none }

  if @get(hierarchy, class) is some(order) { return order }

  // Each of these waits for the next one's order. A line of classes may be too long to recurse on.
  var path: List<Class> = [class]
  loop {
    invariant @are_of(hierarchy) and path.size > 0 and path[0] == class
    invariant every each in path {
      hierarchy.classes.includes(each) and hierarchy.is_mixed(each)
    }

    invariant if hierarchy.order(class) is not none { orders_shrink(hierarchy, path) }

    last = path[path.size - 1]
    links = hierarchy.links(last)
    orders = @get_first(hierarchy, links)
    proof links_have_shorter_orders(hierarchy, last)
    if links.get(orders.size) is some(missing) {
      if path.has(missing) { fail :own_ancestor(missing) }
      path.push(missing)
      continue
    }

    declared = hierarchy.classes.parents(last).size
    proof order_follows_links(hierarchy, last, orders)
    order = order_from(last, orders, declared) else fail :contradictory(last)
    @mixed[last] = order
    if path.size == 1 { return order }
    path.truncate(path.size - 1)
  }
}

// It's none if the order has yet to be worked out.
fn Orders.get(self, hierarchy: Hierarchy, class: Class) -> List<Class>? {
  proved require @are_of(hierarchy)
  claim if result is none {
    hierarchy.classes.includes(class) and hierarchy.is_mixed(class)
  } else {
    hierarchy.order(class) == result
  }

  if @mixed.get(class) is some(order) { return order }
  if hierarchy.is_mixed(class) { none } else { copy hierarchy.classes.order(class) }
}

// The classes' orders, up to the first that has yet to be worked out.
fn Orders.get_first(self, hierarchy: Hierarchy, wanted: [Class]) -> List<List<Class>> {
  proved require @are_of(hierarchy)

  claim result.size <= wanted.size
    and every at, order in result { hierarchy.order(wanted[at]) == order }
  claim if wanted.get(result.size) is some(next) {
    hierarchy.classes.includes(next) and hierarchy.is_mixed(next)
  }

  var orders = List<List<Class>>()
  for class in wanted { orders.push(@get(hierarchy, class) else break) }

  orders
}

pub spec fn Orders.are_of(self, hierarchy: Hierarchy) -> Bool {
  every class, order in @mixed { hierarchy.order(class) == order }
}

// Each class has an order, which is shorter than those before it.
spec fn orders_shrink(hierarchy: Hierarchy, path: [Class]) -> Bool {
  every j, class in path {
    hierarchy.order(class) is some(order) and every i in 0..j {
      hierarchy.order(path[i]) is some(earlier) and order.size < earlier.size
    }
  }
}

// The orders that calls have needed. They're filed under just those of a request's layers that have
// mixins, so requests that differ in the others share them.
pub type OrderCache { by_layers: Map<List<Layer>, Orders> = Map() }

pub fn OrderCache.new() -> OrderCache { OrderCache {} }

pub fn OrderCache.find(edit self, hierarchy: Hierarchy, class: Class) -> List<Class> fails NoOrder {
  proved require @is_current(hierarchy.classes, hierarchy.mixins)
  proved require hierarchy.proposed is none and hierarchy.mixins.are_among(hierarchy.classes)

  claim @is_current(hierarchy.classes, hierarchy.mixins)
  claim if succeeds { hierarchy.order(class) == result } else { hierarchy.order(class) is none }

  mixing = hierarchy.layers.filter(layer => hierarchy.mixins.has_any_in(layer))
  proof idle_layers_change_no_order(hierarchy.classes, hierarchy.mixins, hierarchy.layers, mixing)
  edit known = @by_layers.get_or_insert(mixing, Orders.new())
  known.find(Hierarchy { ..hierarchy, layers: mixing }, class)
}

pub spec fn OrderCache.is_empty(self) -> Bool { @by_layers.is_empty() }

// No order is stale, or is filed under the wrong layers.
pub spec fn OrderCache.is_current(self, known: Classes, mixins: Mixins) -> Bool {
  opaque

  every on, orders in @by_layers {
    orders.are_of(Hierarchy { classes: known, mixins, layers: on })
  }
}
