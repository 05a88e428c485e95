// Works out classes' orders under a request.

import ./classes { Class }
import ./hierarchy { Hierarchy, ancestors_from }
import ./layers { Layer }

// The class is the one at fault, which may be an ancestor of the one that was asked for.
pub type NoOrder = own_ancestor(Class) | contradictory(Class)

// The orders that have been worked out so far, all in one hierarchy.
pub type Orders { mixed: Map<Class, List<Class>> = Map() }

pub fn Orders.new() -> Orders { Orders {} }

// The class and all of its ancestors, most specific first.
pub fn Orders.find(edit self, hierarchy: Hierarchy, class: Class) -> List<Class> fails NoOrder {
  if @get(hierarchy, class) is some(order) { return order }

  // Each of these waits for the next one's order. A line of classes may be too long to recurse on.
  var path: List<Class> = [class]
  loop {
    last = path[path.size - 1]
    links = hierarchy.links(last)
    orders = @get_first(hierarchy, links)
    if links.get(orders.size) is some(missing) {
      if path.has(missing) { fail :own_ancestor(missing) }
      path.push(missing)
      continue
    }

    declared = hierarchy.classes.parents(last).size
    order = [last].list() + (ancestors_from(orders, declared) else fail :contradictory(last))
    @mixed[last] = order
    if path.size == 1 { return order }
    path.truncate(path.size - 1)
  }
}

// It's none if the order has yet to be worked out.
fn Orders.get(self, hierarchy: Hierarchy, class: Class) -> List<Class>? {
  if @mixed.get(class) is some(order) { return order }
  if hierarchy.is_mixed(class) { none } else { copy hierarchy.classes.order(class) }
}

// The classes' orders, up to the first that has yet to be worked out.
fn Orders.get_first(self, hierarchy: Hierarchy, wanted: [Class]) -> List<List<Class>> {
  var orders = List<List<Class>>()
  for class in wanted { orders.push(@get(hierarchy, class) else break) }

  orders
}

// The orders that calls have needed. They're filed under just those of a request's layers that have
// mixins, so requests that differ in the others share them.
pub type OrderCache { by_layers: Map<List<Layer>, Orders> = Map() }

pub fn OrderCache.new() -> OrderCache { OrderCache {} }

pub fn OrderCache.find(edit self, hierarchy: Hierarchy, class: Class) -> List<Class> fails NoOrder {
  mixing = hierarchy.layers.filter(layer => hierarchy.mixins.has_any_in(layer))
  edit known = @by_layers.get_or_insert(mixing, Orders.new())
  known.find(Hierarchy { ..hierarchy, layers: mixing }, class)
}
