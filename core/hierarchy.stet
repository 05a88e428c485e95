// The classes as one request sees them, with the mixins that its layers put on them.

import ./c3
import ./classes { Class, Classes }
import ./layers { Layer }
import ./mixins { Mixins, Put }

pub data Hierarchy {
  classes: read Classes,
  mixins: read Mixins,
  // They're listed newest first.
  layers: [Layer],
  // A mixin that counts as put on last, so that it can be tried before anything is changed.
  proposed: Put? = none,
}

// The class's declared parents, and then the mixins that are put on it, oldest first. That includes
// those that are skipped, which are its ancestors anyway.
pub fn Hierarchy.links(self, class: Class) -> List<Class> {
  var links = copy @classes.parents(class)
  if @mixins.has_any_on(class) {
    for layer in reverse @layers { links.extend(@mixins.on(class, layer)) }
  }

  if @proposed is some(put) and put.class == class { links.push(put.mixin) }
  links
}

// If this is false, the class has its order in the base product.
pub fn Hierarchy.is_mixed(self, class: Class) -> Bool {
  @classes.order(class).any(ancestor => @puts_mixin_on(ancestor))
}

inline fn Hierarchy.puts_mixin_on(self, class: Class) -> Bool {
  if @proposed?.class == class { return true }
  @mixins.has_any_on(class) and @layers.any(layer => not @mixins.on(class, layer).is_empty())
}

// The layers that put a mixin on the class or on an ancestor, even if it has no order.
pub fn Hierarchy.layers_that_mix(self, class: Class) -> List<Layer> {
  ancestors = reachable(class, each => @links(each))
  @layers.filter(layer => ancestors.any(ancestor => not @mixins.on(ancestor, layer).is_empty()))
}

// The start, its neighbors, theirs, and so on. The start comes first.
pub fn reachable(start: Class, neighbors: fn(Class) -> List<Class>) -> Set<Class> {
  var found = Set.of([start]), waiting: List<Class> = [start]
  while waiting.pop() is some(class) {
    for neighbor in neighbors(class) {
      if found.add(neighbor) { waiting.push(neighbor) }
    }
  }

  found
}

// A class's ancestors, from the orders of its links, or none if those contradict each other. The
// first `declared` of them are its declared parents'.
pub fn ancestors_from(orders: [List<Class>], declared: Size) -> List<Class>? {
  var kept = copy orders[..declared]
  for order in orders[declared..] {
    if not kept.any(earlier => earlier.has(order[0])) { kept.insert(0, order) }
  }

  // Most classes have one parent, and then there's nothing to merge.
  if kept.size == 1 { return kept.pop() }
  kept.push(kept.map(order => order[0]))
  c3.merge(kept) catch _ { return none }
}
