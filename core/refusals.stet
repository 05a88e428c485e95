// Finds the definitions that would leave a class with no order under one layer alone.

part proofs/refusals

import ./c3 { keeps }
import ./classes { Class, Classes }
import ./hierarchy { Hierarchy, are_orders, fits, fits_in_a_hierarchy, order_from }
import ./layers { Layer }
import ./mixins { Mixins, Proposal }
import ./orders { NoOrder, Orders }

pub spec fn alone(known: Classes, mixins: Mixins, layer: Layer) -> Hierarchy {
  Hierarchy { classes: known, mixins, layers: [layer] }
}

pub spec fn all_have_orders(known: Classes, mixins: Mixins) -> Bool {
  opaque

  every layer: Layer {
    every class: Class {
      if known.includes(class) { alone(known, mixins, layer).order(class) is not none }
    }
  }
}

// The oldest layer whose mixins would leave a new class with these parents no order.
pub fn layer_against(known: Classes, mixins: Mixins, parents: [Class]) -> Layer? {
  claim if result is some(layer) { not alone(known, mixins, layer).can_order(parents) }
  claim if result is none { suit_every_layer(known, mixins, parents) }

  // An only parent has an order under every layer, and there's nothing for that to contradict.
  if parents.size < 2 { return none }

  layers_above(known, mixins, parents)
    .filter(layer => not can_join(Hierarchy { classes: known, mixins, layers: [layer] }, parents))
    .min_by(layer => layer.number)
}

// The layers that put a mixin on any class of the parents' base orders.
fn layers_above(known: Classes, mixins: Mixins, parents: [Class]) -> List<Layer> {
  claim every layer: Layer {
    every parent in parents {
      if alone(known, mixins, layer).is_mixed(parent) { result.has(layer) }
    }
  }

  var found = Set<Layer>()
  for done, parent in parents {
    invariant every earlier in parents[..done] {
      known.includes(earlier) and has_layers_on(found, mixins, known.order(earlier))
    }

    order = known.order(parent)
    spec before = found
    for at, ancestor in order {
      invariant has_layers_on(found, mixins, order[..at])
        and every layer in before { found.has(layer) }

      mixins.add_layers_on(ancestor, edit found)
    }
  }

  found.keys()
}

fn can_join(view: Hierarchy, parents: [Class]) -> Bool {
  claim if result { are_joined(view, parents) } else { not view.can_order(parents) }

  var found = Orders.new(), parent_orders = List<List<Class>>()
  for done, parent in parents {
    invariant found.are_of(view) and parent_orders.size == done

    parent_orders.push(found.find(view, parent) catch _ {
      panic("it has an order under each layer")
    })
  }

  proof fitting_is_allowing(view, parents, parent_orders)
  order_from(view.classes.names.next(), parent_orders, declared: parents.size) is not none
}

// Only the class's order can change, and those of its descendants under the layer.
pub fn check_proposal(known: Classes, mixins: Mixins, proposal: Proposal) fails NoOrder {
  proved require mixins.are_among(known) and all_have_orders(known, mixins)
  claim if succeeds { known.includes(proposal.class) }
  claim succeeds == leaves_orders(known, mixins, proposal)

  only = [proposal.layer]
  view = Hierarchy { classes: known, mixins, layers: only, proposed: proposal }
  below = descendants(known, mixins, proposal.layer, proposal.class)
  var found = Orders.new()
  for class in below {
    invariant every done in below { _rest.has(done) or view.order(done) is not none }

    _ = found.find(view, class)
  }

  proof others_keep_their_orders(known, mixins, proposal, below)
}

// The class and all that descend from it under the layer. It comes first, so that it's the one
// that's named if it would be its own ancestor.
fn descendants(known: Classes, mixins: Mixins, layer: Layer, top: Class) -> Set<Class> {
  claim result.has(top)
    and every class in result { has_children_of(result, known, mixins, layer, class) }

  var found = Set.of([top]), waiting: List<Class> = [top]
  while waiting.pop() is some(class) {
    invariant found.has(top) and every each in found {
      waiting.has(each) or has_children_of(found, known, mixins, layer, each)
    }

    spec was_found = found
    spec was_waiting = waiting
    children = copy known.children(class) + mixins.classes_with(class, layer)
    for at, child in children {
      invariant every each: Class {
        found.has(each) == (was_found.has(each) or children[..at].has(each))
      }

      invariant every each in found { was_found.has(each) or waiting.has(each) }
      invariant every each in was_waiting { waiting.has(each) }

      if found.add(child) { waiting.push(child) }
    }
  }

  found
}

// Every class would still have an order under the layer.
pub spec fn leaves_orders(known: Classes, mixins: Mixins, proposal: Proposal) -> Bool {
  every class: Class {
    if known.includes(class) { trying(known, mixins, proposal).order(class) is not none }
  }
}

// Each layer that changes one of several parents' orders lets them be joined.
pub spec fn suit_every_layer(known: Classes, mixins: Mixins, parents: [Class]) -> Bool {
  parents.size < 2 or every layer: Layer {
    view = alone(known, mixins, layer)
    are_joined(view, parents) or every parent in parents { not view.is_mixed(parent) }
  }
}
