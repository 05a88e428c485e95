// Why the checks are enough for every class to keep an order under each layer alone.

part of refusals

spec fn trying(known: Classes, mixins: Mixins, proposal: Proposal) -> Hierarchy {
  Hierarchy { classes: known, mixins, layers: [proposal.layer], proposed: proposal }
}

spec fn has_layers_on(found: Set<Layer>, mixins: Mixins, targets: [Class]) -> Bool {
  every class in targets {
    every layer: Layer { mixins.on(class, layer).is_empty() or found.has(layer) }
  }
}

spec fn orders_of(view: Hierarchy, parents: [Class]) -> [List<Class>] {
  parents.map(parent => view.order(parent) else [])
}

// The next class would get an order from these parents.
spec fn are_joined(view: Hierarchy, parents: [Class]) -> Bool {
  parents.size <= Size.max_items()
    and order_from(view.classes.names.next(), orders_of(view, parents), parents.size) is not none
}

proof fn fitting_is_allowing(view: Hierarchy, parents: [Class], lists: [List<Class>]) {
  require lists.size == parents.size, every at, order in lists { view.order(parents[at]) == order }

  claim are_orders(lists)
  claim every ancestors: List<Class> { fits(ancestors, lists) == view.allows(ancestors, parents) }

  prove every at, order in lists {
    order.size > 0 and order[0] == parents[at] and c3.has_no_repeats(order)
  } by {
    hierarchy.order_is_consistent(view, parents[at])
  }
}

spec fn has_children_of(
  found: Set<Class>,
  known: Classes,
  mixins: Mixins,
  layer: Layer,
  class: Class,
) -> Bool {
  known.includes(class)
    and (every child in known.children(class) { found.has(child) })
    and every taker: Class { not mixins.on(taker, layer).has(class) or found.has(taker) }
}

proof fn others_keep_their_orders(
  known: Classes,
  mixins: Mixins,
  proposal: Proposal,
  below: Set<Class>,
) {
  require mixins.are_among(known), all_have_orders(known, mixins), below.has(proposal.class)
  require every class in below { has_children_of(below, known, mixins, proposal.layer, class) }

  claim every class: Class {
    if known.includes(class) and not below.has(class) {
      trying(known, mixins, proposal).order(class) is not none
    }
  } by {
    hierarchy.orders_agree(
      alone(known, mixins, proposal.layer),
      trying(known, mixins, proposal),
      class,
      each => known.includes(each) and not below.has(each),
    )
  }
}

// Changing a layer's mixins changes no order of a request that lacks the layer.
pub proof fn proposal_stays_in_its_layer(
  known: Classes,
  before: Mixins,
  after: Mixins,
  proposal: Proposal,
  on: [Layer],
) {
  require before.are_among(known),
    after.differs_only_in(before, proposal.class, proposal.layer, proposal.mixins),
    not on.has(proposal.layer)
  require fits_in_a_hierarchy(on)

  spec earlier = Hierarchy { classes: known, mixins: before, layers: on }
  spec later = Hierarchy { classes: known, mixins: after, layers: on }
  claim every class: Class { later.order(class) == earlier.order(class) }

  hierarchy.same_mixins_same_orders(known, before, after, on)
}

pub proof fn proposal_keeps_orders(
  known: Classes,
  before: Mixins,
  after: Mixins,
  proposal: Proposal,
) {
  require before.are_among(known),
    after.are_among(known),
    after.differs_only_in(before, proposal.class, proposal.layer, proposal.mixins)
  require all_have_orders(known, before), leaves_orders(known, before, proposal)
  claim all_have_orders(known, after)

  prove every layer: Layer {
    every class: Class {
      if known.includes(class) { alone(known, after, layer).order(class) is not none }
    }
  } by {
    if layer == proposal.layer {
      hierarchy.same_links_same_orders(alone(known, after, layer), trying(known, before, proposal))
    } else {
      proposal_stays_in_its_layer(known, before, after, proposal, [layer])
    }
  }
}

pub proof fn going_back_leaves_orders(
  known: Classes,
  before: Mixins,
  after: Mixins,
  undo: Proposal,
) {
  require before.are_among(known),
    all_have_orders(known, before),
    before.differs_only_in(after, undo.class, undo.layer, undo.mixins)
  claim leaves_orders(known, after, undo)

  hierarchy.same_links_same_orders(alone(known, before, undo.layer), trying(known, after, undo))
}

pub proof fn new_class_changes_no_order(
  before: Classes,
  after: Classes,
  mixins: Mixins,
  on: [Layer],
) {
  require mixins.are_among(before), after.extends(before), fits_in_a_hierarchy(on)

  spec earlier = Hierarchy { classes: before, mixins, layers: on }
  spec later = Hierarchy { classes: after, mixins, layers: on }
  claim every class: Class {
    if before.includes(class) { later.order(class) == earlier.order(class) }
  }

  hierarchy.same_links_same_orders(earlier, later)
}

pub proof fn new_class_keeps_orders(before: Classes, after: Classes, mixins: Mixins, added: Class) {
  require mixins.are_among(before), all_have_orders(before, mixins), after.extends(before)
  require added == before.names.next(), not before.includes(added)
  require every class: Class {
    after.includes(class) == (class == added or before.includes(class))
  }

  require suit_every_layer(before, mixins, after.parents(added))
  claim mixins.are_among(after) and all_have_orders(after, mixins)

  prove every layer: Layer {
    every class: Class {
      if after.includes(class) { alone(after, mixins, layer).order(class) is not none }
    }
  } by {
    new_class_changes_no_order(before, after, mixins, [layer])
    (earlier, later, parents) =
      (alone(before, mixins, layer), alone(after, mixins, layer), after.parents(added))
    prove every parent in parents {
      before.includes(parent)
        and earlier.order(parent) is not none
        and later.order(parent) == earlier.order(parent)
    }

    prove mixins.on(added, layer).first() is none
    if later.is_mixed(added) {
      prove any parent in parents { earlier.is_mixed(parent) }
      lists = orders_of(earlier, parents)
      hierarchy.order_follows_links(later, added, lists)
      if parents.size == 1 {
        // An order has no repeats, so it's short enough to have a class put in front.
        fitting_is_allowing(later, parents, lists)
        pigeonhole_in_range(lists[0], ancestor => Int(ancestor.number), 0, 1 << 32)
        prove order_from(added, lists, 1) is not none
      }
    }
  }
}
