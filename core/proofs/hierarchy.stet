// What a class's order under a request is, and the lemmas about it.

part of hierarchy

// The order, if it can be worked out by following links no more than `depth` deep.
spec fn Hierarchy.order_within(self, class: Class, depth: Int) -> List<Class>? {
  decreases depth

  if not @classes.includes(class) { return none }
  if not @is_mixed(class) { return @classes.order(class) }
  links = @links_of(class)
  if depth <= 0 or links.size > Size.max_items() { return none }
  if any link in links { @order_within(link, depth - 1) is none } { return none }
  orders = links.map(link => @order_within(link, depth - 1) else [])
  order_from(class, orders, @classes.parents(class).size)
}

proof fn deeper_is_the_same(view: Hierarchy, class: Class, depth: Int, deeper: Int) {
  require depth <= deeper, view.order_within(class, depth) is not none
  decreases depth
  claim view.order_within(class, deeper) == view.order_within(class, depth)

  if view.is_mixed(class) {
    links = view.links_of(class)
    prove every link in links {
      view.order_within(link, deeper - 1) == view.order_within(link, depth - 1)
    } by {
      deeper_is_the_same(view, link, depth - 1, deeper - 1)
    }
  }
}

// The ancestors have each link, come from the links' orders, and keep the declared parents' order.
spec fn is_merged(ancestors: [Class], orders: [List<Class>], declared: Int) -> Bool {
  require are_orders(orders)

  has_no_repeats(ancestors)
    and (every order in orders { ancestors.has(order[0]) })
    and (every class in ancestors {
      any order in orders { order.has(class) and keeps(ancestors, order) }
    })
    and declared <= orders.size
    and every j in 0..declared {
      every i in 0..j {
        rank(ancestors, orders[i][0]) < rank(ancestors, orders[j][0])
      }
    }
}

spec fn Hierarchy.is_kept(self, order: [Class], ancestor: Class, depth: Int) -> Bool {
  @order_within(ancestor, depth) is some(own) and keeps(order, own)
}

proof fn is_consistent_within(view: Hierarchy, class: Class, depth: Int) {
  require view.order_within(class, depth) is not none
  decreases depth

  spec order = view.order_within(class, depth) else []
  claim 0 < order.size <= Size.max_items() and order[0] == class and has_no_repeats(order)
  claim keeps(order[1..], view.classes.parents(class))
  claim every link in view.links_of(class) { order[1..].has(link) }
  claim every ancestor in order { view.is_kept(order, ancestor, depth) }
  claim every ancestor in order[1..] {
    any link in view.links_of(class) {
      view.order_within(link, depth) is some(own) and own.has(ancestor)
    }
  }

  links = view.links_of(class)
  if not view.is_mixed(class) {
    c3.tail_is_kept(order)
    prove every ancestor in order {
      view.classes.includes(ancestor)
        and not view.is_mixed(ancestor)
        and keeps(order, view.classes.order(ancestor))
    } by {
      classes.keeps_ancestor(view.classes, class, ancestor)
    }

    prove every ancestor in order {
      view.order_within(ancestor, depth) == view.classes.order(ancestor)
    }

    prove links == view.classes.parents(class)

    // Each ancestor comes from a parent's base order. Only an importing program's proof needs these
    // two steps, so `stet prove --prune` mustn't be allowed to take them out.
    prove every link in links {
      order.has(link) and view.order_within(link, depth) == view.classes.order(link)
    }

    prove every ancestor in order[1..] {
      ancestor != class and any link in links { view.classes.order(link).has(ancestor) }
    }

    return
  }

  prove every link in links {
    view.order_within(link, depth) == view.order_within(link, depth - 1)
  } by {
    deeper_is_the_same(view, link, depth - 1, depth)
  }

  prove every link in links {
    view.order_within(link, depth - 1) is some(own)
      and own.size > 0
      and own[0] == link
      and has_no_repeats(own)
      and every ancestor in own { view.is_kept(own, ancestor, depth - 1) }
  } by {
    is_consistent_within(view, link, depth - 1)
  }

  orders = links.map(link => view.order_within(link, depth - 1) else [])
  prove are_orders(orders) and every at, link in links { orders[at][0] == link }
  prove order.size > 0
    and order[0] == class
    and is_merged(order[1..], orders, view.classes.parents(class).size)
  prove every ancestor in order[1..] { view.is_kept(order[1..], ancestor, depth - 1) } by {
    if orders.first_where(own => own.has(ancestor) and keeps(order[1..], own)) is some(middle) {
      c3.keeping_is_transitive(order[1..], middle, view.order_within(ancestor, depth - 1) else [])
    }
  }

  // If the class were its own ancestor, it would have this very order at a smaller depth.
  prove has_no_repeats(order) by {
    if order[1..].has(class) {
      is_consistent_within(view, class, depth - 1)
      deeper_is_the_same(view, class, depth - 1, depth)
    }
  }

  c3.tail_is_kept(order)
  prove every ancestor in order[1..] { view.is_kept(order, ancestor, depth) } by {
    deeper_is_the_same(view, ancestor, depth - 1, depth)
    c3.keeping_is_transitive(order, order[1..], view.order_within(ancestor, depth) else [])
  }
}

// So a class that has an order is never its own ancestor.
pub proof fn links_have_shorter_orders(view: Hierarchy, class: Class) {
  claim if view.order(class) is some(order) {
    every link in view.links_of(class) { view.order(link) is some(own) and own.size < order.size }
  }

  if view.order(class) is some(order) {
    order_is_consistent(view, class)
    prove every link in view.links_of(class) {
      view.order(link) is some(own) and own.size < order.size
    } by {
      own = view.order(link) else []
      c3.rank_grows(order, own, own.size - 1)
    }
  }
}

proof fn size_is_deep_enough(view: Hierarchy, class: Class, depth: Int) {
  require view.order(class) is some(order) and order.size <= depth <= 1 << 60
  decreases depth
  claim view.order_within(class, depth) == view.order(class)

  links_have_shorter_orders(view, class)
  if view.is_mixed(class) {
    links = view.links_of(class)
    prove every link in links {
      view.order_within(link, depth - 1) == view.order_within(link, (1 << 60) - 1)
    } by {
      size_is_deep_enough(view, link, depth - 1)
      deeper_is_the_same(view, link, depth - 1, (1 << 60) - 1)
    }

    prove links.map(link => view.order_within(link, (1 << 60) - 1) else [])
      == links.map(link => view.order_within(link, depth - 1) else [])
  }
}

// The limit on the depth makes no difference.
pub proof fn order_follows_links(view: Hierarchy, class: Class, orders: [List<Class>]) {
  require view.classes.includes(class) and view.is_mixed(class)
  require orders.size == view.links_of(class).size, orders.size <= Size.max_items()
  require every at, link in view.links_of(class) { view.order(link) == orders[at] }
  claim view.order(class) == order_from(class, orders, view.classes.parents(class).size)

  links = view.links_of(class)
  prove every link in links { view.order_within(link, (1 << 60) - 1) == view.order(link) } by {
    size_is_deep_enough(view, link, (1 << 60) - 1)
  }
}

// A set of classes that has each one's links has each one's whole order.
pub proof fn order_stays_inside(view: Hierarchy, class: Class, is_inside: fn(Class) -> Bool) {
  require is_inside(class)
  require every each: Class {
    if is_inside(each) {
      every link in view.links_of(each) { is_inside(link) }
    }
  }

  decreases (view.order(class) else []).size
  claim if view.order(class) is some(order) {
    every ancestor in order { is_inside(ancestor) }
  }

  if view.order(class) is not none {
    order_is_consistent(view, class)
    links_have_shorter_orders(view, class)
    prove every link in view.links_of(class) {
      view.order(link) is some(own) and every ancestor in own { is_inside(ancestor) }
    } by {
      order_stays_inside(view, link, is_inside)
    }
  }
}

// Both hierarchies have the class, with the same parents and mixins.
pub spec fn agree_on(ours: Hierarchy, theirs: Hierarchy, class: Class) -> Bool {
  ours.classes.includes(class)
    and theirs.classes.includes(class)
    and ours.classes.order(class) == theirs.classes.order(class)
    and ours.classes.parents(class) == theirs.classes.parents(class)
    and ours.links_of(class) == theirs.links_of(class)
}

// A class's order depends only on what's above it.
pub proof fn orders_agree(
  ours: Hierarchy,
  theirs: Hierarchy,
  class: Class,
  is_above: fn(Class) -> Bool,
) {
  require is_above(class)
  require every each: Class {
    if is_above(each) {
      agree_on(ours, theirs, each) and every link in ours.links_of(each) { is_above(link) }
    }
  }

  claim ours.order(class) == theirs.order(class)

  agree_within(ours, theirs, class, is_above, 1 << 60)
}

proof fn agree_within(
  ours: Hierarchy,
  theirs: Hierarchy,
  class: Class,
  is_above: fn(Class) -> Bool,
  depth: Int,
) {
  require is_above(class)
  require every each: Class {
    if is_above(each) {
      agree_on(ours, theirs, each) and every link in ours.links_of(each) { is_above(link) }
    }
  }

  decreases depth
  claim ours.order_within(class, depth) == theirs.order_within(class, depth)

  classes.order_stays_inside(ours.classes, class, is_above)
  prove every ancestor in ours.classes.order(class) {
    ours.puts_mixin_on(ancestor) == theirs.puts_mixin_on(ancestor)
  } by {
    // A class has a mixin just when it has more links than parents.
    prove ours.puts_mixin_on(ancestor)
      == (ours.links_of(ancestor).size > ours.classes.parents(ancestor).size)

    // The same goes for theirs, which has the same links.
    prove theirs.puts_mixin_on(ancestor)
      == (theirs.links_of(ancestor).size > theirs.classes.parents(ancestor).size)
  }

  prove ours.is_mixed(class) == theirs.is_mixed(class)
  if depth > 0 {
    links = ours.links_of(class)
    prove every link in links {
      ours.order_within(link, depth - 1) == theirs.order_within(link, depth - 1)
    } by {
      agree_within(ours, theirs, link, is_above, depth - 1)
    }

    prove links.map(link => ours.order_within(link, depth - 1) else [])
      == theirs.links_of(class).map(link => theirs.order_within(link, depth - 1) else [])
  }
}

// Two hierarchies of the same classes that have the same links have the same orders.
pub proof fn same_links_same_orders(ours: Hierarchy, theirs: Hierarchy) {
  require theirs.classes.extends(ours.classes)
  require every class: Class {
    if ours.classes.includes(class) {
      ours.links_of(class) == theirs.links_of(class)
        and every link in ours.links_of(class) { ours.classes.includes(link) }
    }
  }

  claim every class: Class {
    if ours.classes.includes(class) { ours.order(class) == theirs.order(class) }
  } by {
    orders_agree(ours, theirs, class, each => ours.classes.includes(each))
  }
}

// A proof's list may be of any length, but a Hierarchy is the code's own type, so its list is
// limited as every real one is. Each lemma that builds one from a list of layers has to require
// this. This project's own proofs pass without it, but those of a program that imports the package
// don't, and then it can't be released. Only test/release.sh would notice.
pub spec fn fits_in_a_hierarchy(on: [Layer]) -> Bool { on.size <= Size.max_items() }

// A request's orders depend only on the mixins that its layers have on now, however they came to.
pub proof fn same_mixins_same_orders(known: Classes, before: Mixins, after: Mixins, on: [Layer]) {
  require before.are_among(known), fits_in_a_hierarchy(on)
  require every class: Class {
    every layer in on { after.on(class, layer) == before.on(class, layer) }
  }

  spec earlier = Hierarchy { classes: known, mixins: before, layers: on }
  spec later = Hierarchy { classes: known, mixins: after, layers: on }
  claim every class: Class { later.order(class) == earlier.order(class) }

  prove every class: Class { after.under(class, on) == before.under(class, on) } by {
    same_under(after, before, class, on)  // This goes a layer at a time.
  }

  same_links_same_orders(earlier, later)
}

pub proof fn idle_layers_change_no_order(
  known: Classes,
  mixins: Mixins,
  on: [Layer],
  mixing: [Layer],
) {
  require mixins.are_among(known), mixing == on.filter(layer => mixins.has_any_in(layer))
  require fits_in_a_hierarchy(on)

  spec all = Hierarchy { classes: known, mixins, layers: on }
  spec fewer = Hierarchy { classes: known, mixins, layers: mixing }
  claim every class: Class { all.order(class) == fewer.order(class) }

  prove every class: Class { mixins.under(class, on) == mixins.under(class, mixing) } by {
    idle_layers_add_none(mixins, class, on)
  }

  same_links_same_orders(all, fewer)
}

// Each ancestor is in the class's base order, or in that of one of these layers' mixins.
pub proof fn new_ancestors_are_brought(view: Hierarchy, class: Class) {
  require view.mixins.are_among(view.classes), view.proposed is none, view.classes.includes(class)
  claim if view.order(class) is some(order) {
    every ancestor in order {
      view.classes.order(class).has(ancestor)
        or any layer in view.layers { view.mixins.brings(layer, ancestor) }
    }
  }

  prove every top: Class {
    if view.classes.includes(top) {
      every each in view.classes.order(top) {
        view.classes.includes(each)
          and every parent in view.classes.parents(each) { view.classes.order(top).has(parent) }
      }
    }
  } by {
    prove every each in view.classes.order(top) {
      view.classes.includes(each) and keeps(view.classes.order(top), view.classes.order(each))
    } by {
      classes.keeps_ancestor(view.classes, top, each)
    }
  }

  order_stays_inside(view, class, each => view.is_in_a_base_order(each, class))
}

spec fn Hierarchy.is_in_a_base_order(self, ancestor: Class, class: Class) -> Bool {
  any top: Class {
    @classes.includes(top)
      and @classes.order(top).has(ancestor)
      and (top == class or @is_put_on(top))
  }
}

spec fn Hierarchy.is_put_on(self, mixin: Class) -> Bool {
  any layer in @layers {
    any class: Class { @mixins.on(class, layer).has(mixin) }
  }
}
