// What each of the cache's tables has to hold, and why some of a request's layers can be left out.

part of cache

spec fn Cache.sets_are_right<Action: Owned>(self, definitions: Definitions<Action>) -> Bool {
  every request, set in @layer_sets {
    definitions.layers.has_all(request)
      and set.active.are_those_of(request)
      and definitions.mixins.are_within(set.reach, set.active.layers)
  }
}

spec fn Cache.subsets_are_right(self) -> Bool {
  every _, set in @layer_sets {
    every choice, subset in set.subsets {
      if subset is some(id) { @has_set(id) and is_choice(@active(id), set.active, choice) }
    }
  }
}

spec fn Cache.chains_are_right<Action: Owned>(self, definitions: Definitions<Action>) -> Bool {
  every _, set in @layer_sets {
    every call: CallId {
      every chain: ChainId {
        if set.chains.has(call, chain) { @is_filed_right(chain, definitions, set.active, call) }
      }
    }
  }
}

spec fn Cache.is_filed_right<Action: Owned>(
  self,
  chain: ChainId,
  definitions: Definitions<Action>,
  active: ActiveLayers,
  call: CallId,
) -> Bool {
  @call_ids.is_taken(call) and every class: Class {
    every selector: Selector {
      if @call_ids.names(call, class, selector) {
        @is_chain_for(chain, definitions, active, class, selector)
      }
    }
  }
}

spec fn Cache.recent_are_right<Action: Owned>(self, definitions: Definitions<Action>) -> Bool {
  every place in @recent {
    if place is some(Recent { call, chain }) {
      @has_set(call.layers)
        and @is_chain_for(chain, definitions, @active(call.layers), call.class, call.selector)
    }
  }
}

spec fn keeps_place(choice: Int, at: Int) -> Bool {
  not 0 <= at < optional_layers or (choice >> at) & 1 == 1
}

spec fn is_chosen(layer: Layer, layers: [Layer], choice: Int) -> Bool {
  any at, each in layers { each == layer and keeps_place(choice, at) }
}

spec fn is_choice(subset: ActiveLayers, active: ActiveLayers, choice: Int) -> Bool {
  opaque

  every layer: Layer {
    subset.layers.has(layer) == is_chosen(layer, active.layers, choice)
  }
}

// No layer that the choice leaves out has a method for the call in the base order.
spec fn misses_nothing(
  choice: Int,
  index: MethodIndex,
  layers: [Layer],
  class: Class,
  selector: Selector,
) -> Bool {
  every at, layer in layers {
    if index.affects(layer, class, selector) { keeps_place(choice, at) }
  }
}

// No layer that the choice leaves out has a mixin, or a method on a class that any mixin brings.
spec fn misses_no_mixin<Action: Owned>(
  choice: Int,
  definitions: Definitions<Action>,
  layers: [Layer],
  selector: Selector,
) -> Bool {
  every at, layer in layers {
    if definitions.mixins.has_any_in(layer)
        or adds_to_mixins(definitions, layer, layers, selector) {
      keeps_place(choice, at)
    }
  }
}

spec fn adds_to_mixins<Action: Owned>(
  definitions: Definitions<Action>,
  layer: Layer,
  layers: [Layer],
  selector: Selector,
) -> Bool {
  any method in definitions.index.methods {
    method.layer == layer
      and method.selector == selector
      and any other in layers { definitions.mixins.brings(other, method.class) }
  }
}

spec fn is_enough<Action: Owned>(
  choice: Int,
  definitions: Definitions<Action>,
  active: ActiveLayers,
  class: Class,
  selector: Selector,
) -> Bool {
  opaque

  definitions.classes.includes(class)
    and misses_nothing(choice, definitions.index, active.layers, class, selector)
    and (not definitions.under(active.layers).is_mixed(class)
      or misses_no_mixin(choice, definitions, active.layers, selector))
}

proof fn fewer_layers_keep_the_order<Action: Owned>(
  definitions: Definitions<Action>,
  subset: ActiveLayers,
  active: ActiveLayers,
  class: Class,
) {
  require every layer in subset.layers { active.layers.has(layer) }
  require every layer in active.layers {
    subset.layers.has(layer) or not definitions.mixins.has_any_in(layer)
  }

  claim definitions.order_of(subset, class) == definitions.order_of(active, class)

  (known, mixins) = (definitions.classes, definitions.mixins)
  ours = subset.layers.filter(layer => mixins.has_any_in(layer))
  theirs = active.layers.filter(layer => mixins.has_any_in(layer))
  same_members_sorted(ours, theirs, (a, b) => a.number > b.number)
  hierarchy.idle_layers_change_no_order(known, mixins, subset.layers, ours)
  hierarchy.idle_layers_change_no_order(known, mixins, active.layers, ours)
}

proof fn fewer_layers_do<Action: Owned>(
  definitions: Definitions<Action>,
  subset: ActiveLayers,
  active: ActiveLayers,
  choice: Int,
  class: Class,
  selector: Selector,
) {
  require is_choice(subset, active, choice)
  require is_enough(choice, definitions, active, class, selector)

  claim definitions.is_callable(subset, class, selector)
    == definitions.is_callable(active, class, selector)
  claim every ids: List<MethodId> {
    if definitions.resolves_to(ids, subset, class, selector) {
      definitions.resolves_to(ids, active, class, selector)
    }
  }

  prove every layer in subset.layers { active.layers.has(layer) }

  if definitions.under(active.layers).is_mixed(class) {
    fewer_layers_keep_the_order(definitions, subset, active, class)
    hierarchy.new_ancestors_are_brought(definitions.under(active.layers), class)
  } else {
    prove not definitions.under(subset.layers).is_mixed(class)
  }

  prove definitions.order_of(subset, class) == definitions.order_of(active, class)
  if definitions.order_of(active, class) is some(order) {
    prove every method in definitions.index.methods {
      is_for(method, order, selector, subset) == is_for(method, order, selector, active)
    }
  }
}
