// Everything that the developers have defined. A call only reads this.

import ./archive { Archive }
import ./bodies { Expr, NextCalls }
import ./c3
import ./classes { Class, ClassHandle, Classes }
import ./errors { DefinitionError, Problem }
import ./hierarchy { Hierarchy }
import ./holding
import ./index { MethodIndex, Search }
import ./layers { ActiveLayers, Layer, LayerHandle, Layers, Request }
import ./methods {
  Method, MethodId, Methods, Role, as_listed, is_chain, is_for, is_in_order, with_ids,
}
import ./mixins { Change, Mixins, Proposal, Put }
import ./orders { NoOrder, OrderCache, Orders }
import ./refusals
import ./selectors { Selector, SelectorHandle, Selectors }

// Where a body is in the archive, and how it calls the next method.
pub data Body { start: Size, next_calls: NextCalls }

pub type Definitions<Action: Owned> {
  pub readonly classes: Classes = Classes.new(),
  pub readonly layers: Layers = Layers.new(),
  pub readonly mixins: Mixins = Mixins.new(),
  pub readonly selectors: Selectors = Selectors.new(),
  pub readonly methods: Methods<Body> = Methods.new(),
  pub readonly archive: Archive<Action> = Archive.new(),
  pub readonly index: MethodIndex = MethodIndex.new(),
}
  // The index is never out of date.
  claim @index.methods == @methods.all() and @index.orders == @classes.orders()
  // Every class has an order under each layer alone.
  claim @mixins.are_among(@classes) and refusals.all_have_orders(@classes, @mixins)

pub fn Definitions.new() -> Definitions<Action> { Definitions {} }

// A method of a chain, by name. It prints as "before Audited.total in acme".
pub data Step { role: Role, class: Text, selector: Text, layer: Text? }

Step is Shown {
  fn text(self) -> Text {
    method = "{@role.name} {@class}.{@selector}"
    if @layer is some(layer) { "{method} in {layer}" } else { method }
  }
}

pub fn Definitions.add_class(edit self, name: Str, parents: [Class], is_mixin: Bool) -> Class
    fails DefinitionError {
  claim if fails { identical(self, old self) }
  claim @keeps_calls_of(old self)

  claim if succeeds {
    @classes.names.of(result) == name
      and @classes.is_mixin(result) == is_mixin
      and @classes.parents(result) == parents
      and (old @classes).allows(@classes.order(result), parents)
  }

  if refusals.layer_against(@classes, @mixins, parents) is some(layer) {
    _ = @classes.ancestors_for(name, parents)  // A fault in the base product is reported first.
    fail :contradictory_under(name, @layers.names.of(layer))
  }

  class = @classes.add(name, parents, is_mixin)
  @index.add_class(@classes.order(class))
  proof refusals.new_class_keeps_orders(old @classes, @classes, @mixins, class)
  prove every on: List<Layer> {
    Hierarchy { classes: @classes, mixins: @mixins, layers: on }.keeps_orders_of(
      (old self).under(on)
    )
  } by {
    refusals.new_class_changes_no_order(old @classes, @classes, @mixins, on)
  }

  class
}

pub fn Definitions.add_layer(edit self, name: Str) -> Layer fails DefinitionError {
  claim if fails { identical(self, old self) }
  claim @keeps_calls_of(old self)

  @layers.add(name)
}

pub fn Definitions.add_selector(edit self, name: Str, arity: u32) -> Selector
    fails DefinitionError {
  claim if fails { identical(self, old self) }
  claim @keeps_calls_of(old self)

  selector = @selectors.add(name, arity)
  @index.add_selector()
  selector
}

pub fn Definitions.add_method(edit self, method: Method, take expr: Expr<Action>)
    fails DefinitionError {
  claim if fails { identical(self, old self) }

  if @methods.has(method) { fail :method_exists("{@step(method)}") }
  arity = @selectors.arity(method.selector)
  may_call_next = method.role is :around | :primary
  summary = bodies.check(expr, arity, may_call_next, @classes, @selectors)
  if summary.sets_variables { holding.copy_variables_at_risk(edit expr) }
  @methods.add(method, Body { start: @archive.add(expr), next_calls: summary.next_calls })
  @index.add_method(method, MethodId(@methods.count() - 1))
}

pub fn Definitions.change_mixins(edit self, change: Change, put: Put) fails DefinitionError {
  claim if fails { identical(self, old self) }
  claim identical(self, Definitions { ..old self, mixins: @mixins })
  claim if succeeds { @mixins.is_after(old @mixins, change, put) }
  claim succeeds == (old self).may_change(change, put)

  Put { class, mixin, layer } = put
  (class_name, mixin_name) = (@classes.names.of(class), @classes.names.of(mixin))
  match change {
    :put_on => {
      if not @classes.is_mixin(mixin) { fail :not_a_mixin(mixin_name) }
      if @mixins.has(put) {
        fail :mixin_exists(class_name, mixin_name, @layers.names.of(layer))
      }
    }
    :take_off => {
      if not @mixins.has(put) {
        fail :mixin_not_on(class_name, mixin_name, @layers.names.of(layer))
      }
    }
  }

  // Fewer mixins can contradict an order too. One that's taken off may be what settles the order of
  // two ancestors, or what keeps a later mixin skipped.
  proposal = @mixins.propose(change, put)
  refusals.check_proposal(@classes, @mixins, proposal) catch fault { fail @refusal(fault, layer) }
  match change {
    :put_on => @mixins.add(put, brought: @classes.order(mixin))
    :take_off => @mixins.remove(put)
  }

  proof refusals.proposal_keeps_orders(@classes, old @mixins, @mixins, proposal)
}

fn Definitions.refusal(self, fault: NoOrder, layer: Layer) -> DefinitionError {
  match fault {
    :own_ancestor(culprit) => :own_ancestor(@classes.names.of(culprit), @layers.names.of(layer))
    :contradictory(culprit) =>
      :contradictory_under(@classes.names.of(culprit), @layers.names.of(layer))
  }
}

// Only a mixin that isn't there can be put on, and only one that is can be taken off. Either way,
// every class has to keep an order under the layer.
pub spec fn Definitions.may_change(self, change: Change, put: Put) -> Bool {
  Put { class, mixin, layer } = put
  is_there = @mixins.on(class, layer).has(mixin)
  wanted = @mixins.on_after(change, put)
  (if change is :put_on { @classes.is_mixin(mixin) and not is_there } else { is_there })
    and wanted.size <= Size.max_items()  // A Proposal can't hold a longer list.
    and refusals.leaves_orders(@classes, @mixins, Proposal { class, layer, mixins: wanted })
}

// Just this change was made, and a request that lacks its layer never notices.
pub spec fn Definitions.is_after(
  self,
  earlier: Definitions<Action>,
  change: Change,
  put: Put,
) -> Bool {
  @mixins.is_after(earlier.mixins, change, put)
    and identical(@classes, earlier.classes)
    and identical(@methods, earlier.methods)
    and every on: ActiveLayers {
      if not on.layers.has(put.layer) { @agrees_with(earlier, on) }
    }
}

pub inline fn Definitions.under(self, on: [Layer]) -> Hierarchy {
  Hierarchy { classes: @classes, mixins: @mixins, layers: on }
}

// The class and all of its ancestors under these layers, most specific first.
pub fn Definitions.order(self, active: ActiveLayers, class: Class) -> List<Class> fails Problem {
  claim if succeeds {
    @order_of(active, class) == result and c3.has_no_repeats(result)
  } else {
    @order_of(active, class) is none
  }

  proof hierarchy.order_is_consistent(@under(active.layers), class)
  var known = Orders.new()
  known.find(@under(active.layers), class) catch _ { fail @clash(active, class) }
}

fn Definitions.clash(self, active: ActiveLayers, class: Class) -> Problem {
  clashing = @under(active.layers).layers_that_mix(class)
  :layers_clash(@classes.names.of(class), clashing.map(layer => copy @layers.names.of(layer)))
}

pub fn Definitions.chain(
  self,
  active: ActiveLayers,
  class: Class,
  selector: Selector,
) -> List<Method> fails Problem {
  claim succeeds == (@order_of(active, class) is not none)
  claim if succeeds and @order_of(active, class) is some(own) {
    is_in_order(result, own) and every method: Method {
      result.has(method) == @methods.applies(method, own, selector, active)
    }
  }

  // The host is shown the same methods that a call is given.
  claim if succeeds {
    every ids: List<MethodId> {
      if @is_chain_of(ids, active, class, selector) {
        result == as_listed(with_ids(@index.methods, ids))
      }
    }
  }

  order = @order(active, class)
  chain = @methods.chain(order, selector, active)
  prove every ids: List<MethodId> {
    if @is_chain_of(ids, active, class, selector) {
      chain == as_listed(with_ids(@index.methods, ids))
    }
  } by {
    methods.one_listing(chain, ids, @index.methods, order, selector, active)
  }

  chain
}

// Leaves the methods of `chain` in `search`, and fails if there's nothing for the call to run.
pub fn Definitions.find_callable(
  self,
  edit search: Search,
  edit known: OrderCache,
  active: ActiveLayers,
  class: Class,
  selector: Selector,
) fails Problem {
  proved require known.is_current(@classes, @mixins)

  claim known.is_current(@classes, @mixins)
  claim if succeeds { @is_chain_of(search.methods, active, class, selector) }
  claim succeeds == @is_callable(active, class, selector)

  if @classes.is_mixin(class) { fail :mixin_has_no_objects(@classes.names.of(class)) }
  if @under(active.layers).is_mixed(class) {
    order = known.find(@under(active.layers), class) catch _ { fail @clash(active, class) }
    proof hierarchy.order_is_consistent(@under(active.layers), class)
    search.run(@index, order, selector, active)
  } else {
    search.run(@index, @classes.order(class), selector, active)
  }

  if not search.has_primary {
    fail :no_primary_method(@classes.names.of(class), @selectors.names.of(selector))
  }
}

pub spec fn Definitions.order_of(self, active: ActiveLayers, class: Class) -> List<Class>? {
  @under(active.layers).order(class)
}

// The ids are those of the call's methods and no others, each ahead of those that it wraps.
pub spec fn Definitions.is_chain_of(
  self,
  ids: [MethodId],
  active: ActiveLayers,
  class: Class,
  selector: Selector,
) -> Bool {
  @order_of(active, class) is some(order) and is_chain(ids, @index.methods, order, selector, active)
}

// The class isn't a mixin, and a primary method applies.
pub spec fn Definitions.is_callable(
  self,
  active: ActiveLayers,
  class: Class,
  selector: Selector,
) -> Bool {
  @order_of(active, class) is some(order)
    and not @classes.is_mixin(class)
    and any method in @index.methods {
      method.role is :primary and is_for(method, order, selector, active)
    }
}

// The call can be made, and these are its methods.
pub spec fn Definitions.resolves_to(
  self,
  ids: [MethodId],
  active: ActiveLayers,
  class: Class,
  selector: Selector,
) -> Bool {
  opaque

  @is_chain_of(ids, active, class, selector) and @is_callable(active, class, selector)
}

// Every call that was possible still is, and has the same methods.
pub spec fn Definitions.keeps_calls_of(self, earlier: Definitions<Action>) -> Bool {
  @keeps_handles_of(earlier)
    and identical(@mixins, earlier.mixins)
    and (every on: List<Layer> { @under(on).keeps_orders_of(earlier.under(on)) })
    and every ids: List<MethodId> {
      every active: ActiveLayers {
        every class: Class {
          every selector: Selector {
            if earlier.resolves_to(ids, active, class, selector) {
              @resolves_to(ids, active, class, selector)
            }
          }
        }
      }
    }
}

// Under these layers, both give each class the same order, and each call the same methods.
pub spec fn Definitions.agrees_with(
  self,
  other: Definitions<Action>,
  active: ActiveLayers,
) -> Bool {
  every class: Class {
    @order_of(active, class) == other.order_of(active, class) and every selector: Selector {
      @is_callable(active, class, selector) == other.is_callable(active, class, selector)
        and every ids: List<MethodId> {
          @is_chain_of(ids, active, class, selector)
            == other.is_chain_of(ids, active, class, selector)
        }
    }
  }
}

pub spec fn Definitions.has_handles(
  self,
  request: Request,
  class: ClassHandle,
  selector: SelectorHandle,
) -> Bool {
  @layers.has_all(request) and @classes.names.has(class) and @selectors.names.has(selector)
}

pub spec fn Definitions.keeps_handles_of(self, earlier: Definitions<Action>) -> Bool {
  @classes.names.keeps_handles_of(earlier.classes.names)
    and @layers.names.keeps_handles_of(earlier.layers.names)
    and @selectors.names.keeps_handles_of(earlier.selectors.names)
}

pub fn Definitions.step(self, method: Method) -> Step {
  Step {
    role: method.role,
    class: @classes.names.of(method.class),
    selector: @selectors.names.of(method.selector),
    layer: method.layer.map(layer => copy @layers.names.of(layer)),
  }
}

pub proof fn same_mixins_same_calls<Action: Owned>(
  before: Definitions<Action>,
  after: Definitions<Action>,
  active: ActiveLayers,
) {
  require identical(after.classes, before.classes), identical(after.index, before.index)
  require every class: Class {
    every layer in active.layers {
      after.mixins.on(class, layer) == before.mixins.on(class, layer)
    }
  }

  claim after.agrees_with(before, active)

  hierarchy.same_mixins_same_orders(before.classes, before.mixins, after.mixins, active.layers)
}
