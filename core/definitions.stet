// Everything that the developers have defined. A call only reads this.

import ./archive { Archive }
import ./bodies { Expr }
import ./classes { Class, ClassHandle, Classes }
import ./errors { DefinitionError, Problem }
import ./hierarchy { Hierarchy, ancestors_from, reachable }
import ./index { MethodIndex, Search }
import ./layers { ActiveLayers, Layer, LayerHandle, Layers, Request }
import ./methods {
  Method, MethodId, Methods, Role, as_listed, is_chain, is_for, is_in_order, with_ids,
}
import ./mixins { Mixins, Put }
import ./orders { OrderCache, Orders }
import ./selectors { Selector, SelectorHandle, Selectors }

// Where a body is in the archive, and in how many places it calls the next method.
pub data Body { start: Size, next_sites: Int }

pub type Definitions<Action: Owned> {
  pub readonly classes: Classes = Classes.new(),
  pub readonly layers: Layers = Layers.new(),
  pub readonly mixins: Mixins = Mixins.new(),
  pub readonly selectors: Selectors = Selectors.new(),
  pub readonly methods: Methods<Body> = Methods.new(),
  pub readonly archive: Archive<Action> = Archive.new(),
  pub readonly index: MethodIndex = MethodIndex.new(),
}
  // The index is never out of date.
  claim @index.methods == @methods.all() and @index.orders == @classes.orders()

pub fn Definitions.new() -> Definitions<Action> { Definitions {} }

// A method of a chain, by name. It prints as "before Audited.total in acme".
pub data Step { role: Role, class: Text, selector: Text, layer: Text? }

Step is Shown {
  fn text(self) -> Text {
    method = "{@role.name} {@class}.{@selector}"
    if @layer is some(layer) { "{method} in {layer}" } else { method }
  }
}

pub fn Definitions.add_class(edit self, name: Str, parents: [Class], is_mixin: Bool) -> Class
    fails DefinitionError {
  claim if fails { identical(self, old self) }
  claim @keeps_calls_of(old self)

  if @layer_against(parents) is some(layer) {
    _ = @classes.ancestors_for(name, parents)  // A fault in the base product is reported first.
    fail :contradictory_under(name, @layers.name(layer))
  }

  class = @classes.add(name, parents, is_mixin)
  @index.add_class(@classes.order(class))
  class
}

// The oldest layer whose mixins would leave a new class with these parents no order.
fn Definitions.layer_against(self, parents: [Class]) -> Layer? {
  // An only parent has an order under every layer, and there's nothing for that to contradict.
  if parents.size < 2 { return none }

  ancestors = Set.of(parents.flat_map(parent => copy @classes.order(parent)))
  mixing = Set.of(ancestors.keys().flat_map(ancestor => @mixins.layers_on(ancestor)))
  mixing.keys().filter(layer => not @can_join(parents, layer)).min_by(layer => layer.number)
}

fn Definitions.can_join(self, parents: [Class], layer: Layer) -> Bool {
  var known = Orders.new()
  parent_orders = parents.map(parent => known.find(@under([layer]), parent) catch _ {
    panic("it has an order under each layer")
  })

  ancestors_from(parent_orders, declared: parents.size) is not none
}

pub fn Definitions.add_layer(edit self, name: Str) -> Layer fails DefinitionError {
  claim if fails { identical(self, old self) }
  claim @keeps_calls_of(old self)

  @layers.add(name)
}

pub fn Definitions.add_selector(edit self, name: Str, arity: u32) -> Selector
    fails DefinitionError {
  claim if fails { identical(self, old self) }
  claim @keeps_calls_of(old self)

  selector = @selectors.add(name, arity)
  @index.add_selector()
  selector
}

pub fn Definitions.add_method(edit self, method: Method, take expr: Expr<Action>)
    fails DefinitionError {
  claim if fails { identical(self, old self) }

  if @methods.has(method) { fail :method_exists("{@step(method)}") }
  arity = @selectors.arity(method.selector)
  may_call_next = method.role is :around | :primary
  next_sites = bodies.check(expr, arity, may_call_next, @classes, @selectors)
  @methods.add(method, Body { start: @archive.add(expr), next_sites })
  @index.add_method(method, MethodId(@methods.count() - 1))
}

pub fn Definitions.put_mixin(edit self, put: Put) fails DefinitionError {
  claim if fails { identical(self, old self) }

  Put { class, mixin, layer } = put
  if not @classes.is_mixin(mixin) { fail :not_a_mixin(@classes.name(mixin)) }
  if @mixins.on(class, layer).has(mixin) {
    fail :mixin_exists(@classes.name(class), @classes.name(mixin), @layers.name(layer))
  }

  @check_orders(put)
  @mixins.add(put, brought: @classes.order(mixin))
}

// Only the class's order can change, and those of its descendants under the layer.
fn Definitions.check_orders(self, put: Put) fails DefinitionError {
  alone = [put.layer]
  proposal = Hierarchy { ..@under(alone), proposed: put }
  var known = Orders.new()
  for class in reachable(put.class, each => @children_under(put.layer, each)) {
    _ = known.find(proposal, class) catch fault {
      layer = @layers.name(put.layer)
      match fault {
        :own_ancestor(culprit) => fail :own_ancestor(@classes.name(culprit), layer)
        :contradictory(culprit) => fail :contradictory_under(@classes.name(culprit), layer)
      }
    }
  }
}

fn Definitions.children_under(self, layer: Layer, class: Class) -> List<Class> {
  copy @classes.children(class) + @mixins.classes_with(class, layer)
}

pub inline fn Definitions.under(self, on: [Layer]) -> Hierarchy {
  Hierarchy { classes: @classes, mixins: @mixins, layers: on }
}

// The class and all of its ancestors under these layers, most specific first.
pub fn Definitions.order(self, active: ActiveLayers, class: Class) -> List<Class> fails Problem {
  var known = Orders.new()
  known.find(@under(active.layers), class) catch _ { fail @clash(active, class) }
}

fn Definitions.clash(self, active: ActiveLayers, class: Class) -> Problem {
  clashing = @under(active.layers).layers_that_mix(class)
  :layers_clash(@classes.name(class), clashing.map(layer => copy @layers.name(layer)))
}

pub fn Definitions.chain(
  self,
  active: ActiveLayers,
  class: Class,
  selector: Selector,
) -> List<Method> fails Problem {
  claim if succeeds { is_in_order(result, @order(active, class)) }
  claim if succeeds {
    every method: Method {
      result.has(method) == @methods.applies(method, @order(active, class), selector, active)
    }
  }

  // The host is shown the same methods that a call is given.
  claim every ids: List<MethodId> {
    if succeeds and @is_chain_of(ids, active, class, selector) {
      result == as_listed(with_ids(@index.methods, ids))
    }
  } by {
    methods.one_listing(result, ids, @index.methods, @order(active, class), selector, active)
  }

  @methods.chain(@order(active, class), selector, active)
}

// Leaves the methods of `chain` in `search`, and fails if there's nothing for the call to run.
pub fn Definitions.find_callable(
  self,
  edit search: Search,
  edit known: OrderCache,
  active: ActiveLayers,
  class: Class,
  selector: Selector,
) fails Problem {
  claim if succeeds { @is_chain_of(search.methods, active, class, selector) }
  claim succeeds == @is_callable(active, class, selector)

  if @classes.is_mixin(class) { fail :mixin_has_no_objects(@classes.name(class)) }
  if @under(active.layers).is_mixed(class) {
    order = known.find(@under(active.layers), class) catch _ { fail @clash(active, class) }
    search.run(@index, order, selector, active)
  } else {
    search.run(@index, @classes.order(class), selector, active)
  }

  if not search.has_primary {
    fail :no_primary_method(@classes.name(class), @selectors.name(selector))
  }
}

// The ids are those of the call's methods and no others, each ahead of those that it wraps.
pub spec fn Definitions.is_chain_of(
  self,
  ids: [MethodId],
  active: ActiveLayers,
  class: Class,
  selector: Selector,
) -> Bool {
  @index.orders.get(class.number) is some(order)
    and is_chain(ids, @index.methods, order, selector, active)
}

// The class isn't a mixin, and a primary method applies.
pub spec fn Definitions.is_callable(
  self,
  active: ActiveLayers,
  class: Class,
  selector: Selector,
) -> Bool {
  @index.orders.get(class.number) is some(order)
    and not @classes.is_mixin(class)
    and any method in @index.methods {
      method.role is :primary and is_for(method, order, selector, active)
    }
}

// The call can be made, and these are its methods.
pub spec fn Definitions.resolves_to(
  self,
  ids: [MethodId],
  active: ActiveLayers,
  class: Class,
  selector: Selector,
) -> Bool {
  opaque

  @is_chain_of(ids, active, class, selector) and @is_callable(active, class, selector)
}

// Every call that was possible still is, and has the same methods.
pub spec fn Definitions.keeps_calls_of(self, earlier: Definitions<Action>) -> Bool {
  @keeps_handles_of(earlier) and every ids: List<MethodId> {
    every active: ActiveLayers {
      every class: Class {
        every selector: Selector {
          if earlier.resolves_to(ids, active, class, selector) {
            @resolves_to(ids, active, class, selector)
          }
        }
      }
    }
  }
}

pub spec fn Definitions.has_handles(
  self,
  request: Request,
  class: ClassHandle,
  selector: SelectorHandle,
) -> Bool {
  @layers.has_all(request) and @classes.has(class) and @selectors.has(selector)
}

pub spec fn Definitions.keeps_handles_of(self, earlier: Definitions<Action>) -> Bool {
  (every handle: ClassHandle { not earlier.classes.has(handle) or @classes.has(handle) })
    and (every handle: LayerHandle { not earlier.layers.has(handle) or @layers.has(handle) })
    and (every handle: SelectorHandle {
      not earlier.selectors.has(handle) or @selectors.has(handle)
    })
}

pub fn Definitions.step(self, method: Method) -> Step {
  Step {
    role: method.role,
    class: @classes.name(method.class),
    selector: @selectors.name(method.selector),
    layer: method.layer.map(layer => copy @layers.name(layer)),
  }
}
