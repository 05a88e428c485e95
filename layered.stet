// A method runtime for one product with different additions for every client.

pub module

import ./core/bodies
import ./core/cache { Cache }
import ./core/classes
import ./core/code_store { default_code_bytes }
import ./core/definitions { Definitions }
import ./core/errors
import ./core/layers
import ./core/limits { Limits }
import ./core/listing
import ./core/machine { Machine }
import ./core/methods { Method }
import ./core/mixins { Change, Put }
import ./core/names
import ./core/refusals
import ./core/selectors
import ./core/values

pub type Class = classes.ClassHandle
pub type Layer = layers.LayerHandle
pub type Selector = selectors.SelectorHandle
pub type Role = methods.Role
pub type Expr<Action: Owned> = bodies.Expr<Action>
pub type Value = values.Value
pub type Object = values.Object
pub type Request = layers.Request
pub type Step = definitions.Step
pub type CacheSize = cache.CacheSize
pub type DefinitionError = errors.DefinitionError
pub type CallError = machine.CallError
pub type Problem = errors.Problem
pub type HandleKind = errors.HandleKind

// These only make Class, Layer and Selector three types. A program has no need to name them.
pub type ClassKind = classes.ClassKind
pub type LayerKind = layers.LayerKind
pub type SelectorKind = selectors.SelectorKind

pub type Runtime<Action: Owned> { definitions: Definitions<Action>, cache: Cache, machine: Machine }
  // No chain in the cache is stale, or is filed under another request's layers, even after an
  // error.
  claim @cache.is_current(@definitions)
  // A call's memory doesn't outlive it, however it ends.
  claim @machine.is_idle()
  // A handle that it takes now is good for the rest of its life, and so for its later copies too.
  claim every method { @definitions.keeps_handles_of((old self).definitions) }

// `max_depth` limits how deeply methods' own sends may nest, and `max_registers` how many values
// they may hold while they wait, at up to 24 bytes each. So a runaway recursion fails its request
// before its frames use up the memory of all the others. `code_bytes` is the most memory that
// chains' code may take, apart from those that a call is in and 16 others. With less, more chains
// have to be joined again.
//
// `max_steps` and `max_text_bytes` stop a runaway loop or text. Each covers one call by the host,
// with its sends. A step is beginning a loop's body, a method's send, or a call of the next method
// that isn't the first since its caller began. Each join counts the bytes of the text that it
// makes.
pub fn Runtime.new(
  max_depth: Size = 1_000_000,
  code_bytes: Size = default_code_bytes,
  max_registers: Size = 16_000_000,
  max_steps: Size = 100_000_000,
  max_text_bytes: Size = 1_000_000_000,
) -> Runtime<Action> {
  Runtime {
    definitions: Definitions.new(),
    cache: Cache.new(code_bytes),
    machine: Machine.new(Limits { max_depth, max_registers, max_steps, max_text_bytes }),
  }
}

// Adds a class. Its parents are classes or mixins, most specific first.
pub fn Runtime.add_class(edit self, name: Str, parents: [Class] = []) -> Class
    fails DefinitionError {
  @define_class(name, parents, is_mixin: false)
}

// Adds a mixin, which is inherited as a class is, but has no objects of its own.
pub fn Runtime.add_mixin(edit self, name: Str, parents: [Class] = []) -> Class
    fails DefinitionError {
  @define_class(name, parents, is_mixin: true)
}

fn Runtime.define_class(edit self, name: Str, parents: [Class], is_mixin: Bool) -> Class
    fails DefinitionError {
  claim if fails { identical(self, old self) }
  claim if succeeds {
    @definitions.classes.names.has(result)
      and every parent in parents { (old @definitions).classes.names.has(parent) }
  }

  // The order keeps the parents as the host declared them, and only a contradiction refuses them,
  // either in the base product or under one layer.
  spec earlier = (old @definitions).classes
  spec declared = parents.map(parent => names.meant_by(parent))
  claim if succeeds {
    added = names.meant_by(result)
    @definitions.classes.names.of(added) == name
      and @definitions.classes.is_mixin(added) == is_mixin
      and earlier.allows(@definitions.classes.order(added), declared)
  }

  claim if fails
      and earlier.names.find(name) is none
      and parents.all(parent => earlier.names.has(parent)) {
    (every order: List<classes.Class> { not earlier.allows(order, declared) })
      or any layer: layers.Layer {
        not refusals.alone(earlier, (old @definitions).mixins, layer).can_order(declared)
      }
  }

  own = parents.map(
    parent => @definitions.classes.names.own(parent) else fail DefinitionError.foreign(:class)
  )
  class = @definitions.add_class(name, own, is_mixin)
  @definitions.classes.names.handle(class)
}

// Adds a layer, which is more specific than all of the layers that were added before it.
pub fn Runtime.add_layer(edit self, name: Str) -> Layer fails DefinitionError {
  claim if fails { identical(self, old self) }
  claim succeeds == ((old self).find_layer(name) is none)
  claim if succeeds {
    @definitions.layers.names.has(result) and names.is_named(result, name)
  }

  // A new client is never given an earlier one's layer.
  claim if succeeds {
    every other: Layer {
      not (old @definitions).layers.names.has(other) or other.number < result.number
    }
  }

  layer = @definitions.add_layer(name)
  @definitions.layers.names.handle(layer)
}

// Adds a name for methods that take `arity` arguments, apart from their receiver.
pub fn Runtime.add_selector(edit self, name: Str, arity: u32 = 0) -> Selector
    fails DefinitionError {
  claim if fails { identical(self, old self) }
  claim if succeeds { @definitions.selectors.names.has(result) }

  selector = @definitions.add_selector(name, arity)
  @definitions.selectors.names.handle(selector)
}

// Adds a method to a class or a mixin. If it has a layer, only that layer's requests see it.
pub fn Runtime.add_method(
  edit self,
  class: Class,
  selector: Selector,
  role: Role,
  take body: Expr<Action>,
  layer: Layer? = none,
) fails DefinitionError {
  claim if fails { identical(self, old self) }
  claim if succeeds {
    @definitions.classes.names.has(class) and @definitions.selectors.names.has(selector)
  }

  claim if succeeds and layer is some(handle) { @definitions.layers.names.has(handle) }

  // It adds just this method, so a client's change never lands in another layer or the base
  // product.
  spec earlier = (old @definitions).methods.all()
  claim if succeeds {
    @definitions.methods.all().last() is some(added)
      and @definitions.methods.all() == earlier + [added]
      and added.class.number == class.number
      and added.selector.number == selector.number
      and added.role == role
      and added.layer?.number == layer?.number
  }

  var method = Method {
    class: @definitions.classes.names.own(class) else fail :foreign(:class),
    selector: @definitions.selectors.names.own(selector) else fail :foreign(:selector),
    role,
    layer: none,
  }

  if layer is some(handle) {
    method.layer = @definitions.layers.names.own(handle) else fail :foreign(:layer)
  }

  @definitions.add_method(method, body)

  // Only this and a change to a layer's mixins can change the chain of a call that was possible.
  @cache.clear()
}

// Makes the mixin a parent of the class, which may be a mixin too, in requests with the layer. It
// goes ahead of the declared parents, older layers' mixins and this layer's earlier ones, and is
// skipped if it's already one of those or of their ancestors.
pub fn Runtime.put_mixin(edit self, class: Class, mixin: Class, layer: Layer)
    fails DefinitionError {
  claim if fails { identical(self, old self) }

  // It adds just this mixin, other clients' requests never notice, and it's only refused for a
  // reason that it should be.
  claim if succeeds {
    @definitions.is_after(old @definitions, :put_on, put_meant_by(class, mixin, layer))
  }

  claim succeeds == (old self).may_change(:put_on, class, mixin, layer)

  @change_mixins(:put_on, class, mixin, layer)
}

// Takes off a mixin that the layer put on this very class, and leaves things as if it never had.
// It's refused if that would leave a class with no order under the layer.
pub fn Runtime.take_off_mixin(edit self, class: Class, mixin: Class, layer: Layer)
    fails DefinitionError {
  claim if fails { identical(self, old self) }

  // It removes just this mixin, other clients' requests never notice, and it's only refused for a
  // reason that it should be.
  claim if succeeds {
    @definitions.is_after(old @definitions, :take_off, put_meant_by(class, mixin, layer))
  }

  claim succeeds == (old self).may_change(:take_off, class, mixin, layer)

  @change_mixins(:take_off, class, mixin, layer)
}

fn Runtime.change_mixins(edit self, change: Change, class: Class, mixin: Class, layer: Layer)
    fails DefinitionError {
  spec earlier = old @definitions
  claim every on: layers.ActiveLayers {
    if not on.layers.has(names.meant_by(layer)) { @definitions.agrees_with(earlier, on) }
  } by {
    definitions.same_mixins_same_calls(earlier, @definitions, on)
  }

  put = Put {
    class: @definitions.classes.names.own(class) else fail :foreign(:class),
    mixin: @definitions.classes.names.own(mixin) else fail :foreign(:class),
    layer: @definitions.layers.names.own(layer) else fail :foreign(:layer),
  }

  @definitions.change_mixins(change, put)
  @cache.clear()
}

spec fn Runtime.may_change(self, change: Change, class: Class, mixin: Class, layer: Layer) -> Bool {
  @definitions.classes.names.has(class)
    and @definitions.classes.names.has(mixin)
    and @definitions.layers.names.has(layer)
    and @definitions.may_change(change, put_meant_by(class, mixin, layer))
}

spec fn put_meant_by(class: Class, mixin: Class, layer: Layer) -> Put {
  Put { class: names.meant_by(class), mixin: names.meant_by(mixin), layer: names.meant_by(layer) }
}

// Finds a class or a mixin.
pub fn Runtime.find_class(self, name: Str) -> Class? {
  claim if result is some(found) {
    @definitions.classes.names.own(found) is some(class)
      and @definitions.classes.names.of(class) == name
  }

  @definitions.classes.names.handle(try @definitions.classes.names.find(name))
}

pub fn Runtime.find_layer(self, name: Str) -> Layer? {
  // A client's name finds its own layer, and nobody else's.
  claim every layer: Layer {
    (result == layer) == (@definitions.layers.names.has(layer) and names.is_named(layer, name))
  }

  @definitions.layers.names.handle(try @definitions.layers.names.find(name))
}

pub fn Runtime.find_selector(self, name: Str) -> Selector? {
  claim if result is some(found) {
    @definitions.selectors.names.own(found) is some(own)
      and @definitions.selectors.names.of(own) == name
  }

  @definitions.selectors.names.handle(try @definitions.selectors.names.find(name))
}

// Names the class and all of its ancestors, most specific first, under the request's layers.
pub fn Runtime.linearization(self, class: Class, request: Request = Request()) -> List<Text>
    fails Problem {
  claim if succeeds {
    @definitions.classes.names.has(class) and @definitions.layers.has_all(request)
  }

  own = @definitions.classes.names.own(class) else fail :foreign(:class)
  active = @definitions.layers.active(request) else fail :foreign(:layer)
  @definitions.order(active, own).map(ancestor => copy @definitions.classes.names.of(ancestor))
}

// Calls the receiver's methods for a selector, under the request's layers. `host` carries out their
// `:host` expressions, and its failure ends the call and is passed on.
pub fn Runtime.send<Action: Owned + Copy, E>(
  edit self,
  request: Request,
  receiver: Object,
  selector: Selector,
  arguments: [Value],
  host: fn(Action, [Value]) -> Value fails E,
) -> Value fails CallError | E {
  claim if succeeds { @definitions.has_handles(request, receiver.class, selector) }

  @machine.send(@definitions, edit @cache, request, receiver, selector, arguments, host)
}

// Lists the methods that apply to a call: around, before, primary and then after methods, each in
// the order that the call would reach them.
pub fn Runtime.chain(self, request: Request, class: Class, selector: Selector) -> List<Step>
    fails Problem {
  claim if succeeds { @definitions.has_handles(request, class, selector) }
  claim if @definitions.has_handles(request, class, selector) {
    any on: layers.ActiveLayers {
      on.are_those_of(request)
        and succeeds == (@definitions.order_of(on, names.meant_by(class)) is not none)
    }
  }

  // The host is shown the methods that `send` would enter for this request.
  claim if succeeds and @definitions.selectors.names.own(selector) is some(sent) {
    any on: layers.ActiveLayers {
      on.are_those_of(request) and every ids: List<methods.MethodId> {
        if @definitions.is_chain_of(ids, on, names.meant_by(class), sent) {
          entered = methods.with_ids(@definitions.index.methods, ids)
          result == methods.as_listed(entered).map(method => @definitions.step(method))
        } else {
          true
        }
      }
    }
  }

  (own_class, own_selector) = @own(class, selector)
  active = @definitions.layers.active(request) else fail :foreign(:layer)
  @definitions.chain(active, own_class, own_selector).map(method => @definitions.step(method))
}

// Prints a call's plain bytecode, under the names of the methods that it came from. What usually
// runs is a packed form, which takes the same steps in fewer instructions.
pub fn Runtime.bytecode<Action: Owned + Copy + Shown>(
  edit self,
  request: Request,
  class: Class,
  selector: Selector,
) -> Text fails Problem {
  (own_class, own_selector) = @own(class, selector)
  set = @cache.layer_set(@definitions, request) else fail :foreign(:layer)
  id = @cache.resolve(@definitions, set, own_class, own_selector)
  listing.text(@cache.chains.link_plainly(@definitions, id), @definitions)
}

fn Runtime.own(self, class: Class, selector: Selector) -> (classes.Class, selectors.Selector)
    fails Problem {
  (
    @definitions.classes.names.own(class) else fail :foreign(:class),
    @definitions.selectors.names.own(selector) else fail :foreign(:selector),
  )
}

pub fn Runtime.cache_size(self) -> CacheSize {
  // The host is never told that the cache is empty while clearing it would free something.
  claim if result == Cache.new(0).size() { @cache.is_empty() }

  @cache.size()
}

// Empties the cache, and frees its memory. Otherwise it grows with each new class, selector and
// layer set that's called, until a method is added or a mixin is put on or taken off. So a host
// whose requests keep bringing new combinations of layers can call this when the cache grows too
// large.
pub fn Runtime.clear_cache(edit self) { @cache.free() }
