// Gives each definition and call to both the runtime and the model, and expects them to agree. The
// other files in this folder make up the products and the calls.

import layered { Class, Expr, Layer, Object, Request, Role, Runtime, Selector, Value }
import random { Rng }
import ../model { ClassInfo, Host, HostFailed, Method, Model, Put, Run }

// Selector number n takes n arguments, and sends only to those below it, so every call ends.
pub data World {
  rng: Rng,
  runtime: Runtime<Text>,
  model: Model,
  classes: List<Class> = [],
  // Other runtimes' classes, for the objects that the host gives.
  other_classes: List<Class> = [],
  layers: List<Layer> = [],
  selectors: List<Selector> = [],
  // The calls, the chains and the layer sets that the cache should have.
  calls: Set<(List<Int>, Class, Selector)> = Set(),
  chains: Set<List<Text>> = Set(),
  layer_sets: Set<List<Int>> = Set(),
  usage: Usage = Usage {},
}

// What the latest call needed, by the model's count.
pub data Usage { registers: Size = 0, steps: Size = 0 }

pub fn World.new(
  seed: Int,
  max_steps: Size = 1_000_000,
  max_text_bytes: Size = 1_000_000_000,
  max_registers: Size = 1_000_000,
) -> World {
  // With little room for code, a chain is often replaced while it waits for a send.
  var rng = random.new(seed)
  code_bytes = [0, 512, 1024, 2048, 1 << 13, 1 << 24][rng.below(6)]
  var world = World {
    rng,
    runtime: Runtime.new(
      code_bytes: code_bytes,
      max_registers: max_registers,
      max_steps: max_steps,
      max_text_bytes: max_text_bytes,
    ),
    model: Model { max_registers, max_steps, max_text_bytes },
  }

  // The cache treats a request's first four layers differently from the rest.
  for number in 0..[3, 3, 7][world.rng.below(3)] {
    world.layers.push(world.runtime.add_layer("L{number}"))
  }

  for arity in 0..3 {
    world.selectors.push(world.runtime.add_selector("s{arity}", u32(arity)))
    world.model.selectors[world.selectors[arity]] = "s{arity}"
  }

  world.add_class()
  world
}

pub fn World.any_class(edit self) -> Class { @classes[@rng.below(@classes.size)] }

pub fn World.add_class(edit self) {
  var parents = List<Class>()
  for _ in 0..min(@classes.size, 1 + @rng.below(3)) { parents.push_unique(@any_class()) }
  @define_class(parents, is_mixin: not @classes.is_empty() and @rng.below(5) == 0)
}

pub fn World.define_class(edit self, parents: [Class], is_mixin: Bool) {
  name = "C{@classes.size}"
  if @model.ancestors([], parents) is none {
    expect @runtime.add_class(name, parents) fails :contradictory_order(_, _)
    return
  }

  for layer in 0..@layers.size {
    if @model.ancestors([layer], parents) is not none { continue }
    _ = @runtime.add_class(name, parents) catch error {
      expect error == :contradictory_under(name, "L{layer}")
      return
    }

    panic("{name} was accepted with no order under L{layer}")
  }

  class = if is_mixin {
    @runtime.add_mixin(name, parents)
  } else {
    @runtime.add_class(name, parents)
  }

  @classes.push(class)
  @model.classes[class] = ClassInfo { name, is_mixin, parents }
  expect @runtime.linearization(class) == @model.order([], class).map(order => @names(order))
}

fn World.names(self, classes: [Class]) -> List<Text> {
  classes.map(class => @model.classes[class].name)
}

pub fn World.put_mixin(edit self, put: Put) {
  reasons = @reasons_against(put)
  @runtime.put_mixin(put.class, put.mixin, @layers[put.layer]) catch error {
    expect reasons.has(error)
    return
  }

  expect reasons.is_empty()
  @model.puts.push(put)
  @forget_calls()
}

fn World.reasons_against(self, put: Put) -> List<layered.DefinitionError> {
  (mixin, layer) = (@model.classes[put.mixin], "L{put.layer}")
  if not mixin.is_mixin { return [:not_a_mixin(mixin.name)] }
  if @model.puts.has(put) {
    return [:mixin_exists(@model.classes[put.class].name, mixin.name, layer)]
  }

  @faults_under(put.layer, @model.puts + [put])
}

// A refusal may name any class that these mixins would leave with no order.
fn World.faults_under(self, layer: Int, puts: [Put]) -> List<layered.DefinitionError> {
  changed = Model { ..@model, methods: [], puts }
  var reasons = List<layered.DefinitionError>()
  for class, info in changed.classes {
    if changed.above([layer], class).has(class) {
      reasons.push(:own_ancestor(info.name, "L{layer}"))
    } else if changed.order([layer], class) is none {
      reasons.push(:contradictory_under(info.name, "L{layer}"))
    }
  }

  reasons
}

pub fn World.take_off_mixin(edit self, put: Put) {
  others = @model.puts.filter(other => other != put)
  reasons: List<layered.DefinitionError> = if @model.puts.has(put) {
    @faults_under(put.layer, others)
  } else {
    [:mixin_not_on(@model.classes[put.class].name, @model.classes[put.mixin].name, "L{put.layer}")]
  }

  @runtime.take_off_mixin(put.class, put.mixin, @layers[put.layer]) catch error {
    expect reasons.has(error)
    return
  }

  expect reasons.is_empty()
  @model.puts = others
  @forget_calls()
}

// Most methods first tell the host their name and their arguments.
pub fn World.define(edit self, class: Class, arity: Int, role: Role, layer: Int, expr: Expr<Text>) {
  selector = @selectors[arity]
  name =
    "{role.name} {@model.classes[class].name}.s{arity}{if layer < 0 { "" } else { " in L{layer}" }}"
  greeting = Expr<Text>.host(name, List.filled_by(arity, i => :argument(u32(i))))
  body = if @rng.below(3) == 0 { expr } else { Expr<Text>.block([greeting, expr]) }
  if @model.methods.any(method => method.name == name) {
    expect @runtime.add_method(
      class,
      selector,
      role,
      body,
      @layers.get(layer),
    ) fails :method_exists(_)
  } else {
    @runtime.add_method(class, selector, role, body, @layers.get(layer))
    @model.methods.push(Method { class, selector, role, layer, name, body })
    @forget_calls()
  }
}

pub fn World.forget_calls(edit self) { (@calls, @chains, @layer_sets) = (Set(), Set(), Set()) }

fn World.compare_listings(self, layers: [Int], class: Class, selector: Selector) {
  request = Request(layers.map(number => @layers[number]))
  shown_order = @runtime.linearization(class, request) catch problem { ["{problem}"] }
  shown_chain = (@runtime.chain(request, class, selector).map(step => "{step}")) catch problem {
    ["{problem}"]
  }

  order = @model.order(layers, class) else {
    expect shown_order == ["{@model.clash(layers, class)}"] and shown_chain == shown_order
    return
  }

  listed = @model.applicable(layers, order, selector, :around)
    + @model.applicable(layers, order, selector, :before)
    + @model.applicable(layers, order, selector, :primary)
    + @model.applicable(layers, order, selector, :after).reversed()
  expect shown_order == @names(order)
  expect shown_chain == listed.map(method => method.name)
}

pub fn World.compare(edit self, layers: [Int], class: Class, arguments: [Value], fields: [Value]) {
  request = Request(layers.map(number => @layers[number]))
  (object, selector) = (Object { class, id: 1 }, @selectors[arguments.size])

  @compare_listings(layers, class, selector)

  var host = Host { patience: if @rng.below(4) == 0 { @rng.below(8) } else { 200 }, fields }
  var run = Run { model: @model, layers, host }
  expected = ("= {run.send(object, selector, arguments)}") catch error {
    match error {
      layered.Problem(problem) => {
        if run.running is some(method) { "{method}: {problem}" } else { "{problem}" }
      }
      HostFailed(_) => "host failed"
    }
  }

  actual = ("= {@runtime.send(request, object, selector, arguments, (action, values) => host.perform(action, values))}") catch error {
    match error {
      layered.CallError(failure) => "{failure}"
      HostFailed(_) => "host failed"
    }
  }

  expect host.log == run.host.log
  expect actual == expected
  @usage = Usage { registers: run.most_held, steps: run.steps }

  layer_set = Set.of(layers).keys().sorted()
  @layer_sets.add(layer_set)
  for (called, sent, chain) in run.calls {
    @calls.add((layer_set, called, sent))
    @chains.add(chain)
  }

  size = @runtime.cache_size()
  expect size.calls == @calls.size and size.chains == @chains.size

  // The cache may hold parts of the requests' sets as well.
  expect size.layer_sets >= @layer_sets.size
}
