// Builds random products, and serves random requests on both the runtime and the model.

import layered { Class, Expr, Layer, Object, Request, Role, Runtime, Selector, Value }
import random { Rng }
import ./model { ClassInfo, Host, HostFailed, Method, Model, Put, Run }

// Selector number n takes n arguments, and sends only to those below it, so every call ends.
type World {
  rng: Rng,
  runtime: Runtime<Text>,
  model: Model,
  classes: List<Class> = [],
  // Other runtimes' classes, for the objects that the host gives.
  other_classes: List<Class> = [],
  layers: List<Layer> = [],
  selectors: List<Selector> = [],
  // The calls, the chains and the layer sets that the cache should have.
  calls: Set<(List<Int>, Class, Selector)> = Set(),
  chains: Set<List<Text>> = Set(),
  layer_sets: Set<List<Int>> = Set(),
  usage: Usage = Usage {},
}

// What the latest call needed, by the model's count.
data Usage { registers: Size = 0, steps: Size = 0 }

fn World.new(
  seed: Int,
  max_steps: Size = 1_000_000,
  max_text_bytes: Size = 1_000_000_000,
  max_registers: Size = 1_000_000,
) -> World {
  // With little room for code, a chain is often replaced while it waits for a send.
  var rng = random.new(seed)
  code_bytes = [0, 512, 1024, 2048, 1 << 13, 1 << 24][rng.below(6)]
  var world = World {
    rng,
    runtime: Runtime.new(
      code_bytes: code_bytes,
      max_registers: max_registers,
      max_steps: max_steps,
      max_text_bytes: max_text_bytes,
    ),
    model: Model { max_registers, max_steps, max_text_bytes },
  }

  // The cache treats a request's first four layers differently from the rest.
  for number in 0..[3, 3, 7][world.rng.below(3)] {
    world.layers.push(world.runtime.add_layer("L{number}"))
  }

  for arity in 0..3 {
    world.selectors.push(world.runtime.add_selector("s{arity}", u32(arity)))
    world.model.selectors[world.selectors[arity]] = "s{arity}"
  }

  world.add_class()
  world
}

fn World.any_class(edit self) -> Class { @classes[@rng.below(@classes.size)] }

fn World.add_class(edit self) {
  var parents = List<Class>()
  for _ in 0..min(@classes.size, 1 + @rng.below(3)) { parents.push_unique(@any_class()) }
  @define_class(parents, is_mixin: not @classes.is_empty() and @rng.below(5) == 0)
}

fn World.add_likely_mixin(edit self) {
  is_mixin = @rng.below(3) > 0
  parents = List.filled_by(@rng.below(5) / 2 + Int(not is_mixin), _ => @any_class())
  @define_class(Set.of(parents).keys(), is_mixin)
}

fn World.define_class(edit self, parents: [Class], is_mixin: Bool) {
  name = "C{@classes.size}"
  if @model.ancestors([], parents) is none {
    expect @runtime.add_class(name, parents) fails :contradictory_order(_, _)
    return
  }

  for layer in 0..@layers.size {
    if @model.ancestors([layer], parents) is not none { continue }
    _ = @runtime.add_class(name, parents) catch error {
      expect error == :contradictory_under(name, "L{layer}")
      return
    }

    panic("{name} was accepted with no order under L{layer}")
  }

  class = if is_mixin {
    @runtime.add_mixin(name, parents)
  } else {
    @runtime.add_class(name, parents)
  }

  @classes.push(class)
  @model.classes[class] = ClassInfo { name, is_mixin, parents }
  expect @runtime.linearization(class) == @model.order([], class).map(order => @names(order))
}

fn World.names(self, classes: [Class]) -> List<Text> {
  classes.map(class => @model.classes[class].name)
}

fn World.any_put(edit self) -> Put {
  Put { class: @any_class(), mixin: @any_class(), layer: @rng.below(@layers.size) }
}

fn World.put_mixin(edit self, put: Put) {
  reasons = @reasons_against(put)
  @runtime.put_mixin(put.class, put.mixin, @layers[put.layer]) catch error {
    expect reasons.has(error)
    return
  }

  expect reasons.is_empty()
  @model.puts.push(put)
  @forget_calls()
}

fn World.reasons_against(self, put: Put) -> List<layered.DefinitionError> {
  (mixin, layer) = (@model.classes[put.mixin], "L{put.layer}")
  if not mixin.is_mixin { return [:not_a_mixin(mixin.name)] }
  if @model.puts.has(put) {
    return [:mixin_exists(@model.classes[put.class].name, mixin.name, layer)]
  }

  @faults_under(put.layer, @model.puts + [put])
}

// A refusal may name any class that these mixins would leave with no order.
fn World.faults_under(self, layer: Int, puts: [Put]) -> List<layered.DefinitionError> {
  changed = Model { ..@model, methods: [], puts }
  var reasons = List<layered.DefinitionError>()
  for class, info in changed.classes {
    if changed.above([layer], class).has(class) {
      reasons.push(:own_ancestor(info.name, "L{layer}"))
    } else if changed.order([layer], class) is none {
      reasons.push(:contradictory_under(info.name, "L{layer}"))
    }
  }

  reasons
}

fn World.take_off_mixin(edit self, put: Put) {
  others = @model.puts.filter(other => other != put)
  reasons: List<layered.DefinitionError> = if @model.puts.has(put) {
    @faults_under(put.layer, others)
  } else {
    [:mixin_not_on(@model.classes[put.class].name, @model.classes[put.mixin].name, "L{put.layer}")]
  }

  @runtime.take_off_mixin(put.class, put.mixin, @layers[put.layer]) catch error {
    expect reasons.has(error)
    return
  }

  expect reasons.is_empty()
  @model.puts = others
  @forget_calls()
}

fn World.add_method(edit self) {
  (class, arity, role) = (@any_class(), @rng.below(3), Role.all[@rng.below(4)])
  layer = if @rng.below(2) == 0 { -1 } else { @rng.below(@layers.size) }
  var body: Expr<Text> = @any_expr(Context { arity, may_call_next: role is :around | :primary }, 3)
  if role is :around | :primary and @rng.below(2) == 0 {
    body = :when(:has_next, :subtract(:next, body), :int(1))
  }

  // A wide or a long body can't be packed, so chains of both forms get to send to each other.
  match @rng.below(60) {
    0 => body = :block([:join(List.filled(56 + @rng.below(12), :int(0))), body])
    1 => body = :block(List.filled(240 + @rng.below(20), Expr<Text>.join([])) + [body].list())
    else => {}
  }

  @define(class, arity, role, layer, body)
}

// Most methods first tell the host their name and their arguments.
fn World.define(edit self, class: Class, arity: Int, role: Role, layer: Int, expr: Expr<Text>) {
  selector = @selectors[arity]
  name =
    "{role.name} {@model.classes[class].name}.s{arity}{if layer < 0 { "" } else { " in L{layer}" }}"
  greeting = Expr<Text>.host(name, List.filled_by(arity, i => :argument(u32(i))))
  body = if @rng.below(3) == 0 { expr } else { Expr<Text>.block([greeting, expr]) }
  if @model.methods.any(method => method.name == name) {
    expect @runtime.add_method(
      class,
      selector,
      role,
      body,
      @layers.get(layer),
    ) fails :method_exists(_)
  } else {
    @runtime.add_method(class, selector, role, body, @layers.get(layer))
    @model.methods.push(Method { class, selector, role, layer, name, body })
    @forget_calls()
  }
}

fn World.forget_calls(edit self) { (@calls, @chains, @layer_sets) = (Set(), Set(), Set()) }

type Context { arity: Int, may_call_next: Bool, variables: List<Text> = [] }

// Most expressions give integers, or few calls would get far.
fn World.any_expr(edit self, context: Context, depth: Int) -> Expr<Text> {
  if depth == 0 { return @any_leaf(context) }
  a = @any_expr(context, @rng.below(depth))
  b = @any_expr(context, depth - 1)
  match @rng.below(19) {
    0 => :add(a, b)
    1 => :subtract(a, b)
    2 => :multiply(b, a)
    3 => :divide(b, a)
    4 => :when(@any_condition(context, depth - 1), a, b)
    5 => :block([a, b])
    6 => :host("show", [:join([a, :text("/")]), @any_condition(context, depth - 1), b])
    7 | 8 | 9 => {
      name = if @rng.below(2) == 0 { "x" } else { "y" }
      inner = Context { ..context, variables: context.variables + [copy name] }
      :let(name, a, :subtract(@any_expr(inner, depth - 1), :get(name)))
    }
    10 | 11 if @rng.choice(context.variables) is some(name) => :block([:set(name, b), a])
    12 => {
      step = Expr<Text>.block([b, :set("i", :add(:get("i"), :int(1)))])
      :let("i", :int(0), :block([:repeat(:less(:get("i"), :int(2)), step), a]))
    }
    13 if context.may_call_next => {
      :when(:has_next, :next_with(copy [a, b][..context.arity]), :int(3))
    }
    14 if context.arity > 0 => {
      arity = @rng.below(context.arity)
      other = Expr<Text>.constant(:object(Object { class: @any_class(), id: 2 }))
      :send(
        if @rng.below(2) == 0 { :receiver } else { other },
        @selectors[arity],
        copy [b][..arity],
      )
    }
    16 => :when(@any_condition(context, depth - 1), b, :block([:host("skipped", []), a]))
    17 => :when(:equal(:join([:text("n"), a]), :text("n1")), b, @any_leaf(context))
    else => b
  }
}

fn World.any_condition(edit self, context: Context, depth: Int) -> Expr<Text> {
  (a, b) = (@any_expr(context, depth), @any_leaf(context))
  match @rng.below(31) % 16 {
    0..=7 => :less(a, b)
    15 => a
    else => :equal(a, b)
  }
}

fn World.any_leaf(edit self, context: Context) -> Expr<Text> {
  match @rng.below(100) {
    0 => :raise(:int(7))
    1 => :block([])
    2 => :int(Int.max_value())
    3 => :int(Int.min_value())
    4 if context.arity > 0 => :send(:argument(0), @selectors[0], [])
    5 if context.may_call_next => :next
    6..=20 if context.may_call_next => :when(:has_next, :next, :int(2))
    21..=55 if @rng.choice(context.variables) is some(name) => :get(name)
    21..=75 if context.arity > 0 => :argument(u32(@rng.below(context.arity)))
    76..=85 => :host("field", [:receiver])
    else => :int(@rng.below(10) - 1)
  }
}

// The integers are at the edges of 8, 16, 32 and 64 bits, or reach them when they're doubled.
fn World.any_integer(edit self) -> Int {
  if @rng.below(2) == 0 { return @rng.below(12) - 4 }
  if @rng.below(4) == 0 { return [Int.min_value(), Int.max_value()][@rng.below(2)] }
  edge = 1 << [7, 15, 31, 61, 62, 62][@rng.below(6)]
  (edge + @rng.below(3) - 1) * [1, -1][@rng.below(2)]
}

fn World.any_value(edit self) -> Value {
  match @rng.below(24) {
    0 => :nil
    1 => :bool(@rng.below(2) == 0)
    2 => Value.of_text("t{@rng.below(2)}")
    3 => :object(Object { class: @any_class(), id: @rng.below(2) })
    else => :int(@any_integer())
  }
}

// Arithmetic on two arguments and x, where it matters which step fails first, and what ran before.
fn World.any_formula(edit self, depth: Int) -> Expr<Text> {
  if depth == 0 {
    return match @rng.below(10) {
      0..=2 => :int(@any_integer())
      3..=4 => :argument(u32(@rng.below(2)))
      5..=6 => :host("field", [:receiver])
      7..=8 => :get("x")
      else => :constant(@any_value())
    }
  }

  var a = @any_formula(depth - 1), b = @any_formula(@rng.below(depth) * @rng.below(2))
  if @rng.below(3) == 0 { swap(edit a, edit b) }
  match @rng.below(18) {
    0..=2 => :add(a, b)
    3..=5 => :subtract(a, b)
    6..=8 => :multiply(a, b)
    9..=10 => :divide(a, b)
    11 => :when(:less(a, b), @any_formula(0), @any_formula(depth - 1))
    12 => :when(:equal(a, b), @any_formula(depth - 1), @any_formula(0))
    13 => :let("x", a, :add(b, :get("x")))
    14..=15 => :block([:set("x", a), b])
    16 => :block([a, :repeat(:less(:host("count", []), :int(4)), :set("x", b)), :get("x")])
    else => [Expr<Text>.less(a, b), :equal(a, b), :block([a, b]), :join([a, b])][@rng.below(4)]
  }
}

type Kind = int | bool | text | object

fn World.any_kind(edit self) -> Kind { [Kind.int, :int, :bool, :text, :object][@rng.below(5)] }

// A method's first argument is of the same kind as its result, and its second is an integer. Each
// kind has a variable that's named after it.
type Signature { arity: Int, may_call_next: Bool, result: Kind }

// Any expression can turn up wherever its kind fits, such as a loop in a send's receiver, or the
// next method as a loop's condition.
fn World.any_of_kind(edit self, kind: Kind, signature: Signature, depth: Int) -> Expr<Text> {
  if depth == 0 { return @leaf_of_kind(kind, signature) }
  (other, shallower) = (@any_kind(), @rng.below(depth))
  (own, side) =
    (@any_of_kind(kind, signature, depth - 1), @any_of_kind(other, signature, shallower))
  match @rng.below(12) {
    0 | 1 => :let(other.name, side, own)
    2 => :block([side, own])
    3 => :block([:set(other.name, side), own])
    4 => :when(
      @any_of_kind(:bool, signature, shallower),
      own,
      @any_of_kind(kind, signature, shallower),
    )
    5 => {
      // The host's patience ends a loop that nothing else does.
      step = Expr<Text>.set("bool", :less(:host("count", [:receiver]), :int(9)))
      body = Expr<Text>.block(if @rng.below(2) == 0 { [step, side] } else { [side, step] })
      :block([:repeat(@any_of_kind(:bool, signature, shallower), body), own])
    }
    6 | 7 if kind == signature.result and signature.may_call_next => {
      :next_with(@any_arguments(signature.arity, signature, shallower))
    }
    8 if kind == signature.result and signature.arity > 0 => {
      arity = @rng.below(signature.arity)
      receiver = @any_of_kind(:object, signature, shallower)
      arguments = @any_arguments(arity, signature, shallower)
      :send(receiver, @selectors[arity], arguments)
    }
    else => match kind {
      :int => {
        var a = own, b = @any_of_kind(:int, signature, shallower)
        if @rng.below(2) == 0 { swap(edit a, edit b) }
        [Expr<Text>.add(a, b), :subtract(a, b), :multiply(a, b), :divide(a, :int(3))][@rng.below(4)]
      }
      :bool if other is :int and @rng.below(2) == 0 =>
        :less(side, @any_of_kind(:int, signature, shallower))
      :bool => :equal(side, @any_of_kind(other, signature, shallower))
      :text => :join([side, :text(".")])
      :object => own
    }
  }
}

fn World.any_arguments(
  edit self,
  arity: Int,
  signature: Signature,
  depth: Int,
) -> List<Expr<Text>> {
  [signature.result, :int][..arity].map(kind => @any_of_kind(kind, signature, depth))
}

fn World.leaf_of_kind(edit self, kind: Kind, signature: Signature) -> Expr<Text> {
  match (@rng.below(6), kind) {
    (0 | 1, _) => :get(kind.name)
    (2, _) if kind == signature.result and signature.may_call_next => :next
    (3, _) if kind == signature.result and signature.arity > 0 => :argument(0)
    (3, :int) if signature.arity > 1 => :argument(1)
    (3, :bool) if signature.may_call_next => :has_next
    (3, :object) => :receiver
    (4, _) if kind == signature.result => :host("field", [:receiver])
    (4, :int) => :host("count", [:receiver])
    else => :constant(@value_of_kind(kind))
  }
}

fn World.value_of_kind(edit self, kind: Kind) -> Value {
  match kind {
    :int => :int(@rng.below(9) - 2)
    :bool => :bool(@rng.below(3) == 0)
    :text => Value.of_text("t{@rng.below(3)}")
    :object => :object(Object { class: @classes[0], id: @rng.below(3) })
  }
}

fn World.given_value(edit self, kind: Kind) -> Value {
  if kind is :object and @rng.choice(@other_classes) is some(class) {
    return :object(Object { class, id: @rng.below(2) })
  }

  @value_of_kind(kind)
}

// The body ends by showing the host its variables, half of the time, in case one was overwritten.
fn World.any_body(edit self, signature: Signature) -> Expr<Text> {
  var body = @any_of_kind(signature.result, signature, @rng.below(5))
  if @rng.below(2) == 0 {
    shown = Expr<Text>.host("show", Kind.all.map(kind => Expr<Text>.get(kind.name)))
    body = :let("result", body, :block([shown, :get("result")]))
  }

  for kind in Kind.all {
    body = :let(kind.name, :constant(@value_of_kind(kind)), body)
  }

  body
}

fn World.serve_request(edit self) {
  layers =
    List.filled_by(@rng.below(@layers.size * @layers.size / 3 + 1), _ => @rng.below(@layers.size))
  arguments = List.filled_by(@rng.below(3), _ => Value.int(@rng.below(5) + 1))
  @compare(layers, @any_class(), arguments, fields: [:int(3), :int(-20), :int(1)])
}

fn World.compare_listings(self, layers: [Int], class: Class, selector: Selector) {
  request = Request(layers.map(number => @layers[number]))
  shown_order = @runtime.linearization(class, request) catch problem { ["{problem}"] }
  shown_chain = (@runtime.chain(request, class, selector).map(step => "{step}")) catch problem {
    ["{problem}"]
  }

  order = @model.order(layers, class) else {
    expect shown_order == ["{@model.clash(layers, class)}"] and shown_chain == shown_order
    return
  }

  listed = @model.applicable(layers, order, selector, :around)
    + @model.applicable(layers, order, selector, :before)
    + @model.applicable(layers, order, selector, :primary)
    + @model.applicable(layers, order, selector, :after).reversed()
  expect shown_order == @names(order)
  expect shown_chain == listed.map(method => method.name)
}

fn World.compare(edit self, layers: [Int], class: Class, arguments: [Value], fields: [Value]) {
  request = Request(layers.map(number => @layers[number]))
  (object, selector) = (Object { class, id: 1 }, @selectors[arguments.size])

  @compare_listings(layers, class, selector)

  var host = Host { patience: if @rng.below(4) == 0 { @rng.below(8) } else { 200 }, fields }
  var run = Run { model: @model, layers, host }
  expected = ("= {run.send(object, selector, arguments)}") catch error {
    match error {
      layered.Problem(problem) => {
        if run.running is some(method) { "{method}: {problem}" } else { "{problem}" }
      }
      HostFailed(_) => "host failed"
    }
  }

  actual = ("= {@runtime.send(request, object, selector, arguments, (action, values) => host.perform(action, values))}") catch error {
    match error {
      layered.CallError(failure) => "{failure}"
      HostFailed(_) => "host failed"
    }
  }

  expect host.log == run.host.log
  expect actual == expected
  @usage = Usage { registers: run.most_held, steps: run.steps }

  layer_set = Set.of(layers).keys().sorted()
  @layer_sets.add(layer_set)
  for (called, sent, chain) in run.calls {
    @calls.add((layer_set, called, sent))
    @chains.add(chain)
  }

  size = @runtime.cache_size()
  expect size.calls == @calls.size and size.chains == @chains.size

  // The cache may hold parts of the requests' sets as well.
  expect size.layer_sets >= @layer_sets.size
}

fn mix_definitions_and_requests(take world: World) {
  for arity in 0..3 {
    if world.rng.below(8) > 0 {
      world.define(world.classes[0], arity, :primary, -1, :int(arity))
    }
  }

  for _ in 0..150 {
    match world.rng.below(100) {
      0..=4 => world.add_class()
      5..=39 => world.add_method()
      40 => {
        world.runtime.clear_cache()
        world.forget_calls()
      }
      else => world.serve_request()
    }
  }
}

test "the runtime agrees with the model while definitions and requests are mixed" (seed: Int) {
  mix_definitions_and_requests(World.new(seed))
}

// Most of the classes are mixins with few parents, so that layers often skip, contradict or clash.
test "the runtime agrees with the model while layers put mixins on classes" (seed: Int) {
  var world = World.new(seed)
  for arity in 0..3 {
    world.define(world.classes[0], arity, :primary, -1, :int(arity))
  }

  for turn in 0..120 {
    match if turn < 6 { 0 } else { world.rng.below(100) } {
      0..=2 => world.add_likely_mixin()
      3..=5 => world.add_class()
      6..=29 => world.put_mixin(world.any_put())
      30..=44 => world.add_method()
      else => world.serve_request()
    }
  }
}

// One layer gets most of the mixins, so that classes come to need some of them.
test "the runtime agrees with the model while mixins are put on and taken off" (seed: Int) {
  var world = World.new(seed)
  for arity in 0..3 {
    world.define(world.classes[0], arity, :primary, -1, :int(arity))
  }

  for _ in 0..6 { world.add_likely_mixin() }

  for _ in 0..120 {
    var put = world.any_put()
    if world.rng.below(4) > 0 { put.layer = 1 }
    match world.rng.below(100) {
      0..=3 => world.add_class()
      4..=48 => world.put_mixin(put)
      49..=52 => world.take_off_mixin(put)
      53..=62 => world.take_off_mixin(world.rng.choice(world.model.puts) else put)
      63..=74 => world.add_method()
      else => world.serve_request()
    }
  }
}

test "arithmetic agrees with the model at the edges, and on values of the wrong kind" (seed: Int) {
  var world = World.new(seed)
  for _ in 0..20 {
    world = World.new(world.rng.below(1 << 60))
    body = Expr<Text>.let("x", world.any_formula(0), world.any_formula(1 + world.rng.below(4)))
    world.define(world.classes[0], 2, :primary, -1, :let("x", :int(1), body))
    for _ in 0..10 {
      values = List.filled_by(5, _ => world.any_value())
      world.compare([], world.classes[0], values[..2], fields: values[2..])
    }
  }
}

fn pass_values(take world: World, result: Kind) {
  class = world.classes[0]
  for arity in 0..3 {
    for layer in -1..2 {
      for role in Role.all {
        is_last = layer < 0 and role is :primary
        if not is_last and world.rng.below(2) == 0 { continue }
        may_call_next = role is :around | :primary and not is_last
        body = world.any_body(Signature { arity, may_call_next, result })
        world.define(class, arity, role, layer, body)
      }
    }
  }

  for _ in 0..20 {
    layers = [0, 1].filter(_ => world.rng.below(2) == 0)
    arguments = [world.given_value(result), world.value_of_kind(:int)]
    fields = List.filled_by(3, _ => world.given_value(result))
    world.compare(layers, class, arguments[..world.rng.below(3)], fields)
  }
}

test "values of every kind pass through every expression as they do in the model" (seed: Int) {
  var world = World.new(seed)
  result = world.any_kind()
  pass_values(world, result)
}

test "a call stops at the very step or join that the model's does, and later calls agree too" (
  seed: Int,
) {
  var rng = random.new(seed)
  (max_steps, max_text_bytes) = (rng.below(1 << rng.below(8)), rng.below(1 << rng.below(10)))
  mix_definitions_and_requests(World.new(seed, max_steps, max_text_bytes))
  pass_values(World.new(seed, max_steps, max_text_bytes), Kind.all[rng.below(4)])
}

// Buries an integer expression inside others, each of which may hold values while it's worked out.
fn World.bury(edit self, take expr: Expr<Text>, may_call_next: Bool) -> Expr<Text> {
  for _ in 0..@rng.below(5) {
    other = [
      Expr<Text>.int([3, -3, 40_000, 1 << 33][@rng.below(4)]),
      :constant(:int(2)),
      :argument(u32(@rng.below(2))),
      :get("x"),
      :host("count", [:receiver]),
      :multiply(:get("x"), :int(3)),
    ][@rng.below(6)]
    (a, b) = if @rng.below(3) == 0 { (expr, other) } else { (other, expr) }
    condition = [
      Expr<Text>.less(a, b),
      :equal(a, b),
      :equal(:text("t"), expr),
      :block([:less(a, b)]),
    ][@rng.below(4)]
    again = Expr<Text>.block([:set("i", :add(:get("i"), :int(1))), :less(:get("i"), :int(3))])
    expr = match @rng.below(18) {
      0 => :add(a, b)
      1 => :subtract(a, b)
      2 => :multiply(a, b)
      3 => :divide(a, b)
      4 | 5 => :when(condition, :int(1), :int(2))
      6 => :when(:less(other, :host("field", [])), a, b)
      7 => :let("x", a, b)
      8 => :block([:set("x", a), b])
      9 => :host("show", [a, :join([:int(1), b])])
      10 => :send(:receiver, @selectors[1], [expr])
      11 => :send(:block([a, :receiver]), @selectors[1], [b])
      12 => :let("i", :int(0), :block([:repeat(:block([a, again]), b), :int(1)]))
      13 if may_call_next => :next_with([a, b])
      14 if may_call_next => :when(:has_next, expr, :let("x", other, :next_with([other, other])))
      15 if may_call_next => :when(:less(other, :host("field", [])), :next, expr)
      else => :add(:get("x"), expr)
    }
  }

  expr
}

// Makes one call of a chain whose methods each bury a send or a call of the next method. The
// product depends only on the seed.
fn call_buried(take world: World) -> Usage {
  class = world.classes[0]
  send = Expr<Text>.send(:receiver, world.selectors[0], [])
  world.define(class, 0, :primary, -1, :int(1))
  world.define(class, 1, :primary, -1, [send, :argument(0)][world.rng.below(2)])
  for layer in -1..2 {
    for role in Role.all {
      is_last = layer < 0 and role is :primary
      if not is_last and world.rng.below(4) > 0 { continue }
      calls_next = role is :around | :primary and not is_last
      body = world.bury(if calls_next { :next } else { send }, calls_next)
      world.define(class, 2, role, layer, :let("x", :int(5), body))
    }
  }

  world.compare([0, 1], class, [:int(7), :int(-9)], fields: [:int(3), :int(-20), :int(50)])
  world.usage
}

test "a call needs just the registers that the model counts, however it's compiled" (seed: Int) {
  var rng = random.new(seed)
  for _ in 0..10 {
    product = rng.below(1 << 60)
    needed = call_buried(World.new(product)).registers
    for limit in [needed, max(needed - 1, 0), rng.below(needed + 1)] {
      _ = call_buried(World.new(product, max_registers: limit))
    }
  }
}

test "a call needs just the steps that the model counts, wherever it calls the next method" (
  seed: Int,
) {
  var rng = random.new(seed)
  for _ in 0..10 {
    product = rng.below(1 << 60)
    needed = call_buried(World.new(product)).steps
    for limit in [needed, max(needed - 1, 0), rng.below(needed + 1)] {
      _ = call_buried(World.new(product, max_steps: limit))
    }
  }
}

// The other runtimes' classes have the number of the first of ours, or one that we don't have yet.
test "other runtimes' objects are passed on, compared and refused as they are in the model" (
  seed: Int,
) {
  var world = World.new(seed)
  for names in [["C0", "C1"], ["C0.", "C1"], ["c0", "C1."]] {
    var other = Runtime<Text>.new()
    for name in names { world.other_classes.push(other.add_class(name)) }
  }

  pass_values(world, :object)
}
