// Builds random products a definition at a time, and serves random requests in between.

import layered { Expr, Object, Role, Value }
import ../model { Put }
import ./world { World }

type Context { arity: Int, may_call_next: Bool, variables: List<Text> = [] }

// Most expressions give integers, or few calls would get far.
fn any_expr(edit world: World, context: Context, depth: Int) -> Expr<Text> {
  if depth == 0 { return any_leaf(edit world, context) }
  a = any_expr(edit world, context, world.rng.below(depth))
  b = any_expr(edit world, context, depth - 1)
  match world.rng.below(19) {
    0 => :add(a, b)
    1 => :subtract(a, b)
    2 => :multiply(b, a)
    3 => :divide(b, a)
    4 => :when(any_condition(edit world, context, depth - 1), a, b)
    5 => :block([a, b])
    6 => :host("show", [:join([a, :text("/")]), any_condition(edit world, context, depth - 1), b])
    7 | 8 | 9 => {
      name = if world.rng.below(2) == 0 { "x" } else { "y" }
      inner = Context { ..context, variables: context.variables + [copy name] }
      :let(name, a, :subtract(any_expr(edit world, inner, depth - 1), :get(name)))
    }
    10 | 11 if world.rng.choice(context.variables) is some(name) => :block([:set(name, b), a])
    12 => {
      step = Expr<Text>.block([b, :set("i", :add(:get("i"), :int(1)))])
      :let("i", :int(0), :block([:repeat(:less(:get("i"), :int(2)), step), a]))
    }
    13 if context.may_call_next => {
      :when(:has_next, :next_with(copy [a, b][..context.arity]), :int(3))
    }
    14 if context.arity > 0 => {
      arity = world.rng.below(context.arity)
      other = Expr<Text>.constant(:object(Object { class: world.any_class(), id: 2 }))
      :send(
        if world.rng.below(2) == 0 { :receiver } else { other },
        world.selectors[arity],
        copy [b][..arity],
      )
    }
    16 => :when(any_condition(edit world, context, depth - 1), b, :block([:host("skipped", []), a]))
    17 => :when(:equal(:join([:text("n"), a]), :text("n1")), b, any_leaf(edit world, context))
    else => b
  }
}

fn any_condition(edit world: World, context: Context, depth: Int) -> Expr<Text> {
  (a, b) = (any_expr(edit world, context, depth), any_leaf(edit world, context))
  match world.rng.below(31) % 16 {
    0..=7 => :less(a, b)
    15 => a
    else => :equal(a, b)
  }
}

fn any_leaf(edit world: World, context: Context) -> Expr<Text> {
  match world.rng.below(100) {
    0 => :raise(:int(7))
    1 => :block([])
    2 => :int(Int.max_value())
    3 => :int(Int.min_value())
    4 if context.arity > 0 => :send(:argument(0), world.selectors[0], [])
    5 if context.may_call_next => :next
    6..=20 if context.may_call_next => :when(:has_next, :next, :int(2))
    21..=55 if world.rng.choice(context.variables) is some(name) => :get(name)
    21..=75 if context.arity > 0 => :argument(u32(world.rng.below(context.arity)))
    76..=85 => :host("field", [:receiver])
    else => :int(world.rng.below(10) - 1)
  }
}

fn add_likely_mixin(edit world: World) {
  is_mixin = world.rng.below(3) > 0
  parents = List.filled_by(world.rng.below(5) / 2 + Int(not is_mixin), _ => world.any_class())
  world.define_class(Set.of(parents).keys(), is_mixin)
}

fn any_put(edit world: World) -> Put {
  Put {
    class: world.any_class(),
    mixin: world.any_class(),
    layer: world.rng.below(world.layers.size),
  }
}

fn add_method(edit world: World) {
  (class, arity, role) = (world.any_class(), world.rng.below(3), Role.all[world.rng.below(4)])
  layer = if world.rng.below(2) == 0 { -1 } else { world.rng.below(world.layers.size) }
  var body: Expr<Text> =
    any_expr(edit world, Context { arity, may_call_next: role is :around | :primary }, 3)
  if role is :around | :primary and world.rng.below(2) == 0 {
    body = :when(:has_next, :subtract(:next, body), :int(1))
  }

  // A wide or a long body can't be packed, so chains of both forms get to send to each other.
  match world.rng.below(60) {
    0 => body = :block([:join(List.filled(56 + world.rng.below(12), :int(0))), body])
    1 => body = :block(List.filled(240 + world.rng.below(20), Expr<Text>.join([])) + [body].list())
    else => {}
  }

  world.define(class, arity, role, layer, body)
}

fn serve_request(edit world: World) {
  layers = List.filled_by(
    world.rng.below(world.layers.size * world.layers.size / 3 + 1),
    _ => world.rng.below(world.layers.size),
  )
  arguments = List.filled_by(world.rng.below(3), _ => Value.int(world.rng.below(5) + 1))
  world.compare(layers, world.any_class(), arguments, fields: [:int(3), :int(-20), :int(1)])
}

pub fn mix_definitions_and_requests(take world: World) {
  for arity in 0..3 {
    if world.rng.below(8) > 0 {
      world.define(world.classes[0], arity, :primary, -1, :int(arity))
    }
  }

  for _ in 0..150 {
    match world.rng.below(100) {
      0..=4 => world.add_class()
      5..=39 => add_method(edit world)
      40 => {
        world.runtime.clear_cache()
        world.forget_calls()
      }
      else => serve_request(edit world)
    }
  }
}

test "the runtime agrees with the model while definitions and requests are mixed" (seed: Int) {
  mix_definitions_and_requests(World.new(seed))
}

// Most of the classes are mixins with few parents, so that layers often skip, contradict or clash.
test "the runtime agrees with the model while layers put mixins on classes" (seed: Int) {
  var world = World.new(seed)
  for arity in 0..3 {
    world.define(world.classes[0], arity, :primary, -1, :int(arity))
  }

  for turn in 0..120 {
    match if turn < 6 { 0 } else { world.rng.below(100) } {
      0..=2 => add_likely_mixin(edit world)
      3..=5 => world.add_class()
      6..=29 => world.put_mixin(any_put(edit world))
      30..=44 => add_method(edit world)
      else => serve_request(edit world)
    }
  }
}

// One layer gets most of the mixins, so that classes come to need some of them.
test "the runtime agrees with the model while mixins are put on and taken off" (seed: Int) {
  var world = World.new(seed)
  for arity in 0..3 {
    world.define(world.classes[0], arity, :primary, -1, :int(arity))
  }

  for _ in 0..6 { add_likely_mixin(edit world) }

  for _ in 0..120 {
    var put = any_put(edit world)
    if world.rng.below(4) > 0 { put.layer = 1 }
    match world.rng.below(100) {
      0..=3 => world.add_class()
      4..=48 => world.put_mixin(put)
      49..=52 => world.take_off_mixin(put)
      53..=62 => world.take_off_mixin(world.rng.choice(world.model.puts) else put)
      63..=74 => add_method(edit world)
      else => serve_request(edit world)
    }
  }
}
