// Runs random formulas on the values where arithmetic is likeliest to go wrong.

import layered { Expr, Object, Value }
import ./world { World }

// The integers are at the edges of 8, 16, 32 and 64 bits, or reach them when they're doubled.
fn any_integer(edit world: World) -> Int {
  if world.rng.below(2) == 0 { return world.rng.below(12) - 4 }
  if world.rng.below(4) == 0 {
    return [Int.min_value(), Int.max_value()][world.rng.below(2)]
  }

  edge = 1 << [7, 15, 31, 61, 62, 62][world.rng.below(6)]
  (edge + world.rng.below(3) - 1) * [1, -1][world.rng.below(2)]
}

fn any_value(edit world: World) -> Value {
  match world.rng.below(24) {
    0 => :nil
    1 => :bool(world.rng.below(2) == 0)
    2 => Value.of_text("t{world.rng.below(2)}")
    3 => :object(Object { class: world.any_class(), id: world.rng.below(2) })
    else => :int(any_integer(edit world))
  }
}

// Arithmetic on two arguments and x, where it matters which step fails first, and what ran before.
fn any_formula(edit world: World, depth: Int) -> Expr<Text> {
  if depth == 0 {
    return match world.rng.below(10) {
      0..=2 => :int(any_integer(edit world))
      3..=4 => :argument(u32(world.rng.below(2)))
      5..=6 => :host("field", [:receiver])
      7..=8 => :get("x")
      else => :constant(any_value(edit world))
    }
  }

  var a = any_formula(edit world, depth - 1)
  var b = any_formula(edit world, world.rng.below(depth) * world.rng.below(2))
  if world.rng.below(3) == 0 { swap(edit a, edit b) }
  match world.rng.below(18) {
    0..=2 => :add(a, b)
    3..=5 => :subtract(a, b)
    6..=8 => :multiply(a, b)
    9..=10 => :divide(a, b)
    11 => :when(:less(a, b), any_formula(edit world, 0), any_formula(edit world, depth - 1))
    12 => :when(:equal(a, b), any_formula(edit world, depth - 1), any_formula(edit world, 0))
    13 => :let("x", a, :add(b, :get("x")))
    14..=15 => :block([:set("x", a), b])
    16 => :block([a, :repeat(:less(:host("count", []), :int(4)), :set("x", b)), :get("x")])
    else => [Expr<Text>.less(a, b), :equal(a, b), :block([a, b]), :join([a, b])][world.rng.below(4)]
  }
}

test "arithmetic agrees with the model at the edges, and on values of the wrong kind" (seed: Int) {
  var world = World.new(seed)
  for _ in 0..20 {
    world = World.new(world.rng.below(1 << 60))
    body = Expr<Text>.let(
      "x",
      any_formula(edit world, 0),
      any_formula(edit world, 1 + world.rng.below(4)),
    )
    world.define(world.classes[0], 2, :primary, -1, :let("x", :int(1), body))
    for _ in 0..10 {
      values = List.filled_by(5, _ => any_value(edit world))
      world.compare([], world.classes[0], values[..2], fields: values[2..])
    }
  }
}
