// Makes random calls near max_steps, max_text_bytes and max_registers.

import layered { Expr, Role }
import random
import ./products { mix_definitions_and_requests }
import ./values { Kind, pass_values }
import ./world { Usage, World }

test "a call stops at the very step or join that the model's does, and later calls agree too" (
  seed: Int,
) {
  var rng = random.new(seed)
  (max_steps, max_text_bytes) = (rng.below(1 << rng.below(8)), rng.below(1 << rng.below(10)))
  mix_definitions_and_requests(World.new(seed, max_steps, max_text_bytes))
  pass_values(World.new(seed, max_steps, max_text_bytes), Kind.all[rng.below(4)])
}

// Buries an integer expression inside others, each of which may hold values while it's worked out.
fn bury(edit world: World, take expr: Expr<Text>, may_call_next: Bool) -> Expr<Text> {
  for _ in 0..world.rng.below(5) {
    other = [
      Expr<Text>.int([3, -3, 40_000, 1 << 33][world.rng.below(4)]),
      :constant(:int(2)),
      :argument(u32(world.rng.below(2))),
      :get("x"),
      :host("count", [:receiver]),
      :multiply(:get("x"), :int(3)),
    ][world.rng.below(6)]
    (a, b) = if world.rng.below(3) == 0 { (expr, other) } else { (other, expr) }
    condition = [
      Expr<Text>.less(a, b),
      :equal(a, b),
      :equal(:text("t"), expr),
      :block([:less(a, b)]),
    ][world.rng.below(4)]
    again = Expr<Text>.block([:set("i", :add(:get("i"), :int(1))), :less(:get("i"), :int(3))])
    expr = match world.rng.below(18) {
      0 => :add(a, b)
      1 => :subtract(a, b)
      2 => :multiply(a, b)
      3 => :divide(a, b)
      4 | 5 => :when(condition, :int(1), :int(2))
      6 => :when(:less(other, :host("field", [])), a, b)
      7 => :let("x", a, b)
      8 => :block([:set("x", a), b])
      9 => :host("show", [a, :join([:int(1), b])])
      10 => :send(:receiver, world.selectors[1], [expr])
      11 => :send(:block([a, :receiver]), world.selectors[1], [b])
      12 => :let("i", :int(0), :block([:repeat(:block([a, again]), b), :int(1)]))
      13 if may_call_next => :next_with([a, b])
      14 if may_call_next => :when(:has_next, expr, :let("x", other, :next_with([other, other])))
      15 if may_call_next => :when(:less(other, :host("field", [])), :next, expr)
      else => :add(:get("x"), expr)
    }
  }

  expr
}

// Makes one call of a chain whose methods each bury a send or a call of the next method. The
// product depends only on the seed.
fn call_buried(take world: World) -> Usage {
  class = world.classes[0]
  send = Expr<Text>.send(:receiver, world.selectors[0], [])
  world.define(class, 0, :primary, -1, :int(1))
  world.define(class, 1, :primary, -1, [send, :argument(0)][world.rng.below(2)])
  for layer in -1..2 {
    for role in Role.all {
      is_last = layer < 0 and role is :primary
      if not is_last and world.rng.below(4) > 0 { continue }
      calls_next = role is :around | :primary and not is_last
      body = bury(edit world, if calls_next { :next } else { send }, calls_next)
      world.define(class, 2, role, layer, :let("x", :int(5), body))
    }
  }

  world.compare([0, 1], class, [:int(7), :int(-9)], fields: [:int(3), :int(-20), :int(50)])
  world.usage
}

// Each call is made with room to spare, and then with a limit of just what it needed, and of less.
fn compare_at_the_limit<E>(
  seed: Int,
  need: fn(Usage) -> Size,
  limited: fn(Int, Size) -> World fails E,
) {
  var rng = random.new(seed)
  for _ in 0..10 {
    product = rng.below(1 << 60)
    needed = need(call_buried(World.new(product)))
    for limit in [needed, max(needed - 1, 0), rng.below(needed + 1)] {
      _ = call_buried(limited(product, limit))
    }
  }
}

test "a call needs just the registers that the model counts, however it's compiled" (seed: Int) {
  compare_at_the_limit(
    seed,
    usage => usage.registers,
    (product, limit) => World.new(product, max_registers: limit),
  )
}

test "a call needs just the steps that the model counts, wherever it calls the next method" (
  seed: Int,
) {
  compare_at_the_limit(
    seed,
    usage => usage.steps,
    (product, limit) => World.new(product, max_steps: limit),
  )
}
