// Passes values of every kind through random bodies, in which each value is of the kind that's
// needed.

import layered { Expr, Object, Role, Runtime, Value }
import ./world { World }

pub type Kind = int | bool | text | object

fn any_kind(edit world: World) -> Kind {
  [Kind.int, :int, :bool, :text, :object][world.rng.below(5)]
}

// A method's first argument is of the same kind as its result, and its second is an integer. Each
// kind has a variable that's named after it.
type Signature { arity: Int, may_call_next: Bool, result: Kind }

// Any expression can turn up wherever its kind fits, such as a loop in a send's receiver, or the
// next method as a loop's condition.
fn any_of_kind(edit world: World, kind: Kind, signature: Signature, depth: Int) -> Expr<Text> {
  if depth == 0 { return leaf_of_kind(edit world, kind, signature) }
  (other, shallower) = (any_kind(edit world), world.rng.below(depth))
  (own, side) = (
    any_of_kind(edit world, kind, signature, depth - 1),
    any_of_kind(edit world, other, signature, shallower),
  )
  match world.rng.below(12) {
    0 | 1 => :let(other.name, side, own)
    2 => :block([side, own])
    3 => :block([:set(other.name, side), own])
    4 => :when(
      any_of_kind(edit world, :bool, signature, shallower),
      own,
      any_of_kind(edit world, kind, signature, shallower),
    )
    5 => {
      // The host's patience ends a loop that nothing else does.
      step = Expr<Text>.set("bool", :less(:host("count", [:receiver]), :int(9)))
      body = Expr<Text>.block(if world.rng.below(2) == 0 { [step, side] } else { [side, step] })
      :block([:repeat(any_of_kind(edit world, :bool, signature, shallower), body), own])
    }
    6 | 7 if kind == signature.result and signature.may_call_next => {
      :next_with(any_arguments(edit world, signature.arity, signature, shallower))
    }
    8 if kind == signature.result and signature.arity > 0 => {
      arity = world.rng.below(signature.arity)
      receiver = any_of_kind(edit world, :object, signature, shallower)
      arguments = any_arguments(edit world, arity, signature, shallower)
      :send(receiver, world.selectors[arity], arguments)
    }
    else => match kind {
      :int => {
        var a = own, b = any_of_kind(edit world, :int, signature, shallower)
        if world.rng.below(2) == 0 { swap(edit a, edit b) }
        [
          Expr<Text>.add(a, b),
          :subtract(a, b),
          :multiply(a, b),
          :divide(a, :int(3)),
        ][world.rng.below(4)]
      }
      :bool if other is :int and world.rng.below(2) == 0 =>
        :less(side, any_of_kind(edit world, :int, signature, shallower))
      :bool => :equal(side, any_of_kind(edit world, other, signature, shallower))
      :text => :join([side, :text(".")])
      :object => own
    }
  }
}

fn any_arguments(
  edit world: World,
  arity: Int,
  signature: Signature,
  depth: Int,
) -> List<Expr<Text>> {
  [signature.result, :int][..arity].map(kind => any_of_kind(edit world, kind, signature, depth))
}

fn leaf_of_kind(edit world: World, kind: Kind, signature: Signature) -> Expr<Text> {
  match (world.rng.below(6), kind) {
    (0 | 1, _) => :get(kind.name)
    (2, _) if kind == signature.result and signature.may_call_next => :next
    (3, _) if kind == signature.result and signature.arity > 0 => :argument(0)
    (3, :int) if signature.arity > 1 => :argument(1)
    (3, :bool) if signature.may_call_next => :has_next
    (3, :object) => :receiver
    (4, _) if kind == signature.result => :host("field", [:receiver])
    (4, :int) => :host("count", [:receiver])
    else => :constant(value_of_kind(edit world, kind))
  }
}

fn value_of_kind(edit world: World, kind: Kind) -> Value {
  match kind {
    :int => :int(world.rng.below(9) - 2)
    :bool => :bool(world.rng.below(3) == 0)
    :text => Value.of_text("t{world.rng.below(3)}")
    :object => :object(Object { class: world.classes[0], id: world.rng.below(3) })
  }
}

fn given_value(edit world: World, kind: Kind) -> Value {
  if kind is :object and world.rng.choice(world.other_classes) is some(class) {
    return :object(Object { class, id: world.rng.below(2) })
  }

  value_of_kind(edit world, kind)
}

// The body ends by showing the host its variables, half of the time, in case one was overwritten.
fn any_body(edit world: World, signature: Signature) -> Expr<Text> {
  var body = any_of_kind(edit world, signature.result, signature, world.rng.below(5))
  if world.rng.below(2) == 0 {
    shown = Expr<Text>.host("show", Kind.all.map(kind => Expr<Text>.get(kind.name)))
    body = :let("result", body, :block([shown, :get("result")]))
  }

  for kind in Kind.all {
    body = :let(kind.name, :constant(value_of_kind(edit world, kind)), body)
  }

  body
}

pub fn pass_values(take world: World, result: Kind) {
  class = world.classes[0]
  for arity in 0..3 {
    for layer in -1..2 {
      for role in Role.all {
        is_last = layer < 0 and role is :primary
        if not is_last and world.rng.below(2) == 0 { continue }
        may_call_next = role is :around | :primary and not is_last
        body = any_body(edit world, Signature { arity, may_call_next, result })
        world.define(class, arity, role, layer, body)
      }
    }
  }

  for _ in 0..20 {
    layers = [0, 1].filter(_ => world.rng.below(2) == 0)
    arguments = [given_value(edit world, result), value_of_kind(edit world, :int)]
    fields = List.filled_by(3, _ => given_value(edit world, result))
    world.compare(layers, class, arguments[..world.rng.below(3)], fields)
  }
}

test "values of every kind pass through every expression as they do in the model" (seed: Int) {
  var world = World.new(seed)
  result = any_kind(edit world)
  pass_values(world, result)
}

// The other runtimes' classes have the number of the first of ours, or one that we don't have yet.
test "other runtimes' objects are passed on, compared and refused as they are in the model" (
  seed: Int,
) {
  var world = World.new(seed)
  for names in [["C0", "C1"], ["C0.", "C1"], ["c0", "C1."]] {
    var other = Runtime<Text>.new()
    for name in names { world.other_classes.push(other.add_class(name)) }
  }

  pass_values(world, :object)
}
