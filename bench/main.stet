// Times calls, and the building and serving of a large product. Each line prints a result too, so
// that the work can't be optimized away.

import layered { Class, Expr, Object, Request, Runtime, Selector, Value }
import random

type Action = count

fn perform(_action: Action, _arguments: [Value]) -> Value { :int(1) }

fn call(
  edit runtime: Runtime<Action>,
  request: Request,
  class: Class,
  selector: Selector,
  argument: Int,
) -> Int {
  result = runtime.send(request, Object { class, id: 0 }, selector, [:int(argument)], perform)
  if result is :int(number) { number } else { panic("every method here gives an integer") }
}

fn timed<E>(title: Str, count: Int, work: fn() -> Int fails E) fails E {
  start = Clock.monotonic()
  result = work()
  nanoseconds = F64((Clock.monotonic() - start).micros()) * 1000.0 / F64(count)
  Console.print("{title.pad_end(44)} {nanoseconds.to_fixed(1).pad_start(10)} ns  ({result})")
}

// Each layer has an around method that adds 1 to the next method's result.
fn time_layers(layer_count: Int) {
  var runtime = Runtime<Action>.new()
  price = runtime.add_selector("price", 1)
  item = runtime.add_class("Item")
  runtime.add_method(item, price, :primary, :argument(0))
  layers = List.filled_by(layer_count, i => runtime.add_layer("layer {i}"))
  for layer in layers {
    runtime.add_method(item, price, :around, :add(:next, :int(1)), layer)
  }

  request = Request(layers)
  count = 20_000_000 / (layer_count + 1)
  timed("a call through {layer_count} around methods", count, () => {
    var sum = 0
    for i in 0..count { sum += call(edit runtime, request, item, price, i) }
    sum
  })
}

fn time_sends() {
  var runtime = Runtime<Action>.new()
  fibonacci = runtime.add_selector("fibonacci", 1)
  item = runtime.add_class("Item")
  n = Expr<Action>.argument(0)
  sum = Expr<Action>.add(
    :send(:receiver, fibonacci, [:subtract(n, :int(1))]),
    :send(:receiver, fibonacci, [:subtract(n, :int(2))]),
  )
  runtime.add_method(item, fibonacci, :primary, :when(:less(n, :int(2)), n, sum))
  timed(
    "a send, in fibonacci(35)",
    29_860_703,
    () => call(edit runtime, Request(), item, fibonacci, 35),
  )
}

fn time_large_product() {
  (class_count, client_count, call_count) = (10_000, 1000, 1_000_000)
  var runtime = Runtime<Action>.new(), rng = random.new(1)
  var classes = List<Class>(), requests = List<Request>()
  price = runtime.add_selector("price", 1)

  timed("adding each of 10,000 classes and mixins", class_count, () => {
    classes.push(runtime.add_class("Root"))
    runtime.add_method(classes[0], price, :primary, :argument(0))
    for i in 1..class_count {
      mixin = runtime.add_mixin("Mixin {i}", [classes[0]])
      runtime.add_method(mixin, price, layered.Role.all[i % 2 + 1], :host(:count, []))
      classes.push(runtime.add_class("Class {i}", [mixin, classes[i / 2]]))
    }

    classes.size
  })

  timed("adding each of 1,000 layers of 100 methods", client_count, () => {
    for client in 0..client_count {
      layer = runtime.add_layer("client {client}")
      for i in 0..100 {
        runtime.add_method(
          classes[i * 100 + client % 100],
          price,
          :around,
          :add(:next, :int(client)),
          layer,
        )
      }

      requests.push(Request([layer]))
    }

    requests.size
  })

  calls = List.filled_by(call_count, _ => (rng.below(client_count), rng.below(class_count)))
  for title in [
    "each of a million scattered calls, at first",
    "the same calls, once they're cached",
  ] {
    timed(
      title,
      call_count,
      () => calls.sum(
        ((client, class)) => call(edit runtime, requests[client], classes[class], price, 1)
      ),
    )
  }

  size = runtime.cache_size()
  Console.print("{size.calls.with_commas()} cached calls share {size.chains.with_commas()} chains")
}

// One class has every mixin as a parent, and each class of a line is the parent of the next.
fn time_extreme_orders(count: Int) {
  var runtime = Runtime<Action>.new()
  root = runtime.add_class("Root")
  mixins = List.filled_by(count, i => runtime.add_mixin("Mixin {i}", [root]))
  timed(
    "each of {count.with_commas()} parents of one class",
    count,
    () => runtime.linearization(runtime.add_class("Wide", mixins)).size,
  )

  timed("each of a line of {count.with_commas()} classes", count, () => {
    var class = root
    for i in 0..count { class = runtime.add_class("Deep {i}", [class]) }
    runtime.linearization(class).size
  })
}

// Each new method empties the cache, so every call here is the first of its kind.
fn time_first_calls() {
  var runtime = Runtime<Action>.new()
  price = runtime.add_selector("price", 1)
  item = runtime.add_class("Item")
  runtime.add_method(item, price, :primary, :argument(0))
  timed("a new layer and method, and a call of it", 100_000, () => {
    var sum = 0
    for i in 0..100_000 {
      layer = runtime.add_layer("layer {i}")
      runtime.add_method(item, price, :around, :add(:next, :int(i)), layer)
      sum += call(edit runtime, Request([layer]), item, price, 1)
    }

    sum
  })
}

// A method of more than 256 instructions runs as plain bytecode.
fn time_long_method(length: Int) {
  var runtime = Runtime<Action>.new(), body = Expr<Action>.argument(0)
  price = runtime.add_selector("price", 1)
  item = runtime.add_class("Item")
  for _ in 0..length { body = :add(body, :argument(0)) }
  runtime.add_method(item, price, :primary, body)
  timed("each of a method's {length} additions", 100_000 * length, () => {
    var sum = 0
    for i in 0..100_000 { sum += call(edit runtime, Request(), item, price, i) }
    sum
  })
}

fn main() {
  for layer_count in [0, 1, 10, 100] { time_layers(layer_count) }
  time_sends()
  time_first_calls()
  for length in [200, 500] { time_long_method(length) }
  time_large_product()
  time_extreme_orders(10_000)
}
