// What a call counts against max_registers depends only on the methods that it runs.

import layered { CallError, Expr, Layer, Object, Request, Runtime, Selector, Value }
import ./forms { plain_and_packed }

// Each client's `g` divides by a rate of its own, and the base product's `f` never calls it.
data Product {
  runtime: Runtime<Text>,
  object: Object,
  f: Selector,
  g: Selector,
  clients: List<Layer>,
}

// `f(0)` is 0, and otherwise `f(n)` sends `f(n - 1)` and puts that through some rounds.
fn Product.new(
  take runtime: Runtime<Text>,
  rounds: Int,
  round: fn(Expr<Text>) -> Expr<Text>,
) -> Product {
  class = runtime.add_class("C")
  (f, g) = (runtime.add_selector("f", 1), runtime.add_selector("g", 1))
  clients = List.filled_by(300, i => runtime.add_layer("L{i}"))
  for i, client in clients {
    runtime.add_method(class, g, :primary, :divide(:argument(0), :int(1000 + i)), client)
  }

  var body = Expr<Text>.send(:receiver, f, [:subtract(:argument(0), :int(1))])
  for _ in 0..rounds { body = round(body) }
  runtime.add_method(class, f, :primary, :when(:less(:argument(0), :int(1)), :int(0), body))
  Product { runtime, object: Object { class, id: 1 }, f, g, clients }
}

// Its `f` is only short enough to pack while there's a number left for its divisor.
fn halving(take runtime: Runtime<Text>) -> Product {
  Product.new(runtime, 90, body => :divide(:add(body, :int(100)), :int(2)))
}

fn Product.serve_clients(edit self, count: Int, argument: Value) {
  for client in @clients[..count] {
    _ = @runtime.send(Request([client]), @object, @g, [argument], (_, _) => :nil) catch _ {
      expect argument == :nil
    }
  }
}

fn Product.answer(edit self, n: Int) -> Text {
  ("{@runtime.send(Request(), @object, @f, [:int(n)], (_, _) => :nil)}") catch error { "{error}" }
}

fn too_many(limit: Size) -> Text {
  "primary C.f: nested sends hold more than max_registers ({limit}) values"
}

test "other clients' requests don't make a deep call fail" {
  var product = halving(Runtime.new())
  product.serve_clients(each(0, 254, 255, 300), :int(5000))
  expect product.answer(100_000) == "99"
  product.runtime.clear_cache()
  expect product.answer(100_000) == "99"
}

// Each send waits with two values for itself, and its argument.
test "the deepest call that succeeds is the same after any requests, and with any code_bytes" {
  var product = halving(Runtime.new(code_bytes: plain_and_packed(), max_registers: 10_000))
  product.serve_clients(each(0, 300), each(Value.int(5000), :nil))
  for n in [60, 3000, 3333] { expect product.answer(n) == "99" }
  for n in [3334, 6000] { expect product.answer(n) == too_many(10_000) }
}

test "arithmetic that waits for a send takes no registers" {
  runtime = Runtime<Text>.new(code_bytes: plain_and_packed())
  var product = Product.new(runtime, 20, body => :add(body, :int(1)))
  expect product.answer(900_000) == "18000000"
}

// Each send waits with a zero, its receiver and its argument.
test "waiting sends may hold max_registers values, and no more" {
  runtime = Runtime<Text>.new(code_bytes: plain_and_packed(), max_registers: 300)
  var product = Product.new(runtime, 0, body => body)
  expect product.answer(101) == too_many(300)
  expect product.answer(100) == "0"
}

// A million of these frames would take 16 GB.
test "a runaway recursion with many values in hand fails before it fills the memory" {
  var runtime = Runtime<Text>.new(), depth = 0
  (a, forever) = (runtime.add_class("a"), runtime.add_selector("forever"))
  deeper: List<Expr<Text>> = [:host("count", []), :send(:receiver, forever, [])]
  runtime.add_method(a, forever, :primary, :join(List.filled(1000, Expr<Text>.int(0)) + deeper))
  expect runtime.send(Request(), Object { class: a, id: 1 }, forever, [], (_, _) => {
    depth += 1
    expect depth < 20_000
    :nil
  }) fails CallError { problem: :too_many_registers(16_000_000), method: some(_) }
}

// `f`'s primary method is made from a send of `one`, which gives 1. Any around method is a layer's.
fn outcome(
  max_registers: Size,
  primary: fn(Expr<Text>) -> Expr<Text>,
  around: Expr<Text>? = none,
  arguments: [Value] = [],
) -> Text {
  var runtime = Runtime<Text>.new(code_bytes: plain_and_packed(), max_registers: max_registers)
  (class, layer) = (runtime.add_class("C"), runtime.add_layer("L"))
  (f, one) = (runtime.add_selector("f", u32(arguments.size)), runtime.add_selector("one"))
  runtime.add_method(class, one, :primary, :int(1))
  runtime.add_method(class, f, :primary, primary(:send(:receiver, one, [])))
  if around is some(body) { runtime.add_method(class, f, :around, body, layer) }

  (request, object) = (Request([layer]), Object { class, id: 1 })
  ("{runtime.send(request, object, f, arguments, (_, _) => :nil)}") catch error { "{error}" }
}

test "a method that calls the next from several places holds what the fullest of them does" {
  twice = Expr<Text>.add(:next, :next_with([:int(9)]))
  expect outcome(8, send => send, twice, [:int(4)]) == "2"
  expect outcome(7, send => send, twice, [:int(4)]) == too_many(7)
}

fn x_plus(right: Expr<Text>) -> Expr<Text> { :let("x", :int(5), :add(:get("x"), right)) }

test "a variable that's a left operand is only held again if the right operand sets it" {
  expect outcome(3, x_plus) == "6" and outcome(2, x_plus) == too_many(2)

  reset = Expr<Text>.set("x", :int(0))
  expect outcome(4, send => x_plus(:block([reset, send]))) == "6"
  expect outcome(3, send => x_plus(:block([reset, send]))) == too_many(3)
}
