// A call is stopped at max_steps or max_text_bytes, whether its chains are packed or plain.

import layered { CallError, Expr, Object, Request, Runtime, Selector, Value }
import ./forms { plain_and_packed }

// `run` takes one argument, and `one` gives 1. The host writes down what it's asked.
data Product {
  runtime: Runtime<Text>,
  doc: Object,
  run: Selector,
  one: Selector,
  asked: List<Text> = [],
}

fn Product.new(max_steps: Size = 1000, max_text_bytes: Size = 1000) -> Product {
  var runtime = Runtime<Text>.new(
    code_bytes: plain_and_packed(),
    max_steps: max_steps,
    max_text_bytes: max_text_bytes,
  )
  doc = Object { class: runtime.add_class("Doc"), id: -120 }
  (run, one) = (runtime.add_selector("run", 1), runtime.add_selector("one"))
  runtime.add_method(doc.class, one, :primary, :int(1))
  Product { runtime, doc, run, one }
}

fn Product.define(edit self, body: Expr<Text>) {
  @runtime.add_method(@doc.class, @run, :primary, body)
}

// Adds the layers L1, L2 and so on, each with this around method, and returns a request for them.
fn Product.wrap(edit self, count: Int, body: Expr<Text>) -> Request {
  layers = List.filled_by(count, i => @runtime.add_layer("L{i + 1}"))
  for layer in layers { @runtime.add_method(@doc.class, @run, :around, body, layer) }
  Request(layers)
}

fn Product.call(edit self, argument: Value, request: Request = Request()) -> Value {
  @asked.clear()
  @runtime.send(request, @doc, @run, [argument], (action, _) => {
    @asked.push(action)
    if action == "one" { :int(1) } else { :nil }
  })
}

fn Product.error(edit self, argument: Value, request: Request = Request()) -> Text {
  ("no error, but {@call(argument, request)}") catch error { "{error}" }
}

// Repeats the body as many times as the argument says.
fn counted(body: Expr<Text>) -> Expr<Text> {
  round = Expr<Text>.block([body, :set("i", :add(:get("i"), :int(1)))])
  :let("i", :int(0), :repeat(:less(:get("i"), :argument(0)), round))
}

test "a loop may take max_steps rounds in each call, and the next round isn't begun" {
  var product = Product.new(max_steps: 10)
  product.define(counted(:host("round", [:receiver])))
  product.runtime.add_method(product.doc.class, product.run, :after, :host("after", []))
  rounds = List.filled(10, copy "round")
  for _ in 0..2 {
    expect product.call(:int(10)) == :nil and product.asked == rounds + [copy "after"]
  }

  expect product.call(:int(11)) fails CallError { problem: :too_many_steps(10), .. }
  expect product.asked == rounds
  expect product.call(:int(10)) == :nil
}

test "sends and loops draw on the same steps" {
  var product = Product.new(max_steps: 10)
  send = Expr<Text>.send(:receiver, product.one, [])
  product.define(:block([counted(send), send, send]))
  expect product.call(:int(4)) == :int(1)

  product.runtime.add_method(product.doc.class, product.run, :after, send)
  expect product.error(:int(4)) == "after Doc.run: the call takes more than max_steps (10) steps"
}

test "a send takes its step once its receiver is worked out, and before that's checked" {
  (max_steps, problem) =
    each((0, "the call takes more than max_steps (0) steps"), (1, "1 isn't an object"))
  var product = Product.new(max_steps)
  product.define(:send(:host("one", []), product.run, [:int(0)]))
  expect product.error(:nil) == "primary Doc.run: {problem}" and product.asked == ["one"]
}

test "a method's first call of the next one isn't a step" {
  var product = Product.new(max_steps: 0)
  product.define(:int(100))
  request = product.wrap(3, :add(:next, :int(1)))
  expect product.call(:nil, request) == :int(103)
}

// The primary method asks the host, which answers 1. It's the same when the call is made again.
fn wrapped_outcome(layer_count: Int, around: Expr<Text>, max_steps: Size) -> Text {
  var product = Product.new(max_steps)
  product.define(:host("one", []))
  request = product.wrap(layer_count, around)
  outcomes = List.filled_by(2, _ => {
    ending = ("{product.call(:int(4), request)}") catch error {
      expect error.problem == :too_many_steps(max_steps)
      "stopped in {error.method else panic("it names a method")}"
    }

    "{ending}, asked {product.asked.size}"
  })

  expect outcomes[0] == outcomes[1]
  outcomes[0]
}

test "each further call of the next method is a step of the method that makes it" {
  twice = Expr<Text>.add(:next, each(Expr<Text>.next, :next_with([:int(9)])))
  expect wrapped_outcome(3, twice, max_steps: 7) == "8, asked 8"
  expect wrapped_outcome(3, twice, max_steps: 6) == "stopped in around Doc.run in L1, asked 7"
  expect wrapped_outcome(3, twice, max_steps: 3) == "stopped in around Doc.run in L3, asked 4"
}

test "calling the next method once is free, from whichever of several places" {
  either = Expr<Text>.add(:when(:less(:argument(0), :int(each(0, 9))), :next, :next), :int(1))
  expect wrapped_outcome(3, either, max_steps: 0) == "4, asked 1"
}

test "a loop that calls the next method takes a step for each round, and each call but the first" {
  rounds = counted(:set("sum", :add(:get("sum"), :next)))
  summing = Expr<Text>.let("sum", :int(0), :block([rounds, :get("sum")]))
  expect wrapped_outcome(1, summing, max_steps: 7) == "4, asked 4"
  expect wrapped_outcome(1, summing, max_steps: 6) == "stopped in around Doc.run in L1, asked 3"
}

test "a further call of the next method takes its step once its arguments are worked out" {
  var product = Product.new(max_steps: 0)
  product.define(:host("one", []))
  request = product.wrap(1, :add(:next, :next_with([:host("argument", [:receiver])])))
  expect product.error(:nil, request)
    == "around Doc.run in L1: the call takes more than max_steps (0) steps"
  expect product.asked == ["one", "argument"]
}

test "a join counts its bytes in each call, even if its text is dropped" {
  var product = Product.new(max_text_bytes: 10)
  product.define(:block([:join([:text("abc"), :int(12)]), :join([:text("é"), :argument(0)])]))
  for _ in 0..2 {
    expect product.call(Value.of_text("xyz")) == Value.of_text("éxyz")
  }

  expect product.call(Value.of_text("wxyz")) fails CallError { problem: :too_much_text(10), .. }
  expect product.call(Value.of_text("xyz")) == Value.of_text("éxyz")
}

test "a text that isn't joined doesn't count" {
  var product = Product.new(max_text_bytes: each(0, 10))
  product.define(:block([:join([]), :text("a constant of some length"), :argument(0)]))
  long = Value.of_text("x".repeat(1000))
  expect product.call(long) == long
}

test "a value of any kind counts as many bytes as it prints as" {
  var values: List<Value> = [:nil, :bool(true), :bool(false), :object(Product.new().doc)]
  values.extend([:int(Int.min_value()), :int(Int.max_value())])
  for power in List.filled_by(19, zeros => Int(10).pow(zeros)) {
    values.extend([:int(power - 1), :int(power), :int(1 - power), :int(-power)])
  }

  value = each(values)
  size = "{value}".size
  var enough = Product.new(max_text_bytes: size), short = Product.new(max_text_bytes: size - 1)
  enough.define(:join([:argument(0)]))
  short.define(:join([:argument(0)]))
  expect enough.call(value) == Value.of_text("{value}")
  expect short.error(value)
    == "primary Doc.run: the call joins more than max_text_bytes ({size - 1}) bytes of text"
}
