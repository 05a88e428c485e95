// Copies of a runtime number what's added to them alike, and mustn't take each other's additions.

import layered { CallError, Class, Expr, Object, Request, Runtime, Selector, Value }
import ./forms { plain_and_packed }

// A handle has to be checked by its whole name. These two have the same length and the same CRC-32,
// so they would catch a check that took a shortcut through either.
const our_name = "plumless"
const look_alike = "buckeroo"

data Product { runtime: Runtime<Text>, order: Class, price: Selector }

fn Product.new() -> Product {
  var runtime = Runtime<Text>.new(code_bytes: plain_and_packed())
  (order, price) = (runtime.add_class("Order"), runtime.add_selector("price"))
  runtime.add_method(order, price, :primary, :int(100))
  Product { runtime, order, price }
}

fn Product.add_client(edit self, name: Str, price: Int) -> layered.Layer {
  layer = @runtime.add_layer(name)
  @runtime.add_method(@order, @price, :primary, :int(price), layer)
  layer
}

fn Product.quote(edit self, request: Request) -> Value {
  @runtime.send(request, Object { class: @order, id: 1 }, @price, [], (_, _) => :nil)
}

test "one copy's client is never served as another copy's" {
  var ours = Product.new(), theirs = copy ours
  acme = ours.add_client("acme", 80)
  (same_number, higher_number) = (theirs.add_client("globex", 90), theirs.add_client("initech", 95))
  foreign = each(same_number, higher_number)
  expect ours.quote(Request([acme])) == :int(80) and foreign != acme

  request = each(Request([foreign]), Request([acme, foreign]), Request([foreign, acme]))
  expect ours.quote(request) fails CallError { problem: :foreign(:layer), method: none }
  expect ours.runtime.chain(request, ours.order, ours.price) fails :foreign(:layer)
  expect ours.runtime.bytecode(request, ours.order, ours.price) fails :foreign(:layer)
  expect ours.runtime.add_method(ours.order, ours.price, :around, :int(0), foreign) fails :foreign(
    :layer
  )
  expect ours.quote(Request([acme])) == :int(80) and ours.quote(Request()) == :int(100)
}

test "two copies' clients are kept apart even if their names look alike" {
  var ours = Product.new(), theirs = copy ours
  (own, foreign) = (ours.add_client(our_name, 80), theirs.add_client(look_alike, 90))
  expect ours.quote(Request([own])) == :int(80)
  expect ours.quote(Request([foreign])) fails CallError { problem: :foreign(:layer), method: none }
  expect ours.runtime.add_method(ours.order, ours.price, :after, :int(0), foreign) fails :foreign(_)
}

test "copies share the layers that they had, and those that they add alike" {
  var ours = Product.new()
  acme = ours.add_client("acme", 80)
  var theirs = copy ours
  globex = ours.add_client("globex", 90)
  expect theirs.add_client("globex", 90) == globex
  expect theirs.quote(Request([acme])) == :int(80) and theirs.quote(Request([globex])) == :int(90)
}

test "copies that add one layer alike each run their own methods for it" {
  var ours = Product.new(), theirs = copy ours
  (first, second) = (ours.add_client("acme", 80), theirs.add_client("acme", 90))
  expect first == second

  request = Request([each(first, second)])
  expect ours.quote(request) == :int(80) and theirs.quote(request) == :int(90)
  expect ours.quote(Request()) == :int(100) and theirs.quote(Request()) == :int(100)
}

test "another copy's class is refused wherever a class is taken" {
  var ours = Product.new(), theirs = copy ours
  _ = ours.runtime.add_class("Refund", [ours.order])
  added = ["Quote", "Credit"].map(name => theirs.runtime.add_class(name, [theirs.order]))
  (foreign, price) = (added[each(0, 1)], ours.price)

  edit runtime = ours.runtime
  expect runtime.add_class("Child", [foreign]) fails :foreign(:class)
  expect runtime.add_mixin("Child", [foreign]) fails :foreign(:class)
  expect runtime.find_class("Child") is none
  expect runtime.add_method(foreign, price, :primary, :int(0)) fails :foreign(:class)
  expect runtime.linearization(foreign) fails :foreign(:class)
  expect runtime.chain(Request(), foreign, price) fails :foreign(:class)
  expect runtime.bytecode(Request(), foreign, price) fails :foreign(:class)

  object = Object { class: foreign, id: 1 }
  expect runtime.send(Request(), object, price, [], (_, _) => :nil) fails CallError {
    problem: :foreign(:class),
    method: none,
  }

  body = Expr<Text>.constant(:object(object))
  expect runtime.add_method(ours.order, price, :after, body) fails :foreign(:class)
}

test "a method can pass on another copy's object, but can't send to it" {
  var ours = Product.new(), theirs = copy ours
  refund = Value.object(Object { class: ours.runtime.add_class("Refund", [ours.order]), id: 2 })
  quote = Value.object(Object { class: theirs.runtime.add_class("Quote", [theirs.order]), id: 2 })

  edit runtime = ours.runtime
  (echo, ask) = (runtime.add_selector("echo", 1), runtime.add_selector("ask", 1))
  source: Expr<Text> = each(:argument(0), :host("related", [:receiver]), :host("any", []))
  runtime.add_method(ours.order, echo, :primary, source)
  runtime.add_method(ours.order, ask, :primary, :send(source, ours.price, []))

  order = Object { class: ours.order, id: 1 }
  expect runtime.send(Request(), order, echo, [quote], (_, _) => quote) == quote
  expect runtime.send(Request(), order, ask, [refund], (_, _) => refund) == :int(100)
  expect runtime.send(Request(), order, ask, [quote], (_, _) => quote) fails CallError {
    problem: :foreign(:class),
    method: some(_),
  }
}

test "another copy's selector is refused wherever a selector is taken" {
  var ours = Product.new(), theirs = copy ours
  ours.runtime.add_method(ours.order, ours.runtime.add_selector("cancel"), :primary, :int(0))
  added = ["weight", "label"].map(name => theirs.runtime.add_selector(name))
  (foreign, order) = (added[each(0, 1)], Object { class: ours.order, id: 1 })

  edit runtime = ours.runtime
  expect runtime.add_method(order.class, foreign, :after, :int(0)) fails :foreign(:selector)
  expect runtime.chain(Request(), order.class, foreign) fails :foreign(:selector)
  expect runtime.bytecode(Request(), order.class, foreign) fails :foreign(:selector)
  expect runtime.send(Request(), order, foreign, [], (_, _) => :nil) fails CallError {
    problem: :foreign(:selector),
    method: none,
  }

  body = Expr<Text>.send(:receiver, foreign, [])
  expect runtime.add_method(order.class, ours.price, :after, body) fails :foreign(:selector)
}

test "another copy's class isn't taken for ours, even if their names look alike" {
  var ours = Product.new(), theirs = copy ours
  own = Object { class: ours.runtime.add_class(our_name, [ours.order]), id: 2 }
  foreign = Object { class: theirs.runtime.add_class(look_alike, [theirs.order]), id: 2 }
  (price, given) = (ours.price, Value.object(foreign))

  edit runtime = ours.runtime
  runtime.add_method(own.class, price, :primary, :int(50))
  expect runtime.send(Request(), own, price, [], (_, _) => :nil) == :int(50)
  expect runtime.send(Request(), foreign, price, [], (_, _) => :nil) fails CallError {
    problem: :foreign(:class),
    method: none,
  }

  source: Expr<Text> = each(:argument(0), :host("related", [:receiver]), :host("any", []))
  (ask, same) = (runtime.add_selector("ask", 1), runtime.add_selector("same", 1))
  echo = runtime.add_selector("echo", 1)
  runtime.add_method(own.class, ask, :primary, :send(source, price, []))
  runtime.add_method(own.class, same, :primary, :equal(source, :receiver))
  runtime.add_method(own.class, echo, :primary, source)
  expect runtime.send(Request(), own, ask, [given], (_, _) => given) fails CallError {
    problem: :foreign(:class),
    method: some(_),
  }

  expect runtime.send(Request(), own, same, [given], (_, _) => given) == :bool(false)
  :object(back) = runtime.send(Request(), own, echo, [given], (_, _) => given) else {
    panic("it returns the object")
  }

  expect back == foreign and back != own
  expect theirs.runtime.send(Request(), back, price, [], (_, _) => :nil) == :int(100)

  expect runtime.chain(Request(), foreign.class, price) fails :foreign(:class)
  expect runtime.bytecode(Request(), foreign.class, price) fails :foreign(:class)
  expect runtime.linearization(foreign.class) fails :foreign(:class)
  expect runtime.add_method(foreign.class, price, :after, :int(0)) fails :foreign(:class)
  expect runtime.add_class("Child", [foreign.class]) fails :foreign(:class)
  expect runtime.add_method(own.class, price, :after, :constant(given)) fails :foreign(:class)
}

test "another copy's selector is only taken for ours if it has the very same name" {
  var ours = Product.new(), theirs = copy ours, third = copy ours
  (own, foreign) = (ours.runtime.add_selector(our_name), theirs.runtime.add_selector(look_alike))
  order = Object { class: ours.order, id: 1 }

  edit runtime = ours.runtime
  runtime.add_method(order.class, own, :primary, :int(9))
  expect runtime.send(Request(), order, foreign, [], (_, _) => :nil) fails CallError {
    problem: :foreign(:selector),
    method: none,
  }

  expect runtime.chain(Request(), order.class, foreign) fails :foreign(:selector)
  expect runtime.bytecode(Request(), order.class, foreign) fails :foreign(:selector)
  expect runtime.add_method(order.class, foreign, :after, :int(0)) fails :foreign(:selector)
  body = Expr<Text>.send(:receiver, foreign, [])
  expect runtime.add_method(order.class, ours.price, :after, body) fails :foreign(:selector)

  alike = third.runtime.add_selector(our_name)
  expect runtime.send(Request(), order, alike, [], (_, _) => :nil) == :int(9)
}

expect "{layered.Problem.foreign(:layer)}" == "the layer belongs to another runtime"
expect "{layered.DefinitionError.foreign(:class)}" == "the class belongs to another runtime"
