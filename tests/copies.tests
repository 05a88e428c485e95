// Copies of a runtime number what's added to them alike, and mustn't take each other's additions.

import layered { CallError, Class, Object, Request, Runtime, Selector, Value }

data Product { runtime: Runtime<Text>, order: Class, price: Selector }

fn Product.new() -> Product {
  var runtime = Runtime<Text>.new()
  (order, price) = (runtime.add_class("Order"), runtime.add_selector("price"))
  runtime.add_method(order, price, :primary, :int(100))
  Product { runtime, order, price }
}

fn Product.add_client(edit self, name: Str, price: Int) -> layered.Layer {
  layer = @runtime.add_layer(name)
  @runtime.add_method(@order, @price, :primary, :int(price), layer)
  layer
}

fn Product.quote(edit self, request: Request) -> Value {
  @runtime.send(request, Object { class: @order, id: 1 }, @price, [], (_, _) => :nil)
}

test "one copy's client is never served as another copy's" {
  var ours = Product.new(), theirs = copy ours
  acme = ours.add_client("acme", 80)
  (same_number, higher_number) = (theirs.add_client("globex", 90), theirs.add_client("initech", 95))
  foreign = each(same_number, higher_number)
  expect ours.quote(Request([acme])) == :int(80) and foreign != acme

  request = each(Request([foreign]), Request([acme, foreign]), Request([foreign, acme]))
  expect ours.quote(request) fails CallError { problem: :foreign(:layer), method: none }
  expect ours.runtime.chain(request, ours.order, ours.price) fails :foreign(:layer)
  expect ours.runtime.bytecode(request, ours.order, ours.price) fails :foreign(:layer)
  expect ours.runtime.add_method(ours.order, ours.price, :around, :int(0), foreign) fails :foreign(
    :layer
  )
  expect ours.quote(Request([acme])) == :int(80) and ours.quote(Request()) == :int(100)
}

test "copies share the layers that they had, and those that they add alike" {
  var ours = Product.new()
  acme = ours.add_client("acme", 80)
  var theirs = copy ours
  globex = ours.add_client("globex", 90)
  expect theirs.add_client("globex", 90) == globex
  expect theirs.quote(Request([acme])) == :int(80) and theirs.quote(Request([globex])) == :int(90)
}

expect "{layered.Problem.foreign(:layer)}" == "the layer belongs to another runtime"
expect "{layered.DefinitionError.foreign(:class)}" == "the class belongs to another runtime"
