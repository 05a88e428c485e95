// A layer that's on for one request never affects another.

import layered { CallError, Layer, Object, Request, Runtime, Selector }
import tasks

data DatabaseDown {}

// `total` sends `price`, which each client's layer changes. Then it asks the host for a divisor.
shared type Shop { runtime: Runtime<Text>, order: Object, total: Selector, clients: List<Layer> }

fn Shop.new() -> Shop {
  var runtime = Runtime<Text>.new(), clients = List<Layer>()
  total = runtime.add_selector("total")
  price = runtime.add_selector("price")
  class = runtime.add_class("Order")
  runtime.add_method(class, total, :primary, :send(:receiver, price, []))
  runtime.add_method(class, price, :primary, :divide(:int(100), :host("divisor", [])))
  for number in 0..3 {
    clients.push(runtime.add_layer("client {number}"))
    runtime.add_method(class, price, :around, :add(:next, :int(number + 1)), clients[number])
  }

  Shop { runtime, order: Object { class, id: 1 }, total, clients }
}

// With no divisor, the host itself fails.
fn Shop.serve(edit self, client: Int?, divisor: Int?) -> Text {
  request = if client is some(number) { Request([@clients[number]]) } else { Request() }
  total = @runtime.send(
    request,
    @order,
    @total,
    [],
    (_, _) => :int(divisor else fail DatabaseDown {}),
  ) catch error {
    return match error {
      CallError(failure) => "{failure.problem}"
      DatabaseDown(_) => "database down"
    }
  }

  "{total}"
}

test "a request that fails in the middle of its layer leaves nothing behind" {
  var shop = Shop.new()
  (divisor, error) = each((some(0), "division by zero"), (none, "database down"))
  for _ in 0..2 {
    expect shop.serve(0, divisor) == error
    expect shop.serve(none, 1) == "100"
    expect shop.serve(0, divisor) == error
    expect shop.serve(1, 1) == "102"
    expect shop.serve(0, 1) == "101"
  }
}

port Server {
  handle(client: Int?, divisor: Int?) -> Text
}

Shop is Server {
  fn handle(edit self, client: Int?, divisor: Int?) -> Text { @serve(client, divisor) }
}

test "clients that share a runtime each see only their own layer" with Server = Shop.new() {
  simulate(only: [], () => {
    _ = tasks.map([0, 1, 2], client => {
      for divisor in [1, 0, 2] {
        _ = tasks.yield_now()
        expected = if divisor == 0 { "division by zero" } else { "{100 / divisor + client + 1}" }
        expect Server.handle(client, divisor) == expected
        _ = tasks.yield_now()
        expect Server.handle(none, 1) == "100"
      }
    })
  })
}

fn Shop.with_mixins() -> Shop {
  var shop = Shop.new()
  for number in 0..3 {
    mixin = shop.runtime.add_mixin("Fee {number}")
    shop.runtime.add_method(mixin, shop.total, :around, :add(:next, :int(1000 * (number + 1))))
    shop.runtime.put_mixin(shop.order.class, mixin, shop.clients[number])
  }

  shop
}

test "clients that share a runtime each see only their own mixin" with Server = Shop.with_mixins() {
  simulate(only: [], () => {
    _ = tasks.map([0, 1, 2], client => {
      expect Server.handle(client, 0) == "division by zero"
      _ = tasks.yield_now()
      expect Server.handle(client, 1) == "{100 + 1001 * (client + 1)}"
      _ = tasks.yield_now()
      expect Server.handle(none, 1) == "100"
    })
  })
}

test "a copy of a runtime has its own cache, and takes the same requests" {
  var shop = Shop.new()
  expect shop.serve(0, 1) == "101"
  var other = copy shop.runtime
  other.clear_cache()
  request = Request([shop.clients[2]])
  expect other.send(request, shop.order, shop.total, [], (_, _) => :int(1)) == :int(103)
  expect shop.serve(0, 1) == "101"
}
