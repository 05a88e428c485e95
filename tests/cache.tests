import layered { CacheSize, CallError, Object, Request, Runtime }

test "a call is cached once for each class and layer set, and equal chains are shared" {
  var runtime = Runtime<Text>.new()
  price = runtime.add_selector("price")
  item = runtime.add_class("Item")
  book = runtime.add_class("Book", [item])
  acme = runtime.add_layer("acme")
  idle = runtime.add_layer("idle")
  runtime.add_method(item, price, :primary, :int(1))
  runtime.add_method(item, price, :primary, :int(2), acme)

  plain = runtime.bytecode(Request(), item, price)
  expect runtime.bytecode(Request(), item, price) == plain
  expect runtime.cache_size() == CacheSize { calls: 1, chains: 1, layer_sets: 1 }

  expect runtime.bytecode(Request(), book, price) == plain
  expect runtime.bytecode(Request([idle]), item, price) == plain
  expect runtime.cache_size() == CacheSize { calls: 3, chains: 1, layer_sets: 2 }

  custom = runtime.bytecode(Request([acme, idle]), item, price)
  expect custom != plain and runtime.bytecode(Request([idle, acme, idle]), item, price) == custom

  // That chain is filed under acme alone, which is a set too.
  expect runtime.cache_size() == CacheSize { calls: 4, chains: 2, layer_sets: 4 }

  runtime.clear_cache()
  expect runtime.cache_size() == CacheSize { calls: 0, chains: 0, layer_sets: 0 }
  expect runtime.bytecode(Request([acme]), item, price) == custom
  expect runtime.bytecode(Request(), item, price) == plain
}

test "a method that's added to a parent reaches a child's cached call" {
  var runtime = Runtime<Text>.new()
  price = runtime.add_selector("price")
  item = runtime.add_class("Item")
  book = runtime.add_class("Book", [item])
  runtime.add_method(item, price, :primary, :int(1))
  expect not runtime.bytecode(Request(), book, price).contains("after Item.price")
  runtime.add_method(item, price, :after, :host("log", []))
  expect runtime.bytecode(Request(), book, price).contains("after Item.price")
}

test "calls with nothing to run show in the cache's size" {
  var runtime = Runtime<Text>.new()
  (doc, total) = (Object { class: runtime.add_class("Doc"), id: 1 }, runtime.add_selector("total"))
  layers = List.filled_by(100, number => runtime.add_layer("L{number}"))
  sizes = List.filled_by(2, _ => {
    for at, layer in layers {
      for earlier in layers[..at] {
        expect runtime.send(
          Request([earlier, layer]),
          doc,
          total,
          [],
          (_, _) => :nil,
        ) fails CallError { problem: :no_primary_method("Doc", "total"), .. }
      }
    }

    runtime.cache_size()
  })

  expect sizes[0].layer_sets >= 4950 and sizes[1] == sizes[0]
  runtime.clear_cache()
  expect runtime.cache_size() == CacheSize { calls: 0, chains: 0, layer_sets: 0 }
}
