// What the default `code_bytes` keeps, which only the cache itself can show.

import ./bench/price_tables { price_of, price_table }
import ./core/chains { Linked }

// Each table has some methods, of some rows each. One of 100 rows is packed, and a longer one
// isn't.
test "with the defaults, 300 clients' long chains are soon all kept, in either form" {
  set_time_limit(120s)
  tables: List<(Int, Int)> = each(
    [(1, 100)].list(),
    [(20, 100)].list(),
    [(1, 200)].list(),
    [(1, 2000)].list(),
    [(8, 100), (4, 500)].list(),
  )
  var runtime = Runtime<Text>.new()
  price = runtime.add_selector("price", 1)
  root = runtime.add_class("Root")
  products = tables.map(((method_count, rows)) => {
    owners = List.filled_by(method_count, i => runtime.add_mixin("Part {i} of {rows}", [root]))
    for i, owner in owners {
      (first, end) = (i * rows, (i + 1) * rows)
      body = Expr<Text>.when(:less(:argument(0), :int(end)), price_table(first, end), :next)
      runtime.add_method(owner, price, :primary, body)
    }

    runtime.add_class("Table of {rows}", owners)
  })

  requests = List.filled_by(300, i => {
    layer = runtime.add_layer("L{i}")
    runtime.add_method(root, price, :around, :subtract(:next, :int(i)), layer)
    Request([layer])
  })

  var latest = List<Linked>()
  for _ in 0..8 {
    latest.clear()
    for i, request in requests {
      for class in products {
        answer = runtime.send(request, Object { class, id: 1 }, price, [:int(99)], (_, _) => :nil)
        expect answer == :int(price_of(99) - i)
        latest.push(code_of(edit runtime, request, class, price))
      }
    }
  }

  expect latest.count(linked => runtime.cache.chains.still_has(linked)) == latest.size
}

fn code_of(
  edit runtime: Runtime<Text>,
  request: Request,
  class: Class,
  selector: Selector,
) -> Linked {
  (own_class, own_selector) = runtime.own(class, selector)
  set = runtime.cache.layer_set(runtime.definitions, request) else panic("they're its own layers")
  id = runtime.cache.resolve(runtime.definitions, set, own_class, own_selector)
  runtime.cache.chains.linked(runtime.definitions, id)
}
