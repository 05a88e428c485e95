// Makes a million calls of a price table, for clients that take turns and each have a discount. The
// arguments are how many rows and clients there are. Run it under `time -v` to see its memory.

import layered { Expr, Object, Request, Runtime }
import ./price_tables { price_of, price_table }

fn main() {
  rows = Env.args().get(0)?.to_int() else 2000
  clients = Env.args().get(1)?.to_int() else 300
  var runtime = Runtime<Text>.new()
  price = runtime.add_selector("price", 1)
  class = runtime.add_class("C")
  runtime.add_method(class, price, :primary, price_table(0, rows))
  requests = List.filled_by(clients, i => {
    layer = runtime.add_layer("L{i}")
    runtime.add_method(class, price, :around, :subtract(:next, :int(i)), layer)
    Request([layer])
  })

  (object, start) = (Object { class, id: 1 }, Clock.monotonic())
  var right = 0
  for call in 0..1_000_000 {
    if call % 1000 == 0 and Clock.monotonic() - start > 5s { return Console.print("too slow") }
    (row, client) = (call % rows, call % clients)
    answer = runtime.send(requests[client], object, price, [:int(row)], (_, _) => :nil)
    right += Int(answer == :int(price_of(row) - client))
  }

  last = runtime.send(requests[clients - 1], object, price, [:int(rows - 1)], (_, _) => :nil)
  Console.print("{right} answers were right, and the last client's last row is {last}")
}
