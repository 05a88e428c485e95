// Calls 50,000 chains that share one long method. The arguments are how many additions that has,
// and `code_bytes`. Run it under `time -v` to see its memory.

import layered { Expr, Object, Request, Runtime }

fn main() {
  additions = Env.args().get(0)?.to_int() else 300
  var runtime = Runtime<Text>.new()
  if Env.args().get(1)?.to_int() is some(code_bytes) {
    runtime = Runtime.new(code_bytes: code_bytes)
  }

  (doc, price) = (runtime.add_class("Doc"), runtime.add_selector("price", 1))
  var body = Expr<Text>.argument(0)
  for _ in 0..additions { body = :add(body, :int(1)) }
  runtime.add_method(doc, price, :primary, body)

  classes = List.filled_by(200, i => runtime.add_class("C{i + 1}", [doc]))
  for i, class in classes {
    runtime.add_method(class, price, :primary, :add(:next, :int(i + 1)))
  }

  layers = List.filled_by(250, i => runtime.add_layer("L{i + 1}"))
  for i, layer in layers {
    runtime.add_method(doc, price, :around, :subtract(:next, :int(i + 1)), layer)
  }

  var right = 0, last = ""
  for i, class in classes {
    for j, layer in layers {
      object = Object { class, id: 1 }
      answer = runtime.send(Request([layer]), object, price, [:int(100)], (_, _) => :nil)
      right += Int(answer == :int(100 + additions + i - j))
      last = "{answer}"
    }
  }

  Console.print("{right} answers were right, and the last was {last}")
}
