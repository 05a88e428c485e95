// Runs a client's endless loops up to the default limits, and then serves a request without them.

import layered { Expr, Object, Request, Runtime }

// The loop's variable starts as a text of one byte.
fn serve(round: Expr<Text>, code_bytes: Size) {
  var runtime = Runtime<Text>.new(code_bytes: code_bytes)
  (doc, total) = (Object { class: runtime.add_class("Doc"), id: 1 }, runtime.add_selector("total"))
  runtime.add_method(doc.class, total, :primary, :int(100))
  acme = runtime.add_layer("acme")
  forever = Expr<Text>.let("text", :text("x"), :repeat(:constant(:bool(true)), round))
  runtime.add_method(doc.class, total, :around, forever, acme)

  for request in [Request([acme]), Request()] {
    start = Clock.monotonic()
    outcome = ("{runtime.send(request, doc, total, [], (_, _) => :nil)}") catch error { "{error}" }
    Console.print(if Clock.monotonic() - start < 10s { outcome } else { "too slow" })
  }
}

fn main() {
  for code_bytes in [256 << 10, 0] {
    serve(:block([]), code_bytes)
    serve(:set("text", :join([:get("text"), :get("text")])), code_bytes)
    serve(:set("text", :join([:get("text"), :text("x".repeat(50))])), code_bytes)
  }
}
