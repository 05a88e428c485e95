// Runs a client's endless work up to the default limits, and then serves a request without them.

import layered { Expr, Object, Request, Runtime }

// The loop's variable starts as a text of one byte.
fn forever(round: Expr<Text>) -> Expr<Text> {
  :let("text", :text("x"), :repeat(:constant(:bool(true)), round))
}

// Each of the named layers has the same around method.
fn serve(around: Expr<Text>, names: [Text], code_bytes: Size) {
  var runtime = Runtime<Text>.new(code_bytes: code_bytes)
  (doc, total) = (Object { class: runtime.add_class("Doc"), id: 1 }, runtime.add_selector("total"))
  runtime.add_method(doc.class, total, :primary, :int(100))
  layers = names.map(name => runtime.add_layer(name))
  for layer in layers { runtime.add_method(doc.class, total, :around, around, layer) }

  for request in [Request(layers), Request()] {
    start = Clock.monotonic()
    outcome = ("{runtime.send(request, doc, total, [], (_, _) => :nil)}") catch error { "{error}" }
    Console.print(if Clock.monotonic() - start < 10s { outcome } else { "too slow" })
  }
}

fn main() {
  for code_bytes in [256 << 10, 0] {
    serve(forever(:block([])), ["acme"], code_bytes)
    serve(forever(:set("text", :join([:get("text"), :get("text")]))), ["acme"], code_bytes)
    serve(forever(:set("text", :join([:get("text"), :text("x".repeat(50))]))), ["acme"], code_bytes)
    serve(:add(:next, :next), List.filled_by(60, i => "L{i + 1}"), code_bytes)
  }
}
