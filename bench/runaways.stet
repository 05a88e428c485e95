// Runs a client's endless work up to the default limits, and then serves a request without it.
// The arguments are the kind of work, and `code_bytes` if it isn't to be the default.

import layered { Expr, Object, Request, Runtime }

// The loop's variable starts as a text of one byte.
fn forever(round: Expr<Text>) -> Expr<Text> {
  :let("text", :text("x"), :repeat(:constant(:bool(true)), round))
}

// Each of the named layers has the same around method.
fn serve(take runtime: Runtime<Text>, around: Expr<Text>, names: [Text]) {
  (doc, total) = (Object { class: runtime.add_class("Doc"), id: 1 }, runtime.add_selector("total"))
  runtime.add_method(doc.class, total, :primary, :int(100))
  layers = names.map(name => runtime.add_layer(name))
  for layer in layers { runtime.add_method(doc.class, total, :around, around, layer) }

  for request in [Request(layers), Request()] {
    outcome = ("{runtime.send(request, doc, total, [], (_, _) => :nil)}") catch error { "{error}" }
    Console.print(outcome)
  }
}

fn main() {
  kind = Env.args().get(0)?.utf8() else "loop"
  runtime = match Env.args().get(1)?.to_int() {
    some(code_bytes) => Runtime<Text>.new(code_bytes: code_bytes)
    none => Runtime<Text>.new()
  }

  text = Expr<Text>.get("text")
  match kind {
    "loop" => serve(runtime, forever(:block([])), ["acme"])
    "doubling" => serve(runtime, forever(:set("text", :join([text, text]))), ["acme"])
    "appending" =>
      serve(runtime, forever(:set("text", :join([text, :text("x".repeat(50))]))), ["acme"])
    "next" => serve(runtime, :add(:next, :next), List.filled_by(60, i => "L{i + 1}"))
    else => Log.line("the kinds are loop, doubling, appending and next")
  }
}
