// Runs a client's endless work up to the default limits, and then serves a request without it.
// The arguments are the kind of work, and `code_bytes`.

import layered { Expr, Object, Request, Runtime }

// The loop's variable starts as a text of one byte.
fn forever(round: Expr<Text>) -> Expr<Text> {
  :let("text", :text("x"), :repeat(:constant(:bool(true)), round))
}

// Each of the named layers has the same around method.
fn serve(around: Expr<Text>, names: [Text], code_bytes: Size) {
  var runtime = Runtime<Text>.new(code_bytes: code_bytes)
  (doc, total) = (Object { class: runtime.add_class("Doc"), id: 1 }, runtime.add_selector("total"))
  runtime.add_method(doc.class, total, :primary, :int(100))
  layers = names.map(name => runtime.add_layer(name))
  for layer in layers { runtime.add_method(doc.class, total, :around, around, layer) }

  for request in [Request(layers), Request()] {
    outcome = ("{runtime.send(request, doc, total, [], (_, _) => :nil)}") catch error { "{error}" }
    Console.print(outcome)
  }
}

fn main() {
  kind = Env.args().get(0)?.utf8() else "loop"
  code_bytes = Env.args().get(1)?.to_int() else 40_000_000
  text = Expr<Text>.get("text")
  match kind {
    "loop" => serve(forever(:block([])), ["acme"], code_bytes)
    "doubling" => serve(forever(:set("text", :join([text, text]))), ["acme"], code_bytes)
    "appending" =>
      serve(forever(:set("text", :join([text, :text("x".repeat(50))]))), ["acme"], code_bytes)
    "next" => serve(:add(:next, :next), List.filled_by(60, i => "L{i + 1}"), code_bytes)
    else => Log.line("the kinds are loop, doubling, appending and next")
  }
}
