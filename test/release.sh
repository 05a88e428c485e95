#!/bin/sh
# Releases a new tool that makes every call in README.md's table. That proves the package's claims
# again, for its own host and without proofs/, and can fail where this project's own proofs pass.
set -eu

package=$(pwd)
folder=$(mktemp -d)
trap 'rm -rf "$folder"' EXIT
cd "$folder"
stet new app tool empty
cd app
stet add "$package" shop/layered

cat > src/main.stet <<'END'
import shop/layered { Object, Request, Runtime, Selector, Value }

type Action = subtotal

data LedgerClosed {}

fn main() {
  var runtime = Runtime<Action>.new(max_steps: 1000)
  total = runtime.add_selector("total")
  document = runtime.add_class("Document")
  runtime.add_method(document, total, :primary, :host(:subtotal, [:receiver]))
  shipped = runtime.add_mixin("Shipped")
  runtime.add_method(shipped, total, :primary, :add(:next, :int(5)))
  invoice = runtime.add_class("Invoice", [shipped, document])
  acme = runtime.add_layer("acme")
  runtime.add_method(invoice, total, :around, :subtract(:next, :int(20)), acme)
  rush = runtime.add_mixin("Rush")
  runtime.add_method(rush, total, :around, :add(:next, :int(30)))

  (request, object) = (Request([acme]), Object { class: invoice, id: 1 })
  runtime.put_mixin(invoice, rush, acme)
  Console.print("{call(edit runtime, request, object, total, is_open: true)}")
  Console.print("{runtime.linearization(invoice, request)}")
  runtime.take_off_mixin(invoice, rush, acme)
  Console.print("{call(edit runtime, request, object, total, is_open: true)}")
  Console.print("{runtime.chain(request, invoice, total)}")
  Console.print(runtime.bytecode(request, invoice, total).lines()[0])

  _ = call(edit runtime, request, object, total, is_open: false) catch LedgerClosed(_) {
    Console.print("the host failed")
  }

  are_found = runtime.find_class("Invoice") == invoice
    and runtime.find_layer("acme") == acme
    and runtime.find_selector("total") == total
  Console.print("found by name: {are_found}")
  Console.print("cached chains: {runtime.cache_size().chains}")
  runtime.clear_cache()
  Console.print("cached chains: {runtime.cache_size().chains}")
}

// The calls share a host, since each host takes a proof of its own.
fn call(
  edit runtime: Runtime<Action>,
  request: Request,
  object: Object,
  selector: Selector,
  is_open: Bool,
) -> Value {
  runtime.send(request, object, selector, [], (_, _) => {
    if is_open { :int(100) } else { fail LedgerClosed {} }
  })
}
END
stet release
out/main > "$folder/output"
diff - "$folder/output" <<'END'
115
["Invoice", "Rush", "Shipped", "Document"]
85
[around Invoice.total in acme, primary Shipped.total, primary Document.total]
around Invoice.total in acme
the host failed
found by name: true
cached chains: 1
cached chains: 0
END
