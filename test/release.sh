#!/bin/sh
# Releases two new tools that import the package. A program's release proves the package's claims
# again, for its own host and without proofs/, and can fail where this project's own proofs pass.
set -eu

package=$(pwd)
folder=$(mktemp -d)
trap 'rm -rf "$folder"' EXIT
cd "$folder"

# Makes a tool of the source on standard input, releases it, and runs it.
release_and_run() (
  stet new "$1" tool empty >&2 < /dev/null
  cd "$1"
  cat > src/main.stet
  stet add "$package" shop/layered >&2
  stet release >&2
  out/main
)

# Prints README.md's first block in this language.
first_block() {
  sed -n "/^\`\`\`$1\$/,\$p" "$package/README.md" | sed -e 1d -e '/^```/,$d'
}

first_block stet | release_and_run first_example > output
first_block text | diff - output

# This one makes every call in README.md's table.
release_and_run every_call > output <<'END'
import shop/layered { Object, Request, Runtime, Value }

type Action = subtotal

data LedgerClosed {}

fn main() {
  var runtime = Runtime<Action>.new(max_steps: 1000)
  total = runtime.add_selector("total")
  document = runtime.add_class("Document")
  runtime.add_method(document, total, :primary, :host(:subtotal, [:receiver]))
  shipped = runtime.add_mixin("Shipped")
  runtime.add_method(shipped, total, :primary, :add(:next, :int(5)))
  invoice = runtime.add_class("Invoice", [shipped, document])
  acme = runtime.add_layer("acme")
  runtime.add_method(invoice, total, :around, :subtract(:next, :int(20)), acme)
  rush = runtime.add_mixin("Rush")
  runtime.add_method(rush, total, :around, :add(:next, :int(30)))

  (request, object) = (Request([acme]), Object { class: invoice, id: 1 })
  runtime.put_mixin(invoice, rush, acme)
  Console.print("{runtime.send(request, object, total, [], (_, _) => :int(100))}")
  Console.print("{runtime.linearization(invoice, request)}")
  runtime.take_off_mixin(invoice, rush, acme)
  Console.print("{runtime.send(request, object, total, [], (_, _) => :int(100))}")
  Console.print("{runtime.chain(request, invoice, total)}")
  Console.print(runtime.bytecode(request, invoice, total).lines()[0])

  _ = runtime.send(request, object, total, [], (_, _) => closed_ledger()) catch LedgerClosed(_) {
    Console.print("the host failed")
  }

  are_found = runtime.find_class("Invoice") == invoice
    and runtime.find_layer("acme") == acme
    and runtime.find_selector("total") == total
  Console.print("found by name: {are_found}")
  Console.print("cached chains: {runtime.cache_size().chains}")
  runtime.clear_cache()
  Console.print("cached chains: {runtime.cache_size().chains}")
}

fn closed_ledger() -> Value { fail LedgerClosed {} }
END
diff - output <<'END'
115
["Invoice", "Rush", "Shipped", "Document"]
85
[around Invoice.total in acme, primary Shipped.total, primary Document.total]
around Invoice.total in acme
the host failed
found by name: true
cached chains: 1
cached chains: 0
END
