// One billing product, with additions for three clients.

import layered { Expr, Object, Request, Runtime, Selector, Value }

// What methods can ask of this program.
type Action = subtotal | note

data Product { runtime: Runtime<Action>, invoice: layered.Class, total: Selector }

fn note(parts: [Expr<Action>]) -> Expr<Action> { :host(:note, [:join(copy parts)]) }

fn percent(rate: Int, amount: Expr<Action>) -> Expr<Action> {
  :divide(:multiply(amount, :int(rate)), :int(100))
}

fn build_product() -> Product {
  var runtime = Runtime<Action>.new()
  total = runtime.add_selector("total")

  document = runtime.add_class("Document")
  runtime.add_method(document, total, :primary, :host(:subtotal, [:receiver]))

  taxed = runtime.add_mixin("Taxed", [document])
  runtime.add_method(taxed, total, :primary, percent(120, :next))

  audited = runtime.add_mixin("Audited", [document])
  runtime.add_method(audited, total, :before, note([:text("opened "), :receiver]))
  runtime.add_method(audited, total, :after, note([:text("closed "), :receiver]))

  invoice = runtime.add_class("Invoice", [audited, taxed])

  // Acme gets a tenth off.
  acme = runtime.add_layer("acme")
  runtime.add_method(invoice, total, :around, percent(90, :next), acme)

  // Globex refuses invoices of over 500.
  globex = runtime.add_layer("globex")
  is_large = Expr<Action>.less(:int(500), :host(:subtotal, [:receiver]))
  runtime.add_method(
    invoice,
    total,
    :before,
    :when(is_large, :raise(:text("needs approval")), :block([])),
    globex,
  )

  // Hooli has the shop's Rush mixin on every document, which adds 20.
  rush = runtime.add_mixin("Rush")
  runtime.add_method(rush, total, :around, :add(:next, :int(20)))
  hooli = runtime.add_layer("hooli")
  runtime.put_mixin(document, rush, hooli)

  Product { runtime, invoice, total }
}

// An invoice's id is its position here.
const subtotals = [200, 900]

fn perform(action: Action, arguments: [Value]) -> Value {
  match (action, arguments) {
    (:subtotal, [:object(invoice)]) => :int(subtotals[invoice.id])
    (:note, [line]) => {
      Console.print("  {line}")
      :nil
    }
    else => panic("no method passes these arguments")
  }
}

fn Product.request(self, client: Str) -> Request {
  if @runtime.find_layer(client) is some(layer) { Request([layer]) } else { Request() }
}

fn Product.serve(edit self, client: Str, id: Int) {
  Console.print("{client} asks for the total of #{id}")
  request = @request(client)
  invoice = Object { class: @invoice, id }
  total = @runtime.send(request, invoice, @total, [], perform) catch error {
    return Console.print("  failed in {error}")
  }

  Console.print("  total {total}")
}

fn main() {
  var product = build_product()
  Console.print("Invoice's order: {product.runtime.linearization(product.invoice).join(", ")}")
  for_hooli = product.runtime.linearization(product.invoice, product.request("hooli"))
  Console.print("Under hooli: {for_hooli.join(", ")}\n")
  product.serve("acme", 0)
  product.serve("globex", 1)
  product.serve("initech", 1)
  product.serve("hooli", 1)

  acme = product.request("acme")
  Console.print("\nAcme's chain:")
  for step in product.runtime.chain(acme, product.invoice, product.total) {
    Console.print("  {step}")
  }

  Console.print("\nIts bytecode:")
  Console.print(product.runtime.bytecode(acme, product.invoice, product.total).trim_end())
}
