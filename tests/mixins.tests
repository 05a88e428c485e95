// Layers that put mixins on classes, and take them off.

import layered {
  CacheSize, CallError, Class, DefinitionError, Expr, Layer, Object, Problem, Request, Role,
  Runtime, Selector,
}
import ./forms { plain_and_packed }

// `told` is what the latest call told the host.
data Product { runtime: Runtime<Text>, selector: Selector, told: List<Text> = [] }

fn Product.new() -> Product {
  var runtime = Runtime<Text>.new()
  total = runtime.add_selector("total")
  document = runtime.add_class("Document")
  runtime.add_method(document, total, :primary, :int(100))
  invoice = runtime.add_class("Invoice", [document])
  _ = runtime.add_class("Quote", [document])
  _ = runtime.add_class("Credit", [invoice])

  loyalty = runtime.add_mixin("Loyalty")
  runtime.add_method(loyalty, total, :around, :divide(:multiply(:next, :int(9)), :int(10)))
  rush = runtime.add_mixin("Rush")
  runtime.add_method(rush, total, :around, :add(:next, :int(20)))
  audited = runtime.add_mixin("Audited")
  runtime.add_method(audited, total, :before, :host("open", []))
  runtime.add_method(audited, total, :after, :host("close", []))
  taxed = runtime.add_mixin("Taxed", [document])
  runtime.add_method(taxed, total, :primary, :multiply(:next, :int(2)))

  for name in ["eu", "acme", "globex"] { _ = runtime.add_layer(name) }
  Product { runtime, selector: total }
}

fn Product.class(self, name: Str) -> Class { @runtime.find_class(name) else panic("no such class") }

fn Product.layer(self, name: Str) -> Layer { @runtime.find_layer(name) else panic("no such layer") }

fn Product.request(self, layers: Str) -> Request {
  Request(layers.words().map(name => @layer(name)))
}

fn Product.add_class(edit self, name: Str, parents: Str) {
  handles = parents.words().map(parent => @class(parent))
  _ = @runtime.add_class(name, handles)
}

fn Product.add_mixin(edit self, name: Str, parents: Str) {
  handles = parents.words().map(parent => @class(parent))
  _ = @runtime.add_mixin(name, handles)
}

fn Product.put(edit self, layer: Str, mixin: Str, on: Str) {
  (class, added, client) = (@class(on), @class(mixin), @layer(layer))
  @runtime.put_mixin(class, added, client)
}

fn Product.take_off(edit self, layer: Str, mixin: Str, from: Str) {
  (class, removed, client) = (@class(from), @class(mixin), @layer(layer))
  @runtime.take_off_mixin(class, removed, client)
}

fn Product.order(self, class: Str, layers: Str) -> Text {
  @runtime.linearization(@class(class), @request(layers)).join(" ")
}

fn Product.add_method(edit self, class: Str, role: Role, body: Expr<Text>, layer: Str = "") {
  (owner, client) = (@class(class), @runtime.find_layer(layer))
  @runtime.add_method(owner, @selector, role, body, client)
}

fn Product.send(edit self, class: Str, selector: Selector, layers: Str) -> Int {
  (request, object) = (@request(layers), Object { class: @class(class), id: 1 })
  @told.clear()
  answer = @runtime.send(request, object, selector, [], (action, _) => {
    @told.push(action)
    :nil
  })

  if answer is :int(number) { number } else { panic("every method here gives an integer") }
}

fn Product.total(edit self, class: Str, layers: Str) -> Int { @send(class, @selector, layers) }

fn Product.chain(self, class: Str, layers: Str) -> List<Text> {
  @runtime.chain(@request(layers), @class(class), @selector).map(step => "{step}")
}

fn Product.bytecode(edit self, class: Str, layers: Str) -> Text {
  (request, receiver) = (@request(layers), @class(class))
  @runtime.bytecode(request, receiver, @selector)
}

// Gives Quote a method that sends `total` to a Credit.
fn Product.add_refund(edit self) -> Selector {
  (quote, credit) = (@class("Quote"), Object { class: @class("Credit"), id: 2 })
  refund = @runtime.add_selector("refund")
  @runtime.add_method(quote, refund, :primary, :send(:constant(:object(credit)), @selector, []))
  refund
}

test "the latest mixin goes first, and subclasses get it too" {
  var product = Product.new()
  expect product.total("Credit", "acme") == 100
  product.put("acme", "Loyalty", on: "Invoice")
  expect product.total("Credit", "acme") == 90
  product.put("acme", "Rush", on: "Invoice")
  expect product.total("Credit", "acme") == 110
  expect product.order("Credit", "acme") == "Credit Invoice Rush Loyalty Document"
  chain = product.chain("Credit", "acme")
  expect chain == ["around Rush.total", "around Loyalty.total", "primary Document.total"]

  product.add_class("Refund", "Credit")
  expect product.total("Refund", "acme") == 110
  expect product.order("Refund", "acme") == "Refund Credit Invoice Rush Loyalty Document"
  refund = product.add_refund()
  expect product.send("Quote", refund, "acme") == 110

  expect product.total("Quote", "acme") == 100
  expect product.order("Quote", "acme") == "Quote Document"
  others = each("globex", "")
  expect product.total("Credit", others) == 100
  expect product.order("Credit", others) == "Credit Invoice Document"
  expect product.runtime.linearization(product.class("Credit")) == ["Credit", "Invoice", "Document"]
}

test "a newer layer's mixin goes first, whichever was put on first" {
  var product = Product.new()
  product.put("acme", "Loyalty", on: "Invoice")
  product.put("eu", "Rush", on: "Invoice")
  both = each("eu acme", "acme eu")
  expect product.order("Invoice", both) == "Invoice Loyalty Rush Document"
  expect product.total("Invoice", both) == 108

  // A third layer's method on a mixin only applies where the mixin does.
  product.add_method("Rush", :around, :add(:next, :int(1)), "globex")
  expect product.total("Invoice", "globex") == 100
  expect product.total("Invoice", "eu") == 120
  expect product.total("Invoice", "eu globex") == 121
}

test "a mixin brings its ancestors, including those that another layer puts on it" {
  var product = Product.new()
  product.put("acme", "Taxed", on: "Invoice")
  product.add_method("Invoice", :primary, :add(:next, :int(5)))
  expect product.total("Invoice", "acme") == 205
  product.put("eu", "Rush", on: "Taxed")
  expect product.total("Invoice", "eu") == 105
  expect product.total("Invoice", "eu acme") == 225
  expect product.order("Invoice", "eu acme") == "Invoice Taxed Rush Document"
}

test "a mixin that's already an ancestor under the request is skipped" {
  var product = Product.new()
  product.put("eu", "Audited", on: "Document")
  product.put("acme", "Audited", on: "Invoice")
  expect product.order("Invoice", "acme") == "Invoice Audited Document"
  expect product.order("Invoice", "eu acme") == "Invoice Document Audited"
  for layers in ["acme", "eu acme"] {
    expect product.total("Invoice", layers) == 100
    expect product.told == ["open", "close"]
  }
}

test "a mixin that's already a parent, or an earlier mixin's ancestor, is accepted and skipped" {
  var product = Product.new()
  product.add_class("Slow", "Quote Rush")
  product.put("acme", "Rush", on: "Slow")
  expect product.order("Slow", "acme") == "Slow Quote Document Rush"
  expect product.put("acme", "Rush", on: "Slow") fails :mixin_exists("Slow", "Rush", "acme")

  product.add_mixin("Gold", "Loyalty")
  product.put("eu", "Gold", on: "Invoice")
  product.put("eu", "Rush", on: "Invoice")
  product.put("acme", each("Gold", "Loyalty"), on: "Invoice")
  expect product.order("Invoice", "eu acme") == "Invoice Rush Gold Loyalty Document"
}

test "a class can't be put on, and nor can one layer's mixin twice" {
  var product = Product.new()
  expect product.put("acme", "Quote", on: "Invoice") fails :not_a_mixin("Quote")
  product.put("acme", "Rush", on: "Quote")
  expect product.put("acme", "Rush", on: "Quote") fails :mixin_exists("Quote", "Rush", "acme")
  product.put("eu", "Rush", on: "Quote")
  expect product.order("Quote", "eu acme") == "Quote Rush Document"
}

test "a layer can't make a class its own ancestor" {
  var product = Product.new()
  expect product.put("acme", "Taxed", on: "Document") fails :own_ancestor("Document", "acme")
  expect product.put("acme", "Rush", on: "Rush") fails :own_ancestor("Rush", "acme")
  product.put("acme", "Rush", on: "Loyalty")
  expect product.put("acme", "Loyalty", on: "Rush") fails :own_ancestor("Rush", "acme")
  expect product.order("Taxed", "acme") == "Taxed Document"
  expect product.order("Loyalty", "acme") == "Loyalty Rush"
}

test "a mixin is refused if a subclass's order would contradict it" {
  var product = Product.new()
  product.add_class("Express", "Rush Invoice")
  for _ in 0..2 {
    expect product.put("acme", "Rush", on: "Invoice") fails :contradictory_under("Express", "acme")
  }

  expect product.order("Invoice", "acme") == "Invoice Document"
  expect product.total("Invoice", "acme") == 100
}

test "a mixin is refused for a class that only descends from its class under the layer" {
  var product = Product.new()
  product.add_class("Express", "Rush Invoice")
  product.put("acme", "Loyalty", on: "Invoice")
  expect product.put("acme", "Rush", on: "Loyalty") fails :contradictory_under("Express", "acme")
  product.put("eu", "Rush", on: "Loyalty")
}

test "a new class or mixin needs an order under each layer" {
  var product = Product.new()
  product.put("globex", "Rush", on: "Quote")
  product.put("acme", "Rush", on: "Quote")
  expect product.add_class("Fast", "Rush Quote") fails :contradictory_under("Fast", "acme")
  expect product.add_mixin("Fast", "Rush Quote") fails :contradictory_under("Fast", "acme")
  expect product.runtime.find_class("Fast") is none

  product.add_class("Fast", "Quote Rush")
  expect product.order("Fast", "") == "Fast Quote Document Rush"
  expect product.order("Fast", "acme") == "Fast Quote Rush Document"
  expect product.total("Fast", each("", "acme")) == 120
}

test "a new class's fault in the base product isn't blamed on a layer" {
  var product = Product.new()
  product.put("acme", "Rush", on: "Quote")
  expect product.add_class("Credit", "Rush Quote") fails :name_taken("Credit")
  expect product.add_class("Twin", "Quote Quote") fails :repeated_parent("Twin", "Quote")
  expect product.add_class("Odd", "Document Quote") fails :contradictory_order("Odd", _)
}

test "another runtime's class, mixin or layer is refused" {
  var ours = Product.new(), theirs = copy ours
  _ = (ours.runtime.add_mixin("Ours"), ours.runtime.add_layer("ours"))
  (mixin, layer) = (theirs.runtime.add_mixin("Theirs"), theirs.runtime.add_layer("theirs"))
  (invoice, rush, acme) = (ours.class("Invoice"), ours.class("Rush"), ours.layer("acme"))
  expect ours.runtime.put_mixin(mixin, rush, acme) fails :foreign(:class)
  expect ours.runtime.put_mixin(invoice, mixin, acme) fails :foreign(:class)
  expect ours.runtime.put_mixin(invoice, rush, layer) fails :foreign(:layer)
  expect ours.runtime.linearization(invoice, Request([layer])) fails :foreign(:layer)
  expect ours.order("Invoice", "acme ours") == "Invoice Document"
}

fn Product.with_tiers() -> Product {
  var product = Product.new()
  product.add_mixin("Gold", "Loyalty Rush")
  product.add_mixin("Silver", "Rush Loyalty")
  product
}

fn Product.with_gold_and_silver() -> Product {
  var product = Product.with_tiers()
  product.put("acme", "Gold", on: "Invoice")
  product.put("globex", "Silver", on: "Invoice")
  product.put("eu", "Rush", on: "Quote")
  product
}

const all_three = "eu acme globex"

test "layers that contradict each other fail just the classes that they clash on" {
  var product = Product.with_gold_and_silver()
  refund = product.add_refund()
  product.add_method("Credit", :around, :block([:host("ran", []), :next]))
  for _ in 0..2 {
    expect product.total("Credit", all_three) fails CallError {
      problem: :layers_clash("Credit", ["globex", "acme"]),
      method: none,
    }

    expect product.told.is_empty()
    expect product.order("Credit", all_three) fails :layers_clash("Credit", ["globex", "acme"])
    expect product.chain("Credit", all_three) fails :layers_clash("Credit", ["globex", "acme"])
    expect product.bytecode("Credit", all_three) fails :layers_clash("Credit", ["globex", "acme"])
    expect product.order("Quote", all_three) == "Quote Rush Document"
    expect product.total("Quote", all_three) == 120

    outcome = ("{product.send("Quote", refund, all_three)}") catch error { "{error}" }
    expect outcome == "primary Quote.refund: Credit has no order under the layers globex, acme"
    expect product.total("Credit", "acme") == 108
    expect product.total("Credit", "globex") == 110
  }
}

test "a clash also names a layer whose mixin is skipped" {
  var product = Product.with_gold_and_silver()
  product.put("eu", "Rush", on: each("Credit", "Gold"))
  expect product.order("Credit", all_three) fails :layers_clash("Credit", ["globex", "acme", "eu"])
}

test "layers clash if together they make a mixin its own ancestor" {
  var product = Product.new()
  product.put("acme", "Rush", on: "Loyalty")
  product.put("globex", "Loyalty", on: "Rush")
  product.put("eu", "Loyalty", on: "Invoice")
  expect product.total("Invoice", "acme globex") == 100
  expect product.total("Invoice", "eu acme") == 108
  expect product.total("Invoice", all_three) fails CallError {
    problem: :layers_clash("Invoice", ["globex", "acme", "eu"]),
    method: none,
  }

  expect product.order("Invoice", all_three) fails :layers_clash("Invoice", [
    "globex", "acme", "eu",
  ])
}

test "a clash is reported ahead of a missing primary method, but not of a call on a mixin" {
  var runtime = Runtime<Text>.new(code_bytes: plain_and_packed())
  (a, b, f) = (runtime.add_mixin("A"), runtime.add_mixin("B"), runtime.add_selector("f"))
  (c, x, y) = (runtime.add_class("C", [a]), runtime.add_layer("x"), runtime.add_layer("y"))
  runtime.put_mixin(a, b, x)
  runtime.put_mixin(b, a, y)

  both = Request([x, y])
  for (request, class, problem) in [
    (both, c, "C has no order under the layers y, x"),
    (Request([x]), c, "C has no primary method for f"),
    (both, a, "A is a mixin, and has no objects of its own"),
  ] {
    object = Object { class, id: 1 }
    outcome = ("{runtime.send(request, object, f, [], (_, _) => :nil)}") catch error { "{error}" }
    expect outcome == problem
  }

  expect runtime.bytecode(both, a, f) fails :mixin_has_no_objects("A")
  expect runtime.linearization(a, both) fails :layers_clash("A", ["y", "x"])
  expect runtime.chain(both, a, f) fails :layers_clash("A", ["y", "x"])
}

test "a layer's mixin gives the bytecode that a declared parent would" {
  var product = Product.new()
  product.add_class("Declared", "Audited Taxed Document")
  product.put("acme", "Taxed", on: "Invoice")
  product.put("acme", "Audited", on: "Invoice")
  declared = product.bytecode("Declared", "")
  expect product.bytecode("Invoice", "acme") == declared
}

test "requests that differ in a layer that adds nothing share a mixed class's cached call" {
  var product = Product.new()
  product.put("eu", "Rush", on: "Document")
  for layers in ["eu acme", "eu globex"] { expect product.total("Credit", layers) == 120 }

  // The chain is filed under eu alone, which is the third set.
  expect product.runtime.cache_size() == CacheSize { calls: 2, chains: 1, layer_sets: 3 }
}

test "a mixin that's taken off stays on in an earlier copy, and is the latest if it's put back" {
  var product = Product.new()
  product.put("acme", "Loyalty", on: "Invoice")
  product.put("acme", "Rush", on: "Invoice")
  expect product.total("Credit", "acme") == 110
  var earlier = copy product

  product.take_off("acme", "Loyalty", from: "Invoice")
  expect product.total("Credit", "acme") == 120
  expect product.order("Credit", "acme") == "Credit Invoice Rush Document"
  expect product.chain("Credit", "acme") == ["around Rush.total", "primary Document.total"]
  expect earlier.total("Credit", "acme") == 110
  expect earlier.order("Credit", "acme") == "Credit Invoice Rush Loyalty Document"

  product.put("acme", "Loyalty", on: "Invoice")
  expect product.total("Credit", "acme") == 108
  expect product.order("Credit", "acme") == "Credit Invoice Loyalty Rush Document"
  for mixin in ["Rush", "Loyalty"] { product.take_off("acme", mixin, from: "Invoice") }

  expect product.total("Credit", "acme") == 100
}

test "the layer's other mixins keep their order, and give the bytecode that they would alone" {
  var product = Product.new(), plain = Product.new()
  mixins = ["Loyalty", "Rush", "Audited", "Taxed"]
  removed = mixins[each(0..4)]
  for mixin in mixins {
    product.put("acme", mixin, on: "Invoice")
    if mixin != removed { plain.put("acme", mixin, on: "Invoice") }
  }

  expect product.bytecode("Credit", "acme") != plain.bytecode("Credit", "acme")
  product.take_off("acme", removed, from: "Invoice")
  expect product.order("Credit", "acme") == plain.order("Credit", "acme")
  expect product.bytecode("Credit", "acme") == plain.bytecode("Credit", "acme")
}

test "a mixin that's taken off stays on other classes and in other layers, with its methods" {
  var product = Product.new()
  product.put("acme", "Rush", on: "Invoice")
  product.put("acme", "Rush", on: "Quote")
  product.put("globex", "Rush", on: "Invoice")
  product.add_method("Rush", :around, :add(:next, :int(1)), "acme")
  product.take_off("acme", "Rush", from: "Invoice")
  expect product.total("Invoice", "acme") == 100
  expect product.total("Invoice", "globex") == 120
  expect product.total("Invoice", "acme globex") == 121
  expect product.total("Quote", "acme") == 121
}

test "a mixin can be taken off a mixin" {
  var product = Product.new()
  product.put("acme", "Rush", on: "Loyalty")
  product.put(each("eu", "acme"), "Loyalty", on: "Invoice")
  expect product.total("Credit", "eu acme") == 108
  product.take_off("acme", "Rush", from: "Loyalty")
  expect product.total("Credit", "eu acme") == 90
}

test "only a mixin that the layer has on that very class can be taken off" {
  var product = Product.with_tiers()
  product.add_class("Express", "Rush Quote")
  product.put("acme", "Gold", on: "Invoice")
  refused = [
    ("acme", "Gold", "Credit"),
    ("acme", "Rush", "Invoice"),
    ("acme", "Rush", "Express"),
    ("globex", "Gold", "Invoice"),
    ("acme", "Document", "Invoice"),
  ]

  for (layer, mixin, class) in refused {
    expect product.refusal(layer, mixin, from: class) == :mixin_not_on(class, mixin, layer)
  }

  expect product.total("Credit", "acme") == 108
  expect product.total("Express", "acme") == 120
  product.take_off("acme", "Gold", from: "Invoice")
  expect product.take_off("acme", "Gold", "Invoice") fails :mixin_not_on("Invoice", "Gold", "acme")
  expect product.order("Credit", "acme") == "Credit Invoice Document"
}

fn Product.refusal(edit self, layer: Str, mixin: Str, from: Str) -> DefinitionError {
  @take_off(layer, mixin, from) catch error { return error }
  panic("{layer} took {mixin} off {from}")
}

test "another runtime's class, mixin or layer takes nothing off, even if its number is ours" {
  var ours = Product.with_tiers(), theirs = Runtime<Text>.new()
  ours.put("acme", "Gold", on: "Invoice")
  (invoice, gold, acme) = (ours.class("Invoice"), ours.class("Gold"), ours.layer("acme"))
  mixins = List.filled_by(gold.number + 1, number => theirs.add_mixin("M{number}"))
  (_, hooli) = (theirs.add_layer("eu"), theirs.add_layer("hooli"))
  expect ours.runtime.take_off_mixin(mixins[invoice.number], gold, acme) fails :foreign(:class)
  expect ours.runtime.take_off_mixin(invoice, mixins[gold.number], acme) fails :foreign(:class)
  expect ours.runtime.take_off_mixin(invoice, gold, hooli) fails :foreign(:layer)
  expect ours.total("Credit", "acme") == 108
}

test "a mixin that's skipped can be taken off, and so can the one that it's skipped for" {
  var product = Product.with_tiers()
  product.put("acme", "Gold", on: "Invoice")
  product.put("acme", "Rush", on: "Invoice")
  product.take_off("acme", "Rush", from: "Invoice")
  expect product.total("Invoice", "acme") == 108
  expect product.order("Invoice", "acme") == "Invoice Gold Loyalty Rush Document"

  product.put("acme", "Rush", on: "Invoice")
  product.take_off("acme", "Gold", from: "Invoice")
  expect product.order("Invoice", "acme") == "Invoice Rush Document"
}

test "taking a mixin off ends its clash with another layer's" {
  var product = Product.with_gold_and_silver()
  expect product.total("Credit", "acme globex") fails CallError {
    problem: :layers_clash("Credit", ["globex", "acme"]),
    method: none,
  }

  product.take_off("globex", "Silver", from: "Invoice")
  expect product.total("Credit", "acme globex") == 108
  expect product.total("Credit", "globex") == 100

  // A later clash isn't blamed on it.
  product.put("eu", "Silver", on: "Invoice")
  expect product.order("Credit", all_three) fails :layers_clash("Credit", ["acme", "eu"])
}

test "a class that a mixin ruled out is accepted once that's taken off" {
  var product = Product.new()
  product.put("acme", "Rush", on: "Quote")
  expect product.add_class("Fast", "Rush Quote") fails :contradictory_under("Fast", "acme")
  product.take_off("acme", "Rush", from: "Quote")
  product.add_class("Fast", "Rush Quote")
  layers = each("", "acme")
  expect product.order("Fast", layers) == "Fast Rush Quote Document"
  expect product.total("Fast", layers) == 120
}

test "a later refusal names the class that it would have if the mixin had never been put on" {
  var product = Product.new()
  for class in ["A", "B", "C", "D"] {
    product.add_class(class, "")
    product.add_class("Fast{class}", "Rush {class}")
  }

  was_put_on = each(false, true)
  if was_put_on { product.put("acme", "Loyalty", on: "A") }
  for class in ["B", "D", "C"] { product.put("acme", "Loyalty", on: class) }

  if was_put_on { product.take_off("acme", "Loyalty", from: "A") }
  expect product.put("acme", "Rush", on: "Loyalty") fails :contradictory_under("FastC", "acme")
}

test "a mixin can't be taken off while a class would have no order without it" {
  var product = Product.with_tiers()
  product.add_class("Member", "Invoice Gold")

  // Without Gold the other two aren't skipped, and Rush goes ahead of Loyalty.
  for mixin in ["Gold", "Loyalty", "Rush"] { product.put("acme", mixin, on: "Invoice") }

  for _ in 0..2 {
    expect product.take_off("acme", "Gold", "Invoice") fails :contradictory_under("Member", "acme")
    expect product.order("Invoice", "acme") == "Invoice Gold Loyalty Rush Document"
    expect product.total("Member", "acme") == 108
  }

  product.take_off("acme", "Rush", from: "Invoice")
  product.take_off("acme", "Gold", from: "Invoice")
  expect product.order("Invoice", "acme") == "Invoice Loyalty Document"
}

test "later classes can make each of two mixins need the other, though neither is skipped" {
  var product = Product.with_tiers()
  product.add_mixin("Loyal", "Loyalty")
  product.add_mixin("Rushed", "Rush")
  for name in ["Paper", "Post"] { product.add_mixin(name, "") }

  product.put("acme", "Loyalty", on: "Paper")
  product.put("acme", "Rush", on: "Post")
  product.add_class("Letter", "Loyal Rushed Paper Post")
  product.add_class("Parcel", "Rushed Loyal Post Paper")
  product.add_class("Card", "Letter Gold")
  product.add_class("Crate", "Parcel Silver")
  expect product.take_off("acme", "Rush", "Post") fails :contradictory_under("Card", "acme")
  expect product.take_off("acme", "Loyalty", "Paper") fails :contradictory_under("Crate", "acme")

  // A third mixin can hold Letter's order while they come off.
  product.put("acme", "Gold", on: "Letter")
  product.take_off("acme", "Rush", from: "Post")
  product.take_off("acme", "Loyalty", from: "Paper")
  product.take_off("acme", "Gold", from: "Letter")
  expect product.order("Card", "acme") == product.order("Card", "")
}

test "a layer whose last mixin is taken off shares the base product's cached calls again" {
  var product = Product.new(), plain = Product.new()
  product.put("acme", "Rush", on: "Invoice")
  product.take_off("acme", "Rush", from: "Invoice")
  expect product.total("Credit", "acme") == plain.total("Credit", "acme")
  expect product.runtime.cache_size() == plain.runtime.cache_size()
}

expect "{Problem.layers_clash("Credit", ["globex", "acme"])}"
  == "Credit has no order under the layers globex, acme"

fn message(error: DefinitionError) -> Text { "{error}" }

test message {
  :contradictory_under("Fast", "acme")   => "Fast would have contradictory orders under acme"
  :own_ancestor("Rush", "acme")          => "Rush would be its own ancestor under acme"
  :not_a_mixin("Quote")                  => "Quote is a class, and not a mixin"
  :mixin_exists("Quote", "Rush", "acme") => "acme already puts Rush on Quote"
  :mixin_not_on("Quote", "Rush", "acme") => "acme doesn't put Rush on Quote"
}
