// Has 300 layers each put a mixin on the parent of 2,500 classes, and calls every class under each.
// Then it takes the mixins off again.

import layered { Class, Layer, Object, Request, Runtime, Selector, Value }

type Product {
  runtime: Runtime<Text>,
  document: Class,
  selector: Selector,
  classes: List<Class> = [],
  layers: List<Layer> = [],
  mixins: List<Class> = [],
}

fn Product.new() -> Product {
  var runtime = Runtime<Text>.new()
  (document, selector) = (runtime.add_class("Document"), runtime.add_selector("total"))
  runtime.add_method(document, selector, :primary, :int(100))
  Product { runtime, document, selector }
}

fn Product.add_classes(edit self) {
  for number in 1..=2500 {
    class = @runtime.add_class("C{number}", [@document])
    @runtime.add_method(class, @selector, :primary, :add(:next, :int(number)))
    @classes.push(class)
  }
}

fn Product.put_mixins(edit self) {
  for number in 1..=300 {
    (mixin, layer) = (@runtime.add_mixin("M{number}"), @runtime.add_layer("L{number}"))
    @runtime.add_method(mixin, @selector, :around, :subtract(:next, :int(number)))
    @runtime.put_mixin(@document, mixin, layer)
    @layers.push(layer)
    @mixins.push(mixin)
  }
}

fn Product.take_off_all_but_one(edit self) {
  start = Clock.monotonic()
  for at in 1..@layers.size { @runtime.take_off_mixin(@document, @mixins[at], @layers[at]) }

  Log.line("took them off in {Clock.monotonic() - start}")
  last = @total(Request(@layers), @classes.size - 1)
  Console.print("with only the first mixin left on, it gave {last}")
}

// Taking a mixin off one class mustn't cost more for all of the others that have it.
fn share_one_mixin() {
  var product = Product.new()
  edit runtime = product.runtime
  (mixin, layer) = (runtime.add_mixin("M"), runtime.add_layer("L"))
  classes = List.filled_by(200_000, number => runtime.add_class("C{number}", [product.document]))

  start = Clock.monotonic()
  for class in classes { runtime.put_mixin(class, mixin, layer) }

  middle = Clock.monotonic()
  for class in classes[1..] { runtime.take_off_mixin(class, mixin, layer) }

  (putting, taking) = (middle - start, Clock.monotonic() - middle)
  left = classes.count(class => runtime.linearization(class, Request([layer])).has("M"))
  Console.print("{left} of {classes.size} classes kept a shared mixin")
  Log.line("put it on in {putting}, and took it off in {taking}")
  if taking >= putting * 10 + 2s { Console.print("too slow") }
}

fn Product.total(edit self, request: Request, at: Size) -> Value {
  @runtime.send(request, Object { class: @classes[at], id: 1 }, @selector, [], (_, _) => :nil)
}

fn main() {
  for has_classes_first in [true, false] {
    start = Clock.monotonic()
    var product = Product.new(), right = 0
    if has_classes_first { product.add_classes() }
    product.put_mixins()
    if not has_classes_first { product.add_classes() }
    built = Clock.monotonic()

    for layer in 0..product.layers.size {
      request = Request([product.layers[layer]])
      for class in 0..product.classes.size {
        right += Int(product.total(request, class) == :int(100 + class - layer))
      }
    }

    last = product.total(Request(product.layers), product.classes.size - 1)
    Console.print("{right} answers were right, and under every layer the last class gave {last}")
    Log.line("built in {built - start}, and served in {Clock.monotonic() - built}")
    if Clock.monotonic() - start >= 10s { Console.print("too slow") }
    product.take_off_all_but_one()
  }

  share_one_mixin()
}
