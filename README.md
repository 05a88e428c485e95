# layered
A method runtime for one product that has different additions for every client. You build classes and mixins by calls, and group each client's changes into a layer that's switched on for a single request. The runtime orders the classes by C3 linearization, and joins a call's around, before, primary and after methods into one flat chain of bytecode, which is cached for each class and set of active layers. Calling the next method is a jump.

Add it to a program with `stet add PATH_TO_THIS_FOLDER shop/layered`.

```stet
import shop/layered { Object, Request, Runtime }

// What methods can ask of your program, which owns the objects' state.
type Action = subtotal

fn main() {
  var runtime = Runtime<Action>.new()
  total = runtime.add_selector("total")

  document = runtime.add_class("Document")
  runtime.add_method(document, total, :primary, :host(:subtotal, [:receiver]))
  shipped = runtime.add_mixin("Shipped")
  runtime.add_method(shipped, total, :primary, :add(:next, :int(5)))
  invoice = runtime.add_class("Invoice", [shipped, document])

  acme = runtime.add_layer("acme")
  runtime.add_method(invoice, total, :around, :subtract(:next, :int(20)), acme)

  object = Object { class: invoice, id: 1 }
  for request in [Request([acme]), Request()] {
    result = runtime.send(request, object, total, [], (_action, _arguments) => :int(100))
    Console.print("{result}: {runtime.chain(request, invoice, total)}")
  }
}
```
```text
85: [around Invoice.total in acme, primary Shipped.total, primary Document.total]
105: [primary Shipped.total, primary Document.total]
```
demo/main.stet is a longer example, which also prints a chain's bytecode. Build it with `stet build demo/main.stet -o tmp/demo`.

## Calls
| Call | What it does |
|-|-|
| `add_class(name, parents)`, `add_mixin(name, parents)` | Adds one, or fails if its orders contradict each other. A mixin has no objects of its own. |
| `add_layer(name)`, `add_selector(name, arity)` | Adds a layer, or a name for methods. |
| `add_method(class, selector, role, body, layer)` | Adds an `:around`, `:before`, `:primary` or `:after` method. Leave out the layer for the base product. |
| `find_class`, `find_layer`, `find_selector` | Finds one by its name. |
| `Request(layers)` | Holds the layers that are on for one request. There's nothing to switch off afterward. |
| `send(request, object, selector, arguments, host)` | Makes a call. It fails with a `CallError`, which names the method, or with the host's own failure. |
| `linearization(class)`, `chain(request, class, selector)`, `bytecode(…)` | Lists a class's order, a call's methods, or its instructions. |
| `cache_size()`, `clear_cache()` | Measures or frees the cached chains. |

A body is an `Expr`, and core/bodies.stet lists its cases: variables, integer arithmetic, text, conditions, loops, `:next`, `:send`, `:raise`, and `:host` for anything else. A `Value` is nil, a bool, an integer, text, or an object, which is a class and an id that means something to you.

Around methods run first, and each decides whether to call the next. Inside the last of them come the before methods, most specific first, the most specific primary method, which may call the next primary, and the after methods, in reverse. Specificity goes by the class's order. Within one class, the layer that was added last comes first, and the base product comes last.

A runtime makes one call at a time, so `host` can't call back into it. Any number of requests can take turns on it. To serve in parallel, copy it once it's built. A class, layer or selector is only for the runtime that returned it, and its later copies.

## What's proved
- A class comes first in its order, and each ancestor appears once. The declared order of its parents is kept, and so is each parent's own order. Adding a class changes no other class's order.
- A class with a new name is refused only if no order could keep all of those. A refused class or method leaves the definitions as they were.
- The methods chosen for a call are exactly those of the class and its ancestors that are in the base product or in one of the request's layers. They're ordered around, before, primary and after, each most specific first, except that after methods are reversed.

## What's only tested
- Where several orders would do, the one that's chosen is C3's.
- The cache, the linker and the machine: that a call runs the methods that were chosen for it, in that order, with the right result, and that nothing of one request reaches the next, even after an error. Random products and requests are compared with a plain interpreter that has no cache (tests/model.tests).
- Calling the next method is one jump. A method that does so from several places also copies the arguments and the result, and keeps the way back in a register.

Array bounds and the kinds of values are checked at run time.

## Speed
These are the best times that bench/main.stet gave on one core of a shared Xeon. Other runs took up to two and a half times as long.

| | Time |
|-|-:|
| A cached call from the host | 12 ns |
| Each around method that adds to the next one's result | 4 ns |
| A method's own send, with its body, in fibonacci | 15 ns |
| With 20,000 classes and mixins and 1,000 layers of 100 methods, the first call for a class and layer | 4 µs |
| The same, cached, when a million calls are scattered over all of them | 0.3 µs |
