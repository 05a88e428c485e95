# layered
This package is for a shop that maintains one product, with different additions for every client. You build the product's classes and methods by calls, and group each client's changes into a *layer*. A layer is switched on for a single request, so one running program can serve every client, and none sees another's changes.

## A first example
Add the package to a program with `stet add PATH_TO_THIS_FOLDER shop/layered`. This program builds a product with one client, Acme, who gets 20 off each invoice. It then asks for an invoice's total with Acme's layer, and without it.

```stet
import shop/layered { Object, Request, Runtime }

// What methods can ask of your program, which owns the objects' state.
type Action = subtotal

fn main() {
  var runtime = Runtime<Action>.new()
  total = runtime.add_selector("total")

  document = runtime.add_class("Document")
  runtime.add_method(document, total, :primary, :host(:subtotal, [:receiver]))
  shipped = runtime.add_mixin("Shipped")
  runtime.add_method(shipped, total, :primary, :add(:next, :int(5)))
  invoice = runtime.add_class("Invoice", [shipped, document])

  acme = runtime.add_layer("acme")
  runtime.add_method(invoice, total, :around, :subtract(:next, :int(20)), acme)

  object = Object { class: invoice, id: 1 }
  for request in [Request([acme]), Request()] {
    result = runtime.send(request, object, total, [], (_action, _arguments) => :int(100))
    Console.print("{result}: {runtime.chain(request, invoice, total)}")
  }
}
```
```text
85: [around Invoice.total in acme, primary Shipped.total, primary Document.total]
105: [primary Shipped.total, primary Document.total]
```
demo/main.stet is a longer example, which also prints a call's bytecode. Build it with `stet build demo/main.stet -o tmp/demo`.

## Building a product
A `Runtime` holds all of a product's definitions.
- A **class** has parents, which you list most specific first. A **mixin** is a reusable bundle of methods. It's inherited as a class is, but has no objects of its own.
- Each class has one **order** of itself and its ancestors, which the runtime works out by C3 linearization. A class comes before its parents, and they keep the order that you gave. A class whose orders would contradict each other is refused.
- A **selector** is the name that methods are called by, and says how many arguments they take.
- A **method** belongs to a class and a selector, and is an around, before, primary or after method. It's part of the base product unless you give it a layer.
- A method's **body** is an `Expr`. It can use variables, integer arithmetic, text, conditions and loops. It can also call the next method with `:next`, make a new call with `:send`, fail with `:raise`, and ask your program for anything else with `:host`. core/bodies.stet lists the cases.

## Serving a request
Make a `Request` with the client's layers, and pass it to `send` for each call. Your program is the *host*. It owns the objects' state, and gives `send` a function that answers the methods' `:host` expressions. Arguments and answers are `Value`s. Each is nil, a bool, an integer, text, or an object, which is a class and an id that means something to you.

The methods that apply to a call are its **chain**. Around methods run first, and each decides whether to call the next. Inside the last of them come the before methods, most specific first. Then comes the most specific primary method, which may call the next primary, and then the after methods, in reverse. The runtime joins them into one flat run of bytecode, where calling the next method is a jump, and caches that for each class and set of layers.

Specificity goes by the class's order. Within one class, the layer that was added last comes first, in whatever order the request names them, and the base product comes last. So a subclass's method beats a layer's method on its parent. If a client's change has to wrap every subclass's primary method, make it an around method.

A runtime makes one call at a time, so the host can't call back into it. Any number of requests can take turns on it. To serve in parallel, copy it once it's built.

A class, layer or selector that you hold is a *handle*, which is for the runtime that returned it and its later copies. It has its number and its whole name, and a runtime that has no definition with both fails with `:foreign`. So two copies that each add a client refuse each other's, and copies that add the same names in the same order can share them.

## Giving a client a mixin
A layer can also put a mixin on a class. In that layer's requests, the mixin then goes ahead of the class's own parents, unless the class inherits it already. Its subclasses get it too. These lines go before the loop in the example above. Acme's total becomes 115, and other clients' are unchanged.
```stet
rush = runtime.add_mixin("Rush")
runtime.add_method(rush, total, :around, :add(:next, :int(30)))
runtime.put_mixin(invoice, rush, acme)
order = runtime.linearization(invoice, Request([acme]))  // Invoice, Rush, Shipped, Document
```
When Acme no longer wants Rush, this brings its invoices' total back to 85.
```stet
runtime.take_off_mixin(invoice, rush, acme)
restored = runtime.linearization(invoice, Request([acme]))  // Invoice, Shipped, Document
```
Either change is refused if it would leave a class with no order under that layer. [A layer's mixins](docs/mixins.md) says where several mixins go, what happens when layers clash, and what to do when a mixin won't come off.

## Calls
| Call | What it does |
|-|-|
| `Runtime.new(max_depth, code_bytes, max_registers, max_steps, max_text_bytes)` | Makes a runtime. Each option is one of the [limits](docs/limits.md), and has a default. |
| `add_class(name, parents)`, `add_mixin(name, parents)` | Adds one, or fails if its orders contradict each other, in the base product or under any one layer. A mixin has no objects of its own. |
| `add_layer(name)`, `add_selector(name, arity)` | Adds a layer, or a name for methods. |
| `add_method(class, selector, role, body, layer)` | Adds an `:around`, `:before`, `:primary` or `:after` method. Leave out the layer for the base product. |
| `put_mixin(class, mixin, layer)` | Makes the mixin a parent of the class, in requests with that layer. |
| `take_off_mixin(class, mixin, layer)` | Takes off a mixin that the layer put on that class. Nothing else can be removed. |
| `find_class`, `find_layer`, `find_selector` | Finds one by its name. |
| `Request(layers)` | Holds the layers that are on for one request. There's nothing to switch off afterward. |
| `send(request, object, selector, arguments, host)` | Makes a call. It fails with a `CallError`, which names the method, or with the host's own failure. |
| `linearization(class, request)`, `chain(request, class, selector)`, `bytecode(…)` | Lists a class's order, a call's methods, or its plain bytecode. Leave out `linearization`'s request for the base product's order. They fail with a `Problem`. |
| `cache_size()`, `clear_cache()` | Counts the cached `calls`, `chains` and `layer_sets`, or frees them. Each method's own compiled code is kept. |

A runaway recursion, loop or text fails just its own call. [Limits](docs/limits.md) says what's counted and what isn't, and how to choose `code_bytes` if many clients share a very long method.

## What's proved
These are about calls that return or fail. Nothing is proved never to panic. Those about `send` are proved for this project's hosts, one of which can fail. Your program's `stet release` proves the ones that it reaches again, for your own host, which takes about a minute the first time. test/release.sh releases a program that makes every call, and slow/release_readme.sh releases the first example.

A layer that's on for one request must never affect another. The proved part of that is which order and which methods each call gets. That its answer or error is unaffected is only tested.

**Definitions** (core/classes.stet, core/names.stet, layered.stet)
- A class comes first in its order, and each ancestor appears once. The declared order of its parents is kept, and so is each parent's own order. Adding a class changes no other class's order.
- A class with a new name and this runtime's parents is refused only if no order could meet that rule, either in the base product or under a single layer.
- A layer with a new name is always accepted, and is newer than every other. `find_layer` finds just the layer of that name, and `find_class` and `find_selector` never find one of another name.
- A refused definition leaves the runtime as it was. An accepted method is added to just the class, selector, role and layer that were named.
- A definition, a `linearization`, a `chain` or a `send` succeeds only if the classes, layers and selector that it's given each match one of the runtime's own, by number and whole name. Such a handle stays good for the runtime's whole life, and never stands for a different name in another runtime.
- A value that's put in a register reads back unchanged. An object there is marked as able to receive a send only if its class is this runtime's.

**Layers' mixins** (core/hierarchy.stet, core/orders.stet, core/refusals.stet, layered.stet, core/proofs/mixin_round_trip.stet)

Here, a class "has an order" if the runtime's own merge finds one. Where that merge places a layer's mixins, and which it skips, is only tested. So when layers clash, or a mixin is refused for contradicting an order, it isn't proved that no order would have done.
- Under any request where a class has an order, it comes first and each ancestor appears once. Its declared parents keep their order, and each ancestor's own order under that request is kept. Its ancestors are just its parents, the mixins that the request's layers put on it, and theirs. A call whose class has no order never runs.
- Putting a mixin on or taking one off changes no order, and no call's methods, for a request that lacks the layer.
- Every class has an order under each layer alone, after any definitions.
- `put_mixin` succeeds just when its handles are this runtime's, it's given a mixin that the layer hasn't put there already, and every class would keep an order under the layer. It adds just that one.
- `take_off_mixin` succeeds just when its handles are this runtime's, the layer has that mixin on that class, and every class would keep an order under the layer without it. It removes just that one, the others keep their order, and no class, method or handle is lost.
- A mixin that has just been put on can always be taken off, and every order and every call's methods are then as they were. Orders and methods depend on which mixins are on now, and in what order, and not on any that were taken off.
- The orders that are kept for calls are never stale or another request's, and clearing the cache leaves none.

**A call's methods** (core/methods.stet, core/index.stet, core/definitions.stet)
- The methods that `chain` lists for a call are exactly those of the class and its ancestors under the request that are in the base product or in one of the request's layers. They're ordered around, before, primary and after, each most specific first, except that after methods are reversed.
- The faster search that `send` uses finds the same methods, and gives them the same order.

**The cache** (core/cache.stet, core/chains.stet, core/ring.stet, core/machine.stet)

A chain's code is usually *packed*, and is kept in a *ring* where the newest replaces the oldest. One that's too large to pack runs as *plain* bytecode. [How a call runs](docs/internals.md) explains these.
- Each call, the host's or a method's, enters a chain with just the methods that its class, its selector and the request's layers have now. That holds after any earlier definitions, requests and errors, and however the cache's hashes collide.
- `cache_size()` never gives three zeros while the cache holds a layer set.
- The cache refuses a call only if its class is a mixin or has no order under the request, or it has no primary method.
- No chain starts or resumes if it has a method of a layer that's off for this request.
- Joining a chain overwrites no code that the ring still counts as there.

**Memory and limits** (core/machine.stet)

It's only tested that the limits here are the ones that you gave `Runtime.new`.
- However a call ends, the machine is left with none of its texts, and at most 65,536 registers.
- The ring, less 128 spare bytes, and the plain chains fit in `code_bytes` together, apart from 16 plain chains and those that are marked as waited in. One that's marked so is never dropped. A plain chain's size is an estimate from its instructions and texts (core/code_store.stet, core/plain_chains.stet).
- No send gets a frame that's more than `max_depth` deep, or that begins past `max_registers`. Nothing is proved about how many registers a method takes, and it's only tested that a send within both limits goes ahead.
- A call's methods make no more than `max_steps` sends. Its counts of steps and of bytes never go down or pass their limits, and adding to a count is only refused if that would pass its limit (core/limits.stet). A join counts exactly the bytes of the text that it makes (core/registers.stet).

**The next method** (core/joiner.stet, core/encoding.stet, core/runner.stet)
- A packed chain is planned with its methods in order, and one is only left out if an earlier one's template says that it never calls the next. A template's jump to the next method lands on that method's entry, and a jump back lands where the caller's template says that it resumes, provided that isn't the next method again. Copying changes no instruction's kind or constants.
- In both forms of code, only a send instruction asks the machine for a lookup and a new frame.

## What's only tested
The proofs stop at which methods a chain has, and at how their templates are joined. What the code does is only tested.
- That a chain's code does what its methods' bodies say, in their order, with the right result or error. That covers both compilers, the registers that the joiner assigns, the record of where a chain's code is, and the machine, including that no number or object that one request left in a register reaches the next. Random products and requests are compared with a plain interpreter that has no cache (tests/model.tests), and test/shop.sh compares a large product's answers with a recorded checksum. tests/crowds.tests and core/chains.tests fill the cache's tables and the ring.
- That `:next` is compiled to a jump and not a send, and that its method resumes in the right place (core/joiner.tests for packed code, and tests/bytecode.tests for plain). The result may have to be copied. A method that calls the next from several places also copies the arguments, and keeps the way back in a register.
- That a chain is marked as waited in for just as long as it is, however the call ends, when the ring grows and shrinks, and that a large enough `code_bytes` soon keeps every long chain (core/chains.tests, layered.tests, test/prices.sh). The memory that they really take was measured by hand, as below.
- That each round of a loop and each repeated call of the next method counts one step, that a call stops at just the step or the join that would pass its limit, and that later calls' answers are unchanged (tests/limits.tests, tests/generated/, test/runaways.sh).
- That a send counts just the values that [Limits](docs/limits.md) lists against `max_registers`, in both forms of code and after any requests (tests/registers.tests, and random chains against the model).
- Where several orders would do, the one that's chosen is C3's.
- Where a layer's mixin goes among the parents, when it's skipped, which layers clash or contradict an order, and the names in those errors (tests/mixins.tests, and random products against the model).
- That answers, bytecode and errors after a mixin is taken off are as if it had never been put on, and that an earlier copy of the runtime keeps it (tests/mixins.tests, tests/generated/).
- That another runtime's class or selector is refused in a body, and that its objects stay apart from ours as methods copy them, compare them and send to them (tests/copies.tests, tests/generated/).
- That calls with the same methods share one chain, the counts of `cache_size()`, the names that the listings print, that `linearization` lists the proved order, and that `find_class` and `find_selector` miss nothing.

Array bounds and the kinds of values are checked at run time, and so is whose a class, layer or selector is.

## Speed
These were all measured on 2027-01-08, on one core of a shared Intel Xeon whose speed drifts by up to a factor of two.

bench/shop.stet builds a product of 2,500 classes and mixins, 308 layers and 36,600 methods, and serves a million requests. Those make 20 million calls and 43 million sends, and run about six methods in each.

| Load | Time | Peak memory |
|-|-:|-:|
| Building the shop's product (bench/shop.stet) | 0.12 s | |
| Serving its million requests | 101 s | 59 MB |
| A million calls of a price table of 2,000 rows, for 300 clients (bench/prices.stet) | 0.8 s | 29 MB |
| 50,000 chains that share a method of 300 additions (bench/long_chains.stet) | 2.2 s | 46 MB |
| The same with 900 additions | 5.7 s | 49 MB |
| The same with 300 additions, and a `code_bytes` of 256 KB | 1.7 s | 7 MB |
| 300 layers each putting a mixin above 2,500 classes (bench/mixins.stet) | 0.14 s | |
| Making 750,001 calls under those layers | 0.9 s | 126 MB |
| Taking those mixins off | 0.04 s | |

bench/main.stet times single operations. These are the best of five runs.

| Operation | Time |
|-|-:|
| A cached call from the host | 56 ns |
| Each further layer, with an around method that adds to the next one's result | 8 ns |
| A method's own send, with its body, in fibonacci | 44 ns |
| An addition that waits for the one before it | 7 ns |
| Adding a small method | 0.3 µs |
| A new layer and method, and then a call of it | 1.9 µs |
| With 20,000 classes and mixins and 1,000 layers of 100 methods, the first call for a class and layer | 2.2 µs |
| The same, cached, when a million calls are scattered over all of them | 0.8 µs |

It's quicker to add classes that have several parents before layers put mixins above them. Otherwise each one has its ancestors' orders worked out under every layer that changes them. With 2,500 such classes, 11 deep, and 300 layers' mixins on their root, building takes 1.7 s with the classes first, and 10 s with the mixins first.
