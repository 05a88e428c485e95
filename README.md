# layered
A method runtime for one product that has different additions for every client. You build classes and mixins by calls, and group each client's changes into a layer that's switched on for a single request. The runtime orders the classes by C3 linearization, and joins a call's around, before, primary and after methods into one flat chain of bytecode, which is cached for each class and set of active layers. Calling the next method is a jump.

Add it to a program with `stet add PATH_TO_THIS_FOLDER shop/layered`.

```stet
import shop/layered { Object, Request, Runtime }

// What methods can ask of your program, which owns the objects' state.
type Action = subtotal

fn main() {
  var runtime = Runtime<Action>.new()
  total = runtime.add_selector("total")

  document = runtime.add_class("Document")
  runtime.add_method(document, total, :primary, :host(:subtotal, [:receiver]))
  shipped = runtime.add_mixin("Shipped")
  runtime.add_method(shipped, total, :primary, :add(:next, :int(5)))
  invoice = runtime.add_class("Invoice", [shipped, document])

  acme = runtime.add_layer("acme")
  runtime.add_method(invoice, total, :around, :subtract(:next, :int(20)), acme)

  object = Object { class: invoice, id: 1 }
  for request in [Request([acme]), Request()] {
    result = runtime.send(request, object, total, [], (_action, _arguments) => :int(100))
    Console.print("{result}: {runtime.chain(request, invoice, total)}")
  }
}
```
```text
85: [around Invoice.total in acme, primary Shipped.total, primary Document.total]
105: [primary Shipped.total, primary Document.total]
```
demo/main.stet is a longer example, which also prints a chain's bytecode. Build it with `stet build demo/main.stet -o tmp/demo`.

## Calls
| Call | What it does |
|-|-|
| `Runtime.new(max_depth, code_bytes, max_registers, max_steps, max_text_bytes)` | Makes a runtime. Each option has a default. `max_depth` and `max_registers` stop a runaway recursion, and the last two a runaway loop or text. |
| `add_class(name, parents)`, `add_mixin(name, parents)` | Adds one, or fails if its orders contradict each other, in the base product or under any one layer. A mixin has no objects of its own. |
| `add_layer(name)`, `add_selector(name, arity)` | Adds a layer, or a name for methods. |
| `add_method(class, selector, role, body, layer)` | Adds an `:around`, `:before`, `:primary` or `:after` method. Leave out the layer for the base product. |
| `put_mixin(class, mixin, layer)` | Makes the mixin a parent of the class, in requests with that layer. See below. |
| `take_off_mixin(class, mixin, layer)` | Takes off a mixin that the layer put on that class. Nothing else can be removed. |
| `find_class`, `find_layer`, `find_selector` | Finds one by its name. |
| `Request(layers)` | Holds the layers that are on for one request. There's nothing to switch off afterward. |
| `send(request, object, selector, arguments, host)` | Makes a call. It fails with a `CallError`, which names the method, or with the host's own failure. |
| `linearization(class, request)`, `chain(request, class, selector)`, `bytecode(…)` | Lists a class's order, a call's methods, or its plain bytecode. Leave out `linearization`'s request for the base product's order. They fail with a `Problem`. |
| `cache_size()`, `clear_cache()` | Counts the cached `calls`, `chains` and `layer_sets`, or frees them. Each method's own compiled code is kept. |

A body is an `Expr`, and core/bodies.stet lists its cases: variables, integer arithmetic, text, conditions, loops, `:next`, `:send`, `:raise`, and `:host` for anything else. A `Value` is nil, a bool, an integer, text, or an object, which is a class and an id that means something to you.

Around methods run first, and each decides whether to call the next. Inside the last of them come the before methods, most specific first, the most specific primary method, which may call the next primary, and the after methods, in reverse. Specificity goes by the class's order. Within one class, the layer that was added last comes first, and the base product comes last.

Each call by the host, with all of its sends, may take `max_steps` steps (100 million) and join `max_text_bytes` bytes (a billion). A step is beginning a loop's body, a send that a method makes, or a repeated call of the next method. Each time that a method runs, its first call of the next is free, and each further one is a step, with the same arguments or with others. Every join counts the bytes of the text that it makes, even if that's dropped, and no other text counts. The step or the join that would pass its limit isn't made, and the call fails with `:too_many_steps` or `:too_much_text`.

**Work that isn't a step has no limit.** So a loop that has a huge body, asks a slow host or compares two huge texts may run for a very long time.

A runtime makes one call at a time, so `host` can't call back into it. Any number of requests can take turns on it. To serve in parallel, copy it once it's built. A class, layer or selector is for the runtime that returned it, and its later copies. Each has its number and its whole name, and a runtime that has no definition with both fails with `:foreign`. So two copies that each add a client refuse each other's, and copies that add the same names in the same order can share them.

### What `max_registers` counts
A send fails with `:too_many_registers` if the calls that would wait for it hold more than `max_registers` values (16 million) between them. That depends only on the methods that they're running, and never on earlier requests or `code_bytes`. Each of those calls counts two, and one for each argument. Each method that's under way in it adds:
- One for each variable in scope.
- One for the left operand of arithmetic or a comparison, while the right one is worked out. A constant, the receiver or an argument adds nothing, and nor does a variable, unless the right operand has a `:set` of that name.
- One for each part of a join, or argument of a `:host`, `:send` or `:next_with`, while the later ones are worked out. Those of `:next_with` are held until the next method returns.
- One for another send while its receiver is worked out, or two while its arguments are.
- One for the call's result, if it's an after method.
- One if it has a next method and calls it from just one place, which is in a loop.
- Two, and one for each argument, if it has a next method and calls it from several places. While the next method runs, it holds as many as it would at the place where it holds most.

So `f(n) = 1 + f(n - 1)` counts three for each send, however much arithmetic waits for the result.

## A layer's mixins
This gives Acme's invoices a mixin, in the example above. Their total is then 115, and other clients' are unchanged.
```stet
rush = runtime.add_mixin("Rush")
runtime.add_method(rush, total, :around, :add(:next, :int(30)))
runtime.put_mixin(invoice, rush, acme)
order = runtime.linearization(invoice, Request([acme]))  // Invoice, Rush, Shipped, Document
```
Under a request, a class starts with its declared parents. Its layers' mixins are taken oldest layer first, and within a layer in the order that they were put on. Each goes in front, so the latest wins, but one is skipped if it's already a parent so far, or an ancestor of one under this request. The order is then the one that the class would have if it and its ancestors had been declared with those parents, and calls, sends and listings all follow it. So subclasses get the mixin too, even later ones, and a mixin brings its own ancestors. A mixin can be put on a mixin.

Every class keeps an order under each layer alone. A mixin or a new class that would break that is refused with `:contradictory_under` or `:own_ancestor`, which name a class and the layer. `put_mixin` also fails with `:not_a_mixin`, `:mixin_exists` or `:foreign`.

Layers that are each fine alone may together leave a class with no order. Under such a request, calls and listings of that class and its descendants fail with `:layers_clash`, before any of the call's methods run. It names the class that was asked for, and the request's layers that put a mixin on it or on an ancestor, newest first. Other classes still work.

### Taking one off
When Acme no longer wants Rush, this brings its invoices' total back to 85.
```stet
runtime.take_off_mixin(invoice, rush, acme)
restored = runtime.linearization(invoice, Request([acme]))  // Invoice, Shipped, Document
```
Orders, chains, bytecode, calls, errors and later definitions are then as if it had never been put on there. The layer's other mixins stay in their order, and so does the same mixin on other classes and in other layers. No method is removed, and every class, layer, selector and request is still good. If it's put on again, it counts as the latest. Taking one off empties the cache.

It fails with `:foreign`, or with `:mixin_not_on` if the layer doesn't have that mixin on that very class. One that's being skipped does count as on.

**It also fails with `:contradictory_under` if a class would have no order without the mixin.** Say that Gold has the parents Loyalty and Rush, Member has Invoice and Gold, and Acme puts Gold, Loyalty and then Rush on Invoice. The last two are skipped. Without Gold they wouldn't be, so Invoice would have Rush ahead of Loyalty, and Member no order. Take Rush off first, and then Gold can come off.

Mixins come off one at a time, so two can block each other, if the classes have orders with both and with neither, but not with just one. A third mixin frees them. Have the layer put on one whose parents are in the order that has to last, take the two off, and then take the third off. For example:
- Loyal has the parent Loyalty, and Rushed has Rush. Gold has Loyalty and Rush, and Silver has Rush and Loyalty.
- Acme puts Loyalty on Paper, and Rush on Post.
- Letter has the parents Loyal, Rushed, Paper and Post, and Parcel has Rushed, Loyal, Post and Paper. Card has Letter and Gold, and Crate has Parcel and Silver.

Without Rush on Post, Letter would have Rush ahead of Loyalty, and Card no order. Without Loyalty on Paper, Crate would have none. Gold holds Letter's order while they come off.
```stet
runtime.put_mixin(letter, gold, acme)
runtime.take_off_mixin(post, rush, acme)
runtime.take_off_mixin(paper, loyalty, acme)
runtime.take_off_mixin(letter, gold, acme)
```

## How a call runs
1. The cache finds the call's chain, by its class, its selector and those of the request's layers that may affect it (core/cache.stet). An order that layers' mixins change is worked out when a call first needs it, and kept until the cache is cleared (core/orders.stet).
2. Each method is compiled once, into a template of packed instructions. One of those can read from the host, multiply, add, divide and jump (core/packed.stet).
3. A chain's templates are copied end to end, with their registers and jumps filled in (core/joiner.stet).
4. The joined code goes in a ring, where the newest replaces the oldest. Joining a typical chain again costs about as much as fetching it from main memory, so the ring only takes 256 KB, or the largest power of two within a smaller `code_bytes`. It doubles while the chains that are being joined again average over 2 KB, as far as plain chains have left it room in `code_bytes`. Those that are no longer in use keep theirs until the cache is cleared.

A chain that's too large to pack runs as the plain bytecode that `bytecode` prints, with the same results. That's one with over 64 KB of code or 255 registers, one that's larger than the ring, or one with a method of over 256 instructions, 63 local values or 64 arguments.

Plain chains take the part of `code_bytes` that the ring isn't using, and the oldest are dropped (core/plain_chains.stet). The latest 16, and those that a call is waiting in, are kept outside the limit whatever their size, so repeating a call of up to 16 of them soon compiles nothing. Whenever one has to be compiled again, the ring is halved to make room, until it's within both 256 KB and half of `code_bytes`, or is down to 64 KB.

### Choosing `code_bytes`
The default is 40 MB, which is only taken as chains need it. Each copy of a runtime has its own.

**The long chains that are in use have to fit in it together.** Each distinct chain has its own copy of all of its methods, so a long base method counts once for each client whose layer adds to it. A price table of 2,000 rows takes 96 KB, and the default keeps about 430 clients' chains of it. A million calls for 300 of them take 0.5 s and 31 MB (bench/prices.stet).

Past that limit, clients that take turns push each other's chains out, and every call may compile its whole chain again, however little of it runs. That takes about 50 ns an instruction, so 0.3 ms for that table, which is some 1,000 times as long as a cached call. Joining a packed chain again takes up to 6 µs. Answers and errors are the same either way.

To choose it, count 16 bytes for each line that `bytecode` prints of a long chain, and the bytes of its texts. Add that up over the chains that are in use, and leave a tenth to spare. The ring's size is a power of two, so allow twice as much for long chains of short methods.

## What's proved
These are about calls that return or fail. Nothing is proved never to panic. Those about `send` are proved for this project's hosts, one of which can fail. Your program's `stet release` proves the ones that it reaches again, for your own host, which takes about a minute the first time. test/release.sh releases a program that makes every call, and slow/release_readme.sh releases the first example.

A layer that's on for one request must never affect another. The proved part of that is which order and which methods each call gets. That its answer or error is unaffected is only tested.

**Definitions** (core/classes.stet, layered.stet)
- A class comes first in its order, and each ancestor appears once. The declared order of its parents is kept, and so is each parent's own order. Adding a class changes no other class's order.
- A class with a new name and this runtime's parents is refused only if no order could meet that rule, either in the base product or under a single layer.
- A layer with a new name is always accepted, and is newer than every other. `find_layer` finds just the layer of that name, and `find_class` and `find_selector` never find one of another name.
- A refused definition leaves the runtime as it was. An accepted method is added to just the class, selector, role and layer that were named.
- A definition, a `linearization`, a `chain` or a `send` succeeds only if the classes, layers and selector that it's given each match one of the runtime's own, by number and whole name. Such a handle stays good for the runtime's whole life, and never stands for a different name in another runtime.
- A value that's put in a register reads back unchanged. An object there is marked as able to receive a send only if its class is this runtime's.

**Layers' mixins** (core/hierarchy.stet, core/orders.stet, core/refusals.stet, layered.stet, core/proofs/mixin_round_trip.stet)

Here, a class "has an order" if the runtime's own merge finds one. Where that merge places a layer's mixins, and which it skips, is only tested. So when layers clash, or a mixin is refused for contradicting an order, it isn't proved that no order would have done.
- Under any request where a class has an order, it comes first and each ancestor appears once. Its declared parents keep their order, and each ancestor's own order under that request is kept. Its ancestors are just its parents, the mixins that the request's layers put on it, and theirs. A call whose class has no order never runs.
- Putting a mixin on or taking one off changes no order, and no call's methods, for a request that lacks the layer.
- Every class has an order under each layer alone, after any definitions.
- `put_mixin` succeeds just when its handles are this runtime's, it's given a mixin that the layer hasn't put there already, and every class would keep an order under the layer. It adds just that one.
- `take_off_mixin` succeeds just when its handles are this runtime's, the layer has that mixin on that class, and every class would keep an order under the layer without it. It removes just that one, the others keep their order, and no class, method or handle is lost.
- A mixin that has just been put on can always be taken off, and every order and every call's methods are then as they were. Orders and methods depend on which mixins are on now, and in what order, and not on any that were taken off.
- The orders that are kept for calls are never stale or another request's, and clearing the cache leaves none.

**A call's methods** (core/methods.stet, core/index.stet, core/definitions.stet)
- The methods that `chain` lists for a call are exactly those of the class and its ancestors under the request that are in the base product or in one of the request's layers. They're ordered around, before, primary and after, each most specific first, except that after methods are reversed.
- The faster search that `send` uses finds the same methods, and gives them the same order.

**The cache** (core/cache.stet, core/chains.stet, core/machine.stet)
- Each call, the host's or a method's, enters a chain with just the methods that its class, its selector and the request's layers have now. That holds after any earlier definitions, requests and errors, and however the cache's hashes collide.
- `cache_size()` never gives three zeros while the cache holds a layer set.
- The cache refuses a call only if its class is a mixin or has no order under the request, or it has no primary method.
- No chain starts or resumes if it has a method of a layer that's off for this request.
- Joining a chain overwrites no code that the ring still counts as there.

**Memory and limits** (core/machine.stet)

It's only tested that the limits here are the ones that you gave `Runtime.new`.
- However a call ends, the machine is left with none of its texts, and at most 65,536 registers.
- The ring, less 128 spare bytes, and the plain chains fit in `code_bytes` together, apart from 16 plain chains and those that are marked as waited in. One that's marked so is never dropped. A plain chain's size is an estimate from its instructions and texts (core/chains.stet, core/plain_chains.stet).
- No send gets a frame that's more than `max_depth` deep, or that begins past `max_registers`. Nothing is proved about how many registers a method takes, and it's only tested that a send within both limits goes ahead.
- A call's methods make no more than `max_steps` sends. Its counts of steps and of bytes never go down or pass their limits, and adding to a count is only refused if that would pass its limit (core/limits.stet). A join counts exactly the bytes of the text that it makes (core/registers.stet).

**The next method** (core/joiner.stet, core/encoding.stet, core/runner.stet)
- A packed chain is planned with its methods in order, and one is only left out if an earlier one's template says that it never calls the next. A template's jump to the next method lands on that method's entry, and a jump back lands where the caller's template says that it resumes, provided that isn't the next method again. Copying changes no instruction's kind or constants.
- In both forms of code, only a send instruction asks the machine for a lookup and a new frame.

## What's only tested
The proofs stop at which methods a chain has, and at how their templates are joined. What the code does is only tested.
- That a chain's code does what its methods' bodies say, in their order, with the right result or error. That covers both compilers, the registers that the joiner assigns, the record of where a chain's code is, and the machine, including that no number or object that one request left in a register reaches the next. Random products and requests are compared with a plain interpreter that has no cache (tests/model.tests), and test/shop.sh compares a large product's answers with those of the runtime before it was tuned. tests/crowds.tests and core/chains.tests fill the cache's tables and the ring.
- That `:next` is compiled to a jump and not a send, and that its method resumes in the right place (core/joiner.tests for packed code, and tests/bytecode.tests for plain). The result may have to be copied. A method that calls the next from several places also copies the arguments, and keeps the way back in a register.
- That a chain is marked as waited in for just as long as it is, however the call ends, when the ring grows and shrinks, and that a large enough `code_bytes` soon keeps every long chain (core/chains.tests, layered.tests, test/prices.sh). The memory that they really take was measured by hand, as below.
- That each round of a loop and each repeated call of the next method counts one step, that a call stops at just the step or the join that would pass its limit, and that later calls' answers are unchanged (tests/limits.tests, tests/generated/, test/runaways.sh).
- That a send counts just the values that are listed above against `max_registers`, in both forms of code and after any requests (tests/registers.tests, and random chains against the model).
- Where several orders would do, the one that's chosen is C3's.
- Where a layer's mixin goes among the parents, when it's skipped, which layers clash or contradict an order, and the names in those errors (tests/mixins.tests, and random products against the model).
- That answers, bytecode and errors after a mixin is taken off are as if it had never been put on, and that an earlier copy of the runtime keeps it (tests/mixins.tests, tests/generated/).
- That another runtime's class or selector is refused in a body, and that its objects stay apart from ours as methods copy them, compare them and send to them (tests/copies.tests, tests/generated/).
- That calls with the same methods share one chain, the counts of `cache_size()`, the names that the listings print, that `linearization` lists the proved order, and that `find_class` and `find_selector` miss nothing.

Array bounds and the kinds of values are checked at run time, and so is whose a class, layer or selector is.

## Speed
bench/shop.stet builds a product of 2,500 classes and mixins, 308 layers and 36,600 methods, and serves a million requests. Those make 20 million calls and 43 million sends, and run about six methods in each. These times are from one core of a shared AMD EPYC, with the two builds running side by side. The machine's speed drifts by a factor of two.

| | Now | Before tuning |
|-|-:|-:|
| Building the product | 0.07 s | 0.08 s |
| Serving the requests | 77 s | 368 s |
| Peak memory | 54 MB | 735 MB |

bench/main.stet times smaller and odder loads, and these are the best of five runs. The tuning was for code that doesn't fit in the processor's caches, and several of these got slower.

| | Now | Before tuning |
|-|-:|-:|
| A cached call from the host | 20 ns | 14 ns |
| Each around method that adds to the next one's result | 3.5 ns | 5 ns |
| A method's own send, with its body, in fibonacci | 30 ns | 17 ns |
| An addition that waits for the one before it | 3 ns | 2 ns |
| Adding a small method | 0.2 µs | 0.1 µs |
| A new layer and method, and then a call of it | 1.2 µs | 0.5 µs |
| With 20,000 classes and mixins and 1,000 layers of 100 methods, the first call for a class and layer | 1.8 µs | 5.8 µs |
| The same, cached, when a million calls are scattered over all of them | 0.54 µs | 0.44 µs |

The check for another runtime's classes, layers and selectors came after these tables, and so did the limits on steps and text. With them the shop's load takes up to 4% longer, and 60 MB. Checking whole names makes a cached call from the host take 30 to 40 ns, and each of a request's layers adds about 1 ns. A method's own send costs what it did.

bench/long_chains.stet calls 50,000 chains that share one long method. They fill `code_bytes`, so with the defaults it takes 48 MB for a method of 300 additions, and 52 MB for 900. With a `code_bytes` of 256 KB it takes 8 MB.

Layers' mixins cost the shop's load, which has none, about 2% more time. A repeated call takes at most a tenth longer than it would with the mixin declared as a parent. bench/mixins.stet has 300 layers each put a mixin above 2,500 classes, and building that and making its 750,001 calls takes 0.5 s and 130 MB.

`put_mixin` works out the order of each descendant under its layer. A new class with several parents has its ancestors' orders worked out under each layer that changes them, so it's quicker to add such classes before the mixins are put on. With 2,500 of them, 11 deep, and 300 layers' mixins on their root, that takes 0.6 s against 4 s.

`take_off_mixin` works out the same orders, and takes as long or less. Putting bench/mixins.stet's 300 mixins on takes 0.09 s, and taking them off 0.04 s. While a layer still has other mixins, the cache goes on filing calls of the class under that layer, so it may share fewer entries than if the mixin had never been on.
