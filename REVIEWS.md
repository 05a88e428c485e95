# Reviews
Each describes the commit that it names. Both bugs below have since been fixed, and the owner has decided the questions.

## 2027-01-08, at f8fc9f1
I found one bug. It takes a long method that recurses near `max_registers`, and it gives an error, not a wrong number.

### Bug: other clients' requests make a call fail that has no layers on
```stet
import layered { Expr, Object, Request, Runtime }

fn answer_after(clients_served: Int) -> Text {
  var runtime = Runtime<Text>.new()
  class = runtime.add_class("C")
  object = Object { class, id: 1 }
  (f, g) = (runtime.add_selector("f", 1), runtime.add_selector("g", 1))

  // Each client's g divides by a rate of its own.
  layers = List.filled_by(300, i => runtime.add_layer("L{i}"))
  for i, layer in layers {
    runtime.add_method(class, g, :primary, :divide(:argument(0), :int(1000 + i)), layer)
  }

  // The base product's f recurses, and never calls g.
  var body = Expr<Text>.send(:receiver, f, [:subtract(:argument(0), :int(1))])
  for _ in 0..90 { body = :divide(:add(body, :int(100)), :int(2)) }
  runtime.add_method(class, f, :primary, :when(:less(:argument(0), :int(1)), :int(0), body))

  for layer in layers[..clients_served] {
    _ = runtime.send(Request([layer]), object, g, [:int(5000)], (_, _) => :nil)
  }

  ("{runtime.send(Request(), object, f, [:int(100_000)], (_, _) => :nil)}") catch e { "{e}" }
}

fn main() {
  for clients_served in [0, 254, 255] { Console.print(answer_after(clients_served)) }
}
```
- **Right answer:** 99, three times. The definitions, the options and the last call are the same, and SPEC.md says that a layer switched on for one request never affects another, even after an error (rule 4 in NOTES.md).
- **What it did:** 99, 99, and then `primary C.f: nested sends hold more than max_registers (16000000) values`. It still fails after `clear_cache()`.
- With `max_registers: 10_000`, `f(3000)` gives 99 if it's called first, but even `f(60)` fails after the 255 clients' calls. That's so even if all of theirs failed, as they do when they're given nil.
- A related case needs no other requests. Have `f` add 1 to its send 20 times, in place of the 90 rounds. `f(900_000)` gives 18000000 with the defaults, and that same error with `code_bytes: 0`. README.md says that plain bytecode runs "with the same results".

### For the owner to decide
README.md or NOTES.md names each of these, so I don't count them as bugs.
1. **Taking a mixin off can be refused for a reason that the ticket doesn't list,** and two mixins can each block the other. With Letter, Parcel, Card and Crate as in tests/mixins.tests, Loyalty off Paper and Rush off Post both fail with `:contradictory_under`, though the product is fine with neither. The way out is a temporary third mixin, and the errors don't hint at it. Should several come off at once?
2. **Adding classes under many layers' mixins can take minutes.** 1,000 layers each put a mixin on one root. Adding a binary tree of 20,000 classes below it, each with a mixin of its own as another parent, then took 208 s. With the classes first it took 41 s. At README.md's 2,500 classes and 300 layers, those were 4.2 s and 0.8 s.
3. **`max_steps` doesn't bound a call's time.** With `max_steps: 0`, 28 around methods of `:add(:next, :next)` ran for 11 s, and each further one doubles the work. No other client is served meanwhile.

### What I tried, and found right
- The project's comparisons with its model, on 25,000 more seeds, with deeper bodies and with classes numbered about 256 apart.
- 24,800 random histories of putting mixins on and taking them off, each against a copy that was only given those that stayed on. Orders, chains, bytecode, answers and the wording of later refusals all matched.
- A million rounds of on, call, off and call; 1,000 mixins on one class; and a line of 1,000 mixins, where closing the cycle was refused. Taking off took about as long as putting on, or less.
- Chains grown to 270 mixins' methods and shrunk again, across the limits on packing, with nine sizes of `code_bytes`.
- Selectors of 0 to 65,535 arguments, empty and non-ASCII names, and bodies 999, 1,000, 1,001 and a million deep.

## 2027-01-08, at bc1e29e
I looked where the review above didn't: at the package as another project imports it, and at the compilers in an optimized build. I found one bug, and no wrong answer. The code hasn't changed since that review, so its bug is still open.

### Bug: a program that imports the package can't be released
Run `stet new app tool`, and in it `stet add PATH_TO_THIS_FOLDER shop/layered`. Empty src/ and test/, save README.md's first example unchanged as src/main.stet, commit, and run `stet release`.
- **Right answer:** a release in out/. SPEC.md asks for "a package that other programs import", this is README.md's own way to do that, and `stet release` is how a Stet program ships.
- **What it did,** with stet 20270105-b000e3838: it built nothing, and exited with 1. The program's `stet prove` fails too.
  ```text
  release: FAILED: the claim at deps/shop.layered/core/cache.stet:95 isn't proved.
  deps/shop.layered/core/cache.stet:95: not proved: the proof obligation on proofs/refusals.stet:133 isn't proved.
    It couldn't prove `on.size <= 1 << 48` for `Hierarchy { classes: before, mixins: puts, layers: on }` (proofs/refusals.stet:133).
  ```
- It fails with `--thorough`, `--fresh` or `--no-tests`, and with this project's proofs/ copied into the program. With no `send` in the example, it fails at core/index.stet:72. With README.md's `put_mixin` and `take_off_mixin` and some listings added, core/proofs/refusals.stet:85 fails as well.
- The same example releases and runs with the package at 71bad49, before layers had mixins. It already fails at 641cec0, before they could be taken off.
- Nothing here gives warning. This project's own `stet prove --thorough` and `stet release` pass, and so do the program's `stet prove deps` and `stet build`, which prints the right answers. I didn't settle whether the package or the toolchain is at fault.

### For the owner to decide
README.md names this gap and its remedy, so I don't count it as a bug.

**With the default `code_bytes`, a few more clients can make calls 1,000 times slower.** The base method is a price table, as a balanced tree of `:when(:less(…))`. Each client's layer has an around method that subtracts a constant, and the clients take turns. README.md says that compiling a chain again costs about 30 times as much as running all of it, but these calls run little of it. The answers are right, and `cache_size()` has no count that would show the cause. Should the default be larger?

| Rows | Clients | `code_bytes` | A million calls |
|-:|-:|-:|-:|
| 100 | 300 | default | 0.5 s |
| 200 | 300 | default | 31 s |
| 2,000 | 16 | default | 0.3 s |
| 2,000 | 20 | default | 309 s |
| 2,000 | 20 | 4 MB | 0.4 s |

### What I tried, and found right
- 32,100 products from a new generator, in an optimized build, against tests/model.tests. They had up to 66 arguments and 66 live variables, several calls of the next method, recursive sends, long chains of both forms, and hundreds of divisors. Each of their 1.9 million calls ran with four sizes of `code_bytes`, and the answers, errors and host calls all matched.
- Four copies of one runtime on four cores. They gave the same answers, about as fast as four runtimes that were built apart.
- One request with up to a million layers, each named twice. The call, its chain and its bytecode took 1.6 s together, and the time grew in step with the layers.
- README.md's examples in an importing program, which gave the totals and orders that it states.
