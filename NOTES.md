# Notes

## Open questions
None.

## Rules that must always hold
1. Under any request, a class comes before its parents and each ancestor appears once. Its declared parents keep their order, and so does each parent's own order under that request. A call that has no such order never runs.
2. Every class has an order in the base product and under each layer alone. A definition that would break that is refused, even if it only takes a mixin off. A refused definition changes nothing.
3. Before methods run most specific first, after methods run in reverse, and around methods wrap them all.
4. One request never affects another. A call's answer or error is the same whatever requests came before it, even if they failed, clashed or were stopped, and whatever `code_bytes` is. A layer's methods, and the mixins that it puts on or takes off, change no order, chain or answer for a request that lacks it, or for an earlier copy of the runtime.
5. A call runs the chain that the host is shown for it, and never a stale one.
6. Calling the next method is a jump, with no lookup and no new frame.
7. A runtime only takes a class, layer or selector for its own if it has the same number and the very same name, wherever it's given.
8. No call takes more steps than `max_steps`, counting each repeated call of the next method, or joins more text than `max_text_bytes`.
9. Cached code, packed or not, stays within `code_bytes`. Outside it are only each method's own code, the chains that a call is running or waiting in, and 16 others.
10. Once a mixin has been taken off, orders, chains, bytecode, calls, errors and later definitions are as if it had never been put on there, though the cache's counts may differ. One that has just been put on can always be taken off.
11. A program that uses the package as README.md shows can be released.

## Other rules
These are the ones that SPEC.md, README.md and its pages in docs/ don't give.

**Definitions**
- Nothing can be redefined. A second class, layer or selector of one name is refused, as is a second method with the same class, selector, role and layer, or a parent that's named twice. Classes and mixins share their names.
- A mixin may have any parents, including classes.
- A new class is refused for its name, a repeated parent or its base order before any layer is tried. If several layers would leave it with no order, the error names the oldest.
- A layer can't put a mixin on a class again while it's on, even if it's being skipped.
- Taking off anything of this runtime's that the layer hasn't put on that class, even a class that's given as the mixin, is refused with the error that names all three.
- A selector may take 65,535 arguments. A body may be 1,000 expressions deep, since it's compiled on the native stack.

**Calls**
- A call with no primary method fails before any of its methods run, even if an around method applies. Its chain can still be listed.
- A clash is reported ahead of a missing primary method. A call on a mixin, or its bytecode, fails because a mixin has no objects, even if the layers clash on it.
- A chain lists every method that applies, including those that won't run because an earlier one doesn't call the next.
- Only around and primary methods may call the next method. Doing so when there's none fails the call, and `:has_next` says whether there is one.
- The values of before and after methods are dropped. Arguments that a primary method passes to the next one don't reach the after methods.
- A condition has to be true or false, and arithmetic that overflows 64 bits fails the call.
- An error ends the host's whole call. After methods don't run, no method can catch it, and what the host has already done stays done.

**Copies**
- Copies that add the same name in the same place share that handle even if they give it different methods, and each copy runs its own.
- An object of another runtime's class may be an argument or a host's answer, and can be passed on and returned unchanged. It's equal to none of this runtime's. Sending to it fails the call, and a body that has one as a constant is refused.

**Limits**
- A send takes its step once its receiver and arguments have been worked out. With no step left it fails with `:too_many_steps`, in the method that sends, whatever else is wrong with it.
- A repeated call of the next method takes its step once its arguments have been worked out. With no step left the next method isn't entered, and the error names the method that called it.
- A call of the next method in the branch that a `:when(:has_next, …)` rules out still makes one of a method's several places, but what it would hold isn't counted against `max_registers`.

**The cache**
- `calls` counts each class, selector and whole layer set that was called and had a chain to run, even where they share an entry.
- `layer_sets` counts each request's set, whether its calls failed or not, and the smaller sets that the cache files chains under. So it can be more than the number of sets that were used.
- Adding a method, putting a mixin on a class or taking one off empties the cache. Otherwise it grows with each new class, selector and layer set that's called, until the host clears it.
