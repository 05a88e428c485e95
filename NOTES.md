# Notes

## Open questions
None.

## Rules that must always hold
1. Under any request, a class comes before its parents and each ancestor appears once. Its declared parents keep their order, and so does each parent's own order under that request. A call that has no such order never runs.
2. Every class has an order in the base product and under each layer alone. A definition that would break that is refused, and a refused definition changes nothing.
3. Before methods run most specific first, after methods run in reverse, and around methods wrap them all.
4. A layer that's switched on for one request never affects another, even after an error. Its mixins change no order, chain or answer of a request that lacks it, even after a clash.
5. A call runs the chain that the host is shown for it, and never a stale one.
6. Calling the next method is a jump, with no lookup and no new frame.
7. Another runtime's class, layer or selector is never taken for one of another name. It's mine only if it has the same number and the very same name, wherever it's given.
8. No call takes more steps than I allowed, counting each repeated call of the next method, or joins more text. A stopped call changes no later request's answer.
9. Cached code, packed or not, stays within `code_bytes`. Outside it are only each method's own code, the chains that a call is running or waiting in, and 16 others.
10. Once a mixin has been taken off, orders, chains, bytecode, calls, errors and later definitions are as if it had never been put on there, though the cache's counts may differ. One that has just been put on can always be taken off, which leaves every order, chain and answer as it was.
11. Taking a mixin off changes nothing for a request that lacks the layer, or for an earlier copy of the runtime.
12. A program that uses the package as README.md shows can be released.
13. A call's answer or error is the same whatever requests came before it, and whatever `code_bytes` is.
14. Taking a mixin off is refused if that would leave a class with no order, and mixins come off one at a time.

## Other rules
- A subclass's method beats a layer's method on its parent. A client's change that has to wrap every subclass's primary method can be an around method.
- Of two active layers, the one that was added later wins, in whatever order the request names them.
- A layer's mixin is a parent, so the class's own methods are more specific than the mixin's.
- Whether a mixin is skipped is decided afresh for each request. One that's skipped still counts as put on, so putting it on again is refused, and it can be taken off.
- Only a mixin that the layer has put on that very class can be taken off. Anything else of this runtime's, even a class that's given as the mixin, is refused with the error that names all three.
- A new class is refused for its name, a repeated parent or its base order before any layer is tried. If several layers would leave it with no order, the error names the oldest.
- A clash is reported ahead of a missing primary method. A call on a mixin, or its bytecode, fails because a mixin has no objects, even if the layers clash on it.
- Copies that add the same name in the same place share that handle, even if they give it different methods.
- A chain's joined code may be dropped and joined again.
- A call with no primary method fails before any of its methods run, even if an around method applies. Its chain can still be listed.
- A chain lists every method that applies, including those that won't run because an earlier one doesn't call the next.
- Only around and primary methods may call the next method. Doing so when there's none fails the call, and `:has_next` says whether there is one.
- The values of before and after methods are dropped. Arguments that a primary method passes to the next one don't reach the after methods.
- An error ends the host's whole call. After methods don't run, no method can catch it, and what the host has already done stays done.
- Nothing can be redefined or removed, except that a layer's mixin can be taken off a class. A second class, layer or selector of one name is refused, as is a second method with the same class, selector, role and layer, or a parent that's named twice. Classes and mixins share their names.
- An object of another runtime's class may be an argument or a host's answer, and can be passed on and returned unchanged. It's equal to none of this runtime's. Sending to it fails the call, and a body that has one as a constant is refused.
- A mixin may have any parents, including classes.
- A condition has to be true or false, and arithmetic that overflows 64 bits fails the call.
- Work that isn't a step has no limit.
- A send takes its step once its receiver and arguments have been worked out. With no step left it fails with `:too_many_steps`, in the method that sends, whatever else is wrong with it.
- A repeated call of the next method takes its step once its arguments have been worked out. With no step left the next method isn't entered, and the error names the method that called it.
- A selector may take 65,535 arguments. A body may be 1,000 expressions deep, since it's compiled on the native stack. Sends may nest a million deep, and hold 16 million values while they wait. `Runtime.new(max_depth:, max_registers:)` changes those.
- A call of the next method in the branch that a `:when(:has_next, …)` rules out still makes one of a method's several places, but what it would hold isn't counted against `max_registers`.
- `calls` counts each class, selector and whole layer set that was called, even where they share an entry.
- `layer_sets` counts each request's set, whether its calls failed or not, and the smaller sets that the cache files chains under. So it can be more than the number of sets that were used.
- Adding a method, putting a mixin on a class or taking one off empties the cache. Otherwise it grows with each new class, selector and layer set that's called, until the host clears it. That also frees the orders that were kept for calls.
