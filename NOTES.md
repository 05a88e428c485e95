# Notes

## Open questions
- **Which wins, a subclass or a layer?** SPEC.md doesn't say. Here the class comes first: a layer's method on a parent is less specific than the child's own method, so "a class always precedes its parents" holds under every layer. A client's change that has to wrap every subclass's primary method can be an around method.
- **Which of two active layers wins?** SPEC.md speaks of a layer *set*, so the order in which a request names its layers doesn't matter. The layer that was added to the runtime later is the more specific.
- **Can a layer change a class's parents?** Here it can't. A layer holds methods, on any class or mixin, so a class has one order for every client, and a contradiction is found when the class is added and never during a request.

## Rules that must always hold
1. A class always comes before its parents, its parents stay in the order that I declared, and no parent's own order is changed.
2. A class is refused if its orders contradict each other, and a refused definition changes nothing.
3. Before methods run most specific first, after methods run in reverse, and around methods wrap them all.
4. A layer that's switched on for one request never affects another, even after an error.
5. A call runs the chain that the host is shown for it, and never a stale one.
6. Calling the next method is a jump, with no lookup and no new frame.
