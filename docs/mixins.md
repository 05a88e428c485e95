# A layer's mixins
[README.md](../README.md) shows how to put a mixin on a class and take it off. These are the full rules.

## Where a mixin goes
Under a request, a class starts with its declared parents. Its layers' mixins are taken oldest layer first, and within a layer in the order that they were put on. Each goes in front, so the latest wins, but one is skipped if it's already a parent so far, or an ancestor of one under this request. The order is then the one that the class would have if it and its ancestors had been declared with those parents, and calls, sends and listings all follow it. So subclasses get the mixin too, even later ones, and a mixin brings its own ancestors. A mixin can be put on a mixin. Whether a mixin is skipped is decided afresh for each request.

## When a class would have no order
Every class keeps an order under each layer alone. A mixin or a new class that would break that is refused with `:contradictory_under` or `:own_ancestor`, which name a class and the layer. `put_mixin` also fails with `:not_a_mixin`, `:mixin_exists` or `:foreign`.

Layers that are each fine alone may together leave a class with no order. Under such a request, calls and listings of that class and its descendants fail with `:layers_clash`, before any of the call's methods run. It names the class that was asked for, and the request's layers that put a mixin on it or on an ancestor, newest first. Other classes still work.

## Taking one off
After `take_off_mixin`, orders, chains, bytecode, calls, errors and later definitions are as if the mixin had never been put on there. The layer's other mixins stay in their order, and so does the same mixin on other classes and in other layers. No method is removed, and every class, layer, selector and request is still good. If it's put on again, it counts as the latest. Taking one off empties the cache.

It fails with `:foreign`, or with `:mixin_not_on` if the layer doesn't have that mixin on that very class. One that's being skipped does count as on.

**It also fails with `:contradictory_under` if a class would have no order without the mixin.** Say that Gold has the parents Loyalty and Rush, Member has Invoice and Gold, and Acme puts Gold, Loyalty and then Rush on Invoice. The last two are skipped. Without Gold they wouldn't be, so Invoice would have Rush ahead of Loyalty, and Member no order. Take Rush off first, and then Gold can come off.

Mixins come off one at a time, so two can block each other, if the classes have orders with both and with neither, but not with just one. A third mixin frees them. Have the layer put on one whose parents are in the order that has to last, take the two off, and then take the third off. For example:
- Loyal has the parent Loyalty, and Rushed has Rush. Gold has Loyalty and Rush, and Silver has Rush and Loyalty.
- Acme puts Loyalty on Paper, and Rush on Post.
- Letter has the parents Loyal, Rushed, Paper and Post, and Parcel has Rushed, Loyal, Post and Paper. Card has Letter and Gold, and Crate has Parcel and Silver.

Without Rush on Post, Letter would have Rush ahead of Loyalty, and Card no order. Without Loyalty on Paper, Crate would have none. Gold holds Letter's order while they come off.
```stet
runtime.put_mixin(letter, gold, acme)
runtime.take_off_mixin(post, rush, acme)
runtime.take_off_mixin(paper, loyalty, acme)
runtime.take_off_mixin(letter, gold, acme)
```

## What they cost
`put_mixin` and `take_off_mixin` each work out the order of every descendant under the layer. A repeated call runs the same chain as it would if the mixin were a declared parent.

While a layer still has other mixins, the cache goes on filing a class's calls under that layer after one is taken off. So it may share fewer entries than if the mixin had never been on.
