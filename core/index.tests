import random
import ./definitions { Definitions }
import ./layers { ActiveLayers }

// The classes and layers that are used are far enough apart to share their sketches' bits.
test "a search finds what the plain one does, and misses no layer that matters" (seed: Int) {
  var rng = random.new(seed), definitions = Definitions<Text>.new(), search = Search.new()
  var classes = List<Class>(), layers = List<Layer>()
  for number in 0..=2049 {
    is_used = number % 1024 % 768 < 2
    parents = if is_used { classes.filter(_ => rng.below(2) == 0).reversed() } else { [] }
    class = definitions.add_class("C{number}", parents, is_mixin: false) catch _ {
      definitions.add_class("C{number}", [], is_mixin: false)
    }

    if is_used { classes.push(class) }
    layer = definitions.add_layer("L{number}")
    if number % layer_spread < 2 { layers.push(layer) }
  }

  selectors = List.filled_by(3, i => definitions.add_selector("s{i}", 0))
  for _ in 0..100 {
    (class, selector) = (classes[rng.below(classes.size)], selectors[rng.below(3)])
    active = ActiveLayers(layers.filter(_ => rng.below(2) == 0))
    search.run(definitions.index, definitions.classes.order(class), selector, active)
    plain = definitions.chain(active, class, selector)
    expect listed(search.methods.map(id => definitions.methods.method(id))) == plain
    expect search.has_primary == plain.any(method => method.role is :primary)
    expect plain
      .filter_map(method => method.layer)
      .all(layer => definitions.index.may_affect(layer, class, selector))

    (role, layer) = (Role.all[rng.below(4)], layers.get(rng.below(layers.size * 2)))
    method = Method { class: classes[rng.below(classes.size)], selector, role, layer }
    if not definitions.methods.has(method) { definitions.add_method(method, :int(0)) }
  }
}

// Its claim would allow it always to say yes, and then no two clients would share a cached call.
test "a layer doesn't affect another selector, or a class that's unrelated to its method's" {
  var definitions = Definitions<Text>.new()
  (price, label) = (definitions.add_selector("price", 0), definitions.add_selector("label", 0))
  item = definitions.add_class("Item", [], is_mixin: false)
  order = definitions.add_class("Order", [], is_mixin: false)
  acme = definitions.add_layer("acme")
  definitions.add_method(
    Method { class: item, selector: price, role: :primary, layer: acme },
    :int(0),
  )

  expect definitions.index.may_affect(acme, item, price)
  expect not definitions.index.may_affect(acme, item, label)
  expect not definitions.index.may_affect(acme, order, price)
}
