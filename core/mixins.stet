// The mixins that layers put on classes.

import ./classes { Class }
import ./layers { Layer }
import ./sketches { Sketch }

// In requests with the layer, the mixin is a parent of the class.
pub data Put { class: Class, mixin: Class, layer: Layer }

// The classes that some layers put mixins on, and those mixins with their declared ancestors.
pub data Reach { targets: Sketch<4> = Sketch.new(), brought: Sketch<4> = Sketch.new() }

pub type Mixins {
  // It's listed by class number, and ends at the last class that has any.
  by_class: List<Map<Layer, List<Class>>> = [],
  // The classes that each mixin is put on in each layer.
  by_mixin: Map<(Class, Layer), List<Class>> = Map(),
  // It only has the layers that put a mixin on something.
  reaches: Map<Layer, Reach> = Map(),
}

pub fn Mixins.new() -> Mixins { Mixins {} }

// `brought` is the mixin's order in the base product.
pub fn Mixins.add(edit self, put: Put, brought: [Class]) {
  Put { class, mixin, layer } = put
  @by_class.grow_to(class.number + 1, Map())
  @by_class[class.number].get_or_insert(layer, []).push(mixin)
  @by_mixin.get_or_insert((mixin, layer), []).push(class)

  edit reach = @reaches.get_or_insert(layer, Reach {})
  reach.targets.add(class)
  for ancestor in brought { reach.brought.add(ancestor) }
}

// They're in the order that they were put on.
pub fn Mixins.on(self, class: Class, layer: Layer) -> [Class] {
  by_layer = @by_class.get(class.number) else return []
  by_layer.get(layer) else return []
}

pub fn Mixins.classes_with(self, mixin: Class, layer: Layer) -> [Class] {
  @by_mixin.get((mixin, layer)) else return []
}

// The layers that put a mixin on the class.
pub fn Mixins.layers_on(self, class: Class) -> List<Layer> {
  by_layer = @by_class.get(class.number) else return []
  by_layer.keys()
}

// Whether any layer at all puts a mixin on the class.
pub inline fn Mixins.has_any_on(self, class: Class) -> Bool {
  @by_class.get(class.number) is some(by_layer) and not by_layer.is_empty()
}

pub fn Mixins.has_any_in(self, layer: Layer) -> Bool { @reaches.has(layer) }

pub fn Mixins.reach(self, on: [Layer]) -> Reach {
  var all = Reach {}
  for layer in on {
    reach = @reaches.get(layer) else continue
    all.targets.add_all(reach.targets)
    all.brought.add_all(reach.brought)
  }

  all
}
