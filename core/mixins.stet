// The mixins that layers put on classes.

import ./classes { Class }
import ./layers { Layer }

// In requests with the layer, the mixin is a parent of the class.
pub data Put { class: Class, mixin: Class, layer: Layer }

pub type Mixins {
  // It's listed by class number, and ends at the last class that has any.
  by_class: List<Map<Layer, List<Class>>> = [],
  // The classes that each mixin is put on in each layer.
  by_mixin: Map<(Class, Layer), List<Class>> = Map(),
}

pub fn Mixins.new() -> Mixins { Mixins {} }

pub fn Mixins.add(edit self, put: Put) {
  Put { class, mixin, layer } = put
  @by_class.grow_to(class.number + 1, Map())
  @by_class[class.number].get_or_insert(layer, []).push(mixin)
  @by_mixin.get_or_insert((mixin, layer), []).push(class)
}

// They're in the order that they were put on.
pub fn Mixins.on(self, class: Class, layer: Layer) -> [Class] {
  by_layer = @by_class.get(class.number) else return []
  by_layer.get(layer) else return []
}

pub fn Mixins.classes_with(self, mixin: Class, layer: Layer) -> [Class] {
  @by_mixin.get((mixin, layer)) else return []
}

// The layers that put a mixin on the class.
pub fn Mixins.layers_on(self, class: Class) -> List<Layer> {
  by_layer = @by_class.get(class.number) else return []
  by_layer.keys()
}

// Whether any layer at all puts a mixin on the class.
pub inline fn Mixins.has_any_on(self, class: Class) -> Bool {
  @by_class.get(class.number) is some(by_layer) and not by_layer.is_empty()
}
