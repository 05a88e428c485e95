// The mixins that layers put on classes.

import ./classes { Class }
import ./layers { Layer }

// In requests with the layer, the mixin is a parent of the class.
pub data Put { class: Class, mixin: Class, layer: Layer }

pub type Mixins {
  // It's listed by class number, and ends at the last class that has any.
  by_class: List<Map<Layer, List<Class>>> = [],
}

pub fn Mixins.new() -> Mixins { Mixins {} }

pub fn Mixins.add(edit self, put: Put) {
  Put { class, mixin, layer } = put
  @by_class.grow_to(class.number + 1, Map())
  @by_class[class.number].get_or_insert(layer, []).push(mixin)
}

// They're in the order that they were put on.
pub fn Mixins.on(self, class: Class, layer: Layer) -> [Class] {
  by_layer = @by_class.get(class.number) else return []
  by_layer.get(layer) else return []
}

// Whether any layer at all puts a mixin on the class.
pub inline fn Mixins.has_any_on(self, class: Class) -> Bool {
  @by_class.get(class.number) is some(by_layer) and not by_layer.is_empty()
}
