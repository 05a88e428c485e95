// The mixins that layers put on classes.

import ./classes { Class, Classes }
import ./layers { Layer }
import ./sketches { Sketch }

// In requests with the layer, the mixin is a parent of the class.
pub data Put { class: Class, mixin: Class, layer: Layer }

pub type Change = put_on | take_off

// All of the mixins that a layer would have on a class after a change, oldest first.
pub data Proposal { class: Class, layer: Layer, mixins: List<Class> }

// The classes that some layers put mixins on, and those mixins with their declared ancestors.
pub data Reach { targets: Sketch<4> = Sketch.new(), brought: Sketch<4> = Sketch.new() }

type InLayer {
  // The classes that each mixin is on, and the turn at which it was put on each. That keeps their
  // order when one is removed, without moving all of the others.
  by_mixin: Map<Class, Map<Class, Int>> = Map(),
  turns: Int = 0,
  // A sketch can't lose a class, so this also covers the mixins that have been taken off.
  reach: Reach = Reach {},
}

pub type Mixins {
  // It's listed by class number, and ends at the last class that has ever had any.
  by_class: List<Map<Layer, List<Class>>> = [],
  // It only has the layers that have a mixin on something.
  by_layer: Map<Layer, InLayer> = Map(),
}
  // The other table misses no mixin that's put on.
  claim every class: Class {
    every layer: Layer {
      if @by_class.get(class.number)?.get(layer) is some(present) {
        every mixin in present {
          @by_layer.get(layer) is some(own)
            and own.by_mixin.get(mixin) is some(takers)
            and takers.has(class)
            and own.reach.targets.has(class)
        }
      }
    }
  }

pub fn Mixins.new() -> Mixins { Mixins {} }

// `brought` is the mixin's order in the base product.
pub fn Mixins.add(edit self, put: Put, brought: [Class]) {
  claim @is_after(old self, :put_on, put)
  claim every ancestor in brought { @brings(put.layer, ancestor) }
  claim every each: Layer {
    every ancestor: Class {
      not (old self).brings(each, ancestor) or @brings(each, ancestor)
    }
  }

  Put { class, mixin, layer } = put
  @by_class.grow_to(class.number + 1, Map())
  @by_class[class.number].get_or_insert(layer, []).push(mixin)

  edit own = @by_layer.get_or_insert(layer, InLayer {})
  own.turns += 1
  own.by_mixin.get_or_insert(mixin, Map()).put(class, own.turns)
  own.reach.targets.add(class)
  for ancestor in brought { own.reach.brought.add(ancestor) }
}

// It leaves no empty entries, since calls are quicker for a class or a layer that has none.
pub fn Mixins.remove(edit self, put: Put) {
  proved require @has(put)

  claim @is_after(old self, :take_off, put)
  claim every each: Layer {
    every ancestor: Class {
      if @has_any_in(each) and (old self).brings(each, ancestor) { @brings(each, ancestor) }
    }
  }

  Put { class, mixin, layer } = put
  edit on_class = @by_class[class.number]
  on_class[layer].retain(other => other != mixin)
  if on_class[layer].is_empty() { on_class.swap_remove(layer) }

  edit by_mixin = @by_layer[layer].by_mixin
  by_mixin[mixin].swap_remove(class)
  if by_mixin[mixin].is_empty() { by_mixin.swap_remove(mixin) }
  if by_mixin.is_empty() { @by_layer.swap_remove(layer) }
}

pub fn Mixins.propose(self, change: Change, put: Put) -> Proposal {
  Put { class, mixin, layer } = put
  wanted = match change {
    :put_on => copy @on(class, layer) + [mixin]
    :take_off => @on(class, layer).filter(other => other != mixin)
  }

  Proposal { class, layer, mixins: wanted }
}

pub fn Mixins.has(self, put: Put) -> Bool { @on(put.class, put.layer).has(put.mixin) }

// They're in the order that they were put on.
pub fn Mixins.on(self, class: Class, layer: Layer) -> [Class] {
  on_class = @by_class.get(class.number) else return []
  on_class.get(layer) else return []
}

// They're in the order that it was put on them, which decides the class that a refusal names.
pub fn Mixins.classes_with(self, mixin: Class, layer: Layer) -> List<Class> {
  claim every class: Class {
    if @on(class, layer).has(mixin) { result.has(class) }
  }

  own = @by_layer.get(layer) else return []
  takers = own.by_mixin.get(mixin) else return []
  takers.entry_list().sorted_by(taker => taker.value).map(taker => taker.key)
}

// Adds the layers that put a mixin on the class to `found`.
pub inline fn Mixins.add_layers_on(self, class: Class, edit found: Set<Layer>) {
  claim every layer: Layer {
    if (old found).has(layer) or not @on(class, layer).is_empty() { found.has(layer) }
  }

  on_class = @by_class.get(class.number) else return
  for layer, _ in on_class { found.add(layer) }
}

// Whether any layer at all puts a mixin on the class.
pub inline fn Mixins.has_any_on(self, class: Class) -> Bool {
  @by_class.get(class.number) is some(on_class) and not on_class.is_empty()
}

pub fn Mixins.has_any_in(self, layer: Layer) -> Bool { @by_layer.has(layer) }

pub fn Mixins.reach(self, on: [Layer]) -> Reach {
  claim @are_within(result, on)

  var all = Reach {}
  for layer in on {
    own = @by_layer.get(layer) else continue
    all.targets.add_all(own.reach.targets)
    all.brought.add_all(own.reach.brought)
  }

  all
}

// The mixins that these layers put on the class, starting with the last layer's.
pub spec fn Mixins.under(self, class: Class, on: [Layer]) -> [Class] {
  claim every mixin: Class {
    result.has(mixin) == any layer in on { @on(class, layer).has(mixin) }
  }

  claim result.is_empty() == every layer in on { @on(class, layer).is_empty() }

  oldest = on.last() else return []
  @on(class, oldest) + @under(class, on[..on.size - 1])
}

// The layer's mixins on the class after a change. One that's put on comes last, and the others keep
// their order.
pub spec fn Mixins.on_after(self, change: Change, put: Put) -> [Class] {
  match change {
    :put_on => @on(put.class, put.layer) + [put.mixin]
    :take_off => @on(put.class, put.layer).filter(mixin => mixin != put.mixin)
  }
}

// It differs by just this change.
pub spec fn Mixins.is_after(self, earlier: Mixins, change: Change, put: Put) -> Bool {
  @differs_only_in(earlier, put.class, put.layer, earlier.on_after(change, put))
}

// The layer has the wanted mixins on the class, and nothing else has changed.
pub spec fn Mixins.differs_only_in(
  self,
  earlier: Mixins,
  class: Class,
  layer: Layer,
  wanted: [Class],
) -> Bool {
  every each_class: Class {
    every each_layer: Layer {
      if each_class == class and each_layer == layer {
        @on(each_class, each_layer) == wanted
      } else {
        @on(each_class, each_layer) == earlier.on(each_class, each_layer)
      }
    }
  }
}

pub spec fn Mixins.brings(self, layer: Layer, class: Class) -> Bool {
  @by_layer.get(layer) is some(own) and own.reach.brought.has(class)
}

// The mixins and their classes are all known, and no layer's reach misses a mixin's ancestor.
pub spec fn Mixins.are_among(self, known: Classes) -> Bool {
  opaque

  every class: Class {
    every layer: Layer {
      every mixin in @on(class, layer) {
        known.includes(class)
          and known.includes(mixin)
          and every ancestor in known.order(mixin) { @brings(layer, ancestor) }
      }
    }
  }
}

pub spec fn Mixins.are_within(self, all: Reach, on: [Layer]) -> Bool {
  opaque

  every layer in on {
    if @by_layer.get(layer) is some(own) {
      all.targets.covers(own.reach.targets) and all.brought.covers(own.reach.brought)
    }
  }
}

pub proof fn idle_layers_add_none(mixins: Mixins, class: Class, on: [Layer]) {
  claim mixins.under(class, on) == mixins.under(class, on.filter(layer => mixins.has_any_in(layer)))

  if on.last() is some(oldest) {
    idle_layers_add_none(mixins, class, on[..on.size - 1])
    prove mixins.has_any_in(oldest) or mixins.on(class, oldest).first() is none
  }
}

pub proof fn same_under(ours: Mixins, theirs: Mixins, class: Class, on: [Layer]) {
  require every layer in on { ours.on(class, layer) == theirs.on(class, layer) }
  claim ours.under(class, on) == theirs.under(class, on)

  if on.size > 0 { same_under(ours, theirs, class, on[..on.size - 1]) }
}
