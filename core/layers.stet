// Layers, and the requests that they're switched on for.

import ./errors { DefinitionError }

// One of this runtime's layers.
pub type Layer { pub readonly number: u32 }

Layer is Equal

// Refers to a layer of the runtime that returned it, or of a later copy of that runtime.
pub type LayerHandle { pub readonly number: u32, name: Frozen<Text> }

LayerHandle is Equal

// What it means to a runtime that takes it.
pub spec fn meant_by(handle: LayerHandle) -> Layer { Layer { number: handle.number } }

// A layer's number is its position in the map, and its handles share the value there.
pub type Layers { names: Map<Text, Frozen<Text>> = Map() }
  claim every name, frozen in @names { frozen.value == name }

pub fn Layers.new() -> Layers { Layers {} }

pub fn Layers.add(edit self, name: Str) -> Layer fails DefinitionError {
  if @names.has(name) { fail :name_taken(name) }
  layer = Layer { number: u32(@names.size) }
  @names[name] = Frozen.of(copy name)
  layer
}

pub fn Layers.find(self, name: Str) -> Layer? { Layer { number: u32(try @names.position(name)) } }

pub fn Layers.name(self, layer: Layer) -> Str { @names.key_at(layer.number) }

pub fn Layers.handle(self, layer: Layer) -> LayerHandle {
  claim @has(result) and result.number == layer.number

  LayerHandle { number: layer.number, name: @names.value_at(layer.number) }
}

// It's none if the handle is another runtime's.
pub inline fn Layers.own(self, handle: LayerHandle) -> Layer? {
  claim result == if @has(handle) { some(Layer { number: handle.number }) } else { none }

  LayerHandle { number, name } = handle
  if number >= @names.size or @names.value_at(number) != name { return none }
  Layer { number }
}

// No two runtimes take one handle for layers of different names.
pub proof fn names_agree(ours: Layers, theirs: Layers, handle: LayerHandle) {
  claim if ours.own(handle) is some(our) and theirs.own(handle) is some(their) {
    our == their and ours.name(our) == theirs.name(their)
  }
}

// The layers that are on for one request, most specific first. A runtime has no current layers of
// its own, so there's nothing to switch off when a request ends or fails.
pub type ActiveLayers { pub readonly layers: List<Layer> }
  claim every j in 0..@layers.size {
    every i in 0..j { @layers[i].number > @layers[j].number }
  }

ActiveLayers is Equal

pub fn ActiveLayers.new(layers: [Layer]) -> ActiveLayers {
  claim every layer: Layer { result.layers.has(layer) == layers.has(layer) }

  var active = layers.sorted_by(layer => -Int(layer.number))
  active.dedup()
  ActiveLayers { layers: active }
}

// The layers that the host switches on for one request, most specific first.
pub type Request { pub readonly layers: List<LayerHandle> }

Request is Equal

// The order of the layers makes no difference, and nor do repeats.
pub fn Request.new(layers: [LayerHandle] = []) -> Request {
  claim every layer: LayerHandle { result.layers.has(layer) == layers.has(layer) }

  var handles = layers.sorted_by(handle => (-Int(handle.number), handle.name.value[..]))
  handles.dedup()
  Request { layers: handles }
}

// It's none if one of the request's layers is another runtime's.
pub fn Layers.active(self, request: Request) -> ActiveLayers? {
  claim (result is not none) == @has_all(request)
  claim if result is some(active) { active.are_those_of(request) }

  if request.layers.any(handle => @own(handle) is none) { return none }
  ActiveLayers(request.layers.map(handle => Layer { number: handle.number }))
}

pub spec fn Layers.has(self, handle: LayerHandle) -> Bool {
  handle.number < @names.size and @names.key_at(handle.number) == handle.name.value
}

pub spec fn is_named(handle: LayerHandle, name: Str) -> Bool { handle.name.value == name }

pub spec fn Layers.has_all(self, request: Request) -> Bool {
  every handle in request.layers { @has(handle) }
}

pub spec fn ActiveLayers.are_those_of(self, request: Request) -> Bool {
  every layer: Layer {
    @layers.has(layer) == any handle in request.layers { handle.number == layer.number }
  }
}
