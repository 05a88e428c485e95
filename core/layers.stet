// Layers, and the requests that they're switched on for.

import ./errors { DefinitionError }

// Refers to a layer of the runtime that returned it, or of a later copy of that runtime.
pub type Layer { pub readonly number: u32 }

Layer is Equal

// A layer's number is its position in the map.
pub type Layers { names: Map<Text, Layer> = Map() }

pub fn Layers.new() -> Layers { Layers {} }

pub fn Layers.add(edit self, name: Str) -> Layer fails DefinitionError {
  if @names.has(name) { fail :name_taken(name) }
  layer = Layer { number: u32(@names.size) }
  @names[name] = layer
  layer
}

pub fn Layers.find(self, name: Str) -> Layer? { @names.get(name) }

pub fn Layers.name(self, layer: Layer) -> Str { @names.key_at(layer.number) }

// The layers that are on for one request, most specific first. A runtime has no current layers of
// its own, so there's nothing to switch off when a request ends or fails.
pub type Request { pub readonly layers: List<Layer> }
  claim every j in 0..@layers.size {
    every i in 0..j { @layers[i].number > @layers[j].number }
  }

Request is Equal

// The order of the layers makes no difference, and nor do repeats.
pub fn Request.new(layers: [Layer] = []) -> Request {
  claim every layer: Layer { result.layers.has(layer) == layers.has(layer) }

  var active = layers.sorted_by(layer => -Int(layer.number))
  active.dedup()
  Request { layers: active }
}
