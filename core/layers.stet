// Layers, and the requests that they're switched on for.

import ./errors { DefinitionError }
import ./names { Handle, Names, Own, name_in, numbered }

pub data LayerKind {}
pub type Layer = Own<LayerKind>
pub type LayerHandle = Handle<LayerKind>

pub type Layers { pub readonly names: Names<LayerKind> = Names.new() }

pub fn Layers.new() -> Layers { Layers {} }

pub fn Layers.add(edit self, name: Str) -> Layer fails DefinitionError {
  if @names.is_taken(name) { fail :name_taken(name) }
  @names.add(name)
}

// The layers that are on for one request, most specific first. A runtime has no current layers of
// its own, so there's nothing to switch off when a request ends or fails.
pub type ActiveLayers { pub readonly layers: List<Layer> }
  claim every j in 0..@layers.size {
    every i in 0..j { @layers[i].number > @layers[j].number }
  }

ActiveLayers is Equal

pub fn ActiveLayers.new(layers: [Layer]) -> ActiveLayers {
  claim every layer: Layer { result.layers.has(layer) == layers.has(layer) }

  var active = layers.sorted_by(layer => -Int(layer.number))
  active.dedup()
  ActiveLayers { layers: active }
}

// The layers that the host switches on for one request, most specific first.
pub type Request { pub readonly layers: List<LayerHandle> }

Request is Equal

// The order of the layers makes no difference, and nor do repeats.
pub fn Request.new(layers: [LayerHandle] = []) -> Request {
  claim every layer: LayerHandle { result.layers.has(layer) == layers.has(layer) }

  var handles = layers.sorted_by(handle => (-Int(handle.number), name_in(handle).value[..]))
  handles.dedup()
  Request { layers: handles }
}

// It's none if one of the request's layers is another runtime's.
pub fn Layers.active(self, request: Request) -> ActiveLayers? {
  claim (result is not none) == @has_all(request)
  claim if result is some(active) { active.are_those_of(request) }

  if request.layers.any(handle => @names.own(handle) is none) { return none }
  ActiveLayers(request.layers.map(handle => numbered(handle.number)))
}

pub spec fn Layers.has_all(self, request: Request) -> Bool {
  every handle in request.layers { @names.has(handle) }
}

pub spec fn ActiveLayers.are_those_of(self, request: Request) -> Bool {
  every layer: Layer {
    @layers.has(layer) == any handle in request.layers { handle.number == layer.number }
  }
}
