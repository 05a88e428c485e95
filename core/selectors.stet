// Selectors, which are the names that methods are called by.

import ./errors { DefinitionError }

// Refers to a selector of the runtime that returned it, or of a later copy of that runtime.
pub type Selector { pub readonly number: u32 }

Selector is Equal

// Turns a selector's number back into the selector.
pub inline fn numbered(number: Int) -> Selector { Selector { number: u32(number) } }

// A selector's number is its position in the map.
pub type Selectors { arities: Map<Text, u32> = Map() }

pub fn Selectors.new() -> Selectors { Selectors {} }

pub fn Selectors.add(edit self, name: Str, arity: u32) -> Selector fails DefinitionError {
  if @arities.has(name) { fail :name_taken(name) }
  selector = Selector { number: u32(@arities.size) }
  @arities[name] = arity
  selector
}

pub fn Selectors.find(self, name: Str) -> Selector? {
  Selector { number: u32(try @arities.position(name)) }
}

pub fn Selectors.name(self, selector: Selector) -> Str { @arities.key_at(selector.number) }

// How many arguments a call has, apart from its receiver.
pub fn Selectors.arity(self, selector: Selector) -> u32 { @arities.value_at(selector.number) }
