// Selectors, which are the names that methods are called by.

import ./errors { DefinitionError }

// One of this runtime's selectors.
pub type Selector { pub readonly number: u32 }

Selector is Equal

// Turns a selector's number back into the selector. It's for the selectors of a body, whose handles
// were checked when it was added.
pub inline fn numbered(number: Int) -> Selector { Selector { number: u32(number) } }

// Refers to a selector of the runtime that returned it, or of a later copy of that runtime.
pub type SelectorHandle { pub readonly number: u32, name: Frozen<Text> }

SelectorHandle is Equal

// Each method of a chain may need a copy of the arguments, and registers are numbered in 32 bits.
const max_arity = 65_535

pub type Arity = u32 where it <= max_arity

// The selector's handles share its `name`.
type Entry { name: Frozen<Text>, arity: Arity }

// A selector's number is its position in the map.
pub type Selectors { entries: Map<Text, Entry> = Map() }
  claim every name, entry in @entries { entry.name.value == name }

pub fn Selectors.new() -> Selectors { Selectors {} }

pub fn Selectors.add(edit self, name: Str, arity: u32) -> Selector fails DefinitionError {
  if @entries.has(name) { fail :name_taken(name) }
  if arity > max_arity { fail :too_many_arguments(max_arity) }
  selector = Selector { number: u32(@entries.size) }
  @entries[name] = Entry { name: Frozen.of(copy name), arity }
  selector
}

pub fn Selectors.find(self, name: Str) -> Selector? {
  Selector { number: u32(try @entries.position(name)) }
}

pub fn Selectors.name(self, selector: Selector) -> Str { @entries.key_at(selector.number) }

pub fn Selectors.handle(self, selector: Selector) -> SelectorHandle {
  claim @has(result) and result.number == selector.number

  SelectorHandle { number: selector.number, name: @entries.value_at(selector.number).name }
}

pub spec fn Selectors.has(self, handle: SelectorHandle) -> Bool {
  handle.number < @entries.size and @entries.key_at(handle.number) == handle.name.value
}

// It's none if the handle is another runtime's.
pub inline fn Selectors.own(self, handle: SelectorHandle) -> Selector? {
  claim result == if @has(handle) { some(Selector { number: handle.number }) } else { none }

  SelectorHandle { number, name } = handle
  if number >= @entries.size or @entries.value_at(number).name != name { return none }
  Selector { number }
}

// No two runtimes take one handle for selectors of different names.
pub proof fn names_agree(ours: Selectors, theirs: Selectors, handle: SelectorHandle) {
  claim if ours.own(handle) is some(our) and theirs.own(handle) is some(their) {
    our == their and ours.name(our) == theirs.name(their)
  }
}

// How many arguments a call has, apart from its receiver.
pub fn Selectors.arity(self, selector: Selector) -> Arity {
  @entries.value_at(selector.number).arity
}
