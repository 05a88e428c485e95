// Selectors, which are the names that methods are called by.

import ./errors { DefinitionError }
import ./names { Handle, Names, Own }

pub data SelectorKind {}
pub type Selector = Own<SelectorKind>
pub type SelectorHandle = Handle<SelectorKind>

// Each method of a chain may need a copy of the arguments, and registers are numbered in 32 bits.
const max_arity = 65_535

pub type Arity = u32 where it <= max_arity

// The arities are listed by selector number.
pub type Selectors {
  pub readonly names: Names<SelectorKind> = Names.new(),
  arities: List<Arity> = [],
}
  claim @arities.size == @names.count()

pub fn Selectors.new() -> Selectors { Selectors {} }

pub fn Selectors.add(edit self, name: Str, arity: u32) -> Selector fails DefinitionError {
  if @names.is_taken(name) { fail :name_taken(name) }
  if arity > max_arity { fail :too_many_arguments(max_arity) }
  @arities.push(arity)
  @names.add(name)
}

// How many arguments a call has, apart from its receiver.
pub fn Selectors.arity(self, selector: Selector) -> Arity { @arities[selector.number] }
