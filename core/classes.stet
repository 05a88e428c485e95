// Classes and mixins, and the order in which each one inherits.

import ./c3
import ./errors { DefinitionError }

// Refers to a class or a mixin of the runtime that returned it, or of a later copy of that runtime.
pub type Class { pub readonly number: u32 }

Class is Equal

// Turns a class's number back into the class.
pub inline fn numbered(number: Int) -> Class { Class { number: u32(number) } }

type Entry { is_mixin: Bool, order: List<Class> }

// A class's number is its position in the map.
pub type Classes { entries: Map<Text, Entry> = Map() }

pub fn Classes.new() -> Classes { Classes {} }

// A parent has to exist before its child does, so there can be no cycles.
pub fn Classes.add(edit self, name: Str, parents: [Class], is_mixin: Bool) -> Class
    fails DefinitionError {
  if @entries.has(name) { fail :name_taken(name) }
  if first_repeat(parents) is some(parent) { fail :repeated_parent(name, @name(parent)) }

  var lists = parents.map(parent => copy @order(parent))
  lists.push(copy parents)
  ancestors = c3.merge(lists) catch contradiction {
    fail :contradictory_order(name, contradiction.items.map(class => copy @name(class)))
  }

  class = Class { number: u32(@entries.size) }
  @entries[name] = Entry { is_mixin, order: [class].list() + ancestors }
  class
}

fn first_repeat(parents: [Class]) -> Class? {
  var seen = Set<Class>()
  for parent in parents {
    if not seen.add(parent) { return parent }
  }

  none
}

pub fn Classes.find(self, name: Str) -> Class? {
  Class { number: u32(try @entries.position(name)) }
}

pub fn Classes.name(self, class: Class) -> Str { @entries.key_at(class.number) }

pub fn Classes.is_mixin(self, class: Class) -> Bool { @entries.value_at(class.number).is_mixin }

// The class and all of its ancestors, most specific first.
pub fn Classes.order(self, class: Class) -> [Class] { @entries.value_at(class.number).order }
