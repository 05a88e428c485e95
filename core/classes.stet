// Classes and mixins, and the order in which each one inherits.

import ./c3 { has_no_repeats, keeps }
import ./errors { DefinitionError }

// One of this runtime's classes or mixins.
pub type Class { pub readonly number: u32 }

Class is Equal

// Refers to a class or a mixin of the runtime that returned it, or of a later copy of that runtime.
// A runtime is a plain value, and nothing tells two copies apart but what's added to them, so a
// handle has the whole name as well as the number.
pub type ClassHandle { pub readonly number: u32, name: Frozen<Text> }

ClassHandle is Equal

// What it means to a runtime that takes it.
pub spec fn meant_by(handle: ClassHandle) -> Class { Class { number: handle.number } }

// Turns a class's number back into the class. It's for an object in a register, whose handle was
// checked when it was put there.
pub inline fn numbered(number: u32) -> Class { Class { number } }

// A register keeps another runtime's handle in two parts.
pub fn name_in(handle: ClassHandle) -> Frozen<Text> { handle.name }

pub fn from_parts(number: u32, take name: Frozen<Text>) -> ClassHandle {
  ClassHandle { number, name }
}

// The class's handles share its `name`.
type Entry { name: Frozen<Text>, is_mixin: Bool, parents: List<Class>, order: List<Class> }

// A class's number is its position in the map, and that of its children in `child_lists`.
pub type Classes { entries: Map<Text, Entry> = Map(), child_lists: List<List<Class>> = [] }
  claim every name, entry in @entries { entry.name.value == name }
  // A class comes first in its own order, and its ancestors are older than it is.
  claim every number in 0..@entries.size { is_order_of(number, @entries.value_at(number).order) }
  // Its order keeps its parents' orders and has nothing else.
  claim every number in 0..@entries.size { follows_parents(@entries, number) }
  // It's among each parent's children.
  claim @child_lists.size == @entries.size
  claim every number in 0..@entries.size {
    every parent in @entries.value_at(number).parents {
      @child_lists.get(parent.number) is some(children)
        and any child in children { child.number == number }
    }
  }

spec fn is_order_of(number: Int, order: [Class]) -> Bool {
  order.size > 0
    and order[0].number == number
    and has_no_repeats(order)
    and every class in order { class.number <= number }
}

spec fn follows_parents(entries: Map<Text, Entry>, number: Int) -> Bool {
  require 0 <= number < entries.size

  Entry { parents, order, .. } = entries.value_at(number)
  keeps(order, parents)
    and (every parent in parents {
      parent.number < number and keeps(order, entries.value_at(parent.number).order)
    })
    and every class in order {
      class.number == number
        or any parent in parents { entries.value_at(parent.number).order.has(class) }
    }
}

pub fn Classes.new() -> Classes { Classes {} }

// A parent has to exist before its child does, so there can be no cycles.
pub fn Classes.add(edit self, name: Str, parents: [Class], is_mixin: Bool) -> Class
    fails DefinitionError {
  claim if succeeds { @name(result) == name and @is_mixin(result) == is_mixin }
  claim if succeeds { @order(result)[0] == result and not parents.has(result) }
  claim if succeeds { (old self).allows(@order(result), parents) }
  claim if succeeds {
    every class in @order(result)[1..] {
      any parent in parents { (old self).order(parent).has(class) }
    }
  }

  // A class with a new name is only refused if no order could satisfy it.
  claim if fails and not (old @entries).has(name) {
    every order: List<Class> { not (old self).allows(order, parents) }
  }

  claim if fails { identical(self, old self) }
  claim @extends(old self)
  claim if succeeds { result == (old self).next() }
  claim if succeeds {
    @parents(result) == parents and not (old self).includes(result) and every class: Class {
      @includes(class) == (class == result or (old self).includes(class))
    }
  }

  ancestors = @ancestors_for(name, parents)
  class = @next()
  add_child(edit @child_lists, class, parents)
  spec tail = ancestors
  order = [class].list() + ancestors
  prove has_no_repeats(order) and order[1..] == tail
  proof c3.keeping_is_transitive(order, tail, parents)

  @entries[name] = Entry { name: Frozen.of(copy name), is_mixin, parents, order }
  class
}

// The class that will be added next.
pub fn Classes.next(self) -> Class { Class { number: u32(@entries.size) } }

fn add_child(edit child_lists: List<List<Class>>, class: Class, parents: [Class]) {
  claim child_lists.size == old child_lists.size + 1
  claim every parent in parents { child_lists[parent.number].has(class) }
  claim every number, children in old child_lists {
    every child in children { child_lists[number].has(child) }
  }

  for parent in parents { child_lists[parent.number].push(class) }

  child_lists.push([])
}

// The ancestors that a new class would have in the base product. It fails as `add` would.
pub fn Classes.ancestors_for(self, name: Str, parents: [Class]) -> List<Class>
    fails DefinitionError {
  claim if succeeds {
    not @entries.has(name) and every parent in parents { @includes(parent) }
  }

  claim if succeeds { has_no_repeats(result) and @allows(result, parents) }
  claim if succeeds {
    every class in result {
      any parent in parents { @order(parent).has(class) }
    }
  }

  claim if fails and not @entries.has(name) {
    every order: List<Class> { not @allows(order, parents) }
  }

  if @entries.has(name) { fail :name_taken(name) }
  if first_repeat(parents) is some(parent) { fail :repeated_parent(name, @name(parent)) }

  var lists = parents.map(parent => copy @order(parent))
  lists.push(copy parents)
  c3.merge(lists) catch contradiction {
    fail :contradictory_order(name, contradiction.items.map(class => copy @name(class)))
  }
}

// The order keeps the parents as they were declared, and keeps each parent's own order.
pub spec fn Classes.allows(self, order: [Class], parents: [Class]) -> Bool {
  keeps(order, parents) and every parent in parents {
    parent.number >= @entries.size or keeps(order, @entries.value_at(parent.number).order)
  }
}

fn first_repeat(parents: [Class]) -> Class? {
  claim if result is not none { not has_no_repeats(parents) }

  var seen = Set<Class>()
  for parent in parents {
    if not seen.add(parent) { return parent }
  }

  none
}

pub fn Classes.find(self, name: Str) -> Class? {
  Class { number: u32(try @entries.position(name)) }
}

pub fn Classes.name(self, class: Class) -> Str { @entries.key_at(class.number) }

pub inline fn Classes.handle(self, class: Class) -> ClassHandle {
  claim @has(result) and result.number == class.number

  ClassHandle { number: class.number, name: @entries.value_at(class.number).name }
}

pub spec fn Classes.includes(self, class: Class) -> Bool { class.number < @entries.size }

// Every class that there was has the parents and the order that it had.
pub spec fn Classes.extends(self, earlier: Classes) -> Bool {
  every class: Class {
    if earlier.includes(class) {
      @includes(class)
        and @order(class) == earlier.order(class)
        and @parents(class) == earlier.parents(class)
    }
  }
}

pub spec fn Classes.has(self, handle: ClassHandle) -> Bool {
  handle.number < @entries.size and @entries.key_at(handle.number) == handle.name.value
}

// It's none if the handle is another runtime's.
pub inline fn Classes.own(self, handle: ClassHandle) -> Class? {
  claim result == if @has(handle) { some(Class { number: handle.number }) } else { none }

  ClassHandle { number, name } = handle
  if number >= @entries.size or @entries.value_at(number).name != name { return none }
  Class { number }
}

// No two runtimes take one handle for classes of different names.
pub proof fn names_agree(ours: Classes, theirs: Classes, handle: ClassHandle) {
  claim if ours.own(handle) is some(our) and theirs.own(handle) is some(their) {
    our == their and ours.name(our) == theirs.name(their)
  }
}

pub fn Classes.is_mixin(self, class: Class) -> Bool { @entries.value_at(class.number).is_mixin }

pub fn Classes.parents(self, class: Class) -> [Class] { @entries.value_at(class.number).parents }

pub fn Classes.children(self, class: Class) -> [Class] { @child_lists[class.number] }

// The class and all of its ancestors in the base product, most specific first.
pub fn Classes.order(self, class: Class) -> [Class] { @entries.value_at(class.number).order }

// They're listed by class number.
pub spec fn Classes.orders(self) -> [List<Class>] {
  @entries.entry_list().map(entry => entry.value.order)
}

// A class's order keeps each ancestor's.
pub proof fn keeps_ancestor(known: Classes, class: Class, ancestor: Class) {
  require known.includes(class), known.order(class).has(ancestor)
  decreases class.number
  claim known.includes(ancestor) and keeps(known.order(class), known.order(ancestor))

  if ancestor == class { return }
  if known.parents(class).first_where(each => known.order(each).has(ancestor)) is some(parent) {
    keeps_ancestor(known, parent, ancestor)
  }
}

// A set of classes that has each one's parents has each one's whole order.
pub proof fn order_stays_inside(known: Classes, class: Class, is_inside: fn(Class) -> Bool) {
  require is_inside(class)
  require every each: Class {
    if is_inside(each) {
      known.includes(each) and every parent in known.parents(each) { is_inside(parent) }
    }
  }

  decreases class.number
  claim every ancestor in known.order(class) { is_inside(ancestor) }

  prove every parent in known.parents(class) {
    every ancestor in known.order(parent) { is_inside(ancestor) }
  } by {
    order_stays_inside(known, parent, is_inside)
  }
}
