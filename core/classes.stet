// Classes and mixins, and the order in which each one inherits.

import ./c3 { has_no_repeats, keeps }
import ./errors { DefinitionError }
import ./names { Handle, Names, Own }

// A mixin is a class that has no objects of its own.
pub data ClassKind {}
pub type Class = Own<ClassKind>
pub type ClassHandle = Handle<ClassKind>

type Entry { is_mixin: Bool, parents: List<Class>, order: List<Class> }

// Both lists are by class number.
pub type Classes {
  pub readonly names: Names<ClassKind> = Names.new(),
  entries: List<Entry> = [],
  child_lists: List<List<Class>> = [],
}
  claim @entries.size == @names.count()
  // A class comes first in its own order, and its ancestors are older than it is.
  claim every number in 0..@entries.size { is_order_of(number, @entries[number].order) }
  // Its order keeps its parents' orders and has nothing else.
  claim every number in 0..@entries.size { follows_parents(@entries, number) }
  // It's among each parent's children.
  claim @child_lists.size == @entries.size
  claim every number in 0..@entries.size {
    every parent in @entries[number].parents {
      @child_lists.get(parent.number) is some(children)
        and any child in children { child.number == number }
    }
  }

spec fn is_order_of(number: Int, order: [Class]) -> Bool {
  order.size > 0
    and order[0].number == number
    and has_no_repeats(order)
    and every class in order { class.number <= number }
}

spec fn follows_parents(entries: [Entry], number: Int) -> Bool {
  require 0 <= number < entries.size

  Entry { parents, order, .. } = entries[number]
  keeps(order, parents)
    and (every parent in parents {
      parent.number < number and keeps(order, entries[parent.number].order)
    })
    and every class in order {
      class.number == number or any parent in parents { entries[parent.number].order.has(class) }
    }
}

pub fn Classes.new() -> Classes { Classes {} }

// A parent has to exist before its child does, so there can be no cycles.
pub fn Classes.add(edit self, name: Str, parents: [Class], is_mixin: Bool) -> Class
    fails DefinitionError {
  claim if succeeds { @names.of(result) == name and @is_mixin(result) == is_mixin }
  claim if succeeds { @order(result)[0] == result and not parents.has(result) }
  claim if succeeds { (old self).allows(@order(result), parents) }
  claim if succeeds {
    every class in @order(result)[1..] {
      any parent in parents { (old self).order(parent).has(class) }
    }
  }

  // A class with a new name is only refused if no order could satisfy it.
  claim if fails and not (old @names).is_taken(name) {
    every order: List<Class> { not (old self).allows(order, parents) }
  }

  claim if fails { identical(self, old self) }
  claim @extends(old self)
  claim if succeeds { result == (old @names).next() }
  claim if succeeds {
    @parents(result) == parents and not (old self).includes(result) and every class: Class {
      @includes(class) == (class == result or (old self).includes(class))
    }
  }

  ancestors = @ancestors_for(name, parents)
  class = @names.add(name)
  add_child(edit @child_lists, class, parents)
  spec tail = ancestors
  order = [class].list() + ancestors
  prove has_no_repeats(order) and order[1..] == tail
  proof c3.keeping_is_transitive(order, tail, parents)

  @entries.push(Entry { is_mixin, parents, order })
  class
}

fn add_child(edit child_lists: List<List<Class>>, class: Class, parents: [Class]) {
  claim child_lists.size == old child_lists.size + 1
  claim every parent in parents { child_lists[parent.number].has(class) }
  claim every number, children in old child_lists {
    every child in children { child_lists[number].has(child) }
  }

  for parent in parents { child_lists[parent.number].push(class) }

  child_lists.push([])
}

// The ancestors that a new class would have in the base product. It fails as `add` would.
pub fn Classes.ancestors_for(self, name: Str, parents: [Class]) -> List<Class>
    fails DefinitionError {
  claim if succeeds {
    not @names.is_taken(name) and every parent in parents { @includes(parent) }
  }

  claim if succeeds { has_no_repeats(result) and @allows(result, parents) }
  claim if succeeds {
    every class in result {
      any parent in parents { @order(parent).has(class) }
    }
  }

  claim if fails and not @names.is_taken(name) {
    every order: List<Class> { not @allows(order, parents) }
  }

  if @names.is_taken(name) { fail :name_taken(name) }
  if first_repeat(parents) is some(parent) { fail :repeated_parent(name, @names.of(parent)) }

  var lists = parents.map(parent => copy @order(parent))
  lists.push(copy parents)
  c3.merge(lists) catch contradiction {
    fail :contradictory_order(name, contradiction.items.map(class => copy @names.of(class)))
  }
}

// The order keeps the parents as they were declared, and keeps each parent's own order.
pub spec fn Classes.allows(self, order: [Class], parents: [Class]) -> Bool {
  keeps(order, parents) and every parent in parents {
    parent.number >= @entries.size or keeps(order, @entries[parent.number].order)
  }
}

fn first_repeat(parents: [Class]) -> Class? {
  claim if result is not none { not has_no_repeats(parents) }

  var seen = Set<Class>()
  for parent in parents {
    if not seen.add(parent) { return parent }
  }

  none
}

pub spec fn Classes.includes(self, class: Class) -> Bool { class.number < @entries.size }

// Every class that there was has the parents and the order that it had.
pub spec fn Classes.extends(self, earlier: Classes) -> Bool {
  every class: Class {
    if earlier.includes(class) {
      @includes(class)
        and @order(class) == earlier.order(class)
        and @parents(class) == earlier.parents(class)
    }
  }
}

pub fn Classes.is_mixin(self, class: Class) -> Bool { @entries[class.number].is_mixin }

pub fn Classes.parents(self, class: Class) -> [Class] { @entries[class.number].parents }

pub fn Classes.children(self, class: Class) -> [Class] { @child_lists[class.number] }

// The class and all of its ancestors in the base product, most specific first.
pub fn Classes.order(self, class: Class) -> [Class] { @entries[class.number].order }

// They're listed by class number.
pub spec fn Classes.orders(self) -> [List<Class>] { @entries.map(entry => entry.order) }

// A class's order keeps each ancestor's.
pub proof fn keeps_ancestor(known: Classes, class: Class, ancestor: Class) {
  require known.includes(class), known.order(class).has(ancestor)
  decreases class.number
  claim known.includes(ancestor) and keeps(known.order(class), known.order(ancestor))

  if ancestor == class { return }
  if known.parents(class).first_where(each => known.order(each).has(ancestor)) is some(parent) {
    keeps_ancestor(known, parent, ancestor)
  }
}

// A set of classes that has each one's parents has each one's whole order.
pub proof fn order_stays_inside(known: Classes, class: Class, is_inside: fn(Class) -> Bool) {
  require is_inside(class)
  require every each: Class {
    if is_inside(each) {
      known.includes(each) and every parent in known.parents(each) { is_inside(parent) }
    }
  }

  decreases class.number
  claim every ancestor in known.order(class) { is_inside(ancestor) }

  prove every parent in known.parents(class) {
    every ancestor in known.order(parent) { is_inside(ancestor) }
  } by {
    order_stays_inside(known, parent, is_inside)
  }
}
