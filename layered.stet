// A method runtime for one product with different additions for every client.

pub module

import ./core/classes { Classes }
import ./core/errors

pub type Class = classes.Class
pub type DefinitionError = errors.DefinitionError

pub type Runtime { classes: Classes }

pub fn Runtime.new() -> Runtime { Runtime { classes: Classes.new() } }

// Adds a class. Its parents are classes or mixins, most specific first.
pub fn Runtime.add_class(edit self, name: Str, parents: [Class] = []) -> Class
    fails DefinitionError {
  @classes.add(name, parents, is_mixin: false)
}

// Adds a mixin, which is inherited as a class is, but has no objects of its own.
pub fn Runtime.add_mixin(edit self, name: Str, parents: [Class] = []) -> Class
    fails DefinitionError {
  @classes.add(name, parents, is_mixin: true)
}

// Finds a class or a mixin.
pub fn Runtime.find_class(self, name: Str) -> Class? { @classes.find(name) }

// Names the class and all of its ancestors, most specific first.
pub fn Runtime.linearization(self, class: Class) -> List<Text> {
  @classes.order(class).map(ancestor => copy @classes.name(ancestor))
}
