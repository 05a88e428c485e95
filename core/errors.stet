// The ways in which the runtime refuses a definition or a call.

import ./values { Value }

// What the host passed in, if it came from another runtime.
pub type HandleKind = class | layer | selector

pub type DefinitionError =
  | name_taken(Text)
  // The new class's name, and that of the parent.
  | repeated_parent(Text, Text)
  // The new class's name, and those of the ancestors that can't be put in order.
  | contradictory_order(Text, List<Text>)
  // The names of a class that would have contradictory orders, and of the layer that it's under.
  | contradictory_under(Text, Text)
  // The names of a class that would be its own ancestor, and of the layer that it's under.
  | own_ancestor(Text, Text)
  // The class that was given as a layer's mixin.
  | not_a_mixin(Text)
  // The names of the class, the mixin and the layer.
  | mixin_exists(Text, Text, Text)
  // The names of the class, the mixin and the layer.
  | mixin_not_on(Text, Text, Text)
  // The method, as its step prints.
  | method_exists(Text)
  | no_such_argument(u32)
  | no_such_variable(Text)
  // How many the selector takes, and how many were given.
  | wrong_argument_count(u32, Int)
  // The most that a selector may take.
  | too_many_arguments(u32)
  | next_not_allowed
  // The deepest that a body may be.
  | nested_too_deeply(Int)
  | foreign(HandleKind)

DefinitionError is Shown {
  fn text(self) -> Text {
    match self {
      :name_taken(name) => "the name {name} is already taken"
      :repeated_parent(class, parent) => "{class} names {parent} as a parent twice"
      :contradictory_order(class, ancestors) => {
        "{class} has contradictory orders for {ancestors.join(", ")}"
      }
      :contradictory_under(class, layer) => "{class} would have contradictory orders under {layer}"
      :own_ancestor(class, layer) => "{class} would be its own ancestor under {layer}"
      :not_a_mixin(class) => "{class} is a class, and not a mixin"
      :mixin_exists(class, mixin, layer) => "{layer} already puts {mixin} on {class}"
      :mixin_not_on(class, mixin, layer) => "{layer} doesn't put {mixin} on {class}"
      :method_exists(method) => "{method} is already defined"
      :no_such_argument(number) => "the method has no argument {number}"
      :no_such_variable(name) => "no variable named {name} is in scope"
      :wrong_argument_count(wanted, given) => wrong_count(wanted, given)
      :too_many_arguments(limit) => "a selector can't take more than {limit} arguments"
      :next_not_allowed => "a before or an after method has no next method"
      :nested_too_deeply(limit) => "the body is more than {limit} expressions deep"
      :foreign(kind) => foreign(kind)
    }
  }
}

pub type Problem =
  | mixin_has_no_objects(Text)
  // The class that has no order, and the request's layers that put a mixin on it or on an ancestor,
  // newest first.
  | layers_clash(Text, List<Text>)
  // The names of the class and of the selector.
  | no_primary_method(Text, Text)
  // How many the selector takes, and how many were given.
  | wrong_argument_count(u32, Int)
  | no_next_method
  | not_an_object(Value)
  | not_an_integer(Value)
  | not_a_bool(Value)
  | overflow
  | division_by_zero
  | raised(Value)
  // The runtime's max_depth.
  | too_deep(Size)
  // The runtime's max_registers.
  | too_many_registers(Size)
  // The runtime's max_steps.
  | too_many_steps(Size)
  // The runtime's max_text_bytes.
  | too_much_text(Size)
  | foreign(HandleKind)

Problem is Shown {
  fn text(self) -> Text {
    match self {
      :mixin_has_no_objects(mixin) => "{mixin} is a mixin, and has no objects of its own"
      :layers_clash(class, layers) => "{class} has no order under the layers {layers.join(", ")}"
      :no_primary_method(class, selector) => "{class} has no primary method for {selector}"
      :wrong_argument_count(wanted, given) => wrong_count(wanted, given)
      :no_next_method => "there's no next method"
      :not_an_object(value) => "{value} isn't an object"
      :not_an_integer(value) => "{value} isn't an integer"
      :not_a_bool(value) => "{value} isn't true or false"
      :overflow => "the result doesn't fit in 64 bits"
      :division_by_zero => "division by zero"
      :raised(value) => "{value}"
      :too_deep(limit) => "sends are nested more than max_depth ({limit}) deep"
      :too_many_registers(limit) => "nested sends hold more than max_registers ({limit}) values"
      :too_many_steps(limit) => "the call takes more than max_steps ({limit}) steps"
      :too_much_text(limit) => "the call joins more than max_text_bytes ({limit}) bytes of text"
      :foreign(kind) => foreign(kind)
    }
  }
}

fn wrong_count(wanted: Int, given: Int) -> Text {
  "the selector takes {wanted.with_noun("argument", "arguments")}, and got {given}"
}

fn foreign(kind: HandleKind) -> Text { "the {kind.name} belongs to another runtime" }
