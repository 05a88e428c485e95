// The ways in which the runtime refuses a definition or a call.

pub type DefinitionError =
  | name_taken(Text)
  // The new class's name, and that of the parent.
  | repeated_parent(Text, Text)
  // The new class's name, and those of the ancestors that can't be put in order.
  | contradictory_order(Text, List<Text>)
  // The method, as its step prints.
  | method_exists(Text)
  | no_such_argument(u32)
  | no_such_variable(Text)
  // How many the selector takes, and how many were given.
  | wrong_argument_count(u32, Int)
  | next_not_allowed
  // The deepest that a body may be.
  | nested_too_deeply(Int)

DefinitionError is Shown {
  fn text(self) -> Text {
    match self {
      :name_taken(name) => "the name {name} is already taken"
      :repeated_parent(class, parent) => "{class} names {parent} as a parent twice"
      :contradictory_order(class, ancestors) => {
        "{class} has contradictory orders for {ancestors.join(", ")}"
      }
      :method_exists(method) => "{method} is already defined"
      :no_such_argument(number) => "the method has no argument {number}"
      :no_such_variable(name) => "no variable named {name} is in scope"
      :wrong_argument_count(wanted, given) => wrong_count(wanted, given)
      :next_not_allowed => "a before or an after method has no next method"
      :nested_too_deeply(limit) => "the body is more than {limit} expressions deep"
    }
  }
}

pub type Problem =
  | mixin_has_no_objects(Text)
  // The names of the class and of the selector.
  | no_primary_method(Text, Text)

Problem is Shown {
  fn text(self) -> Text {
    match self {
      :mixin_has_no_objects(mixin) => "{mixin} is a mixin, and has no objects of its own"
      :no_primary_method(class, selector) => "{class} has no primary method for {selector}"
    }
  }
}

fn wrong_count(wanted: Int, given: Int) -> Text {
  "the selector takes {wanted.with_noun("argument", "arguments")}, and got {given}"
}
