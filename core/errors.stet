// The ways in which the runtime refuses a definition.

pub type DefinitionError =
  | name_taken(Text)
  // The new class's name, and that of the parent.
  | repeated_parent(Text, Text)
  // The new class's name, and those of the ancestors that can't be put in order.
  | contradictory_order(Text, List<Text>)
  // The method, as its step prints.
  | method_exists(Text)

DefinitionError is Shown {
  fn text(self) -> Text {
    match self {
      :name_taken(name) => "the name {name} is already taken"
      :repeated_parent(class, parent) => "{class} names {parent} as a parent twice"
      :contradictory_order(class, ancestors) => {
        "{class} has contradictory orders for {ancestors.join(", ")}"
      }
      :method_exists(method) => "{method} is already defined"
    }
  }
}
