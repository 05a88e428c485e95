// The values that methods work on.

import ./classes { ClassHandle }

// An object's state belongs to the host, which finds it by the id.
pub data Object { class: ClassHandle, id: Int }

// Text is shared, so that passing it along a chain doesn't copy it.
pub type Value = nil | bool(Bool) | int(Int) | text(Frozen<Text>) | object(Object)

pub fn Value.of_text(take text: Text) -> Value { :text(Frozen.of(text)) }

Value is Shown {
  fn text(self) -> Text {
    match self {
      :nil => "nil"
      :bool(truth) => "{truth}"
      :int(number) => "{number}"
      :text(text) => text.value
      :object(object) => "#{object.id}"
    }
  }
}
