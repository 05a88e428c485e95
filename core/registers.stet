// The registers of all the calls that are under way.
//
// They aren't a list of Values, because storing a Value has to drop the old one in case it's text,
// which takes longer than most instructions do. A slot is just two words, and text is kept apart.

import ./classes
import ./errors { Problem }
import ./limits { Budget }
import ./values { Object, Value }

const int_tag = 0
const nil_tag = 1
const bool_tag = 2
const text_tag = 3

// An object's tag is this plus its class's handle, and its word is its id.
const object_tag = 4

pub type Slot { tag: u64, pub readonly word: Int }

// A text has to be stored as well.
pub inline fn Slot.of(value: Value) -> Slot {
  match value {
    :int(number) => Slot.of_int(number)
    :nil => Slot { tag: nil_tag, word: 0 }
    :bool(truth) => Slot { tag: bool_tag, word: Int(truth) }
    :object(object) => Slot { tag: object_tag + classes.to_word(object.class), word: object.id }
    :text(_) => Slot { tag: text_tag, word: 0 }
  }
}

pub inline fn Slot.of_int(number: Int) -> Slot { Slot { tag: int_tag, word: number } }

pub inline fn Slot.are_ints(a: Slot, b: Slot) -> Bool { a.tag | b.tag == int_tag }

pub inline fn Slot.object(self) -> Object {
  Object { class: classes.from_word(@tag - object_tag), id: @word }
}

// An item of `texts` means something only if its slot says so. That list only reaches as far as the
// highest register that has held a text, so it's quick to empty.
pub data Registers { slots: List<Slot> = [], texts: List<Frozen<Text>?> = [] }

pub fn Registers.new() -> Registers { Registers {} }

pub inline fn Registers.make_room(edit self, size: Int) {
  if @slots.size < size { @slots.grow_to(size, Slot { tag: nil_tag, word: 0 }) }
}

pub fn store_text(edit texts: List<Frozen<Text>?>, at: Int, take text: Frozen<Text>?) {
  texts.grow_to(at + 1, none)
  texts[at] = text
}

pub inline fn Registers.get(self, at: Int) -> Value {
  word = @slots[at].word
  match @slots[at].tag {
    registers.int_tag => :int(word)
    registers.nil_tag => :nil
    registers.bool_tag => :bool(word != 0)
    registers.text_tag => :text(@texts[at] else panic("a text is stored along with its tag"))
    else => :object(@slots[at].object())
  }
}

pub inline fn Registers.int(self, at: Int) -> Int fails Problem {
  if @slots[at].tag == int_tag { @slots[at].word } else { fail :not_an_integer(@get(at)) }
}

pub inline fn Registers.bool(self, at: Int) -> Bool fails Problem {
  if @slots[at].tag == bool_tag { @slots[at].word != 0 } else { fail :not_a_bool(@get(at)) }
}

pub inline fn Registers.class(self, at: Int) -> classes.ClassHandle fails Problem {
  if @slots[at].tag < object_tag { fail :not_an_object(@get(at)) }
  classes.from_word(@slots[at].tag - object_tag)
}

pub inline fn Registers.are_equal(self, a: Int, b: Int) -> Bool {
  if @slots[a].tag != @slots[b].tag { return false }
  if @slots[a].tag == text_tag { @texts[a] == @texts[b] } else { @slots[a].word == @slots[b].word }
}

// Prints a row of registers into one text, which is paid for before it takes any memory.
pub fn Registers.joined(self, first: Int, count: Int, edit budget: Budget) -> Value fails Problem {
  paid_before = budget.text_bytes
  for at in first..first + count { budget.take_text(@printed_size(at)) }

  var text = ""
  text.reserve(budget.text_bytes - paid_before)
  for at in first..first + count {
    if @slots[at].tag == int_tag {
      text.add_int(@slots[at].word)
    } else if @slots[at].tag == text_tag and @texts[at] is some(part) {
      text.add(part.value)
    } else {
      text.add("{@get(at)}")
    }
  }

  Value.of_text(text)
}

fn Registers.printed_size(self, at: Int) -> Size {
  match @get(at) {
    :int(number) => decimal_size(number)
    :text(text) => text.value.size
    other => "{other}".size
  }
}

fn decimal_size(number: Int) -> Size {
  var size = 1 + Int(number < 0), rest = number / 10
  while rest != 0 { (size, rest) = (size + 1, rest / 10) }
  size
}

pub inline fn Registers.set(edit self, at: Int, value: Value) {
  @slots[at] = Slot.of(value)
  if value is :text(text) { store_text(edit @texts, at, text) }
}

pub inline fn Registers.set_int(edit self, at: Int, number: Int) { @store(at, int_tag, number) }

pub inline fn Registers.set_bool(edit self, at: Int, truth: Bool) {
  @store(at, bool_tag, Int(truth))
}

pub inline fn Registers.set_object(edit self, at: Int, object: Object) {
  @store(at, object_tag + classes.to_word(object.class), object.id)
}

pub inline fn Registers.move(edit self, into: Int, from: Int) {
  tag = @slots[from].tag
  @store(into, tag, @slots[from].word)
  if tag == text_tag { store_text(edit @texts, into, @texts[from]) }
}

inline fn Registers.store(edit self, at: Int, tag: u64, word: Int) {
  edit slot = @slots[at]
  slot.tag = tag
  slot.word = word
}
