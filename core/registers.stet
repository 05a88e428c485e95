// The registers of all the calls that are under way.
//
// They aren't a list of Values, because storing a Value has to drop the old one in case it's text,
// which takes longer than most instructions do. A slot is just two words, and text is kept apart.

import ./classes { Class, ClassHandle, Classes }
import ./errors { Problem }
import ./limits { Budget }
import ./names
import ./values { Object, Value }

const int_tag = 0
const nil_tag = 1
const bool_tag = 2

// An object's tag is this plus its class's number, and its word is its id. Its class is checked by
// name when it enters a register, so a send needs only the tag.
const object_tag = 3

// The tags from here on have a text as well. For another runtime's object, that's its class's name.
const text_tag = object_tag + (1 << 32)
const foreign_object_tag = text_tag + 1

pub type Slot { tag: u64, pub readonly word: Int }

pub inline fn Slot.of_int(number: Int) -> Slot { Slot { tag: int_tag, word: number } }

pub inline fn Slot.are_ints(a: Slot, b: Slot) -> Bool { a.tag | b.tag == int_tag }

inline fn Slot.of_object(class: Class, id: Int) -> Slot {
  Slot { tag: object_tag + u64(class.number), word: id }
}

// It has to hold one of this runtime's objects.
pub inline fn Slot.object(self, known: Classes) -> Object {
  Object { class: known.names.handle(names.numbered(u32(@tag - object_tag))), id: @word }
}

// Puts a value in the slot of register `at`.
pub inline fn Slot.set(
  edit self,
  value: Value,
  known: Classes,
  edit texts: List<Frozen<Text>?>,
  at: Int,
) {
  // An object only gets the tag that a send accepts if its class is this runtime's, by name too.
  claim (object_tag <= @tag < text_tag)
    == (value is :object(object) and known.names.has(object.class))
  claim if value is :object(object) and known.names.has(object.class) {
    @tag == object_tag + Int(object.class.number)
  }

  self = match value {
    :int(number) => Slot.of_int(number)
    :nil => Slot { tag: nil_tag, word: 0 }
    :bool(truth) => Slot { tag: bool_tag, word: Int(truth) }
    :text(text) => {
      store_text(edit texts, at, text)
      Slot { tag: text_tag, word: 0 }
    }
    :object(object) if known.names.own(object.class) is some(class) =>
      Slot.of_object(class, object.id)
    :object(object) => {
      store_text(edit texts, at, names.name_in(object.class))
      Slot { tag: foreign_object_tag + u64(object.class.number), word: object.id }
    }
  }
}

// The register that has the wrong kind of value. It takes the classes to turn that into a Problem.
pub type WrongKind = not_an_integer(Int) | not_a_bool(Int)

// An item of `texts` means something only if its slot says so. That list only reaches as far as the
// highest register that has held a text, so it's quick to empty.
pub data Registers { slots: List<Slot> = [], texts: List<Frozen<Text>?> = [] }

pub fn Registers.new() -> Registers { Registers {} }

pub inline fn Registers.make_room(edit self, size: Int) {
  if @slots.size < size { @slots.grow_to(size, Slot { tag: nil_tag, word: 0 }) }
}

fn store_text(edit texts: List<Frozen<Text>?>, at: Int, take text: Frozen<Text>?) {
  texts.grow_to(at + 1, none)
  texts[at] = text
}

pub inline fn Registers.get(self, at: Int, known: Classes) -> Value {
  Slot { tag, word } = @slots[at]
  match tag {
    registers.int_tag => :int(word)
    registers.nil_tag => :nil
    registers.bool_tag => :bool(word != 0)
    ..registers.text_tag => :object(@slots[at].object(known))
    registers.text_tag => :text(@text(at))
    else => {
      class: ClassHandle = names.from_parts(u32(tag - foreign_object_tag), @text(at))
      :object(Object { class, id: word })
    }
  }
}

inline fn Registers.text(self, at: Int) -> read Frozen<Text> {
  @texts[at] else panic("a text is stored along with its tag")
}

pub inline fn Registers.int(self, at: Int) -> Int fails WrongKind {
  if @slots[at].tag == int_tag { @slots[at].word } else { fail :not_an_integer(at) }
}

pub inline fn Registers.bool(self, at: Int) -> Bool fails WrongKind {
  if @slots[at].tag == bool_tag { @slots[at].word != 0 } else { fail :not_a_bool(at) }
}

pub fn Registers.problem(self, wrong: WrongKind, known: Classes) -> Problem {
  match wrong {
    :not_an_integer(at) => :not_an_integer(@get(at, known))
    :not_a_bool(at) => :not_a_bool(@get(at, known))
  }
}

// The class of the object that a method sends to.
pub inline fn Registers.class(self, at: Int, known: Classes) -> Class fails Problem {
  tag = @slots[at].tag
  if object_tag <= tag < text_tag { return names.numbered(u32(tag - object_tag)) }
  if tag >= foreign_object_tag { fail :foreign(:class) }
  fail :not_an_object(@get(at, known))
}

pub inline fn Registers.are_equal(self, a: Int, b: Int) -> Bool {
  @slots[a] == @slots[b] and (@slots[a].tag < text_tag or @texts[a] == @texts[b])
}

// Prints a row of registers into one text, which is paid for before it takes any memory.
pub fn Registers.joined(self, first: Int, count: Int, known: Classes, edit budget: Budget) -> Value
    fails Problem {
  claim if succeeds {
    result is :text(text) and budget.text_bytes == old budget.text_bytes + text.value.size
  }

  paid_before = budget.text_bytes
  for at in first..first + count { budget.take_text(@printed_size(at, known)) }

  var text = ""
  text.reserve(budget.text_bytes - paid_before)
  for at in first..first + count {
    invariant text.size == @row_size(first, at)

    if @slots[at].tag == int_tag {
      text.add_int(@slots[at].word)
    } else if @slots[at].tag == text_tag and @texts[at] is some(part) {
      text.add(part.value)
    } else {
      text.add("{@get(at, known)}")
    }
  }

  Value.of_text(text)
}

spec fn Registers.row_size(self, first: Int, end: Int) -> Int {
  decreases max(end - first, 0)

  if end <= first { return 0 }
  @row_size(first, end - 1) + @size_at(end - 1)
}

spec fn Registers.size_at(self, at: Int) -> Int {
  Slot { tag, word } = @slots.get(at) else return 0
  match tag {
    registers.int_tag => signed_decimal(word).size
    registers.nil_tag => 3
    registers.bool_tag => if word != 0 { 4 } else { 5 }
    registers.text_tag => if @texts.get(at) is some(some(text)) { text.value.size } else { 0 }
    else => 1 + signed_decimal(word).size
  }
}

fn Registers.printed_size(self, at: Int, known: Classes) -> Size {
  match @get(at, known) {
    :int(number) => decimal_size(number)
    :text(text) => text.value.size
    other => "{other}".size
  }
}

fn decimal_size(number: Int) -> Size {
  claim result == signed_decimal(number).size

  var size = 1 + Int(number < 0), rest = number / 10
  while rest != 0 {
    invariant signed_decimal(number).size
      == size + if rest == 0 { 0 } else { decimal(rest.abs()).size }

    (size, rest) = (size + 1, rest / 10)
  }

  size
}

pub inline fn Registers.set(edit self, at: Int, value: Value, known: Classes) {
  claim @get(at, known) == value

  @slots[at].set(value, known, edit @texts, at)
}

pub inline fn Registers.set_int(edit self, at: Int, number: Int) { @store(at, int_tag, number) }

pub inline fn Registers.set_bool(edit self, at: Int, truth: Bool) {
  @store(at, bool_tag, Int(truth))
}

pub inline fn Registers.set_object(edit self, at: Int, class: Class, id: Int) {
  @slots[at] = Slot.of_object(class, id)
}

pub inline fn Registers.move(edit self, into: Int, from: Int) {
  tag = @slots[from].tag
  @store(into, tag, @slots[from].word)
  if tag >= text_tag { store_text(edit @texts, into, @texts[from]) }
}

inline fn Registers.store(edit self, at: Int, tag: u64, word: Int) {
  edit slot = @slots[at]
  slot.tag = tag
  slot.word = word
}
