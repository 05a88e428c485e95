// Keeps the methods' bodies as bytes, which take a small part of the memory that their trees do.
// A body is only read when it's compiled.

import leb128
import ./bodies { Expr }
import ./selectors { SelectorHandle }
import ./values { Object, Value }

// A position in `Archive.actions`.
pub type ActionId = u32

// A body that refers to its actions, so that what compiles it needn't know their type.
pub type Tree = Expr<ActionId>

// The bytes refer to the other lists by position.
pub type Archive<Action: Owned> {
  bytes: List<u8> = [],
  objects: List<Object> = [],
  selectors: List<SelectorHandle> = [],
  pub readonly actions: List<Action> = [],
}

pub fn Archive.new() -> Archive<Action> { Archive {} }

// An expression is stored as one of these, followed by its parts.
type Code =
  | nil
  | bool
  | int_constant
  | object
  | int
  | text
  | receiver
  | argument
  | let
  | get
  | set
  | add
  | subtract
  | multiply
  | divide
  | less
  | equal
  | join
  | block
  | when
  | repeat
  | next
  | next_with
  | has_next
  | send
  | host
  | raise

// Returns where the expression starts. It has to have passed a body's checks.
pub fn Archive.add(edit self, take expr: Expr<Action>) -> Size {
  start = @bytes.size
  @put(expr)
  start
}

// allow(may-not-terminate): A body is at most `max_nesting` deep.
fn Archive.put(edit self, take expr: Expr<Action>) {
  match take expr {
    :constant(:nil) => @put_code(:nil)
    :constant(:bool(truth)) => @put_number(:bool, Int(truth))
    :constant(:int(number)) => @put_number(:int_constant, number)
    :constant(:text(text)) => @put_text(:text, text.value)
    :constant(:object(object)) => {
      @put_number(:object, @objects.size)
      @objects.push(object)
    }
    :int(number) => @put_number(:int, number)
    :text(text) => @put_text(:text, text)
    :receiver => @put_code(:receiver)
    :argument(number) => @put_number(:argument, number)
    :let(name, value, scope) => {
      @put_text(:let, name)
      @put(value)
      @put(scope)
    }
    :get(name) => @put_text(:get, name)
    :set(name, value) => {
      @put_text(:set, name)
      @put(value)
    }
    :add(a, b) => @put_pair(:add, a, b)
    :subtract(a, b) => @put_pair(:subtract, a, b)
    :multiply(a, b) => @put_pair(:multiply, a, b)
    :divide(a, b) => @put_pair(:divide, a, b)
    :less(a, b) => @put_pair(:less, a, b)
    :equal(a, b) => @put_pair(:equal, a, b)
    :join(parts) => @put_list(:join, parts)
    :block(parts) => @put_list(:block, parts)
    :when(condition, if_true, if_false) => {
      @put_pair(:when, condition, if_true)
      @put(if_false)
    }
    :repeat(condition, body) => @put_pair(:repeat, condition, body)
    :next => @put_code(:next)
    :next_with(arguments) => @put_list(:next_with, arguments)
    :has_next => @put_code(:has_next)
    :send(target, selector, arguments) => {
      @put_list(:send, arguments)
      leb128.put_signed(edit @bytes, @selectors.size)
      @selectors.push(selector)
      @put(target)
    }
    :host(action, arguments) => {
      @put_list(:host, arguments)
      leb128.put_signed(edit @bytes, @actions.size)
      @actions.push(action)
    }
    :raise(value) => {
      @put_code(:raise)
      @put(value)
    }
  }
}

fn Archive.put_code(edit self, code: Code) { @bytes.push(u8(Int(code))) }

fn Archive.put_number(edit self, code: Code, number: Int) {
  @put_code(code)
  leb128.put_signed(edit @bytes, number)
}

fn Archive.put_text(edit self, code: Code, text: Str) {
  @put_number(code, text.size)
  @bytes.extend(text)
}

fn Archive.put_pair(edit self, code: Code, take a: Expr<Action>, take b: Expr<Action>) {
  @put_code(code)
  @put(a)
  @put(b)
}

fn Archive.put_list(edit self, code: Code, take parts: List<Expr<Action>>) {
  @put_number(code, parts.size)
  for part in take parts { @put(part) }
}

// A constant text comes back as a `:text`.
pub fn Archive.tree(self, start: Size) -> Tree {
  var reader = Reader { bytes: @bytes, objects: @objects, selectors: @selectors, at: start }
  reader.tree()
}

type Reader { bytes: [u8], objects: [Object], selectors: [SelectorHandle], at: Int }

// allow(may-not-terminate): It reads what `Archive.put` wrote.
fn Reader.tree(edit self) -> Tree {
  @at += 1
  match Code.all[@bytes[@at - 1]] {
    :nil => :constant(:nil)
    :bool => :constant(:bool(@number() != 0))
    :int_constant => :constant(:int(@number()))
    :object => {
      position = @number()
      :constant(:object(@objects[position]))
    }
    :int => :int(@number())
    :text => :text(@text())
    :receiver => :receiver
    :argument => :argument(u32(@number()))
    :let => :let(@text(), @tree(), @tree())
    :get => :get(@text())
    :set => :set(@text(), @tree())
    :add => :add(@tree(), @tree())
    :subtract => :subtract(@tree(), @tree())
    :multiply => :multiply(@tree(), @tree())
    :divide => :divide(@tree(), @tree())
    :less => :less(@tree(), @tree())
    :equal => :equal(@tree(), @tree())
    :join => :join(@list())
    :block => :block(@list())
    :when => :when(@tree(), @tree(), @tree())
    :repeat => :repeat(@tree(), @tree())
    :next => :next
    :next_with => :next_with(@list())
    :has_next => :has_next
    :send => {
      (arguments, position, target) = (@list(), @number(), @tree())
      :send(target, @selectors[position], arguments)
    }
    :host => {
      arguments = @list()
      :host(ActionId(@number()), arguments)
    }
    :raise => :raise(@tree())
  }
}

fn Reader.number(edit self) -> Int {
  leb128.read_signed(@bytes, edit @at) else panic("a number was stored here")
}

fn Reader.text(edit self) -> Text {
  size = @number()
  @at += size
  @bytes[@at - size..@at].utf8() else panic("a text was stored here")
}

fn Reader.list(edit self) -> List<Tree> { List.filled_by(@number(), _ => @tree()) }
