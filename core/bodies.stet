// The expressions that methods are written in, and the checks that a body passes before it's kept.

import ./classes { Classes }
import ./errors { DefinitionError }
import ./selectors { SelectorHandle, Selectors }
import ./values { Value }

// Operands are evaluated from left to right. An Action is the host's own type for the things that
// a method can ask of it, such as reading an object's field.
pub type Expr<Action: Owned> =
  | constant(Value)
  // These two are short for constants.
  | int(Int)
  | text(Text)
  | receiver
  // The first argument is number 0.
  | argument(u32)
  // Gives a variable its first value, and evaluates an expression that can use it.
  | let(Text, Expr<Action>, Expr<Action>)
  | get(Text)
  // Its own value is nil.
  | set(Text, Expr<Action>)
  // Arithmetic is on integers, and fails if it overflows. Division rounds toward zero.
  | add(Expr<Action>, Expr<Action>)
  | subtract(Expr<Action>, Expr<Action>)
  | multiply(Expr<Action>, Expr<Action>)
  | divide(Expr<Action>, Expr<Action>)
  | less(Expr<Action>, Expr<Action>)
  | equal(Expr<Action>, Expr<Action>)
  // Prints values of any kind into one text.
  | join(List<Expr<Action>>)
  // Its value is that of the last expression, or nil if there's none.
  | block(List<Expr<Action>>)
  // A condition, the value if it's true, and the value if it's false.
  | when(Expr<Action>, Expr<Action>, Expr<Action>)
  // A condition, and what to repeat while it's true. Its own value is nil.
  | repeat(Expr<Action>, Expr<Action>)
  // Calls the next method with the same arguments, or with others.
  | next
  | next_with(List<Expr<Action>>)
  | has_next
  // Makes a new call, on any object, under the same request's layers.
  | send(Expr<Action>, SelectorHandle, List<Expr<Action>>)
  | host(Action, List<Expr<Action>>)
  // Ends the host's whole call with an error that holds this value.
  | raise(Expr<Action>)

// Checking and compiling both recurse, so a body's depth is limited by the native stack.
pub const max_nesting = 1000

// How a body may call the next method each time that it runs.
pub type NextCalls = at_most_once | from_a_loop | from_several_places

// What checking a body finds out about it.
pub data Summary { next_calls: NextCalls, sets_variables: Bool }

// Refuses a body that couldn't be compiled.
// `may_call_next` is false for a before or an after method, which has no next method.
pub fn check<Action: Owned>(
  expr: Expr<Action>,
  arity: u32,
  may_call_next: Bool,
  classes: Classes,
  selectors: Selectors,
) -> Summary fails DefinitionError {
  var checker = Checker { classes, selectors, arity, may_call_next }
  checker.check(expr) catch TooDeep(_) { fail DefinitionError.nested_too_deeply(max_nesting) }
  Summary { next_calls: checker.next_calls(), sets_variables: checker.sets_variables }
}

type Checker {
  classes: read Classes,
  selectors: read Selectors,
  arity: u32,
  may_call_next: Bool,
  variables: List<Text> = [],
  loop_depth: Size = 0,
  next_sites: Int = 0,
  calls_next_in_loop: Bool = false,
  sets_variables: Bool = false,
}

fn Checker.next_calls(self) -> NextCalls {
  if @next_sites > 1 { return :from_several_places }
  if @calls_next_in_loop { :from_a_loop } else { :at_most_once }
}

fn Checker.check<Action: Owned>(edit self, expr: Expr<Action>) {
  max_depth max_nesting

  match expr {
    :constant(:object(object)) => if @classes.names.own(object.class) is none {
      fail DefinitionError.foreign(:class)
    }
    :constant(_) | :int(_) | :text(_) | :receiver => {}
    :argument(number) => if number >= @arity { fail DefinitionError.no_such_argument(number) }
    :let(name, value, scope) => {
      @check(value)
      @variables.push(name)
      @check(scope)
      @variables.pop()
    }
    :get(name) => @check_variable(name)
    :set(name, value) => {
      @check_variable(name)
      @sets_variables = true
      @check(value)
    }
    :add(a, b) | :subtract(a, b) | :multiply(a, b) | :divide(a, b) | :less(a, b) | :equal(a, b) => {
      @check(a)
      @check(b)
    }
    :repeat(condition, body) => {
      @loop_depth += 1
      @check(condition)
      @check(body)
      @loop_depth -= 1
    }
    :join(parts) | :block(parts) | :host(_, parts) => for part in parts { @check(part) }
    :when(condition, if_true, if_false) => {
      @check(condition)
      @check(if_true)
      @check(if_false)
    }
    :next => @add_next_site()
    :next_with(arguments) => {
      @add_next_site()
      check_count(arguments.size, @arity)
      for argument in arguments { @check(argument) }
    }
    :has_next => if not @may_call_next { fail DefinitionError.next_not_allowed }
    :send(target, handle, arguments) => {
      selector = @selectors.names.own(handle) else fail DefinitionError.foreign(:selector)
      check_count(arguments.size, @selectors.arity(selector))
      @check(target)
      for argument in arguments { @check(argument) }
    }
    :raise(value) => @check(value)
  }
}

fn Checker.check_variable(self, name: Text) {
  if not @variables.has(name) { fail DefinitionError.no_such_variable(name) }
}

fn Checker.add_next_site(edit self) {
  if not @may_call_next { fail DefinitionError.next_not_allowed }
  @next_sites += 1
  if @loop_depth > 0 { @calls_next_in_loop = true }
}

fn check_count(given: Int, arity: u32) {
  if given != arity { fail DefinitionError.wrong_argument_count(arity, given) }
}
