// Everything that the developers have defined. A call only reads this.

import ./bodies { Body, Expr }
import ./classes { Class, Classes }
import ./errors { DefinitionError, Problem }
import ./layers { Layers, Request }
import ./methods { Method, Methods, Role, is_in_order }
import ./selectors { Selector, Selectors }

pub data Definitions<Action: Owned> {
  classes: Classes = Classes.new(),
  layers: Layers = Layers.new(),
  selectors: Selectors = Selectors.new(),
  methods: Methods<Body<Action>> = Methods.new(),
}

// A method of a chain, by name. It prints as "before Audited.total in acme".
pub data Step { role: Role, class: Text, selector: Text, layer: Text? }

Step is Shown {
  fn text(self) -> Text {
    method = "{@role.name} {@class}.{@selector}"
    if @layer is some(layer) { "{method} in {layer}" } else { method }
  }
}

pub fn Definitions.add_method(edit self, method: Method, take expr: Expr<Action>)
    fails DefinitionError {
  claim if fails { identical(self, old self) }

  if @methods.has(method) { fail :method_exists("{@step(method)}") }
  arity = @selectors.arity(method.selector)
  may_call_next = method.role is :around | :primary
  @methods.add(method, Body.new(expr, arity, may_call_next, @selectors))
}

pub fn Definitions.chain(self, request: Request, class: Class, selector: Selector) -> List<Method> {
  claim is_in_order(result, @classes.order(class))
  claim every method: Method {
    result.has(method) == @methods.applies(method, @classes.order(class), selector, request)
  }

  @methods.chain(@classes.order(class), selector, request)
}

// The same as `chain`, but it fails if there's nothing for the call to run.
pub fn Definitions.callable_chain(
  self,
  request: Request,
  class: Class,
  selector: Selector,
) -> List<Method> fails Problem {
  if @classes.is_mixin(class) { fail :mixin_has_no_objects(@classes.name(class)) }
  chain = @chain(request, class, selector)
  if not chain.any(method => method.role is :primary) {
    fail :no_primary_method(@classes.name(class), @selectors.name(selector))
  }

  chain
}

pub fn Definitions.step(self, method: Method) -> Step {
  Step {
    role: method.role,
    class: @classes.name(method.class),
    selector: @selectors.name(method.selector),
    layer: method.layer.map(layer => copy @layers.name(layer)),
  }
}
