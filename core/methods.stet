// Decides which methods apply to a call, and in which order.

import ./classes { Class }
import ./layers { Layer, Request }
import ./selectors { Selector }

pub type Role = around | before | primary | after

// Identifies a method. One with no layer is part of the base product, and is always on.
pub data Method { class: Class, selector: Selector, role: Role, layer: Layer? }

pub type Methods<Body: Owned> {
  bodies: Map<Method, Body> = Map(),
  // Most ancestors have no method for a selector, and this lets a search skip them.
  owners: Set<(Class, Selector)> = Set(),
}

pub fn Methods.new() -> Methods<Body> { Methods {} }

pub fn Methods.has(self, method: Method) -> Bool { @bodies.has(method) }

pub fn Methods.body(self, method: Method) -> read Body { @bodies[method] }

pub fn Methods.add(edit self, method: Method, take body: Body) {
  @bodies[method] = body
  @owners.add((method.class, method.selector))
}

// The methods that apply to an object with this class order, in the order that a call reaches them.
// The time that it takes doesn't depend on how many other clients have layers.
pub fn Methods.chain(self, order: [Class], selector: Selector, request: Request) -> List<Method> {
  owners = order.filter(class => @owners.has((class, selector)))
  @most_specific_first(:around, owners, selector, request)
    + @most_specific_first(:before, owners, selector, request)
    + @most_specific_first(:primary, owners, selector, request)
    + @most_specific_first(:after, owners, selector, request).reversed()
}

fn Methods.most_specific_first(
  self,
  role: Role,
  order: [Class],
  selector: Selector,
  request: Request,
) -> List<Method> {
  var found = List<Method>()
  for class in order {
    for layer in request.layers {
      layered = Method { class, selector, role, layer }
      if @has(layered) { found.push(layered) }
    }

    base = Method { class, selector, role, layer: none }
    if @has(base) { found.push(base) }
  }

  found
}
