// A slow and obvious runtime to compare the real one with. It caches nothing, walks the expressions
// as they were written, and shares only their types with the package.

import layered { Class, Expr, Object, Problem, Role, Selector, Value }

// A layer is its number in the order of definition, and the base product is -1.
pub data Method {
  class: Class,
  selector: Selector,
  role: Role,
  layer: Int,
  name: Text,
  body: Expr<Text>,
}

pub data ClassInfo { name: Text, is_mixin: Bool, parents: List<Class> }
pub data Put { class: Class, mixin: Class, layer: Int }

pub data Model {
  classes: Map<Class, ClassInfo> = Map(),
  selectors: Map<Selector, Text> = Map(),
  methods: List<Method> = [],
  puts: List<Put> = [],
  max_registers: Size,
  max_steps: Size,
  max_text_bytes: Size,
}

// The oldest layer's come first.
fn Model.puts_on(self, layers: [Int], class: Class) -> List<Put> {
  @puts.filter(put => put.class == class and layers.has(put.layer)).sorted_by(put => put.layer)
}

// All of the class's ancestors under these layers, in no order. It may be one of them.
pub fn Model.above(self, layers: [Int], class: Class) -> Set<Class> {
  var found = Set<Class>(), waiting: List<Class> = [class]
  while waiting.pop() is some(lower) {
    for higher in @classes[lower].parents + @puts_on(layers, lower).map(put => put.mixin) {
      if found.add(higher) { waiting.push(higher) }
    }
  }

  found
}

pub fn Model.order(self, layers: [Int], class: Class) -> List<Class>? {
  if @above(layers, class).has(class) { return none }
  var parents = copy @classes[class].parents
  for Put { mixin, .. } in @puts_on(layers, class) {
    is_skipped = parents.any(parent => parent == mixin or @above(layers, parent).has(mixin))
    if not is_skipped { parents.insert(0, mixin) }
  }

  [class].list() + try @ancestors(layers, parents)
}

pub fn Model.clash(self, layers: [Int], class: Class) -> Problem {
  above = @above(layers, class)
  near = @puts.filter(put => layers.has(put.layer) and (put.class == class or above.has(put.class)))
  newest_first = Set.of(near.map(put => put.layer)).keys().sorted().reversed()
  :layers_clash(@classes[class].name, newest_first.map(layer => "L{layer}"))
}

// The ancestors that these parents give a class, or none if their orders contradict each other.
pub fn Model.ancestors(self, layers: [Int], parents: [Class]) -> List<Class>? {
  var lists = List<List<Class>>(), order = List<Class>()
  for parent in parents { lists.push(try @order(layers, parent)) }

  lists.push(copy parents)
  loop {
    heads = lists.filter_map(list => list.first())
    if heads.is_empty() { return order }
    class = try heads.first_where(head => lists.all(list => (list.find(head) else 0) == 0))
    order.push(class)
    for edit list in lists { list.retain(other => other != class) }
  }
}

// Most specific first.
pub fn Model.applicable(
  self,
  layers: [Int],
  order: [Class],
  selector: Selector,
  role: Role,
) -> List<Method> {
  @methods
    .filter(
      method => method.selector == selector and method.role == role and order.has(method.class)
    )
    .filter(method => method.layer == -1 or layers.has(method.layer))
    .sorted_by(method => (order.find(method.class) else 0, -method.layer))
}

// The host of both runtimes. It fails once its patience runs out, which also bounds a test's time.
pub data Host { patience: Int, fields: List<Value>, log: List<Text> = [] }
pub data HostFailed {}

pub fn Host.perform(edit self, action: Str, values: [Value]) -> Value {
  if @log.size == @patience { fail HostFailed {} }
  @log.push("{action} {values}")
  if action == "field" { @fields[@log.size % @fields.size] } else { :int(@log.size) }
}

// One call by the host.
pub data Run {
  model: read Model,
  layers: List<Int>,
  host: Host,
  // After a failure, this is the method that it happened in.
  running: Text? = none,
  // Each call that had something to run, and the names of its methods.
  calls: List<(Class, Selector, List<Text>)> = [],
  steps: Int = 0,
  text_bytes: Int = 0,
  // How many values the running methods hold, and the most that they've held at a send.
  held: Int = 0,
  most_held: Int = 0,
}

type Call {
  receiver: Object,
  arounds: List<Method>,
  befores: List<Method>,
  primaries: List<Method>,
  afters: List<Method>,
}

// `depth` counts the around and primary methods that are outside this one.
type Scope {
  depth: Int,
  arguments: List<Value>,
  variables: List<(Text, Value)> = [],
  // What's held whenever the next method runs, if this one calls it from several places.
  held_for_next: Int? = none,
  has_called_next: Bool = false,
}

pub fn Run.send(edit self, receiver: Object, selector: Selector, arguments: [Value]) -> Value {
  class = @model.classes.get(receiver.class) else fail Problem.foreign(:class)
  if class.is_mixin { fail Problem.mixin_has_no_objects(class.name) }
  order = @model.order(@layers, receiver.class) else fail @model.clash(@layers, receiver.class)
  call = Call {
    receiver,
    arounds: @model.applicable(@layers, order, selector, :around),
    befores: @model.applicable(@layers, order, selector, :before),
    primaries: @model.applicable(@layers, order, selector, :primary),
    afters: @model.applicable(@layers, order, selector, :after),
  }

  if call.primaries.is_empty() {
    fail Problem.no_primary_method(class.name, @model.selectors[selector])
  }

  methods = call.arounds + call.befores + call.primaries + call.afters
  @calls.push((receiver.class, selector, methods.map(method => method.name)))
  @held += 2 + arguments.size
  @enter(call, 0, arguments)
}

fn Run.enter(edit self, call: Call, depth: Int, arguments: [Value]) -> Value {
  var scope = Scope { depth, arguments }
  if depth < call.arounds.size { return @run(call.arounds[depth], call, edit scope) }
  primary = call.primaries.get(depth - call.arounds.size) else fail Problem.no_next_method
  if depth > call.arounds.size { return @run(primary, call, edit scope) }

  for method in call.befores { _ = @run(method, call, edit scope) }
  result = @run(primary, call, edit scope)
  @held += 1
  for method in reverse call.afters { _ = @run(method, call, edit scope) }
  result
}

fn Run.run(edit self, method: Method, call: Call, edit scope: Scope) -> Value {
  caller = replace(edit @running, method.name)
  held_before = @held
  sites = next_sites(method.body, call.has_next(scope.depth))
  if sites.size > 1 and call.has_next(scope.depth) {
    @held += 2 + scope.arguments.size
    scope.held_for_next = @held + (sites.filter_map(site => site.held).max() else 0)
  } else if sites.any(site => site.is_in_loop) and call.has_next(scope.depth) {
    @held += 1
  }

  result = @value(method.body, call, edit scope)
  (@running, @held) = (caller, held_before)
  result
}

fn Call.has_next(self, depth: Int) -> Bool { depth + 1 < @arounds.size + @primaries.size }

// A place that calls the next method, and what's held there unless `:has_next` rules it out.
type Site { held: Int?, is_in_loop: Bool = false }

fn next_sites(expr: Expr<Text>, has_next: Bool) -> List<Site> {
  var sites = List<Site>()
  if expr is :next { sites.push(Site { held: 0 }) }
  if expr is :next_with(arguments) { sites.push(Site { held: arguments.size }) }
  for at, (waiting, part) in parts_of(expr) {
    is_ruled_out = expr is :when(:has_next, _, _) and at == 1 + Int(has_next)
    for site in next_sites(part, has_next) {
      sites.push(Site {
        held: if is_ruled_out { none } else { site.held.map(own => waiting + own) },
        is_in_loop: site.is_in_loop or expr is :repeat(_, _),
      })
    }
  }

  sites
}

// Each part, after the number of values that the expression holds while that's worked out.
fn parts_of(expr: Expr<Text>) -> List<(Int, Expr<Text>)> {
  match expr {
    :constant(_) | :int(_) | :text(_) | :receiver | :argument(_) | :get(_) | :next | :has_next => []
    :set(_, a) | :raise(a) => [(0, a)]
    :let(_, a, b) => [(0, a), (1, b)]
    :add(a, b) | :subtract(a, b) | :multiply(a, b) | :divide(a, b) | :less(a, b) | :equal(a, b) => {
      [(0, a), (Int(is_held(a, b)), b)]
    }
    :repeat(a, b) => [(0, a), (0, b)]
    :when(a, b, c) => [(0, a), (0, b), (0, c)]
    :block(parts) => parts.map(part => (0, part))
    :join(parts) | :next_with(parts) | :host(_, parts) =>
      List.filled_by(parts.size, i => (i, parts[i]))
    :send(to, _, parts) => [(1, to)].list() + List.filled_by(parts.size, i => (2 + i, parts[i]))
  }
}

fn is_held(left: Expr<Text>, right: Expr<Text>) -> Bool {
  match left {
    :constant(_) | :int(_) | :text(_) | :receiver | :argument(_) => false
    :get(name) => sets(right, name)
    else => true
  }
}

fn sets(expr: Expr<Text>, name: Str) -> Bool {
  (expr is :set(target, _) and target == name) or parts_of(expr).any(part => sets(part.1, name))
}

// What an expression holds is let go once it has its value.
fn Run.value(edit self, expr: Expr<Text>, call: Call, edit scope: Scope) -> Value {
  held_before = @held
  result = @evaluate(expr, call, edit scope)
  @held = held_before
  result
}

fn Run.evaluate(edit self, expr: Expr<Text>, call: Call, edit scope: Scope) -> Value {
  match expr {
    :constant(value) => value
    :int(number) => :int(number)
    :text(text) => Value.of_text(text)
    :receiver => :object(call.receiver)
    :argument(number) => scope.arguments[number]
    :let(name, first, inner) => {
      value = @value(first, call, edit scope)
      scope.variables.push((name, value))
      @held += 1
      result = @value(inner, call, edit scope)
      scope.variables.pop()
      result
    }
    :get(name) => scope.variables[scope.position(name)].1
    :set(name, new) => {
      value = @value(new, call, edit scope)
      scope.variables[scope.position(name)].1 = value
      :nil
    }
    :add(a, b) | :subtract(a, b) | :multiply(a, b) | :divide(a, b) | :less(a, b) | :equal(a, b) => {
      left = @value(a, call, edit scope)
      @held += Int(is_held(a, b))
      operate(expr, left, @value(b, call, edit scope))
    }
    :join(parts) => {
      text = @values(parts, call, edit scope).map(value => "{value}").join("")
      @text_bytes += text.size
      if @text_bytes > @model.max_text_bytes { fail Problem.too_much_text(@model.max_text_bytes) }
      Value.of_text(text)
    }
    :block(parts) => {
      var last = Value.nil
      for part in parts { last = @value(part, call, edit scope) }
      last
    }
    :when(condition, yes, no) => {
      @value(if truth(@value(condition, call, edit scope)) { yes } else { no }, call, edit scope)
    }
    :repeat(condition, body) => {
      while truth(@value(condition, call, edit scope)) {
        @step()
        _ = @value(body, call, edit scope)
      }

      :nil
    }
    :next => @call_next(call, edit scope, scope.arguments)
    :next_with(arguments) => {
      given = @values(arguments, call, edit scope)
      @call_next(call, edit scope, given)
    }
    :has_next => :bool(call.has_next(scope.depth))
    :send(to, selector, arguments) => {
      @held += 1
      target = @value(to, call, edit scope)
      @held += 1
      given = @values(arguments, call, edit scope)
      @step()
      :object(object) = target else fail Problem.not_an_object(target)
      @held -= 2 + given.size
      @most_held = max(@most_held, @held)
      if @held > @model.max_registers { fail Problem.too_many_registers(@model.max_registers) }
      @send(object, selector, given)
    }
    :host(action, arguments) => {
      given = @values(arguments, call, edit scope)
      @host.perform(action, given)
    }
    :raise(value) => fail Problem.raised(@value(value, call, edit scope))
  }
}

fn Run.call_next(edit self, call: Call, edit scope: Scope, arguments: [Value]) -> Value {
  if scope.has_called_next { @step() }
  scope.has_called_next = true
  @held = scope.held_for_next else @held
  @enter(call, scope.depth + 1, arguments)
}

fn Run.step(edit self) {
  @steps += 1
  if @steps > @model.max_steps { fail Problem.too_many_steps(@model.max_steps) }
}

fn Run.values(edit self, exprs: [Expr<Text>], call: Call, edit scope: Scope) -> List<Value> {
  var values = List<Value>()
  for expr in exprs {
    values.push(@value(expr, call, edit scope))
    @held += 1
  }

  values
}

fn Scope.position(self, name: Str) -> Int {
  @variables.find_last_where(variable => variable.0 == name) else panic("it's in scope")
}

fn truth(value: Value) -> Bool {
  if value is :bool(holds) { holds } else { fail Problem.not_a_bool(value) }
}

fn operate(expr: Expr<Text>, left: Value, right: Value) -> Value {
  if expr is :equal(_, _) { return :bool(left == right) }
  :int(a) = left else fail Problem.not_an_integer(left)
  :int(b) = right else fail Problem.not_an_integer(right)
  exact = match expr {
    :add(_, _) => i128(a) + i128(b)
    :subtract(_, _) => i128(a) - i128(b)
    :multiply(_, _) => i128(a) * i128(b)
    :divide(_, _) => if b == 0 { fail Problem.division_by_zero } else { i128(a) / i128(b) }
    else => return :bool(a < b)
  }

  :int(Int.of(exact) else fail Problem.overflow)
}
