// Builds a shop's product by calls, and then serves its clients.
//
// The product has 2,000 classes and 500 mixins, with orders of up to 25, and 200 selectors of up to
// three arguments. There are 20,000 base methods of all four roles, 300 clients' layers of 50
// methods each, and 8 shared feature layers of 200 each. A body has about 3 to 40 expressions.
//
// Each request has its client's layer and up to three feature layers, and makes about 20 calls,
// which each make about two sends. A tenth of the clients, classes and selectors get most of the
// traffic, and one request in a hundred fails. After every 50,000, a client gets one more method.
//
// The one argument is the number of requests. Times go to the log, so that the output of two builds
// can be compared.

import layered { CallError, Class, Expr, Layer, Object, Request, Role, Runtime, Selector, Value }
import random { Rng }

const class_count = 2000
const mixin_count = 500
const selector_count = 200
const client_count = 300
const feature_count = 8
const object_count = class_count * 4
const field_count = 8

// A method only sends to selectors of a later tier, so every call ends.
const tier_count = 4

// No argument or result is larger than this, so nothing overflows by accident.
const largest = 1_000_000

type Action = field(u8) | related(u8)

data Client { layer: Layer, features: List<Layer> }

type Shop {
  rng: Rng = random.new(1),
  runtime: Runtime<Action> = Runtime.new(),
  classes: List<Class> = [],
  mixins: List<Class> = [],
  // These two include the class itself, and are listed by class number.
  ancestors: List<List<Class>> = [],
  descendants: List<List<Class>> = [],
  selectors: List<Selector> = [],
  clients: List<Client> = [],
}

// A tenth of the numbers, spread evenly, get four fifths of the draws.
fn skewed(edit rng: Rng, count: Int) -> Int {
  if rng.below(9) < 7 { rng.below(count / 10) * 10 + 9 } else { rng.below(count) }
}

fn arity(selector: Int) -> Int { (selector / 40 + selector / 10 + selector) % 4 }

fn tier(selector: Int) -> Int { selector / 10 % tier_count }

fn pick<T: Copy>(edit rng: Rng, items: [T]) -> T { items[rng.below(items.size)] }

// Four base classes come first, so that every other order has at least five.
fn Shop.add_classes(edit self) {
  var base = List<Class>()
  for _ in 0..4 { base = [@add_class(base, is_mixin: false)] }
  while @mixins.size < mixin_count {
    parents = @any_mixins(@rng.below(5) / 2) + base[..]
    if @order_size(parents) <= 9 {
      _ = @add_class(parents, is_mixin: true) catch _ { continue }
    }
  }

  while @classes.size < class_count {
    parent = @classes[3 + @rng.below((@classes.size - 4) / 3 + 1)]
    parents = @any_mixins(@rng.below(4)) + [parent].list()
    if @order_size(parents) <= 25 {
      _ = @add_class(parents, is_mixin: false) catch _ { continue }
    }
  }
}

fn Shop.any_mixins(edit self, count: Int) -> List<Class> {
  List.filled_by(min(count, @mixins.size), _ => pick(edit @rng, @mixins))
}

fn Shop.inherited(self, parents: [Class]) -> List<Class> {
  Set.of(parents.flat_map(parent => copy @ancestors[parent.number])).keys()
}

fn Shop.order_size(self, parents: [Class]) -> Int { @inherited(parents).size + 1 }

fn Shop.add_class(edit self, parents: [Class], is_mixin: Bool) -> Class {
  name = "C{@ancestors.size}"
  class = if is_mixin {
    @runtime.add_mixin(name, parents)
  } else {
    @runtime.add_class(name, parents)
  }

  if is_mixin { @mixins.push(class) } else { @classes.push(class) }
  @ancestors.push([class].list() + @inherited(parents))
  @descendants.push([])
  for ancestor in @ancestors[class.number] { @descendants[ancestor.number].push(class) }
  class
}

// Methods tend to be on the classes and mixins that many others inherit from.
fn Shop.any_owner(edit self) -> Class {
  pick(edit @rng, @ancestors[pick(edit @rng, @classes).number])
}

// Every base chain has 2 to 9 methods, which leaves room for the layers.
fn Shop.add_base_methods(edit self, selector: Int) {
  root = @classes[0]
  _ = @add_method(root, selector, :primary, none)
  _ = @add_method(root, selector, pick(edit @rng, [Role.around, :before, :after]), none)
  var lengths = List.filled(@ancestors.size, 2), added = 2
  while added < 100 {
    owner = @any_owner()
    if @descendants[owner.number].any(class => lengths[class.number] >= 9) { continue }
    if @descendants[owner.number].size > class_count and @rng.below(16) > 0 { continue }
    if not @add_method(owner, selector, pick(edit @rng, Role.all), none) { continue }
    for class in @descendants[owner.number] { lengths[class.number] += 1 }
    added += 1
  }
}

fn Shop.add_layer(edit self, name: Str, method_count: Int) -> Layer {
  layer = @runtime.add_layer(name)
  for _ in 0..method_count { @add_layer_method(layer) }
  layer
}

fn Shop.add_layer_method(edit self, layer: Layer) {
  loop {
    (owner, role) = (@any_owner(), pick(edit @rng, Role.all))
    if @add_method(owner, @rng.below(selector_count), role, layer) { return }
  }
}

// Returns false if the method is already defined.
fn Shop.add_method(edit self, class: Class, selector: Int, role: Role, layer: Layer?) -> Bool {
  is_last = class == @classes[0] and role is :primary and layer is none
  var writer = Writer { rng: random.new(@rng.below(1 << 60)), selectors: @selectors, selector }
  body = writer.body(3 + @rng.below(32), calls_next: role is :around | :primary and not is_last)
  @runtime.add_method(class, @selectors[selector], role, body, layer) catch :method_exists(_) {
    return false
  }

  true
}

fn Shop.build() -> Shop {
  var shop = Shop {}
  shop.add_classes()
  for number in 0..selector_count {
    shop.selectors.push(shop.runtime.add_selector("s{number}", u32(arity(number))))
  }

  for selector in 0..selector_count { shop.add_base_methods(selector) }
  features = List.filled_by(feature_count, i => shop.add_layer("feature {i}", 200))
  for number in 0..client_count {
    used = List.filled_by(3, _ => pick(edit shop.rng, features))
    layer = shop.add_layer("client {number}", 50)
    shop.clients.push(Client { layer, features: used })
  }

  shop
}

// An expression whose value is an integer no larger than `bound`.
data Number { expr: Expr<Action>, bound: Int }

// Writes one random body. A `size` is about how many expressions a part should have.
type Writer { rng: Rng, selectors: [Selector], selector: Int, variables: List<Text> = [] }

fn Writer.body(edit self, size: Int, calls_next: Bool) -> Expr<Action> {
  if not calls_next or @rng.below(20) == 0 { return @bounded(size) }
  count = arity(@selector)
  sum: Expr<Action> = match @rng.below(10) {
    0 => :add(:when(:has_next, :next, :int(0)), @bounded(size - 6))
    1 => :add(:next_with(List.filled_by(count, _ => @bounded(2))), @bounded(size - 3 - 2 * count))
    2..=4 => :subtract(@bounded(size - 3), :next)
    5..=6 => {
      @variables.push("inner")
      return :let("inner", :next, @bounded(size - 2))
    }
    else => :add(:next, @bounded(size - 3))
  }

  if @rng.below(2) == 0 { sum } else { :divide(sum, :int(2)) }
}

fn Writer.bounded(edit self, size: Int) -> Expr<Action> {
  Number { expr, bound } = @number(size)
  if bound <= 4 * largest { expr } else { :divide(expr, :int(bound / largest)) }
}

// allow(may-not-terminate): Each part is smaller than the whole.
fn Writer.number(edit self, size: Int) -> Number {
  if size < 3 { return @leaf() }
  left = 1 + @rng.below(size - 2)
  match @rng.below(100) {
    0..=15 if size >= 6 => {
      (a, b) = (@number(1 + left / 3).expr, @leaf().expr)
      condition: Expr<Action> = if @rng.below(5) > 0 { :less(a, b) } else { :equal(a, b) }
      (yes, no) = (@number(left * 2 / 3), @number(size - 4 - left))
      Number { expr: :when(condition, yes.expr, no.expr), bound: max(yes.bound, no.bound) }
    }
    16..=27 if size >= 5 => {
      (name, value) = ("v{@variables.size}", @bounded(left / 2))
      @variables.push(name)
      scope = @number(size - 1 - left / 2)
      @variables.pop()
      Number { expr: :let(name, value, scope.expr), bound: scope.bound }
    }
    28..=29 if size >= 18 => @summing_loop(size - 15)
    30..=31 if size >= 9 => {
      label = Expr<Action>.join([:text("order "), @leaf().expr])
      rest = @number(size - 8)
      Number { expr: :when(:equal(label, :text("order 7")), :int(7), rest.expr), bound: rest.bound }
    }
    32..=40 if size >= 5 and tier(@selector) < tier_count - 1 => {
      (sent, rest) = (@send(), @number(size - 5))
      Number { expr: :add(sent, rest.expr), bound: rest.bound + largest }
    }
    41..=52 => {
      (a, factor) = (@number(size - 2), 2 + @rng.below(8))
      Number { expr: :multiply(a.expr, :int(factor)), bound: a.bound * factor }
    }
    53..=55 => {
      Number { expr: :multiply(@bounded(size - 3), @field()), bound: largest * 1000 }
    }
    56..=63 => {
      (a, divisor) = (@number(size - 2), 2 + @rng.below(99))
      Number { expr: :divide(a.expr, :int(divisor)), bound: a.bound / divisor + 1 }
    }
    else => {
      (a, b) = (@number(left), @number(size - 1 - left))
      bound = a.bound + b.bound
      if @rng.below(3) > 0 { return Number { expr: :add(a.expr, b.expr), bound } }
      Number { expr: :subtract(a.expr, b.expr), bound }
    }
  }
}

fn Writer.leaf(edit self) -> Number {
  match @rng.below(10) {
    0..=1 if not @variables.is_empty() => {
      Number { expr: :get(pick(edit @rng, @variables)), bound: largest }
    }
    0..=3 if arity(@selector) > 0 => {
      Number { expr: :argument(u32(@rng.below(arity(@selector)))), bound: largest }
    }
    3..=6 => Number { expr: @field(), bound: 1000 }
    else => Number { expr: :int(@rng.below(1000)), bound: 1000 }
  }
}

fn Writer.field(edit self) -> Expr<Action> {
  :host(:field(u8(@rng.below(field_count))), [:receiver])
}

fn Writer.summing_loop(edit self, size: Int) -> Number {
  (term, count) = (@number(size), 2 + @rng.below(4))
  step = Expr<Action>.block([
    :set("sum", :add(:get("sum"), term.expr)),
    :set("i", :add(:get("i"), :int(1))),
  ])
  passes = Expr<Action>.block([:repeat(:less(:get("i"), :int(count)), step), :get("sum")])
  Number { expr: :let("sum", :int(0), :let("i", :int(0), passes)), bound: term.bound * count }
}

fn Writer.send(edit self) -> Expr<Action> {
  var sent = @selector
  while tier(sent) <= tier(@selector) { sent = skewed(edit @rng, selector_count) }
  other = Expr<Action>.host(:related(u8(@rng.below(2))), [:receiver])
  arguments = List.filled_by(arity(sent), _ => @leaf().expr)
  :send(other, @selectors[sent], arguments)
}

// The host's own objects. One that's past the end has been deleted.
data Record { class: Class, fields: [i32; field_count], related: [u32; 2] }
data Deleted {}

type Host { records: List<Record>, reads: Int = 0, sends: Int = 0 }

fn any_id(edit rng: Rng) -> Int { skewed(edit rng, class_count) * 4 + rng.below(4) }

fn any_fields(edit rng: Rng) -> [i32; field_count] {
  var fields = [i32(0); field_count]
  for edit field in fields { field = i32(rng.below(1000)) }
  fields
}

fn Host.new(classes: [Class], edit rng: Rng) -> Host {
  records = List.filled_by(object_count, id => Record {
    class: classes[id / 4],
    fields: any_fields(edit rng),
    related: [u32(any_id(edit rng)), u32(any_id(edit rng))],
  })

  Host { records }
}

fn Host.object(self, id: Int) -> Object { Object { class: @records[id].class, id } }

fn Host.perform(edit self, action: Action, arguments: [Value]) -> Value {
  [:object(object)] = arguments else panic("every action takes one object")
  record = @records.get(object.id) else fail Deleted {}
  match action {
    :field(number) => {
      @reads += 1
      :int(record.fields[number])
    }
    :related(number) => {
      @sends += 1
      :object(@object(record.related[number]))
    }
  }
}

type Totals { calls: Int = 0, errors: Int = 0, checksum: Int = 0 }

fn Totals.note(edit self, number: Int) { @checksum = @checksum *% 31 +% number }

// A doomed request's later calls are on a deleted object, or have nil for their arguments.
fn Shop.serve(edit self, edit host: Host, edit totals: Totals) {
  client = @clients[skewed(edit @rng, client_count)]
  var layers = [client.layer].list(), arguments = List<Value>()
  for feature in client.features {
    if @rng.below(2) == 0 { layers.push(feature) }
  }

  request = Request(layers)
  doom = @rng.below(200)
  for call in 0..15 + @rng.below(11) {
    var object = host.object(any_id(edit @rng))
    selector = skewed(edit @rng, selector_count)
    arguments.clear()
    for _ in 0..arity(selector) {
      arguments.push(if doom == 0 and call >= 8 { :nil } else { :int(@rng.below(1000)) })
    }

    if doom == 1 and call >= 8 { object.id += object_count }
    totals.calls += 1
    result = @runtime.send(
      request,
      object,
      @selectors[selector],
      arguments,
      (action, values) => host.perform(action, values),
    )
    totals.note(if result is :int(number) { number } else { -1 })
  }
}

fn main() {
  request_count = Env.args().first()?.to_int() else 1_000_000
  start = Clock.monotonic()
  var shop = Shop.build()
  var host = Host.new(shop.classes, edit shop.rng), totals = Totals {}
  built = Clock.monotonic()

  for number in 1..=request_count {
    shop.serve(edit host, edit totals) catch error {
      totals.errors += 1
      if error is CallError(failure) {
        for byte in "{failure}".bytes { totals.note(byte) }
      }
    }

    if number % 50_000 == 0 {
      size = shop.runtime.cache_size()
      totals.note(size.calls)
      totals.note(size.chains)
      shop.add_layer_method(shop.clients[skewed(edit shop.rng, client_count)].layer)
    }
  }

  Log.line("built in {built - start}, and served in {Clock.monotonic() - built}")
  Console.print("{totals.calls} calls made {host.sends} sends, and read {host.reads} fields")
  Console.print("{totals.errors} requests failed, and the checksum is {totals.checksum}")
}
