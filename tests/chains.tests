import layered { Request, Role, Runtime, Step }

fn lines(chain: [Step]) -> List<Text> { chain.map(step => "{step}") }

test "after methods are listed in reverse, and the others most specific first" {
  var runtime = Runtime<Text>.new()
  total = runtime.add_selector("total")
  base = runtime.add_class("Base")
  mixin = runtime.add_mixin("Mixin")
  child = runtime.add_class("Child", [mixin, base])
  for class in [mixin, base, child] {
    for role in reverse Role.all { runtime.add_method(class, total, role, :int(0)) }
  }

  expect lines(runtime.chain(Request(), child, total)) == [
    "around Child.total",
    "around Mixin.total",
    "around Base.total",
    "before Child.total",
    "before Mixin.total",
    "before Base.total",
    "primary Child.total",
    "primary Mixin.total",
    "primary Base.total",
    "after Base.total",
    "after Mixin.total",
    "after Child.total",
  ]

  expect runtime.chain(Request(), base, total).size == 4
  expect runtime.chain(Request(), child, runtime.add_selector("other")).is_empty()
}

test "classes are ordered first, then the newest layer, then the base product" {
  var runtime = Runtime<Text>.new()
  total = runtime.add_selector("total")
  base = runtime.add_class("Base")
  child = runtime.add_class("Child", [base])
  europe = runtime.add_layer("europe")
  acme = runtime.add_layer("acme")
  other = runtime.add_layer("other")
  for class in [base, child] {
    runtime.add_method(class, total, :before, :int(0))
    for layer in [acme, other, europe] { runtime.add_method(class, total, :before, :int(0), layer) }
  }

  request = Request(each([europe, acme].list(), [acme, europe, acme].list()))
  expect lines(runtime.chain(request, child, total)) == [
    "before Child.total in acme",
    "before Child.total in europe",
    "before Child.total",
    "before Base.total in acme",
    "before Base.total in europe",
    "before Base.total",
  ]

  expect lines(runtime.chain(Request(), child, total))
    == ["before Child.total", "before Base.total"]
}

test "a layer, a selector or a method can't be added twice" {
  var runtime = Runtime<Text>.new()
  total = runtime.add_selector("total")
  order = runtime.add_class("Order")
  acme = runtime.add_layer("acme")
  runtime.add_method(order, total, :after, :int(0), acme)
  expect runtime.add_layer("acme") fails :name_taken("acme")
  expect runtime.add_selector("total", 1) fails :name_taken("total")
  expect runtime.add_method(order, total, :after, :int(0), acme) fails :method_exists(
    "after Order.total in acme"
  )
  expect runtime.find_layer("acme") == acme and runtime.find_layer("total") is none
  expect runtime.find_selector("total") == total and runtime.find_selector("acme") is none
}
