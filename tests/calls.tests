import layered { CallError, Class, Expr, Object, Request, Runtime, Selector, Value }
import ./forms { plain_and_packed }

// The host writes down each action, and the values that came with it.
fn traced(
  edit runtime: Runtime<Text>,
  class: Class,
  selector: Selector,
  arguments: [Value],
) -> Text {
  var trace = ""
  result = runtime.send(
    Request(),
    Object { class, id: 1 },
    selector,
    arguments,
    (action, given) => {
      trace.add("{action}{given.map(value => "{value}").join(",")} ")
      :nil
    },
  )

  "{trace}= {result}"
}

fn wrapped(name: Str) -> Expr<Text> {
  :let(
    "result",
    :block([:host("({name}", []), :next]),
    :block([:host("{name})", []), :get("result")]),
  )
}

test "befores run most specific first, afters in reverse, and arounds wrap them" {
  var runtime = Runtime<Text>.new()
  run = runtime.add_selector("run")
  a = runtime.add_class("a")
  b = runtime.add_mixin("b")
  c = runtime.add_class("c", [b, a])
  for (class, name) in [(a, "a"), (b, "b"), (c, "c")] {
    runtime.add_method(class, run, :around, wrapped(name))
    runtime.add_method(class, run, :before, :host("before-{name}", []))
    runtime.add_method(class, run, :after, :host("after-{name}", []))
    runtime.add_method(class, run, :primary, :join([
      :text(name),
      :when(:has_next, :next, :text(".")),
    ]))
  }

  expect traced(edit runtime, c, run, [])
    == "(c (b (a before-c before-b before-a after-a after-b after-c a) b) c) = cba."
}

test "new arguments reach only the methods inside the one that passed them" {
  var runtime = Runtime<Text>.new()
  run = runtime.add_selector("run", 2)
  a = runtime.add_class("a")
  b = runtime.add_class("b", [a])
  both: List<Expr<Text>> = [:argument(0), :argument(1)]
  swapped = Expr<Text>.next_with([:argument(1), :argument(0)])
  runtime.add_method(a, run, :primary, :host("a", both))
  runtime.add_method(b, run, :primary, :block([:next_with([:int(8), :int(9)]), :host("b", both)]))
  runtime.add_method(a, run, :after, :host("after", both))
  runtime.add_method(a, run, :around, :block([swapped, :next]))
  expect traced(edit runtime, b, run, [:int(1), :int(2)])
    == "a8,9 b2,1 after2,1 a8,9 b1,2 after1,2 = nil"
}

test "an around method that doesn't call the next one skips everything inside it" {
  var runtime = Runtime<Text>.new()
  run = runtime.add_selector("run")
  a = runtime.add_class("a")
  for role in [layered.Role.before, :primary, :after] {
    runtime.add_method(a, run, role, :host("ran", []))
  }

  runtime.add_method(a, run, :around, :int(5))
  expect traced(edit runtime, a, run, []) == "= 5"
}

test "sends may nest as deep as max_depth, and no deeper" {
  var runtime = Runtime<Text>.new(max_depth: 5000)
  sum = runtime.add_selector("sum", 1)
  a = runtime.add_class("a")
  rest = Expr<Text>.send(:receiver, sum, [:subtract(:argument(0), :int(1))])
  runtime.add_method(
    a,
    sum,
    :primary,
    :when(:less(:argument(0), :int(1)), :int(0), :add(:argument(0), rest)),
  )
  expect traced(edit runtime, a, sum, [:int(5001)]) fails CallError { problem: :too_deep(5000), .. }
  expect traced(edit runtime, a, sum, [:int(5000)]) == "= 12502500"
}

fn error_text(
  edit runtime: Runtime<Text>,
  class: Class,
  selector: Selector,
  arguments: [Value],
) -> Text {
  traced(edit runtime, class, selector, arguments) catch error { "{error}" }
}

test "an error names the method that it happened in" {
  var runtime = Runtime<Text>.new()
  run = runtime.add_selector("run", 1)
  check = runtime.add_selector("check")
  a = runtime.add_class("a")
  b = runtime.add_class("b")
  mixin = runtime.add_mixin("m")
  runtime.add_method(a, run, :primary, :send(:argument(0), check, []))
  runtime.add_method(b, check, :primary, :int(1))
  runtime.add_method(b, check, :after, :raise(:text("too late")))

  expect error_text(edit runtime, a, run, []) == "the selector takes 1 argument, and got 0"
  expect error_text(edit runtime, a, check, []) == "a has no primary method for check"
  expect error_text(edit runtime, a, run, [:int(3)]) == "primary a.run: 3 isn't an object"
  for (class, text) in [
    (a, "primary a.run: a has no primary method for check"),
    (b, "after b.check: too late"),
    (mixin, "primary a.run: m is a mixin, and has no objects of its own"),
  ] {
    expect error_text(edit runtime, a, run, [:object(Object { class, id: 2 })]) == text
  }
}

test "a call with no primary method runs none of its others, though they can be listed" {
  var runtime = Runtime<Text>.new(code_bytes: plain_and_packed())
  (class, f) = (runtime.add_class("C"), runtime.add_selector("f"))
  runtime.add_method(class, f, :around, :host("around", []))
  runtime.add_method(class, f, :before, :host("before", []))
  object = Object { class, id: 1 }
  expect runtime.send(Request(), object, f, [], (_, _) => panic("a method ran")) fails CallError {
    problem: :no_primary_method("C", "f"),
    method: none,
  }

  expect "{runtime.chain(Request(), class, f)}" == "[around C.f, before C.f]"
  expect runtime.cache_size() == layered.CacheSize { calls: 0, chains: 0, layer_sets: 1 }
}

test "a host's failure is passed on as it is, even if it's one of the runtime's own types" {
  var runtime = Runtime<Text>.new()
  run = runtime.add_selector("run")
  object = Object { class: runtime.add_class("a"), id: 1 }
  runtime.add_method(object.class, run, :primary, :host("fail", []))
  _ = runtime.send(
    Request(),
    object,
    run,
    [],
    (_, _) => fail layered.Problem.overflow,
  ) catch error {
    expect error is layered.Problem(:overflow)
    return
  }

  panic("the call succeeded")
}

test "a runaway recursion fails its own request, and the next one is served" {
  var runtime = Runtime<Text>.new()
  (forever, one) = (runtime.add_selector("forever"), runtime.add_selector("one"))
  a = runtime.add_class("a")
  runtime.add_method(a, forever, :primary, :send(:receiver, forever, []))
  runtime.add_method(a, one, :primary, :int(1))
  expect error_text(edit runtime, a, forever, [])
    == "primary a.forever: sends are nested more than max_depth (1000000) deep"
  expect traced(edit runtime, a, one, []) == "= 1"
}

test "a chain of 2000 mixins runs in one frame" {
  var runtime = Runtime<Text>.new(max_depth: 0)
  count = runtime.add_selector("count")
  mixins = List.filled_by(2000, i => runtime.add_mixin("m{i}"))
  for mixin in mixins {
    runtime.add_method(mixin, count, :around, :add(:next, :int(1)))
    runtime.add_method(mixin, count, :primary, :when(:has_next, :add(:next, :int(1)), :int(1)))
  }

  expect traced(edit runtime, runtime.add_class("a", mixins), count, []) == "= 4000"
}

// Each method keeps its variables while the next one runs, so together they fill a packed frame.
test "a chain gives the same answer on either side of the largest packed frame" {
  (variable_count, method_count) =
    each((1, each(247..=252)), (4, each(60..=64)), (each(60..=65), 4))
  var runtime = Runtime<Text>.new()
  count = runtime.add_selector("count", 1)
  a = runtime.add_class("a")
  runtime.add_method(a, count, :primary, :argument(0))
  var body: Expr<Text> = :next
  for i in 0..variable_count { body = :let("v{i}", :int(i + 1), :add(body, :get("v{i}"))) }
  mixins = List.filled_by(method_count, i => runtime.add_mixin("m{i}"))
  for mixin in mixins { runtime.add_method(mixin, count, :primary, body) }

  b = runtime.add_class("b", mixins + [a].list())
  sum = method_count * variable_count * (variable_count + 1) / 2
  expect traced(edit runtime, b, count, [:int(7)]) == "= {sum + 7}"
}

// Each method is one instruction of 16 bytes, and so are the primary method and the chain's finish.
test "a chain gives the same answer on either side of 64 KB of packed code" {
  var runtime = Runtime<Text>.new()
  (a, count) = (runtime.add_class("a"), runtime.add_selector("count"))
  runtime.add_method(a, count, :primary, :int(0))
  layers = List.filled_by(4096, i => runtime.add_layer("L{i}"))
  for layer in layers {
    runtime.add_method(a, count, :around, :add(:next, :int(1)), layer)
  }

  object = Object { class: a, id: 1 }
  for size in 4092..=4096 {
    expect runtime.send(Request(layers[..size]), object, count, [], (_, _) => :nil) == :int(size)
  }
}

test "a selector may take more arguments than a packed frame has room for" {
  arity = each(63, 64, 65, 300)
  var runtime = Runtime<Text>.new()
  (last, outer) = (runtime.add_selector("last", u32(arity)), runtime.add_selector("outer"))
  a = runtime.add_class("a")
  runtime.add_method(a, last, :primary, :subtract(:argument(u32(arity - 1)), :argument(1)))
  runtime.add_method(a, last, :around, :add(:next, :argument(u32(arity - 1))))
  runtime.add_method(
    a,
    outer,
    :primary,
    :send(:receiver, last, List.filled_by(arity, i => :int(i))),
  )
  expect traced(edit runtime, a, last, List.filled_by(arity, i => :int(i))) == "= {2 * arity - 3}"
  expect traced(edit runtime, a, outer, []) == "= {2 * arity - 3}"
}

// Each chain is nearly as large as the ring, so a send replaces the code of all that wait for it.
test "a chain whose code was replaced during a send carries on, and still names its errors" {
  var runtime = Runtime<Text>.new(code_bytes: 1024)
  selectors = List.filled_by(4, i => runtime.add_selector("s{i}", 1))
  a = runtime.add_class("a")
  for i, selector in selectors {
    var body: Expr<Text> = if i == 3 {
      :int(0)
    } else {
      :send(:receiver, selectors[i + 1], [:int(1)])
    }

    for _ in 0..40 { body = :add(body, :int(i + 1)) }
    runtime.add_method(a, selector, :primary, body)
    runtime.add_method(a, selector, :after, :divide(:int(1), :argument(0)))
  }

  expect traced(edit runtime, a, selectors[0], [:int(1)]) == "= 400"
  expect error_text(edit runtime, a, selectors[0], [:int(0)]) == "after a.s0: division by zero"
}

// With a max_depth of 0 a new frame would fail the call, and the cache counts each lookup's call.
test "calling the next method takes no frame and no other chain, whether or not it's packed" {
  var runtime = Runtime<Text>.new(max_depth: 0, code_bytes: plain_and_packed())
  sum = runtime.add_selector("sum", 1)
  a = runtime.add_class("a")
  b = runtime.add_class("b", [a])
  runtime.add_method(a, sum, :primary, :argument(0))
  runtime.add_method(a, sum, :before, :host("before", []))
  runtime.add_method(a, sum, :after, :host("after", []))
  runtime.add_method(b, sum, :primary, :add(:next, :next_with([:int(10)])))
  runtime.add_method(b, sum, :around, :add(:next, :int(100)))
  expect traced(edit runtime, b, sum, [:int(1)]) == "before after = 111"
  expect runtime.cache_size() == layered.CacheSize { calls: 1, chains: 1, layer_sets: 1 }
}
