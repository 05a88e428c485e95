import layered { Expr, Object, Request, Runtime, Value }
import ./forms { plain_and_packed }

// Runs the body with 7 as its argument. The host answers with how many values it was given.
fn outcome(body: Expr<Text>) -> Text {
  var runtime = Runtime<Text>.new()
  class = runtime.add_class("Item")
  selector = runtime.add_selector("run", 1)
  runtime.add_method(class, selector, :primary, body)
  object = Object { class, id: 42 }
  result = runtime.send(
    Request(),
    object,
    selector,
    [:int(7)],
    (_, given) => :int(given.size),
  ) catch error {
    return "failed: {error.problem}"
  }

  "{result}"
}

test outcome {
  :subtract(:multiply(:argument(0), :int(3)), :add(:int(1), :int(1))) => "19"
  :divide(:int(-7), :int(2))                => "-3"
  :less(:int(7), :argument(0))              => "false"
  :less(:int(6), :argument(0))              => "true"
  :equal(:text("7"), :join([:argument(0)])) => "true"
  :equal(:text("7"), :argument(0))          => "false"
  :join([:receiver, :text(" "), :has_next, :text(" "), :constant(:nil)]) => "#42 false nil"
  :block([])                                => "nil"
  :block([:int(1), :int(2)])                => "2"
  :when(:constant(:bool(true)), :int(1), :raise(:int(2))) => "1"
  :when(:constant(:bool(false)), :int(1), :raise(:int(2))) => "failed: 2"
  :host("count", [:int(0), :int(0)])        => "2"
  :let("x", :int(1), :add(:let("x", :int(10), :get("x")), :get("x"))) => "11"
  :let("x", :int(1), :set("x", :int(2)))    => "nil"
  :next                                     => "failed: there's no next method"
  :add(:int(1), :text("tea"))               => "failed: tea isn't an integer"
  :when(:int(1), :int(1), :int(2))          => "failed: 1 isn't true or false"
  :divide(:int(1), :int(0))                 => "failed: division by zero"
}

test "arithmetic never wraps" {
  (low, high) = (Int.min_value(), Int.max_value())
  body: Expr<Text> = each(
    :add(:int(high), :int(1)),
    :subtract(:int(low), :int(1)),
    :multiply(:int(high), :int(2)),
    :divide(:int(low), :int(-1)),
  )
  expect outcome(body) == "failed: the result doesn't fit in 64 bits"
}

test "a left operand is read before the right one can change it" {
  sum: Expr<Text> = :add(:get("x"), :block([:set("x", :int(10)), :get("x")]))
  expect outcome(:let("x", :int(1), sum)) == "11"
}

test "a variable is read before a later operand sets it, whatever expression that's inside" {
  var runtime = Runtime<Text>.new(code_bytes: plain_and_packed())
  class = runtime.add_class("Item")
  (run, who) = (runtime.add_selector("run", 1), runtime.add_selector("who", 1))
  runtime.add_method(class, run, :primary, :int(0))
  runtime.add_method(class, who, :primary, :receiver)

  (set, one) = (Expr<Text>.block([:set("x", :int(0)), :int(1)]), Expr<Text>.int(1))
  later: Expr<Text> = each(
    each(:let("z", set, one), :let("z", one, set), :set("y", set)),
    each(:add(set, one), :add(one, set), :join([one, set]), :host("any", [set]), :next_with([set])),
    each(:when(:less(set, one), one, one), :when(:equal(one, one), set, one)),
    each(:when(:less(one, one), one, set), :repeat(:less(set, one), one)),
    :repeat(:equal(:get("x"), :receiver), set),
    each(:send(:receiver, who, [set]), :send(:block([set, :receiver]), who, [one])),
  )
  is_unchanged: Expr<Text> = each(
    :equal(:get("x"), :block([later, :receiver])),
    :equal(:send(:get("x"), who, [later]), :receiver),
  )
  runtime.add_method(class, run, :around, :let("x", :receiver, :let("y", one, is_unchanged)))
  expect runtime.send(Request(), Object { class, id: 1 }, run, [:nil], (_, _) => :nil)
    == :bool(true)
}

test "a loop runs while its condition holds" {
  double: Expr<Text> = :set("n", :multiply(:get("n"), :int(2)))
  body: Expr<Text> = :block([:repeat(:less(:get("n"), :int(100)), double), :get("n")])
  expect outcome(:let("n", :argument(0), body)) == "112"
}

test "the deepest body that's allowed can be linked and run" {
  var body: Expr<Text> = :int(0)
  for _ in 1..1000 { body = :add(:int(1), body) }
  expect outcome(body) == "999"
}

test "values are equal only if they're of one kind, and come back as they went in" {
  var runtime = Runtime<Text>.new()
  (a, b) = (runtime.add_class("A"), runtime.add_class("B"))
  (same, second) = (runtime.add_selector("same", 2), runtime.add_selector("second", 2))
  runtime.add_method(a, same, :primary, :equal(:argument(0), :argument(1)))
  runtime.add_method(a, second, :primary, :host("echo", [:argument(1)]))
  object = Object { class: a, id: 0 }
  values: List<Value> = [
    :nil,
    :bool(false),
    :bool(true),
    :int(0),
    :int(1),
    Value.of_text(""),
    Value.of_text("0"),
    :object(object),
    :object(Object { class: a, id: -1 }),
    :object(Object { class: b, id: 0 }),
  ]

  for i, left in values {
    for j, right in values {
      expect runtime.send(Request(), object, same, [left, right], (_, _) => :nil) == :bool(i == j)
      expect runtime.send(Request(), object, second, [left, right], (_, given) => given[0]) == right
    }
  }
}

test "a product that overflows fails, even if taking it away would fit" {
  half = Expr<Text>.add(:int((1 << 62) - 7), :argument(0))
  expect outcome(:subtract(:argument(0), :multiply(half, :int(2))))
    == "failed: the result doesn't fit in 64 bits"
}

test "the lowest integer can be taken away from a negative one, and compared" {
  low = Expr<Text>.int(Int.min_value())
  expect outcome(:subtract(:subtract(:int(0), :argument(0)), low)) == "9223372036854775801"
  expect outcome(:subtract(:int(-1), low)) == "9223372036854775807"
  expect outcome(:when(:less(low, :argument(0)), :int(1), :int(2))) == "1"
  expect outcome(:when(:equal(low, low), :int(1), :int(2))) == "1"
}

test "a loop's condition may be the call of the next method" {
  var runtime = Runtime<Text>.new()
  class = runtime.add_class("Item")
  selector = runtime.add_selector("run")
  runtime.add_method(class, selector, :primary, :host("more", [:receiver]))
  runtime.add_method(class, selector, :around, :repeat(:next, :block([])))
  var asked = 0
  result = runtime.send(Request(), Object { class, id: 1 }, selector, [], (_, _) => {
    asked += 1
    :bool(asked < 3)
  })

  expect result == :nil and asked == 3
}

test "using a variable's new value leaves the variable as it was" {
  twice: Expr<Text> = :multiply(:argument(0), :int(2))
  expect outcome(:let("x", twice, :subtract(:add(:get("x"), :int(1)), :get("x")))) == "1"
}

test "a read just before a loop isn't repeated by it" {
  count: Expr<Text> = :repeat(:less(:get("n"), :int(5)), :set("n", :add(:get("n"), :int(1))))
  expect outcome(:let("n", :host("one", [:receiver]), :block([count, :get("n")]))) == "5"
}

test "a comparison with a constant is right where their difference overflows" {
  low = Expr<Text>.add(:int(Int.min_value()), :int(0))
  expect outcome(:when(:equal(low, :int(5)), :int(1), :int(2))) == "2"
  expect outcome(:when(:less(low, :int(5)), :int(1), :int(2))) == "1"
  expect outcome(:when(:less(:int(5), low), :int(1), :int(2))) == "2"
}
