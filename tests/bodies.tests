import layered { Expr, Request, Role, Runtime }

// Adds the body to a selector that takes one argument, and says why it was refused.
fn verdict(role: Role, body: Expr<Text>) -> Text {
  var runtime = Runtime<Text>.new()
  class = runtime.add_class("Order")
  selector = runtime.add_selector("price", 1)
  runtime.add_method(class, selector, role, body) catch error {
    expect runtime.chain(Request(), class, selector).is_empty()
    return "{error}"
  }

  "accepted"
}

test verdict {
  :primary, :add(:argument(0), :next)                => "accepted"
  :primary, :add(:int(1), :argument(1))              => "the method has no argument 1"
  :around, :next_with([:int(1)])                     => "accepted"
  :around, :next_with([])                            => "the selector takes 1 argument, and got 0"
  :before, :block([:next])                           => "a before or an after method has no next method"
  :after, :next_with([:int(1)])                      => "a before or an after method has no next method"
  :after, :has_next                                  => "a before or an after method has no next method"
  :primary, :let("x", :int(1), :set("x", :get("x"))) => "accepted"
  :primary, :let("x", :get("x"), :int(1))            => "no variable named x is in scope"
  :primary, :block([:let("x", :int(1), :int(2)), :set("x", :int(3))]) => "no variable named x is in scope"
}

test "a send needs as many arguments as its selector takes" {
  var runtime = Runtime<Text>.new()
  class = runtime.add_class("Order")
  price = runtime.add_selector("price", 2)
  total = runtime.add_selector("total")
  expect runtime.add_method(class, total, :primary, :send(:receiver, price, [
    :int(1),
  ])) fails :wrong_argument_count(2, 1)
}

test "a body may be 1000 expressions deep" {
  var body: Expr<Text> = :int(0)
  for _ in 1..1000 { body = :add(body, :int(1)) }
  expect verdict(:primary, body) == "accepted"
  expect verdict(:primary, :raise(body)) == "the body is more than 1000 expressions deep"
}
