import layered { Expr, Object, Request, Runtime }

test "calling the next method is one jump, and coming back is another" {
  var runtime = Runtime<Text>.new()
  price = runtime.add_selector("price", 1)
  item = runtime.add_class("Item")
  book = runtime.add_class("Book", [item])
  acme = runtime.add_layer("acme")
  runtime.add_method(item, price, :primary, :multiply(:argument(0), :argument(0)))
  runtime.add_method(book, price, :primary, :add(:next, :argument(0)))
  runtime.add_method(item, price, :before, :host("check", [:receiver]))
  runtime.add_method(item, price, :after, :host("log", []))
  runtime.add_method(item, price, :around, :next_with([:int(5)]), acme)
  expect runtime.bytecode(Request([acme]), book, price) == """
    around Item.price in acme
       0  r2 = 5
       1  jump 3
       2  return r2
    before Item.price
       3  r3 = r0
       4  r3 = host check(r3)
    primary Book.price
       5  jump 10
       6  r3 = r3 + r2
    after Item.price
       7  r4 = host log()
       8  r2 = r3
       9  jump 2
    primary Item.price
      10  r3 = r2 * r2
      11  jump 6

    """
}

test "a method that calls the next one twice leaves the way back in a register" {
  var runtime = Runtime<Text>.new()
  label = runtime.add_selector("label")
  item = runtime.add_class("Item")
  runtime.add_method(item, label, :primary, :text("tea"))
  runtime.add_method(item, label, :around, :join([:next, :next]))
  expect runtime.bytecode(Request(), item, label) == """
    around Item.label
       0  r1 = 0
       1  r1 = 1, which is a step unless it was 0
       2  jump 9, with the way back in r1
       3  r3 = r2
       4  r1 = 1, which is a step unless it was 0
       5  jump 9, with the way back in r1
       6  r4 = r2
       7  r1 = join(r3, r4)
       8  return r1
    primary Item.label
       9  r2 = "tea"
      10  jump back by r1

    """
}

test "a call with nothing to run has no bytecode" {
  var runtime = Runtime<Text>.new()
  label = runtime.add_selector("label")
  mixin = runtime.add_mixin("Labeled")
  item = runtime.add_class("Item")
  runtime.add_method(mixin, label, :primary, :text("tea"))
  runtime.add_method(item, label, :around, :text("tea"))
  expect runtime.bytecode(Request(), mixin, label) fails :mixin_has_no_objects("Labeled")
  expect runtime.bytecode(Request(), item, label) fails :no_primary_method("Item", "label")
}

test "a comparison is fused with its jump, and a small integer is part of its instruction" {
  var runtime = Runtime<Text>.new()
  price = runtime.add_selector("price", 1)
  item = runtime.add_class("Item")
  n = Expr<Text>.argument(0)
  smaller = Expr<Text>.send(:receiver, price, [:subtract(n, :int(1))])
  large = Expr<Text>.when(:less(n, :int(1 << 40)), smaller, :raise(:less(n, n)))
  runtime.add_method(
    item,
    price,
    :primary,
    :when(:less(n, :int(2)), :repeat(:equal(n, n), :next), large),
  )
  expect runtime.bytecode(Request(), item, price) == """
    primary Item.price
       0  jump 7 unless r1 < 2
       1  r2 = r1 == r1
       2  jump 5 unless r2
       3  fail, with no next method
       4  jump 1
       5  r2 = nil
       6  jump 15
       7  r2 = 1099511627776
       8  jump 13 unless r1 < r2
       9  r3 = r0
      10  r4 = r1 - 1
      11  r2 = r3.price(r4)
      12  jump 15
      13  r2 = r1 < r1
      14  raise r2
      15  return r2

    """
}

test "an integer that's written as a :constant is loaded by an instruction of its own" {
  var runtime = Runtime<Text>.new()
  (class, f) = (runtime.add_class("C"), runtime.add_selector("f", 1))
  runtime.add_method(class, f, :primary, :add(:add(:argument(0), :int(2)), :constant(:int(3))))
  expect runtime.send(Request(), Object { class, id: 1 }, f, [:int(10)], (_, _) => :nil) == :int(15)
  expect runtime.bytecode(Request(), class, f) == """
    primary C.f
       0  r2 = r1 + 2
       1  r3 = 3
       2  r2 = r2 + r3
       3  return r2

    """
}

test "a selector can't take so many arguments that its registers couldn't be numbered" {
  var runtime = Runtime<Text>.new()
  expect runtime.add_selector("wide", each(u32.max_value(), 65_536)) fails :too_many_arguments(_)
  (wide, item) = (runtime.add_selector("wide", 65_535), runtime.add_class("Item"))
  runtime.add_method(item, wide, :primary, :argument(65_534))
  expect runtime.bytecode(Request(), item, wide).contains("r65536 = r65535")
}

test "a text's quotes and line breaks can't be taken for part of the listing" {
  var runtime = Runtime<Text>.new()
  (label, item) = (runtime.add_selector("label"), runtime.add_class("Item"))
  runtime.add_method(item, label, :primary, :text("12\"\nafter Item.label"))
  expect runtime.bytecode(Request(), item, label).lines()
    == ["primary Item.label", `   0  r1 = "12\"\nafter Item.label"`, "   1  return r1"]
}
