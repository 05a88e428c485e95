import layered { DefinitionError, Runtime }

test "the mixins of a diamond come before the base that they share" {
  var runtime = Runtime<Text>.new()
  document = runtime.add_class("Document")
  taxed = runtime.add_mixin("Taxed", [document])
  audited = runtime.add_mixin("Audited", [document])
  invoice = runtime.add_class("Invoice", [audited, taxed])
  expect runtime.linearization(invoice) == ["Invoice", "Audited", "Taxed", "Document"]
  expect runtime.linearization(document) == ["Document"]
  expect runtime.find_class("Taxed") == taxed and runtime.find_class("taxed") is none
}

// This is Samuele Pedroni's example, with the order that Python gives it.
test "a child keeps the order of each of its parents" {
  var runtime = Runtime<Text>.new()
  o = runtime.add_class("O")
  [a, b, c, d, e] =
    ["A", "B", "C", "D", "E"].map(name => runtime.add_mixin(name, [o])) else panic("there are five")
  k1 = runtime.add_class("K1", [a, b, c])
  k2 = runtime.add_class("K2", [d, b, e])
  k3 = runtime.add_class("K3", [d, a])
  z = runtime.add_class("Z", [k1, k2, k3])
  expect runtime.linearization(z).join(" ") == "Z K1 K2 K3 D A B C E O"
}

test "parents that disagree are refused, and the name stays free" {
  var runtime = Runtime<Text>.new()
  x = runtime.add_mixin("X")
  y = runtime.add_mixin("Y")
  xy = runtime.add_class("XY", [x, y])
  yx = runtime.add_class("YX", [y, x])
  expect runtime.add_class("Both", [xy, yx]) fails :contradictory_order("Both", ["X", "Y"])
  expect runtime.find_class("Both") is none

  both = runtime.add_class("Both", [xy])
  expect runtime.linearization(both) == ["Both", "XY", "X", "Y"]
}

test "a parent can't be declared ahead of its own child" {
  var runtime = Runtime<Text>.new()
  base = runtime.add_class("Base")
  child = runtime.add_class("Child", [base])
  expect runtime.add_class("Odd", [base, child]) fails :contradictory_order("Odd", [
    "Base", "Child",
  ])
}

test "a name or a parent can't be given twice" {
  var runtime = Runtime<Text>.new()
  base = runtime.add_class("Base")
  expect runtime.add_mixin("Base") fails :name_taken("Base")
  expect runtime.add_class("Twin", [base, base]) fails :repeated_parent("Twin", "Base")
}

fn message(error: DefinitionError) -> Text { "{error}" }

test message {
  :name_taken("Base")                      => "the name Base is already taken"
  :repeated_parent("Twin", "Base")         => "Twin names Base as a parent twice"
  :contradictory_order("Both", ["X", "Y"]) => "Both has contradictory orders for X, Y"
  :method_exists("after Order.total")      => "after Order.total is already defined"
}
