// The cache packs layer sets, classes and selectors into small tables. With this many of each,
// several have to share every place in those, and each call still has to run its own methods.

import layered { Class, Object, Request, Runtime, Selector }

const crowd = 1100

// A call, and the text that its methods make.
data Call { request: Request, class: Class, selector: Selector, answer: Text }

// The second round finds everything cached, and begins with the latest calls.
fn expect_own_answers(edit runtime: Runtime<Text>, calls: [Call]) {
  for call in calls + calls.reversed()[..] {
    object = Object { class: call.class, id: 1 }
    expect "{runtime.send(call.request, object, call.selector, [], (_, _) => :nil)}" == call.answer
  }
}

test "a client never runs another's layer, however many clients there are" {
  var runtime = Runtime<Text>.new()
  (class, selector) = (runtime.add_class("Order"), runtime.add_selector("owner"))
  calls = List.filled_by(crowd, number => {
    answer = "client {number}"
    layer = runtime.add_layer(answer)
    runtime.add_method(class, selector, :primary, :text(answer), layer)
    Call { request: Request([layer]), class, selector, answer }
  })

  expect_own_answers(edit runtime, calls)
}

test "a class never runs another's method, however many classes there are" {
  var runtime = Runtime<Text>.new()
  selector = runtime.add_selector("name")
  calls = List.filled_by(crowd, number => {
    answer = "C{number}"
    class = runtime.add_class(answer)
    runtime.add_method(class, selector, :primary, :text(answer))
    Call { request: Request(), class, selector, answer }
  })

  expect_own_answers(edit runtime, calls)
}

test "a selector never runs another's method, however many selectors there are" {
  var runtime = Runtime<Text>.new()
  class = runtime.add_class("Order")
  calls = List.filled_by(crowd, number => {
    answer = "s{number}"
    selector = runtime.add_selector(answer)
    runtime.add_method(class, selector, :primary, :text(answer))
    Call { request: Request(), class, selector, answer }
  })

  expect_own_answers(edit runtime, calls)
}

// Each layer has a method on one of the two classes, so the cache can leave it out for the other.
test "every set of nine layers runs all of its own methods, and no others" {
  var runtime = Runtime<Text>.new(), calls = List<Call>()
  selector = runtime.add_selector("layers")
  classes = [runtime.add_class("Even"), runtime.add_class("Odd")]
  layers = List.filled_by(9, number => runtime.add_layer("L{number}"))
  for class in classes { runtime.add_method(class, selector, :primary, :text("")) }
  for number, layer in layers {
    runtime.add_method(classes[number % 2], selector, :around, :join([:next, :int(number)]), layer)
  }

  for bits in 0..1 << layers.size {
    on = layers.filter(layer => (bits >> layer.number) & 1 == 1)
    for parity, class in classes {
      own = on.filter(layer => layer.number % 2 == parity)
      answer = own.map(layer => "{layer.number}").join("")
      calls.push(Call { request: Request(on), class, selector, answer })
    }
  }

  expect_own_answers(edit runtime, calls)
}

test "each of a crowd of classes, layers and selectors is found by its own name" {
  var runtime = Runtime<Text>.new()
  names = List.filled_by(crowd, number => "Name {number}")
  added = names.map(
    name => (runtime.add_class(name), runtime.add_layer(name), runtime.add_selector(name))
  )
  for at, (class, layer, selector) in added {
    expect runtime.find_class(names[at]) == class and runtime.find_layer(names[at]) == layer
    expect runtime.find_selector(names[at]) == selector
  }

  expect runtime.find_layer("name 1") is none and runtime.find_selector("name 1") is none
}
