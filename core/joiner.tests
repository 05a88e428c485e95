// Calling the next method has to be a jump in the packed form too, since that's what usually runs.

import ./bodies { Expr }
import ./chains { Chains }
import ./definitions { Definitions }
import ./encoding { Encoded }
import ./methods { Method, MethodId, Role }

// Packs the methods, which are given outermost first, and follows the code's jumps from its entry
// to its finish. It names the method and the kind of each instruction on the way.
fn path(bodies: [(Role, Expr<Text>)]) -> List<Text> {
  var definitions = Definitions<Text>.new(), joined = Chains(1 << 16)
  selector = definitions.add_selector("price", 1)
  for number, (role, body) in bodies {
    class = definitions.add_class("m{number}", [], is_mixin: false)
    definitions.add_method(Method { class, selector, role, layer: none }, body)
  }

  id = joined.find_or_add(definitions, List.filled_by(bodies.size, number => MethodId(number)))
  linked = joined.linked(definitions, id)
  expect linked.is_packed()

  code = copy joined.packed(linked)
  var steps = List<Text>(), address: Size = linked.entry, constants = [0; packed.frame_limit]
  for _ in 0..code.size {
    op = Encoded.at(code, address)
    if op.kind() is :finish { return steps }
    method = joined.method_at(definitions, linked, u32(address))
    steps.push("{definitions.classes.names.of(method.class)} {op.kind().name}")

    // A way back that's kept in a register was put there as a constant.
    address = if op.kind() is :jump_back {
      address + constants[op.b()] * instruction_bytes
    } else {
      op.next()
    }

    constants[op.into()] = op.addend()
  }

  panic("the chain never finishes")
}

// The first method loads its new argument, and later copies the result down from above that.
test "the jumps to the next method and back take no instruction of their own" {
  expect path([
    (:around, :multiply(:next_with([:int(5)]), :int(2))),
    (:after, :host("log", [])),
    (:before, :host("check", [])),
    (:primary, :subtract(:next, :argument(0))),
    (:primary, :multiply(:argument(0), :argument(0))),
  ]) == ["m0 add", "m2 host", "m4 multiply", "m3 subtract", "m1 host", "m0 move", "m0 scale"]
}

test "a method that only calls the next one costs nothing" {
  passing = List.filled(200, (each(Role.around, :primary), Expr<Text>.next))
  expect path(passing + [(Role.primary, Expr<Text>.text("tea"))].list()) == ["m200 load"]
}

test "each of a long chain's methods comes straight back to the one that called it" {
  adding = List.filled(1000, (Role.around, Expr<Text>.add(:next, :int(1))))
  expect path(adding + [(Role.primary, Expr<Text>.int(0))].list())
    == List.filled_by(1001, i => "m{1000 - i} add")
}

// The method begins by noting that it hasn't called the next one yet.
test "each of several calls copies its argument and its result, and still only jumps" {
  call: List<Text> = ["m0 move", "m0 count_next", "m1 load", "m0 jump_back", "m0 move"]
  expect path([(:around, :join([:next, :next])), (:primary, :text("tea"))])
    == [copy "m0 add"].list() + call + call + ["m0 join"]
}
