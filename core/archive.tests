fn round_trip(tree: Tree) -> Tree {
  var archive = Archive<ActionId>.new()
  _ = archive.add(:text("an earlier body"))
  archive.tree(archive.add(tree))
}

test "every kind of expression comes back as it went in" (
  number: Int,
  text: Text,
  small: u32,
  object: Object,
  selector: SelectorHandle,
) {
  constants: List<Tree> = [Value.nil, :bool(true), :bool(false), :int(number), :object(object)].map(
    value => Tree.constant(value)
  )
  (a, b) = (Tree.int(number), Tree.text(text))
  tree = Tree.block([
    :join(constants),
    :let(text, :receiver, :set(text, :get(text))),
    :when(:less(a, b), :equal(a, b), :repeat(:has_next, :next)),
    :add(:subtract(a, b), :multiply(:divide(a, b), :argument(small))),
    :send(a, selector, [b, :next_with([a, b])]),
    :raise(:host(0, [a, :block([])])),
  ])

  expect round_trip(tree) == tree
  expect round_trip(:constant(Value.of_text(text))) == b
}

test "each host expression refers to its own action" {
  var archive = Archive<Text>.new()
  start = archive.add(:host("outer", [:host("inner", [])]))
  expect archive.tree(start) == :host(1, [:host(0, [])]) and archive.actions == ["inner", "outer"]
}
