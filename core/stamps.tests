// The claims about handles call `of` too, so they'd all hold if every name had one stamp.
test "names that are nearly the same have different stamps" {
  names = List.filled_by(10_000, number => "client {number}")
  expect Set.of(names.map(name => of(name))).size == names.size
  expect of("acme") != of(each("Acme", "amce", "acme ", ""))
}
