// The lemmas that show that a chain is in order.

part of methods

proof fn holds_in_full_order(methods: [Method], owners: [Class], order: [Class]) {
  require keeps(order, owners), is_most_specific_first(methods, owners)
  require every method in methods { owners.has(method.class) }
  claim is_most_specific_first(methods, order)
}

spec fn is_group(methods: [Method], role: Role, order: [Class]) -> Bool {
  is_most_specific_first(methods, order) and every method in methods { method.role == role }
}

proof fn roles_join_in_order(
  arounds: [Method],
  befores: [Method],
  primaries: [Method],
  afters: [Method],
  order: [Class],
) {
  require is_group(arounds, :around, order), is_group(befores, :before, order)
  require is_group(primaries, :primary, order), is_group(afters, :after, order)
  claim is_in_order(arounds + befores + primaries + afters.reversed(), order)
}
