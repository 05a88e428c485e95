// The lemmas that show that a chain is in order.

part of methods

proof fn holds_in_full_order(methods: [Method], owners: [Class], order: [Class]) {
  require keeps(order, owners), is_most_specific_first(methods, owners)
  require every method in methods { owners.has(method.class) }
  claim is_most_specific_first(methods, order)
}

spec fn is_group(methods: [Method], role: Role, order: [Class]) -> Bool {
  is_most_specific_first(methods, order) and every method in methods { method.role == role }
}

proof fn roles_join_in_order(
  arounds: [Method],
  befores: [Method],
  primaries: [Method],
  afters: [Method],
  order: [Class],
) {
  require is_group(arounds, :around, order), is_group(befores, :before, order)
  require is_group(primaries, :primary, order), is_group(afters, :after, order)
  claim is_in_order(arounds + befores + primaries + afters.reversed(), order)
}

// Only one list has a call's methods in order.
pub proof fn one_listing(
  listing: [Method],
  ids: [MethodId],
  all: [Method],
  order: [Class],
  selector: Selector,
  active: ActiveLayers,
) {
  require all.size <= 1 << 32,
    is_chain(ids, all, order, selector, active),
    is_in_order(listing, order)
  require every method: Method {
    listing.has(method) == (all.has(method) and is_for(method, order, selector, active))
  }

  claim listing == as_listed(with_ids(all, ids))

  nested = with_ids(all, ids)
  prove every method: Method { nested.has(method) == listing.has(method) }
  nested_is_listed_in_order(nested, order)
  same_members_sorted(listing, as_listed(nested), (a, b) => comes_before(a, b, order))
}

proof fn nested_is_listed_in_order(nested: [Method], order: [Class]) {
  require every j in 0..nested.size {
    every i in 0..j { wraps(nested[i], nested[j], order) }
  }

  claim is_in_order(as_listed(nested), order)
  claim every method: Method { as_listed(nested).has(method) == nested.has(method) }

  prove is_in_order(nested.filter(method => method.role is not :after), order)
  prove is_in_order(nested.filter(method => method.role is :after).reversed(), order)
}
