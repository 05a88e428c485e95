// The terms and lemmas that the proofs of the index and its search use.

part of index

spec fn is_at(method: Method, site: Site) -> Bool {
  method.selector == site.selector
    and method.class == site.class
    and layer_rank(method) + 1 == site.layer
}

spec fn is_filed(sites: Map<Site, Roles>, method: Method, id: Int) -> Bool {
  every site: Site {
    if is_at(method, site) {
      sites.get(site) is some(roles) and roles[Int(method.role)] == id + 1
    }
  }
}

spec fn are_at(roles: Roles, site: Site, all: [Method]) -> Bool {
  every role in 0..4 {
    roles[role] == 0
      or (all.get(roles[role] - 1) is some(method)
        and is_at(method, site)
        and Int(method.role) == role)
  }
}

spec fn is_sketched(owners: [Owners], layer_owners: [Sketch<4>], method: Method) -> Bool {
  own = owners.get(method.selector.number) else return false
  layer = method.layer else return own.base.has(method.class)
  at = own.layers.get(layer.number % layer_spread) else 0
  0 < at < layer_owners.size and layer_owners[at].has(method.class)
}

spec fn has_owners(sketch: Sketch<4>, all: [Method], selector: Selector, layers: [Layer]) -> Bool {
  every method in all {
    if method.selector == selector and method.layer is some(layer) and layers.has(layer) {
      sketch.has(method.class)
    }
  }
}

// It's more than any site's layer.
const above_layers = 1 << 33

// The search has passed the method, once it's at this class of the order and this site's layer.
spec fn is_passed(method: Method, order: [Class], at: Int, layer: Int) -> Bool {
  rank(order, method.class) < at
    or (rank(order, method.class) == at and layer_rank(method) + 1 >= layer)
}

// The sites have just those of the call's methods that the search has passed, most specific first.
spec fn are_sites_until(
  sites: [Roles],
  all: [Method],
  order: [Class],
  selector: Selector,
  active: ActiveLayers,
  at: Int,
  layer: Int,
) -> Bool {
  opaque

  has_no_others = every roles in sites {
    every role in 0..4 {
      roles[role] == 0
        or (all.get(roles[role] - 1) is some(method)
          and Int(method.role) == role
          and is_for(method, order, selector, active)
          and is_passed(method, order, at, layer))
    }
  }

  has_all = every id, method in all {
    if is_for(method, order, selector, active) and is_passed(method, order, at, layer) {
      any roles in sites { roles[Int(method.role)] == id + 1 }
    }
  }

  has_no_others and has_all and every j in 0..sites.size {
    every i in 0..j {
      every role in 0..4 {
        if sites[i][role] != 0 and sites[j][role] != 0 {
          is_more_specific(all[sites[i][role] - 1], all[sites[j][role] - 1], order)
        }
      }
    }
  }
}

spec fn are_sites_of(
  sites: [Roles],
  all: [Method],
  order: [Class],
  selector: Selector,
  active: ActiveLayers,
) -> Bool {
  are_sites_until(sites, all, order, selector, active, order.size, above_layers)
}

proof fn next_site(
  index: MethodIndex,
  found: [Roles],
  order: [Class],
  active: ActiveLayers,
  at: Int,
  passed: Int,
  site: Site,
) {
  require has_no_repeats(order), order.get(at) == site.class, site.layer < passed
  require are_sites_until(found, index.methods, order, site.selector, active, at, passed)
  require site.layer == 0 or any layer in active.layers { layer.number + 1 == site.layer }
  require every method in index.methods {
    if method.class == site.class and is_for(method, order, site.selector, active) {
      not site.layer < layer_rank(method) + 1 < passed
    }
  }

  claim if index.sites.get(site) is some(roles) {
    are_sites_until(found + [roles], index.methods, order, site.selector, active, at, site.layer)
  } else {
    are_sites_until(found, index.methods, order, site.selector, active, at, site.layer)
  }
}

proof fn next_class(
  sites: [Roles],
  all: [Method],
  order: [Class],
  selector: Selector,
  active: ActiveLayers,
  at: Int,
) {
  require are_sites_until(sites, all, order, selector, active, at, 0)
  claim are_sites_until(sites, all, order, selector, active, at + 1, above_layers)
}

proof fn sites_hold_in_full_order(
  sites: [Roles],
  all: [Method],
  owners: [Class],
  order: [Class],
  selector: Selector,
  active: ActiveLayers,
) {
  require keeps(order, owners), are_sites_of(sites, all, owners, selector, active)
  require every method in all {
    if is_for(method, order, selector, active) { owners.has(method.class) }
  }

  claim are_sites_of(sites, all, order, selector, active)
}

// The sites' methods of one role.
spec fn column(sites: [Roles], role: Role) -> [MethodId] {
  claim every id: MethodId {
    result.has(id) == any roles in sites { roles[Int(role)] == id + 1 }
  }

  last = sites.last() else return []
  earlier = column(sites[..sites.size - 1], role)
  if last[Int(role)] == 0 { earlier } else { earlier + [MethodId(last[Int(role)] - 1)] }
}

// The sites' methods of the outermost roles.
spec fn columns(sites: [Roles], count: Int) -> [MethodId] {
  if 0 < count <= 4 {
    columns(sites, count - 1) + column(sites, outermost_first[count - 1])
  } else {
    []
  }
}

proof fn columns_make_a_chain(
  sites: [Roles],
  all: [Method],
  order: [Class],
  selector: Selector,
  active: ActiveLayers,
) {
  require are_sites_of(sites, all, order, selector, active)
  claim is_chain(columns(sites, 4), all, order, selector, active)

  first_columns(sites, all, order, selector, active, 4)
}

proof fn first_columns(
  sites: [Roles],
  all: [Method],
  order: [Class],
  selector: Selector,
  active: ActiveLayers,
  count: Int,
) {
  require are_sites_of(sites, all, order, selector, active), 0 <= count <= 4
  claim every id: MethodId {
    columns(sites, count).has(id)
      == (id < all.size
        and is_for(all[id], order, selector, active)
        and depth(all[id].role) < count)
  }

  claim is_nested(columns(sites, count), all, order)

  if count > 0 {
    role = outermost_first[count - 1]
    first_columns(sites, all, order, selector, active, count - 1)
    column_has_its_role(sites, all, order, selector, active, role)
    column_is_nested(sites, all, order, role)
  }
}

proof fn column_has_its_role(
  sites: [Roles],
  all: [Method],
  order: [Class],
  selector: Selector,
  active: ActiveLayers,
  role: Role,
) {
  require are_sites_of(sites, all, order, selector, active)
  claim every id: MethodId {
    column(sites, role).has(id)
      == (id < all.size and is_for(all[id], order, selector, active) and all[id].role == role)
  }
}

proof fn column_is_nested(sites: [Roles], all: [Method], order: [Class], role: Role) {
  require every roles in sites { roles[Int(role)] <= all.size }
  require every j in 0..sites.size {
    every i in 0..j {
      (outer, inner) = (sites[i][Int(role)], sites[j][Int(role)])
      outer == 0 or inner == 0 or wraps(all[outer - 1], all[inner - 1], order)
    }
  }

  claim is_nested(column(sites, role), all, order)

  if sites.size > 0 { column_is_nested(sites[..sites.size - 1], all, order, role) }
}
