// The terms and lemmas that the proofs of the index and its search use.

part of index

spec fn is_at(method: Method, site: Site) -> Bool {
  method.selector == site.selector
    and method.class == site.class
    and layer_rank(method) + 1 == site.layer
}

spec fn is_filed(sites: Map<Site, Roles>, method: Method, id: Int) -> Bool {
  every site: Site {
    if is_at(method, site) {
      sites.get(site) is some(roles) and roles[Int(method.role)] == id + 1
    }
  }
}

spec fn are_at(roles: Roles, site: Site, all: [Method]) -> Bool {
  every role in 0..4 {
    roles[role] == 0
      or (all.get(roles[role] - 1) is some(method)
        and is_at(method, site)
        and Int(method.role) == role)
  }
}

spec fn is_sketched(owners: [Owners], layer_owners: [Sketch<4>], method: Method) -> Bool {
  own = owners.get(method.selector.number) else return false
  layer = method.layer else return own.base.has(method.class)
  at = own.layers.get(layer.number % layer_spread) else 0
  0 < at < layer_owners.size and layer_owners[at].has(method.class)
}
