test "an IdSet has just what a Set would" (ids: List<Id>, other: Id) {
  var set = IdSet.new(), plain = Set<u32>()
  for id in ids + ids.map(id => id % 50 + 1) { expect set.add(id) == plain.add(id) }
  for id in plain { expect set.has(id) }
  expect set.has(other) == plain.has(other)
}

test "an IdMap finds each of an id's values" (ids: List<Id>, other: Id) {
  var map = IdMap.new()
  twice = ids + ids
  for at, id in twice { map.add(id, u32(at)) }
  for at, id in twice {
    expect map.find(id, value => value == at) == u32(at)
    expect map.get(id) is some(value) and twice[value] == id
  }

  expect (map.get(other) is not none) == ids.has(other)
}
