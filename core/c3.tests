fn merged(words: [Str]) -> Text { merge(words.map(word => copy word.bytes)).utf8_lossy() }

test merged {
  []                     => ""
  ["", "ab"]             => "ab"
  ["ao", "bo", "ab"]     => "abo"
  ["bdeo", "cdfo", "bc"] => "bcdefo"
  ["bedo", "cdfo", "bc"] => "becdfo"
}

test "a contradiction names the items that block each other" {
  expect merged(["axyo", "byxo", "ab"]) fails Contradiction { items: ['x', 'y'] }
  expect merged(["aa"]) fails Contradiction { items: ['a'] }
}

// With only four items, generated lists often overlap.
type Item = a | b | c | d
type Lists = List<List<Item>> where it.size <= 4

// C3's merge as its paper gives it.
fn plain_merge(lists: [List<Item>]) -> List<Item>? {
  var rest = lists.filter(list => not list.is_empty()), order = List<Item>()
  while not rest.is_empty() {
    heads = rest.map(list => list[0])
    item = try heads.first_where(head => not rest.any(list => list[1..].has(head)))
    order.push(item)
    for edit list in rest { list.retain(other => other != item) }
    rest.retain(list => not list.is_empty())
  }

  order
}

// Tries every ranking of the four items.
fn some_order_fits(lists: [List<Item>]) -> Bool {
  for number in 0..256 {
    ranks = [number & 3, (number >> 2) & 3, (number >> 4) & 3, number >> 6]
    if lists.all(list => rises(list.map(item => ranks[Int(item)]))) { return true }
  }

  false
}

fn rises(ranks: [Int]) -> Bool { ranks.is_sorted() and Set.of(ranks).size == ranks.size }

test "it gives the paper's order, and refuses only when no order fits" (drawn: Lists) {
  // Most drawn lists repeat an item, which is refused at once, so they're tried both ways.
  lists = if each(true, false) { copy drawn } else { drawn.map(list => Set.of(list).keys()) }
  match plain_merge(lists) {
    some(order) => expect merge(lists) == order and some_order_fits(lists)
    none => {
      expect merge(lists) fails Contradiction { .. }
      expect not some_order_fits(lists)
    }
  }
}
