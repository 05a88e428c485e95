// The merge at the heart of C3 linearization.

// No order can keep all of the lists' orders. Each of these items had to wait for one of them.
pub data Contradiction<T> { items: List<T> }

// Joins the lists into one order that keeps the order of each. At every step it takes the first
// list's head that no list wants later, as C3 prescribes.
pub fn merge<T: Key + Copy + Owned>(lists: [List<T>]) -> List<T> fails Contradiction<T> {
  // How often each item occurs behind a list's head. The counts save searching the lists' tails.
  var waiting = Map<T, Int>()
  for list in lists {
    for at in 1..list.size { waiting.increment(list[at]) }
  }

  var merged = List<T>(), heads = List.filled(lists.size, 0)
  while first_free_head(lists, heads, waiting) is some(item) {
    merged.push(item)
    for i, list in lists {
      if list.get(heads[i]) != item { continue }
      heads[i] += 1
      if list.get(heads[i]) is some(head) { waiting[head] -= 1 }
    }
  }

  var stuck = Set<T>()
  for i, list in lists {
    if list.get(heads[i]) is some(head) { stuck.add(head) }
  }

  if not stuck.is_empty() { fail Contradiction { items: stuck.keys() } }
  merged
}

fn first_free_head<T: Key + Copy + Owned>(
  lists: [List<T>],
  heads: [Int],
  waiting: Map<T, Int>,
) -> T? {
  for i, list in lists {
    if list.get(heads[i]) is some(head) and (waiting.get(head) else 0) == 0 { return head }
  }

  none
}
