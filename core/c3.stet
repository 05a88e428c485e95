// The merge at the heart of C3 linearization.

part proofs/c3

// No order can keep all of the lists' orders. Each of these items had to wait for one of them.
pub data Contradiction<T> { items: List<T> }

// Joins the lists into one order that keeps the order of each. At every step it takes the first
// list's head that no list wants later, as C3 prescribes.
pub fn merge<T: Key + Copy + Owned>(lists: [List<T>]) -> List<T> fails Contradiction<T> {
  claim if succeeds { has_no_repeats(result) and keeps_all(result, lists) }
  claim if succeeds {
    every item in result {
      any list in lists { list.has(item) }
    }
  }

  // It only gives up if every order would break one of the lists.
  claim if fails {
    every order: List<T> { not keeps_all(order, lists) }
  }

  var merged = List<T>(), rests = lists.map(list => list[..]), waiting = count_waiting(rests)
  while first_free_head(rests, waiting) is some(item) {
    invariant every i, list in lists { is_progress(merged, list, rests[i]) }
    invariant has_no_repeats(merged)

    spec before = merged
    spec rests_before = rests
    merged.push(item)
    remove_heads(edit rests, edit waiting, item)
    prove every i, list in lists { is_progress(merged, list, rests[i]) } by {
      progress_step(before, list, rests_before[i], item)
    }
  }

  if rests.any(rest => not rest.is_empty()) {
    prove every order: List<T> { not keeps_all(order, lists) } by {
      stuck_has_no_order(order, lists, rests)
    }

    fail Contradiction { items: Set.of(rests.filter_map(rest => rest.first())).keys() }
  }

  merged
}

// How often each item occurs behind a list's head. The counts save searching the lists' tails.
fn count_waiting<T: Key + Copy + Owned>(rests: [[T]]) -> Map<T, Int> {
  claim counts_match(result, rests)

  var waiting = Map<T, Int>()
  for i, rest in rests {
    invariant counts_match(waiting, rests[..i])

    if rest.is_empty() { continue }
    tail = rest[1..]
    spec before = waiting
    for at, item in tail {
      invariant every x: T {
        (waiting.get(x) else 0) == (before.get(x) else 0) + tail[..at].count(y => y == x)
      }

      prove every x: T {
        tail[..at + 1].count(y => y == x) == tail[..at].count(y => y == x) + Int(item == x)
      }

      waiting.get_or_insert(item, 0) += 1
    }
  }

  waiting
}

fn first_free_head<T: Key + Copy + Owned>(rests: [[T]], waiting: Map<T, Int>) -> T? {
  proved require counts_match(waiting, rests)

  claim if result is some(item) {
    (any rest in rests { rest.size > 0 and rest[0] == item })
      and every rest in rests { behind(rest, item) == 0 }
  } else {
    every rest in rests {
      rest.size == 0 or any other in rests { behind(other, rest[0]) > 0 }
    }
  }

  for rest in rests {
    if rest.first() is some(head) and (waiting.get(head) else 0) == 0 { return head }
  }

  none
}

fn remove_heads<T: Key + Copy + Owned>(edit rests: List<[T]>, edit waiting: Map<T, Int>, item: T) {
  proved require counts_match(waiting, rests)

  claim counts_match(waiting, rests) and rests.size == old rests.size
  claim every i, rest in old rests { rests[i] == without_head(rest, item) }

  for i in 0..rests.size {
    invariant counts_match(waiting, rests) and rests.size == old rests.size

    if rests[i].first() != item { continue }
    rests[i] = rests[i][1..]
    if rests[i].first() is some(head) { waiting[head] -= 1 }
  }
}

pub spec fn has_no_repeats<T: Exact + Equal>(order: [T]) -> Bool {
  every j in 0..order.size {
    every i in 0..j { order[i] != order[j] }
  }
}

// Where an item first occurs.
pub spec fn rank<T: Exact + Equal>(order: [T], item: T) -> Int {
  order.find_where(x => x == item) else order.size
}

// Every item of the list is in the order, and after those that the list has before it.
pub spec fn keeps<T: Exact + Equal>(order: [T], list: [T]) -> Bool {
  every j in 0..list.size {
    order.has(list[j]) and every i in 0..j { rank(order, list[i]) < rank(order, list[j]) }
  }
}

pub spec fn keeps_all<T: Exact + Equal>(order: [T], lists: [List<T>]) -> Bool {
  every list in lists { keeps(order, list) }
}
