// The terms and lemmas that the merge's proof uses.

part of c3

// How often the item occurs in the list, apart from at its head.
spec fn behind<T: Exact + Equal>(rest: [T], item: T) -> Int {
  claim result >= 0

  if rest.size == 0 { 0 } else { rest[1..].count(x => x == item) }
}

spec fn times_behind<T: Exact + Equal>(rests: [[T]], item: T) -> Int {
  rests.sum(rest => behind(rest, item))
}

spec fn counts_match<T: Key + Copy>(waiting: Map<T, Int>, rests: [[T]]) -> Bool {
  every item: T { (waiting.get(item) else 0) == times_behind(rests, item) }
}

spec fn without_head<T: Exact + Equal>(rest: [T], item: T) -> [T] {
  if rest.size > 0 and rest[0] == item { rest[1..] } else { rest }
}

spec fn is_suffix<T: Exact + Equal>(rest: [T], list: [T]) -> Bool {
  rest.size <= list.size and rest == list[list.size - rest.size..]
}

// The list's items before `rest` have been merged, and the others haven't.
spec fn is_progress<T: Exact + Equal>(merged: [T], list: [T], rest: [T]) -> Bool {
  is_suffix(rest, list)
    and keeps(merged, list[..list.size - rest.size])
    and every item in rest { not merged.has(item) }
}

proof fn progress_step<T: Exact + Equal>(merged: [T], list: [T], rest: [T], item: T) {
  require is_progress(merged, list, rest), behind(rest, item) == 0
  claim is_progress(merged + [item], list, without_head(rest, item))
}

proof fn stuck_has_no_order<T: Exact + Equal>(order: [T], lists: [List<T>], rests: [[T]]) {
  require rests.size == lists.size, every i, list in lists { is_suffix(rests[i], list) }
  require any rest in rests { rest.size > 0 }
  require every rest in rests {
    rest.size == 0 or any other in rests { behind(other, rest[0]) > 0 }
  }

  claim not keeps_all(order, lists)

  if keeps_all(order, lists) and rests.find_where(rest => rest.size > 0) is some(i) {
    no_head_is_first(order, lists, rests, i)
  }
}

// Each head waits for another head, which the order has to rank earlier, and that can't go on.
proof fn no_head_is_first<T: Exact + Equal>(order: [T], lists: [List<T>], rests: [[T]], i: Int) {
  require rests.size == lists.size, every k, list in lists { is_suffix(rests[k], list) }
  require every rest in rests {
    rest.size == 0 or any other in rests { behind(other, rest[0]) > 0 }
  }

  require 0 <= i < rests.size, rests[i].size > 0
  decreases rank(order, rests[i][0])
  claim not keeps_all(order, lists)

  head = rests[i][0]
  if keeps_all(order, lists) and rests.find_where(other => behind(other, head) > 0) is some(k) {
    no_head_is_first(order, lists, rests, k)
  }
}

pub proof fn keeping_is_transitive<T: Exact + Equal>(order: [T], middle: [T], list: [T]) {
  require keeps(order, middle), keeps(middle, list)
  claim keeps(order, list)
}

pub proof fn rank_grows<T: Exact + Equal>(order: [T], list: [T], at: Int) {
  require keeps(order, list), 0 <= at < list.size
  claim rank(order, list[0]) + at <= rank(order, list[at])

  if at > 0 { rank_grows(order, list, at - 1) }
}

pub proof fn tail_is_kept<T: Exact + Equal>(order: [T]) {
  require order.size > 0, has_no_repeats(order)
  claim keeps(order, order) and keeps(order, order[1..])
}
