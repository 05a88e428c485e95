// Numbers each class and selector that's called, so that the cache's tables can have small keys.

import ./classes { Class }
import ./selectors { Selector }
import ./tables { Id }

pub type CallId = Id

// A selector's calls are numbered for this many classes at a time.
const page_size = 64

pub type CallIds {
  // For each selector and page of classes, the first of its CallIds, or 0 if it has none yet.
  pages: List<List<u32>> = [],
  page_count: u32 = 0,
  // The selector and the page of classes that each run of CallIds went to.
  owners: ProofOnly<List<(u32, u32)>> = proof_only([]),
}
  claim @owners.size == @page_count
  claim every selector, firsts in @pages {
    every page, first in firsts {
      first == 0
        or (first % page_size == 0
          and @owners.get(Int(first) / page_size - 1) is some(owner)
          and owner.0 == selector
          and owner.1 == page)
    }
  }

pub fn CallIds.new() -> CallIds { CallIds {} }

pub inline fn CallIds.get_or_add(edit self, class: Class, selector: Selector) -> CallId {
  claim @is_taken(result) and @extends(old self)

  // No other call has this id.
  claim every other: Class {
    every sent: Selector {
      @names(result, other, sent) == (other == class and sent == selector)
    }
  }

  page = class.number / page_size
  var first = @pages.get(selector.number)?.get(page) else 0
  if first == 0 { first = @add_page(selector, page) }
  first + class.number % page_size
}

fn CallIds.add_page(edit self, selector: Selector, page: u32) -> u32 {
  proved require @first(selector, page) == 0
  claim result == @first(selector, page) and result != 0 and @extends(old self)

  @pages.grow_to(selector.number + 1, [])
  @pages[selector.number].grow_to(page + 1, 0)
  @page_count += 1
  @owners = proof_only(@owners + [(selector.number, page)])
  @pages[selector.number][page] = @page_count * page_size
  @page_count * page_size
}

spec fn CallIds.first(self, selector: Selector, page: Int) -> Int {
  if @pages.get(selector.number) is some(firsts) { firsts.get(page) else 0 } else { 0 }
}

pub spec fn CallIds.names(self, id: CallId, class: Class, selector: Selector) -> Bool {
  opaque

  first = @first(selector, class.number / page_size)
  first != 0 and id == first + class.number % page_size
}

pub spec fn CallIds.is_taken(self, id: CallId) -> Bool { id < (@page_count + 1) * page_size }

// The ids that were taken still mean what they did.
pub spec fn CallIds.extends(self, earlier: CallIds) -> Bool {
  @page_count >= earlier.page_count and every id: CallId {
    every class: Class {
      every selector: Selector {
        if earlier.is_taken(id) {
          @names(id, class, selector) == earlier.names(id, class, selector)
        }
      }
    }
  }
}
