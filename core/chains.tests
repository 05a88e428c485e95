import random
import ./bodies { Expr }
import ./cache { Cache }
import ./code_store { usual_ring_bytes }
import ./encoding { chunk_bytes }
import ./layers { Request }
import ./limits { Limits }
import ./machine { Machine }
import ./names
import ./selectors { Selector }
import ./values { Object }

// Methods of three lengths, to make chains from.
type Product {
  definitions: Definitions<Text>,
  short: List<MethodId>,
  // These take 4 KB each when they're packed.
  long: List<MethodId>,
  // This takes about 5 KB as plain code.
  unpackable: MethodId,
}

fn Product.new() -> Product {
  var definitions = Definitions<Text>.new()
  price = definitions.add_selector("price", 0)
  short = List.filled_by(20, number => {
    body = additions(:when(:has_next, :next, :int(0)), 1 + number % 5, addend: number + 1)
    add_primary(edit definitions, price, body)
  })

  long = List.filled_by(4, _ => add_primary(edit definitions, price, additions(:next, 250)))
  unpackable = add_primary(edit definitions, price, additions(:int(0), 300))
  Product { definitions, short, long, unpackable }
}

// Each method gets a class of its own.
fn add_primary(
  edit definitions: Definitions<Text>,
  selector: Selector,
  body: Expr<Text>,
) -> MethodId {
  id = MethodId(definitions.methods.count())
  class = definitions.add_class("C{id}", [], is_mixin: false)
  definitions.add_method(Method { class, selector, role: :primary, layer: none }, body)
  id
}

fn additions(first: Expr<Text>, count: Int, addend: Int = 1) -> Expr<Text> {
  var body = first
  for _ in 0..count { body = :add(body, :int(addend)) }
  body
}

// The short methods whose bits are set.
fn Product.chosen(self, bits: Int) -> List<MethodId> {
  var ids = List<MethodId>()
  for at, id in @short {
    if (bits >> at) & 1 == 1 { ids.push(id) }
  }

  ids
}

fn Chains.link_methods(edit self, product: Product, ids: [MethodId]) -> Linked {
  @linked(product.definitions, @find_or_add(product.definitions, ids))
}

fn Chains.link_short(edit self, product: Product, bits: Int) -> Linked {
  @link_methods(product, product.chosen(bits))
}

// They're searched for, so that the test still means something if the hash is changed.
fn look_alikes(product: Product) -> (List<MethodId>, List<MethodId>) {
  var seen = Map<(Int, Id), Int>()
  for bits in 1..1 << product.short.size {
    ids = product.chosen(bits)
    if seen.put((ids.size, hash(ids)), bits) is some(earlier) {
      return (product.chosen(earlier), ids)
    }
  }

  panic("a million lists are enough for two to share a hash of 32 bits")
}

test "two chains of one length and one hash aren't taken for each other" {
  product = Product.new()
  (ours, theirs) = look_alikes(product)
  var chains = Chains(0)
  for ids in [ours, theirs, ours, theirs] {
    chain = chains.find_or_add(product.definitions, ids)
    expect chains.methods(product.definitions, chain)
      == ids.map(id => product.definitions.methods.method(id))
  }

  expect chains.count == 2
}

test "code that the ring says it still has is never another chain's" (seed: Int) {
  product = Product.new()
  var rng = random.new(seed), chains = Chains(each(512, 1024, 4096)), roomy = Chains(1 << 20)
  var earlier = List<Linked>()

  // A busy runtime joins 4 GB of code in minutes, and then a position takes both of its words.
  skipped = each(0, (1 << 32) - 2 * chains.code.ring.size)
  code_store.skip_ahead(edit chains.code, skipped)
  for _ in 0..60 {
    ids = product.chosen(1 + rng.below(63))
    id = chains.find_or_add(product.definitions, ids)
    expect roomy.find_or_add(product.definitions, ids) == id

    latest = chains.linked(product.definitions, id)
    expect chains.still_has(latest)
    earlier.retain(linked => chains.still_has(linked))
    earlier.push(latest)
    for linked in earlier {
      untouched = roomy.linked(product.definitions, linked.id)
      expect linked.entry == untouched.entry and chains.packed(linked) == roomy.packed(untouched)
    }
  }
}

// The least memory that each chain's plain code can take, for those that have theirs, largest
// first.
fn Chains.plain_sizes(self) -> List<Int> {
  var sizes = List<Int>(), id: ChainId = 0
  while id < @records.size {
    linked = @last_linked(id)
    if not linked.is_packed() and @still_has(linked) {
      chain = @plain(linked)
      sizes.push(chain.ops.size * 16 + chain.constants.sum(value => "{value}".size))
    }

    id += header_words + @records[id + method_count_word]
  }

  sizes.sorted().reversed()
}

// It may have 16 chains besides, and the ring has a chunk to spare.
fn Chains.is_within(self, code_bytes: Size) -> Bool {
  sizes = @plain_sizes()
  max(@code.ring.bytes.size - chunk_bytes, 0) + sizes.sum() - sizes.first_items(16).sum()
    <= code_bytes
}

fn Chains.link_plain(edit self, product: Product, bits: Int) -> Linked {
  @link_methods(product, product.chosen(bits) + [product.unpackable].list())
}

test "chains that share a method that's too long to pack stay within code_bytes" {
  product = Product.new()
  var chains = Chains(1 << 16)
  for bits in 1..=100 {
    expect not chains.link_plain(product, bits).is_packed()
    expect chains.is_within(1 << 16)
  }
}

test "a few plain chains are kept with no room at all, and every one is with enough" {
  (product, (code_bytes, count)) = (Product.new(), each((0, 16), (1 << 20, 150)))
  var chains = Chains(code_bytes)
  all = List.filled_by(count, bits => chains.link_plain(product, bits))
  expect all.all(linked => chains.still_has(linked))
}

test "plain chains that keep being needed get their room back from a full ring" {
  (product, code_bytes) = (Product.new(), 256 << 10)
  var chains = Chains(code_bytes), packed_chains = List<Linked>()
  for _ in 0..2 {
    for bits in 1..1500 { packed_chains.push(chains.link_short(product, bits)) }

    for bits in 0..30 { _ = chains.link_plain(product, bits) }
    expect chains.is_within(code_bytes)
  }

  expect chains.plain_sizes().size == 30

  // The ring vouches for none of the code that it gave up.
  var roomy = Chains(1 << 24)
  for bits in 1..1500 {
    _ = roomy.find_or_add(product.definitions, product.chosen(bits))
  }

  for earlier in packed_chains {
    linked = if chains.still_has(earlier) {
      earlier
    } else {
      chains.linked(product.definitions, earlier.id)
    }

    untouched = roomy.linked(product.definitions, linked.id)
    expect chains.packed(linked) == roomy.packed(untouched)
  }
}

test "short chains never make the ring grow, however often they're joined again" {
  product = Product.new()
  var chains = Chains(40_000_000)
  for _ in 0..4 {
    for bits in 1..3000 { _ = chains.link_short(product, bits) }
  }

  expect chains.code.ring.end > 8 * usual_ring_bytes
    and chains.code.ring.bytes.size <= usual_ring_bytes + chunk_bytes
}

fn Chains.link_long_packed(edit self, product: Product, bits: Int) -> Linked {
  @link_methods(product, product.long + product.chosen(bits))
}

test "a ring that long chains have grown gives way to plain chains, and is freed" {
  product = Product.new()
  var chains = Chains(1 << 20)
  for _ in 0..4 {
    for bits in 0..50 { _ = chains.link_long_packed(product, bits) }
  }

  expect chains.code.ring.size == 1 << 20
  for _ in 0..3 {
    for bits in 0..100 { _ = chains.link_plain(product, bits) }
    for bits in 0..50 { _ = chains.link_long_packed(product, bits) }
  }

  expect chains.plain_sizes().size == 100
  chains.free()
  expect chains.code.ring.bytes.is_empty() and chains.code.ring.size == usual_ring_bytes
}

test "as the ring grows and shrinks, code stays within code_bytes and is never another chain's" (
  seed: Int,
) {
  var rng = random.new(seed)
  (product, code_bytes) = (Product.new(), (1 << 19) + rng.below(1 << 20))
  var chains = Chains(code_bytes), kept = List<(Linked, List<u8>)>()
  for _ in 0..8 {
    is_packed = rng.below(3) > 0
    for bits in 0..rng.below(150) {
      if is_packed {
        linked = chains.link_long_packed(product, bits)
        if bits % 16 == 0 { kept.push((linked, copy chains.packed(linked))) }
      } else {
        _ = chains.link_plain(product, bits)
      }
    }

    kept.retain(each => chains.still_has(each.0))
    expect chains.is_within(code_bytes)
      and kept.all(((linked, code)) => chains.packed(linked) == code)
  }
}

const selector_count = 60

// Each selector's method is short, long, or long with a large text. It may send to any selector,
// and then it asks the host for a divisor.
fn tangled_product(edit rng: random.Rng) -> Definitions<Text> {
  var definitions = Definitions<Text>.new()
  class = definitions.add_class("Doc", [], is_mixin: false)
  added = List.filled_by(selector_count, number => definitions.add_selector("s{number}", 0))
  for number, selector in added {
    var body: Expr<Text> = :divide(:int(number), :host("divisor", []))
    for _ in 0..rng.below(3) {
      sent = definitions.selectors.names.handle(added[rng.below(selector_count)])
      body = :add(:send(:receiver, sent, []), body)
    }

    if rng.below(8) == 0 {
      body = :block([:host("print", [:text("x".repeat(20_000))]), body])
    }

    body = additions(body, [10, 200, 260][rng.below(3)])
    definitions.add_method(Method { class, selector, role: :primary, layer: none }, body)
  }

  definitions
}

data HostFailed {}

// The call may return, run out of steps, divide by zero or be failed by its host.
fn outcome(definitions: Definitions<Text>, edit cache: Cache, seed: Int) -> Text {
  var rng = random.new(seed)
  limits = Limits { max_depth: 100, max_registers: 1 << 20, max_steps: 60, max_text_bytes: 0 }
  class = definitions.classes.names.find("Doc") else panic("the product has it")
  doc = Object { class: definitions.classes.names.handle(class), id: 1 }
  selector = definitions.selectors.names.handle(names.numbered(u32(rng.below(selector_count))))
  var machine = Machine.new(limits)
  answer = machine.send(definitions, edit cache, Request(), doc, selector, [], (_, _) => {
    if rng.below(40) == 0 { fail HostFailed {} }
    :int(rng.below(40))
  }) catch error {
    return "{error}"
  }

  "{answer}"
}

test "however calls end, they leave their code within code_bytes and their answers alike" (
  seed: Int,
) {
  var rng = random.new(seed)
  (definitions, code_bytes) = (tangled_product(edit rng), rng.below(1 << (10 + rng.below(10))))
  var cache = Cache.new(code_bytes), roomy = Cache.new(1 << 30)
  for _ in 0..30 {
    call = rng.below(1 << 60)
    expect outcome(definitions, edit cache, call) == outcome(definitions, edit roomy, call)
    expect cache.chains.is_within(code_bytes)
  }
}
