// The distinct chains that calls have needed. Most layers leave most calls alone, and many classes
// inherit the same methods, so calls with the same methods share their bytecode.
//
// Most chains seldom run, and joining one takes little longer than fetching it from memory. So the
// packed code is kept in a ring, where the newest replaces the oldest, and is joined again if it's
// needed again. A chain always comes out the same, so that's safe even while it waits for a send.
// The ring only grows past its first size if long chains keep being joined again.
// Chains that are too large to pack get the part of `code_bytes` that the ring isn't using.

import ./bytecode { Chain }
import ./definitions { Definitions }
import ./encoding { Address }
import ./index
import ./joiner { Joiner, Plan }
import ./linker
import ./methods { Method, MethodId, with_ids }
import ./packed { TooLarge }
import ./plain_chains { PlainChains }
import ./ring { Position, Ring }
import ./tables { Id, IdMap }
import ./templates { TemplateId, Templates }

pub const default_code_bytes = 40_000_000

// Where a chain's record begins.
pub type ChainId = u32

// A record is these words, and then its methods' templates, so that one fetch from memory gets it
// all. The first three say how it was last linked, and are 0 until it has been.
const low_place_word = 0
const high_place_word = 1
const entry_and_size_word = 2
const method_count_word = 3
const header_words = 4

// A record keeps a place's position or number above one of these.
const packed_tag = 1
const plain_tag = 2
const tag_bits = 2

// A larger ring would take more memory, and wouldn't make short chains any faster.
const first_ring_bytes = 256 << 10
const short_chain_bytes = 2048

// Where a chain's code was put. It may have been dropped since.
pub type Place =
  // Its position in the ring, and its size.
  | packed(Position, u16)
  // Its number among the plain chains, which it keeps even without its code.
  | plain(Size)

// A chain, as it was when it was linked.
pub type Linked { pub readonly id: ChainId, pub readonly entry: Address, place: Place }

pub inline fn Linked.is_packed(self) -> Bool { @place is :packed(_, _) }

pub type Chains {
  by_hash: IdMap = IdMap.new(),
  records: List<u32> = [],
  pub readonly count: Int = 0,
  code_bytes: Size,
  plain_chains: PlainChains = PlainChains.new(),
  pub readonly templates: Templates = Templates.new(),
  joiner: Joiner = Joiner.new(),
  // The templates of the chain that's being looked for.
  wanted: List<TemplateId> = [],
  ring: Ring,
  // Joining a long chain again adds its bytes beyond a short one's, and a short one takes some off.
  rejoined_bytes: Size = 0,
  // The methods that each chain was made from.
  pub readonly members: ProofOnly<SpecMap<ChainId, List<MethodId>>> =
    proof_only(SpecMap<ChainId, List<MethodId>>()),
}
  // Packed and plain code fit in `code_bytes` together, apart from the spares and those waited in.
  claim @ring.size <= max(@code_bytes, 1)
  claim min(@ring.bytes.size, @code_bytes) + @plain_chains.older_bytes <= @code_bytes
  // Each record has its own methods' templates, and no two records overlap.
  claim every id: ChainId {
    if @members.get(id) is some(methods) { is_record(@records, id, @templates, methods) }
  }
  claim every id: ChainId {
    every later: ChainId {
      if @members.get(id) is some(methods) and @members.has(later) and id < later {
        id + header_words + methods.size <= later
      }
    }
  }
  claim every key: Id {
    every id: ChainId {
      if @by_hash.has(key, id) { @members.has(id) }
    }
  }

spec fn is_record(records: [u32], id: ChainId, templates: Templates, methods: [MethodId]) -> Bool {
  id + header_words + methods.size <= records.size
    and records[id + method_count_word] == methods.size
    and every at, method in methods {
      templates.is_for(records[id + header_words + at], method, at < methods.size - 1)
    }
}

// Every chain that there was still has the methods that it had.
pub spec fn Chains.extends(self, earlier: Chains) -> Bool {
  every id: ChainId {
    if earlier.members.has(id) { @members.get(id) == earlier.members.get(id) }
  }
}

pub fn Chains.new(code_bytes: Size) -> Chains {
  Chains { code_bytes, ring: Ring(first_ring(code_bytes)) }
}

fn first_ring(code_bytes: Size) -> Size {
  1 << (code_bytes.clamp(1, first_ring_bytes).bit_width() - 1)
}

// Forgets the chains, but keeps the methods' templates and the ring's memory.
pub fn Chains.clear(edit self) {
  @ring.restart(max(@ring.size, first_ring(@code_bytes)))
  (@by_hash, @records, @count) = (IdMap.new(), [], 0)
  @plain_chains = PlainChains.new()
  @members = proof_only(SpecMap<ChainId, List<MethodId>>())
}

pub fn Chains.free_ring(edit self) {
  require @count == 0

  @resize_ring(first_ring(@code_bytes))
}

fn Chains.methods<Action: Owned>(
  self,
  definitions: Definitions<Action>,
  id: ChainId,
) -> List<Method> {
  claim if @members.get(id) is some(ids) { result == with_ids(definitions.index.methods, ids) }

  templates_in(@records, id)
    .map(template => definitions.methods.method(@templates.method(template)))
}

inline fn templates_in(records: [u32], id: ChainId) -> [TemplateId] {
  records[id + header_words..][..records[id + method_count_word]]
}

pub fn Chains.find_or_add<Action: Owned>(
  edit self,
  definitions: Definitions<Action>,
  methods: [MethodId],
) -> ChainId {
  // A chain is never taken for another, even one with the same hash.
  claim @members.get(result) == methods and @extends(old self)

  key = hash(methods)
  @by_hash.prefetch(key)
  @wanted.clear()
  @wanted.extend(methods)
  @templates.look_up(definitions, edit @wanted)
  if @by_hash.find(key, id => templates_in(@records, id) == @wanted) is some(id) { return id }

  id = ChainId(@records.size)
  @by_hash.add(key, id)
  @records.extend([0, 0, 0, u32(methods.size)])
  @records.extend(@wanted)
  @count += 1
  @members = proof_only(@members.with_entry(id, methods))
  id
}

fn hash(methods: [MethodId]) -> Id {
  var mixed: u64 = 1
  for id in methods {
    mixed = (mixed.rotate_left(23) ^ id) *% 0x9e37_79b9_7f4a_7c15
  }

  max(u32(mixed >> 32), 1)
}

// Says where the chain's instructions are, and links them first if they aren't anywhere.
pub inline fn Chains.linked<Action: Owned>(
  edit self,
  definitions: Definitions<Action>,
  id: ChainId,
) -> Linked {
  proved require @members.has(id)
  claim result.id == id and identical(@members, old @members)

  if @last_linked(id) is some(linked) and @still_has(linked) { return linked }
  @link(definitions, id)
}

pub inline fn Chains.still_has(self, linked: Linked) -> Bool {
  match linked.place {
    :packed(position, _) => @ring.has(position)
    :plain(number) => @plain_chains.has(number)
  }
}

pub inline fn Chains.packed(self, linked: Linked) -> [u8] {
  :packed(position, size) = linked.place else panic("the chain is packed")
  @ring.code(position, size)
}

pub fn Chains.plain(self, linked: Linked) -> read Chain {
  :plain(number) = linked.place else panic("the chain is plain")
  @plain_chains.get(number)
}

// A plain chain keeps its code while it waits for a send, and a packed one is quick to join again.
pub inline fn Chains.begin_wait(edit self, linked: Linked) {
  claim identical(@members, old @members)

  if linked.place is :plain(number) { @plain_chains.begin_wait(number) }
}

pub inline fn Chains.end_wait(edit self, linked: Linked) {
  claim identical(@members, old @members)

  if linked.place is :plain(number) { @plain_chains.end_wait(number, @plain_room()) }
}

inline fn Chains.plain_room(self) -> Size { @code_bytes - min(@ring.bytes.size, @code_bytes) }

// It's none if the chain has never been linked.
inline fn Chains.last_linked(self, id: ChainId) -> Linked? {
  header = @records[id..][..header_words]
  tagged = Int.wrap(u64(header[low_place_word]) | (u64(header[high_place_word]) << 32))
  place: Place = match tagged & ((1 << tag_bits) - 1) {
    chains.packed_tag => :packed(tagged >> tag_bits, u16(header[entry_and_size_word] >> 16))
    chains.plain_tag => :plain(tagged >> tag_bits)
    else => return none
  }

  Linked { id, entry: u16(header[entry_and_size_word] & 0xffff), place }
}

inline fn Chains.set_last_linked(edit self, linked: Linked) {
  proved require @members.has(linked.id)

  (tagged, size) = match linked.place {
    :packed(position, size) => ((position << tag_bits) | packed_tag, size)
    :plain(number) => ((number << tag_bits) | plain_tag, u16(0))
  }

  @records[linked.id + low_place_word] = u32(tagged & 0xffff_ffff)
  @records[linked.id + high_place_word] = u32(tagged >> 32)
  @records[linked.id + entry_and_size_word] = (u32(size) << 16) | linked.entry
}

fn Chains.link<Action: Owned>(edit self, definitions: Definitions<Action>, id: ChainId) -> Linked {
  proved require @members.has(id)
  claim result.id == id and identical(@members, old @members)

  earlier = @last_linked(id)
  if earlier is some(same) and same.place is :plain(number) {
    @halve_ring()
    @keep_plain(definitions, id, number)
    return same
  }

  linked = @pack(definitions, id, is_rejoined: earlier is not none) catch _ {
    number = @plain_chains.add()
    @keep_plain(definitions, id, number)
    Linked { id, entry: 0, place: :plain(number) }
  }

  @set_last_linked(linked)
  linked
}

inline fn Chains.pack<Action: Owned>(
  edit self,
  definitions: Definitions<Action>,
  id: ChainId,
  is_rejoined: Bool,
) -> Linked fails TooLarge {
  Plan { entry, size } = @plan(definitions, id)
  if is_rejoined { @note_rejoining(size) }
  Linked { id, entry, place: :packed(@write_planned(size), size) }
}

fn Chains.keep_plain<Action: Owned>(
  edit self,
  definitions: Definitions<Action>,
  id: ChainId,
  number: Size,
) {
  var chain = @link_plainly(definitions, id)
  chain.shrink_to_fit()
  @plain_chains.keep(number, chain, @plain_room())
}

// The ring doubles once long chains have been joined again for a lap, if plain chains leave it
// room.
inline fn Chains.note_rejoining(edit self, size: u16) {
  @rejoined_bytes = max(@rejoined_bytes + size - short_chain_bytes, 0)
  if @rejoined_bytes > @ring.size and 2 * @ring.size <= @code_bytes - @plain_chains.older_bytes {
    @resize_ring(2 * @ring.size)
    @ring.reserve()
  }
}

// While plain chains are being compiled again, the ring gives up what it has grown by, and leaves
// them half of `code_bytes`. It stays large enough for any packed chain, since one that waits has
// to come out the same.
fn Chains.halve_ring(edit self) {
  is_small = @ring.size <= min(first_ring_bytes, @code_bytes / 2)
  if not is_small and @ring.size / 2 >= Address.max_value() { @resize_ring(@ring.size / 2) }
}

// All the packed code is dropped.
fn Chains.resize_ring(edit self, size: Size) {
  proved require size.is_power_of_two() and size <= max(@code_bytes, 1)

  @ring.resize(size)
  @rejoined_bytes = 0
}

// Puts the chain that was planned last in the ring, and returns its position.
inline fn Chains.write_planned(edit self, size: u16) -> Position {
  proved require size <= @ring.size

  needed = @ring.bytes_needed(size)
  if @ring.bytes.size < needed { @plain_chains.fit(@code_bytes - min(needed, @code_bytes)) }
  @ring.write(@joiner, @templates, size)
}

inline fn Chains.plan<Action: Owned>(
  edit self,
  definitions: Definitions<Action>,
  id: ChainId,
) -> Plan fails TooLarge {
  @joiner.plan(@templates, templates_in(@records, id), definitions.archive.actions, @ring.size)
}

pub fn Chains.link_plainly<Action: Owned>(
  self,
  definitions: Definitions<Action>,
  id: ChainId,
) -> Chain {
  linker.link(index.listed(@methods(definitions, id)), definitions)
}

// The method that an instruction of a chain that has run came from.
pub fn Chains.method_at<Action: Owned>(
  edit self,
  definitions: Definitions<Action>,
  linked: Linked,
  address: u32,
) -> Method {
  if not linked.is_packed() { return @plain(linked).method_at(address) }
  _ = @plan(definitions, linked.id) catch _ { panic("the chain was packed before") }
  @methods(definitions, linked.id)[@joiner.method_at(address)]
}
