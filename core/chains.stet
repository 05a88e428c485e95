// The distinct chains that calls have needed. Most layers leave most calls alone, and many classes
// inherit the same methods, so calls with the same methods share their bytecode.
//
// Most chains seldom run, and joining one takes little longer than fetching it from memory. So the
// packed code is kept in a ring, where the newest replaces the oldest, and is joined again if it's
// needed again. A chain always comes out the same, so that's safe even while it waits for a send.
// The ring only grows past its first size if long chains keep being joined again.
// Chains that are too large to pack get the part of `code_bytes` that the ring isn't using.

import ./bytecode { Chain }
import ./definitions { Definitions }
import ./encoding { Address }
import ./index
import ./joiner { Joiner, Plan }
import ./linker
import ./methods { Method, MethodId, with_ids }
import ./packed { TooLarge }
import ./plain_chains { PlainChains }
import ./ring { Ring }
import ./tables { Id, IdMap }
import ./templates { TemplateId, Templates }

pub const default_code_bytes = 40_000_000

// Where a chain's record begins.
pub type ChainId = u32

// A record is these words, and then its methods' templates, so that one fetch from memory gets it
// all. The position counts all the bytes that the ring has ever had room for before the chain's.
const low_position_word = 0
const high_position_word = 1
const entry_and_size_word = 2
const method_count_word = 3
const header_words = 4

// A plain chain's position is this plus its number, whether or not it has its code.
const plain_position = 1 << 62

// A larger ring would take more memory, and wouldn't make short chains any faster.
const first_ring_bytes = 256 << 10
const short_chain_bytes = 2048

// Where a chain's instructions were when it was linked.
pub type Linked { pub readonly id: ChainId, pub readonly entry: Address, size: u16, position: Int }

pub inline fn Linked.is_packed(self) -> Bool { @position < plain_position }

inline fn Linked.plain_number(self) -> Size { @position - plain_position }

pub type Chains {
  by_hash: IdMap = IdMap.new(),
  records: List<u32> = [],
  pub readonly count: Int = 0,
  code_bytes: Size,
  plain_chains: PlainChains = PlainChains.new(),
  pub readonly templates: Templates = Templates.new(),
  joiner: Joiner = Joiner.new(),
  // The templates of the chain that's being looked for.
  wanted: List<TemplateId> = [],
  // A chain that has never run has position 0, which is too old.
  ring: Ring,
  // Joining a long chain again adds its bytes beyond a short one's, and a short one takes some off.
  rejoined_bytes: Size = 0,
  // The methods that each chain was made from.
  pub readonly members: ProofOnly<SpecMap<ChainId, List<MethodId>>> =
    proof_only(SpecMap<ChainId, List<MethodId>>()),
}
  // Packed and plain code fit in `code_bytes` together, apart from the spares and those waited in.
  claim @ring.size <= max(@code_bytes, 1)
  claim min(@ring.bytes.size, @code_bytes) + @plain_chains.older_bytes <= @code_bytes
  // Each record has its own methods' templates, and no two records overlap.
  claim every id: ChainId {
    if @members.get(id) is some(methods) { is_record(@records, id, @templates, methods) }
  }
  claim every id: ChainId {
    every later: ChainId {
      if @members.get(id) is some(methods) and @members.has(later) and id < later {
        id + header_words + methods.size <= later
      }
    }
  }
  claim every key: Id {
    every id: ChainId {
      if @by_hash.has(key, id) { @members.has(id) }
    }
  }

spec fn is_record(records: [u32], id: ChainId, templates: Templates, methods: [MethodId]) -> Bool {
  id + header_words + methods.size <= records.size
    and records[id + method_count_word] == methods.size
    and every at, method in methods {
      templates.is_for(records[id + header_words + at], method, at < methods.size - 1)
    }
}

// Every chain that there was still has the methods that it had.
pub spec fn Chains.extends(self, earlier: Chains) -> Bool {
  every id: ChainId {
    if earlier.members.has(id) { @members.get(id) == earlier.members.get(id) }
  }
}

pub fn Chains.new(code_bytes: Size) -> Chains {
  Chains { code_bytes, ring: Ring(first_ring(code_bytes)) }
}

fn first_ring(code_bytes: Size) -> Size {
  1 << (code_bytes.clamp(1, first_ring_bytes).bit_width() - 1)
}

// Forgets the chains, but keeps the methods' templates and the ring's memory.
pub fn Chains.clear(edit self) {
  @ring.restart(max(@ring.size, first_ring(@code_bytes)))
  (@by_hash, @records, @count) = (IdMap.new(), [], 0)
  @plain_chains = PlainChains.new()
  @members = proof_only(SpecMap<ChainId, List<MethodId>>())
}

pub fn Chains.free_ring(edit self) {
  require @count == 0

  @resize_ring(first_ring(@code_bytes))
}

fn Chains.methods<Action: Owned>(
  self,
  definitions: Definitions<Action>,
  id: ChainId,
) -> List<Method> {
  claim if @members.get(id) is some(ids) { result == with_ids(definitions.index.methods, ids) }

  templates_in(@records, id)
    .map(template => definitions.methods.method(@templates.method(template)))
}

inline fn templates_in(records: [u32], id: ChainId) -> [TemplateId] {
  records[id + header_words..][..records[id + method_count_word]]
}

pub fn Chains.find_or_add<Action: Owned>(
  edit self,
  definitions: Definitions<Action>,
  methods: [MethodId],
) -> ChainId {
  // A chain is never taken for another, even one with the same hash.
  claim @members.get(result) == methods and @extends(old self)

  key = hash(methods)
  @by_hash.prefetch(key)
  @wanted.clear()
  @wanted.extend(methods)
  @templates.look_up(definitions, edit @wanted)
  if @by_hash.find(key, id => templates_in(@records, id) == @wanted) is some(id) { return id }

  id = ChainId(@records.size)
  @by_hash.add(key, id)
  @records.extend([0, 0, 0, u32(methods.size)])
  @records.extend(@wanted)
  @count += 1
  @members = proof_only(@members.with_entry(id, methods))
  id
}

fn hash(methods: [MethodId]) -> Id {
  var mixed: u64 = 1
  for id in methods {
    mixed = (mixed.rotate_left(23) ^ id) *% 0x9e37_79b9_7f4a_7c15
  }

  max(u32(mixed >> 32), 1)
}

// Says where the chain's instructions are, and links them first if they aren't anywhere.
pub inline fn Chains.linked<Action: Owned>(
  edit self,
  definitions: Definitions<Action>,
  id: ChainId,
) -> Linked {
  proved require @members.has(id)
  claim result.id == id and identical(@members, old @members)

  linked = @last_linked(id)
  if @still_has(linked) { return linked }
  @link(definitions, id)
  @last_linked(id)
}

pub inline fn Chains.still_has(self, linked: Linked) -> Bool {
  if not linked.is_packed() { return @plain_chains.has(linked.plain_number()) }
  @ring.has(linked.position)
}

pub inline fn Chains.packed(self, linked: Linked) -> [u8] {
  @ring.code(linked.position, linked.size)
}

pub fn Chains.plain(self, linked: Linked) -> read Chain { @plain_chains.get(linked.plain_number()) }

// A plain chain keeps its code while it waits for a send, and a packed one is quick to join again.
pub inline fn Chains.begin_wait(edit self, linked: Linked) {
  claim identical(@members, old @members)

  if not linked.is_packed() { @plain_chains.begin_wait(linked.plain_number()) }
}

pub inline fn Chains.end_wait(edit self, linked: Linked) {
  claim identical(@members, old @members)

  if not linked.is_packed() { @plain_chains.end_wait(linked.plain_number(), @plain_room()) }
}

inline fn Chains.plain_room(self) -> Size { @code_bytes - min(@ring.bytes.size, @code_bytes) }

inline fn Chains.last_linked(self, id: ChainId) -> Linked {
  header = @records[id..][..header_words]
  Linked {
    id,
    entry: u16(header[entry_and_size_word] & 0xffff),
    size: u16(header[entry_and_size_word] >> 16),
    position: Int.wrap(u64(header[low_position_word]) | (u64(header[high_position_word]) << 32)),
  }
}

fn Chains.set_position(edit self, id: ChainId, position: Int) {
  proved require @members.has(id)

  @records[id + low_position_word] = u32(position & 0xffff_ffff)
  @records[id + high_position_word] = u32(position >> 32)
}

fn Chains.link<Action: Owned>(edit self, definitions: Definitions<Action>, id: ChainId) {
  proved require @members.has(id)
  claim identical(@members, old @members)

  earlier = @last_linked(id)
  if not earlier.is_packed() {
    @halve_ring()
    return @keep_plain(definitions, id, earlier.plain_number())
  }

  Plan { entry, size } = @plan(definitions, id) catch _ {
    number = @plain_chains.add()
    @set_position(id, plain_position + number)
    return @keep_plain(definitions, id, number)
  }

  if earlier.position != 0 { @note_rejoining(size) }
  position = @write_planned(size)
  @set_position(id, position)
  @records[id + entry_and_size_word] = (u32(size) << 16) | entry
}

fn Chains.keep_plain<Action: Owned>(
  edit self,
  definitions: Definitions<Action>,
  id: ChainId,
  number: Size,
) {
  var chain = @link_plainly(definitions, id)
  chain.shrink_to_fit()
  @plain_chains.keep(number, chain, @plain_room())
}

// The ring doubles once long chains have been joined again for a lap, if plain chains leave it
// room.
inline fn Chains.note_rejoining(edit self, size: u16) {
  @rejoined_bytes = max(@rejoined_bytes + size - short_chain_bytes, 0)
  if @rejoined_bytes > @ring.size and 2 * @ring.size <= @code_bytes - @plain_chains.older_bytes {
    @resize_ring(2 * @ring.size)
    @ring.reserve()
  }
}

// While plain chains are being compiled again, the ring gives up what it has grown by, and leaves
// them half of `code_bytes`. It stays large enough for any packed chain, since one that waits has
// to come out the same.
fn Chains.halve_ring(edit self) {
  is_small = @ring.size <= min(first_ring_bytes, @code_bytes / 2)
  if not is_small and @ring.size / 2 >= Address.max_value() { @resize_ring(@ring.size / 2) }
}

// All the packed code is dropped.
fn Chains.resize_ring(edit self, size: Size) {
  proved require size.is_power_of_two() and size <= max(@code_bytes, 1)

  @ring.resize(size)
  @rejoined_bytes = 0
}

// Puts the chain that was planned last in the ring, and returns its position.
inline fn Chains.write_planned(edit self, size: u16) -> Int {
  proved require size <= @ring.size

  needed = @ring.bytes_needed(size)
  if @ring.bytes.size < needed { @plain_chains.fit(@code_bytes - min(needed, @code_bytes)) }
  @ring.write(@joiner, @templates, size)
}

inline fn Chains.plan<Action: Owned>(
  edit self,
  definitions: Definitions<Action>,
  id: ChainId,
) -> Plan fails TooLarge {
  @joiner.plan(@templates, templates_in(@records, id), definitions.archive.actions, @ring.size)
}

pub fn Chains.link_plainly<Action: Owned>(
  self,
  definitions: Definitions<Action>,
  id: ChainId,
) -> Chain {
  linker.link(index.listed(@methods(definitions, id)), definitions)
}

// The method that an instruction of a chain that has run came from.
pub fn Chains.method_at<Action: Owned>(
  edit self,
  definitions: Definitions<Action>,
  linked: Linked,
  address: u32,
) -> Method {
  if not linked.is_packed() { return @plain(linked).method_at(address) }
  _ = @plan(definitions, linked.id) catch _ { panic("the chain was packed before") }
  @methods(definitions, linked.id)[@joiner.method_at(address)]
}
