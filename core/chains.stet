// The distinct chains that calls have needed. Most layers leave most calls alone, and many classes
// inherit the same methods, so calls with the same methods share their bytecode.
//
// A chain's code may be dropped, and is linked again if it's needed again. It always comes out the
// same, so that's safe even while the chain waits for a send.

import ./bytecode { Chain }
import ./code_store { CodeStore, Place }
import ./definitions { Definitions }
import ./encoding { Address }
import ./index
import ./joiner { Joiner, Plan }
import ./linker
import ./methods { Method, MethodId, with_ids }
import ./packed { TooLarge }
import ./tables { Id, IdMap }
import ./templates { TemplateId, Templates }

// Where a chain's record begins.
pub type ChainId = u32

// A record is these words, and then its methods' templates, so that one fetch from memory gets it
// all. The first three say how it was last linked, and are 0 until it has been.
const low_place_word = 0
const high_place_word = 1
const entry_and_size_word = 2
const method_count_word = 3
const header_words = 4

// A chain, as it was when it was linked. Each send copies one, so its place is kept as a number
// that only `new` and `place` interpret.
pub type Linked { pub readonly id: ChainId, pub readonly entry: Address, size: u16, encoded: Int }

inline fn Linked.new(id: ChainId, entry: Address, place: Place) -> Linked {
  match place {
    :nowhere => Linked { id, entry, size: 0, encoded: 0 }
    :packed(position, size) => Linked { id, entry, size, encoded: position }
    :plain(number) => Linked { id, entry, size: 0, encoded: -1 - number }
  }
}

inline fn Linked.place(self) -> Place {
  if @encoded > 0 { return :packed(@encoded, @size) }
  if @encoded < 0 { :plain(-1 - @encoded) } else { :nowhere }
}

pub inline fn Linked.is_packed(self) -> Bool { @place() is :packed(_, _) }

pub type Chains {
  by_hash: IdMap = IdMap.new(),
  records: List<u32> = [],
  pub readonly count: Int = 0,
  code: CodeStore,
  pub readonly templates: Templates = Templates.new(),
  joiner: Joiner = Joiner.new(),
  // The templates of the chain that's being looked for.
  wanted: List<TemplateId> = [],
  // The methods that each chain was made from.
  pub readonly members: ProofOnly<SpecMap<ChainId, List<MethodId>>> =
    proof_only(SpecMap<ChainId, List<MethodId>>()),
}
  // Each record has its own methods' templates, and no two records overlap.
  claim every id: ChainId {
    if @members.get(id) is some(methods) { is_record(@records, id, @templates, methods) }
  }
  claim every id: ChainId {
    every later: ChainId {
      if @members.get(id) is some(methods) and @members.has(later) and id < later {
        id + header_words + methods.size <= later
      }
    }
  }
  claim every key: Id {
    every id: ChainId {
      if @by_hash.has(key, id) { @members.has(id) }
    }
  }

spec fn is_record(records: [u32], id: ChainId, templates: Templates, methods: [MethodId]) -> Bool {
  id + header_words + methods.size <= records.size
    and records[id + method_count_word] == methods.size
    and every at, method in methods {
      templates.is_for(records[id + header_words + at], method, at < methods.size - 1)
    }
}

// Every chain that there was still has the methods that it had.
pub spec fn Chains.extends(self, earlier: Chains) -> Bool {
  every id: ChainId {
    if earlier.members.has(id) { @members.get(id) == earlier.members.get(id) }
  }
}

pub fn Chains.new(code_bytes: Size) -> Chains { Chains { code: CodeStore(code_bytes) } }

// Forgets the chains, but keeps the methods' templates, and memory for the next chains' code.
pub fn Chains.clear(edit self) {
  (@by_hash, @records, @count) = (IdMap.new(), [], 0)
  @members = proof_only(SpecMap<ChainId, List<MethodId>>())
  @code.clear()
}

// Forgets the chains, and keeps only the methods' templates.
pub fn Chains.free(edit self) {
  @clear()
  @code = CodeStore(@code.code_bytes)
}

fn Chains.methods<Action: Owned>(
  self,
  definitions: Definitions<Action>,
  id: ChainId,
) -> List<Method> {
  claim if @members.get(id) is some(ids) { result == with_ids(definitions.index.methods, ids) }

  templates_in(@records, id)
    .map(template => definitions.methods.method(@templates.method(template)))
}

inline fn templates_in(records: [u32], id: ChainId) -> [TemplateId] {
  records[id + header_words..][..records[id + method_count_word]]
}

pub fn Chains.find_or_add<Action: Owned>(
  edit self,
  definitions: Definitions<Action>,
  methods: [MethodId],
) -> ChainId {
  // A chain is never taken for another, even one with the same hash.
  claim @members.get(result) == methods and @extends(old self)

  key = hash(methods)
  @by_hash.prefetch(key)
  @wanted.clear()
  @wanted.extend(methods)
  @templates.look_up(definitions, edit @wanted)
  if @by_hash.find(key, id => templates_in(@records, id) == @wanted) is some(id) { return id }

  id = ChainId(@records.size)
  @by_hash.add(key, id)
  @records.extend([0, 0, 0, u32(methods.size)])
  @records.extend(@wanted)
  @count += 1
  @members = proof_only(@members.with_entry(id, methods))
  id
}

fn hash(methods: [MethodId]) -> Id {
  var mixed: u64 = 1
  for id in methods {
    mixed = (mixed.rotate_left(23) ^ id) *% 0x9e37_79b9_7f4a_7c15
  }

  max(u32(mixed >> 32), 1)
}

// Says where the chain's instructions are, and links them first if they aren't anywhere.
pub inline fn Chains.linked<Action: Owned>(
  edit self,
  definitions: Definitions<Action>,
  id: ChainId,
) -> Linked {
  proved require @members.has(id)
  claim result.id == id and identical(@members, old @members)

  linked = @last_linked(id)
  if @still_has(linked) { return linked }
  @link(definitions, id)
}

pub inline fn Chains.still_has(self, linked: Linked) -> Bool { @code.has(linked.place()) }

pub inline fn Chains.packed(self, linked: Linked) -> [u8] { @code.packed(linked.place()) }

pub fn Chains.plain(self, linked: Linked) -> read Chain { @code.plain(linked.place()) }

pub inline fn Chains.begin_wait(edit self, linked: Linked) {
  claim identical(@members, old @members)

  @code.begin_wait(linked.place())
}

pub inline fn Chains.end_wait(edit self, linked: Linked) {
  claim identical(@members, old @members)

  @code.end_wait(linked.place())
}

inline fn Chains.last_linked(self, id: ChainId) -> Linked {
  header = @records[id..Int(id) + header_words]
  encoded = Int.wrap(u64(header[low_place_word]) | (u64(header[high_place_word]) << 32))
  both = header[entry_and_size_word]
  Linked { id, entry: u16(both & 0xffff), size: u16(both >> 16), encoded }
}

inline fn Chains.set_last_linked(edit self, linked: Linked) {
  proved require @members.has(linked.id)

  Linked { id, entry, size, encoded } = linked
  @records[id + low_place_word] = u32.wrap(encoded)
  @records[id + high_place_word] = u32.wrap(encoded >> 32)
  @records[id + entry_and_size_word] = (u32(size) << 16) | entry
}

fn Chains.link<Action: Owned>(edit self, definitions: Definitions<Action>, id: ChainId) -> Linked {
  proved require @members.has(id)
  claim result.id == id and identical(@members, old @members)

  earlier = @last_linked(id)
  if earlier.place() is :plain(number) {
    @code.restore_plain(number, @link_plainly(definitions, id))
    return earlier
  }

  linked = @pack(definitions, id, is_rejoined: earlier.place() is not :nowhere) catch _ {
    Linked(id, entry: 0, place: @code.add_plain(@link_plainly(definitions, id)))
  }

  @set_last_linked(linked)
  linked
}

inline fn Chains.pack<Action: Owned>(
  edit self,
  definitions: Definitions<Action>,
  id: ChainId,
  is_rejoined: Bool,
) -> Linked fails TooLarge {
  Plan { entry, size } = @plan(definitions, id)
  Linked(id, entry, @code.add_packed(@joiner, @templates, size, is_rejoined))
}

inline fn Chains.plan<Action: Owned>(
  edit self,
  definitions: Definitions<Action>,
  id: ChainId,
) -> Plan fails TooLarge {
  @joiner.plan(@templates, templates_in(@records, id), definitions.archive.actions, @code.ring.size)
}

pub fn Chains.link_plainly<Action: Owned>(
  self,
  definitions: Definitions<Action>,
  id: ChainId,
) -> Chain {
  linker.link(index.listed(@methods(definitions, id)), definitions)
}

// The method that an instruction of a chain that has run came from.
pub fn Chains.method_at<Action: Owned>(
  edit self,
  definitions: Definitions<Action>,
  linked: Linked,
  address: u32,
) -> Method {
  if not linked.is_packed() { return @plain(linked).method_at(address) }
  _ = @plan(definitions, linked.id) catch _ { panic("the chain was packed before") }
  @methods(definitions, linked.id)[@joiner.method_at(address)]
}
