// The names of a runtime's classes, of its layers or of its selectors, and the handles that the
// host has for them. `Kind` only keeps the three apart, so that one can't be passed for another.

// One of this runtime's own definitions. They're numbered in the order that they were added.
pub type Own<Kind> { pub readonly number: u32 }

Own is Equal

// Refers to a definition of the runtime that returned it, or of a later copy of that runtime. A
// runtime is a plain value, and nothing tells two copies apart but what's added to them, so a
// handle has the whole name as well as the number.
//
// It has no methods, since the host could call them.
pub type Handle<Kind> { pub readonly number: u32, name: Frozen<Text> }

Handle is Equal

// What it means to a runtime that takes it.
pub spec fn meant_by<Kind>(handle: Handle<Kind>) -> Own<Kind> { Own { number: handle.number } }

pub spec fn is_named<Kind>(handle: Handle<Kind>, name: Str) -> Bool { handle.name.value == name }

// It's for a number whose handle was checked earlier, as when an object was put in a register or a
// body was added.
pub inline fn numbered<Kind>(number: u32) -> Own<Kind> { Own { number } }

// A register keeps another runtime's handle in two parts.
pub fn name_in<Kind>(handle: Handle<Kind>) -> read Frozen<Text> { handle.name }

pub fn from_parts<Kind>(number: u32, take name: Frozen<Text>) -> Handle<Kind> {
  Handle { number, name }
}

// A definition's number is its position in the map, and its handles share the value there.
pub type Names<Kind> { all: Map<Text, Frozen<Text>> = Map() }
  claim every name, frozen in @all { frozen.value == name }

pub fn Names.new() -> Names<Kind> { Names {} }

pub fn Names.count(self) -> Size { @all.size }

// The one that will be added next.
pub fn Names.next(self) -> Own<Kind> { Own { number: u32(@all.size) } }

pub fn Names.is_taken(self, name: Str) -> Bool { @all.has(name) }

pub fn Names.add(edit self, name: Str) -> Own<Kind> {
  proved require not @is_taken(name)

  own = @next()
  @all[name] = Frozen.of(copy name)
  own
}

pub fn Names.find(self, name: Str) -> Own<Kind>? { Own { number: u32(try @all.position(name)) } }

pub fn Names.of(self, own: Own<Kind>) -> Str { @all.key_at(own.number) }

pub inline fn Names.handle(self, own: Own<Kind>) -> Handle<Kind> {
  claim @has(result) and result.number == own.number

  Handle { number: own.number, name: @all.value_at(own.number) }
}

pub spec fn Names.has(self, handle: Handle<Kind>) -> Bool {
  handle.number < @all.size and @all.key_at(handle.number) == handle.name.value
}

// It's none if the handle is another runtime's.
pub inline fn Names.own(self, handle: Handle<Kind>) -> Own<Kind>? {
  claim result == if @has(handle) { some(meant_by(handle)) } else { none }

  Handle { number, name } = handle
  if number >= @all.size or @all.value_at(number) != name { return none }
  Own { number }
}

pub spec fn Names.keeps_handles_of(self, earlier: Names<Kind>) -> Bool {
  every handle: Handle<Kind> { not earlier.has(handle) or @has(handle) }
}

// No two runtimes take one handle for definitions of different names.
pub proof fn names_agree<Kind>(ours: Names<Kind>, theirs: Names<Kind>, handle: Handle<Kind>) {
  claim if ours.own(handle) is some(our) and theirs.own(handle) is some(their) {
    our == their and ours.of(our) == theirs.of(their)
  }
}
