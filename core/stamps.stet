// Tells whether a class or a selector that the host passes in is this runtime's.
//
// A runtime is a plain value, and nothing tells two copies apart but what's added to them. So the
// host holds a handle, which has a definition's number and the stamp of its name. A runtime takes
// it only if its own definition of that number has that stamp.

import crc

pub type Stamp = u32

pub fn of(name: Str) -> Stamp { crc.crc32(0, name) }
