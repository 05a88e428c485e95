// Makes it as if this much more code had been written.
pub fn skip_ahead(edit ring: Ring, bytes: Size) { ring.end += bytes }
