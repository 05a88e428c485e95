// Makes it as if this much more packed code had been added.
pub fn skip_ahead(edit store: CodeStore, bytes: Size) { ring.skip_ahead(edit store.ring, bytes) }
