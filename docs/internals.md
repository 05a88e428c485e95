# How a call runs
1. The cache finds the call's chain, by its class, its selector and those of the request's layers that may affect it (core/cache.stet). An order that layers' mixins change is worked out when a call first needs it, and kept until the cache is cleared (core/orders.stet).
2. Each method is compiled once, into a template of packed instructions. One of those can read from the host, multiply, add, divide and jump (core/packed.stet).
3. A chain's templates are copied end to end, with their registers and jumps filled in (core/joiner.stet).
4. The joined code goes in a ring, where the newest replaces the oldest (core/ring.stet).
5. The machine runs it (core/machine.stet, core/runner.stet).

## Plain chains
A chain that's too large to pack runs as the plain bytecode that `bytecode` prints, with the same results. That's one with over 64 KB of code or 255 registers, one that's larger than the ring, or one with a method of over 256 instructions, 63 local values or 64 arguments. Both forms hold the same values at a send (core/holding.stet).

## How `code_bytes` is shared
core/code_store.stet shares it between the ring and the plain chains.

Joining a typical chain again costs about as much as fetching it from main memory, so the ring only takes 256 KB, or the largest power of two within a smaller `code_bytes`. It doubles while the chains that are being joined again average over 2 KB, as far as plain chains have left it room in `code_bytes`. Plain chains that are no longer in use keep their room until the cache is cleared.

Plain chains take the part of `code_bytes` that the ring isn't using, and the oldest are dropped (core/plain_chains.stet). The latest 16, and those that a call is waiting in, are kept outside the limit whatever their size, so repeating a call of up to 16 of them soon compiles nothing. Whenever one has to be compiled again, the ring is halved to make room, until it's within both 256 KB and half of `code_bytes`, or is down to 64 KB.

When a definition empties the cache, a ring that has shrunk goes back to its first size, and one that has grown stays as it is. `clear_cache` frees the ring, which then starts again at its first size. It also frees the orders that were kept for calls.
