# Limits
Each of these is an option of `Runtime.new`.

| Option | Default | What it limits | The call fails with |
|-|-:|-|-|
| `max_steps` | 100,000,000 | The steps of one call by the host | `:too_many_steps` |
| `max_text_bytes` | 1,000,000,000 | The text that one such call joins | `:too_much_text` |
| `max_depth` | 1,000,000 | How deeply sends nest | `:too_deep` |
| `max_registers` | 16,000,000 | The values that are held while sends wait | `:too_many_registers` |
| `code_bytes` | 40,000,000 | The memory that cached code takes | It never fails one |

## Steps and text
Each call by the host, with all of its sends, may take `max_steps` steps (100 million) and join `max_text_bytes` bytes (a billion). A step is beginning a loop's body, a send that a method makes, or a repeated call of the next method. Each time that a method runs, its first call of the next is free, and each further one is a step, with the same arguments or with others. Every join counts the bytes of the text that it makes, even if that's dropped, and no other text counts. The step or the join that would pass its limit isn't made, and the call fails with `:too_many_steps` or `:too_much_text`.

**Work that isn't a step has no limit.** So a loop that has a huge body, asks a slow host or compares two huge texts may run for a very long time.

## What `max_registers` counts
A send fails with `:too_many_registers` if the calls that would wait for it hold more than `max_registers` values (16 million) between them. That depends only on the methods that they're running, and never on earlier requests or `code_bytes`. Each of those calls counts two, and one for each argument. Each method that's under way in it adds:
- One for each variable in scope.
- One for the left operand of arithmetic or a comparison, while the right one is worked out. A constant, the receiver or an argument adds nothing, and nor does a variable, unless the right operand has a `:set` of that name.
- One for each part of a join, or argument of a `:host`, `:send` or `:next_with`, while the later ones are worked out. Those of `:next_with` are held until the next method returns.
- One for another send while its receiver is worked out, or two while its arguments are.
- One for the call's result, if it's an after method.
- One if it has a next method and calls it from just one place, which is in a loop.
- Two, and one for each argument, if it has a next method and calls it from several places. While the next method runs, it holds as many as it would at the place where it holds most.

So `f(n) = 1 + f(n - 1)` counts three for each send, however much arithmetic waits for the result.

## Choosing `code_bytes`
A chain's code may be dropped to stay within `code_bytes`, and is then made again when it's needed. [How a call runs](internals.md) explains packed and plain chains, and the ring.

The default is 40 MB, which is only taken as chains need it. Each copy of a runtime has its own.

**The long chains that are in use have to fit in it together.** Each distinct chain has its own copy of all of its methods, so a long base method counts once for each client whose layer adds to it. A price table of 2,000 rows takes 96 KB, and the default keeps about 430 clients' chains of it.

Past that limit, clients that take turns push each other's chains out, and every call may compile its whole chain again, however little of it runs. That takes about 60 ns an instruction, so 0.35 ms for that table, which is hundreds of times as long as a cached call. Joining a packed chain again is far quicker, since it only copies code. Answers and errors are the same either way.

To choose it, count 16 bytes for each line that `bytecode` prints of a long chain, and the bytes of its texts. Add that up over the chains that are in use, and leave a tenth to spare. The ring's size is a power of two, so allow twice as much for long chains of short methods.
