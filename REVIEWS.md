# Reviews

## 2027-01-07, at 2cfa9d6
Two bugs, each seen on the built relay over real sockets.

### Bugs, worst first
**1. `sent` can come after the `ok` of a later `send` that's still queued, so a sender that waits for it loses the end of its program.**

Plug both ends in at `9600 8N1 flow=rts-cts`. From a script, as the sender:
1. Write `send %\n`, read its `ok`, and wait 5 ms.
2. Write `send N10 G0 X0 Y0\nN20 G1 X50 F200\nN30 M30\n`, and read its `ok`.
3. Wait for the next `sent`, and then write `unplug`.

*The right answer:* the first `sent` after that second `ok` is `sent 39`, and the machine gets all 39 characters. README.md says that `sent` means "Your queue is empty", and to "wait for `sent`" before unplugging. Any `sent 2` belongs before the second `ok`.

*What it did:* the sender read `ok`, `ok`, `sent 2`, with 37 characters still to go. The machine got `%\n\xff`, and the `unplug` gave `damage sender 2 1 … with 36 more characters queued.` The program was cut short in 19 runs of 20, and in 20 of 20 at 115200 with a wait of 3 ms.

An ordinary line-by-line sender meets this too. With ten lines like `send N10 G1 X50 F200\n`, each 20 ms after the last one's `ok`, it's told `sent 144` after the tenth `ok`, and the last line was lost in 17 runs of 20. With `begin` in place of `unplug`, 18 of 20 got `error wait for sent`, just after a `sent`. With no wait between the lines, it didn't happen.

**2. An `unplug` holds up the lines behind it, for a caller that's far behind in reading.** This is minor, as nothing is lost.

Plug both ends in at `9600 8N1`. As the sender, read nothing, and write 200,000 lines of `check sender` to fill the connection. Then write `unplug`, the same `plug` again, and `send M30`.

*The right answer:* the machine is told `peer gone`, `peer 9600 8N1 …` and `data M30`, as it is after 2,000 checks. NOTES.md says that such a caller's "commands still take effect", and that the line that holds up others is one that gets an error. None does here.

*What it did:* the machine was told `peer gone` and that its pins were off, and nothing more in 20 seconds. The `plug` and the `send` took effect only once the sender read its connection.

### For the owner to decide
Each was tried. They're described in README.md or NOTES.md, or look deliberate, but could hurt a user.
- **A program with a refused line is `intact`.** At 7E1, send three lines, of which the second has `Ø` in a comment. It gets an `error`, the machine gets the first and third, and `check sender` says `intact 18 18`. The machine is never told, and nor in effect is a sender that doesn't read its replies, as README.md allows.
- **A machine that never reads can have an `intact` transfer.** One with `buffer=16` read none of 20,000 characters and hung up, and the sender's `check` said `intact 20000 20000`. "Taken" means taken from the port's buffer, and not read from the connection.
- **Two machines can share an `intact` transfer** (rule 13). The second had only `N20\n`, and its `check sender` said `intact 8 8`.
- **A stall seems to give the wrong stop level.** With `buffer=64 stop=40 go=0 pace=10`, it says "The machine has asked for a stop with 20 characters in its buffer of 64". It asked at 40, and 20 is what's left two seconds later. The `go` level that it's waiting for isn't mentioned.
- **With `xon-xoff`, a short stop may never be signaled.** NOTES.md allows that for a stop that's over in an instant, but it's also so for one that's over before the port has finished a character of its own. At 50 baud, with a machine at `stop=1 go=0 pace=3`, `send ab` draws an XOFF and an XON, but neither if the machine starts sending 150 ms after it. No character was lost.
- **Replugging under `xon-xoff` breaks the handshake,** as on a real cable. A sender that replugs after an XOFF overruns the machine. If the machine replugs instead, the sender stays stalled, and its `begin` is refused. Both are explained. So is the garbage that a machine gets by plugging in during a character.
- **Closing just the sending side drops the program.** A `plug` and a `send` followed by that, which is how some tools end a piped file, got two `ok`s and delivered nothing. The machine was told of the damage, and the sender wasn't.

### Tried, with nothing found
- 1,500 random pairs of settings against a separate model in exact fractions, comparing the bytes, both ends' fault counts and the verdict.
- 2,000 working links, sending both ways through pauses, dropped pins and paces, at the lowest and highest levels, and with equal and unequal stop bits.
- 450,000 random commands on mismatched, looped and rewired cables, with replugging during characters. Nothing panicked.
- 1,966,560 characters each way at once, and an 80-second feed hold with a `send` waiting. All arrived.
- The edges of `stop`, `go`, `pace` and a line's length, names with odd bytes, and silence before and during a line.
- Eight callers asking for one end, hanging up behind floods of five kinds of line, another cable's replies during those floods, and a shutdown while busy.

### What's called proved
In a scratch copy, all 234 claims were still proved with five slips in at once: a port used half of its `go` level, `pace` ran at double speed, `sent` came with characters still queued, `check` called some damaged transfers `running`, and rewiring forgot both transfers. The program has none of these slips, but README.md didn't say that those things are only tested.
