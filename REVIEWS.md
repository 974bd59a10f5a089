# Reviews

## 2027-01-07, at 2cfa9d6
Two bugs, each seen on the built relay over real sockets.

### Bugs, worst first
**1. `sent` can come after the `ok` of a later `send` that's still queued, so a sender that waits for it loses the end of its program.**

Plug both ends in at `9600 8N1 flow=rts-cts`. From a script, as the sender:
1. Write `send %\n`, read its `ok`, and wait 5 ms.
2. Write `send N10 G0 X0 Y0\nN20 G1 X50 F200\nN30 M30\n`, and read its `ok`.
3. Wait for the next `sent`, and then write `unplug`.

*The right answer:* the first `sent` after that second `ok` is `sent 39`, and the machine gets all 39 characters. README.md says that `sent` means "Your queue is empty", and to "wait for `sent`" before unplugging. Any `sent 2` belongs before the second `ok`.

*What it did:* the sender read `ok`, `ok`, `sent 2`, with 37 characters still to go. The machine got `%\n\xff`, and the `unplug` gave `damage sender 2 1 … with 36 more characters queued.` The program was cut short in 19 runs of 20, and in 20 of 20 at 115200 with a wait of 3 ms.

An ordinary line-by-line sender meets this too. With ten lines like `send N10 G1 X50 F200\n`, each 20 ms after the last one's `ok`, it's told `sent 144` after the tenth `ok`, and the last line was lost in 17 runs of 20. With `begin` in place of `unplug`, 18 of 20 got `error wait for sent`, just after a `sent`. With no wait between the lines, it didn't happen.

**2. An `unplug` holds up the lines behind it, for a caller that's far behind in reading.** This is minor, as nothing is lost.

Plug both ends in at `9600 8N1`. As the sender, read nothing, and write 200,000 lines of `check sender` to fill the connection. Then write `unplug`, the same `plug` again, and `send M30`.

*The right answer:* the machine is told `peer gone`, `peer 9600 8N1 …` and `data M30`, as it is after 2,000 checks. NOTES.md says that such a caller's "commands still take effect", and that the line that holds up others is one that gets an error. None does here.

*What it did:* the machine was told `peer gone` and that its pins were off, and nothing more in 20 seconds. The `plug` and the `send` took effect only once the sender read its connection.

### For the owner to decide
Each was tried. They're described in README.md or NOTES.md, or look deliberate, but could hurt a user.
- **A program with a refused line is `intact`.** At 7E1, send three lines, of which the second has `Ø` in a comment. It gets an `error`, the machine gets the first and third, and `check sender` says `intact 18 18`. The machine is never told, and nor in effect is a sender that doesn't read its replies, as README.md allows.
- **A machine that never reads can have an `intact` transfer.** One with `buffer=16` read none of 20,000 characters and hung up, and the sender's `check` said `intact 20000 20000`. "Taken" means taken from the port's buffer, and not read from the connection.
- **Two machines can share an `intact` transfer** (rule 13). The second had only `N20\n`, and its `check sender` said `intact 8 8`.
- **A stall seems to give the wrong stop level.** With `buffer=64 stop=40 go=0 pace=10`, it says "The machine has asked for a stop with 20 characters in its buffer of 64". It asked at 40, and 20 is what's left two seconds later. The `go` level that it's waiting for isn't mentioned.
- **With `xon-xoff`, a short stop may never be signaled.** NOTES.md allows that for a stop that's over in an instant, but it's also so for one that's over before the port has finished a character of its own. At 50 baud, with a machine at `stop=1 go=0 pace=3`, `send ab` draws an XOFF and an XON, but neither if the machine starts sending 150 ms after it. No character was lost.
- **Replugging under `xon-xoff` breaks the handshake,** as on a real cable. A sender that replugs after an XOFF overruns the machine. If the machine replugs instead, the sender stays stalled, and its `begin` is refused. Both are explained. So is the garbage that a machine gets by plugging in during a character.
- **Closing just the sending side drops the program.** A `plug` and a `send` followed by that, which is how some tools end a piped file, got two `ok`s and delivered nothing. The machine was told of the damage, and the sender wasn't.

### Tried, with nothing found
- 1,500 random pairs of settings against a separate model in exact fractions, comparing the bytes, both ends' fault counts and the verdict.
- 2,000 working links, sending both ways through pauses, dropped pins and paces, at the lowest and highest levels, and with equal and unequal stop bits.
- 450,000 random commands on mismatched, looped and rewired cables, with replugging during characters. Nothing panicked.
- 1,966,560 characters each way at once, and an 80-second feed hold with a `send` waiting. All arrived.
- The edges of `stop`, `go`, `pace` and a line's length, names with odd bytes, and silence before and during a line.
- Eight callers asking for one end, hanging up behind floods of five kinds of line, another cable's replies during those floods, and a shutdown while busy.

### What's called proved
In a scratch copy, all 234 claims were still proved with five slips in at once: a port used half of its `go` level, `pace` ran at double speed, `sent` came with characters still queued, `check` called some damaged transfers `running`, and rewiring forgot both transfers. The program has none of these slips, but README.md didn't say that those things are only tested.

## 2027-01-07, second review, at 99dfb6a
One more bug, seen on the built relay over real sockets. The code hasn't changed since the review above, so its two bugs still stand.

### Bug
**On a sound `xon-xoff` link, a stall can be blamed on a lost XON or an earlier caller, when there was neither.**

On a new cable:
1. As the machine, type `plug lathe machine 4800 7E2 flow=xon-xoff pace=64`.
2. As the sender, type `plug lathe sender 4800 7E2 flow=xon-xoff`, and then `send` with 1,000 X's.

*The right answer:* each stall is put down to the machine, which asked for a stop as it takes only 64 characters a second. Rule 5 in NOTES.md says that every stall is reported "with its cause". All six stalls say that with `pace=60`.

*What it did:* the first stall was explained in that way. For the other five, with 624, 474, 324, 174 and 24 characters waiting, both ends were told:

    stall sender 624 The sender is waiting for an XON on sender.rxd, which is wired to machine.txd. The machine wants more, so its XON was lost, or the XOFF came from an earlier caller.

Nobody else had been on the cable, and no XON was lost: the sender went on by itself each time, and `check sender` gave `intact 1000 1000`. So no data is lost, but the user is sent to look for a fault that isn't there. It was the same in 20 runs of 20.

It happened with 12 of 900 ordinary choices of speed, format, buffer and pace. Two others are `2400 7E2` with `buffer=128 pace=32` (11 stalls of 12), and `1200 8N1` with `buffer=64 pace=16` (19 of 20).

### For the owner to decide
Each was tried. README.md or NOTES.md allows them, but they could hurt a user. In the first two, the caller that doesn't read had a 4 KB socket buffer, so that its connection filled sooner.
- **`intact` can reach a machine before the end of the program does.** At 115200 with `rts-cts`, a machine read nothing while 270,000 characters were sent, and then wrote `check sender` and read up to the `ok`. It had `intact 270000 270000`, but only 243,887 characters. The rest came after the `ok`, so a machine that stops reading at `intact` goes without them. With 230,000, all came before it.
- **One refused line stops the program of a sender that isn't reading, and the machine isn't told.** At 7E1, such a sender wrote 90,000 short lines, one with `Ø`, and then more. Nothing after that line arrived in the 200 seconds before the sender read. There was no `stall`, and in a second run the machine's `check sender` said `intact 270000 270000`. NOTES.md gives this rule, but README.md says with no exception that you can write any length of program without reading any replies.
- **A program that's cut off by a long line can be `intact`.** After `send N10\n` had gone, a `send` of 5,000 X's closed the sender's connection. The machine's `check sender` said `intact 4 4`.
- **Changing your settings while you're alone undoes your wiring.** After `wire three-wire`, `unplug` and a new `plug`, the cable is a `null-modem` again. Only the `wiring` line shows it.

### Tried, with nothing found
- 5,000 random cables with diagrams of their own, loopbacks, mixed handshakes and settings, and pauses. Checked: the `pin` lines against the diagram, GOOD and the damage's LINE and COLUMN against both copies, that both ends got the same reports, and that none blamed a replugging. One explanation of each form was read by hand.
- 5,462,590 characters in 330,000 lines under `xon-xoff`, with a `check` after each and no reply read until the end. All arrived, every `ok` came, and the relay stayed under 12 MB.
- A machine that left its full connection unread for ten minutes, and a relay that was frozen for 15 seconds during a program. All arrived.
- 48,000 lines cut into random pieces, with both line endings. Lines typed at one byte in ten seconds, and five minutes of input that always ended partway through a line.
- A line's speed while the other end polls or floods, and 800,000 alternating commands with no reply read.
- Hanging up behind a waiting `send` beside as many as 300 cables busy both ways at 115200. The end was free within two seconds.
- 12,050 callers at once, after which the next was told that the relay is full. Making and dropping 120,000 cables, with no growth in memory.
- README.md's "Try it" as written, a port that's in use, and a restart on the same port after a kill.
