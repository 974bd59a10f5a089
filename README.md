# Virtual Serial Cable

A TCP relay that acts as a serial cable, for rehearsing the faults that customers meet when they send cutting programs to a machine. A sender and a simulated machine dial in, each with its own settings. The relay turns their bytes into timed bits, samples those with the other end's settings, carries the handshake through a wiring diagram, and explains what goes wrong.

    stet build
    tmp/main --listen 127.0.0.1:7232

There's no sign-in, so listen only where you trust the callers. Nothing is saved.

## Try it
Connect twice, as with `nc 127.0.0.1 7232`. As the machine, which takes only 20 characters a second, type:

    plug lathe machine 9600 7E2 flow=rts-cts buffer=16 pace=20

As the sender, type:

    plug lathe sender 9600 7E2 flow=rts-cts
    send N10 G0 X0 Y0\r\nN20 G1 X50 F200\r\nN30 M30\r\n

The machine gets the program in `data` lines, and the sender sees its CTS go off and on. Now type each of these as the sender, and repeat the `send` after it:

| Type | And you get |
|-|-|
| `wire looped` | `fault overrun machine 1 The machine lost character 58: its buffer of 16 was full, as it takes only 20 characters a second. It dropped machine.rts, but the sender uses rts-cts and watches sender.cts, which is wired to sender.rts.` |
| `wire three-wire` | `stall sender 40 The sender is waiting for sender.cts, which no output is wired to.` |
| `unplug`, then `plug lathe sender 4800 7E2` | Garbage, and `fault framing machine 1 The machine sampled …, but a stop bit has to be 1. That's because the sender sends at 4800 7E2 and the machine listens at 9600 7E2, which differ in speed.` |

## Commands
Each command is a line of up to 4096 bytes, and is answered by `ok` or `error REASON`. A line that isn't a command closes the connection. The two ends, `sender` and `machine`, can do the same things.

| Command | What it does |
|-|-|
| `plug CABLE END BAUD FORMAT [OPTION=VALUE ...]` | Takes one end of the cable with this name. BAUD is from 50 to 115200. FORMAT is 5 to 8 data bits, parity (`N`one, `E`ven, `O`dd, `M`ark or `S`pace) and 1 or 2 stop bits, as in `7E2`. |
| `send TEXT` | Queues the rest of the line, without its line ending. Write other bytes as `\r`, `\n`, `\\` and `\xHH`. |
| `wire DIAGRAM` | Rewires the cable at once. |
| `pause`, `resume` | Stops and restarts taking characters from your buffer, like a feed hold. |
| `drop PIN`, `raise PIN` | Holds your `rts` or `dtr` off, or lets it go again. |
| `unplug` | Leaves the cable, so that you can plug in with other settings. Hanging up does this too. What hasn't been sent is lost, so wait for `sent` first. |

| Option of `plug` | Meaning | Default |
|-|-|-|
| `flow=` | The handshake: `none`, `rts-cts`, `dtr-dsr` or `xon-xoff` | `none` |
| `buffer=` | How many received characters your port holds, from 16 to 65536 | 256 |
| `pace=` | How many characters a second you take from that buffer | As they arrive |

| Diagram | Wiring |
|-|-|
| `null-modem` | Each end's TXD goes to the other's RXD, RTS to CTS, and DTR to DSR and DCD. A new cable has this. |
| `three-wire` | Only the data is crossed over. |
| `looped` | The data is crossed over, and each end answers its own handshake. |
| `straight` | Each pin goes to the same pin, so nothing gets through. |
| `sender.txd-machine.rxd machine.dtr-sender.cts-sender.dsr` | Your own. Each word is one wire, and lists all the pins that it joins. |

## What the relay tells you
These lines can come at any time, including just before a reply.

| Line | Meaning |
|-|-|
| `data TEXT` | Characters that you received, with the same escapes as `send`. Where the lines break means nothing. |
| `sent COUNT` | Your queue is empty, and you've sent this many characters since you plugged in. |
| `pin NAME on`, `pin NAME off` | Your `cts`, `dsr` or `dcd` changed. They start off. |
| `peer SETTINGS`, `peer gone` | Who is at the other end. |
| `wiring DIAGRAM` | How the cable is wired. |
| `fault KIND END COUNT WHY` | COUNT characters went wrong at END, and WHY explains the first. KIND is `framing`, `parity`, `overrun` or `unheard` (sent with no receiver wired to get them). Both ends are told, at once and then once a second. |
| `stall END COUNT WHY` | The handshake has held END for two seconds, with COUNT characters waiting. Both ends are told, and again every ten seconds. |
| `bye REASON` | The relay is closing the connection. |

NOTES.md has the finer points.

## What's proved, and what's tested
Proved, for all inputs:
- A waiting receiver with the sender's settings samples a character's timed bits back into the same byte, with no error, and is ready in time for the next.
- A character never takes less time than its bits need at the chosen speed. Which bits a format has, parity included, is only tested.
- A pin is on exactly when it shares a wire with a pin that's being driven. Reading a diagram's text into wires is only tested.
- A receive buffer keeps characters in order, and refuses one only when it's full. It asks for a stop by the time its free room is down to four characters, and never while it's empty.
- A port that its handshake is holding starts none of its caller's characters. Deciding whether it's held is only tested.

Only tested:
- That those parts together deliver a whole program unchanged. This uses generated settings, pauses and traffic in both directions, with each handshake.
- That mismatched settings give exactly the sampled bytes and error counts, parity included. This is compared with a separate, plain model, at twelve speeds whose bit times are exact.
- The explanations, the protocol, that an end has one caller, and that cables are kept apart.
- Pacing in real time. Characters are passed on about every 10 ms. The relay uses one core, and a cable that's busy in both directions at 115200 took about 6% of it on the machine where it was written. An overloaded relay slows its cables down.
