# Virtual Serial Cable

This program is a TCP relay that acts as a serial cable. It lets a machine tool builder rehearse the faults that customers meet when they send cutting programs to a machine, with no hardware.

Two callers connect, one as the sender and one as the machine, and each gets a simulated serial port with its own settings. The relay turns their bytes into timed bits, and samples those with the other port's settings. It carries the handshake, which is how a port says stop and go, through a wiring diagram. When something goes wrong, it tells both callers why.

## Try it
Build the relay and start it:

    stet build
    tmp/main --listen 127.0.0.1:7232

It saves nothing, and has no sign-in. Anyone who can reach it and knows a cable's name can take a free end, so listen only where you trust the callers.

Now run `nc 127.0.0.1 7232` in two more terminals, one for each caller. Below, `>` marks a line that you type, without the `>`. The other lines are what you read. Plug in within a minute, or the relay hangs up.

### Send a program
The **machine** plugs into a cable, which it names `lathe`. It chooses 9600 baud, 7 data bits, even parity, 2 stop bits and the RTS/CTS handshake.

    > plug lathe machine 9600 7E2 flow=rts-cts
    ok
    wiring null-modem

The **sender** plugs into the other end with the same settings. It sends a program of two lines, and asks whether that arrived.

    > plug lathe sender 9600 7E2 flow=rts-cts
    ok
    wiring null-modem
    peer 9600 7E2 flow=rts-cts buffer=256
    pin cts on
    pin dsr on
    pin dcd on
    > send G1 X5\nM30\n
    ok
    sent 10
    > check sender
    transfer sender intact 10 10
    ok

`intact 10 10` says that the machine has taken all ten characters unchanged. Meanwhile the **machine** reads these lines, though the program may be split over several `data` lines:

    peer 9600 7E2 flow=rts-cts buffer=256
    pin cts on
    pin dsr on
    pin dcd on
    data G1 X5\nM30\n

### Rehearse a fault
The **sender** swaps in a cable that has no handshake wires, and sends the program again. Nothing moves, and after two seconds the relay says why.

    > wire three-wire
    ok
    wiring three-wire
    pin cts off
    pin dsr off
    pin dcd off
    > send G1 X5\nM30\n
    ok
    stall sender 10 The sender is waiting for sender.cts, which no output is wired to.

The **machine** reads the same `wiring`, `pin` and `stall` lines. Type `wire null-modem` at either end, and the program goes through.

## Commands
Each command is a line of up to 4096 bytes, and is answered by `ok` or `error REASON`. A command that's answered by an error changes nothing. A line that's no command gets `error unknown command`, and if you aren't plugged in, it also closes the connection. A line that's too long closes it at any time. The two ends, `sender` and `machine`, can do the same things.

| Command | What it does |
|-|-|
| `plug CABLE END BAUD FORMAT [OPTION=VALUE ...]` | Takes one end of the cable with this name. BAUD is from 50 to 115200. FORMAT is 5 to 8 data bits, parity (`N`one, `E`ven, `O`dd, `M`ark or `S`pace) and 1 or 2 stop bits, as in `7E2`. |
| `send TEXT` | Queues the rest of the line, without its line ending, or waits for room to. Write other bytes as `\r`, `\n`, `\\` and `\xHH`. |
| `wire DIAGRAM` | Rewires the cable at once. |
| `pause`, `resume` | Stops and restarts taking characters from your buffer, like a feed hold. |
| `drop PIN`, `raise PIN` | Holds your `rts` or `dtr` off, or lets it go again. |
| `check END` | Tells you alone how that end's transfer stands, before the `ok`. |
| `begin` | Starts a new transfer from your end. While you have characters unsent, it's answered by `error wait for sent`. |
| `unplug` | Leaves the cable, so that you can plug in with other settings. Hanging up does this too. What hasn't been sent is lost, so wait for `sent` first. |

| Option of `plug` | Meaning | Default |
|-|-|-|
| `flow=` | The handshake: `none`, `rts-cts`, `dtr-dsr` or `xon-xoff` | `none` |
| `buffer=` | How many received characters your port holds, from 16 to 65536 | 256 |
| `pace=` | How many characters a second you take from that buffer, from 1 to 9223372036854775807 | As they arrive |
| `stop=` | Your port asks for a stop once its buffer holds this many characters. It's from 1 to the size of the buffer, or with `xon-xoff`, to 3 less than that size | Three quarters of the buffer, rounded up |
| `go=` | Having asked for a stop, it asks for more once its buffer holds this many or fewer. It's from 0 to one below `stop` | A quarter of the buffer, rounded down |

A number that's missing, isn't a whole number or is out of range gets an error that names its setting and says what's allowed.

Options may come in any order. The limits apply to a level that you leave out too, so `buffer=64 stop=16` is refused, as `go` is 16. `xon-xoff` needs the spare room because three more characters can arrive before an XOFF takes effect. With `flow=none` the levels are checked, but nothing is ever asked.

| Diagram | Wiring |
|-|-|
| `null-modem` | Each end's TXD goes to the other's RXD, RTS to CTS, and DTR to DSR and DCD. A new cable has this. |
| `three-wire` | Only the data is crossed over. |
| `looped` | The data is crossed over, and each end answers its own handshake. |
| `straight` | Each pin goes to the same pin, so nothing gets through. |
| `sender.txd-machine.rxd machine.dtr-sender.cts-sender.dsr` | Your own. Each word is one wire, and lists all the pins that it joins. |

## Did my program arrive?
Each end has one *transfer*: all that it has queued by `send` since it plugged in, or since its last `begin`. A port's own XON and XOFF aren't part of it, and rewiring doesn't start a new one. It outlasts its caller, until another plugs in there. What the other end is already receiving, or holds in its buffer, doesn't count for or against a new one.

A transfer is judged by what the other end has taken, whoever was plugged in there at the time. So type `begin` when the machine has been replaced, or the transfer can be intact though each machine has only part of it.

Don't read too much into `intact`:
- A refused line, or one that's too long, is no part of a transfer. So `intact` means that your whole program arrived only if each `send` got its `ok`.
- It doesn't mean that the other caller has read it all. One that's far behind in reading can be told `intact` ahead of its last `data`.

A transfer is compared, in order, with what the other end receives, so a loopback doesn't count as arriving. It's damaged when:
- a character arrives as another byte, or with a framing or parity error;
- a character is lost: overrun, sent to nobody, missed by sampling, or taken for XON or XOFF;
- something that wasn't sent arrives as data, even after the last character;
- its caller leaves, and so drops part of it;
- the other caller leaves while it's running, having received some of it.

Both ends are told of the first damage, once, even a caller that's unplugging. The transfer stays damaged, and goes on being sent. With a sender at 7E1 and a machine at 8N1, `send N30G0\nN50X5\n` and then `check sender` gives:

    transfer sender damaged 9 12
    damage sender 2 4 The sender sent "X", but the machine received "\xd8". That's because the sender sends at 9600 7E1 and the machine listens at 9600 8N1, which differ in character size and parity.
    ok

| Line | Meaning |
|-|-|
| `transfer END VERDICT GOOD TOTAL` | TOTAL is the transfer's length so far, with what's still queued. GOOD counts its characters, before any damage, that the other end has taken from its buffer. VERDICT is the first that fits of `damaged`, `empty` (TOTAL is 0), `intact` (GOOD is TOTAL) and `running`. |
| `damage END LINE COLUMN WHY` | The first character of END's transfer that didn't arrive soundly, or where an extra one came in. If the receiver left, it's the first that it hadn't taken. LINE and COLUMN count from 1, and each `\n` is the last character of its line. |

## Exact speeds
A speed is exact if it divides 4,752,000,000. These all do: 50, 75, 110, 150, 200, 300, 600, 1200, 1800, 2400, 4800, 7200, 9600, 14400, 19200, 28800, 38400, 57600, 76800, 86400 and 115200. At any other speed, such as 56000, a bit lasts less than 0.0025% too long, which can change the garbage where a sample falls between two bits.

## Long programs
You can write a program of any length without waiting for replies, or reading any. Commands take effect and are answered in order. While 262,144 or more of your characters are queued, a `send` waits for room, and so do the lines behind it. Any other line is answered at once. But if you're far behind in reading, a line that gets an error holds up those behind it until you read.

You can also unplug and plug in again without reading. What you're told as you unplug is kept for you, and there's one limit: an `unplug` that finds more than 1 MB of that still waiting in the relay, from your earlier ones, frees your end but holds up the lines behind it until you read.

While your `send` waits, you can hang up, which frees your end within three seconds and drops the rest of your program. Or if the cable has stalled, you can have the other end rewire it or resume.

## What the relay tells you
These lines can come at any time, including just before a reply. NOTES.md says which are kept for a caller that isn't reading.

| Line | Meaning |
|-|-|
| `data TEXT` | Characters that you received, with the same escapes as `send`. Where the lines break means nothing. |
| `sent COUNT` | Your queue is empty, and you've sent this many characters since you plugged in. It counts every `send` whose `ok` came before it, however far behind you are in reading. An older one comes before that `ok`, or not at all. |
| `full COUNT` | Your `send` has waited for a second, with COUNT characters queued ahead of it. Only you are told, and again each second until it's answered. |
| `pin NAME on`, `pin NAME off` | Your `cts`, `dsr` or `dcd` changed. They start off. |
| `peer SETTINGS`, `peer gone` | Who is at the other end. SETTINGS ends with those of `stop=` and `go=` that they gave. |
| `wiring DIAGRAM` | How the cable is wired. |
| `fault KIND END COUNT WHY` | COUNT characters went wrong at END, and WHY explains the first. KIND is `framing`, `parity`, `overrun` or `unheard` (sent with no receiver wired to get them). Both ends are told, at once and then once a second. |
| `stall END COUNT WHY` | The handshake has held END for two seconds, with COUNT characters waiting. Both ends are told, and again every ten seconds. If a port's stop is the cause, WHY gives its `stop` and `go` levels, what its buffer holds now, that buffer's size, and why it's slow. |
| `damage END LINE COLUMN WHY` | END's transfer has been damaged, as above. |
| `bye REASON` | The relay is closing the connection. |

NOTES.md has the finer points.

## What's proved, and what's tested
SPEC.md makes three promises.

1. **With matching settings and a working handshake, every character arrives unchanged and in order.** It's proved that such a link loses, changes, repeats and reorders nothing. That the last character does arrive in the end is only tested.
2. **With mismatched settings, what you receive follows exactly from sampling the sent bits.** This is proved of each step that the cable takes. Whole runs are tested against a separate model.
3. **A signal reaches only the pins that it's wired to.** This is proved for any diagram. That the named diagrams have the right wires is only tested, apart from a new cable's data, CTS and DSR.

The proofs are about the cable inside the relay, for all settings and inputs. They don't rule out a panic, and say nothing of a call that has one. All that lies between your connection and that cable is only tested:
- reading your commands and their options, setting up your port as they say, and acting only on your own end;
- making `pace`, `pause`, `resume`, `drop` and `raise` do what they say;
- writing the lines that you're told, in order among the replies, including the `pin` and `peer` lines and every explanation;
- making a `send` wait for room, and waiting for a caller that reads slowly or not at all;
- keeping up with real time.

The rest of this section says just where each proof stops.

### A working link
A *working link* is two ports with the same speed and format, and a handshake that's wired to work. On a new cable, each handshake is wired to work if both ends choose that same one. These proofs hold from a moment when both ports are between characters with no stop asked for, as they are until something is sent, and they end at an unplug or a rewiring. Links with no handshake, with different stop bits, or from a port to itself are only tested.

The first promise's proof covers both directions at once, through any sends, pauses and dropped pins, and at any allowed `stop` and `go`. The cable refuses a `send` only for a byte that your settings can't carry.

It's proved that the link never jams. It doesn't go idle with characters still to deliver, so long as the receiving caller is reading, isn't paused and has dropped no pin.

It's also proved that the link loses no XON. Whenever a port is waiting for one, the other port wants a stop, or has yet to finish sending that XON. That a stall then gives this as its cause is only tested.

### Bits and wires
The second promise's proof says that queued bytes go out in order, as the bits of the sender's format. The receiver samples the middle of each of its own bits, and keeps the bytes in order. It leaves one out only if its buffer is full, or if it uses `xon-xoff` and that's an XON or XOFF with no error.

It's proved that a character keeps the line for as long as its bits need, unless its port is unplugged. Its bits are exact at the exact speeds, and less than 0.0025% too long at the others. All proved times are by the cable's clock, which never gains on real time, except by 0.1 ns for each command.

The third promise's proof says that an input is on just when an output on its wire is, and that running or changing one cable leaves all the others alone. A diagram of your own gives exactly the wires that you list, with no pin on two, and no input with two outputs. It's only tested that a good diagram is accepted, and that different names give different cables.

### Stop and go
It's proved that a port asks for a stop just when its buffer is up to its stop level, and then for more just when it's down to its go level. With no handshake, it never asks. It's only tested that those levels are the ones that you gave, or the defaults, and which ones `plug` accepts.

It's also proved that a port that's told to stop starts no more data, though it finishes a character that's already on the wire. Depending on its handshake, that's while its CTS is off, while its DSR is off, or from an XOFF until an XON.

### Faults and stalls
It's proved that both callers are told of each framing error, parity error and overrun within a second, and that each is counted once. You lose no count by not reading, or by `unplug`. It's proved too that both are told of each stall, after two seconds and then every ten. `unheard` faults and the count in a stall are only tested, and so are your counts at the moment that the other caller plugs in or leaves.

### Transfers
It's proved that the comparison behind `check` says `intact` only if what arrived is just what was sent, in order, with nothing missing or added, and with no error. It puts a wrong or extra character just after those that arrived, and never moves or forgets that first damage. It's also proved that `check` and `begin` change nothing that's sent or received, and that a `begin` leaves the other end's transfer as it was.

The rest of a transfer is only tested:
- that the comparison is told of each character that's sent, received and taken, or missed, or dropped by leaving;
- the count of GOOD, when `check` says `damaged` or `running`, and that a program that has arrived is called `intact`;
- when a `begin` is refused, and that only it or a new caller starts a new transfer;
- that both ends are told of damage.

### Your end of the cable
It's proved that nobody can take your end while you're plugged in, that a free end can be taken, and that unplugging frees yours and leaves the other plugged in. That hanging up unplugs you within three seconds is only tested.

It's proved that a `send`, a `begin` or a `plug` that the cable refuses leaves it exactly as it was. That a mistyped line changes nothing, and leaves you connected, is only tested.

It's proved that a `sent` is still true when the cable hands it over, however long it has waited: your port has nothing queued, and none of your characters on the wire. That one comes, its count and its place among the replies are only tested.

## Speed
Characters are passed on about every 10 ms. The relay uses one core, and a cable that's busy in both directions at 115200 took about 6% of it on the machine where it was written. An overloaded relay slows its cables down.

## Changing it
`stet prove --thorough` checks the proofs, and `stet test --thorough --scripts` runs all the tests. AGENTS.md says where things are in the code.
