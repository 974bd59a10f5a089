# Notes

## Open questions about the spec
None.

## Rules that must always hold
1. With matching settings and a working handshake, every character arrives unchanged and in order, however slowly the machine reads, however long my program is and however far ahead I write it. If nobody leaves, its transfer is never called damaged. This doesn't cover a caller that plugs in partway through a character or after an XOFF, which fares as on a real cable.
2. With mismatched settings, I receive exactly what sampling the sent bits with my settings gives.
3. A signal reaches only the pins that it is wired to, and never another cable.
4. No character arrives sooner than its bits take at the chosen speed: it arrives in the middle of its first stop bit, and keeps the line for its full time.
5. Every overrun, framing error and stall is reported to both ends, with its cause. On a working link that nobody has replugged or rewired, no stall blames a lost XON or an earlier caller.
6. Nobody can take my end of a cable while I am plugged in, and it is free again once I have left: within three seconds of my closing the connection, at any speed and whatever I had queued. Closing just the sending side counts as hanging up too, but may be seen later.
7. A command that's answered by an error changes nothing.
8. A transfer is `intact` only if the other end has taken exactly its characters, in order, with none missing or added.
9. `check` and `begin` never change what's sent or received.
10. Within a second of a transfer's first damage, both ends are told once where it is and why, even a caller that's unplugging. A damaged transfer stays damaged, and goes on being sent.
11. A transfer may have any length, and a long one takes no more memory.
12. A port with a handshake asks for a stop once its buffer is up to its `stop` level. It then asks for more when its buffer is down to its `go` level, and no sooner.
13. If I read the `ok` of my last `send` and then a `sent`, all that I queued has been sent, and unplugging drops none of it.

## Other rules
These are the ones that neither SPEC.md nor README.md gives.

### Commands
- A cable's name is any bytes but white space, in any encoding. Two names are one cable only if their bytes are the same.
- If an option of `plug` is given twice, the last counts. The levels are checked once all the options have been read, so an earlier `stop` or `go` only has to be a whole number that fits in 64 bits.
- A `send` with a bad escape is refused at once. One with a byte that the settings can't carry first waits for room, like any other, and is then refused whole. That's a byte with more bits than the format has, or `\x11` or `\x13` with `xon-xoff`.
- A `send` with a space and no text is accepted, and draws no `sent` of its own.
- With further words, `pause`, `resume` and `unplug` answer `error usage:` and their name, whether or not the caller is plugged in.
- Unplugging drops what's in your buffer. A cable and its wiring are forgotten when its last caller leaves.

### Bits and wires
- A receiver waits for the line to fall, and samples the middle of each bit up to the first stop bit. A sample that falls exactly between two bits reads the later one, and a start bit that's gone by its middle is ignored. So a caller that plugs in during a character gets garbage until it falls into step.
- A character with a framing or parity error is still delivered, but is never taken for XON or XOFF. Garbage that happens to be well formed is no fault, as on a real cable.
- An overrun loses the newest character.
- A fault is explained by the settings of whoever began that character, even if they have left since.
- An input that nothing drives is off, or for RXD, idle. So a sender with a hardware handshake waits for the machine to plug in, and any other sends to nobody.
- A diagram is refused if it names a pin twice, has a wire with one pin, joins a data pin to a handshake pin, or joins two outputs to an input.

### Handshakes
- A stop that's over before it can be signaled isn't signaled. So with `stop=1 go=0`, a caller that takes each character as it arrives never holds the other end.
- XON and XOFF are sent once, as soon as the port's own character has ended, and ahead of any more data. A sender that plugs in after an XOFF misses it, and one that has heard an XOFF waits for an XON even if the machine is replaced. Both are explained as faults, since the handshake isn't working then.
- A stall is put down to a port's stop until that port has finished sending its XON, so its buffer may be down to its `go` level by then.

### Transfers
- A character is missed by sampling if it has ended, and the receiver isn't partway through one that could be it.
- What a port sends to itself is data that the other end didn't send, so it damages that end's transfer. Something that wasn't sent does no damage if it's taken for XON or XOFF, or is lost to an overrun.
- For `begin`, a character is unsent until its last stop bit has ended, which is when `sent` is told.
- When a caller leaves, the character that the other end is still receiving from it is judged at once, as it will arrive if nothing else changes. One that's cut short but still arrives soundly isn't damage.
- A receiver that leaves partway through a character has received some of that transfer.
- A caller that plugs in after damage isn't told of it, but can `check`. An end where nobody has plugged in is never damaged.

### Connections
- A caller that isn't reading keeps its end for as long as it stays connected. Its commands still take effect, and every `ok` is kept for it, even once it has unplugged. It's *far behind* once its connection is full and 64 KB more is waiting in the relay. From then on:
  - It's told no more `full`.
  - A `check` never holds up its program. About 1 MB more of the answers is kept, and after that the oldest are cut down to their `ok`.
  - Once 65,536 more characters or 4,096 more notices are waiting, it's treated as paused. Later notices on one subject then replace each other, and fault counts add up.
- A caller may be silent for a minute when it's partway through a line, or when it isn't plugged in and the relay has written all its replies, and otherwise for as long as it likes.
