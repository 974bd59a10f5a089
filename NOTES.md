# Notes

## Open questions about the spec
- **What happens to a byte that is no character of the sender's settings?** Real hardware drops the top bit of `\xe9` at 7 bits, and takes `\x11` and `\x13` in a program for XON and XOFF. Either would change a character although the settings match, so the relay refuses that whole `send` instead.
- **Who may use a cable?** The spec has no accounts. Anyone who can reach the relay and knows a cable's name may take a free end, and either end may rewire it.

## Rules that must always hold
1. With matching settings and a working handshake, every character arrives unchanged and in order, however slowly the machine reads.
2. With mismatched settings, I receive exactly what sampling the sent bits with my settings gives.
3. A signal reaches only the pins that it is wired to, and never another cable.
4. No character arrives sooner than its bits take at the chosen speed.
5. Every overrun, framing error and stall is reported to both ends, with its cause.
6. Nobody can take my end of a cable while I am plugged in, and it is free again once I have left.
