# Notes

## Open questions
- **May a peripheral move to other pins during sleep?** The spec doesn't say. A board's wires are
  soldered, so here each signal keeps one pin, and each bank one voltage, in both configurations.
- **What may a pin that does change do on the way?** Pulls are set before functions, as the spec
  asks, so between the two writes it has its old function and its new pull. Nothing else may come in
  between, but that can be a glitch. A chip select with `run=on sleep=input+up` floats for a moment
  on waking, and a clock with `run=on+up sleep=input+down` is pulled down while I2C still has it.
  Removing a pull after the function would stop the floating, but isn't the spec's order.
- **May firmware drive a gpio between switches?** Sleep and wake write whole registers, so they
  assume that nothing else has. If firmware raises a `run=low` pin, a LEVEL write for its neighbor
  drops it again, unless firmware merges its own levels in. Writes with a mask would avoid that.
- **Should a board with no requests fit?** It does, with no writes, so an emptied file exits with 0.
- **Should a comment in another encoding, such as GBK, be allowed?** The whole file is refused.

## Rules that must always hold
1. No pin serves two functions, and every signal that I asked for gets a pin that can carry it.
2. All the pins in a bank agree on a voltage, which the bank supports and my devices accept.
3. A pin that is the same running and sleeping never twitches during the switch.
4. Levels and pulls are set before functions change, and a sequence ends in what I asked for.
5. If I'm told that some requests conflict, they really do.
6. A search that runs out of budget says so, and never calls my board impossible.

## Other rules
- All of one request's signals get the same voltage, since a device has one supply.
- A peripheral can be requested once, apart from gpio. A second request is a mistake in the file.
- A line may end in LF, CR LF or CR.
- A code means one signal on each pin. A chip that gives it two is refused.
- A route that lacks one of a request's signals isn't used for that request.
- A pin that nobody asked for stays off with no pull, and a bank with no assigned pin stays unpowered.
- The same files and budget always give the same answer. If several assignments fit, none is
  promised, and the choice doesn't try to shorten the sequences.
- A conflict isn't always the board's smallest, or its only one. Fixing it may reveal another.
- A step is one look at a signal. A signal with more than 16 places to look, counting each bank,
  route and voltage, costs more steps in proportion. So does one with more than 4, if the requests
  being searched have over 100,000 such places in all.
- Narrowing a conflict spends what's left of the same budget.
- Boot loads the level that a pin will drive in sleep. It doesn't load the pull that an output will
  have in sleep, which would tug on the pin before it's driven.
