# Notes

## Open questions
None.

## Rules that must always hold
1. No pin serves two functions, and every signal that I asked for gets a pin that can carry it.
2. All the pins in a bank agree on a voltage, which the bank supports and my devices accept.
3. Whatever levels firmware has set, a pin that is the same running and sleeping never twitches
   during a switch.
4. Levels and pulls are set before functions change. Whatever levels firmware has set, and after any
   number of sleeps and wakes, every other pin ends each sequence as I asked. On the way it passes
   through nothing but its old function with its new pull.
5. If I'm told that some requests conflict, they really do.
6. A search that runs out of budget says so, and never calls my board impossible.
7. If I'm told that no fit changes less, then none moves fewer signals, and none that moves as many
   changes fewer supplies.
8. The list of changes is exactly the difference between OLD and the new table. It names every
   device whose signals get a different voltage, with both voltages, and no other.
9. Keeping pins never makes my board impossible, and never bends a rule of the chip or the board.
10. A bank that sleep switched off has its voltage back before wake writes anything else to it.
11. `--power-down` only adds the writes that switch idle banks off and on again.

## Other rules
The owner has settled these:
- A signal keeps its pin through sleep.
- The output doesn't remark on a pull that keeps its bank powered.
- A board with no requests fits, with no writes.
- A file that isn't UTF-8 is refused, even if that's only in a comment.
- With three routes for each peripheral, the default budget should fit 160 signals on 256 pins, and
  settle one more peripheral on a board of 70 signals and 7 banks. Both hold if every bank and
  device takes the same two or three voltages. A larger budget may be needed for a board that's
  mostly gpio on 24 or more switchable banks, plain gpio with too few banks, or a full chip whose
  peripherals have one or two signals.

The rest were decided while building it:
- A line may end in LF, CR LF or CR.
- A code means one signal on each pin. A chip that gives it two is refused.
- A peripheral can be requested once, apart from gpio. A second request is a mistake in the file.
- A route that lacks one of a request's signals isn't used for that request.
- If several assignments fit, none is promised, and the choice doesn't try to shorten the sequences.
- A conflict isn't always the board's smallest, or its only one. Fixing it may reveal another.
- A step is one look at a signal. A signal with more than 16 places to look, counting each bank,
  route and voltage, costs more steps in proportion. So does one with more than 4, if the requests
  being searched have over 100,000 such places in all.
- Clusters of requests that can't use any of the same banks take turns with the budget. The first
  turn is 100,000 steps, and each later one doubles what a cluster has had. Narrowing a conflict
  spends what's left of the same budget.
- A row of OLD names its pin as the table does. `PA3-3` is refused, and so is `PA` for a bank of
  one pin.
- An OLD with a heading and no rows is accepted. Every signal is added, on as few banks as can be.
- A bank counts as used in OLD even if all of its signals have since been removed.
- Boot doesn't load the pull that an output will have in sleep, which would tug on the pin before
  it's driven. Every sleep is the same list of writes, so each one loads that pull, although it's
  still there from the first.
- A signal that's `off` with no pull, both running and sleeping, floats whether or not its bank is
  switched off. So it hasn't twitched, and the closing line counts it as holding still.
