# Notes

## Open questions
None.

## Rules that must always hold
1. No pin serves two functions, and every signal that I asked for gets a pin that can carry it.
2. All the pins in a bank agree on a voltage, which the bank supports and my devices accept.
3. Whatever levels firmware has set, a pin that is the same running and sleeping never twitches
   during a switch.
4. Levels and pulls are set before functions change. Whatever levels firmware has set, and after any
   number of sleeps and wakes, every other pin ends each sequence as I asked. On the way it passes
   through nothing but its old function with its new pull.
5. If I'm told that some requests conflict, they really do.
6. A search that runs out of budget says so, and never calls my board impossible.
7. If I'm told that no fit changes less, then none moves fewer signals, and none that moves as many
   changes fewer supplies.
8. The list of changes is exactly the difference between OLD and the new table. It names every
   device whose signals get a different voltage, with both voltages, and no other.
9. Keeping pins never makes my board impossible, and never bends a rule of the chip or the board.
10. A bank that sleep switched off has its voltage back before wake writes anything else to it.
11. `--power-down` only adds the writes that switch idle banks off and on again.

## Other rules
The owner has settled these:
- Between boot or wake and the next sleep, firmware may change the level of any signal whose `run`
  is `low` or `high`. It changes nothing else.
- A signal keeps its pin through sleep. A bank keeps its voltage, unless it's idle and I gave
  `--power-down`. Then sleep ends by switching it off, and wake begins by giving it boot's voltage,
  both in the chip's order of banks. Its other registers keep their values meanwhile.
- A signal that sleeps as `off+up` or `off+down` keeps its bank powered, since a pull needs the
  supply. The output doesn't remark on it.
- `--power-down` has no say in the pins or the voltages, and `--keep` doesn't count it as a change
  of supply.
- Pulls are set before functions, even where that lets a pin float for a moment.
- A board with no requests fits, with no writes.
- A file that isn't UTF-8 is refused, even if that's only in a comment.
- Boards that are mostly gpio on 24 or more switchable banks may need a larger budget. So may plain
  gpio with too few banks, and a full chip whose peripherals have one or two signals.
- If OLD's pins and voltages already meet the whole board, they are the answer, at any budget.
- A board that fits without `--keep` also fits with it, at the same budget. If no fit is found, the
  report and the exit code are the same as without it.
- The default budget should settle one more peripheral on a board of 70 signals and 7 banks, with
  three routes for each peripheral. It should also fit 160 signals on 256 pins. Both hold if every
  bank and device takes the same two or three voltages.

The rest were decided while building it:
- All of one request's signals get the same voltage, since a device has one supply.
- A peripheral can be requested once, apart from gpio. A second request is a mistake in the file.
- A line may end in LF, CR LF or CR.
- A code means one signal on each pin. A chip that gives it two is refused.
- A route that lacks one of a request's signals isn't used for that request.
- A pin that nobody asked for stays off with no pull, and a bank with no assigned pin stays unpowered.
- The same files and budget always give the same answer. If several assignments fit, none is
  promised, and the choice doesn't try to shorten the sequences.
- A conflict isn't always the board's smallest, or its only one. Fixing it may reveal another.
- A step is one look at a signal. A signal with more than 16 places to look, counting each bank,
  route and voltage, costs more steps in proportion. So does one with more than 4, if the requests
  being searched have over 100,000 such places in all.
- Groups of requests that can't use any of the same banks take turns with the budget. The first turn
  is 100,000 steps, and each later one doubles what a group has had.
- Narrowing a conflict spends what's left of the same budget.
- With `--keep`, the usual search comes first. The search for the least change then has the same
  budget again, even if the first gave up. So the wait may be twice as long.
- A row of OLD names its pin as the table does. `PA3-3` is refused, and so is `PA` for a bank of
  one pin.
- An OLD with a heading and no rows is accepted. Every signal is added, on as few banks as can be.
- A bank counts as used in OLD even if all of its signals have since been removed.
- Boot loads the level that a pin will drive in sleep. It doesn't load the pull that an output will
  have in sleep, which would tug on the pin before it's driven.
- Every sleep is the same list of writes. So it loads an output's sleeping pull each time, although
  the pull is still there from the first.
- A signal that's `off` with no pull, both running and sleeping, doesn't keep its bank powered. Its
  pin floats either way, so it hasn't twitched, and the closing line counts it as holding still.
