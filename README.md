# pinfit

A chip's peripherals share its pins, so two that a board needs may want the same one. pinfit reads a
description of an invented chip and a list of the board's needs, and gives each signal a pin of its
own, at a voltage that suits its whole bank of pins. It then prints the register writes that boot
the board, put it to sleep and wake it without glitches. If the board can't fit, it names a small
set of requests that conflict.

## A first fit

The chip in examples/tiny.chip has two banks of pins. Its serial port can come out in either bank,
but its timer can only use the pin PA0:

    bank PA 4 3.3V
    bank PB 2 1.8V 3.3V
    route uart0 tx=PA0:3 rx=PA1:3
    route uart0 tx=PB0:4 rx=PB1:4
    route pwm0 out=PA0:5

The board in examples/tiny.board needs both, and says what their pins do while it runs and sleeps:

    request console uart0 3.3V
      signal tx sleep=high
      signal rx run=on+up
    request buzzer pwm0 3.3V
      signal out sleep=low

From the top of this project, build pinfit and give it the two files:

    stet build -o tmp/pinfit
    tmp/pinfit examples/tiny.chip examples/tiny.board

It prints this:

    PIN  VOLTS  SIGNAL      RUNNING      SLEEPING
    PA0  3.3V   buzzer.out  pwm0.out     low
    PB0  3.3V   console.tx  uart0.tx     high
    PB1  3.3V   console.rx  uart0.rx+up  same

    boot (reset to running): 6 writes
      0x02000000 = 0x00000ce4  PA.VOLT
      0x02000020 = 0x00000ce4  PB.VOLT
      0x02000024 = 0x00000001  PB.LEVEL
      0x02000028 = 0x00000004  PB.PULL0
      0x02000010 = 0x00000005  PA.FUNC0
      0x02000030 = 0x00000044  PB.FUNC0

    sleep (running to sleeping): 2 writes
      0x02000010 = 0x00000002 mask 0x0000000f  PA.FUNC0
      0x02000030 = 0x00000002 mask 0x0000000f  PB.FUNC0

    wake (sleeping to running): 2 writes
      0x02000010 = 0x00000005 mask 0x0000000f  PA.FUNC0
      0x02000030 = 0x00000004 mask 0x0000000f  PB.FUNC0

    Replayed on the simulated controller: 2 pins switched cleanly, and 1 held still.

The table says how to wire the board. The buzzer needs PA0, so the console goes to bank PB. The
three lists are the writes for your firmware to make, in order. pinfit has already replayed them on
a simulated pin controller, and `--trace` shows what each one did to the pins.

It's proved that no pin serves two signals, that a bank's pins agree on voltage, and that a pin
which is the same running and sleeping never twitches. It's also proved that a conflict is real.
Reading the files and most of the printing are only tested. [How sure it is](#how-sure-it-is) has
the full list.

## When a board doesn't fit

This doorbell asks too much of a larger chip:

    tmp/pinfit examples/lx100.chip examples/doorbell.board

pinfit lists the requests that conflict, with every place where each could go:

    These 4 requests conflict. Any 3 of them would fit.

    card (sd0, line 3) needs this:
      1.8V clk=PB0 cmd=PB1 d0=PB2

    console (uart0, line 8) needs one of these:
      3.3V tx=PA0 rx=PA1
      3.3V tx=PB8 rx=PB9

    codec (i2c0, line 15) needs one of these:
      3.3V scl=PA0 sda=PA1
      3.3V scl=PD0 sda=PD1

    eye (camera, line 22) needs this:
      2.8V pclk=PD0 sync=PD1 d0=PD2

The card holds PB at 1.8V and the camera holds PD at 2.8V, so the console and the codec are both
left with PA0 and PA1.

The exit code says how a run ended:

| Exit code | Meaning |
|-|-|
| 0 | The board fits. |
| 1 | It can't fit. Drop any one of the listed requests and the other listed ones fit, unless the report says that the budget ran out before it could narrow the list. |
| 2 | A file or an option is wrong. |
| 3 | The search ran out of budget. The board may still fit. |
| 4 | The output couldn't be written. |

## Writing the files

The files are UTF-8 text. A `#` starts a comment at the start of a line or after a space, and is a
mistake inside a word, so write a datasheet's `CS#` as `cs_n`.

### The chip

The chip's file lists its banks, and the routes by which each peripheral can reach their pins:

    bank PA 16 1.8V 3.3V                      # PA0 to PA15, at either voltage
    route uart0 tx=PA0:3 rx=PA1:3,PA5:4       # rx is function 3 of PA1, or function 4 of PA5
    route uart0 tx=PA8:3 rx=PA9:3             # another route

A peripheral takes all of its signals from one route. A bank has up to 32 pins, and comes before the
routes that use it. Pins are written `PA3`, `PA3-7`, or `PA` for the whole bank.

### The board

The board's file has a request for each device, followed by the signals that it uses:

    request console uart0 3.3V                # a name, a peripheral, and the voltages that will do
      signal tx sleep=high
      signal rx run=on+up
    request panel gpio 1.8V 3.3V              # any pin can be gpio
      signal led run=high sleep=low
      signal button run=input+up pins=PA12-15

Only the signals that are listed get pins, and `pins=` limits where one may go. A mode is `on` (the
peripheral has the pin), `input` or `off`, each with an optional `+up` or `+down`, or else `low` or
`high`. `run` is `on` unless it's given, and `sleep` is the same as `run`.

## Revising a board

Save the output when the board is made. When its file changes, pass that output to `--keep`:

    tmp/pinfit examples/lx100.chip examples/sensor.board > tmp/a.txt
    tmp/pinfit examples/lx100.chip examples/sensor_b.board --keep tmp/a.txt > tmp/b.txt

Revision B adds a modem, which needs two of the flash's pins. tmp/b.txt has the new table and writes
as usual, and then the changes:

    Signals: 6 stayed, 4 moved, 2 added, 0 removed. Supplies: 1 changed.
      moved flash.clk PA2 -> PC0
      moved flash.mosi PA3 -> PC1
      moved flash.miso PA4 -> PC2
      moved flash.cs PA5 -> PC3
      added modem.tx PA4
      added modem.rx PA5
      supply PC none -> 1.8V
      voltage flash 3.3V -> 1.8V
    No fit changes less.

Redraw those tracks, give the flash its new voltage, and keep tmp/b.txt for revision C. Save it
under a new name, as here, since the shell empties a file before pinfit can read it.

A request gets a `voltage` line if one of its signals is in both tables at different voltages, even
if it didn't move or no supply changed. The lines follow the board's order of requests. If the old
table has those signals at several voltages, there's a line for each that differs from the new one,
lowest first. They aren't counted, and have no say in which fit changes least.

Of all the fits, you get one that moves the fewest signals, and of those, one that changes the
fewest supplies. Signals are matched by `request.signal`, so a renamed one is removed and added, and
modes don't count. A supply has changed if the bank is used now, and wasn't used at that voltage
before. The old table is only a wish: the chip and the board alone decide what fits.

The old table can be written by hand. It needs the heading, and then rows in any order, up to the
end or a line whose first word is `boot`. Only a row's first three words count. It's refused if the
chip can't have its pins and voltages, or if it lists a pin or a signal twice.

    PIN VOLTS SIGNAL
    PA0 3.3V console.tx

If the old pins and voltages still meet the whole board, they are the answer at any budget.
Otherwise the fit search runs, as it does without `--keep`. Then the refit search looks for the
least change, with the same budget again, even if the fit search gave up. So the wait may be twice
as long. If neither finds a fit, the report and the exit code are as they are without `--keep`.
If the budget runs out with a fit in hand, you get the best one found, with exit code 0 and the last
line `The budget ran out, so another fit may change less.`

## Switching off idle banks

A powered bank draws current even when nothing uses its pins. A bank is idle if it has a signal, and
all of its signals are `off` in sleep, with no pull. With `--power-down`, sleep ends by switching
off each idle bank, and wake begins by giving it back its voltage, both in the chip's order of
banks:

    tmp/pinfit examples/lx100.chip examples/trailcam.board --power-down

    sleep (running to sleeping): 2 writes
      0x02000070 = 0x00000000 mask 0x000fffff  PD.FUNC0
      0x02000060 = 0x00000000 mask 0xffffffff  PD.VOLT

    wake (sleeping to running): 3 writes
      0x02000060 = 0x00000af0 mask 0xffffffff  PD.VOLT
      0x02000064 = 0x00000000 mask 0x00000010  PD.LEVEL
      0x02000070 = 0x00025555 mask 0x000fffff  PD.FUNC0

Nothing else changes. The table shows the running voltages, and `--keep` doesn't count switching off
as a change of supply.

The option has no say in which pins are chosen. Use `pins=` to gather signals into a bank that's to
be switched off, and to keep the others out of it. The trail camera's lamp has `pins=PD`, and the
motion sensor that wakes it has `pins=PA`.

**A pull needs its bank's supply.** So a signal that sleeps as `off+up` or `off+down` keeps its bank
powered, just as `on`, `input`, `low` and `high` do. If the board has a resistor of its own there,
write `sleep=off`.

## The writes, and your firmware

Boot writes whole registers. Every write of sleep and wake has a mask:

    0x02000004 = 0x00000000 mask 0x00000002  PA.LEVEL

The bits under the mask take the value's, and the others stay as they are. The value is 0 outside
the mask. So firmware applies it as below, in one store, and lets nothing else, such as an interrupt
handler, write the register between the read and the store.

    *address = (*address & ~mask) | value;

Between boot or wake and the next sleep, firmware may change the level of any signal whose `run` is
`low` or `high`. It must change nothing else, and that includes the other bits of LEVEL, where boot
has loaded the levels that pins will drive in sleep.

- A signal whose two modes are equal, whether or not `sleep=` is written out, is in no mask. It
  keeps the level that firmware gave it.
- Every other signal sleeps and wakes as the table says, whatever level firmware gave it.

The mask of a write to VOLT is the whole register. Any other mask has the whole of each field that
the switch changes on a board that has just booted. Wake also loads the running level of each signal
that's `low` or `high` running and neither of those sleeping. The lines of a trace, and the closing
line, describe a board whose levels firmware has left alone.

## The pin controller

Bank n's registers begin at `0x02000000 + 0x20 * n`. They have 32 bits, and are 0 after a reset.
The lowest pin has the lowest bits. A bank's other registers keep their values while VOLT is 0.

| Offset | Register | Holds |
|-|-|-|
| 0x00 | VOLT | The supply in millivolts. It can't change while a pin has a function or a pull. |
| 0x04 | LEVEL | 1 bit a pin, which an output drives. |
| 0x08 | PULL0-1 | 2 bits a pin: 0 none, 1 up, 2 down. An output's resistor is disconnected. |
| 0x10 | FUNC0-3 | 4 bits a pin: 0 off, 1 input, 2 output, and 3 to 15 as the routes say. |

## The budget

A search for a fit could take very long, so it has a budget, which `--budget STEPS` sets. If that
runs out, pinfit says so, and doesn't call the board impossible:

    tmp/pinfit examples/lx100.chip examples/doorbell.board --budget 20

    The search used up its budget of 20 steps without an answer.
    The board may still fit. Try a larger --budget.

The budget counts steps, so a run ends the same way on every machine. The default of 100 million
takes up to 10 seconds on chips of up to 2,000 pins. Most boards need far less. With three routes
for each peripheral, 160 signals on 256 pins are usually fitted in about 10 ms, whether the devices
take one voltage or three. Plain gpio at several voltages is fitted on up to 40 equal banks, if
there are enough of them.

These boards may still need more budget:
- A full chip whose peripherals all have one or two signals. On 256 pins, about one in three gives
  up. With peripherals of four or six signals too, such a chip usually takes about 10 ms.
- A full chip with five routes for each peripheral, or a board of 500 signals or more.
- Gpio at several voltages that has enough pins but too few banks, or that nearly fills banks of
  different sizes.
- A board that's hard in one of those ways, and also has a conflict elsewhere. But if the requests
  in conflict can't use any of the hard part's banks, and no other request links the two, they get
  their share of the budget wherever they stand. A gpio signal with no `pins=` links every bank that
  has its voltage.

With `--keep`, one more peripheral on a board of 70 signals and 7 banks usually takes about 10 ms. A
revision that has to move 50 or more signals of a larger board, or to power many more banks, may
need more budget.

## Limits

**A pin whose pull changes can float for a moment.** Pulls are set before functions, so between the
two writes a pin has its old function and its new pull. On waking, a chip select with
`run=on sleep=input+up` loses its pull while it's still an input. To cure that, give the pull in
both modes, as in `run=on+up sleep=input+up`.

**It can also be pulled the other way.** On the way to sleep, a signal with
`run=on+up sleep=input+down` is pulled down while its peripheral still has the pin, which could drop
an open-drain line. The closing line counts both this pin and one that floats as switched cleanly,
and `--trace` shows the step between.

**An old table that's cut short at the end of a row is accepted,** since it looks like one that was
written by hand. Its missing signals are listed as added, even if they have really moved. So check
that each signal that `--keep` lists as added is new.

**A revision can keep a bank powered without saying so.** It may add a signal to a bank that
`--power-down` used to switch off. The changes list the signal, but don't say that the bank now
stays on in sleep. Use `pins=` to keep such signals out of that bank.

## How sure it is

The proofs start from the files as they were read. They cover every run that ends with a verdict: a
fit, a conflict or giving up. They don't say that the budget will be enough, and most of the
printing is only tested. src/layout.stet defines what it means to fit, src/controller.stet what a
register's bits mean, and src/writes.stet what it means to switch cleanly.

`stet prove` checks the proofs, and `stet test --scripts` runs the tests.

**Proved about the verdict:**
- In a fit, each signal gets exactly one pin, with the modes that the board gave. The pin, its route
  and its voltage are ones that the chip and the board allow, and all of a request's signals have
  the same route and voltage.
- No pin serves two signals, and all the assigned pins in a bank agree on voltage.
- The requests in a conflict can't all be met, on any pins, routes and voltages.
- Without any one of them the other listed ones fit, unless the budget ran out while narrowing.
- The command only gives up if the budget ran out.
- If the budget runs out without `--keep`, the command gives up, or else it has found a real
  conflict and marks it as not narrowed.

**Proved about a revision,** besides all that's proved of any fit and its writes:
- If the last line is `No fit changes less.`, then no fit moves fewer signals than are listed, and
  none that moves as many changes fewer supplies. Otherwise the budget really ran out.
- The lists of changes have each difference between the old table and the new one, once, and nothing
  else. That includes each device with a signal that gets a different voltage, with both voltages.
  Sorting and printing them is only tested.
- A board that gets a fit without `--keep` also gets one with it, at the same budget. If no fit is
  found, the verdict is the same as without it.
- If the old pins and voltages meet the whole board, then at any budget nothing moves, no supply
  changes, and no fit changes less.

**Proved about the writes,** for boot and any number of sleeps and wakes after it, whatever levels
firmware gives its outputs before each sleep:
- Boot leaves every assigned pin with its setting and its voltage. So do sleep and wake, for each
  pin whose two modes differ, except that a bank that's switched off sleeps at 0 V.
- An assigned pin that's the same running and sleeping keeps its bits after every write of sleep and
  wake. Every bank keeps its voltage, unless it's idle and `--power-down` was given.
- With `--power-down`, every idle bank is off after sleep, and has its voltage back before wake
  writes anything else to it. In sleep and wake, a pin that has a function or a pull is never
  without its voltage.
- The option only adds writes to the VOLT of idle banks, at the end of sleep and the start of wake.
- A pin that nobody asked for stays off with no pull after every write, and a bank with no assigned
  pin is never written.
- A pin that changes, at boot too, passes through nothing but its old function with its new pull.
- Each sequence sets levels, then pulls, then functions, and writes no register twice. Voltages come
  first in boot and wake, and last in sleep, in the chip's order of banks.
- Boot's writes have no mask. Every other write has one, and its value is 0 outside it.

**Proved about the output:**
- Under each sequence's heading are exactly its planned writes and their masks, in order, at the
  addresses above. With `--trace`, a write's trace follows it. Stet's own library writes the hex
  digits.
- A verdict's report is all that's printed, and the exit code is 0, 1 or 3 as the table says, or 4
  if the report couldn't be written. A file that's refused gives 2.
- The exit code is 4 exactly when a write to standard output fails, and that includes `--help`.

**Checked on every run,** before anything is printed. A failure here would be a crash:
- In the replay, no write breaks the controller's rules, such as by a code that the pin doesn't
  have. The replay also watches the pins again, with the levels left alone, and it's only tested
  that it accepts a good plan.
- Each fit that the refit search proposes obeys the chip and the board. That search also expects its
  bounds to be tight enough to go on. It's only tested that neither check fails.
- Indexes, and a few assumptions inside the search, such as that a waiting signal has no pin.

**Only tested:**
- Reading the files and the options.
- The rest of the printed text: the table of pins, the headings and their counts, a trace, the line
  about the replay, the changes, a conflict's requests and whether it's called narrowed, and the
  words for giving up. On small boards, a brute-force solver checks the tables, the conflicts and
  the least change.
- That the searches end, and that the default budget is usually enough. test/keep.py revises some
  270 boards, on chips of up to 8,192 pins, and test/settle.py runs 300 at up to three voltages.
  Other tests draw plain gpio boards, and conflicts beside a hard board.
- That a step takes about as long on any chip, however many banks, voltages and routes it has.
- That `--power-down` leaves the rest of the output alone.
- That a mask has just the fields that this page says, and the whole of each.
- That src/controller.stet places each pin's bits, reads their codes and applies a mask as this page
  says. test/large.py runs the printed writes on a separate controller, with firmware setting levels
  between them, for chips of up to 8,192 pins.

## Finding your way in the code

A run goes through these files in src/. Their longer proofs are in src/proofs/.

| Job | Files |
|-|-|
| Reading the three files | chip, board and pinout, which share source |
| Deciding whether a board fits, and narrowing a conflict | fit |
| The fit search, which backtracks | fit_search. Its order, which is safe to adjust, is in fit_order and turns. |
| Deciding a run with `--keep` | refit, and unchanged for pins that still meet the board |
| The refit search, which is a branch and bound | refit_search, cases, leads, auction and prices |
| What both searches use | ways, choice, matching and budget, and wiring to check their answers |
| Planning, replaying and printing the writes | sequence, replay and report |

The tests in src/runs/ run the whole command on a simulated machine, and the scripts in test/ run
the built program on boards of a real size.
