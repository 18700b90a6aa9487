# Reviews

## 2027-01-07, at 5f83cb7

I found no wrong table, write or conflict, and no crash. I found three kinds of board on which the
search gives up, although NOTES.md or README.md says that the default budget will do. Each time, it
says honestly that the budget ran out.

### What I tried
- About 31,000 random boards, with `--trace`, `--power-down`, `--keep` and short budgets. The writes
  ran on a controller of my own for three rounds, with firmware setting levels. On the 18,000 small
  boards, a brute-force solver checked the verdict, the conflict and the least change. Each
  revision's output went back in as OLD. The owner's 20 cases match too.
- Banks named `boot` and `PIN`, a byte-order mark, Chinese comments, control codes, and odd voltages,
  ranges and options. Files that were empty, cut short, doubled, linked or piped, and a full disk.
- Full and overfull chips of up to 8,192 pins or 2,000 banks. None took more than 3 s.
- Several thousand boards of a real size, to see if the default budget is enough.

### Bugs, worst first
`Board` is the class in test/keep.py. Its boards always fit, and have three routes for each
peripheral.

1. **The default budget doesn't always settle an ordinary revision.**
   - Input: `Board(23, banks=7, size=12, signals=70, widths=[2], gpio=0, either=1)`. Fit it, call
     `add_peripheral()`, and pass the first output to `--keep`.
   - Right answer: a conflict, with exit code 1, as `--budget 4000000000` gives in 21 s. The owner's
     rule in NOTES.md is that the default should settle one more peripheral on a board of 70 signals
     and 7 banks, with three routes for each.
   - What it did: gave up, with exit code 3. Of seeds 0 to 199, so did 25, 106, 127, 144, 172 and
     183, and many more gave a conflict that wasn't narrowed. For 19, 66, 77, 95 and 124 it gave up
     on the first board, which fits. It's rarer on a wider mix: 6 revisions from 3,000 boards, all
     with 70 signals on 77 or 84 pins, and no gpio.

2. **It gives up on a full chip of 256 pins whose peripherals have one or two signals.**
   - Input: `Board(0, banks=8, size=32, signals=256, widths=[1, 2, 2], gpio=0, either=0.5)`.
   - Right answer: a fit. README.md says "A full chip of 256 pins with three routes for each
     peripheral is fitted in about 10 ms." `--keep` accepts the board's `planted_table()`.
   - What it did: gave up on each of seeds 0 to 7. With 50 times the budget, seed 0 still gave up,
     after 151 s. Boards that also had peripherals of four and six signals were fitted at once.

3. **It spends minutes on four plain gpio requests, with fewer than 24 banks.**
   - Input: 20 banks, PA to PT, each like `bank PA 8 1.8V 3.3V 2.5V 1.2V`. Four gpio requests, with
     4 signals at 1.8V, 67 at 3.3V, 30 at 2.5V and 34 at 1.2V, all `run=low`.
   - Right answer: a fit, since they need 1 + 9 + 4 + 5 = 19 banks. With `pins=` to share the banks
     out so, it fits at once. The owner only excused gpio boards of 24 or more switchable banks.
   - What it did: gave up, in all 24 orders of the requests. With 100 times the budget it still gave
     up, after 254 s. The default also gives up on 14 such banks of 16 pins, with 10, 59, 60 and 68
     signals.

### Known gaps, for the owner to decide
- **A pull keeps a bank powered, and nothing says so.** On examples/lx100.chip, a lone gpio signal
  with `run=low sleep=off+down` gets no VOLT write from `--power-down`, though the ticket's words
  call its bank idle. The reason in NOTES.md is sound, but the bank goes on drawing current, and the
  only sign is a line that's missing.
- **A pin can float, or be pulled the other way, between two writes.** `run=on sleep=input+up`
  floats on waking, which you've accepted. By the same rule, `run=on+up sleep=input+down` is pulled
  down while its peripheral still has it, which could drop an open-drain line. The closing line
  calls both "switched cleanly".
- **An OLD that's cut short at the end of a row is accepted,** as a table written by hand would be.
  With just the first three lines of sensor.board's output, sensor_b.board gets `0 moved` and `No fit
  changes less.`, although the flash's four signals have moved. They're listed as added.

## 2027-01-07, a second review, at bf376a8

The code is as it was for the review above, whose bugs are still open. I too found no wrong table or
conflict. I found two more ways in which the search gives up on an easy question, saying so each
time, and one wrong exit code.

### What I tried
- 48,000 copies of the examples with a slip or two in the chip or the board, such as a lost
  character, a stray word or a moved line. A reader of my own checked which were refused, each row
  of a table, and each line number, voltage and pin in a conflict. Its only surprise was that `3.V`,
  `.8V` and `+3.3V` are voltages. Another 12,000 had slips in OLD, and none of those crashed.
- 1,800 boards on chips shaped like real ones, with 5 to 20 banks, peripherals of up to 22 signals,
  and routes on neighbouring pins or with several pins for each signal. All were fitted.
- Revisions of those: a new voltage, `pins=`, name, gpio request or peripheral, up to eight changes
  at once, and half an OLD. Each of these 12,000 runs with `--keep` was settled. With an OLD of no
  rows, the budget ran out on 35 of 600, as README.md warns. I didn't check the writes again.
- The same board with one thing changed: the voltages that it accepts, or the order of its requests.
- File and folder names that aren't UTF-8, `..` after a link, Unicode spaces, swapped arguments, an
  empty environment, and closed outputs.

### Bugs, worst first
`Board` is the class in test/keep.py, as above.

1. **A board that fits at once takes minutes if its devices accept more voltages.**
   - Input: `Board(2, banks=8, size=32, signals=160, widths=[2, 4], gpio=0, either=1)`, with
     `1.8V 3.3V` replaced by `1.8V 2.8V 3.3V` in both files. It uses 160 of 256 pins.
   - Right answer: a fit. Every bank and every device takes every voltage, so voltage rules nothing
     out. With just `3.3V` in the requests it's fitted in 4 ms, and `--keep` accepts that table for
     this board. README.md gives about 10 ms for such a chip even when it's full.
   - What it did: gave up, with exit code 3, and again after 136 s with 100 times the budget. Of
     seeds 0 to 49, it gave up on none with one voltage, on 7 with two, and on 37 with three.
   - Bug 1 above may be a case of this one. With just `3.3V` in place of the requests' two voltages,
     each of its seven revised boards gets a narrowed conflict within 50 ms.

2. **Two requests that plainly conflict are missed if they come last on a hard board.**
   - Input: the board of bug 2 above, with `bank PZ 4 1.8V 3.3V` added to the chip, and these lines
     at the end of the board:

         request x gpio 1.8V
           signal s run=low pins=PZ
         request y gpio 3.3V
           signal s run=low pins=PZ

   - Right answer: x and y conflict, since they want one bank at two voltages. No other request can
     use that bank. With the four lines at the top of the file, it says so in 2 ms.
   - What it did: gave up with "The board may still fit. Try a larger --budget." With 100 times the
     budget it still gave up, after 267 s. The order decides it for seeds 1 to 3 too.

3. **Help that can't be written gives exit code 101.** This one is small.
   - Input: `pinfit --help > /dev/full`.
   - Right answer: 4, which README.md gives for "The output couldn't be written", as a fit gets.
   - What it did: printed "The program couldn't write its standard output.", and exited with 101.

### Known gaps, for the owner to decide
- **A revision can change a device's voltage and report `Supplies: 0 changed`.** Add
  `request sense gpio 1.8V` with `signal irq run=input pins=PC11` to sensor.board and sensor_b.board,
  and revise as README.md shows. The flash goes from 3.3V to 1.8V, but no voltage is in the list of
  changes, since PC was at 1.8V already. That follows the rule, which counts only banks. But someone
  who just redraws the listed tracks leaves a 3.3V flash driving a 1.8V bank.
- **A revision can stop a bank from being switched off, and not say so.** On examples/lx100.chip, fit
  `request eye camera 2.8V` with `signal pclk sleep=off`, and `--power-down` switches PD off. Add
  `request key gpio 2.8V 3.3V` with `signal wake run=input+up`, and pass `--keep` too. The key gets
  PD1, with three banks empty, and PD now stays on in sleep. The only change listed is
  `added key.wake PD1`. README.md does say to keep such signals out by `pins=`.

## Since those reviews

The ticket "Name a device's new voltage, and stop giving up on easy boards" fixed the bugs above,
except that some full chips of small peripherals still need more budget, as README.md says. It also
closed the gap about a device's voltage, and the owner settled that a pull keeps its bank powered.
The other gaps remain. `Board` is now in test/boards.py.
