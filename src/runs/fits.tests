// The table, the writes and the trace for a board that fits.
import server/scenarios { CommandResult }
import ../main { run_board }
import ./samples { board_text, chip_text }

test "a board that fits" with scenarios {
  stdout = """
    PIN  VOLTS  SIGNAL      RUNNING      SLEEPING
    PA0  1.8V   sensor.scl  i2c0.scl+up  off
    PB0  3.3V   console.tx  uart0.tx     high
    PB1  3.3V   console.rx  uart0.rx+up  same

    boot (reset to running): 7 writes
      0x02000000 = 0x00000708  PA.VOLT
      0x02000020 = 0x00000ce4  PB.VOLT
      0x02000024 = 0x00000001  PB.LEVEL
      0x02000008 = 0x00000001  PA.PULL0
      0x02000028 = 0x00000004  PB.PULL0
      0x02000010 = 0x00000004  PA.FUNC0
      0x02000030 = 0x00000044  PB.FUNC0

    sleep (running to sleeping): 3 writes
      0x02000008 = 0x00000000 mask 0x00000003  PA.PULL0
      0x02000010 = 0x00000000 mask 0x0000000f  PA.FUNC0
      0x02000030 = 0x00000002 mask 0x0000000f  PB.FUNC0

    wake (sleeping to running): 3 writes
      0x02000008 = 0x00000001 mask 0x00000003  PA.PULL0
      0x02000010 = 0x00000004 mask 0x0000000f  PA.FUNC0
      0x02000030 = 0x00000004 mask 0x0000000f  PB.FUNC0

    Replayed on the simulated controller: 2 pins switched cleanly, and 1 held still.

    """
  expect run_board(chip_text, board_text) == CommandResult { stdout }
}

test "a trace shows what each write does" with scenarios {
  sleep = """
    sleep (running to sleeping): 3 writes
      0x02000008 = 0x00000000 mask 0x00000003  PA.PULL0
          PA0: i2c0.scl+up -> i2c0.scl
      0x02000010 = 0x00000000 mask 0x0000000f  PA.FUNC0
          PA0: i2c0.scl -> off
      0x02000030 = 0x00000002 mask 0x0000000f  PB.FUNC0
          PB0: uart0.tx -> high
    """
  expect run_board(chip_text, board_text, "--trace").stdout.split_text("\n\n").get(2) == sleep
}

test "a switch's mask leaves out the output beside the one that changes" with scenarios {
  board_lines = """
    request panel gpio 3.3V
      signal modem_en run=low pins=PA0
      signal led run=high sleep=low pins=PA1

    """
  stdout = """
    PIN  VOLTS  SIGNAL          RUNNING  SLEEPING
    PA0  3.3V   panel.modem_en  low      same
    PA1  3.3V   panel.led       high     low

    boot (reset to running): 3 writes
      0x02000000 = 0x00000ce4  PA.VOLT
      0x02000004 = 0x00000002  PA.LEVEL
      0x02000010 = 0x00000022  PA.FUNC0

    sleep (running to sleeping): 1 write
      0x02000004 = 0x00000000 mask 0x00000002  PA.LEVEL

    wake (sleeping to running): 1 write
      0x02000004 = 0x00000002 mask 0x00000002  PA.LEVEL

    Replayed on the simulated controller: 1 pin switched cleanly, and 1 held still.

    """
  expect run_board("bank PA 8 3.3V\n", board_lines) == CommandResult { stdout }
}

test "a mask has the whole of each field that changes" with scenarios {
  board_lines = """
    request console uart0 3.3V
      signal tx sleep=high
      signal rx run=on+up
    request panel gpio 3.3V
      signal button run=input+up sleep=input pins=PA5

    """
  stdout = """
    PIN  VOLTS  SIGNAL        RUNNING      SLEEPING
    PA2  3.3V   console.tx    uart0.tx     high
    PA3  3.3V   console.rx    uart0.rx+up  same
    PA5  3.3V   panel.button  input+up     input

    boot (reset to running): 4 writes
      0x02000000 = 0x00000ce4  PA.VOLT
      0x02000004 = 0x00000004  PA.LEVEL
      0x02000008 = 0x00000440  PA.PULL0
      0x02000010 = 0x00103300  PA.FUNC0

    sleep (running to sleeping): 2 writes
      0x02000008 = 0x00000000 mask 0x00000c00  PA.PULL0
      0x02000010 = 0x00000200 mask 0x00000f00  PA.FUNC0

    wake (sleeping to running): 2 writes
      0x02000008 = 0x00000400 mask 0x00000c00  PA.PULL0
      0x02000010 = 0x00000300 mask 0x00000f00  PA.FUNC0

    Replayed on the simulated controller: 2 pins switched cleanly, and 1 held still.

    """
  expect run_board("bank PA 8 3.3V\nroute uart0 tx=PA2:3 rx=PA3:3\n", board_lines)
    == CommandResult { stdout }
}

test "equal modes are in no mask, whether or not sleep= is written out" with scenarios {
  board_lines = """
    request panel gpio 3.3V
      signal hold run=high pins=PA0
      signal led run=low sleep=low pins=PA1

    """
  stdout = """
    PIN  VOLTS  SIGNAL      RUNNING  SLEEPING
    PA0  3.3V   panel.hold  high     same
    PA1  3.3V   panel.led   low      same

    boot (reset to running): 3 writes
      0x02000000 = 0x00000ce4  PA.VOLT
      0x02000004 = 0x00000001  PA.LEVEL
      0x02000010 = 0x00000022  PA.FUNC0

    sleep (running to sleeping): 0 writes

    wake (sleeping to running): 0 writes

    Replayed on the simulated controller: 0 pins switched cleanly, and 2 held still.

    """
  expect run_board("bank PA 8 3.3V\n", board_lines) == CommandResult { stdout }
}

test "wake reloads the level of an output that was off" with scenarios {
  board_lines = """
    request panel gpio 3.3V
      signal heater run=low sleep=off+down pins=PA0

    """
  stdout = """
    PIN  VOLTS  SIGNAL        RUNNING  SLEEPING
    PA0  3.3V   panel.heater  low      off+down

    boot (reset to running): 2 writes
      0x02000000 = 0x00000ce4  PA.VOLT
      0x02000010 = 0x00000002  PA.FUNC0
          PA0: off -> low

    sleep (running to sleeping): 2 writes
      0x02000008 = 0x00000002 mask 0x00000003  PA.PULL0
      0x02000010 = 0x00000000 mask 0x0000000f  PA.FUNC0
          PA0: low -> off+down

    wake (sleeping to running): 2 writes
      0x02000004 = 0x00000000 mask 0x00000001  PA.LEVEL
      0x02000010 = 0x00000002 mask 0x0000000f  PA.FUNC0
          PA0: off+down -> low

    Replayed on the simulated controller: 1 pin switched cleanly, and 0 held still.

    """
  expect run_board("bank PA 8 3.3V\n", board_lines, "--trace") == CommandResult { stdout }
}

test "a reloaded level joins its bank's LEVEL write, and adds nothing to the trace" with scenarios {
  board_lines = """
    request panel gpio 3.3V
      signal hold run=high pins=PA0
      signal led run=high sleep=low pins=PA1
      signal fan run=low sleep=off pins=PA2
      signal cs run=high sleep=input+up pins=PA3
      signal sense run=input sleep=high pins=PA4
      signal mute run=low sleep=high pins=PA5

    """
  stdout = """
    PIN  VOLTS  SIGNAL       RUNNING  SLEEPING
    PA0  3.3V   panel.hold   high     same
    PA1  3.3V   panel.led    high     low
    PA2  3.3V   panel.fan    low      off
    PA3  3.3V   panel.cs     high     input+up
    PA4  3.3V   panel.sense  input    high
    PA5  3.3V   panel.mute   low      high

    boot (reset to running): 3 writes
      0x02000000 = 0x00000ce4  PA.VOLT
      0x02000004 = 0x0000001b  PA.LEVEL
      0x02000010 = 0x00212222  PA.FUNC0
          PA0: off -> high
          PA1: off -> high
          PA2: off -> low
          PA3: off -> high
          PA4: off -> input
          PA5: off -> low

    sleep (running to sleeping): 3 writes
      0x02000004 = 0x00000020 mask 0x00000022  PA.LEVEL
          PA1: high -> low
          PA5: low -> high
      0x02000008 = 0x00000040 mask 0x000000c0  PA.PULL0
      0x02000010 = 0x00021000 mask 0x000fff00  PA.FUNC0
          PA2: low -> off
          PA3: high -> input+up
          PA4: input -> high

    wake (sleeping to running): 2 writes
      0x02000004 = 0x0000000a mask 0x0000002e  PA.LEVEL
          PA1: low -> high
          PA5: high -> low
      0x02000010 = 0x00012200 mask 0x000fff00  PA.FUNC0
          PA2: off -> low
          PA3: input+up -> high
          PA4: high -> input

    Replayed on the simulated controller: 5 pins switched cleanly, and 1 held still.

    """
  expect run_board("bank PA 8 3.3V\n", board_lines, "--trace") == CommandResult { stdout }
}

test "reloaded levels come first in every bank, up to the last pin" with scenarios {
  board_lines = """
    request flash spi0 1.8V
      signal clk sleep=input+down
      signal cs run=high sleep=on+up
    request panel gpio 3.3V
      signal led run=low sleep=off pins=PA7

    """
  stdout = """
    PIN   VOLTS  SIGNAL     RUNNING   SLEEPING
    PA7   3.3V   panel.led  low       off
    PB16  1.8V   flash.clk  spi0.clk  input+down
    PB31  1.8V   flash.cs   high      spi0.cs+up

    boot (reset to running): 6 writes
      0x02000000 = 0x00000ce4  PA.VOLT
      0x02000020 = 0x00000708  PB.VOLT
      0x02000024 = 0x80000000  PB.LEVEL
      0x02000010 = 0x20000000  PA.FUNC0
      0x02000038 = 0x00000004  PB.FUNC2
      0x0200003c = 0x20000000  PB.FUNC3

    sleep (running to sleeping): 4 writes
      0x0200002c = 0x40000002 mask 0xc0000003  PB.PULL1
      0x02000010 = 0x00000000 mask 0xf0000000  PA.FUNC0
      0x02000038 = 0x00000001 mask 0x0000000f  PB.FUNC2
      0x0200003c = 0xf0000000 mask 0xf0000000  PB.FUNC3

    wake (sleeping to running): 6 writes
      0x02000004 = 0x00000000 mask 0x00000080  PA.LEVEL
      0x02000024 = 0x80000000 mask 0x80000000  PB.LEVEL
      0x0200002c = 0x00000000 mask 0x00000003  PB.PULL1
      0x02000010 = 0x20000000 mask 0xf0000000  PA.FUNC0
      0x02000038 = 0x00000004 mask 0x0000000f  PB.FUNC2
      0x0200003c = 0x20000000 mask 0xf0000000  PB.FUNC3

    Replayed on the simulated controller: 3 pins switched cleanly, and 0 held still.

    """
  chip_lines = "bank PA 8 3.3V\nbank PB 32 1.8V\nroute spi0 clk=PB16:4 cs=PB31:15\n"
  expect run_board(chip_lines, board_lines) == CommandResult { stdout }
}

test "between two writes, a pin can be pulled the other way" with scenarios {
  chip_lines = """
    bank PA 4 3.3V
    route i2c0 sda=PA1:4

    """
  board_lines = """
    request gauge i2c0 3.3V
      signal sda run=on+up sleep=input+down

    """
  stdout = """
    PIN  VOLTS  SIGNAL     RUNNING      SLEEPING
    PA1  3.3V   gauge.sda  i2c0.sda+up  input+down

    boot (reset to running): 3 writes
      0x02000000 = 0x00000ce4  PA.VOLT
      0x02000008 = 0x00000004  PA.PULL0
          PA1: off -> off+up
      0x02000010 = 0x00000040  PA.FUNC0
          PA1: off+up -> i2c0.sda+up

    sleep (running to sleeping): 2 writes
      0x02000008 = 0x00000008 mask 0x0000000c  PA.PULL0
          PA1: i2c0.sda+up -> i2c0.sda+down
      0x02000010 = 0x00000010 mask 0x000000f0  PA.FUNC0
          PA1: i2c0.sda+down -> input+down

    wake (sleeping to running): 2 writes
      0x02000008 = 0x00000004 mask 0x0000000c  PA.PULL0
          PA1: input+down -> input+up
      0x02000010 = 0x00000040 mask 0x000000f0  PA.FUNC0
          PA1: input+up -> i2c0.sda+up

    Replayed on the simulated controller: 1 pin switched cleanly, and 0 held still.

    """
  expect run_board(chip_lines, board_lines, "--trace") == CommandResult { stdout }
}
