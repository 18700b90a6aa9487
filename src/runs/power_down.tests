// What --power-down adds to the output, and what it leaves alone.
import server/scenarios { CommandResult }
import ../main { run_board }

const battery_chip = """
  bank PA 4 3.3V
  bank PB 4 1.8V 3.3V
  bank PC 4 1.8V 3.3V
  bank PD 4 1.8V 2.8V
  route uart0 tx=PA0:3 rx=PA1:3
  route sd0 clk=PB0:3 cmd=PB1:3
  route camera pclk=PD0:5 d0=PD1:5

  """

const camera_board = """
  request console uart0 3.3V
    signal tx sleep=high
    signal rx run=on+up
  request eye camera 2.8V
    signal pclk sleep=off
    signal d0 sleep=off

  """

test "sleep ends by switching off an idle bank, and wake begins by powering it" with scenarios {
  stdout = """
    PIN  VOLTS  SIGNAL      RUNNING      SLEEPING
    PA0  3.3V   console.tx  uart0.tx     high
    PA1  3.3V   console.rx  uart0.rx+up  same
    PD0  2.8V   eye.pclk    camera.pclk  off
    PD1  2.8V   eye.d0      camera.d0    off

    boot (reset to running): 6 writes
      0x02000000 = 0x00000ce4  PA.VOLT
      0x02000060 = 0x00000af0  PD.VOLT
      0x02000004 = 0x00000001  PA.LEVEL
      0x02000008 = 0x00000004  PA.PULL0
      0x02000010 = 0x00000033  PA.FUNC0
      0x02000070 = 0x00000055  PD.FUNC0

    sleep (running to sleeping): 3 writes
      0x02000010 = 0x00000002 mask 0x0000000f  PA.FUNC0
      0x02000070 = 0x00000000 mask 0x000000ff  PD.FUNC0
      0x02000060 = 0x00000000 mask 0xffffffff  PD.VOLT

    wake (sleeping to running): 3 writes
      0x02000060 = 0x00000af0 mask 0xffffffff  PD.VOLT
      0x02000010 = 0x00000003 mask 0x0000000f  PA.FUNC0
      0x02000070 = 0x00000055 mask 0x000000ff  PD.FUNC0

    Replayed on the simulated controller: 3 pins switched cleanly, and 1 held still.

    """
  expect run_board(battery_chip, camera_board, "--power-down") == CommandResult { stdout }
}

test "without --power-down, an idle bank stays powered" with scenarios {
  stdout = """
    PIN  VOLTS  SIGNAL      RUNNING      SLEEPING
    PA0  3.3V   console.tx  uart0.tx     high
    PA1  3.3V   console.rx  uart0.rx+up  same
    PD0  2.8V   eye.pclk    camera.pclk  off
    PD1  2.8V   eye.d0      camera.d0    off

    boot (reset to running): 6 writes
      0x02000000 = 0x00000ce4  PA.VOLT
      0x02000060 = 0x00000af0  PD.VOLT
      0x02000004 = 0x00000001  PA.LEVEL
      0x02000008 = 0x00000004  PA.PULL0
      0x02000010 = 0x00000033  PA.FUNC0
      0x02000070 = 0x00000055  PD.FUNC0

    sleep (running to sleeping): 2 writes
      0x02000010 = 0x00000002 mask 0x0000000f  PA.FUNC0
      0x02000070 = 0x00000000 mask 0x000000ff  PD.FUNC0

    wake (sleeping to running): 2 writes
      0x02000010 = 0x00000003 mask 0x0000000f  PA.FUNC0
      0x02000070 = 0x00000055 mask 0x000000ff  PD.FUNC0

    Replayed on the simulated controller: 3 pins switched cleanly, and 1 held still.

    """
  expect run_board(battery_chip, camera_board) == CommandResult { stdout }
}

test "supplies are switched in the chip's order of banks, and add nothing to the trace"
    with scenarios {
  chip_lines = """
    bank PZ 2 1.8V 3.3V
    bank PM 2 3.3V
    bank PA 20 3.3V
    route spi0 clk=PA8:4 miso=PA17:4

    """
  board_lines = """
    request flash spi0 3.3V
      signal clk sleep=off
      signal miso run=on+down sleep=off
    request panel gpio 1.8V
      signal led run=high sleep=off pins=PZ1

    """
  stdout = """
    PIN   VOLTS  SIGNAL      RUNNING         SLEEPING
    PZ1   1.8V   panel.led   high            off
    PA8   3.3V   flash.clk   spi0.clk        off
    PA17  3.3V   flash.miso  spi0.miso+down  off

    boot (reset to running): 7 writes
      0x02000000 = 0x00000708  PZ.VOLT
      0x02000040 = 0x00000ce4  PA.VOLT
      0x02000004 = 0x00000002  PZ.LEVEL
      0x0200004c = 0x00000008  PA.PULL1
          PA17: off -> off+down
      0x02000010 = 0x00000020  PZ.FUNC0
          PZ1: off -> high
      0x02000054 = 0x00000004  PA.FUNC1
          PA8: off -> spi0.clk
      0x02000058 = 0x00000040  PA.FUNC2
          PA17: off+down -> spi0.miso+down

    sleep (running to sleeping): 6 writes
      0x0200004c = 0x00000000 mask 0x0000000c  PA.PULL1
          PA17: spi0.miso+down -> spi0.miso
      0x02000010 = 0x00000000 mask 0x000000f0  PZ.FUNC0
          PZ1: high -> off
      0x02000054 = 0x00000000 mask 0x0000000f  PA.FUNC1
          PA8: spi0.clk -> off
      0x02000058 = 0x00000000 mask 0x000000f0  PA.FUNC2
          PA17: spi0.miso -> off
      0x02000000 = 0x00000000 mask 0xffffffff  PZ.VOLT
      0x02000040 = 0x00000000 mask 0xffffffff  PA.VOLT

    wake (sleeping to running): 7 writes
      0x02000000 = 0x00000708 mask 0xffffffff  PZ.VOLT
      0x02000040 = 0x00000ce4 mask 0xffffffff  PA.VOLT
      0x02000004 = 0x00000002 mask 0x00000002  PZ.LEVEL
      0x0200004c = 0x00000008 mask 0x0000000c  PA.PULL1
          PA17: off -> off+down
      0x02000010 = 0x00000020 mask 0x000000f0  PZ.FUNC0
          PZ1: off -> high
      0x02000054 = 0x00000004 mask 0x0000000f  PA.FUNC1
          PA8: off -> spi0.clk
      0x02000058 = 0x00000040 mask 0x000000f0  PA.FUNC2
          PA17: off+down -> spi0.miso+down

    Replayed on the simulated controller: 3 pins switched cleanly, and 0 held still.

    """
  expect run_board(chip_lines, board_lines, "--power-down --trace") == CommandResult { stdout }
}

test "one signal that's on, input, low or high in sleep keeps its bank powered" with scenarios {
  board_lines = """
    request console uart0 3.3V
      signal tx sleep=off
      signal rx
    request card sd0 1.8V
      signal clk sleep=low
      signal cmd sleep=off
    request panel gpio 3.3V
      signal led run=low sleep=off pins=PC0
      signal button run=input pins=PC1
    request eye camera 2.8V
      signal pclk sleep=off
      signal d0 sleep=high

    """
  stdout = """
    PIN  VOLTS  SIGNAL        RUNNING      SLEEPING
    PA0  3.3V   console.tx    uart0.tx     off
    PA1  3.3V   console.rx    uart0.rx     same
    PB0  1.8V   card.clk      sd0.clk      low
    PB1  1.8V   card.cmd      sd0.cmd      off
    PC0  3.3V   panel.led     low          off
    PC1  3.3V   panel.button  input        same
    PD0  2.8V   eye.pclk      camera.pclk  off
    PD1  2.8V   eye.d0        camera.d0    high

    boot (reset to running): 9 writes
      0x02000000 = 0x00000ce4  PA.VOLT
      0x02000020 = 0x00000708  PB.VOLT
      0x02000040 = 0x00000ce4  PC.VOLT
      0x02000060 = 0x00000af0  PD.VOLT
      0x02000064 = 0x00000002  PD.LEVEL
      0x02000010 = 0x00000033  PA.FUNC0
      0x02000030 = 0x00000033  PB.FUNC0
      0x02000050 = 0x00000012  PC.FUNC0
      0x02000070 = 0x00000055  PD.FUNC0

    sleep (running to sleeping): 4 writes
      0x02000010 = 0x00000000 mask 0x0000000f  PA.FUNC0
      0x02000030 = 0x00000002 mask 0x000000ff  PB.FUNC0
      0x02000050 = 0x00000000 mask 0x0000000f  PC.FUNC0
      0x02000070 = 0x00000020 mask 0x000000ff  PD.FUNC0

    wake (sleeping to running): 5 writes
      0x02000044 = 0x00000000 mask 0x00000001  PC.LEVEL
      0x02000010 = 0x00000003 mask 0x0000000f  PA.FUNC0
      0x02000030 = 0x00000033 mask 0x000000ff  PB.FUNC0
      0x02000050 = 0x00000002 mask 0x0000000f  PC.FUNC0
      0x02000070 = 0x00000055 mask 0x000000ff  PD.FUNC0

    Replayed on the simulated controller: 6 pins switched cleanly, and 2 held still.

    """
  expect run_board(battery_chip, board_lines, "--power-down") == CommandResult { stdout }
}

test "switching a bank off for sleep isn't a change of supply" with scenarios {
  board_lines = """
    request console uart0 3.3V
      signal tx sleep=high
      signal rx run=on+up
    request card sd0 1.8V
      signal clk sleep=off
      signal cmd run=on+up sleep=off
    request eye camera 2.8V
      signal pclk sleep=off
      signal d0 sleep=off

    """
  old_lines = """
    PIN VOLTS SIGNAL
    PA0 3.3V console.tx
    PA1 3.3V console.rx
    PD0 2.8V eye.pclk
    PD1 2.8V eye.d0

    """
  stdout = """
    PIN  VOLTS  SIGNAL      RUNNING      SLEEPING
    PA0  3.3V   console.tx  uart0.tx     high
    PA1  3.3V   console.rx  uart0.rx+up  same
    PB0  1.8V   card.clk    sd0.clk      off
    PB1  1.8V   card.cmd    sd0.cmd+up   off
    PD0  2.8V   eye.pclk    camera.pclk  off
    PD1  2.8V   eye.d0      camera.d0    off

    boot (reset to running): 9 writes
      0x02000000 = 0x00000ce4  PA.VOLT
      0x02000020 = 0x00000708  PB.VOLT
      0x02000060 = 0x00000af0  PD.VOLT
      0x02000004 = 0x00000001  PA.LEVEL
      0x02000008 = 0x00000004  PA.PULL0
      0x02000028 = 0x00000004  PB.PULL0
      0x02000010 = 0x00000033  PA.FUNC0
      0x02000030 = 0x00000033  PB.FUNC0
      0x02000070 = 0x00000055  PD.FUNC0

    sleep (running to sleeping): 6 writes
      0x02000028 = 0x00000000 mask 0x0000000c  PB.PULL0
      0x02000010 = 0x00000002 mask 0x0000000f  PA.FUNC0
      0x02000030 = 0x00000000 mask 0x000000ff  PB.FUNC0
      0x02000070 = 0x00000000 mask 0x000000ff  PD.FUNC0
      0x02000020 = 0x00000000 mask 0xffffffff  PB.VOLT
      0x02000060 = 0x00000000 mask 0xffffffff  PD.VOLT

    wake (sleeping to running): 6 writes
      0x02000020 = 0x00000708 mask 0xffffffff  PB.VOLT
      0x02000060 = 0x00000af0 mask 0xffffffff  PD.VOLT
      0x02000028 = 0x00000004 mask 0x0000000c  PB.PULL0
      0x02000010 = 0x00000003 mask 0x0000000f  PA.FUNC0
      0x02000030 = 0x00000033 mask 0x000000ff  PB.FUNC0
      0x02000070 = 0x00000055 mask 0x000000ff  PD.FUNC0

    Replayed on the simulated controller: 5 pins switched cleanly, and 1 held still.

    Signals: 4 stayed, 0 moved, 2 added, 0 removed. Supplies: 1 changed.
      added card.clk PB0
      added card.cmd PB1
      supply PB none -> 1.8V
    No fit changes less.

    """
  expect run_board(battery_chip, board_lines, "--power-down", keeping: old_lines)
    == CommandResult { stdout }
}

test "a conflict is reported as it is without --power-down" with scenarios {
  board_lines = """
    request card sd0 1.8V
      signal clk sleep=off
      signal cmd run=on+up sleep=off
    request lamp gpio 3.3V
      signal en run=high sleep=off pins=PB3

    """
  stdout = """
    These 2 requests conflict. Any 1 of them would fit.

    card (sd0, line 1) needs this:
      1.8V clk=PB0 cmd=PB1

    lamp (gpio, line 4) needs this:
      3.3V en=PB3

    """
  expect run_board(battery_chip, board_lines, "--power-down")
    == CommandResult { exit_code: 1, stdout }
}

test "a pull in sleep keeps its bank powered" with scenarios {
  modes = each("run=low sleep=off+down", "run=input sleep=off+up", "run=off+up")
  board_lines = "request panel gpio 3.3V\nsignal heater {modes} pins=PC0\n"
  without = run_board(battery_chip, board_lines)
  expect without.exit_code == 0 and run_board(battery_chip, board_lines, "--power-down") == without
}

test "running out of budget is reported as it is without --power-down" with scenarios {
  without = run_board(battery_chip, camera_board, "--budget 0")
  expect without.exit_code == 3
    and run_board(battery_chip, camera_board, "--budget 0 --power-down") == without
}

test "a pull keeps its bank powered, and a signal that's always off doesn't" with scenarios {
  chip_lines = """
    bank PA 4 3.3V
    bank PB 4 1.8V

    """
  board_lines = """
    request heater gpio 3.3V
      signal en run=low sleep=off+down pins=PA0
    request spare gpio 1.8V
      signal pad run=off pins=PB1

    """
  stdout = """
    PIN  VOLTS  SIGNAL     RUNNING  SLEEPING
    PA0  3.3V   heater.en  low      off+down
    PB1  1.8V   spare.pad  off      same

    boot (reset to running): 3 writes
      0x02000000 = 0x00000ce4  PA.VOLT
      0x02000020 = 0x00000708  PB.VOLT
      0x02000010 = 0x00000002  PA.FUNC0

    sleep (running to sleeping): 3 writes
      0x02000008 = 0x00000002 mask 0x00000003  PA.PULL0
      0x02000010 = 0x00000000 mask 0x0000000f  PA.FUNC0
      0x02000020 = 0x00000000 mask 0xffffffff  PB.VOLT

    wake (sleeping to running): 3 writes
      0x02000020 = 0x00000708 mask 0xffffffff  PB.VOLT
      0x02000004 = 0x00000000 mask 0x00000001  PA.LEVEL
      0x02000010 = 0x00000002 mask 0x0000000f  PA.FUNC0

    Replayed on the simulated controller: 1 pin switched cleanly, and 1 held still.

    """
  expect run_board(chip_lines, board_lines, "--power-down") == CommandResult { stdout }
}

test "a revision can keep a bank powered that used to be idle, and doesn't say so" with scenarios {
  chip_lines = """
    bank PA 2 3.3V
    bank PD 2 2.8V
    route camera pclk=PD0:5

    """
  board_lines = """
    request eye camera 2.8V
      signal pclk sleep=off
    request key gpio 2.8V 3.3V
      signal wake run=input+up

    """
  old_lines = """
    PIN VOLTS SIGNAL
    PD0 2.8V eye.pclk

    """
  stdout = """
    PIN  VOLTS  SIGNAL    RUNNING      SLEEPING
    PD0  2.8V   eye.pclk  camera.pclk  off
    PD1  2.8V   key.wake  input+up     same

    boot (reset to running): 3 writes
      0x02000020 = 0x00000af0  PD.VOLT
      0x02000028 = 0x00000004  PD.PULL0
      0x02000030 = 0x00000015  PD.FUNC0

    sleep (running to sleeping): 1 write
      0x02000030 = 0x00000000 mask 0x0000000f  PD.FUNC0

    wake (sleeping to running): 1 write
      0x02000030 = 0x00000005 mask 0x0000000f  PD.FUNC0

    Replayed on the simulated controller: 1 pin switched cleanly, and 1 held still.

    Signals: 1 stayed, 0 moved, 1 added, 0 removed. Supplies: 0 changed.
      added key.wake PD1
    No fit changes less.

    """
  expect run_board(chip_lines, board_lines, "--power-down", keeping: old_lines)
    == CommandResult { stdout }
}
