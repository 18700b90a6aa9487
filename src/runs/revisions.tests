// Which fit --keep chooses, and the changes that it lists.
import server/scenarios { CommandResult }
import ../main { run_board }
import ./samples { first_revision, revision_chip }

test "a revision moves only the signal that's in the way" with scenarios {
  board_lines = """
    request console uart0 3.3V
      signal tx sleep=high
      signal rx run=on+up
    request panel gpio 3.3V
      signal led run=high sleep=low
    request chime pwm0 3.3V
      signal out

    """
  stdout = """
    PIN  VOLTS  SIGNAL      RUNNING      SLEEPING
    PA0  3.3V   console.tx  uart0.tx     high
    PA1  3.3V   console.rx  uart0.rx+up  same
    PA2  3.3V   panel.led   high         low
    PA3  3.3V   chime.out   pwm0.out     same

    boot (reset to running): 4 writes
      0x02000000 = 0x00000ce4  PA.VOLT
      0x02000004 = 0x00000005  PA.LEVEL
      0x02000008 = 0x00000004  PA.PULL0
      0x02000010 = 0x00004233  PA.FUNC0

    sleep (running to sleeping): 2 writes
      0x02000004 = 0x00000000 mask 0x00000004  PA.LEVEL
      0x02000010 = 0x00000002 mask 0x0000000f  PA.FUNC0

    wake (sleeping to running): 2 writes
      0x02000004 = 0x00000004 mask 0x00000004  PA.LEVEL
      0x02000010 = 0x00000003 mask 0x0000000f  PA.FUNC0

    Replayed on the simulated controller: 2 pins switched cleanly, and 2 held still.

    Signals: 2 stayed, 1 moved, 1 added, 0 removed. Supplies: 0 changed.
      moved panel.led PA3 -> PA2
      added chime.out PA3
    No fit changes less.

    """
  expect run_board(revision_chip, board_lines, keeping: first_revision) == CommandResult { stdout }
}

test "pins that still meet the board are kept, even with no budget" with scenarios {
  board_lines = """
    request panel gpio 3.3V
      signal led run=high sleep=off+down
    request console uart0 3.3V
      signal tx sleep=high
      signal rx run=on+up

    """
  old_lines = """
    PIN  VOLTS  SIGNAL      RUNNING      SLEEPING
    PA3  3.3V   chime.out   pwm0.out     same
    PB0  3.3V   console.tx  uart0.tx     high
    PB1  3.3V   console.rx  uart0.rx+up  same
    PB3  3.3V   panel.led   high         low

    boot (reset to running): 6 writes
      0x02000000 = 0x00000ce4  PA.VOLT
      0x02000020 = 0x00000ce4  PB.VOLT
      0x02000024 = 0x00000009  PB.LEVEL
      0x02000028 = 0x00000004  PB.PULL0
      0x02000010 = 0x00004000  PA.FUNC0
      0x02000030 = 0x00002033  PB.FUNC0

    sleep (running to sleeping): 2 writes
      0x02000024 = 0x00000000 mask 0x00000008  PB.LEVEL
      0x02000030 = 0x00000002 mask 0x0000000f  PB.FUNC0

    wake (sleeping to running): 2 writes
      0x02000024 = 0x00000008 mask 0x00000008  PB.LEVEL
      0x02000030 = 0x00000003 mask 0x0000000f  PB.FUNC0

    Replayed on the simulated controller: 2 pins switched cleanly, and 2 held still.

    Signals: 4 stayed, 0 moved, 0 added, 0 removed. Supplies: 0 changed.
    No fit changes less.

    """
  stdout = """
    PIN  VOLTS  SIGNAL      RUNNING      SLEEPING
    PB0  3.3V   console.tx  uart0.tx     high
    PB1  3.3V   console.rx  uart0.rx+up  same
    PB3  3.3V   panel.led   high         off+down

    boot (reset to running): 4 writes
      0x02000020 = 0x00000ce4  PB.VOLT
      0x02000024 = 0x00000009  PB.LEVEL
      0x02000028 = 0x00000004  PB.PULL0
      0x02000030 = 0x00002033  PB.FUNC0

    sleep (running to sleeping): 2 writes
      0x02000028 = 0x00000080 mask 0x000000c0  PB.PULL0
      0x02000030 = 0x00000002 mask 0x0000f00f  PB.FUNC0

    wake (sleeping to running): 2 writes
      0x02000024 = 0x00000008 mask 0x00000008  PB.LEVEL
      0x02000030 = 0x00002003 mask 0x0000f00f  PB.FUNC0

    Replayed on the simulated controller: 2 pins switched cleanly, and 1 held still.

    Signals: 3 stayed, 0 moved, 0 added, 1 removed. Supplies: 0 changed.
      removed chime.out PA3
    No fit changes less.

    """
  expect run_board(revision_chip, board_lines, "--budget 0", keeping: old_lines)
    == CommandResult { stdout }
}

test "a supply changes before a signal moves" with scenarios {
  chip_lines = """
    bank PB 3 1.8V 3.3V
    bank PC 3 1.8V
    route i2c0 scl=PC0:3 sda=PC1:3
    route i2c0 scl=PB0:3 sda=PB1:3

    """
  board_lines = """
    request radio gpio 1.8V
      signal reset run=high
    request panel gpio 1.8V 3.3V
      signal button run=input+up
    request thermometer i2c0 1.8V
      signal scl
      signal sda

    """
  old_lines = """
    # From the schematic of revision A
    PIN VOLTS SIGNAL
    PC0 1.8V radio.reset

    PB2 3.30V panel.button  # SW1

    """
  stdout = """
    PIN  VOLTS  SIGNAL           RUNNING   SLEEPING
    PB0  1.8V   thermometer.scl  i2c0.scl  same
    PB1  1.8V   thermometer.sda  i2c0.sda  same
    PB2  1.8V   panel.button     input+up  same
    PC0  1.8V   radio.reset      high      same

    boot (reset to running): 6 writes
      0x02000000 = 0x00000708  PB.VOLT
      0x02000020 = 0x00000708  PC.VOLT
      0x02000024 = 0x00000001  PC.LEVEL
      0x02000008 = 0x00000010  PB.PULL0
      0x02000010 = 0x00000133  PB.FUNC0
      0x02000030 = 0x00000002  PC.FUNC0

    sleep (running to sleeping): 0 writes

    wake (sleeping to running): 0 writes

    Replayed on the simulated controller: 0 pins switched cleanly, and 4 held still.

    Signals: 2 stayed, 0 moved, 2 added, 0 removed. Supplies: 1 changed.
      added thermometer.scl PB0
      added thermometer.sda PB1
      supply PB 3.3V -> 1.8V
      voltage panel 3.3V -> 1.8V
    No fit changes less.

    """
  expect run_board(chip_lines, board_lines, keeping: old_lines) == CommandResult { stdout }
}

test "two signals move before four do" with scenarios {
  chip_lines = """
    bank PA 16 3.3V
    route uart1 tx=PA12:3 rx=PA13:3 rts=PA14:3 cts=PA15:3
    route uart1 tx=PA0:3 rx=PA1:3 rts=PA2:3 cts=PA3:3
    route i2c0 scl=PA3:4 sda=PA4:4
    route i2c0 scl=PA6:4 sda=PA7:4

    """
  board_lines = """
    request codec i2c0 3.3V
      signal scl
      signal sda
    request panel gpio 3.3V
      signal red run=low pins=PA6,PA9
      signal green run=low pins=PA7-8
    request modem uart1 3.3V
      signal tx
      signal rx
      signal rts
      signal cts

    """
  old_lines = """
    PIN VOLTS SIGNAL
    PA0 3.3V modem.tx
    PA1 3.3V modem.rx
    PA2 3.3V modem.rts
    PA3 3.3V modem.cts
    PA6 3.3V panel.red
    PA7 3.3V panel.green

    """
  stdout = """
    PIN  VOLTS  SIGNAL       RUNNING    SLEEPING
    PA0  3.3V   modem.tx     uart1.tx   same
    PA1  3.3V   modem.rx     uart1.rx   same
    PA2  3.3V   modem.rts    uart1.rts  same
    PA3  3.3V   modem.cts    uart1.cts  same
    PA6  3.3V   codec.scl    i2c0.scl   same
    PA7  3.3V   codec.sda    i2c0.sda   same
    PA8  3.3V   panel.green  low        same
    PA9  3.3V   panel.red    low        same

    boot (reset to running): 3 writes
      0x02000000 = 0x00000ce4  PA.VOLT
      0x02000010 = 0x44003333  PA.FUNC0
      0x02000014 = 0x00000022  PA.FUNC1

    sleep (running to sleeping): 0 writes

    wake (sleeping to running): 0 writes

    Replayed on the simulated controller: 0 pins switched cleanly, and 8 held still.

    Signals: 4 stayed, 2 moved, 2 added, 0 removed. Supplies: 0 changed.
      moved panel.green PA7 -> PA8
      moved panel.red PA6 -> PA9
      added codec.scl PA6
      added codec.sda PA7
    No fit changes less.

    """
  expect run_board(chip_lines, board_lines, keeping: old_lines) == CommandResult { stdout }
}

test "the changes follow a trace, in the chip's order of banks" with scenarios {
  chip_lines = """
    bank PC 2 3.3V
    bank PA 2 1.8V 3.3V
    bank PB 2 1.8V 3.3V
    bank PD 2 3.3V
    route pwm0 out=PC1:5,PA0:5

    """
  board_lines = """
    request panel gpio 3.3V
      signal led run=high sleep=low pins=PA1,PC0
    request radio gpio 1.8V
      signal irq run=input pins=PA
      signal reset run=low pins=PA
    request chime pwm0 3.3V
      signal out

    """
  old_lines = """
    PIN VOLTS SIGNAL
    PD0 3.3V fan.enable
    PB1 1.8V radio.reset
    PA1 3.3V panel.led
    PA0 3.3V radio.irq
    PB0 1.8V radio.busy

    """
  stdout = """
    PIN  VOLTS  SIGNAL       RUNNING   SLEEPING
    PC0  3.3V   panel.led    high      low
    PC1  3.3V   chime.out    pwm0.out  same
    PA0  1.8V   radio.irq    input     same
    PA1  1.8V   radio.reset  low       same

    boot (reset to running): 5 writes
      0x02000000 = 0x00000ce4  PC.VOLT
      0x02000020 = 0x00000708  PA.VOLT
      0x02000004 = 0x00000001  PC.LEVEL
      0x02000010 = 0x00000052  PC.FUNC0
          PC0: off -> high
          PC1: off -> pwm0.out
      0x02000030 = 0x00000021  PA.FUNC0
          PA0: off -> input
          PA1: off -> low

    sleep (running to sleeping): 1 write
      0x02000004 = 0x00000000 mask 0x00000001  PC.LEVEL
          PC0: high -> low

    wake (sleeping to running): 1 write
      0x02000004 = 0x00000001 mask 0x00000001  PC.LEVEL
          PC0: low -> high

    Replayed on the simulated controller: 1 pin switched cleanly, and 3 held still.

    Signals: 1 stayed, 2 moved, 1 added, 2 removed. Supplies: 2 changed.
      moved panel.led PA1 -> PC0
      moved radio.reset PB1 -> PA1
      added chime.out PC1
      removed radio.busy PB0
      removed fan.enable PD0
      supply PC none -> 3.3V
      supply PA 3.3V -> 1.8V
      voltage radio 3.3V -> 1.8V
    No fit changes less.

    """
  expect run_board(chip_lines, board_lines, "--trace", keeping: old_lines)
    == CommandResult { stdout }
}

test "a device's new voltage is named, even if no supply changes" with scenarios {
  chip_lines = """
    bank PA 4 3.3V
    bank PC 4 1.8V 3.3V
    route spi0 clk=PA0:4 mosi=PA1:4
    route spi0 clk=PC0:4 mosi=PC1:4
    route uart1 tx=PA0:3 rx=PA1:3

    """
  board_lines = """
    request flash spi0 1.8V 3.3V
      signal clk  sleep=low
      signal mosi sleep=low
    request sense gpio 1.8V
      signal irq run=input pins=PC3
    request modem uart1 3.3V
      signal tx sleep=high
      signal rx run=on+up

    """
  old_lines = """
    PIN VOLTS SIGNAL
    PA0 3.3V flash.clk
    PA1 3.3V flash.mosi
    PC3 1.8V sense.irq

    """
  stdout = """
    PIN  VOLTS  SIGNAL      RUNNING      SLEEPING
    PA0  3.3V   modem.tx    uart1.tx     high
    PA1  3.3V   modem.rx    uart1.rx+up  same
    PC0  1.8V   flash.clk   spi0.clk     low
    PC1  1.8V   flash.mosi  spi0.mosi    low
    PC3  1.8V   sense.irq   input        same

    boot (reset to running): 6 writes
      0x02000000 = 0x00000ce4  PA.VOLT
      0x02000020 = 0x00000708  PC.VOLT
      0x02000004 = 0x00000001  PA.LEVEL
      0x02000008 = 0x00000004  PA.PULL0
      0x02000010 = 0x00000033  PA.FUNC0
      0x02000030 = 0x00001044  PC.FUNC0

    sleep (running to sleeping): 2 writes
      0x02000010 = 0x00000002 mask 0x0000000f  PA.FUNC0
      0x02000030 = 0x00000022 mask 0x000000ff  PC.FUNC0

    wake (sleeping to running): 2 writes
      0x02000010 = 0x00000003 mask 0x0000000f  PA.FUNC0
      0x02000030 = 0x00000044 mask 0x000000ff  PC.FUNC0

    Replayed on the simulated controller: 3 pins switched cleanly, and 2 held still.

    Signals: 1 stayed, 2 moved, 2 added, 0 removed. Supplies: 0 changed.
      moved flash.clk PA0 -> PC0
      moved flash.mosi PA1 -> PC1
      added modem.tx PA0
      added modem.rx PA1
      voltage flash 3.3V -> 1.8V
    No fit changes less.

    """
  expect run_board(chip_lines, board_lines, keeping: old_lines) == CommandResult { stdout }
}

test "voltages follow the board's requests, and each one's old voltages lowest first"
    with scenarios {
  chip_lines = """
    bank PA 4 3.3V
    bank PB 4 1.8V 3.3V
    bank PC 4 1.8V 2.8V
    bank PD 4 1.8V

    """
  board_lines = """
    request radio gpio 1.8V 2.8V 3.3V
      signal reset run=high  pins=PC0
      signal busy  run=input pins=PC1
      signal irq   run=input pins=PC2
    request panel gpio 1.8V 3.3V
      signal button run=input+up
    request fan gpio 3.3V
      signal enable run=low pins=PA3
    request meter gpio 1.8V
      signal ready run=input pins=PB0
    request eye gpio 2.8V
      signal reset run=high pins=PC3

    """
  old_lines = """
    PIN VOLTS SIGNAL
    PA0 3.3V radio.reset
    PA1 3.3V meter.alert
    PA2 3.3V fan.enable
    PB2 3.3V panel.button
    PD0 1.8V radio.busy
    PD1 1.8V radio.irq

    """
  stdout = """
    PIN  VOLTS  SIGNAL        RUNNING   SLEEPING
    PA3  3.3V   fan.enable    low       same
    PB0  1.8V   meter.ready   input     same
    PB2  1.8V   panel.button  input+up  same
    PC0  2.8V   radio.reset   high      same
    PC1  2.8V   radio.busy    input     same
    PC2  2.8V   radio.irq     input     same
    PC3  2.8V   eye.reset     high      same

    boot (reset to running): 8 writes
      0x02000000 = 0x00000ce4  PA.VOLT
      0x02000020 = 0x00000708  PB.VOLT
      0x02000040 = 0x00000af0  PC.VOLT
      0x02000044 = 0x00000009  PC.LEVEL
      0x02000028 = 0x00000010  PB.PULL0
      0x02000010 = 0x00002000  PA.FUNC0
      0x02000030 = 0x00000101  PB.FUNC0
      0x02000050 = 0x00002112  PC.FUNC0

    sleep (running to sleeping): 0 writes

    wake (sleeping to running): 0 writes

    Replayed on the simulated controller: 0 pins switched cleanly, and 7 held still.

    Signals: 1 stayed, 4 moved, 2 added, 1 removed. Supplies: 2 changed.
      moved fan.enable PA2 -> PA3
      moved radio.reset PA0 -> PC0
      moved radio.busy PD0 -> PC1
      moved radio.irq PD1 -> PC2
      added meter.ready PB0
      added eye.reset PC3
      removed meter.alert PA1
      supply PB 3.3V -> 1.8V
      supply PC none -> 2.8V
      voltage radio 1.8V -> 2.8V
      voltage radio 3.3V -> 2.8V
      voltage panel 3.3V -> 1.8V
    No fit changes less.

    """
  expect run_board(chip_lines, board_lines, keeping: old_lines) == CommandResult { stdout }
}

test "a conflict is reported as it is without --keep" with scenarios {
  board_lines = """
    request console uart0 3.3V
      signal tx pins=PA sleep=high
      signal rx run=on+up
    request panel gpio 3.3V
      signal led run=high sleep=low
    request chime pwm0 3.3V
      signal out pins=PA0

    """
  stdout = """
    These 2 requests conflict. Any 1 of them would fit.

    console (uart0, line 1) needs this:
      3.3V tx=PA0 rx=PA1

    chime (pwm0, line 6) needs this:
      3.3V out=PA0

    """
  expect run_board(revision_chip, board_lines, keeping: first_revision)
    == CommandResult { exit_code: 1, stdout }
}

test "as the budget grows, a revision gives up, then is unsure, then is least" with scenarios {
  board_lines = """
    request console uart0 3.3V
      signal tx
      signal rx
    request panel gpio 3.3V
      signal led run=high
    request chime pwm0 3.3V
      signal out

    """
  var endings = List<(Int, Text)>()
  for steps in 0..400 by 10 {
    ran = run_board(revision_chip, board_lines, "--budget {steps}", keeping: first_revision)
    without = run_board(revision_chip, board_lines, "--budget {steps}")
    expect ran.exit_code == 0 or ran == without
    endings.push((Int(ran.exit_code), ran.stdout.lines().last() else ""))
  }

  endings.dedup()
  expect endings == [
    (3, "The board may still fit. Try a larger --budget."),
    (0, "The budget ran out, so another fit may change less."),
    (0, "No fit changes less."),
  ]
}

test "a board with no requests removes every signal" with scenarios {
  ending = """
    Signals: 0 stayed, 0 moved, 0 added, 3 removed. Supplies: 0 changed.
      removed console.tx PA0
      removed console.rx PA1
      removed panel.led PA3
    No fit changes less.

    """
  ran = run_board(revision_chip, "", "--budget 0", keeping: first_revision)
  expect ran.exit_code == 0 and ran.stdout.ends_with(ending)
  expect run_board(revision_chip, "", keeping: ran.stdout).stdout.contains("0 added, 0 removed.")
}

test "an OLD that's cut short after a row is accepted, and its missing signals are added"
    with scenarios {
  chip_lines = """
    bank PA 4 3.3V
    route uart0 tx=PA0:3 rx=PA1:3
    route uart0 tx=PA2:5 rx=PA3:5

    """
  board_lines = """
    request console uart0 3.3V
      signal tx
      signal rx

    """
  old_lines = """
    PIN  VOLTS  SIGNAL      RUNNING   SLEEPING
    PA2  3.3V   console.tx  uart0.tx  same

    """
  stdout = """
    PIN  VOLTS  SIGNAL      RUNNING   SLEEPING
    PA2  3.3V   console.tx  uart0.tx  same
    PA3  3.3V   console.rx  uart0.rx  same

    boot (reset to running): 2 writes
      0x02000000 = 0x00000ce4  PA.VOLT
      0x02000010 = 0x00005500  PA.FUNC0

    sleep (running to sleeping): 0 writes

    wake (sleeping to running): 0 writes

    Replayed on the simulated controller: 0 pins switched cleanly, and 2 held still.

    Signals: 1 stayed, 0 moved, 1 added, 0 removed. Supplies: 0 changed.
      added console.rx PA3
    No fit changes less.

    """
  expect run_board(chip_lines, board_lines, keeping: old_lines) == CommandResult { stdout }
}

test "with no rows in OLD, every signal is added, on as few banks as can be" with scenarios {
  chip_lines = """
    bank PA 1 3.3V
    bank PB 1 3.3V
    bank PC 2 3.3V

    """
  board_lines = """
    request panel gpio 3.3V
      signal red run=low pins=PA0,PC0
      signal green run=high pins=PB0,PC1

    """
  old_lines = "PIN VOLTS SIGNAL\n"
  stdout = """
    PIN  VOLTS  SIGNAL       RUNNING  SLEEPING
    PC0  3.3V   panel.red    low      same
    PC1  3.3V   panel.green  high     same

    boot (reset to running): 3 writes
      0x02000040 = 0x00000ce4  PC.VOLT
      0x02000044 = 0x00000002  PC.LEVEL
      0x02000050 = 0x00000022  PC.FUNC0

    sleep (running to sleeping): 0 writes

    wake (sleeping to running): 0 writes

    Replayed on the simulated controller: 0 pins switched cleanly, and 2 held still.

    Signals: 0 stayed, 0 moved, 2 added, 0 removed. Supplies: 1 changed.
      added panel.red PC0
      added panel.green PC1
      supply PC none -> 3.3V
    No fit changes less.

    """
  expect run_board(chip_lines, board_lines, keeping: old_lines) == CommandResult { stdout }
}

test "an empty board needs no budget, and removes signals in the chip's order of banks"
    with scenarios {
  chip_lines = """
    bank PB 2 1.8V
    bank PA 2 3.3V

    """
  board_lines = "# Nothing is fitted in this revision.\n"
  old_lines = """
    PIN VOLTS SIGNAL
    PA0 3.3V panel.led
    PB1 1.8V radio.irq

    """
  stdout = """
    PIN  VOLTS  SIGNAL  RUNNING  SLEEPING

    boot (reset to running): 0 writes

    sleep (running to sleeping): 0 writes

    wake (sleeping to running): 0 writes

    Replayed on the simulated controller: 0 pins switched cleanly, and 0 held still.

    Signals: 0 stayed, 0 moved, 0 added, 2 removed. Supplies: 0 changed.
      removed radio.irq PB1
      removed panel.led PA0
    No fit changes less.

    """
  expect run_board(chip_lines, board_lines, "--budget 0 --power-down", keeping: old_lines)
    == CommandResult { stdout }
}
