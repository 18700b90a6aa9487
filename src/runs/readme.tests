// The examples in README.md run as they're shown.
import server/scenarios { CommandResult }
import ../main { run_board }
import ./samples { doorbell, lx100, sensor, sensor_b, trailcam }

test "the README's examples" with scenarios {
  expect run_board(lx100, sensor).stdout.ends_with("6 pins switched cleanly, and 4 held still.\n")
  expect run_board(lx100, doorbell).stdout.starts_with("These 4 requests conflict. Any 3")
}

test "the README's revision" with scenarios {
  ending = """
    Signals: 6 stayed, 4 moved, 2 added, 0 removed. Supplies: 1 changed.
      moved flash.clk PA2 -> PC0
      moved flash.mosi PA3 -> PC1
      moved flash.miso PA4 -> PC2
      moved flash.cs PA5 -> PC3
      added modem.tx PA4
      added modem.rx PA5
      supply PC none -> 1.8V
      voltage flash 3.3V -> 1.8V
    No fit changes less.

    """
  first = run_board(lx100, sensor).stdout
  expect run_board(lx100, sensor_b, keeping: first).stdout.ends_with(ending)
}

test "the README's trail camera" with scenarios {
  switches = """
    sleep (running to sleeping): 2 writes
      0x02000070 = 0x00000000 mask 0x000fffff  PD.FUNC0
      0x02000060 = 0x00000000 mask 0xffffffff  PD.VOLT

    wake (sleeping to running): 3 writes
      0x02000060 = 0x00000af0 mask 0xffffffff  PD.VOLT
      0x02000064 = 0x00000000 mask 0x00000010  PD.LEVEL
      0x02000070 = 0x00025555 mask 0x000fffff  PD.FUNC0

    """
  expect run_board(lx100, trailcam, "--power-down").stdout.contains(switches)
}
