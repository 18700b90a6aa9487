// The examples in README.md run as they're shown.
import server/scenarios { CommandResult }
import ../main { run_board }
import ./samples { doorbell, lx100, sensor, sensor_b, trailcam }

const readme: Str = embed "../../README.md"
const tiny_chip: Str = embed "../../examples/tiny.chip"
const tiny_board: Str = embed "../../examples/tiny.board"

// Whether the README has the whole text, as an indented block.
fn is_shown(text: Str) -> Bool {
  lines = text.lines().map(line => if line.is_empty() { "\n" } else { "    {line}\n" })
  readme.contains("\n\n{lines.join("")}\n")
}

test "the README shows its first fit's files and whole output" with scenarios {
  ran = run_board(tiny_chip, tiny_board)
  expect is_shown(tiny_chip) and is_shown(tiny_board)
  expect ran.exit_code == 0 and is_shown(ran.stdout)
}

test "the README shows the whole report of a conflict, and of giving up" with scenarios {
  expect is_shown(run_board(lx100, doorbell, each("", "--budget 20")).stdout)
}

test "the README's examples" with scenarios {
  expect run_board(lx100, sensor).stdout.ends_with("6 pins switched cleanly, and 4 held still.\n")
  expect run_board(lx100, doorbell).stdout.starts_with("These 4 requests conflict. Any 3")
}

test "the README's revision" with scenarios {
  ending = """
    Signals: 6 stayed, 4 moved, 2 added, 0 removed. Supplies: 1 changed.
      moved flash.clk PA2 -> PC0
      moved flash.mosi PA3 -> PC1
      moved flash.miso PA4 -> PC2
      moved flash.cs PA5 -> PC3
      added modem.tx PA4
      added modem.rx PA5
      supply PC none -> 1.8V
      voltage flash 3.3V -> 1.8V
    No fit changes less.

    """
  first = run_board(lx100, sensor).stdout
  expect run_board(lx100, sensor_b, keeping: first).stdout.ends_with(ending)
}

test "the README's trail camera" with scenarios {
  switches = """
    sleep (running to sleeping): 2 writes
      0x02000070 = 0x00000000 mask 0x000fffff  PD.FUNC0
      0x02000060 = 0x00000000 mask 0xffffffff  PD.VOLT

    wake (sleeping to running): 3 writes
      0x02000060 = 0x00000af0 mask 0xffffffff  PD.VOLT
      0x02000064 = 0x00000000 mask 0x00000010  PD.LEVEL
      0x02000070 = 0x00025555 mask 0x000fffff  PD.FUNC0

    """
  expect run_board(lx100, trailcam, "--power-down").stdout.contains(switches)
}
