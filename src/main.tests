// Runs the real main on a simulated machine. The tests of what it prints for a board are in runs/,
// which has a file for each subject.
import server/scenarios { CommandResult, run_command }

// Runs a command line on a new machine, which has just these files.
pub fn run_pinfit(arguments: Str, files: [(Str, [u8])] = []) -> CommandResult {
  var ran = CommandResult {}
  scenarios.run(main, autostart: false, files: files, () => { ran = run_command(arguments) })
  ran
}

// The files are named chip, board and old. `keeping` is the text to give to --keep.
pub fn run_board(
  chip_lines: [u8],
  board_lines: [u8],
  flags: Str = "",
  keeping: [u8]? = none,
) -> CommandResult {
  var files: List<(Str, [u8])> = [("chip", chip_lines), ("board", board_lines)]
  var arguments = "chip board"
  if keeping is some(old_lines) {
    files.push(("old", old_lines))
    arguments.add(" --keep old")
  }

  run_pinfit("{arguments} {flags}", files)
}

test "help is printed" with scenarios {
  stdout = """
    usage: pinfit [options] CHIP BOARD
    Fits a board's peripherals onto a chip's shared pins, and prints the register writes to use them.
      CHIP            the chip's banks and routes
      BOARD           the board's requests
      --keep OLD      an earlier fit's output, to change as little as possible
      --budget STEPS  give up the search after this many steps (100000000 by default)
      --power-down    switch off the supplies of idle banks during sleep
      --trace         show what each write does to the simulated pins
      -h, --help

    """
  expect run_pinfit(each("--help", "-h", "chip --help")) == CommandResult { stdout }
}
