// A mistake in a file or an option is refused, and never crashes the command.
import server/scenarios { CommandResult }
import ../board
import ../budget { Budget }
import ../chip { Chip }
import ../fit
import ../main { run_board, run_pinfit }
import ../pinout { Pinout }
import ../refit
import ../replay
import ../report
import ../sequence
import ../source { Mistake }
import ./samples { board_text, chip_text, doorbell, first_revision, lx100, revision_chip, sensor }

test "bad input names its file and line" with scenarios {
  files: List<(Str, [u8])> = [("chip", chip_text), ("board", board_text)]
  expect run_pinfit("chip nothing", files)
    == CommandResult { exit_code: 2, stderr: "pinfit: nothing: no such file or folder\n" }
  expect run_pinfit("board chip", files) == CommandResult {
    exit_code: 2,
    stderr: "pinfit: board:1: expected 'bank' or 'route', but found 'request'\n",
  }

  expect run_board(chip_text, "\nrequest a spi0 3.3V")
    == CommandResult { exit_code: 2, stderr: "pinfit: board:2: the chip has no spi0\n" }
  expect run_board(chip_text, board_text, "--budget -1").exit_code == 2
}

test "a # in a signal's name doesn't hide the rest of its line" with scenarios {
  stderr = "pinfit: board:2: 'tx#' isn't a name: use letters, digits and underscores\n"
  expect run_board(chip_text, "request console uart0 3.3V\n  signal tx# sleep=high pins=PB0")
    == CommandResult { exit_code: 2, stderr }
}

// Replaces one byte of either file with one that means something to the parsers.
test "damaged input is refused or answered, and never crashes it" (
  is_chip: Bool,
  fits: Bool,
  position: u16,
  pick: u8,
) {
  var files = [copy lx100, if fits { copy sensor } else { copy doorbell }]
  edit damaged = files[if is_chip { 0 } else { 1 }]
  symbols = " \n#=:,-+.019ABV".bytes
  damaged[Int(position) % damaged.size] = symbols[Int(pick) % symbols.size]

  target = Chip.parse(files[0].utf8_lossy()) catch Mistake { .. } { return }
  requests = board.parse(files[1].utf8_lossy(), target) catch Mistake { .. } { return }
  match fit.decide(target, requests, Budget.new(1_000_000)) {
    :fits(wiring) => _ = replay.run(target, wiring, sequence.plan(target.banks.size, wiring))
    :conflict(found) => expect report.conflict(target, requests, found).contains("line")
    :out_of_budget => panic("a board this small is settled within the budget")
  }
}

test "a # at the end of any word is refused" {
  is_chip = each(true, false)
  text = if is_chip { chip_text } else { board_text }
  for at in 1..text.size {
    if not text[at].is_space() or text[at - 1].is_space() { continue }
    marked = "{text[..at]}#{text[at..]}"
    if is_chip {
      expect Chip.parse(marked) fails Mistake { .. }
    } else {
      expect board.parse(marked, Chip.parse(chip_text)) fails Mistake { .. }
    }
  }
}

test "a bad OLD is refused even if the board doesn't fit" with scenarios {
  board_lines = """
    request console uart0 3.3V
      signal tx pins=PA sleep=high
      signal rx run=on+up
    request panel gpio 3.3V
      signal led run=high sleep=low
    request chime pwm0 3.3V
      signal out pins=PA0

    """
  old_lines = """
    PIN VOLTS SIGNAL
    PB0 3.3V console.tx
    PA3 3.3V panel.led
    PB1 1.8V console.rx

    """
  stderr = "pinfit: old:4: PB is already at 3.3V\n"
  expect run_board(revision_chip, board_lines, keeping: old_lines)
    == CommandResult { exit_code: 2, stderr }
}

test "an empty OLD is refused" with scenarios {
  board_lines = """
    request console uart0 3.3V
      signal tx sleep=high
      signal rx run=on+up
    request panel gpio 3.3V
      signal led run=high sleep=low

    """
  stderr = "pinfit: old:1: expected a heading that begins 'PIN VOLTS SIGNAL'\n"
  expect run_board(revision_chip, board_lines, keeping: "")
    == CommandResult { exit_code: 2, stderr }
}

test "an OLD that's missing or isn't UTF-8 is refused" with scenarios {
  expect run_board(chip_text, board_text, "--keep old")
    == CommandResult { exit_code: 2, stderr: "pinfit: old: no such file or folder\n" }
  not_utf8 = concat(["PIN VOLTS SIGNAL\nboot # ", [u8(0xff)]])
  ran = run_board(chip_text, board_text, keeping: not_utf8)
  expect ran.exit_code == 2 and ran.stdout == "" and ran.stderr.starts_with("pinfit: old: ")
}

test "a damaged OLD is refused or kept, and never crashes it" (position: u16, pick: u8) {
  var damaged = copy first_revision.bytes
  symbols = " \n#,-.0138ABV".bytes
  table_size = first_revision.cut_text("boot").0.size
  damaged[Int(position) % table_size] = symbols[Int(pick) % symbols.size]

  target = Chip.parse(revision_chip)
  earlier = Pinout.parse(damaged.utf8_lossy(), target) catch Mistake { .. } { return }
  requests = board.parse("request console uart0 1.8V 3.3V\nsignal tx\nsignal rx", target)
  expect report.revision(target, refit.decide(target, requests, earlier, 100_000).revision)
    .ends_with("No fit changes less.\n")
}

test "a # inside a word is refused, although one after a space began a comment" with scenarios {
  chip_lines = "bank PA 4 3.3V\n"
  board_lines = """
    request flash gpio 3.3V  # U4
      signal cs# run=high pins=PA2

    """
  stderr = "pinfit: board:2: 'cs#' isn't a name: use letters, digits and underscores\n"
  expect run_board(chip_lines, board_lines) == CommandResult { exit_code: 2, stderr }
}
