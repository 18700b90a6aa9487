// What's said when a board can't fit, or the budget runs out.
import server/scenarios { CommandResult }
import ../main { run_board }
import ./samples { board_text, chip_text }

test "a conflict lists its requests, and where each could go" with scenarios {
  stdout = """
    These 3 requests conflict. Any 2 of them would fit.

    console (uart0, line 1) needs one of these:
      3.3V tx=PA0 rx=PA1
      3.3V tx=PB0 rx=PB1

    sensor (i2c0, line 4) needs this:
      1.8V scl=PA0

    led (gpio, line 8) needs this:
      3.3V a=PA0-3,PB0-1

    """
  bystander = "request key gpio 1.8V\nsignal a run=input\n"
  expect run_board(chip_text, "{board_text}{bystander}request led gpio 3.3V\nsignal a run=low")
    == CommandResult { exit_code: 1, stdout }
}

const three_voltages_chip: Str = embed "../../test/inputs/three_voltages.chip"
const three_voltages_board: Str = embed "../../test/inputs/three_voltages.board"
const three_voltages_report: Str = embed "../../test/inputs/three_voltages.txt"

test "a conflict is named when every bank and device takes three voltages" with scenarios {
  expect run_board(three_voltages_chip, three_voltages_board)
    == CommandResult { exit_code: 1, stdout: three_voltages_report }
}

test "requests conflict if each pair shares a voltage, but not all three" with scenarios {
  board_lines = """
    request a gpio 1.8V 2.8V
      signal s run=low
    request b gpio 2.8V 3.3V
      signal s run=low
    request c gpio 1.8V 3.3V
      signal s run=low

    """
  stdout = """
    These 3 requests conflict. Any 2 of them would fit.

    a (gpio, line 1) needs one of these:
      1.8V s=PA0-3
      2.8V s=PA0-3

    b (gpio, line 3) needs one of these:
      2.8V s=PA0-3
      3.3V s=PA0-3

    c (gpio, line 5) needs one of these:
      1.8V s=PA0-3
      3.3V s=PA0-3

    """
  expect run_board("bank PA 4 1.8V 2.8V 3.3V\n", board_lines, "")
    == CommandResult { exit_code: 1, stdout }
}

test "a request that no bank can power" with scenarios {
  stdout = """
    This request can't be met, even by itself.

    relay (gpio, line 6) has no way to reach an allowed pin for every signal at 5V or 12V

    """
  expect run_board(chip_text, "{board_text}request relay gpio 5V 12V\nsignal a run=low")
    == CommandResult { exit_code: 1, stdout }
}

test "as the budget grows, it gives up, then names a conflict, then narrows it" with scenarios {
  board_lines = "{board_text}request led gpio 3.3V\nsignal a run=low"
  expect run_board(chip_text, board_lines, "--budget 1").stdout
    == "The search used up its budget of 1 step without an answer.\n"
      + "The board may still fit. Try a larger --budget.\n"

  var endings = List<(Int, Text)>()
  for steps in 0..200 by 10 {
    ran = run_board(chip_text, board_lines, "--budget {steps}")
    endings.push((Int(ran.exit_code), ran.stdout.lines()[if ran.exit_code == 3 { 1 } else { 0 }]))
  }

  endings.dedup()
  expect endings == [
    (3, "The board may still fit. Try a larger --budget."),
    (1, "These 3 requests conflict. The budget ran out before the list could be narrowed."),
    (1, "These 3 requests conflict. Any 2 of them would fit."),
  ]
}

test "four plain gpio requests need a budget, and the default is enough" with scenarios {
  var chip_lines = "", board_lines = ""
  for letter in "ABCDEFGHIJKLMNOPQRST".chars {
    chip_lines.add("bank P{letter} 8 1.8V 3.3V 2.5V 1.2V\n")
  }

  for position, (volts, count) in [("1.8V", 4), ("3.3V", 67), ("2.5V", 30), ("1.2V", 34)] {
    board_lines.add("request g{position} gpio {volts}\n")
    for n in 0..count { board_lines.add("signal s{n} run=low\n") }
  }

  stdout = "The search used up its budget of 0 steps without an answer.\n"
    + "The board may still fit. Try a larger --budget.\n"
  expect run_board(chip_lines, board_lines, "--budget 0") == CommandResult { exit_code: 3, stdout }
  expect run_board(chip_lines, board_lines).exit_code == 0
}

test "a comment ends with its line, even if that ends in a lone CR" with scenarios {
  ran = run_board(chip_text, "# A relay.\rrequest relay gpio 5V\rsignal coil run=low\r")
  expect ran.exit_code == 1 and ran.stdout.contains("relay (gpio, line 2)")
}

test "a route that lacks one of a request's signals isn't used" with scenarios {
  chip_lines = "bank PA 4 1.8V 2.5V\r\n"
    + "bank PB 4 3.3V\r\n"
    + "route uart0 tx=PA0:3\r\n"
    + "route uart0 tx=PB0:3 rts=PB1:3\r\n"
  board_lines = "# Only the route in PB has rts.\r"
    + "request panel gpio 3.3V\r"
    + "  signal led run=low\r"
    + "request modem uart0 2.5V 1.8V\r"
    + "  signal tx\r"
    + "  signal rts\r"
  stdout = """
    This request can't be met, even by itself.

    modem (uart0, line 4) has no way to reach an allowed pin for every signal at 2.5V or 1.8V

    """
  expect run_board(chip_lines, board_lines) == CommandResult { exit_code: 1, stdout }
}
