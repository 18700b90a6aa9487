// On drawn chips and boards, the plain solver in worlds.tests checks what's printed.
import server/scenarios
import ../chip
import ../main { run_board }
import ../worlds { World }

// Requests and banks that come before a world's own, and have nothing to do with them. There are
// too many for one word of a set, and each request leaves the search a route to choose.
fn padding() -> (Text, Text) {
  var chip_lines = "", board_lines = ""
  for n in 0..70 {
    bank = chip.nth_bank_name("F", n)
    chip_lines.add("bank {bank} 4 1.8V 3.3V\n")
    chip_lines.add("route f{n} x={bank}0:3 y={bank}3:3\nroute f{n} x={bank}2:3 y={bank}1:3\n")
    chip_lines.add("route g{n} x={bank}0:4,{bank}2:4\n")
    board_lines.add("request g{n} g{n} 3.3V\nsignal x\n")
    board_lines.add("request f{n} f{n} 1.8V 3.3V\nsignal x\nsignal y\n")
  }

  (chip_lines, board_lines)
}

fn check_conflict(world: World, lines: [Str]) {
  listed = lines.filter(line => line.contains(", line ")).map(line => {
    Size(line.cut(' ').0.strip_prefix("r")?.to_int() else panic("it blames the padding: {line}"))
  })

  expect lines[0]
    == if listed.size == 1 {
      "This request can't be met, even by itself."
    } else {
      "These {listed.size} requests conflict. Any {listed.size - 1} of them would fit."
    }

  expect not world.can_fit(listed)
  expect listed.all(dropped => world.can_fit(listed.filter(r => r != dropped)))
}

// This covers what the proofs start from and end at: reading the files, and wording the answer.
test "on wide banks and a long board, the report is true of the files" with scenarios {
  set_time_limit(120s)
  (chip_padding, board_padding) = padding()
  var fitted = 0, conflicts = 0
  for seed in 0..200 {
    world = World.spread(u64(seed))
    chip_lines = world.chip_text() else continue
    ran = run_board(chip_padding + chip_lines, board_padding + world.board_text())
    if world.can_fit(List.filled_by(world.requests.size, r => Size(r))) {
      expect ran.exit_code == 0
      table = ran.stdout.cut_text("\n\n").0.lines()
      world.check_table(table[1..].filter(line => not line.starts_with("F")))
      fitted += 1
    } else {
      expect ran.exit_code == 1
      check_conflict(world, ran.stdout.lines())
      conflicts += 1
    }
  }

  expect fitted > 50 and conflicts > 50
}

test "the changes name every device whose signals get a different voltage, and no other"
    with scenarios {
  set_time_limit(120s)
  var unchanged = 0, several = 0
  for seed in 0..600 {
    world = World.new(u64(seed))
    chip_lines = world.chip_text() else continue
    rows = world.old_rows(u64(seed))
    ran = run_board(chip_lines, world.board_text(), keeping: world.old_text(rows))
    if ran.exit_code == 1 { continue }
    expected = world.voltage_lines(rows, ran.stdout.cut_text("\n\n").0.lines())
    listed = ran.stdout.lines().filter(line => line.starts_with("  voltage "))
    expect listed.join("\n") == expected.join("\n")
    if expected.is_empty() { unchanged += 1 }
    if expected.size >= 3 { several += 1 }
  }

  expect unchanged > 10 and several > 10
}
