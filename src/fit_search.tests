import ./board
import ./chip { Chip }
import ./wiring { Wiring }
import ./worlds { World }

// Any placement that's returned has passed the wiring's check.
fn solve_text(chip_text: Str, board_text: Str, steps: Int = 1_000_000) -> Outcome {
  target = Chip.parse(chip_text)
  requests = board.parse(board_text, target)
  demands = requests.map(request => Demand.new(target, request))

  var budget = Budget.new(steps)
  outcome = solve(target.banks, demands, List.filled_by(demands.size, n => Size(n)), edit budget)
  if outcome is :placed(placements) { _ = Wiring.check(target, requests, placements) }
  outcome
}

test "a peripheral moves to its other route as a whole" {
  outcome = solve_text(
    "bank PA 4 3.3V\nroute a x=PA0:3 y=PA1:3\nroute a x=PA2:3 y=PA3:3\nroute b z=PA1:4",
    "request a a 3.3V\nsignal x\nsignal y\nrequest b b 3.3V\nsignal z",
  )

  expect outcome is :placed(found)
    and found.map(each => each.pins.map(pin => pin.number)) == [[2, 3], [1]]
}

test "two voltages can't share a bank" {
  requests = "request a gpio 1.8V\nsignal x run=low\nrequest b gpio 3.3V\nsignal x run=low"
  expect solve_text("bank PA 4 1.8V 3.3V", requests) == :conflict([0, 1])
  expect solve_text("bank PA 4 1.8V 3.3V\nbank PB 1 1.8V", requests) is :placed(_)
}

test "a conflict is found without retrying the 2^40 choices that have nothing to do with it" {
  var chip_text = "", board_text = ""
  for n in 0..40 {
    bank = chip.nth_bank_name("P", n)
    chip_text.add(
      "bank {bank} 4 3.3V\nroute p{n} x={bank}0:3 y={bank}3:3\nroute p{n} x={bank}2:3 y={bank}1:3\n"
    )
    chip_text.add("route q{n} x={bank}0:4,{bank}2:4\n")
    board_text.add("request q{n} q{n} 3.3V\nsignal x\nrequest p{n} p{n} 3.3V\nsignal x\nsignal y\n")
  }

  chip_text.add("bank Z 2 1.8V 3.3V")
  board_text.add(
    "request a gpio 1.8V\nsignal x run=low pins=Z\nrequest b gpio 3.3V\nsignal x run=low pins=Z"
  )
  expect solve_text(chip_text, board_text, 100_000) == :conflict([80, 81])
}

test "it agrees with the plain solver, and each conflict is real" {
  var placed = 0, conflicts = 0
  for seed in 0..2000 {
    world = World.new(u64(seed))
    chip_text = world.chip_text() else continue
    match solve_text(chip_text, world.board_text()) {
      :placed(_) => {
        expect world.can_fit(List.filled_by(world.requests.size, n => Size(n)))
        placed += 1
      }
      :conflict(culprits) => {
        expect not world.can_fit(culprits)
        conflicts += 1
      }
    }
  }

  expect placed > 500 and conflicts > 500
}
