import ./board
import ./chip { Chip }
import ./pinout { Pinout }

// Signal n may take the pins in `choices[n]`, and the first `kept` of them were on pin n. Returns
// the pins that they get, and the floor that the prices give.
fn auction_for(choices: [Str], kept: Int, limit: Int) -> (List<Int>?, Int?) {
  target = Chip.parse("bank PA 32 3.3V")
  var board_text = "", old_text = "PIN VOLTS SIGNAL\n"
  for n, allowed in choices {
    board_text.add("request r{n} gpio 3.3V\nsignal s run=low pins={allowed}\n")
    if n < kept { old_text.add("PA{n} 3.3V r{n}.s\n") }
  }

  problem = Problem.new(target, board.parse(board_text, target), Pinout.parse(old_text, target))
  case = Case.everything(problem)
  var auction = Auction.new(problem), budget = Budget.new(100_000)
  found = auction.run(problem, case, limit, edit budget)
  (found.map(pins => pins.map(pin => Int(pin.number))), auction.prices.fewest_moves(problem, case))
}

test "a new signal takes a free pin before it moves another" {
  (found, floor) = auction_for(["PA", "PA", "PA0-2"], kept: 2, limit: 9)
  expect found == [0, 1, 2] and floor == 0
}

test "a new signal starts the shortest chain of moves" {
  choices = ["PA0-1", "PA1-2", "PA2,PA8", "PA3-4", "PA4,PA9", "PA0,PA3"]
  (found, floor) = auction_for(choices, kept: 5, limit: 9)
  expect found == [0, 1, 2, 4, 9, 3] and floor == 2

  (found_under_2, floor_under_2) = auction_for(choices, kept: 5, limit: 2)
  expect found_under_2 is none and floor_under_2 == 2
}

test "if the signals can't all have pins, the floor reaches any limit" {
  (found, floor) = auction_for(["PA0-1", "PA0-1", "PA0-1"], kept: 2, limit: 50)
  expect found is none and floor is some(moves) and moves >= 50
}
