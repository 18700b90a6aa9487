import ./pins { PinNumber }
import ./prices { Prices }

// The timer's pins are both taken by signals that could move.
fn new_problem() -> Problem {
  target = Chip.parse("bank PA 3 1.8V 3.3V\nbank PB 2 3.3V\nroute pwm0 out=PA0-1:3")
  board_text = """
    request panel gpio 1.8V 3.3V
      signal red run=low
      signal green run=low
    request chime pwm0 3.3V
      signal out
    """
  earlier = Pinout.parse("PIN VOLTS SIGNAL\nPA0 3.3V panel.red\nPA1 3.3V panel.green", target)
  Problem.new(target, board.parse(board_text, target), earlier)
}

fn floor_at(amounts: [Size]) -> Int? {
  problem = new_problem()
  var prices = Prices.new(2)
  for number, amount in amounts {
    if amount > 0 { prices.raise(Pin { bank: 0, number }, amount) }
  }

  prices.fewest_moves(problem, Case.everything(problem))
}

fn Case.split(self, problem: Problem, choice: Choice) -> List<Case> {
  problem.branches(choice).map(branch => @after(branch))
}

test "a bank stays as it was, or changes to one of its other voltages" {
  problem = new_problem()
  case = Case.everything(problem)
  expect case.split(problem, :supply(0)).map(part => part.supplies[0])
    == [:unchanged, :changed(1800)]
  expect case.split(problem, :supply(1)).map(part => part.supplies[1])
    == [:unchanged, :changed(3300)]
  expect case.split(problem, :supply(1)).map(part => part.changed_count()) == [0, 1]
}

test "there is no floor if a case leaves a request no pin" {
  problem = new_problem()
  prices = Prices.new(2)
  at_1800 = Case.everything(problem).split(problem, :voltage(0))[0]
  expect prices.fewest_moves(problem, at_1800) == 0
  expect at_1800.split(problem, :supply(0)).all(part => prices.fewest_moves(problem, part) is none)
}

test "the right prices show that a signal has to move" {
  expect floor_at([]) == 0 and floor_at([1]) == 0 and floor_at([1, 1]) == 1
}

test "no prices show that two do" (a: u8, b: u8, c: u8) {
  expect floor_at([Size(a % 4), Size(b % 4), Size(c % 4)]) is some(moves) and moves <= 1
}
