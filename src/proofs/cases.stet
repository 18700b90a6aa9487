// Why a problem stands for the chip, the board and the earlier fit that it was made from.
part of cases

spec fn Wish.stands_for(self, target: Chip, request: Request, earlier: Pinout) -> Bool {
  (every placement: Placement {
    any_admits(@ways, placement) == is_allowed(target, request, placement)
  })
    and @old_pins.size == request.signals.size
    and every index, signal in request.signals {
      @old_pins[index] == earlier.pins.get(Label { request: request.name, signal: signal.name })
    }
}

proof fn problem_is_faithful(problem: Problem, target: Chip, requests: [Request], earlier: Pinout) {
  require problem.banks == target.banks, problem.wishes.size == requests.size
  require every position, wish in problem.wishes {
    wish.stands_for(target, requests[position], earlier)
  }

  require problem.old_supplies.size == target.banks.size
  require every bank, supply in problem.old_supplies { supply == earlier.supplies.get(Size(bank)) }
  claim problem.stands_for(target, requests, earlier)

  prove every placements: List<Placement> {
    if is_solution(target, requests, placements) {
      problem.moves_in(placements) == changes.moves_by(placements, earlier, requests)
    }
  } by {
    prove every position in 0..requests.size {
      moves_of(problem.old_pins_of(position), pins_of(placements, position))
        == changes.moves_in_request(placements, earlier, requests, position)
    }
  }
}
