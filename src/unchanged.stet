// The shortcut for a board that its earlier pins and voltages still meet. It takes no search, so it
// works at any budget.
import ./board { Request }
import ./chip { Chip }
import ./layout { Placement, is_allowed, is_solution }
import ./pinout { Label, Pinout }
import ./pins { Pin }
import ./voltage { Millivolts }
import ./ways
import ./wiring { Wiring, wires_the_board }

// Every signal has its earlier pin, at its earlier voltage.
pub spec fn is_as_it_was(requests: [Request], earlier: Pinout, placements: [Placement]) -> Bool {
  every position, request in requests {
    placements.get(position) is some(placement) and is_kept(request, earlier, placement)
  }
}

pub spec fn is_kept(request: Request, earlier: Pinout, placement: Placement) -> Bool {
  every index, signal in request.signals {
    placement.pins.get(index) is some(pin)
      and earlier.pins.get(Label { request: request.name, signal: signal.name }) == pin
      and earlier.supplies.get(pin.bank) == placement.millivolts
  }
}

// Returns none unless the earlier pins and voltages meet the whole board.
pub fn as_it_was(target: Chip, requests: [Request], earlier: Pinout) -> Wiring? {
  claim if result is some(found) {
    any placements: List<Placement> {
      wires_the_board(target, requests, placements, found.wires)
        and is_as_it_was(requests, earlier, placements)
    }
  }

  claim every placements: List<Placement> {
    if is_solution(target, requests, placements) and is_as_it_was(requests, earlier, placements) {
      result is not none
    }
  }

  supplies = List.filled_by(target.banks.size, bank => earlier.supply_of(bank))
  var placements = List<Placement>()
  for at, request in requests {
    invariant placements.size == at and every done, placement in placements {
      is_allowed(target, requests[done], placement) and is_kept(requests[done], earlier, placement)
    }

    placements.push(try old_placement(target, request, earlier, supplies))
  }

  proof any_kept_solution_will_do(target, requests, earlier, placements)
  Wiring.check(target, requests, placements) catch _ { return none }
}

fn old_placement(
  target: Chip,
  request: Request,
  earlier: Pinout,
  supplies: [Millivolts?],
) -> Placement? {
  proved require supplies.size == target.banks.size
    and every bank, supply in supplies { supply == earlier.supplies.get(Size(bank)) }
  claim if result is some(found) {
    is_allowed(target, request, found) and is_kept(request, earlier, found)
  }

  claim every placement: Placement {
    if is_allowed(target, request, placement) and is_kept(request, earlier, placement) {
      result is not none
    }
  }

  var pins = List<Pin>()
  for at, signal in request.signals {
    invariant pins.size == at and every done, pin in pins {
      earlier.pins.get(Label { request: request.name, signal: request.signals[done].name }) == pin
    }

    pins.push(try earlier.pin_of(request, signal))
  }

  ways.placement_on(ways.of(target, request), pins, supplies)
}

// Two sets of placements that keep every pin and voltage differ only in their routes.
proof fn any_kept_solution_will_do(
  target: Chip,
  requests: [Request],
  earlier: Pinout,
  found: [Placement],
) {
  require found.size == requests.size
  require every position, placement in found {
    is_allowed(target, requests[position], placement)
      and is_kept(requests[position], earlier, placement)
  }

  claim is_as_it_was(requests, earlier, found)
  claim every other: List<Placement> {
    if is_solution(target, requests, other) and is_as_it_was(requests, earlier, other) {
      is_solution(target, requests, found)
    }
  } by {
    prove every position, placement in found {
      placement.pins == other[position].pins
        and (placement.pins.is_empty() or placement.millivolts == other[position].millivolts)
    }
  }
}
