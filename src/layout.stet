// Where a request may go, and what it means for several to fit. The claims about both verdicts use
// these definitions, which share only `BankPins.has` with the code, and that has a claim of its
// own.
import ./board { Request, Signal }
import ./chip { Chip, Mux }
import ./pins { BankPins, Pin }
import ./voltage { Millivolts }

// Where one request goes. It has a pin for each signal, in order. A gpio request has no route.
pub data Placement { route: Size?, millivolts: Millivolts, pins: List<Pin> }

pub spec fn is_among(pin: Pin, groups: [BankPins]) -> Bool {
  any group in groups { group.has(pin) }
}

// The pins that a route has for a signal.
pub spec fn muxes_of(target: Chip, request: Request, route: Size?, signal: Signal) -> [Mux] {
  routes = target.routes.get(request.peripheral) else return []
  position = route else return []
  found = routes.get(position) else return []
  found.signals.get(signal.name) else []
}

// The chip has the pin and can run it at this voltage, and the board allows it for the signal.
pub spec fn is_usable(target: Chip, signal: Signal, millivolts: Millivolts, pin: Pin) -> Bool {
  target.banks.get(pin.bank) is some(bank)
    and pin.number < bank.size
    and bank.voltages.has(millivolts)
    and (signal.only_pins is not some(groups) or is_among(pin, groups))
}

pub spec fn is_routed(
  target: Chip,
  request: Request,
  route: Size?,
  signal: Signal,
  pin: Pin,
) -> Bool {
  request.peripheral == chip.gpio
    or any mux in muxes_of(target, request, route, signal) { mux.pins.has(pin) }
}

pub spec fn has_route(target: Chip, request: Request, route: Size?) -> Bool {
  if request.peripheral == chip.gpio { return route is none }
  routes = target.routes.get(request.peripheral) else return false
  route is some(position) and position < routes.size
}

// The placement would do on an otherwise empty chip, except that it may repeat a pin.
pub spec fn is_allowed(target: Chip, request: Request, placement: Placement) -> Bool {
  has_route(target, request, placement.route)
    and request.voltages.has(placement.millivolts)
    and placement.pins.size == request.signals.size
    and every index, signal in request.signals {
      is_usable(target, signal, placement.millivolts, placement.pins[index])
        and is_routed(target, request, placement.route, signal, placement.pins[index])
    }
}

// Placements for some of a board's requests, by position.
pub spec data Layout { placements: List<Placement?> }

pub spec fn Layout.of(placements: [Placement]) -> Layout {
  Layout { placements: placements.map(placement => some(placement)) }
}

pub spec fn Layout.at(self, request: Int) -> Placement? {
  if 0 <= request < @placements.size { @placements[request] } else { none }
}

// No pin serves two signals, and the pins in a bank agree on voltage.
pub spec fn Layout.has_no_clash(self) -> Bool {
  opaque
  every a in 0..@placements.size {
    every b in 0..@placements.size {
      @at(a) is not some(first) or @at(b) is not some(second) or every i, pin in first.pins {
        every j, other in second.pins {
          (pin != other or (a == b and i == j))
            and (pin.bank != other.bank or first.millivolts == second.millivolts)
        }
      }
    }
  }
}

// The requests at these positions can all be met at once.
pub spec fn can_fit(target: Chip, requests: [Request], chosen: [Size]) -> Bool {
  any layout: Layout {
    layout.has_no_clash() and every position in chosen {
      requests.get(position) is some(request)
        and layout.at(position) is some(placement)
        and is_allowed(target, request, placement)
    }
  }
}

// There's a placement for each request, and together they meet the whole board.
pub spec fn is_solution(target: Chip, requests: [Request], placements: [Placement]) -> Bool {
  placements.size == requests.size
    and Layout.of(placements).has_no_clash()
    and every position, request in requests { is_allowed(target, request, placements[position]) }
}
