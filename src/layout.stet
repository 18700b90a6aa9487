// Where the chip and the board allow a request to go. The claims about both verdicts use these
// definitions, which share no code with the search or with the check of its answer.
import ./board { Request, Signal }
import ./chip { Chip, Mux }
import ./pins { BankPins, Pin }
import ./voltage { Millivolts }

// Where one request goes. It has a pin for each signal, in order. A gpio request has no route.
pub data Placement { route: Size?, millivolts: Millivolts, pins: List<Pin> }

pub spec fn is_among(pin: Pin, groups: [BankPins]) -> Bool {
  any group in groups { group.has(pin) }
}

// The pins that a route has for a signal.
pub spec fn muxes_of(target: Chip, request: Request, route: Size?, signal: Signal) -> [Mux] {
  routes = target.routes.get(request.peripheral) else return []
  position = route else return []
  found = routes.get(position) else return []
  found.signals.get(signal.name) else []
}

// The chip has the pin and can run it at this voltage, and the board allows it for the signal.
pub spec fn is_usable(target: Chip, signal: Signal, millivolts: Millivolts, pin: Pin) -> Bool {
  target.banks.get(pin.bank) is some(bank)
    and pin.number < bank.size
    and bank.voltages.has(millivolts)
    and (signal.only_pins is not some(groups) or is_among(pin, groups))
}

pub spec fn is_routed(
  target: Chip,
  request: Request,
  route: Size?,
  signal: Signal,
  pin: Pin,
) -> Bool {
  request.peripheral == chip.gpio
    or any mux in muxes_of(target, request, route, signal) { mux.pins.has(pin) }
}

pub spec fn has_route(target: Chip, request: Request, route: Size?) -> Bool {
  if request.peripheral == chip.gpio { return route is none }
  routes = target.routes.get(request.peripheral) else return false
  route is some(position) and position < routes.size
}

// The placement would do on an otherwise empty chip, except that it may repeat a pin.
pub spec fn is_allowed(target: Chip, request: Request, placement: Placement) -> Bool {
  has_route(target, request, placement.route)
    and request.voltages.has(placement.millivolts)
    and placement.pins.size == request.signals.size
    and every index, signal in request.signals {
      is_usable(target, signal, placement.millivolts, placement.pins[index])
        and is_routed(target, request, placement.route, signal, placement.pins[index])
    }
}
