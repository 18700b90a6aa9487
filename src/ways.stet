// Boils the chip's options and a request's needs down to masks, which are all that a search sees.
import ./board { Request, Signal }
import ./chip { Chip }
import ./layout { Placement, has_route, is_allowed, is_among, is_routed, is_usable }
import ./pins { BankPins, Pin }
import ./voltage { Millivolts }

// One route at one voltage. `choices` has the pins that each signal could take, and none is empty.
pub data Way { route: Size?, millivolts: Millivolts, choices: List<List<BankPins>> }

pub spec fn Way.admits(self, placement: Placement) -> Bool {
  placement.route == @route
    and placement.millivolts == @millivolts
    and placement.pins.size == @choices.size
    and every index, groups in @choices { is_among(placement.pins[index], groups) }
}

pub spec fn any_admits(ways: [Way], placement: Placement) -> Bool {
  any way in ways { way.admits(placement) }
}

// What a pass over the ways looks at, which is what the budget charges for.
pub fn mask_count(ways: [Way]) -> Size { ways.sum(way => way.choices.sum(groups => groups.size)) }

// Returns the ways to meet a request on an otherwise empty chip, in the order of the chip's routes
// and then of the request's voltages.
pub fn of(target: Chip, request: Request) -> List<Way> {
  // The masks lose no placement that the chip and the board allow, and add none.
  claim every placement: Placement {
    any_admits(result, placement) == is_allowed(target, request, placement)
  }

  claim every way in result { way.choices.size == request.signals.size }

  var ways = List<Way>()
  route_count = if request.is_gpio() { 1 } else { target.routes[request.peripheral].size }
  for position in 0..route_count {
    route: Size? = if request.is_gpio() { none } else { position }
    for at, millivolts in request.voltages {
      invariant every placement: Placement {
        any_admits(ways, placement)
          == (is_allowed(target, request, placement)
            and ((placement.route else 0) < position
              or (placement.route == route and request.voltages[..at].has(placement.millivolts))))
      }

      choices =
        request.signals.map(signal => usable_pins(target, request, route, millivolts, signal))

      if choices.all(groups => not groups.is_empty()) {
        ways.push(Way { route, millivolts, choices })
      }
    }
  }

  ways
}

fn usable_pins(
  target: Chip,
  request: Request,
  route: Size?,
  millivolts: Millivolts,
  signal: Signal,
) -> List<BankPins> {
  proved require has_route(target, request, route)
  claim every pin: Pin {
    is_among(pin, result)
      == (is_usable(target, signal, millivolts, pin)
        and is_routed(target, request, route, signal, pin))
  }

  offered = offered_pins(target, request, route, signal)
  offered.filter_map(group => usable_part(target, signal, millivolts, group))
}

fn offered_pins(target: Chip, request: Request, route: Size?, signal: Signal) -> List<BankPins> {
  proved require has_route(target, request, route)
  claim every pin: Pin {
    is_among(pin, result)
      == (target.banks.get(pin.bank) is some(bank)
        and pin.number < bank.size
        and is_routed(target, request, route, signal, pin))
  }

  position = route else return List.filled_by(target.banks.size, bank => target.whole_bank(bank))
  muxes = target.routes[request.peripheral][position].signals.get(signal.name) else return []
  muxes.map(mux => mux.pins)
}

fn usable_part(target: Chip, signal: Signal, millivolts: Millivolts, group: BankPins) -> BankPins? {
  claim group.bank < target.banks.size
  claim every pin: Pin {
    (result is some(part) and part.has(pin))
      == (group.has(pin)
        and target.banks[group.bank].voltages.has(millivolts)
        and (signal.only_pins is not some(groups) or is_among(pin, groups)))
  }

  if not target.banks[group.bank].voltages.has(millivolts) { return none }
  only_pins = signal.only_pins else return group

  var mask: u32 = 0
  for at, allowed in only_pins {
    invariant every pin: Pin {
      BankPins { bank: group.bank, mask }.has(pin)
        == (group.has(pin) and is_among(pin, only_pins[..at]))
    }

    if allowed.bank == group.bank { mask |= allowed.mask & group.mask }
  }

  if mask == 0 { none } else { BankPins { bank: group.bank, mask } }
}

// Looks for a way that the pins follow, at the voltage that their banks have.
pub fn placement_on(options: [Way], pins: [Pin], supplies: [Millivolts?]) -> Placement? {
  claim if result is some(found) and every way in options { way.choices.size == pins.size } {
    any_admits(options, found) and found.pins == pins and every pin in pins {
      supplies.get(pin.bank) is some(supply) and supply == found.millivolts
    }
  }

  claim every placement: Placement {
    if any_admits(options, placement) and placement.pins == pins and every pin in pins {
      supplies.get(pin.bank) is some(supply) and supply == placement.millivolts
    } {
      result is not none
    }
  }

  way = try options.first_where(
    way => way.has_pins(pins) and pins.all(pin => supplies[pin.bank] == way.millivolts)
  )
  Placement { route: way.route, millivolts: way.millivolts, pins: copy pins }
}

pub fn Way.has_pins(self, pins: [Pin]) -> Bool {
  for signal, groups in @choices {
    if not groups.any(group => group.has(pins[signal])) { return false }
  }

  true
}
