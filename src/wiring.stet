// A finished assignment of pins. The search only proposes one, and everything after it works from
// a Wiring, which can't be made without passing the checks here.
import ./board { Mode, Request, Signal }
import ./chip { Chip, MuxCode, Setting }
import ./pins { Pin }
import ./voltage { Millivolts }

// Where one request goes. It has a pin for each signal, in order. A gpio request has no route.
pub data Placement { route: Size?, millivolts: Millivolts, pins: List<Pin> }

// `request` and `signal` are positions in the board's lists.
pub data Wire {
  request: Size,
  signal: Size,
  pin: Pin,
  millivolts: Millivolts,
  run: Setting,
  sleep: Setting,
}

pub type Wiring { pub readonly wires: List<Wire> }
  claim no_pin_is_shared(@wires)
  claim banks_agree(@wires)

pub spec fn no_pin_is_shared(wires: [Wire]) -> Bool {
  every i in 0..wires.size {
    every j in 0..i { wires[i].pin != wires[j].pin }
  }
}

pub spec fn banks_agree(wires: [Wire]) -> Bool {
  every a in wires {
    every b in wires {
      if a.pin.bank == b.pin.bank { a.millivolts == b.millivolts }
    }
  }
}

pub type Flaw = missing_pins | unavailable_pin | unavailable_voltage | shared_pin | mixed_voltages

// Checks a placement for each request against the chip and the board, and against the others.
pub fn Wiring.check(target: Chip, requests: [Request], placements: [Placement]) -> Wiring {
  if placements.size != requests.size { fail Flaw.missing_pins }

  var wires = List<Wire>()
  for position, request in requests {
    placement = placements[position]
    millivolts = placement.millivolts
    if placement.pins.size != request.signals.size { fail Flaw.missing_pins }
    for index, signal in request.signals {
      pin = placement.pins[index]
      bank = target.banks.get(pin.bank) else fail Flaw.unavailable_pin
      if pin.number >= bank.size or not signal.allows(pin) { fail Flaw.unavailable_pin }
      if not request.voltages.has(millivolts) or not bank.voltages.has(millivolts) {
        fail Flaw.unavailable_voltage
      }

      code = mux_code(target, request, placement.route, signal, pin)
      if code is none and not request.is_gpio() { fail Flaw.unavailable_pin }
      run = setting_for(signal.run, code)
      sleep = setting_for(signal.sleep, code)
      wires.push(Wire { request: position, signal: index, pin, millivolts, run, sleep })
    }
  }

  Wiring.of(wires)
}

pub fn Wiring.of(take wires: List<Wire>) -> Wiring {
  claim succeeds == (no_pin_is_shared(old wires) and banks_agree(old wires))
  claim if succeeds { result.wires == old wires }

  if has_shared_pin(wires) { fail Flaw.shared_pin }
  if has_mixed_voltages(wires) { fail Flaw.mixed_voltages }
  Wiring { wires }
}

fn has_shared_pin(wires: [Wire]) -> Bool {
  claim result == not no_pin_is_shared(wires)

  var taken = Set<Pin>()
  for wire in wires {
    if not taken.add(wire.pin) { return true }
  }

  false
}

fn has_mixed_voltages(wires: [Wire]) -> Bool {
  claim result == not banks_agree(wires)

  var supplies = Map<Size, Millivolts>()
  for at, wire in wires {
    invariant every earlier in wires[..at] { supplies.get(earlier.pin.bank) == earlier.millivolts }
    invariant every bank, supply in supplies {
      any earlier in wires[..at] { earlier.pin.bank == bank and earlier.millivolts == supply }
    }

    if supplies.get(wire.pin.bank) is some(supply) and supply != wire.millivolts { return true }
    supplies[wire.pin.bank] = wire.millivolts
  }

  false
}

// Returns none if the route doesn't bring the signal to this pin.
fn mux_code(target: Chip, request: Request, route: Size?, signal: Signal, pin: Pin) -> MuxCode? {
  routes = try target.routes.get(request.peripheral)
  muxes = try (try routes.get(try route)).signals.get(signal.name)
  muxes.first_where(mux => mux.pins.has(pin))?.code
}

fn setting_for(mode: Mode, code: MuxCode?) -> Setting {
  match mode {
    :off(pull) => :off(pull)
    :input(pull) => :input(pull)
    :low => :low
    :high => :high
    :on(pull) => :peripheral(code else panic("the board's parser refuses 'on' for gpio"), pull)
  }
}
