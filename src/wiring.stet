// A finished assignment of pins. The search only proposes one, and everything after it works from
// a Wiring, which can't be made without passing the checks here.
import ./board { Mode, Request, Signal }
import ./chip { Chip, Mux, MuxCode, Setting }
import ./layout { Layout, Placement, is_routed, is_solution, is_usable, muxes_of }
import ./pins { Pin }
import ./voltage { Millivolts }

// `request` and `signal` are positions in the board's lists.
pub data Wire {
  request: Size,
  signal: Size,
  pin: Pin,
  millivolts: Millivolts,
  run: Setting,
  sleep: Setting,
}

pub type Wiring { pub readonly wires: List<Wire> }
  claim no_pin_is_shared(@wires)
  claim banks_agree(@wires)

pub spec fn no_pin_is_shared(wires: [Wire]) -> Bool {
  every i in 0..wires.size {
    every j in 0..i { wires[i].pin != wires[j].pin }
  }
}

pub spec fn banks_agree(wires: [Wire]) -> Bool {
  every a in wires {
    every b in wires {
      if a.pin.bank == b.pin.bank { a.millivolts == b.millivolts }
    }
  }
}

// The bank has a signal, and none that needs its supply in sleep. Even a pull does.
pub spec fn is_idle(wires: [Wire], bank: Int) -> Bool {
  (any wire in wires { wire.pin.bank == bank }) and every wire in wires {
    if wire.pin.bank == bank { wire.sleep == :off(:floating) }
  }
}

pub fn Wiring.idle_banks(self) -> Set<Size> {
  claim every bank: Size { result.has(bank) == is_idle(@wires, bank) }

  var used = Set<Size>(), needed = Set<Size>()
  for at, wire in @wires {
    invariant every bank: Size {
      used.has(bank) == any done in @wires[..at] { done.pin.bank == bank }
    }

    invariant every bank: Size {
      needed.has(bank)
        == any done in @wires[..at] { done.pin.bank == bank and done.sleep != :off(:floating) }
    }

    used.add(wire.pin.bank)
    if wire.sleep != :off(:floating) { needed.add(wire.pin.bank) }
  }

  used.difference(needed)
}

// Every signal has exactly one wire, and there are no others. A request's wires all follow its one
// placement, so they have the same route and the same voltage.
pub spec fn wires_the_board(
  target: Chip,
  requests: [Request],
  placements: [Placement],
  wires: [Wire],
) -> Bool {
  (every position, request in requests {
    every index in 0..request.signals.size { has_wire(wires, position, index) }
  })
    and wires.all_distinct(wire => (wire.request, wire.signal))
    and every wire in wires { is_as_asked(target, requests, placements, wire) }
}

pub spec fn is_fit(target: Chip, requests: [Request], wiring: Wiring) -> Bool {
  any placements: List<Placement> { wires_the_board(target, requests, placements, wiring.wires) }
}

pub spec fn has_wire(wires: [Wire], request: Int, signal: Int) -> Bool {
  any wire in wires { wire.request == request and wire.signal == signal }
}

pub spec fn is_as_asked(
  target: Chip,
  requests: [Request],
  placements: [Placement],
  wire: Wire,
) -> Bool {
  request = requests.get(wire.request) else return false
  signal = request.signals.get(wire.signal) else return false
  placement = placements.get(wire.request) else return false
  muxes = muxes_of(target, request, placement.route, signal)
  placement.pins.get(wire.signal) == wire.pin
    and wire.millivolts == placement.millivolts
    and request.voltages.has(wire.millivolts)
    and is_usable(target, signal, wire.millivolts, wire.pin)
    and is_routed(target, request, placement.route, signal, wire.pin)
    and is_in_mode(wire.run, signal.run, wire.pin, muxes)
    and is_in_mode(wire.sleep, signal.sleep, wire.pin, muxes)
}

// `on` takes the code that the route gives for this pin.
pub spec fn is_in_mode(setting: Setting, mode: Mode, pin: Pin, muxes: [Mux]) -> Bool {
  match setting {
    :off(pull) => mode == :off(pull)
    :input(pull) => mode == :input(pull)
    :low => mode == :low
    :high => mode == :high
    :peripheral(code, pull) => mode == :on(pull)
      and any mux in muxes { mux.pins.has(pin) and mux.code == code }
  }
}

pub type Flaw = missing_pins | unavailable_pin | unavailable_voltage | shared_pin | mixed_voltages

// Checks a placement for each request against the chip and the board, and against the others.
pub fn Wiring.check(target: Chip, requests: [Request], placements: [Placement]) -> Wiring {
  claim if succeeds { wires_the_board(target, requests, placements, result.wires) }
  claim if is_solution(target, requests, placements) { succeeds }

  if placements.size != requests.size { fail Flaw.missing_pins }

  var wires = List<Wire>()
  for position, request in requests {
    invariant every wire in wires {
      wire.request < position and is_as_asked(target, requests, placements, wire)
    }

    invariant wires.all_distinct(wire => (wire.request, wire.signal))
    invariant every done in 0..position {
      every index in 0..requests[done].signals.size { has_wire(wires, done, index) }
    }

    placement = placements[position]
    millivolts = placement.millivolts
    if placement.pins.size != request.signals.size { fail Flaw.missing_pins }
    for index, signal in request.signals {
      invariant every wire in wires {
        (wire.request < position or (wire.request == position and wire.signal < index))
          and is_as_asked(target, requests, placements, wire)
      }

      invariant wires.all_distinct(wire => (wire.request, wire.signal))
      invariant every done in 0..position {
        every each in 0..requests[done].signals.size { has_wire(wires, done, each) }
      }

      invariant every each in 0..index { has_wire(wires, position, each) }

      pin = placement.pins[index]
      bank = target.banks.get(pin.bank) else fail Flaw.unavailable_pin
      if pin.number >= bank.size or not signal.allows(pin) { fail Flaw.unavailable_pin }
      if not request.voltages.has(millivolts) or not bank.voltages.has(millivolts) {
        fail Flaw.unavailable_voltage
      }

      code = mux_code(target, request, placement.route, signal, pin)
      if code is none and not request.is_gpio() { fail Flaw.unavailable_pin }
      run = setting_for(signal.run, code)
      sleep = setting_for(signal.sleep, code)
      wires.push(Wire { request: position, signal: index, pin, millivolts, run, sleep })
    }
  }

  proof solution_has_no_clash(target, requests, placements, wires)
  Wiring.of(wires)
}

pub fn Wiring.of(take wires: List<Wire>) -> Wiring {
  claim succeeds == (no_pin_is_shared(old wires) and banks_agree(old wires))
  claim if succeeds { result.wires == old wires }

  if has_shared_pin(wires) { fail Flaw.shared_pin }
  if has_mixed_voltages(wires) { fail Flaw.mixed_voltages }
  Wiring { wires }
}

fn has_shared_pin(wires: [Wire]) -> Bool {
  claim result == not no_pin_is_shared(wires)

  var taken = Set<Pin>()
  for wire in wires {
    if not taken.add(wire.pin) { return true }
  }

  false
}

fn has_mixed_voltages(wires: [Wire]) -> Bool {
  claim result == not banks_agree(wires)

  var supplies = Map<Size, Millivolts>()
  for at, wire in wires {
    invariant every earlier in wires[..at] { supplies.get(earlier.pin.bank) == earlier.millivolts }
    invariant every bank, supply in supplies {
      any earlier in wires[..at] { earlier.pin.bank == bank and earlier.millivolts == supply }
    }

    if supplies.get(wire.pin.bank) is some(supply) and supply != wire.millivolts { return true }
    supplies[wire.pin.bank] = wire.millivolts
  }

  false
}

// Returns none if the route doesn't bring the signal to this pin.
fn mux_code(target: Chip, request: Request, route: Size?, signal: Signal, pin: Pin) -> MuxCode? {
  routes = try target.routes.get(request.peripheral)
  muxes = try (try routes.get(try route)).signals.get(signal.name)
  muxes.first_where(mux => mux.pins.has(pin))?.code
}

fn setting_for(mode: Mode, code: MuxCode?) -> Setting {
  match mode {
    :off(pull) => :off(pull)
    :input(pull) => :input(pull)
    :low => :low
    :high => :high
    :on(pull) => :peripheral(code else panic("the board's parser refuses 'on' for gpio"), pull)
  }
}

proof fn solution_has_no_clash(
  target: Chip,
  requests: [Request],
  placements: [Placement],
  wires: [Wire],
) {
  require wires_the_board(target, requests, placements, wires)
  claim if is_solution(target, requests, placements) {
    no_pin_is_shared(wires) and banks_agree(wires)
  }

  prove every wire in wires {
    Layout.of(placements).at(wire.request) is some(placement)
      and placement.pins.get(wire.signal) == wire.pin
      and placement.millivolts == wire.millivolts
  }
}
