import ./pins { PinNumber }

const chip_text = """
  bank PA 4 1.8V 3.3V
  bank PB 4 3.3V
  route uart0 tx=PA0:3 rx=PA1:4
  route uart0 tx=PB0:5 rx=PB1:6
  """

const board_text = """
  request console uart0 3.3V
    signal tx sleep=high
    signal rx run=on+up
  request key gpio 1.8V 3.3V
    signal a run=input pins=PA,PB0-2
  """

fn pa(number: PinNumber) -> Pin { Pin { bank: 0, number } }
fn pb(number: PinNumber) -> Pin { Pin { bank: 1, number } }

fn check(
  console: [Pin],
  key: Pin,
  console_supply: Millivolts = 3300,
  key_supply: Millivolts = 3300,
) -> Wiring {
  target = Chip.parse(chip_text)
  Wiring.check(target, board.parse(board_text, target), [
    Placement { route: 0, millivolts: console_supply, pins: copy console },
    Placement { route: none, millivolts: key_supply, pins: [key] },
  ])
}

test "a good placement gets the route's codes and the board's modes" {
  wires = check([pa(0), pa(1)], pa(2)).wires
  expect wires.map(wire => (wire.pin, wire.run, wire.sleep)) == [
    (pa(0), Setting.peripheral(3, :floating), Setting.high),
    (pa(1), Setting.peripheral(4, :up), Setting.peripheral(4, :up)),
    (pa(2), Setting.input(:floating), Setting.input(:floating)),
  ]
}

test "requests can't share a pin, or a bank at different voltages" {
  expect check([pa(0), pa(1)], pa(1)) fails :shared_pin
  expect check([pa(0), pa(1)], pa(2), key_supply: 1800) fails :mixed_voltages
}

test "each signal needs a pin that the route and the board allow" {
  expect check([pa(0)], pa(2)) fails :missing_pins
  expect check([pa(0), pb(1)], pa(2)) fails :unavailable_pin
  expect check([pa(0), pa(1)], each(pb(3), pa(4), Pin {
    bank: 2,
    number: 0,
  })) fails :unavailable_pin
}

test "the voltage has to suit both the bank and the device" {
  expect check([pa(0), pa(1)], pb(0), key_supply: 1800) fails :unavailable_voltage
  expect check([pa(0), pa(1)], pb(0), console_supply: 1800) fails :unavailable_voltage
}

// Each of the pins is high while running.
fn idle_banks_of(sleeping: [(Pin, Setting)]) -> Set<Size> {
  Wiring.of(sleeping.map(((pin, sleep)) => {
    Wire { request: 0, signal: 0, pin, millivolts: 3300, run: :high, sleep }
  })).idle_banks()
}

test "a bank is idle if it has a signal, and all of its signals are off in sleep" {
  off = Setting.off(:floating)
  expect idle_banks_of([]).is_empty()
  expect idle_banks_of([(pb(0), off), (pb(3), off)]).keys() == [1]

  busy = each(Setting.peripheral(3, :floating), Setting.input(:floating), Setting.low, Setting.high)
  expect idle_banks_of([(pa(0), off), (pb(0), off), (pb(1), busy), (pb(2), off)]).keys() == [0]
}

test "a bank isn't idle if a signal has a pull in sleep" {
  pulled = each(Setting.off(:up), Setting.off(:down))
  expect idle_banks_of([(pa(0), pulled), (pa(1), Setting.off(:floating))]).is_empty()
}
