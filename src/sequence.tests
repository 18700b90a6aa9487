import ./pins { Pin }

fn wire(bank: Size, number: PinNumber, run: Setting, sleep: Setting) -> Wire {
  Wire { request: 0, signal: 0, pin: Pin { bank, number }, millivolts: 3300, run, sleep }
}

fn texts(writes: [Write]) -> List<Text> {
  writes.map(write => {
    mask = write.mask.map(bits => "/{bits.hex(1)}") else ""
    "{write.bank}.{write.register.label}={write.value.hex(1)}{mask}"
  })
}

test "voltages come first, then levels and pulls, then functions, across all the banks" {
  sequences = plan(3, Wiring.of([
    wire(2, 31, :high, :low),
    wire(0, 1, :peripheral(15, :up), :input(:down)),
    wire(0, 2, :input(:up), :input(:up)),
  ]))

  expect texts(sequences.boot) == [
    "0.VOLT=ce4", "2.VOLT=ce4", "2.LEVEL=80000000", "0.PULL0=14", "0.FUNC0=1f0", "2.FUNC3=20000000",
  ]
  expect texts(sequences.sleep) == ["2.LEVEL=0/80000000", "0.PULL0=8/c", "0.FUNC0=10/f0"]
  expect texts(sequences.wake) == ["2.LEVEL=80000000/80000000", "0.PULL0=4/c", "0.FUNC0=f0/f0"]
}

test "boot loads the level that sleep will need, so a switch is one write" {
  sequences = plan(1, Wiring.of([wire(0, 0, :peripheral(3, :down), :high)]))
  expect texts(sequences.boot) == ["0.VOLT=ce4", "0.LEVEL=1", "0.PULL0=2", "0.FUNC0=3"]
  expect texts(sequences.sleep) == ["0.FUNC0=2/f"] and texts(sequences.wake) == ["0.FUNC0=3/f"]
}

test "an output's sleeping pull is only loaded once the pin is driven" {
  sequences = plan(1, Wiring.of([wire(0, 0, :low, :off(:up))]))
  expect texts(sequences.boot) == ["0.VOLT=ce4", "0.FUNC0=2"]
  expect texts(sequences.sleep) == ["0.PULL0=1/3", "0.FUNC0=0/f"]
  expect texts(sequences.wake) == ["0.LEVEL=0/1", "0.FUNC0=2/f"]
}

test "if no pin changes, a switch has no writes" (setting: Setting, number: PinNumber) {
  sequences = plan(1, Wiring.of([wire(0, number, setting, setting)]))
  expect sequences.sleep.is_empty() and sequences.wake.is_empty()
}

test "powering down ends sleep and begins wake, in the chip's order of banks" {
  wiring = Wiring.of([
    Wire { ..wire(3, 0, :high, :off(:floating)), millivolts: 1800 },
    wire(2, 0, :high, :low),
    wire(0, 1, :input(:up), :off(:floating)),
  ])

  sequences = plan(4, wiring, powers_down: true)
  expect sequences.boot == plan(4, wiring).boot
  expect texts(sequences.sleep) == [
    "2.LEVEL=0/1", "0.PULL0=0/c", "0.FUNC0=0/f0", "3.FUNC0=0/f", "0.VOLT=0/ffffffff",
    "3.VOLT=0/ffffffff",
  ]
  expect texts(sequences.wake) == [
    "0.VOLT=ce4/ffffffff", "3.VOLT=708/ffffffff", "2.LEVEL=1/1", "3.LEVEL=1/1", "0.PULL0=4/c",
    "0.FUNC0=10/f0", "3.FUNC0=2/f",
  ]
}

test "a bank whose signals are always off is switched off too" {
  sequences = plan(1, Wiring.of([wire(0, 0, :off(:floating), :off(:floating))]), powers_down: true)
  expect texts(sequences.sleep) == ["0.VOLT=0/ffffffff"]
  expect texts(sequences.wake) == ["0.VOLT=ce4/ffffffff"]
}
