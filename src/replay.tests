import ./pins { PinNumber }
import ./sequence
import ./wiring { Wire }

const chip_text = "bank PA 32 1.8V 3.3V\nroute a x=PA:3 y=PA:15"

const settings: List<Setting> = [
  :off(:floating),
  :off(:up),
  :off(:down),
  :input(:floating),
  :input(:up),
  :input(:down),
  :low,
  :high,
  :peripheral(3, :floating),
  :peripheral(3, :up),
  :peripheral(15, :down),
]

fn pa(number: PinNumber) -> Pin { Pin { bank: 0, number } }

fn wiring_of(pins: [(Int, Setting, Setting)]) -> Wiring {
  Wiring.of(pins.map(((number, run, sleep)) => {
    Wire { request: 0, signal: 0, pin: pa(number), millivolts: 3300, run, sleep }
  }))
}

// PA0 changes its pull and its function, while PA1 holds a power switch on.
fn replay_damaged(damage: fn(edit Sequences)) -> Replay {
  wiring = wiring_of([(0, :peripheral(3, :up), :input(:down)), (1, :high, :high)])
  var sequences = sequence.plan(1, wiring)
  damage(edit sequences)
  run(Chip.parse(chip_text), wiring, sequences)
}

test "it records what each write does to the pins" {
  expect replay_damaged((edit _) => {}).sleep.map(step => step.changes) == [
    [Change { pin: pa(0), from: :peripheral(3, :up), to: :peripheral(3, :down) }],
    [Change { pin: pa(0), from: :peripheral(3, :down), to: :input(:down) }],
  ]
}

test "it catches a twitch, even if the next write puts it right" {
  expect replay_damaged((edit sequences) => {
    sequences.sleep.push(Write { bank: 0, register: :level, value: 0 })
    sequences.sleep.push(Write { bank: 0, register: :level, value: 2 })
  }) fails :twitched(Pin { bank: 0, number: 1 })
}

test "it catches a write to a pin that nobody asked for" {
  expect replay_damaged((edit sequences) => {
    sequences.wake.push(Write { bank: 0, register: :func3, value: 1 })
  }) fails :twitched(Pin { bank: 0, number: 24 })
}

test "it catches a function that's set before its pull or its level" {
  expect replay_damaged((edit sequences) => sequences.sleep.reverse()) fails :glitched(Pin {
    bank: 0,
    number: 0,
  })

  expect replay_damaged((edit sequences) => {
    level = sequences.boot.remove(1)
    sequences.boot.push(level)
  }) fails :glitched(Pin { bank: 0, number: 1 })
}

test "it catches a sequence that ends in the wrong place" {
  expect replay_damaged((edit sequences) => sequences.sleep.truncate(1)) fails :wrong_setting(_)
  expect replay_damaged((edit sequences) => {
    sequences.boot[0].value = 1800
  }) fails :wrong_voltage(0)

  expect replay_damaged((edit sequences) => sequences.boot.reverse()) fails :fault(:unpowered_bank)
  expect replay_damaged((edit sequences) => {
    sequences.wake.push(Write { bank: 0, register: :level, value: 3 })
  }) fails :drifted
}

// One write for a new function or level, and one for a new pull.
fn fewest_writes(a: Setting, b: Setting) -> Int {
  if a.pull() is none or b.pull() is none { return Int(a != b) }
  Int(a.pull() != b.pull()) + Int(with_pull_of(a, b) != b)
}

fn reloads_level(running: Setting, sleeping: Setting) -> Bool {
  running.pull() is none and sleeping.pull() is not none
}

test "every pair of settings switches cleanly on every pin, with no write to spare" {
  target = Chip.parse(chip_text)
  for running in settings {
    for sleeping in settings {
      for number in 0..32 {
        // The other pins keep still, in a mix of settings.
        wiring = wiring_of(List.filled_by(32, n => {
          if n == number {
            (Int(n), running, sleeping)
          } else {
            (Int(n), settings[n % 11], settings[n % 11])
          }
        }))

        replayed = run(target, wiring, sequence.plan(1, wiring))
        needed = fewest_writes(running, sleeping)
        loads_pull = running.pull() is none and sleeping.pull() is some(:up | :down)
        expect replayed.sleep.size == needed + Int(loads_pull)
        expect replayed.wake.size == needed + Int(reloads_level(running, sleeping))
      }
    }
  }
}

type SettingNumber = Int where 0 <= it < 11

test "many pins can switch at once" (choices: [(SettingNumber, SettingNumber); 32]) {
  wiring =
    wiring_of(List.filled_by(32, n => (Int(n), settings[choices[n].0], settings[choices[n].1])))
  replayed = run(Chip.parse(chip_text), wiring, sequence.plan(1, wiring))

  // The only write of wake that no pin shows is one that reloads a level.
  has_reload = wiring.wires.any(wire => reloads_level(wire.run, wire.sleep))
  expect replayed.wake.all(
    step => not step.changes.is_empty() or (has_reload and step.write.register == :level)
  )

  // In sleep, it's one that loads the pull of a pin that's still an output.
  expect replayed.sleep.all(
    step => not step.changes.is_empty() or step.write.register is :pull0 | :pull1
  )
}

test "it catches a supply that's switched when it shouldn't be, or isn't when it should" {
  target = Chip.parse(chip_text)
  wiring = wiring_of([(0, :high, :off(:floating))])
  var sequences = sequence.plan(1, wiring, powers_down: true)
  expect run(target, wiring, sequences) fails :wrong_voltage(0)
  expect run(target, wiring, sequence.plan(1, wiring), powers_down: true) fails :wrong_voltage(0)

  sequences.wake.reverse()
  expect run(target, wiring, sequences, powers_down: true) fails :fault(:unpowered_bank)
  sequences.sleep.reverse()
  expect run(target, wiring, sequences, powers_down: true) fails :fault(:voltage_changed_under_load)
}

test "with any pair of settings, a bank is switched off just if the controller allows it" {
  target = Chip.parse(chip_text)
  for running in settings {
    for sleeping in settings {
      wiring = wiring_of([(0, :high, :off(:floating)), (31, running, sleeping)])
      plain = sequence.plan(1, wiring)
      var simulated = Controller.after_reset(target)
      for write in plain.boot + plain.sleep { _ = apply(edit simulated, write) }
      var is_allowed = true
      _ = simulated.write(controller.address_of(0, :volt), 0) catch _ { is_allowed = false }

      replayed = run(target, wiring, sequence.plan(1, wiring, powers_down: true), powers_down: true)
      expect replayed.sleep.size == plain.sleep.size + Int(is_allowed)
      expect replayed.wake.size == plain.wake.size + Int(is_allowed)
    }
  }
}

// A board that has booted, and whose firmware drives its outputs between the switches.
type Bench { simulated: Controller, wiring: read Wiring, sequences: Sequences }

fn Bench.booted(target: Chip, wiring: Wiring) -> Bench {
  sequences = sequence.plan(1, wiring)
  var simulated = Controller.after_reset(target)
  for write in sequences.boot { _ = apply(edit simulated, write) }
  Bench { simulated, wiring, sequences }
}

// Each pin that's an output while running takes its bit of `levels`.
fn Bench.drive(edit self, levels: u32) {
  var word = @simulated.images[0][Int(controller.Register.level)]
  for wire in @wiring.wires {
    if wire.run is :low | :high { word = (word & ~wire.pin.bit()) | (levels & wire.pin.bit()) }
  }

  @simulated.write(controller.address_of(0, :level), word)
}

fn Bench.sleep(edit self) -> List<Change> {
  @sequences.sleep.flat_map(write => apply(edit @simulated, write))
}

fn Bench.wake(edit self) -> List<Change> {
  @sequences.wake.flat_map(write => apply(edit @simulated, write))
}

test "a modem that firmware has powered stays on while its neighbor goes to sleep" {
  target = Chip.parse(chip_text)
  wiring = wiring_of([(0, :low, :low), (1, :high, :low)])
  var bench = Bench.booted(target, wiring)
  bench.drive(0b11)
  expect bench.sleep() == [Change { pin: pa(1), from: :high, to: :low }]
}

test "a heater that firmware has raised comes back low from sleep" {
  target = Chip.parse(chip_text)
  wiring = wiring_of([(0, :low, :off(:down))])
  var bench = Bench.booted(target, wiring)
  bench.drive(0b1)
  expect bench.sleep() == [Change { pin: pa(0), from: :high, to: :off(:down) }]
  expect bench.wake() == [Change { pin: pa(0), from: :off(:down), to: :low }]
}

// Each of the rounds has the levels that firmware sets before a sleep and a wake.
test "whatever levels firmware sets, a pin that's the same running and sleeping never twitches" (
  choices: [(SettingNumber, SettingNumber?); 32],
  rounds: List<u32>,
) {
  target = Chip.parse(chip_text)
  wiring = wiring_of(List.filled_by(32, n => {
    (running, sleeping) = choices[n]
    (Int(n), settings[running], settings[sleeping else running])
  }))

  var bench = Bench.booted(target, wiring)
  for levels in rounds {
    bench.drive(levels)
    for change in bench.sleep() + bench.wake() {
      wire = wiring.wires[change.pin.number]
      expect wire.run != wire.sleep
    }
  }
}

test "whatever levels firmware sets, each pin that changes goes straight to what was asked" (
  choices: [(SettingNumber, SettingNumber); 32],
  rounds: List<u32>,
) {
  target = Chip.parse(chip_text)
  wiring =
    wiring_of(List.filled_by(32, n => (Int(n), settings[choices[n].0], settings[choices[n].1])))
  var bench = Bench.booted(target, wiring)
  for levels in rounds {
    bench.drive(levels)
    driven = Map.of(wiring.wires, wire => (wire.pin, bench.simulated.setting(wire.pin)))
    var sleeping = copy driven, running = copy driven
    for wire in wiring.wires {
      if wire.run == wire.sleep { continue }
      sleeping[wire.pin] = wire.sleep
      running[wire.pin] = wire.run
    }

    // These fail if a pin twitches, glitches or ends in the wrong setting.
    _ = switch(edit bench.simulated, bench.sequences.sleep, driven, sleeping)
    _ = switch(edit bench.simulated, bench.sequences.wake, sleeping, running)
  }
}
