// Runs the sequences on the simulated controller, and watches the pins after each write. It judges
// them by the wiring alone, and knows nothing of how they were planned.
import ./chip { Chip, Setting }
import ./controller { Controller, Fault }
import ./pins { Pin, max_bank_size }
import ./wiring { Wiring }
import ./writes { Sequences, Write }

pub data Change { pin: Pin, from: Setting, to: Setting }

// A write, and what it did to the pins.
pub data Step { write: Write, changes: List<Change> }

pub data Replay { boot: List<Step>, sleep: List<Step>, wake: List<Step> }

// It has a step for each write, in order.
pub spec fn Replay.follows(self, sequences: Sequences) -> Bool {
  @boot.map(step => step.write) == sequences.boot
    and @sleep.map(step => step.write) == sequences.sleep
    and @wake.map(step => step.write) == sequences.wake
}

pub type Problem =
  | fault(Fault)
  | twitched(Pin)  // a pin that should have stayed as it was
  | glitched(Pin)  // a pin that changes went by way of something else
  | wrong_setting(Pin)
  | wrong_voltage(bank: Size)
  | drifted  // the second sleep left other values in the registers than the first

// The pins that aren't listed are as a reset leaves them.
type Configuration = Map<Pin, Setting>

// With `powers_down`, sleep has to leave the idle banks without a supply.
pub fn run(
  target: Chip,
  wiring: Wiring,
  sequences: Sequences,
  powers_down: Bool = false,
) -> Replay {
  claim if succeeds { result.follows(sequences) }

  running = Map.of(wiring.wires, wire => (wire.pin, wire.run))
  sleeping = Map.of(wiring.wires, wire => (wire.pin, wire.sleep))

  var simulated = Controller.after_reset(target)
  boot = switch(edit simulated, sequences.boot, Configuration(), running)
  check_voltages(simulated, wiring)
  sleep = switch(edit simulated, sequences.sleep, running, sleeping)
  check_voltages(simulated, wiring, if powers_down { wiring.idle_banks() } else { Set() })
  asleep = simulated.images
  wake = switch(edit simulated, sequences.wake, sleeping, running)
  check_voltages(simulated, wiring)

  // If a second sleep ends just as the first did, every later switch repeats one that was watched.
  _ = switch(edit simulated, sequences.sleep, running, sleeping)
  if simulated.images != asleep { fail Problem.drifted }

  Replay { boot, sleep, wake }
}

fn switch(
  edit simulated: Controller,
  writes: [Write],
  from: Configuration,
  to: Configuration,
) -> List<Step> {
  claim if succeeds { result.map(step => step.write) == writes }

  var steps = List<Step>()
  for write in writes {
    changes = apply(edit simulated, write)
    for change in changes {
      check_change(change, setting_in(from, change.pin), setting_in(to, change.pin))
    }

    steps.push(Step { write, changes })
  }

  for pin, setting in to {
    if simulated.setting(pin) != setting { fail Problem.wrong_setting(pin) }
  }

  steps
}

fn setting_in(configuration: Configuration, pin: Pin) -> Setting {
  configuration.get(pin) else Setting.off(:floating)
}

fn apply(edit simulated: Controller, write: Write) -> List<Change> {
  bank_pins = List.filled_by(max_bank_size, number => Pin { bank: write.bank, number })
  before = bank_pins.map(pin => simulated.setting(pin))
  address = controller.address_of(write.bank, write.register)
  simulated.write(address, write.value, write.mask) catch fault { fail Problem.fault(fault) }

  bank_pins
    .map(pin => Change { pin, from: before[pin.number], to: simulated.setting(pin) })
    .filter(change => change.from != change.to)
}

// A pin goes straight to its goal, except that it may get its new pull first.
fn check_change(change: Change, start: Setting, goal: Setting) {
  if start == goal { fail Problem.twitched(change.pin) }
  if change.to != goal and not (change.from == start and change.to == with_pull_of(start, goal)) {
    fail Problem.glitched(change.pin)
  }
}

fn with_pull_of(setting: Setting, goal: Setting) -> Setting {
  pull = goal.pull() else return setting
  match setting {
    :off(_) => :off(pull)
    :input(_) => :input(pull)
    :peripheral(code, _) => :peripheral(code, pull)
    :low | :high => setting
  }
}

fn check_voltages(simulated: Controller, wiring: Wiring, unpowered: Set<Size> = Set()) {
  for wire in wiring.wires {
    bank = wire.pin.bank
    expected: u32 = if unpowered.has(bank) { 0 } else { wire.millivolts }
    if simulated.millivolts(bank) != expected { fail Problem.wrong_voltage(bank) }
  }
}
