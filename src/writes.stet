// Register writes, and what it means for them to switch pins cleanly. The claims in sequence.stet
// use these definitions, which know nothing of how the writes are planned.
import ./chip { Setting }
import ./controller { Fields, Image, Register, fields_in }
import ./pins { Pin, PinNumber }
import ./wiring { Wire, is_idle }

// A write with a mask changes only the bits under it. One without stores the whole register.
pub data Write { bank: Size, register: Register, value: u32, mask: u32? = none }

// `boot` starts from a reset, and ends in the running configuration, as `wake` does.
pub data Sequences { boot: List<Write>, sleep: List<Write>, wake: List<Write> }

// What a whole plan promises. `sequence.plan` says each of these in words.

pub spec fn Sequences.boots_cleanly(self, wires: [Wire]) -> Bool {
  every wire in wires {
    shows(after_writes(controller.reset_image, wire.pin.bank, @boot), wire, wire.run)
      and goes_straight(wire.pin, :off(:floating), wire.run, controller.reset_image, @boot)
  }
}

pub spec fn Sequences.holds_steady_pins(self, wires: [Wire]) -> Bool {
  every wire in wires {
    if wire.run == wire.sleep {
      holds_still(wire.pin, @sleep) and holds_still(wire.pin, @wake)
    }
  }
}

pub spec fn Sequences.switches_other_pins(self, wires: [Wire], powers_down: Bool) -> Bool {
  every wire in wires {
    if wire.run != wire.sleep {
      always_switches_cleanly(wire, self, powers_down and is_idle(wires, wire.pin.bank))
    }
  }
}

pub spec fn Sequences.masks_every_switch(self) -> Bool {
  every write in @sleep + @wake {
    write.mask is some(mask) and mask != 0 and write.value & ~mask == 0
  }
}

pub spec fn Sequences.writes_only_idle_supplies(self, wires: [Wire], powers_down: Bool) -> Bool {
  every write in @sleep + @wake {
    if write.register == :volt {
      powers_down and is_idle(wires, write.bank) and write.mask == 0xffff_ffff
    }
  }
}

pub spec fn Sequences.switches_idle_banks(self, wires: [Wire], powers_down: Bool) -> Bool {
  every wire in wires {
    if powers_down and is_idle(wires, wire.pin.bank) {
      ends_unpowered(wire.pin.bank, @sleep) and powers_first(wire, @wake)
    } else {
      keeps_voltage(wire.pin.bank, @sleep) and keeps_voltage(wire.pin.bank, @wake)
    }
  }
}

pub spec fn Sequences.keeps_needed_supplies(self, wires: [Wire]) -> Bool {
  every wire in wires {
    wire.sleep == :off(:floating)
      or (keeps_voltage(wire.pin.bank, @sleep) and keeps_voltage(wire.pin.bank, @wake))
  }
}

pub spec fn Sequences.leaves_spare_pins_alone(self, wires: [Wire], bank_count: Int) -> Bool {
  every bank in 0..bank_count {
    every number in 0..32 {
      is_wired(wires, bank, number) or is_left_alone(Pin { bank, number }, self)
    }
  }
}

pub spec fn Sequences.leaves_spare_banks_alone(self, wires: [Wire]) -> Bool {
  every write in @boot + @sleep + @wake {
    any wire in wires { wire.pin.bank == write.bank }
  }
}

// Voltages come before levels, levels before pulls and pulls before functions, and no register is
// written twice.
pub spec fn is_in_order(writes: [Write]) -> Bool {
  every i in 0..writes.size {
    every j in 0..i { precedes(writes[j], writes[i]) }
  }
}

// The same, except that voltages come last.
pub spec fn is_in_sleep_order(writes: [Write]) -> Bool {
  every i in 0..writes.size {
    every j in 0..i {
      if (writes[j].register == :volt) == (writes[i].register == :volt) {
        precedes(writes[j], writes[i])
      } else {
        writes[i].register == :volt
      }
    }
  }
}

pub spec fn precedes(first: Write, second: Write) -> Bool {
  Int(first.register) < Int(second.register)
    or (first.register == second.register and first.bank < second.bank)
}

// One bank's registers after these writes.
pub spec fn after_writes(start: Image, bank: Int, writes: [Write]) -> Image {
  last = writes.last() else return start
  var image = after_writes(start, bank, writes[..writes.size - 1])
  at = Int(last.register)
  if last.bank == bank {
    image[at] = controller.written(image[at], last.value, last.mask)
  }

  image
}

// The wire's bank after firmware has stored `levels` in LEVEL. The wire's own level only changes if
// it's an output while running. Any other pin's may, which is more than firmware is allowed.
pub spec fn driven(start: Image, wire: Wire, levels: u32) -> Image {
  kept: u32 = if wire.run is :low | :high { 0 } else { wire.pin.bit() }
  var image = start
  image[Int(Register.level)] = (start[Int(Register.level)] & kept) | (levels & ~kept)
  image
}

// The wire's bank after boot and some rounds. In each, firmware stores that round's levels, and the
// board sleeps and wakes.
pub spec fn after_rounds(wire: Wire, sequences: Sequences, rounds: [u32]) -> Image {
  bank = wire.pin.bank
  levels = rounds.last() else return after_writes(controller.reset_image, bank, sequences.boot)
  running = driven(after_rounds(wire, sequences, rounds[..rounds.size - 1]), wire, levels)
  after_writes(after_writes(running, bank, sequences.sleep), bank, sequences.wake)
}

pub spec fn sleep_repeats(bank: Int, sequences: Sequences) -> Bool {
  booted = after_writes(controller.reset_image, bank, sequences.boot)
  asleep = after_writes(booted, bank, sequences.sleep)
  woken = after_writes(asleep, bank, sequences.wake)
  after_writes(woken, bank, sequences.sleep) == asleep
}

pub spec fn always_switches_cleanly(
  wire: Wire,
  sequences: Sequences,
  is_switched_off: Bool,
) -> Bool {
  every earlier: List<u32> {
    every levels: u32 {
      running = driven(after_rounds(wire, sequences, earlier), wire, levels)
      switches_cleanly(wire, running, sequences, is_switched_off)
    }
  }
}

// From these registers, a sleep and then a wake each take the pin straight to what the board asked.
pub spec fn switches_cleanly(
  wire: Wire,
  running: Image,
  sequences: Sequences,
  is_switched_off: Bool,
) -> Bool {
  asleep = after_writes(running, wire.pin.bank, sequences.sleep)
  woken = after_writes(asleep, wire.pin.bank, sequences.wake)
  fields_in(asleep, wire.pin.number).setting() == wire.sleep
    and asleep[Int(Register.volt)] == (if is_switched_off { 0 } else { wire.millivolts })
    and shows(woken, wire, wire.run)
    and goes_straight(wire.pin, wire.run, wire.sleep, running, sequences.sleep)
    and goes_straight(wire.pin, wire.sleep, wire.run, asleep, sequences.wake)
    and is_powered_in_use(wire, running, sequences.sleep)
    and is_powered_in_use(wire, asleep, sequences.wake)
}

// Wherever the writes are stopped, the pin has its voltage, or else it's off with no pull.
pub spec fn is_powered_in_use(wire: Wire, start: Image, writes: [Write]) -> Bool {
  every count in 0..=writes.size {
    image = after_writes(start, wire.pin.bank, writes[..count])
    image[Int(Register.volt)] == wire.millivolts
      or fields_in(image, wire.pin.number).setting() == Setting.off(:floating)
  }
}

pub spec fn shows(image: Image, wire: Wire, setting: Setting) -> Bool {
  fields_in(image, wire.pin.number).setting() == setting
    and image[Int(Register.volt)] == wire.millivolts
}

// Whatever the registers hold, and wherever the writes are stopped, the pin's bits are as they
// were.
pub spec fn holds_still(pin: Pin, writes: [Write]) -> Bool {
  every start: Image {
    every count in 0..=writes.size {
      image = after_writes(start, pin.bank, writes[..count])
      fields_in(image, pin.number) == fields_in(start, pin.number)
    }
  }
}

// The same, for a bank's voltage.
pub spec fn keeps_voltage(bank: Int, writes: [Write]) -> Bool {
  every start: Image {
    every count in 0..=writes.size {
      after_writes(start, bank, writes[..count])[Int(Register.volt)] == start[Int(Register.volt)]
    }
  }
}

pub spec fn ends_unpowered(bank: Int, writes: [Write]) -> Bool {
  every start: Image { after_writes(start, bank, writes)[Int(Register.volt)] == 0 }
}

// Whatever the registers hold, the wire's bank has its voltage before each write to any register
// but a VOLT, and at the end.
pub spec fn powers_first(wire: Wire, writes: [Write]) -> Bool {
  every start: Image {
    every count in 0..=writes.size {
      if count == writes.size or writes[count].register != :volt {
        after_writes(start, wire.pin.bank, writes[..count])[Int(Register.volt)] == wire.millivolts
      }
    }
  }
}

pub spec fn goes_straight(
  pin: Pin,
  start: Setting,
  goal: Setting,
  image: Image,
  writes: [Write],
) -> Bool {
  every done in 0..writes.size {
    before = fields_in(after_writes(image, pin.bank, writes[..done]), pin.number)
    after = fields_in(after_writes(image, pin.bank, writes[..done + 1]), pin.number)
    is_fair_move(before.setting(), after.setting(), start, goal)
  }
}

// A write leaves the pin as it was, takes it to its goal, or gives it its new pull and nothing
// else.
pub spec fn is_fair_move(before: Setting?, after: Setting?, start: Setting, goal: Setting) -> Bool {
  if after == before or after == goal { return true }
  pull = match goal {
    :off(wanted) | :input(wanted) | :peripheral(_, wanted) => wanted
    :low | :high => return false
  }

  before == start and match start {
    :off(_) => after == Setting.off(pull)
    :input(_) => after == Setting.input(pull)
    :peripheral(code, _) => after == Setting.peripheral(code, pull)
    :low | :high => false
  }
}

pub spec fn is_wired(wires: [Wire], bank: Int, number: Int) -> Bool {
  any wire in wires { wire.pin.bank == bank and wire.pin.number == number }
}

pub spec fn is_left_alone(pin: Pin, sequences: Sequences) -> Bool {
  stays_off(pin.bank, pin.number, controller.reset_image, sequences.boot)
    and holds_still(pin, sequences.sleep)
    and holds_still(pin, sequences.wake)
}

// Wherever the writes are stopped, all of the pin's bits are 0.
pub spec fn stays_off(bank: Int, number: PinNumber, start: Image, writes: [Write]) -> Bool {
  every count in 0..=writes.size { is_blank(after_writes(start, bank, writes[..count]), number) }
}

pub spec fn is_blank(image: Image, number: PinNumber) -> Bool {
  fields_in(image, number) == Fields { level: 0, pull: 0, function: 0 }
}

pub spec fn only_adds_supplies(plain: Sequences, whole: Sequences) -> Bool {
  added = whole.sleep.size - plain.sleep.size
  added >= 0
    and whole.wake.size == added + plain.wake.size
    and whole.boot == plain.boot
    and whole.sleep[..plain.sleep.size] == plain.sleep
    and whole.wake[added..] == plain.wake
    and every write in whole.sleep[plain.sleep.size..] + whole.wake[..added] {
      write.register == :volt
    }
}
