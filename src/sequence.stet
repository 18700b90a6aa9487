// Turns a wiring into the values of the registers, and into the writes that get from one
// configuration to the next.
part proofs/sequence, proofs/glitches, proofs/masks, proofs/supplies

import ./chip { Setting }
import ./controller { Fields, Image, Register, fields_in, register_count }
import ./pins { Pin, PinNumber, Pull }
import ./wiring { Wire, Wiring, is_idle }

// A write with a mask changes only the bits under it. One without stores the whole register.
pub data Write { bank: Size, register: Register, value: u32, mask: u32? = none }

// `boot` starts from a reset, and ends in the running configuration, as `wake` does.
pub data Sequences { boot: List<Write>, sleep: List<Write>, wake: List<Write> }

// With `powers_down`, sleep ends by switching off the idle banks, and wake begins by undoing that.
pub fn plan(bank_count: Size, wiring: Wiring, powers_down: Bool = false) -> Sequences {
  claim is_in_order(result.boot) and is_in_sleep_order(result.sleep) and is_in_order(result.wake)

  // Boot leaves every wired pin as the board asked, in a bank at the wire's voltage. The pin passes
  // through nothing but its new pull.
  claim every wire in wiring.wires {
    shows(after_writes(controller.reset_image, wire.pin.bank, result.boot), wire, wire.run)
      and goes_straight(wire.pin, :off(:floating), wire.run, controller.reset_image, result.boot)
  }

  // A pin that doesn't change never twitches, whatever firmware has put in the registers.
  claim every wire in wiring.wires {
    if wire.run == wire.sleep {
      holds_still(wire.pin, result.sleep) and holds_still(wire.pin, result.wake)
    }
  }

  // Sleep and wake do as boot does for every other wired pin, whatever levels firmware has set, and
  // however often the board has switched before.
  claim every wire in wiring.wires {
    if wire.run != wire.sleep {
      always_switches_cleanly(wire, result, powers_down and is_idle(wiring.wires, wire.pin.bank))
    }
  }

  // Boot writes whole registers. Sleep and wake have masks, and their values are 0 outside them.
  claim every write in result.boot { write.mask is none }
  claim every write in result.sleep + result.wake {
    write.mask is some(mask) and mask != 0 and write.value & ~mask == 0
  }

  // Sleep and wake only write the supply of a bank that's to be switched off, and write all of it.
  claim every write in result.sleep + result.wake {
    if write.register == :volt {
      powers_down and is_idle(wiring.wires, write.bank) and write.mask == 0xffff_ffff
    }
  }

  // Such a bank is off after sleep, and has its voltage back before wake writes anything else to
  // it. Every other bank keeps its voltage.
  claim every wire in wiring.wires {
    if powers_down and is_idle(wiring.wires, wire.pin.bank) {
      ends_unpowered(wire.pin.bank, result.sleep) and powers_first(wire, result.wake)
    } else {
      keeps_voltage(wire.pin.bank, result.sleep) and keeps_voltage(wire.pin.bank, result.wake)
    }
  }

  // Whichever banks are called idle, a pin with a function or a pull in sleep keeps its supply.
  claim every wire in wiring.wires {
    wire.sleep == :off(:floating)
      or (keeps_voltage(wire.pin.bank, result.sleep) and keeps_voltage(wire.pin.bank, result.wake))
  }

  // A pin that nobody asked for stays as a reset left it, and a bank of such pins is never written.
  claim every bank in 0..bank_count {
    every number in 0..32 {
      is_wired(wiring.wires, bank, number) or is_left_alone(Pin { bank, number }, result)
    }
  }

  claim every write in result.boot + result.sleep + result.wake {
    any wire in wiring.wires { wire.pin.bank == write.bank }
  }

  // If firmware leaves the levels alone, a second sleep ends as the first did.
  claim every bank in 0..bank_count { sleep_repeats(bank, result) }

  booted = images_for(bank_count, wiring, :booted)
  asleep = images_for(bank_count, wiring, :asleep)
  woken = images_for(bank_count, wiring, :woken)
  sleep_masks = masks_for(bank_count, wiring, :booted, :asleep)
  wake_masks = masks_for(bank_count, wiring, :asleep, :woken)
  sequences = Sequences {
    boot: writes_to(booted, masks: none),
    sleep: writes_to(asleep, sleep_masks),
    wake: writes_to(woken, wake_masks),
  }

  spec wires = wiring.wires
  proof boot_is_clean(wires, booted, sequences.boot)
  proof steady_pins_hold_still(wires, :booted, :asleep, asleep, sleep_masks, sequences.sleep)
  proof steady_pins_hold_still(wires, :asleep, :woken, woken, wake_masks, sequences.wake)
  proof every_round_is_clean(wires, booted, asleep, woken, sleep_masks, wake_masks, sequences)
  proof second_sleep_repeats(wires, booted, asleep, woken, sleep_masks, wake_masks, sequences)
  if not powers_down { return sequences }

  power_on = supply_writes(wiring.idle_banks(), booted)
  power_off = power_on.map(write => Write { ..write, value: 0 })
  spec plain = sequences
  spec off = power_off
  spec on = power_on
  whole = Sequences {
    boot: sequences.boot,
    sleep: sequences.sleep + power_off,
    wake: power_on + sequences.wake,
  }

  spec plans = PowerDown { plain, off, on, whole }
  proof zeroes_switch_off(on, off)

  // The new writes switch just the idle banks, off and back to boot's voltage. The rest follows.
  prove plans.treats_all(wires, booted)
  proof idle_banks_are_switched(plans, wires, booted)
  proof pins_are_still_clean(plans, wires, booted)
  proof spare_pins_are_still_left_alone(plans, wires, booted)
  proof second_sleep_still_repeats(plans, wires, booted)
  whole
}

// Powering down adds writes to VOLT, after the whole of the usual sleep and before the usual wake.
pub proof fn powering_down_only_adds(bank_count: Size, wiring: Wiring) {
  claim if plan(bank_count, wiring, false) returns plain {
    if plan(bank_count, wiring, true) returns whole { only_adds_supplies(plain, whole) }
  }
}

pub spec fn only_adds_supplies(plain: Sequences, whole: Sequences) -> Bool {
  added = whole.sleep.size - plain.sleep.size
  added >= 0
    and whole.wake.size == added + plain.wake.size
    and whole.boot == plain.boot
    and whole.sleep[..plain.sleep.size] == plain.sleep
    and whole.wake[added..] == plain.wake
    and every write in whole.sleep[plain.sleep.size..] + whole.wake[..added] {
      write.register == :volt
    }
}

// Gives each of these banks the voltage in its image, in the chip's order.
fn supply_writes(banks: Set<Size>, images: [Image]) -> List<Write> {
  claim is_in_order(result)
  claim has_supplies_before(images.size, banks, images, result)

  var writes = List<Write>()
  for bank, image in images {
    if not banks.has(bank) { continue }
    value = image[Int(Register.volt)]
    writes.push(Write { bank, register: :volt, value, mask: u32.max_value() })
  }

  writes
}

// The pins do the same when booted and when woken, but an output that has woken still has its
// sleeping pull, disconnected. So the writes that lead to sleep from booted do so from woken too.
type Stage = booted | asleep | woken

fn images_for(bank_count: Size, wiring: Wiring, stage: Stage) -> List<Image> {
  claim result.size == bank_count
  claim has_wires_at(stage, wiring.wires, result)
  claim has_spare_pins_off(wiring.wires, result)
  claim has_spare_banks_reset(wiring.wires, result)

  var images = List.filled(bank_count, controller.reset_image)
  for wire in wiring.wires {
    edit image = images[wire.pin.bank]
    image = with_pin(image, wire.pin.number, fields_at(stage, wire))
    image[Int(Register.volt)] = wire.millivolts
  }

  images
}

fn fields_at(stage: Stage, wire: Wire) -> Fields {
  claim result.setting() == if stage == :asleep { wire.sleep } else { wire.run }
  claim result.level <= 1 and result.pull <= 3 and result.function <= 15

  match stage {
    // Boot can't load an output's sleeping pull, which would tug on the pin until it was driven.
    :booted => Fields {
      ..fields_for(wire.run, wire.sleep),
      pull: (wire.run.pull() else Pull.floating).code,
    }
    :asleep => fields_for(wire.sleep, wire.run)
    :woken => fields_for(wire.run, wire.sleep)
  }
}

// A field that the setting ignores gets what the pin's other setting needs. That saves writes in
// the switches. It also means that a pin which stops being an output keeps its level until then,
// and one that becomes an output keeps its pull, so neither passes through a third state.
fn fields_for(setting: Setting, other: Setting) -> Fields {
  pull = setting.pull() else other.pull() else Pull.floating
  is_high = setting is :high or (setting is not :low and other is :high)
  function: u32 = match setting {
    :off(_) => controller.off_code
    :input(_) => controller.input_code
    :low | :high => controller.output_code
    :peripheral(code, _) => u32(code)
  }

  Fields { level: if is_high { 1 } else { 0 }, pull: pull.code, function }
}

// Each register's mask, for a switch between two stages.
fn masks_for(bank_count: Size, wiring: Wiring, from: Stage, to: Stage) -> List<Image> {
  claim result.size == bank_count
  claim has_masks_for(from, to, wiring.wires, result)
  claim has_spare_pins_off(wiring.wires, result)
  claim has_spare_banks_reset(wiring.wires, result)
  claim every image in result { image[Int(Register.volt)] == 0 }

  var masks = List.filled(bank_count, controller.reset_image)
  for wire in wiring.wires {
    edit image = masks[wire.pin.bank]
    image = with_pin(image, wire.pin.number, mask_for(wire, from, to))
  }

  masks
}

// All the bits of each field that the switch sets. The rest may hold what firmware put there.
fn mask_for(wire: Wire, from: Stage, to: Stage) -> Fields {
  before = fields_at(from, wire)
  after = fields_at(to, wire)

  // If a running output doesn't drive in sleep, its level is still the one that firmware left.
  reloads_level = to == :woken and wire.run is :low | :high and wire.sleep is not :low | :high
  Fields {
    level: if reloads_level or before.level != after.level { 1 } else { 0 },
    pull: if before.pull != after.pull { 3 } else { 0 },
    function: if before.function != after.function { 15 } else { 0 },
  }
}

fn with_pin(image: Image, pin: PinNumber, fields: Fields) -> Image {
  require fields.level <= 1 and fields.pull <= 3 and fields.function <= 15
  claim fields_in(result, pin) == fields
  claim every other in 0..32 {
    other == pin or fields_in(result, other) == fields_in(image, other)
  }

  claim result[Int(Register.volt)] == image[Int(Register.volt)]

  level = Int(Register.level)
  pull = Int(Register.pull0) + pin / 16
  function = Int(Register.func0) + pin / 8

  var changed = image
  changed[level] = with_bits(image[level], 1, pin, fields.level)
  changed[pull] = with_bits(image[pull], 3, pin % 16 * 2, fields.pull)
  changed[function] = with_bits(image[function], 15, pin % 8 * 4, fields.function)
  changed
}

inline fn with_bits(word: u32, mask: u32, shift: Int, value: u32) -> u32 {
  (word & ~(mask << shift)) | (value << shift)
}

// Writes each register that needs it, once. Going by register and then by bank puts every voltage
// first, then every level and pull, and the functions last.
fn writes_to(images: [Image], masks: [Image]?) -> List<Write> {
  require masks is not some(all) or all.size == images.size
  claim is_in_order(result)
  claim has_writes_before(register_count, 0, images, masks, result)

  var writes = List<Write>()
  for at, register in Register.all {
    for bank in 0..images.size {
      invariant is_in_order(writes) and has_writes_before(at, bank, images, masks, writes)

      if write_for(images, masks, bank, register) is some(write) { writes.push(write) }
    }
  }

  writes
}

// Without masks the writes follow a reset, so a register that's to be 0 needs none.
fn write_for(images: [Image], masks: [Image]?, bank: Size, register: Register) -> Write? {
  value = images[bank][Int(register)]
  match masks {
    none => if value != 0 { Write { bank, register, value } } else { none }
    some(all) => {
      mask = all[bank][Int(register)]
      if mask != 0 { Write { bank, register, value: value & mask, mask } } else { none }
    }
  }
}

// Voltages come before levels, levels before pulls and pulls before functions, and no register is
// written twice.
pub spec fn is_in_order(writes: [Write]) -> Bool {
  every i in 0..writes.size {
    every j in 0..i { precedes(writes[j], writes[i]) }
  }
}

// The same, except that voltages come last.
pub spec fn is_in_sleep_order(writes: [Write]) -> Bool {
  every i in 0..writes.size {
    every j in 0..i {
      if (writes[j].register == :volt) == (writes[i].register == :volt) {
        precedes(writes[j], writes[i])
      } else {
        writes[i].register == :volt
      }
    }
  }
}

pub spec fn precedes(first: Write, second: Write) -> Bool {
  Int(first.register) < Int(second.register)
    or (first.register == second.register and first.bank < second.bank)
}

// One bank's registers after these writes.
pub spec fn after_writes(start: Image, bank: Int, writes: [Write]) -> Image {
  last = writes.last() else return start
  var image = after_writes(start, bank, writes[..writes.size - 1])
  at = Int(last.register)
  if last.bank == bank {
    image[at] = controller.written(image[at], last.value, last.mask)
  }

  image
}

// The wire's bank after firmware has stored `levels` in LEVEL. The wire's own level only changes if
// it's an output while running. Any other pin's may, which is more than firmware is allowed.
pub spec fn driven(start: Image, wire: Wire, levels: u32) -> Image {
  kept: u32 = if wire.run is :low | :high { 0 } else { wire.pin.bit() }
  var image = start
  image[Int(Register.level)] = (start[Int(Register.level)] & kept) | (levels & ~kept)
  image
}

// The wire's bank after boot and some rounds. In each, firmware stores that round's levels, and the
// board sleeps and wakes.
pub spec fn after_rounds(wire: Wire, sequences: Sequences, rounds: [u32]) -> Image {
  bank = wire.pin.bank
  levels = rounds.last() else return after_writes(controller.reset_image, bank, sequences.boot)
  running = driven(after_rounds(wire, sequences, rounds[..rounds.size - 1]), wire, levels)
  after_writes(after_writes(running, bank, sequences.sleep), bank, sequences.wake)
}

pub spec fn sleep_repeats(bank: Int, sequences: Sequences) -> Bool {
  booted = after_writes(controller.reset_image, bank, sequences.boot)
  asleep = after_writes(booted, bank, sequences.sleep)
  woken = after_writes(asleep, bank, sequences.wake)
  after_writes(woken, bank, sequences.sleep) == asleep
}

pub spec fn always_switches_cleanly(
  wire: Wire,
  sequences: Sequences,
  is_switched_off: Bool,
) -> Bool {
  every earlier: List<u32> {
    every levels: u32 {
      running = driven(after_rounds(wire, sequences, earlier), wire, levels)
      switches_cleanly(wire, running, sequences, is_switched_off)
    }
  }
}

// From these registers, a sleep and then a wake each take the pin straight to what the board asked.
pub spec fn switches_cleanly(
  wire: Wire,
  running: Image,
  sequences: Sequences,
  is_switched_off: Bool,
) -> Bool {
  asleep = after_writes(running, wire.pin.bank, sequences.sleep)
  woken = after_writes(asleep, wire.pin.bank, sequences.wake)
  fields_in(asleep, wire.pin.number).setting() == wire.sleep
    and asleep[Int(Register.volt)] == (if is_switched_off { 0 } else { wire.millivolts })
    and shows(woken, wire, wire.run)
    and goes_straight(wire.pin, wire.run, wire.sleep, running, sequences.sleep)
    and goes_straight(wire.pin, wire.sleep, wire.run, asleep, sequences.wake)
    and is_powered_in_use(wire, running, sequences.sleep)
    and is_powered_in_use(wire, asleep, sequences.wake)
}

// Wherever the writes are stopped, the pin has its voltage, or else it's off with no pull.
pub spec fn is_powered_in_use(wire: Wire, start: Image, writes: [Write]) -> Bool {
  every count in 0..=writes.size {
    image = after_writes(start, wire.pin.bank, writes[..count])
    image[Int(Register.volt)] == wire.millivolts
      or fields_in(image, wire.pin.number).setting() == Setting.off(:floating)
  }
}

pub spec fn shows(image: Image, wire: Wire, setting: Setting) -> Bool {
  fields_in(image, wire.pin.number).setting() == setting
    and image[Int(Register.volt)] == wire.millivolts
}

// Whatever the registers hold, and wherever the writes are stopped, the pin's bits are as they
// were.
pub spec fn holds_still(pin: Pin, writes: [Write]) -> Bool {
  every start: Image {
    every count in 0..=writes.size {
      image = after_writes(start, pin.bank, writes[..count])
      fields_in(image, pin.number) == fields_in(start, pin.number)
    }
  }
}

// The same, for a bank's voltage.
pub spec fn keeps_voltage(bank: Int, writes: [Write]) -> Bool {
  every start: Image {
    every count in 0..=writes.size {
      after_writes(start, bank, writes[..count])[Int(Register.volt)] == start[Int(Register.volt)]
    }
  }
}

pub spec fn ends_unpowered(bank: Int, writes: [Write]) -> Bool {
  every start: Image { after_writes(start, bank, writes)[Int(Register.volt)] == 0 }
}

// Whatever the registers hold, the wire's bank has its voltage before each write to any register
// but a VOLT, and at the end.
pub spec fn powers_first(wire: Wire, writes: [Write]) -> Bool {
  every start: Image {
    every count in 0..=writes.size {
      if count == writes.size or writes[count].register != :volt {
        after_writes(start, wire.pin.bank, writes[..count])[Int(Register.volt)] == wire.millivolts
      }
    }
  }
}

pub spec fn goes_straight(
  pin: Pin,
  start: Setting,
  goal: Setting,
  image: Image,
  writes: [Write],
) -> Bool {
  every done in 0..writes.size {
    before = fields_in(after_writes(image, pin.bank, writes[..done]), pin.number)
    after = fields_in(after_writes(image, pin.bank, writes[..done + 1]), pin.number)
    is_fair_move(before.setting(), after.setting(), start, goal)
  }
}

// A write leaves the pin as it was, takes it to its goal, or gives it its new pull and nothing
// else.
pub spec fn is_fair_move(before: Setting?, after: Setting?, start: Setting, goal: Setting) -> Bool {
  if after == before or after == goal { return true }
  pull = match goal {
    :off(wanted) | :input(wanted) | :peripheral(_, wanted) => wanted
    :low | :high => return false
  }

  before == start and match start {
    :off(_) => after == Setting.off(pull)
    :input(_) => after == Setting.input(pull)
    :peripheral(code, _) => after == Setting.peripheral(code, pull)
    :low | :high => false
  }
}

pub spec fn is_wired(wires: [Wire], bank: Int, number: Int) -> Bool {
  any wire in wires { wire.pin.bank == bank and wire.pin.number == number }
}

pub spec fn is_left_alone(pin: Pin, sequences: Sequences) -> Bool {
  stays_off(pin.bank, pin.number, controller.reset_image, sequences.boot)
    and holds_still(pin, sequences.sleep)
    and holds_still(pin, sequences.wake)
}

// Wherever the writes are stopped, all of the pin's bits are 0.
pub spec fn stays_off(bank: Int, number: PinNumber, start: Image, writes: [Write]) -> Bool {
  every count in 0..=writes.size { is_blank(after_writes(start, bank, writes[..count]), number) }
}

pub spec fn is_blank(image: Image, number: PinNumber) -> Bool {
  fields_in(image, number) == Fields { level: 0, pull: 0, function: 0 }
}
