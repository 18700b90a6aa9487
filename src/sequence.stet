// Turns a wiring into the values of the registers, and into the writes that get from one
// configuration to the next.
part proofs/plan, proofs/sequence, proofs/glitches, proofs/masks, proofs/supplies

import ./chip { Setting }
import ./controller { Fields, Image, Register, Words, fields_in, register_count }
import ./pins { Pin, PinNumber, Pull }
import ./wiring { Wire, Wiring, is_idle }
import ./writes {
  Sequences, Write, after_rounds, after_writes, always_switches_cleanly, driven, ends_unpowered,
  goes_straight, holds_still, is_blank, is_fair_move, is_in_order, is_in_sleep_order, is_left_alone,
  is_powered_in_use, is_wired, keeps_voltage, only_adds_supplies, powers_first, shows,
  sleep_repeats, stays_off, switches_cleanly,
}

// With `powers_down`, sleep ends by switching off the idle banks, and wake begins by undoing that.
pub fn plan(bank_count: Size, wiring: Wiring, powers_down: Bool = false) -> Sequences {
  claim is_in_order(result.boot) and is_in_sleep_order(result.sleep) and is_in_order(result.wake)

  // Boot leaves every wired pin as the board asked, in a bank at the wire's voltage. The pin passes
  // through nothing but its new pull.
  claim result.boots_cleanly(wiring.wires)

  // A pin that doesn't change never twitches, whatever firmware has put in the registers.
  claim result.holds_steady_pins(wiring.wires)

  // Sleep and wake do as boot does for every other wired pin, whatever levels firmware has set, and
  // however often the board has switched before.
  claim result.switches_other_pins(wiring.wires, powers_down)

  // Boot writes whole registers. Sleep and wake have masks, and their values are 0 outside them.
  claim every write in result.boot { write.mask is none }
  claim result.masks_every_switch()

  // Sleep and wake only write the supply of a bank that's to be switched off, and write all of it.
  claim result.writes_only_idle_supplies(wiring.wires, powers_down)

  // Such a bank is off after sleep, and has its voltage back before wake writes anything else to
  // it. Every other bank keeps its voltage.
  claim result.switches_idle_banks(wiring.wires, powers_down)

  // Whichever banks are called idle, a pin with a function or a pull in sleep keeps its supply.
  claim result.keeps_needed_supplies(wiring.wires)

  // A pin that nobody asked for stays as a reset left it, and a bank of such pins is never written.
  claim result.leaves_spare_pins_alone(wiring.wires, bank_count)
  claim result.leaves_spare_banks_alone(wiring.wires)

  // If firmware leaves the levels alone, a second sleep ends as the first did.
  claim every bank in 0..bank_count { sleep_repeats(bank, result) }

  booted = images_for(bank_count, wiring, :booted)
  sleep = Switch.new(bank_count, wiring, :booted, :asleep)
  wake = Switch.new(bank_count, wiring, :asleep, :woken)
  power = PowerWrites.new(if powers_down { wiring.idle_banks() } else { Set() }, booted)
  sequences = Sequences {
    boot: writes_to(booted, masks: none),
    sleep: power.end_sleep(sleep.writes),
    wake: power.begin_wake(wake.writes),
  }

  proof plan_is_clean(wiring.wires, powers_down, booted, sleep, wake, power, sequences)
  sequences
}

// Powering down adds writes to VOLT, at the end of sleep and the start of wake, and nothing else.
pub proof fn powering_down_only_adds(bank_count: Size, wiring: Wiring) {
  claim if plan(bank_count, wiring, false) returns plain {
    if plan(bank_count, wiring, true) returns whole { only_adds_supplies(plain, whole) }
  }
}

// Takes the pins from one stage to another. The writes store each bank's image under its masks.
data Switch { images: List<Image>, masks: List<Masks>, writes: List<Write> }

fn Switch.new(bank_count: Size, wiring: Wiring, from: Stage, to: Stage) -> Switch {
  images = images_for(bank_count, wiring, to)
  masks = masks_for(bank_count, wiring, from, to)
  Switch { writes: writes_to(images, masks), images, masks }
}

// The writes that switch some banks off, and those that give them back boot's voltages.
data PowerWrites { off: List<Write>, on: List<Write> }

fn PowerWrites.new(banks: Set<Size>, booted: [Image]) -> PowerWrites {
  on = supply_writes(banks, booted)
  off = on.map(write => Write { ..write, value: 0 })
  proof zeroes_switch_off(on, off)
  PowerWrites { off, on }
}

fn PowerWrites.end_sleep(self, sleep: [Write]) -> List<Write> { sleep + @off }

fn PowerWrites.begin_wake(self, wake: [Write]) -> List<Write> { @on + wake }

// Gives each of these banks the voltage in its image, in the chip's order.
fn supply_writes(banks: Set<Size>, images: [Image]) -> List<Write> {
  claim is_in_order(result)
  claim has_supplies_before(images.size, banks, images, result)

  var writes = List<Write>()
  for bank, image in images {
    if not banks.has(bank) { continue }
    value = image[Int(Register.volt)]
    writes.push(Write { bank, register: :volt, value, mask: u32.max_value() })
  }

  writes
}

// The pins do the same when booted and when woken, but an output that has woken still has its
// sleeping pull, disconnected. So the writes that lead to sleep from booted do so from woken too.
type Stage = booted | asleep | woken

fn images_for(bank_count: Size, wiring: Wiring, stage: Stage) -> List<Image> {
  claim result.size == bank_count
  claim has_wires_at(stage, wiring.wires, result)
  claim has_spare_pins_off(wiring.wires, result)
  claim has_spare_banks_reset(wiring.wires, result)

  var images = List.filled(bank_count, controller.reset_image)
  for wire in wiring.wires {
    edit image = images[wire.pin.bank]
    image = with_pin(image, wire.pin.number, fields_at(stage, wire))
    image[Int(Register.volt)] = wire.millivolts
  }

  images
}

fn fields_at(stage: Stage, wire: Wire) -> Fields {
  claim result.setting() == if stage == :asleep { wire.sleep } else { wire.run }
  claim result.level <= 1 and result.pull <= 3 and result.function <= 15

  match stage {
    // Boot can't load an output's sleeping pull, which would tug on the pin until it was driven.
    :booted => Fields {
      ..fields_for(wire.run, wire.sleep),
      pull: (wire.run.pull() else Pull.floating).code,
    }
    :asleep => fields_for(wire.sleep, wire.run)
    :woken => fields_for(wire.run, wire.sleep)
  }
}

// A field that the setting ignores gets what the pin's other setting needs. That saves writes in
// the switches. It also means that a pin which stops being an output keeps its level until then,
// and one that becomes an output keeps its pull, so neither passes through a third state.
fn fields_for(setting: Setting, other: Setting) -> Fields {
  pull = setting.pull() else other.pull() else Pull.floating
  is_high = setting is :high or (setting is not :low and other is :high)
  function: u32 = match setting {
    :off(_) => controller.off_code
    :input(_) => controller.input_code
    :low | :high => controller.output_code
    :peripheral(code, _) => u32(code)
  }

  Fields { level: if is_high { 1 } else { 0 }, pull: pull.code, function }
}

// The bits of one bank's registers that a switch writes.
data Masks { words: Words = [0; register_count] }

// Each bank's masks, for a switch between two stages.
fn masks_for(bank_count: Size, wiring: Wiring, from: Stage, to: Stage) -> List<Masks> {
  claim result.size == bank_count
  claim has_masks_for(from, to, wiring.wires, result)
  claim leaves_out_spare_pins(wiring.wires, result)
  claim leaves_out_spare_banks(wiring.wires, result)
  claim every bank in result { bank.words[Int(Register.volt)] == 0 }

  var masks = List.filled(bank_count, Masks {})
  for wire in wiring.wires {
    edit words = masks[wire.pin.bank].words
    words = with_pin(words, wire.pin.number, mask_for(wire, from, to))
  }

  masks
}

// All the bits of each field that the switch sets. The rest may hold what firmware put there.
fn mask_for(wire: Wire, from: Stage, to: Stage) -> Fields {
  before = fields_at(from, wire)
  after = fields_at(to, wire)

  // If a running output doesn't drive in sleep, its level is still the one that firmware left.
  reloads_level = to == :woken and wire.run is :low | :high and wire.sleep is not :low | :high
  Fields {
    level: if reloads_level or before.level != after.level { 1 } else { 0 },
    pull: if before.pull != after.pull { 3 } else { 0 },
    function: if before.function != after.function { 15 } else { 0 },
  }
}

fn with_pin(words: Words, pin: PinNumber, fields: Fields) -> Words {
  require fields.level <= 1 and fields.pull <= 3 and fields.function <= 15
  claim fields_in(result, pin) == fields
  claim every other in 0..32 {
    other == pin or fields_in(result, other) == fields_in(words, other)
  }

  claim result[Int(Register.volt)] == words[Int(Register.volt)]

  level = Int(Register.level)
  pull = Int(Register.pull0) + pin / 16
  function = Int(Register.func0) + pin / 8

  var changed = words
  changed[level] = with_bits(words[level], 1, pin, fields.level)
  changed[pull] = with_bits(words[pull], 3, pin % 16 * 2, fields.pull)
  changed[function] = with_bits(words[function], 15, pin % 8 * 4, fields.function)
  changed
}

inline fn with_bits(word: u32, mask: u32, shift: Int, value: u32) -> u32 {
  (word & ~(mask << shift)) | (value << shift)
}

// Writes each register that needs it, once. Going by register and then by bank puts every voltage
// first, then every level and pull, and the functions last.
fn writes_to(images: [Image], masks: [Masks]?) -> List<Write> {
  require masks is not some(all) or all.size == images.size
  claim is_in_order(result)
  claim has_writes_before(register_count, 0, images, masks, result)

  var writes = List<Write>()
  for at, register in Register.all {
    for bank in 0..images.size {
      invariant is_in_order(writes) and has_writes_before(at, bank, images, masks, writes)

      if write_for(images, masks, bank, register) is some(write) { writes.push(write) }
    }
  }

  writes
}

// Without masks the writes follow a reset, so a register that's to be 0 needs none.
fn write_for(images: [Image], masks: [Masks]?, bank: Size, register: Register) -> Write? {
  value = images[bank][Int(register)]
  match masks {
    none => if value != 0 { Write { bank, register, value } } else { none }
    some(all) => {
      mask = all[bank].words[Int(register)]
      if mask != 0 { Write { bank, register, value: value & mask, mask } } else { none }
    }
  }
}
