// The writes that power down touch nothing but VOLT, and wake's undo sleep's at once. So every
// other write starts from the registers that it would have had without them.
part of sequence

spec fn with_supply(image: Image, millivolts: u32) -> Image {
  var changed = image
  changed[Int(Register.volt)] = millivolts
  changed
}

// Each write sets the whole of a VOLT, and any for this bank sets it to these millivolts.
spec fn sets_supply(bank: Int, millivolts: u32, writes: [Write]) -> Bool {
  every write in writes {
    write.register == :volt
      and write.mask == 0xffff_ffff
      and if write.bank == bank { write.value == millivolts }
  }
}

proof fn only_supply_changes(start: Image, bank: Int, millivolts: u32, writes: [Write]) {
  require sets_supply(bank, millivolts, writes)
  claim after_writes(start, bank, writes)
    == if writes_volt(writes, bank) { with_supply(start, millivolts) } else { start }

  if writes.size > 0 {
    only_supply_changes(start, bank, millivolts, writes[..writes.size - 1])
  }
}

proof fn unwritten_supply_stays(start: Image, bank: Int, writes: [Write]) {
  require not writes_volt(writes, bank)
  claim volt_in(after_writes(start, bank, writes)) == volt_in(start)

  if writes.size > 0 {
    unwritten_supply_stays(start, bank, writes[..writes.size - 1])
  }
}

proof fn voltage_is_kept(bank: Int, writes: [Write]) {
  require not writes_volt(writes, bank)
  claim keeps_voltage(bank, writes)
}

proof fn runs_in_turn(start: Image, bank: Int, first: [Write], second: [Write]) {
  claim after_writes(start, bank, first + second)
    == after_writes(after_writes(start, bank, first), bank, second)

  if second.size > 0 { runs_in_turn(start, bank, first, second[..second.size - 1]) }
}

// What the registers hold if a sleep is stopped after `count` writes.
proof fn sleep_stops(start: Image, bank: Int, sleep: [Write], power_off: [Write], count: Int) {
  require sets_supply(bank, 0, power_off), 0 <= count <= sleep.size + power_off.size

  spec image = after_writes(start, bank, (sleep + power_off)[..count])
  spec slept = after_writes(start, bank, sleep)
  claim if count <= sleep.size { image == after_writes(start, bank, sleep[..count]) }
  claim if count >= sleep.size {
    image == slept or (writes_volt(power_off, bank) and image == with_supply(slept, 0))
  }

  // Once the pins are asleep, only the supply changes.
  if count >= sleep.size {
    only_supply_changes(slept, bank, 0, power_off[..count - sleep.size])
  }
}

// The same, for a wake.
proof fn wake_stops(
  start: Image,
  bank: Int,
  millivolts: u32,
  power_on: [Write],
  wake: [Write],
  count: Int,
) {
  require sets_supply(bank, millivolts, power_on), 0 <= count <= power_on.size + wake.size

  spec image = after_writes(start, bank, (power_on + wake)[..count])
  spec powered = if writes_volt(power_on, bank) { with_supply(start, millivolts) } else { start }
  claim if count <= power_on.size { image == start or image == powered }
  claim if count >= power_on.size {
    image == after_writes(powered, bank, wake[..count - power_on.size])
  }

  if count >= power_on.size {
    prove (power_on + wake)[..count] == power_on + wake[..count - power_on.size]
  } else {
    only_supply_changes(start, bank, millivolts, power_on[..count])
  }
}

// A whole plan, its writes to the supplies, and the plain plan that's left without them.
spec data PowerDown {
  is_wanted: Bool,
  plain: Sequences,
  off: [Write],
  on: [Write],
  whole: Sequences,
}

// The bank is switched off and back to these millivolts, or else its supply is left alone.
spec fn PowerDown.treats(self, bank: Int, millivolts: u32, is_switched_off: Bool) -> Bool {
  @whole.boot == @plain.boot
    and @whole.sleep == @plain.sleep + @off
    and @whole.wake == @on + @plain.wake
    and not writes_volt(@plain.sleep, bank)
    and not writes_volt(@plain.wake, bank)
    and sets_supply(bank, 0, @off)
    and sets_supply(bank, millivolts, @on)
    and writes_volt(@off, bank) == is_switched_off
    and writes_volt(@on, bank) == is_switched_off
}

proof fn still_holds_still(plans: PowerDown, pin: Pin, millivolts: u32, is_switched_off: Bool) {
  require plans.treats(pin.bank, millivolts, is_switched_off)
  require holds_still(pin, plans.plain.sleep), holds_still(pin, plans.plain.wake)
  claim holds_still(pin, plans.whole.sleep) and holds_still(pin, plans.whole.wake)

  prove every start: Image {
    every count in 0..=plans.whole.wake.size {
      image = after_writes(start, pin.bank, plans.whole.wake[..count])
      fields_in(image, pin.number) == fields_in(start, pin.number)
    }
  } by {
    wake_stops(start, pin.bank, millivolts, plans.on, plans.plain.wake, count)
  }
}

proof fn supply_is_switched(plans: PowerDown, wire: Wire) {
  require plans.treats(wire.pin.bank, wire.millivolts, true)
  claim ends_unpowered(wire.pin.bank, plans.whole.sleep) and powers_first(wire, plans.whole.wake)

  spec bank = wire.pin.bank
  spec wake = plans.whole.wake
  prove every start: Image { volt_in(after_writes(start, bank, plans.whole.sleep)) == 0 } by {
    round_ends_the_same(plans, start, bank, wire.millivolts, true)
  }

  prove every start: Image {
    every count in 0..=wake.size {
      if count == wake.size or wake[count].register != :volt {
        volt_in(after_writes(start, bank, wake[..count])) == wire.millivolts
      }
    }
  } by {
    wake_stops(start, bank, wire.millivolts, plans.on, plans.plain.wake, count)
    voltage_is_kept(bank, plans.plain.wake)
  }
}

proof fn round_ends_the_same(
  plans: PowerDown,
  running: Image,
  bank: Int,
  millivolts: u32,
  is_switched_off: Bool,
) {
  require plans.treats(bank, millivolts, is_switched_off)

  spec slept = after_writes(running, bank, plans.plain.sleep)
  spec asleep = after_writes(running, bank, plans.whole.sleep)
  spec woken = after_writes(asleep, bank, plans.whole.wake)
  claim volt_in(slept) == volt_in(running)
  claim asleep == if is_switched_off { with_supply(slept, 0) } else { slept }
  claim if volt_in(running) == millivolts {
    woken == after_writes(slept, bank, plans.plain.wake) and volt_in(woken) == millivolts
  }

  unwritten_supply_stays(running, bank, plans.plain.sleep)
  only_supply_changes(slept, bank, 0, plans.off)

  // Wake first restores the supply, and the rest of it starts from there.
  runs_in_turn(asleep, bank, plans.on, plans.plain.wake)
}

proof fn rounds_end_the_same(plans: PowerDown, wire: Wire, is_switched_off: Bool, rounds: [u32]) {
  require plans.treats(wire.pin.bank, wire.millivolts, is_switched_off)
  require volt_in(after_writes(controller.reset_image, wire.pin.bank, plans.plain.boot))
    == wire.millivolts
  claim after_rounds(wire, plans.whole, rounds) == after_rounds(wire, plans.plain, rounds)
  claim volt_in(after_rounds(wire, plans.whole, rounds)) == wire.millivolts

  if rounds.last() is some(levels) {
    spec running = driven(after_rounds(wire, plans.plain, rounds[..rounds.size - 1]), wire, levels)
    rounds_end_the_same(plans, wire, is_switched_off, rounds[..rounds.size - 1])
    round_ends_the_same(plans, running, wire.pin.bank, wire.millivolts, is_switched_off)
  }
}

proof fn sleep_is_still_clean(wire: Wire, running: Image, sleep: [Write], power_off: [Write]) {
  spec bank = wire.pin.bank

  require sets_supply(bank, 0, power_off)
  require goes_straight(wire.pin, wire.run, wire.sleep, running, sleep)
  require is_powered_in_use(wire, running, sleep)
  require shows(after_writes(running, bank, sleep), wire, wire.sleep)
  require wire.sleep == :off(:floating) or not writes_volt(power_off, bank)

  claim goes_straight(wire.pin, wire.run, wire.sleep, running, sleep + power_off)
  claim is_powered_in_use(wire, running, sleep + power_off)

  spec writes = sleep + power_off
  prove every done in 0..writes.size {
    before = fields_in(after_writes(running, bank, writes[..done]), wire.pin.number)
    after = fields_in(after_writes(running, bank, writes[..done + 1]), wire.pin.number)
    is_fair_move(before.setting(), after.setting(), wire.run, wire.sleep)
  }

  prove every count in 0..=writes.size {
    image = after_writes(running, bank, writes[..count])
    volt_in(image) == wire.millivolts
      or fields_in(image, wire.pin.number).setting() == Setting.off(:floating)
  } by {
    sleep_stops(running, bank, sleep, power_off, count)
  }
}

proof fn wake_is_still_clean(
  wire: Wire,
  slept: Image,
  asleep: Image,
  power_on: [Write],
  wake: [Write],
) {
  spec bank = wire.pin.bank

  require sets_supply(bank, wire.millivolts, power_on)
  require goes_straight(wire.pin, wire.sleep, wire.run, slept, wake)
  require is_powered_in_use(wire, slept, wake)
  require shows(slept, wire, wire.sleep)
  require wire.sleep == :off(:floating) or not writes_volt(power_on, bank)
  require asleep == if writes_volt(power_on, bank) { with_supply(slept, 0) } else { slept }

  claim goes_straight(wire.pin, wire.sleep, wire.run, asleep, power_on + wake)
  claim is_powered_in_use(wire, asleep, power_on + wake)

  spec writes = power_on + wake
  prove every done in 0..writes.size {
    before = fields_in(after_writes(asleep, bank, writes[..done]), wire.pin.number)
    after = fields_in(after_writes(asleep, bank, writes[..done + 1]), wire.pin.number)
    is_fair_move(before.setting(), after.setting(), wire.sleep, wire.run)
  } by {
    wake_stops(asleep, bank, wire.millivolts, power_on, wake, done)
    wake_stops(asleep, bank, wire.millivolts, power_on, wake, done + 1)
  }

  prove every count in 0..=writes.size {
    image = after_writes(asleep, bank, writes[..count])
    volt_in(image) == wire.millivolts
      or fields_in(image, wire.pin.number).setting() == Setting.off(:floating)
  } by {
    wake_stops(asleep, bank, wire.millivolts, power_on, wake, count)
  }
}

proof fn round_is_still_clean(plans: PowerDown, wire: Wire, running: Image, is_switched_off: Bool) {
  require plans.treats(wire.pin.bank, wire.millivolts, is_switched_off)
  require wire.sleep == :off(:floating) or not is_switched_off
  require switches_cleanly(wire, running, plans.plain, false)
  claim switches_cleanly(wire, running, plans.whole, is_switched_off)

  spec slept = after_writes(running, wire.pin.bank, plans.plain.sleep)
  spec asleep = after_writes(running, wire.pin.bank, plans.whole.sleep)
  round_ends_the_same(plans, running, wire.pin.bank, wire.millivolts, is_switched_off)
  sleep_is_still_clean(wire, running, plans.plain.sleep, plans.off)
  wake_is_still_clean(wire, slept, asleep, plans.on, plans.plain.wake)
}

// These are just the writes that power the banks, up to this one.
spec fn has_supplies_before(end: Int, banks: Set<Size>, images: [Image], writes: [Write]) -> Bool {
  (every write in writes {
    write.bank < end
      and write.bank < images.size
      and banks.has(write.bank)
      and write.register == :volt
      and write.mask == 0xffff_ffff
      and write.value == volt_in(images[write.bank])
  }) and every bank in banks { bank >= end or writes_volt(writes, bank) }
}

proof fn wire_still_switches_cleanly(plans: PowerDown, wire: Wire, is_switched_off: Bool) {
  require plans.treats(wire.pin.bank, wire.millivolts, is_switched_off)
  require wire.sleep == :off(:floating) or not is_switched_off
  require shows(
    after_writes(controller.reset_image, wire.pin.bank, plans.plain.boot),
    wire,
    wire.run,
  )
  require always_switches_cleanly(wire, plans.plain, false)
  claim always_switches_cleanly(wire, plans.whole, is_switched_off)

  prove every earlier: List<u32> {
    every levels: u32 {
      running = driven(after_rounds(wire, plans.whole, earlier), wire, levels)
      switches_cleanly(wire, running, plans.whole, is_switched_off)
    }
  } by {
    spec before = after_rounds(wire, plans.plain, earlier)
    rounds_end_the_same(plans, wire, is_switched_off, earlier)
    round_is_still_clean(plans, wire, driven(before, wire, levels), is_switched_off)
  }
}

spec fn PowerDown.switches_off(self, wires: [Wire], bank: Int) -> Bool {
  @is_wanted and is_idle(wires, bank)
}

// Just those banks are switched off, and they get back the voltages that boot gave them.
spec fn PowerDown.treats_all(self, wires: [Wire], booted: [Image]) -> Bool {
  has_wires_at(:booted, wires, booted)
    and every bank, image in booted { @treats(bank, volt_in(image), @switches_off(wires, bank)) }
}

proof fn idle_banks_are_switched(plans: PowerDown, wires: [Wire], booted: [Image]) {
  require plans.treats_all(wires, booted)
  claim every wire in wires {
    if plans.switches_off(wires, wire.pin.bank) {
      ends_unpowered(wire.pin.bank, plans.whole.sleep) and powers_first(wire, plans.whole.wake)
    } else {
      keeps_voltage(wire.pin.bank, plans.whole.sleep)
        and keeps_voltage(wire.pin.bank, plans.whole.wake)
    }
  } by {
    if plans.switches_off(wires, wire.pin.bank) { supply_is_switched(plans, wire) }
  }
}

proof fn pins_are_still_clean(plans: PowerDown, wires: [Wire], booted: [Image]) {
  spec plain = plans.plain
  spec whole = plans.whole

  require plans.treats_all(wires, booted)
  require every wire in wires {
    shows(after_writes(controller.reset_image, wire.pin.bank, plain.boot), wire, wire.run)
      and if wire.run == wire.sleep {
        holds_still(wire.pin, plain.sleep) and holds_still(wire.pin, plain.wake)
      } else {
        always_switches_cleanly(wire, plain, false)
      }
  }

  claim every wire in wires {
    if wire.run == wire.sleep {
      holds_still(wire.pin, whole.sleep) and holds_still(wire.pin, whole.wake)
    } else {
      always_switches_cleanly(wire, whole, plans.switches_off(wires, wire.pin.bank))
    }
  } by {
    if wire.run == wire.sleep {
      still_holds_still(plans, wire.pin, wire.millivolts, plans.switches_off(wires, wire.pin.bank))
    } else {
      wire_still_switches_cleanly(plans, wire, plans.switches_off(wires, wire.pin.bank))
    }
  }
}

proof fn spare_pins_are_still_left_alone(plans: PowerDown, wires: [Wire], booted: [Image]) {
  require plans.treats_all(wires, booted)
  claim every bank in 0..booted.size {
    every number in 0..32 {
      if is_left_alone(Pin { bank, number }, plans.plain) {
        is_left_alone(Pin { bank, number }, plans.whole)
      }
    }
  } by {
    still_holds_still(
      plans,
      Pin { bank, number },
      volt_in(booted[bank]),
      plans.switches_off(wires, bank),
    )
  }
}

proof fn second_sleep_still_repeats(plans: PowerDown, wires: [Wire], booted: [Image]) {
  require plans.treats_all(wires, booted), is_boot(wires, booted, plans.plain.boot)
  claim every bank in 0..booted.size {
    if sleep_repeats(bank, plans.plain) { sleep_repeats(bank, plans.whole) }
  } by {
    spec image = booted[bank]
    spec woken = after_writes(after_writes(image, bank, plans.whole.sleep), bank, plans.whole.wake)
    arrives(controller.reset_image, image, bank, plans.plain.boot)
    round_ends_the_same(plans, image, bank, volt_in(image), plans.switches_off(wires, bank))
    round_ends_the_same(plans, woken, bank, volt_in(image), plans.switches_off(wires, bank))
  }
}

proof fn zeroes_switch_off(on: [Write], off: [Write]) {
  require off == on.map(write => Write { ..write, value: 0 })
  claim every bank: Int { writes_volt(off, bank) == writes_volt(on, bank) }
}
