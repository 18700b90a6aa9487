// From any registers, a switch merges in the fields under its masks. So each pin can be followed by
// itself, through any number of sleeps and wakes.
part of sequence

spec fn merged(start: Image, to: Image, masks: Masks) -> Image {
  claim every at in 0..register_count {
    result[at] == controller.written(start[at], to[at], masks.words[at])
  }

  var image = start
  for at in 0..register_count {
    image[at] = controller.written(start[at], to[at], masks.words[at])
  }

  image
}

spec fn merged_fields(start: Fields, to: Fields, mask: Fields) -> Fields {
  Fields {
    level: controller.written(start.level, to.level, mask.level),
    pull: controller.written(start.pull, to.pull, mask.pull),
    function: controller.written(start.function, to.function, mask.function),
  }
}

proof fn merges_each_pin(start: Image, to: Image, masks: Masks, pin: PinNumber) {
  claim fields_in(merged(start, to, masks), pin)
    == merged_fields(fields_in(start, pin), fields_in(to, pin), fields_in(masks.words, pin))

  spec pull = Int(Register.pull0) + pin / 16
  spec function = Int(Register.func0) + pin / 8
  merges_a_field(start[pull], to[pull], masks.words[pull], pin % 16 * 2, 3)
  merges_a_field(start[function], to[function], masks.words[function], pin % 8 * 4, 15)
}

proof fn merges_a_field(start: u32, to: u32, mask: u32, shift: Int, bits: u32) {
  require 0 <= shift < 32
  claim (controller.written(start, to, mask) >> shift) & bits == controller.written(
    (start >> shift) & bits,
    (to >> shift) & bits,
    (mask >> shift) & bits,
  ) by bits
}

// The bank's writes are one for each register that has a mask, which VOLT doesn't.
spec fn sets_under(to: Image, masks: Masks, bank: Int, writes: [Write]) -> Bool {
  is_in_order(writes)
    and masks.words[Int(Register.volt)] == 0
    and not writes_volt(writes, bank)
    and (every at in 0..register_count { masks.words[at] == 0 or is_written(writes, bank, at) })
    and every write in writes {
      at = Int(write.register)
      if write.bank == bank {
        write.mask == masks.words[at] and write.value == to[at] & masks.words[at]
      }
    }
}

proof fn merges(start: Image, to: Image, masks: Masks, bank: Int, writes: [Write]) {
  require sets_under(to, masks, bank, writes)
  claim connects(start, merged(start, to, masks), bank, writes)
  claim after_writes(start, bank, writes) == merged(start, to, masks)
  claim volt_in(merged(start, to, masks)) == volt_in(start)

  arrives(start, merged(start, to, masks), bank, writes)
}

spec fn has_masks_for(from: Stage, to: Stage, wires: [Wire], masks: [Masks]) -> Bool {
  every wire in wires {
    wire.pin.bank < masks.size
      and fields_in(masks[wire.pin.bank].words, wire.pin.number) == mask_for(wire, from, to)
  }
}

spec fn Masks.leaves_out(self, number: PinNumber) -> Bool {
  fields_in(@words, number) == Fields { level: 0, pull: 0, function: 0 }
}

spec fn leaves_out_spare_pins(wires: [Wire], masks: [Masks]) -> Bool {
  every bank in 0..masks.size {
    every number in 0..32 {
      is_wired(wires, bank, number) or masks[bank].leaves_out(number)
    }
  }
}

spec fn leaves_out_spare_banks(wires: [Wire], masks: [Masks]) -> Bool {
  every bank in 0..masks.size {
    masks[bank] == Masks {} or any wire in wires { wire.pin.bank == bank }
  }
}

spec fn is_switch(wires: [Wire], from: Stage, to: Stage, switch: Switch) -> Bool {
  switch.images.size == switch.masks.size
    and has_wires_at(to, wires, switch.images)
    and has_masks_for(from, to, wires, switch.masks)
    and leaves_out_spare_pins(wires, switch.masks)
    and every bank, image in switch.images {
      sets_under(image, switch.masks[bank], bank, switch.writes)
    }
}

proof fn unmasked_pin_holds_still(pin: Pin, to: Image, masks: Masks, writes: [Write]) {
  require sets_under(to, masks, pin.bank, writes), masks.leaves_out(pin.number)
  claim holds_still(pin, writes)

  prove every start: Image {
    every count in 0..=writes.size {
      image = after_writes(start, pin.bank, writes[..count])
      fields_in(image, pin.number) == fields_in(start, pin.number)
        and image[Int(Register.volt)] == start[Int(Register.volt)]
    }
  } by {
    merges(start, to, masks, pin.bank, writes)
    merges_each_pin(start, to, masks, pin.number)
    stays(pin, start, merged(start, to, masks), writes)
  }
}

proof fn steady_pins_hold_still(wires: [Wire], from: Stage, to: Stage, switch: Switch) {
  require is_switch(wires, from, to, switch)
  claim every wire in wires {
    if wire.run == wire.sleep { holds_still(wire.pin, switch.writes) }
  } by {
    unmasked_pin_holds_still(
      wire.pin,
      switch.images[wire.pin.bank],
      switch.masks[wire.pin.bank],
      switch.writes,
    )
  }

  claim every bank in 0..switch.images.size {
    every number in 0..32 {
      if not is_wired(wires, bank, number) { holds_still(Pin { bank, number }, switch.writes) }
    }
  } by {
    unmasked_pin_holds_still(
      Pin { bank, number },
      switch.images[bank],
      switch.masks[bank],
      switch.writes,
    )
  }
}

// The pin is as boot or wake left it, apart from a level that firmware may have changed.
spec fn is_running(wire: Wire, fields: Fields) -> Bool {
  booted = fields_at(:booted, wire)
  fields.function == booted.function
    and (fields.pull == booted.pull or fields.pull == fields_at(:woken, wire).pull)
    and if wire.run is :low | :high { fields.level <= 1 } else { fields.level == booted.level }
}

spec fn after_switch(wire: Wire, from: Stage, to: Stage, start: Fields) -> Fields {
  merged_fields(start, fields_at(to, wire), mask_for(wire, from, to))
}

proof fn round_of_fields_is_clean(wire: Wire, running: Fields, asleep: Fields, woken: Fields) {
  require wire.run != wire.sleep, is_running(wire, running)
  require asleep == after_switch(wire, :booted, :asleep, running)
  require woken == after_switch(wire, :asleep, :woken, asleep)
  claim asleep.setting() == wire.sleep
  claim woken == fields_at(:woken, wire)
  claim is_clean(running, asleep, wire.run, wire.sleep)
  claim is_clean(asleep, woken, wire.sleep, wire.run)
}

// From any registers, the writes do this to the wire's pin.
spec fn moves(wire: Wire, from: Stage, to: Stage, writes: [Write]) -> Bool {
  every start: Image {
    end = after_writes(start, wire.pin.bank, writes)
    connects(start, end, wire.pin.bank, writes)
      and volt_in(end) == volt_in(start)
      and fields_in(end, wire.pin.number)
        == after_switch(wire, from, to, fields_in(start, wire.pin.number))
  }
}

proof fn switch_moves(
  wire: Wire,
  from: Stage,
  to: Stage,
  image: Image,
  masks: Masks,
  writes: [Write],
) {
  require sets_under(image, masks, wire.pin.bank, writes)
  require fields_in(image, wire.pin.number) == fields_at(to, wire)
  require fields_in(masks.words, wire.pin.number) == mask_for(wire, from, to)
  claim moves(wire, from, to, writes)

  prove every start: Image {
    end = after_writes(start, wire.pin.bank, writes)
    connects(start, end, wire.pin.bank, writes)
      and volt_in(end) == volt_in(start)
      and fields_in(end, wire.pin.number)
        == after_switch(wire, from, to, fields_in(start, wire.pin.number))
  } by {
    merges(start, image, masks, wire.pin.bank, writes)
    merges_each_pin(start, image, masks, wire.pin.number)
  }
}

spec fn is_ready(wire: Wire, image: Image) -> Bool {
  is_running(wire, fields_in(image, wire.pin.number)) and volt_in(image) == wire.millivolts
}

proof fn firmware_keeps_it_ready(wire: Wire, image: Image, levels: u32) {
  require is_ready(wire, image)
  claim is_ready(wire, driven(image, wire, levels))
}

spec fn cycles(wire: Wire, sequences: Sequences) -> Bool {
  wire.run != wire.sleep
    and not writes_volt(sequences.sleep, wire.pin.bank)
    and not writes_volt(sequences.wake, wire.pin.bank)
    and moves(wire, :booted, :asleep, sequences.sleep)
    and moves(wire, :asleep, :woken, sequences.wake)
}

proof fn round_is_clean(wire: Wire, running: Image, sequences: Sequences) {
  require cycles(wire, sequences), is_ready(wire, running)

  spec asleep = after_writes(running, wire.pin.bank, sequences.sleep)
  spec woken = after_writes(asleep, wire.pin.bank, sequences.wake)
  claim switches_cleanly(wire, running, sequences, false)
  claim is_ready(wire, woken)

  spec n = wire.pin.number
  round_of_fields_is_clean(wire, fields_in(running, n), fields_in(asleep, n), fields_in(woken, n))
  pin_goes_straight(wire.pin, wire.run, wire.sleep, running, asleep, sequences.sleep)
  pin_goes_straight(wire.pin, wire.sleep, wire.run, asleep, woken, sequences.wake)
  voltage_is_kept(wire.pin.bank, sequences.sleep)
  voltage_is_kept(wire.pin.bank, sequences.wake)
}

proof fn is_ready_after(wire: Wire, sequences: Sequences, rounds: [u32]) {
  require cycles(wire, sequences)
  require is_ready(wire, after_writes(controller.reset_image, wire.pin.bank, sequences.boot))
  claim is_ready(wire, after_rounds(wire, sequences, rounds))

  if rounds.last() is some(levels) {
    spec before = after_rounds(wire, sequences, rounds[..rounds.size - 1])
    is_ready_after(wire, sequences, rounds[..rounds.size - 1])
    firmware_keeps_it_ready(wire, before, levels)
    round_is_clean(wire, driven(before, wire, levels), sequences)
  }
}

proof fn wire_always_switches_cleanly(wire: Wire, sequences: Sequences) {
  require cycles(wire, sequences)
  require is_ready(wire, after_writes(controller.reset_image, wire.pin.bank, sequences.boot))
  claim always_switches_cleanly(wire, sequences, false)

  prove every earlier: List<u32> {
    every levels: u32 {
      switches_cleanly(
        wire,
        driven(after_rounds(wire, sequences, earlier), wire, levels),
        sequences,
        false,
      )
    }
  } by {
    spec before = after_rounds(wire, sequences, earlier)
    is_ready_after(wire, sequences, earlier)
    firmware_keeps_it_ready(wire, before, levels)
    round_is_clean(wire, driven(before, wire, levels), sequences)
  }
}

proof fn every_round_is_clean(
  wires: [Wire],
  booted: [Image],
  sleep: Switch,
  wake: Switch,
  sequences: Sequences,
) {
  require is_boot(wires, booted, sequences.boot)
  require is_switch(wires, :booted, :asleep, sleep), sequences.sleep == sleep.writes
  require is_switch(wires, :asleep, :woken, wake), sequences.wake == wake.writes
  claim every wire in wires {
    if wire.run != wire.sleep { always_switches_cleanly(wire, sequences, false) }
  } by {
    spec bank = wire.pin.bank
    arrives(controller.reset_image, booted[bank], bank, sequences.boot)
    switch_moves(wire, :booted, :asleep, sleep.images[bank], sleep.masks[bank], sequences.sleep)
    switch_moves(wire, :asleep, :woken, wake.images[bank], wake.masks[bank], sequences.wake)
    wire_always_switches_cleanly(wire, sequences)
  }
}

// A pin's fields after a sleep, and after a wake and a second sleep, are the same.
spec fn repeats(
  booted: Fields,
  asleep: Fields,
  woken: Fields,
  sleep: Fields,
  wake: Fields,
) -> Bool {
  slept = merged_fields(booted, asleep, sleep)
  merged_fields(merged_fields(slept, woken, wake), asleep, sleep) == slept
}

proof fn wired_pin_repeats(wire: Wire) {
  claim repeats(
    fields_at(:booted, wire),
    fields_at(:asleep, wire),
    fields_at(:woken, wire),
    mask_for(wire, :booted, :asleep),
    mask_for(wire, :asleep, :woken),
  )
}

spec fn pin_repeats(
  n: PinNumber,
  booted: Image,
  asleep: Image,
  woken: Image,
  sleep: Masks,
  wake: Masks,
) -> Bool {
  repeats(
    fields_in(booted, n),
    fields_in(asleep, n),
    fields_in(woken, n),
    fields_in(sleep.words, n),
    fields_in(wake.words, n),
  )
}

proof fn bank_repeats(booted: Image, asleep: Image, woken: Image, sleep: Masks, wake: Masks) {
  require sleep.words[Int(Register.volt)] == 0, wake.words[Int(Register.volt)] == 0
  require every n in 0..32 { pin_repeats(n, booted, asleep, woken, sleep, wake) }

  spec slept = merged(booted, asleep, sleep)
  spec awake = merged(slept, woken, wake)
  spec again = merged(awake, asleep, sleep)
  claim again == slept

  prove every n in 0..32 { fields_in(again, n) == fields_in(slept, n) } by {
    prove pin_repeats(n, booted, asleep, woken, sleep, wake)
    merges_each_pin(booted, asleep, sleep, n)
    merges_each_pin(slept, woken, wake, n)
    merges_each_pin(awake, asleep, sleep, n)
  }

  prove every at in Int(Register.level)..register_count { again[at] == slept[at] } by {
    same_pins_make_same_register(again, slept, at)
  }
}

proof fn second_sleep_repeats(
  wires: [Wire],
  booted: [Image],
  sleep: Switch,
  wake: Switch,
  sequences: Sequences,
) {
  require booted.size == sleep.images.size, wake.images.size == sleep.images.size
  require is_boot(wires, booted, sequences.boot)
  require is_switch(wires, :booted, :asleep, sleep), sequences.sleep == sleep.writes
  require is_switch(wires, :asleep, :woken, wake), sequences.wake == wake.writes
  claim every bank in 0..booted.size { sleep_repeats(bank, sequences) } by {
    prove every n in 0..32 {
      pin_repeats(
        n,
        booted[bank],
        sleep.images[bank],
        wake.images[bank],
        sleep.masks[bank],
        wake.masks[bank],
      )
    } by {
      if wires.first_where(wire => wire.pin.bank == bank and wire.pin.number == n) is some(wire) {
        wired_pin_repeats(wire)
      } else {
        prove sleep.masks[bank].leaves_out(n) and wake.masks[bank].leaves_out(n)
      }
    }

    spec slept = merged(booted[bank], sleep.images[bank], sleep.masks[bank])
    spec awake = merged(slept, wake.images[bank], wake.masks[bank])
    arrives(controller.reset_image, booted[bank], bank, sequences.boot)
    merges(booted[bank], sleep.images[bank], sleep.masks[bank], bank, sequences.sleep)
    merges(slept, wake.images[bank], wake.masks[bank], bank, sequences.wake)
    merges(awake, sleep.images[bank], sleep.masks[bank], bank, sequences.sleep)
    bank_repeats(
      booted[bank],
      sleep.images[bank],
      wake.images[bank],
      sleep.masks[bank],
      wake.masks[bank],
    )
  }
}
