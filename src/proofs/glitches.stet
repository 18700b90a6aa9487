// The writes are in order, so a pin's fields change in order too: its level, its pull and then its
// function. That leaves three moves to look at for each pair of settings.
part of sequence

spec fn is_clean(from: Fields, to: Fields, start: Setting, goal: Setting) -> Bool {
  leveled = Fields { ..from, level: to.level }
  pulled = Fields { ..to, function: from.function }
  is_fair_move(from.setting(), leveled.setting(), start, goal)
    and is_fair_move(leveled.setting(), pulled.setting(), start, goal)
    and is_fair_move(pulled.setting(), to.setting(), start, goal)
}

proof fn boot_fields_are_clean(wire: Wire) {
  claim is_clean(
    Fields { level: 0, pull: 0, function: 0 },
    fields_at(:booted, wire),
    :off(:floating),
    wire.run,
  )
}

// The registers before the cut have their new values, and the rest have their old ones.
spec fn is_cut_at(cut: Int, image: Image, from: Image, to: Image) -> Bool {
  every register in 0..register_count {
    image[register] == if register < cut { to[register] } else { from[register] }
  }
}

proof fn write_moves_the_cut(from: Image, to: Image, bank: Int, writes: [Write], done: Int) {
  require connects(from, to, bank, writes)
  require 0 <= done < writes.size, writes[done].bank == bank
  claim is_cut_at(Int(writes[done].register), after_writes(from, bank, writes[..done]), from, to)
  claim is_cut_at(
    Int(writes[done].register) + 1,
    after_writes(from, bank, writes[..done + 1]),
    from,
    to,
  )

  is_old_or_new(from, to, bank, writes[..done])
}

proof fn moving_the_cut_is_fair(
  number: PinNumber,
  start: Setting,
  goal: Setting,
  from: Image,
  to: Image,
  cut: Int,
  before: Image,
  after: Image,
) {
  require is_clean(fields_in(from, number), fields_in(to, number), start, goal)
  require is_cut_at(cut, before, from, to), is_cut_at(cut + 1, after, from, to)
  claim is_fair_move(
    fields_in(before, number).setting(),
    fields_in(after, number).setting(),
    start,
    goal,
  )
}

proof fn pin_goes_straight(
  pin: Pin,
  start: Setting,
  goal: Setting,
  from: Image,
  to: Image,
  writes: [Write],
) {
  require connects(from, to, pin.bank, writes)
  require is_clean(fields_in(from, pin.number), fields_in(to, pin.number), start, goal)
  claim goes_straight(pin, start, goal, from, writes)

  prove every done in 0..writes.size {
    before = fields_in(after_writes(from, pin.bank, writes[..done]), pin.number)
    after = fields_in(after_writes(from, pin.bank, writes[..done + 1]), pin.number)
    is_fair_move(before.setting(), after.setting(), start, goal)
  } by {
    spec earlier = after_writes(from, pin.bank, writes[..done])
    spec later = after_writes(from, pin.bank, writes[..done + 1])
    if writes[done].bank == pin.bank {
      write_moves_the_cut(from, to, pin.bank, writes, done)
      spec cut = Int(writes[done].register)
      moving_the_cut_is_fair(pin.number, start, goal, from, to, cut, earlier, later)
    }
  }
}

proof fn boot_is_clean(wires: [Wire], booted: [Image], writes: [Write]) {
  require is_boot(wires, booted, writes)
  claim every wire in wires {
    shows(after_writes(controller.reset_image, wire.pin.bank, writes), wire, wire.run)
      and goes_straight(wire.pin, :off(:floating), wire.run, controller.reset_image, writes)
  } by {
    spec image = booted[wire.pin.bank]
    arrives(controller.reset_image, image, wire.pin.bank, writes)
    boot_fields_are_clean(wire)
    pin_goes_straight(wire.pin, :off(:floating), wire.run, controller.reset_image, image, writes)
  }

  claim every bank in 0..booted.size {
    every number in 0..32 {
      is_wired(wires, bank, number) or stays_off(bank, number, controller.reset_image, writes)
    }
  }

  prove every bank in 0..booted.size {
    every number in 0..32 {
      if not is_wired(wires, bank, number) {
        stays_off(bank, number, controller.reset_image, writes)
      }
    }
  } by {
    stays(Pin { bank, number }, controller.reset_image, booted[bank], writes)
  }
}
