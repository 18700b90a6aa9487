// The writes are in order, so a pin's fields change in order too: its level, its pull and then its
// function. That leaves three moves to look at for each pair of settings.
part of sequence

spec fn is_clean(from: Fields, to: Fields, start: Setting, goal: Setting) -> Bool {
  leveled = Fields { ..from, level: to.level }
  pulled = Fields { ..to, function: from.function }
  is_fair_move(from.setting(), leveled.setting(), start, goal)
    and is_fair_move(leveled.setting(), pulled.setting(), start, goal)
    and is_fair_move(pulled.setting(), to.setting(), start, goal)
}

spec fn setting_at(stage: Stage, wire: Wire) -> Setting {
  if stage == :asleep { wire.sleep } else { wire.run }
}

proof fn boot_fields_are_clean(wire: Wire) {
  claim is_clean(
    Fields { level: 0, pull: 0, function: 0 },
    fields_at(:booted, wire),
    :off(:floating),
    wire.run,
  )
}

proof fn switch_fields_are_clean(wire: Wire, start: Stage, goal: Stage) {
  require goal != :booted, (start == :asleep) != (goal == :asleep)
  claim is_clean(
    fields_at(start, wire),
    fields_at(goal, wire),
    setting_at(start, wire),
    setting_at(goal, wire),
  )
}

// The registers before the cut have their new values, and the rest have their old ones.
spec fn is_cut_at(cut: Int, image: Image, from: Image, to: Image) -> Bool {
  every register in 0..register_count {
    image[register] == if register < cut { to[register] } else { from[register] }
  }
}

proof fn write_moves_the_cut(from: Image, to: Image, bank: Int, writes: [Write], done: Int) {
  require leads_to(to, bank, writes), covers(from, to, bank, writes), is_in_order(writes)
  require 0 <= done < writes.size, writes[done].bank == bank
  claim is_cut_at(Int(writes[done].register), after_writes(from, bank, writes[..done]), from, to)
  claim is_cut_at(
    Int(writes[done].register) + 1,
    after_writes(from, bank, writes[..done + 1]),
    from,
    to,
  )

  is_old_or_new(from, to, bank, writes[..done])
}

proof fn moving_the_cut_is_fair(
  number: PinNumber,
  start: Setting,
  goal: Setting,
  from: Image,
  to: Image,
  cut: Int,
  before: Image,
  after: Image,
) {
  require is_clean(fields_in(from, number), fields_in(to, number), start, goal)
  require is_cut_at(cut, before, from, to), is_cut_at(cut + 1, after, from, to)
  claim is_fair_move(
    fields_in(before, number).setting(),
    fields_in(after, number).setting(),
    start,
    goal,
  )
}

proof fn pin_goes_straight(
  pin: Pin,
  start: Setting,
  goal: Setting,
  from: Image,
  to: Image,
  writes: [Write],
) {
  require leads_to(to, pin.bank, writes), covers(from, to, pin.bank, writes), is_in_order(writes)
  require is_clean(fields_in(from, pin.number), fields_in(to, pin.number), start, goal)
  claim goes_straight(pin, start, goal, from, writes)

  prove every done in 0..writes.size {
    before = fields_in(after_writes(from, pin.bank, writes[..done]), pin.number)
    after = fields_in(after_writes(from, pin.bank, writes[..done + 1]), pin.number)
    is_fair_move(before.setting(), after.setting(), start, goal)
  } by {
    spec earlier = after_writes(from, pin.bank, writes[..done])
    spec later = after_writes(from, pin.bank, writes[..done + 1])
    if writes[done].bank == pin.bank {
      write_moves_the_cut(from, to, pin.bank, writes, done)
      spec cut = Int(writes[done].register)
      moving_the_cut_is_fair(pin.number, start, goal, from, to, cut, earlier, later)
    }
  }
}

spec fn connects(from: [Image], to: [Image], writes: [Write]) -> Bool {
  from.size == to.size and is_in_order(writes) and every bank in 0..to.size {
    leads_to(to[bank], bank, writes) and covers(from[bank], to[bank], bank, writes)
  }
}

proof fn boot_is_clean(wires: [Wire], reset: [Image], booted: [Image], writes: [Write]) {
  require connects(reset, booted, writes), has_wires_at(:booted, wires, booted)
  require every image in reset { image == controller.reset_image }
  claim every wire in wires {
    goes_straight(wire.pin, :off(:floating), wire.run, controller.reset_image, writes)
  } by {
    spec bank = wire.pin.bank
    boot_fields_are_clean(wire)
    pin_goes_straight(wire.pin, :off(:floating), wire.run, reset[bank], booted[bank], writes)
  }
}

proof fn switch_is_clean(
  wires: [Wire],
  start: Stage,
  goal: Stage,
  from: [Image],
  to: [Image],
  writes: [Write],
) {
  require goal != :booted, (start == :asleep) != (goal == :asleep)
  require connects(from, to, writes),
    has_wires_at(start, wires, from),
    has_wires_at(goal, wires, to)
  claim every wire in wires {
    bank = wire.pin.bank
    goes_straight(wire.pin, setting_at(start, wire), setting_at(goal, wire), from[bank], writes)
  } by {
    spec at = wire.pin.bank
    switch_fields_are_clean(wire, start, goal)
    pin_goes_straight(
      wire.pin,
      setting_at(start, wire),
      setting_at(goal, wire),
      from[at],
      to[at],
      writes,
    )
  }
}
