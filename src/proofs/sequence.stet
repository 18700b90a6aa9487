// Partway through a sequence, each register has either its old value or its new one. So a pin whose
// fields are the same in both never changes.
part of sequence

spec fn is_written(writes: [Write], bank: Int, register: Int) -> Bool {
  any write in writes { write.bank == bank and Int(write.register) == register }
}

spec fn leads_to(to: Image, bank: Int, writes: [Write]) -> Bool {
  every write in writes { write.bank != bank or write.value == to[Int(write.register)] }
}

proof fn is_old_or_new(from: Image, to: Image, bank: Int, writes: [Write]) {
  require leads_to(to, bank, writes)
  claim every register in 0..register_count {
    after_writes(from, bank, writes)[register]
      == if is_written(writes, bank, register) { to[register] } else { from[register] }
  }

  if writes.size > 0 { is_old_or_new(from, to, bank, writes[..writes.size - 1]) }
}

// Every register of the bank that has to change is written.
spec fn covers(from: Image, to: Image, bank: Int, writes: [Write]) -> Bool {
  every register in 0..register_count {
    from[register] == to[register] or is_written(writes, bank, register)
  }
}

proof fn arrives(from: Image, to: Image, bank: Int, writes: [Write]) {
  require leads_to(to, bank, writes) and covers(from, to, bank, writes)
  claim after_writes(from, bank, writes) == to

  is_old_or_new(from, to, bank, writes)
}

proof fn every_bank_arrives(from: [Image], to: [Image], writes: [Write]) {
  require from.size == to.size
  require every bank in 0..to.size {
    leads_to(to[bank], bank, writes) and covers(from[bank], to[bank], bank, writes)
  }

  claim every bank in 0..to.size { after_writes(from[bank], bank, writes) == to[bank] } by {
    arrives(from[bank], to[bank], bank, writes)
  }
}

spec fn has_wires_at(stage: Stage, wires: [Wire], images: [Image]) -> Bool {
  every wire in wires {
    wire.pin.bank < images.size
      and fields_in(images[wire.pin.bank], wire.pin.number) == fields_at(stage, wire)
      and images[wire.pin.bank][Int(Register.volt)] == wire.millivolts
  }
}

spec fn has_spare_banks_reset(wires: [Wire], images: [Image]) -> Bool {
  every bank, image in images {
    image == controller.reset_image or any wire in wires { wire.pin.bank == bank }
  }
}

spec fn has_spare_pins_off(wires: [Wire], images: [Image]) -> Bool {
  every bank, image in images {
    every number in 0..32 { is_wired(wires, bank, number) or is_blank(image, number) }
  }
}

proof fn spare_pins_stay_off(wires: [Wire], from: [Image], to: [Image], writes: [Write]) {
  require from.size == to.size
  require every bank in 0..to.size { leads_to(to[bank], bank, writes) }
  require has_spare_pins_off(wires, from), has_spare_pins_off(wires, to)
  claim every bank in 0..to.size {
    every number in 0..32 {
      is_wired(wires, bank, number) or stays_off(bank, number, from[bank], writes)
    }
  }
}

spec fn is_staged(stage: Stage, wires: [Wire], images: [Image]) -> Bool {
  has_wires_at(stage, wires, images)
    and has_spare_pins_off(wires, images)
    and has_spare_banks_reset(wires, images)
}

// Each of the fields comes from one of the other two.
spec fn is_mix(mixed: Fields, a: Fields, b: Fields) -> Bool {
  (mixed.level == a.level or mixed.level == b.level)
    and (mixed.pull == a.pull or mixed.pull == b.pull)
    and (mixed.function == a.function or mixed.function == b.function)
}

proof fn same_fields_are_equal(a: u32, b: u32) {
  claim if every n in 0..32 { (a >> n) & 1 == (b >> n) & 1 } { a == b } by bits
  claim if every n in 0..16 { (a >> (n * 2)) & 3 == (b >> (n * 2)) & 3 } { a == b } by bits
  claim if every n in 0..8 { (a >> (n * 4)) & 15 == (b >> (n * 4)) & 15 } { a == b } by bits
}

proof fn mix_keeps_register(mixed: Image, a: Image, b: Image, register: Int) {
  require 1 <= register < register_count, a[register] == b[register]
  require every n in 0..32 {
    is_mix(fields_in(mixed, n), fields_in(a, n), fields_in(b, n))
  }

  claim mixed[register] == b[register]

  if register == 1 {
    // LEVEL has one bit for each pin, as PULL below has two and FUNC has four.
    prove every n in 0..32 { (mixed[register] >> n) & 1 == (b[register] >> n) & 1 }
  } else if register < 4 {
    prove every n in 0..16 {
      (mixed[register] >> (n * 2)) & 3 == (b[register] >> (n * 2)) & 3
    } by {
      spec pin = (register - 2) * 16 + n
      prove is_mix(fields_in(mixed, pin), fields_in(a, pin), fields_in(b, pin))
    }
  } else {
    prove every n in 0..8 {
      (mixed[register] >> (n * 4)) & 15 == (b[register] >> (n * 4)) & 15
    } by {
      spec pin = (register - 4) * 8 + n
      prove is_mix(fields_in(mixed, pin), fields_in(a, pin), fields_in(b, pin))
    }
  }

  same_fields_are_equal(mixed[register], b[register])
}

// A woken pin's fields are a mix of its booted and sleeping ones. So a register that sleep doesn't
// have to write after boot, it doesn't have to write after wake.
proof fn sleep_suits_woken(
  wires: [Wire],
  booted: [Image],
  asleep: [Image],
  woken: [Image],
  sleep: [Write],
) {
  require booted.size == asleep.size, woken.size == asleep.size
  require is_staged(:booted, wires, booted), is_staged(:asleep, wires, asleep)
  require is_staged(:woken, wires, woken)
  require every bank in 0..asleep.size { covers(booted[bank], asleep[bank], bank, sleep) }
  claim every bank in 0..asleep.size { covers(woken[bank], asleep[bank], bank, sleep) } by {
    prove every n in 0..32 {
      is_mix(fields_in(woken[bank], n), fields_in(booted[bank], n), fields_in(asleep[bank], n))
    } by {
      cases is_wired(wires, bank, n)
    }

    prove woken[bank][0] == asleep[bank][0]
    prove every register in 1..register_count {
      if booted[bank][register] == asleep[bank][register] {
        woken[bank][register] == asleep[bank][register]
      }
    } by {
      mix_keeps_register(woken[bank], booted[bank], asleep[bank], register)
    }
  }
}
