// Partway through a sequence, each register has either its old value or its new one. So a pin whose
// fields are the same in both never changes.
part of sequence

spec fn is_written(writes: [Write], bank: Int, register: Int) -> Bool {
  any write in writes { write.bank == bank and Int(write.register) == register }
}

spec fn writes_volt(writes: [Write], bank: Int) -> Bool {
  is_written(writes, bank, Int(Register.volt))
}

spec fn volt_in(image: Image) -> u32 { image[Int(Register.volt)] }

// Each of the bank's writes gives its register the new value, and would do so again.
spec fn leads_to(from: Image, to: Image, bank: Int, writes: [Write]) -> Bool {
  every write in writes {
    at = Int(write.register)
    if write.bank == bank {
      controller.written(from[at], write.value, write.mask) == to[at]
        and controller.written(to[at], write.value, write.mask) == to[at]
    }
  }
}

proof fn is_old_or_new(from: Image, to: Image, bank: Int, writes: [Write]) {
  require leads_to(from, to, bank, writes)
  claim every register in 0..register_count {
    after_writes(from, bank, writes)[register]
      == if is_written(writes, bank, register) { to[register] } else { from[register] }
  }

  if writes.size > 0 { is_old_or_new(from, to, bank, writes[..writes.size - 1]) }
}

// Every register of the bank that has to change is written.
spec fn covers(from: Image, to: Image, bank: Int, writes: [Write]) -> Bool {
  every register in 0..register_count {
    from[register] == to[register] or is_written(writes, bank, register)
  }
}

spec fn connects(from: Image, to: Image, bank: Int, writes: [Write]) -> Bool {
  leads_to(from, to, bank, writes) and covers(from, to, bank, writes) and is_in_order(writes)
}

proof fn arrives(from: Image, to: Image, bank: Int, writes: [Write]) {
  require connects(from, to, bank, writes)
  claim after_writes(from, bank, writes) == to

  is_old_or_new(from, to, bank, writes)
}

proof fn stays(pin: Pin, from: Image, to: Image, writes: [Write]) {
  require leads_to(from, to, pin.bank, writes)
  require fields_in(from, pin.number) == fields_in(to, pin.number)
  claim every count in 0..=writes.size {
    image = after_writes(from, pin.bank, writes[..count])
    fields_in(image, pin.number) == fields_in(from, pin.number)
      and (volt_in(image) == volt_in(from) or volt_in(image) == volt_in(to))
  } by {
    is_old_or_new(from, to, pin.bank, writes[..count])
  }
}

spec fn has_wires_at(stage: Stage, wires: [Wire], images: [Image]) -> Bool {
  every wire in wires {
    wire.pin.bank < images.size
      and fields_in(images[wire.pin.bank], wire.pin.number) == fields_at(stage, wire)
      and volt_in(images[wire.pin.bank]) == wire.millivolts
  }
}

spec fn has_spare_banks_reset(wires: [Wire], images: [Image]) -> Bool {
  every bank, image in images {
    image == controller.reset_image or any wire in wires { wire.pin.bank == bank }
  }
}

spec fn has_spare_pins_off(wires: [Wire], images: [Image]) -> Bool {
  every bank, image in images {
    every number in 0..32 { is_wired(wires, bank, number) or is_blank(image, number) }
  }
}

// These are just the writes that are needed, up to this register of this bank.
spec fn has_writes_before(
  at: Int,
  bank: Int,
  images: [Image],
  masks: [Masks]?,
  writes: [Write],
) -> Bool {
  (every write in writes {
    write.bank < images.size
      and (Int(write.register) < at or (Int(write.register) == at and write.bank < bank))
      and write_for(images, masks, write.bank, write.register) == write
  })
    and every done in 0..images.size {
      every register: Register {
        if Int(register) < at or (Int(register) == at and done < bank) {
          write_for(images, masks, done, register) is none
            or is_written(writes, done, Int(register))
        }
      }
    }
}

// The writes take a chip that has been reset to the booted configuration.
spec fn is_boot(wires: [Wire], booted: [Image], writes: [Write]) -> Bool {
  has_wires_at(:booted, wires, booted)
    and has_spare_pins_off(wires, booted)
    and every bank, image in booted { connects(controller.reset_image, image, bank, writes) }
}

proof fn same_fields_are_equal(a: u32, b: u32) {
  claim if every n in 0..32 { (a >> n) & 1 == (b >> n) & 1 } { a == b } by bits
  claim if every n in 0..16 { (a >> (n * 2)) & 3 == (b >> (n * 2)) & 3 } { a == b } by bits
  claim if every n in 0..8 { (a >> (n * 4)) & 15 == (b >> (n * 4)) & 15 } { a == b } by bits
}

proof fn same_pins_make_same_register(a: Image, b: Image, register: Int) {
  require Int(Register.level) <= register < register_count
  require every n in 0..32 { fields_in(a, n) == fields_in(b, n) }
  claim a[register] == b[register]

  if register == Int(Register.level) {
    // LEVEL has one bit for each pin, as PULL below has two and FUNC has four.
    prove every n in 0..32 { (a[register] >> n) & 1 == (b[register] >> n) & 1 }
  } else if register < Int(Register.func0) {
    prove every n in 0..16 { (a[register] >> (n * 2)) & 3 == (b[register] >> (n * 2)) & 3 }
  } else {
    prove every n in 0..8 {
      (a[register] >> (n * 4)) & 15 == (b[register] >> (n * 4)) & 15
    }
  }

  same_fields_are_equal(a[register], b[register])
}
