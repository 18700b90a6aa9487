// Partway through a sequence, each register has either its old value or its new one. So a pin whose
// fields are the same in both never changes.
part of sequence

spec fn is_written(writes: [Write], bank: Int, register: Int) -> Bool {
  any write in writes { write.bank == bank and Int(write.register) == register }
}

spec fn leads_to(to: Image, bank: Int, writes: [Write]) -> Bool {
  every write in writes { write.bank != bank or write.value == to[Int(write.register)] }
}

proof fn is_old_or_new(from: Image, to: Image, bank: Int, writes: [Write]) {
  require leads_to(to, bank, writes)
  claim every register in 0..register_count {
    after_writes(from, bank, writes)[register]
      == if is_written(writes, bank, register) { to[register] } else { from[register] }
  }

  if writes.size > 0 { is_old_or_new(from, to, bank, writes[..writes.size - 1]) }
}

// Every register of the bank that has to change is written.
spec fn covers(from: Image, to: Image, bank: Int, writes: [Write]) -> Bool {
  every register in 0..register_count {
    from[register] == to[register] or is_written(writes, bank, register)
  }
}

proof fn arrives(from: Image, to: Image, bank: Int, writes: [Write]) {
  require leads_to(to, bank, writes) and covers(from, to, bank, writes)
  claim after_writes(from, bank, writes) == to

  is_old_or_new(from, to, bank, writes)
}

proof fn every_bank_arrives(from: [Image], to: [Image], writes: [Write]) {
  require from.size == to.size
  require every bank in 0..to.size {
    leads_to(to[bank], bank, writes) and covers(from[bank], to[bank], bank, writes)
  }

  claim every bank in 0..to.size { after_writes(from[bank], bank, writes) == to[bank] } by {
    arrives(from[bank], to[bank], bank, writes)
  }
}

spec fn is_alike(wire: Wire, from: Image, to: Image) -> Bool {
  shows(from, wire, wire.run)
    and shows(to, wire, wire.run)
    and fields_in(from, wire.pin.number) == fields_in(to, wire.pin.number)
}

proof fn stays(wire: Wire, from: Image, to: Image, writes: [Write]) {
  require leads_to(to, wire.pin.bank, writes)
  require is_alike(wire, from, to)
  claim holds_still(wire, from, writes)

  prove every count in 0..=writes.size {
    shows(after_writes(from, wire.pin.bank, writes[..count]), wire, wire.run)
  } by {
    is_old_or_new(from, to, wire.pin.bank, writes[..count])
  }
}

proof fn steady_pins_hold_still(wires: [Wire], from: [Image], to: [Image], writes: [Write]) {
  require every wire in wires {
    bank = wire.pin.bank
    bank < from.size
      and bank < to.size
      and leads_to(to[bank], bank, writes)
      and (wire.run != wire.sleep or is_alike(wire, from[bank], to[bank]))
  }

  claim every wire in wires {
    wire.run != wire.sleep or holds_still(wire, from[wire.pin.bank], writes)
  } by {
    if wire.run == wire.sleep { stays(wire, from[wire.pin.bank], to[wire.pin.bank], writes) }
  }
}
