// What the matching's records and its breadth-first walk keep true.
part of matching

// There's a mask for each bank.
spec fn is_marked(masks: [u32], pin: Pin) -> Bool {
  masks.get(pin.bank) is some(mask) and (mask >> pin.number) & 1 == 1
}

spec fn are_marked(masks: [u32], groups: [BankPins]) -> Bool {
  every pin: Pin { not is_among(pin, groups) or is_marked(masks, pin) }
}

spec fn holds(assigned: [Pin?], signal: Size, pin: Pin) -> Bool {
  signal < assigned.size and assigned[signal] == pin
}

// Partway along a chain of moves, one pin is `vacant`: it's marked as taken, but has no signal.
spec fn records_agree(
  assigned: [Pin?],
  taken: [u32],
  holders: [[Size; max_bank_size]],
  vacant: Pin?,
) -> Bool {
  taken.size == holders.size
    and (vacant is not some(pin) or is_marked(taken, pin))
    and (every signal, held in assigned {
      held is not some(pin)
        or (held != vacant and is_marked(taken, pin) and holders[pin.bank][pin.number] == signal)
    })
    and every pin: Pin {
      vacant == pin
        or not is_marked(taken, pin)
        or holds(assigned, holders[pin.bank][pin.number], pin)
    }
}

// A chain of visits leads back to a signal with no pin.
spec fn has_free_root(visits: [Visit], assigned: [Pin?]) -> Bool {
  every visit in visits {
    visit.asked_by is not none or (visit.signal < assigned.size and assigned[visit.signal] is none)
  }
}

// After the newcomer come the holders of the visited pins, each of them once.
spec fn is_walk(newcomer: Size, visits: [Visit], visited: [u32], assigned: [Pin?]) -> Bool {
  visits.size > 0
    and visits[0].signal == newcomer
    and visits.all_distinct(visit => visit.signal)
    and (every at in 1..visits.size {
      visits[at].asked_by is not none
        and visits[at].signal < assigned.size
        and assigned[visits[at].signal] is some(pin)
        and is_marked(visited, pin)
    })
    and every pin: Pin {
      not is_marked(visited, pin)
        or any at in 1..visits.size { holds(assigned, visits[at].signal, pin) }
    }
}

proof fn lowest_bit_is_marked(mask: u32, marks: u32, number: PinNumber) {
  require mask & ~marks != 0, number == (mask & ~marks).trailing_zeros()
  claim (mask >> number) & 1 == 1 and (marks >> number) & 1 == 0 by bits
  claim (mask & ~marks) & ((mask & ~marks) - 1) == mask & ~(marks | (u32(1) << number)) by bits
}
