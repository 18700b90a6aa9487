// Puts a floor under the number of signals that any fit in a case has to move.
//
// Give each pin a price, and have each signal pay for its pin, and 1 more if that's a move. No pin
// is sold twice, so a fit's moves are at least what its signals pay, less all the prices. And each
// request pays at least what it would on an otherwise empty chip. That's true whatever the prices
// are, so nothing that chooses them has to be trusted.
part proofs/prices

import ./cases { Case, Problem, moves_of, pins_of }
import ./layout { Layout, Placement, is_among }
import ./pins { BankPins, Pin, max_bank_size }
import ./voltage { Millivolts }
import ./ways { Way, any_admits }

pub type Prices {
  amounts: List<Size>,  // for each pin of each bank
  priced: List<u32>,    // for each bank, the pins that aren't free
}

// Every pin is free at first.
pub fn Prices.new(bank_count: Size) -> Prices {
  Prices {
    amounts: List.filled(bank_count * max_bank_size, Size(0)),
    priced: List.filled(bank_count, u32(0)),
  }
}

pub inline fn Prices.at(self, pin: Pin) -> Size { @amounts[pin.bank * max_bank_size + pin.number] }

pub fn Prices.raise(edit self, pin: Pin, amount: Size) {
  @amounts[pin.bank * max_bank_size + pin.number] += amount
  @priced[pin.bank] |= pin.bit()
}

// Returns the lowest price in a group that isn't empty, and a mask of the pins that have it.
pub fn Prices.cheapest(self, group: BankPins) -> (Size, u32) {
  claim every pin: Pin { not group.has(pin) or result.0 <= @price_of(pin) }

  free = group.mask & ~@priced[group.bank]
  if free != 0 { return (0, free) }

  // No price is above this, so the first pin's takes its place.
  var lowest = Size.largest(), mask: u32 = 0
  var remaining = group.mask
  while remaining != 0 {
    invariant every done: Pin {
      not group.has(done) or (remaining >> done.number) & 1 == 1 or lowest <= @price_of(done)
    }

    pin = Pin { bank: group.bank, number: remaining.trailing_zeros() }
    remaining &= remaining - 1
    if @at(pin) < lowest {
      lowest = @at(pin)
      mask = 0
    }

    if @at(pin) == lowest { mask |= pin.bit() }
  }

  (lowest, mask)
}

// What `cheapest` costs, in looks at a mask. Unless a pin is free, it has to look at each of them.
pub inline fn Prices.looks_at(self, group: BankPins) -> Size {
  if group.mask & ~@priced[group.bank] != 0 { 1 } else { group.mask.count_ones() }
}

// No fit in the case moves fewer signals than this. It's none if a request has nowhere left to go.
pub fn Prices.fewest_moves(self, problem: Problem, case: Case) -> Int? {
  claim every placements: List<Placement> {
    if problem.is_met_by(placements) and case.holds(problem, placements) {
      result is some(moves) and moves <= problem.moves_in(placements)
    }
  }

  var paid = 0
  for request in 0..problem.wishes.size {
    invariant every placements: List<Placement> {
      if problem.is_met_by(placements) and case.holds(problem, placements) {
        paid <= @paid_by_first(problem, placements, request)
      }
    }

    paid += try @least_for_request(problem, case, request)
  }

  prove every placements: List<Placement> {
    if problem.is_met_by(placements) {
      @paid_by_first(problem, placements, problem.wishes.size)
        <= problem.moves_in(placements) + @amounts.sum()
    }
  } by {
    fit_pays_no_more(self, problem, placements)
  }

  paid - @amounts.sum()
}

fn Prices.least_for_request(self, problem: Problem, case: Case, request: Size) -> Int? {
  claim every placement: Placement {
    if any_admits(problem.wishes[request].ways, placement)
        and case.is_open_to(problem, request, placement) {
      result is some(paid)
        and paid <= @paid_for(problem.wishes[request].old_pins, placement.pins, placement.pins.size)
    }
  }

  wish = problem.wishes[request]
  var least: Int? = none
  for way in wish.ways {
    if not case.allows_way(request, way) { continue }
    paid = @least_for_way(problem, case, way, wish.old_pins) else continue
    least = min(paid, least else paid)
  }

  least
}

fn Prices.least_for_way(self, problem: Problem, case: Case, way: Way, old_pins: [Pin?]) -> Int? {
  claim every placement: Placement {
    if can_take(problem, case, way, placement) {
      result is some(paid) and paid <= @paid_for(old_pins, placement.pins, placement.pins.size)
    }
  }

  var paid = 0
  for signal, groups in way.choices {
    invariant every placement: Placement {
      if can_take(problem, case, way, placement) {
        paid <= @paid_for(old_pins, placement.pins, signal)
      }
    }

    paid += try @least_for_signal(problem, case, way.millivolts, groups, old_pins[signal])
  }

  paid
}

fn Prices.least_for_signal(
  self,
  problem: Problem,
  case: Case,
  millivolts: Millivolts,
  groups: [BankPins],
  old_pin: Pin?,
) -> Int? {
  claim every pin: Pin {
    if is_among(pin, groups) and case.can_supply(problem, pin.bank, millivolts) {
      result is some(paid) and paid <= @payment(old_pin, pin)
    }
  }

  var least: Int? = none
  for group in groups {
    if not case.allows_supply(problem, group.bank, millivolts) { continue }
    paid = @least_in(group, old_pin)
    least = min(paid, least else paid)
  }

  least
}

// What a signal pays for its best pin in the group.
fn Prices.least_in(self, group: BankPins, old_pin: Pin?) -> Int {
  claim every pin: Pin { not group.has(pin) or result <= @payment(old_pin, pin) }

  lowest = @cheapest(group).0
  pin = old_pin else return lowest
  if group.has(pin) { min(@at(pin), lowest + 1) } else { lowest + 1 }
}
