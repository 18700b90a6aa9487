// What a fit pays for its pins, and why that's no more than its moves and all the prices.
part of prices

spec fn slot_of(pin: Pin) -> Int { pin.bank * max_bank_size + pin.number }

spec fn amount_at(amounts: [Size], slot: Int) -> Int { amounts.get(slot) else 0 }

spec fn Prices.price_of(self, pin: Pin) -> Int { amount_at(@amounts, slot_of(pin)) }

spec fn Prices.payment(self, old_pin: Pin?, pin: Pin) -> Int {
  @price_of(pin) + if old_pin is some(was) and was != pin { 1 } else { 0 }
}

// What the first `count` signals of a request pay.
spec fn Prices.paid_for(self, old_pins: [Pin?], pins: [Pin], count: Int) -> Int {
  if count <= 0 or count > pins.size or count > old_pins.size { return 0 }
  @paid_for(old_pins, pins, count - 1) + @payment(old_pins[count - 1], pins[count - 1])
}

// What the first `count` requests pay.
spec fn Prices.paid_by_first(self, problem: Problem, placements: [Placement], count: Int) -> Int {
  if count <= 0 { return 0 }
  pins = pins_of(placements, count - 1)
  @paid_by_first(problem, placements, count - 1)
    + @paid_for(problem.old_pins_of(count - 1), pins, pins.size)
}

spec fn can_take(problem: Problem, case: Case, way: Way, placement: Placement) -> Bool {
  way.admits(placement)
    and every pin in placement.pins { case.can_supply(problem, pin.bank, placement.millivolts) }
}

spec fn first_pins(placements: [Placement], count: Int) -> [Pin] {
  claim every pin in result {
    any request in 0..count { pins_of(placements, request).has(pin) }
  }

  if count <= 0 {
    []
  } else {
    first_pins(placements, count - 1) + pins_of(placements, count - 1)
  }
}

proof fn no_pin_is_sold_twice(placements: [Placement], count: Int) {
  require Layout.of(placements).has_no_clash(), 0 <= count <= placements.size
  claim first_pins(placements, count).all_distinct(pin => pin)
  decreases count

  if count > 0 {
    no_pin_is_sold_twice(placements, count - 1)
    prove every request in 0..count { Layout.of(placements).at(request) == placements[request] }
  }
}

proof fn distinct_pins_cost_no_more(amounts: [Size], pins: [Pin]) {
  require pins.all_distinct(pin => pin)
  claim pins.sum(pin => amount_at(amounts, slot_of(pin))) <= amounts.sum()
  decreases pins.size

  if pins.last() is some(last) {
    spec others = pins[..pins.size - 1]
    spec rest = if slot_of(last) < amounts.size {
      amounts.with_item_at(slot_of(last), 0)
    } else {
      amounts
    }

    distinct_pins_cost_no_more(rest, others)
  }
}

proof fn request_pays(prices: Prices, old_pins: [Pin?], pins: [Pin], count: Int) {
  require 0 <= count <= pins.size, pins.size == old_pins.size
  claim prices.paid_for(old_pins, pins, count)
    == pins[..count].sum(pin => prices.price_of(pin)) + range_list(0, count)
      .count(signal => old_pins.get(signal) is some(some(pin)) and pins.get(signal) != pin)
  decreases count

  if count > 0 { request_pays(prices, old_pins, pins, count - 1) }
}

proof fn first_requests_pay(prices: Prices, problem: Problem, placements: [Placement], count: Int) {
  require problem.is_met_by(placements), 0 <= count <= placements.size
  claim prices.paid_by_first(problem, placements, count)
    == first_pins(placements, count).sum(pin => prices.price_of(pin)) + range_list(0, count)
      .sum(request => moves_of(problem.old_pins_of(request), pins_of(placements, request)))
  decreases count

  if count > 0 {
    spec pins = pins_of(placements, count - 1)
    first_requests_pay(prices, problem, placements, count - 1)
    request_pays(prices, problem.old_pins_of(count - 1), pins, pins.size)
  }
}

proof fn fit_pays_no_more(prices: Prices, problem: Problem, placements: [Placement]) {
  require problem.is_met_by(placements)
  claim prices.paid_by_first(problem, placements, placements.size)
    <= problem.moves_in(placements) + prices.amounts.sum()

  first_requests_pay(prices, problem, placements, placements.size)
  no_pin_is_sold_twice(placements, placements.size)
  distinct_pins_cost_no_more(prices.amounts, first_pins(placements, placements.size))
}
