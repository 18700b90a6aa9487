// Matches signals to pins with the fewest moves, and finds the prices that show it.
//
// Each signal bids for the pins that would cost it least. If some signals crowd onto too few pins,
// those pins go up in price, until one of the signals would as soon go elsewhere. As in the fit
// search, a signal may take any pin that one of its open options would give it.
import ./budget { Budget }
import ./cases { Case, Problem }
import ./matching { Matching }
import ./pins { BankPins, Pin }
import ./prices { Prices }
import ./ways { Way }

// The signals of all the requests are numbered in a row.
pub type Auction {
  pub readonly prices: Prices,
  matching: Matching,
  old_pins: List<Pin?>,
  offers: List<List<BankPins>>,  // for each signal, the pins that the case leaves it
  masks_seen: Size = 0,          // by this round's bids

  // These are only kept here to save allocations.
  bid: List<BankPins> = [],
  marks: List<u32>,
}

pub fn Auction.new(problem: Problem) -> Auction {
  old_pins = problem.wishes.flat_map(wish => wish.old_pins)
  Auction {
    prices: Prices.new(problem.banks.size),
    matching: Matching.new(old_pins.size, problem.banks.size),
    offers: List.filled_by(old_pins.size, _ => List<BankPins>()),
    marks: List.filled(problem.banks.size, u32(0)),
    old_pins,
  }
}

// Returns a pin for each signal, or none if the prices show that at least `limit` have to move.
pub fn Auction.run(
  edit self,
  problem: Problem,
  case: Case,
  limit: Int,
  edit budget: Budget,
) -> List<Pin>? {
  claim fails == Budget.spend failed _

  @prices = Prices.new(problem.banks.size)
  @offer_pins(problem, case)
  if @offers.any(groups => groups.is_empty()) { return none }

  var raised = 0
  loop {
    var paid = 0
    @masks_seen = 0
    for signal in 0..@offers.size { paid += @place_bid(signal) }
    budget.spend(signals: @offers.size, masks: @masks_seen)
    if paid - raised >= limit { return none }

    crowd = @matching.complete(edit budget) else break
    wanted = crowd[1..].map(signal => @matching.pin_of(signal))
    rise = if @is_cornered(crowd, wanted) { limit - (paid - raised) } else { 1 }
    for pin in wanted { @prices.raise(pin, rise) }
    raised += wanted.size * rise
  }

  List.filled_by(@offers.size, signal => @matching.pin_of(signal))
}

// What it costs to look at all the offers at these prices, as working out a floor does.
pub fn Auction.looks_for_floor(self) -> Size {
  @offers.sum(groups => groups.sum(group => @prices.looks_at(group)))
}

// Whether the signals have no other pins at any price.
fn Auction.is_cornered(edit self, crowd: [Size], wanted: [Pin]) -> Bool {
  for pin in wanted { @marks[pin.bank] |= pin.bit() }
  is_cornered =
    crowd.all(signal => @offers[signal].all(group => group.mask & ~@marks[group.bank] == 0))
  for pin in wanted { @marks[pin.bank] = 0 }
  is_cornered
}

fn Auction.offer_pins(edit self, problem: Problem, case: Case) {
  for edit groups in @offers { groups.clear() }
  var first_signal = 0
  for request, wish in problem.wishes {
    for way in wish.ways {
      if not case.allows_way(request, way) or not has_open_pins(problem, case, way) { continue }
      for signal, groups in way.choices {
        for group in groups {
          if case.allows_supply(problem, group.bank, way.millivolts) {
            @offers[first_signal + signal].push(group)
          }
        }
      }
    }

    first_signal += wish.old_pins.size
  }
}

fn has_open_pins(problem: Problem, case: Case, way: Way) -> Bool {
  way.choices.all(
    groups => groups.any(group => case.allows_supply(problem, group.bank, way.millivolts))
  )
}

// Tells the matching which pins would cost the signal least, and returns what they'd cost.
fn Auction.place_bid(edit self, signal: Size) -> Int {
  old_pin = @old_pins[signal]
  var least = Int.max_value()
  @bid.clear()
  @masks_seen += @offers[signal].size
  if old_pin is some(pin) and @offers[signal].any(group => group.has(pin)) {
    least = @prices.at(pin)
    @bid.push(BankPins { bank: pin.bank, mask: pin.bit() })
  }

  cost_of_move = if old_pin is none { 0 } else { 1 }
  if least >= cost_of_move {
    for group in @offers[signal] {
      (price, mask) = @prices.cheapest(group)
      @masks_seen += @prices.looks_at(group)
      if price + cost_of_move < least {
        least = price + cost_of_move
        @bid.clear()
      }

      if price + cost_of_move == least { @bid.push(BankPins { bank: group.bank, mask }) }
    }
  }

  @matching.set_choices(signal, @bid)
  least
}
