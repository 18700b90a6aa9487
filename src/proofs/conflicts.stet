// Why a conflict is real. A blame rules out every layout that places the blamed requests and agrees
// with the blamed decisions. That's so for a crowd, by counting pins, and each step back keeps it
// so. Once no decision is left, it rules out every layout of those requests.
part of fit_search

spec fn FitSearch.is_ready(self) -> Bool {
  @is_laid_out()
    and @has_offered_all()
    and @is_as_decided(none)
    and are_justified(@setup, @decisions)
}

// Each request that the layout places follows one of its ways, and no two of them clash.
spec fn is_valid(setup: Setup, layout: Layout) -> Bool {
  opaque
  layout.has_no_clash() and every request: Size {
    layout.at(request) is not some(placement)
      or (setup.demands.get(request) is some(demand) and any_admits(demand.ways, placement))
  }
}

spec fn agrees(setup: Setup, layout: Layout, choice: Choice, option: Int) -> Bool {
  opaque
  match choice {
    :route(request) => layout.at(request) is not some(placement)
      or (setup.demands.get(request) is some(demand)
        and demand.ways.get(option) is some(way)
        and placement.route == way.route)
    :voltage(request) => layout.at(request) is not some(placement)
      or (setup.demands.get(request) is some(demand)
        and demand.ways.get(option) is some(way)
        and placement.millivolts == way.millivolts)
    :supply(bank) => every request: Size {
      layout.at(request) is not some(placement) or every pin in placement.pins {
        pin.bank != bank
          or (setup.banks.get(bank) is some(found)
            and found.voltages.get(option) == placement.millivolts)
      }
    }
  }
}

spec fn blames(blame: Blame, choice: Choice) -> Bool {
  match choice {
    :route(request) | :voltage(request) => blame.requests.has(request)
    :supply(bank) => blame.banks.has(bank)
  }
}

// The layout does what the blame says can't be done.
spec fn defies(setup: Setup, layout: Layout, blame: Blame, decisions: [Decision]) -> Bool {
  is_valid(setup, layout)
    and (every request: Size {
      not blame.requests.has(request) or layout.at(request) is not none
    })
    and every decision in decisions {
      not blames(blame, decision.choice) or agrees(setup, layout, decision.choice, decision.option)
    }
}

spec fn rules_out(setup: Setup, blame: Blame, decisions: [Decision]) -> Bool {
  opaque
  every layout: Layout { not defies(setup, layout, blame, decisions) }
}

// A layout can only get round the blame by one of these options.
spec fn leaves_only(
  setup: Setup,
  blame: Blame,
  decisions: [Decision],
  choice: Choice,
  options: [Size],
) -> Bool {
  opaque
  every layout: Layout {
    not defies(setup, layout, blame, decisions)
      or any option in options { agrees(setup, layout, choice, option) }
  }
}

spec fn are_justified(setup: Setup, decisions: [Decision]) -> Bool {
  every at, decision in decisions { is_justified(setup, decision, decisions[..at]) }
}

spec fn is_justified(setup: Setup, decision: Decision, earlier: [Decision]) -> Bool {
  opaque
  every layout: Layout {
    not defies(setup, layout, decision.blame, earlier)
      or agrees(setup, layout, decision.choice, decision.option)
      or any option in decision.untried { agrees(setup, layout, decision.choice, option) }
  }
}

// The blame has the signal's request, and each bank whose voltage keeps the signal from a pin.
spec fn FitSearch.accounts_for(self, blame: Blame, signal: Size) -> Bool {
  request = @owners.get(signal) else return false
  state = @requests.get(request) else return false
  blame.requests.has(request) and every way in state.demand.ways {
    not state.is_open_to(way)
      or (way.choices.get(signal - state.first_signal) is some(groups)
        and has_closed_banks(blame.banks, groups, way.millivolts, @supplies()))
  }
}

spec fn has_closed_banks(
  banks: BitSet,
  groups: [BankPins],
  millivolts: Millivolts,
  supplies: [Millivolts?],
) -> Bool {
  every group in groups {
    not is_closed(supplies, group.bank, millivolts) or banks.has(group.bank)
  }
}

spec fn includes(blame: Blame, part: Blame) -> Bool {
  (every request: Size {
    not part.requests.has(request) or blame.requests.has(request)
  }) and every bank: Size { not part.banks.has(bank) or blame.banks.has(bank) }
}

spec fn pin_in(setup: Setup, layout: Layout, signal: Size) -> Pin? {
  request = try setup.owners.get(signal)
  (try layout.at(request)).pins.get(signal - try setup.first_signals.get(request))
}

proof fn takes_an_open_way(search: FitSearch, blame: Blame, layout: Layout, request: Size) {
  require search.is_laid_out(), search.is_as_decided(none), request < search.requests.size
  require defies(search.setup, layout, blame, search.decisions), blame.requests.has(request)
  claim layout.at(request) is some(placement) and any way in search.requests[request].demand.ways {
    search.requests[request].is_open_to(way) and way.admits(placement)
  }
}

proof fn blamed_bank_is_open(
  search: FitSearch,
  blame: Blame,
  layout: Layout,
  request: Size,
  placement: Placement,
  pin: Pin,
) {
  require search.is_laid_out(), search.is_as_decided(none)
  require defies(search.setup, layout, blame, search.decisions), blame.banks.has(pin.bank)
  require layout.at(request) == placement, placement.pins.has(pin)
  claim not is_closed(search.supplies(), pin.bank, placement.millivolts)
}

proof fn takes_an_offered_pin(search: FitSearch, blame: Blame, layout: Layout, signal: Size) {
  require search.is_ready(), search.accounts_for(blame, signal)
  require defies(search.setup, layout, blame, search.decisions)
  claim pin_in(search.setup, layout, signal) is some(pin)
    and is_among(pin, search.matching.choices[signal])

  spec request = search.owners[signal]
  spec state = search.requests[request]
  spec index = signal - state.first_signal
  prove search.has_offered(request)
  takes_an_open_way(search, blame, layout, request)
  if layout.at(request) is some(placement) {
    spec taken = placement.pins[index]
    if blame.banks.has(taken.bank) {
      blamed_bank_is_open(search, blame, layout, request, placement, taken)
    }
  }
}

proof fn crowd_is_short(search: FitSearch, blame: Blame, crowd: [Size], layout: Layout) {
  require search.is_ready(), is_crowd(crowd, search.matching.choices, search.matching.assigned)
  require every signal in crowd { search.accounts_for(blame, signal) }
  claim not defies(search.setup, layout, blame, search.decisions)

  if defies(search.setup, layout, blame, search.decisions) {
    spec held = crowd[1..].map(signal => search.matching.assigned.get(signal) else none)
    prove every signal in crowd {
      pin_in(search.setup, layout, signal) is not none
        and held.has(pin_in(search.setup, layout, signal))
    } by {
      takes_an_offered_pin(search, blame, layout, signal)
    }

    pigeonhole(crowd, signal => pin_in(search.setup, layout, signal), held)
  }
}

proof fn crowd_is_to_blame(search: FitSearch, blame: Blame, crowd: [Size]) {
  require search.is_ready(), is_crowd(crowd, search.matching.choices, search.matching.assigned)
  require every signal in crowd { search.accounts_for(blame, signal) }
  claim rules_out(search.setup, blame, search.decisions)

  prove every layout: Layout { not defies(search.setup, layout, blame, search.decisions) } by {
    crowd_is_short(search, blame, crowd, layout)
  }
}

// A jump back over a decision that isn't blamed loses nothing.
proof fn jump_is_safe(setup: Setup, blame: Blame, earlier: [Decision], last: Decision) {
  require rules_out(setup, blame, earlier + [last]), not blames(blame, last.choice)
  claim rules_out(setup, blame, earlier)
}

proof fn one_more_option_fails(
  setup: Setup,
  blame: Blame,
  merged: Blame,
  earlier: [Decision],
  last: Decision,
) {
  require rules_out(setup, blame, earlier + [last])
  require is_justified(setup, last, earlier)
  require includes(merged, blame), includes(merged, last.blame)
  claim leaves_only(setup, merged, earlier, last.choice, last.untried)
}

// The options leave out none of the request's routes or voltages, or none of the bank's.
spec fn are_all_options(setup: Setup, choice: Choice, options: [Size]) -> Bool {
  match choice {
    :route(request) => setup.demands.get(request) is some(demand) and every way in demand.ways {
      any option in options {
        demand.ways.get(option) is some(found) and found.route == way.route
      }
    }
    :voltage(request) => setup.demands.get(request) is some(demand) and every way in demand.ways {
      any option in options {
        demand.ways.get(option) is some(found) and found.millivolts == way.millivolts
      }
    }
    :supply(bank) => setup.banks.get(bank) is some(found)
      and every position in 0..found.voltages.size { options.has(Size(position)) }
  }
}

proof fn some_supply_agrees(
  setup: Setup,
  layout: Layout,
  bank: Size,
  options: [Size],
  request: Size,
  placement: Placement,
  pin: Pin,
) {
  require are_well_formed(setup), is_valid(setup, layout)
  require are_all_options(setup, :supply(bank), options)
  require layout.at(request) == placement, placement.pins.has(pin), pin.bank == bank
  claim any option in options { agrees(setup, layout, :supply(bank), option) }
}

// A request or a bank that the layout doesn't use agrees with any option, so the first will do.
proof fn some_option_agrees(setup: Setup, layout: Layout, choice: Choice, options: [Size]) {
  require are_well_formed(setup), is_valid(setup, layout)
  require options.size >= 1, are_all_options(setup, choice, options)
  claim any option in options { agrees(setup, layout, choice, option) }

  if not agrees(setup, layout, choice, options[0]) {
    match choice {
      :route(request) | :voltage(request) => if layout.at(request) is some(placement) {
        prove request < setup.demands.size and any_admits(setup.demands[request].ways, placement)
      }
      :supply(bank) => prove every request: Size {
        every pin in layout.at(request)?.pins else [] {
          pin.bank != bank or any option in options { agrees(setup, layout, choice, option) }
        }
      } by {
        if layout.at(request) is some(placement) and pin.bank == bank {
          some_supply_agrees(setup, layout, bank, options, request, placement, pin)
        }
      }
    }
  }
}

proof fn no_option_is_lost(
  setup: Setup,
  blame: Blame,
  earlier: [Decision],
  choice: Choice,
  options: [Size],
) {
  require are_well_formed(setup), are_all_options(setup, choice, options)
  claim options.is_empty() or leaves_only(setup, blame, earlier, choice, options)

  prove every layout: Layout {
    options.is_empty()
      or not is_valid(setup, layout)
      or any option in options { agrees(setup, layout, choice, option) }
  } by {
    if options.size > 0 and is_valid(setup, layout) {
      some_option_agrees(setup, layout, choice, options)
    }
  }
}

proof fn every_option_fails(setup: Setup, blame: Blame, earlier: [Decision], choice: Choice) {
  require leaves_only(setup, blame, earlier, choice, [])
  claim rules_out(setup, blame, earlier)
}

spec fn names(culprits: [Size], selected: [Size], blame: Blame) -> Bool {
  every request: Size {
    not blame.requests.has(request) or (request < selected.size and culprits.has(selected[request]))
  }
}

proof fn meeting_defies(
  setup: Setup,
  demands: [Demand],
  selected: [Size],
  blame: Blame,
  culprits: [Size],
  whole: Layout,
) {
  require is_selection(setup, demands, selected),
    is_ascending(selected),
    names(culprits, selected, blame)
  require meets(whole, demands, culprits)
  claim not rules_out(setup, blame, [])

  spec layout = Layout {
    placements: selected.map(position => if culprits.has(position) {
      whole.at(position)
    } else {
      none
    }),
  }

  prove every request: Size {
    layout.at(request)
      == if request < selected.size and culprits.has(selected[request]) {
        whole.at(selected[request])
      } else {
        none
      }
  }

  // The culprits' placements alone do what the blame says can't be done.
  prove defies(setup, layout, blame, [])
}

proof fn blame_is_a_conflict(
  setup: Setup,
  demands: [Demand],
  selected: [Size],
  blame: Blame,
  culprits: [Size],
) {
  require is_selection(setup, demands, selected),
    is_ascending(selected),
    names(culprits, selected, blame)
  require rules_out(setup, blame, [])
  claim not can_meet(demands, culprits)

  prove every whole: Layout { not meets(whole, demands, culprits) } by {
    if meets(whole, demands, culprits) {
      meeting_defies(setup, demands, selected, blame, culprits, whole)
    }
  }
}
