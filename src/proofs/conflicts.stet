// Why a conflict is real. A blame rules out every layout that places the blamed requests and agrees
// with the blamed decisions. That's so for a crowd, by counting pins, and each step back keeps it
// so. Once no decision is left, it rules out every layout of those requests.
part of search

spec fn Search.is_ready(self) -> Bool {
  @is_laid_out()
    and @has_offered_all()
    and @is_as_decided(none)
    and are_justified(@problem, @decisions)
}

// Each request that the layout places follows one of its ways, and no two of them clash.
spec fn is_valid(problem: Problem, layout: Layout) -> Bool {
  opaque
  layout.has_no_clash() and every request: Size {
    layout.at(request) is not some(placement)
      or (problem.demands.get(request) is some(demand) and any_admits(demand.ways, placement))
  }
}

spec fn agrees(problem: Problem, layout: Layout, choice: Choice, option: Int) -> Bool {
  opaque
  match choice {
    :route(request) => layout.at(request) is not some(placement)
      or (problem.demands.get(request) is some(demand)
        and demand.ways.get(option) is some(way)
        and placement.route == way.route)
    :voltage(request) => layout.at(request) is not some(placement)
      or (problem.demands.get(request) is some(demand)
        and demand.ways.get(option) is some(way)
        and placement.millivolts == way.millivolts)
    :supply(bank) => every request: Size {
      layout.at(request) is not some(placement) or every pin in placement.pins {
        pin.bank != bank
          or (problem.banks.get(bank) is some(found)
            and found.voltages.get(option) == placement.millivolts)
      }
    }
  }
}

spec fn blames(blame: Blame, choice: Choice) -> Bool {
  match choice {
    :route(request) | :voltage(request) => blame.requests.has(request)
    :supply(bank) => blame.banks.has(bank)
  }
}

// The layout does what the blame says can't be done.
spec fn defies(problem: Problem, layout: Layout, blame: Blame, decisions: [Decision]) -> Bool {
  is_valid(problem, layout)
    and (every request: Size {
      not blame.requests.has(request) or layout.at(request) is not none
    })
    and every decision in decisions {
      not blames(blame, decision.choice)
        or agrees(problem, layout, decision.choice, decision.option)
    }
}

spec fn rules_out(problem: Problem, blame: Blame, decisions: [Decision]) -> Bool {
  opaque
  every layout: Layout { not defies(problem, layout, blame, decisions) }
}

// A layout can only get round the blame by one of these options.
spec fn leaves_only(
  problem: Problem,
  blame: Blame,
  decisions: [Decision],
  choice: Choice,
  options: [Size],
) -> Bool {
  opaque
  every layout: Layout {
    not defies(problem, layout, blame, decisions)
      or any option in options { agrees(problem, layout, choice, option) }
  }
}

spec fn are_justified(problem: Problem, decisions: [Decision]) -> Bool {
  every at, decision in decisions { is_justified(problem, decision, decisions[..at]) }
}

spec fn is_justified(problem: Problem, decision: Decision, earlier: [Decision]) -> Bool {
  opaque
  every layout: Layout {
    not defies(problem, layout, decision.blame, earlier)
      or agrees(problem, layout, decision.choice, decision.option)
      or any option in decision.untried { agrees(problem, layout, decision.choice, option) }
  }
}

// The blame has the signal's request, and each bank whose voltage keeps the signal from a pin.
spec fn Search.accounts_for(self, blame: Blame, signal: Size) -> Bool {
  request = @owners.get(signal) else return false
  state = @requests.get(request) else return false
  blame.requests.has(request) and every way in state.demand.ways {
    not state.is_open_to(way)
      or (way.choices.get(signal - state.first_signal) is some(groups)
        and has_closed_banks(blame.banks, groups, way.millivolts, @supplies()))
  }
}

spec fn has_closed_banks(
  banks: BitSet,
  groups: [BankPins],
  millivolts: Millivolts,
  supplies: [Millivolts?],
) -> Bool {
  every group in groups {
    not is_closed(supplies, group.bank, millivolts) or banks.has(group.bank)
  }
}

spec fn includes(blame: Blame, part: Blame) -> Bool {
  (every request: Size {
    not part.requests.has(request) or blame.requests.has(request)
  }) and every bank: Size { not part.banks.has(bank) or blame.banks.has(bank) }
}

spec fn pin_in(problem: Problem, layout: Layout, signal: Size) -> Pin? {
  request = try problem.owners.get(signal)
  (try layout.at(request)).pins.get(signal - try problem.first_signals.get(request))
}

proof fn takes_an_open_way(search: Search, blame: Blame, layout: Layout, request: Size) {
  require search.is_laid_out(), search.is_as_decided(none), request < search.requests.size
  require defies(search.problem, layout, blame, search.decisions), blame.requests.has(request)
  claim layout.at(request) is some(placement) and any way in search.requests[request].demand.ways {
    search.requests[request].is_open_to(way) and way.admits(placement)
  }
}

proof fn blamed_bank_is_open(
  search: Search,
  blame: Blame,
  layout: Layout,
  request: Size,
  placement: Placement,
  pin: Pin,
) {
  require search.is_laid_out(), search.is_as_decided(none)
  require defies(search.problem, layout, blame, search.decisions), blame.banks.has(pin.bank)
  require layout.at(request) == placement, placement.pins.has(pin)
  claim not is_closed(search.supplies(), pin.bank, placement.millivolts)
}

proof fn takes_an_offered_pin(search: Search, blame: Blame, layout: Layout, signal: Size) {
  require search.is_ready(), search.accounts_for(blame, signal)
  require defies(search.problem, layout, blame, search.decisions)
  claim pin_in(search.problem, layout, signal) is some(pin)
    and is_among(pin, search.matching.choices[signal])

  spec request = search.owners[signal]
  spec state = search.requests[request]
  spec index = signal - state.first_signal
  prove search.has_offered(request)
  takes_an_open_way(search, blame, layout, request)
  if layout.at(request) is some(placement) {
    spec taken = placement.pins[index]
    if blame.banks.has(taken.bank) {
      blamed_bank_is_open(search, blame, layout, request, placement, taken)
    }
  }
}

proof fn crowd_is_short(search: Search, blame: Blame, crowd: [Size], layout: Layout) {
  require search.is_ready(), is_crowd(crowd, search.matching.choices, search.matching.assigned)
  require every signal in crowd { search.accounts_for(blame, signal) }
  claim not defies(search.problem, layout, blame, search.decisions)

  if defies(search.problem, layout, blame, search.decisions) {
    spec held = crowd[1..].map(signal => search.matching.assigned.get(signal) else none)
    prove every signal in crowd {
      pin_in(search.problem, layout, signal) is not none
        and held.has(pin_in(search.problem, layout, signal))
    } by {
      takes_an_offered_pin(search, blame, layout, signal)
    }

    pigeonhole(crowd, signal => pin_in(search.problem, layout, signal), held)
  }
}

proof fn crowd_is_to_blame(search: Search, blame: Blame, crowd: [Size]) {
  require search.is_ready(), is_crowd(crowd, search.matching.choices, search.matching.assigned)
  require every signal in crowd { search.accounts_for(blame, signal) }
  claim rules_out(search.problem, blame, search.decisions)

  prove every layout: Layout { not defies(search.problem, layout, blame, search.decisions) } by {
    crowd_is_short(search, blame, crowd, layout)
  }
}

// A jump back over a decision that isn't blamed loses nothing.
proof fn jump_is_safe(problem: Problem, blame: Blame, earlier: [Decision], last: Decision) {
  require rules_out(problem, blame, earlier + [last]), not blames(blame, last.choice)
  claim rules_out(problem, blame, earlier)
}

proof fn one_more_option_fails(
  problem: Problem,
  blame: Blame,
  merged: Blame,
  earlier: [Decision],
  last: Decision,
) {
  require rules_out(problem, blame, earlier + [last])
  require is_justified(problem, last, earlier)
  require includes(merged, blame), includes(merged, last.blame)
  claim leaves_only(problem, merged, earlier, last.choice, last.untried)
}

// The options leave out none of the request's routes or voltages, or none of the bank's.
spec fn are_all_options(problem: Problem, choice: Choice, options: [Size]) -> Bool {
  match choice {
    :route(request) => problem.demands.get(request) is some(demand) and every way in demand.ways {
      any option in options {
        demand.ways.get(option) is some(found) and found.route == way.route
      }
    }
    :voltage(request) => problem.demands.get(request) is some(demand) and every way in demand.ways {
      any option in options {
        demand.ways.get(option) is some(found) and found.millivolts == way.millivolts
      }
    }
    :supply(bank) => problem.banks.get(bank) is some(found)
      and every position in 0..found.voltages.size { options.has(Size(position)) }
  }
}

proof fn some_supply_agrees(
  problem: Problem,
  layout: Layout,
  bank: Size,
  options: [Size],
  request: Size,
  placement: Placement,
  pin: Pin,
) {
  require are_well_formed(problem), is_valid(problem, layout)
  require are_all_options(problem, :supply(bank), options)
  require layout.at(request) == placement, placement.pins.has(pin), pin.bank == bank
  claim any option in options { agrees(problem, layout, :supply(bank), option) }
}

// A request or a bank that the layout doesn't use agrees with any option, so the first will do.
proof fn some_option_agrees(problem: Problem, layout: Layout, choice: Choice, options: [Size]) {
  require are_well_formed(problem), is_valid(problem, layout)
  require options.size >= 1, are_all_options(problem, choice, options)
  claim any option in options { agrees(problem, layout, choice, option) }

  if not agrees(problem, layout, choice, options[0]) {
    match choice {
      :route(request) | :voltage(request) => if layout.at(request) is some(placement) {
        prove request < problem.demands.size
          and any_admits(problem.demands[request].ways, placement)
      }
      :supply(bank) => prove every request: Size {
        every pin in layout.at(request)?.pins else [] {
          pin.bank != bank or any option in options { agrees(problem, layout, choice, option) }
        }
      } by {
        if layout.at(request) is some(placement) and pin.bank == bank {
          some_supply_agrees(problem, layout, bank, options, request, placement, pin)
        }
      }
    }
  }
}

proof fn no_option_is_lost(
  problem: Problem,
  blame: Blame,
  earlier: [Decision],
  choice: Choice,
  options: [Size],
) {
  require are_well_formed(problem), are_all_options(problem, choice, options)
  claim options.is_empty() or leaves_only(problem, blame, earlier, choice, options)

  prove every layout: Layout {
    options.is_empty()
      or not is_valid(problem, layout)
      or any option in options { agrees(problem, layout, choice, option) }
  } by {
    if options.size > 0 and is_valid(problem, layout) {
      some_option_agrees(problem, layout, choice, options)
    }
  }
}

proof fn every_option_fails(problem: Problem, blame: Blame, earlier: [Decision], choice: Choice) {
  require leaves_only(problem, blame, earlier, choice, [])
  claim rules_out(problem, blame, earlier)
}

spec fn names(culprits: [Size], selected: [Size], blame: Blame) -> Bool {
  every request: Size {
    not blame.requests.has(request) or (request < selected.size and culprits.has(selected[request]))
  }
}

proof fn meeting_defies(
  problem: Problem,
  demands: [Demand],
  selected: [Size],
  blame: Blame,
  culprits: [Size],
  whole: Layout,
) {
  require is_selection(problem, demands, selected),
    is_ascending(selected),
    names(culprits, selected, blame)
  require meets(whole, demands, culprits)
  claim not rules_out(problem, blame, [])

  spec layout = Layout {
    placements: selected.map(position => if culprits.has(position) {
      whole.at(position)
    } else {
      none
    }),
  }

  prove every request: Size {
    layout.at(request)
      == if request < selected.size and culprits.has(selected[request]) {
        whole.at(selected[request])
      } else {
        none
      }
  }

  prove layout.has_no_clash()
  prove is_valid(problem, layout)
  prove defies(problem, layout, blame, [])
}

proof fn blame_is_a_conflict(
  problem: Problem,
  demands: [Demand],
  selected: [Size],
  blame: Blame,
  culprits: [Size],
) {
  require is_selection(problem, demands, selected),
    is_ascending(selected),
    names(culprits, selected, blame)
  require rules_out(problem, blame, [])
  claim not can_meet(demands, culprits)

  prove every whole: Layout { not meets(whole, demands, culprits) } by {
    if meets(whole, demands, culprits) {
      meeting_defies(problem, demands, selected, blame, culprits, whole)
    }
  }
}
