// Why the pins that the search settles on are a real answer.
part of fit_search

spec fn FitSearch.pin_at(self, signal: Int) -> Pin? {
  if 0 <= signal < @matching.assigned.size { @matching.assigned[signal] } else { none }
}

// A supply that has been pencilled in isn't changed.
spec fn keeps_supplies(supplies: [Millivolts?], before: [Millivolts?]) -> Bool {
  supplies.size == before.size
    and every bank, supply in before { supply is none or supplies[bank] == supply }
}

// The request's pins follow this way, in banks that have its voltage.
spec fn FitSearch.is_pencilled(
  self,
  request: Int,
  position: Size,
  supplies: [Millivolts?],
) -> Bool {
  state = @requests.get(request) else return false
  way = state.demand.ways.get(position) else return false
  way.choices.size == state.demand.signal_count and every signal, groups in way.choices {
    @pin_at(state.first_signal + signal) is some(pin)
      and is_among(pin, groups)
      and pin.bank < supplies.size
      and supplies[pin.bank] == way.millivolts
  }
}

spec fn FitSearch.are_pencilled(self, ways: [Size], supplies: [Millivolts?]) -> Bool {
  every request, position in ways { @is_pencilled(request, position, supplies) }
}

spec fn FitSearch.is_settled(self, ways: [Size]) -> Bool {
  ways.size == @requests.size and any supplies: List<Millivolts?> { @are_pencilled(ways, supplies) }
}

// Each request has a placement that follows one of its ways, and no two of them clash.
spec fn FitSearch.is_met_by(self, placements: [Placement]) -> Bool {
  placements.size == @requests.size
    and Layout.of(placements).has_no_clash()
    and every request, demand in @setup.demands { any_admits(demand.ways, placements[request]) }
}

spec fn FitSearch.is_placement(self, request: Int, position: Size, placement: Placement) -> Bool {
  state = @requests.get(request) else return false
  way = state.demand.ways.get(position) else return false
  placement.route == way.route
    and placement.millivolts == way.millivolts
    and placement.pins.size == state.demand.signal_count
    and every signal, pin in placement.pins { @pin_at(state.first_signal + signal) == pin }
}

proof fn pins_are_apart(
  search: FitSearch,
  ways: [Size],
  supplies: [Millivolts?],
  placements: [Placement],
  a: Int,
  b: Int,
) {
  require search.is_laid_out(), ways.size == search.requests.size, placements.size == ways.size
  require 0 <= a < ways.size, 0 <= b < ways.size
  require search.is_pencilled(a, ways[a], supplies), search.is_placement(a, ways[a], placements[a])
  require search.is_pencilled(b, ways[b], supplies), search.is_placement(b, ways[b], placements[b])
  claim every i, pin in placements[a].pins {
    every j, other in placements[b].pins {
      (pin != other or (a == b and i == j))
        and (pin.bank != other.bank or placements[a].millivolts == placements[b].millivolts)
    }
  } by {
    spec first = search.requests[a].first_signal + i
    spec second = search.requests[b].first_signal + j
    prove search.owners[first] == a and search.owners[second] == b
  }
}

proof fn settled_pins_are_valid(search: FitSearch, ways: [Size], placements: [Placement]) {
  require search.is_laid_out(), search.is_settled(ways), placements.size == ways.size
  require every request, position in ways {
    search.is_placement(request, position, placements[request])
  }

  claim Layout.of(placements).has_no_clash()
  claim every request, demand in search.setup.demands {
    any_admits(demand.ways, placements[request])
  }

  prove every supplies: List<Millivolts?> {
    if search.are_pencilled(ways, supplies) {
      Layout.of(placements).has_no_clash() and every request, demand in search.setup.demands {
        any_admits(demand.ways, placements[request])
      }
    }
  } by {
    pencilled_pins_are_valid(search, ways, supplies, placements)
  }
}

proof fn pencilled_pins_are_valid(
  search: FitSearch,
  ways: [Size],
  supplies: [Millivolts?],
  placements: [Placement],
) {
  require search.is_laid_out(), ways.size == search.requests.size, placements.size == ways.size
  require search.are_pencilled(ways, supplies)
  require every request, position in ways {
    search.is_placement(request, position, placements[request])
  }

  claim Layout.of(placements).has_no_clash()
  claim every request, demand in search.setup.demands {
    any_admits(demand.ways, placements[request])
  }

  prove every a, first in placements {
    every b, second in placements {
      every i, pin in first.pins {
        every j, other in second.pins {
          (pin != other or (a == b and i == j))
            and (pin.bank != other.bank or first.millivolts == second.millivolts)
        }
      }
    }
  } by {
    pins_are_apart(search, ways, supplies, placements, a, b)
  }
}

// Moving placements to other positions can't make them clash, as long as none is repeated.
proof fn moving_adds_no_clash(from: Layout, to: Layout, origins: [Int]) {
  require from.has_no_clash(), origins.size == to.placements.size
  require every position, origin in origins { to.at(position) == from.at(origin) }
  require every a in 0..origins.size {
    every b in 0..origins.size { a == b or origins[a] != origins[b] or to.at(a) is none }
  }

  claim to.has_no_clash()
}

// The same placements, each at its demand's position.
proof fn placing_meets(placements: [Placement], demands: [Demand], selected: [Size]) {
  require places(placements, demands, selected), is_ascending(selected)
  claim can_meet(demands, selected)

  spec origins = range_list(0, demands.size)
    .map(position => Int(selected.find_where(each => each == position) else -1))
  spec layout = Layout { placements: origins.map(origin => Layout.of(placements).at(origin)) }
  moving_adds_no_clash(Layout.of(placements), layout, origins)
}
