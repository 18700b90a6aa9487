// The search's records stay in step with its decisions, and the matching is never offered fewer
// pins than those decisions leave.
part of fit_search

// What stays the same throughout a search. As in a FitSearch, a request is a position among the
// selected demands.
spec data Setup {
  banks: List<Bank>,
  demands: List<Demand>,
  first_signals: List<Size>,
  owners: List<Size>,
  users: List<List<Size>>,
}

spec fn is_selection(setup: Setup, demands: [Demand], selected: [Size]) -> Bool {
  setup.demands.size == selected.size and every request, position in selected {
    position < demands.size and setup.demands[request] == demands[position]
  }
}

// Each request has its own run of signals.
spec fn is_numbered(setup: Setup) -> Bool {
  opaque
  setup.first_signals.size == setup.demands.size
    and (every request, demand in setup.demands {
      first = setup.first_signals[request]
      first + demand.signal_count <= setup.owners.size
        and every signal in first..first + demand.signal_count { setup.owners[signal] == request }
    })
    and every signal, request in setup.owners {
      request < setup.demands.size
        and 0 <= signal - setup.first_signals[request] < setup.demands[request].signal_count
    }
}

spec fn lists_its_users(setup: Setup) -> Bool {
  opaque
  every request, demand in setup.demands {
    every way in demand.ways {
      every groups in way.choices {
        every group in groups {
          setup.users.get(group.bank) is some(users) and users.has(Size(request))
        }
      }
    }
  }
}

spec fn are_well_formed(setup: Setup) -> Bool {
  opaque
  every demand in setup.demands { is_well_formed(setup.banks, demand) }
}

spec fn FitSearch.is_laid_out(self) -> Bool {
  is_numbered(@setup)
    and lists_its_users(@setup)
    and are_well_formed(@setup)
    and @owners == @setup.owners
    and @matching.choices.size == @owners.size
    and @requests.size == @setup.demands.size
    and @requests.size == @setup.first_signals.size
    and @banks.size == @setup.banks.size
    and @banks.size == @setup.users.size
    and (every request, state in @requests {
      state.demand == @setup.demands[request]
        and state.first_signal == @setup.first_signals[request]
    })
    and every bank, state in @banks {
      state.voltages == @setup.banks[bank].voltages and state.users == @setup.users[bank]
    }
}

// The matching may give a signal any pin of an open way, in a bank that's open to its voltage.
spec fn offers(
  offered: [BankPins],
  signal: Int,
  ways: [Way],
  state: RequestState,
  supplies: [Millivolts?],
) -> Bool {
  every way in ways {
    not state.is_open_to(way)
      or way.choices.get(signal) is not some(groups)
      or every group in groups {
        is_closed(supplies, group.bank, way.millivolts) or offered.has(group)
      }
  }
}

spec fn is_closed(supplies: [Millivolts?], bank: Size, millivolts: Millivolts) -> Bool {
  bank < supplies.size and supplies[bank] is some(supply) and supply != millivolts
}

spec fn FitSearch.supplies(self) -> [Millivolts?] { @banks.map(state => state.supply) }

spec fn FitSearch.has_offered(self, request: Int) -> Bool {
  @requests.get(request) is some(state) and every signal in 0..state.demand.signal_count {
    @matching.choices.get(state.first_signal + signal) is some(offered)
      and offers(offered, signal, state.demand.ways, state, @supplies())
  }
}

spec fn FitSearch.has_offered_all(self) -> Bool {
  every request in 0..@requests.size { @has_offered(request) }
}

spec fn FitSearch.is_set_to(self, choice: Choice, option: Size?) -> Bool {
  match choice {
    :route(request) => @requests.get(request) is some(state)
      and if option is some(position) {
        state.demand.ways.get(position) is some(way) and state.route == way.route
      } else {
        state.route is none
      }
    :voltage(request) => @requests.get(request) is some(state)
      and if option is some(position) {
        state.demand.ways.get(position) is some(way) and state.millivolts == way.millivolts
      } else {
        state.millivolts is none
      }
    :supply(bank) => @banks.get(bank) is some(state)
      and if option is some(position) {
        state.voltages.get(position) is some(supply) and state.supply == supply
      } else {
        state.supply is none
      }
  }
}

// Each choice that has been made is among the decisions, except for one that's being changed.
spec fn FitSearch.is_as_decided(self, changing: Choice?) -> Bool {
  (every request, state in @requests {
    state.route is none or changing == Choice.route(Size(request)) or any decision in @decisions {
      decision.choice == Choice.route(Size(request))
        and state.demand.ways.get(decision.option) is some(way)
        and state.route == way.route
    }
  })
    and (every request, state in @requests {
      state.millivolts is none
        or changing == Choice.voltage(Size(request))
        or any decision in @decisions {
          decision.choice == Choice.voltage(Size(request))
            and state.demand.ways.get(decision.option) is some(way)
            and state.millivolts == way.millivolts
        }
    })
    and every bank, state in @banks {
      state.supply is not some(supply)
        or changing == Choice.supply(Size(bank))
        or any decision in @decisions {
          decision.choice == Choice.supply(Size(bank))
            and state.voltages.get(decision.option) == supply
        }
    }
}

spec fn are_used_by(banks: [BankState], request: Size, groups: [BankPins]) -> Bool {
  every group in groups {
    group.bank < banks.size and banks[group.bank].users.has(request)
  }
}

spec fn lists_user(banks: [BankState], request: Size, ways: [Way]) -> Bool {
  every way in ways {
    every groups in way.choices { are_used_by(banks, request, groups) }
  }
}

spec fn has_more_users(banks: [BankState], before: [BankState]) -> Bool {
  banks.size == before.size and every bank, was in before {
    banks[bank].voltages == was.voltages
      and banks[bank].supply == was.supply
      and every user in was.users { banks[bank].users.has(user) }
  }
}

spec fn has_users(banks: [BankState], chip_banks: [Bank], requests: [RequestState]) -> Bool {
  banks.size == chip_banks.size
    and (every bank, state in banks {
      state.voltages == chip_banks[bank].voltages and state.supply is none
    })
    and every request, state in requests { lists_user(banks, Size(request), state.demand.ways) }
}

// A bank's voltage makes no difference to a request that isn't among its users.
proof fn others_are_still_offered(before: FitSearch, after: FitSearch, bank: Size) {
  require before.is_laid_out(), before.has_offered_all(), bank < before.banks.size
  require identical(after.requests, before.requests),
    after.matching.choices == before.matching.choices
  require after.banks.size == before.banks.size
  require every other, state in before.banks {
    other == bank or after.banks[other].supply == state.supply
  }

  claim every request in 0..after.requests.size {
    after.has_offered(request) or before.banks[bank].users.has(Size(request))
  }
}
