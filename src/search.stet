// Backtracks over two kinds of choice: which way a request takes, and which voltage a bank has.
//
// While a choice is open, a signal may take any pin that one of its options would give it. That's
// more than it really may, so if the signals can't be matched to pins even then, this is a dead
// end. If they can, and the pins happen to follow whole routes and agree on voltages, the search is
// done. Otherwise it makes one of the choices that the pins straddle.
//
// Each dead end says which requests and banks are to blame. The search jumps back over any choice
// that isn't among them, and the blame that's left when no choice remains is a conflict.
import bitset { BitSet }
import ./budget { Budget }
import ./chip { Bank }
import ./matching { Matching }
import ./pins { BankPins, Pin }
import ./voltage { Millivolts }
import ./ways { Way }
import ./layout { Placement }

// What one request needs. It has at least one signal.
pub data Demand { signal_count: Size, ways: List<Way> }

// `placed` has a placement for each selected demand. `conflict` has the positions of some selected
// demands that can't all be met, in the order in which they were selected.
pub type Outcome = placed(List<Placement>) | conflict(List<Size>)

// Fits the demands at the selected positions. If the budget runs out, it fails and has no Outcome.
pub fn solve(banks: [Bank], demands: [Demand], selected: [Size], edit budget: Budget) -> Outcome {
  claim fails == Budget.spend failed _

  var search = Search.new(banks, demands, selected)
  for request in 0..selected.size { search.offer_pins(request, edit budget) }
  loop {
    if search.matching.complete(edit budget) is some(crowd) {
      if search.backtrack(search.blame_for(crowd), edit budget) is some(blame) {
        return :conflict(blame.requests.list().map(request => selected[request]))
      }
    } else {
      match search.inspect(edit budget) {
        :settled(ways) => return :placed(search.placements(ways))
        :straddles(choice) =>
          search.decide(Decision { choice, option: 0, blame: Blame {} }, edit budget)
      }
    }
  }
}

type Choice = way(request: Size) | supply(bank: Size)

// These requests can't all be met, given the ways that are chosen for them and the voltages that
// are chosen for these banks.
data Blame { requests: BitSet = BitSet.new(), banks: BitSet = BitSet.new() }

// `blame` is why the earlier options failed.
data Decision { choice: Choice, option: Size, blame: Blame }

// `settled` has the way that each request's pins follow.
type Inspection = settled(List<Size>) | straddles(Choice)

// Here a request is a position among the selected demands, and the signals of all the requests are
// numbered in a row.
type RequestState {
  demand: read Demand,
  first_signal: Size,
  way: Size? = none,
  dead_ends: Size = 0,
}

// `users` are the requests that have a way with a pin in the bank.
type BankState {
  voltages: [Millivolts],
  users: List<Size> = [],
  supply: Millivolts? = none,
  dead_ends: Size = 0,
}

type Search {
  requests: List<RequestState>,
  banks: List<BankState>,
  owners: List<Size>,  // for each signal, its request
  matching: Matching,
  decisions: List<Decision> = [],
}

fn Search.new(chip_banks: [Bank], demands: [Demand], selected: [Size]) -> Search {
  var banks = chip_banks.map(bank => BankState { voltages: bank.voltages })
  var requests = List<RequestState>(), owners = List<Size>()
  for request, position in selected {
    demand = demands[position]
    requests.push(RequestState { demand, first_signal: owners.size })
    owners.grow_by(demand.signal_count, request)
    for way in demand.ways {
      for groups in way.choices {
        for group in groups {
          edit users = banks[group.bank].users
          if users.last() != request { users.push(request) }
        }
      }
    }
  }

  matching = Matching.new(owners.size, banks.size)
  Search { requests, banks, owners, matching }
}

inline fn RequestState.is_open_to(self, way: Size) -> Bool { @way is none or @way == way }

inline fn BankState.is_open_to(self, millivolts: Millivolts) -> Bool {
  @supply is none or @supply == millivolts
}

// Tells the matching which pins the request's signals may take, under the choices made so far.
fn Search.offer_pins(edit self, request: Size, edit budget: Budget) {
  state = @requests[request]
  budget.spend(state.demand.signal_count)
  var offered = List<BankPins>()
  for signal in 0..state.demand.signal_count {
    offered.clear()
    for position, way in state.demand.ways {
      if not state.is_open_to(position) { continue }
      for group in way.choices[signal] {
        if @banks[group.bank].is_open_to(way.millivolts) { offered.push(group) }
      }
    }

    @matching.set_choices(state.first_signal + signal, offered)
  }
}

// Makes a choice, or reopens it if the option is none.
fn Search.set(edit self, choice: Choice, option: Size?, edit budget: Budget) {
  match choice {
    :way(request) => {
      @requests[request].way = option
      @offer_pins(request, edit budget)
    }
    :supply(bank) => {
      @banks[bank].supply = option.map(position => @banks[bank].voltages[position])
      for at in 0..@banks[bank].users.size { @offer_pins(@banks[bank].users[at], edit budget) }
    }
  }
}

fn Search.decide(edit self, take decision: Decision, edit budget: Budget) {
  @set(decision.choice, decision.option, edit budget)
  @decisions.push(decision)
}

// A crowd is the fault of its own requests, and of each bank whose voltage keeps it from a pin.
fn Search.blame_for(edit self, crowd: [Size]) -> Blame {
  var blame = Blame {}
  for signal in crowd {
    state = @requests[@owners[signal]]
    blame.requests.add(@owners[signal])
    for position, way in state.demand.ways {
      if not state.is_open_to(position) { continue }
      for group in way.choices[signal - state.first_signal] {
        if not @banks[group.bank].is_open_to(way.millivolts) { blame.banks.add(group.bank) }
      }
    }
  }

  for request in blame.requests.iter() { @requests[request].dead_ends += 1 }
  for bank in blame.banks.iter() { @banks[bank].dead_ends += 1 }
  blame
}

// Moves on to the next option of the latest choice that's to blame. If there's no such option, it
// returns the blame, which then holds whatever is chosen.
fn Search.backtrack(edit self, take blame: Blame, edit budget: Budget) -> Blame? {
  while @decisions.pop() is some(decision) {
    (is_blamed, option_count) = match decision.choice {
      :way(request) => (blame.requests.has(request), @requests[request].demand.ways.size)
      :supply(bank) => (blame.banks.has(bank), @banks[bank].voltages.size)
    }

    if is_blamed {
      blame.requests.add_all(decision.blame.requests)
      blame.banks.add_all(decision.blame.banks)
      if decision.option + 1 < option_count {
        @decide(
          Decision { choice: decision.choice, option: decision.option + 1, blame },
          edit budget,
        )
        return none
      }
    }

    @set(decision.choice, none, edit budget)
  }

  blame
}

// Sees whether the matched pins are a real answer. If they straddle several choices, it picks the
// one that has been in the most dead ends, so that the hard part of a board is tried first.
fn Search.inspect(self, edit budget: Budget) -> Inspection {
  budget.spend(@owners.size)
  var supplies = @banks.map(bank => bank.supply), ways = List<Size>(), hardest: Choice? = none
  for request in 0..@requests.size {
    match @settle(request, edit supplies) {
      :follows(way) => ways.push(way)
      :straddles(choice) => if hardest is not some(other)
          or @dead_ends(choice) > @dead_ends(other) {
        hardest = choice
      }
    }
  }

  if hardest is some(choice) { :straddles(choice) } else { :settled(ways) }
}

type Settling = follows(way: Size) | straddles(Choice)

// Looks for a way that the request's pins follow, at a voltage that agrees with the supplies that
// earlier requests have pencilled in, and pencils in its own. A choice that it returns is open.
fn Search.settle(self, request: Size, edit supplies: [Millivolts?]) -> Settling {
  state = @requests[request]
  var straddled = Choice.way(request)
  for position, way in state.demand.ways {
    if not state.is_open_to(position) or not @follows(state, way) { continue }
    if @clashing_bank(state, way, supplies) is some(bank) {
      straddled = :supply(bank)
      continue
    }

    for signal in 0..state.demand.signal_count {
      supplies[@pin_of(state, signal).bank] = way.millivolts
    }

    return :follows(position)
  }

  :straddles(straddled)
}

fn Search.follows(self, state: RequestState, way: Way) -> Bool {
  for signal, groups in way.choices {
    pin = @pin_of(state, signal)
    if not @banks[pin.bank].is_open_to(way.millivolts) or not groups.any(group => group.has(pin)) {
      return false
    }
  }

  true
}

fn Search.clashing_bank(self, state: RequestState, way: Way, supplies: [Millivolts?]) -> Size? {
  for signal in 0..state.demand.signal_count {
    bank = @pin_of(state, signal).bank
    if supplies[bank] is some(supply) and supply != way.millivolts { return bank }
  }

  none
}

fn Search.dead_ends(self, choice: Choice) -> Size {
  match choice {
    :way(request) => @requests[request].dead_ends
    :supply(bank) => @banks[bank].dead_ends
  }
}

inline fn Search.pin_of(self, state: RequestState, signal: Size) -> Pin {
  @matching.pin_of(state.first_signal + signal)
}

fn Search.placements(self, ways: [Size]) -> List<Placement> {
  List.filled_by(@requests.size, request => {
    state = @requests[request]
    way = state.demand.ways[ways[request]]
    pins = List.filled_by(state.demand.signal_count, signal => @pin_of(state, signal))
    Placement { route: way.route, millivolts: way.millivolts, pins }
  })
}
