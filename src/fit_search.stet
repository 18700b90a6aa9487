// The fit search, which finds any fit or else a conflict. It backtracks over three kinds of choice:
// a request's route, its voltage, and a bank's supply.
//
// While a choice is open, a signal may take any pin that one of its options would give it. That's
// more than it really may, so if the signals can't be matched to pins even then, this is a dead
// end. If they can, and the pins happen to follow whole routes and agree on voltages, the search is
// done. Otherwise it makes one of the choices that the pins straddle.
//
// Each dead end says which requests and banks are to blame. The search jumps back over any choice
// that isn't among them, and the blame that's left when no choice remains is a conflict.
//
// This file makes the answers right. What only orders the search is in fit_order.stet.
part fit_order, proofs/offers, proofs/conflicts, proofs/placements

import bitset { BitSet }
import ./board { Request }
import ./budget { Budget }
import ./chip { Bank, BankSize, Chip }
import ./choice { Choice, Inspection }
import ./layout { Layout, Placement, is_among }
import ./matching { Matching, is_crowd }
import ./pins { BankPins, Pin }
import ./voltage { Millivolts }
import ./ways { Way, any_admits }

// What one request needs. It has at least one signal. Gpio has no route to choose.
pub data Demand { signal_count: Size, is_gpio: Bool, ways: List<Way> }

pub fn Demand.new(target: Chip, request: Request) -> Demand {
  Demand {
    signal_count: request.signals.size,
    is_gpio: request.is_gpio(),
    ways: ways.of(target, request),
  }
}

// `placed` has a placement for each selected demand. `conflict` has the positions of some selected
// demands that can't all be met, in the order in which they were selected.
pub type Outcome = placed(List<Placement>) | conflict(List<Size>)

// Each way has a list of pins for each signal, in banks that support the way's voltage.
pub spec fn is_well_formed(banks: [Bank], demand: Demand) -> Bool {
  (every way in demand.ways { way.choices.size == demand.signal_count })
    and every placement: Placement {
      not any_admits(demand.ways, placement) or every pin in placement.pins {
        banks.get(pin.bank) is some(bank) and bank.voltages.has(placement.millivolts)
      }
    }
}

pub spec fn is_ascending(positions: [Size]) -> Bool {
  every i in 0..positions.size {
    every j in 0..i { positions[j] < positions[i] }
  }
}

pub spec fn meets(layout: Layout, demands: [Demand], chosen: [Size]) -> Bool {
  layout.has_no_clash() and every position in chosen {
    demands.get(position) is some(demand)
      and layout.at(position) is some(placement)
      and any_admits(demand.ways, placement)
  }
}

pub spec fn can_meet(demands: [Demand], chosen: [Size]) -> Bool {
  opaque
  any layout: Layout { meets(layout, demands, chosen) }
}

// Each placement follows a way of the demand that was selected there, and no two of them clash.
pub spec fn places(placements: [Placement], demands: [Demand], selected: [Size]) -> Bool {
  placements.size == selected.size
    and Layout.of(placements).has_no_clash()
    and every request, position in selected {
      demands.get(position) is some(demand) and any_admits(demand.ways, placements[request])
    }
}

// Fits the demands at the selected positions. If the budget runs out, it fails and has no Outcome.
pub fn solve(banks: [Bank], demands: [Demand], selected: [Size], edit budget: Budget) -> Outcome {
  proved require is_ascending(selected), every demand in demands { is_well_formed(banks, demand) }
  claim fails == Budget.spend failed _
  claim if succeeds and result is :conflict(culprits) {
    not can_meet(demands, culprits)
      and is_ascending(culprits)
      and every culprit in culprits { selected.has(culprit) }
  }

  claim if succeeds and result is :placed(found) {
    places(found, demands, selected) and can_meet(demands, selected)
  }

  var search = FitSearch.new(banks, demands, selected)
  budget.begin_search(search.mask_count())
  budget.spend(signals: 0, masks: search.mask_count())  // Narrowing sets up many searches.
  spec setup = search.setup
  for request in 0..selected.size {
    invariant every done in 0..request { search.has_offered(done) }

    search.offer_pins(request, edit budget)
  }

  loop {
    invariant search.setup == setup and search.is_ready()

    if search.matching.complete(edit budget) is some(crowd) {
      blamed = search.blame_for(crowd, edit budget)
      if search.backtrack(blamed, edit budget) is some(blame) {
        culprits = blame.requests.list().map(request => selected[request])
        proof blame_is_a_conflict(setup, demands, selected, blame, culprits)
        return :conflict(culprits)
      }
    } else {
      match search.inspect(edit budget) {
        :settled(placements) => {
          proof placing_meets(placements, demands, selected)
          return :placed(placements)
        }
        :straddles(choice) => {
          search.order.work_on(choice, budget)
          options = search.options(choice, edit budget)
          proof no_option_is_lost(setup, Blame {}, search.decisions, choice, options)
          search.decide(choice, options, Blame {}, edit budget)
        }
      }
    }
  }
}

// These requests can't all be met, given the routes and voltages that are chosen for them and the
// supplies that are chosen for these banks.
data Blame { requests: BitSet = BitSet.new(), banks: BitSet = BitSet.new() }

// A request's option is the position of a way that has that route or voltage, and a bank's is a
// position among its voltages. `blame` is why the earlier options failed.
data Decision { choice: Choice, option: Size, untried: List<Size>, blame: Blame }

// Here a request is a position among the selected demands, and the signals of all the requests are
// numbered in a row.
type RequestState {
  demand: read Demand,
  first_signal: Size,
  mask_count: Size,  // in all of its ways
  route: Size? = none,
  millivolts: Millivolts? = none,
}

// `users` are the requests that have a way with a pin in the bank.
type BankState {
  size: BankSize,
  voltages: [Millivolts],
  users: List<Size> = [],
  supply: Millivolts? = none,
}

type FitSearch {
  requests: List<RequestState>,
  banks: List<BankState>,
  owners: List<Size>,  // for each signal, its request
  order: Order,
  matching: Matching,
  decisions: List<Decision> = [],
  setup: ProofOnly<Setup>,

  // This belongs to `offer_pins`, and is only kept here to save allocations.
  offered: List<BankPins> = [],
}

fn FitSearch.new(chip_banks: [Bank], demands: [Demand], selected: [Size]) -> FitSearch {
  proved require every demand in demands { is_well_formed(chip_banks, demand) }
  claim is_selection(result.setup, demands, selected) and result.is_laid_out()
  claim result.decisions.is_empty() and result.is_as_decided(none)

  var banks = chip_banks.map(bank => BankState { size: bank.size, voltages: bank.voltages })
  var requests = List<RequestState>(), owners = List<Size>()
  for request, position in selected {
    invariant has_users(banks, chip_banks, requests)

    demand = demands[position]
    mask_count = ways.mask_count(demand.ways)
    requests.push(RequestState { demand, first_signal: owners.size, mask_count })
    owners.grow_by(demand.signal_count, request)
    add_user(edit banks, request, demand)
  }

  matching = Matching.new(owners.size, banks.size)
  spec setup = Setup {
    banks: copy chip_banks,
    demands: requests.map(state => copy state.demand),
    first_signals: requests.map(state => state.first_signal),
    owners,
    users: banks.map(state => state.users),
  }

  order = Order.new(requests.size, banks)
  FitSearch { requests, banks, owners, order, matching, setup: proof_only(setup) }
}

fn add_user(edit banks: [BankState], request: Size, demand: Demand) {
  claim has_more_users(banks, old banks) and lists_user(banks, request, demand.ways)

  for way in demand.ways {
    for groups in way.choices {
      for group in groups {
        edit users = banks[group.bank].users
        if users.last() != request { users.push(request) }
      }
    }
  }
}

// What a pass over the whole search looks at. A bank counts as one mask.
fn FitSearch.mask_count(self) -> Size { @banks.size + @requests.sum(state => state.mask_count) }

inline fn RequestState.is_open_to(self, way: Way) -> Bool {
  (@route is none or @route == way.route) and (@millivolts is none or @millivolts == way.millivolts)
}

inline fn BankState.is_open_to(self, millivolts: Millivolts) -> Bool {
  @supply is none or @supply == millivolts
}

// Tells the matching which pins the request's signals may take, under the choices made so far.
fn FitSearch.offer_pins(edit self, request: Size, edit budget: Budget) {
  proved require @is_laid_out()
  claim fails == Budget.spend failed _
  claim @is_laid_out()
  claim if succeeds { @has_offered(request) }
  claim every other in 0..@requests.size {
    other == request or not (old self).has_offered(other) or @has_offered(other)
  }

  state = @requests[request]
  budget.spend(signals: state.demand.signal_count, masks: state.mask_count)
  var offered = replace(edit @offered, [])
  for signal in 0..state.demand.signal_count {
    // Saying this keeps the proof short.
    invariant every done in 0..signal {
      @matching.choices.get(state.first_signal + done) is some(groups)
        and offers(groups, done, state.demand.ways, state, @supplies())
    }

    offered.clear()
    for position, way in state.demand.ways {
      invariant offers(offered, signal, state.demand.ways[..position], state, @supplies())

      if not state.is_open_to(way) { continue }
      for group in way.choices[signal] {
        if @banks[group.bank].is_open_to(way.millivolts) { offered.push(group) }
      }
    }

    @matching.set_choices(state.first_signal + signal, offered)
  }

  @offered = offered
}

// Makes a choice, or reopens it if the option is none.
fn FitSearch.set(edit self, choice: Choice, option: Size?, edit budget: Budget) {
  proved require @is_laid_out() and @has_offered_all() and @is_as_decided(choice)
  claim if succeeds {
    @is_laid_out() and @has_offered_all() and @is_as_decided(choice) and @is_set_to(choice, option)
  }

  match choice {
    :route(request) => {
      edit state = @requests[request]
      state.route = if option is some(position) { state.demand.ways[position].route } else { none }
      @offer_pins(request, edit budget)
    }
    :voltage(request) => {
      edit state = @requests[request]
      state.millivolts = option.map(position => state.demand.ways[position].millivolts)
      @offer_pins(request, edit budget)
    }
    :supply(bank) => {
      @banks[bank].supply = option.map(position => @banks[bank].voltages[position])
      proof others_are_still_offered(old self, self, bank)
      for at in 0..@banks[bank].users.size {
        invariant @is_laid_out()
        invariant every request in 0..@requests.size {
          @has_offered(request)
            or any later in at..@banks[bank].users.size { @banks[bank].users[later] == request }
        }

        @offer_pins(@banks[bank].users[at], edit budget)
      }
    }
  }
}

// Returns a choice's options, in the order in which to try them.
fn FitSearch.options(self, choice: Choice, edit budget: Budget) -> List<Size> {
  proved require @is_laid_out()
  claim fails == Budget.spend failed _
  claim if succeeds { are_all_options(@setup, choice, result) }

  match choice {
    :route(request) =>
      one_way_for_each(@requests[request].demand.ways, way => way.route, edit budget)
    :voltage(request) =>
      one_way_for_each(@requests[request].demand.ways, way => way.millivolts, edit budget)
    :supply(bank) => {
      state = @banks[bank]
      budget.spend(signals: state.voltages.size, masks: 0)
      scores = @order.supply_scores(bank, @requests, @banks)
      List
        .filled_by(state.voltages.size, position => Size(position))
        .sorted_by(position => -scores[position])
    }
  }
}

// Returns the position of the first way with each key.
fn one_way_for_each<K: Key + Plain>(
  ways: [Way],
  key: fn(Way) -> K,
  edit budget: Budget,
) -> List<Size> {
  claim fails == Budget.spend failed _
  claim if succeeds {
    every way in ways {
      any first in result { first < ways.size and key(ways[first]) == key(way) }
    }
  }

  budget.spend(signals: ways.size, masks: 0)
  var firsts = List<Size>(), seen = Set<K>()
  for position, way in ways {
    // Every key so far has been seen, and each one that was seen has its way.
    invariant every done in ways[..position] { seen.has(key(done)) }
    invariant every found in seen {
      any first in firsts { first < ways.size and key(ways[first]) == found }
    }

    if seen.add(key(way)) { firsts.push(position) }
  }

  firsts
}

// Takes the first of the options. `blame` is why any others have already failed.
fn FitSearch.decide(
  edit self,
  choice: Choice,
  take options: List<Size>,
  take blame: Blame,
  edit budget: Budget,
) {
  proved require @is_laid_out() and @has_offered_all() and @is_as_decided(choice)
  proved require are_justified(@setup, @decisions)
  proved require options.is_empty() or leaves_only(@setup, blame, @decisions, choice, options)
  claim fails == Budget.spend failed _
  claim if succeeds { @is_ready() }

  option = options.remove(0)
  @set(choice, option, edit budget)
  @decisions.push(Decision { choice, option, untried: options, blame })
}

// A crowd is the fault of its own requests, and of each bank whose voltage keeps it from a pin.
fn FitSearch.blame_for(edit self, crowd: [Size], edit budget: Budget) -> Blame {
  proved require @is_ready() and is_crowd(crowd, @matching.choices, @matching.assigned)
  claim fails == Budget.spend failed _
  claim if succeeds { @is_ready() and rules_out(@setup, result, @decisions) }

  var blame = Blame {}
  for at, signal in crowd {
    // The blame has all that keeps each signal so far from other pins.
    invariant every done in crowd[..at] { @accounts_for(blame, done) }

    spec earlier = blame
    state = @requests[@owners[signal]]
    blame.requests.add(@owners[signal])
    for position, way in state.demand.ways {
      invariant includes(blame, earlier) and blame.requests.has(@owners[signal])
      invariant every done in state.demand.ways[..position] {
        not state.is_open_to(done)
          or (done.choices.get(signal - state.first_signal) is some(groups)
            and has_closed_banks(blame.banks, groups, done.millivolts, @supplies()))
      }

      if not state.is_open_to(way) { continue }
      spec before = blame
      for index, group in way.choices[signal - state.first_signal] {
        invariant includes(blame, before)
        invariant has_closed_banks(
          blame.banks,
          way.choices[signal - state.first_signal][..index],
          way.millivolts,
          @supplies(),
        )

        if not @banks[group.bank].is_open_to(way.millivolts) { blame.banks.add(group.bank) }
      }
    }
  }

  proof crowd_is_to_blame(self, blame, crowd)
  @order.note_dead_end(blame)

  // The matching has paid for these signals, but not for the masks that were closed to them.
  var masks_seen: Size = 0
  for request in blame.requests.iter() { masks_seen += @requests[request].mask_count }
  budget.spend(signals: 0, masks: masks_seen)
  blame
}

// Moves on to the next option of the latest choice that's to blame. If there's no such option, it
// returns the blame, which then holds whatever is chosen.
fn FitSearch.backtrack(edit self, take blame: Blame, edit budget: Budget) -> Blame? {
  proved require @is_ready() and rules_out(@setup, blame, @decisions)
  claim fails == Budget.spend failed _
  claim if succeeds {
    if result is some(left) { rules_out(@setup, left, []) } else { @is_ready() }
  }

  while @decisions.pop() is some(decision) {
    invariant @is_ready() and rules_out(@setup, blame, @decisions)

    is_blamed = match decision.choice {
      :route(request) | :voltage(request) => blame.requests.has(request)
      :supply(bank) => blame.banks.has(bank)
    }

    if is_blamed {
      spec latest = blame
      blame.requests.add_all(decision.blame.requests)
      blame.banks.add_all(decision.blame.banks)
      proof one_more_option_fails(@setup, latest, blame, @decisions, decision)
      if not decision.untried.is_empty() {
        @decide(decision.choice, decision.untried, blame, edit budget)
        return none
      }

      proof every_option_fails(@setup, blame, @decisions, decision.choice)
    } else {
      proof jump_is_safe(@setup, blame, @decisions, decision)
    }

    @set(decision.choice, none, edit budget)
  }

  blame
}

// Sees whether the matched pins are a real answer. If they straddle several choices, it picks the
// most urgent.
fn FitSearch.inspect(self, edit budget: Budget) -> Inspection {
  proved require @is_laid_out()
  claim fails == Budget.spend failed _
  claim if succeeds and result is :settled(found) { @is_met_by(found) }

  budget.spend(signals: @owners.size, masks: @mask_count())
  var supplies = @banks.map(bank => bank.supply), ways = List<Size>(), chosen: Choice? = none
  for request in 0..@requests.size {
    invariant chosen is not none or (ways.size == request and @are_pencilled(ways, supplies))

    match @settle(request, edit supplies) {
      :follows(way) => ways.push(way)
      :straddles(choice) => {
        if chosen is not some(other) or @order.prefers(choice, other) { chosen = choice }
      }
    }
  }

  if chosen is some(choice) { :straddles(choice) } else { :settled(@placements(ways)) }
}

type Settling = follows(way: Size) | straddles(Choice)

// Looks for a way that the request's pins follow, at a voltage that agrees with the supplies that
// earlier requests have pencilled in, and pencils in its own. A choice that it returns is open.
fn FitSearch.settle(self, request: Size, edit supplies: [Millivolts?]) -> Settling {
  proved require @is_laid_out()
  claim keeps_supplies(supplies, old supplies)
  claim if result is :follows(found) { @is_pencilled(request, found, supplies) }

  state = @requests[request]
  is_route_open = state.route is none and not state.demand.is_gpio
  var straddled: Choice = if is_route_open { :route(request) } else { :voltage(request) }
  for position, way in state.demand.ways {
    if not state.is_open_to(way) or not @follows(state, way) { continue }
    if @clashing_bank(state, way, supplies) is some(bank) {
      straddled = :supply(bank)
      continue
    }

    for signal in 0..state.demand.signal_count {
      supplies[@pin_of(state, signal).bank] = way.millivolts
    }

    return :follows(position)
  }

  :straddles(straddled)
}

fn FitSearch.follows(self, state: RequestState, way: Way) -> Bool {
  claim if result {
    every signal, groups in way.choices {
      @pin_at(state.first_signal + signal) is some(pin) and is_among(pin, groups)
    }
  }

  for signal, groups in way.choices {
    pin = @pin_of(state, signal)
    if not @banks[pin.bank].is_open_to(way.millivolts) or not groups.any(group => group.has(pin)) {
      return false
    }
  }

  true
}

fn FitSearch.clashing_bank(self, state: RequestState, way: Way, supplies: [Millivolts?]) -> Size? {
  claim if result is none {
    every signal in 0..state.demand.signal_count {
      @pin_at(state.first_signal + signal) is some(pin)
        and not is_closed(supplies, pin.bank, way.millivolts)
    }
  }

  for signal in 0..state.demand.signal_count {
    bank = @pin_of(state, signal).bank
    if supplies[bank] is some(supply) and supply != way.millivolts { return bank }
  }

  none
}

inline fn FitSearch.pin_of(self, state: RequestState, signal: Size) -> Pin {
  @matching.pin_of(state.first_signal + signal)
}

fn FitSearch.placements(self, ways: [Size]) -> List<Placement> {
  proved require @is_laid_out() and @is_settled(ways)
  claim @is_met_by(result)

  placements = List.filled_by(@requests.size, request => @placement(Size(request), ways[request]))
  proof settled_pins_are_valid(self, ways, placements)
  placements
}

fn FitSearch.placement(self, request: Size, position: Size) -> Placement {
  claim @is_placement(request, position, result)

  state = @requests[request]
  way = state.demand.ways[position]
  pins = List.filled_by(state.demand.signal_count, signal => @pin_of(state, signal))
  Placement { route: way.route, millivolts: way.millivolts, pins }
}
