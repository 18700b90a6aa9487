// Finds the fit that changes least from an earlier one, by branch and bound.
//
// It starts with one case that holds all the fits. An auction gives a case's signals
// the pins that move fewest, and a floor. If the best fit so far already reaches that floor, the
// case is dropped. If the pins are a real fit, it's the case's best. Otherwise the case is split by
// one of the choices that the pins straddle.
import ./auction { Auction }
import ./board { Request }
import ./budget { Budget, OutOfBudget }
import ./cases { Case, Choice, Problem, Wish }
import ./changes { Changes }
import ./chip { Chip }
import ./fit { Verdict }
import ./layout { Placement }
import ./leads { Cost, Lead, Leads }
import ./pinout { Pinout }
import ./pins { Pin }
import ./voltage { Millivolts }
import ./ways { Way }
import ./wiring { Wiring }

// Unless `is_least`, the budget ran out, and another fit may change less.
pub data Revision { changes: Changes, is_least: Bool }

// There's a revision if the board fits, and there was an earlier fit to keep.
pub data Answer { verdict: Verdict, revision: Revision? = none }

// The usual search comes first, and has the whole budget, so that keeping pins never loses a fit or
// alters a conflict. The second has as much again, since it may succeed where the first gave up.
pub fn decide(target: Chip, requests: [Request], earlier: Pinout?, steps: Int) -> Answer {
  pinout = earlier else return Answer { verdict: fit.decide(target, requests, Budget.new(steps)) }
  if as_it_was(target, requests, pinout) is some(wiring) {
    return Candidate.new(pinout, requests, wiring).answer(is_least: true)
  }

  verdict = fit.decide(target, requests, Budget.new(steps))
  if verdict is :conflict(_) { return Answer { verdict } }

  var search = Search.new(target, requests, pinout), budget = Budget.new(steps), is_least = true
  if verdict is :fits(wiring) { search.consider(wiring) }
  search.run(edit budget) catch OutOfBudget {} { is_least = false }
  best = search.best else return Answer { verdict }
  best.answer(is_least)
}

data Candidate { wiring: Wiring, changes: Changes }

fn Candidate.new(earlier: Pinout, requests: [Request], take wiring: Wiring) -> Candidate {
  Candidate { changes: changes.between(earlier, requests, wiring), wiring }
}

fn Candidate.cost(self) -> Cost {
  Cost { moves: @changes.moved.size, supplies: @changes.supplies.size }
}

fn Candidate.answer(self, is_least: Bool) -> Answer {
  Answer { verdict: :fits(@wiring), revision: Revision { changes: @changes, is_least } }
}

// Returns none unless the earlier pins and voltages meet the whole board.
fn as_it_was(target: Chip, requests: [Request], earlier: Pinout) -> Wiring? {
  supplies = List.filled_by(target.banks.size, bank => earlier.supply_of(bank))
  var placements = List<Placement>()
  for request in requests {
    var pins = List<Pin>()
    for signal in request.signals { pins.push(try earlier.pin_of(request, signal)) }
    placements.push(try placement_on(ways.of(target, request), pins, supplies))
  }

  Wiring.check(target, requests, placements) catch _ { return none }
}

// Looks for a way that the pins follow, at the voltage that their banks have.
fn placement_on(options: [Way], pins: [Pin], supplies: [Millivolts?]) -> Placement? {
  way = try options.first_where(
    way => follows(way, pins) and pins.all(pin => supplies[pin.bank] == way.millivolts)
  )
  Placement { route: way.route, millivolts: way.millivolts, pins: copy pins }
}

fn follows(way: Way, pins: [Pin]) -> Bool {
  for signal, groups in way.choices {
    if not groups.any(group => group.has(pins[signal])) { return false }
  }

  true
}

// How often a choice has split a case, and how many leads that has left in all.
data Record { splits: Size = 0, leads: Size = 0 }

type Search {
  target: read Chip,
  requests: [Request],
  earlier: read Pinout,
  problem: Problem,
  auction: Auction,
  best: Candidate? = none,
  signals_per_case: Size,
  masks_per_case: Size,
  records: Map<Choice, Record> = Map(),
  cost: Cost,  // the best's, or else more than any fit's
}

fn Search.new(target: Chip, requests: [Request], earlier: Pinout) -> Search {
  problem = Problem.new(target, requests, earlier)
  cost = Cost { moves: earlier.pins.size + 1, supplies: 0 }

  // Besides its auction's rounds, a case takes a few passes over the board, and over the prices.
  signals_per_case = 16 + 4 * requests.sum(request => request.signals.size)
  masks_per_case = 4 * problem.mask_count() + 16 * target.banks.size
  Search {
    target,
    requests,
    earlier,
    signals_per_case,
    masks_per_case,
    auction: Auction.new(problem),
    problem,
    cost,
  }
}

fn Search.consider(edit self, take wiring: Wiring) {
  candidate = Candidate.new(@earlier, @requests, wiring)
  if candidate.cost().is_below(@cost) {
    @cost = candidate.cost()
    @best = candidate
  }
}

// The leads that are set aside may hold this many choices between them, which is about 50 MB.
const max_stored_choices = 4_000_000

fn Search.run(edit self, edit budget: Budget) {
  if not Cost { moves: 0, supplies: 0 }.is_below(@cost) { return }

  budget.begin_search(@problem.mask_count())
  everything = Case.everything(@problem)
  var leads = Leads.new(room: max_stored_choices / (everything.choice_count() + 16))
  if @examine(everything, edit budget) is some(lead) { leads.add([lead]) }
  while leads.pop() is some(lead) {
    if lead.floor.is_below(@cost) { leads.add(@split(lead, edit budget)) }
  }
}

// Returns the parts of the lead's case that may still have a better fit.
fn Search.split(edit self, lead: Lead, edit budget: Budget) -> List<Lead> {
  var parts = List<Lead>()
  for decision in @problem.options(lead.choice) {
    if not lead.floor.is_below(@cost) { break }
    if @examine(lead.case.after(decision), edit budget) is some(part) { parts.push(part) }
  }

  edit record = @records.get_or_insert(lead.choice, Record {})
  record.splits += 1
  record.leads += parts.size
  parts
}

// Returns none if the case has no better fit than the best, which it may just have found there.
fn Search.examine(edit self, take case: Case, edit budget: Budget) -> Lead? {
  budget.spend(signals: @signals_per_case, masks: @masks_per_case)
  supplies = case.changed_count()
  if not Cost { moves: 0, supplies }.is_below(@cost) { return none }

  too_many = @cost.moves + if supplies < @cost.supplies { 1 } else { 0 }
  var straddled: Choice? = none
  if @auction.run(@problem, case, too_many, edit budget) is some(pins) {
    match @inspect(case, pins) {
      :settled(placements) => @consider(Wiring.check(@target, @requests, placements) catch flaw {
        panic("the auction's pins have a flaw: {flaw}")
      })
      :straddles(choice) => straddled = choice
    }
  }

  budget.spend(signals: 0, masks: @auction.looks_for_floor())
  floor = Cost { moves: try @auction.prices.fewest_moves(@problem, case), supplies }
  if not floor.is_below(@cost) { return none }
  Lead { case, floor, choice: straddled else panic("an auction's prices are as good as its pins") }
}

type Inspection = settled(List<Placement>) | straddles(Choice)

// Sees whether the pins are a real fit, with no supply changed but those that the case changes.
// If they straddle several choices, it picks the one that has left the fewest leads so far.
fn Search.inspect(self, case: Case, pins: [Pin]) -> Inspection {
  supplies = List.filled_by(case.supplies.size, bank => {
    if case.supplies[bank] is :changed(supply) { some(supply) } else { @problem.old_supplies[bank] }
  })

  var placements = List<Placement>(), rest = pins, sharpest: Choice? = none
  for request, wish in @problem.wishes {
    own = rest[..wish.old_pins.size]
    rest = rest[own.size..]
    if placement_on(wish.ways, own, supplies) is some(placement) {
      placements.push(placement)
    } else {
      choice = @straddled_by(case, request, own, supplies)
      if sharpest is not some(other) or @leads_per_split(choice) < @leads_per_split(other) {
        sharpest = choice
      }
    }
  }

  if sharpest is some(choice) { :straddles(choice) } else { :settled(placements) }
}

// A choice that hasn't been tried gets its turn first.
fn Search.leads_per_split(self, choice: Choice) -> F64 {
  record = @records.get(choice) else return -1.0
  F64(record.leads) / F64(record.splits)
}

// If an open way has all of the request's pins, only a bank's supply is against it.
fn Search.straddled_by(
  self,
  case: Case,
  request: Size,
  pins: [Pin],
  supplies: [Millivolts?],
) -> Choice {
  var has_route = false
  for way in @problem.wishes[request].ways {
    if not case.allows_way(request, way) or not follows(way, pins) { continue }
    has_route = true
    if pins.all(pin => case.allows_supply(@problem, pin.bank, way.millivolts))
        and pins.first_where(pin => supplies[pin.bank] != way.millivolts) is some(pin) {
      return :supply(pin.bank)
    }
  }

  is_routed = case.routes[request] is not none or @requests[request].is_gpio()
  if is_routed or (has_route and case.voltages[request] is none) {
    :voltage(request)
  } else {
    :route(request)
  }
}
