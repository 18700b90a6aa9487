// The refit search, which finds the fit that changes least from an earlier one, by branch and
// bound.
//
// It starts with one case that holds all the fits. An auction gives a case's signals the pins that
// move fewest, and a floor. If the best fit so far already reaches that floor, the case is dropped.
// If the pins are a real fit, it's the case's best. Otherwise the case is split by one of the
// choices that the pins straddle.
part proofs/refit_search

import ./auction { Auction }
import ./board { Request }
import ./budget { Budget }
import ./cases { Case, Problem }
import ./changes { Changes, is_difference }
import ./chip { Chip }
import ./choice { Choice, Inspection }
import ./layout { Placement }
import ./leads { Cost, Lead, Leads }
import ./pinout { Pinout }
import ./pins { Pin }
import ./voltage { Millivolts }
import ./ways
import ./wiring { Wiring, is_fit }

// A fit, and how it differs from the earlier one.
pub data Candidate { wiring: Wiring, changes: Changes }

pub fn Candidate.new(earlier: Pinout, requests: [Request], take wiring: Wiring) -> Candidate {
  Candidate { changes: changes.between(earlier, requests, wiring), wiring }
}

fn Candidate.cost(self) -> Cost {
  Cost { moves: @changes.moved.size, supplies: @changes.supplies.size }
}

// How often a choice has split a case, and how many leads that has left in all.
data Record { splits: Size = 0, leads: Size = 0 }

pub type RefitSearch {
  target: read Chip,
  requests: [Request],
  earlier: read Pinout,
  problem: Problem,
  auction: Auction,
  pub readonly best: Candidate? = none,
  signals_per_case: Size,
  masks_per_case: Size,
  records: Map<Choice, Record> = Map(),
  cost: Cost,  // the best's, or else more than any fit's
}

// `first` is the fit to beat, if the fit search found one.
pub fn RefitSearch.new(
  target: Chip,
  requests: [Request],
  earlier: Pinout,
  take first: Candidate?,
) -> RefitSearch {
  problem = Problem.new(target, requests, earlier)
  cost = first.map(found => found.cost()) else Cost { moves: earlier.pins.size + 1, supplies: 0 }

  // Besides its auction's rounds, a case takes a few passes over the board, and over the prices.
  signals_per_case = 16 + 4 * requests.sum(request => request.signals.size)
  masks_per_case = 4 * problem.mask_count() + 16 * target.banks.size
  RefitSearch {
    target,
    requests,
    earlier,
    signals_per_case,
    masks_per_case,
    auction: Auction.new(problem),
    problem,
    best: first,
    cost,
  }
}

fn RefitSearch.consider(edit self, take wiring: Wiring) {
  proved require @is_sound() and is_fit(@target, @requests, wiring)
  claim @improves_on(old self) and @is_sound()

  candidate = Candidate.new(@earlier, @requests, wiring)
  if candidate.cost().is_below(@cost) {
    @cost = candidate.cost()
    @best = candidate
  }
}

// The leads that are set aside may hold this many choices between them, which is about 50 MB.
const max_stored_choices = 4_000_000

// A lead's floor and its lists' own bookkeeping take about as much memory as this many choices. On
// a small board, that's most of the lead.
const lead_overhead = 16

// If the budget runs out, it fails, and `best` is the best fit so far.
pub fn RefitSearch.run(edit self, edit budget: Budget) {
  proved require @is_sound()
  claim @improves_on(old self) and @is_sound()
  claim fails == Budget.spend failed _
  claim if succeeds {
    every rival: List<Placement> { not beats(@problem, rival, @cost) }
  }

  if not Cost { moves: 0, supplies: 0 }.is_below(@cost) { return }

  budget.begin_search(@problem.mask_count())
  everything = Case.everything(@problem)
  var leads = Leads.new(room: max_stored_choices / (everything.choice_count() + lead_overhead))
  if @examine(everything, edit budget) is some(lead) { leads.add([lead]) }
  while leads.pop() is some(lead) {
    invariant @improves_on(old self) and @is_sound()

    // Any better fit is in one of the leads.
    invariant every rival: List<Placement> {
      not beats(@problem, rival, @cost)
        or any open: Lead { leads.has(open) and leads_to(@problem, open, rival) }
    }

    if lead.floor.is_below(@cost) { leads.add(@split(lead, edit budget)) }
  }
}

// Returns the parts of the lead's case that may still have a better fit.
fn RefitSearch.split(edit self, lead: Lead, edit budget: Budget) -> List<Lead> {
  proved require @is_sound()
  claim @improves_on(old self) and @is_sound()
  claim fails == Budget.spend failed _
  claim if succeeds {
    every rival: List<Placement> {
      if beats(@problem, rival, @cost) and leads_to(@problem, lead, rival) {
        any part in result { leads_to(@problem, part, rival) }
      }
    }
  }

  var parts = List<Lead>()
  branches = @problem.branches(lead.choice)
  for at, branch in branches {
    invariant @improves_on(old self) and @is_sound()
    invariant every rival: List<Placement> {
      if beats(@problem, rival, @cost) and leads_to(@problem, lead, rival) {
        (any part in parts { leads_to(@problem, part, rival) })
          or every done in branches[..at] { not @problem.agrees(rival, done) }
      }
    }

    if not lead.floor.is_below(@cost) { break }
    if @examine(lead.case.after(branch), edit budget) is some(part) { parts.push(part) }
  }

  edit record = @records.get_or_insert(lead.choice, Record {})
  record.splits += 1
  record.leads += parts.size
  parts
}

// Returns none if the case has no better fit than the best, which it may just have found there.
fn RefitSearch.examine(edit self, take case: Case, edit budget: Budget) -> Lead? {
  proved require @is_sound()
  claim @improves_on(old self) and @is_sound()
  claim fails == Budget.spend failed _
  claim if succeeds {
    every rival: List<Placement> {
      if beats(@problem, rival, @cost) and (old case).holds(@problem, rival) {
        result is some(lead) and leads_to(@problem, lead, rival)
      }
    }
  }

  budget.spend(signals: @signals_per_case, masks: @masks_per_case)
  supplies = case.changed_count()
  if not Cost { moves: 0, supplies }.is_below(@cost) { return none }

  too_many = @cost.moves + if supplies < @cost.supplies { 1 } else { 0 }
  var straddled: Choice? = none
  if @auction.run(@problem, case, too_many, edit budget) is some(pins) {
    match @inspect(case, pins) {
      :settled(placements) => @consider(Wiring.check(@target, @requests, placements) catch flaw {
        panic("the auction's pins have a flaw: {flaw}")
      })
      :straddles(choice) => straddled = choice
    }
  }

  budget.spend(signals: 0, masks: @auction.looks_for_floor())
  floor = Cost { moves: try @auction.prices.fewest_moves(@problem, case), supplies }
  if not floor.is_below(@cost) { return none }
  Lead { case, floor, choice: straddled else panic("an auction's prices are as good as its pins") }
}

// Sees whether the pins are a real fit, with no supply changed but those that the case changes.
// If they straddle several choices, it picks the one that has left the fewest leads so far.
fn RefitSearch.inspect(self, case: Case, pins: [Pin]) -> Inspection {
  supplies = List.filled_by(case.supplies.size, bank => {
    if case.supplies[bank] is :changed(supply) { some(supply) } else { @problem.old_supplies[bank] }
  })

  var placements = List<Placement>(), rest = pins, sharpest: Choice? = none
  for request, wish in @problem.wishes {
    own = rest[..wish.old_pins.size]
    rest = rest[own.size..]
    if ways.placement_on(wish.ways, own, supplies) is some(placement) {
      placements.push(placement)
    } else {
      choice = @straddled_by(case, request, own, supplies)
      if sharpest is not some(other) or @leads_per_split(choice) < @leads_per_split(other) {
        sharpest = choice
      }
    }
  }

  if sharpest is some(choice) { :straddles(choice) } else { :settled(placements) }
}

// A choice that hasn't been tried gets its turn first.
fn RefitSearch.leads_per_split(self, choice: Choice) -> F64 {
  record = @records.get(choice) else return -1.0
  F64(record.leads) / F64(record.splits)
}

// If an open way has all of the request's pins, only a bank's supply is against it.
fn RefitSearch.straddled_by(
  self,
  case: Case,
  request: Size,
  pins: [Pin],
  supplies: [Millivolts?],
) -> Choice {
  var has_route = false
  for way in @problem.wishes[request].ways {
    if not case.allows_way(request, way) or not way.has_pins(pins) { continue }
    has_route = true
    if pins.all(pin => case.allows_supply(@problem, pin.bank, way.millivolts))
        and pins.first_where(pin => supplies[pin.bank] != way.millivolts) is some(pin) {
      return :supply(pin.bank)
    }
  }

  is_routed = case.routes[request] is not none or @requests[request].is_gpio()
  if is_routed or (has_route and case.voltages[request] is none) {
    :voltage(request)
  } else {
    :route(request)
  }
}
